// Which of the owed mails to try next, and when. It does no I/O, and a restart begins it afresh.
//
// The mails in line are tried in rounds, each from the front, with a wait after a round that fails.
// So an alert that's turned down lets the next one by, and a relay that turned down everything gets
// them in order. An alert that's in doubt or overtaken is set aside, and tried between rounds.
import backoff
import ./letters { Delivery, Mail }
import ./outages { Outages }

const first_wait = 1s
const longest_wait_in_line = 30s
const first_wait_in_doubt = 30s
const longest_wait_aside = 1h

// Alerts that were turned down are tried again ahead of a new mail, in case the relay has been
// mended, but only if their last tries took less than this in all.
const max_hold_up = 1s

type LastTry =
  | not_yet
  | turned_down(took: Duration)  // The relay refused or deferred an alert.
  | in_doubt                     // It never confirmed an alert.
  | failed                       // The mail is still owed for any other reason.

data Retry {
  last_try: LastTry = :not_yet,
  wait: Duration = 0s,
  doubts: Int = 0,
  due: MonotonicTime,  // if it's set aside
}

pub type Schedule {
  retries: Map<Mail, Retry> = Map(),
  round: Set<Mail> = Set(),  // those whose turn is still to come
  next_round: MonotonicTime,
  newest_alert: Mail? = none,
}

pub fn Schedule.new(now: MonotonicTime) -> Schedule { Schedule { next_round: now } }

// Whether a mail is owed that `choose` hasn't seen, even one that a recovery mail keeps out of
// line.
pub fn Schedule.has_news(self, outages: Outages) -> Bool {
  owed(outages).any(mail => not @retries.has(mail))
    or (newest_alert(outages) is some(alert) and alert != @newest_alert)
}

// Returns how long it is until `choose` has a mail, if no news comes.
pub fn Schedule.time_to_next_try(self, outages: Outages, now: MonotonicTime) -> Duration {
  line = @line(outages)
  if @has_news(outages) or line.any(mail => @round.has(mail)) { return 0s }
  var times = @aside(outages).map(mail => @retries[mail].due)
  if not line.is_empty() { times.push(@next_round) }
  if times.min() is some(time) { time - now } else { forever }
}

pub fn Schedule.choose(edit self, outages: Outages, now: MonotonicTime) -> Mail? {
  claim if result is some(mail) { outages.in_line().has(mail) or overtaken(outages).has(mail) }

  // A new mail ends any wait, and is never kept behind an alert that's in doubt or overtaken.
  claim if any mail in outages.in_line() { not (old @retries).has(mail) } {
    result is some(next) and outages.in_line().has(next) and @last_try(next) is not :in_doubt
  }

  has_news = @has_news(outages)
  @catch_up(outages, now)
  line = @line(outages)
  if has_news or (now >= @next_round and not line.any(mail => @round.has(mail))) {
    is_urgent =
      line.any(mail => @last_try(mail) == :not_yet) and @time_to_turn_down(line) >= max_hold_up
    @round = Set.of(line.filter(mail => not is_urgent or @last_try(mail) is not :turned_down(_)))
  }

  if line.first_where(mail => @round.has(mail)) is some(mail) { return mail }
  aside = @aside(outages).filter(mail => @retries[mail].due <= now)
  copy aside.min_by(mail => @retries[mail].due)
}

// An alert keeps its record while a recovery mail keeps it out of line.
fn Schedule.catch_up(edit self, outages: Outages, now: MonotonicTime) {
  claim every mail: Mail {
    if not (old @retries).has(mail) { @last_try(mail) is :not_yet }
  }

  @newest_alert = newest_alert(outages)
  mails = owed(outages)
  kept = Set.of(mails + outages.list.map(outage => outage.alert()))
  @retries.retain((mail, _) => kept.has(mail))
  for mail in mails { _ = @retries.get_or_insert(mail, Retry { due: now }) }
}

// Makes a mail new again, so that someone who has just come on call doesn't inherit its wait.
pub fn Schedule.renew(edit self, mail: Mail) { _ = @retries.swap_remove(mail) }

// The relay may have been mended, so whatever is left in line is tried at once.
pub fn Schedule.record_settled(edit self, mail: Mail, now: MonotonicTime) {
  _ = @retries.swap_remove(mail)
  @round.clear()
  @next_round = now
}

// `outages` has been told of the delivery.
pub fn Schedule.record_failure(
  edit self,
  outages: Outages,
  mail: Mail,
  delivery: Delivery,
  took: Duration,
  now: MonotonicTime,
) {
  is_overtaken = outages.overtaken.any(outage => outage.alert() == mail)
  edit retry = @retries[mail]
  retry.last_try = match delivery {
    :in_doubt if mail.kind is :alert => :in_doubt
    :answered(_, _) if mail.kind is :alert => :turned_down(took)
    else => :failed
  }

  longest = if is_overtaken { longest_wait_aside } else { longest_wait_in_line }
  retry.wait = min(max(retry.wait * 2, first_wait), longest)

  // Each try after a doubt may be a duplicate, so those thin out even before they're overtaken.
  if retry.last_try is :in_doubt {
    retry.doubts += 1
    delay = backoff.delay_after(retry.doubts, first_wait_in_doubt, longest_wait_aside)
    retry.wait = max(retry.wait, delay)
  }

  retry.due = now + retry.wait
  if not is_overtaken and retry.last_try is not :in_doubt { @next_round = retry.due }
  if delivery is :unavailable { @round.clear() } else { _ = @round.swap_remove(mail) }

  // Whoever has just had the alert doesn't inherit the wait of someone else's recovery mail.
  if mail.kind is :alert and delivery.reached_somebody() {
    @renew(Mail { ..mail, kind: :recovery })
  }
}

fn owed(outages: Outages) -> List<Mail> { outages.in_line() + overtaken(outages) }

fn newest_alert(outages: Outages) -> Mail? {
  outages.list.last_where(outage => not outage.is_announced())?.alert()
}

fn overtaken(outages: Outages) -> List<Mail> { outages.overtaken.map(outage => outage.alert()) }

fn Schedule.line(self, outages: Outages) -> List<Mail> {
  outages.in_line().filter(mail => @last_try(mail) != :in_doubt)
}

fn Schedule.aside(self, outages: Outages) -> List<Mail> {
  outages.in_line().filter(mail => @last_try(mail) == :in_doubt) + overtaken(outages)
}

fn Schedule.time_to_turn_down(self, mails: [Mail]) -> Duration {
  var total = 0s
  for mail in mails {
    if @last_try(mail) is :turned_down(took) { total += took }
  }

  total
}

fn Schedule.last_try(self, mail: Mail) -> LastTry { @retries.get(mail)?.last_try else :not_yet }
