// The outages that are still going on or still owe a mail, and which mails may be sent next.
//
// Only an alert can be overtaken. A recovery mail never follows the alert of an outage that's still
// going on, so nobody is left thinking that the feed is up.
part proofs/story

import json { Json }
import ./giving_way
import ./letters { Delivery, Letter, Mail }
import ./outage { Outage }
import ./people { Address, People, without }

pub type Outages {
  // In the order that their mails should go. One that's going on is last.
  pub readonly list: List<Outage> = [],

  // Those that nobody is known to have heard of, though a later one has been announced.
  pub readonly overtaken: List<Outage> = [],
}
  claim every outage in @overtaken { not outage.is_announced() }

  // No outage is forgotten until its alert has been accepted, which only `settle` hears of.
  claim every method except [settle, bring_forward] {
    @overtaken == old @overtaken and every earlier in old @list {
      earlier.is_announced() or any later in @list { later.id == earlier.id }
    }
  }

pub Outages is Json

pub fn Outages.new() -> Outages { Outages {} }

pub fn Outages.is_ongoing(self) -> Bool { @list.last() is some(outage) and outage.ended is none }

pub fn Outages.begin(edit self, take outage: Outage) {
  require not @is_ongoing()
  claim @list == old @list + [outage]

  @list.push(outage)
}

pub fn Outages.count_attempt(edit self) {
  if @is_ongoing() { @list[@list.size - 1].attempts += 1 }
}

// Adds to those who are owed the alert of the outage that's going on.
pub fn Outages.owe_alert(edit self, newcomers: [Address]) {
  require @is_ongoing()

  // Nothing else changes, so it's the same mail, and whoever was owed it still is.
  spec last = (old @list).size - 1
  claim @list.size == old @list.size and @list[..last] == (old @list)[..last]
  claim @list[last] == Outage {
    ..(old @list)[last],
    alert_owed_to: (old @list)[last].alert_owed_to + newcomers,
    has_newcomers: true,
  }

  edit outage = @list[@list.size - 1]
  outage.alert_owed_to.extend(newcomers)
  outage.has_newcomers = true
}

pub fn Outages.end(edit self, at: Moment, open_time: Duration? = none) {
  require @is_ongoing()
  claim not @is_ongoing()

  // It still owes whatever it did.
  claim @list.last() == Outage { ..(old @list)[old @list.size - 1], ended: at, open_time }

  @list[@list.size - 1].ended = at
  @list[@list.size - 1].open_time = open_time
}

// Whether the first outage's recovery mail is stuck, and has to give way now.
pub fn Outages.must_drop_stuck_recovery(self) -> Bool {
  @list.first() is some(first) and giving_way.drops_stuck_recovery(first, @list[1..])
}

// Drops that mail for those whom it was tried for, and returns it. Don't call this while a letter
// is out.
pub fn Outages.drop_stuck_recovery(edit self) -> Mail? {
  claim (result is not none) == (old self).must_drop_stuck_recovery()
  claim if result is none { self == old self }

  // The other outages stay as they were. This one stays if anybody else is still owed a mail.
  claim if result is not none {
    spec first = (old @list)[0]
    spec others = first.recovery_recipients([])
      .filter(person => not (first.recovery_progress is :stuck(tried) and tried.has(person)))
    if others.size == 0 {
      old @list == [first] + @list
    } else {
      @list
        == [Outage { ..first, recovery_owed_to: :only(others), recovery_progress: :in_turn }]
          + (old @list)[1..]
    }
  }

  if not @must_drop_stuck_recovery() { return none }
  outage = @list.remove(0)
  :stuck(tried_for) = outage.recovery_progress else panic("only a stuck mail is dropped")
  others = without(outage.recovery_recipients([]), tried_for)
  if not others.is_empty() {
    @list.insert(0, Outage {
      ..outage,
      recovery_owed_to: :only(others),
      recovery_progress: :in_turn,
    })
  }

  outage.recovery()
}

// The mails in `list` that may be tried now, in order.
pub fn Outages.in_line(self) -> List<Mail> {
  // Only a recovery mail can keep an alert out of line.
  claim every index, outage in @list {
    if not outage.is_announced() and (index == 0 or not @owes_recovery()) {
      result.has(outage.alert())
    }
  }

  // Nothing keeps out one that others have had.
  claim every outage in @list {
    if outage.is_announced()
        and any person in outage.alert_owed_to { not outage.alerted.has(person) } {
      result.has(outage.alert())
    }
  }

  // A recovery mail that's due is first.
  claim if @list.first() is some(first) and first.owes_recovery() {
    result.first() == first.recovery()
  }

  // Nothing else is in line.
  claim every mail in result {
    if mail.kind is :alert {
      any outage in @list {
        outage.id == mail.outage_id
          and if outage.is_announced() {
            any person in outage.alert_owed_to { not outage.alerted.has(person) }
          } else {
            @is_first(outage.id) or not @owes_recovery()
          }
      }
    } else {
      @is_first(mail.outage_id) and @list[0].owes_recovery()
    }
  }

  first = @list.first() else return []
  alerts = @list.filter(outage => @may_alert(outage)).map(outage => outage.alert())
  if first.owes_recovery() { [first.recovery()] + alerts } else { alerts }
}

fn Outages.may_alert(self, outage: Outage) -> Bool {
  if outage.is_announced() {
    outage.still_to_alert().size > 0
  } else {
    @is_first(outage.id) or not @owes_recovery()
  }
}

fn Outages.owes_recovery(self) -> Bool { @list.any(outage => outage.owes_recovery()) }

// Returns the letter for a mail that's owed. It has to be settled or dropped before another is
// taken.
//
// Taking a recovery mail removes its outage. If that's saved before the mail is sent, no crash can
// make it go twice. An alert stays until it's settled, so no crash can lose it.
pub fn Outages.take_letter(edit self, mail: Mail, on_call: People) -> Letter? {
  spec id = mail.outage_id
  claim if result is some(letter) { letter.outage.id == id and letter.kind == mail.kind }

  // Each mail that's in line or overtaken can be taken, unless two outages share its id.
  claim if result is none and @entries(id) <= 1 {
    not (old self).in_line().has(mail) and every outage in @overtaken { outage.alert() != mail }
  }

  // Only an alert goes out of turn.
  claim if mail.kind is :alert or result is none {
    self == old self
  } else {
    (old self).is_first(id)
  }

  if mail.kind is :alert { return @alert_letter(mail.outage_id, on_call) }
  if @is_first(mail.outage_id) { @take_recovery_letter(on_call) } else { none }
}

fn Outages.is_first(self, id: Str) -> Bool { @list.first() is some(outage) and outage.id == id }

fn Outages.alert_letter(self, id: Str, on_call: People) -> Letter? {
  claim if result is some(letter) {
    letter.kind is :alert and letter.outage.id == id and @has(letter.outage)
  }

  // An outage that nobody has heard of is announced to whoever is on call. After that, its alert
  // goes to everyone who is still owed it, and to nobody who has had it.
  claim if result is some(letter) {
    if letter.outage.is_announced() {
      every person: Address {
        letter.to.has(person)
          == (letter.outage.alert_owed_to.has(person) and not letter.outage.alerted.has(person))
      }
    } else {
      letter.to == on_call
    }
  }

  in_line = @list.first_where(outage => outage.id == id and @may_alert(outage))
  outage = try (in_line else @overtaken.first_where(outage => outage.id == id))
  to: List<Address> = if outage.is_announced() { outage.still_to_alert() } else { on_call }
  Letter { kind: :alert, outage, to, off_call: without(to, on_call) }
}

fn Outages.take_recovery_letter(edit self, on_call: People) -> Letter? {
  // A recovery mail is for an outage that has ended and been announced, and is only taken once.
  claim if result is some(letter) {
    letter.kind is :recovery
      and letter.outage.is_announced()
      and letter.outage.ended is not none
      and old @list == [letter.outage] + @list
  } else {
    @list == old @list
  }

  // It goes to somebody, and to nobody who is still waiting for the alert.
  claim if result is some(letter) {
    letter.to.size > 0 and every person in letter.to {
      letter.outage.alerted.has(person) or not letter.outage.alert_owed_to.has(person)
    }
  }

  // Every such outage has its recovery mail taken, unless only those people are still owed it.
  claim if (old @list).first() is some(oldest) and oldest.is_announced() {
    (result is not none)
      == (oldest.ended is not none
        and if oldest.recovery_owed_to is :only(owed) {
          any person in owed { not oldest.still_to_alert().has(person) }
        })
  }

  claim if (old @list).first() is some(oldest) { (result is not none) == oldest.owes_recovery() }

  if not (try @list.first()).owes_recovery() { return none }
  outage = @list.remove(0)
  to = without(outage.recovery_recipients(on_call), outage.still_to_alert())
  prove outage.recovery_owed_to is :only(_) or to.has(outage.alerted[0])
  Letter { kind: :recovery, outage, to, off_call: without(to, on_call) }
}

// Where a try leaves a mail.
pub type Fate =
  | still_owed
  | finished  // Nobody is owed it any more, since they have it, may have it or were refused.
  | gave_way  // Its outage was dropped for a later one, with all that it still owed.

// Records what became of a letter.
pub fn Outages.settle(edit self, letter: Letter, delivery: Delivery) -> Fate {
  spec is_accepted_alert = letter.kind is :alert and delivery.reached_somebody()
  spec was_overtaken = not (old self).is_first(letter.outage.id)
    and any outage in old @overtaken { outage.id == letter.outage.id }

  // No alert is forgotten, or counted as sent, until somebody has it.
  claim every outage in old @list + old @overtaken {
    if not outage.is_announced() and not (is_accepted_alert and outage.id == letter.outage.id) {
      any kept in @list + @overtaken { kept.id == outage.id and not kept.is_announced() }
    }
  }

  // An alert is only overtaken by one that got through.
  claim if not is_accepted_alert { @overtaken == old @overtaken }

  // Whoever has just been given an alert gets its recovery mail next, unless that would follow the
  // alert of an outage that's going on.
  claim if letter.kind is :alert and delivery is :answered(accepted, _) and accepted.size > 0 {
    if was_overtaken and (old self).is_ongoing() {
      @list == old @list and @overtaken.size == old @overtaken.size - 1
    } else {
      @is_first(letter.outage.id) and every person in accepted { @list[0].alerted.has(person) }
    }
  }

  // Whatever becomes of someone else's alert, those who have it are still owed the recovery mail.
  claim if letter.kind is :alert and (old self).is_first(letter.outage.id) {
    if old @list[0].recovery_owed_to is :everybody or old @list[0].owes_recovery() {
      @is_first(letter.outage.id)
        and every person in old @list[0].alerted { @list[0].alerted.has(person) }
    }
  }

  // No other outage's alert costs anybody a recovery mail that's due.
  claim every outage in old @list {
    if outage.owes_recovery() and outage.id != letter.outage.id { @list.has(outage) }
  }

  // Only the letter's own outage changes, and only a recovery mail's is ever put back.
  claim every id: Text {
    @entries(id)
      <= (old self).entries(id) + Int(letter.kind is :recovery and id == letter.outage.id)
  }

  claim every outage in @overtaken { (old self).has(outage) }
  claim every index, outage in @list {
    (old self).has(outage) or (index == 0 and outage.id == letter.outage.id)
  }

  if letter.kind is :recovery { return @record_recovery(letter, delivery) }

  // An alert that gets through out of turn puts its outage first.
  if not @is_first(letter.outage.id) {
    if not delivery.reached_somebody() { return :still_owed }
    if @overtaken.find_where(outage => outage.id == letter.outage.id) is some(index) {
      outage = @overtaken.remove(index)
      if giving_way.drops_overtaken_outage(@list) { return :gave_way }
      @list.insert(0, outage)
    } else {
      @bring_forward(letter.outage.id)
    }
  }

  @record_alert(delivery)
}

// Moves an outage in `list` to its front.
fn Outages.bring_forward(edit self, id: Str) {
  claim every name: Text { @entries(name) <= (old self).entries(name) }
  claim every outage in @list { (old self).has(outage) }
  claim every outage in @overtaken { (old self).has(outage) }
  claim @is_first(id)

  index =
    @list.find_where(outage => outage.id == id) else panic("an alert stays until it's settled")

  // It was announced in its turn, so it takes nothing from the others.
  if @list[index].is_announced() {
    outage = @list.remove(index)
    @list.insert(0, outage)
    return
  }

  if @list[..index].any(outage => outage.owes_recovery()) {
    panic("no new alert passes a recovery mail")
  }

  @overtaken += @list[..index].filter(passed => not giving_way.drops_passed_outage(passed))
  @list.remove_range(0, index)
}

// Records a try of the first outage's alert.
fn Outages.record_alert(edit self, delivery: Delivery) -> Fate {
  require not @list.is_empty()

  spec first = (old @list)[0]
  claim (result is :gave_way) == giving_way.drops_leftover_alert(first, delivery, (old @list)[1..])

  // It counts as sent to just those whom the relay accepted it for, and stays owed to those whom it
  // deferred.
  claim if result is :gave_way {
    old @list == [first] + @list and first.is_announced()
  } else if delivery is :answered(accepted, deferred) {
    @list.size == old @list.size
      and @list[0].alerted == first.alerted + accepted
      and @list[0].alert_owed_to == deferred
  } else {
    @list == old @list
  }

  // Anyone who has just been given it is still owed the recovery mail.
  claim if delivery is :answered(accepted, _) and accepted.size > 0 {
    @is_first(first.id)
      and @list[0].recovery_owed_to == first.recovery_owed_to
      and every person in accepted { @list[0].alerted.has(person) }
  }

  // No other outage's alert is dropped, or counted as sent.
  claim result is :gave_way or @list[1..] == (old @list)[1..]

  if giving_way.drops_leftover_alert(@list[0], delivery, @list[1..]) {
    _ = @list.remove(0)
    return :gave_way
  }

  :answered(accepted, deferred) = delivery else return :still_owed
  edit outage = @list[0]
  outage.alerted += accepted
  outage.alert_owed_to = deferred
  outage.has_newcomers = false
  if outage.is_announced() and deferred.is_empty() { :finished } else { :still_owed }
}

// Records a try of a recovery mail, and puts its outage back if that still owes a mail.
fn Outages.record_recovery(edit self, letter: Letter, delivery: Delivery) -> Fate {
  // No other outage's alert is dropped, or counted as sent.
  claim if result is :still_owed { @list == [@list[0]] + old @list } else { @list == old @list }

  // It's only tried again for people who certainly didn't get it.
  claim if result is :still_owed and not delivery.is_put_off() {
    spec rest = delivery.deferred() + letter.outage.still_to_alert()
    rest.size > 0
      and @list[0] == Outage {
        ..letter.outage,
        recovery_owed_to: :only(rest),
        recovery_progress: @list[0].recovery_progress,
      }
  }

  // A try that's put off can't keep anybody from the next one.
  claim if result is :still_owed and delivery.is_put_off() {
    @list[0] == Outage { ..letter.outage, recovery_progress: @list[0].recovery_progress }
  }

  // One that's deferred is stuck, and one that has only been waiting for the relay isn't.
  claim if delivery is :unavailable {
    @list == [letter.outage] + old @list
  } else if result is :still_owed {
    @list[0].recovery_progress
      == if delivery.deferred().size > 0 { :stuck(letter.to) } else { :in_turn }
  }

  var outage = letter.outage
  if delivery is not :unavailable {
    deferred = delivery.deferred()
    still_owed = deferred + outage.still_to_alert()
    if still_owed.is_empty() { return :finished }
    if giving_way.drops_rest_after_recovery(outage, @list) { return :gave_way }

    if not delivery.is_put_off() { outage.recovery_owed_to = :only(still_owed) }
    outage.recovery_progress = if deferred.is_empty() { :in_turn } else { :stuck(letter.to) }
  }

  @list.insert(0, outage)
  :still_owed
}

// Drops a recovery mail that has been taken, and that the disk kept from the relay.
pub fn Outages.drop_unsaved_recovery(edit self, letter: Letter) {
  require letter.kind is :recovery
  claim @list == old @list
    or @list == [Outage { ..letter.outage, recovery_progress: :stuck(letter.to) }] + old @list

  if giving_way.drops_rest_after_recovery(letter.outage, @list) { return }

  // A newcomer keeps their mails, and `drop_stuck_recovery` takes it from the others.
  @list.insert(0, Outage { ..letter.outage, recovery_progress: :stuck(letter.to) })
}

spec fn Outages.has(self, outage: Outage) -> Bool { @list.has(outage) or @overtaken.has(outage) }

spec fn Outages.entries(self, id: Str) -> Int {
  @list.count(outage => outage.id == id) + @overtaken.count(outage => outage.id == id)
}
