// The login and heartbeat machine. It turns each event into actions, and does no I/O itself.
//
// Heartbeats fall due at a steady pace whether or not there's a session, so a feed that can't be
// reached misses them just as a silent one does.
part proofs/onlooker

import backoff
import ./detector { Beat, RunLength }
import ./protocol { Number, Reply, Request, User }
import ./sequence { Sequence }

const login_timeout = 10s
const first_backoff = 1s

pub data Settings {
  user: User,
  interval: Duration,
  max_backoff: Duration,

  // A dead link may never close, so this many unanswered heartbeats in a row end a session.
  max_unanswered: RunLength,
}

pub type Event = time_passed | opened | closed | connected | replied(Reply) | lost(reason: Text)

pub type Action = connect | send(Request) | hang_up | logged_in | judge(Beat)

type Phase =
  | backing_off(until: MonotonicTime)
  | connecting
  | logging_in(until: MonotonicTime)
  | live

// What has become of the latest heartbeat.
type Heartbeat = not_due_yet | no_session | awaited(Number) | answered

pub type Session {
  settings: Settings,
  pub readonly numbers: Sequence,
  phase: Phase,
  next_heartbeat: MonotonicTime,
  heartbeat: Heartbeat = :not_due_yet,
  unanswered: Int = 0,
  has_had_answer: Bool = false,  // to any heartbeat since the last login

  // Whether the feed is open by its hours, and whether it was as the latest heartbeat fell due.
  pub readonly is_open: Bool = true,
  was_open_when_due: Bool = false,

  // How many connections have been tried since a heartbeat was last answered or the feed opened. A
  // login alone doesn't reset it, or a feed that drops each session at once would be called without
  // any backoff.
  backoff_tries: Int = 0,

  // The same, except that an opening among the missed heartbeats of one run doesn't reset it.
  pub readonly attempts: Int = 0,

  // The latest thing that went wrong.
  pub readonly trouble: Text = "the feed hasn't answered yet",
}

pub fn Session.new(settings: Settings, numbers: Sequence, now: MonotonicTime) -> Session {
  claim result.numbers == numbers

  Session { settings, numbers, phase: :backing_off(now), next_heartbeat: now + settings.interval }
}

// Returns when the next :time_passed is needed.
pub fn Session.wake_time(self) -> MonotonicTime {
  match @phase {
    :backing_off(until) | :logging_in(until) => min(until, @next_heartbeat)
    :connecting | :live => @next_heartbeat
  }
}

// `reserved` is the highest sequence number that's reserved on disk.
pub fn Session.step(edit self, event: Event, now: MonotonicTime, reserved: Number) -> List<Action> {
  // No acknowledgement is overlooked or forgotten, and each line is above them all.
  claim if event is :replied(reply) and reply.kind is :reject(_) {
    @numbers.highest >= reply.number
  }

  claim @numbers.highest >= old @numbers.highest
  claim every action in result {
    if action is :send(:login(_, number) | :heartbeat(number)) { number > old @numbers.highest }
  }

  // Only reserved numbers are sent, so the next run starts above whatever the feed has seen.
  claim every action in result {
    if action is :send(:login(_, number) | :heartbeat(number)) { number <= reserved }
  }

  match event {
    // An outage begins with `attempts`, so a :connect after its verdict would be counted again.
    :time_passed => @check_phase(now) + @check_heartbeat(now, reserved)
    :opened => @open(now)
    :closed => {
      @is_open = false
      []
    }
    :connected => @log_in(now, reserved)
    :replied(reply) => @receive(reply, now)

    // A connection that we hung up on still reports its end.
    :lost(reason) => if @phase is :backing_off(_) { [] } else { @hang_up(reason, now) }
  }
}

fn Session.open(edit self, now: MonotonicTime) -> List<Action> {
  @is_open = true
  @backoff_tries = 0
  is_in_missed_run = @was_open_when_due and @heartbeat is not :answered
  if not is_in_missed_run { @attempts = 0 }
  if @phase is :live and @has_had_answer { return [] }

  // A try that was made while the feed was closed may never be answered, even after a welcome.
  is_trying = @phase is not :backing_off(_)
  actions = if is_trying { @hang_up("the feed hadn't answered by its opening", now) } else { [] }
  @phase = :backing_off(now)
  actions
}

fn Session.check_phase(edit self, now: MonotonicTime) -> List<Action> {
  match @phase {
    :backing_off(until) if now >= until => {
      @phase = :connecting
      @backoff_tries += 1
      @attempts += 1
      [:connect]
    }
    :logging_in(until) if now >= until => @hang_up("the feed didn't answer the login", now)
    else => []
  }
}

fn Session.check_heartbeat(edit self, now: MonotonicTime, reserved: Number) -> List<Action> {
  if now < @next_heartbeat { return [] }

  // Counting from now gives each heartbeat a whole interval, even if this process was held up.
  @next_heartbeat = now + @settings.interval
  @judge_heartbeat() + @send_heartbeat(now, reserved)
}

fn Session.judge_heartbeat(edit self) -> List<Action> {
  miss: Beat = if @was_open_when_due { :missed } else { :excused }
  match @heartbeat {
    :not_due_yet => []
    :answered => [:judge(:good)]
    :no_session => [:judge(miss)]
    :awaited(_) => {
      @unanswered += 1
      @trouble = "the feed didn't answer a heartbeat in time"
      [:judge(miss)]
    }
  }
}

fn Session.send_heartbeat(edit self, now: MonotonicTime, reserved: Number) -> List<Action> {
  @heartbeat = :no_session
  @was_open_when_due = @is_open
  if @phase is not :live { return [] }
  if @unanswered >= @settings.max_unanswered { return @hang_up("the feed went silent", now) }

  number = @numbers.next(reserved) else return @hang_up(out_of_numbers, now)
  @heartbeat = :awaited(number)
  [:send(:heartbeat(number))]
}

const out_of_numbers = "the watchdog couldn't reserve a sequence number"

fn Session.log_in(edit self, now: MonotonicTime, reserved: Number) -> List<Action> {
  number = @numbers.next(reserved) else return @hang_up(out_of_numbers, now)
  @phase = :logging_in(now + login_timeout)
  [:send(:login(@settings.user, number))]
}

fn Session.receive(edit self, reply: Reply, now: MonotonicTime) -> List<Action> {
  // Any other reply either repeats a number that was sent, or acknowledges nothing.
  if reply.kind is :reject(_) { @numbers.acknowledge(reply.number) }

  match reply.kind {
    :welcome if @phase is :logging_in(_) and reply.number <= @numbers.highest => {
      @phase = :live
      @has_had_answer = false
      [:logged_in]
    }
    :heartbeat if @heartbeat == :awaited(reply.number) => {
      @heartbeat = :answered
      @has_had_answer = true
      @unanswered = 0
      @backoff_tries = 0
      @attempts = 0
      []
    }
    :reject(reason) if @phase is :logging_in(_) | :live => {
      @hang_up("the feed rejected the session: {reason}", now)
    }
    else => []
  }
}

fn Session.hang_up(edit self, reason: Str, now: MonotonicTime) -> List<Action> {
  delay = backoff.delay_after(@backoff_tries + 1, first_backoff, @settings.max_backoff)
  @phase = :backing_off(now + delay)
  @trouble = reason
  @unanswered = 0
  if @heartbeat is :awaited(_) { @heartbeat = :no_session }
  [:hang_up]
}

pub spec fn verdicts(actions: [Action]) -> [Beat] {
  actions.flat_map(action => if action is :judge(beat) { [beat] } else { [] })
}
