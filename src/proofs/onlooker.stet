// Follows a session through any series of events. The program never runs this.
//
// An onlooker's notes come only from the events and the actions, and never from the session's own
// fields. So the claims on `Onlooker.step` hold for all that a session is given from its start.
part of session

pub type Onlooker {
  session: Session,
  settings: Settings,

  // The highest number that an earlier run reserved, or that was sent or acknowledged since.
  highest: Number,
  last_sent: Number = 0,

  next_due: MonotonicTime,
  has_fallen_due: Bool = false,
  is_logged_in: Bool = false,
  has_had_answer: Bool = false,  // to any heartbeat since the last login

  // Whether the feed is open, and whether it was as the latest heartbeat fell due.
  is_open: Bool = true,
  was_open: Bool = false,

  // Set if the last event was an opening that found no session that had been answered.
  opened_at: MonotonicTime? = none,

  // The latest heartbeat's number while an answer could still come, and whether one has.
  sent: Number? = none,
  is_answered: Bool = false,

  // How many heartbeats in a row this connection has left unanswered.
  silent_run: Int = 0,
}
  claim @session.settings == @settings and @session.numbers.highest == @highest
  claim @session.next_heartbeat == @next_due and @session.unanswered == @silent_run
  claim @session.is_open == @is_open and @session.was_open_when_due == @was_open
  claim if @opened_at is some(opened) { @session.phase == :backing_off(opened) }
  claim (@session.phase is :live) == @is_logged_in and @session.has_had_answer == @has_had_answer
  claim if @session.phase is :logging_in(_) { @last_sent == @highest }
  claim @last_sent <= @highest and if @sent is some(number) { number <= @last_sent }
  claim match @session.heartbeat {
    :not_due_yet => not @has_fallen_due and not @is_answered and @sent is none
    :no_session => @has_fallen_due and not @is_answered and @sent is none
    :awaited(number) => @has_fallen_due and not @is_answered and @sent == number
    :answered => @has_fallen_due and @is_answered and @sent is none
  }

pub fn Onlooker.new(settings: Settings, reserved: Number, now: MonotonicTime) -> Onlooker {
  session = Session.new(settings, Sequence.resume(reserved), now)
  Onlooker { session, settings, highest: reserved, next_due: now + settings.interval }
}

fn Onlooker.is_due(self, event: Event, now: MonotonicTime) -> Bool {
  event is :time_passed and now >= @next_due
}

pub fn Onlooker.step(
  edit self,
  event: Event,
  now: MonotonicTime,
  reserved: Number,
) -> List<Action> {
  // Each line's number is above all that were sent or acknowledged before it.
  claim result.count(action => action is :send(_)) <= 1
  claim every action in result {
    if action is :send(:login(_, number) | :heartbeat(number)) {
      old @highest < number and number == @highest
    }
  }

  // Only a rejection can speak of a number that's above all those sent. Any other line that does is
  // ignored.
  claim if event is :replied(reply) and reply.kind is not :reject(_) {
    if reply.number > old @last_sent { result == [] and @session == old @session }
  }

  // Each connection is sent a login, unless no number is left.
  claim result.any(action => action is :send(:login(_, _)))
    == (event is :connected and old @highest < reserved)

  // Each heartbeat is judged once, as the next falls due. It's good just if its own number came
  // back by then, before its connection ended. Otherwise it's excused just if the feed was closed
  // as it fell due, whatever has happened since.
  claim verdicts(result)
    == if (old self).is_due(event, now) and old @has_fallen_due {
      [
        if old @is_answered {
          Beat.good
        } else if old @was_open {
          Beat.missed
        } else {
          Beat.excused
        },
      ]
    } else {
      []
    }

  // The session asks to be woken for it.
  claim @session.wake_time() <= @next_due

  // An opening leaves a session alone if it's logged in and has had a heartbeat answered. Any other
  // asks to be woken at once, and then connects.
  claim if event is :opened {
    if old @is_logged_in and old @has_had_answer {
      result == [] and @is_logged_in
    } else {
      not @is_logged_in and @session.wake_time() <= now
    }
  }

  claim if event is :time_passed and old @opened_at is some(opened) and now >= opened {
    result.has(:connect)
  }

  // A feed that's logged in is sent each heartbeat, unless it has gone silent or no number is left.
  claim result.any(action => action is :send(:heartbeat(_)))
    == ((old self).is_due(event, now)
      and old @is_logged_in
      and old @highest < reserved
      and old @silent_run + (if old @sent is none { 0 } else { 1 }) < @settings.max_unanswered)

  is_due = @is_due(event, now)
  actions = @session.step(event, now, reserved)
  if is_due {
    if @sent is not none { @silent_run += 1 }
    @next_due = now + @settings.interval
    @has_fallen_due = true
    @was_open = @is_open
    @sent = none
    @is_answered = false
  }

  @opened_at = if event is :opened and not (@is_logged_in and @has_had_answer) { now } else { none }
  if event is :opened { @is_open = true }
  if event is :closed { @is_open = false }
  if event is :replied(reply) {
    if reply.kind is :reject(_) or reply.number <= @last_sent {
      @highest = max(@highest, reply.number)
    }

    if reply.kind is :heartbeat and @sent == reply.number {
      @sent = none
      @is_answered = true
      @has_had_answer = true
      @silent_run = 0
    }
  }

  if actions.first_where(action => action is :send(_)) is some(:send(request)) {
    match request {
      :login(_, number) => {
        @highest = number
        @last_sent = number
        @is_logged_in = false
      }
      :heartbeat(number) => {
        @highest = number
        @last_sent = number
        @sent = number
      }
    }
  }

  if actions.has(:logged_in) {
    @is_logged_in = true
    @has_had_answer = false
  }

  if actions.has(:hang_up) {
    @is_logged_in = false
    @sent = none
    @silent_run = 0
  }

  actions
}
