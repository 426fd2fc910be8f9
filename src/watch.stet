// The event loop that holds the feed's connection and the session's timers.
import conns { Conns }
import net
import queue
import settings
import streams
import tasks
import uuid
import ./detector { Beat, Detector, Thresholds }
import ./hours { Hours }
import ./hours_file { HoursFile }
import ./outage { Outage }
import ./outages { Outages }
import ./protocol
import ./sequence { Sequence }
import ./session { Action, Event, Session }
import ./store { Store }

pub data Settings { feed: settings.Peer, session: session.Settings, thresholds: Thresholds }

// No reply is this long, so a longer line is skipped like any other that isn't a reply.
const max_line_bytes = 4096

// The session has its own timers.
const connection_limits = conns.Limits {
  max_unsent_bytes: 64 << 10,
  max_connections: 1,
  idle_timeout: forever,
  write_timeout: forever,
}

const feed_key = 0

// A read takes up to 64 KB, and Linux lets a socket hold up to 32 MB.
const max_catch_up_reads = 512

// The timers don't follow the wall clock when it's set, so the hours are checked this often too.
const clock_check_interval = 5s

// Connecting can take many seconds, so another task does it, and the timers keep running.
// Each dial has the count of hang-ups before it, which tells a result that's no longer wanted.
data Dial { hang_ups: Int }
data Dialed { dial: Dial, outcome: Outcome }
type Outcome = connected(net.Conn) | failed(reason: Text)

shared port Dials = queue.Queue<Dial> { handle }
shared port DialResults = queue.Queue<Dialed> { handle }
shared port HoursEdits = queue.Queue<Hours> { handle }

fn dials(take request: queue.Request<Dial>) -> queue.Response<Dial> { Dials.handle(request) }

fn dial_results(take request: queue.Request<Dialed>) -> queue.Response<Dialed> {
  DialResults.handle(request)
}

fn hours_edits(take request: queue.Request<Hours>) -> queue.Response<Hours> {
  HoursEdits.handle(request)
}

type Watch {
  heartbeat_due: Moment,  // when the heartbeat that's judged next fell due, by the wall clock
  session: Session,
  detector: Detector,
  hours: Hours?,
  hours_checked: Moment,
  hang_ups: Int = 0,
  connections: Conns<Int> = Conns.new(connection_limits),
  lines: streams.LineReader = streams.LineReader.new(max_line_bytes),
}

// Runs until it's canceled.
pub fn run(config: Settings, numbers: Sequence, file: HoursFile?) {
  with Dials = queue.Queue<Dial>.new(1),
      DialResults = queue.Queue<Dialed>.new(1),
      HoursEdits = queue.Queue<Hours>.new(1) {
    tasks.cancel_when(
      () => run_loop(config, numbers, file?.hours),
      () => {
        _ = tasks.all(() => run_dialer(config.feed), () => run_hours_reader(file))
      },
    )
  }
}

fn run_hours_reader(file: HoursFile?) {
  if file is some(given) {
    given.follow(hours => { _ = queue.put(hours_edits, hours) })
  }
}

fn run_dialer(feed: settings.Peer) {
  while queue.pop(dials) is :ok(dial) {
    // A newer dial cuts this one short.
    outcome = tasks.cancel_when(() => connect(feed), () => { _ = queue.wait_for_item(dials) })
    _ = queue.put(dial_results, Dialed { dial, outcome })
  }
}

fn connect(feed: settings.Peer) -> Outcome {
  connection = net.connect(feed.host, feed.port) catch e { return :failed("{e}") }
  Net.keep_open(connection)
  :connected(connection)
}

fn run_loop(config: Settings, numbers: Sequence, take hours: Hours?) {
  // Each event reaches the session, and each verdict the detector, by just one way.
  claim never uses Session.step except [Watch.handle]
  claim never uses Detector.record except [Watch.handle]

  // What has arrived comes before the timers, so that an answer that's waiting isn't missed.
  claim before Watch.handle(_, event) {
    event is not :time_passed
      or Watch.catch_up.calls.size > Watch.handle(event: :time_passed).calls.size
  }

  claim before Watch.catch_up(_) {
    last Session.wake_time returned deadline
      and last Clock.monotonic returned now
      and now >= deadline
  }

  var watch = Watch {
    heartbeat_due: Clock.now() + config.session.interval,
    session: Session.new(config.session, numbers, Clock.monotonic()),
    detector: Detector.new(config.thresholds, is_down: Store.outages().is_ongoing()),
    hours,
    hours_checked: Clock.now(),
  }

  loop {
    time_left = min(watch.session.wake_time() - Clock.monotonic(), watch.time_to_hours_check())
    (_, news) = tasks.race(
      () => tasks.limit_waits(time_left, () => watch.connections.wait()),
      () => queue.pop_either(dial_results, hours_edits),
    )

    if tasks.is_canceled() { return }

    _ = watch.read_connection()
    if take news is :ok((dialed, edited)) {
      if take dialed is some(result) { watch.finish_dial(result) }
      if take edited is some(new_hours) { watch.change_hours(new_hours) }
    }

    watch.follow_hours()

    // The clock is read first, so that no deadline can pass unseen after the last read.
    if Clock.monotonic() >= watch.session.wake_time() {
      watch.catch_up()
      watch.follow_hours()
      watch.handle(:time_passed)
    }
  }
}

fn Watch.time_to_hours_check(self) -> Duration {
  hours = @hours else return forever
  min(hours.next_edge(@hours_checked) - Clock.now(), clock_check_interval)
}

// Tells the session if the feed has opened or closed since the last check.
fn Watch.follow_hours(edit self) {
  claim Watch.handle(event: :time_passed) never called
  claim if @hours is some(given) { @session.is_open == given.says_open(@hours_checked) }

  hours = @hours else return
  now = Clock.now()
  is_open = hours.is_open(now)

  // A freeze may have hidden both a closing and an opening.
  has_changed = hours.changes_between(@hours_checked, now)
  @hours_checked = now
  if has_changed { @set_open(not is_open) }
  @set_open(is_open)
}

// The old hours still decide what happened until now.
fn Watch.change_hours(edit self, take hours: Hours) {
  @follow_hours()
  @hours = hours
}

fn Watch.set_open(edit self, is_open: Bool) {
  if is_open == @session.is_open { return }
  Log.line(if is_open { "the feed is now open" } else { "the feed is now closed" })
  @handle(if is_open { :opened } else { :closed })
}

fn Watch.finish_dial(edit self, take dialed: Dialed) {
  if dialed.dial.hang_ups != @hang_ups { return }
  match take dialed.outcome {
    :connected(connection) => {
      if not @connections.add(feed_key, take connection) { panic("the last connection is open") }
      @lines = streams.LineReader.new(max_line_bytes)
      @handle(:connected)
    }
    :failed(reason) => @handle(:lost(reason))
  }
}

// Reads all that has arrived, which is a lot if this process was held up. The limit keeps a flood
// from holding off the timers.
fn Watch.catch_up(edit self) {
  claim Watch.handle(event: :time_passed) never called

  // A wait of 0s goes by the runtime's last look at the sockets, which may be from before a freeze.
  // Any sleep above 0s has it look again, but delays the heartbeats, so only sleep if we're late.
  if Clock.monotonic() > @session.wake_time() { _ = tasks.sleep(1us) }
  for _ in 0..max_catch_up_reads {
    tasks.limit_waits(0s, () => @connections.wait())
    if not @read_connection() { return }
  }
}

// Handles what the last wait found, and returns whether that was anything.
fn Watch.read_connection(edit self) -> Bool {
  var found = false
  while @connections.next() is some(event) {
    found = true
    match take event {
      :data(_, bytes) => @read_replies(bytes)
      :closed(_, :aborted) | :writable(_) | :accepted(_, _) => {}
      :read_closed(_) => @handle(:lost("the feed closed the connection"))
      :closed(_, _) => @handle(:lost("the connection to the feed broke"))
    }
  }

  found
}

fn Watch.read_replies(edit self, take bytes: List<u8>) {
  loop {
    has_line = @lines.next_from_buffer(edit bytes, ended: false) catch streams.LineTooLong(_) {
      continue
    }

    if not has_line { return }
    if protocol.parse_reply(@lines.line()) is some(reply) { @handle(:replied(reply)) }
  }
}

fn Watch.handle(edit self, event: Event) {
  // The session may only use numbers whose reservation is on the disk.
  claim before Session.step(_, given, _, reserved) {
    given == event and last Store.reserved_on_disk returned reserved
  }

  // The detector is fed the session's verdicts, each once, and nothing else.
  claim Session.step.calls.size == 1
  claim last Session.step returned actions
    and @detector.history == old @detector.history + session.verdicts(actions)

  actions = @session.step(event, Clock.monotonic(), Store.reserved_on_disk())
  Store.reserve_ahead_of(@session.numbers)
  for action in actions { @perform(action) }
}

fn Watch.perform(edit self, action: Action) {
  match action {
    :connect => {
      store.change_outages(outages => outages.count_attempt())
      dial = Dial { hang_ups: @hang_ups }
      if not queue.try_put(dials, dial) { panic("a dial is already waiting") }
    }

    // A request that can't be sent gets no answer, which the session's timers notice.
    :send(request) => _ = @connections.send(feed_key, request.line())
    :hang_up => {
      Log.line("no session: {@session.trouble}")
      @connections.abort(feed_key)
      @hang_ups += 1
      _ = queue.drain(dials)
    }
    :logged_in => Log.line("logged in")
    :judge(beat) => @judge(beat)
  }
}

fn Watch.judge(edit self, beat: Beat) {
  // An outage is begun or ended just when the detector says so, and with its date.
  claim before Outages.begin(_, outage) {
    last Detector.record returned some(:went_down(since)) and outage.began == since
  }

  claim before Outages.end(_, at, _) {
    last Detector.record returned some(:came_up(since)) and at == since
  }

  claim after Detector.record returned some(:went_down(_)) { Outages.begin called }
  claim after Detector.record returned some(:came_up(_)) { Outages.end called }

  // A new outage owes both of its mails.
  claim before Outages.begin(_, outage) { outage.ended is none and not outage.is_announced() }

  // The next heartbeat falls due as this one is judged.
  due = replace(edit @heartbeat_due, Clock.now())
  match @detector.record(beat, due) {
    some(:went_down(since)) => {
      Log.line("the feed has been down since {since}")
      outage = Outage {
        id: "{uuid.v4(Random.bytes(16))}",
        began: since,
        missed: @detector.thresholds.down_after,
        cause: @session.trouble,
        attempts: @session.attempts,
      }

      store.change_outages(outages => outages.begin(outage))
    }
    some(:came_up(since)) => {
      Log.line("the feed has been up since {since}")
      outage = Store.outages().list.last() else panic("an outage is going on")
      open_time = @hours.map(hours => hours.open_time(outage.began, since))
      store.change_outages(outages => outages.end(since, open_time))
    }
    none => {}
  }
}
