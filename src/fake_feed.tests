// A feed for the scenes, which checks the rule about sequence numbers at every login.
import net
import streams
import tasks

pub type Mood =
  | healthy
  | chatty     // It sends other lines too, and splits its replies in two.
  | silent     // It reads, and never answers.
  | dropping   // It accepts a login, and closes the connection at the first heartbeat.
  | cut_off    // The same, but it first sends half of the answer.
  | curt       // The same, but it first sends the whole answer.
  | resetting  // It resets the connection at the first heartbeat.
  | bunched    // It sends a huge line and a stale answer just ahead of each reply, in one write.
  | slow       // It takes two seconds to answer a heartbeat.
  | shut       // Its port is closed, and so are the connections that it had.
  | asleep     // It takes new connections, but never answers those, even once it has woken.
  | drowsy     // The same, except that it welcomes their logins.

const mood_changed = tasks.Notify.new()

pub type FeedState {
  mood: Mood = :healthy,
  acknowledged: Int = 0,
  logins: List<Int> = [],
  remembered: Int = 0,  // a number from before the watchdog's state was lost
  extra: Text = "",     // lines to send after the next answer
}

pub shared port Feed = FeedState {
  set_mood,
  remember,
  forget_numbers,
  add_to_next_answer,
  mood_now,
  login_numbers,
  last_acknowledged,
  answer,
}

pub fn new_feed() -> FeedState { FeedState {} }

fn FeedState.set_mood(edit self, mood: Mood) {
  @mood = mood
  mood_changed.wake_all()
}

fn FeedState.forget_numbers(edit self) {
  @remembered = 0
  @acknowledged = 0
}

fn FeedState.remember(edit self, number: Int) { @remembered = number }
fn FeedState.add_to_next_answer(edit self, lines: Str) { @extra = lines }
fn FeedState.last_acknowledged(self) -> Int { @acknowledged }
fn FeedState.mood_now(self) -> Mood { @mood }
fn FeedState.login_numbers(self) -> List<Int> { @logins }

// Returns what to send, or none to close the connection.
fn FeedState.answer(edit self, line: Str) -> Text? {
  words = line.words().list()
  number = words.last()?.to_int() else panic("a request ends with a number")
  is_login = words[0] == "LOGIN"
  expect line == if is_login { "LOGIN ops {number}" } else { "HEARTBEAT {number}" }
  if is_login {
    expect number > @acknowledged
    @logins.push(number)
  }

  if number <= @remembered {
    @acknowledged = @remembered
    return "REJECT {@remembered} number too low\n"
  }

  if @mood is :silent { return "" }
  if @mood is :dropping and not is_login { return none }
  @acknowledged = max(@acknowledged, number)
  reply = if is_login { "WELCOME {number}\r\n" } else { "HEARTBEAT {number}\n" }
  reply + replace(edit @extra, "")
}

pub fn serve() {
  while mood_changed.wait_until(forever, () => Feed.mood_now() is not :shut) {
    tasks.cancel_when(
      () => listen(),
      () => {
        _ = mood_changed.wait_until(forever, () => Feed.mood_now() is :shut)
      },
    )
    if tasks.is_canceled() { return }
  }
}

fn listen() {
  listener = net.listen("127.0.0.1", 7000) catch e { panic("the feed can't listen: {e}") }
  tasks.workers(
    () => listener.next_client(),
    client => {
      talk(client) catch _ {}
    },
  )
}

fn talk(client: net.Conn) {
  var lines = streams.LineReader.new(100)
  first_mood = Feed.mood_now()
  while client.next_line(edit lines) {
    is_login = lines.line().starts_with("LOGIN")
    if first_mood is :asleep or (first_mood is :drowsy and not is_login) { continue }
    reply = Feed.answer(lines.line().utf8_lossy()) else return
    is_heartbeat = reply.starts_with("HEARTBEAT")
    match Feed.mood_now() {
      :chatty => {
        client.add("QUOTE ACME 12.5\n{"x".repeat(10_000)}\n\n{reply[..4]}")
        _ = tasks.sleep(100ms)
        client.add(reply[4..])
      }
      :cut_off if is_heartbeat => return client.add(reply[..4])
      :curt if is_heartbeat => return client.add(reply)
      :resetting if is_heartbeat => return net.reset(client)
      :bunched =>
        client.add("{"x".repeat(5000)}REJECT 0 the end of a huge line\nHEARTBEAT 0\n{reply}")
      :slow if is_heartbeat => {
        _ = tasks.sleep(2s)
        client.add(reply)
      }
      else => client.add(reply)
    }
  }
}
