// An SMTP relay for the scenes, which can treat one person or one alert worse than the rest.
import net
import streams
import tasks

// What the relay does once it has been sent a message.
pub type Answer = accept | defer | refuse | hang_up

// What it does when it's given an address. It closes the connection after a 421.
pub type Reaction =
  | reply(Int)
  | accept_after(Duration)
  | reply_and_close(Int)
  | accept_and_close_at_data
  | close
  | silence
  | nonsense

// How it turns down every mail, once it has answered the addresses.
pub data Refusal { code: Int, is_after_text: Bool }

data Message {
  id: Text,
  is_alert: Bool,
  down_since: Text,
  to: List<Text>,
  answer: Answer,
  at: MonotonicTime,
}

fn Message.has_arrived(self) -> Bool { @answer is :accept | :hang_up }

fn Message.kind(self) -> Str {
  if @is_alert { "alert" } else { "recovery" }
}

pub type RelayState {
  reactions: Map<Text, Reaction> = Map(),
  first_alert: Answer = :accept,
  refusal: Refusal? = none,
  is_in_use: Bool = false,
  is_down: Bool = false,
  is_pipelining: Bool = false,
  is_holding: Bool = false,
  held: Int = 0,
  messages: List<Message> = [],
}

pub shared port FakeRelay = RelayState {
  put_in_use,
  in_use,
  answer_address,
  react_to,
  answer_first_alert,
  refuse_mails,
  set_down,
  offer_pipelining,
  hold_replies,
  held_replies,
  inbox,
  arrivals,
  first_alert_tries,
  reaction,
  refusal_code,
  greets,
  pipelines,
  must_hold,
  receive,
}

pub fn new_relay() -> RelayState { RelayState {} }

// Whether a scene's watchdogs are told to send their mails here.
fn RelayState.put_in_use(edit self) { @is_in_use = true }
fn RelayState.in_use(self) -> Bool { @is_in_use }

fn RelayState.answer_address(edit self, address: Str, code: Int) {
  @react_to(address, :reply(code))
}

fn RelayState.react_to(edit self, address: Str, reaction: Reaction) {
  @reactions[address] = reaction
}

fn RelayState.answer_first_alert(edit self, answer: Answer) { @first_alert = answer }

fn RelayState.refuse_mails(edit self, refusal: Refusal?) { @refusal = refusal }

fn RelayState.refusal_code(self, is_after_text: Bool) -> Int? {
  refusal = try @refusal
  if refusal.is_after_text == is_after_text { refusal.code } else { none }
}

// While it's down, it closes each connection without a word.
fn RelayState.set_down(edit self, is_down: Bool) { @is_down = is_down }
fn RelayState.greets(self) -> Bool { not @is_down }

fn RelayState.offer_pipelining(edit self) { @is_pipelining = true }
fn RelayState.pipelines(self) -> Bool { @is_pipelining }

// While this is on, a try stays under way.
fn RelayState.hold_replies(edit self, is_holding: Bool) { @is_holding = is_holding }
fn RelayState.held_replies(self) -> Int { @held }

// What has reached a person, confirmed or not, such as "alert 2" for the second outage's.
fn RelayState.inbox(self, address: Str) -> List<Text> {
  dates = Set.of(@messages.map(message => message.down_since)).keys()
  arrived = @messages.filter(message => message.has_arrived() and message.to.has(address))
  arrived.map(message => "{message.kind()} {dates.count(date => date <= message.down_since)}")
}

// Every mail that has arrived, with its outage's id, such as "alert outage-2 to bo@ops.test".
fn RelayState.arrivals(self) -> List<Text> {
  @messages.filter(message => message.has_arrived()).map(message => {
    outage_id = message.id.trim_prefix("<").cut_last('-').0
    "{message.kind()} {outage_id} to {message.to.join(" ")}"
  })
}

// When the relay was sent the first message's Message-ID.
fn RelayState.first_alert_tries(self) -> List<MonotonicTime> {
  @messages.filter(message => message.id == @messages[0].id).map(message => message.at)
}

fn RelayState.reaction(self, address: Str) -> Reaction { @reactions.get(address) else :reply(250) }

fn RelayState.must_hold(edit self) -> Bool {
  if @is_holding { @held += 1 }
  @is_holding
}

fn RelayState.receive(edit self, to: List<Text>, text: Str, at: MonotonicTime) -> Answer {
  id = field(text, "Message-ID: ")
  down_since = field(text, "Down since: ")
  is_alert = field(text, "Subject: ").contains("DOWN")

  // A mail that's sent again keeps its Message-ID, and no other mail has it.
  for earlier in @messages {
    expect (earlier.id == id) == (earlier.down_since == down_since and earlier.is_alert == is_alert)
  }

  answer = if @messages.is_empty() or @messages[0].id == id { @first_alert } else { :accept }
  @messages.push(Message { id, is_alert, down_since, to, answer, at })
  answer
}

fn field(text: Str, label: Str) -> Text {
  line =
    text.lines().first_where(line => line.starts_with(label)) else panic("a mail has its fields")
  copy line.trim_prefix(label)
}

pub fn serve() {
  listener = net.listen("127.0.0.1", 2525) catch e { panic("the relay can't listen: {e}") }
  tasks.workers(
    () => listener.next_client(),
    client => {
      talk(client) catch _ {}
    },
  )
}

// As RFC 2920 has it, the replies to commands that come together are sent together.
fn talk(client: net.Conn) {
  if not FakeRelay.greets() { return }
  var lines = streams.LineReader.new(1000), to = List<Text>()
  var input = List<u8>(), replies = "220 relay\r\n", text: Text? = none
  loop {
    if not lines.next_from_buffer(edit input, ended: false) {
      client.add(replace(edit replies, ""))
      input = client.next() else return
      continue
    }

    line = lines.line().utf8_lossy()
    var code = 250
    if edit text is some(so_far) {
      if line != "." {
        so_far.add("{line}\n")
        continue
      }

      code = FakeRelay.refusal_code(is_after_text: true)
        else match FakeRelay.receive(to, so_far, Clock.monotonic()) {
          :accept => 250
          :defer => 451
          :refuse => 554
          :hang_up => return
        }

      text = none
    } else if line.strip_prefix("RCPT TO:<") is some(rest) {
      address = rest.trim_suffix(">")
      code = match FakeRelay.reaction(address) {
        :reply(421) => return client.add("{replies}421 closing\r\n")
        :reply(given) => given
        :accept_after(time) => {
          _ = tasks.sleep(time)
          250
        }
        :reply_and_close(given) => return client.add("{replies}{given} and goodbye\r\n")
        :accept_and_close_at_data => 250
        :close => return
        :nonsense => return client.add("{replies}what\r\n")
        :silence => {
          while client.next() is not none {}
          return
        }
      }

      if code == 250 { to.push(address) }
      while FakeRelay.must_hold() and tasks.sleep(100ms) is :woke {}
    } else if line == "DATA" {
      if to.any(address => FakeRelay.reaction(address) is :accept_and_close_at_data) { return }
      code = FakeRelay.refusal_code(is_after_text: false) else if to.is_empty() { 554 } else { 354 }
      if code == 354 { text = "" }
    } else if line.starts_with("EHLO") and FakeRelay.pipelines() {
      replies.add("250-relay\r\n250 PIPELINING\r\n")
      continue
    }

    replies.add("{code} said the relay\r\n")
  }
}
