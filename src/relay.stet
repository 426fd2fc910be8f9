// Hands a mail to the SMTP relay, and says as exactly as it can who got it.
import error
import net
import settings
import smtp
import tasks
import tls
import unix
import ./on_call { Address }
import ./outages { Delivery, Letter }
import ./wording

const envelope_timeout = 1m

// Giving up on the last reply risks a duplicate, so RFC 5321 (4.5.3.2.6) allows this long for it.
const confirmation_timeout = 10m

pub port Relay {
  send(letter: Letter) within 15m -> done(Delivery)
}

pub type Security = starttls | implicit | off
pub data Account { user: Text, password: settings.Secret }

pub data SmtpRelay {
  peer: settings.Peer,
  security: Security,
  account: Account?,
  sender: Address,
  host_name: Text,
  feed_name: Text,
}

pub SmtpRelay is Relay {
  fn send(self, letter: Letter) -> Relay.send { :done(@deliver(letter)) }
}

// The name to greet the relay with. A machine's name isn't always one that SMTP allows.
pub fn own_host_name() -> Text {
  if Process.host_name() is :ok(name) and Address.of("postmaster@{name}") is not none {
    return name
  }

  "localhost"
}

// One connection to the relay.
type Exchange { connection: net.Conn, client: smtp.Client, output: List<u8> = [] }

spec fn has_no_repeats(to: [Address]) -> Bool {
  every later in 0..to.size {
    every earlier in 0..later { to[earlier] != to[later] }
  }
}

fn SmtpRelay.deliver(self, letter: Letter) -> Delivery {
  claim if has_no_repeats(letter.to) { result.fits(letter.to) }

  // A mail that was handed over and not confirmed may have arrived.
  claim Exchange.send_body.calls.size <= 1
  claim if Exchange.send_body failed { result is :in_doubt }

  var message = ""
  var (exchange, step) = {
    @mail(letter).write(Clock.now(), message_id(letter), edit message)
    tasks.limit_waits(envelope_timeout, () => @send_envelope(letter.to))
  } catch e {
    Log.line("couldn't reach the relay: {e}")
    return :unavailable
  }

  is_handed_over = step is :send_body
  if is_handed_over {
    // A shutdown waits for this reply, or the next run wouldn't know whether the mail went.
    step = tasks.uncanceled(confirmation_timeout, () => exchange.send_body(message)) catch e {
      Log.line("the relay didn't confirm the mail: {e}")
      return :in_doubt
    }
  }

  exchange.say_goodbye()
  read_outcome(exchange.client, step, letter.to, is_handed_over)
}

fn message_id(letter: Letter) -> Text {
  if letter.kind is :alert { "{letter.outage.id}-alert" } else { "{letter.outage.id}-recovery" }
}

fn smtp_address(address: Address) -> smtp.Address {
  smtp.Address.parse(address) else panic("an Address has been checked")
}

fn SmtpRelay.mail(self, letter: Letter) -> smtp.Mail {
  smtp.Mail {
    sender: smtp.Mailbox { name: "Feed watchdog", address: smtp_address(@sender) },
    to: letter.to.map(person => smtp.Mailbox { name: "", address: smtp_address(person) }),
    subject: wording.subject(letter, @feed_name),
    text: wording.body(letter, @feed_name),

    // This keeps out-of-office replies away.
    headers: [smtp.Header { name: "Auto-Submitted", value: "auto-generated" }],
  }
}

// Goes as far as the relay asking for the message, or refusing it.
fn SmtpRelay.send_envelope(self, to: [Address]) -> (Exchange, smtp.Step) {
  options = smtp.Options {
    start_tls: if @security is :off { :never } else { :required },
    implicit_tls: @security is :implicit,
    sign_in: if @account is none { :never } else { :password },
  }

  client = smtp.Client.new(@host_name, smtp_address(@sender), to.map(smtp_address), options)
    else fail error.other("{@host_name} isn't a valid host name")

  var exchange = Exchange { connection: net.connect(@peer.host, @peer.port), client }
  if @security is :implicit { @secure(exchange.connection) }

  var step = smtp.Step.need_input
  loop {
    step = match exchange.next_step(step) {
      :start_tls => {
        @secure(exchange.connection)
        exchange.client.confirm_tls(edit exchange.output)
      }
      :sign_in => {
        account = @account else panic("the client only signs in if there's an account")
        exchange.client.sign_in(account.user, account.password.expose(), edit exchange.output)
      }
      last => return (exchange, last)
    }
  }
}

fn SmtpRelay.secure(self, connection: net.Conn) {
  match Tls.connect(connection, @peer.host, [], trust: none, identity: none) {
    :secured => {}
    :refused(problem) => fail error.other("TLS failed: {problem.message()}")
    :timed_out | :canceled | :malformed => fail error.other("TLS didn't finish")
  }
}

fn Exchange.send_body(edit self, message: Str) -> smtp.Step {
  if not @client.write_data(message, edit @output) { panic("the relay asked for the message") }
  step = @client.end_data(edit @output)
  @next_step(step)
}

// Trades commands and replies until the client needs something other than input.
fn Exchange.next_step(edit self, first: smtp.Step) -> smtp.Step {
  var step = first
  while step is :need_input {
    if not @output.is_empty() { @connection.add(replace(edit @output, [])) }
    input = @connection.next() else fail error.other("it closed the connection")
    step = @client.read(input, edit @output)
  }

  step
}

// Sends the client's QUIT. The mail's fate is known by now, so a failure changes nothing.
fn Exchange.say_goodbye(self) {
  _ = tasks.limit_waits(1s, () => Net.write(@connection, @output))
}

fn read_outcome(
  client: smtp.Client,
  step: smtp.Step,
  to: [Address],
  is_handed_over: Bool,
) -> Delivery {
  claim if has_no_repeats(to) { result.fits(to) }

  // Nobody counts as having a mail that the relay didn't confirm.
  claim if result is :answered(accepted, _) and accepted.size > 0 { step is :sent | :partly_sent }

  for refusal in client.refusals {
    Log.line("the relay refused {to[refusal.index]}: {refusal.raw_code} {refusal.text}")
  }

  if step is :failed(failure) {
    problem = client.to_error(failure, is_handed_over)
    Log.line("{problem}")
    if not problem.had_no_effect() { return :in_doubt }
    if failure is not :refused or not client.is_sender_accepted() { return :unavailable }
  }

  var accepted = List<Address>(), deferred = List<Address>()
  for index, person in to {
    invariant every other in accepted { to[..index].has(other) and step is :sent | :partly_sent }
    invariant every other in deferred { to[..index].has(other) }

    match client.recipient_status(index) {
      :refused(_, code) => if is_temporary(code) { deferred.push(person) }
      :accepted if step is :sent | :partly_sent => accepted.push(person)
      :accepted | :no_reply => if is_temporary(client.code) { deferred.push(person) }
    }
  }

  :answered(accepted, deferred)
}

fn is_temporary(code: Int) -> Bool { code is 400..=499 }
