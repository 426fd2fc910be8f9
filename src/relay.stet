// Hands a mail to the SMTP relay, and says as exactly as it can who got it.
import error
import net
import settings
import smtp
import tasks
import tls
import unix
import ./letters { Delivery, Kind, Letter }
import ./people { Address, without }
import ./wording

const reply_timeout = 1m

// Giving up on the last reply risks a duplicate, so RFC 5321 (4.5.3.2.6) allows this long for it.
const confirmation_timeout = 10m

// With this reply, the relay says that it's hanging up.
const closing_code = 421

pub port Relay {
  // Each reply has a limit, and there's one for each address.
  send(letter: Letter) within forever -> done(Delivery)
}

pub type Security = starttls | implicit | off
pub data Account { user: Text, password: settings.Secret }

pub data SmtpRelay {
  peer: settings.Peer,
  security: Security,
  account: Account?,
  sender: Address,
  host_name: Text,
  feed_name: Text,
}

pub SmtpRelay is Relay {
  fn send(self, letter: Letter) -> Relay.send { :done(@deliver(letter)) }
}

// The name to greet the relay with. A machine's name isn't always one that SMTP allows.
pub fn own_host_name() -> Text {
  if Process.host_name() is :ok(name) and Address.of("postmaster@{name}") is not none {
    return name
  }

  "localhost"
}

// One connection to the relay.
type Exchange { connection: net.Conn, client: smtp.Client, output: List<u8> = [] }

spec fn has_no_repeats(to: [Address]) -> Bool {
  every later in 0..to.size {
    every earlier in 0..later { to[earlier] != to[later] }
  }
}

// How one connection ended.
type Ending =
  | over(Delivery)

  // Nothing was sent, because of some addresses. Those that are in neither list are refused.
  | broken_off(others: List<Address>, deferred: List<Address>)

spec fn Ending.fits(self, to: [Address]) -> Bool {
  match self {
    :over(delivery) => delivery.fits(to)
    :broken_off(others, deferred) => has_no_repeats(others)
      and (every person in others { to.has(person) })
      and every person in deferred { to.has(person) and not others.has(person) }
  }
}

// Whether it calls for a new connection, which has fewer addresses.
spec fn Ending.narrows(self, to: [Address]) -> Bool {
  self is :broken_off(others, _) and others.size < to.size and if has_no_repeats(to) { @fits(to) }
}

// If the relay breaks off because of an address, the others get the mail on a new connection.
fn SmtpRelay.deliver(self, letter: Letter) -> Delivery {
  claim if has_no_repeats(letter.to) { result.fits(letter.to) }

  // A mail that was handed over and not confirmed may have arrived.
  claim Exchange.send_body.calls.size <= 1
  claim if Exchange.send_body failed { result is :in_doubt }

  var to = letter.to, deferred = List<Address>()
  while not to.is_empty() {
    invariant if has_no_repeats(letter.to) { Ending.broken_off(to, deferred).fits(letter.to) }

    match @call(letter, to) {
      :broken_off(others, more) => {
        to = others
        deferred += more
      }
      :over(:answered(accepted, more)) => return :answered(accepted, deferred + more)

      // An address may be what brought the relay down, so another mail might do better.
      :over(:unavailable) if not deferred.is_empty() and not tasks.is_canceled() => {
        return :answered([], deferred + to)
      }
      :over(delivery) => return delivery
    }
  }

  :answered([], deferred)
}

// Offers the letter to these of its addresses, on one connection.
fn SmtpRelay.call(self, letter: Letter, to: [Address]) -> Ending {
  claim if has_no_repeats(to) { result.fits(to) }

  var message = ""
  var exchange = {
    @mail(letter).write(Clock.now(), message_id(letter), edit message)
    @connect(to)
  } catch e {
    return unreachable("{e}")
  }

  envelope = Envelope.answered(@send_envelope(edit exchange)) catch e { :lost(e) }
  if envelope.why_broken_off(exchange.client) is some(problem)
      and exchange.client.is_sender_accepted()
      and not tasks.is_canceled() {
    blamed =
      blame_address(exchange.client, to, problem) else blame_off_call(to, letter.off_call, problem)
    if blamed is some(broken_off) { return broken_off }
  }

  var step = match envelope {
    :answered(last) => last
    :lost(problem) => return unreachable("{problem}")
  }

  is_handed_over = step is :send_body
  if is_handed_over {
    // A shutdown waits for this reply, or the next run wouldn't know whether the mail went.
    step = tasks.uncanceled(confirmation_timeout, () => exchange.send_body(message)) catch e {
      Log.line("the relay didn't confirm the mail: {e}")
      return :over(:in_doubt)
    }
  }

  exchange.say_goodbye()
  :over(read_outcome(exchange.client, step, letter.kind, to, is_handed_over))
}

// What came of giving the relay the sender and the addresses.
type Envelope = answered(smtp.Step) | lost(error.Error)

// The relay breaks off if it hangs up, says that it will, goes silent or makes no sense.
fn Envelope.why_broken_off(self, client: smtp.Client) -> error.Error? {
  match self {
    :lost(problem) => problem
    :answered(:failed(failure)) if failure is :malformed or client.code == closing_code =>
      client.to_error(failure, body_ended: false)
    :answered(_) => none
  }
}

fn unreachable(problem: LogLine) -> Ending {
  Log.line("couldn't reach the relay: {problem}")
  :over(:unavailable)
}

// Leaves out the address at which the relay broke off, and any that it had turned down. Returns
// none if it took them all.
fn blame_address(client: smtp.Client, to: [Address], problem: error.Error) -> Ending? {
  claim if result is some(ending) { ending.narrows(to) }

  var verdicts = address_verdicts(client, to)

  // A relay may hang up just after a refusal, and then the next address isn't to blame. But finding
  // that out mustn't cost a second silence.
  may_blame =
    problem.cause is :timed_out or client.refusals.all(refusal => refusal.code == closing_code)
  if may_blame and verdicts.find(:cut_off) is some(index) {
    Log.line("the relay broke off at {to[index]}: {problem}")
    verdicts[index] = :deferred
  }

  (others, deferred) = sort_addresses(to, verdicts)
  if others.size == to.size { return none }
  log_refusals(client, to)
  Ending.broken_off(others, deferred)
}

// If the relay took every address before it broke off, any of them may be the cause. A later alert
// would only do better without those who are off call. Returns none if nobody is.
fn blame_off_call(to: [Address], off_call: [Address], problem: error.Error) -> Ending? {
  claim if result is some(ending) { ending.narrows(to) }

  on_call = without(to, off_call)
  if on_call.size == to.size { return none }
  Log.line("the relay broke off, perhaps because of someone who is off call: {problem}")
  Ending.broken_off(on_call, without(to, on_call))
}

// What the relay made of one address. It's cut off if the relay broke off there, or before it.
type Verdict = accepted | deferred | refused | cut_off

fn address_verdicts(client: smtp.Client, to: [Address]) -> List<Verdict> {
  List.filled_by(to.size, index => match client.recipient_status(index) {
    :accepted => :accepted
    :no_reply | :refused(_, relay.closing_code) => :cut_off
    :refused(_, code) => if is_temporary(code) { :deferred } else { :refused }
  })
}

// Returns those who are neither deferred nor refused, and those who are deferred.
fn sort_addresses(to: [Address], verdicts: [Verdict]) -> (List<Address>, List<Address>) {
  claim if has_no_repeats(to) { Ending.broken_off(result.0, result.1).fits(to) }
  claim result.0.size <= to.size
  claim if result.0.size > 0 {
    any verdict in verdicts { verdict is :accepted | :cut_off }
  }

  var others = List<Address>(), deferred = List<Address>()
  for index, person in to {
    invariant if has_no_repeats(to) { Ending.broken_off(others, deferred).fits(to[..index]) }

    match verdicts[index] {
      :accepted | :cut_off => others.push(person)
      :deferred => deferred.push(person)
      :refused => {}
    }
  }

  (others, deferred)
}

fn message_id(letter: Letter) -> Text {
  if letter.kind is :alert { "{letter.outage.id}-alert" } else { "{letter.outage.id}-recovery" }
}

fn smtp_address(address: Address) -> smtp.Address {
  smtp.Address.parse(address) else panic("an Address has been checked")
}

fn SmtpRelay.mail(self, letter: Letter) -> smtp.Mail {
  smtp.Mail {
    sender: smtp.Mailbox { name: "Feed watchdog", address: smtp_address(@sender) },
    to: letter.to.map(person => smtp.Mailbox { name: "", address: smtp_address(person) }),
    subject: wording.subject(letter, @feed_name),
    text: wording.body(letter, @feed_name),

    // This keeps out-of-office replies away.
    headers: [smtp.Header { name: "Auto-Submitted", value: "auto-generated" }],
  }
}

fn SmtpRelay.connect(self, to: [Address]) -> Exchange {
  options = smtp.Options {
    start_tls: if @security is :off { :never } else { :required },
    implicit_tls: @security is :implicit,
    sign_in: if @account is none { :never } else { :password },

    // Otherwise there would be no telling at which address the relay broke off.
    disable_pipelining: true,
  }

  client = smtp.Client.new(@host_name, smtp_address(@sender), to.map(smtp_address), options)
    else fail error.other("{@host_name} isn't a valid host name")

  Exchange { connection: net.connect(@peer.host, @peer.port), client }
}

// Goes as far as the relay asking for the message, or refusing it.
fn SmtpRelay.send_envelope(self, edit exchange: Exchange) -> smtp.Step {
  if @security is :implicit { @secure(exchange.connection) }

  var step = smtp.Step.need_input
  loop {
    step = match step {
      :need_input => tasks.limit_waits(reply_timeout, () => exchange.next_reply())
      :start_tls => {
        @secure(exchange.connection)
        exchange.client.confirm_tls(edit exchange.output)
      }
      :sign_in => {
        account = @account else panic("the client only signs in if there's an account")
        exchange.client.sign_in(account.user, account.password.expose(), edit exchange.output)
      }
      last => return last
    }
  }
}

fn SmtpRelay.secure(self, connection: net.Conn) {
  match Tls.connect(connection, @peer.host, [], trust: none, identity: none) {
    :secured => {}
    :refused(problem) => fail error.other("TLS failed: {problem.message()}")
    :timed_out | :canceled | :malformed => fail error.other("TLS didn't finish")
  }
}

fn Exchange.send_body(edit self, message: Str) -> smtp.Step {
  if not @client.write_data(message, edit @output) { panic("the relay asked for the message") }
  var step = @client.end_data(edit @output)
  while step is :need_input { step = @next_reply() }
  step
}

// Sends the client's command, and reads until the client has another one or needs something else.
fn Exchange.next_reply(edit self) -> smtp.Step {
  if not @output.is_empty() { @connection.add(replace(edit @output, [])) }
  loop {
    input = @connection.next() else fail error.other("it closed the connection")
    step = @client.read(input, edit @output)
    if step is not :need_input or not @output.is_empty() { return step }
  }
}

// Sends the client's QUIT. The mail's fate is known by now, so a failure changes nothing.
fn Exchange.say_goodbye(self) {
  _ = tasks.limit_waits(1s, () => Net.write(@connection, @output))
}

fn read_outcome(
  client: smtp.Client,
  step: smtp.Step,
  kind: Kind,
  to: [Address],
  is_handed_over: Bool,
) -> Delivery {
  claim if has_no_repeats(to) { result.fits(to) }

  // Nobody counts as having a mail that the relay didn't confirm.
  claim if result is :answered(accepted, _) and accepted.size > 0 { step is :sent | :partly_sent }

  log_refusals(client, to)
  if step is :failed(failure) {
    problem = client.to_error(failure, is_handed_over)
    Log.line("{problem}")
    if not problem.had_no_effect() { return :in_doubt }
    if failure is not :refused or not client.is_sender_accepted() { return :unavailable }
  }

  // Those whose own address wasn't turned down share the mail's fate. Its refusal is only final for
  // a recovery mail.
  is_sent = step is :sent | :partly_sent
  if_unsent: Verdict = if kind is :alert or is_temporary(client.code) {
    :deferred
  } else {
    :refused
  }

  verdicts = address_verdicts(client, to).map(verdict => match verdict {
    :accepted if is_sent => verdict
    :accepted | :cut_off => if_unsent
    :deferred | :refused => verdict
  })

  (accepted, deferred) = sort_addresses(to, verdicts)
  :answered(accepted, deferred)
}

fn log_refusals(client: smtp.Client, to: [Address]) {
  for refusal in client.refusals {
    Log.line("the relay refused {to[refusal.index]}: {refusal.raw_code} {refusal.text}")
  }
}

fn is_temporary(code: Int) -> Bool { code is 400..=499 }
