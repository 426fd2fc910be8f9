// Sends the mails that outages owe, one at a time, and tries again until each is settled.
import backoff
import tasks
import ./on_call { People }
import ./outages { Delivery, Letter }
import ./relay { Relay }
import ./store { Store }

// How long a mail waits for the disk. After that, an alert goes anyway and a recovery mail doesn't.
const alert_save_timeout = 5s
const recovery_save_timeout = 30s

// Runs until it's canceled. `first_on_call` is what the file said at startup.
pub fn run(on_call_file: Path, first_on_call: People) {
  var people = copy first_on_call, failures = 0, doubts = 0
  while store.wait_for_letter() {
    people = on_call.read(on_call_file) catch e {
      if tasks.is_canceled() { return }
      Log.line("couldn't read who is on call, so using the last list: {e}")
      people
    }

    letter = store.change_outages(outages => outages.take_letter(people))
      else panic("only this task takes letters")
    delivery = send(letter)
    if store.change_outages(outages => outages.settle(letter, delivery)) {
      failures = 0
      doubts = 0
      continue
    }

    // Each try after a doubt may be a duplicate, so those thin out much further.
    delay = if delivery is :in_doubt {
      doubts += 1
      backoff.delay_after(doubts, 30s, 1h)
    } else {
      failures += 1
      backoff.delay_after(failures, 1s, 30s)
    }

    if tasks.sleep(delay) is not :woke { return }
  }
}

fn send(letter: Letter) -> Delivery {
  claim Relay.send.calls.size <= 1

  // Otherwise a restart could send the recovery mail again.
  claim before Relay.send(_) {
    letter.kind is :alert or store.wait_until_saved returned true
  }

  is_alert = letter.kind is :alert
  name: LogLine = if is_alert { "the alert" } else { "the recovery mail" }
  is_saved =
    store.wait_until_saved(if is_alert { alert_save_timeout } else { recovery_save_timeout })
  if tasks.is_canceled() { return :unavailable }
  if not is_alert and not is_saved {
    Log.line("{name} has to wait until the state can be saved")
    return :answered(accepted: [], deferred: letter.to)
  }

  delivery: Delivery = match Relay.send(letter) {
    :done(outcome) | :cut_short(:done(outcome)) => outcome
    else => :in_doubt
  }

  if delivery is :answered(accepted, _) {
    for person in accepted { Log.line("sent {name} to {person}") }
  }

  delivery
}
