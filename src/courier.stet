// Sends the mails that outages owe, one at a time, and tries again until each is settled.
import tasks
import ./giving_way
import ./handovers { Handovers }
import ./letters { Delivery, Kind, Letter }
import ./on_call { Rota }
import ./outages { Outages }
import ./relay { Relay }
import ./schedule { Schedule }
import ./store { Store }

// How long a mail waits for the disk. After that, an alert goes anyway and a recovery mail doesn't.
const alert_save_timeout = 5s
const recovery_save_timeout = 30s

// How much of that a recovery mail gets while a later alert is waiting.
const last_save_timeout = 5s

// Runs until it's canceled.
pub fn run(take rota: Rota) {
  // Each letter is taken, tried once, and then settled with what became of it or dropped, as
  // proofs/story.stet has it.
  claim before Outages.take_letter(_, _, _) {
    Outages.take_letter.calls.size
      == Outages.settle.calls.size + Outages.drop_unsaved_recovery.calls.size
  }

  claim before send(letter) {
    last Outages.take_letter returned some(letter)
      and send.calls.size == Outages.settle.calls.size + Outages.drop_unsaved_recovery.calls.size
  }

  claim before Outages.settle(_, letter, delivery) { last send(letter) returned :tried(delivery) }
  claim before Outages.drop_unsaved_recovery(_, letter) { last send(letter) returned :unsaved }
  claim never uses Relay except [send]

  // A handover is looked for before each letter, with the same people, and never while one is out.
  claim before Outages.take_letter(_, _, people) {
    last Handovers.notice(on_call: people) returned _
  }

  claim before Handovers.notice(_, _, _) {
    Outages.take_letter.calls.size
      == Outages.settle.calls.size + Outages.drop_unsaved_recovery.calls.size
  }

  claim before Outages.drop_stuck_recovery(_) {
    Outages.take_letter.calls.size
      == Outages.settle.calls.size + Outages.drop_unsaved_recovery.calls.size
  }

  var schedule = Schedule.new(Clock.monotonic()), handovers = Handovers.new()

  // The first check is at once, since there may have been a handover just before a restart.
  var next_check = Clock.monotonic()
  loop {
    // The file is read between mails too, to notice a handover, and since it may be unusable by the
    // time of the next mail.
    time_left = schedule.time_to_next_try(Store.outages(), Clock.monotonic())
    store.wait_for(
      min(time_left, next_check - Clock.monotonic()),
      outages => schedule.has_news(outages) or outages.must_drop_stuck_recovery(),
    )
    began = Clock.monotonic()
    rota.refresh()
    if tasks.is_canceled() { return }
    next_check = began + rota.time_between_checks(during_outage: Store.outages().is_ongoing())

    if store.change_outages(outages => outages.drop_stuck_recovery()) is some(dropped) {
      Log.line("dropped a deferred recovery mail, since another outage has begun")
      schedule.record_settled(dropped, Clock.monotonic())
    }

    renewed = store.change_outages(outages => handovers.notice(edit outages, rota.people))
    if renewed is some(alert) { schedule.renew(alert) }
    mail = schedule.choose(Store.outages(), Clock.monotonic()) else continue

    letter = store.change_outages(outages => outages.take_letter(mail, rota.people))
      else panic("only this task takes letters")

    outcome = tasks.cancel_when(
      () => send(letter),
      () => store.wait_for(forever, outages => giving_way.cuts_try_short(letter, outages.list)),
    )

    now = Clock.monotonic()
    match outcome {
      :tried(delivery) => match store.change_outages(outages => outages.settle(letter, delivery)) {
        :finished | :gave_way => schedule.record_settled(mail, now)
        :still_owed => schedule.record_failure(Store.outages(), mail, delivery, now - began, now)
      }
      :unsaved => {
        store.change_outages(outages => outages.drop_unsaved_recovery(letter))
        schedule.record_settled(mail, now)
      }
    }
  }
}

type Outcome =
  | tried(Delivery)
  | unsaved  // A recovery mail never got to the relay, and can't wait for the disk any longer.

fn send(letter: Letter) -> Outcome {
  claim Relay.send.calls.size <= 1
  claim before Relay.send(given) { given == letter }

  // Only the relay can say that a mail arrived, or that one which it was given didn't.
  claim if Relay.send never called {
    result is :tried(:unavailable) or (result is :unsaved and letter.kind is :recovery)
  }

  claim every Relay.send(_) returned answer {
    result == :tried(if answer is :done(given) { given } else { :in_doubt })
  }

  // Otherwise a restart could send the recovery mail again.
  claim before Relay.send(_) {
    letter.kind is :alert or store.wait_until_saved returned true
  }

  name = log_name(letter.kind)
  is_saved = match letter.kind {
    :alert => store.wait_until_saved(alert_save_timeout)
    :recovery => wait_to_send_recovery()
  }

  if tasks.is_canceled() { return :tried(:unavailable) }
  if letter.kind is :recovery and not is_saved {
    if not giving_way.drops_unsaved_recovery(Store.outages().list) {
      Log.line("{name} has to wait until the state can be saved")
      return :tried(:unavailable)
    }

    Log.line("dropped {name}, since the state can't be saved and another outage has begun")
    return :unsaved
  }

  delivery: Delivery = match Relay.send(letter) {
    :done(given) => given
    else => :in_doubt
  }

  if delivery is :answered(accepted, _) {
    for person in accepted { Log.line("sent {name} to {person}") }
  }

  for person in if delivery is :unavailable { letter.to } else { delivery.deferred() } {
    Log.line("couldn't send {name} to {person}")
  }

  :tried(delivery)
}

table log_name(kind: Kind) -> LogLine {
  :alert    => "the alert"
  :recovery => "the recovery mail"
}

// Returns whether the state is saved.
fn wait_to_send_recovery() -> Bool {
  claim if result { store.wait_until_saved returned true }

  tasks.cancel_when(
    () => store.wait_until_saved(recovery_save_timeout),
    () => {
      store.wait_for(forever, outages => giving_way.drops_unsaved_recovery(outages.list))
      _ = tasks.sleep(last_save_timeout)
    },
  )
}
