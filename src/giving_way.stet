// Every rule by which an old outage's mail gives way to a later outage. `Outages` and the courier
// ask these, and carry them out.
//
// An alert that nobody has had is never dropped, though it can lose its turn. Nor is a recovery
// mail dropped for having waited for the relay. In each rule, `later` has the outages in line
// behind the old one.
import ./letters { Delivery, Letter }
import ./outage { Outage }

// At any time: whether a recovery mail that's stuck is dropped, for those whom it was tried for.
pub fn drops_stuck_recovery(outage: Outage, later: [Outage]) -> Bool {
  outage.recovery_progress is :stuck(_) and is_alert_waiting(later) and outage.owes_recovery()
}

// During a try, which can take minutes: whether it's cut short, since its mail is to be dropped.
pub fn cuts_try_short(letter: Letter, later: [Outage]) -> Bool {
  letter.kind is :recovery and drops_stuck_recovery(letter.outage, later)
}

// While a recovery mail waits for the disk: whether it's dropped unless the state is saved soon.
pub fn drops_unsaved_recovery(later: [Outage]) -> Bool { is_alert_waiting(later) }

// Once a recovery mail has had a try: whether all that its outage still owes is dropped. One full
// mailbox mustn't hold up everyone's next mail, but a newcomer's alert first gets a try of its own.
pub fn drops_rest_after_recovery(outage: Outage, later: [Outage]) -> Bool {
  not outage.has_newcomers and (is_alert_waiting(later) or later.any(next => next.owes_recovery()))
}

// After a try of an alert: whether its outage is dropped. That's so if the try failed, and the
// outage only owed anything to those whom it was for, since the others have had the recovery mail.
pub fn drops_leftover_alert(outage: Outage, delivery: Delivery, later: [Outage]) -> Bool {
  not later.is_empty()
    and outage.is_announced()
    and outage.recovery_owed_to is :only(_)
    and not outage.owes_recovery()
    and not delivery.reached_somebody()
}

// When a later outage is announced ahead of it: whether it's dropped, which only loses a leftover
// alert and its recovery mail. Otherwise it's overtaken, and its alert stays owed.
pub fn drops_passed_outage(outage: Outage) -> Bool { outage.is_announced() }

// When an overtaken outage's alert gets through: whether all that it still owes is dropped, since
// its recovery mail would say that the feed is up.
pub fn drops_overtaken_outage(later: [Outage]) -> Bool {
  later.last() is some(latest) and latest.ended is none
}

fn is_alert_waiting(later: [Outage]) -> Bool { later.any(next => not next.is_announced()) }
