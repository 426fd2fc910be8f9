// The outages that are still going on or still owe a mail, and which mail is next.
//
// Mails go out strictly in order, so the last one that anybody got tells how the feed is now.
part proofs/story

import json { Json }
import ./on_call { Address, People, add_person }

pub data Outage {
  id: Text,
  began: Moment,
  missed: Int,  // how many missed heartbeats it took to declare it
  cause: Text,
  attempts: Int,  // connections tried since the last good heartbeat before it
  ended: Moment? = none,

  // Whom the relay has accepted the alert for, and whom it asked us to try again for.
  alerted: List<Address> = [],
  alert_deferred: List<Address> = [],

  // Who is still owed the recovery mail, once it has gone out to the others.
  recovery_deferred: List<Address> = [],
}

pub type Kind = alert | recovery(ended: Moment)
pub data Letter { kind: Kind, outage: Outage, to: List<Address> }

pub type Delivery =
  // Anyone who is in neither list was refused for good.
  | answered(accepted: List<Address>, deferred: List<Address>)
  | unavailable  // Nothing was sent, and no other mail would have done better.
  | in_doubt     // The mail was handed over, and the relay didn't say what became of it.

// Whether the delivery only names people in `to`, and nobody as both accepted and deferred.
pub fn Delivery.fits(self, to: [Address]) -> Bool {
  :answered(accepted, deferred) = self else return true
  accepted.all(person => to.has(person))
    and deferred.all(person => to.has(person) and not accepted.has(person))
}

pub fn Delivery.reached_nobody(self) -> Bool {
  self is :unavailable or (self is :answered(accepted, _) and accepted.is_empty())
}

fn Delivery.deferred(self) -> List<Address> {
  if self is :answered(_, deferred) { deferred } else { [] }
}

// Whether nobody has the mail, and it's worth trying again.
fn Delivery.is_put_off(self) -> Bool { @reached_nobody() and self != :answered([], []) }

// The oldest is first.
pub type Outages { pub readonly list: List<Outage> = [] }
  // No outage is forgotten until its alert has been accepted.
  claim every method {
    every earlier in old @list {
      earlier.alerted.size > 0 or any later in @list { later.id == earlier.id }
    }
  }

pub Outages is Json

pub fn Outages.new() -> Outages { Outages {} }

pub fn Outages.is_ongoing(self) -> Bool { @list.last() is some(outage) and outage.ended is none }

pub fn Outages.begin(edit self, take outage: Outage) {
  require not @is_ongoing()
  claim @list == old @list + [outage]

  @list.push(outage)
}

pub fn Outages.count_attempt(edit self) {
  if @is_ongoing() { @list[@list.size - 1].attempts += 1 }
}

pub fn Outages.end(edit self, at: Moment) {
  require @is_ongoing()
  claim not @is_ongoing()

  // It still owes whatever it did.
  claim @list.last() == Outage { ..(old @list)[old @list.size - 1], ended: at }

  @list[@list.size - 1].ended = at
}

pub fn Outages.has_letter(self) -> Bool {
  @list.first() is some(outage)
    and (outage.alerted.is_empty() or outage.ended is not none or outage.still_to_alert().size > 0)
}

fn Outage.still_to_alert(self) -> List<Address> {
  @alert_deferred.filter(person => not @alerted.has(person))
}

// Returns the next mail to send, which has to be settled before another is taken.
//
// Taking a recovery mail removes its outage. If that's saved before the mail is sent, no crash can
// make it go twice. An alert stays until it's settled, so no crash can lose it.
pub fn Outages.take_letter(edit self, on_call: People) -> Letter? {
  claim (result is not none) == (old self).has_letter()

  // An outage that nobody has heard of is announced to whoever is on call.
  claim if (old @list).first() is some(oldest) and oldest.alerted.is_empty() {
    result == Letter { kind: :alert, outage: oldest, to: on_call }
  }

  // After that, its alert only goes to people who haven't had it.
  claim if result is some(letter) and letter.kind is :alert {
    every person in letter.to { not letter.outage.alerted.has(person) }
  }

  // A recovery mail is for an outage that has ended and been announced, and is only taken once.
  claim if result is some(letter) and letter.kind is :recovery(ended) {
    letter.outage.alerted.size > 0
      and letter.outage.ended == ended
      and old @list == [letter.outage] + @list
  } else {
    @list == old @list
  }

  // It goes to nobody who is still waiting for the alert.
  claim if result is some(letter) and letter.kind is :recovery(_) {
    every person in letter.to {
      letter.outage.alerted.has(person) or not letter.outage.alert_deferred.has(person)
    }
  }

  // Every such outage has its recovery mail taken, unless only those people are still owed it.
  claim if (old @list).first() is some(oldest) and oldest.alerted.size > 0 {
    (result is some(letter) and letter.kind is :recovery(_))
      == (oldest.ended is not none
        and (oldest.recovery_deferred.is_empty()
          or any person in oldest.recovery_deferred { not oldest.still_to_alert().has(person) }))
  }

  outage = copy try @list.first()
  if outage.alerted.is_empty() { return Letter { kind: :alert, outage, to: on_call } }
  waiting = outage.still_to_alert()
  if outage.ended is some(ended) {
    to = outage.recovery_recipients(on_call).filter(person => not waiting.has(person))
    prove outage.recovery_deferred.size > 0 or to.has(outage.alerted[0])
    if not to.is_empty() {
      _ = @list.remove(0)
      return Letter { kind: :recovery(ended), outage, to }
    }
  }

  if waiting.is_empty() { none } else { Letter { kind: :alert, outage, to: waiting } }
}

fn Outage.recovery_recipients(self, on_call: People) -> List<Address> {
  claim if @recovery_deferred.size > 0 {
    result == @recovery_deferred
  } else {
    (every person in @alerted { result.has(person) })
      and every person in on_call { result.any(other => other.equals_no_case_ascii(person)) }
  }

  if not @recovery_deferred.is_empty() { return @recovery_deferred }

  // Those who are waiting keep the spelling that their alert has, so that they can be left out.
  var people = @alerted + @still_to_alert()
  for person in on_call { add_person(edit people, person) }
  people
}

// Records what became of a letter. Returns false if it has to be tried again.
pub fn Outages.settle(edit self, letter: Letter, delivery: Delivery) -> Bool {
  require letter.kind is :recovery(_) or @list.first()?.id == letter.outage.id

  // An alert counts as sent to just those whom the relay accepted it for, and stays owed to those
  // whom it deferred.
  claim if letter.kind is :alert {
    if (old self).gives_way(delivery) {
      old @list == [old @list[0]] + @list and old @list[0].alerted.size > 0
    } else if delivery is :answered(accepted, deferred) {
      @list.size == old @list.size
        and @list[0].alerted == old @list[0].alerted + accepted
        and @list[0].alert_deferred == deferred
    } else {
      @list == old @list
    }
  }

  // Whatever becomes of someone else's alert, those who have it are still owed the recovery mail.
  claim if letter.kind is :alert and old @list[0].recovery_deferred.is_empty() {
    @list.first()?.id == letter.outage.id
      and every person in old @list[0].alerted { @list[0].alerted.has(person) }
  }

  // So is anyone who has just been given it.
  claim if letter.kind is :alert and delivery is :answered(accepted, _) and accepted.size > 0 {
    @list.first()?.id == letter.outage.id
      and @list[0].recovery_deferred == old @list[0].recovery_deferred
      and every person in accepted { @list[0].alerted.has(person) }
  }

  // No other outage's alert is dropped, or counted as sent.
  claim every index, earlier in old @list {
    if earlier.alerted.size == 0 and (index > 0 or letter.kind is :recovery(_)) {
      @list.get(index + @list.size - old @list.size) == earlier
    }
  }

  // A recovery mail is only tried again for people who certainly didn't get it.
  claim if letter.kind is :recovery(_) and @list != old @list and not delivery.is_put_off() {
    @list[0].recovery_deferred.size > 0
      and @list[0] == Outage {
        ..letter.outage,
        recovery_deferred: delivery.deferred() + letter.outage.still_to_alert(),
      }
  }

  // A try that's put off leaves no trace, so it can't keep anybody from the next one.
  claim if letter.kind is :recovery(_) and @list != old @list and delivery.is_put_off() {
    @list[0] == letter.outage
  }

  match letter.kind {
    :alert => @settle_alert(delivery)
    :recovery(_) => @settle_recovery(letter.outage, delivery)
  }
}

// Whether a failed alert is given up. Once the others have had the recovery mail, those who were
// deferred mustn't hold up the next outage's alert.
fn Outages.gives_way(self, delivery: Delivery) -> Bool {
  @list.size > 1
    and not @list[0].alerted.is_empty()
    and not @list[0].recovery_deferred.is_empty()
    and (delivery is :in_doubt or delivery.reached_nobody())
}

fn Outages.settle_alert(edit self, delivery: Delivery) -> Bool {
  if @gives_way(delivery) {
    _ = @list.remove(0)
    return true
  }

  :answered(accepted, deferred) = delivery else return false
  edit outage = @list[0]
  outage.alerted += accepted
  outage.alert_deferred = deferred
  not outage.alerted.is_empty() and deferred.is_empty()
}

fn Outages.settle_recovery(edit self, outage: Outage, delivery: Delivery) -> Bool {
  still_owed = delivery.deferred() + outage.still_to_alert()

  // One full mailbox mustn't hold up everyone's next alert.
  if delivery is not :unavailable and (still_owed.is_empty() or not @list.is_empty()) {
    return true
  }

  @list.insert(0, outage)
  if not delivery.is_put_off() { @list[0].recovery_deferred = still_owed }
  false
}
