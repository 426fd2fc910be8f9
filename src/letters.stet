// An outage's two mails, a try of one, and what became of that.
import ./outage { Outage }
import ./people { Address }

pub type Kind = alert | recovery

// A mail that's owed. It becomes a letter when it's tried.
pub data Mail { outage_id: Text, kind: Kind }

pub data Letter {
  kind: Kind,
  outage: Outage,
  to: List<Address>,
  off_call: List<Address> = [],  // those of them who aren't on call
} where kind is :alert or outage.ended is not none

pub type Delivery =
  // Anyone who is in neither list was refused for good. For an alert, only their address can be.
  | answered(accepted: List<Address>, deferred: List<Address>)
  | unavailable  // Nothing was sent, through no fault of this mail or its addresses.
  | in_doubt     // The mail was handed over, and the relay didn't say what became of it.

// Whether the delivery only names people in `to`, and nobody as both accepted and deferred.
pub fn Delivery.fits(self, to: [Address]) -> Bool {
  :answered(accepted, deferred) = self else return true
  accepted.all(person => to.has(person))
    and deferred.all(person => to.has(person) and not accepted.has(person))
}

pub fn Delivery.reached_nobody(self) -> Bool {
  self is :unavailable or (self is :answered(accepted, _) and accepted.is_empty())
}

pub fn Delivery.reached_somebody(self) -> Bool {
  self is :answered(accepted, _) and accepted.size > 0
}

pub fn Delivery.deferred(self) -> List<Address> {
  if self is :answered(_, deferred) { deferred } else { [] }
}

// Whether nobody has the mail, and it's worth trying again.
pub fn Delivery.is_put_off(self) -> Bool { @reached_nobody() and self != :answered([], []) }
