// One outage, and who is owed which of its mails.
import time
import ./letters { Mail }
import ./people { Address, joined, lower_case, without }

pub data Outage {
  id: Text,
  began: Moment,
  missed: Int,  // how many missed heartbeats it took to declare it
  cause: Text,
  attempts: Int,  // connections tried since the last good heartbeat or opening before it
  ended: Moment? = none,
  open_time: time.Seconds? = none,  // how much of it was in open hours, if it ended under --hours

  // Whom the relay has accepted the alert for, and who is still owed it, since the relay didn't
  // take it or they've come on call.
  alerted: List<Address> = [],
  alert_deferred: List<Address> = [],
  has_newcomers: Bool = false,  // whether any have come on call since the relay last answered it

  // Who is still owed the recovery mail, once it has gone out to the others.
  recovery_deferred: List<Address> = [],

  // Whom the recovery mail was last tried for, if it was deferred for any of them.
  recovery_tried: List<Address> = [],
}

pub fn Outage.alert(self) -> Mail { Mail { outage_id: @id, kind: :alert } }
pub fn Outage.recovery(self) -> Mail { Mail { outage_id: @id, kind: :recovery } }

// Whether the relay has accepted its alert for anybody.
pub fn Outage.is_announced(self) -> Bool {
  claim result == (@alerted.size > 0)  // Many other claims rest on this.

  not @alerted.is_empty()
}

// Whether its recovery mail is due to anybody.
pub fn Outage.owes_recovery(self) -> Bool {
  @is_announced()
    and @ended is not none
    and (@recovery_deferred.is_empty() or without(@recovery_deferred, @still_to_alert()).size > 0)
}

pub fn Outage.still_to_alert(self) -> List<Address> { without(@alert_deferred, @alerted) }

pub fn Outage.recovery_recipients(self, on_call: [Address]) -> List<Address> {
  claim if @recovery_deferred.size > 0 {
    result == @recovery_deferred
  } else {
    (every person in @alerted { result.has(person) })
      and every person in on_call { lower_case(result).has(person.lower_ascii()) }
  }

  if not @recovery_deferred.is_empty() { return @recovery_deferred }

  // Those who are waiting keep the spelling that their alert has, so that they can be left out.
  joined(@alerted + @still_to_alert(), on_call)
}
