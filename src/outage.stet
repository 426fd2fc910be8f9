// One outage, and who is owed which of its mails.
import json { Json }
import time
import ./letters { Mail }
import ./people { Address, People, joined, lower_case, without }

pub data Outage {
  id: Text,
  began: Moment,
  missed: Int,  // how many missed heartbeats it took to declare it
  cause: Text,
  attempts: Int,  // connections tried since the last good heartbeat or opening before it
  ended: Moment? = none,
  open_time: time.Seconds? = none,  // how much of it was in open hours, if it ended under --hours

  // Whom the relay has accepted the alert for. Until there's somebody, it's owed to those on call.
  alerted: List<Address> = [],

  // From then on it's owed to these, whom the relay deferred or who have come on call.
  alert_owed_to: List<Address> = [],
  has_newcomers: Bool = false,  // whether any have come on call since the relay last answered it

  recovery_owed_to: Audience = :everybody,
  recovery_progress: Progress = :in_turn,
}

pub type Audience =
  | everybody     // who has the alert, is owed it or is on call
  | only(People)  // The others have had their try.

pub type Progress =
  | in_turn  // It may have had to wait, but through no fault of its own.

  // The relay deferred it for some of these people, or the disk held it back for too long.
  | stuck(tried_for: People)

// state.json has older names for these fields, and an empty list for `everybody` and `in_turn`. So
// earlier builds read it as ever, though a release warns that they may not.
pub Outage is Json {
  alert_owed_to as "alert_deferred"
  recovery_owed_to as "recovery_deferred"
  recovery_progress as "recovery_tried"
}

pub Audience is StandIn {
  fn stand_in(self) -> List<Address> {
    if self is :only(owed) { owed } else { [] }
  }

  fn from_stand_in(take saved: List<Address>) -> Audience? {
    if saved.is_empty() { :everybody } else { :only(saved) }
  }
}

pub Progress is StandIn {
  fn stand_in(self) -> List<Address> {
    if self is :stuck(tried_for) { tried_for } else { [] }
  }

  fn from_stand_in(take saved: List<Address>) -> Progress? {
    if saved.is_empty() { :in_turn } else { :stuck(saved) }
  }
}

claim every audience: Audience { Audience.from_stand_in(audience.stand_in()) == audience }
claim every progress: Progress { Progress.from_stand_in(progress.stand_in()) == progress }

pub fn Outage.alert(self) -> Mail { Mail { outage_id: @id, kind: :alert } }
pub fn Outage.recovery(self) -> Mail { Mail { outage_id: @id, kind: :recovery } }

// Whether the relay has accepted its alert for anybody.
pub fn Outage.is_announced(self) -> Bool {
  claim result == (@alerted.size > 0)  // Many other claims rest on this.

  not @alerted.is_empty()
}

// Whether its recovery mail is due to anybody.
pub fn Outage.owes_recovery(self) -> Bool {
  @is_announced() and @ended is not none and match @recovery_owed_to {
    :everybody => true
    :only(owed) => without(owed, @still_to_alert()).size > 0
  }
}

pub fn Outage.still_to_alert(self) -> List<Address> { without(@alert_owed_to, @alerted) }

pub fn Outage.recovery_recipients(self, on_call: [Address]) -> List<Address> {
  claim if @recovery_owed_to is :only(owed) {
    result == owed
  } else {
    (every person in @alerted { result.has(person) })
      and every person in on_call { lower_case(result).has(person.lower_ascii()) }
  }

  if @recovery_owed_to is :only(owed) { return owed }

  // Those who are waiting keep the spelling that their alert has, so that they can be left out.
  joined(@alerted + @still_to_alert(), on_call)
}
