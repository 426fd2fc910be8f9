// Notices who comes on call during an outage. It does no I/O, and a restart begins it afresh.
import ./letters { Mail }
import ./outage { Outage }
import ./outages { Outages }
import ./people { Address, People, lower_case }

pub type Handovers {
  outage_id: Text? = none,

  // Who isn't new to that outage's alert, in lower case. The outage itself keeps no record of those
  // who were refused for good, so this is what keeps them from being tried again.
  known: Set<Text> = Set(),
}

pub fn Handovers.new() -> Handovers { Handovers {} }

// Makes the alert of the outage that's going on owed to whoever has come on call, and returns it
// if anybody has. This has to be told of each list that a letter is taken with.
pub fn Handovers.notice(edit self, edit outages: Outages, on_call: People) -> Mail? {
  // A handover sends nothing while there's no outage.
  claim if not (old outages).is_ongoing() { result is none }
  claim if result is none { outages == old outages }

  // Nor does anything but a handover.
  claim if (old outages).list.last() is some(before) and result is not none {
    result == before.alert() and any person in on_call { not (old self).knows(before, person) }
  }

  // Once the outage is announced, nobody is on call without having its alert or being owed it,
  // unless they were known already.
  claim if (old outages).list.last() is some(before)
      and before.ended is none
      and before.is_announced() {
    every person in on_call {
      (old self).knows(before, person)
        or lower_case(before.alerted + before.alert_owed_to).has(person.lower_ascii())
        or (outages.list.last() is some(after) and after.alert_owed_to.has(person))
    }
  }

  // It isn't newly owed to anyone who is off call, is known, or has it under any spelling.
  claim if (old outages).list.last() is some(before) and outages.list.last() is some(after) {
    every person in after.alert_owed_to {
      before.alert_owed_to.has(person)
        or (on_call.has(person)
          and not (old self).knows(before, person)
          and every other in before.alerted { other.lower_ascii() != person.lower_ascii() })
    }
  }

  // Those on call are known from now on, and so is whoever was once the outage is announced.
  claim if (old outages).list.last() is some(before) and before.ended is none {
    every person: Address {
      @knows(before, person)
        == (lower_case(on_call).has(person.lower_ascii())
          or (before.is_announced()
            and ((old self).knows(before, person)
              or lower_case(before.alerted + before.alert_owed_to).has(person.lower_ascii()))))
    }
  }

  if not outages.is_ongoing() { return none }
  outage = outages.list[outages.list.size - 1]
  if outage.id != @outage_id { self = Handovers { outage_id: outage.id } }

  if outage.is_announced() {
    @known.extend(lower_case(outage.alerted + outage.alert_owed_to))
  }

  newcomers = on_call.filter(person => not @known.has(person.lower_ascii()))

  // Until somebody has the alert, each try goes to whoever is on call, and no refusal is final.
  if not outage.is_announced() { @known.clear() }
  @known.extend(lower_case(on_call))

  if newcomers.is_empty() { return none }
  if outage.is_announced() { outages.owe_alert(newcomers) }
  outage.alert()
}

spec fn Handovers.knows(self, outage: Outage, person: Address) -> Bool {
  @outage_id == outage.id and @known.has(person.lower_ascii())
}
