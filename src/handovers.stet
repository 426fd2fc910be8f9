// Notices who comes on call during an outage. It does no I/O, and a restart begins it afresh.
import ./on_call { Address, People }
import ./outages { Mail, Outages }

pub type Handovers {
  outage_id: Text? = none,

  // Who isn't new to that outage's alert, in lower case. The outage itself keeps no record of those
  // who were refused for good, so this is what keeps them from being tried again.
  known: Set<Text> = Set(),
}

pub fn Handovers.new() -> Handovers { Handovers {} }

// Makes the alert of the outage that's going on owed to whoever has come on call, and returns it
// if anybody has. This has to be told of each list that a letter is taken with.
pub fn Handovers.notice(edit self, edit outages: Outages, on_call: People) -> Mail? {
  if not outages.is_ongoing() { return none }
  outage = outages.list[outages.list.size - 1]
  if outage.id != @outage_id { self = Handovers { outage_id: outage.id } }

  is_announced = not outage.alerted.is_empty()
  if is_announced {
    @known.extend(lower_case(outage.alerted + outage.alert_deferred))
  }

  newcomers = on_call.filter(person => not @known.has(person.lower_ascii()))

  // Until somebody has the alert, each try goes to whoever is on call, and no refusal is final.
  if not is_announced { @known.clear() }
  @known.extend(lower_case(on_call))

  if newcomers.is_empty() { return none }
  if is_announced { outages.owe_alert(newcomers) }
  outage.alert()
}

fn lower_case(people: [Address]) -> List<Text> { people.map(person => person.lower_ascii()) }
