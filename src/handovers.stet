// Notices who comes on call during an outage. It does no I/O, and a restart begins it afresh.
import ./on_call { Address, People }
import ./outages { Outages }

pub type Handovers {
  outage_id: Text? = none,

  // Who isn't new to that outage's alert, in lower case. The outage itself keeps no record of those
  // who were refused for good, so this is what keeps them from being tried again.
  known: Set<Text> = Set(),
}

pub fn Handovers.new() -> Handovers { Handovers {} }

// Makes the alert of the outage that's going on owed to whoever has come on call. This has to be
// told of each list that a letter is taken with.
pub fn Handovers.notice(edit self, edit outages: Outages, on_call: People) {
  if not outages.is_ongoing() { return }
  outage = outages.list[outages.list.size - 1]
  if outage.id != @outage_id { self = Handovers { outage_id: outage.id } }

  // Until somebody has the alert, each try goes to whoever is on call, and no refusal is final.
  if outage.alerted.is_empty() {
    @known = Set.of(lower_case(on_call))
    return
  }

  @known.extend(lower_case(outage.alerted + outage.alert_deferred))
  newcomers = on_call.filter(person => not @known.has(person.lower_ascii()))
  @known.extend(lower_case(newcomers))
  outages.owe_alert(newcomers)
}

fn lower_case(people: [Address]) -> List<Text> { people.map(person => person.lower_ascii()) }
