// Mail addresses, and lists of them.
//
// A list can hold 100,000 addresses, so `joined` and `without` use sets, or the heartbeats would
// stop.
import smtp

pub type Address = Text where smtp.Address.parse(it) is not none, "must be a mail address"
pub type People = List<Address> where it.size > 0

// Leaves out a second spelling of an address, or its owner would get each mail twice.
pub fn joined(people: [Address], others: [Address]) -> List<Address> {
  claim every person in people { result.has(person) }
  claim every person in others { lower_case(result).has(person.lower_ascii()) }

  var all = copy people, known = Set.of(lower_case(people))
  for person in others {
    invariant every name in known { lower_case(all).has(name) }

    if known.add(person.lower_ascii()) { all.push(person) }
  }

  all
}

pub fn without(people: [Address], others: [Address]) -> List<Address> {
  claim result == people.filter(person => not others.has(person))

  if people.is_empty() { return [] }
  left_out = Set.of(others)
  people.filter(person => not left_out.has(person))
}

pub fn lower_case(people: [Address]) -> List<Text> { people.map(person => person.lower_ascii()) }
