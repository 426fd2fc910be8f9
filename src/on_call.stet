// The file that says who is on call: one address on each line, with blank lines and # comments.
import cores
import error
import io
import smtp
import tasks

pub type Address = Text where smtp.Address.parse(it) is not none, "must be a mail address"
pub type People = List<Address> where it.size > 0

const read_timeout = 5s

// A plain read on a mount that has hung would stop every task, and no alert would go out.
pub fn read(file: Path) -> People {
  parse(tasks.limit_waits(read_timeout, () => cores.without_blocking(() => io.read_text(file))))
}

fn parse(text: Str) -> People {
  var people = List<Address>()
  for index, line in text.lines() {
    entry = line.trim()
    if entry.is_empty() or entry.starts_with("#") { continue }
    address = Address.of(entry) else fail error.other("line {index + 1} isn't a mail address")
    add_person(edit people, address)
  }

  People.of(people) else fail error.other("it lists nobody")
}

// Leaves out a second spelling of an address, or its owner would get each mail twice.
pub fn add_person(edit people: List<Address>, address: Address) {
  if not people.any(person => person.equals_no_case_ascii(address)) { people.push(address) }
}
