// The file that says who is on call: one address on each line, with blank lines and # comments.
import cores
import error
import io
import smtp
import tasks

pub type Address = Text where smtp.Address.parse(it) is not none, "must be a mail address"
pub type People = List<Address> where it.size > 0

const read_timeout = 5s
const check_interval = 1m

// A read that's given up keeps a thread until the disk answers, so those have to be rare.
const check_interval_after_hang = 1h

// The last good list, which stays in force while the file can't be used.
pub type Rota {
  file: Path,
  pub readonly people: People,
  pub readonly time_to_next_check: Duration = check_interval,
}

pub fn Rota.load(file: Path) -> Rota { Rota { file, people: read(file) } }

pub fn Rota.refresh(edit self) {
  @time_to_next_check = check_interval
  @people = read(@file) catch e {
    if tasks.is_canceled() { return }
    if e is cores.Interrupted(_) { @time_to_next_check = check_interval_after_hang }
    Log.line("couldn't read who is on call, so using the last list: {e}")
    return
  }
}

// A plain read on a mount that has hung would stop every task, and no alert would go out.
fn read(file: Path) -> People {
  contents = tasks.limit_waits(read_timeout, () => cores.without_blocking(() => io.read(file)))

  // An address is ASCII, so it doesn't matter how the comments are encoded.
  parse(contents.utf8_lossy())
}

fn parse(text: Str) -> People {
  var people = List<Address>()
  for index, line in text.lines() {
    entry = without_comment(line)
    if entry.is_empty() { continue }
    address = Address.of(entry) else fail error.other("line {index + 1} isn't a mail address")
    add_person(edit people, address)
  }

  People.of(people) else fail error.other("it lists nobody")
}

// A comment begins a word, since an address may have a # in it.
fn without_comment(line: Str) -> Text {
  words = line.words().list()
  words[..words.find_where(word => word.starts_with("#")) else words.size].join(" ")
}

// Leaves out a second spelling of an address, or its owner would get each mail twice.
pub fn add_person(edit people: List<Address>, address: Address) {
  if not people.any(person => person.equals_no_case_ascii(address)) { people.push(address) }
}
