// The file that says who is on call: one address on each line, with blank lines and # comments.
import cores
import error
import io
import tasks
import ./comments { without_comment }
import ./people { Address, People, joined }

const max_bytes = 1_000_000
const read_timeout = 5s
const check_interval = 1m

// A read that's given up keeps a thread until the disk answers, so those have to be rare. But
// during an outage, a handover can't wait for so long.
const check_interval_after_hang = 1h

// The file's good addresses, and the number of its first bad line.
data Listing { people: People, bad_line: Int? }

// Who is on call. They stay so while the file can't be used.
pub type Rota {
  file: Path,
  last_good: People,  // from the last file that had no bad line
  pub readonly people: People,
  has_hung: Bool = false,  // whether the last read did
}

pub fn Rota.load(file: Path) -> Rota {
  listing = read(file)
  if listing.bad_line is some(number) { fail not_an_address(number) }
  Rota { file, last_good: listing.people, people: listing.people }
}

pub fn Rota.time_between_checks(self, during_outage: Bool) -> Duration {
  if @has_hung and not during_outage { check_interval_after_hang } else { check_interval }
}

pub fn Rota.refresh(edit self) {
  @has_hung = false
  listing = read(@file) catch e {
    if tasks.is_canceled() { return }
    @has_hung = e is cores.Interrupted(_)
    Log.line("couldn't read who is on call, so using the last list: {e}")
    return
  }

  match listing.bad_line {
    some(number) => Log.line("the last good list stays on call too, since {not_an_address(number)}")
    none => @last_good = listing.people
  }

  @people = joined(@last_good, listing.people)
}

// A plain read on a mount that has hung would stop every task, and no alert would go out.
fn read(file: Path) -> Listing {
  contents = tasks.limit_waits(
    read_timeout,
    () => cores.without_blocking(() => io.read(file, max_bytes)),
  ) catch io.Error { reason: :too_large, .. } {
    fail error.other("the on-call file is too large, at over {max_bytes.with_commas()} bytes")
  }

  // An address is ASCII, so it doesn't matter how the comments are encoded.
  parse(contents.utf8_lossy())
}

// Fails if there's no good address at all.
fn parse(text: Str) -> Listing {
  var addresses = List<Address>(), bad_line: Int? = none
  for index, line in text.lines() {
    entry = without_comment(line)
    if entry.is_empty() { continue }
    match Address.of(entry) {
      some(address) => addresses.push(address)
      none => if bad_line is none { bad_line = index + 1 }
    }
  }

  if People.of(joined([], addresses)) is some(people) { return Listing { people, bad_line } }
  if bad_line is some(number) { fail not_an_address(number) }
  fail error.other("it lists nobody")
}

fn not_an_address(line_number: Int) -> error.Error {
  error.other("line {line_number} isn't a mail address")
}
