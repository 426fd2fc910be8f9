// Reads the file that has the feed's trading hours, and follows its edits.
import backoff
import cores
import error
import io
import sha256
import tasks
import ./hours { Hours }
import ./hours_parser

const check_interval = 2s

// A read that's given up keeps a thread until the disk answers, so each waits longer than the last.
// One that's still waiting ends as soon as the disk is back.
const first_read_timeout = 5s
const longest_read_timeout = 1h

// It tells whether the file has changed, so that an unchanged one isn't parsed or logged again.
type Digest = [u8; 32]

// The file as it was at startup.
pub type HoursFile { path: Path, digest: Digest, pub readonly hours: Hours }

type Finding = unchanged | good(Digest, Hours) | bad(Digest, problem: LogLine)

pub fn load(path: Path) -> HoursFile {
  finding = examine(path, first_read_timeout, known: none) catch e { fail cannot_use("{e}") }
  match take finding {
    :good(digest, found) => HoursFile { path, digest, hours: found }
    :bad(_, problem) => fail cannot_use(problem)
    :unchanged => panic("no digest was known")
  }
}

fn cannot_use(problem: LogLine) -> error.Error { error.other("can't use the hours: {problem}") }

// Passes on the hours after each good edit, until it's canceled.
pub fn HoursFile.follow(self, on_edit: fn(take Hours)) {
  var known: Digest? = @digest, last_trouble: LogLine? = none, hangs = 0
  while tasks.sleep(check_interval) is :woke {
    timeout = backoff.delay_after(hangs + 1, first_read_timeout, longest_read_timeout)
    finding = examine(@path, timeout, known) catch e {
      if tasks.is_canceled() { return }
      hangs = if e is cores.Interrupted(_) { hangs + 1 } else { 0 }
      trouble: LogLine = "couldn't read the hours file, so the last good hours stay: {e}"
      if hangs > 0 or trouble != last_trouble { Log.line(trouble) }
      last_trouble = trouble
      known = none
      continue
    }

    hangs = 0
    last_trouble = none
    match take finding {
      :unchanged => {}
      :good(digest, edited) => {
        known = digest
        Log.line("read the hours again")
        on_edit(edited)
      }
      :bad(digest, problem) => {
        known = digest
        Log.line("the hours file is bad, so the last good hours stay: {problem}")
      }
    }
  }
}

// A huge file is parsed on another thread, and one that doesn't fit in memory only fails this call.
fn examine(path: Path, timeout: Duration, known: Digest?) -> Finding {
  tasks.isolated(() => {
    contents = read(path, timeout)
    cores.compute(() => finding_for(contents, known)) else fail error.other("it was canceled")
  })
}

fn finding_for(contents: [u8], known: Digest?) -> Finding {
  digest = sha256.sha256(contents)
  if digest == known { return :unchanged }

  // Only a comment can have more than ASCII, so its encoding doesn't matter.
  found = hours_parser.parse(contents.utf8_lossy()) catch e { return :bad(digest, "{e}") }
  :good(digest, found)
}

// A plain read on a mount that has hung would stop every task.
fn read(path: Path, timeout: Duration) -> List<u8> {
  tasks.limit_waits(timeout, () => cores.without_blocking(() => {
    file = io.open(path)
    stat = file.stat()

    // A pipe or a device may never end.
    if stat.kind is not :file { fail file.error(:not_file) }

    // `io.read` would give up after 30 seconds, whatever the timeout.
    file.read_exact(0, stat.size) else fail file.error(:changed)
  }))
}
