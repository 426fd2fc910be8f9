// Reads the file that has the feed's trading hours, and follows its edits.
import backoff
import cores
import error
import io
import tasks
import ./hours { Hours }

const check_interval = 2s

// A read that's given up keeps a thread until the disk answers, so each waits longer than the last.
// One that's still waiting ends as soon as the disk is back.
const first_read_timeout = 5s
const longest_read_timeout = 1h

// The file as it was at startup.
pub type HoursFile { path: Path, contents: List<u8>, pub readonly hours: Hours }

type Reading = contents(List<u8>) | unreadable(reason: LogLine)

pub fn load(path: Path) -> HoursFile {
  {
    contents = read(path, first_read_timeout)
    HoursFile { path, hours: parse(contents), contents }
  } catch e {
    fail error.other("can't use the hours: {e}")
  }
}

// Passes on the hours after each good edit, until it's canceled.
pub fn HoursFile.follow(self, on_edit: fn(take Hours)) {
  var last: Reading = :contents(@contents), hangs = 0
  while tasks.sleep(check_interval) is :woke {
    timeout = backoff.delay_after(hangs + 1, first_read_timeout, longest_read_timeout)
    var has_hung = false
    reading = Reading.contents(read(@path, timeout)) catch e {
      has_hung = e is cores.Interrupted(_)
      Reading.unreadable("{e}")
    }

    if tasks.is_canceled() { return }
    hangs = if has_hung { hangs + 1 } else { 0 }
    if reading == last and not has_hung { continue }
    if usable_hours(reading) is some(edited) {
      Log.line("read the hours again")
      on_edit(edited)
    }

    last = reading
  }
}

fn usable_hours(reading: Reading) -> Hours? {
  match reading {
    // Another thread parses it, so that a huge file can't hold up the heartbeats.
    :contents(contents) => cores.compute(() => parse(contents)) catch e {
      Log.line("the hours file is bad, so the last good hours stay: {e}")
      none
    }
    :unreadable(reason) => {
      Log.line("couldn't read the hours file, so the last good hours stay: {reason}")
      none
    }
  }
}

// A plain read on a mount that has hung would stop every task.
fn read(path: Path, timeout: Duration) -> List<u8> {
  tasks.limit_waits(timeout, () => cores.without_blocking(() => {
    file = io.open(path)
    stat = file.stat()

    // A pipe or a device may never end.
    if stat.kind is not :file { fail file.error(:not_file) }

    // `io.read` would give up after 30 seconds, whatever the timeout.
    file.read_exact(0, stat.size) else fail file.error(:changed)
  }))
}

// Only a comment can have more than ASCII, so its encoding doesn't matter.
fn parse(contents: [u8]) -> Hours { hours.parse(contents.utf8_lossy()) }
