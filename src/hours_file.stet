// Reads the file that has the feed's trading hours.
import cores
import error
import io
import tasks
import ./hours { Hours }

const read_timeout = 5s

pub fn load(file: Path) -> Hours {
  hours.parse(read(file, read_timeout)) catch e { fail error.other("can't use the hours: {e}") }
}

// A plain read on a mount that has hung would stop every task.
fn read(file: Path, timeout: Duration) -> Text {
  contents = tasks.limit_waits(timeout, () => cores.without_blocking(() => {
    // A pipe or a device may never end.
    if io.stat(file) is some(stat) and stat.kind is not :file { fail io.error(file, :not_file) }
    io.read(file)
  }))

  // Only a comment can have more than ASCII, so its encoding doesn't matter.
  contents.utf8_lossy()
}
