// What has to outlast a restart. Changes are made in memory, and one task saves them, so a slow or
// full disk holds up only those who choose to wait for it.
import cores
import error
import io
import json { Json }
import tasks
import ./outages { Outages }
import ./protocol { Number }
import ./sequence { Sequence }

const retry_delay = 5s
const news = tasks.Notify.new()

data State { reserved: Number, outages: Outages }
State is Json { is_saved = true }

pub type Memory {
  state: State,
  version: Int = 1,
  saved_version: Int = 0,
  saved_reservation: Number,
}
  // A change is never taken for one that has been saved, and only a save says what's on the disk.
  claim every method {
    if @state != old @state { @version > old @version }
  }
  claim every method except [mark_saved] {
    @saved_version == old @saved_version and @saved_reservation == old @saved_reservation
  }

pub shared port Store = Memory {
  outages,
  set_outages,
  reserved_on_disk,
  reserve_ahead_of,
  snapshot,
  mark_saved,
  latest_version,
  has_saved,
}

fn Memory.outages(self) -> Outages { @state.outages }

fn Memory.set_outages(edit self, take outages: Outages) {
  if outages == @state.outages { return }
  @state.outages = outages
  @note_change()
}

fn Memory.reserved_on_disk(self) -> Number { @saved_reservation }

fn Memory.reserve_ahead_of(edit self, numbers: Sequence) {
  claim @state.reserved >= old @state.reserved and @state.reserved >= numbers.highest

  reserved = numbers.reservation(@state.reserved)
  if reserved == @state.reserved { return }
  @state.reserved = reserved
  @note_change()
}

fn Memory.note_change(edit self) {
  @version += 1
  news.wake_all()
}

fn Memory.snapshot(self) -> (Int, State) { (@version, @state) }

fn Memory.mark_saved(edit self, version: Int, reserved: Number) {
  claim @saved_version == version and @saved_reservation == reserved

  @saved_version = version
  @saved_reservation = reserved
  news.wake_all()
}

fn Memory.latest_version(self) -> Int { @version }
fn Memory.has_saved(self, version: Int) -> Bool { @saved_version >= version }

pub fn empty() -> Memory {
  Memory { state: State { reserved: 0, outages: Outages.new() }, saved_reservation: 0 }
}

// A damaged file is an error, since starting afresh would reuse sequence numbers.
pub fn load(file: Path) -> Memory {
  // Only a missing file gives a fresh start.
  claim if succeeds {
    io.read failed io.Error { reason: :missing, .. }
      or (last json.decode_saved<State> returned state
        and result.state == state
        and result.saved_reservation == state.reserved)
  }

  contents = io.read(file) catch io.Error { reason: :missing, .. } { return empty() }
  state = json.decode_saved<State>(contents) catch e {
    fail error.other("{file.display()} is damaged: {e}")
  }

  Memory { saved_reservation: state.reserved, state }
}

// `change` can't wait, so no other task's change is overwritten.
pub fn change_outages<R>(change: nonblocking fn(edit Outages) -> R) -> R {
  var outages = Store.outages()
  answer = change(edit outages)
  Store.set_outages(outages)
  answer
}

// Don't call this while `keep_saved` runs, or an older state could be saved over a newer one.
pub fn save(file: Path) {
  // Nothing counts as saved until it's on the disk.
  claim before Store.mark_saved(_, _) { io.save returned _ }

  // What counts is what was written, and not what has changed meanwhile.
  claim Store.snapshot.calls.size == 1
  claim before io.save(_, _) { Store.snapshot returned _ }
  claim before Store.mark_saved(version, reserved) {
    last Store.snapshot returned (seen, state) and version == seen and reserved == state.reserved
  }

  (version, state) = Store.snapshot()
  if Store.has_saved(version) { return }
  contents = json.encode(state) + "\n"

  // A mount that hangs holds up only this task. The save is never abandoned, or it could land
  // later, on top of a newer one.
  tasks.uncanceled(forever, () => cores.without_blocking(() => io.save(file, contents)))
  Store.mark_saved(version, state.reserved)
}

// Saves each change, until it's canceled.
pub fn keep_saved(file: Path) {
  while news.wait_until(forever, () => not Store.has_saved(Store.latest_version())) {
    save(file) catch e {
      if tasks.is_canceled() { return }
      Log.line("couldn't save the state: {e}")
      if tasks.sleep(retry_delay) is not :woke { return }
    }
  }
}

// Returns true once every change that has been made so far is on the disk.
pub fn wait_until_saved(timeout: Duration) -> Bool {
  version = Store.latest_version()
  news.wait_until(timeout, () => Store.has_saved(version))
}

// Waits until the outages pass the test, the time is up or the task is canceled.
pub fn wait_for(timeout: Duration, test: nonblocking fn(Outages) -> Bool) {
  _ = news.wait_until(timeout, () => test(Store.outages()))
}
