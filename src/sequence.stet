// Hands out sequence numbers that only go up, even across a restart.
//
// Saving each number would put a disk write in the way of every heartbeat. So a block of numbers is
// reserved on disk ahead of time, and the next run starts above the reservation.
import ./protocol { Number, max_number }

// At one heartbeat every five seconds, half of a block lasts a month without a working disk.
const block_size = 1_000_000

// `highest` is the highest number that has been sent, or that the feed has acknowledged.
pub type Sequence { pub readonly highest: Number }
  claim every method { @highest >= old @highest }

// Starts above all that an earlier run had reserved.
pub fn Sequence.resume(reserved: Number) -> Sequence {
  claim result.highest == reserved

  Sequence { highest: reserved }
}

// Returns none if the numbers that are reserved on disk have run out.
pub fn Sequence.next(edit self, reserved: Number) -> Number? {
  claim (result is none) == (old @highest >= reserved)
  claim if result is some(number) { old @highest < number <= reserved and @highest == number }

  if @highest >= reserved { return none }
  @highest += 1
  @highest
}

// The feed may be ahead of us, as when the saved state has been lost.
pub fn Sequence.acknowledge(edit self, number: Number) {
  claim @highest == max(old @highest, number)

  @highest = max(@highest, number)
}

// Returns what should be reserved on disk, given what already is.
pub fn Sequence.reservation(self, reserved: Number) -> Number {
  claim result >= reserved and result >= @highest
  claim result > @highest or @highest == max_number

  if reserved - @highest >= block_size / 2 { return reserved }
  min(@highest + block_size, max_number)
}
