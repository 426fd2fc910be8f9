test "numbers go up by one, and stop at the reservation" {
  var numbers = Sequence.resume(10)
  expect numbers.next(12) == 11 and numbers.next(12) == 12 and numbers.next(12) is none
}

test "an acknowledgement can move the numbers up, but not down" {
  var numbers = Sequence.resume(10)
  numbers.acknowledge(3)
  expect numbers.next(100) == 11
  numbers.acknowledge(50)
  expect numbers.next(100) == 51
}

fn reservation(highest: Number, reserved: Number) -> Number {
  Sequence.resume(highest).reservation(reserved)
}

test reservation {
  0, 0                   => 1_000_000
  500_000, 1_000_000     => 1_000_000
  500_001, 1_000_000     => 1_500_001
  7_000_000, 1_000_000   => 8_000_000
  max_number - 1, 0      => max_number
  max_number, max_number => max_number
}
