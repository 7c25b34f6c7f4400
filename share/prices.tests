fn steps(label: Price, register: Price, target: Price) -> List<Place> {
  Pair { label, register }.steps(target)
}

test "an increase starts at the label, and a cut at the register" {
  expect steps(3.00, 3.00, 3.50) == [:label, :register]
  expect steps(3.00, 3.00, 2.50) == [:register, :label]
  expect steps(3.00, 3.00, 3.00) == []
}

test "a store that's halfway has only the other step left" {
  expect steps(3.50, 3.00, 3.50) == [:register]
  expect steps(3.00, 2.50, 2.50) == [:label]
}

test "a store that skipped a rise to $4.00 treats the cut to $3.50 as an increase" {
  expect steps(3.00, 3.00, 3.50) == [:label, :register]
  expect steps(4.00, 4.00, 3.50) == [:register, :label]
  expect steps(4.00, 3.00, 3.50) == [:label, :register]
}

test "if no one step can end an overcharge, the register comes down first" {
  expect steps(3.00, 4.00, 3.50) == [:register, :label]
}

test "an overcharge is what the register adds to the label" {
  expect Pair { label: 2.99, register: 3.49 }.overcharge() == 0.50
  expect Pair { label: 3.49, register: 2.99 }.overcharge() == 0
  expect not Pair.both(2.99).is_overcharging()
}

expect dollars(3.5) == "$3.50" and dollars(0.05) == "$0.05"
expect read_price("0.00") is none and read_price("10000") is none
