fn hour(n: Int) -> Moment { Moment.epoch() + 1h * n }

// A store at $3.00, which has until hour 10 to reach $4.00.
fn raising() -> Shelf {
  Shelf.starting_at(3.00, hour(0)).after_announcement(4.00, hour(10), hour(1))
}

test "a store is late only once the deadline has passed" {
  expect raising().status(hour(10)) is :under_way
  expect raising().status(hour(10) + 1ms) is :late
  expect Shelf.starting_at(3.00, hour(0)).status(hour(99)) is :done
}

test "a newer announcement moves the deadline, unless the store has already missed it" {
  expect raising().after_announcement(3.50, hour(20), hour(9)).status(hour(15)) is :under_way
  expect raising().after_announcement(3.50, hour(20), hour(11)).status(hour(15)) is :late
}

test "a change that's called off leaves nothing to do, and no missed deadline" {
  called_off = raising().after_announcement(3.00, hour(20), hour(11))
  expect called_off.status(hour(12)) is :done
  expect called_off.after_confirmation(:label, 4.00, hour(12)).status(hour(12)) is :under_way
}

test "skipped changes are counted until the store catches up" {
  behind = raising()
    .after_announcement(3.50, hour(20), hour(2))
    .after_announcement(3.75, hour(20), hour(3))
  expect raising().skipped == 0 and behind.skipped == 2
  caught_up =
    behind.after_confirmation(:label, 3.75, hour(4)).after_confirmation(:register, 3.75, hour(4))
  expect caught_up.after_announcement(5.00, hour(30), hour(5)).skipped == 0
}

test "an overcharge dates from the confirmation that began it" {
  flagged = raising().after_confirmation(:register, 4.00, hour(2))
  expect flagged.status(hour(99)) is :overcharging
  expect flagged.after_confirmation(:label, 3.50, hour(3)).overcharging_since == hour(2)
  expect flagged.after_confirmation(:label, 4.00, hour(3)).overcharging_since is none
}
