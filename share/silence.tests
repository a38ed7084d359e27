fn day(number: Int) -> Date { Date.from_day_number(20_000 + number) }

// Its last step was on day 0, and it may be silent for 14 days.
fn silence(today: Int, due: Int) -> Silence {
  Silence { since: day(0), limit: 14, due: day(due), today: day(today) }
}

test "a step on the limit's last day is in time, and one on the day after isn't" {
  expect silence(3, 14).standing() == :on_track
  expect silence(3, 14).last_safe_day() == day(14)
  expect silence(3, 15).standing() == :planned_too_late
  expect silence(3, 15).days_too_many() == 1
}

test "silence goes on growing while a step is overdue" {
  expect silence(14, 5).standing() == :on_track
  expect silence(15, 5).standing() == :over_limit
  expect silence(20, 5).days_by_next_step() == 20
  expect silence(20, 5).days_too_many() == 6
}

test "odd dates give sensible answers" {
  expect silence(-1, -1).days_so_far() == 0
  expect silence(0, 2_000_000).days_too_many() == 1_999_986
}

test "the standing matches a count that's made a day at a time" (today: u8, due: u8, limit: Limit) {
  var quiet_days = 0, was_over = false, goes_over = false
  while quiet_days < today or quiet_days < due {
    quiet_days += 1
    if quiet_days > limit {
      goes_over = true
      if quiet_days <= today { was_over = true }
    }
  }

  counted = Silence { ..silence(today, due), limit }
  expect counted.days_by_next_step() == quiet_days
  expect counted.is_too_long() == goes_over
  expect (counted.standing() is :over_limit) == was_over
}
