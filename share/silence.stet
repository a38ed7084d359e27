// How long a matter has been left alone, and whether that's too long. The server sorts matters by
// this, and a form uses it to warn about a date before that's saved.
import time { Date, days_between }

// The longest acceptable stretch of silence, in days.
pub type Limit = Int where 1 <= it <= 365, "Enter a number of days from 1 to 365."

// A change of time zone can put today before `since`.
pub fn days_silent(since: Date, today: Date) -> Int { max(0, days_between(since, today)) }

// The last day on which a step keeps the matter within its limit. It's none beyond the year 9999.
pub fn last_day_within(limit: Limit, since: Date) -> Date? { since.plus_days(limit) }

// An open matter's silence, as it stands on `today`. `due` is the date of its next step.
pub data Silence { since: Date, limit: Limit, due: Date, today: Date }

pub type Standing =
  | on_track
  | planned_too_late  // It's within its limit now, but won't be when its next step is due.
  | over_limit

pub fn Silence.days_so_far(self) -> Int { days_silent(@since, @today) }

// How long it will have lasted by the next step. One that's overdue can't be done before today.
pub fn Silence.days_by_next_step(self) -> Int { max(@days_so_far(), days_between(@since, @due)) }

// How far past its limit the next step leaves the matter.
pub fn Silence.days_too_many(self) -> Int { max(0, @days_by_next_step() - @limit) }

pub fn Silence.standing(self) -> Standing {
  spec deadline = @since.day_number() + @limit
  claim (result is :over_limit) == (@today.day_number() > deadline)
  claim (result is :planned_too_late) == (@today.day_number() <= deadline < @due.day_number())

  if @days_so_far() > @limit { return :over_limit }
  if @days_too_many() > 0 { :planned_too_late } else { :on_track }
}

pub fn Silence.is_too_long(self) -> Bool {
  claim result == (max(@today.day_number(), @due.day_number()) - @since.day_number() > @limit)

  @standing() is not :on_track
}

pub fn Silence.last_safe_day(self) -> Date? { last_day_within(@limit, @since) }

// A warning can't be cleared by putting the step off, or by waiting for its date to pass.
pub proof fn delay_never_clears_a_warning(silence: Silence, due: Date, today: Date) {
  require due.day_number() >= silence.due.day_number()
  require today.day_number() >= silence.today.day_number()
  claim if silence.is_too_long() { Silence { ..silence, due, today }.is_too_long() }
}
