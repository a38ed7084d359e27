// How dates and silences are put into words.
import locale
import time { Date, days_between }
import ../../share/silence { Silence }
import ../../src/matter { Plan }

pub fn days(count: Int) -> Text { count.with_noun("day", "days") }

// Such as "Tue, Mar 2". The year is left out only if it's this one, so that a mistyped one shows.
pub fn date(day: Date, today: Date) -> Text {
  if day.year != today.year { return locale.date(day) }
  "{locale.date(day, :short_weekday)}, {locale.date(day, :month_and_day)}"
}

pub fn due(day: Date, today: Date) -> Text {
  match days_between(today, day) {
    0 => "Today"
    1 => "Tomorrow"
    ahead if ahead < 0 => "{days(-ahead)} overdue"
    else => date(day, today)
  }
}

pub fn days_left(count: Int) -> Text {
  if count == 0 { return "Due today" }
  if count < 0 { "{days(-count)} overdue" } else { "{days(count)} left" }
}

pub fn met(day: Date, due_on: Date) -> Str {
  if day > due_on { "Met late" } else { "Met in time" }
}

// One sentence on where a matter stands.
pub fn outlook(silence: Silence) -> Text {
  match silence.standing() {
    :over_limit => "Already {days(silence.days_so_far() - silence.limit)} over its limit."
    :planned_too_late => "The next step comes {days(silence.days_too_many())} too late."
    :on_track => "Within its limit."
  }
}

pub fn owner(plan: Plan, names: Map<Text, Text>) -> Text { names.get(plan.owner_id) else "Someone" }

pub fn postponed(times: Int) -> Text {
  match times {
    0 => "Never postponed"
    1 => "Postponed once"
    2 => "Postponed twice"
    else => "Postponed {times} times"
  }
}
