// Values that many tests need.
import time { Date }
import ./matter { Details, Plan }

// A scene starts on Monday, March 1, 2027. Day 0 is February 28, and day 32 is April 1.
pub fn march(day: Int) -> Date {
  Date { year: 2027, month: 3, day: 1 }.plus_days(day - 1) else panic("that's not a date")
}

pub fn details(label: Str, limit: Int = 14) -> Details { Details { label, limit } }

pub fn plan(task: Str, owner_id: Str, due: Date) -> Plan { Plan { task, owner_id, due } }
