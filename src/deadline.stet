// A date that a court or the other side has set. It has no owner, and isn't a step.
import time { Date }
import unicode

// A form shows the message that follows each `where`.
pub type Wording = Text
  where not unicode.trim(it).is_empty() and it.char_count() <= 200,
    "Say what the deadline is, in up to 200 characters."

// How many days ahead of its date a deadline is put on Today.
pub type Warning = Int where 0 <= it <= 365, "Enter a number of days from 0 to 365."

pub data Terms { words: Wording, due: Date, warning: Warning = 14 }

// Only the lawyer may make such a change, and she has to give a reason.
pub fn Terms.is_easier_than(self, was: Terms) -> Bool { @due > was.due or @warning < was.warning }

pub type Outcome = pending | met(Date) | struck_out

// `number` is its position among its matter's, and `revision` is the matter's that last changed it.
// So a deadline that's changed and changed back doesn't pass for the one that an old screen shows.
pub data Deadline { key number: Int, revision: Int, terms: Terms, outcome: Outcome }

// Those on one day stay in the order of adding.
pub fn earliest_first(deadlines: [Deadline]) -> List<Deadline> {
  deadlines.sorted_by(it => it.terms.due.day_number())
}
