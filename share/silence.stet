// How long a matter has been left alone, and whether that's too long.

// The longest acceptable stretch of silence, in days.
pub type Limit = Int where 1 <= it <= 365, "Enter a number of days from 1 to 365."
