# Notes

## Open questions about the spec

Each has the answer that the app gives today.

- **Where does silence start before any step has been finished?** On the day that the matter was last worked on, which whoever opens it enters. That's today unless they say otherwise, so an old file isn't made to look fresh by being typed in.
- **Is a next step that comes too late refused?** No. It's saved with a warning, and the matter is listed as too quiet. Courts and other parties set dates too.
- **Who may change a matter's limit?** Only the lawyer, since a longer limit would hide silence just as a reset would. Whoever opens a matter sets its first limit.
- **Does reopening a matter restart its silence?** No, since no step was finished. A reopened matter may be too quiet at once.
- **Are days working days?** No, calendar days, in the office's time zone.

## Rules that always hold

Who may do what:

- Someone who isn't signed in sees nothing about any matter, and changes nothing.
- Nobody joins without an invitation from the lawyer.
- The lawyer and the assistant both see every matter. Either can open one, correct its label, and finish, postpone or reassign its step, whoever owns that.
- Only the lawyer closes a matter, reopens one, or changes its limit.
- Only the lawyer invites people, gives roles, ends someone's access, or sets the time zone.

Matters and steps:

- Every open matter has exactly one next step, with an owner and a date. A closed one has none.
- Nobody finishes a step without naming the next one.
- If two people finish the same step at once, one of them succeeds. The other is told who did, and nothing of theirs is saved.
- Silence is counted from the last finished step. Postponing, reassigning, rewording, closing and reopening never reset it.
- No step is recorded as done on a day that hasn't come yet.
- A matter is listed as too quiet whenever its silence is over its limit, or will be by the date of its next step.
- A next step always belongs to someone who still works in the office.
- No two matters have the same file label.
- A matter is never deleted. Every change to it is in its history, under the name of whoever made it, and the history is never rewritten.
