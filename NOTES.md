# Notes

## Open questions about the spec

Each has the answer that the app gives today. The first six permit a harm, so they want an answer before a release.

- **May someone take a colleague's name?** Yes. If the assistant renames herself "Lena", all her past entries and her steps read as Lena's, and the lawyer can't rename her. Names could be unique, or be the lawyer's to set.
- **Can a false finish be undone once something else has changed?** No. A postponement, an edit, or the handover when its next step's owner leaves makes it final, and the silence that it hid stays hidden. The lawyer could be allowed to take back any last finish.
- **Can "last worked on" be corrected?** No. An old file that's opened with today's date by oversight looks fresh for a whole limit. The lawyer could be allowed to move it earlier.
- **Should a step wait for an invitation that's never accepted?** It does, even after the link has expired, and is on nobody's "Mine". It's still among everyone's steps. Only those who have accepted could be owners.
- **Should the lawyer set every first limit?** Whoever opens a matter does, so the assistant can give one 365 days and nobody is told. A limit could be capped for her.
- **Should a late invitation be refused?** It isn't. One that a stalled device delivers after the same address has been invited and withdrawn elsewhere invites them again, and shows in the list of people. Each invitation could name the list that its sender saw.
- **Where does silence start before any step has been finished?** On the day that the matter was last worked on, which whoever opens it enters. That's today unless they say otherwise, so an old file isn't made to look fresh by being typed in.
- **Is a next step that comes too late refused?** No. It's saved with a warning, and the matter is listed as too quiet. Courts and other parties set dates too.
- **Who may change a matter's limit?** Only the lawyer, since a longer limit would hide silence just as a reset would.
- **Does reopening a matter restart its silence?** No, since no step was finished. A reopened matter may be too quiet at once.
- **Can there be a second lawyer?** Only if the lawyer gives someone that role, as for cover while she's away. They then have all her powers, and can end her access.
- **Are days working days?** No, calendar days, in the office's time zone.

## Rules that always hold

Who may do what:

- Someone who isn't signed in sees nothing about any matter, and changes nothing.
- Nobody joins without an invitation from the lawyer.
- The lawyer and the assistant both see every matter. Either can open one, correct its label, and finish, postpone or reassign its step, whoever owns that.
- Only the lawyer closes a matter, reopens one, or changes its limit.
- Only the lawyer invites people, gives roles, ends someone's access, or sets the time zone.

Matters and steps:

- Every open matter has exactly one next step, with an owner and a date. A closed one has none.
- Nobody finishes a step without naming the next one.
- If two people finish the same step at once, one of them succeeds. The other is told who did, and nothing of theirs is saved.
- Silence is counted from the last finished step. Postponing, reassigning, rewording, closing and reopening never reset it. Taking back a mistaken finish puts it back as it was.
- No step is recorded as done on a day that hasn't come yet.
- A matter is listed as too quiet whenever its silence is over its limit, or will be by the date of its next step.
- A request that was made for one step never acts on another, since no two steps of a matter have the same number.
- A next step always belongs to someone who still works in the office, which means that they have an account that isn't disabled.
- No matter is given a file label that another has, or that looks the same.
- A matter is never deleted. Every change to it is in its history, as it happened and under the name of whoever made it, and the history is never rewritten.

## Other rules

- A silence of exactly the limit is acceptable. One day more is too quiet.
- An overdue step stays among today's steps, and its matter's silence goes on growing.
- "Mine" narrows today's steps and the next seven days'. It never hides a matter that's too quiet.
- A step can be recorded as done on an earlier day, back to the day that the matter was last worked on. Today is always allowed, even if a change of time zone has put it before that day.
- A new date for a step is today or later. An overdue step can be reassigned and keep its date.
- Anyone in the office can take back a finished step, while that's the matter's latest change. Both stay in the history.
- Cancel and Escape discard what's typed in a dialog. "Close the matter instead" keeps the note, as the closing note.
- Closing a matter drops its next step, and doesn't count that as finished. A closed matter keeps its label, and its details can still be corrected.
- When someone's access is ended or their invitation is withdrawn, their steps go to the lawyer who did it, on the same dates. If a step of theirs is taken back later, it goes to whoever takes it back.
- Restoring someone's access or changing their role is refused if either has been decided on since the lawyer's screen showed them. Ending it never is.
- Someone who has left keeps their role, which can't be changed until their access is restored.
- Someone who has been invited can be given steps before they accept.
- People choose their own names, and the history shows each person's current one.
- Labels that differ only in capitals, in invisible characters, or in the kind or number of their spaces are the same label. "Okafor estate" and "Okaforestate" differ. A pair that an earlier release let in stays until one is corrected.
- A label, a step or a name that has only spaces and invisible characters is blank, and is refused.
- Find offers ten matters at most: the one whose whole label was typed, then open ones, then closed ones.
- A limit is 1 to 365 days. A label has up to 80 characters, a step 200, and a note or a description 2,000.
- Days are counted in UTC until the lawyer sets a time zone.
