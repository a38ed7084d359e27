# Notes

## Open questions about the spec

None.

## Rules that always hold

- When the page says that a change is saved, it has been.

Who may do what:

- Someone who isn't signed in sees nothing about any matter, and changes nothing.
- Nobody joins without an invitation from the lawyer.
- Nobody takes a name that looks like a colleague's.
- The lawyer and the assistant both see every matter. Either can open one, correct its label, and finish, postpone or reassign its step, whoever owns that.
- Only the lawyer closes a matter, reopens one, changes its limit, or takes back a finish that isn't its latest change.
- Only the lawyer makes a deadline later, shortens its warning or strikes it out, even by an undo, and she has to give a reason.
- Only the lawyer invites people, gives roles, ends someone's access, or sets the time zone.

Matters and steps:

- Every open matter has exactly one next step, with an owner and a date. A closed one has none.
- Nobody finishes a step without naming the next one.
- If two people finish the same step at once, one of them succeeds. The other is told who did, and nothing of theirs is saved.
- A matter's silence runs from its last finished step that still stands, or else from its "last worked on" day, and correcting that day never shortens it.
- Postponing, reassigning, rewording, closing and reopening never reset the silence. Taking back a mistaken finish puts it back as it was.
- No step is recorded as done on a day that hasn't come yet.
- A matter is listed as too quiet whenever its silence is over its limit, or will be by the date of its next step.
- A request that was made for one step never acts on another, since no two steps of a matter have the same number.
- A request that was made before a step was changed never acts on it afterwards.
- A next step always belongs to someone who still works in the office, which means that they have an account that isn't disabled.
- An undo acts only on the change that the screen showed, and only once.
- An undo leaves the silence as it was, and never removes or rewrites an entry in the history.
- No matter is given a file label that another has, or that looks the same.
- A label that's refused as taken can be found by typing it.
- A matter is never deleted. Every change to it is in its history, as it happened and under the name of whoever made it, and the history is never rewritten.

Deadlines:

- A deadline stays pending until a finish that still stands has met it, or the lawyer strikes it out. Only a pending one can be changed.
- No closed matter has a pending deadline.
- Every pending deadline that's overdue, within its warning or before its matter's next step is on Today.
- Adding, changing or striking out a deadline leaves the next step and the silence as they were.

## Other rules

- Whoever opens a matter sets its first limit, and its "last worked on" day, which is today unless they say otherwise.
- While no finished step stands in a matter, open or closed, anyone in the office may move that day earlier. Nobody may move it later, and the form says so beforehand. The history gives both days, and the next step is untouched.
- A next step that comes too late is saved with a warning, and its matter is listed as too quiet.
- A reopened matter may be too quiet at once.
- A silence of exactly the limit is acceptable. One day more is too quiet.
- An overdue step stays among today's steps, and its matter's silence goes on growing.
- "Mine" narrows today's steps and the next seven days'. It never hides a deadline, or a matter that's too quiet.
- A step can be recorded as done on an earlier day, back to the day that the matter was last worked on. Today is always allowed, even if a change of time zone has put it before that day.
- A new date for a step is today or later, though an undo can bring back a past one. An overdue step can be reassigned and keep its date.
- A request to change or finish a step, or to close its matter, is refused, with the reason, if that step has been changed or finished since the screen showed it, even if it has since been put back. A change to the details or to a deadline isn't a change to the step.
- What was typed is then kept, and the next press goes by what the form shows. If both people changed the same field, the form first asks which to keep. Once something has been typed in "Postpone or reassign", someone else's change only comes into its fields with that refusal.
- Anyone in the office can take back a finish while it's the matter's latest change. The lawyer can take back the one that named the next step whatever has come since, then the one before, and so on, but never past a closing.
- Taking back drops the current step, which the confirmation says, and keeps edits to the details. The finish stays in the history, marked as taken back, and leaves Done today. It's refused if the matter has changed since the screen showed it.
- After a lost reply, pressing again in the same form saves only once. A form that's opened afresh makes a new request, which the page may first stop once, keeping what was typed, to say that the earlier try was saved.
- Cancel and Escape discard what's typed in a dialog. "Close the matter instead" keeps the note, as the closing note.
- Closing a matter drops its next step, and doesn't count that as finished. A closed matter keeps its label, and its details can still be corrected.
- When someone's access is ended or their invitation is withdrawn, their steps go to the lawyer who did it, on the same dates. If a step of theirs is taken back later, it goes to whoever takes it back.
- An invitation is refused, with the reason and no mail, if its address has been invited, that person's role has been changed, or any invitation has been withdrawn, since the sender's screen last showed the list of people.
- Restoring someone's access or changing their role is refused if either has been decided on since the lawyer's screen showed them. Ending it never is.
- Someone who has left keeps their role, which can't be changed until their access is restored.
- Someone who has only been invited can be given steps, which wait for them even after their link has expired.
- The lawyer can give someone else her role. They then have all her powers, and can end her access.
- People choose their own names, and the history shows each person's current one.
- A new name, in a renaming or an invitation, is refused if it looks like another person's, by the test for labels below. Those who've only been invited count, and so do those whose access has been ended. A withdrawn invitation frees its name.
- Anyone may respell their own name, and an invitation may be sent again under the same one. Twins that are already saved stay until one is changed. A lawyer who's added at start-up is named "Lawyer", even if someone else is.
- Labels that differ only in capitals, in invisible characters, or in the kind or number of their spaces are the same label. "Okafor estate" and "Okaforestate" differ.
- Every hyphen, dash and minus sign counts as one character, straight and curly apostrophes as another, and straight and curly double quotes as a third. A Greek or Cyrillic letter that's drawn like a Latin one counts as that letter, as far as README.md's list goes. Accents and digits still tell labels apart.
- A label or a name is saved as it was typed. A pair of labels that an earlier release let in stays usable until one is corrected, and either of them keeps that label taken.
- A label, a step, a deadline, a required reason or a name that has only spaces and invisible characters is blank, and is refused.
- Find and the search on the Matters screen take any part of a label, in any spelling that counts as the same, with or without its accents.
- Find offers ten matters at most: the one whose whole label was typed, then open ones, then closed ones. If more match, those that only match by a look-alike are left out first.
- A limit is 1 to 365 days. A label has up to 80 characters, a step or a deadline 200, and a note, a reason or a description 2,000.
- Days are calendar days in the office's time zone, which is UTC until the lawyer sets one.
- The banner on Today names only what the lawyer has still to do, out of setting the time zone, inviting her assistant and entering her name. It goes when nothing is left. Any invitation counts, unless it was withdrawn, and any name but "Lawyer".
- Each count in Today's summary leads to its list: those due and overdue to today's steps, and the open matters to the Matters screen. "Mine" stays as it was.
- The finish form's buttons stay in view however long it is. So do its warnings, unless the window is very short.
- Each silence bar says in words what its solid part, its hatched part and its tick are, and the limit is written at the tick.

Undoing:

- While a matter's latest change is to its step (date, owner or words) or to a deadline (date, warning or words), that entry offers "Undo" to anyone in the office, apart from the next two cases. No other kind of entry does, and nor does an undo.
- An undo that makes a deadline later or shortens its warning is the lawyer's, and she's asked for a reason. An assistant is told why there's no "Undo".
- None is offered while the step's earlier owner has left, and the entry says why. That covers the handing over of a leaver's steps. It's offered again if their access is restored.
- The confirmation says what will come back. The step or the deadline is then as it was just before that change, and so is the step's count of postponements.
- The undo is a new entry, under the name of whoever pressed it, and the earlier one is marked as undone.
- It's a change to the matter, so the assistant can't then take back an earlier finish. It's also a change to any deadline that it puts back, so an earlier tick of that is refused.
- It's refused, with the reason, if the matter has changed since the screen showed it.

Deadlines:

- An open matter may have any number. Each has words, any date, and a warning of 0 to 365 days, 14 by default. It has no owner, and is overdue from the day after its date.
- Anyone in the office may add one, reword it, move it earlier or lengthen its warning, and may give a reason for a change. A request that also does what only the lawyer may is refused whole.
- Adding, changing or striking one out is a change to the matter, so the assistant can't then take back an earlier finish. The history gives what it was, what it became and any reason. Saving one unchanged records nothing.
- The finish form lists the pending ones, none ticked. Those ticked are met on the "Done on" day, and met late if that's after their date. The finish's entry names them.
- Taking a finish back makes those that it met pending again, which the confirmation says, and undoes nothing else about deadlines. Nothing brings back one that was struck out.
- A request to change, strike out or meet a deadline is refused whole if that has been changed, met or struck out since the screen showed it, even if it has since been put back as it was. For a tick, that's since it was ticked. What was typed is kept, and the next press goes by what the form then shows.
- A form warns if its step is dated after a pending deadline that it isn't meeting, and names the earliest. The step is still saved.
- A closing meets no deadline, and one that's refused names the earliest pending one.
- While any is pending, ticked or not, "Close the matter instead" leaves the finish form as it is. The form then names the earliest, among its warnings, and says to meet it by finishing with "Review for closing" and then close the matter.
- Today and the Deadlines screen list the earliest first, then by label as the steps are, then in the order of adding. A row says so whenever it's before its matter's next step. With none on Today, neither the list nor its count is shown.
- A matter's screen has its pending ones, and then those met or struck out, each earliest first.
