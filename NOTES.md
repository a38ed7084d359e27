# Notes

These are the program's rules. README.md says which are proved, and lists the known limits, where the program falls short of one.

To *take back* is to reverse a finish. To *undo* is to reverse a change to a step or a deadline. To *ease* a deadline is to make it later, shorten its warning or strike it out.

## Rules that always hold

Who may do what:

- Someone who isn't signed in sees nothing about any matter, and changes nothing.
- Only the lawyer invites people, gives roles, ends someone's access, or sets the time zone. Nobody joins without her invitation.
- The lawyer and the assistant both see every matter. Either can open one, correct its label, and finish, postpone or reassign its step, whoever owns that.
- Only the lawyer closes a matter, reopens one, changes its limit, or takes back a finish that isn't its latest change.
- Only the lawyer eases a deadline, even by an undo, and she has to give a reason. Anyone in the office may add one, reword it, move it earlier or lengthen its warning. A request that also eases it is refused whole.

Saving:

- When the page says that a change is saved, it has been.
- These requests act only on what their screen showed, and only once. Each is refused whole, with the reason, if that has changed since, even if it has been put back as it was.
  - Finishing or changing a step, or closing its matter, goes by the step alone. No two steps of a matter have the same number, so a request for one never acts on another.
  - Changing, striking out or meeting a deadline goes by that deadline. A tick goes by the deadline as it was when it was ticked.
  - Taking back, undoing and reopening go by the whole matter.
- If two people finish the same step at once, one of them succeeds. The other is told who did, and nothing of theirs is saved.
- A matter is never deleted. Every change to it is in its history, as it happened and under the name of whoever made it. No entry is ever removed or rewritten, even by a take-back or an undo.

Steps and silence:

- Every open matter has exactly one next step, with an owner and a date, so nobody finishes a step without naming the next one. A closed matter has none.
- A next step always belongs to someone who still works in the office, which means that they have an account that isn't disabled.
- A matter's silence runs from its last finished step that still stands, or else from its "last worked on" day, and correcting that day never shortens it. Taking back a finish puts the silence back as it was, and nothing else moves it.
- No step is recorded as done on a day that hasn't come yet.
- A matter is listed as too quiet whenever its silence is over its limit, or will be by the date of its next step.

Deadlines:

- A deadline stays pending until a finish that still stands has met it, or the lawyer strikes it out. Only a pending one can be changed, and no closed matter has one.
- Every pending deadline that's overdue, within its warning or before its matter's next step is on Today.
- Adding, changing or striking out a deadline leaves the next step alone.

Labels and names:

- No matter is given a label that looks the same as another's, and nobody takes a name that looks the same as a colleague's.
- A label that's refused as taken can be found by typing it.

## Other rules

Labels, names and other text:

- Two labels, or two names, look the same if they differ only in capitals, in invisible characters, in the kind or number of their spaces, or in characters that are drawn alike. Accents and digits tell them apart, and so does a missing space, as in "Okaforestate". Since capitals make no difference, "вот" is taken if "bot" is. Just these characters count as drawn alike, and so not "rn" and "m", "I" and "l", "0" and "O", or a full-width letter and a plain one:
  - Every hyphen, dash and minus sign is one character, straight and curly apostrophes are another, and straight and curly double quotes are a third.
  - The Greek Α Β Ε Ζ Η Ι Κ Μ Ν Ο Ρ Τ Υ Χ Ϲ Ϝ Ϳ Ϻ and the Cyrillic А В Е К М Н О Р С Т У Х Ѕ І Ј Ѵ Ү Һ Ӏ Ԁ Ԍ Ԛ Ԝ are the Latin letters that they resemble, in both cases and with any accents. A small γ, ν, υ or ӏ is also a y, v, u or l.
- A label or a name is saved as it was typed. Two that look the same and are already saved stay usable until one is changed, and either keeps it taken.
- A name is held by everyone with an account, including those who've only been invited and those whose access has been ended. A withdrawn invitation frees its name.
- Anyone may respell their own name, and an invitation may be sent again under the same one. A lawyer who's added at start-up is named "Lawyer", even if someone else is.
- A label, a step, a deadline, a required reason or a name is refused as blank if it has only spaces and invisible characters.
- A label has up to 80 characters, a step or a deadline 200, and a note, a reason or a description 2,000.
- Find and the search on the Matters screen take any part of a label, in any spelling that looks the same, with or without its accents. Find takes what's typed as one piece of a label. The Matters screen takes each word by itself, and also looks in an open matter's step, owner and standing, and in a closed one's description.
- Find offers ten matters at most: the one whose whole label was typed, then open ones, then closed ones. If more match, those that only match by a look-alike are left out first.

Silence and dates:

- Days are calendar days in the office's time zone, which is UTC until the lawyer sets one.
- A limit is 1 to 365 days. A silence of exactly the limit is acceptable, and one day more is too quiet.
- Whoever opens a matter sets its first limit, and its "last worked on" day, which is today unless they say otherwise.
- While no finished step stands in a matter, open or closed, anyone in the office may move that day earlier. Nobody may move it later, and the form says so beforehand. The history gives both days, and the next step is untouched.
- A step can be recorded as done on an earlier day, back to the day that the matter was last worked on. Today is always allowed, even if a change of time zone has put it before that day.
- A new date for a step is today or later, though an undo can bring back a past one. An overdue step can be reassigned and keep its date.
- A step that comes too late for the limit, or after a pending deadline that the form isn't meeting, is saved with a warning. That names the earliest such deadline.
- An overdue step stays among today's steps, and its matter's silence goes on growing.

Taking back and undoing:

- Anyone in the office can take back a finish while it's the matter's latest change. Every entry in the history is a change, including one about a deadline and an undo. The lawyer can take back the finish that named the next step whatever has come since, then the one before, and so on, but never past a closing.
- Taking back drops the current step and makes the deadlines that the finish met pending again, and the confirmation says both. It keeps every other change to the details and the deadlines. The finish is marked as taken back, and leaves Done today.
- While a matter's latest change is to its step (date, owner or words) or to a deadline (date, warning or words), that entry offers "Undo" to anyone in the office. No other kind of entry does, and nor does an undo. In two cases the entry says why it has none: to an assistant, if the undo would ease a deadline, and to everyone while the step's earlier owner has no access, as after a leaver's steps are handed over.
- An undo's confirmation says what will come back. The step, with its count of postponements, or the deadline is then as it was just before that change. The undo is a new entry, and the earlier one is marked as undone.

Deadlines:

- An open matter may have any number. Each has words, any date, and a warning of 0 to 365 days, 14 by default. It has no owner, and is overdue from the day after its date.
- The history gives what a deadline was, what it became and the reason, which anyone may give for any change. Saving one unchanged records nothing. Nothing brings back one that was struck out.
- The finish form lists the pending ones, none ticked. Those ticked are met on the "Done on" day, and met late if that's after their date. The finish's entry names them.
- Today and the Deadlines screen list the earliest first, then by label as the steps are, then in the order of adding. A row says so whenever it's before its matter's next step. With none on Today, neither the list nor its count is shown.
- A matter's screen has its pending ones, and then those met or struck out, each earliest first.

Closing:

- Closing a matter drops its next step, doesn't count that as finished, and meets no deadline. One that's refused for a pending deadline names the earliest.
- "Close the matter instead" keeps the finish form's note, as the closing note. While any deadline is pending, ticked or not, it leaves the finish form as it is. The form then names the earliest, among its warnings, and says to meet it by finishing with "Review for closing" and then close the matter.
- A closed matter keeps its label, and its details can still be corrected. One that's reopened may be too quiet at once.

People:

- People choose their own names, and the history shows each person's current one.
- Someone who has only been invited can be given steps, which wait for them even after their link has expired.
- The lawyer can give someone else her role. They then have all her powers, and can end her access.
- When someone's access is ended or their invitation is withdrawn, their steps go to the lawyer who did it, on the same dates. If a step of theirs is taken back later, it goes to whoever takes it back.
- Someone who has left keeps their role, which can't be changed until their access is restored.
- A decision about someone is refused, with the reason, if it has been overtaken since the lawyer's screen showed the list of people. Restoring their access or changing their role is overtaken by any decision on either. An invitation, which then sends no mail, is overtaken by one to the same address, by a change of that person's role, or by any withdrawal. Ending someone's access is never refused for this.

Forms and screens:

- When a form is refused as out of date, it keeps what was typed, and the next press goes by what it then shows. If both people changed the same field, it first asks which to keep. Once something has been typed in "Postpone or reassign", someone else's change only comes into its fields with that refusal.
- After a lost reply, pressing again in the same form saves only once. A form that's opened afresh makes a new request, which the page may first stop once, keeping what was typed, to say that the earlier try was saved.
- Cancel and Escape discard what's typed in a dialog.
- The finish form's buttons stay in view however long it is. So do its warnings, unless the window is very short.
- "Mine" narrows today's steps and the next seven days'. It never hides a deadline, or a matter that's too quiet.
- Each count in Today's summary leads to its list, without turning "Mine" on or off: those due and overdue to today's steps, and the open matters to the Matters screen.
- The banner on Today names only what the lawyer has still to do, out of setting the time zone, inviting her assistant and entering her name. It goes when nothing is left. Any invitation counts, unless it was withdrawn, and any name but "Lawyer".
- Each silence bar says in words what its solid part, its hatched part and its tick are, and the limit is written at the tick.
