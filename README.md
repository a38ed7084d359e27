# Always a Next Step

A small law office's task list, where finishing a step requires naming the next one. Each matter has a longest acceptable silence, counted from its last finished step. The first screen shows today's steps, and the matters that are too quiet or will be by their next step. Hearings and other deadlines are kept beside the next step, come onto that screen as they get near, and have a screen of their own to print. A slip in a step or a deadline can be undone from the history, while it's the matter's latest change, with two exceptions. NOTES.md has those, the other rules, and the choices made where SPEC.md is silent.

## Starting it

    ADMIN_EMAIL=you@example.com ADMIN_PASSWORD='a long password' stet run --watch

Open http://127.0.0.1:8081 and sign in with those, as the lawyer. Under Office, set the time zone and invite your assistant. Until mail is set up (below), the invitation's link is printed in the terminal. That command and the tests need Node 22.15 or later, one test script needs Python 3, and the tests of layout need Chromium.

    stet prove --thorough
    stet test --thorough --scripts
    stet accept    # after a change to the saved types

## What's proved

A matter's *start* is the day that its silence is counted from. A finish *stands* until it's taken back. These gaps apply throughout:

- The proofs take Stet's store and its sign-in on trust, and say nothing of a call that panics, which saves nothing.
- They're about the server, and not the page. A request that's taken for a repeat of an earlier one gets that one's answer, and isn't run. That the page tells a repeat from a new request is only tested.
- Working out the office's date is only tested, and so is telling whether a text is blank.

**Of every change that this build saves,** even by code that's added later (src/state.stet and src/rules.stet):

- An open matter has exactly one next step, and a closed one has no pending deadline. Their type allows nothing else.
- Only the next step can be finished, and a new one takes its place in the same save. The start becomes the day that it was done, which is never after today.
- Taking back reverses the finish that named the next step. The start and the step come back as they were, except that a leaver's step goes to whoever takes it back.
- Correcting "last worked on" only moves the start earlier, and only while no finish stands. Its entry gives both days. Counting the finishes that stand is only tested.
- Nothing but a finish, a take-back or that correction moves the start.
- No new or reworded step is blank, though an undo or a take-back brings back whatever words it had.
- A step keeps its number, and each new step gets one that its matter has never had.
- A step that changes in any way, even by being put back, is marked with its matter's new revision.
- A next step always belongs to someone on the office's list of people who hasn't left.
- Only a lawyer closes a matter, reopens one, changes its limit, takes back a finish that isn't its latest change, sets the time zone, or decides who is on that list.
- A deadline is never removed, and only changes as the history's entry says. Only a pending one is changed, struck out or met, and only a finish meets one, on the day that it was done. Taking back makes just those that its finish met pending again, on the same terms.
- Only a lawyer makes a deadline later, shortens its warning or strikes it out, even by an undo, and the entry then has a reason that isn't blank.
- An undo reverses the entry just before it, which was a change to the step or to a deadline. It counts as a change to any deadline that it puts back.
- A change to a step counts as a postponement exactly when it makes the date later. Undoing it takes that off the count.
- No matter is deleted. Each change to one adds an entry to its history, with who made it and when, and no entry is ever changed or removed. The entry says truly what became of the step's words, owner and date, and of the matter's label, description and limit.

Of what an earlier build saved, a new release only checks that each matter can be read, and that its step's owner hasn't left.

**Of a matter's whole life,** if each change keeps those rules (src/life.stet):

- Its silence runs from the last finish that stands, or else from its "last worked on" day, which never moves later.
- A step that has been finished or dropped never comes back, unless its own finish is taken back. None comes back from before a closing.
- Once a step has been changed, finished or dropped, it never again passes for the one that a screen showed before that, whatever is undone or taken back.
- A deadline stays pending until an entry in the history strikes it out, or a finish that stands has met it.
- After an undo, the step, its count of postponements and every deadline's words, date and warning are as they were before the change that it undid. No undo is itself undone.

**Of the requests that the app has now** (src/requests.stet). One that's added later needs claims of its own.

- A request about one matter changes no other.
- A request to finish a step, change it or close its matter is refused unless that's still the next step, just as the request shows it. So one that was made before a step was changed never acts on it afterwards. That the page sends the step that it showed is only tested.
- Taking back, undoing and reopening are refused if the matter has changed since the screen showed it. An undo works only once.
- A request to change, strike out or meet a deadline is refused unless that's still just as the request shows it.
- Changing a step, undoing, closing and reopening leave the start alone. Editing the details and adding, changing or striking out a deadline leave both the start and the step alone.
- Correcting "last worked on" never moves the start later, and leaves the step and the details alone.
- An undo is accepted from anyone in the office when the latest change was to the step or to a deadline, with two exceptions. The step's earlier owner mustn't have left, and making a deadline later or shortening its warning takes a lawyer and a reason.
- A finish, a take-back, a closing, or the adding or striking out of a deadline is accepted exactly when NOTES.md's rules allow it. Like an undo, it still has to pass the checks below.
- Opening, finishing and reopening save the step that was asked for, and the first two save the start that was asked for. Opening saves the label and limit too.
- A new deadline is saved as it was asked for, and a finish meets exactly the deadlines that the request names.

It's only tested that an accepted take-back is carried out, and that a change to a step, a deadline, the details or "last worked on" is saved as it was typed.

**Of the lists that the server sends** (src/agenda.stet and src/docket.stet):

- An open matter is among today's steps exactly when its step is due or overdue, and among the next seven days' exactly when it's due in those.
- It's listed as too quiet exactly when today, or its step's date, is more than its limit after its start. Neither postponing nor waiting takes it off that list.
- The list for the table of matters has every open one. In all these lists, each row has its matter's own label, step, start and limit, and no closed matter is listed.
- Today has exactly the pending deadlines that are overdue, within their warning or before their matter's next step. The list for the Deadlines screen has exactly the pending ones. Each comes with its own matter's label and step.

**Of privacy** (src/privacy.stet): no query tells someone who doesn't work in the office anything about a matter or its history, even by refusing. That leaves out the queries that only a lawyer can call, and a new query has to be added to the proof by hand. The compiler also checks that only `access.viewer` and the store's rules can open a saved matter. That doesn't cover the indexes, from which a new query could read labels, owners, the days of finishes and which were taken back.

## What's checked on every save

- The people who haven't left are exactly those who have an account that isn't disabled. That includes someone who has been invited and has no password yet.
- Only a lawyer gives a role.
- No matter is given a label that looks like another's. Nobody is given a name that looks like that of someone else with an account, unless it's a respelling of their own or they're a lawyer who's added at start-up. Telling which look alike is only tested.

## What's only tested

- Everything that the page shows, the words of each refusal, and that words typed in a dialog outlast Back, a reload, an outage and the end of a session.
- That a name is free again once its invitation is withdrawn, and what the banner counts as done.
- That a blank label or name is refused, and that a late request doesn't restore someone's access, undo a withdrawal, a newer invitation or a change of role, or change the role of someone who has accepted.
- The order of each list, that it has no matter or deadline twice, the owner's name, the count of open matters, Done today, and which entries the history marks as taken back or undone.
- That Find and the Matters screen find a matter by any spelling that's refused as its label.
- Which entry offers "Undo", and what its confirmation says.
- What's in view at 1280 by 800 and at 390 by 800: the first of today's steps under four deadlines, the list that each count jumps to, and the finish form's buttons and warnings, including why the matter can't be closed yet.
- A form's warning of a deadline, which boxes it sends as ticked, which deadlines are marked as met late, which one a refused closing names, and that the reason for a change to one is saved as it was typed.
- That a new step starts as never postponed, the day that a matter was closed, and that a note is saved as it was typed.
- That the other requests succeed when the rules allow them. src/model.tests plays random weeks against a plain model, with three matters, their deadlines, undos, leavers, changes of time zone, out-of-date screens, and assistants who try what's only for the lawyer.
- That a change which is reversed after a lost reply is saved when it's made again. src/lost_replies.tests tries each form and button whose change can be reversed, and a new one has to be added by hand.
- Two people acting at once, lost replies, stalled requests and restarts. test/busy_office.py also races requests on the built server, with 1,500 matters, gives one 500 deadlines, and races two undos of each of 300 slips.
- Signing in and invitations, and that a stranger or someone who has left changes nothing, and learns nothing about a matter from a mutation.

## Known limits

- Three presses of Escape on "Your session has ended" discard the dialog behind it. That dialog is also still in a printout of the screen.
- If the very change that you're typing for a deadline, a matter's details or your name is made and reversed elsewhere, your typing is lost and your press saves nothing. The form may still look as if it had saved.
- A deadline that's added once the closing form is open refuses the closing, and Cancel is the only way back.
- The finish form's warnings can cover Owner and Date when there are many deadlines, and its refusal of a long note can be out of view.
- The lawyer isn't told when an invitation can't be delivered.
- A long name can push "Sign out" off a narrow window.
- The invisible character U+202E in a label mirrors its deadline's line, and the blank Braille cell U+2800 counts as text.

## The code

Start at src/matter.stet and src/deadline.stet, which have the data, and share/silence.stet, which has the arithmetic. src/state.stet and src/rules.stet have the rules, and src/access.stet says who may do what. src/life.stet, src/requests.stet and src/privacy.stet are only proofs. The screens are in site/src/.

The page uses Stet's look, data table, dialogs, tabs, toasts, combobox and icons. It leaves out the shortcuts' palette, whose wording is about commands, so Find is a combobox in a dialog. The day's steps and the people are short lists with buttons and nothing to sort, so they aren't data tables. Nor are the deadlines, whose order is fixed. The data table's groups would also draw only the months in view, and a printout needs them all.

## Putting it online
Stet's pages are experimental, and `stet doc KNOWN.pages` lists their known bugs.

For a hosting service, run `stet release --verify --target x86_64-linux-gnu` and then `stet deploy docker`, which adds a Dockerfile and out/backup. Ship everything in out/, and give it these settings. `stet doc DEPLOY BACKUPS` has the rest.
- HOST=0.0.0.0 serves other machines, and PORT is 8080 by default. HOSTS lists the names that people call it by, separated by commas, such as notes.example.com or a router's nas.lan or nas.fritz.box. The server refuses any other, apart from an address or a local name such as localhost.
- STET_BEHIND_PROXY=https says that a proxy in front of it handles TLS. With no proxy, as on a local network, set it to `none`. Passwords and cookies then travel unencrypted.
- DATA is the folder that it saves in, which has to be on a disk that lasts. After the first start, set DATA_THERE=1, so that it won't start empty if that disk is missing. Back it up with `out/backup --from FOLDER --to NEW_FOLDER`, and never with cp.
- ADMIN_EMAIL and ADMIN_PASSWORD add the lawyer. Use an address that's hers, since its mail can reset the password. Each start with an address that has never had an account adds another lawyer, which is the way back in if none can sign in.
- SMTP is the mail relay's HOST:PORT, and SMTP_LOGIN is user:password@HOST if it needs a login. MAIL_FROM is the sender's address, and SITE_URL is where a mail's links lead.
