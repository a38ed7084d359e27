# Always a Next Step

A small law office's task list, where finishing a step requires naming the next one. Each matter has a longest acceptable silence, counted from its last finished step. The first screen shows today's steps, and the matters that are too quiet or will be by their next step. Hearings and other deadlines are kept beside the next step, come onto that screen as they get near, and have a screen of their own to print. A slip in a step or a deadline can be undone from the history, while it's the matter's latest change. NOTES.md has the rules, and the choices made where SPEC.md is silent.

## Starting it

    ADMIN_EMAIL=you@example.com ADMIN_PASSWORD='a long password' stet run --watch

Open http://127.0.0.1:8081 and sign in with those, as the lawyer. Under Office, set the time zone and invite your assistant. Until mail is set up (below), the invitation's link is printed in the terminal. That command and the tests need Node 22.15 or later, one test script needs Python 3, and the tests of layout need Chromium.

    stet prove --thorough
    stet test --thorough --scripts
    stet accept    # after a change to the saved types

## What's proved

The proofs take Stet's store and its sign-in on trust, and say nothing of a call that panics, which saves nothing. Wherever they speak of today, working out the office's date is only tested.

**Of every mutation,** including any that's added later (src/state.stet and src/rules.stet):

- An open matter can't be saved with no next step or with two, since its type holds exactly one.
- A step is only recorded as finished while it's the matter's next step, and a new one takes its place in the same save. The silence then starts on the day that it was done, which is never after today.
- Taking back undoes the finish that named the next step. The silence's start and the step come back as they were, except that a leaver's step goes to whoever takes it back. Only finishing, taking back and correcting "last worked on" move the start.
- A correction only moves the start earlier, and only while the matter has no more finishes than take-backs. Its entry gives both days. The indexes that count those changes are only tested.
- Each new or reworded step has words that show, though an undo brings back whatever it had. Telling which characters show is only tested.
- A step keeps its number, and each new step gets one that its matter has never had.
- A next step always belongs to someone on the office's list of people who hasn't left.
- Only a lawyer closes a matter, reopens one, changes its limit, takes back a finish that isn't its latest change, sets the time zone, or decides who is on that list.
- A closed matter can't be saved with a pending deadline, since its type rules that out.
- A deadline is never removed, and only changes as the history's entry says. Only a pending one is changed, struck out or met, and only a finish meets one, on the day that it was done. Taking back makes just those that its finish met pending again, on the same terms.
- Only a lawyer makes a deadline later, shortens its warning or strikes it out, even by an undo, and the entry then has a reason that shows.
- An undo reverses the entry just before it, which was a change to the step or to a deadline, and leaves the silence's start alone. It counts as a change to any deadline that it puts back.
- A change to a step adds one to its count of postponements exactly when it makes its date later, and undoing that takes the one off.
- No matter is deleted. Each change to one adds an entry to its history, with who made it and when, and no entry is ever changed or removed. The entry says truly what became of the step's plan and the matter's details, and nothing else about those has changed.

Those are about this build's changes. Of rows that an earlier one saved, a new release only tests that each matter can be read, and that its step's owner hasn't left.

**Of a matter's whole life,** if each change keeps those rules (src/life.stet): its silence runs from the last finish that still stands, or else from its "last worked on" day as last corrected, which never moves later. A step that has been finished or dropped never comes back, unless its own finish is taken back, and none comes back from before a closing. A deadline that isn't pending was struck out by an entry in the history, or met by a finish that hasn't been taken back. After an undo, the step, its count of postponements and every deadline's terms are as they were before the change that it undid, and no undo is itself undone.

**Of today's requests** (src/requests.stet):

- Finishing, replanning and closing act only on the step that the request names. Taking back, undoing and reopening act only on the revision that it names, and an undo moves the matter past that, so it works only once.
- A request about one matter changes no other. Replanning, undoing, closing, reopening and editing leave the silence's start alone, and editing leaves the step alone. Correcting "last worked on" never moves the start later, and leaves the step and the details alone. A mutation that's added later could save a finish, so it needs such a claim of its own.
- Changing, striking out and meeting a deadline are refused unless it's still just as the request shows it. Adding, changing and striking one out leave the step and the silence's start alone. Adding saves the terms that were asked for, and a finish meets exactly the deadlines that the request names.
- A finish, a take-back, an undo, a closing, or the adding or striking out of a deadline is accepted exactly when it's a proper one, from someone who may make it. Its save still has to pass the checks below.
- Opening, finishing and reopening save the step that was asked for, and the first two save the start that was asked for. Opening saves its label and limit too.

**Of the day's lists,** from the saved rows to the query's reply (src/agenda.stet): every open matter is among today's steps exactly when its step is due or overdue, and among the next seven days' exactly when it's due in those. It's listed as too quiet exactly when today, or its step's date, is more than its limit after its start. Each row has that matter's own saved label, step, start and limit, and no closed matter is listed. The list behind the table of matters has every open one too. Neither postponing nor waiting clears a warning. Today has exactly the pending deadlines that are overdue, within their warning or before their matter's next step, and the list behind the Deadlines screen has exactly the pending ones. Each comes with its own matter's label and step.

**Of today's queries,** apart from the lawyer's own (src/privacy.stet): for someone who doesn't work in the office, no reply or refusal depends on any matter or its history. A new query has to be added to that proof by hand. The compiler also checks that only `access.viewer` and the store's rules can open a saved matter. That doesn't cover the indexes, from which a new query could read labels, owners, the days of finishes and which were taken back.

## What's checked on every save

- The people who haven't left are exactly those who have an account that isn't disabled. That includes someone who has been invited and has no password yet.
- Only a lawyer gives a role.
- No matter is given a label that looks like another's. Nobody is given a name that looks like that of someone else with an account, unless it's a respelling of their own or they're a lawyer who's added at start-up. Telling which look alike is only tested.

## What's only tested

- Everything that the page shows, the words of each refusal, and that words typed in a dialog outlast Back, a reload, an outage and the end of a session.
- That a name is free again once its invitation is withdrawn, and what the banner counts as done.
- That a blank label or name is refused, and that a late request doesn't restore someone's access, undo a withdrawal, a newer invitation or a change of role, or change the role of someone who has accepted.
- The order of each list, that it has no matter or deadline twice, the owner's name, the count of open matters, Done today, and which entries the history marks as taken back or undone.
- Which entry offers "Undo", and what its confirmation says.
- What's in view at 1280 by 800 and at 390 by 800: today's steps under four deadlines, the list that each count jumps to, and the finish form's buttons and warnings.
- A form's warning of a deadline, which boxes it sends as ticked, which deadlines are marked as met late, which one a refused closing names, and that a change to one and its reason are saved as they were typed.
- That a new step starts as never postponed, the day that a matter was closed, and that a note or an edit is saved as it was typed.
- That the other proper requests succeed. src/model.tests plays random weeks against a plain model, with three matters, their deadlines, undos, leavers, changes of time zone, out-of-date screens, and assistants who try what's only for the lawyer.
- Two people acting at once, lost replies and restarts. test/busy_office.py also races requests on the built server, with 1,500 matters, gives one 500 deadlines, and races two undos of each of 300 slips.
- Signing in and invitations, and that a stranger or someone who has left changes nothing, and learns nothing about a matter from a mutation.

## The code

Start at src/matter.stet and src/deadline.stet, which have the data, and share/silence.stet, which has the arithmetic. src/state.stet and src/rules.stet have the rules, and src/access.stet says who may do what. src/life.stet, src/requests.stet and src/privacy.stet are only proofs. The screens are in site/src/.

The page uses Stet's look, data table, dialogs, tabs, toasts, combobox and icons. It leaves out the shortcuts' palette, whose wording is about commands, so Find is a combobox in a dialog. The day's steps and the people are short lists with buttons and nothing to sort, so they aren't data tables. Nor are the deadlines, whose order is fixed. The data table's groups would also draw only the months in view, and a printout needs them all.

## Putting it online
Stet's pages are experimental, and `stet doc KNOWN.pages` lists their known bugs.

For a hosting service, run `stet release --verify --target x86_64-linux-gnu` and then `stet deploy docker`, which adds a Dockerfile and out/backup. Ship everything in out/, and give it these settings. `stet doc DEPLOY BACKUPS` has the rest.
- HOST=0.0.0.0 serves other machines, and PORT is 8080 by default. HOSTS lists the names that people call it by, separated by commas, such as notes.example.com or a router's nas.lan or nas.fritz.box. The server refuses any other, apart from an address or a local name such as localhost.
- STET_BEHIND_PROXY=https says that a proxy in front of it handles TLS. With no proxy, as on a local network, set it to `none`. Passwords and cookies then travel unencrypted.
- DATA is the folder that it saves in, which has to be on a disk that lasts. After the first start, set DATA_THERE=1, so that it won't start empty if that disk is missing. Back it up with `out/backup --from FOLDER --to NEW_FOLDER`, and never with cp.
- ADMIN_EMAIL and ADMIN_PASSWORD add the lawyer. Use an address that's hers, since its mail can reset the password. Each start with an address that has never had an account adds another lawyer, which is the way back in if none can sign in.
- SMTP is the mail relay's HOST:PORT, and SMTP_LOGIN is user:password@HOST if it needs a login. MAIL_FROM is the sender's address, and SITE_URL is where a mail's links lead.
