# Always a Next Step

This is a task list for a small law office, in which nobody can finish a step without naming the next one. It's a web app with its own server, and a lawyer and her assistant both sign in to it.

Each *matter* has a file label, one next step with an owner and a date, and a *limit*, which is the longest that it may go without work. Its *silence* is counted from its last finished step, so putting a step off never hides it. The first screen, Today, shows the steps that are due and the matters that are too quiet, or will be by their next step. Hearings and other *deadlines* are kept beside the step, and come onto Today as they get near.

Every change goes in the matter's history. From there you can *take back* a step that was finished by mistake, or *undo* the latest change to a step or a deadline. Only the lawyer can close a matter. NOTES.md has all the rules.

## Trying it

You need Stet 56, and Node 22.15 or later. Start the server from this folder, and wait until it says that it's listening:

    ADMIN_EMAIL=you@example.com ADMIN_PASSWORD='a long password' stet run

1. Open http://127.0.0.1:8080, and sign in with that address and password. You're the lawyer.
2. Press **Open a matter**. Type `Brandt lease` as the file label and `Draft the brief` as the next step. Press **Tomorrow** for its date, and then **Open matter**.
3. Press **Finish**. The form asks what comes next, so type `Send the brief to the client`. Press **Today** under the date, and then **Finish and plan next**.
4. Go to **Today** in the bar at the top. "Send the brief to the client" is under "Today's steps", and "Draft the brief" is under "Done today".

To see a warning, press **Change** beside that step, and give it a date two months from now. Once you've saved that, the matter is listed under "Too quiet", since its limit is 21 days.

Under **Office** you can set the time zone and invite your assistant. Until mail is set up, the invitation's link is printed in the terminal. Ctrl-C stops the server, and what you entered stays in the folder data/.

## What's proved

Stet's prover has shown that the following hold for every input. The proofs are about the server, and not the page. They take Stet's store and its sign-in on trust, and say nothing of a request that panics, which saves nothing. They also rely on three things that are only tested: working out the office's date, telling whether a text is blank, and counting a matter's finishes that haven't been taken back.

These are true of every change that's saved, even by code that's added later:

- An open matter has exactly one next step, which belongs to someone on the office's list of people who hasn't left. A closed matter has no step and no pending deadline.
- Only the next step can be finished, never on a future day, and a new one that isn't blank takes its place in the same save.
- Silence runs from the last finish that hasn't been taken back. If there's none, it runs from the matter's "last worked on" day, which never moves later.
- Taking back restores the silence, the step and the deadlines that the finish met, though a leaver's step goes to whoever takes it back. It never reaches back past a closing.
- An undo puts the step or the deadline back as it was just before the latest change, along with the step's count of postponements. No undo is itself undone.
- A deadline is never removed, and stays pending until it's struck out or met by a finish.
- Only a lawyer closes or reopens a matter, changes its limit, takes back a finish that isn't the latest change, sets the time zone, or decides who works in the office. Only a lawyer makes a deadline later, shortens its warning or strikes it out, and the history then has her reason.
- No matter is deleted. Each change to one adds an entry to its history, which says truly who changed what and when, and no entry is ever altered.

These are true of the requests and the lists that the app has now:

- A request about one matter changes no other.
- A request to finish or change a step, to close its matter, or to change, meet or strike out a deadline is refused unless that step or deadline is just as the request shows it. A step that has changed never passes for its earlier self, even if it's put back, so two people can't both finish it. Taking back, undoing and reopening are refused if the matter has changed at all since the screen showed it.
- Finishing, taking back, undoing, closing, and adding or striking out a deadline are accepted exactly when the rules allow them, provided that the save passes the checks below.
- Opening, finishing and reopening save the step that was asked for. A new deadline is saved as it was asked for, and a finish meets just the deadlines that it names.
- Today gets exactly the steps that are due, overdue or in the next seven days, and exactly the matters that are too quiet. It gets exactly the pending deadlines that are overdue, within their warning or before their matter's next step. The Matters screen gets every open matter, and the Deadlines screen gets every pending deadline.
- No query tells someone who doesn't work in the office anything about a matter, even by refusing. That leaves out the queries that only a lawyer can call.

Those about a matter's whole life assume that each of its changes kept today's rules. When a new release starts on older data, it only checks that each matter can be read, and that its step's owner hasn't left.

## What's only checked or tested

Four rules aren't proved, but are checked on every save. No matter is given a label that looks like another's, nobody takes a name that looks like a colleague's, only a lawyer gives roles, and the people who haven't left are exactly those with an account that isn't disabled. Telling which texts look alike is only tested.

The rest is only tested:

- The tests read back what the page shows, including searches, warnings and the words of refusals, and check some of its layout on a laptop and a phone. They check that it sends what the person saw, and that it tells a second press from a new request. The server answers a second press without running it again.
- They check that what's typed in a dialog outlasts Back, a reload, an outage and signing in again, apart from the known limits below.
- They cover signing in, invitations and late decisions about people, and that a stranger or someone who has left can change nothing.
- They cover the order of each list, Done today, which entries are marked as taken back or undone, and that edits, notes and reasons are saved as they were typed.
- They play random weeks at the office against a plain model, which checks that the other requests succeed when they should, and that an accepted take-back is carried out.
- They try two people acting at once, lost replies, stalled requests and restarts. One script races requests on the built server, with 1,500 matters.

## Known limits

- Three presses of Escape on "Your session has ended" discard the dialog behind it. That dialog is also still in a printout of the screen.
- If the very change that you're typing for a deadline, a matter's details or your name is made and reversed elsewhere, your typing is lost and your press saves nothing. The form may still look as if it had saved.
- A deadline that's added once the closing form is open refuses the closing, and Cancel is the only way back.
- The finish form's warnings can cover Owner and Date when there are many deadlines, and its refusal of a long note can be out of view.
- The lawyer isn't told when an invitation can't be delivered.
- A long name can push "Sign out" off a narrow window.
- The invisible character U+202E in a label mirrors its deadline's line, and the blank Braille cell U+2800 counts as text.

## Putting it online

Stet's web pages are still experimental, and have been tried mostly in Chromium.

Run `stet release`, which proves and tests the program and builds it in out/. For another kind of machine, add a target, such as `--target x86_64-linux-gnu`. Copy all of out/ to the host, and run out/main there with these settings:

- HOST=0.0.0.0 serves other machines, and PORT is 8080 by default. HOSTS lists the names that people call it by, separated by commas, such as office.example.com or a router's nas.lan. The server refuses any other, apart from an address or a local name such as localhost.
- STET_BEHIND_PROXY=https says that a proxy in front of it handles TLS. With no proxy, as on a local network, set it to `none`. Passwords and cookies then travel unencrypted.
- DATA is the folder that it saves in, which has to be on a disk that lasts. After the first start, set DATA_THERE=1, so that it won't start empty if that disk is missing.
- ADMIN_EMAIL and ADMIN_PASSWORD add the lawyer. Use an address that's hers, since its mail can reset the password. Each start with an address that has never had an account adds another lawyer, which is the way back in if none can sign in.
- SMTP is the mail relay's HOST:PORT, and SMTP_LOGIN is user:password@HOST if it needs a login. MAIL_FROM is the sender's address, and SITE_URL is where a mail's links lead.

To make a backup, stop the server and copy the whole of DATA. Never copy it while the server is running. To restore one, start the server with DATA set to a copy of it, which also brings back the passwords, sessions and access that people had then. A full download of Stet also has `stet deploy docker`, which adds a Dockerfile, and an out/backup that can copy a running server's data.

## Working on it

AGENTS.md says where things are. A change has to pass both of these commands, and the second needs Python 3 and Chromium:

    stet prove --thorough
    stet test --thorough --scripts

The page uses Stet's look, data table, dialogs, tabs, toasts, combobox and icons. It leaves out the shortcuts' palette, whose wording is about commands, so Find is a combobox in a dialog. The day's steps and the people are short lists with buttons and nothing to sort, so they aren't data tables. Nor are the deadlines, whose order is fixed. The data table's groups would also draw only the months in view, and a printout needs them all.
