# Always a Next Step

A small law office's task list, where finishing a step requires naming the next one. Each matter has a longest acceptable silence, counted from its last finished step. The first screen shows today's steps, and the matters that are too quiet or will be by their next step. NOTES.md has the rules, and the choices made where SPEC.md is silent.

## Starting it

    ADMIN_EMAIL=you@example.com ADMIN_PASSWORD='a long password' stet run --watch

Open http://127.0.0.1:8081 and sign in with those, as the lawyer. Under Office, set the time zone and invite your assistant. Until mail is set up (below), the invitation's link is printed in the terminal. That command and the tests need Node 22.15 or later, and one test script needs Python 3.

    stet prove --thorough
    stet test --thorough --scripts
    stet accept    # after a change to the saved types

## What's proved

An open matter can't be saved with no next step or with two, since its type holds exactly one. The following are proved for every mutation, including any that's added later. They take Stet's store and its sign-in on trust.

- A step is only recorded as finished while it's the matter's next step, and a new one takes its place in the same save.
- A matter's silence only gets a later start when a step is recorded as finished, and then it starts on the day that step was done. That day is never in the future, by the office's calendar. Working out the office's date is only tested.
- Only a lawyer closes a matter, reopens one, changes its limit, or sets the time zone.
- No matter is deleted. Each change to one adds an entry to its history, with who made it and when, and no entry is ever changed or removed. That an entry describes its change correctly is only tested, apart from a finished step.

It's also proved that a silence is judged too long exactly when today, or the next step's date, is more than the limit after its start. So neither postponing nor waiting clears a warning. Of the open matters that they're given, the day's lists have just those that are due, and just those that are too quiet. Fetching the open matters, with their dates and limits, is only tested.

## What's checked on every save

A step belongs to someone who works in the office, and no two matters share a label.

## What's only tested

- Everything that the page shows, and the words of each refusal.
- That a proper request succeeds. The proofs above would also hold of a server that refused everything, so src/model.tests plays random weeks against a plain model.
- Two people finishing at once, out-of-date screens, lost replies and restarts. test/busy_office.py also races requests on the built server, with 1,500 matters.
- Accounts and roles, and that a stranger or someone who has left learns nothing about a matter. The compiler does check that only `access.viewer` and the store's rules can open a saved matter.

## The code

Start at src/matter.stet, which has the data, and share/silence.stet, which has the arithmetic. src/state.stet and src/rules.stet have the rules, and src/access.stet says who may do what. The screens are in site/src/.

The page uses Stet's look, data table, dialogs, tabs, toasts, combobox and icons. It leaves out the shortcuts' palette, whose wording is about commands, so Find is a combobox in a dialog. The day's steps and the people are short lists with buttons and nothing to sort, so they aren't data tables.

## Putting it online
Stet's pages are experimental, and `stet doc KNOWN.pages` lists their known bugs.

For a hosting service, run `stet release --verify --target x86_64-linux-gnu` and then `stet deploy docker`, which adds a Dockerfile and out/backup. Ship everything in out/, and give it these settings. `stet doc DEPLOY BACKUPS` has the rest.
- HOST=0.0.0.0 serves other machines, and PORT is 8080 by default. HOSTS lists the names that people call it by, separated by commas, such as notes.example.com or a router's nas.lan or nas.fritz.box. The server refuses any other, apart from an address or a local name such as localhost.
- STET_BEHIND_PROXY=https says that a proxy in front of it handles TLS. With no proxy, as on a local network, set it to `none`. Passwords and cookies then travel unencrypted.
- DATA is the folder that it saves in, which has to be on a disk that lasts. After the first start, set DATA_THERE=1, so that it won't start empty if that disk is missing. Back it up with `out/backup --from FOLDER --to NEW_FOLDER`, and never with cp.
- ADMIN_EMAIL and ADMIN_PASSWORD add the lawyer. Use an address that's hers, since its mail can reset the password. If no lawyer can sign in, a new address adds another.
- SMTP is the mail relay's HOST:PORT, and SMTP_LOGIN is user:password@HOST if it needs a login. MAIL_FROM is the sender's address, and SITE_URL is where a mail's links lead.
