# Turn Register

A turn register for a tiger reserve's guides. The gate clerk enters each drive, and the app gives it to the next guide who can take it. Every guide can see the line, their own drives, and why anyone went ahead of them.

Each guide has one turn in each round. A drive that's taken by name uses up their next turn, being skipped doesn't, and a canceled drive gives its turn back. NOTES.md has all the rules.

A guide who is away keeps their place, but misses a later round that goes by if they're away for more than half of its drives. That's only decided when one of the round's drives is entered or handed on, for a day when they're away. Nobody misses a round at any other moment, such as when days away are recorded or someone leaves. So if no such drive follows, the guide keeps that turn.

## Starting it

    ADMIN_EMAIL=you@example.com ADMIN_PASSWORD=… stet run --watch

Open http://127.0.0.1:8081 and sign in with those, as the first officer. Add the guides under Guides, and invite the clerks under People. A guide gets a sign-in from Manage, on their page. `stet run` prints each invitation in place of mailing it. It and the tests need Node 22.15 or later. Any officer can demote or disable another.

## What's proved, and what's tested

**Proved for every change that the server can make:**
- No guide is given two drives in the same shift.
- No guide is given a drive in a language that they don't speak, on a day that they're away, after they've left the line, or when someone else was asked for. Nor is one marked away on the day of their drive.
- A drive is never erased or rewritten. It ends at most once, in the name of whoever ended it.
- No drive is entered for a past day, and only an officer changes one whose day has passed. Working out India's date is only tested.
- Of the register's data, a guide changes only what's their own, and never a drive or a turn. Only an officer takes a guide off the line or puts them back.

**Proved of one function:**
- The choice is the first guide in the line who has nothing in their way, with a reason for each one ahead, and there's no choice only if there's no such guide. That nothing else counts as being in a guide's way is only tested.
- A round that goes by takes a turn only from guides who are away, and never their next one.
- It takes one from exactly the guides who meet the four conditions in NOTES.md, and that's looked at whenever a drive is given out. The counting behind two of them, that the round has gone by and that the guide is away for most of its drives, is only tested, as is passing it the drive's own round.
- The reason for a day away is read only for the staff, or the guide that it's filed under. Filing it under the right guide is only tested.

**Checked on every change, which is refused if it fails, but not proved:**
- A drive uses up its guide's next turn, and no turn is used twice.
- A canceled drive gives that turn back.
- A guide in the line loses their next turn only to a drive of their own.
- No guide is made to miss a round while they're there for at least half of its drives. That leaves out the rounds that a guide skips on being put back on the line.
- Everyone who was passed over has a true reason saved with the drive.

**Only tested:** that nobody misses a round at any other moment, when a missed turn comes back, where a newcomer starts, accounts and who may read what, two clerks acting at once, lost replies and crashes, and all that the screens show. src/paper.tests compares the whole rotation with a paper register, on random runs.

To run it all, use `stet prove --thorough` and then `stet test --thorough --scripts`.

## The code

Start with src/turns.stet, src/rotation.stet and src/rounds.stet, which are the rotation. src/state.stet has the saved data, src/rules.stet its rules, and src/access.stet says who may do what. The screens are in site/src/.

The page uses Stet's look, data table, dialogs, menus, toasts, icons and MultiSelect. It leaves out tabs, since a clerk needs both shifts in view, and SearchableSelect, which is read when a form is sent, while the drive form previews each choice as it's made.

## Putting it online
Stet's pages are experimental, and `stet doc KNOWN.pages` lists their known bugs.

For a hosting service, run `stet release --verify --target x86_64-linux-gnu` and then `stet deploy docker`, which adds a Dockerfile and out/backup. Ship everything in out/, and give it these settings. `stet doc DEPLOY BACKUPS` has the rest.
- HOST=0.0.0.0 serves other machines, and PORT is 8080 by default. HOSTS lists the names that people call it by, separated by commas, such as notes.example.com or a router's nas.lan or nas.fritz.box. The server refuses any other, apart from an address or a local name such as localhost.
- STET_BEHIND_PROXY=https says that a proxy in front of it handles TLS. With no proxy, as on a local network, set it to `none`. Passwords and cookies then travel unencrypted.
- DATA is the folder that it saves in, which has to be on a disk that lasts. After the first start, set DATA_THERE=1, so that it won't start empty if that disk is missing. Back it up with `out/backup --from FOLDER --to NEW_FOLDER`, and never with cp.
- ADMIN_EMAIL and ADMIN_PASSWORD add an officer. Use an address that's yours, since its mail can reset the password. If no officer can sign in, a new address adds another.
- SMTP is the mail relay's HOST:PORT, and SMTP_LOGIN is user:password@HOST if it needs a login. MAIL_FROM is the sender's address, and SITE_URL is where a mail's links lead.
