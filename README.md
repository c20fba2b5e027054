# Turn Register

A turn register for a tiger reserve's guides. The gate clerk enters each drive, and the app gives it to the next guide who can take it. Every guide can see the line, their own drives, and why anyone went ahead of them.

Each guide has one turn in each round. A drive that's taken by name uses up their next turn, being skipped doesn't, and a canceled drive gives its turn back. NOTES.md has all the rules.

A guide who is away keeps their place, but misses a later round that goes by if they're away for more than half of its drives. That's only decided when one of the round's drives is entered or handed on, for a day when they're away. Nobody misses a round at any other moment, such as when days away are recorded or someone leaves. So if no such drive follows, the guide keeps that turn. A drive that passed them over for being away still counts as one that they were away for if they take its day back.

The clerk marks each drive as gone out, which earns its guide that day's fee, and it then can't be canceled or handed on. Pay shows every member each month's sheet, and prints it with a column to sign in. An officer sets the fees and closes each month. If a mark is removed after that, the earliest open month takes its pay back.

A marked drive that needed a foreign language also earns the language allowance, which an officer sets under Pay. A change applies at once to every open month, and a closed month keeps the allowance that it was closed with.

## Starting it

    ADMIN_EMAIL=you@example.com ADMIN_PASSWORD=… stet run --watch

Open http://127.0.0.1:8081 and sign in with those, as the first officer. Add the guides under Guides, invite the clerks under People, and set a fee under Pay. A guide gets a sign-in from Manage, on their page, where an officer can also give them an account that already exists. `stet run` prints each invitation in place of mailing it. It and the tests need Node 22.15 or later, and the tests of layout and printing need Chromium. Any officer can demote or disable another.

## What's proved, and what's tested

**Proved for every change that the server can make.** The proofs start from a register whose turns, drives and missed rounds agree. Every change is proved to keep that so, and a release won't start on saved rows that don't.
- No guide is given two drives in the same shift, or another after handing one on.
- No guide is given a drive in a language that they don't speak, on a day that they're away, after they've left the line, or when someone else was asked for. Nor is one marked away on the day of their drive.
- A drive uses up its guide's next turn, and no turn is used twice. One that's canceled or handed on gives that turn back.
- A drive lists exactly the guides who were ahead of its own, once each and in order, with a true reason for each. So it goes to the first guide in the line who can take it.
- A guide in the line loses their next turn only to a drive of their own.
- A guide misses a round exactly when a drive is given out and the four conditions in NOTES.md hold, so never while they're off the line, or there for half of its drives. A drive whose record says that it passed them over for being away always counts as one that they were away for.
- The record of missed rounds gains a row only as that turn is lost. No other turn is lost but to a drive, or on being put back on the line.
- A turn comes back only when its drive ends, or when a cancellation in a missed round leaves that round not gone by, or with no drives. After a cancellation, no turn in its round stays missed unless the round still has a drive, and has gone by without counting those who missed it on the same day.
- A newcomer has a turn in each round that hasn't gone by, and in no other. A guide who is put back loses just their turns in rounds that have gone by, and gains none. If the line is empty, both start after every turn that has been used.
- A drive is never erased or rewritten. It ends at most once, in the name of whoever ended it, and keeps every mark and removal, with who and when.
- No drive is both marked as gone out and canceled or handed on, or marked before its day. Only an officer removes a mark, sets a fee, changes the allowance or closes a month.
- A month is closed only in its turn, once it has ended, and when no drive in it or before it needs attention. It's closed with the allowance that's then in force, and never reopens.
- A closed month keeps the same drives for the same amounts, so each guide's figures in it never change, even if the allowance does. A correction goes only to the earliest open month, for a drive in a closed one.
- No drive is entered for a past day, only an officer changes one whose day has passed, and past days away don't change.
- No account is tied to two guides.
- Of the register's data, a guide changes only what's their own, and never a drive or a turn. Only an officer takes a guide off the line or puts them back.

All of those are also checked at run time, apart from three things that are only proved: that everyone who is due to miss a round does, that everyone who is due it back gets it, and that the rows still agree. For a closed month, what's checked is that nothing changes that its sheet is worked out from.

Two rules are checked on every change, but aren't proved: that only a higher rank changes the name on an account, and that only an officer ties an account that's in use to a guide.

**Proved of the calls that are there today:**
- A booking is accepted exactly when it's for today or the next 30 days and someone in the line can take it. It's saved for the day, shift, wishes and visitors that were given, and the clerk is told that guide's number.
- Unless the visitors asked for someone by name, a drive that's given out records each guide ahead who is away as passed over for being away.
- A drive that's handed on is entered again for the same visitors, day, shift and language, with another guide.
- No guide is taken off the line while they have a drive today or later.
- Recording days away marks just the days that were given, puts the reason in no other table, and never replaces a reason with a blank.
- A cancellation is accepted exactly when the drive still stands, isn't marked, and the caller's role allows it.
- Marking a drive is accepted exactly when it stands and is either marked already, which changes nothing, or its day has come, the caller's role allows it and no closed sheet would change. Marking several marks each one listed that stands, and no other. Neither they nor a removal change a turn.
- A fee is accepted exactly when an officer sets it from a day after the last closed month, and it replaces only that day's.
- Setting the allowance changes nothing else, so no drive and no turn. Unless someone has changed it meanwhile, it's accepted exactly when an officer sets it. Whatever it is, the same guide is chosen for a drive, for the same turn.
- A sheet has a row for just the guides with a drive or a correction on it, in number order. Each drive counts at the fee in force on its day, plus its month's allowance if it has a fee and needed one of the eight foreign languages, and the rows add up to the grand total. Each drive that's listed behind a row has that amount, and the allowance's part of it.
- Over all sheets, each guide's totals add up to exactly the fees and allowances of their drives that are now marked. No drive brings in the allowance twice, or at all unless it needed one of those languages (src/proofs/pay.stet).
- Why a guide is away, and who recorded that, makes no difference to what any other member below a clerk gets from the register's fourteen queries, or to how its three mutations for guides answer them (src/privacy.stet). A new export needs its own proof there, though the compiler checks that nothing but the list of days away opens a reason.

**Where the proofs stop.** They take the word of Stet's store, and trust its server to say who is calling and to keep members out of the staff's calls. They say nothing of a call that panics, or of how long a reply takes. Nor do they cover how data from an earlier release is read: a month that was closed before there was an allowance has ₹0, which was tried by hand. India's date and which ranks count as staff are shared by the code and its rules, and are only tested.

**Only tested:** that other valid requests are accepted, which other reason is saved when several are true, accounts and who may read anything else, lost replies and crashes, how many drives a shift's button says it marked, and all that the screens show. So is what the queries show, apart from a sheet's figures and the amounts behind them.
- src/paper.tests compares the server with a paper register on random runs: who gets each drive, whom it passed over, the line, the register and each guide's record.
- src/races.tests has three clerks make random calls at once, and looks for an order in which the paper register gives the same answers.
- src/pay_book.tests does both for pay, with a pay book that copies out each sheet when it's closed.
- src/rules.tests breaks each run-time rule on purpose, to see that it refuses.

To run it all, use `stet prove --thorough` and then `stet test --thorough --scripts`.

## The code

Start with src/turns.stet, src/rotation.stet and src/rounds.stet, which are the rotation. src/state.stet has the saved data, src/rules.stet and src/invariants.stet its rules, and src/access.stet says who may do what. src/facts.stet defines the words that the claims use, and src/promises.stet has the claims on what the staff's calls do. Pay is in src/marks.stet, src/fees.stet, src/allowance.stet, src/pay.stet and src/closing.stet. No sheet is saved: each is worked out from the drives, the fees and its month's allowance, so a change to how that's done, or to which languages are foreign, would reach closed months too. The screens are in site/src/.

The page uses Stet's look, data table, dialogs, menus, toasts, icons and MultiSelect. It leaves out tabs, since a clerk needs both shifts in view, and SearchableSelect, which is read when a form is sent, while the drive form previews each choice as it's made.

## Putting it online
Stet's pages are experimental, and `stet doc KNOWN.pages` lists their known bugs.

For a hosting service, run `stet release --verify --target x86_64-linux-gnu` and then `stet deploy docker`, which adds a Dockerfile and out/backup. Ship everything in out/, and give it these settings. `stet doc DEPLOY BACKUPS` has the rest.
- HOST=0.0.0.0 serves other machines, and PORT is 8080 by default. HOSTS lists the names that people call it by, separated by commas, such as notes.example.com or a router's nas.lan or nas.fritz.box. The server refuses any other, apart from an address or a local name such as localhost.
- STET_BEHIND_PROXY=https says that a proxy in front of it handles TLS. With no proxy, as on a local network, set it to `none`. Passwords and cookies then travel unencrypted.
- DATA is the folder that it saves in, which has to be on a disk that lasts. After the first start, set DATA_THERE=1, so that it won't start empty if that disk is missing. Back it up with `out/backup --from FOLDER --to NEW_FOLDER`, and never with cp.
- ADMIN_EMAIL and ADMIN_PASSWORD add an officer. Use an address that's yours, since its mail can reset the password. If no officer can sign in, a new address adds another.
- SMTP is the mail relay's HOST:PORT, and SMTP_LOGIN is user:password@HOST if it needs a login. MAIL_FROM is the sender's address, and SITE_URL is where a mail's links lead.
