# Turn Register

A turn register for a tiger reserve's guides. The gate clerk enters each drive, and the app gives it to the next guide who can take it. Every guide can see the line, their own drives, and why anyone went ahead of them.

Each guide has one turn in each round. A drive that's taken by name uses up their next turn, being skipped doesn't, and a canceled drive gives its turn back. NOTES.md has all the rules.

A guide who is away keeps their place, but misses a later round that goes by if they're away for more than half of its drives so far. That's only decided when one of the round's drives is entered or handed on, for a day when they're away. Nobody misses a round at any other moment, such as when days away are recorded or someone leaves. So if no such drive follows, the guide keeps that turn. A drive that passed them over for being away still counts as one that they were away for if they take its day back.

The clerk marks each drive as gone out, which earns its guide that day's fee, and it then can't be canceled or handed on. Pay shows every member each month's sheet, and prints it with a column to sign in. An officer sets the fees and closes each month. If a mark is removed after that, the earliest open month takes its pay back.

A marked drive that needed a foreign language also earns the language allowance, which an officer sets under Pay. A change applies at once to every open month, and a closed month keeps the allowance that it was closed with. No arrears are paid for a closed month, so set a late allowance before closing the month that it's meant for.

An invitation belongs to whoever last sent it or set its role. Disabling them, or lowering their role, ends all their open invitations. Replacing a guide's sign-in ends the old one too, if it's an open invitation for a member.

**Invitations from before senders were recorded stay as they are.** They belong to nobody, so disabling or demoting whoever sent one doesn't end it. After upgrading, look under People for anyone who is still "Invited", and withdraw the invitation, or send it again to make it yours.

## Its limits

- Turns can still be saved up by handing drives on, by dropping a language, or by taking back days away around drives by name.
- Where a few guides take most drives in a language, one who comes back, joins or adds it gets those drives first until they've caught up.
- A past drive that was canceled, or never entered, can't be paid through the register.
- A month that's closed under a wrong clock stays closed.

## Starting it

    ADMIN_EMAIL=you@example.com ADMIN_PASSWORD=… stet run --watch

Open http://127.0.0.1:8081 and sign in with those, as the first officer. Add the guides under Guides, invite the clerks under People, and set a fee under Pay. A guide gets a sign-in from Manage, on their page, where an officer can also give them an account that already exists. `stet run` prints each invitation in place of mailing it. It and the tests need Node 22.15 or later, and the tests of layout and printing need Chromium. Any officer can demote or disable another.

## What's proved, and what's tested

### Proved for every change that the server can make

**Who gets a drive**
- A drive goes to the first guide in the line who can take it. It lists exactly the guides who were ahead, once each and in order, with a true reason for each.
- No guide is given two drives in one shift, or a drive in a shift in which they've handed one on.
- No guide is given a drive in a language that they haven't recorded, on a day that they're away, while they're off the line, or when someone else was asked for. Nor is one marked away on the day of their drive.

**Turns**
- A drive uses up its guide's next turn, and no turn is used twice. One that's canceled or handed on gives that turn back.
- A guide in the line loses their next turn only to a drive of their own.
- A later turn is lost only by missing its round, or on being put back on the line. The record of missed rounds has just the turns that were missed.
- A guide misses a round exactly when one of its drives is given out and the four conditions in NOTES.md hold. So they never miss one while they're off the line, or if they're there for at least half of its drives so far. A drive that passed them over for being away always counts as one that they were away for.
- A missed turn comes back when a drive in its round is canceled, if that round then has no drives or no longer counts as gone by. NOTES.md says how that's counted. No turn comes back in any other way, apart from that of a drive that's canceled or handed on.
- A newcomer has a turn in each round that hasn't gone by, and in no other. A guide who is put back loses just their turns in rounds that have gone by, and gains none. If the line is empty, both start after every turn that has been used.

**The record**
- A drive is never erased or rewritten. It's canceled or handed on at most once, under the account that did so. It keeps every mark and removal, with the account and the time.
- No drive is both marked as gone out and canceled or handed on, and none is marked before its day.
- No drive is entered for a past day, and past days away don't change.

**Closing a month**
- Months close in order, each only after it has ended and when no drive in it or before it needs attention. A month keeps the allowance that's in force as it closes, and never reopens.
- A closed month keeps the same drives for the same amounts, so each guide's figures in it never change, even if the allowance does.
- A correction goes only to the earliest open month, and only for a drive in a closed one.

**Who may change what**
- Only an officer removes a mark, changes a drive whose day has passed, sets a fee or the allowance, closes a month, or takes a guide off the line or puts them back.
- A guide who isn't a clerk or an officer changes only their own details in the register, and never a drive or a turn.
- No account is tied to two guides.
- Nobody records an invitation in another's name.

These proofs start from a register whose turns, drives and missed rounds agree. Every change is proved to keep that so, and a release won't start on saved rows that don't.

The server also checks those rules on every change, apart from three things that are only proved: that everyone who is due to miss a round does, that everyone who is due it back gets it, and that the rows still agree.

### Proved of the calls that are there today

**Drives and days away**
- A booking is accepted exactly when it's for today or the next 30 days and someone in the line can take it. It's saved with the day, shift, wishes and visitors that the server was sent, and the reply has its guide's number.
- Each guide ahead who is away is recorded as passed over for that, unless the visitors asked for someone by name.
- A drive that's handed on is entered again for the same visitors, day, shift and language, with another guide.
- A cancellation is accepted exactly when the drive isn't already canceled, handed on or marked, and the caller's role allows it.
- No guide is taken off the line while they have a drive today or later.
- Recording days away marks just the days that were given. It saves the reason nowhere else, and never replaces a reason with a blank.

**The line**
- A guide is only given "Place kept" by a drive that stands and passed them over for that reason, and only if they have no drive that stands and was entered after it. Finding the recent drives, and that a place that is being kept is shown, are only tested.

**Invitations**
- Disabling someone leaves no invitation on record as theirs, and nor does a change of role that reports how many ended. That lowering a role does so, that the count is right and that the links stop working are only tested.
- Disabling someone, or setting their role, changes no drive, turn, fee or closed month. All that it can do to a guide is to remove their sign-in.

**Marks and pay**
- A drive that isn't marked can be marked exactly when it isn't canceled or handed on, its day has come, the caller's role allows it and no closed sheet would change. Marking it again changes nothing.
- Once marking several drives is accepted, each one listed is marked, unless it was canceled or handed on. No other drive changes.
- Marking a drive, or removing its mark, changes no turn.
- A fee is accepted exactly when an officer sets it from a day after the last closed month, and it replaces only that day's.
- An officer's allowance is always accepted, unless someone has changed it meanwhile. Setting it changes no drive and no turn, and the amount makes no difference to who gets a drive.
- A marked drive counts at the fee in force on its day. If it has a fee and needed one of the eight foreign languages, it also earns its month's allowance. No other drive earns that, and none earns it twice.
- A sheet has a row for just the guides with a marked drive or a correction on it, in number order, and the rows add up to the grand total.
- Each drive that's listed behind a row has the right amount, and the right part of it as allowance. That the list has just that guide's drives, with none left out, is only tested, and so is the list's total.
- Over all sheets, each guide's totals add up to exactly the fees and allowances of their drives that are now marked (src/proofs/pay.stet).

**Privacy**
- Why a guide is away, and who recorded that, makes no difference to any answer that the register gives a member, other than the staff and whoever holds that guide's sign-in. That covers the fourteen queries and three changes in src/privacy.stet. A new one needs its own proof there, though the compiler checks that only the list of days away opens a reason.

### Checked on every change, but not proved

- Only someone of a higher rank changes the name on an account.
- Only an officer ties an account that's in use to a guide.
- An invitation with a sender on record is open only while that sender is on the staff, isn't disabled, and ranks no lower than the invitee.
- A member's open invitation ends when it stops being a guide's sign-in.

### Where the proofs stop

- They cover the server, and not the screens. So they don't show that a screen sends what the person chose, or shows what the server answered.
- They're about this release. No sheet is saved, so a later change to how pay is worked out, or to which languages are foreign, would reach closed months too.
- They don't cover how an earlier release's data is read. A month that was closed before there was an allowance has an allowance of ₹0, which was tried by hand.
- They trust Stet's store, and trust its server to say who is calling and to keep members out of the staff's calls.
- They say nothing of a call that panics, or of how long a reply takes.

### Only tested

- All that the screens show, and whatever the server sends them that isn't named above. That includes the day and choices that a drive's form sends, the rest of the line, the names on a sheet, and how many drives a shift's button says it marked.
- India's date, and which ranks count as staff. The code and its rules share these, so one mistake would reach both.
- That other valid requests are accepted, and which other reason is saved when a guide is passed over for several.
- Accounts, who may read anything but the reason for a day away, lost replies and crashes.

The broadest tests are these:
- src/paper.tests compares the server with a paper register on random runs: who gets each drive, whom it passed over, the line, the register and each guide's record.
- src/races.tests has three clerks make random calls at once, and looks for an order in which the paper register gives the same answers.
- src/pay_book.tests does both for pay, with a pay book that copies out each sheet when it's closed.
- src/invitation_book.tests compares People, and which links work, with a paper list on random runs.
- src/booking_form.tests fills in the drive's form at random, changing the day in every way on a bad connection, and checks what's saved.
- src/rules.tests breaks each run-time rule on purpose, to see that it refuses.

To run it all, use `stet prove --thorough` and then `stet test --thorough --scripts`.

## The code

Start with src/turns.stet, src/rotation.stet and src/rounds.stet, which are the rotation. src/state.stet has the saved data, src/rules.stet and src/invariants.stet its rules, and src/access.stet says who may do what. src/facts.stet defines the words that the claims use, and src/promises.stet has the claims on what the staff's calls do. Pay is in src/marks.stet, src/fees.stet, src/allowance.stet, src/pay.stet and src/closing.stet. Each sheet is worked out from the drives, the fees and its month's allowance. Accounts and invitations are in src/people.stet. The screens are in site/src/.

The page uses Stet's look, data table, dialogs, menus, toasts, icons and MultiSelect. It leaves out tabs, since a clerk needs both shifts in view, and SearchableSelect, which is read when a form is sent, while the drive form previews each choice as it's made.

## Putting it online
Stet's pages are experimental, and `stet doc KNOWN.pages` lists their known bugs.

For a hosting service, run `stet release --verify --target x86_64-linux-gnu` and then `stet deploy docker`, which adds a Dockerfile and out/backup. Ship everything in out/, and give it these settings. `stet doc DEPLOY BACKUPS` has the rest.
- HOST=0.0.0.0 serves other machines, and PORT is 8080 by default. HOSTS lists the names that people call it by, separated by commas, such as notes.example.com or a router's nas.lan or nas.fritz.box. The server refuses any other, apart from an address or a local name such as localhost.
- STET_BEHIND_PROXY=https says that a proxy in front of it handles TLS. With no proxy, as on a local network, set it to `none`. Passwords and cookies then travel unencrypted.
- DATA is the folder that it saves in, which has to be on a disk that lasts. After the first start, set DATA_THERE=1, so that it won't start empty if that disk is missing. Back it up with `out/backup --from FOLDER --to NEW_FOLDER`, and never with cp.
- ADMIN_EMAIL and ADMIN_PASSWORD add an officer. Use an address that's yours, since its mail can reset the password. If no officer can sign in, a new address adds another.
- SMTP is the mail relay's HOST:PORT, and SMTP_LOGIN is user:password@HOST if it needs a login. MAIL_FROM is the sender's address, and SITE_URL is where a mail's links lead.
