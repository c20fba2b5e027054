# Turn Register

The village guides at a tiger reserve earn money only when their turn comes. This web app keeps those turns fair. Each guide has one turn in each round, and a drive goes to the first guide in the line who can take it. A guide who is asked for by name uses up their next turn, while one who is skipped, or whose drive is canceled, keeps their place.

Three kinds of people use it:
- **Clerks** at the gate enter each drive, and mark it when it has gone out, which earns its guide the day's fee.
- **Guides** record their languages and days away. They can see the line, why anyone went ahead of them, and each month's pay.
- **Officers** give out roles, set the fee and the allowance for foreign languages, and close each month's pay sheet.

NOTES.md has the rules in full.

## A first morning at the gate

You need Stet, and Node 22.15 or later. Run this in the project's folder:

    ADMIN_EMAIL=officer@example.com ADMIN_PASSWORD=tigers-at-the-gate stet run --watch

1. **Sign in.** Once it prints "Open http://127.0.0.1:8081", go there and sign in with that email address and password. You're the first officer, who can also do a clerk's work. The screen says "Nobody is in the line yet."
2. **Add five guides.** Under Guides, press "Add a guide", type Asha, and press "Add to the line". It says "Asha is No. 1." Add Bhola, Champa, Dinesh and Esha in the same way. For Champa, also type French under "Languages they speak", and pick it from the list.
3. **Enter a plain drive.** Under Drives, the form is set for this morning, and says "Goes to 1 Asha". Type Mehta under "Visitors or permit", and press "Enter drive". It says "Asha, No. 1, takes Mehta on the morning of", followed by today's date.
4. **Enter one in a language.** Type Dubois, and choose French under Language. The form says "Goes to 3 Champa" and "1 guide ahead keeps their place", since Bhola has no French. Press "Enter drive".
5. **Enter one by name.** Type Rao, choose Esha under "Guide asked for", and press "Enter drive". The morning now lists Asha, Champa and Esha.
6. **Cancel one.** Open the three-dot menu on Asha's drive, choose "Cancel the drive", and press "Yes, cancel it". It says "Asha has their turn back.", and the drive stays in the list as "Canceled".
7. **Read the line.** Under Line, the guides are now in this order:

| Guide | Waiting for their turn in | Notes beside their name |
|-|-|-|
| 1 Asha | round 1 | "Turn given back" |
| 2 Bhola | round 1 | "Place kept: language" |
| 4 Dinesh | round 1 | |
| 3 Champa | round 2 | "Morning drive" |
| 5 Esha | round 2 | "Morning drive", "Took 1 turn early" |

The register is saved in data/, so stop the server and remove that folder to start again.

For real use, choose your own address and password. Invite the clerks under People, and give a guide a sign-in from Manage, on their page. `stet run` prints each invitation in place of mailing it. Set a fee under Pay, and set the allowance before you close the first month that it's meant for.

## What's proved, and what's only tested

**These are proved of every change that the server can make,** starting from saved rows that agree with one another, as they must for a release to start:
- A drive goes to the first guide in the line who can take it, and records a true reason for each guide ahead. No guide gets two drives in one shift, or one in a language that they haven't recorded, or on a day when they're away.
- A drive uses up its guide's next turn, and gives it back if it's canceled or handed on. Otherwise turns are lost and gained only as NOTES.md says, under "Missing a round" and "Joining the line".
- A drive is never erased or rewritten. None is marked before its day, or is both marked and canceled or handed on.
- Months close in order, once they've ended and no drive needs attention. A guide's figures in a closed month never change.
- Only an officer removes a mark, changes a past drive, sets a fee or the allowance, closes a month, or takes a guide off the line. A guide who isn't on the staff changes no drive or turn.

**These are proved of the calls that are there today:**
- A booking is accepted exactly when it's for today or the next 30 days and someone can take it, and it's saved as the server was sent it.
- A marked drive earns the fee of its day, and with that the allowance if it needed a foreign language. Over all sheets, each guide's totals add up to the pay of their marked drives.
- The line never says "Place kept" because of a drive that has ended, or one that was entered before a standing drive of the guide's own.
- Disabling someone leaves no invitation on record as theirs.
- Why a guide is away makes no difference to what the calls in src/privacy.stet answer anyone but that guide and the staff.

**Four rules on accounts are checked on every change, but aren't proved.** They're in src/rules/accounts.stet, and say who may rename an account or tie it to a guide, and when an invitation has to end.

**The screens are only tested,** in all that they show and send. So are the rest of the line, the completeness of a guide's list of paid drives, signing in, who may read anything else, which links work, lost replies and crashes. India's date, and which ranks count as staff, are only tested too, since the code and its rules share them. The broadest tests compare the server with paper models of the register, the pay and the invitations on random runs, and have three clerks act at once.

The proofs trust Stet's store, and its server to say who is calling. They say nothing of a call that panics, or of how an earlier release's data is read. No sheet is saved, so a later change to how pay is worked out would reach closed months too.

To run it all, use `stet prove --thorough` and then `stet test --thorough --scripts`. The tests of layout and printing need Chromium.

## Its limits

- Turns can still be saved up by handing drives on, by dropping a language, or by taking back days away around drives by name.
- Where a few guides take most drives in a language, one who comes back, joins or adds it gets those drives first until they've caught up.
- A past drive that was canceled, or never entered, can't be paid through the register.
- A month that's closed under a wrong clock stays closed.

## Old invitations

An invitation ends when its sender is disabled or demoted, but **those from before senders were recorded stay as they are.** They belong to nobody, so disabling or demoting whoever sent one doesn't end it. After upgrading, look under People for anyone who is still "Invited". Withdraw the invitation, or make it yours by sending it again or setting its role.

## The code

- Start with src/turns.stet, src/rotation.stet and src/rounds.stet, which are the rotation. src/booking.stet and src/canceling.stet use it.
- src/state.stet has the saved data. src/rules/ has the rules for each change, by subject, and src/invariants.stet says how the rows have to agree. src/access.stet says who may do what.
- src/facts.stet defines the words that the claims use, and src/proofs/ has those that belong to one module, with its lemmas. src/promises.stet has the claims on what the staff's calls do.
- Pay is in src/marks.stet, src/fees.stet, src/allowance.stet, src/pay.stet and src/closing.stet. Each sheet is worked out from the drives, the fees and its month's allowance.
- Accounts are in src/people.stet, and invitations in src/invitations.stet.
- The screens are in site/src/.
- The tests are beside the code, and share the helpers in src/helpers/. The paper models are src/paper.tests, src/pay_book.tests and src/invitation_book.tests. src/readme.tests plays the example above.

The page uses Stet's look, data table, dialogs, menus, toasts, icons and MultiSelect. It leaves out tabs, since a clerk needs both shifts in view, and SearchableSelect, which is read when a form is sent, while the drive form previews each choice as it's made.

## Putting it online
Stet's pages are experimental, and `stet doc KNOWN.pages` lists their known bugs.

For a hosting service, run `stet release --verify --target x86_64-linux-gnu` and then `stet deploy docker`, which adds a Dockerfile and out/backup. Ship everything in out/, and give it these settings. `stet doc DEPLOY BACKUPS` has the rest.
- HOST=0.0.0.0 serves other machines, and PORT is 8080 by default. HOSTS lists the names that people call it by, separated by commas, such as notes.example.com or a router's nas.lan or nas.fritz.box. The server refuses any other, apart from an address or a local name such as localhost.
- STET_BEHIND_PROXY=https says that a proxy in front of it handles TLS. With no proxy, as on a local network, set it to `none`. Passwords and cookies then travel unencrypted.
- DATA is the folder that it saves in, which has to be on a disk that lasts. After the first start, set DATA_THERE=1, so that it won't start empty if that disk is missing. Back it up with `out/backup --from FOLDER --to NEW_FOLDER`, and never with cp.
- ADMIN_EMAIL and ADMIN_PASSWORD add an officer. Use an address that's yours, since its mail can reset the password. If no officer can sign in, a new address adds another.
- SMTP is the mail relay's HOST:PORT, and SMTP_LOGIN is user:password@HOST if it needs a login. MAIL_FROM is the sender's address, and SITE_URL is where a mail's links lead.
