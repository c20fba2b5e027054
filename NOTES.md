# Notes

## Open questions
1. **Does an invitation that has been disabled still count as open?** The ticket doesn't say. It does here, so it ends, and is counted, when its sender is disabled or demoted, and a member's ends when it's replaced as a sign-in. Otherwise enabling it later could still let its invitee in.

## Rules that always hold

### Who may see and do what
- A **visitor** who isn't signed in sees nothing. Nobody joins without an invitation.
- A **member** sees the line, the register, every drive, the fees, the language allowance, every month's pay sheet, and each guide's languages and days away.
- A **guide** is a member whose sign-in is tied to a number in the register. They also record their own languages and days away, and nobody else's.
- A **clerk** also enters, cancels and hands on drives, marks them as gone out on their day, adds guides, gives them sign-ins, and records languages and days away for any guide, since some have no phone.
- An **officer** also gives out roles, takes a guide off the line or puts them back, corrects or marks a drive whose day has passed, removes marks, sets fees and the language allowance, and closes months. Any officer may disable another.
- Only an officer ties an account that's already in use to a guide, and no account is ever tied to two guides.
- The name on an account, which is what its drives show, is changed only by someone of a higher rank. So correcting a guide's name leaves their account's alone unless the caller outranks it.
- Why a guide is away is seen only by that guide, the clerks and the officers.

### Invitations
- An invitation is *open* until it's accepted or ended, even if it has expired or been disabled. It belongs to whoever last sent it or set its role.
- Disabling someone, or lowering their role, ends all their open invitations, as withdrawing does, and says how many ended. None of those can be accepted afterward, and enabling the sender brings none back. Accepted ones are untouched.
- An invitation from before senders were recorded belongs to nobody, until it's sent again or its role is set.
- If a guide's sign-in is an open invitation for a member, however old, replacing it with another address ends it, as withdrawing does. An account in use, or an invitation for a clerk or an officer, is only untied. A replacement that's refused ends nothing.

### Turns
- Every guide has one turn in each round. The line is in the order of each guide's next turn: by round, and then by number.
- A drive goes to the first guide in the line who can take it, unless the visitors asked for someone by name.
- Every drive uses up its guide's next turn, including one that's taken by name. No turn is used twice.
- A guide who is passed over keeps their place, whatever the reason.
- Whenever someone goes ahead of a guide, the reason is saved with the drive. Nobody else is listed there, and nobody twice.
- A canceled drive gives its guide back the very turn that it used.
- Joining the line, or coming back to it, never gives a guide a turn in a round that has gone by, and never costs them one in a round that hasn't, unless the line is empty. That's counted among everyone who is in the line just before, and rounds don't always go by in order.
- No turn is gained or lost without cause. One is lost only to a drive, to a round that's on record as missed, or on being put back on the line. One comes back only when its drive ends, or a missed round is returned.

### Missing a round
So that turns can't be saved up, each time that a drive is given out, whether entered or handed on, a guide misses that drive's round if all of these are then true:
1. The round has *gone by*: more than half of the guides who are there on the drive's day have used their turn in it, missed it or joined without one. It doesn't matter which drive tipped it over.
2. The guide is in the line, and away on the drive's day.
3. The guide was away for more than half of the round's drives, this one included. That counts each drive once if it's on a day when they're away, or passed them over for being away. Exactly half isn't enough. Drives that were canceled or handed on don't count.
4. The guide hasn't used their turn in that round, and still holds one from an earlier round.

- A guide who is away keeps their place, and misses a round exactly when that rule says so. Nobody misses one at any other moment, such as when days away are recorded or someone leaves.
- A drive that passed a guide over for being away always counts as one that they were away for, even if they take its day back.
- A drive that's taken by name doesn't pass them over for that, so it stops counting once they take its day back.
- No guide misses a round while they're off the line, or while they're there for at least half of its drives, counted that way.

### Drives
- No guide has two drives at the same time, even if two clerks book at once.
- No guide is given a drive in a language that they don't speak, on a day when they're away, or after they've left the line.
- A drive is saved with just the day, shift, language and guide asked for that its clerk last chose, or not at all. If it isn't saved, they're told, and the form keeps what they entered.
- No drive is entered for a day that has passed.
- A drive is never erased or rewritten. It can only be marked as gone out, have that mark removed, or be canceled or handed on, once. The register says who took each step, and when.
- No drive is ever both marked as gone out and canceled or handed on, even if two clerks act at once.
- No drive is marked before its day, and marks change no turn.

### Pay
- A fee is whole rupees from 1 to 10,000, and is in force from its day until the next fee starts. That day has to be after the last closed month.
- A marked drive earns its guide the fee in force on the drive's day, in that day's month. No other drive earns anything.
- The *language allowance* is one amount, in whole rupees from 0 to 10,000, and is ₹0 until it's set. A change applies at once to every month that isn't closed, even to drives that are already marked. A closed month keeps the allowance that it was closed with, which is ₹0 if it was closed before there was one.
- No arrears of allowance are paid for a closed month.
- A marked drive that has a fee earns the allowance on top, once, if it was entered as needing English, French, German, Italian, Japanese, Mandarin, Russian or Spanish. No other drive earns it, whatever its guide speaks.
- The allowance never changes who gets a drive, or anyone's turn.
- A drive *needs attention* if it's for today or earlier and is neither marked nor ended, or if it's marked and has no fee. It counts as ₹0 meanwhile, with no allowance.
- Drives from before there were marks are marked or canceled like any other.
- A month is closed only after it ends, and only when no drive in it or before it needs attention. Months close in order, from that of the earliest drive, and never reopen.
- A closed month's figures never change.
- If a mark is removed in a closed month, the earliest open month takes back what was paid, with any allowance, as a correction, unless the drive is marked again. That happens only once, and a guide's total may be negative.
- Over all sheets, each guide's totals add up to exactly the fees and allowances of their drives that are now marked.

## Other rules
- Days and months are India's, whatever the clock of the phone or the server says. Both of today's shifts can be booked until midnight, so that a clerk can catch up after a power cut.
- Changing the day keeps the new drive's shift, language, guide asked for and visitors, even on the way through a half-typed day or one that can't be booked. The form is hidden on a day that has passed.
- While Day is blank, half typed or impossible, no day is chosen, and a drive is refused with "Choose a day first."
- The new drive's form, Day and its arrows follow the chosen day at once, even with no connection. The drives below, and the date in the heading, change once the server has answered.
- The message that confirms a drive, whether it's entered or handed on, names its guide, visitors, day and shift.
- A clerk may cancel a drive until its day's midnight, unless it's marked. No message suggests canceling or handing on one that is.
- Marking a drive again changes nothing, and its history keeps the first mark.
- A shift's button marks only the unmarked drives that were shown when it was pressed. It skips any that have ended or been marked since, and says how many it marked.
- Setting a fee from the same day again replaces it. A fee can't be removed.
- A month's sheet has a row for each guide with a marked drive or a correction, in number order, even if they've left the line. It shows their names as they are now, and its heading has the month.
- The allowance is part of a row's earnings. The list of drives behind the row says how much of each drive's pay, or of each correction, is allowance, unless that's ₹0.
- If another officer changes the allowance while its form is open, saving is stopped, and the form asks which amount to keep.
- The earliest drive is the one with the earliest day, even if it was canceled. Months before it are never closed, and have nothing to pay.
- If the server's clock is set back, a drive can be entered in a closed month. It can be canceled but not marked, since that would change the closed sheet.
- If a month's figures change while an officer is looking at them, closing is refused once, so that they see what they're closing.
- The screens are in English.
- A turn is used when its drive is entered, and not when it leaves the gate. So drives can be entered only 30 days ahead.
- There's no limit to how often one guide can be asked for by name.
- A guide gets a missed turn back if cancellations mean that its round has no drives left, or hasn't gone by. That's counted on the day of the drive that made them miss it, and without those who missed it on that day, even if they've since taken the day back. A turn that comes back counts as unused at once, so one cancellation can return several. Handing a drive on returns none, since the drive still happens. Nor does taking back days away, or a later drive in that round on a day when they're there.
- A new guide gets the next number. A guide who is put back gains no turn, so any that they took early stay used. A turn that either goes without on joining doesn't come to them later, even if its round's drives are canceled.
- If the line is empty, a guide who joins or is put back starts after every turn that has been used, so taking everyone off and putting them back forgets the turns that were taken early.
- An officer can give a guide a sign-in by the address of any existing account that isn't another guide's. No mail is sent, and the officer is told that it's tied. It keeps its name, role and password, and stays disabled if it was.
- An open invitation isn't an account in use. A clerk or an officer who gives its address to a guide sends it again, in the guide's name. If it's disabled, only an officer can give it, and it's only tied.
- No two guides have the same name, ignoring case, spaces and invisible characters.
- If a guide is passed over for several reasons, the first of these is saved: someone else was asked for, they're away, they have a drive, they handed one on, they lack the language.
- The line says why a guide is keeping a place only while that drive's day is at most 14 days past. A drive that was taken by name, has ended, or used a turn ahead of their present place isn't given as the reason for being passed over. Nor is one after which the guide was given a drive, for as long as that stands, however old it is.
- A turn counts as taken early until the line reaches it, unless its guide was first in line. The line has reached the first guide who isn't keeping a place and is no further back than the latest round that has gone by. So a turn can count as early though it only went past a guide who couldn't take the drive.
- If the guide who was asked for can't take the drive, or nobody can, it's refused with the reason, and nothing is saved.
- If another clerk books first, a drive goes to whoever is next by then, and its clerk is told who that is.
- When a guide can't come, the clerk hands the drive on to the next guide who can. The first guide keeps the turn, but gets no other drive in that shift.
- A guide can't be marked away on a day when they have a drive, or taken off the line while they have one today or later. That drive has to be handed on or canceled first, or if it's marked, its day has to pass.
- Days away can be recorded from today until a year ahead, and taken back until they've passed. The guide can then be given drives on them. Recording a day again replaces its reason, unless the new one is blank.
- Dropping a language doesn't change the drives that a guide already has.
