# Notes

## Open questions
There are none.

## Rules that always hold

### Who may see and do what
- A **visitor** who isn't signed in sees nothing. Nobody joins without an invitation.
- A **member** sees the line, the register, every drive, the fees, the language allowance, every month's pay sheet, and each guide's languages and days away.
- A **guide** is a member whose sign-in is tied to a number in the register. They also record their own languages and days away, and nobody else's.
- A **clerk** also enters drives, cancels them or hands them on until their day is over, and marks them as gone out on that day. They add guides, give them sign-ins, and record languages and days away for any guide. They invite, disable and enable members.
- An **officer** also gives out roles, takes a guide off the line or puts them back, cancels or marks a drive whose day has passed, removes marks, sets fees and the language allowance, and closes months. Any officer may demote or disable another.
- Only an officer ties an account that's in use to a guide, and no account is ever tied to two guides.
- The name on an account, which is what its drives show, is changed only by someone of a higher rank. So correcting a guide's name leaves their account's alone unless the caller outranks it.
- Why a guide is away is seen only by that guide, the clerks and the officers.

### Invitations
- An invitation is *open* until it's accepted or ended, even if it has expired or been disabled. It belongs to whoever last sent it or set its role. One that has ended can never be accepted.
- Disabling someone, or lowering their role, ends all their open invitations, as withdrawing does, and says how many ended.
- Replacing a guide's sign-in with another address ends the old one if it's an open invitation for a member. Any other is only untied.

### Turns
- Every guide has one turn in each round. The line is in the order of each guide's next turn: by round, and then by number.
- A drive goes to the first guide in the line who can take it, unless the visitors asked for someone by name. Either way it uses up that guide's next turn as it's entered, and no turn is used twice.
- A guide who is passed over keeps their place, whatever the reason. The drive lists each of them once, with the reason, and nobody else.
- A drive that's canceled or handed on gives its guide back the very turn that it used.
- No turn is lost or gained but by those rules, by missing a round, or by joining the line.
- A round has *gone by* among some guides if more than half of them have used their turn in it, missed it or joined without one. Rounds don't always go by in order.

### Missing a round
So that turns can't be saved up, a guide misses a round exactly when one of its drives is entered or handed on, and all of these are then true:
1. The round has gone by among the guides in the line who are there on the drive's day.
2. The guide is in the line, and away on that day.
3. The guide was away for more than half of the round's drives that stand, this one included. A drive counts if it's on a day when they're away, or if it passed them over for being away, even if they've taken its day back. One that's taken by name passes nobody over for that.
4. The guide hasn't used their turn in that round, and still holds one from an earlier round, so they keep their place.

They get the turn back exactly when one of the round's drives is canceled, not handed on, and the round then has no drives left or hasn't gone by. That's counted among those who are there on the day of the drive that made them miss it, without anyone who missed it on that day. A turn that comes back counts as unused at once, so one cancellation can return several.

### Joining the line
A new guide gets the next number, and a turn in just the rounds that haven't gone by among everyone in the line. A guide who is put back keeps just their turns in those rounds, and gains none, so any that they took early stay used. If the line is empty, either starts after every turn that has been used. A turn that they go without never comes to them later.

### Drives
- No guide has two drives at the same time, even if two clerks book at once.
- No guide is given a drive in a language that they don't speak, on a day when they're away, in a shift in which they've handed one on, or while they're off the line.
- No drive is entered for a day that has passed.
- A drive is saved with just the day, shift, language and guide asked for that its clerk last chose, even with no connection, or not at all. If it isn't saved, they're told, and the form keeps what they entered.
- A drive is never erased or rewritten. It can only be marked as gone out, have that mark removed, or be canceled or handed on, once. The register says who took each step, and when.
- No drive is marked before its day, or is ever both marked and canceled or handed on, even if two clerks act at once.

### Pay
- A fee is whole rupees from 1 to 10,000, and is in force from its day until the next fee starts. That day has to be after the last closed month.
- The *language allowance* is one amount, in whole rupees from 0 to 10,000, and is ₹0 until it's set. A change applies at once to every open month, even to drives that are already marked. A closed month keeps the one that it was closed with, or ₹0 if there was none yet, and no arrears are paid.
- A marked drive earns its guide the fee in force on its day, in that day's month. If it has a fee, and was entered as needing English, French, German, Italian, Japanese, Mandarin, Russian or Spanish, it earns the allowance on top, once. No other drive earns either.
- Marks and pay never change who gets a drive, or anyone's turn.
- A drive *needs attention* if it's for today or earlier and is neither marked nor ended, or if it's marked and has no fee. It counts as ₹0 meanwhile.
- A month is closed only after it ends, and only when no drive in it or before it needs attention. Months close in order, from that of the drive with the earliest day, even a canceled one. Months before that have nothing to pay.
- A closed month never reopens, and its figures never change. So a drive that a wrong clock lets into one can be canceled, but not marked.
- If a mark is removed in a closed month, the earliest open month takes back what was paid, with any allowance, as a correction, unless the drive is marked again. That happens only once, and a guide's total may be negative.
- Over all sheets, each guide's totals add up to exactly the fees and allowances of their drives that are now marked.

## Other rules
- Days and months are India's, whatever the clock of the phone or the server says. The screens are in English.
- A drive's visitors take up to 80 characters, a name 100, and the reason for a day away 200, in any script.

### Entering drives
- Drives can be entered up to 30 days ahead, and both of today's shifts until midnight, so that a clerk can catch up after a power cut.
- The new drive's form, Day and its arrows follow the chosen day at once, while the drives below and the heading's date wait for the server. The form keeps its choices through any change of day, and is hidden on one that has passed. While Day is blank, half typed or impossible, a drive is refused with "Choose a day first."
- A guide can be asked for by name any number of times. If they can't take the drive, or nobody can, it's refused with the reason.
- If another clerk books first, a drive goes to whoever is next by then. The message that confirms a drive, whether it's entered or handed on, names its guide, visitors, day and shift.
- When a guide can't come, the clerk hands the drive on to the next guide who can.
- If a guide is passed over for several reasons, the first of these is saved: someone else was asked for, they're away, they have a drive, they handed one on, they lack the language.

### What the line shows
- The line says why a guide is keeping a place only while that drive's day is at most 14 days past. A drive that was taken by name, has ended, or used a turn ahead of their present place isn't given as the reason for being passed over. Nor is one after which the guide was given a drive that still stands, however old that is.
- A turn counts as taken early until the line reaches it, unless its guide was first in line. The line has reached the first guide who isn't keeping a place and is no further back than the latest round that has gone by. So a turn can count as early though it only went past a guide who couldn't take the drive.

### Guides
- No two guides have the same name, ignoring case, spaces and invisible characters.
- An officer can give a guide a sign-in by the address of any existing account that isn't another guide's. No mail is sent, and the officer is told that it's tied. It keeps its name, role and password, and stays disabled if it was.
- Giving a guide the address of an open invitation sends it again, in the guide's name. If it's disabled, only an officer can give it, and it's only tied.
- Days away can be recorded from today until 366 days ahead, and taken back until they've passed. Recording a day again replaces its reason, unless the new one is blank.
- A guide can't be marked away on a day when they have a drive, or taken off the line while they have one today or later. That drive has to be handed on or canceled first. If it's marked, its day has to pass, and no message suggests otherwise.
- A guide can drop a language even if they have a drive in it, and keeps that drive.

### Marks and sheets
- A drive that's marked again keeps its first mark. A shift's button marks only the unmarked drives that were shown when it was pressed, skips any that have ended or been marked since, and says how many it marked.
- Setting a fee from the same day again replaces it. A fee can't be removed.
- Pay opens at the present month. A sheet has a row for each guide with a marked drive or a correction, in number order, even if they've left the line. It shows their names as they are now, and its heading has the month.
- The allowance is part of a row's earnings. The list of drives behind the row says how much of each drive's pay, or of each correction, is allowance, unless that's ₹0.
- If another officer changes the allowance while its form is open, saving is stopped, and the form asks which amount to keep.
- If a month's figures change while an officer is looking at them, closing is refused once, so that they see what they're closing.
