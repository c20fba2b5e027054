# Notes

## Open questions
The brief is silent on these, so each says what the register does today.

- **Can a guide save up turns while they're away?** No. They keep their place, but miss the further rounds that go by without them. Otherwise someone who is back from a month of other work would take the first drive of every shift for weeks.
- **When is a turn used?** When the drive is entered, and not when it leaves the gate. So drives can be entered only 30 days ahead.
- **How often can one guide be asked for by name?** There's no limit. Each such drive uses one more of their turns.
- **Does a guide who can't come for a drive lose that turn?** No. It's treated as a canceled drive, and everyone can see that it happened.
- **Which language should the screens be in?** They're in plain English, since the brief doesn't say which reserve this is.

## Rules that always hold

### Who may see and do what
- A **visitor** who isn't signed in sees nothing. Nobody joins without an invitation.
- A **member** sees the line, the register, every drive, and each guide's languages and days away.
- A **guide** is a member whose sign-in is tied to a number in the register. They also record their own languages and days away, and nobody else's.
- A **clerk** also enters, cancels and hands on drives, adds guides, gives them sign-ins, and records languages and days away for any guide, since some have no phone.
- An **officer** also gives out roles, takes a guide off the line or puts them back, and corrects a drive whose day has passed.
- Why a guide is away is seen only by that guide, the clerks and the officers.

### Turns
- Every guide has one turn in each round. The line is in the order of each guide's next turn: by round, and then by number.
- A drive goes to the first guide in the line who can take it, unless the visitors asked for someone by name.
- Every drive uses up its guide's next turn, including one that's taken by name. No turn is used twice.
- A guide who is passed over keeps their place, whatever the reason.
- Whenever someone goes ahead of a guide, the reason is saved with the drive.
- A canceled drive gives its guide back the very turn that it used.
- A guide who is away keeps their place, but can't save up turns.
- No guide is made to miss a round while they're there for at least half of its drives.

### Drives
- No guide has two drives at the same time, even if two clerks book at once.
- No guide is given a drive in a language that they don't speak, on a day when they're away, or after they've left the line.
- No drive is entered for a day that has passed.
- A drive is never erased or rewritten. It can only be canceled or handed on, once, and the register says who did that.

## Other rules
- Days are India's, whatever the clock of the phone or the server says. Both of today's shifts can be booked until midnight, so that a clerk can catch up after a power cut.
- A round has *gone by* once more than half of the guides who are there that day have used their turn in it. A guide misses that round if they're away on the day of the drive that tips it over, and for more than half of its drives, and are still holding a turn from an earlier round. If cancellations tip it back, they get that turn again.
- A new guide gets the next number. They, and a guide who is put back on the line, start in the first round that hasn't gone by.
- If the guide who was asked for can't take the drive, or nobody can, it's refused with the reason, and nothing is saved.
- If another clerk books first, a drive goes to whoever is next by then, and its clerk is told who that is.
- When a guide can't come, the clerk hands the drive on to the next guide who can. The first guide gets no other drive in that shift.
- A guide can't be marked away on a day when they have a drive, or taken off the line while they have one today or later. That drive has to be handed on or canceled first.
- Days away can be recorded from today until a year ahead, and taken back until they've passed.
- Dropping a language doesn't change the drives that a guide already has.
