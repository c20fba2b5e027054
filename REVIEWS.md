# Reviews

## 9 January 2027, at f903610

I found two bugs, both in choosing a day over a bad connection. I found no wrong sum of pay, no double booking and no lost data. The cases below start as src/gate.tests does, on 1 March with Asha, Bhola, Champa and Dinesh, unless they say otherwise.

### Bugs

1. **A drive is saved for the day that the clerk has just left.**
   - *Input:* A clerk has Drives open when the connection drops. They choose 20 March under Day, type "Mehta", and press Enter drive. The connection comes back. In a scene, that's `set_network(:offline)`, those three steps, and `set_network(:ok)`. In Chromium, replies that take 3 s do it too.
   - *Right answer:* The drive is for 20 March, or isn't entered. That's the day that they chose, and otherwise the visitors have no guide on it.
   - *What it did:* It saved the drive for 1 March, and used Asha's turn. The screen then showed 20 March with "No drives have been entered". In Chromium, "Asha, No. 1, takes …" was shown on the new day's screen, and names no day. The only warning is that the old day is still on the screen at the press, under a thin progress bar.
2. **A date that's typed under Day can lose its year (minor).**
   - *Input:* In Chromium on 9 January 2027, with replies that take 400 ms, type 12 20 2026 under Day, at four keys a second.
   - *Right answer:* The drives of 20 December 2026, as it shows with no delay.
   - *What it did:* It showed those of 20 December 2027, headed "Mon 20 Dec" with no year. The box read 0026 until it was left.

### For the owner to decide

Each of these follows NOTES.md, or isn't ruled out by it, but could hurt someone. I saw each happen.

1. **Should replacing a sign-in end an invitation that's still open?** A clerk mistypes Asha's address, and uses "Replace the sign-in" to put it right. The stranger's link still works. They join as a member called "Asha", and can read every drive, pay sheet and day away, though no reasons. It has to be withdrawn under People, and nothing says so.
2. **Should a clerk be able to enable an account that an officer disabled?** A clerk let that stranger back in. Clerks can also invite members who aren't guides. NOTES.md lists neither among their rights.
3. **Should these ways of saving up turns stay open?** Each ran for 15 days, with one drive a day.
   - Asha records no days away, and has each drive handed on. She then gets six drives in a row.
   - The drives need Hindi, and she drops it from her languages and later adds it again. She gets six in a row, and needed no clerk.
   - She's away, the drives are by name, and she takes back each day once its drive is entered. She misses no round, where she'd otherwise miss four.
4. **Should one day off cost a round to a guide who's there for most of it?** Bhola, Champa and Dinesh each take a drive by name. All but Bhola record 20 March as away, and a drive is entered for that day. Asha misses round 2 at once, as that's its only drive so far, though she's there for the other two. Champa and Dinesh lose nothing for the same day off.
5. **Should a missed turn come back if a drive is handed on and then canceled?** Asha is away from 2 to 10 March. Four drives are entered for the 2nd to the 5th, and an English one for the 6th goes to Champa, so Asha misses round 2. Canceling it returns her turn. Handing it on to Bhola, in round 3, and then canceling that doesn't. NOTES.md's reason, that "the drive still happens", is untrue here.
6. **Should an officer be able to pay for a past drive that was canceled by mistake, or never entered?** A canceled drive can't be marked, and none can be entered for a past day. So its guide can't be paid through the register.
7. **Should a clerk be able to change who is shown as entering a drive?** Ravi is a clerk whose account is tied to a guide. He enters a drive, and is later made a member. Another clerk renames that guide "Range Officer", and the drive is then shown as entered by Range Officer.
8. **Should an officer be able to remove a fee?** If ₹600 is set from 10 March by mistake, ₹700 from 1 March holds only until the 9th. Every later correction has to be made for both days.
9. **Is one allowance for all open months enough?** Raising it from ₹150 to ₹200 on 1 April raised March's 30 English drives too, from ₹22,500 to ₹24,000. Once March was closed, no change reached it, which is NOTES.md's open question.

Smaller things:
- A year's leave, from 1 March 2027 to 1 March 2028, is shown as "Mon 1 Mar to Wed 1 Mar".
- NOTES.md says that a clerk can give a guide the address of an open invitation. If that invitation is for a clerk, they're refused, which seems right.
- A name of 99 letters with no space pushes Total and Signature off the printed sheet. Long names with spaces print well.

### What I tried

- **The built server:** a visitor and a guide making the staff's calls; invitations, ties and disabling across ranks; odd names and reasons; dates in years 0 and 9999; 60 bookings at once by two of the staff; killing it while eight callers booked, which lost none of the 592 drives that it had confirmed; and a second ADMIN_EMAIL.
- **Size:** 300 guides, 50 of them away for a year, and 12,271 drives. The slowest call that I timed was the line, at 88 ms.
- **Old data:** a month that was closed, and then corrected, by the release before the allowance, built with its date shifted. It kept its figures after the upgrade, a new allowance and a restart.
- **Chromium:** slow and dropped connections, reloading a half-filled form, quick changes of language, odd amounts and addresses, a phone's width, and the sheet printed to A4 with two sizes of margin.
- **Scenes:** midnight with a form and a question open, a list that needs attention shrinking under its second page, closing with a lost reply, and a correction after a restart.

I didn't try a real mail relay, backups, a clock that's set back, or any other browser.
