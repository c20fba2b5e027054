# Reviews

## 9 January 2027, at f903610

I found two bugs, both in choosing a day over a bad connection. I found no wrong sum of pay, no double booking and no lost data. The cases below start as src/gate.tests does, on 1 March with Asha, Bhola, Champa and Dinesh, unless they say otherwise.

### Bugs

1. **A drive is saved for the day that the clerk has just left.**
   - *Input:* A clerk has Drives open when the connection drops. They choose 20 March under Day, type "Mehta", and press Enter drive. The connection comes back. In a scene, that's `set_network(:offline)`, those three steps, and `set_network(:ok)`. In Chromium, replies that take 3 s do it too.
   - *Right answer:* The drive is for 20 March, or isn't entered. That's the day that they chose, and otherwise the visitors have no guide on it.
   - *What it did:* It saved the drive for 1 March, and used Asha's turn. The screen then showed 20 March with "No drives have been entered". In Chromium, "Asha, No. 1, takes …" was shown on the new day's screen, and names no day. The only warning is that the old day is still on the screen at the press, under a thin progress bar.
2. **A date that's typed under Day can lose its year (minor).**
   - *Input:* In Chromium on 9 January 2027, with replies that take 400 ms, type 12 20 2026 under Day, at four keys a second.
   - *Right answer:* The drives of 20 December 2026, as it shows with no delay.
   - *What it did:* It showed those of 20 December 2027, headed "Mon 20 Dec" with no year. The box read 0026 until it was left.

### For the owner to decide

Each of these follows NOTES.md, or isn't ruled out by it, but could hurt someone. I saw each happen.

1. **Should replacing a sign-in end an invitation that's still open?** A clerk mistypes Asha's address, and uses "Replace the sign-in" to put it right. The stranger's link still works. They join as a member called "Asha", and can read every drive, pay sheet and day away, though no reasons. It has to be withdrawn under People, and nothing says so.
2. **Should a clerk be able to enable an account that an officer disabled?** A clerk let that stranger back in. Clerks can also invite members who aren't guides. NOTES.md lists neither among their rights.
3. **Should these ways of saving up turns stay open?** Each ran for 15 days, with one drive a day.
   - Asha records no days away, and has each drive handed on. She then gets six drives in a row.
   - The drives need Hindi, and she drops it from her languages and later adds it again. She gets six in a row, and needed no clerk.
   - She's away, the drives are by name, and she takes back each day once its drive is entered. She misses no round, where she'd otherwise miss four.
4. **Should one day off cost a round to a guide who's there for most of it?** Bhola, Champa and Dinesh each take a drive by name. All but Bhola record 20 March as away, and a drive is entered for that day. Asha misses round 2 at once, as that's its only drive so far, though she's there for the other two. Champa and Dinesh lose nothing for the same day off.
5. **Should a missed turn come back if a drive is handed on and then canceled?** Asha is away from 2 to 10 March. Four drives are entered for the 2nd to the 5th, and an English one for the 6th goes to Champa, so Asha misses round 2. Canceling it returns her turn. Handing it on to Bhola, in round 3, and then canceling that doesn't. NOTES.md's reason, that "the drive still happens", is untrue here.
6. **Should an officer be able to pay for a past drive that was canceled by mistake, or never entered?** A canceled drive can't be marked, and none can be entered for a past day. So its guide can't be paid through the register.
7. **Should a clerk be able to change who is shown as entering a drive?** Ravi is a clerk whose account is tied to a guide. He enters a drive, and is later made a member. Another clerk renames that guide "Range Officer", and the drive is then shown as entered by Range Officer.
8. **Should an officer be able to remove a fee?** If ₹600 is set from 10 March by mistake, ₹700 from 1 March holds only until the 9th. Every later correction has to be made for both days.
9. **Is one allowance for all open months enough?** Raising it from ₹150 to ₹200 on 1 April raised March's 30 English drives too, from ₹22,500 to ₹24,000. Once March was closed, no change reached it, which is NOTES.md's open question.

Smaller things:
- A year's leave, from 1 March 2027 to 1 March 2028, is shown as "Mon 1 Mar to Wed 1 Mar".
- NOTES.md says that a clerk can give a guide the address of an open invitation. If that invitation is for a clerk, they're refused, which seems right.
- A name of 99 letters with no space pushes Total and Signature off the printed sheet. Long names with spaces print well.

### What I tried

- **The built server:** a visitor and a guide making the staff's calls; invitations, ties and disabling across ranks; odd names and reasons; dates in years 0 and 9999; 60 bookings at once by two of the staff; killing it while eight callers booked, which lost none of the 592 drives that it had confirmed; and a second ADMIN_EMAIL.
- **Size:** 300 guides, 50 of them away for a year, and 12,271 drives. The slowest call that I timed was the line, at 88 ms.
- **Old data:** a month that was closed, and then corrected, by the release before the allowance, built with its date shifted. It kept its figures after the upgrade, a new allowance and a restart.
- **Chromium:** slow and dropped connections, reloading a half-filled form, quick changes of language, odd amounts and addresses, a phone's width, and the sheet printed to A4 with two sizes of margin.
- **Scenes:** midnight with a form and a question open, a list that needs attention shrinking under its second page, closing with a lost reply, and a correction after a restart.

I didn't try a real mail relay, backups, a clock that's set back, or any other browser.

## 9 January 2027, second review, at e25a7a0

I looked where the review above didn't, and found two more bugs. Its own two are still there, since no code has changed. I found no wrong sum of pay, no double booking and no lost record. The cases start as its do.

### Bugs

1. **Typing a day under Day silently clears the new drive's shift, language and guide.** This needs no bad connection.
   - *Input:* In Chromium on 9 January, a clerk opens Drives and chooses Afternoon and French. They type 20 in the day's part of Day, type "Dupont" under Visitors, and press Enter. Typing 10 or 25 does it too. In a scene on 9 March, type 2027-03-02 and then 2027-03-20 under Day.
   - *Right answer:* An afternoon drive in French on the 20th, for Champa. The choices are kept if the clerk changes the day with the "The next day" button.
   - *What it did:* It saved a morning drive with no language, and used the turn of a guide who has no French. Such a drive earns no allowance either. The form had gone back to Morning, Any language and Whoever is next, with no notice, so the clerk has to spot that. If the visitors were typed first, they're cleared too, and a notice quotes only them.
2. **The line says that a guide is keeping a place that they've since used (minor).**
   - *Input:* On 1 March, enter French drives for the morning and the afternoon of 30 March, which both go to Champa. Then enter three drives for the morning of 1 March, which go to Asha, Bhola and Dinesh. Open the line on 15 March, and again on the 16th.
   - *Right answer:* The same on both days. Nobody is keeping a place, since those who were passed over have all had that turn, and Champa "Took 1 turn early".
   - *What it did:* It was right on the 15th. On the 16th, with nothing entered, Asha and Bhola had "Place kept: language", and Champa's early turn was no longer shown. The order of the line was right.

### For the owner to decide

These follow NOTES.md, or aren't ruled out by it. I saw each happen. They're numbered after the nine above.

10. **Should turns be saved up when a few guides take most of the drives?** A round goes by only once most of the whole line has used it. So where few speak a language that's in demand, they run far ahead of that, and anyone who joins them gets all of its drives until they've caught up. This takes no cheating.
    - Each day has two English drives and one with no language. Bhola is away from 2 to 11 March. He then gets 17 English drives in a row, and Champa has no drive for eight days. By the 23rd he has had 20 drives, against 22 if he'd never been away.
    - Bhola and Champa share 20 English drives. Esha, who speaks English, then joins, and gets the next 10. If English is added to Asha's languages instead, she gets the next 11.
11. **Should disabling an officer end the invitations that they sent?** Ann invites a second address of her own as an officer, and is then disabled. Her link still works. She's an officer again, and disables the one who removed her.
12. **Should the staff be told when an invitation can't be delivered?** The relay refused a guide's address for good. The call succeeded, and People lists them as invited like anyone else. Only the server's log says that it gave up.
13. **Should every printed page have the month?** A sheet of 130 guides is six A4 pages. Only the first, which has 20 guides, has the heading. The other signed pages have no month or page number, unless the browser adds its own header.
14. **Should there be a way back from a wrong clock?**
    - With the server's clock 400 days ahead on 1 March, an officer closes March. Once the clock is put right, March's new drives are still entered and use turns, but can never be marked or paid.
    - Before any month is closed, one drive is entered with the clock 400 days behind, and later canceled. March 2027 then can't be closed until January 2026, and each month after it, has been.

Smaller things:
- On a guide's page, one Backspace too many in the languages box removes their last language, and saves that at once. Champa lost French by typing "Ger" and pressing it four times.
- In New guide, a language that's typed in full but not picked from the list is dropped, and the guide is added without it.
- Month, on the Pay screen, loses a typed year on a slow connection, as Day does in the first review's bug 2.
- A guide who is away today is still told "You're next", while the day's drives go past them.

### What I tried

- **Mail,** through a small relay on this machine: invitations from start to finish, odd addresses, and a relay that refuses, defers, or is down for a while.
- **The data folder:** a journal that's cut short, overwritten or missing, and DATA_THERE with an empty folder, each of which stopped the start with a clear message; a folder reached by a link; and a second server on it, which waited. In scenes, a full or failing disk while a shift was marked.
- **Hosting:** `stet release`, which passed, HOSTS, the setting for a proxy, and a call from another site.
- **Accounts:** two officers removing each other at once, 40 times, which always left one; a restart after the first officer was demoted, disabled or changed their password; Back after signing out; and a reason on an open screen as its reader loses the right to it.
- **Chromium:** half-typed and impossible dates, using a form before its script has come or while it's saving, leaving one and coming back, another locale and time zone, and printing from a phone's width and in dark mode.
- **Scenes:** closing a sheet of 130 guides, the clock set forward and back, and random steps on five screens.

I couldn't try backups or the Dockerfile, since `stet deploy` needs a tool that isn't on this machine, and verifying the release needs another. I didn't try a relay with TLS or a login, or any other browser.
