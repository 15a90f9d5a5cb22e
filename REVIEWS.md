# Reviews

## 2027-01-08, of commit 5a20bf5
One bug was found, in invitations. None was found in the days, the runs or the promised figures.

### Bug: inviting a second person at a waiting address gives them the first one's appeal and pay
**Input.** Olga is an officer.
1. She invites Sam Smith as sam@example.com, which is really Sam Jones's address. Nobody accepts.
2. She opens an appeal for Smith. Ann offers 5 days, and Olga enters 14 and 15 December.
3. Later, under People, she invites Sam Jones as sam@example.com.
4. She confirms a run to 31 December.

**The right answer.** Step 3 is refused, or Olga is told first that the address is Smith's, and the run pays Smith. NOTES.md says only that inviting an address again "sends a new link". README.md says that no appeal is "handed to someone else". Correcting an address to one that's taken is refused, and so is canceling Smith's invitation.

**What it did.** It said "Their invitation is on its way." Smith was gone from People, and Ann's card named Sam Jones. The run, which can't be undone, paid `Sam Jones, sam@example.com` for both of Smith's dates. Jones accepted, and was shown those dates and 3 days available. From then on an admin was refused correcting the address. When Smith was invited afresh, 14 December was covered again, by another donor.

### For the owner to decide
Each of these was seen, and may be as you want it.
- **Sending an invitation again resets the role.** An admin invited Pat as an officer, and then again with the form left on Employee. Pat became an employee, with no notice.
- **An absence that's removed after closing can't be put back in that appeal.** If the wrong date is removed, the next run takes that day's pay from the recipient. The dialog doesn't say that it's final.
- **An officer who gives can get a used day back.** Olga removed the absence that she had covered, withdrew her whole offer, and entered the date again. It fell to Ann.
- **An admin with an open appeal can demote everyone who could run it.** Rae made the other admin and an officer employees. She can't appoint others, so if nobody is left, it takes a restart with a new ADMIN_EMAIL.
- **An officer with an open appeal can undo the disabling of an invitee,** by canceling the invitation and inviting the address again. That makes a new account, so rule 10 isn't broken to the letter.
- **Two donors with one name look the same in an appeal.** Its Donors table has no address, so the wrong one's limit could be cut.
- **A corrected address splits a recipient in payroll's files.** One run paid 1 December to di@example.com, and the next took it back from dia@example.com. Nothing says that they're one person.
- **Already known:** a disabled donor's days are still drawn, and two accounts of one person can each cover the same date.

### What was tried
- **The built server:** visitors and employees on officers' calls, invitations sent again or canceled, odd names and addresses, repeated dates, the years 0 and 9999, and restarts with another ADMIN_EMAIL.
- **Eight callers at once,** who made about 3,000 random changes, with 284 runs, while the server was killed five times. After each restart the sheets added up to the absences, no date was paid twice, and each person's figures matched their cards.
- **Size:** 300 appeals with 1,000 colleagues asked in each, and 12,000 people, with the mail relay down. The slowest call that was timed, a run, took 0.9 s.
- **The page,** in scenes and in Chromium: changes while a dialog or a preview is open, lost replies, double clicks, outages, an ended session, reloads, history, "Choose all" with 1,001 people, a year of absences, UTC+14 and UTC-11, and a phone's width.
