# Reviews
The four bugs below have since been fixed. So have two of the things for the owner to decide: the role that a second invitation reset, and donors with one name. The owner has left the rest as they are.

## 2027-01-08, of commit 5a20bf5
One bug was found, in invitations. None was found in the days, the runs or the promised figures.

### Bug: inviting a second person at a waiting address gives them the first one's appeal and pay
**Input.** Olga is an officer.
1. She invites Sam Smith as sam@example.com, which is really Sam Jones's address. Nobody accepts.
2. She opens an appeal for Smith. Ann offers 5 days, and Olga enters 14 and 15 December.
3. Later, under People, she invites Sam Jones as sam@example.com.
4. She confirms a run to 31 December.

**The right answer.** Step 3 is refused, or Olga is told first that the address is Smith's, and the run pays Smith. NOTES.md says only that inviting an address again "sends a new link". README.md says that no appeal is "handed to someone else". Correcting an address to one that's taken is refused, and so is canceling Smith's invitation.

**What it did.** It said "Their invitation is on its way." Smith was gone from People, and Ann's card named Sam Jones. The run, which can't be undone, paid `Sam Jones, sam@example.com` for both of Smith's dates. Jones accepted, and was shown those dates and 3 days available. From then on an admin was refused correcting the address. When Smith was invited afresh, 14 December was covered again, by another donor.

### For the owner to decide
Each of these was seen, and may be as you want it.
- **Sending an invitation again resets the role.** An admin invited Pat as an officer, and then again with the form left on Employee. Pat became an employee, with no notice.
- **An absence that's removed after closing can't be put back in that appeal.** If the wrong date is removed, the next run takes that day's pay from the recipient. The dialog doesn't say that it's final.
- **An officer who gives can get a used day back.** Olga removed the absence that she had covered, withdrew her whole offer, and entered the date again. It fell to Ann.
- **An admin with an open appeal can demote everyone who could run it.** Rae made the other admin and an officer employees. She can't appoint others, so if nobody is left, it takes a restart with a new ADMIN_EMAIL.
- **An officer with an open appeal can undo the disabling of an invitee,** by canceling the invitation and inviting the address again. That makes a new account, so rule 10 isn't broken to the letter.
- **Two donors with one name look the same in an appeal.** Its Donors table has no address, so the wrong one's limit could be cut.
- **A corrected address splits a recipient in payroll's files.** One run paid 1 December to di@example.com, and the next took it back from dia@example.com. Nothing says that they're one person.
- **Already known:** a disabled donor's days are still drawn, and two accounts of one person can each cover the same date.

### What was tried
- **The built server:** visitors and employees on officers' calls, invitations sent again or canceled, odd names and addresses, repeated dates, the years 0 and 9999, and restarts with another ADMIN_EMAIL.
- **Eight callers at once,** who made about 3,000 random changes, with 284 runs, while the server was killed five times. After each restart the sheets added up to the absences, no date was paid twice, and each person's figures matched their cards.
- **Size:** 300 appeals with 1,000 colleagues asked in each, and 12,000 people, with the mail relay down. The slowest call that was timed, a run, took 0.9 s.
- **The page,** in scenes and in Chromium: changes while a dialog or a preview is open, lost replies, double clicks, outages, an ended session, reloads, history, "Choose all" with 1,001 people, a year of absences, UTC+14 and UTC-11, and a phone's width.

## 2027-01-08, second review, of commit 715ed7d
Three more bugs were found. The code hasn't changed since the review above, so its bug still stands.

### Bug 1: older data can stop every payroll run
**Input.** This needs data that was saved before commit b6664fd, when a recipient's invitation could still be canceled. Steps 1 and 2 were on a build of 689eba9.
1. Olga invites Di at a mistyped address, and opens an appeal for her. Ann offers 5 days, and Olga enters 1 December. Rae has an ordinary appeal too, with four absences in November and December.
2. Olga cancels Di's invitation.
3. Today's server is started on that data. Olga opens Deductions, where the cutoff is 31 December.

**The right answer.** A preview, or at least a refusal that names Di's appeal and says what to do. NOTES.md says "Data from before there were runs opens with nothing sent", and that a run covers every appeal.

**What it did.** The server started with no warning about the data. The preview panicked ("donors and recipients keep their accounts"), and the page said only "Something went wrong.", with no Confirm button. So no run can reach 1 December, for Rae or anyone else. Closing Di's appeal didn't help, nor did inviting her address again, and correcting it was refused. Removing her absence did, but then that appeal no longer pays her for it.

### Bug 2: "Your days" in the menu doesn't work, for anyone
**Input.** Sign in, go to any other screen, such as People or Your account, and click "Your days" in the top menu.

**The right answer.** The first screen opens. It's where a donor offers and withdraws days and a recipient sees their total, and it's the only item in an employee's menu.

**What it did.** The screen stayed as it was, and the page threw "this link has data that doesn't fit in its address, such as an empty part of its path". The link has no address on any screen. Clicking the app's name does work. This shows it in a scene:

    stet eval src/main.stet <<'END'
    tab = signed_in("admin").open_tab("/people"); tab.click("Your days")
    END

### Bug 3, a small one: searching People for "Personnel officer" finds nobody
**Input.** Under People, where Olga's row says "Personnel officer", search for those words.

**The right answer.** Her row, just as "Employee" finds the employees.

**What it did.** It showed no rows. "officer" alone finds her. "Active" finds nobody either, though every row said it.

### For the owner to decide
Each of these was seen, and may be as you want it.
- **An officer can run and pay their own appeal, with nobody else involved.** Olga invited a second address of hers as an employee called Olga, and opened an appeal for it. She saw that Ann gave, entered an absence, and confirmed the run that paid it. README.md says that two accounts count as two people, but not that one officer can set this up alone.
- **An officer who is a recipient can get their appeal's message.** Pat invited a second address as an employee. Once another officer asked that account to give, it was sent the message, which named a donor. "Choose all" would include such an account.
- **Any officer can take payroll away from an admin for good.** Olga opened an appeal for the only admin, and closed it at once. The admin was then refused payroll runs, and appointing an officer. Rule 9 allows for a mistake, but the dialog doesn't warn of one.
- **If a stranger accepts a mistyped invitation, the appeal stays theirs.** They were sent its dates and total, and an admin was refused correcting the address.
- **An officer isn't told when an invitation can't be sent.** Inviting succeeded for an address that the relay refused, and for a@-x.com, which the server itself won't mail. Both are listed under People like any other.
- **The calendar ignores clicks while an absence is being saved.** On a slow connection Olga entered 6 January, clicked 7 January and pressed Enter absence again. Only the 6th was entered, with no error, and the 7th wasn't left picked.

### What was tried
- **Upgrading** from a build of 689eba9, which worked apart from bug 1, and going back, which was refused.
- **The data folder:** in use by a second server, reached through a link, and with its log emptied, removed, changed by one bit or cut short. A log that's cut short loses its last changes, and the server's log says that it was cut. The other damage stopped it from starting.
- **Mail, through a real SMTP connection:** odd addresses and names, 60 refused or full mailboxes among 200 good ones, and a kill while sending. All 200 got their mail, and one got it twice. A link for an address that was corrected after 20 days still worked 6 days later.
- **The page in Chromium:** the links on each screen, 700 random steps, five other languages, changing the month while offline, typing and picked days across reloads and appeals, a removal while the list shifts, printing, downloads with odd names, and Back after signing out. The random steps were on a copy with bug 2's link pointed elsewhere.
