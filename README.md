# Donated Days Off

Coworkers offer vacation days to a colleague in need. Only the days that are used are taken, evenly across the donors, and the recipient is never shown who gave.

A personnel officer opens an appeal, records how many days each colleague may give, and enters absences on a calendar. Colleagues offer days, watch them being used, and withdraw any that haven't been. Under Deductions, the officer makes payroll runs. Each has two spreadsheets, which say what to deduct, refund and pay since the run before. Under People, and when changing a limit, they see the days that each colleague has on offer, and those not yet sent to payroll. NOTES.md has the rules, and who may see what.

## Starting it
It's written in Stet. `stet run --watch` and the tests need Node 22.15 or later, and some of the tests need Chromium.

    ADMIN_EMAIL=you@example.com ADMIN_PASSWORD=a-long-password stet run --watch

Open http://127.0.0.1:8081 and sign in. Invite a few people under People, and then open an appeal under Appeals. With no mail settings, `stet run` prints each invitation's link.

If payroll was sent monthly files before there were runs, make the first run to the end of the last month that it was sent, and tick "Payroll already has these".

    stet prove --thorough             # proves the claims
    stet test --thorough --scripts    # runs the tests, and the built server
    stet accept                       # records the saved types, after they change

## What's proved
The proofs are about the server, and take Stet's store and sign-in on trust. Unless a line says so, they say nothing of a call that panics, or of how long one takes. Two more limits apply throughout:
- They know a person only by their account. That a sheet has the right name and address for each account is only tested, and nothing shows that an account belongs to the person who was meant.
- They stop at what the server is sent and what it answers. It's only tested that the page shows those answers, and tells the server truly what it showed.

**Of every change to the data,** including any kind that's added later:
- A donor's days used equal the absences that they covered in that appeal, and an absence keeps its donor until it's removed.
- Nobody who has just given a day is more than one ahead of a donor who still has days on offer.
- Only a donor can add to their own offer. Only an officer can change any other days, a limit, the message or the days needed.
- Nobody opens, changes or gives to their own appeal. No appeal is deleted, or moved to another account.
- Closing changes no offer or absence. A closed appeal never reopens, covers no new date, takes no more days, and keeps every offer on record.
- A run is never changed or removed. Only an officer or an admin who has never had an appeal adds one, and doing so changes no offer, limit or absence. What counts as sent changes only when a run is added.

**Of the changes that people can make today:**
- An offer or a withdrawal is accepted exactly when the appeal is open and someone else's, the screen showed the current offer, and the days are within the limit or unused. It moves that offer by that many days, and changes no other days.
- Entering absences adds just the dates that were entered, and changes no offer. Earlier dates keep their donors.
- Removing an absence removes just that date, and gives the day back to its own donor.
- Opening adds an appeal for the chosen employee, with no donors, and changes no other.
- Closing is accepted exactly when an officer may run that open appeal and saw its current totals. It releases to each donor just what they had remaining.
- Setting a limit changes only that donor's, and cuts their offer if it's over. Asking colleagues, or editing the details, changes no offer or absence.
- Nobody who has an appeal loses their account, though in older data they may have none. An account can only be removed by canceling its invitation.
- An invitation changes no name that's already saved, and gives a role only to an account that has no name yet, which is a new one. That Stet's own part of inviting leaves an invitee's role alone is only tested.
- Nobody with an open appeal can disable or enable an account. An officer or an admin gets the same refusal whomever they name, and gets it only while their appeal is open.
- Correcting an address changes no day, offer, absence or name, and no other call changes an address. It's accepted only from an admin who has never had an appeal, and only for someone who has one, hasn't accepted their invitation, and isn't disabled. It then queues a new invitation for them.

**Of payroll runs:**
- After a run, each donor's Net over all runs equals the absences that they cover up to its cutoff. Each of those dates has been paid to its recipient once for each appeal that covers it, and no other date stays paid. That two appeals never cover the same absence is checked as it runs.
- Those sums are proved a run at a time: the books balance before the first run, and each run keeps them balanced. A run that's marked "Payroll already has these" counts too.
- After a run, just the absences up to its cutoff count as sent, each for the donor who covers it.
- A run gets the next number, and its cutoff isn't before the last run's. Only the first run can be marked "Payroll already has these", and a marked run has no downloads. Any other run downloads as it was saved.
- An absence is shown as sent exactly when it has been. It can't be removed from a screen that had this wrong. A donor's days sent, and those awaiting a refund, are counted from the same record.

**Of the code that works out a run's sheets.** For the saved sheets, only the sums above are proved. That the preview and the saved run are just what this code works out, with its Deduct and Refund columns, is only tested.
- It deducts just the absences up to the cutoff that weren't sent. It refunds just the sent ones that the same donor no longer covers in the same appeal.
- Looking up a line's name and address never panics, whether or not that person still has an account, so long as their name is saved. That the rest of such a run goes through is only tested.
- Each donor has at most one line, with their deductions, their refunds and the difference. Each recipient has at most one for a date. No line is empty, and Net and Days add up to the same total.

**Of the code that draws days,** in src/pool.stet. That entering an absence keeps the donors even is proved above. It's only tested that entering one follows this code in when it's accepted and how a tie is settled.
- It succeeds exactly when the appeal is open, no date is repeated or already covered by it, and there are enough days. It then takes one day for each date, and otherwise takes none.
- A single day comes from a donor who has given the fewest and still has some on offer, and of those, from one with the most left.

**Of the figures that the server sends:**
- A donor's days used, remaining and released add up to their offer.
- A donor who awaits a refund is sent a card for that appeal, which counts it. Otherwise they get one just for an open appeal in which they have a limit, or a closed one in which they had an offer.
- A person's On offer is the days remaining on their own cards, and their Not yet sent is those cards' days used less their days sent. The proof assumes that nobody gives to their own appeal, which is proved separately. Only officers and admins are sent these figures.
- A recipient is sent each of their appeals. Its total available is the sum of the donors' remaining days, and its dates are those that were covered. Each of an officer's totals is the sum of the donors' figures too.
- In the monthly table, a donor's figure is the number of absences that they covered in that month, in every appeal but the officer's own. No donor who gave is left out or listed twice, and the report says exactly when it omits an appeal.

**Of what a recipient is told,** even if they're an officer or an admin. That nothing else shows them who gave is only tested.
- For the same total and dates, their appeal looks the same whoever gave, and whatever its message says.
- Each call that names their own appeal is refused, in words that depend only on the call and their role. That covers the calls listed in src/privacy.stet, which today are all that take an appeal's id.
- Their own appeals aren't among those that they're shown as an officer or a donor, or counted in their report.
- They aren't sent On offer while their appeal is open, or Not yet sent once they've had one. No other officer goes without either.
- They can't preview, confirm, list or download runs. The refusal depends only on their role, though for a preview that's only tested.

## What's checked as it runs
- That days used never exceed days offered, nor an offer its limit. That's part of the saved type, so no row can break it.
- That an employee has one open appeal, that two appeals never cover the same absence, that only an officer sets someone else's name, and that nobody who has had an appeal appoints an officer or an admin. The store refuses any save that breaks those.

## What's only tested
- That nothing else tells the recipient who gave, how many did, who was asked or what the message says, such as a list's order or what happens when they run another appeal. The tests play a scene twice with different donors or messages, and compare the replies. They do that with the appeal open, closed and followed by a second, and with absences removed.
- That the days of a longer absence are drawn earliest first, and that the donor who was added first settles a full tie.
- Which dates may be entered. That an officer's other valid changes are accepted, and those from an old screen refused. That a limit or a message is saved as it was typed.
- That inviting a waiting address again sends a new link just when the name and role match, and that a refusal says whose address it is, sends no mail and leaves the earlier link working.
- That a valid correction of an address is accepted and saved as typed, keeps their role, ends earlier links and frees the old address. That an invalid or taken address is refused. That if a correction races with the old link or another admin's, just one of them works.
- That a valid run is accepted, and that one is refused if it's empty, its cutoff is in the future, or it differs from the preview. A SHA-256 hash of the deductions and refunds stands for the preview. That the preview shows what's then saved, with the right names and addresses, and the figures in the list of runs. That a donor whose Net is 0 still gets a line.
- That data which version 689eba9 saved still opens, and that a run pays a recipient in it whose invitation was canceled, with an empty Email.
- The order of each list and sheet, and that a recipient's has no appeal twice.
- That every link opens the screen that it names. A test finds the links, and clicks each of them in each role.
- That a search finds each row by the words in its cells.
- Races. Three changes are sent together with many timings, and the result has to match some order of them in a plain model.
- The emails, lost replies, crashes and restarts, and everything that the page shows, including the files for payroll, and that each person is shown beside their own address and figures.

## What it can't stop
- A recipient can watch their total change, so in a very small office they may guess who gave.
- An admin who corrects an invitee's address could choose one of their own, and sign in as that invitee.
- The app knows a person only by their account, so two accounts still count as two people, and the same date can be covered in each. If a recipient's address was mistyped, correct it under People, and don't invite them at a second one.
- Two people with the same name and role can't be told apart by an invitation. If the second is invited at an address where the first one's invitation is waiting, they get a link to the first one's account, with its appeals.
- A recipient sees who gave if they have a second account that's an officer's, from before their appeal or from another admin. So does one who handles payroll's files, or who can read the server's data, log or mail.
- An officer can name a donor in the message. The recipient isn't sent it, but the colleagues who were asked read it.
- The app doesn't know what the old monthly files said. A first run that's marked "Payroll already has these" takes it that payroll has the absences as they stand, and has paid the recipients for them. So check its preview against those files, and settle any difference with payroll by hand.
- A run counts as sent once it's confirmed. Getting its files to payroll, once each, is up to the officer.
- Admins can demote or disable each other.

## Reading the code
Start at src/pool.stet, which has all the arithmetic of days. src/state.stet and src/rules.stet have the rules that every change must pass, and src/access.stet is the only way for a query or a mutation to see inside an appeal or a run. A payroll run is worked out in src/changes.stet, laid out in src/sheets.stet and saved by src/payroll.stet, and src/books.stet says what it means for the runs to add up. src/promised.stet adds up each person's days across appeals. The other files in src/ export what the screens in site/src/ call, and each has its tests beside it. src/model.tests is a plain version of the rules, which src/agreement.tests compares with the server.

The page uses Stet's look, data table, dialogs, menus, comboboxes, toasts, avatars and icons. The calendar and the marks for days are drawn by hand, since Stet has no part for them here. The tabs widget isn't used, so that an officer sees absences and donors change together, and both of a run's sheets before confirming it.

## Putting it online
Stet's pages are experimental, and `stet doc KNOWN.pages` lists their known bugs.

For a hosting service, run `stet release --verify --target x86_64-linux-gnu` and then `stet deploy docker`, which adds a Dockerfile and out/backup. Ship everything in out/, and give it these settings. `stet doc DEPLOY BACKUPS` has the rest.
- HOST=0.0.0.0 serves other machines, and PORT is 8080 by default. HOSTS lists the names that people call it by, separated by commas, such as notes.example.com or a router's nas.lan or nas.fritz.box. The server refuses any other, apart from an address or a local name such as localhost.
- STET_BEHIND_PROXY=https says that a proxy in front of it handles TLS. With no proxy, as on a local network, set it to `none`. Passwords and cookies then travel unencrypted.
- DATA is the folder that it saves in, which has to be on a disk that lasts. After the first start, set DATA_THERE=1, so that it won't start empty if that disk is missing. Back it up with `out/backup --from FOLDER --to NEW_FOLDER`, and never with cp.
- ADMIN_EMAIL and ADMIN_PASSWORD add an admin. Use an address that's yours, since its mail can reset the password. If no admin can sign in, or each has had an appeal and so can't appoint officers, correct an address or make payroll runs, a new address adds another.
- SMTP is the mail relay's HOST:PORT, and SMTP_LOGIN is user:password@HOST if it needs a login. MAIL_FROM is the sender's address, and SITE_URL is where a mail's links lead.
