# Donated Days Off

This is a web app in which coworkers give vacation days to a colleague who needs extra leave. A personnel officer opens an *appeal* for that colleague, the *recipient*, and sets a limit on how many days each *donor* may give. Donors offer days, and the officer enters absences as they happen. Each absence takes one day from the donor who has given the fewest so far, and days that aren't used stay with their donors. A *payroll run* then makes two spreadsheets, which say whose vacation to deduct and whom to pay. The recipient is never shown who gave.

NOTES.md has the exact rules, and says who may see what.

## Trying it
The app is written in Stet, and needs Node 22.15 or later. Start the server from this folder. It saves everything in data/, which it creates.

    ADMIN_EMAIL=you@example.com ADMIN_PASSWORD=a-long-password stet run

1. **Sign in.** Open http://127.0.0.1:8080, and use that address and password. You're an admin, who can do all that an officer can.
2. **Invite three people,** since nobody can join without an invitation. Under People, press "Invite someone" for Rae at rae@example.com, Ann at ann@example.com and Bo at bo@example.com. No mail is set up, so the terminal prints each person's link.
3. **Open an appeal.** Under Appeals, press "Open an appeal", choose Rae, and enter 5 as the days needed. On the appeal's screen, press "Ask colleagues", choose Ann and Bo, and let each give 10 days.
4. **Offer days.** In a private window, open Ann's link without its quotation marks. Choose a password, sign in as her, and offer 6 days. Do the same with Bo's link, and offer 3. Then sign in from Rae's link, and she sees "9 days available to you".
5. **Enter an absence.** Go back to the appeal in your own window. Turn the calendar to last month, pick the 10th, 11th and 12th, and press "Enter absence". The appeal now has 9 days offered, 3 used and 6 available. Ann has used 2 and has 4 remaining, and Bo has used 1 and has 2 remaining. Rae sees "6 days available to you" and her three dates, but no names.
6. **Make a payroll run.** Under Deductions, the cutoff starts at the end of last month. The recipients' sheet pays Rae 1 day for each of her dates, and the donors' sheet is the one below. Press "Confirm run", and download both files under "Past runs".

   | Name | Email | Deduct | Refund | Net |
   |-|-|-|-|-|
   | Ann | ann@example.com | 2 | 0 | 2 |
   | Bo | bo@example.com | 1 | 0 | 1 |

7. **Close the appeal** from its screen. That releases 4 days to Ann and 2 to Bo.

If your payroll was sent monthly files before there were runs, make the first run to the end of the last month that it was sent, and tick "Payroll already has these".

## What's proved and what's only tested
The proofs cover what the server is sent, saves and answers, and `stet prove --list-claims` lists them. They take Stet's store and sign-in on trust, know a person only by their account, and say nothing of a call that panics.

**These are proved:**
- A donor is charged one day for each absence that they cover. Nobody who has just given a day is more than one ahead of a donor who still has days on offer.
- Only a donor can add to their own offer, and they can withdraw only unused days, even from an old screen. Only an officer changes a limit or an absence, and nobody runs or gives to their own appeal.
- Closing releases to each donor just the days that they had remaining. A closed appeal never reopens or takes another day.
- The books balance before the first payroll run, and each run keeps them so. After it, a donor's Net over all runs equals the absences that they cover up to the cutoff, and each of those dates has been paid once for each appeal that covers it. A saved run never changes.
- A donor's own days, the recipient's total, an appeal's totals, the monthly table and the two figures under People are counted correctly from the saved appeals.
- For the same total and dates, a recipient's appeal looks the same to them whoever gave. They're refused payroll runs, and each of today's calls that names their appeal, even if they're an admin.
- Nobody with an open appeal can disable an account, and nobody who has had one can have their invitation canceled. Inviting someone changes no saved name, and correcting an address changes no day.

**These are checked as it runs,** and nothing that breaks one is saved. Days used never exceed days offered, nor an offer its limit. An employee has one open appeal at a time, and two appeals never cover the same absence. Nobody who has had an appeal appoints an officer or an admin.

**These are only tested:**
- Nothing else tells the recipient who gave. The tests play a scene twice with different donors, and compare the replies.
- An entered absence follows the rules on which dates are allowed, which is drawn first and how a tie is settled.
- A saved run matches its preview, and has the right names, addresses, and Deduct and Refund columns.
- An officer's valid changes are accepted and those from an old screen are refused. Invitations and corrected addresses work as NOTES.md says.
- The page, the emails and the downloaded files say the right things.
- Races, lost replies, crashes and restarts do no harm, and older data still opens.

## What it can't stop
**Officers and admins are trusted.**
- An officer who gives can remove an absence that they covered, withdraw the day, and enter the absence again so that it falls to someone else.
- An officer with a second address can use it to run their own appeal, or to read its message.
- An officer with an open appeal can't enable a disabled invitee, but can cancel the invitation and invite them afresh.
- Any officer can open an appeal for an admin, which takes payroll from that admin for good.
- Admins can demote or disable each other, so an admin with an appeal can demote everyone who could run it.
- An admin who corrects an invitee's address could choose one of their own, and sign in as that invitee.

**A recipient may still find out who gave.**
- They can watch their total change, so in a very small office they may guess.
- They see who gave if they have a second account that's an officer's, from before their appeal or from another admin. So does one who handles payroll's files, or who can read the server's data, log or mail.
- An officer can name a donor in the message. The recipient isn't sent it, but the colleagues who were asked read it.

**The app knows a person only by their account.**
- Two accounts count as two people, and the same date can be covered in each. If a recipient's address was mistyped, correct it under People, and don't invite them at a second one.
- A stranger who accepts a mistyped invitation keeps the appeal, since the address can't be corrected after that.
- Two people with the same name and role can't be told apart by an invitation. If the second is invited at an address where the first one's invitation is waiting, they get a link to the first one's account, with its appeals.
- Only the server's log says that an invitation couldn't be mailed.

**Some things have to be settled with payroll by hand.**
- An absence that's removed after closing can't be put back in that appeal.
- A corrected address differs between runs' files, and nothing in them says that it's the same person.
- A run counts as sent once it's confirmed. Getting its files to payroll, once each, is up to the officer.
- The app doesn't know what the old monthly files said. A first run that's marked "Payroll already has these" takes it that payroll has the absences as they stand, and has paid the recipients for them. So check its preview against those files.

## Working on it
Some of the tests need Chromium. AGENTS.md says what to keep in mind when you change the code.

    stet run --watch                  # serves the app at http://127.0.0.1:8081, and follows your edits
    stet prove --thorough             # proves the claims
    stet test --thorough --scripts    # runs the tests, and the built server
    stet accept                       # records the saved types, after they change

The page is in site/src/, and the server is in src/.
- Start at pool.stet, which has all the arithmetic of days. state.stet and rules.stet have the rules that every change must pass.
- permissions.stet says who may do what. access.stet is the only way for a query or a mutation to see inside an appeal or a run, and views.stet has the parts that a donor and a recipient get. Claims look inside through saved_rows.stet.
- A payroll run is worked out in changes.stet, laid out in sheets.stet and saved by payroll.stet. books.stet says what it means for the runs to add up.
- routes.stet lists the files that export what the screens call.
- Each .tests file is named for a file or a feature, and what they share is in helpers/. model.tests is a plain version of the rules, which agreement.tests compares with the server.

The page uses Stet's look, data table, dialogs, menus, comboboxes, toasts, avatars and icons. The calendar and the marks for days are drawn by hand, since Stet has no part for them here. The tabs widget isn't used, so that an officer sees absences and donors change together, and both of a run's sheets before confirming it.

## Putting it online
Stet's pages are experimental, and `stet doc KNOWN.pages` lists their known bugs.

For a hosting service, run `stet release --verify --target x86_64-linux-gnu` and then `stet deploy docker`, which adds a Dockerfile and out/backup. Ship everything in out/, and give it these settings. `stet doc DEPLOY BACKUPS` has the rest.
- HOST=0.0.0.0 serves other machines, and PORT is 8080 by default. HOSTS lists the names that people call it by, separated by commas, such as notes.example.com or a router's nas.lan or nas.fritz.box. The server refuses any other, apart from an address or a local name such as localhost.
- STET_BEHIND_PROXY=https says that a proxy in front of it handles TLS. With no proxy, as on a local network, set it to `none`. Passwords and cookies then travel unencrypted.
- DATA is the folder that it saves in, which has to be on a disk that lasts. After the first start, set DATA_THERE=1, so that it won't start empty if that disk is missing. Back it up with `out/backup --from FOLDER --to NEW_FOLDER`, and never with cp.
- ADMIN_EMAIL and ADMIN_PASSWORD add an admin. Use an address that's yours, since its mail can reset the password. If no admin can sign in, or each has had an appeal and so can't appoint officers, correct an address or make payroll runs, a new address adds another.
- SMTP is the mail relay's HOST:PORT, and SMTP_LOGIN is user:password@HOST if it needs a login. MAIL_FROM is the sender's address, and SITE_URL is where a mail's links lead.
