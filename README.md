# Donated Days Off

Coworkers offer vacation days to a colleague in need. Only the days that are used are taken, evenly across the donors, and the recipient is never shown who gave.

A personnel officer opens an appeal, records how many days each colleague may give, and enters absences on a calendar. Colleagues offer days, watch them being used, and withdraw any that haven't been. Each month the officer downloads the deductions for payroll. NOTES.md has the rules, and who may see what.

## Starting it
It's written in Stet. `stet run --watch` and the tests need Node 22.15 or later, and some of the tests need Chromium.

    ADMIN_EMAIL=you@example.com ADMIN_PASSWORD=a-long-password stet run --watch

Open http://127.0.0.1:8081 and sign in. Invite a few people under People, and then open an appeal under Appeals. With no mail settings, `stet run` prints each invitation's link.

    stet prove --thorough             # proves the claims
    stet test --thorough --scripts    # runs the tests, and the built server
    stet accept                       # records the saved types, after they change

## What's proved
These are proved for every mutation, including any that's added later:
- A donor's days used equal the absences that they covered in that appeal.
- Nobody who has just given a day is more than one ahead of a donor who still has days on offer.
- Only a donor can add to their own offer, and only an officer can change any other days or limits.
- Nobody opens, changes or gives to their own appeal. No appeal is deleted, or handed to someone else.
- A closed appeal never reopens, and takes no more days from anyone.

These are proved of the functions that decide. That the queries and mutations call them rightly is only tested.
- Each day comes from a donor who has given the fewest and still has some on offer.
- An offer is accepted exactly when the appeal is open and it's within the limit, and a withdrawal exactly when it's open and those days are unused. Neither touches another donor's days.
- Closing releases to each donor just what they had remaining, and a donor's days used, remaining and released add up to their offer.
- For the same total and dates, a recipient's view is the same whoever gave, and they can't read their appeal as an officer or a donor.

That days used never exceed days offered, nor an offer its limit, is part of the saved type, so no row can break it.

## What's only tested
- That no reply tells the recipient who gave or was asked, even if they're an admin. The tests play a scene twice with different donors, and compare the replies.
- The totals, the deductions, the emails, who gives in a tie, and that an absence is accepted whenever there are days for it.
- That no date is covered twice, which the store also checks on every save.
- Old screens, races, lost replies, crashes and restarts, and everything that the page shows.

## What it can't stop
- A recipient can watch their total change, so in a very small office they may guess who gave.
- An admin who is a recipient could invite a second account of their own as an officer. Whoever runs the server can read its data and its mail.
- Admins can demote or disable each other.

## Reading the code
Start at src/pool.stet, which has all the arithmetic of days. src/state.stet and src/rules.stet have the rules that every change must pass, and src/access.stet is the only way for a query or a mutation to see inside an appeal. The other files in src/ export what the screens in site/src/ call, and each has its tests beside it.

The page uses Stet's look, data table, dialogs, menus, comboboxes, toasts, avatars and icons. The calendar and the marks for days are drawn by hand, since Stet has no part for them here. The tabs widget isn't used, so that an officer sees absences and donors change together.

## Putting it online
Stet's pages are experimental, and `stet doc KNOWN.pages` lists their known bugs.

For a hosting service, run `stet release --verify --target x86_64-linux-gnu` and then `stet deploy docker`, which adds a Dockerfile and out/backup. Ship everything in out/, and give it these settings. `stet doc DEPLOY BACKUPS` has the rest.
- HOST=0.0.0.0 serves other machines, and PORT is 8080 by default. HOSTS lists the names that people call it by, separated by commas, such as notes.example.com or a router's nas.lan or nas.fritz.box. The server refuses any other, apart from an address or a local name such as localhost.
- STET_BEHIND_PROXY=https says that a proxy in front of it handles TLS. With no proxy, as on a local network, set it to `none`. Passwords and cookies then travel unencrypted.
- DATA is the folder that it saves in, which has to be on a disk that lasts. After the first start, set DATA_THERE=1, so that it won't start empty if that disk is missing. Back it up with `out/backup --from FOLDER --to NEW_FOLDER`, and never with cp.
- ADMIN_EMAIL and ADMIN_PASSWORD add an admin. Use an address that's yours, since its mail can reset the password. If no admin can sign in, a new address adds another.
- SMTP is the mail relay's HOST:PORT, and SMTP_LOGIN is user:password@HOST if it needs a login. MAIL_FROM is the sender's address, and SITE_URL is where a mail's links lead.
