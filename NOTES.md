# Notes

## Open questions
There are none.

## Rules that must always hold
1. Nobody has more days used than they offered, or offers more than they're allowed.
2. Only a donor can add to their own offer.
3. Each day of absence takes one day, from a donor who has given the fewest so far and still has some on offer.
4. A day is only taken for an absence, and nobody's absence is covered twice, even by two appeals. An absence keeps its donor until it's removed. Removing it returns the day to that donor, even after closing, and redraws nothing, so a correction never costs someone else a day.
5. A donor can withdraw only unused days, even from an old screen.
6. Closing an appeal releases every unused day to its own donor, and changes no offer or absence. It never reopens, and never takes another day.
7. The recipient is never shown who gave or who was asked, even if the recipient is an officer or an admin. Nothing that they're sent about their appeal depends on its message, or on who gave.
8. Only an officer runs an appeal, and nobody runs or gives to their own.
9. Someone who has had an appeal keeps their account, and never appoints an officer or an admin, even if the appeal was opened by mistake. Another admin has to.
10. Nobody with an open appeal can disable or enable an account, even an admin. The refusal is the same whoever's account it is.
11. Correcting an address changes no day, offer or absence, and never touches an account whose invitation was accepted.
12. After each payroll run, each donor's Net over all runs equals the absences that they cover up to its cutoff, and each of those dates is paid to its recipient exactly once. A first run that payroll already had counts too.
13. A run never changes, and making one changes no offer, limit or absence. Only a run changes what has been sent.
14. No run tells a recipient anything about who gave. So nobody who has ever had an appeal can preview, confirm, list or download runs, and the refusal is the same whatever runs exist.
15. Each figure that's shown for a person is what their own cards add up to: the days remaining for On offer, and the days used less the days sent for Not yet sent.
16. A donor who awaits a refund can see that on a card.
17. An invitation never changes the name or role of an account that's already there.
18. Every covered absence can be sent to payroll, even if its recipient no longer has an account.
19. Every link in the app opens the screen that it names.

| Who | May see | May do |
|-|-|-|
| A visitor | The sign-in form | Sign in, or reset a password |
| An employee | No appeal, unless it's theirs or they've been asked to give | Change their password |
| A colleague who's been asked | Who it's for, its message, the days needed and offered in all, and their own days, with how many have been sent to payroll and how many of those await a refund. Not the other donors, or the dates of absence | Offer days, and withdraw unused ones |
| The recipient | The dates that were covered, and while it's open, the days available. Not the message | Nothing more |
| A personnel officer | Every appeal but their own, which of its absences have been sent, the monthly table, and the list of people. Each person's On offer, unless they have an open appeal themselves. Each person's Not yet sent, and payroll runs, if they've never had an appeal | Open, edit and close appeals, set limits, enter and remove absences, invite employees, and correct anyone's name. Disable and enable employees, unless they have an open appeal themselves. Make payroll runs, if they've never had an appeal |
| An admin | The same as an officer | The same, give roles, and correct a recipient's address. Once they've had an appeal, they can't make anyone an officer or an admin, or correct an address |

## Other rules
- People join only by invitation. One can't be canceled once that person has an appeal, even a closed one. Disabling the account stops the link from working.
- Inviting an address whose invitation is waiting, or has run out, sends a new link only if the name and role are exactly those that People shows. Capitals count in the name and not in the address, and stray spaces in the saved name needn't be typed. Otherwise it's refused, saying whose address it is and in what role, unless the inviter may not give the role that they chose. A refusal changes nothing and sends no mail, and the earlier link still works.
- An address can be corrected only for someone who has an appeal, open or closed, has never accepted their invitation, and isn't disabled. The new one has to be valid, and no other account's. They keep their account, name, role and appeals. Earlier links stop working, a new invitation goes to the new address, and the old address is free again. Saving the same address just sends a new link.
- Days are whole. A limit or an estimate is at most 365 days.
- A limit is for one appeal, so ten days in each of two is twenty. An officer may record their own, in anyone else's appeal.
- An employee has one open appeal at a time, and appeals are never deleted.
- The days needed are an estimate, and limit neither offers nor absences.
- An absence can be on any day of the week. Its date has to have begun somewhere on Earth, and be at most 366 days ago somewhere.
- If an absence is longer than the days available, none of it is entered, and the officer is told how many days can be covered.
- "Fewest so far" counts only this appeal, so someone who offers late gives each day until they've caught up. Of donors who are tied, the one with the most days still on offer gives, and then the one who was added to the appeal first.
- Removing absences can leave the donors uneven.
- A disabled donor's offer stands, and is drawn from, until an officer lowers their limit. The officer sees a mark beside them.
- An appeal's Donors table, open or closed, shows each donor's current address under their name, and so does the dialog that changes their limit. Someone whose invitation was canceled shows none. Only officers and admins are sent addresses.
- The recipient's total changes at once.
- The search under People looks in Name, Email, Role and Account, as each is shown. The one under Appeals finds a status as it's shown too, such as "Needs days".
- The monthly table is for reference, and has no download. It counts a day in the month of the absence. It leaves out an officer's own appeals, and says so.
- A colleague gets an email when they're asked, and another at closing if they had an offer. A closed appeal stays on their screen only if they had one, or while they await a refund from it.
- Lowering a limit below an offer cuts the offer to match. A limit can't go below the days that were used, and a limit of 0 hides the appeal from that colleague, except while they await a refund from it.
- A card that only stays for a refund has nothing to offer or withdraw, and goes once they await none.

## Promised days
- On offer is a person's remaining days in open appeals. Not yet sent is the absences that they cover and that payroll hasn't been sent, whatever their date, less their days that await a refund. It counts closed appeals, and can be negative.
- Both are columns under People, for everyone in the list, even if they're disabled or only invited. Someone with no such days shows 0. They sort as numbers and keep up to date, and the search doesn't look in them.
- The dialog that changes a donor's limit shows the same two figures, with that appeal included.
- They only inform. No limit or offer is refused because of them.
- An officer or admin isn't shown On offer while they have an open appeal, or Not yet sent once they've had one. They get no partial totals, which would understate what someone has promised. The figure is left out for everyone, in the list and in the dialog, and they're told why.

## Payroll runs
- A run covers every appeal, open or closed. It deducts each unsent absence up to and including its cutoff, however old. It refunds each sent absence that has been removed, to the donor who was charged, even one who has withdrawn everything or is disabled. A run with neither is refused.
- An absence counts as sent if payroll has been told of that date, in that appeal, from that donor, and hasn't been told to refund it. So one that's removed and entered again needs nothing if all three are the same, and otherwise it's a refund and a deduction.
- The cutoff starts at the end of last month on the officer's own calendar, or at the last run's if that's later. It can't be before the last run's, and has to have begun somewhere on Earth. It may be over a year ago.
- Confirming is refused if any deduction or refund differs from the preview in its appeal, date or donor, even if the sheets would read the same. Nothing else stops it, so a name that's corrected meanwhile goes into the run as corrected.
- The donors' sheet has Name, Email, Deduct, Refund and Net, with one line for each donor who has a deduction or a refund, and doesn't say for whom. The recipients' has Name, Email, Date and Days, which is 1 for a date that's newly paid for and -1 for one that no longer is. A date that only changed donor or appeal has no line. Net and Days add up to the same total.
- In older data, a recipient's invitation may have been canceled. A run covers their appeal like any other, and their lines have their name and an empty Email.
- The sheets are sorted by name, then email, then date. Capitals and accents count only between names that are otherwise the same. The files are payroll-run-N-donors.csv and payroll-run-N-recipients.csv. Dates are written as 2027-01-28, and negative figures open as numbers.
- Runs are numbered from 1, and listed newest first. Each keeps the names and addresses as they were when it was confirmed, including the officer's name.
- Data from before there were runs opens with nothing sent. Only the first run can be marked "Payroll already has these". It counts as sent, and has no downloads.
- Before a sent absence is removed, the officer is told that the next run refunds it. If it was sent after their screen showed it, the removal is refused, so that they are told.
