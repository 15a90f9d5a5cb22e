# Notes

## Open questions
There are none.

## Rules that must always hold
1. Nobody has more days used than they offered, or offers more than they're allowed.
2. Only a donor can add to their own offer. They can withdraw only unused days, even from an old screen.
3. Each day of absence takes one day, from a donor who has given the fewest so far and still has some on offer.
4. A day is only taken for an absence, and nobody's absence is covered twice, even by two appeals. An absence keeps its donor until it's removed. Removing it returns the day to that donor, even after closing, and redraws nothing, so a correction never costs someone else a day.
5. Closing an appeal releases every unused day to its own donor, and changes no offer or absence. It never reopens, and never takes another day.
6. Only an officer runs an appeal, and nobody runs or gives to their own. An employee has one open appeal at a time, and appeals are never deleted.
7. The recipient is never shown who gave or who was asked, even if the recipient is an officer or an admin. Nothing that they're sent about their appeal depends on its message, or on who gave. So the last two rows of the table below always hold too, even if the appeal was opened by mistake.
8. Someone who has had an appeal keeps their account. An invitation never changes the name or role of an account that's already there. Correcting an address changes no day, offer or absence, and never touches an account whose invitation was accepted.
9. Every covered absence can be sent to payroll, even if its recipient no longer has an account. After each run, each donor's Net over all runs equals the absences that they cover up to its cutoff, and each of those dates is paid to its recipient exactly once. A first run that payroll already had counts too.
10. A run never changes, and making one changes no offer, limit or absence. Only a run changes what has been sent.
11. A donor who awaits a refund can see that on a card, even with a limit of 0, or with no offer in a closed appeal. A card that only stays for a refund has nothing to offer or withdraw, and goes once they await none.
12. Each figure that's shown for a person is what their own cards add up to. On offer is the days remaining, and Not yet sent is the days used less the days sent.
13. Every link in the app opens the screen that it names.

| Who | May see | May do |
|-|-|-|
| A visitor | The sign-in form | Sign in, or reset a password |
| An employee | No appeal, unless it's theirs or they've been asked to give | Change their password |
| A colleague who's been asked | A card for the appeal. It has who it's for, its message, the days needed and offered in all, and their own days, with how many have been sent to payroll and how many of those await a refund. It doesn't have the other donors, or the dates of absence | Offer days, and withdraw unused ones |
| A personnel officer | The appeals, which absences have been sent, the monthly table, payroll runs, and each person's address, On offer and Not yet sent | Open, edit and close appeals, set limits, enter and remove absences, make payroll runs, invite, disable and enable employees, and correct anyone's name |
| An admin | The same as an officer | The same, give roles, and correct a recipient's address |
| Anyone who has had an appeal, whatever their role | Of that appeal, only the dates that were covered. The monthly table leaves it out, and says so. They aren't shown anyone's Not yet sent, even as a partial total, and are told why | They can't appoint an officer or an admin, or correct an address. Nor can they preview, confirm, list or download runs, and that refusal is the same whatever runs exist |
| Anyone whose appeal is still open | As in the row above, and also the days available, which change at once. They aren't shown anyone's On offer either | As in the row above. Nor can they disable or enable an account, and that refusal is the same whoever's account it is |

## Other rules

### People
- An invitation can't be canceled once that person has an appeal, even a closed one. Disabling the account stops the link from working.
- Inviting an address whose invitation is waiting, or has run out, sends a new link only if the name and role are exactly those that People shows. Capitals count in the name and not in the address, and stray spaces in the saved name needn't be typed. Otherwise it's refused, saying whose address it is and in what role, unless the inviter may not give the role that they chose. A refusal changes nothing and sends no mail, and the earlier link still works.
- An address can be corrected only for someone who has an appeal, open or closed, has never accepted their invitation, and isn't disabled. The new one has to be valid, and no other account's. They keep their account, name, role and appeals. Earlier links stop working, a new invitation goes to the new address, and the old address is free again. Saving the same address just sends a new link.
- A name can't be blank, and has at most 100 characters.
- If a session ends, the screen is hidden until that person signs in again, and keeps what they had typed.
- On offer and Not yet sent are columns for everyone under People, even if they're disabled or only invited, and the dialog that changes a limit shows them too. They sort as numbers, keep up to date, and refuse no limit or offer. Someone with no such days shows 0. Not yet sent counts closed appeals and absences of any date, and a refund can make it negative.
- The search under People looks in Name, Email, Role and Account, as each is shown. The one under Appeals finds a status as it's shown too, such as "Needs days".

### Appeals and days
- Days are whole. A limit or an estimate is at most 365 days, and a message at most 600 characters. The days needed are an estimate, and limit neither offers nor absences.
- A limit is for one appeal, and an officer may record their own, in anyone else's. Lowering a limit below an offer cuts the offer to match, and it can't go below the days that were used.
- A colleague has a card while the appeal is open and their limit is above 0, and after it closes if they had an offer. One whose limit is 0 can be asked again, and keeps their place among the donors.
- A colleague gets an email each time they're asked, and another at closing if they had an offer.
- A disabled donor gets neither email. Their offer stands, and is drawn from, until an officer lowers their limit. The officer sees a mark beside them.
- An appeal's Donors table, open or closed, shows each donor's current address under their name, and so does the dialog that changes their limit. Someone whose invitation was canceled shows none. Only officers and admins are sent addresses.
- An absence can be on any day of the week. Its date has to have begun somewhere on Earth, and be at most 366 days ago somewhere.
- If an absence is longer than the days available, none of it is entered, and the officer is told how many days can be covered.
- "Fewest so far" counts only this appeal, so someone who offers late gives each day until they've caught up. Of donors who are tied, the one with the most days still on offer gives, and then the one who was added to the appeal first.
- The recipient's screen draws a mark for each day available, unless there are over 100.
- The monthly table is for reference, and has no download. It counts a day in the month of the absence.

### Payroll runs
- A run covers every appeal, open or closed. It deducts each unsent absence up to and including its cutoff, however old. It refunds each sent absence that has been removed, to the donor who was charged, even one who has withdrawn everything or is disabled. A run with neither is refused.
- An absence counts as sent if payroll has been told of that date, in that appeal, from that donor, and hasn't been told to refund it. So one that's removed and entered again needs nothing if all three are the same, and otherwise it's a refund and a deduction.
- The cutoff starts at the end of last month on the officer's own calendar, or at the last run's if that's later. It can't be before the last run's, and has to have begun somewhere on Earth. It may be over a year ago.
- Confirming is refused if any deduction or refund differs from the preview in its appeal, date or donor, even if the sheets would read the same. Nothing else stops it, so a name that's corrected meanwhile goes into the run as corrected.
- The donors' sheet has Name, Email, Deduct, Refund and Net, with one line for each donor who has a deduction or a refund, and doesn't say for whom. The recipients' has Name, Email, Date and Days, which is 1 for a date that's newly paid for and -1 for one that no longer is. A date that only changed donor or appeal has no line. Net and Days add up to the same total.
- The sheets are sorted by name, then email, then date. Capitals and accents count only between names that are otherwise the same. The files are payroll-run-N-donors.csv and payroll-run-N-recipients.csv. Dates are written as 2027-01-28, and negative figures open as numbers.
- Runs are numbered from 1, and listed newest first. Each keeps the names and addresses as they were when it was confirmed, including the officer's name.
- Data from before there were runs opens with nothing sent. In it, a recipient's invitation may have been canceled, and their lines then have their name and an empty Email.
- Only the first run can be marked "Payroll already has these". It counts as sent, and has no downloads.
- Before a sent absence is removed, the officer is told that the next run refunds it. If it was sent after their screen showed it, the removal is refused, so that they are told.
