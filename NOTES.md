# Notes

## Open questions
None.

## Rules that must always hold
1. Nobody has more days used than they offered, or offers more than they're allowed.
2. Only a donor can add to their own offer.
3. Each day of absence takes one day, from a donor who has given the fewest so far and still has some on offer.
4. A day is only taken for an absence, and nobody's absence is covered twice, even by two appeals. An absence keeps its donor until it's removed. Removing it returns the day to that donor, even after closing, and redraws nothing, so a correction never costs someone else a day.
5. A donor can withdraw only unused days, even from an old screen.
6. Closing an appeal releases every unused day to its own donor, and changes no offer or absence. It never reopens, and never takes another day.
7. The recipient is never shown who gave or who was asked, even if the recipient is an officer or an admin. Nothing that they're sent about their appeal depends on its message, or on who gave.
8. Only an officer runs an appeal, and nobody runs or gives to their own.
9. Someone who has had an appeal keeps their account, and never appoints an officer or an admin, even if the appeal was opened by mistake. Another admin has to.
10. Nobody with an open appeal can disable or enable an account, even an admin. The refusal is the same whoever's account it is.
11. Correcting an address changes no day, offer or absence, and never touches an account whose invitation was accepted.

| Who | May see | May do |
|-|-|-|
| A visitor | The sign-in form | Sign in, or reset a password |
| An employee | No appeal, unless it's theirs or they've been asked to give | Change their password |
| A colleague who's been asked | Who it's for, its message, the days needed and offered in all, and their own days. Not the other donors, or the dates of absence | Offer days, and withdraw unused ones |
| The recipient | The dates that were covered, and while it's open, the days available. Not the message | Nothing more |
| A personnel officer | Every appeal but their own, and the list of people | Open, edit and close appeals, set limits, enter and remove absences, invite employees, and correct anyone's name. Disable and enable employees, unless they have an open appeal themselves |
| An admin | The same as an officer | The same, give roles, and correct a recipient's address. Once they've had an appeal, they can't make anyone an officer or an admin, or correct an address |

## Other rules
- People join only by invitation. One can't be canceled once that person has an appeal, even a closed one. Inviting the same address again sends a new link, and disabling the account stops the link from working.
- An address can be corrected only for someone who has an appeal, open or closed, has never accepted their invitation, and isn't disabled. The new one has to be valid, and no other account's. They keep their account, name, role and appeals. Earlier links stop working, a new invitation goes to the new address, and the old address is free again. Saving the same address just sends a new link.
- Days are whole. A limit or an estimate is at most 365 days.
- A limit is for one appeal, so ten days in each of two is twenty. An officer may record their own, in anyone else's appeal.
- An employee has one open appeal at a time, and appeals are never deleted.
- The days needed are an estimate, and limit neither offers nor absences.
- An absence can be on any day of the week. Its date has to have begun somewhere on Earth, and be at most 366 days ago somewhere.
- If an absence is longer than the days available, none of it is entered, and the officer is told how many days can be covered.
- "Fewest so far" counts only this appeal, so someone who offers late gives each day until they've caught up. Of donors who are tied, the one with the most days still on offer gives, and then the one who was added to the appeal first.
- Removing absences can leave the donors uneven.
- A disabled donor's offer stands, and is drawn from, until an officer lowers their limit. The officer sees a mark beside them.
- The recipient's total changes at once.
- A deduction counts in the month of the absence. So after a late entry or a removal, the officer has to send payroll that month again.
- An officer's report leaves out their own appeals, and says so on the screen and in the file's name.
- A colleague gets an email when they're asked, and another at closing if they had an offer. A closed appeal stays on their screen only if they had one.
- Lowering a limit below an offer cuts the offer to match. A limit can't go below the days that were used, and a limit of 0 hides the appeal from that colleague.
