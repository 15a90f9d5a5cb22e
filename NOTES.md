# Notes

## Open questions
The brief doesn't settle these. Each says what the app does today.

### To decide before a release
Each of these can cost a donor days or their privacy.

- **Should removing an absence even out the other days?** It doesn't. The day goes back to the donor who gave it, even after closing. So if Ann and Bo cover six days and Bo's three were mistakes, Ann has given three and Bo none, for good if no more absences come. Drawing the rest again would be even, but would change deductions that payroll may have made.
- **Should a disabled donor's days still be drawn?** They are, though that donor can't sign in to withdraw them. The officer sees a mark beside them, and can lower their limit. Releasing the days would lower the total, which tells the recipient who gave.
- **Should the recipient see their total change at once?** They do, so whoever sees a colleague at the screen can guess who gave. A daily figure would hide more, but be out of date.
- **How does payroll hear of a late change?** It doesn't. A deduction counts in the month of the absence, so a late entry or a removal changes a month that may have been sent, and the officer has to send it again. Counting by the month of entry would need a record of corrections.
- **Is a colleague's limit for one appeal or for all?** For one, so someone who is allowed ten days in each of two appeals can give twenty. The app doesn't know anyone's balance. Deductions shows what they've offered elsewhere, apart from the officer's own appeals.
- **May an officer record their own limit?** Yes, up to 365 days, in anyone else's appeal. Needing a second officer would stop an only officer from giving.

### Others
- **May an admin who has had an appeal ever appoint officers again?** No, even if it was opened by mistake, since that officer could be a second account of theirs. Another admin has to. The alternative is to record who appointed whom, and hide the appeal from those.
- **Who gives the odd day when donors are tied?** The one with the most days still on offer, and then the one who was added to the appeal first.
- **Does "fewest so far" count a donor's other appeals?** No, only this one. So someone who offers late gives each day until they've caught up.
- **What if an absence is longer than the days available?** None of it is entered, and the officer is told how many days can be covered.
- **May donors see the total?** They see how many days have been offered in all, so that they can tell whether more are needed.

## Rules that must always hold
1. Nobody has more days used than they offered, or offers more than they're allowed.
2. Only a donor can add to their own offer.
3. Each day of absence takes one day, from a donor who has given the fewest so far and still has some on offer.
4. A day is only taken for an absence, and nobody's absence is covered twice, even by two appeals. An absence keeps its donor until it's removed.
5. A donor can withdraw only unused days, even from an old screen.
6. Closing an appeal releases every unused day to its own donor, and changes no offer or absence. It never reopens, and never takes another day.
7. The recipient is never shown who gave or who was asked, even if the recipient is an officer or an admin. Nothing that they're sent about their appeal depends on its message, or on who gave.
8. Only an officer runs an appeal, and nobody runs or gives to their own.
9. Someone who has had an appeal keeps their account, and never appoints an officer or an admin.
10. Nobody with an open appeal can disable or enable an account, even an admin. The refusal is the same whoever's account it is.
11. Correcting an address changes no day, offer or absence, and never touches an account whose invitation was accepted.

| Who | May see | May do |
|-|-|-|
| A visitor | The sign-in form | Sign in, or reset a password |
| An employee | No appeal, unless it's theirs or they've been asked to give | Change their password |
| A colleague who's been asked | Who it's for, its message, the days needed and offered in all, and their own days. Not the other donors, or the dates of absence | Offer days, and withdraw unused ones |
| The recipient | The dates that were covered, and while it's open, the days available. Not the message | Nothing more |
| A personnel officer | Every appeal but their own, and the list of people | Open, edit and close appeals, set limits, enter and remove absences, invite employees, and correct anyone's name. Disable and enable employees, unless they have an open appeal themselves |
| An admin | The same as an officer | The same, give roles, and correct a recipient's address. Once they've had an appeal, they can't make anyone an officer or an admin, or correct an address |

## Other rules
- People join only by invitation. One can't be canceled once that person has an appeal, even a closed one. Inviting the same address again sends a new link, and disabling the account stops the link from working.
- An address can be corrected only for someone who has an appeal, open or closed, has never accepted their invitation, and isn't disabled. The new one has to be valid, and no other account's. They keep their account, name, role and appeals. Earlier links stop working, a new invitation goes to the new address, and the old address is free again. Saving the same address just sends a new link.
- Days are whole. A limit or an estimate is at most 365 days.
- An employee has one open appeal at a time, and appeals are never deleted.
- The days needed are an estimate, and limit neither offers nor absences.
- An absence can be on any day of the week. Its date has to have begun somewhere on Earth, and be at most 366 days ago somewhere.
- An officer's report leaves out their own appeals, and says so on the screen and in the file's name.
- A colleague gets an email when they're asked, and another at closing if they had an offer. A closed appeal stays on their screen only if they had one.
- Lowering a limit below an offer cuts the offer to match. A limit can't go below the days that were used, and a limit of 0 hides the appeal from that colleague.
