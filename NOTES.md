# Notes

## Open questions
The brief is silent on these. Each says what the app does today.

- **Who gives the odd day when donors are tied?** The one with the most days still on offer, and then the one who was added to the appeal first.
- **Does "fewest so far" count a donor's other appeals?** No, only this one. So someone who offers late gives each day until they've caught up.
- **Is a colleague's limit for one appeal or for all?** For one. The app doesn't know anyone's vacation balance, so the officer has to allow for what they've offered elsewhere, which the Deductions screen shows.
- **What if an absence is longer than the days available?** None of it is entered, and the officer is told how many days can be covered.
- **What if an absence was entered by mistake?** The officer removes it, even after the appeal has closed, and the day goes back to the donor who gave it. The other days aren't drawn again, so the donors can be uneven until later absences level them.
- **May an officer give?** Yes, to anyone else's appeal, and they may record their own limit.
- **May donors see the total?** They see how many days have been offered in all, so that they can tell whether more are needed.

## Rules that must always hold
1. Nobody has more days used than they offered, or offers more than they're allowed.
2. Only a donor can add to their own offer.
3. Each day of absence takes one day, from a donor who has given the fewest so far and still has some on offer.
4. A day is only taken for an absence, and nobody's absence is covered twice, even by two appeals. An absence keeps its donor until it's removed.
5. A donor can withdraw only unused days, even from an old screen.
6. Closing an appeal releases every unused day to its own donor, and changes no offer or absence. It never reopens, and never takes another day.
7. The recipient is never shown who gave or who was asked, even if the recipient is an officer or an admin.
8. Only an officer runs an appeal, and nobody runs or gives to their own.

| Who | May see | May do |
|-|-|-|
| A visitor | The sign-in form | Sign in, or reset a password |
| An employee | No appeal, unless it's theirs or they've been asked to give | Change their password |
| A colleague who's been asked | Who it's for, its message, the days needed and offered in all, and their own days. Not the other donors, or the dates of absence | Offer days, and withdraw unused ones |
| The recipient | The message, the days available, and the dates that were covered | Nothing more |
| A personnel officer | Every appeal but their own, and the list of people | Open, edit and close appeals, set limits, enter and remove absences, invite and disable employees, and correct anyone's name |
| An admin | The same as an officer | The same, and give roles. Once they've had an appeal, they can't make anyone an officer or an admin |

## Other rules
- People join only by invitation. One can't be canceled once that person has an appeal, even a closed one. Inviting the same address again sends a new link, and disabling the account stops the link from working.
- Days are whole. A limit or an estimate is at most 365 days.
- An employee has one open appeal at a time, and appeals are never deleted.
- The days needed are an estimate, and limit neither offers nor absences.
- An absence can be on any day of the week. Its date has to have begun somewhere on Earth, and be at most 366 days ago somewhere.
- A deduction counts in the month of the absence, so a late entry or a removal changes that month's figures. An officer's report leaves out their own appeals, and says so on the screen and in the file's name.
- A colleague gets an email when they're asked, and another at closing if they had an offer. A closed appeal stays on their screen only if they had one.
- Lowering a limit below an offer cuts the offer to match. A limit can't go below the days that were used, and a limit of 0 hides the appeal from that colleague.
- Disabling an account leaves its offers in place, since a drop in the total would tell the recipient who gave. The officer sees a mark beside that donor, and can lower their limit.
