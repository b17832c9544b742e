# Notes

## Rules that must always hold
1. Every offer is enough for the person to come: its cash and its bed together reach their minimum.
2. No offer is worth more than the trip costs, and no cash pays for what's already covered by the person's own funding or their bed.
3. The cash that's offered, in whole yen, never adds up to more than the budget.
4. No night has more guests than beds.
5. A bed is for one unbroken run of its guest's nights, and has at least one.
6. Nobody loses a yen or a night that they were offered, unless they decline. So a bed may grow, but never moves. Everyone in a plan keeps their row and their saved spelling, and after an update all of these rules hold of the new figures, budget and beds.
7. Someone who has declined is never made another offer.
8. Nobody is left waiting whom the cash left before top-ups, with any unbroken run of free nights, could have brought, however few steps are given, and with or without the hold.
9. When both searches finish, adding a bed never gives fewer student places filled or, with as many filled, a lower total priority.
10. Adding or removing beds on a night when no applicant stays changes no offer, however few steps are given. Someone who has declined still counts as staying on their nights.
11. While top-ups are on hold, each new offer has the least cash that brings its holder, and an offer only grows when an update raises its cash to a new minimum.
12. Without the hold, cash is only left over when no offer could rise to its next multiple of the unit.
13. Starting from the same offers, a command invites the same people and gives the same nights, whatever the unit. A unit of 1 changes no amount either.
14. An update is only refused for a mistake that `allocate` refuses, or for the obstacles that README.md lists, and then it gives all of them.
15. An update that's refused or previewed saves nothing, and repeating one that succeeded changes nothing.
16. An update from a workshop file only changes the hold or the unit if that file gives it.
17. A saved plan reads back with the same offers and declines. A file that breaks a rule is refused, and never mended as it's read.

## Other rules
### Applicants and their names
- Someone whose minimum is 0, or whose own funding covers their costs, gets no offer or top-up, isn't on the waiting list, and doesn't fill a student place.
- A minimum above the applicant's costs less their own funding is taken for a mistake. Like a blank or repeated name, it stops the whole allocation.
- Spaces around a name are ignored, and a name that has only spaces and invisible characters is blank. The invisible characters are Unicode's default-ignorable ones, and control characters that aren't spaces.
- Names are saved as given. The report prints a tab or a line break in one as a space, and leaves out other control characters and direction marks, so `decline` takes every name as it's printed.

### Offers and beds
- Reserving places for students means that at least that many offers go to students. If that can't be done, as many as can be are filled, and the rest of the money goes to others. A search that doesn't finish may miss a way to fill one more.
- Two people with modest needs can displace one with a higher score and a dear flight, and a freed offer needn't go to the top of the waiting list.
- Choices that tie on everything, including their sum of row numbers, may go either way, but the same way each time.
- A bed may be worth more than its guest needs, even under the hold, and then comes with no cash. So someone who needs ¥10,000 may get four nights at ¥9,000.
- Nobody whose hotel price is 0 gets a bed, though they keep one that they held before an update.
- The waiting list's "With a bed" counts the applicant's longest open run, whether or not it's free.

### Top-ups and rounding
- Spare nights go to the earlier row if priorities are equal. Each holder gets the longest run available that includes every night that they hold and leaves their cash paying for nothing twice. Of equal runs, they get the earliest.
- Rounding down stops at the least cash that brings the person with the bed that they end up with. So when spare nights follow a raise or a new offer, its cash may end below what it was before the top-ups. A minimum that isn't a multiple isn't rounded up.
- Every offer takes part in the rounds, including one with no cash, and one that isn't a multiple and wouldn't otherwise have changed.

### Declines and updates
- Someone on the waiting list may decline too. Declining twice changes nothing, and a decline can't be undone.
- Unless top-ups are on hold, two declines that are recorded together may fund someone whom they wouldn't one at a time.
- A refused update has a line for each obstacle: people in the plan's order, with every reason that applies, then nights, then the budget.
- Every offer counts in full toward a night's guests and the least budget, even if its holder is missing or is an obstacle. A night outside its guest's new stay still counts toward their minimum, but isn't taken to cover any of their costs.
- Someone who has declined takes their figures from an update's file too, and keeps the saved ones if they're left out. If that would make the plan's figures too large to add up, the costs, minimums and priorities of those who are left out are cleared.

### Files and exit codes
- A saved plan with a repeated or blank name is refused, with a message that says which applicant to rename.
- The plan is saved before the report is printed, and keeps no record of earlier offers. So if the report of a decline or an update is lost, its list of new or larger offers can't be printed again.
- The command exits with 1 if it refuses a file's contents, a name or an update, with 2 for a wrong option or a file that it can't read or write, and with 3 if the report was lost.
