# Notes

## Open questions about the spec
- Does someone who has declined still "stay" on their nights, in rule 19? Here everyone in the plan does, so that a workshop which only lists its applicants' nights gets the same offers after a decline as it did before that rule. So listing a night that only they wanted may still change what an unfinished search finds.

## Rules that must always hold
1. Every offer is enough for the person to come: its cash and its bed together reach their minimum.
2. No offer is worth more than the trip costs, and no cash pays for what's already covered.
3. The cash that's offered, in whole yen, never adds up to more than the budget.
4. No night has more guests than beds.
5. When someone declines, nobody else loses a yen or a night that they were offered. In an update, nobody does.
6. Someone who has declined is never made another offer.
7. Nobody is left waiting whom the cash left before top-ups, with any unbroken run of free nights, could have brought, however few steps are given, and with or without the hold.
8. A bed is for one unbroken run of its guest's nights, and has at least one. Once it's held it may grow, but never moves.
9. A saved plan reads back with the same offers and declines. A file that breaks a rule is refused, and never mended as it's read.
10. When both searches finish, adding a bed never gives fewer student places filled or, with as many filled, a lower total priority.
11. After an update, these rules hold of the new figures, budget and beds. Everyone in the plan keeps their row and their saved spelling.
12. An update is only refused for a mistake that `allocate` refuses, or for these obstacles, and then it gives all of them: someone who hasn't declined is missing; a holder's bed is outside their stay, their cash pays for what's covered, or their minimum is 0; a night has more guests than beds; the budget is below the offers' cash and the raises that they need.
13. An update that's refused or previewed saves nothing, and repeating one that succeeded changes nothing.
14. While top-ups are on hold, each new offer has the least cash that brings its holder, and an offer only grows when an update raises its cash to a new minimum.
15. A cash unit of 1 rounds nothing, and hands out nothing more.
16. Starting from the same offers, a command invites the same people and gives the same nights, whatever the unit.
17. Without the hold, cash is only left over when no offer could rise to its next multiple of the unit.
18. An update from a workshop file only changes the hold or the unit if that file gives it.
19. Adding or removing beds on a night when no applicant stays changes no offer, however few steps are given.

## Other rules
- The stated minimum is a figure that the applicant gives: the least support with which they can come. If they give none, it's all of their costs less their own funding.
- A top-up never replaces someone's own funding. Cash stops at what their own funding and their bed leave unpaid.
- Reserving places for students means that at least that many offers go to students. If that can't be done, as many as can be are filled, and the rest of the money goes to others. A search that doesn't finish may miss a way to fill one more.
- A set of offers is as strong as its total priority. So two people with modest needs can displace one with a higher score and a dear flight, and a freed offer needn't go to the top of the waiting list.
- Unless top-ups are on hold, leftovers top up offers at once, and can't be taken back. So two declines that are recorded together may fund someone whom they wouldn't one at a time.
- A plan keeps no record of earlier offers. So an offer that's cut by hand to another allowed amount is accepted, and if the report of a decline or an update is lost, its list of new or larger offers can't be printed again.
- Someone whose minimum is 0, or whose own funding covers their costs, gets no offer or top-up, isn't on the waiting list, and doesn't fill a student place.
- A minimum above the applicant's costs less their own funding is taken for a mistake. Like a blank or repeated name, it stops the whole allocation.
- Wherever names are compared, case, surrounding spaces and invisible characters are ignored, full-width and half-width forms are equal, I, i, İ and ı are one letter, and any run of spaces of any kind counts as one space. A name with nothing else in it is blank. The invisible characters are Unicode's default-ignorable ones, and control characters that aren't spaces.
- Names are saved as given. The report prints a tab or a line break in one as a space, and leaves out other control characters and direction marks, so `decline` takes every name as it's printed.
- A saved plan with a repeated or blank name is refused, with a message that says which applicant to rename.
- Between choices that tie, "earlier rows" means the lowest sum of row numbers, so rows 2 and 3 beat rows 1 and 5. A tie that's left may go either way, but the same way each time.
- An applicant's longest open run is the longest unbroken run of their nights on which the guesthouse has any beds. The waiting list's "With a bed" counts that run, whether or not it's free.
- A bed may be worth more than the applicant's gap, and then comes with no cash. Nobody whose hotel price is 0 gets one, though they keep one that they held before an update.
- Unless top-ups are on hold, nights that no new offer takes go to those who hold offers, before cash is topped up, highest priority first and then the earlier row. Each gets the longest run available that includes every night that they hold and leaves their cash paying for nothing twice. Of equal runs, they get the earliest.
- A new offer's bed is chosen in the same way with or without the hold. So someone who needs ¥10,000 may get four nights at ¥9,000, with no cash.
- Rounding down stops at the cash that the person held before the command, and at the least that brings them with the bed that they end up with. Under the hold every offer is at one of those, so the unit changes nothing. A minimum that isn't a multiple isn't rounded up.
- When spare nights follow a raise or a new offer, rounding may take its cash below what it was before the top-ups. If a repeat of the command would then invite someone or grow a bed, no offer in that command is rounded below its cash before the top-ups.
- Every offer takes part in the rounds, including one with no cash, and one that isn't a multiple and wouldn't otherwise have changed.
- Someone on the waiting list may decline too. Declining twice changes nothing, and a decline can't be undone.
- A refused update has a line for each obstacle: people in the plan's order, with every reason that applies, then nights, then the budget.
- Every offer counts in full toward a night's guests and the least budget, even if its holder is missing or is an obstacle. A night outside its guest's new stay still counts toward their minimum, but isn't taken to cover any of their costs.
- Someone who has declined takes their figures from an update's file too, and keeps the saved ones if they're left out. If that would make the plan's figures too large to add up, the costs, minimums and priorities of those who are left out are cleared.
- The command exits with 1 if it refuses a file's contents, a name or an update, with 2 for a wrong option or a file that it can't read or write, and with 3 if the report was lost. The plan is saved before the report is printed.
