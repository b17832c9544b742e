# Notes

## Open questions about the spec
- **May a guest have a bed for just the nights that are still free?** Today they may not. A guest gets the longest unbroken run of their nights on which the guesthouse has any beds, or no bed. So the night with the fewest beds limits all the others, and adding a bed can cost offers. Take ten people who stay four nights, with ¥50,000 fares, ¥9,000 hotels and a budget of ¥590,000. With 0, 10, 10 and 10 beds, all ten come. With 1, 10, 10 and 10, three wait, while nine beds are empty for three nights. The alternative is to split stays between the guesthouse and a hotel whenever that brings more people, so that more guests would have to move. Until that's decided, try leaving a night with few beds out of `beds`.

## Rules that must always hold
1. Every offer is enough for the person to come: its cash and its bed together reach their minimum.
2. No offer is worth more than the trip costs, and no cash pays for what's already covered.
3. The cash that's offered, in whole yen, never adds up to more than the budget.
4. No night has more guests than beds.
5. When someone declines, nobody else loses a yen or a night that they were offered.
6. Someone who has declined is never made another offer.
7. Nobody is left waiting whom the leftovers could have brought, before they went to top-ups. A bed only counts if it's free for their whole run of open nights.
8. A bed is only for nights of its guest's stay.
9. A saved plan reads back with the same offers and declines. A file that breaks a rule is refused, and never mended as it's read.

## Other rules
- The stated minimum is a figure that the applicant gives: the least support with which they can come. If they give none, it's all of their costs less their own funding.
- A top-up never replaces someone's own funding. Cash stops at what their own funding and their bed leave unpaid.
- Reserving places for students means that at least that many offers go to students. If that can't be done, as many as can be are filled, and the rest of the money goes to others. A search that doesn't finish may miss a way to fill one more.
- A set of offers is as strong as its total priority. So two people with modest needs can displace one with a higher score and a dear flight, and a freed offer needn't go to the top of the waiting list.
- Leftovers top up offers at once, and can't be taken back. So two declines that are recorded together may fund someone whom they wouldn't one at a time.
- A plan keeps no record of earlier offers. So an offer that's cut by hand to another allowed amount is accepted, and if a decline's report is lost, its list of new or larger offers can't be printed again.
- Someone whose minimum is 0, or whose own funding covers their costs, gets no offer or top-up, isn't on the waiting list, and doesn't fill a student place.
- A minimum above the applicant's costs less their own funding is taken for a mistake. Like a blank or repeated name, it stops the whole allocation.
- Wherever names are compared, case, surrounding spaces and invisible characters are ignored, full-width and half-width forms are equal, and any run of spaces of any kind counts as one space. A name with nothing else in it is blank. The invisible characters are Unicode's default-ignorable ones, and control characters that aren't spaces.
- Names are saved as given. The report prints a tab or a line break in one as a space, and leaves out other control characters and direction marks, so `decline` takes every name as it's printed.
- A saved plan with a repeated or blank name is refused, with a message that says which applicant to rename.
- Between choices that tie, "earlier rows" means the lowest sum of row numbers, so rows 2 and 3 beat rows 1 and 5.
- A bed may be worth more than the applicant's gap, and then comes with no cash. Nobody whose hotel price is 0 gets one.
- A freed bed that no new offer takes goes to someone who holds cash alone, highest priority first and then the earlier row, unless their cash already pays for those nights.
- Someone on the waiting list may decline too. Declining twice changes nothing, and a decline can't be undone.
- The command exits with 1 if it refuses a file's contents or a name, with 2 for a wrong option or a file that it can't read or write, and with 3 if the report was lost. The plan is saved before the report is printed.
