# Notes

## Open questions about the spec
- **What is the "stated minimum gap"?** It's read as a figure that the applicant gives: the least support with which they can come. If they give none, it's all of their costs less their own funding.
- **May a top-up replace someone's own funding?** No. Cash stops at what their own funding and their bed leave unpaid, so nobody is paid twice for one cost.
- **What is a place reserved for students?** The spec has no total number of places, so it's read as "at least this many offers go to students". If that can't be done, as many as can be are filled, and the rest of the money goes to others.
- **Can a bed be shared out night by night?** No. A guest gets the longest unbroken run of their nights on which the guesthouse has beds, or no bed. That can leave a bed empty, but nobody moves out to make room for someone else.
- **Should leftovers be held back for the waiting list?** No, they top up offers at once, and can't be taken back. So two declines that are recorded together may fund someone whom they wouldn't one at a time.

## Rules that must always hold
1. Every offer is enough for the person to come: its cash and its bed together reach their minimum.
2. No offer is worth more than the trip costs, and no cash pays for what's already covered.
3. The cash that's offered, in whole yen, never adds up to more than the budget.
4. No night has more guests than beds.
5. When someone declines, nobody else loses a yen or a night that they were offered.
6. Someone who has declined is never made another offer.
7. Nobody is left waiting whom the leftovers could have brought, before they went to top-ups.

## Other rules
