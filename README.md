# Travel Support for a Workshop

A library, with a small command, that shares a workshop's travel money and guesthouse beds among its applicants. It only makes an offer that's large enough for the person to come, and puts the others on a waiting list.

## Running it
`stet build` writes the command to tmp/main.

    tmp/main allocate example/workshop.json example/applicants.csv
    tmp/main allocate example/workshop.json example/applicants.csv --save tmp/plan.json
    tmp/main decline tmp/plan.json "Amara Okafor"
    tmp/main show tmp/plan.json

`allocate` prints the offers and the waiting list. Try it as often as you like, and add `--save` once you mean to send them. It never replaces a file. `decline` takes one or more names, reallocates what they held, updates the plan, and lists the new or larger offers first. Both take `--steps N`, which is 5,000,000 unless you say, and takes under a second.

The workshop is JSON, and only its budget is required:

    {"budget": 450000, "student_places": 2, "beds": {"2027-03-07": 2, "2027-03-08": 2}}

The applicants are CSV in UTF-8, with all of these columns. Others are ignored. Money is in whole yen.

| Column | Meaning |
|-|-|
| name | Different for each applicant |
| student | yes or no |
| priority | A whole number from 0. Higher is better |
| arrives, departs | Dates, such as 2027-03-07 |
| travel_cost | Every cost but lodging |
| hotel_per_night | What they'd pay without a bed, and so what a night in one is worth |
| own_funding | What their grant or university pays |
| minimum | The least support, in cash and lodging, with which they can come. If it's empty, it's their costs less their own funding |

## How it chooses
1. It searches for whom to bring, and who gets a bed, counting each person at their minimum. It wants the reserved student places filled, then the highest total priority, then the most people, and then the least cash spent. Ties favor earlier rows.
2. Leftover cash pays the same fraction of what each of them would still pay from their own pocket.
3. After a decline, the offers that were made stay, and both steps run again on what's free.

The report says whether the search finished, as it usually does for up to 20 applicants. If it didn't, you get the best that it found. The same input always gives the same offers.

## The library
src/support.stet is the entry point, and src/workshop.stet has the types that it takes. It uses no files, clock or network.

    first = support.allocate(workshop, applicants).plan
    second = support.decline(first, ["Amara Okafor"]).plan
    for entry in second.entries {
      if entry.status is :offered(offer) { Console.print("{entry.applicant.name}: {offer.cash}") }
    }

    for applicant in support.waiting_list(second) { Console.print("{applicant.name} is waiting") }

## What's proved
These hold for every plan that the library returns:
- Each offer's cash and bed together reach the applicant's minimum.
- No offer is worth more than the applicant's costs. One that has cash isn't worth more than their costs less their own funding.
- The cash is within the budget, and each night's guests are within its beds.
- Reallocating takes no cash or bed from anyone but those who decline, and they get no further offer. Finding them by name is only tested.

Each offer is checked at run time as it enters a plan, including a plan that's read from a file. The proof is that those checks keep the rules, and that nothing gets around them. If the search proposed a bad offer, the program would stop without saving.

It's also proved that the shares for a top-up add up to all the leftover cash, or to all that's needed if that's less.

## What's only tested
- The search proposes no bad offer, keeps to its steps, and leaves nobody waiting whom the leftovers could bring.
- It fills at least the student places that cash alone could fill.
- Its choice equals an exhaustive search's on small workshops, and is within 0.5% of the best total priority on ten workshops of 100 applicants.
- Which nights a stay covers, the proportions of top-ups, and the order of the waiting list.
- Reading, saving and printing, including crashes and two declines at once.
