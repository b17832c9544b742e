# Reviews

## 2027-01-08, of f22971d
Two small bugs, both in how the applicants are read. None was found in sharing out cash or beds.

### What was tried
The library was only called through the built command.
- About 98,000 allocations, declines and updates on 20,000 drawn workshops of up to 11 applicants, with ties, the hold and several units. Each was checked against the rules for cash and beds, and against an independent exhaustive search if its own search finished. Each decline and update was repeated, and each update was compared with a unit of 1.
- 1,500 allocations against the ticket's rounding, stopped at each minimum as NOTES.md says.
- 36 week-long workshops of 20 to 150 applicants, and each again with its rows reversed, one more bed, and ten times the steps.
- Odd JSON, CSV and names. A plan cut short, edited, piped or reached through a link. Three changes at once, and a lost report.
- Year-long stays, and up to 30,000 applicants. The slowest command took 1.2 s on 10,000, and 9.5 s on 30,000.

### Bugs
In each, the workshop is `{"budget": 100000}`.

**1. A Turkish name in capitals counts as another person, who can get a second offer, or one after declining.**

    name,student,priority,arrives,departs,travel_cost,hotel_per_night,own_funding,minimum
    Ayşe Yılmaz,no,50,2027-03-07,2027-03-11,50000,9000,0,50000
    Ayşe YILMAZ,no,50,2027-03-07,2027-03-11,50000,9000,0,50000

- Right answer: `allocate` refuses the second row as a repeat. README.md and NOTES.md say that case is ignored, and YILMAZ is Yılmaz in capitals.
- What it did: it offered each row ¥50,000, with no warning. "Ali Çelik" and "Ali ÇELİK" did the same.
- With a plan saved from the first row alone, `decline` of "Ayşe YILMAZ" should be recorded, but said that no applicant is named that.
- After "Ayşe Yılmaz" declined, an `update` with the second row alone should leave her declined (rule 6). It offered her ¥86,000.

**2. Two extra columns with the same heading stop the command.**

    name,student,priority,arrives,departs,travel_cost,hotel_per_night,own_funding,minimum,note,note
    A,no,50,2027-03-07,2027-03-11,50000,9000,0,50000,x,y

- Right answer: A is offered ¥86,000, since README.md says that other columns are ignored.
- What it did: `allocate` and `update` exited with 1 and "two columns have the same name, on line 1", which doesn't say which.

### Known gaps, for the owner to decide
README.md or NOTES.md allows each of these, but they could hurt a user. Unless it says otherwise, an applicant has A's figures above, and so costs of ¥86,000.
- **Many offers still aren't round.** With a unit of 1,000, about a quarter weren't on the 36 workshops above, where fares were in tens of yen and 30% of minimums were empty. Someone with an empty minimum can be rounded neither way: with travel of ¥50,640 and a budget of ¥100,000, they get ¥86,640. Under the hold, a minimum of ¥50,640 gets ¥50,640, though ¥49,360 is left.
- **A respelled name undoes a decline.** "佐藤 愛子" declined, and an update that had "佐藤愛子" in her place offered her ¥86,000. "O'Neil" and "O’Neil" are two people too, and each got an offer.
- **A typo can't be corrected once it's saved.** With a budget of ¥500,000, travel typed as 500000 for 50000 was topped up to ¥500,000. The update with the right fare was refused.
- **An update can be refused though a free bed would cover the raise.** A holds the whole budget of ¥50,000. Their minimum rises to ¥59,000, and a bed opens on one of their nights. The update asks for a budget of ¥59,000.
- **Declines recorded one at a time can leave someone out.** The budget is ¥150,000, A, B and C have offers, and D needs ¥80,000. If A and B decline together, D is invited. One at a time, D waits and ¥64,000 is left.
- **One more bed can bring fewer people if the search doesn't finish.** On one of the 36 workshops, with 150 applicants, 75 offers became 74, and the total priority fell from 4,073 to 4,043.
- **An offer that's cut by hand goes unnoticed.** A saved ¥86,000 was edited to ¥50,000, and `show` printed it with no warning.

## 2027-01-08, of d7b8cbe
This looked where the review above didn't. It found one small bug, which takes a library call or a plan edited by hand. The code hasn't changed, so the two bugs above are still open.

### What was tried
- The library, called from another project, with empty lists, a name declined twice, and offers made through `Plan.make_offer`.
- 2,500 plans saved by three earlier versions, each followed by 12 declines and updates. With a unit of 1, every report was that of the version before the unit. With other units, the offers matched an independent model of the rounding. Each command was repeated, and its report was compared with the plan that it saved.
- 6,000 updates in which spare nights follow a raise. About 600 met NOTES.md's exception to rounding, and all kept to it.
- 5,500 workshops built so that everyone just fits. Every search that finished brought everyone. On 120 others, with 30 to 120 applicants, student places and no beds, the places filled and the total priority were the best there are. Also up to 400 applicants who all tie.
- 6,000 workshops with figures up to the largest that are allowed, some in the years 1 and 9999.
- 300 declines killed at a drawn moment, a save that runs out of room, files given in the wrong order, and names that look like options.

### Bugs
Here and below, an applicant has A's figures from the review above, unless it says otherwise.

**1. A bed of no nights is accepted, and then keeps its holder from getting spare nights.**

Save a plan for A alone with `{"budget": 50000}`. In the file, add `"bed": {"arrives": "2027-03-11", "departs": "2027-03-11"}` to A's offer. Then update it with `{"budget": 100000, "beds": {"2027-03-07": 1, "2027-03-08": 1}}`.

- Right answer: the file is refused, since a bed is for a run of its guest's nights (rules 8 and 9). Or else A, who holds no night, gets both spare nights and ¥68,000, as they do without the edit.
- What it did: it gave A ¥86,000, printed their bed as "2027-03-11 to 2027-03-11", and left both nights empty.
- In the library, `Plan.make_offer` accepted the same bed, and the next reallocation gave the same answer.

### Known gaps, for the owner to decide
No rule forbids these, but they could hurt a user.
- **An update that forgets the hold spends the leftovers for good.** A and B have ¥50,000 each of ¥172,000, under the hold. An update with `{"budget": 172000}` raised both to ¥86,000, and had no line to say that it lifted the hold. A late applicant with priority 99 then waited.
- **A CSV that's cut short in its last cell is read as whole.** With its last two bytes gone, A's minimum was read as ¥5,000 and not ¥50,000. With a budget of ¥20,000, A was offered ¥20,000.
- **A small workshop can leave student places empty that its beds could fill.** There's no budget, 6 beds on each of 7 nights, and 14 reserved places. 14 students stay all week: in order, four have a minimum of ¥18,000, six of ¥27,000 and four of ¥36,000. All fit, with two beds split into 2, 2 and 3 nights and four into 4 and 3, and `show` accepts that plan. `allocate` brought 12, even with 100 times the steps. It did say that a better choice may exist.
- **Listing nights on which nobody stays weakens the search.** On 60 week-long workshops of 20 to 300 applicants, giving the guesthouse's beds for the whole year lowered the total priority on 28, by under 1%, and raised it on one. On one of 60 applicants, 40 offers became 38.
- **A Greek name in capitals is another person,** since capitals are written without their accents, and accents count. "Νίκος Παπάς" and "Νίκος ΠΑΠΑΣ" each got an offer.
