# Travel Support for a Workshop

This program helps a workshop's organizers share their travel money and guesthouse beds among the applicants. Half an airfare helps nobody who can't find the other half, so it only makes an offer that's large enough for the person to come, and puts the others on a waiting list. When someone declines or the figures change, it shares out what's free and keeps every offer that was made. It's a Stet library, with a small command that drives it.

## Making the first offers
Run `stet build` in this folder, which writes the command to tmp/main. Then give `allocate` a workshop and its applicants. This one has ¥450,000, two beds and seven applicants:

```console
$ tmp/main allocate example/workshop.json example/applicants.csv
Offers
Name           Student  Priority   Minimum      Cash  Bed                       Own pocket
Amara Okafor   no             92  ¥250,000  ¥231,424  2027-03-07 to 2027-03-11      ¥7,576
Lucia Ferrari  no             80   ¥80,000   ¥62,121  2027-03-07 to 2027-03-11      ¥7,879
Nguyen Minh    yes            75  ¥106,000  ¥106,000  -                                 ¥0
Sato Haruka    yes            48   ¥40,000   ¥50,455  -                             ¥4,545

Waiting list
Name         Student  Priority   Minimum  With a bed
Mateo Rojas  yes            70  ¥220,000    ¥184,000
Priya Nair   no             61  ¥135,000     ¥99,000

Can come without support: Tom Becker

Guesthouse
Night       Guests  Beds
2027-03-07       2     2
2027-03-08       2     2
2027-03-09       2     2
2027-03-10       2     2

Cash: ¥450,000 offered of ¥450,000, with ¥0 left
Students: 2 offers, with 2 places reserved
The search finished in 127 steps, and no better choice exists.
```

Amara needs support worth at least ¥250,000 to come. Four nights in the guesthouse save ¥36,000 in hotel bills, so the cash and the bed together are more than that, and leave ¥7,576 for Amara to pay. Mateo is waiting, and would need ¥184,000 in cash even with a bed. Tom's own funding covers the trip.

Try it as often as you like, and add `--save` once you mean to send the offers. That keeps them in a plan, which `show` prints again. `allocate` never replaces a file, so remove tmp/plan.json if you want to go through these examples a second time. A line of dots stands for the rest of a report.

```console
$ tmp/main allocate example/workshop.json example/applicants.csv --save tmp/plan.json
Offers
...
$ tmp/main show tmp/plan.json
Offers
...
```

## The two files
The workshop is JSON, and only its budget is required. Money is in whole yen, and each night's beds are listed under the date on which that night begins.

```console
$ cat example/workshop.json
{
  "budget": 450000,
  "student_places": 2,
  "beds": {"2027-03-07": 2, "2027-03-08": 2, "2027-03-09": 2, "2027-03-10": 2}
}
```

You may list as many nights as you like. One on which no applicant stays changes no offer, and the plan keeps it for late applicants.

The applicants are CSV in UTF-8, as in example/applicants.csv, with each of these columns just once. Other columns are ignored, even if they share a heading.

| Column | Meaning |
|-|-|
| name | Different for each applicant |
| student | yes or no |
| priority | A whole number from 0. Higher is better |
| arrives, departs | Dates, such as 2027-03-07 |
| travel_cost | Every cost but lodging |
| hotel_per_night | What they'd pay without a bed, and so what a night in one is worth |
| own_funding | What their grant or university pays |
| minimum | The least support, in cash and lodging, with which they can come. If it's empty, it's their costs less their own funding |

A CSV that's cut short in its last cell is read as if it were whole, so a minimum of 50000 that has lost its last digit is taken for ¥5,000.

## When someone declines
`decline` takes one or more names, reallocates what those people held, and saves the plan. Its report begins with the new or larger offers, which are the letters to send.

```console
$ tmp/main decline tmp/plan.json "Amara Okafor"
New or larger offers
Name           Student  Priority   Minimum      Cash  Bed                       Own pocket
Lucia Ferrari  no             80   ¥80,000   ¥70,000  2027-03-07 to 2027-03-11          ¥0
Mateo Rojas    yes            70  ¥220,000  ¥200,000  2027-03-07 to 2027-03-11          ¥0
Sato Haruka    yes            48   ¥40,000   ¥55,000  -                                 ¥0
...
```

Mateo can now come. Lucia and Sato already had offers, and what was left over has been added to those, which is called a top-up.

## Updating a plan
When people apply late, or the fares, the budget or the beds change, give `update` the plan and both files as they now stand. Here a second grant has come, Nguyen's fare has risen by ¥15,000, and Yuna has applied:

```console
$ tmp/main update tmp/plan.json example/later_workshop.json example/later_applicants.csv --preview
New or larger offers
Name         Student  Priority   Minimum      Cash  Bed  Own pocket
Nguyen Minh  yes            75  ¥121,000  ¥121,000  -            ¥0
Yuna Kim     yes            85   ¥96,000   ¥96,000  -            ¥0
...
```

Run it again without `--preview` to save it.

If the workshop's file leaves out `hold_top_ups` or `cash_unit`, the plan keeps the one that it has. Beds or student places that are left out mean none.

Rows are matched by name. Those in the plan keep their row numbers and their spelling, and take their other figures from the file. New names follow them. Whoever has declined stays declined, and may be left out. Every offer keeps its cash and its nights, and its cash is raised if it no longer reaches its holder's minimum. Then what's free is shared out.

**An update can't lower an offer, even if its holder now needs less.** It's refused, and the plan is left as it was, if there's a mistake that `allocate` would refuse or any of these obstacles. The message lists every obstacle:
- Someone who hasn't declined is missing from the file.
- A holder's bed is now outside their stay, their cash would pay for something that's already covered, or their minimum is now 0.
- A night has more guests than its new beds.
- The budget is below the offers' cash plus the raises. The message gives the least that would do.

An update doesn't use a free bed to cover a raise, so it may ask for a larger budget even though a bed would have done.

## Holding top-ups
A top-up can't be taken back, so it may spend what a later decline or update could have used to bring someone. Put `"hold_top_ups": true` in the workshop to keep the leftovers. New offers and raises are still made, but no spare night or leftover cash goes to anyone who holds an offer, and each report says "Top-ups are on hold." An update that lifts the hold shares them out, and one that sets it takes nothing back. The plan keeps the hold until an update's workshop file says `"hold_top_ups": false`.

## Cash in round amounts
Put `"cash_unit": 1000` in the workshop to offer cash that can be paid in banknotes. It's a whole number of yen, from 1, and a unit of 1 rounds nothing. In the first example, Amara then has ¥232,000 and not ¥231,424. A new plan's unit is 1 unless the workshop's file gives one. The plan keeps its unit until an update's file gives another, so to drop it, say `"cash_unit": 1`.

`allocate`, `decline` and `update` invite the same people and give the same nights as they would with a unit of 1. Each amount that they set or change is rounded down to a multiple of the unit. Then, unless top-ups are on hold, the cash that's left is handed out in rounds, with the highest priority first and then the earlier row. Each offer rises to its next multiple, if the rise is no more than the cash that's left, and no more than its holder still pays from their own pocket. When no offer can rise, the rest stays in the budget.

**Some offers may still not be round,** if the rounds don't lift them:
- Rounding never takes an offer below its holder's minimum. Someone who needs ¥50,640 in cash gets at least that.
- It never takes away cash that someone already holds, as when an update brings in a unit.
- Rarely, spare nights cover part of a raise or a new offer, and rounding it down would let a repeat of the command invite someone or grow a bed. Then every offer keeps at least the cash that it had before the top-ups.

Under the hold, new offers and raises have the least cash that reaches the minimum, so the unit changes nothing until the hold is lifted.

## Which names are the same
Names are compared as they're read, without regard to case, width, invisible characters, or the kind and number of spaces. So "佐藤 愛子" and "佐藤　愛子" are one person. I, i, İ and ı are one letter, so "Ayşe Yılmaz" and "Ayşe YILMAZ" are one person too. But other accents count, even where capitals drop them: "Παπάς" and "ΠΑΠΑΣ" are two people. So does whether there's a space at all: "佐藤愛子" is another person. Someone who applies both ways can get two offers.

## How it chooses
1. It searches for whom to bring, and who gets a bed on which nights, counting each person at their minimum. It wants the reserved student places filled, then the highest total priority, then the most people, then the least cash spent, and then the fewest guests whose bed is shorter than their longest open run. Ties favor earlier rows, which means the lowest sum of row numbers.
2. Nights that are still free go to those who hold offers, with the highest priority first. A bed may grow, but never moves.
3. Leftover cash pays the same fraction of what each of them would still pay from their own pocket. Then the amounts are rounded to the cash unit.
4. After a decline or an update, the offers that were made stay, and the steps run again on what's free. Steps 2 and 3 are skipped while top-ups are on hold.

A bed is for any one unbroken run of its guest's nights, and they spend the others in a hotel. Their longest open run is the longest such run on which the guesthouse has any beds.

The search makes two passes. The first only gives people their longest open run, and the second improves on that with any run. `allocate`, `decline` and `update` all take `--steps N`, which is how many steps each pass may take. It's 5,000,000 unless you say, and that takes under a second for a few hundred applicants.

The report says whether the search finished, as it usually does for up to 20 applicants who stay about a week. If it didn't, you get the best that it found. The same input always gives the same offers.

## The library
To use it in another Stet project, run `stet add DIR/src travel/support` there, where DIR is this folder. `support` is the entry point, `workshop` has the types that it takes, and `plan_file` turns a plan into JSON and back. The library uses no files, clock or network.

This is a whole src/main.stet for such a project. Its budget is enough for one of three applicants, and the first to get an offer declines.

```stet
import time { Date }
import travel/support
import travel/support/workshop { Applicant, Priority, Stay, Workshop }

fn applicant(name: Str, priority: Priority) -> Applicant {
  arrives = Date { year: 2027, month: 3, day: 7 }
  departs = Date { year: 2027, month: 3, day: 11 }
  stay = Stay { arrives, departs }
  Applicant { name, priority, stay, travel_cost: 50_000, hotel_per_night: 9_000 }
}

fn main() {
  workshop = Workshop { budget: 100_000 }
  applicants = [applicant("Aiko", 90), applicant("Bo", 70), applicant("Chen", 50)]
  first = support.allocate(workshop, applicants).plan
  second = support.decline(first, ["Aiko"]).plan
  for entry in second.entries {
    if entry.status is :offered(offer) { Console.print("{entry.applicant.name}: {offer.cash}") }
  }

  for each in support.waiting_list(second) { Console.print("{each.name} is waiting") }
}
```

`stet run` then prints:

```text
Bo: 86000
Chen is waiting
```

`support.update(plan, workshop, applicants)` returns the updated plan in the same way. It's given a whole workshop, so it takes the hold and the unit from that, and not from the plan. It fails with a `Mistake`, or with `obstacles.BrokenPromises`, which lists the obstacles.

## What's proved
These rules hold of every answer that's given. That a call always reaches an answer is only tested. So is which names count as the same: to every rule here, someone whose two spellings don't match is two people.

These hold of every plan, including one that's read from a file:
- Each offer's cash and bed together reach the applicant's minimum.
- No offer is worth more than the applicant's costs. One that has cash isn't worth more than their costs less their own funding.
- A bed has at least one night, and is only for nights of its guest's stay.
- The cash is within the budget, and each night's guests are within its beds.
- Unless they've declined, those whose minimum is above 0, and only those, have an offer or are waiting.
- `waiting_list` has just those who are waiting, with the highest priority first.

These hold of the library's `allocate`, `decline` and `update`, however few steps they're given:
- `allocate` only refuses applications that have a blank or repeated name, too high a minimum, or figures too large to add up, and always refuses those. `decline` refuses just when a name matches nobody.
- Everyone who's named in a decline has declined, and nobody else loses a yen or a night. Whoever has declined gets no further offer.
- Before top-ups, each new offer has the least cash that, with its bed, reaches the person's minimum. It has a bed for at least one night, unless none of their nights is left free or a bed would save them nothing. How many nights it gets is only tested.
- Nobody is left waiting whom the cash that was then left, before any top-up, could have brought, alone or with any unbroken run of free nights. If the budget covers the minimum of at least one person who needs support, `allocate` makes at least one offer.
- Without the hold, cash is only left over if no offer could rise to its next multiple of the unit. With a unit of 1, that means that nobody with an offer has anything more to pay.
- With the hold, new offers aren't topped up, and no other offer grows, apart from an update's raises.
- If an offer's cash is topped up, it ends as a multiple of the unit.
- Rounding changes nothing but cash, and never takes an amount lower than the multiple at or just below it. That it starts from the offers which a unit of 1 would give is only tested.
- Every offer that the search chooses, and every top-up in cash, keeps the rules of every plan, so none of them can be refused.

These hold of the library's `update`:
- It refuses just when `allocate` would refuse the applications or there's one of the obstacles above. If the applications have no mistake, a refusal lists every obstacle and no other, with the right numbers.
- Nobody loses their row, their spelling, a yen or a night, and just the same people have declined. New names follow in the order given.
- The plan has the new workshop and every applicant's new figures, so the rules of every plan hold of those.
- Before anything is shared out, each offer has the same bed, and the least raise that reaches its holder's new minimum.

These hold of the saved plan:
- Every plan reads back from its file with the same workshop, applicants, offers and declines. A file that's accepted is read just as it stands.
- What `allocate` saves is the plan that the library returned, and it never replaces a file.
- What `decline` saves adds just the named people to those who have declined, and costs nobody else a yen or a night.
- What `update` saves has the new figures, and costs nobody a yen or a night. It has the plan's hold and unit, unless the workshop's file gives others. Reading what that file gives is only tested. A preview saves nothing.
- Nothing else in the program writes a file.

That a command does save, to the file that you named, and that it prints the same offers as it saved, is only tested.

## What's checked at run time
A plan file may have been edited, so its applicants, their statuses and each of its offers are checked as it's read. It's proved that those checks keep the rules of every plan. They can't tell that an offer was changed by hand to another that's allowed.

Sums and indexes that aren't proved safe are checked as they run, and so is each bed that a top-up adds or grows, and that an updated plan's applicants have no mistake among them. If one failed during an allocation, the command would stop without saving.

## What's only tested
- None of those checks fails, even with huge figures or 10,000 applicants. The search ends, and keeps to its steps.
- The search's choice is the best there is on small workshops, including the nights and how it breaks ties, and is within 0.5% of the best total priority on ten workshops of 100 applicants who share their dates, with no reserved places. A search that didn't finish may not have favored the earlier rows.
- When both searches finish, one more bed never fills fewer student places, or as many with a lower total priority.
- Beds on a night when no applicant stays change no offer in `allocate`, `decline` or `update`, however few steps are given.
- On nine week-long workshops of 60 to 300 applicants, two with visitors who stay for six months, the total priority reaches the figure that test/week.sh gives for each.
- However few steps it's given, it fills at least the student places that cash alone could fill. If the students all have the same dates, it fills as many as could be filled with cash and their longest open runs.
- The nights that no new offer takes go to the right people, and each share of a top-up is within a yen of its proportion. These are compared with a plain model on drawn workshops, with up to three people declining at once and the plan going through its file each time.
- The unit changes no invitation or night, each offer is rounded down just as far as it should be, and the right offers rise in the rounds. These are compared with the plain model, and with the same command at a unit of 1. The rounds end, and are quick with 60,000 offers.
- Repeating an update changes nothing, whatever the unit, and a preview prints what the update would. Updates are also compared with the plain model, with and without the hold.
- Plans that earlier versions saved still open, with no hold and a unit of 1 if they had neither. One whose names now count as the same is refused, and says whom to rename.
- Ties on the waiting list stay in the order of their rows.
- A refusal for a mistake names the right applicant and the right mistake.
- The right names count as the same or as blank, and `decline` takes a name as it's printed.
- Another project can add the library and call it, and the examples on this page run as they're shown.
- The command line and the organizers' files are read correctly, and the report is printed correctly.
- A save is whole despite a crash, or two declines or updates at once.
