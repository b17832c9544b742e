#!/bin/sh
# Adds the library to a program of someone else's, in an empty folder, and calls it from there.
set -e

stet new . tool empty
stet add "$(dirname "$0")/../src" travel/support

# It names each type and failure that a caller meets, and keeps a plan from one call to the next.
cat > src/main.stet <<'END'
import time { Date }
import travel/support { Effort, UnknownName }
import travel/support/mistakes { Mistake }
import travel/support/obstacles { BrokenPromises }
import travel/support/offer { Offer }
import travel/support/plan { Plan }
import travel/support/plan_file
import travel/support/workshop { Applicant, Stay, Workshop }

fn person(name: Str) -> Applicant {
  day = Date { year: 2027, month: 3, day: 1 }
  stay = Stay { arrives: day, departs: day }
  Applicant { name, priority: 1, stay, travel_cost: 60, hotel_per_night: 0 }
}

fn print_offer(name: Str, offer: Offer) { Console.print("{name}: {offer.cash}") }

fn print_plan(plan: Plan, effort: Effort) {
  for entry in plan.entries {
    if entry.status is :offered(offer) { print_offer(entry.applicant.name, offer) }
  }

  for applicant in support.waiting_list(plan) { Console.print("{applicant.name} is waiting") }
  Console.print("best: {effort.is_best}")
}

fn main() {
  workshop = Workshop { budget: 100 }
  first = support.allocate(workshop, [person("Aiko"), person("Bo")])
  print_plan(first.plan, first.effort)

  second = support.decline(plan_file.decode(plan_file.encode(first.plan)), ["Aiko"])
  print_plan(second.plan, second.effort)

  later = Workshop { budget: 120, cash_unit: 10 }
  third = support.update(second.plan, later, [person("Chen"), person("Bo")])
  print_plan(third.plan, third.effort)

  _ = support.allocate(workshop, [person("")]) catch Mistake(e) { Console.print("{e.problem}") }
  _ = support.decline(first.plan, ["Zed"]) catch UnknownName(e) { Console.print("{e}") }
  _ = support.update(third.plan, workshop, [person("Bo")]) catch BrokenPromises(e) {
    for obstacle in e.obstacles { Console.print("{obstacle}") }
  }
}
END

stet run > out
diff - out <<END
Aiko: 60
Bo is waiting
best: true
Bo: 60
best: true
Bo: 60
Chen: 60
best: true
blank_name
no applicant is named "Zed"
"Chen" hasn't declined, but is missing from the applicants
the offers need a budget of at least ¥120
END
