#!/bin/sh
# Checks what the program gave before it could split stays: the example's offers, and a saved plan.
set -e
here=$(dirname "$0")

"$PROGRAM" allocate "$here/../example/workshop.json" "$here/../example/applicants.csv" > out
sed '/^Can come/q' out > offers
diff - offers <<END
Offers
Name           Student  Priority   Minimum      Cash  Bed                       Own pocket
Amara Okafor   no             92  ¥250,000  ¥231,424  2027-03-07 to 2027-03-11      ¥7,576
Lucia Ferrari  no             80   ¥80,000   ¥62,121  2027-03-07 to 2027-03-11      ¥7,879
Nguyen Minh    yes            75  ¥106,000  ¥106,000  -                                 ¥0
Sato Haruka    yes            48   ¥40,000   ¥50,455  -                             ¥4,545

Waiting list
Name         Student  Priority   Minimum  With a bed
Mateo Rojas  yes            70  ¥220,000    ¥184,000
Priya Nair   no             61  ¥135,000     ¥99,000

Can come without support: Tom Becker
END

cp "$here/whole_beds_plan.json" plan.json
"$PROGRAM" decline plan.json A > out
grep -q '^B .*¥50,000  2027-03-09 to 2027-03-11' out
grep -q '^C .*¥48,000  2027-03-07 to 2027-03-09' out
grep -q 'with ¥2,000 left' out
