#!/bin/sh
# Checks what earlier versions of the program gave: the example's offers, and three saved plans.
set -e
here=$(dirname "$0")

"$PROGRAM" allocate "$here/../example/workshop.json" "$here/../example/applicants.csv" > out
sed '/^Can come/q' out > offers
diff - offers <<END
Offers
Name           Student  Priority   Minimum      Cash  Bed                       Own pocket
Amara Okafor   no             92  ¥250,000  ¥231,424  2027-03-07 to 2027-03-11      ¥7,576
Lucia Ferrari  no             80   ¥80,000   ¥62,121  2027-03-07 to 2027-03-11      ¥7,879
Nguyen Minh    yes            75  ¥106,000  ¥106,000  -                                 ¥0
Sato Haruka    yes            48   ¥40,000   ¥50,455  -                             ¥4,545

Waiting list
Name         Student  Priority   Minimum  With a bed
Mateo Rojas  yes            70  ¥220,000    ¥184,000
Priya Nair   no             61  ¥135,000     ¥99,000

Can come without support: Tom Becker
END

# This plan was saved before a bed could be for just a part of its guest's longest open run.
cp "$here/whole_beds_plan.json" plan.json
"$PROGRAM" decline plan.json A > out
grep -q '^B .*¥50,000  2027-03-09 to 2027-03-11' out
grep -q '^C .*¥48,000  2027-03-07 to 2027-03-09' out
grep -q 'with ¥2,000 left' out

# This plan was saved before there was a hold, so it has none. A has all the cash, and B and S wait.
cp "$here/before_updates_plan.json" plan.json
"$PROGRAM" show plan.json > out
grep -A 1 '^Cash:' out | grep -q '^Students:'

cat > applicants.csv <<END
name,student,priority,arrives,departs,travel_cost,hotel_per_night,own_funding,minimum
A,no,90,2027-03-07,2027-03-11,50000,9000,0,
B,no,60,2027-03-07,2027-03-11,50000,9000,0,
S,yes,10,2027-03-07,2027-03-11,50000,9000,0,
END

echo '{"budget": 86000, "student_places": 1}' > workshop.json
"$PROGRAM" update plan.json workshop.json applicants.csv > out
grep -q '^New or larger offers: none$' out

echo '{"budget": 172000, "student_places": 1}' > workshop.json
"$PROGRAM" update plan.json workshop.json applicants.csv > out
sed '/^B /q' out > offers
diff - offers <<END
New or larger offers
Name  Student  Priority  Minimum     Cash  Bed  Own pocket
S     yes            10  ¥86,000  ¥86,000  -            ¥0

Offers
Name  Student  Priority  Minimum     Cash  Bed  Own pocket
A     no             90  ¥86,000  ¥86,000  -            ¥0
S     yes            10  ¥86,000  ¥86,000  -            ¥0

Waiting list
Name  Student  Priority  Minimum  With a bed
B     no             60  ¥86,000           -
END

# This plan was saved before there was a unit, so it has a unit of 1. A, B and C have ¥50,000 each.
sed 's/150000/150002/' "$here/before_units_plan.json" > plan.json
"$PROGRAM" decline plan.json A > out
grep -q '^B .*¥75,001' out

cp "$here/before_units_plan.json" plan.json
cat > applicants.csv <<END
name,student,priority,arrives,departs,travel_cost,hotel_per_night,own_funding,minimum
A,no,50,2027-03-07,2027-03-11,50000,9000,0,50000
B,no,50,2027-03-07,2027-03-11,50000,9000,0,50000
C,no,60,2027-03-07,2027-03-11,50000,9000,0,50000
END

echo '{"budget": 160500, "cash_unit": 1000}' > workshop.json
"$PROGRAM" update plan.json workshop.json applicants.csv > out
"$PROGRAM" show plan.json > out
diff - out <<END
Offers
Name  Student  Priority  Minimum     Cash  Bed  Own pocket
A     no             50  ¥50,000  ¥53,000  -       ¥33,000
B     no             50  ¥50,000  ¥53,000  -       ¥33,000
C     no             60  ¥50,000  ¥54,000  -       ¥32,000

Waiting list: none

Guesthouse: none

Cash: ¥160,000 offered of ¥160,500, with ¥500 left
Students: 0 offers, with 0 places reserved
END
