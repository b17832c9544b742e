#!/bin/sh
# Runs the built program, $PROGRAM, in an empty folder.
set -e

echo '{"budget": 100000, "beds": {"2027-03-01": 1}}' > workshop.json
cat > applicants.csv <<END
name,student,priority,arrives,departs,travel_cost,hotel_per_night,own_funding,minimum
佐藤 愛子,no,9,2027-03-01,2027-03-02,100000,9000,0,
Bo,yes,8,2027-03-01,2027-03-02,80000,9000,0,
END

"$PROGRAM" allocate workshop.json applicants.csv --save plan.json > out
grep -q '^佐藤 愛子 .*¥100,000  2027-03-01 to 2027-03-02' out

"$PROGRAM" decline plan.json '佐藤 愛子' > out
"$PROGRAM" show plan.json > out
grep -q '^Bo .*¥80,000  2027-03-01 to 2027-03-02' out
grep -q '^Declined: 佐藤 愛子$' out

# If nobody is reading the report, the decline is still saved, and the command says what was lost.
mkfifo pipe
exec 3<> pipe 4> pipe 3<&-
status=0
"$PROGRAM" decline plan.json Bo >&4 2> err || status=$?
echo "exit code $status"
test $status = 3
grep -q 'the report was lost' err
"$PROGRAM" show plan.json > out
grep -q '^Declined: 佐藤 愛子; Bo$' out

# The README's first example, with a unit.
example=$(dirname "$0")/../example
sed 's/"budget"/"cash_unit": 1000, &/' "$example/workshop.json" > workshop.json
"$PROGRAM" allocate workshop.json "$example/applicants.csv" > out
grep -q 'with ¥0 left' out
sed '/^Priya/q' out > offers
diff - offers <<END
Offers
Name           Student  Priority   Minimum      Cash  Bed                       Own pocket
Amara Okafor   no             92  ¥250,000  ¥232,000  2027-03-07 to 2027-03-11      ¥7,000
Lucia Ferrari  no             80   ¥80,000   ¥62,000  2027-03-07 to 2027-03-11      ¥8,000
Nguyen Minh    yes            75  ¥106,000  ¥106,000  -                                 ¥0
Sato Haruka    yes            48   ¥40,000   ¥50,000  -                             ¥5,000

Waiting list
Name         Student  Priority   Minimum  With a bed
Mateo Rojas  yes            70  ¥220,000    ¥184,000
Priya Nair   no             61  ¥135,000     ¥99,000
END
