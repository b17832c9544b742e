#!/bin/sh
# Runs each command on 10,000 applicants, and adds up the printed offers for itself. Then it rounds
# 60,000 offers.
set -e

awk 'BEGIN {
  printf "{\"budget\": 300000000, \"student_places\": 2000, \"beds\": {"
  for (day = 1; day <= 28; day++) printf "%s\"2027-03-%02d\": 300", (day > 1 ? ", " : ""), day
  print "}}"
}' > workshop.json

awk 'BEGIN {
  print "name,student,priority,arrives,departs,travel_cost,hotel_per_night,own_funding,minimum"
  for (i = 0; i < 10000; i++) {
    arrives = 1 + i % 17
    fare = 10000 + i * 7919 % 250000
    printf "p%d,%d,%d,2027-03-%02d,2027-03-%02d,%d,9000,0,%d\n",
      i, i % 3 == 0, i % 101, arrives, arrives + i % 13, fare, fare
  }
}' > applicants.csv

# check_offers BUDGET BEDS
# The offers use up the budget exactly, and no night has more guests than beds.
check_offers() {
  "$PROGRAM" show plan.json > report
  sed -e '1,2d' -e '/^$/,$d' -e 's/¥//g' -e 's/,//g' -e 's/2027-03-//g' report > offers
  awk -v budget=$1 -v beds=$2 '
    { cash += $5 }
    $7 == "to" { for (day = $6 + 0; day < $8 + 0; day++) if (++guests[day] > beds) overfull = 1 }
    END { exit overfull || cash != budget }
  ' offers
}

"$PROGRAM" allocate workshop.json applicants.csv --save plan.json > out
check_offers 300000000 300
"$PROGRAM" decline plan.json $(awk 'NR <= 100 { print $1 }' offers) > out
check_offers 300000000 300

# Every fare and minimum rises, the rows are reversed, and 1,000 more people apply.
sed -e 's/300000000/350000000/' -e 's/: 300\([,}]\)/: 320\1/g' workshop.json > larger.json
head -n 1 applicants.csv | tee nobody.csv > later.csv
sed 1d applicants.csv | tac | awk -F, -v OFS=, '
  { $6 += 1000; $9 += 1000; print }
  NR % 10 == 0 { $1 = "late" NR; print }
' >> later.csv
"$PROGRAM" update plan.json larger.json later.csv > out
check_offers 350000000 320

# However many obstacles there are, the message has them all.
status=0
"$PROGRAM" update plan.json larger.json nobody.csv 2> err || status=$?
test $status = 1
test "$(grep -c 'is missing' err)" = 10900

# With a unit, the same people have the same nights. Every minimum is a multiple of 10 here, so
# every offer is one too, and nothing is left.
awk -F, -v OFS=, 'NR > 1 { $9 -= $9 % 10 } { print }' applicants.csv > tens.csv
for unit in 1 10; do
  sed "s/\"budget\"/\"cash_unit\": $unit, &/" workshop.json > unit.json
  rm plan.json
  "$PROGRAM" allocate unit.json tens.csv --save plan.json > out
  check_offers 300000000 300
  awk '{ print $1, $6, $8 }' offers > nights$unit
done
cmp nights1 nights10
awk '$5 % 10 { exit 1 }' offers

# The most rounds: 60,000 offers lose nearly a unit each, and only one other can take it up.
echo '{"budget": 60000000000, "cash_unit": 1000}' > unit.json
head -n 1 applicants.csv > rounds.csv
awk 'BEGIN {
  for (i = 0; i < 60000; i++) printf "p%d,no,1,2027-03-01,2027-03-01,1999,0,0,1000\n", i
  print "far,no,1,2027-03-01,2027-03-01,60000000000,0,0,1000"
}' >> rounds.csv
timeout 20 "$PROGRAM" allocate unit.json rounds.csv > out
grep -q '^far .*¥59,940,000,000' out
