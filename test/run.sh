#!/bin/sh
# Runs the built program, $PROGRAM, in an empty folder.
set -e

echo '{"budget": 100000, "beds": {"2027-03-01": 1}}' > workshop.json
cat > applicants.csv <<END
name,student,priority,arrives,departs,travel_cost,hotel_per_night,own_funding,minimum
佐藤 愛子,no,9,2027-03-01,2027-03-02,100000,9000,0,
Bo,yes,8,2027-03-01,2027-03-02,80000,9000,0,
END

"$PROGRAM" allocate workshop.json applicants.csv --save plan.json > out
grep -q '^佐藤 愛子 .*¥100,000  2027-03-01 to 2027-03-02' out

"$PROGRAM" decline plan.json '佐藤 愛子' > out
"$PROGRAM" show plan.json > out
grep -q '^Bo .*¥80,000  2027-03-01 to 2027-03-02' out
grep -q '^Declined: 佐藤 愛子$' out

# If nobody is reading the report, the decline is still saved, and the command says what was lost.
mkfifo pipe
exec 3<> pipe 4> pipe 3<&-
status=0
"$PROGRAM" decline plan.json Bo >&4 2> err || status=$?
echo "exit code $status"
test $status = 3
grep -q 'the report was lost' err
"$PROGRAM" show plan.json > out
grep -q '^Declined: 佐藤 愛子; Bo$' out

# The README's update.
example=$(dirname "$0")/../example
"$PROGRAM" allocate "$example/workshop.json" "$example/applicants.csv" --save example.json > out
"$PROGRAM" decline example.json 'Amara Okafor' > out
"$PROGRAM" update example.json "$example/later_workshop.json" "$example/later_applicants.csv" \
  --preview > out
sed '/^$/,$d' out > changes
diff - changes <<END
New or larger offers
Name         Student  Priority   Minimum      Cash  Bed  Own pocket
Nguyen Minh  yes            75  ¥121,000  ¥121,000  -            ¥0
Yuna Kim     yes            85   ¥96,000   ¥96,000  -            ¥0
END
