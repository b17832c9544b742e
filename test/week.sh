#!/bin/sh
# Allocates week-long workshops at the default steps. Each has to reach the total priority that an
# earlier version found, which only gave people their longest open run. They take well under a
# second each, and the time limit leaves room for a slow machine.
set -e

# check APPLICANTS VISITORS BEDS SPREAD PRIORITY
# The visitors stay for six months, and the others' dates differ by less than SPREAD days.
check() {
  awk -v people=$1 -v visitors=$2 -v beds=$3 'BEGIN {
    printf "{\"budget\": %d, \"student_places\": %d, \"beds\": {", people * 50000, people / 10
    split("31 28 31 30 31 30", days)
    for (month = 1; month <= 6; month++) for (day = 1; day <= days[month]; day++) {
      count = month == 3 && day >= 7 && day < 14 ? beds : visitors / 2
      printf "%s\"2027-%02d-%02d\": %d", (month + day > 2 ? ", " : ""), month, day, count
    }
    print "}}"
  }' > workshop.json

  awk -v people=$1 -v visitors=$2 -v spread=$4 'BEGIN {
    print "name,student,priority,arrives,departs,travel_cost,hotel_per_night,own_funding,minimum"
    for (i = 0; i < people; i++) {
      printf "p%d,%d,%d,2027-03-%02d,2027-03-%02d,%d,%d,%d,\n",
        i, i % 3 == 0, 1 + i * 37 % 100, 7 + i % 7 % spread, 14 - i % 5 % spread,
        20000 + i * 79193 % 230000, 7000 + i % 4 * 2000, i % 11 * 3000
    }
    for (i = 0; i < visitors; i++) {
      printf "v%d,no,100,2027-01-%02d,2027-06-30,90000,9000,0,%d\n", i, 1 + i, 400000 + i * 200000
    }
  }' > applicants.csv

  timeout 10 "$PROGRAM" allocate workshop.json applicants.csv > report
  priority=$(sed -e '1,2d' -e '/^$/,$d' report | awk '{ total += $3 } END { print total }')
  echo "$*: found $priority"
  test "$priority" -ge "$5"
}

check 60 0 8 1 1814
check 60 0 8 3 1909
check 150 0 30 1 4766
check 150 0 10 3 4550
check 300 0 0 3 8508
check 300 0 40 1 9019
check 300 0 40 3 9522
check 60 4 8 3 2058
check 300 4 40 3 9683
