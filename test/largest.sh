#!/bin/sh
# Runs the largest season there can be: every date in the calendar, with the largest amounts.
set -eu

awk 'BEGIN {
  split("31 28 31 30 31 30 31 31 30 31 30 31", month_days)
  print "date,rain_mm,use_mm"
  for (year = 0; year <= 9999; year++) {
    month_days[2] = (year % 4 == 0 && (year % 100 != 0 || year % 400 == 0)) ? 29 : 28
    rain = year < 5000 ? "0" : "1000000000"
    for (month = 1; month <= 12; month++)
      for (day = 1; day <= month_days[month]; day++)
        printf "%04d-%02d-%02d,%s,1000000000\n", year, month, day, rain
  }
}' > weather.csv
printf 'date,root_depth_mm\n0000-01-01,0\n9999-12-31,1000000000\n' > roots.csv

rootzone() {
  "$PROGRAM" roots.csv weather.csv --soil-holds 1000 --start-moisture 100 --deep-moisture 100 \
    --allowable-depletion 50 --max-irrigation 1000000000 "$@" > out
}

expect_line() {
  grep -qx -- "$1" out || { echo "expected '$1', but the report ends: $(tail -n 8 out)"; exit 1; }
}

rootzone
expect_line 'No day falls short\.'
# There are 3,652,425 days.
expect_line '- Crop use  *3652425000000000\.00'
# The dry half ends at the limit, with half of 500 million. After that, rain only matches use, and
# the roots reach 500 million more.
expect_line '= Stored at the end  *750000000\.00'

rootzone --daily
[ "$(wc -l < out)" -eq 3652426 ] || { echo "the ledger needs a header, and a row a day"; exit 1; }
# With no roots yet, irrigation has to meet all of the first day's use.
expect_line '0000-01-01,0.00,0.00,0.00,1000000000.00,0.00,1000000000.00,0.00,0.00,0.00,0.00,0.00'

# With the largest step, each watering is a billion, and what has no room drains.
rootzone --irrigation-step 1000000000
expect_line 'No day falls short\.'
if grep '^[0-9-]\{10\}  ' out | grep -qv ' 1000000000\.00$'; then
  echo "a watering isn't a whole step"
  exit 1
fi
expect_line '0000-01-01  *1000000000\.00'

# The first quarter is the record, the second is left to the schedule, and the wet half is booked.
awk 'NR == 1 { print $0 ",irrigation_mm"; next }
  { year = substr($0, 1, 4) + 0; print $0 "," (year < 2500 || year >= 5000 ? "1000000000" : "") }
' weather.csv > replan.csv
mv replan.csv weather.csv

rootzone --today 2500-01-01 --end-moisture 100
expect_line '2500-01-01 to 9999-12-31: irrigate on [0-9,]* days\.'
expect_line 'No day falls short\.'
expect_line '0000-01-01  *1000000000\.00'
expect_line '9999-12-31  *1000000000\.00'
expect_line '= Stored at the end  *1000000000\.00'
