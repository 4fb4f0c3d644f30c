#!/bin/sh
# Runs the built program on a 250 km line with a million readings, given from the far end.
set -eu
. "$(dirname "$0")/helpers.sh"

cat > line.json <<'END'
{"from_m": 0, "to_m": 250000, "speed_kmh": 50, "gauge_mm": 1435, "chord_m": 10}
END
write_standard_with_spacing 0.25

# The gauge is far too wide in the middle of each 100 m, and one reading is missing.
awk 'BEGIN {
  print "position_m,gauge_mm,cant_mm,top_mm,versine_mm"
  for (i = 1000000; i >= 0; i--) {
    if (i != 777777) printf "%.2f,%d,%d,0,0\n", i / 4, (i % 400 == 200 ? 1460 : 1435), i % 3
  }
}' > readings.csv

exit_code_of_report_to() {
  code=0
  "$PROGRAM" readings.csv --line line.json --standard standard.json --date 2027-01-05 > "$1" \
    || code=$?
  echo "$code"
}

expect "exit code" "$(exit_code_of_report_to report)" 1
expect "defects" "$(grep -c '^D[0-9]* *gauge .*+25 mm.*CLOSED *immediate' report)" 2500
expect "zones" "$(grep -c '^[0-9]*35 to [0-9]*65 *CLOSED *D[0-9]*$' report)" 2500
expect "gap" "$(tail -n 1 report)" "194444 to 194444.5  gauge, cant, top, alignment, twist"
expect "total" "$(sed -n 2p report)" "175000 of 250000 m passed"

if [ -w /dev/full ]; then
  expect "exit code when the disk is full" "$(exit_code_of_report_to /dev/full)" 3
fi

json_on() {
  "$PROGRAM" readings.csv --line line.json --standard standard.json --json --date "$@" \
    || [ $? = 1 ]
}

count_in() { tr ',' '\n' < "$1" | grep -c "$2"; }

# The next day, every other reading is too wide.
json_on 2027-01-05 > first.json
awk 'BEGIN {
  print "position_m,gauge_mm,cant_mm,top_mm,versine_mm"
  for (i = 0; i <= 1000000; i++) printf "%.2f,%d,0,0,0\n", i / 4, (i % 2 ? 1435 : 1460)
}' > readings.csv
json_on 2027-01-06 --previous first.json > second.json
expect "repeats" "$(count_in second.json '"status":"repeat"')" 2500
expect "overdue" "$(count_in second.json '"is_overdue":true')" 2500

# Then the first half is repaired, and the rest is measured only in scraps, with many gaps between.
awk 'BEGIN {
  print "position_m,gauge_mm,cant_mm,top_mm,versine_mm"
  for (i = 0; i <= 1000000; i++) if (i < 500000 || i % 4 < 2) printf "%.2f,1435,0,0,0\n", i / 4
}' > readings.csv
json_on 2027-01-07 --previous second.json > third.json
expect "carried" "$(count_in third.json '"status":"carried"')" 250000
expect "carried or cleared" "$(count_in third.json '{"id":')" 500001
expect "next id" "$(count_in third.json '"next_id":"D500002"')" 1
