#!/bin/sh
# Runs the built program on 10 km of worn track, where 20,000 gauge defects join into one.
set -eu
. "$(dirname "$0")/helpers.sh"

cat > line.json <<'END'
{"from_m": 0, "to_m": 10000, "speed_kmh": 50, "gauge_mm": 1435, "chord_m": 10}
END
write_standard_with_spacing 2

# Every second reading has a bad gauge and top. The rest have the gauge that's given first.
report_with_gauge() {
  awk -v gauge="$1" 'BEGIN {
    print "position_m,gauge_mm,cant_mm,top_mm,versine_mm"
    for (i = 0; i <= 40000; i++) printf "%.2f,%d,0,%d,0\n", i / 4, (i % 2 ? 1446 : gauge), i % 2 * 11
  }' > readings.csv
  shift
  "$PROGRAM" readings.csv --line line.json --standard standard.json "$@" || [ $? = 1 ]
}

report_with_gauge 1445 --date 2027-01-05 --json > first.json
report_with_gauge 1446 --date 2027-01-06 --previous first.json > report
size=$(wc -c < report)
[ "$size" -lt 4000000 ] || { echo "the report has $size bytes"; exit 1; }
expect "defects" "$(grep -c '^D[0-9]' report)" 20001

# The gauge defects had the odd ids, and the top defects that it coincides with keep the even ones.
ids_from() {
  awk -v first="$1" 'BEGIN { for (n = first; n <= 40000; n += 2) printf "%sD%d", (n > 2 ? ", " : ""), n }'
}

echo "$(ids_from 1)  $(ids_from 2)" > expected
grep '^D1 *gauge' report | sed 's/.*2027-01-05  //' | cmp - expected
