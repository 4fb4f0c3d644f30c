# Reviews

## 2027-01-08, of 0d4547c
Two bugs were found. Neither gives a wrong speed or deadline.

### What was tried
- 1,500 chains of four random surveys on straight track, with uneven spacing, blanks, values on the
  limits, and the zone rules, days and `weekends_off` changed between surveys. Defects, ids, deadlines,
  zones, gaps and exit codes all agreed with a separate model, written after reading the code.
- 300 lines built as drawn, with compound, reverse and the tightest curves, on either rail or neither.
  Gauge, cant and versine were within 0.02 mm of a separate calculation.
- Odd CSV, JSON, numbers and dates; files cut short, doubled or linked; a report piped back in; a full
  disk; the ends of the ranges; and noisy surveys of up to 200,000 readings.
- As a library, `clearance_at` at each millimetre of the example, also with every defect carried.

Unless a case below says otherwise, the standard is the example's and the date is 2027-01-05. The line
is straight, from 0 to 200 m at 50 km/h. Readings are every 2 m, with gauge 1435 and all else 0.

### Bugs
**1. When many defects join, the text report runs to gigabytes.** Here a gauge that hovers at its
tolerance for 10 km wears by 1 mm, and the same track has many small top defects.

    echo '{"from_m":0,"to_m":10000,"speed_kmh":50,"gauge_mm":1435,"chord_m":10}' > tmp/line.json
    readings() { awk -v g=$1 'BEGIN { print "position_m,gauge_mm,cant_mm,top_mm,versine_mm"
      for (i = 0; i <= 40000; i++) printf "%.2f,%d,0,%d,0\n", i/4, i%2 ? 1446 : g, i%2 * 11 }'; }
    readings 1445 > tmp/a.csv; readings 1446 > tmp/b.csv
    tmp/main tmp/a.csv --line tmp/line.json --standard example/standard.json --date 2027-01-05 --json > tmp/a.json
    tmp/main tmp/b.csv --line tmp/line.json --standard example/standard.json --date 2027-02-05 --previous tmp/a.json | wc -lc

- Right: a report of a few megabytes that a person can read. It has 2.5 MB to say, and README.md
  allows 2.5 GB of memory for following fifty times as many defects.
- Seen: 3,091,623,788 bytes in 20,014 lines, using 5.9 GB of memory and 8 to 14 s. Each defect's row is
  about 150,000 characters wide, and in all but one those are nearly all spaces. With `--json` the same
  run writes 5.8 MB in 0.1 s.
- Random noise does it too. Take readings every 0.25 m, whose gauge averages 1445 and then 1448, with
  a standard deviation of 0.5 mm for gauge and 5 mm for top. The second text report is 4 MB for 2 km,
  521 MB for 20 km and 3.4 GB for 50 km. Longer lines weren't tried, to spare the machine's memory.

**2. Minor: readings are refused if two of the other columns share a name.** The header is
`position_m,gauge_mm,cant_mm,top_mm,versine_mm,note,note`, and the rows are like `0,1435,0,0,0,a,b`.

- Right: PASSED, and exit code 0, as with `note,note2`. NOTES.md says that other columns are ignored.
- Seen: "two columns have the same name, on line 1", no report, and exit code 2.

### For the owner to decide
Each of these was seen, and keeps to the written rules, but could hurt a user.

1. **A short dropout clears a closure.** With readings every 0.25 m, gauge 1470 at 101 m is D1, 100.75
   to 101.25 m, CLOSED. The next day, with that as the previous report, gauge is blank from 100.25 to
   101.75 m. D1 is cleared and the line is PASSED, though nothing on D1's track has a gauge value. The
   values at 100 and 102 m are within `max_spacing_m`, so it counts as measured. Surveying again every
   2 m does the same. Should clearing a defect need a value on its own track?
2. **A weekend deadline from a previous report doesn't move** (the open question in NOTES.md). Gauge
   1447 at 20 m on 01-04, without `weekends_off`, is due on Sunday 04-04. Followed on Monday 04-05 with
   the field on, it's OVERDUE, which is what the ticket complains of.
3. **A small drift in position restarts a deadline.** With readings every 0.25 m, gauge 1453 at 100 m is
   D1, due on 02-02. Found at 100.5 m on 02-05, it's a new D2 that's due on 03-05. D1 is cleared, and
   nothing is overdue. README.md asks for the same marks, but a measuring wheel can drift this far.
4. **Another line's report is accepted.** The example's survey follows a 200 m line's report, and lists
   that line's closure as cleared. Its own defects are all new, with fresh deadlines.
5. **Damaged readings that are still valid CSV can pass bad track.** A file whose last row,
   `200,1435,0,0,35`, is cut short after the `3` is PASSED. So is one with readings every 1 m, gauge 1470
   at 101 m, and a ditto mark (`"`) in a notes column at both 100 and 101 m, since the two marks quote
   the bad row. Should a last row with no line ending, or a line break in a cell, be refused?

These limits were settled by earlier tickets, and behave as README.md says:

- **A change of standard.** Gauge 1447 at 100 m and 1429 at 102 m is one defect. With every tight limit
  then made 4 mm, it's carried at 50 km/h, though the same readings would now close the track.
- **Twist beside a gap.** Cant that goes from -10 to +10 mm across a gap from 98 to 106 m gets no
  defect or zone. The gap is listed.
- **Permanent gaps.** A defect from 18 to 182 m, with gauge 1470 at 180 m, is repaired throughout. One
  blank at 20 m keeps the whole line CLOSED.
- **A survey's ends.** A closure at 200 m gets no margin beyond the line's end.

## 2027-01-08, of cbb4a8a
This looked where the review above didn't, and found no new bug. The code hasn't changed since then, so
that review's bugs and questions are still open.

### What was tried
- 1,000 chains of three random surveys on curved lines, with gaps, blanks and shuffled rows. Each was
  also seen from the other end, moved to straddle the datum, and moved to each end of the range of
  positions. Defects, deadlines, zones and gaps were the same each way. Following a report with its own
  readings changed no defect or zone. Zones ended at signs, and they and the track between them were
  long enough.
- 6,000 lines of the tightest curves, with chords from 1 mm to 20 m, transitions down to 1 mm and gauges
  up to 100 m. None panicked, and each report could be followed.
- 5,000 spellings of a measurement. Each was read and printed exactly, or refused. Some valid exponents
  are refused, so `1.5e1` is bad input though `15e-1` isn't. So is a Windows-1252 letter or an unquoted
  inch mark in a notes column.
- A million readings on 5,000 reverse curves, and noisy ones with eight twist lengths or with zones from
  no length to the whole line. Each took under 3 s and 450 MB. A curve for every metre took 16 s.
- The library from another project, by `stet add` and README.md's sample, with previous reports built
  by hand. Also repeated and misspelled options, and a report that another program had reformatted.

### For the owner to decide
Each of these was seen, and keeps to the written rules, but could hurt a user. The standard, date, line
and readings are as in the review above.

1. **A second `--previous` silently replaces the first.** One gang measures 0 to 110 m, and finds gauge
   1470 at 50 m. Another measures 90 to 200 m, and finds it at 150 m. The next day, with no readings and
   `--previous a.json --previous b.json`, only the closure at 150 m is carried. The one at 50 m is neither
   listed nor cleared, and its track is only unmeasured. Should a repeated option be refused?
2. **Following an older report by mistake loses a closure, and reuses its id.** On 01-05, gauge 1447 at
   20 m is D1. On 02-05, gauge 1470 at 100 m is D2, CLOSED. On 02-06, a survey of 0 to 60 m follows the
   report of 01-05. The closure is gone, and D2 is now top 12 at 40 m. The text report names the survey
   that it follows, but the JSON doesn't, so another program can't notice. Should it?
3. **Easing a tolerance can block the report of a new closure.** Gauge 1447 at 20 m is D1. The wide
   tolerance then becomes 12 mm, and the next survey has a blank gauge at 20 m and 1470 at 100 m. It's
   refused for D1, with exit code 2, so nothing tells of the closure. Leaving out `--previous` would lose
   every known deadline, and README.md gives no other way out.
4. **Closures spread over sound track.** Gauge 1470 at 40, 98 and 158 m makes 12 m of defects, and closes
   all 200 m. The track between their zones, and out to each end, is shorter than `shortest_m`, and takes
   a closure as it would any other speed. That's safe, but could close a terminus or a crossover.

These two limits in README.md weren't in the review above, and behave as it says:

- **Permanent speed limits.** Gauge 1453 on a curve of 25 m radius gets a zone of 30 km/h, and the rest
  of the curve is passed at 50 km/h. Nothing in the report says that a lower limit may apply.
- **Lifting a zone.** Cant 14 at 100 m gives a 10 km/h zone that lists only the twist, and not the cant
  defect that causes it.
