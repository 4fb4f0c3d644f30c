# Tram Track Condition Bands

A tram operator measures its rails every short distance along a line. One such run is a *survey*, and
what's measured at one position is a *reading*. This program compares a survey with the line's design
and with the operator's tables, and tells the engineers:

- where the track has defects, and by when each has to be repaired
- where trams have to slow down, and which defects have to be fixed to lift each of those *zones*
- which track wasn't measured, and so can't be passed as fit

It can also follow each defect from one survey to the next. It's a library, with a small command that
drives it.

## What it looks for
There are five kinds of *fault*.

- **Gauge** is the spacing of the rails, which may be too wide or too tight.
- **Cant** is the height of one rail above the other. A curve is usually designed to have some.
- **Twist** is the change in cant over a short length of track. It's calculated, and not measured.
- **Top** is the height of the track above or below its designed level.
- **Alignment** is how well the track keeps to its designed course. It's measured by the *versine*. A
  straight line called a *chord* is laid between two points on a rail, and the versine is the distance
  from its middle to the rail.

A reading is *bad* if it differs from the design by more than the operator's tolerances. Consecutive
bad readings of one fault make one *defect*. The tables give each defect a speed and an urgency, which
is routine, priority, urgent or immediate. Where different faults coincide, each goes up one urgency.
Track is *passed* where it has no defect, no zone and no gap in its measurements.

## Running it
The command takes the readings, the line's design, the operator's tables (the *standard*) and the
survey's date. To build it and assess the example, run this in the project's folder:

    stet build
    tmp/main example/readings.csv --line example/line.json --standard example/standard.json --date 2027-01-05

It prints this report:

    Survey of 2027-01-05, 0 to 400 m at 50 km/h: NOT PASSED
    291 of 400 m passed

    Defects
    id  fault      where (m)   worst                     allows   urgency    repair by   coincides with
    D1  top        58 to 64    -13 mm at 62              50 km/h  routine    2027-04-05
    D2  gauge      186 to 196  +18 mm at 192             30 km/h  urgent     2027-01-12  D3
    D3  alignment  190 to 196  +12.99 mm at 194          50 km/h  priority   2027-02-02  D2
    D4  twist      228 to 240  -15 mm over 2 m from 232  10 km/h  immediate  2027-01-05  D5
    D5  cant       230 to 234  +12 mm at 232             50 km/h  priority   2027-02-02  D4

    Restriction zones
    where (m)   speed    fix to lift
    175 to 215  30 km/h  D2
    215 to 250  10 km/h  D4

    Unmeasured track
    where (m)   not checked for
    320 to 344  gauge, cant, top, alignment, twist
    370 to 374  alignment

So the gauge is 18 mm too wide at 192 m, and has to be repaired by 12 January. Until it is, trams are
held to 30 km/h from 175 to 215 m. The example's limits are made up, and aren't any operator's.

`--json` writes the same for other programs, along with the stretches that passed. The exit code is
0 if the whole line is passed, 1 if it isn't, 2 for bad input, and 3 if the report couldn't be
written. An option that takes a value is bad input if it's given more than once, even with the same
value. Repeating `--json` changes nothing.

## The inputs
[example/](example) has a file of each kind. Metres may have three decimal places, and millimetres two. Left
and right are as seen when facing higher positions.

**Readings** are CSV, in any order. A blank cell is a value that wasn't measured. Each of the five
columns below has to be there once. Any others are ignored, and may share a name. A cell may be
quoted, but the readings are refused if any cell holds a line break, even in the header or in a column
of notes. Otherwise two ditto marks (`"`) would hide the rows between them.

| Column | Meaning |
|-|-|
| `position_m` | Distance along the line |
| `gauge_mm` | Spacing of the rails |
| `cant_mm` | Height of the left rail above the right. Twist is calculated from this |
| `top_mm` | Height of the track above its designed level |
| `versine_mm` | Alignment: the offset at the middle of the line's chord, positive when bending right |

**The line** is JSON, and has its ends, speed, nominal gauge, measuring chord and curves. A curve's ends
include its *transitions*, along which it eases in and out. Its `cant_mm` is how far the outer rail is
raised, and its `widening_mm` is added to the gauge. Cant, widening and transitions may be left out.
For a compound or reverse curve, overlap two curves by exactly the transition that they share. If a
survey starts or ends in a curve, give the curve's real ends, since all other track is taken to be
straight.

The chord is laid on one rail, so there are two ways to give a radius.

- Most drawings give **the centre line's** radius. To use that, set the line's `versine_rail` to
  `"left"` or `"right"`, for the rail that's measured all along the line. Radii, transitions and all
  positions are then the centre line's, and that rail runs half of `gauge_mm` to its side, whatever
  the widening and cant. So the left rail is the outer one on a right-hand curve, and the inner one on
  a left-hand curve.
- To use **the measured rail's** own radius, give it as `radius_m`, and leave `versine_rail` out.

On a 25 m curve with a 10 m chord, the two differ by about 15 mm of versine. A curve is refused if
`radius_m`, or the named rail's radius, is less than the chord.

**The standard** is JSON too, and holds the operator's tables.

| Field | Meaning |
|-|-|
| `max_spacing_m` | Track between values that are further apart than this is unmeasured. It can't be greater than the shortest twist length |
| `twist_lengths_m` | The lengths to take twist over. Each `twist_mm` has a limit for each |
| `tolerances` | A deviation from the design that's beyond these is a defect |
| `bands` | From best to worst. The first whose limits a deviation is within gives its speed and urgency. Beyond the last, the track is closed and the repair is immediate |
| `repair_days` | The days from the survey that each urgency allows |
| `zones` | The margin around a defect, the interval at which signs go, and the shortest zone or gap between zones |
| `weekends_off` | `true` or `false`, which is the default. If it's `true`, a deadline on a Saturday or a Sunday moves to the Monday after |

With `weekends_off`, the days in `repair_days` are still calendar days, and a public holiday is an
ordinary day. Only the date that they end on moves. Both reports give the moved date, and the repair
is overdue from the day after it. A survey may be dated on any day. Two kinds of deadline never move:

- An immediate repair's deadline stays, even if it's immediate only because faults coincide.
- A deadline that's taken over from a previous report stays, since a known defect's repair is never
  put off. So after the field is turned on, known defects may still be due at a weekend. After it's
  turned off, a date that was moved to a Monday is still handed on as that Monday.

## From one survey to the next
`--previous FILE` takes the last survey's JSON report, whether or not that was made with this option.
Here the second survey checks some repairs, and measures only the track from 180 to 260 m.

    tmp/main example/readings.csv --line example/line.json --standard example/standard.json --date 2027-01-05 --json > tmp/first.json
    tmp/main example/next_readings.csv --line example/line.json --standard example/standard.json --date 2027-01-20 --previous tmp/first.json

The second command prints this report:

    Survey of 2027-01-20, 0 to 400 m at 50 km/h: NOT PASSED
    46 of 400 m passed
    1 repair overdue
    Follows the survey of 2027-01-05

    Defects
    id  fault  where (m)   worst          allows   urgency   repair by           status   first seen  continues  coincides with
    D1  top    58 to 64    -13 mm at 62   50 km/h  routine   2027-04-05          carried  2027-01-05  D1
    D2  gauge  186 to 196  +18 mm at 192  30 km/h  priority  2027-01-12 OVERDUE  repeat   2027-01-05  D2
    D6  top    250 to 254  +12 mm at 252  50 km/h  routine   2027-04-20          new      2027-01-20  none

    Cleared defects
    id  fault      where (m)
    D3  alignment  190 to 196
    D4  twist      228 to 240
    D5  cant       230 to 234

    Restriction zones
    where (m)   speed    fix to lift
    175 to 210  30 km/h  D2

    Unmeasured track
    where (m)   not checked for
    0 to 180    gauge, cant, top, alignment, twist
    260 to 400  gauge, cant, top, alignment, twist

Without `--previous`, the defects are numbered from D1, and the reports say nothing of following. With
it, these rules apply.

- **Carried.** An earlier defect is carried if any of its track is now unmeasured for its fault. It's
  also carried if the survey steps over it, with no value for its fault strictly between its ends and
  none at its worst position. For twist, that's a value for cant. A carried defect counts as one more
  bad reading, with all its old track and its old worst value, which today's standard grades. A
  defect that includes one has the status `carried`.
- **Repeat or new.** A defect continues every earlier defect of its fault that it overlaps, and is
  new if there are none. It has the earliest of their first-seen dates, and the earliest of their
  deadlines and its own, even if it has become less urgent. It's overdue from the day after that.
- **Cleared.** An earlier defect that nothing continues is listed once as cleared, and doesn't stop
  track being passed.
- **Ids.** In order along the line, each defect takes the lowest id that it continues and that isn't
  yet taken, or else the next number that the chain of reports has never used.

In the text report, a `continues` list of more than 30 characters is written whole, but doesn't widen
its column. Two spaces separate it from any next cell.

In the JSON, each defect gains `status`, `first_seen`, `is_overdue` and `continues`, and the report
gains `next_id` and `cleared`. Write it to a new file, since the shell empties a file before the
command can read it.

A previous report is bad input if:

- it isn't such a report, repeats an id, has a defect that doesn't start before it ends, or has a
  `next_id` that isn't above all its ids, including those that are cleared or continued
- it's dated after this survey
- one of its defects isn't wholly on today's line. To measure only a part, keep the whole line and
  give fewer readings
- a carried defect is within today's tolerances, or today's standard lacks its twist length

## Limits to allow for
- **Permanent speed limits.** A survey has one line speed. A zone never replaces a lower permanent
  limit, such as a curve's, so keep to whichever is slower.
- **Twist beside a gap.** Gaps keep their exact endpoints, and aren't widened for twist. A twist with
  one end in a gap isn't seen, even though the track at its other end may be passed.
- **Lifting a zone.** A zone lists only defects that are too bad for the line's speed, so it may leave
  out the mild cant defect that causes a twist. A repair that just moves the twist along hasn't
  fixed it.
- **A survey's ends.** Zones stop there, and so do their margins. Where a line is surveyed in parts,
  the parts should overlap.
- **The same marks.** Defects are followed by position alone, so both surveys must measure positions
  from the same marks. A report doesn't name its line, so another line's may be accepted.
  Positions that drift by a defect's length clear it, and it comes back with a new id and deadline.
- **The latest report.** Follow only the latest report. An older one loses the defects that were found
  since, and reuses their ids.
- **Short dropouts.** A dropout within `max_spacing_m` can still hide part of a longer defect, since
  one value on its track is then enough to clear it. So keep that field close to the real spacing.
- **A file cut short.** The last row of the readings needs no line ending, so a file that's cut short
  inside its last cell can't be told from a whole one.
- **Permanent gaps.** A defect that reaches into a permanent gap stays until that's measured by hand.
- **A change of standard.** A carried defect keeps only its worst value. After the standard changes,
  another of its readings may have become the worst, and that isn't seen until the track is measured
  again. If an eased standard gets a survey refused for a carried defect, measure that defect's track,
  or use the old standard until then.
- **Closures spread.** A closure spreads over short pieces of sound track, as any other speed does.

[NOTES.md](NOTES.md) has the finer rules.

## Using the library
Add this folder to your project with `stet add DIR tram/trambands`. [trambands.stet](trambands.stet)
lists all that it offers. It reads and writes no files, which is left to its caller.

```stet
import time
import tram/trambands { Clearance, Line, Standard, Survey, assess, read_csv }

pub fn clearance_at_depot(line: Line, tables: Standard, csv: Str, date: time.Date) -> Clearance {
  assessment = assess(Survey(line, date, read_csv(csv)), tables)
  assessment.clearance_at(192.5)
}
```

An `Assessment` has the lists `repairs`, `zones`, `unmeasured` and `passed`. `text_report` and
`json_report` write it as the command does.

To follow a JSON report, call `assess(survey, standard, read_report(text))`. Each repair has its `id`,
its `history` and `is_overdue_on(date)`, and the assessment has `cleared` and `next_id`. `ids_of`
turns the indexes that a zone or a repair lists into ids.

## What's proved
The compiler proves that the rules below hold of whatever `assess` returns, for any survey, standard
and previous report. A bad reading *affects* the track as far as the next value on each side, up to
`max_spacing_m` away, and a twist affects its whole length too. src/evidence.stet defines those words,
and src/proved.stet has the harm that's ruled out.

- **Speeds.** Track that a reading affects never gets a higher speed than the tables allow for that
  reading. That includes twist from each reading, both ways, and the line's very end.
- **Defects.** Every bad reading is in a defect of its fault that covers its track, and is at least as
  strict and as urgent. A defect has only track that bad readings or carried defects affect. It takes
  its speed and urgency from its worst reading, which is a real or carried one. That speed is the
  highest whose limits the reading meets. If it meets none, the track is closed.
- **Repairs.** A defect goes up one urgency, as far as immediate, exactly when a different fault
  overlaps it, and lists exactly those defects. Going up never puts a repair off. The deadline is the
  table's for that urgency, unless a defect that it continues was due sooner. It's never later than
  any of its bad readings allows, apart from the wait for Monday with `weekends_off`.
- **Weekends.** With `weekends_off`, the table's date moves from a Saturday or a Sunday to the Monday
  after, unless the repair is immediate. No other date moves, and without the field none does. With
  it, a repair is due at a weekend only if it's immediate, or keeps a date from the previous report.
- **Following.** Wherever an earlier defect's track still has that fault, or is listed as unmeasured
  for it, a defect covers that spot, continues the earlier one and is due no later. If the survey has
  no value for its fault on its own track, that goes for all of it, and the line isn't passed. All of
  a carried defect's track is held to the speed that today's tables allow its old worst value. Each
  defect's status and first-seen date, which defects it continues, and which are cleared, are exactly
  as given under "From one survey to the next".
- **Ids.** They follow the rule in that section, and no two defects share one. An id that's below the
  previous report's `next_id` only goes to a defect that continues it.
- **Zones.** They never overlap, and merging never raises a speed. Each zone has the speed of a defect
  that it lists, and is at least `shortest_m` long, or is the whole line. A defect's speed holds over
  its own track and its margins, lengthened to `shortest_m` and then out to the signs, as far as the
  line goes. Where that leaves one speed for at least `shortest_m`, the track gets exactly that speed,
  and no zone if it's the line's.
- **Lifting.** Fixing a zone's listed defects returns all of it to the line's speed, and leaving any
  of them doesn't. This assumes that each repair removes its own defect and changes no other.
- **Unmeasured track.** The list is exact to the millimetre for all five faults, including runs of
  cant that are too short for twist, and each entry is a whole gap. Such track is never passed, and
  `clearance_at` never calls it measured. Whatever the standard, track that goes further than its
  shortest twist length without a value for cant is unmeasured for twist.
- **Passing.** Track is passed exactly where it has no defect, zone or gap, so a sound line that's
  fully measured is passed, unless the survey steps over a known defect.
- **Refusals.** `Survey` refuses only a reading that's off the line or repeated. `assess` refuses only
  a line that's too fast for the tables, a date too near the calendar's end, or a previous report
  that it can't follow. That's one that's dated after the survey, has a defect off the line, has a
  carried defect that today's standard can't grade, or has a `next_id` above 2^62.

The proofs have these limits.

- They count track as measured wherever its values are no more than `max_spacing_m` apart. So one
  good value on a known defect's track can clear it, even a closure whose worst spot wasn't read.
- They're about calls that return, and don't rule out a panic or running out of memory.
- They share a few short definitions with the code, so a slip in one could go unnoticed by them. Those
  include that a blank cell gives no value, when two stretches overlap, and the order of the urgencies.

## What's only tested
Nothing in this list is proved, except where it says so.

- **The design.** The proofs take as given the gauge, cant and versine that a curve should have. Tests
  check those, that track which is built as drawn has no alignment defect whichever rail is measured,
  and which curves are too tight for a named rail.
- **Files and the command.** The proofs end at the `Assessment`. Tests check the reading of the files,
  both reports and the exit code. They check that every row of the readings is used or refused, and
  that a damaged report or an option with a second value is refused.
- **Following.** Each step of a chain is proved, but handing its defects and its next id on through
  the JSON is only tested. So are which repairs are overdue, and the order of `continues` and
  `cleared`.
- **Defects.** Tests check that a good reading keeps two defects apart, which reading in a defect's
  worst band is named, and that a twist with neither end on a reading is held to its speed too.
- **Zones.** A lone defect's zone is proved to cover its margins, and to go less than one sign
  interval further than it needs to at each end. Its exact ends are only tested. Tests also check that
  zones end at signs, that the track between them is long enough, and that a short piece takes the
  faster of its slower neighbours' speeds.
- **Unmeasured track.** Tests check the list's order, and that faults with the same gap share an entry.
- **Weekends.** Tests check that `weekends_off` changes nothing in a report but deadlines and which
  repairs are overdue.
- **Quick answers.** Tests check that `clearance_at` is quick enough to ask all along a line with many
  zones, defects and gaps.

Whole assessments are compared with a slow model, on random curves, rails, spacings, standards and
line speeds, and both reports of such surveys are read back. The model builds the rail's shape and
lays a chord on it, and the versines agree to 0.01 mm. It also follows chains of up to four surveys,
with the standard revised between some of them.

A script runs a chain of surveys with up to a million readings. That many take about a second, or about
3 s and 850 MB if nearly all of them are bad. Following two million separate defects takes 5 to 10 s
and about 1.8 GB. Another script joins 20,000 defects into one, and checks that the text report stays
under 4 MB.

To check it all yourself, run `stet prove --thorough`, and then `stet test --thorough --scripts`.

## What's checked at run time
The rules that a line and a standard have to meet, and the range of each number, are checked as
they're read or built. Reading one that breaks a rule fails with the reason, and building one in code
panics.
