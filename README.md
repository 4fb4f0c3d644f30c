# Tram Track Condition Bands

A library, and a small command, that turn measurements along a tram line into distinct defects with
repair deadlines, speed restriction zones, the defects to fix to lift each zone, and a list of the
track that wasn't measured.

## Running it

    stet build
    tmp/main example/readings.csv --line example/line.json --standard example/standard.json --date 2027-01-05

    Survey of 2027-01-05, 0 to 400 m at 50 km/h: NOT PASSED
    291 of 400 m passed

    Defects
    id  fault      where (m)   worst                     allows   urgency    repair by   coincides with
    D1  top        58 to 64    -13 mm at 62              50 km/h  routine    2027-04-05
    D2  gauge      186 to 196  +18 mm at 192             30 km/h  urgent     2027-01-12  D3
    D3  alignment  190 to 196  +12.99 mm at 194          50 km/h  priority   2027-02-02  D2
    D4  twist      228 to 240  -15 mm over 2 m from 232  10 km/h  immediate  2027-01-05  D5
    D5  cant       230 to 234  +12 mm at 232             50 km/h  priority   2027-02-02  D4

    Restriction zones
    where (m)   speed    fix to lift
    175 to 215  30 km/h  D2
    215 to 250  10 km/h  D4

    Unmeasured track
    where (m)   not checked for
    320 to 344  gauge, cant, top, alignment, twist
    370 to 374  alignment

`--json` writes the same for other programs, along with the stretches that passed. The exit code is
0 if the whole line is passed, 1 if it isn't, 2 for bad input, and 3 if the report couldn't be
written. The example's limits are made up, and aren't any operator's.

## The inputs
[example/](example) has one of each. Metres may have three decimal places, and millimetres two. Left
and right are as seen when facing higher positions.

**Readings** are CSV, in any order. A blank cell is a value that wasn't measured.

| Column | Meaning |
|-|-|
| `position_m` | Distance along the line |
| `gauge_mm` | Spacing of the rails |
| `cant_mm` | Height of the left rail above the right. Twist is calculated from this |
| `top_mm` | Height of the track above its designed level |
| `versine_mm` | Alignment: the offset at the middle of the line's chord, positive when bending right |

**The line** has its ends, speed, nominal gauge, measuring chord and curves. A curve's ends include
its transitions, and its `cant_mm` is how far the outer rail is raised. Cant, widening and
transitions may be left out. For a compound or reverse curve, overlap two curves by exactly the
transition that they share. If a survey starts or ends in a curve, give the curve's real ends, since
all other track is taken to be straight.

**The standard** holds the operator's tables.

| Field | Meaning |
|-|-|
| `max_spacing_m` | Track between values that are further apart than this is unmeasured |
| `twist_lengths_m` | The lengths to take twist over. Each `twist_mm` has a limit for each |
| `tolerances` | A deviation from the design that's beyond these is a defect |
| `bands` | From best to worst. The first whose limits a deviation is within gives its speed and urgency. Beyond the last, the track is closed and the repair is immediate |
| `repair_days` | The days from the survey that each urgency allows |
| `zones` | The margin around a defect, the interval at which signs go, and the shortest zone or gap between zones |

[NOTES.md](NOTES.md) has the finer rules, and the open questions.

## Using the library
Only src/main.stet reads or writes anything. From a module in src/:

```stet
import time
import ./assessment { Clearance, assess }
import ./design { Line }
import ./standard { Standard }
import ./survey { Survey, read_csv }

pub fn clearance_at_depot(line: Line, tables: Standard, csv: Str, date: time.Date) -> Clearance {
  assessment = assess(Survey(line, date, read_csv(csv)), tables)
  assessment.clearance_at(192.5)
}
```

An `Assessment` has the lists `repairs`, `zones`, `unmeasured` and `passed`.

## What's proved
- A deviation gets the highest speed whose limits it's within, or closes the track. A worse one never
  gets a higher speed or a lower urgency.
- Joining a fault's bad readings loses none, and softens no speed or urgency.
- A defect goes up one urgency, as far as immediate, exactly when a different fault overlaps it, and
  that never allows it more days.
- Every position of every defect that was found is held to that defect's speed or less. Before zones
  are merged, each position has exactly the strictest speed that's asked for there.
- Zones never overlap, and merging never raises a speed.
- Unmeasured track is never passed, and nor is track in a defect or a zone. For gauge, cant, top and
  alignment, the unmeasured list is exact to the millimetre.

## What's only tested
- Finding the bad readings and the track that each affects, including the curves' geometry and
  twist, and gathering the five faults' defects into one list.
- That a run of cant that's too short for twist is listed as unmeasured.
- That zones are long enough, end at signs, and are no slower or longer than the rules make them.
- That fixing a zone's listed defects lifts it, and that fixing fewer doesn't.
- Reading the files, and writing the reports.

Whole assessments of random straight track are compared with a slow model. A script runs a million
readings, which take under a second, or about 3 s and 850 MB if nearly all of them are bad. The rules
that a line and a standard have to meet are checked as they're read.
