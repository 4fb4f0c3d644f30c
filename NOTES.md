# Notes

## Rules that must always hold
1. A tram is never allowed over a defect faster than the operator's table permits, and where defects
   overlap, the strictest wins.
2. Restriction zones never overlap, and merging them never raises a speed.
3. Unmeasured track is listed with its exact endpoints, and is never passed as fit. For twist, that
   includes all track between readings that are further apart than the shortest twist length.
4. No bad reading is lost. Every row of the readings is either used or refused, no file that's given
   is silently dropped, and each bad reading is part of a defect that's at least as strict and as
   urgent.
5. Where different faults coincide, each becomes more urgent, and no repair is put off by that.
6. Fixing the defects that are listed for a zone lifts it, and fixing fewer doesn't.
7. Track that's built exactly as drawn has no alignment defect, whichever rail is measured.
8. Surveying again never loses a known defect or puts off its repair. A listed defect continues it,
   and is due no later, until a survey finds all its track measured and free of that fault, and has a
   value for that fault on the defect's own track.
9. No two defects in a report share an id, and an id that a chain of reports has used only ever goes
   to a defect that continues it.
10. An immediate repair is never put off for a weekend, even if it's immediate only because faults
    coincide.

## Other rules
These are the ones that neither SPEC.md nor README.md gives.

### Inputs
- Spaces and tabs around a column's name don't make it another column.
- A line break in a cell is an LF or a CR. A blank line, or a row whose cells are all empty, holds no
  reading and is skipped.
- Files have to be UTF-8, and a quote inside an unquoted cell is refused, even in a column of notes.
- Only some exponents are read, so `15e-1` is a measurement but `1.5e1` is refused.
- An unknown field in the JSON is refused, and so is a `weekends_off` of `null`.
- A line is refused if it's faster than the first band, or if its `gauge_mm` isn't above 0.
- Positions and lengths go up to 10,000 km, and measurements and limits up to 100 m.

### Defects
- A value that's exactly on a limit is within it.
- A stretch includes its start but not its end. The line's very end goes with the track before it.
- Bad readings of one fault are one defect where the track that they affect overlaps, even across a
  short gap. Wide and tight gauge are one fault, and so is twist over every length. Cant and twist are
  different faults, even where one dip in one rail causes both.
- A defect's worst reading is the one in the worst band, then the largest, then the first. Bands
  with the same speed and urgency count as one. If twists over two lengths still tie, either is
  named, and the same goes for a carried defect that ties with a new reading.
- The designed versine is what a real chord would show: the distance from its middle to the rail,
  square to the chord. A named rail's is taken abreast of the reading's position on the centre line,
  and is the only designed value that depends on the rail.
- Twist includes a transition's designed ramp. Cant between readings is interpolated, and the twist
  is rounded up to 0.01 mm.
- Urgency comes from the band, whatever the line's speed. A defect that allows the line's speed has a
  deadline but no zone.
- Coinciding faults raise only the urgency, and never lower the speed.

### Unmeasured track
- A run of cant that's shorter than the longest twist length is unmeasured for twist.
- Unmeasured track has no speed of its own, though a defect that's carried on it does.
- A bad value counts even if the track around it is unmeasured.
- Each fault's unmeasured track has its own endpoints, so entries for different faults may overlap.

### Zones
- Track between a zone and an end of the line is slowed if it's shorter than `shortest_m`, just as
  track between two zones is.
- A zone's list of defects to fix includes milder ones, and those whose margins reach into it.

### Following
- A carried defect keeps its old worst value even if that very spot now measures well.
- If an edited report puts a defect's worst position beyond its ends, a value there doesn't clear it.
- If a standard lists a carried twist's length twice, the stricter grade counts, as for a reading.
- When defects join, the ids that aren't taken are neither listed as cleared nor used again.
- An id is D and a number from 1, with no sign or leading zero. A survey is refused if its `next_id`
  would be beyond 2^63 - 1.
- A previous report needs every field that the command writes, and either all of those that
  `--previous` adds or none. Its defects may be in any order, and may overlap. Its speeds, urgencies,
  statuses and other lists have to be well formed, but aren't used.
