# Notes

## Open questions
None.

## Rules that must always hold
1. A tram is never allowed over a defect faster than the operator's table permits, and where defects
   overlap, the strictest wins.
2. Restriction zones never overlap, and merging them never raises a speed.
3. Unmeasured track is listed with its exact endpoints, and is never passed as fit.
4. No bad reading is lost: each is part of a defect that's at least as strict and as urgent.
5. Where different faults coincide, each becomes more urgent, and no repair is put off by that.
6. Fixing the defects that are listed for a zone lifts it, and fixing fewer doesn't.
7. Track is never passed for twist between readings that are further apart than the shortest twist
   length.
8. Track that's built exactly as drawn has no alignment defect, whichever rail is measured.
9. Surveying again never loses a known defect or puts off its repair. Until all its track is measured
   and free of that fault, a listed defect continues it, and is due no later.
10. No two defects in a report share an id, and an id that a chain of reports has used only ever goes
    to a defect that continues it.
11. Without a previous report, the reports say nothing of following, and number the defects from D1.
12. `weekends_off` changes nothing but deadlines, and which repairs are overdue. When it's `false` or
    left out, no deadline moves.
13. An immediate repair is never put off for a weekend, even if it's immediate only because faults
    coincide.
14. A known defect is never cleared by a survey that has no value for its fault on its own track.
15. Every row of the readings is either used or refused, and no file that's given is silently dropped.

## Other rules
- A value that's exactly on a limit is within it.
- Spaces and tabs around a column's name don't make it another column.
- An unknown field in the JSON is refused.
- A line break in a cell is an LF or a CR. A blank line, or a row whose cells are all empty, holds no
  reading and is skipped.
- A stretch includes its start but not its end. The line's very end goes with the track before it.
- A bad reading affects the track as far as the reading on each side, up to `max_spacing_m` away. A
  bad twist affects its whole length as well.
- Bad readings of one fault are one defect where that track overlaps, even across a short gap. Wide
  and tight gauge are one fault, and so is twist over every length.
- A defect's worst reading is the one in the worst band, then the largest, then the first. Bands
  with the same speed and urgency count as one. If twists over two lengths still tie, either is
  named.
- The designed versine is what a real chord would show: the distance from its middle to the rail,
  square to the chord. A curve is refused if `radius_m`, or the named rail's radius, is less than
  the chord.
- A named rail runs parallel to the centre line, half the line's gauge to that side, and widening and
  cant don't move it. Its versine is taken abreast of the reading's position on the centre line.
  Naming a rail changes no designed value but the versine.
- Twist includes a transition's designed ramp. Cant between readings is interpolated, and the twist
  is rounded up to 0.01 mm.
- A run of cant that's shorter than the longest twist length is unmeasured for twist.
- Unmeasured track has no speed of its own, though a defect that's carried on it does.
- Gaps keep their exact endpoints, and aren't widened for twist. A twist with one end in a gap isn't
  seen.
- A bad value counts even if the track around it is unmeasured.
- Each fault's unmeasured track has its own endpoints, so entries for different faults may overlap.
- Urgency comes from the band, whatever the line's speed. A defect that allows the line's speed has a
  deadline but no zone, and its track isn't passed.
- Coinciding faults raise only the urgency, and never lower the speed.
- Cant and twist are different faults, even where one dip in one rail causes both.
- A survey has one line speed, and a zone never replaces a lower permanent limit, such as a curve's.
- Zones and their margins stop at a survey's ends. Where a line is surveyed in parts, the parts
  should overlap.
- A zone, or track at line speed, that's shorter than `shortest_m` takes the speed of the faster of
  its slower neighbours. That includes track between a zone and an end of the line.
- To lift a zone is to return all of it to the line's speed, so its list includes milder defects and
  those whose margins reach into it.
- A zone lists only defects that are too bad for the line's speed. A repair that just moves a twist
  along hasn't fixed it.
- A curve may run past an end of the line, but a reading may not. Two readings at one position are
  refused, and so is a line that's faster than the first band, or whose `gauge_mm` isn't above 0.
- Positions and lengths go up to 10,000 km, and measurements and limits up to 100 m.
- A carried defect keeps all its old track and its old worst value, even if that very spot now
  measures well. If it ties with a new reading in band, size and position, either is named.
- If an edited report puts a defect's worst position beyond its ends, a value there doesn't clear it.
- If a standard lists a carried twist's length twice, the stricter grade counts, as for a reading.
- A deadline that was brought forward stays there, even once the urgency has dropped again.
- A deadline that was moved to a Monday is handed on as that Monday, even if `weekends_off` is then
  turned off. The new survey's own deadline still counts if it's sooner.
- A deadline that a previous report set stays on a Saturday or a Sunday, even with `weekends_off`, and
  the repair is then overdue on the Monday.
- A `weekends_off` of `null` is refused, like any other value but `true` or `false`.
- When defects join, the ids that aren't taken are neither listed as cleared nor used again.
- An id is D and a number from 1, with no sign or leading zero. A survey is refused if its `next_id`
  would be beyond 2^63 - 1.
- A previous report needs every field that the command writes, and either all of those that
  `--previous` adds or none. Its defects may be in any order, and may overlap. Its speeds, urgencies,
  statuses and other lists have to be well formed, but aren't used.
