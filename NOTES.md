# Notes

## Open questions
- **Should a line's `gauge_mm` have to be above 0?** It doesn't have to be. A named rail is then on
  the centre line at a gauge of 0, and on the opposite side at -1435. Real gauge readings would close
  such a line anyway.

## Rules that must always hold
1. A tram is never allowed over a defect faster than the operator's table permits, and where defects
   overlap, the strictest wins.
2. Restriction zones never overlap, and merging them never raises a speed.
3. Unmeasured track is listed with its exact endpoints, and is never passed as fit.
4. No bad reading is lost: each is part of a defect that's at least as strict and as urgent.
5. Where different faults coincide, each becomes more urgent, and no repair is put off by that.
6. Fixing the defects that are listed for a zone lifts it, and fixing fewer doesn't.
7. Track is never passed for twist between readings that are further apart than the shortest twist
   length.
8. Track that's built exactly as drawn has no alignment defect, whichever rail is measured.

## Other rules
- A value that's exactly on a limit is within it.
- Other columns in the readings are ignored, but an unknown field in the JSON is refused.
- A stretch includes its start but not its end. The line's very end goes with the track before it.
- A bad reading affects the track as far as the reading on each side, up to `max_spacing_m` away. A
  bad twist affects its whole length as well.
- Bad readings of one fault are one defect where that track overlaps, even across a short gap. Wide
  and tight gauge are one fault, and so is twist over every length.
- A defect's worst reading is the one in the worst band, then the largest, then the first. Bands
  with the same speed and urgency count as one. If twists over two lengths still tie, either is
  named.
- The designed versine is what a real chord would show: the distance from its middle to the rail,
  square to the chord. A curve is refused if `radius_m`, or the named rail's radius, is less than
  the chord.
- A named rail runs parallel to the centre line, half the line's gauge to that side, and widening and
  cant don't move it. Its versine is taken abreast of the reading's position on the centre line.
  Naming a rail changes no designed value but the versine.
- Twist includes a transition's designed ramp. Cant between readings is interpolated, and the twist
  is rounded up to 0.01 mm.
- A run of cant that's shorter than the longest twist length is unmeasured for twist.
- Unmeasured track has no speed of its own.
- Gaps keep their exact endpoints, and aren't widened for twist. A twist with one end in a gap isn't
  seen.
- A bad value counts even if the track around it is unmeasured.
- Each fault's unmeasured track has its own endpoints, so entries for different faults may overlap.
- Urgency comes from the band, whatever the line's speed. A defect that allows the line's speed has a
  deadline but no zone, and its track isn't passed.
- Coinciding faults raise only the urgency, and never lower the speed.
- Cant and twist are different faults, even where one dip in one rail causes both.
- A survey has one line speed, and a zone never replaces a lower permanent limit, such as a curve's.
- Zones and their margins stop at a survey's ends. Where a line is surveyed in parts, the parts
  should overlap.
- A zone, or track at line speed, that's shorter than `shortest_m` takes the speed of the faster of
  its slower neighbours. That includes track between a zone and an end of the line.
- To lift a zone is to return all of it to the line's speed, so its list includes milder defects and
  those whose margins reach into it.
- A zone lists only defects that are too bad for the line's speed. A repair that just moves a twist
  along hasn't fixed it.
- A curve may run past an end of the line, but a reading may not. Two readings at one position are
  refused, and so is a line that's faster than the first band.
- Positions and lengths go up to 10,000 km, and measurements and limits up to 100 m.
