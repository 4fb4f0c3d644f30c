# Notes

## Open questions
- **Does "never passed" mean that trams may not run on unmeasured track?** It's read here as "never
  passed as fit". Such track is listed and fails the survey, but is given no speed of its own.
- **Should coinciding faults lower the speed too?** They raise only the urgency. Speeds come from the
  operator's table alone.
- **Are cant and twist different faults?** They count as different, though one dip in one rail often
  causes both. That errs toward an earlier repair.
- **Does the line speed vary along a line?** A survey has one line speed. A zone is a ceiling on top
  of any permanent limit, such as a curve's, and never replaces a lower one.
- **Which rail is the versine measured on?** A curve's `radius_m` is taken to be that rail's. If it's
  the centre line's, perfect track on a 25 m curve reads about 15 mm out on a 10 m chord, one way on
  each rail. The alternative is to name the rail, and allow for half the gauge.
- **Is the track beside a gap measured for twist?** It is, if its own run of cant is long enough,
  though a twist with one end in the gap can't be seen. A 20 mm change of cant across a 7 m gap gives
  no defect, and only the gap fails. The alternative is to widen each gap by the longest twist length.
- **Should a twist's zone also list the cant defect that causes it?** It lists only defects that are
  too bad for the line's speed. Levelling just the twists at the ends of a long, mild cant defect
  moves them along it, so the next survey still has a zone.
- **Does track go on past the ends of a survey?** Zones and their margins stop there, so if a line is
  surveyed in parts, a defect near a join restricts nothing in the next part.

## Rules that must always hold
1. A tram is never allowed over a defect faster than the operator's table permits, and where defects
   overlap, the strictest wins.
2. Restriction zones never overlap, and merging them never raises a speed.
3. Unmeasured track is listed with its exact endpoints, and is never passed.
4. No bad reading is lost: each is part of a defect that's at least as strict and as urgent.
5. Where different faults coincide, each becomes more urgent, and no repair is put off by that.
6. Fixing the defects that are listed for a zone lifts it, and fixing fewer doesn't.
7. Track is never passed for twist between readings that are further apart than the shortest twist
   length.

## Other rules
- A value that's exactly on a limit is within it.
- Other columns in the readings are ignored, but an unknown field in the JSON is refused.
- A stretch includes its start but not its end. The line's very end goes with the track before it.
- A bad reading affects the track as far as the reading on each side, up to `max_spacing_m` away. A
  bad twist affects its whole length as well.
- Bad readings of one fault are one defect where that track overlaps, even across a short gap. Wide
  and tight gauge are one fault, and so is twist over every length.
- A defect's worst reading is the one in the worst band, then the largest, then the first. Bands
  with the same speed and urgency count as one. If twists over two lengths still tie, either is
  named.
- The designed versine is what a real chord would show: the distance from its middle to the rail,
  square to the chord. A curve whose radius is less than the chord is refused.
- Twist includes a transition's designed ramp. Cant between readings is interpolated, and the twist
  is rounded up to 0.01 mm.
- A run of cant that's shorter than the longest twist length is unmeasured for twist.
- A bad value counts even if the track around it is unmeasured.
- Each fault's unmeasured track has its own endpoints, so entries for different faults may overlap.
- Urgency comes from the band, whatever the line's speed. A defect that allows the line's speed has a
  deadline but no zone, and its track isn't passed.
- A zone, or track at line speed, that's shorter than `shortest_m` takes the speed of the faster of
  its slower neighbours. That includes track between a zone and an end of the line.
- To lift a zone is to return all of it to the line's speed, so its list includes milder defects and
  those whose margins reach into it.
- A curve may run past an end of the line, but a reading may not. Two readings at one position are
  refused, and so is a line that's faster than the first band.
- Positions and lengths go up to 10,000 km, and measurements and limits up to 100 m.
