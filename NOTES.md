# Notes

## Open questions
- **Does "never passed" mean that trams may not run on unmeasured track?** It's read here as "never
  passed as fit". Such track is listed and fails the survey, but is given no speed of its own.
- **Should coinciding faults lower the speed too?** They raise only the urgency. Speeds come from the
  operator's table alone.
- **Are cant and twist different faults?** They count as different, though one dip in one rail often
  causes both. That errs toward an earlier repair.
- **Does the line speed vary along a line?** A survey has one line speed. A zone is a ceiling on top
  of any permanent limit, such as a curve's, and never replaces a lower one.

## Rules that must always hold
1. A tram is never allowed over a defect faster than the operator's table permits, and where defects
   overlap, the strictest wins.
2. Restriction zones never overlap, and merging them never raises a speed.
3. Unmeasured track is listed with its exact endpoints, and is never passed.
4. No bad reading is lost: each is part of a defect that's at least as strict and as urgent.
5. Where different faults coincide, each becomes more urgent, and no repair is put off by that.
6. Fixing the defects that are listed for a zone lifts it, and fixing fewer doesn't.
