Survey of 2027-01-20, 0 to 400 m at 50 km/h: NOT PASSED
46 of 400 m passed
1 repair overdue
Follows the survey of 2027-01-05

Defects
id  fault  where (m)   worst          allows   urgency   repair by           status   first seen  continues  coincides with
D1  top    58 to 64    -13 mm at 62   50 km/h  routine   2027-04-05          carried  2027-01-05  D1
D2  gauge  186 to 196  +18 mm at 192  30 km/h  priority  2027-01-12 OVERDUE  repeat   2027-01-05  D2
D6  top    250 to 254  +12 mm at 252  50 km/h  routine   2027-04-20          new      2027-01-20  none

Cleared defects
id  fault      where (m)
D3  alignment  190 to 196
D4  twist      228 to 240
D5  cant       230 to 234

Restriction zones
where (m)   speed    fix to lift
175 to 210  30 km/h  D2

Unmeasured track
where (m)   not checked for
0 to 180    gauge, cant, top, alignment, twist
260 to 400  gauge, cant, top, alignment, twist
