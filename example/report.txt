Survey of 2027-01-05, 0 to 400 m at 50 km/h: NOT PASSED
291 of 400 m passed

Defects
id  fault      where (m)   worst                     allows   urgency    repair by   coincides with
D1  top        58 to 64    -13 mm at 62              50 km/h  routine    2027-04-05
D2  gauge      186 to 196  +18 mm at 192             30 km/h  urgent     2027-01-12  D3
D3  alignment  190 to 196  +12.99 mm at 194          50 km/h  priority   2027-02-02  D2
D4  twist      228 to 240  -15 mm over 2 m from 232  10 km/h  immediate  2027-01-05  D5
D5  cant       230 to 234  +12 mm at 232             50 km/h  priority   2027-02-02  D4

Restriction zones
where (m)   speed    fix to lift
175 to 215  30 km/h  D2
215 to 250  10 km/h  D4

Unmeasured track
where (m)   not checked for
320 to 344  gauge, cant, top, alignment, twist
370 to 374  alignment
