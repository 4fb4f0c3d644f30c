position_m,gauge_mm,cant_mm,top_mm,versine_mm
180,1438,45,0,60.8
182,1438,45,0,62.1
184,1438,45,0,62.5
186,1438,45,0,62.5
188,1450,45,0,62.5
190,1455,45,0,62.5
192,1456,45,0,62.5
194,1451,45,0,62.5
196,1438,45,0,62.5
198,1438,45,0,62.5
200,1438,45,0,62.5
202,1438,45,0,62.5
204,1438,45,0,62.5
206,1438,45,0,62.5
208,1438,45,0,62.5
210,1438,45,0,62.5
212,1438,45,0,62.5
214,1438,45,0,62.5
216,1438,45,0,62.5
218,1438,45,0,62.1
220,1438,45,0,60.8
222,1437.8,42,0,58
224,1437.6,39,0,54.2
226,1437.4,36,0,50
228,1437.2,33,0,45.8
230,1437,30,0,41.7
232,1436.8,27,0,37.5
234,1436.6,24,0,33.3
236,1436.4,21,0,29.2
238,1436.2,18,0,25
240,1436,15,0,20.8
242,1435.8,12,0,16.7
244,1435.6,9,0,12.5
246,1435.4,6,0,8.3
248,1435.2,3,0,4.5
250,1435,0,0,1.7
252,1435,0,12,0.4
254,1435,0,0,0
256,1435,0,0,0
258,1435,0,0,0
260,1435,0,0,0
