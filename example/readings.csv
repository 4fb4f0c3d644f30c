position_m,gauge_mm,cant_mm,top_mm,versine_mm
0,1435,0,0,0
2,1435,0,0,0
4,1435,0,0,0
6,1435,0,0,0
8,1435,0,0,0
10,1435,0,0,0
12,1435,0,0,0
14,1435,0,0,0
16,1435,0,0,0
18,1435,0,0,0
20,1435,0,0,0
22,1435,0,0,0
24,1435,0,0,0
26,1435,0,0,0
28,1435,0,0,0
30,1435,0,0,0
32,1435,0,0,0
34,1435,0,0,0
36,1435,0,0,0
38,1435,0,0,0
40,1435,0,0,0
42,1435,0,0,0
44,1435,0,0,0
46,1435,0,0,0
48,1435,0,0,0
50,1435,0,0,0
52,1435,0,0,0
54,1435,0,0,0
56,1435,0,0,0
58,1435,0,0,0
60,1435,0,-11,0
62,1435,0,-13,0
64,1435,0,0,0
66,1435,0,0,0
68,1435,0,0,0
70,1435,0,0,0
72,1435,0,0,0
74,1435,0,0,0
76,1435,0,0,0
78,1435,0,0,0
80,1435,0,0,0
82,1435,0,0,0
84,1435,0,0,0
86,1435,0,0,0
88,1435,0,0,0
90,1435,0,0,0
92,1435,0,0,0
94,1435,0,0,0
96,1435,0,0,0
98,1435,0,0,0
100,1435,0,0,0
102,1435,0,0,0
104,1435,0,0,0
106,1435,0,0,0
108,1435,0,0,0
110,1435,0,0,0
112,1435,0,0,0
114,1435,0,0,0
116,1435,0,0,0
118,1435,0,0,0
120,1435,0,0,0
122,1435,0,0,0
124,1435,0,0,0
126,1435,0,0,0
128,1435,0,0,0
130,1435,0,0,0
132,1435,0,0,0
134,1435,0,0,0
136,1435,0,0,0
138,1435,0,0,0
140,1435,0,0,0
142,1435,0,0,0
144,1435,0,0,0
146,1435,0,0,0
148,1435,0,0,0.4
150,1435,0,0,1.7
152,1435.2,3,0,4.5
154,1435.4,6,0,8.3
156,1435.6,9,0,12.5
158,1435.8,12,0,16.7
160,1436,15,0,20.8
162,1436.2,18,0,25
164,1436.4,21,0,29.2
166,1436.6,24,0,33.3
168,1436.8,27,0,37.5
170,1437,30,0,41.7
172,1437.2,33,0,45.8
174,1437.4,36,0,50
176,1437.6,39,0,54.2
178,1437.8,42,0,58
180,1438,45,0,60.8
182,1438,45,0,62.1
184,1438,45,0,62.5
186,1438,45,0,62.5
188,1450,45,0,62.5
190,1455,45,0,62.5
192,1456,45,0,74.5
194,1451,45,0,75.5
196,1438,45,0,62.5
198,1438,45,0,62.5
200,1438,45,0,62.5
202,1438,45,0,62.5
204,1438,45,0,62.5
206,1438,45,0,62.5
208,1438,45,0,62.5
210,1438,45,0,62.5
212,1438,45,0,62.5
214,1438,45,0,62.5
216,1438,45,0,62.5
218,1438,45,0,62.1
220,1438,45,0,60.8
222,1437.8,42,0,58
224,1437.6,39,0,54.2
226,1437.4,36,0,50
228,1437.2,33,0,45.8
230,1437,30,0,41.7
232,1436.8,39,0,37.5
234,1436.6,24,0,33.3
236,1436.4,21,0,29.2
238,1436.2,18,0,25
240,1436,15,0,20.8
242,1435.8,12,0,16.7
244,1435.6,9,0,12.5
246,1435.4,6,0,8.3
248,1435.2,3,0,4.5
250,1435,0,0,1.7
252,1435,0,0,0.4
254,1435,0,0,0
256,1435,0,0,0
258,1435,0,0,0
260,1435,0,0,0
262,1435,0,0,0
264,1435,0,0,0
266,1435,0,0,0
268,1435,0,0,0
270,1435,0,0,0
272,1435,0,0,0
274,1435,0,0,0
276,1435,0,0,0
278,1435,0,0,0
280,1435,0,0,0
282,1435,0,0,0
284,1435,0,0,0
286,1435,0,0,0
288,1435,0,0,0
290,1435,0,0,0
292,1435,0,0,0
294,1435,0,0,0
296,1435,0,0,0
298,1435,0,0,0
300,1435,0,0,0
302,1435,0,0,0
304,1435,0,0,0
306,1435,0,0,0
308,1435,0,0,0
310,1435,0,0,0
312,1435,0,0,0
314,1435,0,0,0
316,1435,0,0,0
318,1435,0,0,0
320,1435,0,0,0
344,1435,0,0,0
346,1435,0,0,0
348,1435,0,0,0
350,1435,0,0,0
352,1435,0,0,0
354,1435,0,0,0
356,1435,0,0,0
358,1435,0,0,0
360,1435,0,0,0
362,1435,0,0,0
364,1435,0,0,0
366,1435,0,0,0
368,1435,0,0,0
370,1435,0,0,0
372,1435,0,0,
374,1435,0,0,0
376,1435,0,0,0
378,1435,0,0,0
380,1435,0,0,0
382,1435,0,0,0
384,1435,0,0,0
386,1435,0,0,0
388,1435,0,0,0
390,1435,0,0,0
392,1435,0,0,0
394,1435,0,0,0
396,1435,0,0,0
398,1435,0,0,0
400,1435,0,0,0
