time,temperature
-20,197.3
-18,196.9
-16,197.1
-14,196.8
-12,197.2
-10,197.3
-8,197.5
-6,198.2
-4,198.5
-2,199.3
0,199.7
2,191.9
4,184.8
6,178.1
8,171.3
10,165.4
12,160.1
14,155.1
16,150.0
18,145.4
20,141.6
22,137.1
24,134.0
26,130.3
28,127.1
30,124.2
32,121.7
34,119.5
36,116.9
38,115.1
40,171.3
42,111.3
44,109.8
46,108.0
48,106.7
50,105.6
52,104.8
54,103.7
56,102.7
58,102.1
60,101.4
62,100.7
64,100.5
66,100.0
68,99.3
70,99.2
72,98.9
74,99.0
76,98.7
78,98.4
80,98.8
82,98.3
84,98.5
86,98.8
88,98.6
90,99.0
92,98.9
94,99.5
96,99.8
98,100.0
100,100.5
102,100.5
104,101.1
106,101.4
108,101.8
110,102.1
112,102.7
114,103.2
116,103.4
118,104.0
120,104.1
122,105.0
124,105.5
126,106.2
128,106.6
130,106.8
132,107.4
134,108.1
136,108.3
138,109.1
140,109.5
142,110.0
144,110.5
146,111.5
148,111.7
150,112.4
152,113.0
154,113.9
156,114.0
158,114.8
160,115.4
162,116.2
164,116.8
166,117.4
168,117.6
170,118.3
172,118.9
174,119.8
176,120.4
178,120.5
180,121.1
182,121.7
184,122.3
186,123.0
188,123.7
190,124.1
192,124.5
194,125.3
196,125.9
198,126.6
200,127.4
202,127.8
204,128.3
206,128.9
208,129.5
210,129.7
212,130.8
214,131.3
216,131.9
218,132.4
220,132.7
222,133.3
224,133.7
226,134.5
228,134.7
230,135.3
232,135.9
234,136.4
236,137.1
238,137.4
240,137.9
242,138.6
244,139.1
246,139.8
248,140.1
250,141.1
252,141.5
254,141.7
256,142.3
258,142.9
260,143.4
262,143.8
264,144.7
266,145.3
268,145.5
270,146.0
272,146.3
274,146.8
276,147.4
278,147.9
280,148.7
282,148.8
284,149.2
286,150.2
288,150.5
290,150.7
292,151.4
294,151.6
296,152.4
298,153.1
300,153.5
302,153.9
304,154.1
306,154.6
308,154.9
310,155.8
312,156.1
314,156.7
316,156.9
318,157.2
320,158.0
322,158.6
324,159.0
326,159.4
328,159.8
330,160.2
332,160.3
334,160.9
336,161.3
338,161.5
340,161.9
342,162.5
344,162.9
346,163.6
348,164.2
350,164.3
352,165.0
354,165.4
356,165.8
358,165.9
360,166.2
362,166.6
364,167.0
366,167.4
368,168.0
370,168.6
372,169.0
374,169.1
376,169.6
378,170.1
380,170.1
382,170.8
384,171.3
386,171.6
388,172.0
390,172.2
392,172.4
394,173.1
396,173.2
398,173.9
400,174.4
402,174.4
404,174.7
406,175.4
408,175.7
410,175.7
412,176.0
414,176.4
416,177.2
418,177.5
420,0.0
422,178.2
424,178.6
426,178.8
428,179.0
430,179.4
432,179.5
434,179.8
436,180.7
438,180.8
440,181.1
442,181.7
444,181.7
446,182.3
448,182.6
450,182.6
452,182.9
454,183.3
456,183.5
458,184.1
460,184.2
462,184.6
464,184.7
466,185.5
468,185.5
470,185.9
472,186.3
474,186.8
476,186.8
478,187.4
480,187.4
482,187.8
484,188.1
486,188.1
488,188.6
490,188.7
492,188.9
494,189.7
496,189.6
498,190.1
500,190.5
502,190.7
504,190.9
506,191.3
508,191.6
510,192.0
512,191.9
514,192.4
516,192.5
518,192.8
520,193.4
522,193.5
524,193.8
526,194.2
528,194.6
530,194.5
532,194.9
534,195.1
536,195.4
538,195.8
540,195.9
542,196.2
544,196.4
546,196.9
548,197.1
550,197.4
552,197.7
554,197.6
556,198.0
558,198.5
560,198.7
562,198.5
564,198.7
566,199.2
568,199.2
570,199.5
572,199.7
574,200.3
576,200.6
578,200.9
580,200.7
582,201.3
584,201.5
586,201.4
588,202.1
590,202.4
592,202.1
594,202.8
596,202.7
598,203.0
600,203.5
602,203.6
604,203.5
606,203.9
608,204.1
610,204.2
612,204.4
614,204.7
616,205.1
618,204.9
620,205.5
622,205.6
624,205.6
626,206.0
628,206.4
630,206.5
632,206.4
634,207.2
636,207.3
638,207.6
640,207.3
642,207.6
644,207.7
646,208.3
648,208.2
650,208.3
652,208.7
654,209.2
656,209.3
658,209.2
660,209.3
662,206.4
664,202.9
666,199.8
668,196.4
670,193.4
672,190.8
674,187.8
676,184.9
678,182.7
680,179.9
682,177.5
684,174.6
686,172.7
688,169.9
690,168.1
692,165.7
694,163.5
696,161.5
698,159.7
700,157.4
