# A tune over chords, with grace notes and a first ending.
0 24 76 1
0 24 50 2
24 12 74 1
36 12 72 1
24 6 52 2
30 6 59 2
36 6 55 2
42 6 64 2
48 24 69 1
48 6 50 2
54 6 57 2
60 6 53 2
66 6 62 2
72 6 83 1
78 6 65 1
84 6 65 1
90 0 67 1
90 6 65 1
72 6 52 2
78 6 59 2
84 6 55 2
90 6 64 2
96 6 79 1
102 6 79 1
108 6 77 1
114 6 76 1
96 24 45 2
96 24 52 3
120 6 72 1
126 0 77 1
126 6 76 1
132 6 76 1
138 6 76 1
120 24 43 2
120 24 50 3
144 4 76 1
148 4 86 1
152 4 74 1
156 4 76 1
160 4 77 1
164 4 81 1
144 24 43 2
144 24 50 3
144 24 47 3
144 24 55 3
168 6 84 1
174 6 69 1
180 6 72 1
186 6 86 1
168 24 47 2
192 6 86 1
198 6 84 1
204 6 86 1
210 6 86 1
192 24 41 2
192 24 48 3
192 24 45 3
216 0 86 1
216 12 84 1
228 12 86 1
216 6 41 2
222 6 48 2
228 6 45 2
234 6 53 2
240 24 86 1
240 24 50 2
264 24 67 1
264 6 52 2
270 6 59 2
276 6 55 2
282 6 64 2
288 24 71 1
288 24 52 2
288 24 59 3
312 12 71 1
324 12 72 1
312 24 48 2
312 24 55 3
312 24 52 3
312 24 60 3
336 12 72 1
348 12 74 1
336 6 41 2
342 6 48 2
348 6 45 2
354 6 53 2
360 24 72 1
360 6 52 2
366 6 59 2
372 6 55 2
378 6 64 2
384 4 74 1
388 4 86 1
392 4 67 1
396 4 67 1
400 4 65 1
404 4 69 1
384 24 52 2
384 24 59 3
384 24 55 3
408 6 67 1
414 6 69 1
420 6 69 1
426 6 84 1
408 24 50 2
408 24 57 3
408 24 53 3
432 6 84 1
438 6 86 1
444 6 86 1
450 6 86 1
432 6 48 2
438 6 55 2
444 6 52 2
450 6 60 2
456 6 86 1
462 6 86 1
468 6 86 1
474 6 86 1
456 6 47 2
462 6 53 2
468 6 50 2
474 6 59 2
480 24 86 1
480 6 43 2
486 6 50 2
492 6 47 2
498 6 55 2
504 12 86 1
516 12 84 1
504 24 47 2
504 24 53 3
528 4 83 1
532 4 81 1
536 4 77 1
540 4 79 1
544 4 83 1
548 4 83 1
528 24 45 2
552 24 86 1
552 24 48 2
repeat 0 288 264
