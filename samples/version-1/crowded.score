# Chords of up to 40 notes, unisons, and more repeats from one chord than the model tracks.
0 24 104 0
0 12 29 2
0 12 100 1
0 12 93 255
0 24 64 2
0 24 61 255
0 24 82 2
0 12 24 255
0 24 99 0
0 12 25 1
0 24 76 1
0 24 89 0
0 12 67 0
0 12 55 2
0 24 53 0
0 24 39 255
0 12 75 1
0 12 65 2
0 24 49 1
0 24 37 1
0 12 46 255
0 12 66 1
0 12 98 1
0 24 90 255
0 12 28 0
0 24 59 2
0 12 32 1
0 24 42 2
0 12 38 255
0 24 52 2
0 24 83 0
0 12 62 255
0 12 47 255
0 24 40 255
0 24 84 1
0 12 101 1
0 12 44 1
0 12 102 0
0 12 70 0
0 24 58 1
24 24 83 1
24 24 85 0
24 12 103 0
24 12 36 0
24 12 31 1
24 12 28 0
24 12 67 255
24 12 89 0
24 24 104 2
24 24 66 1
24 24 53 0
24 12 78 1
24 24 73 1
24 12 46 255
24 24 58 0
24 24 105 0
24 12 56 0
24 24 101 0
24 24 44 1
24 12 27 255
24 12 34 1
24 24 41 255
24 12 107 0
24 12 98 255
24 24 87 2
24 12 39 2
24 12 52 255
24 24 71 1
24 24 79 255
24 12 102 2
24 12 74 255
24 12 86 255
24 12 30 0
48 12 38 0
48 12 71 0
48 24 95 2
48 24 31 0
48 24 53 0
48 24 28 1
48 24 30 0
48 12 78 0
48 24 106 1
48 24 23 2
48 24 47 0
48 12 89 255
48 12 104 0
48 12 58 2
48 24 20 0
48 12 27 255
48 12 100 2
48 24 34 1
48 12 72 2
48 12 73 1
48 12 108 1
48 12 59 1
48 24 109 255
48 12 105 0
48 12 90 2
48 12 42 0
48 24 103 0
48 12 66 2
48 12 63 1
48 12 29 2
48 24 57 255
48 24 46 1
72 12 73 255
72 12 88 255
72 12 40 255
72 24 57 1
72 24 76 0
72 12 92 0
72 24 61 2
72 24 51 2
72 24 77 1
72 24 106 1
72 24 41 2
72 24 101 0
72 24 102 2
72 12 94 0
72 24 48 255
72 12 104 2
72 24 47 255
72 12 105 2
72 12 35 2
72 12 85 0
72 24 74 1
72 24 100 255
72 12 96 2
72 12 62 0
72 24 27 0
72 24 46 255
72 24 64 0
72 12 29 0
72 24 69 1
72 24 68 255
72 24 21 0
96 24 81 255
96 12 90 0
96 24 24 255
96 12 71 0
96 12 49 2
96 12 69 2
96 12 72 1
96 24 74 1
96 12 79 2
96 12 76 0
96 24 106 0
96 24 26 2
96 12 84 255
96 12 94 255
96 24 31 255
96 12 85 0
96 12 92 0
120 24 61 0
120 24 60 1
120 12 89 1
120 24 29 255
120 24 38 2
120 24 36 0
120 12 26 2
120 24 58 2
120 24 34 2
120 24 27 255
120 12 107 2
120 24 88 2
120 24 32 1
120 24 68 255
120 24 33 255
120 24 80 1
144 24 30 255
144 12 107 2
144 24 32 0
144 24 109 255
144 12 100 2
144 24 76 0
144 24 81 255
144 12 70 1
144 24 104 1
168 12 66 2
168 12 109 0
168 12 39 0
168 12 62 255
168 24 54 0
168 24 95 0
168 24 103 0
168 12 31 2
192 24 53 255
192 12 51 1
192 24 108 255
192 24 83 255
192 24 67 2
192 12 25 1
192 12 92 2
216 24 54 0
216 12 58 2
216 12 79 2
216 12 34 0
216 12 95 2
216 12 50 2
240 12 109 0
240 12 25 255
240 24 34 0
240 24 82 2
240 24 23 0
264 12 60 2
264 24 60 1
264 6 60 2
264 6 60 2
288 12 50 1
300 12 57 1
312 12 64 1
324 12 71 1
336 12 78 1
348 12 54 1
360 12 61 1
372 12 68 1
384 12 75 1
396 12 51 1
408 12 58 1
420 12 65 1
432 12 72 1
444 12 79 1
456 12 55 1
468 12 62 1
480 12 69 1
492 12 76 1
504 12 52 1
516 12 59 1
528 12 66 1
540 12 73 1
552 12 80 1
564 12 56 1
repeat 288 576
repeat 324 576
repeat 360 576
repeat 396 576
repeat 432 576
repeat 468 576
repeat 288 576 540
repeat 288 564 540
