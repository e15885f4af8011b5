# After Petzold's Minuet in G. A tick is an eighth note, so a bar has six.
# Voice 1 is the melody, 2 is the bass, and 3 fills out the chords.
repeat 0 96
repeat 96 192

# START LENGTH KEY VOICE
0 2 D5 1
0 4 G3 2
0 4 B3 3
0 4 D4 3
2 1 G4 1
3 1 A4 1
4 1 B4 1
4 2 A3 2
5 1 C5 1
6 2 D5 1
6 6 B3 2
8 2 G4 1
10 2 G4 1
12 2 E5 1
12 6 C4 2
14 1 C5 1
15 1 D5 1
16 1 E5 1
17 1 F#5 1
18 2 G5 1
18 6 B3 2
20 2 G4 1
22 2 G4 1
24 2 C5 1
24 6 A3 2
26 1 D5 1
27 1 C5 1
28 1 B4 1
29 1 A4 1
30 2 B4 1
30 6 G3 2
32 1 C5 1
33 1 B4 1
34 1 A4 1
35 1 G4 1
36 2 F#4 1
36 2 D4 2
38 1 G4 1
38 2 B3 2
39 1 A4 1
40 1 B4 1
40 2 G3 2
41 1 G4 1
42 6 A4 1
42 2 D4 2
44 1 D3 2
45 1 C4 2
46 1 B3 2
47 1 A3 2
48 2 D5 1
48 4 B3 2
50 1 G4 1
51 1 A4 1
52 1 B4 1
52 2 A3 2
53 1 C5 1
54 2 D5 1
54 2 G3 2
56 2 G4 1
56 2 B3 2
58 2 G4 1
58 2 G3 2
60 2 E5 1
60 6 C4 2
62 1 C5 1
63 1 D5 1
64 1 E5 1
65 1 F#5 1
66 2 G5 1
66 2 B3 2
68 2 G4 1
68 1 C4 2
69 1 B3 2
70 2 G4 1
70 1 A3 2
71 1 G3 2
72 2 C5 1
72 4 A3 2
74 1 D5 1
75 1 C5 1
76 1 B4 1
76 2 F#3 2
77 1 A4 1
78 2 B4 1
78 4 G3 2
80 1 C5 1
81 1 B4 1
82 1 A4 1
82 2 B3 2
83 1 G4 1
84 2 A4 1
84 2 C4 2
86 1 B4 1
86 2 D4 2
87 1 A4 1
88 1 G4 1
88 2 D3 2
89 1 F#4 1
90 6 G4 1
90 4 G3 2
94 2 G2 2
96 2 B5 1
96 6 G3 2
98 1 G5 1
99 1 A5 1
100 1 B5 1
101 1 G5 1
102 2 A5 1
102 6 F#3 2
104 1 D5 1
105 1 E5 1
106 1 F#5 1
107 1 D5 1
108 2 G5 1
108 2 E3 2
110 1 E5 1
110 2 G3 2
111 1 F#5 1
112 1 G5 1
112 2 E3 2
113 1 D5 1
114 2 C#5 1
114 4 A3 2
116 1 B4 1
117 1 C#5 1
118 2 A4 1
118 2 A2 2
120 1 A4 1
120 6 A3 2
121 1 B4 1
122 1 C#5 1
123 1 D5 1
124 1 E5 1
125 1 F#5 1
126 2 G5 1
126 2 B3 2
128 2 F#5 1
128 2 D4 2
130 2 E5 1
130 2 C#4 2
132 2 F#5 1
132 2 D4 2
134 2 A4 1
134 2 F#3 2
136 2 C#5 1
136 2 A3 2
138 6 D5 1
138 2 D4 2
140 2 D3 2
142 2 C4 2
144 2 D5 1
144 4 B3 2
146 1 G4 1
147 1 F#4 1
148 2 G4 1
148 2 B3 2
150 2 E5 1
150 4 C4 2
152 1 G4 1
153 1 F#4 1
154 2 G4 1
154 2 C4 2
156 2 D5 1
156 2 B3 2
158 2 C5 1
158 2 A3 2
160 2 B4 1
160 2 G3 2
162 1 A4 1
162 4 D4 2
163 1 G4 1
164 1 F#4 1
165 1 G4 1
166 2 A4 1
168 1 D4 1
168 4 D3 2
169 1 E4 1
170 1 F#4 1
171 1 G4 1
172 1 A4 1
172 2 F#3 2
173 1 B4 1
174 2 C5 1
174 2 E3 2
176 2 B4 1
176 2 G3 2
178 2 A4 1
178 2 F#3 2
180 1 B4 1
180 2 G3 2
181 1 D5 1
182 2 G4 1
182 2 B2 2
184 2 F#4 1
184 2 D3 2
186 6 G4 1
186 2 G3 2
186 6 B3 3
186 6 D4 3
188 2 D3 2
190 2 G2 2
