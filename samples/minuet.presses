# The minuet, by a simulated player who makes slips, adds trills and skips the second repeat.
# TIME KEY STRENGTH RELEASE, with times in milliseconds
986 74 79 1046
994 62 50 1741
998 59 62 1675
999 55 55 1684
1067 76 76 1130
1141 74 72 1215
1206 76 71 1259
1282 74 71 1341
1364 76 69 1421
1455 67 74 1757
1672 69 73 1970
1911 71 81 2135
1917 57 64 2305
2122 72 82 2318
2334 59 65 3217
2349 74 85 2720
2755 67 85 3234
3202 67 83 3542
3611 76 73 3989
3638 60 63 4641
4068 72 82 4291
4273 74 73 4505
4496 76 85 4675
4736 78 84 4947
4965 79 71 5402
4980 59 59 6018
5419 67 70 5838
5883 67 75 6383
6382 72 77 6796
6383 57 66 7502
6858 74 78 7146
7116 72 83 7348
7373 71 73 7610
7605 69 71 7885
7862 71 72 8278
7880 55 59 9211
8397 72 66 8686
8661 71 77 8918
8906 69 69 9162
9135 67 69 9400
9376 66 66 9839
9394 62 54 9745
9864 67 62 10113
9882 59 49 10297
10118 69 59 10394
10363 71 57 10649
10390 55 43 10790
10612 67 52 10912
10870 69 49 12264
10877 62 36 11257
11371 50 35 11561
11629 60 42 11822
11881 59 37 12111
12145 57 43 12358
12375 74 56 12869
12377 59 34 13018
13134 69 59 13385
13360 71 53 13591
13369 57 39 13744
13605 72 53 13887
13854 55 42 14244
13858 74 47 14421
14318 67 45 14792
14321 59 41 14753
14776 67 45 15201
14783 55 36 15139
15242 76 52 15655
15248 60 36 16147
15669 72 55 15866
15879 74 61 16106
16111 76 59 16351
16371 78 55 16597
16606 59 36 16990
16624 79 54 16684
16689 81 48 16751
16762 79 49 16836
16851 81 47 16906
16919 79 49 16968
16994 81 57 17061
17051 67 54 17550
17074 60 46 17263
17315 59 37 17463
17520 67 48 18013
17525 57 48 17693
17764 55 44 17969
17954 72 61 18356
17986 57 55 18526
18408 74 65 18648
18616 72 65 18810
18812 71 61 18989
18830 54 43 19120
19060 69 60 19311
19260 71 64 19668
19292 55 56 19955
19681 72 68 19887
19908 71 62 20155
20123 69 65 20265
20143 59 51 20443
20583 60 49 20932
20585 69 61 21080
21006 71 61 21213
21008 62 47 21363
21218 69 57 21402
21427 67 64 21619
21450 50 41 21744
21646 66 62 21898
21859 67 58 23483
21861 55 46 22455
22779 43 44 23164
23235 74 50 23709
23238 55 47 23803
23248 59 42 23968
23252 62 45 23928
23661 67 60 23882
23925 69 54 24165
24121 71 54 24358
24163 57 45 24579
24368 72 65 24624
24586 74 59 25081
24599 59 51 25635
25084 67 66 25567
25525 67 57 26031
25938 76 63 26455
25968 60 52 27043
26331 72 77 26508
26564 74 64 26760
26785 76 70 27016
27007 78 68 27237
27253 79 62 27747
27273 59 50 28451
27763 67 72 28251
28251 67 90 28731
28796 72 79 29385
28808 57 72 29908
29345 74 79 29600
29616 72 78 29877
29895 71 76 30102
30164 69 83 30412
30425 71 81 30941
30435 55 73 31761
30957 72 77 31228
31236 71 79 31576
31520 69 78 31868
31748 67 71 32004
32026 66 77 32466
32056 62 62 32423
32558 67 79 32835
32581 59 58 32919
32591 57 22 32624
32830 69 66 33083
33105 71 71 33363
33122 55 53 33510
33397 67 71 33683
33697 69 72 35340
33736 62 51 34218
34278 50 44 34506
34573 60 47 34810
34841 59 44 35058
35116 57 45 35295
35373 74 69 35921
35383 59 44 36067
35861 67 68 36073
36111 69 81 36370
36347 71 68 36561
36390 57 58 36726
36605 72 66 36837
36864 74 67 37462
36887 55 59 37234
37407 67 75 38000
37426 59 65 37866
37983 67 64 38583
38002 55 62 38544
38516 76 65 39018
38528 60 56 39596
39053 72 71 39354
39320 74 74 39573
39598 76 77 39899
39851 78 68 40085
40134 79 80 40628
40144 59 63 40587
40676 67 76 41158
40698 60 53 40883
40990 59 62 41227
41000 60 30 41040
41263 67 77 41884
41282 57 64 41460
41563 55 62 41773
41840 72 77 42370
41850 71 24 41892
41851 57 70 42796
42445 74 68 42789
42753 72 75 43040
43044 71 82 43323
43059 54 69 43561
43309 69 71 43573
43589 71 72 44174
43607 55 66 44482
44084 72 72 44275
44322 71 76 44557
44569 69 82 44775
44592 59 63 44934
44792 67 77 45042
45010 69 85 45474
45044 60 60 45398
45479 71 78 45729
45489 69 26 45525
45489 62 58 45811
45683 69 75 45875
45693 68 28 45731
45875 67 77 46063
45897 50 62 46190
46070 66 78 46257
46261 67 77 46323
46297 55 63 46937
46339 69 76 46397
46415 67 82 46471
46488 69 79 46544
46562 67 78 46622
46632 69 76 46702
46716 67 82 46791
46794 69 79 46842
46862 67 75 46928
46935 69 76 46999
47009 67 78 47075
47080 69 74 47140
47093 43 49 47368
47170 67 81 47226
47229 69 85 47301
47303 67 73 47369
47459 55 54 48349
47461 83 74 47803
47869 79 78 48046
48073 81 79 48279
48291 83 87 48487
48498 79 89 48693
48719 54 63 49784
48725 81 75 49172
49149 74 79 49360
49383 76 81 49656
49606 78 74 49842
49854 74 84 50101
50101 79 65 50187
50125 52 58 50538
50168 81 67 50236
50251 79 68 50315
50327 81 77 50395
50400 79 70 50450
50480 81 78 50558
50604 76 76 50858
50610 55 61 50960
50851 78 66 51113
51122 79 74 51380
51387 74 78 51627
51645 73 71 52154
51679 57 54 52456
52160 71 63 52396
52447 73 65 52718
52724 69 73 52780
52759 45 54 53171
52799 71 74 52850
52864 69 67 52923
52938 71 76 52992
53016 69 73 53082
53095 71 68 53147
53174 69 73 53236
53284 69 73 53545
53297 57 55 54267
53554 71 69 53815
53816 73 70 54076
54068 74 61 54317
54352 76 68 54646
54600 78 73 54865
54874 79 63 55451
54892 59 54 55168
55468 78 79 55990
55502 62 61 55972
56021 76 79 56607
56039 61 64 56387
56578 79 80 57215
56591 62 61 57014
57126 69 66 57749
57162 54 56 57499
57707 73 74 58208
57718 57 59 58108
58287 62 55 58615
58288 74 77 60061
58857 50 70 59239
59389 60 67 59725
59913 74 87 60409
59930 59 64 60830
60464 67 84 60779
60738 66 80 60937
60987 67 86 61497
61003 59 71 61365
61503 76 79 62135
61515 60 64 62310
62027 67 78 62288
62316 66 77 62575
62583 67 75 63055
62597 60 55 63022
63121 59 53 63577
63607 72 71 64103
63613 57 57 64002
64122 71 67 64174
64156 55 49 64629
64200 73 59 64262
64274 71 66 64332
64349 73 61 64395
64421 71 65 64473
64500 73 69 64558
64575 71 71 64630
64661 62 49 65361
64923 67 73 65163
65173 66 65 65458
65426 67 78 65668
65712 69 67 65754
65779 71 63 65837
65858 69 69 65914
65940 71 78 66001
66016 69 67 66075
66079 71 75 66149
66166 69 70 66223
66247 62 66 66540
66275 50 53 67014
66550 64 59 66844
66839 66 70 67110
67127 67 64 67447
67426 69 60 67682
67432 54 55 67853
67721 71 53 68056
67994 72 56 68495
68006 52 48 68407
68543 71 49 68970
68566 55 34 68909
69062 69 54 69679
69083 54 36 69481
69602 71 63 69922
69615 55 37 70025
69625 54 23 69663
69892 74 66 70151
70212 47 51 70584
70213 67 63 70261
70287 69 65 70348
70358 67 66 70407
70427 69 55 70487
70511 67 66 70572
70581 69 63 70648
70657 67 61 70715
70733 69 68 70802
70840 66 56 70889
70865 50 52 71288
70906 68 56 70958
70986 66 62 71048
71060 68 60 71131
71131 66 54 71203
71210 68 56 71269
71293 66 65 71357
71354 68 62 71403
71482 67 64 73472
71496 62 47 72942
71500 55 49 71963
71522 59 42 72862
72110 50 47 72600
72721 43 54 73159
