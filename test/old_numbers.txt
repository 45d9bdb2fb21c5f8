0 B right to left 30 4a70ba53
1 B right to left 28 08402299
2 A right to left 27 a27fe666
3 B right to left 29 cfa31343
4 A right to left 27 b4dd6b93
5 A right to left 27 ead96725
6 B right to left 28 52097279
7 B left to right 29 271140d3
8 B right to left 33 db07f91a
9 A left to right 34 2c70cb85
10 B left to right 24 80c91855
11 A left to right 26 71311344
12 A right to left 34 be8260ab
13 A right to left 27 6f7e484a
14 B right to left 27 16ae22bf
15 B left to right 26 3135904c
16 B left to right 27 0ac4d1ad
17 B right to left 24 302648d1
18 B right to left 33 557532c9
19 B left to right 24 55071dd3
20 B left to right 26 a4f07338
21 A right to left 29 777207af
22 B left to right 24 1c1f8eb7
23 A left to right 26 40ea3957
24 B right to left 27 7c9aae26
25 B left to right 25 5a490643
26 A left to right 24 8409b26d
27 A right to left 25 f08c8d8c
28 A right to left 24 64a9e75b
29 B left to right 28 3efd268b
30 A left to right 26 7cc99adb
31 B right to left 26 e519747c
32 B left to right 27 f4894674
33 A right to left 26 9a4b78e4
34 B left to right 25 a6f5f63c
35 A right to left 30 33970a48
36 B right to left 28 ded95f91
37 A right to left 25 c1a6f9ab
38 A left to right 27 737691da
39 A left to right 29 e21346f6
40 A left to right 27 b14bc34c
41 B left to right 25 3262fbb4
42 A left to right 25 f7d039ef
43 B right to left 24 24718a78
44 B right to left 31 d10225d0
45 A left to right 31 531194bb
46 B right to left 24 b39f5f63
47 A right to left 30 179aab72
48 B right to left 27 22891236
49 B left to right 24 2b958c4b
50 A left to right 25 6cb365f6
51 A right to left 24 2551b22b
52 B left to right 30 26c8f8a0
53 B left to right 26 ddc1f64c
54 A left to right 30 f8c51c8e
55 A left to right 29 09cac0c0
56 B right to left 30 8f9bc2fc
57 A right to left 24 643b977b
58 A right to left 27 16e98f3c
59 B left to right 28 08e947d6
60 A right to left 31 b89c12c5
61 B right to left 30 5e2558c0
62 A right to left 30 61d3168e
63 B right to left 26 6fbcfb48
64 A right to left 24 7203980e
65 B right to left 32 b1e865d2
66 B left to right 25 8c5504c8
67 B right to left 31 f5d118fc
68 B right to left 30 3402e1d4
69 B left to right 34 f6c2c1c1
70 A right to left 30 39d41ae6
71 B left to right 33 31687293
72 B left to right 27 f0e081c1
73 B left to right 25 1020552f
74 A right to left 24 c4923da0
75 B left to right 27 3c7befeb
76 B right to left 27 9d81f32e
77 A left to right 27 38d20c52
78 B left to right 24 860d8708
79 A left to right 28 534e5bbd
80 B right to left 28 55cd848e
81 A right to left 25 0574681f
82 A right to left 26 404cd843
83 A right to left 24 a483c1a8
84 B right to left 25 a8e292f5
85 B right to left 27 211d05b5
86 B right to left 28 63cf8b36
87 B left to right 24 cfd69bab
88 A right to left 30 c67ca759
89 A left to right 24 e5a3f77e
90 B left to right 31 79863a4a
91 B right to left 30 41bfb9df
92 B left to right 30 9765040f
93 A left to right 29 7a308f7c
94 A left to right 25 06ed4468
95 A right to left 27 6914035d
96 A left to right 24 2511b62c
97 A left to right 31 58f5f092
98 A right to left 33 befd2259
99 A right to left 30 9505b348
100 A left to right 28 f36975c0
101 A right to left 26 265910f4
102 B right to left 26 595768d2
103 A right to left 25 2b9ccb29
104 B right to left 29 be03a7fe
105 A right to left 31 28217928
106 B left to right 30 5dfc5ec3
107 B left to right 29 fcbe50d7
108 A right to left 30 3ab4b331
109 B right to left 24 38c0331c
110 B left to right 24 64209472
111 B right to left 28 1a09ea86
112 B right to left 26 f84717eb
113 A right to left 24 927dbb7c
114 B left to right 25 fe24923c
115 A left to right 29 1ce8ea71
116 B right to left 26 2e319b31
117 A left to right 33 61dd3011
118 A left to right 26 4b06ecb2
119 B right to left 24 23d39a46
120 A right to left 27 51a4a16c
121 A left to right 25 58995220
122 A left to right 28 f1125f06
123 A right to left 27 d3b01904
124 B right to left 31 1fcafc4d
125 A right to left 27 4f007275
126 B left to right 26 f25d5db7
127 A right to left 31 6092ea9c
128 B left to right 29 64f04159
129 B left to right 29 c36cb17b
130 A right to left 26 9ec6934b
131 A right to left 24 c45c926a
132 B left to right 30 37e26fd0
133 A right to left 27 9a16c9fa
134 A left to right 28 cb4cd541
135 B right to left 32 035e253b
136 B left to right 25 5efc75e6
137 B right to left 25 3b670ce9
138 B left to right 24 cab1a630
139 A right to left 26 2d8079c7
140 A left to right 28 0edcf659
141 A left to right 28 062f142a
142 A left to right 25 b6c522d9
143 A right to left 25 99dfca63
144 A right to left 32 3a19a998
145 A left to right 25 12f25036
146 A right to left 24 bfda0211
147 A right to left 25 f8f7ebbc
148 A right to left 24 464f3c6c
149 B right to left 31 45bec91b
150 B left to right 33 251f643f
151 A left to right 27 ffb59e64
152 A right to left 24 30312ad6
153 A right to left 30 2ac6e890
154 A left to right 28 a5e7b541
155 B left to right 25 754f464d
156 B left to right 29 1f6d574a
157 B right to left 33 dfea41d3
158 B right to left 32 fb822684
159 A left to right 26 859cc552
160 A left to right 30 1825e08e
161 B left to right 29 f34d7a6d
162 B left to right 26 2d8a8598
163 A left to right 29 932f8595
164 B right to left 27 5a3a07ea
165 A left to right 33 529489db
166 B left to right 28 a26ed686
167 B left to right 24 3cbad3c9
168 A right to left 29 ab48c0a8
169 B right to left 30 f57e429c
170 B right to left 28 e7673f41
171 B left to right 27 c7c5f0fd
172 A left to right 27 f2cf9104
173 B left to right 26 ba928732
174 A right to left 29 5b7ebf99
175 A left to right 24 2f6fff86
176 A left to right 24 d0698401
177 B left to right 25 f59ed20a
178 A right to left 27 e16f90b8
179 A right to left 27 29cbc441
180 B right to left 29 db86f2ec
181 A left to right 27 01328b07
182 A right to left 26 0fbd5e1e
183 A left to right 25 609c1e04
184 A left to right 28 1b219b54
185 A right to left 27 46e970ac
186 A left to right 31 e461b711
187 A right to left 28 7d63c952
188 B right to left 30 6dcd58d7
189 B left to right 26 bad60f17
190 A left to right 27 af778ed2
191 A right to left 26 e9c321eb
192 B left to right 25 cb03e8fa
193 A left to right 28 bb3be411
194 B right to left 26 d035d999
195 A right to left 34 dd9fbd64
196 A right to left 27 bae2eac2
197 B right to left 26 30304ee9
198 B right to left 28 99812fd8
199 A left to right 25 e02d7145
24999 B left to right 27 233ee3f4
49998 B right to left 31 81af5aeb
74997 A right to left 28 0c4925e3
99996 A right to left 24 7889af61
124995 A left to right 27 1b440142
149994 B left to right 30 ff5a3225
174993 A right to left 27 b9957d24
199992 B right to left 25 55e330c2
224991 B right to left 31 2350d5cc
249990 B left to right 29 25547478
274989 B right to left 30 3a82f8c2
299988 B left to right 24 be631ef1
324987 B left to right 24 94fbecfb
349986 A right to left 27 d59e9a92
374985 A right to left 32 bfbac037
399984 A left to right 32 35f3019b
424983 B left to right 24 949822ea
449982 B right to left 29 d9023d11
474981 A right to left 30 9e03bf90
499980 B right to left 31 c79010b9
524979 A left to right 33 c7cd5f4a
549978 B left to right 26 fafd9196
574977 A left to right 26 a2d8b5df
599976 B left to right 28 3e1f4043
624975 B right to left 24 d218ae99
649974 A left to right 32 3da6fdf7
674973 B left to right 29 910e8690
699972 A right to left 32 0b30e36e
724971 A right to left 25 c000ddfe
749970 B right to left 24 37b129ed
774969 A right to left 24 965e4d8f
799968 B right to left 25 ac4aa529
824967 B left to right 28 ecd2caa5
849966 B right to left 24 bbfb4133
874965 A right to left 28 09b1042b
899964 B left to right 32 921981f9
924963 B left to right 28 c2e936fd
949962 B left to right 27 10c8d64a
974961 B left to right 25 e2d0728c
999960 B right to left 27 ebc3ca04
999999 A left to right 28 3967b751
2147483647 A right to left 27 9206f297
2147483648 B right to left 30 1f0f65cb
4294967296 B right to left 27 2b3d6384
4294967303 A left to right 25 8a422392
9007199254740992 A right to left 33 0546ecba
9007199254740993 B right to left 33 759e906e
1000000000000000000 B left to right 28 f5d3ebdd
9223372036854775806 B left to right 24 bdb9c4da
9223372036854775807 A left to right 31 b5726baa
