airport,date,observed,f1,f2,f3,f4,f5,f6
EGLL,2026-11-01,7,7,7,7,3,6,7
EGLL,2026-11-02,12,9,5,6,6,10,9
EGLL,2026-11-03,3,7,6,2,8,5,2
EGLL,2026-11-04,1,1,6,1,1,0,8
EGLL,2026-11-05,4,3,6,0,2,4,7
EGLL,2026-11-06,8,6,6,9,5,,10
EGLL,2026-11-07,0,7,4,6,1,8,
EGLL,2026-11-08,9,7,10,7,9,10,11
EGLL,2026-11-09,11,12,10,6,14,10,11
EGLL,2026-11-10,10,6,6,6,7,10,8
EGLL,2026-11-11,10,8,7,11,11,12,9
EGLL,2026-11-12,5,5,7,12,5,11,7
EGLL,2026-11-13,7,7,7,5,6,12,
EGLL,2026-11-14,7,5,8,4,5,5,4
EGLL,2026-11-15,7,7,9,5,7,,4
EGLL,2026-11-16,6,4,9,2,7,4,4
EGLL,2026-11-17,0,3,0,0,0,0,0
EGLL,2026-11-18,2,5,,1,0,3,2
EGLL,2026-11-19,12,16,13,11,9,15,14
EGLL,2026-11-20,0,1,0,0,1,0,0
EGLL,2026-11-21,4,4,6,7,5,4,5
EGLL,2026-11-22,0,0,0,0,1,1,0
EGLL,2026-11-23,0,5,3,0,0,3,0
EGLL,2026-11-24,9,7,,5,8,11,8
EGLL,2026-11-25,18,18,15,16,17,16,15
EGLL,2026-11-26,8,4,0,3,5,5,3
EGLL,2026-11-27,20,20,16,22,16,16,15
EGLL,2026-11-28,4,3,4,4,6,3,5
EGLL,2026-11-29,15,,15,15,14,17,16
EGLL,2026-11-30,16,13,10,16,15,15,10
EGLL,2026-12-01,0,0,1,0,0,0,2
EGLL,2026-12-02,0,0,3,1,0,1,1
EGLL,2026-12-03,8,3,11,7,,5,
EGLL,2026-12-04,2,2,0,5,2,4,0
EGLL,2026-12-05,12,8,12,9,16,12,12
EGLL,2026-12-06,0,0,2,4,1,6,7
EGPB,2026-11-01,26,26,23,21,24,27,25
EGPB,2026-11-02,38,30,24,23,28,30,27
EGPB,2026-11-03,26,22,20,20,23,26,22
EGPB,2026-11-04,26,17,20,20,16,18,21
EGPB,2026-11-05,16,14,12,13,11,16,10
EGPB,2026-11-06,29,29,28,24,27,31,27
EGPB,2026-11-07,18,24,23,19,21,25,25
EGPB,2026-11-08,21,21,18,18,19,19,17
EGPB,2026-11-09,18,19,16,19,19,23,21
EGPB,2026-11-10,14,17,18,17,20,18,20
EGPB,2026-11-11,11,15,13,17,16,19,16
EGPB,2026-11-12,30,23,25,24,24,22,24
EGPB,2026-11-13,28,14,,,14,16,15
EGPB,2026-11-14,7,14,13,15,13,16,16
EGPB,2026-11-15,35,25,21,22,23,20,22
EGPB,2026-11-16,9,18,16,17,17,12,17
EGPB,2026-11-17,21,24,22,24,25,20,23
EGPB,2026-11-18,22,,21,,19,20,19
EGPB,2026-11-19,12,22,21,20,,18,22
EGPB,2026-11-20,22,23,23,21,22,22,21
EGPB,2026-11-21,19,17,18,17,13,18,16
EGPB,2026-11-22,34,30,26,25,22,28,25
EGPB,2026-11-23,30,26,26,28,26,28,26
EGPB,2026-11-24,26,22,26,24,26,22,21
EGPB,2026-11-25,7,22,20,23,18,22,25
EGPB,2026-11-26,15,,19,16,18,16,16
EGPB,2026-11-27,19,18,17,16,17,,17
EGPB,2026-11-28,16,,18,22,21,19,20
EGPB,2026-11-29,24,19,20,22,20,21,23
EGPB,2026-11-30,12,10,15,9,14,15,15
EGPB,2026-12-01,12,15,18,16,15,20,17
EGPB,2026-12-02,18,9,8,8,9,10,9
EGPB,2026-12-03,15,19,21,23,20,19,21
EGPB,2026-12-04,27,22,28,22,23,23,21
EGPB,2026-12-05,22,21,21,18,19,17,20
EGPB,2026-12-06,16,18,19,21,19,23,22
EGPH,2026-11-01,17,16,13,13,13,13,14
EGPH,2026-11-02,11,8,9,9,10,6,9
EGPH,2026-11-03,7,7,5,7,6,3,4
EGPH,2026-11-04,19,17,12,15,16,15,15
EGPH,2026-11-05,2,0,0,0,0,0,1
EGPH,2026-11-06,4,1,4,2,3,5,1
EGPH,2026-11-07,15,13,11,16,12,9,13
EGPH,2026-11-08,17,17,15,15,19,14,15
EGPH,2026-11-09,2,3,1,4,1,3,7
EGPH,2026-11-10,10,10,8,8,10,6,11
EGPH,2026-11-11,12,10,8,8,10,9,10
EGPH,2026-11-12,14,15,11,14,15,15,15
EGPH,2026-11-13,15,16,10,12,11,15,15
EGPH,2026-11-14,16,18,17,12,15,14,11
EGPH,2026-11-15,14,11,12,9,16,17,13
EGPH,2026-11-16,9,7,11,12,4,5,15
EGPH,2026-11-17,11,7,10,8,13,9,8
EGPH,2026-11-18,11,11,9,12,12,16,12
EGPH,2026-11-19,24,24,22,20,21,22,20
EGPH,2026-11-20,7,5,4,5,4,3,4
EGPH,2026-11-21,16,11,14,13,12,17,15
EGPH,2026-11-22,12,9,11,14,9,12,7
EGPH,2026-11-23,14,15,16,15,12,14,13
EGPH,2026-11-24,15,12,14,13,14,15,14
EGPH,2026-11-25,7,2,1,2,5,0,3
EGPH,2026-11-26,12,11,5,10,9,8,4
EGPH,2026-11-27,8,5,6,5,3,1,2
EGPH,2026-11-28,15,10,13,12,12,13,11
EGPH,2026-11-29,16,15,15,13,11,12,15
EGPH,2026-11-30,14,12,11,12,7,13,8
EGPH,2026-12-01,9,9,14,11,13,11,9
EGPH,2026-12-02,9,8,7,10,8,9,4
EGPH,2026-12-03,13,7,13,13,10,10,11
EGPH,2026-12-04,1,1,0,0,2,0,0
EGPH,2026-12-05,5,0,0,1,4,0,0
EGPH,2026-12-06,17,13,14,17,15,18,16
