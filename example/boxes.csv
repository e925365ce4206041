box,district,ballots
1,Ballyquin,370
2,Ballyquin,392
3,Ballyquin,564
4,Ballyquin,465
5,Ballyquin,475
6,Ballyquin,463
7,Ballyquin,347
8,Ballyquin,417
9,Harbour,500
10,Harbour,531
11,Harbour,438
12,Harbour,460
13,Harbour,551
14,Harbour,544
15,Harbour,294
16,Kilbrack,268
17,Kilbrack,373
18,Kilbrack,274
19,Kilbrack,544
20,Kilbrack,565
21,Kilbrack,343
22,Kilbrack,545
23,Market Town,401
24,Market Town,566
25,Market Town,589
26,Market Town,595
27,Market Town,301
28,Market Town,306
29,Market Town,420
30,Market Town,530
31,The Glens,402
32,The Glens,495
33,The Glens,350
