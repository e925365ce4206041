box,district,ballots,electorate
1,Ballyquin,370,639
2,Ballyquin,392,650
3,Ballyquin,564,957
4,Ballyquin,465,764
5,Ballyquin,475,779
6,Ballyquin,463,819
7,Ballyquin,347,618
8,Ballyquin,417,665
9,Harbour,,861
10,Harbour,,918
11,Harbour,,685
12,Harbour,,770
13,Harbour,,879
14,Harbour,,910
15,Harbour,,481
16,Kilbrack,,468
17,Kilbrack,,611
18,Kilbrack,,435
19,Kilbrack,,904
20,Kilbrack,,912
21,Kilbrack,,559
22,Kilbrack,,964
23,Market Town,,646
24,Market Town,,932
25,Market Town,,1008
26,Market Town,,1058
27,Market Town,,478
28,Market Town,,512
29,Market Town,,680
30,Market Town,,841
31,The Glens,,651
32,The Glens,,781
33,The Glens,,592
