box,volunteer,Ahern,Byrne,Costello,Ní Dhomhnaill,Egan,spoiled
1,Aoife,187,60,38,26,12,5
2,Aoife,229,63,36,31,15,2
2,Tomás,189,53,29,29,12,1
3,Máire,266,112,69,38,19,1
4,Ciarán,251,79,53,20,12,6
5,Aoife,279,79,52,22,7,3
5,Tomás,245,67,38,20,7,3
6,Ciarán,271,83,41,40,12,4
7,Máire,169,70,35,17,15,1
8,Aoife,248,86,49,20,10,2
9,Ciarán,177,109,93,80,17,5
10,Aoife,152,124,140,51,28,4
10,Tomás,107,126,118,46,25,2
11,Aoife,153,109,77,50,21,0
12,Aoife,140,78,122,54,25,4
13,Máire,173,106,115,78,20,7
16,Aoife,70,81,54,31,8,2
17,Máire,126,110,58,48,12,3
23,Máire,160,71,68,39,11,5
24,Ciarán,265,106,94,73,19,4
25,Máire,257,112,116,70,26,3
26,Máire,219,114,131,75,26,3
27,Aoife,116,63,51,33,11,4
