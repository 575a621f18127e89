tile,feldspar,silica,whiting,kaolin,gloss,shrinkage
min,35,20,10,5,,
max,55,35,25,15,,
T1,55,20,20,5,70,10.2
T2,55,30,10,5,75,9.0
T3,35,35,25,5,103,9.6
T4,35,35,15,15,60,11.7
T5,40,20,25,15,44,12.4
T6,55,20,10,15,53,12.0
T7,50,35,10,5,75,9.1
T8,40,35,10,15,49,11.1
T9,50,20,25,5,74,10.3
T10,35,25,25,15,57,12.2
T11,45,28,17,10,69,10.8
T12,45,28,17,10,69,10.7
T13,45,28,17,10,70,10.9
T14,43,35,17,5,90,9.3
T15,48,20,17,15,47,12.4
T16,43,27,25,5,84,10.0
T17,50,30,10,10,60,10.3
T18,35,35,20,10,81,10.6
T19,55,20,20,5,77,10.1
T20,35,35,15,15,61,11.2
