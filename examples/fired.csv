tile,feldspar,silica,whiting,gloss,shrinkage
min,40,20,10,,
max,70,50,40,,
T1,70,20,10,72,11.0
T2,40,50,10,55,8.1
T3,40,20,40,48,12.0
T4,55,20,25,71,11.6
T5,55,35,10,63,9.5
T6,40,35,25,52,10.0
T7,50,30,20,65,10.3
T8,70,20,10,74,10.9
T9,40,42.5,17.5,54,9.0
T10,40,20,40,46,12.2
T11,48,42,10,59,8.9
T12,55,20,25,69,11.4
