tile,feldspar,silica,whiting,gloss,shrinkage
min,40,20,10,,
max,70,50,40,,
