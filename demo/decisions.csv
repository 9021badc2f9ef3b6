line,action,weight_g,temp_c,freshness,note
13,correct,,0.8,,probed again
12,correct,2055,,,two on the scale
6,pass,,,B,"firm, clear eyes"
5,condemn,,,,undersize
7,condemn,,,,
