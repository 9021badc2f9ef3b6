lot,box,line,weight_g
SALE CATALOG for 2027-01-07T05:00:00Z
(none)

INSPECTION LIST
(none)

LANDING TOTALS BY BOAT
(none)

LANDING TOTALS BY SPECIES
Species  Fish  In lots kg  Inspection kg  Landed kg  Whole kg
Total       0       0.000          0.000      0.000     0.000
