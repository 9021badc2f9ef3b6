SALE CATALOG for 2027-01-07T05:00:00Z
Lot  Boat     Species           State   Size  Freshness  Boxes  Fish  Landed kg
  1  Tern     COD Atlantic cod  gutted  1     E              1     1      9.120
  2  Osprey   COD Atlantic cod  gutted  1     E              1     1      9.120
  3  Havbris  COD Atlantic cod  gutted  1     E              1     1      9.120

INSPECTION LIST
Line  Boat    Species  Landed kg  Reason
   2  Tern    MAC          0.052  below every size band (180 mm)
   3  Osprey  JOD          0.910  species not in the rules
   4  Puffin  MAC          0.052  below every size band (180 mm)

LANDING TOTALS BY BOAT
Boat     Species  Fish  In lots kg  Inspection kg  Landed kg  Whole kg
Havbris  COD         1       9.120          0.000      9.120    10.670
Osprey   COD         1       9.120          0.000      9.120    10.670
Osprey   JOD         1       0.000          0.910      0.910     0.910
Puffin   MAC         1       0.000          0.052      0.052     0.052
Tern     COD         1       9.120          0.000      9.120    10.670
Tern     MAC         1       0.000          0.052      0.052     0.052

LANDING TOTALS BY SPECIES
Species  Fish  In lots kg  Inspection kg  Landed kg  Whole kg
COD         3      27.360          0.000     27.360    32.010
JOD         1       0.000          0.910      0.910     0.910
MAC         2       0.000          0.104      0.104     0.104
Total       6      27.360          1.014     28.374    33.024
