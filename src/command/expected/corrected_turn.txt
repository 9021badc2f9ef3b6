SALE CATALOG for 2027-01-07T05:00:00Z
Lot  Boat    Species           State   Size  Freshness  Boxes  Fish  Landed kg
  1  Osprey  COD Atlantic cod  gutted  1     E              1     1      9.120
  2  Tern    COD Atlantic cod  gutted  1     E              1     1      9.120

LATE LOTS
Lot  Boat    Species       State  Size  Freshness  Boxes  Fish  Landed kg
  3  Tern    MAC Mackerel  whole  2     E              1     1      0.352
  4  Osprey  MAC Mackerel  whole  2     B              1     1      0.352

INSPECTION LIST
(none)

LANDING TOTALS BY BOAT
Boat    Species  Fish  In lots kg  Inspection kg  Landed kg  Whole kg
Osprey  COD         1       9.120          0.000      9.120    10.670
Osprey  MAC         1       0.352          0.000      0.352     0.352
Tern    COD         1       9.120          0.000      9.120    10.670
Tern    MAC         1       0.352          0.000      0.352     0.352

LANDING TOTALS BY SPECIES
Species  Fish  In lots kg  Inspection kg  Landed kg  Whole kg
COD         2      18.240          0.000     18.240    21.340
MAC         2       0.704          0.000      0.704     0.704
Total       4      18.944          0.000     18.944    22.044

DECISIONS
Line  Action   Logged kg  Landed kg  Outcome  Note
   2  correct      0.352      0.352  lot 3
   5  pass         0.352      0.352  lot 4
