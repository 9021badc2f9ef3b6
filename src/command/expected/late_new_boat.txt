SALE CATALOG for 2027-01-07T05:00:00Z
Lot  Boat     Species           State   Size  Freshness  Boxes  Fish  Landed kg
  1  Tern     COD Atlantic cod  gutted  1     E              1     1      9.120
  2  Havbris  COD Atlantic cod  gutted  1     E              1     1      9.120

LATE LOTS
Lot  Boat     Species       State  Size  Freshness  Boxes  Fish  Landed kg
  3  Tern     MAC Mackerel  whole  2     B              1     1      0.352
  4  Wren     MAC Mackerel  whole  2     E              1     1      0.352
  5  Havbris  MAC Mackerel  whole  2     B              1     1      0.352

INSPECTION LIST
(none)

LANDING TOTALS BY BOAT
Boat     Species  Fish  In lots kg  Inspection kg  Landed kg  Whole kg
Havbris  COD         1       9.120          0.000      9.120    10.670
Havbris  MAC         1       0.352          0.000      0.352     0.352
Tern     COD         1       9.120          0.000      9.120    10.670
Tern     MAC         1       0.352          0.000      0.352     0.352
Wren     MAC         1       0.352          0.000      0.352     0.352

LANDING TOTALS BY SPECIES
Species  Fish  In lots kg  Inspection kg  Landed kg  Whole kg
COD         2      18.240          0.000     18.240    21.340
MAC         3       1.056          0.000      1.056     1.056
Total       5      19.296          0.000     19.296    22.396

DECISIONS
Line  Action   Logged kg  Landed kg  Outcome  Note
   3  correct      0.352      0.352  lot 4
   5  pass         0.352      0.352  lot 5
   6  pass         0.352      0.352  lot 3
