lot,box,line,weight_g
1,1,2,9120
2,1,3,9120
3,1,4,9120
4,1,7,352
5,1,6,352
6,1,5,352
SALE CATALOG for 2027-01-07T05:00:00Z
Lot  Boat     Species           State   Size  Freshness  Boxes  Fish  Landed kg
  1  Tern     COD Atlantic cod  gutted  1     E              1     1      9.120
  2  Havbris  COD Atlantic cod  gutted  1     E              1     1      9.120
  3  Osprey   COD Atlantic cod  gutted  1     E              1     1      9.120

LATE LOTS
Lot  Boat     Species       State  Size  Freshness  Boxes  Fish  Landed kg
  4  Tern     MAC Mackerel  whole  2     A              1     1      0.352
  5  Havbris  MAC Mackerel  whole  2     E              1     1      0.352
  6  Osprey   MAC Mackerel  whole  2     B              1     1      0.352

INSPECTION LIST
(none)

LANDING TOTALS BY BOAT
Boat     Species  Fish  In lots kg  Inspection kg  Landed kg  Whole kg
Havbris  COD         1       9.120          0.000      9.120    10.670
Havbris  MAC         1       0.352          0.000      0.352     0.352
Osprey   COD         1       9.120          0.000      9.120    10.670
Osprey   MAC         1       0.352          0.000      0.352     0.352
Tern     COD         1       9.120          0.000      9.120    10.670
Tern     MAC         1       0.352          0.000      0.352     0.352

LANDING TOTALS BY SPECIES
Species  Fish  In lots kg  Inspection kg  Landed kg  Whole kg
COD         3      27.360          0.000     27.360    32.010
MAC         3       1.056          0.000      1.056     1.056
Total       6      28.416          0.000     28.416    33.066

DECISIONS
Line  Action   Logged kg  Landed kg  Outcome  Note
   5  pass         0.352      0.352  lot 6
   6  correct      0.352      0.352  lot 5
   7  pass         0.352      0.352  lot 4
