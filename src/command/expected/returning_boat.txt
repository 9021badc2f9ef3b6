lot,box,line,weight_g
1,1,2,9120
1,1,3,9120
1,2,8,9120
2,1,9,352
3,1,4,352
4,1,7,352
inspection,,10,52
SALE CATALOG for 2027-01-07T05:00:00Z
Lot  Boat     Species           State   Size  Freshness  Boxes  Fish  Landed kg
  1  Tern     COD Atlantic cod  gutted  1     E              2     3     27.360
  2  Tern     MAC Mackerel      whole   2     E              1     1      0.352
  3  Havbris  MAC Mackerel      whole   2     E              1     1      0.352
  4  Osprey   MAC Mackerel      whole   2     E              1     1      0.352

INSPECTION LIST
Line  Boat     Species  Landed kg  Reason
  10  Havbris  MAC          0.052  below every size band (180 mm)

LANDING TOTALS BY BOAT
Boat     Species  Fish  In lots kg  Inspection kg  Landed kg  Whole kg
Havbris  MAC         2       0.352          0.052      0.404     0.404
Osprey   MAC         1       0.352          0.000      0.352     0.352
Tern     COD         3      27.360          0.000     27.360    32.010
Tern     MAC         1       0.352          0.000      0.352     0.352

LANDING TOTALS BY SPECIES
Species  Fish  In lots kg  Inspection kg  Landed kg  Whole kg
COD         3      27.360          0.000     27.360    32.010
MAC         4       1.056          0.052      1.108     1.108
Total       7      28.416          0.052     28.468    33.118
