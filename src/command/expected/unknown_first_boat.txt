SALE CATALOG for 2027-01-07T05:00:00Z
Lot  Boat     Species           State   Size  Freshness  Boxes  Fish  Landed kg
  1  Tern     COD Atlantic cod  gutted  1     E              1     1      9.120
  2  Havbris  COD Atlantic cod  gutted  1     E              1     1      9.120

INSPECTION LIST
Line  Boat  Species  Landed kg  Reason
   2  ?     ?                ?  damaged line
   3  ?     COD          9.120  unusable boat name

LANDING TOTALS BY BOAT
Boat     Species  Fish  In lots kg  Inspection kg  Landed kg  Whole kg
?        ?           1       0.000          0.000      0.000     0.000
?        COD         1       0.000          9.120      9.120    10.670
Havbris  COD         1       9.120          0.000      9.120    10.670
Tern     COD         1       9.120          0.000      9.120    10.670

LANDING TOTALS BY SPECIES
Species  Fish  In lots kg  Inspection kg  Landed kg  Whole kg
?           1       0.000          0.000      0.000     0.000
COD         3      18.240          9.120     27.360    32.010
Total       4      18.240          9.120     27.360    32.010
The weights leave out 1 fish with no usable weight.
