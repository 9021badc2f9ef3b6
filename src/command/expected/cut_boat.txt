SALE CATALOG for 2027-01-07T05:00:00Z
Lot  Boat        Species           State  Size  Freshness  Boxes  Fish  Landed kg
  1  Havbris II  COD Atlantic cod  whole  3     E              1     1      3.600

INSPECTION LIST
Line  Boat  Species  Landed kg  Reason
   3  ?     ?                ?  damaged line

LANDING TOTALS BY BOAT
Boat        Species  Fish  In lots kg  Inspection kg  Landed kg  Whole kg
?           ?           1       0.000          0.000      0.000     0.000
Havbris II  COD         1       3.600          0.000      3.600     3.600

LANDING TOTALS BY SPECIES
Species  Fish  In lots kg  Inspection kg  Landed kg  Whole kg
?           1       0.000          0.000      0.000     0.000
COD         1       3.600          0.000      3.600     3.600
Total       2       3.600          0.000      3.600     3.600
The weights leave out 1 fish with no usable weight.
