SALE CATALOG for 2027-01-07T05:00:00Z
Lot  Boat     Species           State  Size  Freshness  Boxes  Fish  Landed kg
  1  Havbris  COD Atlantic cod  whole  3     E              1     1      3.600

INSPECTION LIST
Line  Boat  Species  Landed kg  Reason
   2  ?     ?                ?  unusable boat name; species not in the rules; not marked whole or gutted; unusable length; unusable weight; unusable temperature; unusable catch time
   4  boat  species          ?  species not in the rules; not marked whole or gutted; unusable length; unusable weight; unusable temperature; unusable catch time

LANDING TOTALS BY BOAT
Boat     Species  Fish  In lots kg  Inspection kg  Landed kg  Whole kg
?        ?           1       0.000          0.000      0.000     0.000
Havbris  COD         1       3.600          0.000      3.600     3.600
boat     species     1       0.000          0.000      0.000     0.000

LANDING TOTALS BY SPECIES
Species  Fish  In lots kg  Inspection kg  Landed kg  Whole kg
?           1       0.000          0.000      0.000     0.000
COD         1       3.600          0.000      3.600     3.600
species     1       0.000          0.000      0.000     0.000
Total       3       3.600          0.000      3.600     3.600
The weights leave out 2 fish with no usable weight.
