SALE CATALOG for 2027-01-07T05:00:00Z
(none)

LATE LOTS
Lot  Boat     Species           State  Size  Freshness  Boxes  Fish  Landed kg
  1  Havbris  COD Atlantic cod  whole  3     E              1     1      3.400
  2  Havbris  PLE Plaice        whole  2     A              1     1      0.520

INSPECTION LIST
Line  Boat     Species  Landed kg  Reason
   6  Havbris  COD          2.000  not marked whole or gutted; unusable length; unusable temperature; unusable catch time
   7  ?        ?                ?  condemned

LANDING TOTALS BY BOAT
Boat     Species  Fish  In lots kg  Inspection kg  Landed kg  Whole kg
?        ?           1       0.000          0.000      0.000     0.000
Havbris  COD         2       3.400          2.000      5.400     5.400
Havbris  PLE         1       0.520          0.000      0.520     0.520

LANDING TOTALS BY SPECIES
Species  Fish  In lots kg  Inspection kg  Landed kg  Whole kg
?           1       0.000          0.000      0.000     0.000
COD         2       3.400          2.000      5.400     5.400
PLE         1       0.520          0.000      0.520     0.520
Total       4       3.920          2.000      5.920     5.920
The weights leave out 1 fish with no usable weight.
Whole kg has the landed weight of 1 fish that couldn't be converted.

DECISIONS
Line  Action   Logged kg  Landed kg  Outcome     Note
   2  correct          ?      3.400  lot 1
   5  pass             ?      0.520  lot 2
   6  correct          ?      2.000  inspection
   7  condemn          ?          ?  condemned
