SALE CATALOG for 2027-01-07T05:00:00Z
(none)

INSPECTION LIST
Line  Boat     Species  Landed kg  Reason
   2  Havbris  COD          2.400  not marked whole or gutted

LANDING TOTALS BY BOAT
Boat     Species  Fish  In lots kg  Inspection kg  Landed kg  Whole kg
Havbris  COD         1       0.000          2.400      2.400     2.400

LANDING TOTALS BY SPECIES
Species  Fish  In lots kg  Inspection kg  Landed kg  Whole kg
COD         1       0.000          2.400      2.400     2.400
Total       1       0.000          2.400      2.400     2.400
Whole kg has the landed weight of 1 fish that couldn't be converted.
