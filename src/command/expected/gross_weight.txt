SALE CATALOG for 2027-01-07T05:00:00Z
Lot  Boat     Species           State  Size  Freshness  Boxes  Fish  Landed kg
  1  Havbris  COD Atlantic cod  whole  3     E              1     1      3.400

INSPECTION LIST
(none)

LANDING TOTALS BY BOAT
Boat     Species  Fish  In lots kg  Inspection kg  Landed kg  Whole kg
Havbris  COD         1       3.400          0.000      3.400     3.400

LANDING TOTALS BY SPECIES
Species  Fish  In lots kg  Inspection kg  Landed kg  Whole kg
COD         1       3.400          0.000      3.400     3.400
Total       1       3.400          0.000      3.400     3.400
