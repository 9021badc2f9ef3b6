SALE CATALOG for 2027-01-07T05:00:00Z
Lot  Boat     Species           State  Size  Freshness  Boxes  Fish  Landed kg
  1  Havbris  COD Atlantic cod  whole  3     E              1     2      7.200
  2  havbris  COD Atlantic cod  whole  3     E              1     1      3.600

INSPECTION LIST
(none)

LANDING TOTALS BY BOAT
Boat     Species  Fish  In lots kg  Inspection kg  Landed kg  Whole kg
Havbris  COD         2       7.200          0.000      7.200     7.200
havbris  COD         1       3.600          0.000      3.600     3.600

LANDING TOTALS BY SPECIES
Species  Fish  In lots kg  Inspection kg  Landed kg  Whole kg
COD         3      10.800          0.000     10.800    10.800
Total       3      10.800          0.000     10.800    10.800
