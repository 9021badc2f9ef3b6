SALE CATALOG for 2027-01-07T05:00:00Z
Lot  Boat     Species           State  Size  Freshness  Boxes  Fish  Landed kg
  1  Havbris  COD Atlantic cod  whole  3     E              1     2      7.000

INSPECTION LIST
Line  Boat     Species  Landed kg  Reason
   4  Havbris  COD          3.400  too old or warm (6.9 h, 12.5 °C)

LANDING TOTALS BY BOAT
Boat     Species  Fish  In lots kg  Inspection kg  Landed kg  Whole kg
Havbris  COD         3       7.000          3.400     10.400    10.400

LANDING TOTALS BY SPECIES
Species  Fish  In lots kg  Inspection kg  Landed kg  Whole kg
COD         3       7.000          3.400     10.400    10.400
Total       3       7.000          3.400     10.400    10.400
