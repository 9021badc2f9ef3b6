SALE CATALOG for 2027-01-07T05:00:00Z
Lot  Boat     Species           State   Size  Freshness  Boxes  Fish  Landed kg
  1  Havbris  COD Atlantic cod  whole   3     E              1     2      5.540
  2  Havbris  COD Atlantic cod  whole   4     E              1     2      3.595
  3  Havbris  COD Atlantic cod  gutted  3     E              1     1      2.050
  4  Havbris  COD Atlantic cod  gutted  4     E              1     1      1.965
  5  Havbris  PLE Plaice        whole   1     E              1     1      0.700
  6  Havbris  PLE Plaice        whole   2     E              1     1      0.700

INSPECTION LIST
Line  Boat     Species  Landed kg  Reason
   2  Havbris  COD          1.295  too light for 600 mm
   7  Havbris  COD          3.241  too heavy for 600 mm

LANDING TOTALS BY BOAT
Boat     Species  Fish  In lots kg  Inspection kg  Landed kg  Whole kg
Havbris  COD         8      13.150          4.536     17.686    18.369
Havbris  PLE         2       1.400          0.000      1.400     1.400

LANDING TOTALS BY SPECIES
Species  Fish  In lots kg  Inspection kg  Landed kg  Whole kg
COD         8      13.150          4.536     17.686    18.369
PLE         2       1.400          0.000      1.400     1.400
Total      10      14.550          4.536     19.086    19.769
