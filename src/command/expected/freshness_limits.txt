lot,box,line,weight_g
1,1,2,2000
1,1,5,2000
1,1,7,2000
2,1,3,2000
2,1,4,2000
3,1,8,2000
inspection,,6,2000
inspection,,9,2000
SALE CATALOG for 2027-01-07T05:00:00Z
Lot  Boat     Species           State  Size  Freshness  Boxes  Fish  Landed kg
  1  Havbris  COD Atlantic cod  whole  4     E              1     3      6.000
  2  Havbris  COD Atlantic cod  whole  4     A              1     2      4.000
  3  Havbris  COD Atlantic cod  whole  4     B              1     1      2.000

INSPECTION LIST
Line  Boat     Species  Landed kg  Reason
   6  Havbris  COD          2.000  too cold (-1.501 °C)
   9  Havbris  COD          2.000  unusable catch time

LANDING TOTALS BY BOAT
Boat     Species  Fish  In lots kg  Inspection kg  Landed kg  Whole kg
Havbris  COD         8      12.000          4.000     16.000    16.000

LANDING TOTALS BY SPECIES
Species  Fish  In lots kg  Inspection kg  Landed kg  Whole kg
COD         8      12.000          4.000     16.000    16.000
Total       8      12.000          4.000     16.000    16.000
