lot,box,line,weight_g
1,1,2,9000
1,1,3,8000
1,1,4,8000
1,2,5,8000
1,3,6,70000
1,4,7,8000
1,5,8,17001
inspection,,9,
SALE CATALOG for 2027-01-07T05:00:00Z
Lot  Boat     Species           State  Size  Freshness  Boxes  Fish  Landed kg
  1  Havbris  COD Atlantic cod  whole  1     E              5     7    128.001

INSPECTION LIST
Line  Boat     Species  Landed kg  Reason
   9  Havbris  COD              ?  unusable weight

LANDING TOTALS BY BOAT
Boat     Species  Fish  In lots kg  Inspection kg  Landed kg  Whole kg
Havbris  COD         8     128.001          0.000    128.001   128.001

LANDING TOTALS BY SPECIES
Species  Fish  In lots kg  Inspection kg  Landed kg  Whole kg
COD         8     128.001          0.000    128.001   128.001
Total       8     128.001          0.000    128.001   128.001
The weights leave out 1 fish with no usable weight.
