SALE CATALOG for 2027-01-07T05:00:00Z
(none)

INSPECTION LIST
Line  Boat     Species  Landed kg  Reason
   2  Havbris  COD          3.600  unusable temperature; too old or warm (414.9 h, ? °C)
   3  Havbris  COD          3.600  unusable temperature
   4  Havbris  COD          3.600  unusable temperature; too old or warm (144.1 h, ? °C)
   5  Havbris  COD          3.600  unusable catch time
   6  Havbris  COD          3.600  caught after the sale opens; too old or warm (? h, 6.001 °C)
   7  ?        COD          3.600  unusable boat name; too cold (-18 °C); too old or warm (414.9 h, -18 °C)
   8  Havbris  COD              ?  unusable weight
   9  Havbris  COD          0.100  unusable temperature; unusable catch time
  10  Havbris  JOD          0.910  species not in the rules

LANDING TOTALS BY BOAT
Boat     Species  Fish  In lots kg  Inspection kg  Landed kg  Whole kg
?        COD         1       0.000          3.600      3.600     3.600
Havbris  COD         7       0.000         18.100     18.100    18.100
Havbris  JOD         1       0.000          0.910      0.910     0.910

LANDING TOTALS BY SPECIES
Species  Fish  In lots kg  Inspection kg  Landed kg  Whole kg
COD         8       0.000         21.700     21.700    21.700
JOD         1       0.000          0.910      0.910     0.910
Total       9       0.000         22.610     22.610    22.610
The weights leave out 1 fish with no usable weight.
