SALE CATALOG for 2027-01-07T05:00:00Z
(none)

LATE LOTS
(none)

INSPECTION LIST
Line  Boat     Species  Landed kg  Reason
   2  Havbris  COD          3.600  unusable length; too old or warm (414.9 h, 1 °C)
   3  Havbris  COD          3.600  unusable length; unusable temperature
   4  Havbris  COD          3.600  unusable length
   5  Havbris  COD          3.600  condemned
   6  Havbris  COD          3.600  unusable length; unusable temperature; too old or warm (414.9 h, ? °C)
   7  ?        COD              ?  unusable boat name; not marked whole or gutted; unusable length; unusable weight; unusable catch time; too old or warm (? h, 9 °C)

LANDING TOTALS BY BOAT
Boat     Species  Fish  In lots kg  Inspection kg  Landed kg  Whole kg
?        COD         1       0.000          0.000      0.000     0.000
Havbris  COD         5       0.000         18.000     18.000    18.000

LANDING TOTALS BY SPECIES
Species  Fish  In lots kg  Inspection kg  Landed kg  Whole kg
COD         6       0.000         18.000     18.000    18.000
Total       6       0.000         18.000     18.000    18.000
The weights leave out 1 fish with no usable weight.

DECISIONS
Line  Action   Logged kg  Landed kg  Outcome     Note
   2  correct      3.600      3.600  inspection
   3  correct      3.600      3.600  inspection
   4  pass         3.600      3.600  inspection
   5  condemn      3.600      3.600  condemned
   7  correct          ?          ?  inspection
