SALE CATALOG for 2027-01-07T05:00:00Z
(none)

LATE LOTS
(none)

INSPECTION LIST
Line  Boat     Species  Landed kg  Reason
   2  Havbris  COD          6.800  too heavy for 700 mm
   3  Havbris  MAC          0.052  below every size band (180 mm)
   4  Havbris  COD          3.400  too old or warm (6.9 h, 6.001 °C)
   5  Havbris  COD          3.000  condemned

LANDING TOTALS BY BOAT
Boat     Species  Fish  In lots kg  Inspection kg  Landed kg  Whole kg
Havbris  COD         3       0.000         13.200     13.200    13.710
Havbris  MAC         1       0.000          0.052      0.052     0.052

LANDING TOTALS BY SPECIES
Species  Fish  In lots kg  Inspection kg  Landed kg  Whole kg
COD         3       0.000         13.200     13.200    13.710
MAC         1       0.000          0.052      0.052     0.052
Total       4       0.000         13.252     13.252    13.762

DECISIONS
Line  Action   Logged kg  Landed kg  Outcome     Note
   2  pass         6.800      6.800  inspection
   3  pass         0.052      0.052  inspection
   4  correct      3.400      3.400  inspection
   5  condemn          ?      3.000  condemned
