SALE CATALOG for 2027-01-07T05:00:00Z
Lot  Boat            Species           State   Size  Freshness  Boxes  Fish  Landed kg
  1  Havbris         COD Atlantic cod  gutted  1     E              2     3     27.035
  2  Havbris         COD Atlantic cod  gutted  3     A              1     1      2.050
  3  Havbris         PLE Plaice        whole   2     E              1     1      0.520
  4  Havbris         PLE Plaice        gutted  2     E              1     1      0.505
  5  Silver Darling  MAC Mackerel      whole   1     A              1     1      0.575
  6  Silver Darling  MAC Mackerel      whole   2     E              1     2      0.753

LATE LOTS
Lot  Boat            Species           State   Size  Freshness  Boxes  Fish  Landed kg
  7  Havbris         COD Atlantic cod  gutted  3     E              1     2      5.070
  8  Silver Darling  MAC Mackerel      whole   2     B              1     1      0.380

INSPECTION LIST
Line  Boat            Species  Landed kg  Reason
   5  Silver Darling  MAC          0.052  condemned
   7  Silver Darling  JOD          0.910  condemned

LANDING TOTALS BY BOAT
Boat            Species  Fish  In lots kg  Inspection kg  Landed kg  Whole kg
Havbris         COD         6      34.155          0.000     34.155    39.962
Havbris         PLE         2       1.025          0.000      1.025     1.050
Silver Darling  JOD         1       0.000          0.910      0.910     0.910
Silver Darling  MAC         5       1.708          0.052      1.760     1.760

LANDING TOTALS BY SPECIES
Species  Fish  In lots kg  Inspection kg  Landed kg  Whole kg
COD         6      34.155          0.000     34.155    39.962
JOD         1       0.000          0.910      0.910     0.910
MAC         5       1.708          0.052      1.760     1.760
PLE         2       1.025          0.000      1.025     1.050
Total      14      36.888          0.962     37.850    43.682

DECISIONS
Line  Action   Logged kg  Landed kg  Outcome    Note
   5  condemn      0.052      0.052  condemned  undersize
   6  pass         0.380      0.380  lot 8      firm, clear eyes
   7  condemn      0.910      0.910  condemned
  12  correct      4.110      2.055  lot 7      two on the scale
  13  correct      3.015      3.015  lot 7      probed again
