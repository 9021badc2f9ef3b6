SALE CATALOG for 2027-01-07T05:00:00Z
Lot  Boat            Species           State   Size  Freshness  Boxes  Fish  Landed kg
  1  Havbris         COD Atlantic cod  gutted  1     E              2     3     27.035
  2  Havbris         COD Atlantic cod  gutted  3     A              1     1      2.050
  3  Havbris         PLE Plaice        whole   2     E              1     1      0.520
  4  Havbris         PLE Plaice        gutted  2     E              1     1      0.505
  5  Silver Darling  MAC Mackerel      whole   1     A              1     1      0.575
  6  Silver Darling  MAC Mackerel      whole   2     E              1     2      0.753

INSPECTION LIST
Line  Boat            Species  Landed kg  Reason
   5  Silver Darling  MAC          0.052  below every size band (180 mm)
   6  Silver Darling  MAC          0.380  too old or warm (6.9 h, 7.5 °C)
   7  Silver Darling  JOD          0.910  species not in the rules
  12  Havbris         COD          4.110  too heavy for 610 mm
  13  Havbris         COD          3.015  unusable temperature

LANDING TOTALS BY BOAT
Boat            Species  Fish  In lots kg  Inspection kg  Landed kg  Whole kg
Havbris         COD         6      29.085          7.125     36.210    42.367
Havbris         PLE         2       1.025          0.000      1.025     1.050
Silver Darling  JOD         1       0.000          0.910      0.910     0.910
Silver Darling  MAC         5       1.328          0.432      1.760     1.760

LANDING TOTALS BY SPECIES
Species  Fish  In lots kg  Inspection kg  Landed kg  Whole kg
COD         6      29.085          7.125     36.210    42.367
JOD         1       0.000          0.910      0.910     0.910
MAC         5       1.328          0.432      1.760     1.760
PLE         2       1.025          0.000      1.025     1.050
Total      14      31.438          8.467     39.905    46.087
