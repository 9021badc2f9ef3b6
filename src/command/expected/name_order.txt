SALE CATALOG for 2027-01-07T05:00:00Z
Lot  Boat            Species           State   Size  Freshness  Boxes  Fish  Landed kg
  1  Havbris         COD Atlantic cod  gutted  1     E              1     1      9.120
  2  Silver Darling  MAC Mackerel      whole   2     E              1     1      0.352
  3  Silver Darling  MAC Mackerel      whole   2     A              1     1      0.352
  4  Ægir            COD Atlantic cod  whole   1     E              1     1      9.120
  5  Ægir            COD Atlantic cod  gutted  1     E              1     1      9.120
  6  Ægir            MAC Mackerel      whole   2     E              1     1      0.352

INSPECTION LIST
(none)

LANDING TOTALS BY BOAT
Boat            Species  Fish  In lots kg  Inspection kg  Landed kg  Whole kg
Havbris         COD         1       9.120          0.000      9.120    10.670
Silver Darling  MAC         2       0.704          0.000      0.704     0.704
Ægir            COD         2      18.240          0.000     18.240    19.790
Ægir            MAC         1       0.352          0.000      0.352     0.352

LANDING TOTALS BY SPECIES
Species  Fish  In lots kg  Inspection kg  Landed kg  Whole kg
COD         3      27.360          0.000     27.360    30.460
MAC         3       1.056          0.000      1.056     1.056
Total       6      28.416          0.000     28.416    31.516
