SALE CATALOG for 2027-01-07T05:00:00Z
Lot  Boat     Species           State  Size  Freshness  Boxes  Fish  Landed kg
  1  Havbris  COD Atlantic cod  whole  1     E              1     1      9.000

LATE LOTS
Lot  Boat     Species           State   Size  Freshness  Boxes  Fish  Landed kg
  2  Aurora   COD Atlantic cod  whole   3     E              1     1      3.400
  3  Havbris  COD Atlantic cod  whole   1     E              2     3     39.000
  4  Havbris  COD Atlantic cod  gutted  3     E              1     1      1.966

INSPECTION LIST
(none)

LANDING TOTALS BY BOAT
Boat     Species  Fish  In lots kg  Inspection kg  Landed kg  Whole kg
Aurora   COD         1       3.400          0.000      3.400     3.400
Havbris  COD         5      49.966          0.000     49.966    50.300

LANDING TOTALS BY SPECIES
Species  Fish  In lots kg  Inspection kg  Landed kg  Whole kg
COD         6      53.366          0.000     53.366    53.700
Total       6      53.366          0.000     53.366    53.700

DECISIONS
Line  Action   Logged kg  Landed kg  Outcome  Note
   3  correct     13.000     13.000  lot 3
   4  pass        12.000     12.000  lot 3
   5  pass        14.000     14.000  lot 3
   6  correct      3.400      3.400  lot 2
   7  correct      1.966      1.966  lot 4
