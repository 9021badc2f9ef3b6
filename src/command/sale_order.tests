// The order in which the boats' lots are sold.
import server/scenarios { run_command, write_file }
import /src/helpers/command { deciding, graded, refusal, ungraded, usual_options, with_tool }
import /src/helpers/samples { demo_log, header }

fn with_sale_order(order: Str, log: Str, scene: fn()) {
  with_tool(() => {
    write_file("rules.json", samples.rules_with_order("\"{order}\""))
    write_file("catch.csv", log)
    scene()
  })
}

test "boats are sold as they landed, and each one's lots keep their order" with scenarios {
  log = """
    {header}
    Ægir,MAC,whole,340,352,0.4,2027-01-06T22:10:00Z
    Ægir,COD,gutted,1010,9120,0.5,2027-01-06T22:10:00Z
    Ægir,COD,whole,1010,9120,0.5,2027-01-06T22:10:00Z
    Silver Darling,MAC,whole,340,352,2.2,2027-01-06T22:10:00Z
    Silver Darling,MAC,whole,340,352,0.4,2027-01-06T22:10:00Z
    Havbris,COD,gutted,1010,9120,0.5,2027-01-06T22:10:00Z

    """
  report = """
    SALE CATALOG for 2027-01-07T05:00:00Z
    Lot  Boat            Species           State   Size  Freshness  Boxes  Fish  Landed kg
      1  Ægir            COD Atlantic cod  whole   1     E              1     1      9.120
      2  Ægir            COD Atlantic cod  gutted  1     E              1     1      9.120
      3  Ægir            MAC Mackerel      whole   2     E              1     1      0.352
      4  Silver Darling  MAC Mackerel      whole   2     E              1     1      0.352
      5  Silver Darling  MAC Mackerel      whole   2     A              1     1      0.352
      6  Havbris         COD Atlantic cod  gutted  1     E              1     1      9.120

    INSPECTION LIST
    (none)

    LANDING TOTALS BY BOAT
    Boat            Species  Fish  In lots kg  Inspection kg  Landed kg  Whole kg
    Havbris         COD         1       9.120          0.000      9.120    10.670
    Silver Darling  MAC         2       0.704          0.000      0.704     0.704
    Ægir            COD         2      18.240          0.000     18.240    19.790
    Ægir            MAC         1       0.352          0.000      0.352     0.352

    LANDING TOTALS BY SPECIES
    Species  Fish  In lots kg  Inspection kg  Landed kg  Whole kg
    COD         3      27.360          0.000     27.360    30.460
    MAC         3       1.056          0.000      1.056     1.056
    Total       6      28.416          0.000     28.416    31.516

    """
  with_sale_order("landing", log, () => {
    expect run_command("{usual_options} catch.csv") == graded(report)
  })
}

test "boats are sold by name if the rules say so" with scenarios {
  log = """
    {header}
    Ægir,MAC,whole,340,352,0.4,2027-01-06T22:10:00Z
    Ægir,COD,gutted,1010,9120,0.5,2027-01-06T22:10:00Z
    Ægir,COD,whole,1010,9120,0.5,2027-01-06T22:10:00Z
    Silver Darling,MAC,whole,340,352,2.2,2027-01-06T22:10:00Z
    Silver Darling,MAC,whole,340,352,0.4,2027-01-06T22:10:00Z
    Havbris,COD,gutted,1010,9120,0.5,2027-01-06T22:10:00Z

    """
  report = """
    SALE CATALOG for 2027-01-07T05:00:00Z
    Lot  Boat            Species           State   Size  Freshness  Boxes  Fish  Landed kg
      1  Havbris         COD Atlantic cod  gutted  1     E              1     1      9.120
      2  Silver Darling  MAC Mackerel      whole   2     E              1     1      0.352
      3  Silver Darling  MAC Mackerel      whole   2     A              1     1      0.352
      4  Ægir            COD Atlantic cod  whole   1     E              1     1      9.120
      5  Ægir            COD Atlantic cod  gutted  1     E              1     1      9.120
      6  Ægir            MAC Mackerel      whole   2     E              1     1      0.352

    INSPECTION LIST
    (none)

    LANDING TOTALS BY BOAT
    Boat            Species  Fish  In lots kg  Inspection kg  Landed kg  Whole kg
    Havbris         COD         1       9.120          0.000      9.120    10.670
    Silver Darling  MAC         2       0.704          0.000      0.704     0.704
    Ægir            COD         2      18.240          0.000     18.240    19.790
    Ægir            MAC         1       0.352          0.000      0.352     0.352

    LANDING TOTALS BY SPECIES
    Species  Fish  In lots kg  Inspection kg  Landed kg  Whole kg
    COD         3      27.360          0.000     27.360    30.460
    MAC         3       1.056          0.000      1.056     1.056
    Total       6      28.416          0.000     28.416    31.516

    """
  with_sale_order("name", log, () => {
    expect run_command("{usual_options} catch.csv") == graded(report)
  })
}

test "a boat that comes back has only one turn" with scenarios {
  log = """
    {header}
    Tern,COD,gutted,1010,9120,0.5,2027-01-06T22:10:00Z
    Tern,COD,gutted,1010,9120,0.5,2027-01-06T22:10:00Z
    Havbris,MAC,whole,340,352,0.4,2027-01-06T22:10:00Z
    {header}

    Osprey,MAC,whole,340,352,0.4,2027-01-06T22:10:00Z
    "Tern",COD,gutted,1010,9120,0.5,2027-01-06T22:10:00Z
     Tern ,MAC,whole,340,352,0.4,2027-01-06T22:10:00Z
    Havbris,MAC,whole,180,52,0.5,2027-01-06T22:10:00Z

    """
  outputs = """
    lot,box,line,weight_g
    1,1,2,9120
    1,1,3,9120
    1,2,8,9120
    2,1,9,352
    3,1,4,352
    4,1,7,352
    inspection,,10,52
    SALE CATALOG for 2027-01-07T05:00:00Z
    Lot  Boat     Species           State   Size  Freshness  Boxes  Fish  Landed kg
      1  Tern     COD Atlantic cod  gutted  1     E              2     3     27.360
      2  Tern     MAC Mackerel      whole   2     E              1     1      0.352
      3  Havbris  MAC Mackerel      whole   2     E              1     1      0.352
      4  Osprey   MAC Mackerel      whole   2     E              1     1      0.352

    INSPECTION LIST
    Line  Boat     Species  Landed kg  Reason
      10  Havbris  MAC          0.052  below every size band (180 mm)

    LANDING TOTALS BY BOAT
    Boat     Species  Fish  In lots kg  Inspection kg  Landed kg  Whole kg
    Havbris  MAC         2       0.352          0.052      0.404     0.404
    Osprey   MAC         1       0.352          0.000      0.352     0.352
    Tern     COD         3      27.360          0.000     27.360    32.010
    Tern     MAC         1       0.352          0.000      0.352     0.352

    LANDING TOTALS BY SPECIES
    Species  Fish  In lots kg  Inspection kg  Landed kg  Whole kg
    COD         3      27.360          0.000     27.360    32.010
    MAC         4       1.056          0.052      1.108     1.108
    Total       7      28.416          0.052     28.468    33.118

    """
  with_sale_order("landing", log, () => {
    expect run_command("{usual_options} --packing-list /dev/stdout catch.csv") == graded(outputs)
  })
}

test "a fish on the inspection list gives its boat a turn" with scenarios {
  log = """
    {header}
    Tern,MAC,whole,180,52,0.5,2027-01-06T22:10:00Z
    Osprey,JOD,whole,380,910,0.8,2027-01-06T22:10:00Z
    Puffin,MAC,whole,180,52,0.5,2027-01-06T22:10:00Z
    Havbris,COD,gutted,1010,9120,0.5,2027-01-06T22:10:00Z
    Osprey,COD,gutted,1010,9120,0.5,2027-01-06T22:10:00Z
    Tern,COD,gutted,1010,9120,0.5,2027-01-06T22:10:00Z

    """
  report = """
    SALE CATALOG for 2027-01-07T05:00:00Z
    Lot  Boat     Species           State   Size  Freshness  Boxes  Fish  Landed kg
      1  Tern     COD Atlantic cod  gutted  1     E              1     1      9.120
      2  Osprey   COD Atlantic cod  gutted  1     E              1     1      9.120
      3  Havbris  COD Atlantic cod  gutted  1     E              1     1      9.120

    INSPECTION LIST
    Line  Boat    Species  Landed kg  Reason
       2  Tern    MAC          0.052  below every size band (180 mm)
       3  Osprey  JOD          0.910  species not in the rules
       4  Puffin  MAC          0.052  below every size band (180 mm)

    LANDING TOTALS BY BOAT
    Boat     Species  Fish  In lots kg  Inspection kg  Landed kg  Whole kg
    Havbris  COD         1       9.120          0.000      9.120    10.670
    Osprey   COD         1       9.120          0.000      9.120    10.670
    Osprey   JOD         1       0.000          0.910      0.910     0.910
    Puffin   MAC         1       0.000          0.052      0.052     0.052
    Tern     COD         1       9.120          0.000      9.120    10.670
    Tern     MAC         1       0.000          0.052      0.052     0.052

    LANDING TOTALS BY SPECIES
    Species  Fish  In lots kg  Inspection kg  Landed kg  Whole kg
    COD         3      27.360          0.000     27.360    32.010
    JOD         1       0.000          0.910      0.910     0.910
    MAC         2       0.000          0.104      0.104     0.104
    Total       6      27.360          1.014     28.374    33.024

    """
  with_sale_order("landing", log, () => {
    expect run_command("{usual_options} catch.csv") == ungraded(report, "1 line")
  })
}

test "a fish with no usable boat gives none a turn" with scenarios {
  log = """
    {header}
    Havbris,COD,gutted,1010
    ,COD,gutted,1010,9120,0.5,2027-01-06T22:10:00Z
    Tern,COD,gutted,1010,9120,0.5,2027-01-06T22:10:00Z
    Havbris,COD,gutted,1010,9120,0.5,2027-01-06T22:10:00Z

    """
  report = """
    SALE CATALOG for 2027-01-07T05:00:00Z
    Lot  Boat     Species           State   Size  Freshness  Boxes  Fish  Landed kg
      1  Tern     COD Atlantic cod  gutted  1     E              1     1      9.120
      2  Havbris  COD Atlantic cod  gutted  1     E              1     1      9.120

    INSPECTION LIST
    Line  Boat  Species  Landed kg  Reason
       2  ?     ?                ?  damaged line
       3  ?     COD          9.120  unusable boat name

    LANDING TOTALS BY BOAT
    Boat     Species  Fish  In lots kg  Inspection kg  Landed kg  Whole kg
    ?        ?           1       0.000          0.000      0.000     0.000
    ?        COD         1       0.000          9.120      9.120    10.670
    Havbris  COD         1       9.120          0.000      9.120    10.670
    Tern     COD         1       9.120          0.000      9.120    10.670

    LANDING TOTALS BY SPECIES
    Species  Fish  In lots kg  Inspection kg  Landed kg  Whole kg
    ?           1       0.000          0.000      0.000     0.000
    COD         3      18.240          9.120     27.360    32.010
    Total       4      18.240          9.120     27.360    32.010
    The weights leave out 1 fish with no usable weight.

    """
  with_sale_order("landing", log, () => {
    expect run_command("{usual_options} catch.csv") == ungraded(report, "2 lines")
  })
}

test "an unknown sale order has the rules refused" with scenarios {
  with_sale_order("Landing", demo_log, () => {
    expect run_command("{usual_options} catch.csv")
      == refusal(`rules.json: "sale_order": must be name or landing`)
  })
}

test "late lots go by the boats' turns, and not by where the cleared fish are" with scenarios {
  log = """
    {header}
    Tern,COD,gutted,1010,9120,0.5,2027-01-06T22:10:00Z
    Havbris,COD,gutted,1010,9120,0.5,2027-01-06T22:10:00Z
    Osprey,COD,gutted,1010,9120,0.5,2027-01-06T22:10:00Z
    Osprey,MAC,whole,340,352,7.5,2027-01-06T22:10:00Z
    Havbris,MAC,whole,340,352,ERR,2027-01-06T22:10:00Z
    Tern,MAC,whole,340,352,7.5,2027-01-06T22:10:00Z

    """
  file = """
    line,action,freshness,temp_c
    5,pass,B,
    6,correct,,0.8
    7,pass,A,

    """
  outputs = """
    lot,box,line,weight_g
    1,1,2,9120
    2,1,3,9120
    3,1,4,9120
    4,1,7,352
    5,1,6,352
    6,1,5,352
    SALE CATALOG for 2027-01-07T05:00:00Z
    Lot  Boat     Species           State   Size  Freshness  Boxes  Fish  Landed kg
      1  Tern     COD Atlantic cod  gutted  1     E              1     1      9.120
      2  Havbris  COD Atlantic cod  gutted  1     E              1     1      9.120
      3  Osprey   COD Atlantic cod  gutted  1     E              1     1      9.120

    LATE LOTS
    Lot  Boat     Species       State  Size  Freshness  Boxes  Fish  Landed kg
      4  Tern     MAC Mackerel  whole  2     A              1     1      0.352
      5  Havbris  MAC Mackerel  whole  2     E              1     1      0.352
      6  Osprey   MAC Mackerel  whole  2     B              1     1      0.352

    INSPECTION LIST
    (none)

    LANDING TOTALS BY BOAT
    Boat     Species  Fish  In lots kg  Inspection kg  Landed kg  Whole kg
    Havbris  COD         1       9.120          0.000      9.120    10.670
    Havbris  MAC         1       0.352          0.000      0.352     0.352
    Osprey   COD         1       9.120          0.000      9.120    10.670
    Osprey   MAC         1       0.352          0.000      0.352     0.352
    Tern     COD         1       9.120          0.000      9.120    10.670
    Tern     MAC         1       0.352          0.000      0.352     0.352

    LANDING TOTALS BY SPECIES
    Species  Fish  In lots kg  Inspection kg  Landed kg  Whole kg
    COD         3      27.360          0.000     27.360    32.010
    MAC         3       1.056          0.000      1.056     1.056
    Total       6      28.416          0.000     28.416    33.066

    DECISIONS
    Line  Action   Logged kg  Landed kg  Outcome  Note
       5  pass         0.352      0.352  lot 6
       6  correct      0.352      0.352  lot 5
       7  pass         0.352      0.352  lot 4

    """
  with_sale_order("landing", log, () => {
    write_file("decisions.csv", file)
    expect run_command("{deciding} --packing-list /dev/stdout catch.csv") == graded(outputs)
  })
}

test "a boat that only a decision names takes its turn from that fish" with scenarios {
  log = """
    {header}
    Tern,COD,gutted,1010,9120,0.5,2027-01-06T22:10:00Z
    ,MAC,whole,340,352,0.4,2027-01-06T22:10:00Z
    Havbris,COD,gutted,1010,9120,0.5,2027-01-06T22:10:00Z
    Havbris,MAC,whole,340,352,7.5,2027-01-06T22:10:00Z
    Tern,MAC,whole,340,352,7.5,2027-01-06T22:10:00Z

    """
  file = """
    line,action,freshness,boat
    3,correct,,Wren
    5,pass,B,
    6,pass,B,

    """
  report = """
    SALE CATALOG for 2027-01-07T05:00:00Z
    Lot  Boat     Species           State   Size  Freshness  Boxes  Fish  Landed kg
      1  Tern     COD Atlantic cod  gutted  1     E              1     1      9.120
      2  Havbris  COD Atlantic cod  gutted  1     E              1     1      9.120

    LATE LOTS
    Lot  Boat     Species       State  Size  Freshness  Boxes  Fish  Landed kg
      3  Tern     MAC Mackerel  whole  2     B              1     1      0.352
      4  Wren     MAC Mackerel  whole  2     E              1     1      0.352
      5  Havbris  MAC Mackerel  whole  2     B              1     1      0.352

    INSPECTION LIST
    (none)

    LANDING TOTALS BY BOAT
    Boat     Species  Fish  In lots kg  Inspection kg  Landed kg  Whole kg
    Havbris  COD         1       9.120          0.000      9.120    10.670
    Havbris  MAC         1       0.352          0.000      0.352     0.352
    Tern     COD         1       9.120          0.000      9.120    10.670
    Tern     MAC         1       0.352          0.000      0.352     0.352
    Wren     MAC         1       0.352          0.000      0.352     0.352

    LANDING TOTALS BY SPECIES
    Species  Fish  In lots kg  Inspection kg  Landed kg  Whole kg
    COD         2      18.240          0.000     18.240    21.340
    MAC         3       1.056          0.000      1.056     1.056
    Total       5      19.296          0.000     19.296    22.396

    DECISIONS
    Line  Action   Logged kg  Landed kg  Outcome  Note
       3  correct      0.352      0.352  lot 4
       5  pass         0.352      0.352  lot 5
       6  pass         0.352      0.352  lot 3

    """
  with_sale_order("landing", log, () => {
    write_file("decisions.csv", file)
    expect run_command("{deciding} catch.csv") == graded(report)
  })
}
