// The inspector's decisions, and the late lots.
import server/scenarios { CommandResult, read_file, run_command, write_file }
import /src/helpers/command {
  catalog, deciding, demo_report, expected, graded, inspection_list, late_lots, refusal,
  totals_by_boat, ungraded, usual_options, with_tool,
}
import /src/helpers/samples { demo_log, header }

test "the demo's decisions, with the log from a file or from standard input" with scenarios {
  (log, input) = each((" catch.csv", ""), ("", demo_log))
  with_tool(() => {
    write_file("decisions.csv", samples.demo_decisions)
    expect run_command("{deciding} --packing-list boxes.csv{log}", input: input)
      == graded(samples.decided_report)
    expect read_file("boxes.csv") == samples.decided_list
  })
}

test "a file with no decisions only adds two empty sections" with scenarios {
  report =
    demo_report.replace("INSPECTION", "LATE LOTS\n(none)\n\nINSPECTION") + "\nDECISIONS\n(none)\n"
  with_tool(() => {
    write_file("decisions.csv", "line,action\n")
    expect run_command("{deciding} catch.csv") == ungraded(report, "2 lines")
  })
}

test "faulty decisions give no report, and leave the packing list as it was" with scenarios {
  command = "{deciding} --packing-list boxes.csv catch.csv"
  cases = [
    ("", "the file is empty, and needs at least a header"),
    ("line,action,temp\n", `line 1: the header has an unknown column, "temp"`),
    (
      "line,action\n5,condemn\n8,condemn\n",
      "line 3: the log's line 8 isn't on the inspection list",
    ),
    (
      "line,action,species,freshness\n6,pass,PLE,B\n",
      "line 2: the freshness isn't a grade of the fish's species",
    ),
    (
      "line,action,temp_c\n13,correct,1",
      "line 2: it doesn't end in a line feed, so it may have been cut off",
    ),
    ("line,action,species\n7,condemn,JOD\n", "line 2: its species couldn't be used in the log"),
    (
      "line,action,caught_at\n6,correct,2027-01-07T05:00:01Z\n",
      "line 2: its caught_at couldn't be used in the log",
    ),
  ]

  with_tool(() => {
    write_file("boxes.csv", "the labeled lots")
    expect run_command(command) == refusal("decisions.csv: no such file or folder")
    for (file, message) in cases {
      write_file("decisions.csv", file)
      expect run_command(command) == refusal("decisions.csv: {message}")
    }

    expect read_file("boxes.csv") == "the labeled lots"
  })
}

test "a second file of decisions doesn't sell a fish that the first condemns" with scenarios {
  with_tool(() => {
    write_file("first.csv", "line,action\n6,condemn\n")
    write_file("second.csv", "line,action,freshness\n6,pass,B\n")
    outcome = run_command("{usual_options} --decisions first.csv --decisions second.csv catch.csv")
    expect outcome is CommandResult { exit_code: 2, stdout: "", .. }
    expect outcome.stderr.contains("--decisions was given twice")
  })
}

test "cleared fish never join an ordinary lot, and a row left with no fish goes" with scenarios {
  log = """
    {header}
    Havbris,COD,whole,1000,9000,0.5,2027-01-06T22:10:00Z
    Havbris,COD,whole,1100,13000,ERR,2027-01-06T22:10:00Z
    Havbris,COD,whole,1100,12000,-9,2027-01-06T22:10:00Z
    Havbris,COD,whole,1100,14000,0.5,2028-01-06T22:10:00Z
    ?,COD,whole,700,3400,0.5,2027-01-06T22:10:00Z
    Havbris,CDO,gutted,600,1966,0.5,2027-01-06T22:10:00Z

    """
  file = """
    action,line,freshness,boat,species,temp_c\r
    pass,5,E,,,\r
    correct,7,,,COD,\r
    \r
    correct,3,,,,2\r
    correct, 6 ,, Aurora ,,\r
    pass,4,E,,,\r

    """
  with_tool(() => {
    write_file("catch.csv", log)
    write_file("decisions.csv", file)
    outcome = run_command("{deciding} catch.csv")
    expect catalog(outcome) == ["1 | Havbris | COD Atlantic cod | whole | 1 | E | 1 | 1 | 9.000"]
    expect late_lots(outcome) == [
      "2 | Aurora | COD Atlantic cod | whole | 3 | E | 1 | 1 | 3.400",
      "3 | Havbris | COD Atlantic cod | whole | 1 | E | 2 | 3 | 39.000",
      "4 | Havbris | COD Atlantic cod | gutted | 3 | E | 1 | 1 | 1.966",
    ]
    expect totals_by_boat(outcome) == [
      "Aurora | COD | 1 | 3.400 | 0.000 | 3.400 | 3.400",
      "Havbris | COD | 5 | 49.966 | 0.000 | 49.966 | 50.300",
    ]
    expect outcome == graded(expected("cleared_fish.txt"))
  })
}

test "a fish that still fails stays listed, with its new values and reasons" with scenarios {
  log = """
    {header}
    Havbris,COD,whole,700,6800,ERR,2027-01-06T22:10:00Z
    Havbris,MAC,whole,180,52,7.5,2027-01-06T22:10:00Z
    Havbris,COD,whole,700,3400,ERR,2027-01-06T22:10:00Z
    Havbris,COD,gutted,700,,0.5,2027-01-06T22:10:00Z

    """
  file = """
    line,action,freshness,temp_c,weight_g
    2,pass,A,,
    3,pass,B,,
    4,correct,,6.001,
    5,condemn,,,3000

    """
  with_tool(() => {
    write_file("catch.csv", log)
    write_file("decisions.csv", file)
    outcome = run_command("{deciding} catch.csv")
    expect inspection_list(outcome) == [
      "2 | Havbris | COD | 6.800 | too heavy for 700 mm",
      "3 | Havbris | MAC | 0.052 | below every size band (180 mm)",
      "4 | Havbris | COD | 3.400 | too old or warm (6.9 h, 6.001 °C)",
      "5 | Havbris | COD | 3.000 | condemned",
    ]
    expect outcome == graded(expected("still_failing.txt"))
  })
}

test "of the decided fish with unusable cells, only the corrected show failed checks"
    with scenarios {
  input = """
    {header}
    Havbris,COD,whole,,3600,ERR,2026-12-20T22:10:00Z
    Havbris,COD,whole,,3600,ERR,2026-12-20T22:10:00Z
    Havbris,COD,whole,,3600,ERR,2026-12-20T22:10:00Z
    Havbris,COD,whole,,3600,ERR,2026-12-20T22:10:00Z
    Havbris,COD,whole,,3600,ERR,2026-12-20T22:10:00Z
    Havbris,COD

    """
  file = """
    line,action,species,temp_c,caught_at,freshness
    2,correct,,1,,
    3,correct,,,2027-01-06T22:10:00Z,
    4,pass,,,,B
    5,condemn,,,,
    7,correct,COD,9,,

    """
  with_tool(() => {
    write_file("decisions.csv", file)
    outcome = run_command(deciding, input: input)
    expect inspection_list(outcome) == [
      "2 | Havbris | COD | 3.600 | unusable length; too old or warm (414.9 h, 1 °C)",
      "3 | Havbris | COD | 3.600 | unusable length; unusable temperature",
      "4 | Havbris | COD | 3.600 | unusable length",
      "5 | Havbris | COD | 3.600 | condemned",
      "6 | Havbris | COD | 3.600 | unusable length; unusable temperature; too old or warm (414.9 h, ? °C)",
      "7 | ? | COD | ? | unusable boat name; not marked whole or gutted; unusable length; unusable weight; unusable catch time; too old or warm (? h, 9 °C)",
    ]
    expect outcome == ungraded(expected("decided_unusable_cells.txt"), "5 lines")
  })
}

test "a damaged line is decided as seven empty cells" with scenarios {
  log = """
    {header}
    Havbris,COD,whole,700,3400,0,5,2027-01-06T22:10:00Z

    {header}
    Havbris,PLE,who
    "Havbris,COD
    ,,

    """
  file = """
    line,action,{header},freshness
    2,correct,Havbris,COD,whole,700,3400,0.5,2027-01-06T22:10:00Z,
    5,pass,Havbris,PLE,whole,365,520,,,A
    6,correct,Havbris,COD,,,2000,,,
    7,condemn,,,,,,,,

    """
  with_tool(() => {
    write_file("catch.csv", log)
    write_file("decisions.csv", file)
    outcome = run_command("{deciding} catch.csv")
    expect late_lots(outcome) == [
      "1 | Havbris | COD Atlantic cod | whole | 3 | E | 1 | 1 | 3.400",
      "2 | Havbris | PLE Plaice | whole | 2 | A | 1 | 1 | 0.520",
    ]
    expect inspection_list(outcome) == [
      "6 | Havbris | COD | 2.000 | not marked whole or gutted; unusable length; unusable temperature; unusable catch time",
      "7 | ? | ? | ? | condemned",
    ]
    expect outcome == ungraded(expected("decided_damaged_lines.txt"), "1 line")
  })
}

test "no decision brings back the cells of a last line that may have been cut" with scenarios {
  input = "boat,species,state,length_mm,temp_c,caught_at,weight_g\nAda,COD,whole,600,1,2027-01-07T04:00:00Z,2000"
  with_tool(() => {
    write_file(
      "decisions.csv",
      "line,action,freshness,boat,species,state,length_mm\n2,pass,E,Ada,COD,whole,600\n",
    )
    outcome = run_command(deciding, input: input)
    expect outcome.stdout.contains("   2  Ada   COD              ?  unusable weight\n")
    expect outcome.exit_code == 1
  })
}
