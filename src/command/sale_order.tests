// The order in which the boats' lots are sold.
import server/scenarios { run_command, write_file }
import /src/helpers/command {
  catalog, deciding, expected, graded, late_lots, refusal, ungraded, usual_options, with_tool,
}
import /src/helpers/samples { demo_log, header }

// They land in the reverse of their names' order.
const three_boats = """
  {header}
  Ægir,MAC,whole,340,352,0.4,2027-01-06T22:10:00Z
  Ægir,COD,gutted,1010,9120,0.5,2027-01-06T22:10:00Z
  Ægir,COD,whole,1010,9120,0.5,2027-01-06T22:10:00Z
  Silver Darling,MAC,whole,340,352,2.2,2027-01-06T22:10:00Z
  Silver Darling,MAC,whole,340,352,0.4,2027-01-06T22:10:00Z
  Havbris,COD,gutted,1010,9120,0.5,2027-01-06T22:10:00Z

  """

fn with_sale_order(order: Str, log: Str, scene: fn()) {
  with_tool(() => {
    write_file("rules.json", samples.rules_with_order("\"{order}\""))
    write_file("catch.csv", log)
    scene()
  })
}

test "boats are sold as they landed, and each one's lots keep their order" with scenarios {
  with_sale_order("landing", three_boats, () => {
    outcome = run_command("{usual_options} catch.csv")
    expect catalog(outcome) == [
      "1 | Ægir | COD Atlantic cod | whole | 1 | E | 1 | 1 | 9.120",
      "2 | Ægir | COD Atlantic cod | gutted | 1 | E | 1 | 1 | 9.120",
      "3 | Ægir | MAC Mackerel | whole | 2 | E | 1 | 1 | 0.352",
      "4 | Silver Darling | MAC Mackerel | whole | 2 | E | 1 | 1 | 0.352",
      "5 | Silver Darling | MAC Mackerel | whole | 2 | A | 1 | 1 | 0.352",
      "6 | Havbris | COD Atlantic cod | gutted | 1 | E | 1 | 1 | 9.120",
    ]
    expect outcome == graded(expected("landing_order.txt"))
  })
}

test "boats are sold by name if the rules say so" with scenarios {
  with_sale_order("name", three_boats, () => {
    outcome = run_command("{usual_options} catch.csv")
    expect catalog(outcome) == [
      "1 | Havbris | COD Atlantic cod | gutted | 1 | E | 1 | 1 | 9.120",
      "2 | Silver Darling | MAC Mackerel | whole | 2 | E | 1 | 1 | 0.352",
      "3 | Silver Darling | MAC Mackerel | whole | 2 | A | 1 | 1 | 0.352",
      "4 | Ægir | COD Atlantic cod | whole | 1 | E | 1 | 1 | 9.120",
      "5 | Ægir | COD Atlantic cod | gutted | 1 | E | 1 | 1 | 9.120",
      "6 | Ægir | MAC Mackerel | whole | 2 | E | 1 | 1 | 0.352",
    ]
    expect outcome == graded(expected("name_order.txt"))
  })
}

test "a boat that comes back has only one turn" with scenarios {
  log = """
    {header}
    Tern,COD,gutted,1010,9120,0.5,2027-01-06T22:10:00Z
    Tern,COD,gutted,1010,9120,0.5,2027-01-06T22:10:00Z
    Havbris,MAC,whole,340,352,0.4,2027-01-06T22:10:00Z
    {header}

    Osprey,MAC,whole,340,352,0.4,2027-01-06T22:10:00Z
    "Tern",COD,gutted,1010,9120,0.5,2027-01-06T22:10:00Z
     Tern ,MAC,whole,340,352,0.4,2027-01-06T22:10:00Z
    Havbris,MAC,whole,180,52,0.5,2027-01-06T22:10:00Z

    """
  with_sale_order("landing", log, () => {
    outcome = run_command("{usual_options} --packing-list /dev/stdout catch.csv")
    expect catalog(outcome) == [
      "1 | Tern | COD Atlantic cod | gutted | 1 | E | 2 | 3 | 27.360",
      "2 | Tern | MAC Mackerel | whole | 2 | E | 1 | 1 | 0.352",
      "3 | Havbris | MAC Mackerel | whole | 2 | E | 1 | 1 | 0.352",
      "4 | Osprey | MAC Mackerel | whole | 2 | E | 1 | 1 | 0.352",
    ]
    expect outcome == graded(expected("returning_boat.txt"))
  })
}

test "a fish on the inspection list gives its boat a turn" with scenarios {
  log = """
    {header}
    Tern,MAC,whole,180,52,0.5,2027-01-06T22:10:00Z
    Osprey,JOD,whole,380,910,0.8,2027-01-06T22:10:00Z
    Puffin,MAC,whole,180,52,0.5,2027-01-06T22:10:00Z
    Havbris,COD,gutted,1010,9120,0.5,2027-01-06T22:10:00Z
    Osprey,COD,gutted,1010,9120,0.5,2027-01-06T22:10:00Z
    Tern,COD,gutted,1010,9120,0.5,2027-01-06T22:10:00Z

    """
  with_sale_order("landing", log, () => {
    outcome = run_command("{usual_options} catch.csv")
    expect catalog(outcome) == [
      "1 | Tern | COD Atlantic cod | gutted | 1 | E | 1 | 1 | 9.120",
      "2 | Osprey | COD Atlantic cod | gutted | 1 | E | 1 | 1 | 9.120",
      "3 | Havbris | COD Atlantic cod | gutted | 1 | E | 1 | 1 | 9.120",
    ]
    expect outcome == ungraded(expected("inspected_first_fish.txt"), "1 line")
  })
}

test "a fish with no usable boat gives none a turn" with scenarios {
  log = """
    {header}
    Havbris,COD,gutted,1010
    ,COD,gutted,1010,9120,0.5,2027-01-06T22:10:00Z
    Tern,COD,gutted,1010,9120,0.5,2027-01-06T22:10:00Z
    Havbris,COD,gutted,1010,9120,0.5,2027-01-06T22:10:00Z

    """
  with_sale_order("landing", log, () => {
    outcome = run_command("{usual_options} catch.csv")
    expect catalog(outcome) == [
      "1 | Tern | COD Atlantic cod | gutted | 1 | E | 1 | 1 | 9.120",
      "2 | Havbris | COD Atlantic cod | gutted | 1 | E | 1 | 1 | 9.120",
    ]
    expect outcome == ungraded(expected("unknown_first_boat.txt"), "2 lines")
  })
}

test "an unknown sale order has the rules refused" with scenarios {
  with_sale_order("Landing", demo_log, () => {
    expect run_command("{usual_options} catch.csv")
      == refusal(`rules.json: "sale_order": must be name or landing`)
  })
}

test "late lots go by the boats' turns, and not by where the cleared fish are" with scenarios {
  log = """
    {header}
    Tern,COD,gutted,1010,9120,0.5,2027-01-06T22:10:00Z
    Havbris,COD,gutted,1010,9120,0.5,2027-01-06T22:10:00Z
    Osprey,COD,gutted,1010,9120,0.5,2027-01-06T22:10:00Z
    Osprey,MAC,whole,340,352,7.5,2027-01-06T22:10:00Z
    Havbris,MAC,whole,340,352,ERR,2027-01-06T22:10:00Z
    Tern,MAC,whole,340,352,7.5,2027-01-06T22:10:00Z

    """
  file = """
    line,action,freshness,temp_c
    5,pass,B,
    6,correct,,0.8
    7,pass,A,

    """
  with_sale_order("landing", log, () => {
    write_file("decisions.csv", file)
    outcome = run_command("{deciding} --packing-list /dev/stdout catch.csv")
    expect late_lots(outcome) == [
      "4 | Tern | MAC Mackerel | whole | 2 | A | 1 | 1 | 0.352",
      "5 | Havbris | MAC Mackerel | whole | 2 | E | 1 | 1 | 0.352",
      "6 | Osprey | MAC Mackerel | whole | 2 | B | 1 | 1 | 0.352",
    ]
    expect outcome == graded(expected("late_turns.txt"))
  })
}

test "a boat that only a decision names takes its turn from that fish" with scenarios {
  log = """
    {header}
    Tern,COD,gutted,1010,9120,0.5,2027-01-06T22:10:00Z
    ,MAC,whole,340,352,0.4,2027-01-06T22:10:00Z
    Havbris,COD,gutted,1010,9120,0.5,2027-01-06T22:10:00Z
    Havbris,MAC,whole,340,352,7.5,2027-01-06T22:10:00Z
    Tern,MAC,whole,340,352,7.5,2027-01-06T22:10:00Z

    """
  file = """
    line,action,freshness,boat
    3,correct,,Wren
    5,pass,B,
    6,pass,B,

    """
  with_sale_order("landing", log, () => {
    write_file("decisions.csv", file)
    outcome = run_command("{deciding} catch.csv")
    expect late_lots(outcome) == [
      "3 | Tern | MAC Mackerel | whole | 2 | B | 1 | 1 | 0.352",
      "4 | Wren | MAC Mackerel | whole | 2 | E | 1 | 1 | 0.352",
      "5 | Havbris | MAC Mackerel | whole | 2 | B | 1 | 1 | 0.352",
    ]
    expect outcome == graded(expected("late_new_boat.txt"))
  })
}

test "a corrected boat can be first in the late lots and last in the catalog" with scenarios {
  log = """
    {header}
    ,MAC,whole,340,352,0.4,2027-01-06T22:10:00Z
    Osprey,COD,gutted,1010,9120,0.5,2027-01-06T22:10:00Z
    Tern,COD,gutted,1010,9120,0.5,2027-01-06T22:10:00Z
    Osprey,MAC,whole,340,352,7.5,2027-01-06T22:10:00Z

    """
  file = """
    line,action,boat,freshness
    2,correct,Tern,
    5,pass,,B

    """
  with_sale_order("landing", log, () => {
    write_file("decisions.csv", file)
    outcome = run_command("{deciding} catch.csv")
    expect catalog(outcome) == [
      "1 | Osprey | COD Atlantic cod | gutted | 1 | E | 1 | 1 | 9.120",
      "2 | Tern | COD Atlantic cod | gutted | 1 | E | 1 | 1 | 9.120",
    ]
    expect late_lots(outcome) == [
      "3 | Tern | MAC Mackerel | whole | 2 | E | 1 | 1 | 0.352",
      "4 | Osprey | MAC Mackerel | whole | 2 | B | 1 | 1 | 0.352",
    ]
    expect outcome == graded(expected("corrected_turn.txt"))
  })
}
