// Which fish are sold, and what the inspection list says of the others.
import server/scenarios { run_command }
import /src/helpers/command {
  catalog, expected, graded, inspection_list, ungraded, usual_options, with_tool,
}
import /src/helpers/samples { header }

test "the inspection list gives every reason, and counts blank lines" with scenarios {
  input = "{header}\n\nAda,COD,whole,340,100,-99.9,2027-01-01T04:59:59Z\nAda,COD,wh"
  with_tool(() => {
    lines = run_command(usual_options, input: input).stdout.lines().map(line => "{line}")
    expect lines[5]
      == "   3  Ada   COD          0.100  too light for 340 mm; "
        + "below every size band (340 mm); too cold (-99.9 °C); too old or warm (144.1 h, -99.9 °C)"
    expect lines[6] == "   4  ?     ?                ?  damaged line"
  })
}

test "an unusable cell hides no age or temperature check that the fish fails" with scenarios {
  input = """
    {header}
    Havbris,COD,whole,720,3600,ERR,2026-12-20T22:10:00Z
    Havbris,COD,whole,720,3600,ERR,2027-01-01T05:00:00Z
    Havbris,COD,whole,720,3600,ERR,2027-01-01T04:59:59Z
    Havbris,COD,whole,720,3600,6,
    Havbris,COD,whole,720,3600,6.001,2027-01-08T00:00:00Z
    ,COD,whole,720,3600,-18,2026-12-20T22:10:00Z
    Havbris,COD,whole,720,,-1.5,2027-01-06T22:10:00Z
    Havbris,COD,whole,720,100,ERR,ERR
    Havbris,JOD,whole,380,910,25,2026-12-20T22:10:00Z

    """
  with_tool(() => {
    outcome = run_command(usual_options, input: input)
    expect inspection_list(outcome) == [
      "2 | Havbris | COD | 3.600 | unusable temperature; too old or warm (414.9 h, ? °C)",
      "3 | Havbris | COD | 3.600 | unusable temperature",
      "4 | Havbris | COD | 3.600 | unusable temperature; too old or warm (144.1 h, ? °C)",
      "5 | Havbris | COD | 3.600 | unusable catch time",
      "6 | Havbris | COD | 3.600 | caught after the sale opens; too old or warm (? h, 6.001 °C)",
      "7 | ? | COD | 3.600 | unusable boat name; too cold (-18 °C); too old or warm (414.9 h, -18 °C)",
      "8 | Havbris | COD | ? | unusable weight",
      "9 | Havbris | COD | 0.100 | unusable temperature; unusable catch time",
      "10 | Havbris | JOD | 0.910 | species not in the rules",
    ]
    expect outcome == ungraded(expected("known_failures.txt"), "9 lines")
  })
}

test "a cod that's gutted with its head off is inspected" with scenarios {
  input = """
    {header}
    Havbris,COD,gutted head off,700,2400,1,2027-01-06T22:10:00Z

    """
  with_tool(() => {
    outcome = run_command(usual_options, input: input)
    expect inspection_list(outcome) == ["2 | Havbris | COD | 2.400 | not marked whole or gutted"]
    expect outcome == ungraded(expected("head_off.txt"), "1 line")
  })
}

test "a boat's name may have a question mark" with scenarios {
  input = """
    {header}
    Why Not?,COD,whole,700,3400,1,2027-01-06T22:10:00Z

    """
  with_tool(() => {
    outcome = run_command(usual_options, input: input)
    expect catalog(outcome) == ["1 | Why Not? | COD Atlantic cod | whole | 3 | E | 1 | 1 | 3.400"]
    expect outcome == graded(expected("question_mark.txt"))
  })
}

test "a fish that's exactly at a limit of size or condition is within it" with scenarios {
  input = """
    {header}
    Havbris,COD,whole,600,1295,1,2027-01-06T22:10:00Z
    Havbris,COD,whole,600,1296,1,2027-01-06T22:10:00Z
    Havbris,COD,whole,600,2299,1,2027-01-06T22:10:00Z
    Havbris,COD,whole,600,2300,1,2027-01-06T22:10:00Z
    Havbris,COD,whole,600,3240,1,2027-01-06T22:10:00Z
    Havbris,COD,whole,600,3241,1,2027-01-06T22:10:00Z
    Havbris,COD,gutted,600,1965,1,2027-01-06T22:10:00Z
    Havbris,COD,gutted,600,2050,1,2027-01-06T22:10:00Z
    Havbris,PLE,whole,409,700,1,2027-01-06T22:10:00Z
    Havbris,PLE,whole,410,700,1,2027-01-06T22:10:00Z

    """
  with_tool(() => {
    outcome = run_command(usual_options, input: input)
    expect catalog(outcome) == [
      "1 | Havbris | COD Atlantic cod | whole | 3 | E | 1 | 2 | 5.540",
      "2 | Havbris | COD Atlantic cod | whole | 4 | E | 1 | 2 | 3.595",
      "3 | Havbris | COD Atlantic cod | gutted | 3 | E | 1 | 1 | 2.050",
      "4 | Havbris | COD Atlantic cod | gutted | 4 | E | 1 | 1 | 1.965",
      "5 | Havbris | PLE Plaice | whole | 1 | E | 1 | 1 | 0.700",
      "6 | Havbris | PLE Plaice | whole | 2 | E | 1 | 1 | 0.700",
    ]
    expect inspection_list(outcome) == [
      "2 | Havbris | COD | 1.295 | too light for 600 mm",
      "7 | Havbris | COD | 3.241 | too heavy for 600 mm",
    ]
    expect outcome == graded(expected("size_limits.txt"))
  })
}

test "a fish that's exactly at a limit of age or temperature is within it" with scenarios {
  input = """
    {header}
    Havbris,COD,whole,600,2000,2,2027-01-06T05:00:00Z
    Havbris,COD,whole,600,2000,2,2027-01-06T04:59:59.999Z
    Havbris,COD,whole,600,2000,2.001,2027-01-06T05:00:00Z
    Havbris,COD,whole,600,2000,-1.5,2027-01-06T10:30:00+0530
    Havbris,COD,whole,600,2000,-1.501,2027-01-06T22:10:00Z
    Havbris,COD,whole,600,2000,1,2027-01-07T05:00:00Z
    Havbris,COD,whole,600,2000,6,2027-01-01T05:00:00Z
    Havbris,COD,whole,600,2000,1,2027-01-06T23:10:00+01

    """
  with_tool(() => {
    outcome = run_command("{usual_options} --packing-list /dev/stdout", input: input)
    expect catalog(outcome) == [
      "1 | Havbris | COD Atlantic cod | whole | 4 | E | 1 | 3 | 6.000",
      "2 | Havbris | COD Atlantic cod | whole | 4 | A | 1 | 2 | 4.000",
      "3 | Havbris | COD Atlantic cod | whole | 4 | B | 1 | 1 | 2.000",
    ]
    expect inspection_list(outcome) == [
      "6 | Havbris | COD | 2.000 | too cold (-1.501 °C)",
      "9 | Havbris | COD | 2.000 | unusable catch time",
    ]
    expect outcome == ungraded(expected("freshness_limits.txt"), "1 line")
  })
}
