// The landing totals.
import server/scenarios { run_command, write_file }
import /src/helpers/command { refusal, usual_options, with_tool }
import /src/helpers/samples { header }

test "the totals say what they couldn't count" with scenarios {
  input = """
    {header}
    Ada,COD,whole,600,,1,2027-01-07T04:00:00Z
    Ada,LIN,gutted,900,4000,1,2027-01-07T04:00:00Z
    """
  ending = """
    LANDING TOTALS BY SPECIES
    Species  Fish  In lots kg  Inspection kg  Landed kg  Whole kg
    COD         1       0.000          0.000      0.000     0.000
    LIN         1       0.000          4.000      4.000     4.000
    Total       2       0.000          4.000      4.000     4.000
    The weights leave out 1 fish with no usable weight.
    Whole kg has the landed weight of 1 fish that couldn't be converted.

    """
  with_tool(() => {
    expect run_command(usual_options, input: input).stdout.ends_with(ending)
  })
}

test "rules are refused if a code already means something else in the totals" with scenarios {
  code = each("Total", "?")
  input = "{header}\nHavbris,COD,whole,700,3400,1,2027-01-06T22:10:00Z\n"
  with_tool(() => {
    write_file("rules.json", samples.rules_json.replace("PLE", code))
    expect run_command(usual_options, input: input) == refusal(
      `rules.json: "species[1].code": ` + "can't be \"{code}\", which the totals already use"
    )
  })
}

test "a log may still have those codes" with scenarios {
  rest = "whole,700,3400,1,2027-01-06T22:10:00Z\n"
  ending = """
    Species  Fish  In lots kg  Inspection kg  Landed kg  Whole kg
    ?           1       0.000          3.400      3.400     3.400
    Total       1       0.000          3.400      3.400     3.400
    Total       2       0.000          6.800      6.800     6.800

    """
  with_tool(() => {
    outcome = run_command(usual_options, input: "{header}\nAda,Total,{rest}Ada,?,{rest}")
    expect outcome.exit_code == 1 and outcome.stdout.ends_with(ending)
  })
}
