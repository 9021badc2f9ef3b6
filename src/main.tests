// These run the real main: the demo, the options and the exit codes. src/command/ has a file for
// each other subject.
import server/scenarios { CommandResult, read_file, run_command, start_command, write_file }
import ./helpers/command {
  deciding, demo_result, expected, graded, one_cod, refusal, usual_options, with_tool,
}
import ./helpers/logs
import ./helpers/runs
import ./helpers/samples { demo_log, header }

test "the demo, from a file" with scenarios {
  with_tool(() => {
    expect run_command("{usual_options} catch.csv") == demo_result()
  })
}

test "the demo as a spreadsheet saves it, from standard input" with scenarios {
  input = "\u{feff}" + demo_log.trim().replace("\n", "\r\n")
  with_tool(() => {
    expect run_command(usual_options, input: input) == demo_result()
  })
}

test "a night with no fish" with scenarios {
  with_tool(() => {
    outcome = run_command(usual_options, input: "{header}\n\n")
    expect outcome.exit_code == 0
    expect outcome.stdout.contains("Z\n(none)\n\nINSPECTION LIST\n(none)\n")
  })
}

test "a log with only a header gives both outputs, with no rows" with scenarios {
  with_tool(() => {
    write_file("log.csv", "{header}\n")
    expect run_command("{usual_options} --packing-list /dev/stdout log.csv")
      == graded(expected("no_fish.txt"))
  })
}

test "nothing is printed if the input can't be used" with scenarios {
  with_tool(() => {
    expect run_command("{usual_options} x") == refusal("x: no such file or folder")
    expect run_command(usual_options, input: "")
      == refusal("standard input: the log is empty, and needs at least a header")
    expect run_command("{usual_options} rules.json")
      == refusal("rules.json: the header has no column named boat")
    expect run_command(usual_options.replace("rules.json", "x"))
      == refusal("x: no such file or folder")
    expect run_command(usual_options.replace("rules.json", "catch.csv"))
      is CommandResult { exit_code: 2, stdout: "", .. }
    expect run_command("--rules rules.json --at 05:00 catch.csv")
      is CommandResult { exit_code: 2, stdout: "", .. }
  })
}

test "rules are refused if a size band hides a later one" with scenarios {
  (largest, next) = (`"1", "min_whole_g": 8000`, `"2", "min_whole_g": 4500`)
  swapped = samples.rules_json.replace(largest, "@").replace(next, largest).replace("@", next)
  with_tool(() => {
    write_file("rules.json", swapped)
    expect run_command(usual_options, input: "{header}\n{one_cod}\n") == refusal(
      `rules.json: "species[0].sizes": a band is hidden by an earlier one: put the largest first`
    )
  })
}

test "no option may be repeated, even with the same value" with scenarios {
  (option, value) = each(
    ("--rules", "rules.json"),
    ("--at", samples.sale_time_text),
    ("--decisions", "decisions.csv"),
    ("--packing-list", "boxes.csv"),
  )
  again = "{option}{each(" ", "=")}{value}"
  with_tool(() => {
    write_file("decisions.csv", samples.demo_decisions)
    outcome = run_command("{deciding} --packing-list boxes.csv catch.csv {again}")
    expect outcome is CommandResult { exit_code: 2, stdout: "", .. }
    expect outcome.stderr.contains("{option} was given twice") and read_file("boxes.csv") is none
  })
}

test "a report that's cut off isn't a success" with scenarios {
  with_tool(() => {
    process = start_command("{usual_options} catch.csv")
    process.close_output()
    expect process.wait_for_exit(1m) == 3
  })
}

test "a log that several cores grade gives the reference's outputs" with scenarios {
  set_time_limit(120s)

  // The padding makes the log long enough for several parts, with few lines to grade.
  padding = "\n{" ".repeat(2000)}\n"
  log = concat([header, "\n", logs.any_lines(1, 600).flat_map(line => concat([line, padding]))])
  reference = runs.reference_outputs(log.lines()[1..].map(line => copy line))
  with_tool(() => {
    write_file("long.csv", log)
    expect run_command("{usual_options} --packing-list boxes.csv long.csv").stdout
      == reference.report
    expect read_file("boxes.csv") == reference.packing_list
  })
}
