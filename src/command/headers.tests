// The log's header, and the later lines that aren't fish.
import random
import server/scenarios { CommandResult, read_file, run_command, write_file }
import /src/helpers/command {
  catalog, demo_result, expected, graded, inspection_list, one_cod, refusal, ungraded,
  usual_options, with_tool,
}
import /src/helpers/logs
import /src/helpers/samples { demo_log, header }

fn different_header(log: Str, line: Int) -> CommandResult {
  refusal("{log}: line {line} is a header that differs from the first")
}

test "a gross weight isn't taken for the weight" with scenarios {
  input = """
    boat,species,state,length_mm,weight_g_gross,weight_g,temp_c,caught_at
    Havbris,COD,whole,700,4600,3400,1,2027-01-06T22:10:00Z

    """
  with_tool(() => {
    outcome = run_command(usual_options, input: input)
    expect catalog(outcome) == ["1 | Havbris | COD Atlantic cod | whole | 3 | E | 1 | 1 | 3.400"]
    expect outcome == graded(expected("gross_weight.txt"))
  })
}

test "a log in kilograms is refused" with scenarios {
  input = "{header.replace("weight_g", "weight_kg")}\n{one_cod.replace("3600", "3.6")}\n"
  with_tool(() => {
    expect run_command(usual_options, input: input)
      == refusal("standard input: the header has no column named weight_g")
  })
}

test "a line with only a byte-order mark isn't a fish" with scenarios {
  with_tool(() => {
    expect run_command(usual_options, input: demo_log + "\u{feff}\r\n") == demo_result()
  })
}

test "two logs that were joined have just their own fish" with scenarios {
  with_tool(() => {
    expect run_command(usual_options, input: demo_log + demo_log)
      == run_command(usual_options, input: demo_log + demo_log.replace(header, ""))
    expect run_command(usual_options, input: demo_log + demo_log).stdout
      .contains("\nTotal      28 ")
  })
}

test "a repeated header is skipped however it's written, and keeps its line number" with scenarios {
  input = """
    {header}
    Havbris,COD,whole,720,3600,0.5,2027-01-06T22:10:00Z
    \u{feff}{header}\r
    Havbris,COD,whole,700,3400,12.5,2027-01-06T22:10:00Z\r
    "boat", species ,state,length_mm,weight_g,temp_c,caught_at
    Havbris,COD,whole,700,3400,1,2027-01-06T22:10:00Z
    """
  with_tool(() => {
    outcome = run_command(usual_options, input: input)
    expect inspection_list(outcome)
      == ["4 | Havbris | COD | 3.400 | too old or warm (6.9 h, 12.5 °C)"]
    expect outcome == graded(expected("repeated_header.txt"))
  })
}

test "a log isn't sold if it has another joined on, with swapped columns" with scenarios {
  log = """
    {header}
    {one_cod}
    boat,species,state,weight_g,length_mm,temp_c,caught_at
    Silver Darling,MAC,whole,401,355,0.6,2027-01-06T22:10:00Z

    """
  command = "{usual_options} --packing-list boxes.csv"
  with_tool(() => {
    write_file("log.csv", log)
    expect run_command("{command} log.csv") == different_header("log.csv", 3)
    expect run_command(command, input: log) == different_header("standard input", 3)
    expect read_file("boxes.csv") is none
  })
}

test "under any header, the first one that differs is refused, wherever it is" (seed: u32)
    with scenarios {
  var rng = random.new(seed)
  headings = if rng.below(2) == 0 { logs.usual_headings() } else { logs.any_headings(edit rng) }
  var lines: List<Text> = [logs.respell(edit rng, headings)], different_lines = List<Int>()
  while different_lines.size < 2 {
    kind = rng.below(8)
    lines.push(match kind {
      0 => logs.respell(edit rng, logs.other_headings(edit rng, headings))
      1 => logs.respell(edit rng, headings)
      2 => ""
      else => logs.line_under(headings, logs.any_cells(edit rng, 20))
    })

    if kind == 0 { different_lines.push(lines.size) }
  }

  log = lines.map(line => line + ["\n", "\r\n"][rng.below(2)]).join("")
  with_tool(() => {
    write_file("log.csv", log)
    expect run_command("{usual_options} log.csv") == different_header("log.csv", different_lines[0])
    expect run_command(usual_options, input: log)
      == different_header("standard input", different_lines[0])
  })
}

test "a line with the seven names is refused even if it's a sound fish too" with scenarios {
  input = "{header},a,b,c,d,e,f,g\n{one_cod},,,,,,,\n{one_cod},{header}\n"
  with_tool(() => {
    expect run_command(usual_options, input: input) == different_header("standard input", 3)
  })
}

test "a header in another order is refused, even after bare commas" with scenarios {
  log = """
    {header},belt
    ,,,,,,,
    species,boat,state,length_mm,weight_g,temp_c,caught_at,belt
    Havbris,COD,whole,700,3400,1,2027-01-06T22:10:00Z,2
    """
  with_tool(() => {
    write_file("log.csv", log)
    expect run_command("{usual_options} log.csv") == different_header("log.csv", 3)
  })
}

test "bare commas, and a header that may have been cut, are fish for inspection" with scenarios {
  input = "{header},belt\n,,,,,,,\n{one_cod},2\n{header},be{each("", "\r")}"
  reasons = "species not in the rules; not marked whole or gutted; unusable length; "
    + "unusable weight; unusable temperature; unusable catch time"
  with_tool(() => {
    outcome = run_command(usual_options, input: input)
    expect inspection_list(outcome)
      == ["2 | ? | ? | ? | unusable boat name; {reasons}", "4 | boat | species | ? | {reasons}"]
    expect outcome == ungraded(expected("cut_header.txt"), "2 lines")
  })
}

test "a repeated fish is sold again, and a name in another case is another boat" with scenarios {
  input = """
    {header}
    {one_cod}
    {header}
    {one_cod}
    havbris,COD,whole,720,3600,1,2027-01-06T22:10:00Z

    """
  with_tool(() => {
    outcome = run_command(usual_options, input: input)
    expect catalog(outcome) == [
      "1 | Havbris | COD Atlantic cod | whole | 3 | E | 1 | 2 | 7.200",
      "2 | havbris | COD Atlantic cod | whole | 3 | E | 1 | 1 | 3.600",
    ]
    expect outcome == graded(expected("repeated_fish.txt"))
  })
}
