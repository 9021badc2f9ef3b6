// These tests run the real main on a simulated machine.
import file_details
import random
import server/scenarios {
  CommandResult, check_all_or_nothing, main_host, read_file, read_file_bytes, run_command,
  start_command, write_file,
}
import ./helpers/logs
import ./helpers/runs
import ./helpers/samples { demo_log, header }

const demo_report: Str = embed "../demo/report.txt"
const usual_options = "--rules rules.json --at 2027-01-07T05:00:00Z"

fn with_tool(scene: fn()) {
  files = [("rules.json", samples.rules_json), ("catch.csv", demo_log)]
  scenarios.run(main, autostart: false, files: files.map(x => (x.0, x.1.bytes)), scene)
}

fn demo_result() -> CommandResult { ungraded(demo_report, "2 lines") }

fn ungraded(report: Str, lines: Str) -> CommandResult {
  CommandResult {
    exit_code: 1,
    stdout: report,
    stderr: "fishlots: couldn't grade {lines}: see the inspection list\n",
  }
}

fn refusal(message: Str) -> CommandResult {
  CommandResult { exit_code: 2, stderr: "fishlots: {message}\n" }
}

test "the demo, from a file" with scenarios {
  with_tool(() => {
    expect run_command("{usual_options} catch.csv") == demo_result()
  })
}

test "the demo as a spreadsheet saves it, from standard input" with scenarios {
  input = "\u{feff}" + demo_log.trim().replace("\n", "\r\n")
  with_tool(() => {
    expect run_command(usual_options, input: input) == demo_result()
  })
}

test "a night with no fish" with scenarios {
  with_tool(() => {
    outcome = run_command(usual_options, input: "{header}\n\n")
    expect outcome.exit_code == 0
    expect outcome.stdout.contains("Z\n(none)\n\nINSPECTION LIST\n(none)\n")
  })
}

test "a line with only a byte-order mark isn't a fish" with scenarios {
  with_tool(() => {
    expect run_command(usual_options, input: demo_log + "\u{feff}\r\n") == demo_result()
  })
}

test "the inspection list gives every reason, and counts blank lines" with scenarios {
  input = "{header}\n\nAda,COD,whole,340,100,-99.9,2027-01-01T04:59:59Z\nAda,COD,wh"
  with_tool(() => {
    lines = run_command(usual_options, input: input).stdout.lines().map(line => "{line}")
    expect lines[5]
      == "   3  Ada   COD          0.100  too light for 340 mm; "
        + "below every size band (340 mm); too cold (-99.9 °C); too old or warm (144.1 h, -99.9 °C)"
    expect lines[6] == "   4  ?     ?                ?  damaged line"
  })
}

test "an unusable cell hides no age or temperature check that the fish fails" with scenarios {
  input = """
    boat,species,state,length_mm,weight_g,temp_c,caught_at
    Havbris,COD,whole,720,3600,ERR,2026-12-20T22:10:00Z
    Havbris,COD,whole,720,3600,ERR,2027-01-01T05:00:00Z
    Havbris,COD,whole,720,3600,ERR,2027-01-01T04:59:59Z
    Havbris,COD,whole,720,3600,6,
    Havbris,COD,whole,720,3600,6.001,2027-01-08T00:00:00Z
    ,COD,whole,720,3600,-18,2026-12-20T22:10:00Z
    Havbris,COD,whole,720,,-1.5,2027-01-06T22:10:00Z
    Havbris,COD,whole,720,100,ERR,ERR
    Havbris,JOD,whole,380,910,25,2026-12-20T22:10:00Z

    """
  report = """
    SALE CATALOG for 2027-01-07T05:00:00Z
    (none)

    INSPECTION LIST
    Line  Boat     Species  Landed kg  Reason
       2  Havbris  COD          3.600  unusable temperature; too old or warm (414.9 h, ? °C)
       3  Havbris  COD          3.600  unusable temperature
       4  Havbris  COD          3.600  unusable temperature; too old or warm (144.1 h, ? °C)
       5  Havbris  COD          3.600  unusable catch time
       6  Havbris  COD          3.600  caught after the sale opens; too old or warm (? h, 6.001 °C)
       7  ?        COD          3.600  unusable boat name; too cold (-18 °C); too old or warm (414.9 h, -18 °C)
       8  Havbris  COD              ?  unusable weight
       9  Havbris  COD          0.100  unusable temperature; unusable catch time
      10  Havbris  JOD          0.910  species not in the rules

    LANDING TOTALS BY BOAT
    Boat     Species  Fish  In lots kg  Inspection kg  Landed kg  Whole kg
    ?        COD         1       0.000          3.600      3.600     3.600
    Havbris  COD         7       0.000         18.100     18.100    18.100
    Havbris  JOD         1       0.000          0.910      0.910     0.910

    LANDING TOTALS BY SPECIES
    Species  Fish  In lots kg  Inspection kg  Landed kg  Whole kg
    COD         8       0.000         21.700     21.700    21.700
    JOD         1       0.000          0.910      0.910     0.910
    Total       9       0.000         22.610     22.610    22.610
    The weights leave out 1 fish with no usable weight.

    """
  with_tool(() => {
    expect run_command(usual_options, input: input) == ungraded(report, "9 lines")
  })
}

test "a log that ends inside a time's offset doesn't make its last fish fresher" with scenarios {
  // The fish is 24 h 20 min old, so it's past grade E. At +05 it would be half an hour younger.
  input = "{header}\nAda,COD,whole,600,2000,1,2027-01-06T10:10:00+05:30".trim_suffix(":30")
  with_tool(() => {
    outcome = run_command(usual_options, input: input)
    expect outcome.stdout.contains("   2  Ada   COD          2.000  unusable catch time\n")
    expect outcome.exit_code == 1
  })
}

test "a log that ends inside a temperature doesn't sell a warm fish as fresh" with scenarios {
  input = """
    boat,species,state,length_mm,weight_g,caught_at,temp_c
    Havbris,COD,whole,720,3600,2027-01-06T22:10:00Z,0.5
    Havbris,COD,whole,700,3400,2027-01-06T22:10:00Z,1
    """
  report = """
    SALE CATALOG for 2027-01-07T05:00:00Z
    Lot  Boat     Species           State  Size  Freshness  Boxes  Fish  Landed kg
      1  Havbris  COD Atlantic cod  whole  3     E              1     1      3.600

    INSPECTION LIST
    Line  Boat  Species  Landed kg  Reason
       3  ?     ?                ?  damaged line

    LANDING TOTALS BY BOAT
    Boat     Species  Fish  In lots kg  Inspection kg  Landed kg  Whole kg
    ?        ?           1       0.000          0.000      0.000     0.000
    Havbris  COD         1       3.600          0.000      3.600     3.600

    LANDING TOTALS BY SPECIES
    Species  Fish  In lots kg  Inspection kg  Landed kg  Whole kg
    ?           1       0.000          0.000      0.000     0.000
    COD         1       3.600          0.000      3.600     3.600
    Total       2       3.600          0.000      3.600     3.600
    The weights leave out 1 fish with no usable weight.

    """
  with_tool(() => {
    expect run_command(usual_options, input: input) == ungraded(report, "1 line")
  })
}

test "a log that ends inside a boat's name doesn't credit another boat" with scenarios {
  log = """
    species,state,length_mm,weight_g,temp_c,caught_at,boat
    COD,whole,720,3600,0.5,2027-01-06T22:10:00Z,Havbris II
    COD,whole,700,3400,1,2027-01-06T22:10:00Z,Havbris
    """
  report = """
    SALE CATALOG for 2027-01-07T05:00:00Z
    Lot  Boat        Species           State  Size  Freshness  Boxes  Fish  Landed kg
      1  Havbris II  COD Atlantic cod  whole  3     E              1     1      3.600

    INSPECTION LIST
    Line  Boat  Species  Landed kg  Reason
       3  ?     ?                ?  damaged line

    LANDING TOTALS BY BOAT
    Boat        Species  Fish  In lots kg  Inspection kg  Landed kg  Whole kg
    ?           ?           1       0.000          0.000      0.000     0.000
    Havbris II  COD         1       3.600          0.000      3.600     3.600

    LANDING TOTALS BY SPECIES
    Species  Fish  In lots kg  Inspection kg  Landed kg  Whole kg
    ?           1       0.000          0.000      0.000     0.000
    COD         1       3.600          0.000      3.600     3.600
    Total       2       3.600          0.000      3.600     3.600
    The weights leave out 1 fish with no usable weight.

    """
  with_tool(() => {
    write_file("log.csv", log.replace("\n", "\r\n"))
    expect run_command("{usual_options} log.csv") == ungraded(report, "1 line")
  })
}

const one_cod = "Havbris,COD,whole,720,3600,1,2027-01-06T22:10:00Z"

const one_cod_report = """
  SALE CATALOG for 2027-01-07T05:00:00Z
  Lot  Boat     Species           State  Size  Freshness  Boxes  Fish  Landed kg
    1  Havbris  COD Atlantic cod  whole  3     E              1     1      3.600

  INSPECTION LIST
  (none)

  LANDING TOTALS BY BOAT
  Boat     Species  Fish  In lots kg  Inspection kg  Landed kg  Whole kg
  Havbris  COD         1       3.600          0.000      3.600     3.600

  LANDING TOTALS BY SPECIES
  Species  Fish  In lots kg  Inspection kg  Landed kg  Whole kg
  COD         1       3.600          0.000      3.600     3.600
  Total       1       3.600          0.000      3.600     3.600

  """

test "a CR LF log that lacks only its last line feed sells its last fish" with scenarios {
  with_tool(() => {
    write_file("log.csv", "{header}\r\n{one_cod}\r")
    expect run_command("{usual_options} log.csv")
      == CommandResult { exit_code: 0, stdout: one_cod_report }
  })
}

test "two logs that were joined have just their own fish" with scenarios {
  with_tool(() => {
    expect run_command(usual_options, input: demo_log + demo_log)
      == run_command(usual_options, input: demo_log + demo_log.replace(header, ""))
    expect run_command(usual_options, input: demo_log + demo_log).stdout
      .contains("\nTotal      28 ")
  })
}

test "a repeated header is skipped however it's written, and keeps its line number" with scenarios {
  input = """
    {header}
    Havbris,COD,whole,720,3600,0.5,2027-01-06T22:10:00Z
    \u{feff}{header}\r
    Havbris,COD,whole,700,3400,12.5,2027-01-06T22:10:00Z\r
    "boat", species ,state,length_mm,weight_g,temp_c,caught_at
    Havbris,COD,whole,700,3400,1,2027-01-06T22:10:00Z
    """
  report = """
    SALE CATALOG for 2027-01-07T05:00:00Z
    Lot  Boat     Species           State  Size  Freshness  Boxes  Fish  Landed kg
      1  Havbris  COD Atlantic cod  whole  3     E              1     2      7.000

    INSPECTION LIST
    Line  Boat     Species  Landed kg  Reason
       4  Havbris  COD          3.400  too old or warm (6.9 h, 12.5 °C)

    LANDING TOTALS BY BOAT
    Boat     Species  Fish  In lots kg  Inspection kg  Landed kg  Whole kg
    Havbris  COD         3       7.000          3.400     10.400    10.400

    LANDING TOTALS BY SPECIES
    Species  Fish  In lots kg  Inspection kg  Landed kg  Whole kg
    COD         3       7.000          3.400     10.400    10.400
    Total       3       7.000          3.400     10.400    10.400

    """
  with_tool(() => {
    expect run_command(usual_options, input: input)
      == CommandResult { exit_code: 0, stdout: report }
  })
}

fn different_header(log: Str, line: Int) -> CommandResult {
  refusal("{log}: line {line} is a header that differs from the first")
}

test "a log isn't sold if it has another joined on, with swapped columns" with scenarios {
  log = """
    {header}
    {one_cod}
    boat,species,state,weight_g,length_mm,temp_c,caught_at
    Silver Darling,MAC,whole,401,355,0.6,2027-01-06T22:10:00Z

    """
  command = "{usual_options} --packing-list boxes.csv"
  with_tool(() => {
    write_file("log.csv", log)
    expect run_command("{command} log.csv") == different_header("log.csv", 3)
    expect run_command(command, input: log) == different_header("standard input", 3)
    expect read_file("boxes.csv") is none
  })
}

test "under any header, the first one that differs is refused, wherever it is" (seed: u32)
    with scenarios {
  var rng = random.new(seed)
  headings = if rng.below(2) == 0 { logs.usual_headings() } else { logs.any_headings(edit rng) }
  var lines: List<Text> = [logs.respell(edit rng, headings)], different_lines = List<Int>()
  while different_lines.size < 2 {
    kind = rng.below(8)
    lines.push(match kind {
      0 => logs.respell(edit rng, logs.other_headings(edit rng, headings))
      1 => logs.respell(edit rng, headings)
      2 => ""
      else => logs.line_under(headings, logs.any_cells(edit rng, 20))
    })

    if kind == 0 { different_lines.push(lines.size) }
  }

  log = lines.map(line => line + ["\n", "\r\n"][rng.below(2)]).join("")
  with_tool(() => {
    write_file("log.csv", log)
    expect run_command("{usual_options} log.csv") == different_header("log.csv", different_lines[0])
    expect run_command(usual_options, input: log)
      == different_header("standard input", different_lines[0])
  })
}

test "a line with the seven names is refused even if it's a sound fish too" with scenarios {
  input = "{header},a,b,c,d,e,f,g\n{one_cod},,,,,,,\n{one_cod},{header}\n"
  with_tool(() => {
    expect run_command(usual_options, input: input) == different_header("standard input", 3)
  })
}

test "a header in another order is refused, even after bare commas" with scenarios {
  log = """
    boat,species,state,length_mm,weight_g,temp_c,caught_at,belt
    ,,,,,,,
    species,boat,state,length_mm,weight_g,temp_c,caught_at,belt
    Havbris,COD,whole,700,3400,1,2027-01-06T22:10:00Z,2
    """
  with_tool(() => {
    write_file("log.csv", log)
    expect run_command("{usual_options} log.csv") == different_header("log.csv", 3)
  })
}

test "bare commas, and a header that may have been cut, are fish for inspection" with scenarios {
  input = "{header},belt\n,,,,,,,\n{one_cod},2\n{header},be{each("", "\r")}"
  reasons = "species not in the rules; not marked whole or gutted; unusable length; "
    + "unusable weight; unusable temperature; unusable catch time"
  report = """
    SALE CATALOG for 2027-01-07T05:00:00Z
    Lot  Boat     Species           State  Size  Freshness  Boxes  Fish  Landed kg
      1  Havbris  COD Atlantic cod  whole  3     E              1     1      3.600

    INSPECTION LIST
    Line  Boat  Species  Landed kg  Reason
       2  ?     ?                ?  unusable boat name; {reasons}
       4  boat  species          ?  {reasons}

    LANDING TOTALS BY BOAT
    Boat     Species  Fish  In lots kg  Inspection kg  Landed kg  Whole kg
    ?        ?           1       0.000          0.000      0.000     0.000
    Havbris  COD         1       3.600          0.000      3.600     3.600
    boat     species     1       0.000          0.000      0.000     0.000

    LANDING TOTALS BY SPECIES
    Species  Fish  In lots kg  Inspection kg  Landed kg  Whole kg
    ?           1       0.000          0.000      0.000     0.000
    COD         1       3.600          0.000      3.600     3.600
    species     1       0.000          0.000      0.000     0.000
    Total       3       3.600          0.000      3.600     3.600
    The weights leave out 2 fish with no usable weight.

    """
  with_tool(() => {
    expect run_command(usual_options, input: input) == ungraded(report, "2 lines")
  })
}

test "a gross weight isn't taken for the weight" with scenarios {
  input = """
    boat,species,state,length_mm,weight_g_gross,weight_g,temp_c,caught_at
    Havbris,COD,whole,700,4600,3400,1,2027-01-06T22:10:00Z

    """
  report = """
    SALE CATALOG for 2027-01-07T05:00:00Z
    Lot  Boat     Species           State  Size  Freshness  Boxes  Fish  Landed kg
      1  Havbris  COD Atlantic cod  whole  3     E              1     1      3.400

    INSPECTION LIST
    (none)

    LANDING TOTALS BY BOAT
    Boat     Species  Fish  In lots kg  Inspection kg  Landed kg  Whole kg
    Havbris  COD         1       3.400          0.000      3.400     3.400

    LANDING TOTALS BY SPECIES
    Species  Fish  In lots kg  Inspection kg  Landed kg  Whole kg
    COD         1       3.400          0.000      3.400     3.400
    Total       1       3.400          0.000      3.400     3.400

    """
  with_tool(() => {
    expect run_command(usual_options, input: input)
      == CommandResult { exit_code: 0, stdout: report }
  })
}

test "a cod that's gutted with its head off is inspected" with scenarios {
  input = """
    boat,species,state,length_mm,weight_g,temp_c,caught_at
    Havbris,COD,gutted head off,700,2400,1,2027-01-06T22:10:00Z

    """
  report = """
    SALE CATALOG for 2027-01-07T05:00:00Z
    (none)

    INSPECTION LIST
    Line  Boat     Species  Landed kg  Reason
       2  Havbris  COD          2.400  not marked whole or gutted

    LANDING TOTALS BY BOAT
    Boat     Species  Fish  In lots kg  Inspection kg  Landed kg  Whole kg
    Havbris  COD         1       0.000          2.400      2.400     2.400

    LANDING TOTALS BY SPECIES
    Species  Fish  In lots kg  Inspection kg  Landed kg  Whole kg
    COD         1       0.000          2.400      2.400     2.400
    Total       1       0.000          2.400      2.400     2.400
    Whole kg has the landed weight of 1 fish that couldn't be converted.

    """
  with_tool(() => {
    expect run_command(usual_options, input: input) == ungraded(report, "1 line")
  })
}

test "a boat's name may have a question mark" with scenarios {
  input = """
    boat,species,state,length_mm,weight_g,temp_c,caught_at
    Why Not?,COD,whole,700,3400,1,2027-01-06T22:10:00Z

    """
  report = """
    SALE CATALOG for 2027-01-07T05:00:00Z
    Lot  Boat      Species           State  Size  Freshness  Boxes  Fish  Landed kg
      1  Why Not?  COD Atlantic cod  whole  3     E              1     1      3.400

    INSPECTION LIST
    (none)

    LANDING TOTALS BY BOAT
    Boat      Species  Fish  In lots kg  Inspection kg  Landed kg  Whole kg
    Why Not?  COD         1       3.400          0.000      3.400     3.400

    LANDING TOTALS BY SPECIES
    Species  Fish  In lots kg  Inspection kg  Landed kg  Whole kg
    COD         1       3.400          0.000      3.400     3.400
    Total       1       3.400          0.000      3.400     3.400

    """
  with_tool(() => {
    expect run_command(usual_options, input: input)
      == CommandResult { exit_code: 0, stdout: report }
  })
}

test "nothing is printed if the input can't be used" with scenarios {
  with_tool(() => {
    expect run_command("{usual_options} x") == refusal("x: no such file or folder")
    expect run_command(usual_options, input: "")
      == refusal("standard input: the log is empty, and needs at least a header")
    expect run_command("{usual_options} rules.json")
      == refusal("rules.json: the header has no column named boat")
    expect run_command(usual_options.replace("rules.json", "x"))
      == refusal("x: no such file or folder")
    expect run_command(usual_options.replace("rules.json", "catch.csv"))
      is CommandResult { exit_code: 2, stdout: "", .. }
    expect run_command("--rules rules.json --at 05:00 catch.csv")
      is CommandResult { exit_code: 2, stdout: "", .. }
  })
}

test "rules are refused if a code already means something else in the totals" with scenarios {
  code = each("Total", "?")
  input = "{header}\nHavbris,COD,whole,700,3400,1,2027-01-06T22:10:00Z\n"
  with_tool(() => {
    write_file("rules.json", samples.rules_json.replace("PLE", code))
    expect run_command(usual_options, input: input) == refusal(
      `rules.json: "species[1].code": ` + "can't be \"{code}\", which the totals already use"
    )
  })
}

test "a log may still have those codes" with scenarios {
  rest = "whole,700,3400,1,2027-01-06T22:10:00Z\n"
  ending = """
    Species  Fish  In lots kg  Inspection kg  Landed kg  Whole kg
    ?           1       0.000          3.400      3.400     3.400
    Total       1       0.000          3.400      3.400     3.400
    Total       2       0.000          6.800      6.800     6.800

    """
  with_tool(() => {
    outcome = run_command(usual_options, input: "{header}\nAda,Total,{rest}Ada,?,{rest}")
    expect outcome.exit_code == 1 and outcome.stdout.ends_with(ending)
  })
}

test "a report that's cut off isn't a success" with scenarios {
  with_tool(() => {
    process = start_command("{usual_options} catch.csv")
    process.close_output()
    expect process.wait_for_exit(1m) == 3
  })
}

test "the totals say what they couldn't count" with scenarios {
  input = """
    {header}
    Ada,COD,whole,600,,1,2027-01-07T04:00:00Z
    Ada,LIN,gutted,900,4000,1,2027-01-07T04:00:00Z
    """
  ending = """
    LANDING TOTALS BY SPECIES
    Species  Fish  In lots kg  Inspection kg  Landed kg  Whole kg
    COD         1       0.000          0.000      0.000     0.000
    LIN         1       0.000          4.000      4.000     4.000
    Total       2       0.000          4.000      4.000     4.000
    The weights leave out 1 fish with no usable weight.
    Whole kg has the landed weight of 1 fish that couldn't be converted.

    """
  with_tool(() => {
    expect run_command(usual_options, input: input).stdout.ends_with(ending)
  })
}

test "the packing list has each fish once" with scenarios {
  expected = """
    lot,box,line,weight_g
    1,1,8,9120
    1,1,9,10875
    1,2,10,7040
    2,1,11,2050
    3,1,14,520
    4,1,15,505
    5,1,4,575
    6,1,2,352
    6,1,3,401
    inspection,,5,52
    inspection,,6,380
    inspection,,7,910
    inspection,,12,4110
    inspection,,13,3015

    """
  with_tool(() => {
    expect run_command("{usual_options} --packing-list boxes.csv catch.csv") == demo_result()
    expect read_file("boxes.csv") == expected
  })
}

test "the packing list never replaces an input" with scenarios {
  with_tool(() => {
    for name in ["./catch.csv", "rules.json"] {
      expect run_command("{usual_options} --packing-list {name} catch.csv")
        == refusal("--packing-list is one of the inputs")
    }

    expect read_file("catch.csv") == demo_log and read_file("rules.json") == samples.rules_json
  })
}

fn not_a_packing_list(name: Str) -> CommandResult {
  refusal("won't replace {name}: it isn't a packing list")
}

test "the packing list doesn't replace a piped log, or another night's" with scenarios {
  log = "{header}\n{one_cod}\n"
  with_tool(() => {
    write_file("log.csv", log)
    outcome = run_command("{usual_options} --packing-list log.csv", input: each(log, demo_log))
    expect read_file("log.csv") == log
    expect outcome == not_a_packing_list("log.csv")
  })
}

test "an earlier packing list is replaced" with scenarios {
  with_tool(() => {
    write_file("log.csv", "{header}\n{one_cod}\n")
    write_file("boxes.csv", "lot,box,line,weight_g\n1,1,8,9120\n")
    expect run_command("{usual_options} --packing-list boxes.csv log.csv")
      == CommandResult { exit_code: 0, stdout: one_cod_report }
    expect read_file("boxes.csv") == "lot,box,line,weight_g\n1,1,2,3600\n"
  })
}

test "a file is replaced just if it's empty or begins as a packing list does" (
  kept: u8,
  rest: List<u8>,
) with scenarios {
  heading = "lot,box,line,weight_g\n"
  contents = concat([heading.first_bytes(kept % 32), rest])
  with_tool(() => {
    write_file("boxes.csv", contents)
    outcome = run_command("{usual_options} --packing-list boxes.csv", input: "{header}\n{one_cod}")
    if contents.is_empty() or contents.starts_with(heading) {
      expect outcome == CommandResult { exit_code: 0, stdout: one_cod_report }
      expect read_file("boxes.csv") == "{heading}1,1,2,3600\n"
    } else {
      expect outcome == not_a_packing_list("boxes.csv") and read_file_bytes("boxes.csv") == contents
    }
  })
}

test "a file that can't be read isn't replaced" with scenarios {
  contents = each("", samples.decided_list)
  with_tool(() => {
    write_file("boxes.csv", contents)
    main_host().edit_disk((edit disk) => {
      with Fs, Disk, FileInfo, FileControl = edit disk {
        file_details.chmod("boxes.csv", 0x80) catch _ { panic("the file is there") }
      }
    })

    expect run_command("{usual_options} --packing-list boxes.csv catch.csv")
      == refusal("won't replace boxes.csv: access is denied")
    expect read_file("boxes.csv") == contents
  })
}

test "whatever fails, the packing list is the old one or the new one" with scenarios {
  with_tool(() => {
    write_file("one.csv", "{header}\nAda,COD,whole,600,2000,1,2027-01-07T04:00:00Z\n")
    write_file("boxes.csv", "lot,box,line,weight_g\n1,1,8,9120\n")
    check_all_or_nothing("{usual_options} --packing-list boxes.csv one.csv")
  })
}

test "a log that several cores grade gives the plain outputs" with scenarios {
  set_time_limit(120s)

  // The padding makes the log long enough for several parts, with few lines to grade.
  padding = "\n{" ".repeat(2000)}\n"
  log = concat([header, "\n", logs.any_lines(1, 600).flat_map(line => concat([line, padding]))])
  expected = runs.plain_outputs(log.lines()[1..].map(line => copy line))
  with_tool(() => {
    write_file("long.csv", log)
    expect run_command("{usual_options} --packing-list boxes.csv long.csv").stdout
      == expected.report
    expect read_file("boxes.csv") == expected.packing_list
  })
}

const deciding = "{usual_options} --decisions decisions.csv"

test "the demo's decisions, with the log from a file or from standard input" with scenarios {
  (log, input) = each((" catch.csv", ""), ("", demo_log))
  with_tool(() => {
    write_file("decisions.csv", samples.demo_decisions)
    expect run_command("{deciding} --packing-list boxes.csv{log}", input: input)
      == CommandResult { exit_code: 0, stdout: samples.decided_report }
    expect read_file("boxes.csv") == samples.decided_list
  })
}

test "a file with no decisions only adds two empty sections" with scenarios {
  report =
    demo_report.replace("INSPECTION", "LATE LOTS\n(none)\n\nINSPECTION") + "\nDECISIONS\n(none)\n"
  with_tool(() => {
    write_file("decisions.csv", "line,action\n")
    expect run_command("{deciding} catch.csv") == ungraded(report, "2 lines")
  })
}

test "faulty decisions give no report, and leave the packing list as it was" with scenarios {
  command = "{deciding} --packing-list boxes.csv catch.csv"
  cases = [
    ("", "the file is empty, and needs at least a header"),
    ("line,action,temp\n", `line 1: the header has an unknown column, "temp"`),
    (
      "line,action\n5,condemn\n8,condemn\n",
      "line 3: the log's line 8 isn't on the inspection list",
    ),
    (
      "line,action,species,freshness\n6,pass,PLE,B\n",
      "line 2: the freshness isn't a grade of the fish's species",
    ),
    (
      "line,action,temp_c\n13,correct,1",
      "line 2: it doesn't end in a line feed, so it may have been cut off",
    ),
    ("line,action,species\n7,condemn,JOD\n", "line 2: its species couldn't be used in the log"),
    (
      "line,action,caught_at\n6,correct,2027-01-07T05:00:01Z\n",
      "line 2: its caught_at couldn't be used in the log",
    ),
  ]

  with_tool(() => {
    write_file("boxes.csv", "the labeled lots")
    expect run_command(command) == refusal("decisions.csv: no such file or folder")
    for (file, message) in cases {
      write_file("decisions.csv", file)
      expect run_command(command) == refusal("decisions.csv: {message}")
    }

    expect read_file("boxes.csv") == "the labeled lots"
  })
}

test "a second file of decisions doesn't sell a fish that the first condemns" with scenarios {
  with_tool(() => {
    write_file("first.csv", "line,action\n6,condemn\n")
    write_file("second.csv", "line,action,freshness\n6,pass,B\n")
    outcome = run_command("{usual_options} --decisions first.csv --decisions second.csv catch.csv")
    expect outcome is CommandResult { exit_code: 2, stdout: "", .. }
    expect outcome.stderr.contains("--decisions was given twice")
  })
}

test "no option may be repeated, even with the same value" with scenarios {
  (option, value) = each(
    ("--rules", "rules.json"),
    ("--at", samples.sale_time_text),
    ("--decisions", "decisions.csv"),
    ("--packing-list", "boxes.csv"),
  )
  again = "{option}{each(" ", "=")}{value}"
  with_tool(() => {
    write_file("decisions.csv", samples.demo_decisions)
    outcome = run_command("{deciding} --packing-list boxes.csv catch.csv {again}")
    expect outcome is CommandResult { exit_code: 2, stdout: "", .. }
    expect outcome.stderr.contains("{option} was given twice") and read_file("boxes.csv") is none
  })
}

test "the packing list never replaces the decisions" with scenarios {
  with_tool(() => {
    write_file("decisions.csv", samples.demo_decisions)
    expect run_command("{deciding} --packing-list ./decisions.csv catch.csv")
      == refusal("--packing-list is one of the inputs")
    expect read_file("decisions.csv") == samples.demo_decisions
  })
}

test "cleared fish never join an ordinary lot, and a row left with no fish goes" with scenarios {
  log = """
    boat,species,state,length_mm,weight_g,temp_c,caught_at
    Havbris,COD,whole,1000,9000,0.5,2027-01-06T22:10:00Z
    Havbris,COD,whole,1100,13000,ERR,2027-01-06T22:10:00Z
    Havbris,COD,whole,1100,12000,-9,2027-01-06T22:10:00Z
    Havbris,COD,whole,1100,14000,0.5,2028-01-06T22:10:00Z
    ?,COD,whole,700,3400,0.5,2027-01-06T22:10:00Z
    Havbris,CDO,gutted,600,1966,0.5,2027-01-06T22:10:00Z

    """
  file = """
    action,line,freshness,boat,species,temp_c\r
    pass,5,E,,,\r
    correct,7,,,COD,\r
    \r
    correct,3,,,,2\r
    correct, 6 ,, Aurora ,,\r
    pass,4,E,,,\r

    """
  report = """
    SALE CATALOG for 2027-01-07T05:00:00Z
    Lot  Boat     Species           State  Size  Freshness  Boxes  Fish  Landed kg
      1  Havbris  COD Atlantic cod  whole  1     E              1     1      9.000

    LATE LOTS
    Lot  Boat     Species           State   Size  Freshness  Boxes  Fish  Landed kg
      2  Aurora   COD Atlantic cod  whole   3     E              1     1      3.400
      3  Havbris  COD Atlantic cod  whole   1     E              2     3     39.000
      4  Havbris  COD Atlantic cod  gutted  3     E              1     1      1.966

    INSPECTION LIST
    (none)

    LANDING TOTALS BY BOAT
    Boat     Species  Fish  In lots kg  Inspection kg  Landed kg  Whole kg
    Aurora   COD         1       3.400          0.000      3.400     3.400
    Havbris  COD         5      49.966          0.000     49.966    50.300

    LANDING TOTALS BY SPECIES
    Species  Fish  In lots kg  Inspection kg  Landed kg  Whole kg
    COD         6      53.366          0.000     53.366    53.700
    Total       6      53.366          0.000     53.366    53.700

    DECISIONS
    Line  Action   Logged kg  Landed kg  Outcome  Note
       3  correct     13.000     13.000  lot 3
       4  pass        12.000     12.000  lot 3
       5  pass        14.000     14.000  lot 3
       6  correct      3.400      3.400  lot 2
       7  correct      1.966      1.966  lot 4

    """
  with_tool(() => {
    write_file("catch.csv", log)
    write_file("decisions.csv", file)
    expect run_command("{deciding} catch.csv") == CommandResult { exit_code: 0, stdout: report }
  })
}

test "a fish that still fails stays listed, with its new values and reasons" with scenarios {
  log = """
    boat,species,state,length_mm,weight_g,temp_c,caught_at
    Havbris,COD,whole,700,6800,ERR,2027-01-06T22:10:00Z
    Havbris,MAC,whole,180,52,7.5,2027-01-06T22:10:00Z
    Havbris,COD,whole,700,3400,ERR,2027-01-06T22:10:00Z
    Havbris,COD,gutted,700,,0.5,2027-01-06T22:10:00Z

    """
  file = """
    line,action,freshness,temp_c,weight_g
    2,pass,A,,
    3,pass,B,,
    4,correct,,6.001,
    5,condemn,,,3000

    """
  report = """
    SALE CATALOG for 2027-01-07T05:00:00Z
    (none)

    LATE LOTS
    (none)

    INSPECTION LIST
    Line  Boat     Species  Landed kg  Reason
       2  Havbris  COD          6.800  too heavy for 700 mm
       3  Havbris  MAC          0.052  below every size band (180 mm)
       4  Havbris  COD          3.400  too old or warm (6.9 h, 6.001 °C)
       5  Havbris  COD          3.000  condemned

    LANDING TOTALS BY BOAT
    Boat     Species  Fish  In lots kg  Inspection kg  Landed kg  Whole kg
    Havbris  COD         3       0.000         13.200     13.200    13.710
    Havbris  MAC         1       0.000          0.052      0.052     0.052

    LANDING TOTALS BY SPECIES
    Species  Fish  In lots kg  Inspection kg  Landed kg  Whole kg
    COD         3       0.000         13.200     13.200    13.710
    MAC         1       0.000          0.052      0.052     0.052
    Total       4       0.000         13.252     13.252    13.762

    DECISIONS
    Line  Action   Logged kg  Landed kg  Outcome     Note
       2  pass         6.800      6.800  inspection
       3  pass         0.052      0.052  inspection
       4  correct      3.400      3.400  inspection
       5  condemn          ?      3.000  condemned

    """
  with_tool(() => {
    write_file("catch.csv", log)
    write_file("decisions.csv", file)
    expect run_command("{deciding} catch.csv") == CommandResult { exit_code: 0, stdout: report }
  })
}

test "of the decided fish with unusable cells, only the corrected show failed checks"
    with scenarios {
  input = """
    boat,species,state,length_mm,weight_g,temp_c,caught_at
    Havbris,COD,whole,,3600,ERR,2026-12-20T22:10:00Z
    Havbris,COD,whole,,3600,ERR,2026-12-20T22:10:00Z
    Havbris,COD,whole,,3600,ERR,2026-12-20T22:10:00Z
    Havbris,COD,whole,,3600,ERR,2026-12-20T22:10:00Z
    Havbris,COD,whole,,3600,ERR,2026-12-20T22:10:00Z
    Havbris,COD

    """
  file = """
    line,action,species,temp_c,caught_at,freshness
    2,correct,,1,,
    3,correct,,,2027-01-06T22:10:00Z,
    4,pass,,,,B
    5,condemn,,,,
    7,correct,COD,9,,

    """
  report = """
    SALE CATALOG for 2027-01-07T05:00:00Z
    (none)

    LATE LOTS
    (none)

    INSPECTION LIST
    Line  Boat     Species  Landed kg  Reason
       2  Havbris  COD          3.600  unusable length; too old or warm (414.9 h, 1 °C)
       3  Havbris  COD          3.600  unusable length; unusable temperature
       4  Havbris  COD          3.600  unusable length
       5  Havbris  COD          3.600  condemned
       6  Havbris  COD          3.600  unusable length; unusable temperature; too old or warm (414.9 h, ? °C)
       7  ?        COD              ?  unusable boat name; not marked whole or gutted; unusable length; unusable weight; unusable catch time; too old or warm (? h, 9 °C)

    LANDING TOTALS BY BOAT
    Boat     Species  Fish  In lots kg  Inspection kg  Landed kg  Whole kg
    ?        COD         1       0.000          0.000      0.000     0.000
    Havbris  COD         5       0.000         18.000     18.000    18.000

    LANDING TOTALS BY SPECIES
    Species  Fish  In lots kg  Inspection kg  Landed kg  Whole kg
    COD         6       0.000         18.000     18.000    18.000
    Total       6       0.000         18.000     18.000    18.000
    The weights leave out 1 fish with no usable weight.

    DECISIONS
    Line  Action   Logged kg  Landed kg  Outcome     Note
       2  correct      3.600      3.600  inspection
       3  correct      3.600      3.600  inspection
       4  pass         3.600      3.600  inspection
       5  condemn      3.600      3.600  condemned
       7  correct          ?          ?  inspection

    """
  with_tool(() => {
    write_file("decisions.csv", file)
    expect run_command(deciding, input: input) == ungraded(report, "5 lines")
  })
}

test "a damaged line is decided as seven empty cells" with scenarios {
  log = """
    boat,species,state,length_mm,weight_g,temp_c,caught_at
    Havbris,COD,whole,700,3400,0,5,2027-01-06T22:10:00Z

    boat,species,state,length_mm,weight_g,temp_c,caught_at
    Havbris,PLE,who
    "Havbris,COD
    ,,

    """
  file = """
    line,action,boat,species,state,length_mm,weight_g,temp_c,caught_at,freshness
    2,correct,Havbris,COD,whole,700,3400,0.5,2027-01-06T22:10:00Z,
    5,pass,Havbris,PLE,whole,365,520,,,A
    6,correct,Havbris,COD,,,2000,,,
    7,condemn,,,,,,,,

    """
  report = """
    SALE CATALOG for 2027-01-07T05:00:00Z
    (none)

    LATE LOTS
    Lot  Boat     Species           State  Size  Freshness  Boxes  Fish  Landed kg
      1  Havbris  COD Atlantic cod  whole  3     E              1     1      3.400
      2  Havbris  PLE Plaice        whole  2     A              1     1      0.520

    INSPECTION LIST
    Line  Boat     Species  Landed kg  Reason
       6  Havbris  COD          2.000  not marked whole or gutted; unusable length; unusable temperature; unusable catch time
       7  ?        ?                ?  condemned

    LANDING TOTALS BY BOAT
    Boat     Species  Fish  In lots kg  Inspection kg  Landed kg  Whole kg
    ?        ?           1       0.000          0.000      0.000     0.000
    Havbris  COD         2       3.400          2.000      5.400     5.400
    Havbris  PLE         1       0.520          0.000      0.520     0.520

    LANDING TOTALS BY SPECIES
    Species  Fish  In lots kg  Inspection kg  Landed kg  Whole kg
    ?           1       0.000          0.000      0.000     0.000
    COD         2       3.400          2.000      5.400     5.400
    PLE         1       0.520          0.000      0.520     0.520
    Total       4       3.920          2.000      5.920     5.920
    The weights leave out 1 fish with no usable weight.
    Whole kg has the landed weight of 1 fish that couldn't be converted.

    DECISIONS
    Line  Action   Logged kg  Landed kg  Outcome     Note
       2  correct          ?      3.400  lot 1
       5  pass             ?      0.520  lot 2
       6  correct          ?      2.000  inspection
       7  condemn          ?          ?  condemned

    """
  with_tool(() => {
    write_file("catch.csv", log)
    write_file("decisions.csv", file)
    expect run_command("{deciding} catch.csv") == ungraded(report, "1 line")
  })
}

test "no decision brings back the cells of a last line that may have been cut" with scenarios {
  input = "boat,species,state,length_mm,temp_c,caught_at,weight_g\nAda,COD,whole,600,1,2027-01-07T04:00:00Z,2000"
  with_tool(() => {
    write_file(
      "decisions.csv",
      "line,action,freshness,boat,species,state,length_mm\n2,pass,E,Ada,COD,whole,600\n",
    )
    outcome = run_command(deciding, input: input)
    expect outcome.stdout.contains("   2  Ada   COD              ?  unusable weight\n")
    expect outcome.exit_code == 1
  })
}

fn with_sale_order(order: Str, log: Str, scene: fn()) {
  with_tool(() => {
    write_file("rules.json", samples.rules_with_order("\"{order}\""))
    write_file("catch.csv", log)
    scene()
  })
}

test "boats are sold as they landed, and each one's lots keep their order" with scenarios {
  log = """
    boat,species,state,length_mm,weight_g,temp_c,caught_at
    Ægir,MAC,whole,340,352,0.4,2027-01-06T22:10:00Z
    Ægir,COD,gutted,1010,9120,0.5,2027-01-06T22:10:00Z
    Ægir,COD,whole,1010,9120,0.5,2027-01-06T22:10:00Z
    Silver Darling,MAC,whole,340,352,2.2,2027-01-06T22:10:00Z
    Silver Darling,MAC,whole,340,352,0.4,2027-01-06T22:10:00Z
    Havbris,COD,gutted,1010,9120,0.5,2027-01-06T22:10:00Z

    """
  report = """
    SALE CATALOG for 2027-01-07T05:00:00Z
    Lot  Boat            Species           State   Size  Freshness  Boxes  Fish  Landed kg
      1  Ægir            COD Atlantic cod  whole   1     E              1     1      9.120
      2  Ægir            COD Atlantic cod  gutted  1     E              1     1      9.120
      3  Ægir            MAC Mackerel      whole   2     E              1     1      0.352
      4  Silver Darling  MAC Mackerel      whole   2     E              1     1      0.352
      5  Silver Darling  MAC Mackerel      whole   2     A              1     1      0.352
      6  Havbris         COD Atlantic cod  gutted  1     E              1     1      9.120

    INSPECTION LIST
    (none)

    LANDING TOTALS BY BOAT
    Boat            Species  Fish  In lots kg  Inspection kg  Landed kg  Whole kg
    Havbris         COD         1       9.120          0.000      9.120    10.670
    Silver Darling  MAC         2       0.704          0.000      0.704     0.704
    Ægir            COD         2      18.240          0.000     18.240    19.790
    Ægir            MAC         1       0.352          0.000      0.352     0.352

    LANDING TOTALS BY SPECIES
    Species  Fish  In lots kg  Inspection kg  Landed kg  Whole kg
    COD         3      27.360          0.000     27.360    30.460
    MAC         3       1.056          0.000      1.056     1.056
    Total       6      28.416          0.000     28.416    31.516

    """
  with_sale_order("landing", log, () => {
    expect run_command("{usual_options} catch.csv")
      == CommandResult { exit_code: 0, stdout: report }
  })
}

test "boats are sold by name if the rules say so" with scenarios {
  log = """
    boat,species,state,length_mm,weight_g,temp_c,caught_at
    Ægir,MAC,whole,340,352,0.4,2027-01-06T22:10:00Z
    Ægir,COD,gutted,1010,9120,0.5,2027-01-06T22:10:00Z
    Ægir,COD,whole,1010,9120,0.5,2027-01-06T22:10:00Z
    Silver Darling,MAC,whole,340,352,2.2,2027-01-06T22:10:00Z
    Silver Darling,MAC,whole,340,352,0.4,2027-01-06T22:10:00Z
    Havbris,COD,gutted,1010,9120,0.5,2027-01-06T22:10:00Z

    """
  report = """
    SALE CATALOG for 2027-01-07T05:00:00Z
    Lot  Boat            Species           State   Size  Freshness  Boxes  Fish  Landed kg
      1  Havbris         COD Atlantic cod  gutted  1     E              1     1      9.120
      2  Silver Darling  MAC Mackerel      whole   2     E              1     1      0.352
      3  Silver Darling  MAC Mackerel      whole   2     A              1     1      0.352
      4  Ægir            COD Atlantic cod  whole   1     E              1     1      9.120
      5  Ægir            COD Atlantic cod  gutted  1     E              1     1      9.120
      6  Ægir            MAC Mackerel      whole   2     E              1     1      0.352

    INSPECTION LIST
    (none)

    LANDING TOTALS BY BOAT
    Boat            Species  Fish  In lots kg  Inspection kg  Landed kg  Whole kg
    Havbris         COD         1       9.120          0.000      9.120    10.670
    Silver Darling  MAC         2       0.704          0.000      0.704     0.704
    Ægir            COD         2      18.240          0.000     18.240    19.790
    Ægir            MAC         1       0.352          0.000      0.352     0.352

    LANDING TOTALS BY SPECIES
    Species  Fish  In lots kg  Inspection kg  Landed kg  Whole kg
    COD         3      27.360          0.000     27.360    30.460
    MAC         3       1.056          0.000      1.056     1.056
    Total       6      28.416          0.000     28.416    31.516

    """
  with_sale_order("name", log, () => {
    expect run_command("{usual_options} catch.csv")
      == CommandResult { exit_code: 0, stdout: report }
  })
}

test "a boat that comes back has only one turn" with scenarios {
  log = """
    boat,species,state,length_mm,weight_g,temp_c,caught_at
    Tern,COD,gutted,1010,9120,0.5,2027-01-06T22:10:00Z
    Tern,COD,gutted,1010,9120,0.5,2027-01-06T22:10:00Z
    Havbris,MAC,whole,340,352,0.4,2027-01-06T22:10:00Z
    boat,species,state,length_mm,weight_g,temp_c,caught_at

    Osprey,MAC,whole,340,352,0.4,2027-01-06T22:10:00Z
    "Tern",COD,gutted,1010,9120,0.5,2027-01-06T22:10:00Z
     Tern ,MAC,whole,340,352,0.4,2027-01-06T22:10:00Z
    Havbris,MAC,whole,180,52,0.5,2027-01-06T22:10:00Z

    """
  outputs = """
    lot,box,line,weight_g
    1,1,2,9120
    1,1,3,9120
    1,2,8,9120
    2,1,9,352
    3,1,4,352
    4,1,7,352
    inspection,,10,52
    SALE CATALOG for 2027-01-07T05:00:00Z
    Lot  Boat     Species           State   Size  Freshness  Boxes  Fish  Landed kg
      1  Tern     COD Atlantic cod  gutted  1     E              2     3     27.360
      2  Tern     MAC Mackerel      whole   2     E              1     1      0.352
      3  Havbris  MAC Mackerel      whole   2     E              1     1      0.352
      4  Osprey   MAC Mackerel      whole   2     E              1     1      0.352

    INSPECTION LIST
    Line  Boat     Species  Landed kg  Reason
      10  Havbris  MAC          0.052  below every size band (180 mm)

    LANDING TOTALS BY BOAT
    Boat     Species  Fish  In lots kg  Inspection kg  Landed kg  Whole kg
    Havbris  MAC         2       0.352          0.052      0.404     0.404
    Osprey   MAC         1       0.352          0.000      0.352     0.352
    Tern     COD         3      27.360          0.000     27.360    32.010
    Tern     MAC         1       0.352          0.000      0.352     0.352

    LANDING TOTALS BY SPECIES
    Species  Fish  In lots kg  Inspection kg  Landed kg  Whole kg
    COD         3      27.360          0.000     27.360    32.010
    MAC         4       1.056          0.052      1.108     1.108
    Total       7      28.416          0.052     28.468    33.118

    """
  with_sale_order("landing", log, () => {
    expect run_command("{usual_options} --packing-list /dev/stdout catch.csv")
      == CommandResult { exit_code: 0, stdout: outputs }
  })
}

test "a fish on the inspection list gives its boat a turn" with scenarios {
  log = """
    boat,species,state,length_mm,weight_g,temp_c,caught_at
    Tern,MAC,whole,180,52,0.5,2027-01-06T22:10:00Z
    Osprey,JOD,whole,380,910,0.8,2027-01-06T22:10:00Z
    Puffin,MAC,whole,180,52,0.5,2027-01-06T22:10:00Z
    Havbris,COD,gutted,1010,9120,0.5,2027-01-06T22:10:00Z
    Osprey,COD,gutted,1010,9120,0.5,2027-01-06T22:10:00Z
    Tern,COD,gutted,1010,9120,0.5,2027-01-06T22:10:00Z

    """
  report = """
    SALE CATALOG for 2027-01-07T05:00:00Z
    Lot  Boat     Species           State   Size  Freshness  Boxes  Fish  Landed kg
      1  Tern     COD Atlantic cod  gutted  1     E              1     1      9.120
      2  Osprey   COD Atlantic cod  gutted  1     E              1     1      9.120
      3  Havbris  COD Atlantic cod  gutted  1     E              1     1      9.120

    INSPECTION LIST
    Line  Boat    Species  Landed kg  Reason
       2  Tern    MAC          0.052  below every size band (180 mm)
       3  Osprey  JOD          0.910  species not in the rules
       4  Puffin  MAC          0.052  below every size band (180 mm)

    LANDING TOTALS BY BOAT
    Boat     Species  Fish  In lots kg  Inspection kg  Landed kg  Whole kg
    Havbris  COD         1       9.120          0.000      9.120    10.670
    Osprey   COD         1       9.120          0.000      9.120    10.670
    Osprey   JOD         1       0.000          0.910      0.910     0.910
    Puffin   MAC         1       0.000          0.052      0.052     0.052
    Tern     COD         1       9.120          0.000      9.120    10.670
    Tern     MAC         1       0.000          0.052      0.052     0.052

    LANDING TOTALS BY SPECIES
    Species  Fish  In lots kg  Inspection kg  Landed kg  Whole kg
    COD         3      27.360          0.000     27.360    32.010
    JOD         1       0.000          0.910      0.910     0.910
    MAC         2       0.000          0.104      0.104     0.104
    Total       6      27.360          1.014     28.374    33.024

    """
  with_sale_order("landing", log, () => {
    expect run_command("{usual_options} catch.csv") == ungraded(report, "1 line")
  })
}

test "a fish with no usable boat gives none a turn" with scenarios {
  log = """
    boat,species,state,length_mm,weight_g,temp_c,caught_at
    Havbris,COD,gutted,1010
    ,COD,gutted,1010,9120,0.5,2027-01-06T22:10:00Z
    Tern,COD,gutted,1010,9120,0.5,2027-01-06T22:10:00Z
    Havbris,COD,gutted,1010,9120,0.5,2027-01-06T22:10:00Z

    """
  report = """
    SALE CATALOG for 2027-01-07T05:00:00Z
    Lot  Boat     Species           State   Size  Freshness  Boxes  Fish  Landed kg
      1  Tern     COD Atlantic cod  gutted  1     E              1     1      9.120
      2  Havbris  COD Atlantic cod  gutted  1     E              1     1      9.120

    INSPECTION LIST
    Line  Boat  Species  Landed kg  Reason
       2  ?     ?                ?  damaged line
       3  ?     COD          9.120  unusable boat name

    LANDING TOTALS BY BOAT
    Boat     Species  Fish  In lots kg  Inspection kg  Landed kg  Whole kg
    ?        ?           1       0.000          0.000      0.000     0.000
    ?        COD         1       0.000          9.120      9.120    10.670
    Havbris  COD         1       9.120          0.000      9.120    10.670
    Tern     COD         1       9.120          0.000      9.120    10.670

    LANDING TOTALS BY SPECIES
    Species  Fish  In lots kg  Inspection kg  Landed kg  Whole kg
    ?           1       0.000          0.000      0.000     0.000
    COD         3      18.240          9.120     27.360    32.010
    Total       4      18.240          9.120     27.360    32.010
    The weights leave out 1 fish with no usable weight.

    """
  with_sale_order("landing", log, () => {
    expect run_command("{usual_options} catch.csv") == ungraded(report, "2 lines")
  })
}

test "an unknown sale order has the rules refused" with scenarios {
  with_sale_order("Landing", demo_log, () => {
    expect run_command("{usual_options} catch.csv")
      == refusal(`rules.json: "sale_order": must be name or landing`)
  })
}

test "late lots go by the boats' turns, and not by where the cleared fish are" with scenarios {
  log = """
    boat,species,state,length_mm,weight_g,temp_c,caught_at
    Tern,COD,gutted,1010,9120,0.5,2027-01-06T22:10:00Z
    Havbris,COD,gutted,1010,9120,0.5,2027-01-06T22:10:00Z
    Osprey,COD,gutted,1010,9120,0.5,2027-01-06T22:10:00Z
    Osprey,MAC,whole,340,352,7.5,2027-01-06T22:10:00Z
    Havbris,MAC,whole,340,352,ERR,2027-01-06T22:10:00Z
    Tern,MAC,whole,340,352,7.5,2027-01-06T22:10:00Z

    """
  file = """
    line,action,freshness,temp_c
    5,pass,B,
    6,correct,,0.8
    7,pass,A,

    """
  outputs = """
    lot,box,line,weight_g
    1,1,2,9120
    2,1,3,9120
    3,1,4,9120
    4,1,7,352
    5,1,6,352
    6,1,5,352
    SALE CATALOG for 2027-01-07T05:00:00Z
    Lot  Boat     Species           State   Size  Freshness  Boxes  Fish  Landed kg
      1  Tern     COD Atlantic cod  gutted  1     E              1     1      9.120
      2  Havbris  COD Atlantic cod  gutted  1     E              1     1      9.120
      3  Osprey   COD Atlantic cod  gutted  1     E              1     1      9.120

    LATE LOTS
    Lot  Boat     Species       State  Size  Freshness  Boxes  Fish  Landed kg
      4  Tern     MAC Mackerel  whole  2     A              1     1      0.352
      5  Havbris  MAC Mackerel  whole  2     E              1     1      0.352
      6  Osprey   MAC Mackerel  whole  2     B              1     1      0.352

    INSPECTION LIST
    (none)

    LANDING TOTALS BY BOAT
    Boat     Species  Fish  In lots kg  Inspection kg  Landed kg  Whole kg
    Havbris  COD         1       9.120          0.000      9.120    10.670
    Havbris  MAC         1       0.352          0.000      0.352     0.352
    Osprey   COD         1       9.120          0.000      9.120    10.670
    Osprey   MAC         1       0.352          0.000      0.352     0.352
    Tern     COD         1       9.120          0.000      9.120    10.670
    Tern     MAC         1       0.352          0.000      0.352     0.352

    LANDING TOTALS BY SPECIES
    Species  Fish  In lots kg  Inspection kg  Landed kg  Whole kg
    COD         3      27.360          0.000     27.360    32.010
    MAC         3       1.056          0.000      1.056     1.056
    Total       6      28.416          0.000     28.416    33.066

    DECISIONS
    Line  Action   Logged kg  Landed kg  Outcome  Note
       5  pass         0.352      0.352  lot 6
       6  correct      0.352      0.352  lot 5
       7  pass         0.352      0.352  lot 4

    """
  with_sale_order("landing", log, () => {
    write_file("decisions.csv", file)
    expect run_command("{deciding} --packing-list /dev/stdout catch.csv")
      == CommandResult { exit_code: 0, stdout: outputs }
  })
}

test "a boat that only a decision names takes its turn from that fish" with scenarios {
  log = """
    boat,species,state,length_mm,weight_g,temp_c,caught_at
    Tern,COD,gutted,1010,9120,0.5,2027-01-06T22:10:00Z
    ,MAC,whole,340,352,0.4,2027-01-06T22:10:00Z
    Havbris,COD,gutted,1010,9120,0.5,2027-01-06T22:10:00Z
    Havbris,MAC,whole,340,352,7.5,2027-01-06T22:10:00Z
    Tern,MAC,whole,340,352,7.5,2027-01-06T22:10:00Z

    """
  file = """
    line,action,freshness,boat
    3,correct,,Wren
    5,pass,B,
    6,pass,B,

    """
  report = """
    SALE CATALOG for 2027-01-07T05:00:00Z
    Lot  Boat     Species           State   Size  Freshness  Boxes  Fish  Landed kg
      1  Tern     COD Atlantic cod  gutted  1     E              1     1      9.120
      2  Havbris  COD Atlantic cod  gutted  1     E              1     1      9.120

    LATE LOTS
    Lot  Boat     Species       State  Size  Freshness  Boxes  Fish  Landed kg
      3  Tern     MAC Mackerel  whole  2     B              1     1      0.352
      4  Wren     MAC Mackerel  whole  2     E              1     1      0.352
      5  Havbris  MAC Mackerel  whole  2     B              1     1      0.352

    INSPECTION LIST
    (none)

    LANDING TOTALS BY BOAT
    Boat     Species  Fish  In lots kg  Inspection kg  Landed kg  Whole kg
    Havbris  COD         1       9.120          0.000      9.120    10.670
    Havbris  MAC         1       0.352          0.000      0.352     0.352
    Tern     COD         1       9.120          0.000      9.120    10.670
    Tern     MAC         1       0.352          0.000      0.352     0.352
    Wren     MAC         1       0.352          0.000      0.352     0.352

    LANDING TOTALS BY SPECIES
    Species  Fish  In lots kg  Inspection kg  Landed kg  Whole kg
    COD         2      18.240          0.000     18.240    21.340
    MAC         3       1.056          0.000      1.056     1.056
    Total       5      19.296          0.000     19.296    22.396

    DECISIONS
    Line  Action   Logged kg  Landed kg  Outcome  Note
       3  correct      0.352      0.352  lot 4
       5  pass         0.352      0.352  lot 5
       6  pass         0.352      0.352  lot 3

    """
  with_sale_order("landing", log, () => {
    write_file("decisions.csv", file)
    expect run_command("{deciding} catch.csv") == CommandResult { exit_code: 0, stdout: report }
  })
}
