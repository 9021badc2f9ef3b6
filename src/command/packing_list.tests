// The packing list, and the files that it may replace.
import file_details
import server/scenarios {
  CommandResult, check_all_or_nothing, main_host, read_file, read_file_bytes, run_command,
  write_file,
}
import /src/helpers/command {
  deciding, demo_result, expected, graded, one_cod, refusal, ungraded, usual_options, with_tool,
}
import /src/helpers/samples { demo_log, header, sound_line }

fn not_a_packing_list(name: Str) -> CommandResult {
  refusal("won't replace {name}: it isn't a packing list")
}

test "the packing list has each fish once" with scenarios {
  expected = """
    lot,box,line,weight_g
    1,1,8,9120
    1,1,9,10875
    1,2,10,7040
    2,1,11,2050
    3,1,14,520
    4,1,15,505
    5,1,4,575
    6,1,2,352
    6,1,3,401
    inspection,,5,52
    inspection,,6,380
    inspection,,7,910
    inspection,,12,4110
    inspection,,13,3015

    """
  with_tool(() => {
    expect run_command("{usual_options} --packing-list boxes.csv catch.csv") == demo_result()
    expect read_file("boxes.csv") == expected
  })
}

test "the packing list never replaces an input" with scenarios {
  with_tool(() => {
    for name in ["./catch.csv", "rules.json"] {
      expect run_command("{usual_options} --packing-list {name} catch.csv")
        == refusal("--packing-list is one of the inputs")
    }

    expect read_file("catch.csv") == demo_log and read_file("rules.json") == samples.rules_json
  })
}

test "the packing list never replaces the decisions" with scenarios {
  with_tool(() => {
    write_file("decisions.csv", samples.demo_decisions)
    expect run_command("{deciding} --packing-list ./decisions.csv catch.csv")
      == refusal("--packing-list is one of the inputs")
    expect read_file("decisions.csv") == samples.demo_decisions
  })
}

test "the packing list doesn't replace a piped log, or another night's" with scenarios {
  log = "{header}\n{one_cod}\n"
  with_tool(() => {
    write_file("log.csv", log)
    outcome = run_command("{usual_options} --packing-list log.csv", input: each(log, demo_log))
    expect read_file("log.csv") == log
    expect outcome == not_a_packing_list("log.csv")
  })
}

test "an earlier packing list is replaced" with scenarios {
  with_tool(() => {
    write_file("log.csv", "{header}\n{one_cod}\n")
    write_file("boxes.csv", "lot,box,line,weight_g\n1,1,8,9120\n")
    expect run_command("{usual_options} --packing-list boxes.csv log.csv")
      == graded(expected("one_cod.txt"))
    expect read_file("boxes.csv") == "lot,box,line,weight_g\n1,1,2,3600\n"
  })
}

test "a file is replaced just if it's empty or begins as a packing list does" (
  kept: u8,
  rest: List<u8>,
) with scenarios {
  heading = "lot,box,line,weight_g\n"
  contents = concat([heading.first_bytes(kept % 32), rest])
  with_tool(() => {
    write_file("boxes.csv", contents)
    outcome = run_command("{usual_options} --packing-list boxes.csv", input: "{header}\n{one_cod}")
    if contents.is_empty() or contents.starts_with(heading) {
      expect outcome == graded(expected("one_cod.txt"))
      expect read_file("boxes.csv") == "{heading}1,1,2,3600\n"
    } else {
      expect outcome == not_a_packing_list("boxes.csv") and read_file_bytes("boxes.csv") == contents
    }
  })
}

test "a file that can't be read isn't replaced" with scenarios {
  contents = each("", samples.decided_list)
  with_tool(() => {
    write_file("boxes.csv", contents)
    main_host().edit_disk((edit disk) => {
      with Fs, Disk, FileInfo, FileControl = edit disk {
        file_details.chmod("boxes.csv", 0x80) catch _ { panic("the file is there") }
      }
    })

    expect run_command("{usual_options} --packing-list boxes.csv catch.csv")
      == refusal("won't replace boxes.csv: access is denied")
    expect read_file("boxes.csv") == contents
  })
}

test "whatever fails, the packing list is the old one or the new one" with scenarios {
  with_tool(() => {
    write_file("one.csv", "{header}\n{sound_line}\n")
    write_file("boxes.csv", "lot,box,line,weight_g\n1,1,8,9120\n")
    check_all_or_nothing("{usual_options} --packing-list boxes.csv one.csv")
  })
}

test "a box is filled to the gram, and closed when the next fish doesn't fit" with scenarios {
  // A box of cod holds 25 kg.
  input = """
    {header}
    Havbris,COD,whole,1000,9000,1,2027-01-06T22:10:00Z
    Havbris,COD,whole,950,8000,1,2027-01-06T22:10:00Z
    Havbris,COD,whole,950,8000,1,2027-01-06T22:10:00Z
    Havbris,COD,whole,950,8000,1,2027-01-06T22:10:00Z
    Havbris,COD,whole,1900,70000,1,2027-01-06T22:10:00Z
    Havbris,COD,whole,950,8000,1,2027-01-06T22:10:00Z
    Havbris,COD,whole,1200,17001,1,2027-01-06T22:10:00Z
    Havbris,COD,whole,950,,1,2027-01-06T22:10:00Z

    """
  with_tool(() => {
    outcome = run_command("{usual_options} --packing-list /dev/stdout", input: input)
    boxes = outcome.stdout.lines()[1..8].filter_map(row => row.split(',').get(1)?.to_int())
    expect boxes == [1, 1, 1, 2, 3, 4, 5]
    expect outcome == ungraded(expected("full_boxes.txt"), "1 line")
  })
}
