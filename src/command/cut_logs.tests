// Logs that end partway through a line.
import server/scenarios { run_command, write_file }
import /src/helpers/command {
  expected, graded, inspection_list, one_cod, ungraded, usual_options, with_tool,
}
import /src/helpers/samples { header }

test "a log that ends inside a time's offset doesn't make its last fish fresher" with scenarios {
  // The fish is 24 h 20 min old, so it's past grade E. At +05 it would be half an hour younger.
  input = "{header}\nAda,COD,whole,600,2000,1,2027-01-06T10:10:00+05:30".trim_suffix(":30")
  with_tool(() => {
    outcome = run_command(usual_options, input: input)
    expect outcome.stdout.contains("   2  Ada   COD          2.000  unusable catch time\n")
    expect outcome.exit_code == 1
  })
}

test "a log that ends inside a temperature doesn't sell a warm fish as fresh" with scenarios {
  input = """
    boat,species,state,length_mm,weight_g,caught_at,temp_c
    Havbris,COD,whole,720,3600,2027-01-06T22:10:00Z,0.5
    Havbris,COD,whole,700,3400,2027-01-06T22:10:00Z,1
    """
  with_tool(() => {
    outcome = run_command(usual_options, input: input)
    expect inspection_list(outcome) == ["3 | ? | ? | ? | damaged line"]
    expect outcome == ungraded(expected("cut_temperature.txt"), "1 line")
  })
}

test "a log that ends inside a boat's name doesn't credit another boat" with scenarios {
  log = """
    species,state,length_mm,weight_g,temp_c,caught_at,boat
    COD,whole,720,3600,0.5,2027-01-06T22:10:00Z,Havbris II
    COD,whole,700,3400,1,2027-01-06T22:10:00Z,Havbris
    """
  with_tool(() => {
    write_file("log.csv", log.replace("\n", "\r\n"))
    outcome = run_command("{usual_options} log.csv")
    expect inspection_list(outcome) == ["3 | ? | ? | ? | damaged line"]
    expect outcome == ungraded(expected("cut_boat.txt"), "1 line")
  })
}

test "a CR LF log that lacks only its last line feed sells its last fish" with scenarios {
  with_tool(() => {
    write_file("log.csv", "{header}\r\n{one_cod}\r")
    expect run_command("{usual_options} log.csv") == graded(expected("one_cod.txt"))
  })
}
