import /src/helpers/runs
import /src/helpers/samples { decided_list, decided_report, demo_decisions, demo_log, header }

test "the demo's decisions" {
  lines = demo_log.lines()[1..].map(line => copy line.bytes)
  expect runs.printed(decide(runs.reference_night(lines), header, lines, demo_decisions))
    == runs.Outputs { report: decided_report, packing_list: decided_list }
}
