import /src/nights
import /src/samples { decided_list, decided_report, demo_decisions, demo_log, header }

test "the demo's decisions" {
  lines = demo_log.lines()[1..].map(line => copy line.bytes)
  expect nights.printed(decide(nights.plain_night(lines), header, lines, demo_decisions))
    == ("{decided_report}", "{decided_list}")
}
