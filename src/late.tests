import ./helpers/inspectors
import ./helpers/runs
import ./helpers/samples { demo_auction, demo_log, demo_reader, header }

fn late_after(lines: [List<u8>], file: Str, batch_lines: Int = 4) -> Late {
  Late(runs.night_in_batches(lines, batch_lines, 1), decisions.parse(file, demo_reader()))
}

fn demo_lines() -> List<List<u8>> {
  "{demo_log}\n{header}\n".lines()[1..].map(line => copy line.bytes)
}

test "only a line on the inspection list can have a decision" {
  // 16 is blank, 17 repeats the header, and the last is 5 in its low 16 bits.
  for line in List.filled_by(19, n => n) + [65_541] {
    file = "line,action\n{line},condemn\n"
    if line is 5 | 6 | 7 | 12 | 13 {
      expect late_after(demo_lines(), file).rulings.map(ruling => ruling.line) == [line]
    } else {
      expect late_after(demo_lines(), file) fails Refusal.row(2, :not_inspected(_))
    }
  }
}

test "a pass goes by the grades of the species, as it's corrected" {
  start = "line,action,species,freshness\n5,condemn,,\n"
  expect late_after(demo_lines(), "{start}7,pass,PLE,A\n").rulings.size == 2
  expect late_after(demo_lines(), start + each("7,pass,,A\n", "6,pass,PLE,B\n")) fails Refusal.row(
    3,
    :unknown_freshness,
  )
}

test "each cleared fish is in the reference's lot" (seed: u32, count: u8, size: u8) {
  morning = inspectors.any_morning(seed, count, demo_auction())
  var expected = Map<Int, Int>(), found = Map<Int, Int>()
  for listing in morning.reference.late_lots() {
    for fish in listing.lot.boxes.flat_map(box => box.fish) { expected[fish.line] = listing.number }
  }

  for ruling in late_after(morning.lines, morning.decisions, 10 + Int(size)).rulings {
    if ruling.lot is some(lot) { found[ruling.line] = lot }
  }

  expect found == expected
}

fn boats_of(round: Night) -> Text {
  round.lots
    .map(lot => round.boats[round.accounts[round.families[lot.family].account].boat])
    .join(" ")
}

// Returns the boats of the ordinary lots and of the late ones, once line 2 has this decision.
fn turns_after(first_boat: Str, decision: Str) -> (Text, Text) {
  fish = [
    (first_boat, 9),
    ("Wren", 1),
    ("Tern", 1),
    ("Ada", 1),
    ("Ada", 9),
    ("Tern", 9),
    ("Wren", 9),
  ]
  lines = fish.map(((boat, degrees)) => {
    copy "{boat},COD,whole,600,2000,{degrees},2027-01-07T04:00:00Z".bytes
  })

  sale = runs.decided(
    runs.night_in_batches(lines, 3, 1, demo_auction().sold_by(:landing)),
    "line,action,boat,freshness\n2,{decision}\n6,pass,,B\n7,pass,,B\n8,pass,,B\n",
  )
  (boats_of(sale.ordinary), boats_of(sale.night(:late) else panic("there are decisions")))
}

test "a corrected boat moves the late lots' turns, and never the ordinary ones'" {
  expect turns_after("", "pass,Ada,B") == ("Wren Tern Ada", "Ada Wren Tern")
  expect turns_after("Ada", each("pass,Tern,B", "correct,Tern,", "condemn,Tern,"))
    == ("Ada Wren Tern", "Tern Wren Ada")
}

test "a condemned fish still gives its boat a turn" {
  expect turns_after("Ada", "condemn,,") == ("Ada Wren Tern", "Ada Wren Tern")
}
