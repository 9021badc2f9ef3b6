import random
import ./helpers/auctions
import ./helpers/logs
import ./helpers/runs { Outputs }
import ./helpers/samples { Auction, demo_auction, header, sound_line }
import ./night { Ledger }

fn with_endings(body: [u8]) -> List<List<u8>> {
  var lines = body.split('\n').map(line => concat([line, "\n"]))
  _ = lines[lines.size - 1].pop()
  lines
}

// `body` is the log after its header.
fn expect_reference_outputs(
  body: [u8],
  part_bytes: Int,
  headings: Str = header,
  auction: Auction = demo_auction(),
  piece_rows: Size = 11_000,
) {
  log = concat([headings, "\n", body])
  reader = Reader(headings, auction.rules, auction.sale_time)
  var joined = Ledger(reader.auction), fetches = Fetches.new()
  for start in headings.size + 1..log.size by part_bytes {
    (first, last) = whole_lines(
      start,
      min(start + part_bytes, log.size),
      log.size,
      edit fetches,
      (at, edit into) => { into.copy_from(log[at..at + into.size]) },
    )

    for batch in grade_text(reader, log[first..last]) {
      expect batch.different_header is none
      joined.add(batch)
    }
  }

  expect runs.outputs(joined.finish(auction.sale_time, piece_rows))
    == runs.reference_outputs(with_endings(body), headings, auction)
}

test "a log gives the reference's outputs, wherever it's cut" (
  seed: u32,
  count: u8,
  part_bytes: u16,
) {
  ending = ["\n", "\r\n"][seed % 2]
  body = logs.any_lines(seed, count).flat_map(line => concat([line, ending]))
  expect_reference_outputs(body[..max(body.size - seed / 2 % 3, 0)], 200 + Int(part_bytes))
}

test "any auction gives the reference's outputs" (seed: u32, count: u8, part_bytes: u16, rows: u8) {
  auction = auctions.any_auction(seed)
  body = logs.any_lines(seed, count, auction.sale_time).flat_map(line => concat([line, "\n"]))
  expect_reference_outputs(body, 200 + Int(part_bytes), header, auction, 1 + rows % 8)
}

fn outputs_of(body: [u8], headings: Str = header) -> Outputs {
  auction = demo_auction()
  var joined = Ledger(auction.rules)
  for batch in grade_text(Reader(headings, auction.rules, auction.sale_time), body) {
    joined.add(batch)
  }

  runs.outputs(joined.finish(auction.sale_time))
}

test "byte-order marks and CR LF change nothing, on any kind of line" (seed: u32, count: u8) {
  lines = logs.any_lines(seed, count).filter(line => {
    not line.starts_with("\u{feff}") and not line.ends_with("\r")
  })

  marked = lines.flat_map(line => concat(["\u{feff}", line, "\r\n"]))
  expect outputs_of(marked) == outputs_of(lines.flat_map(line => concat([line, "\n"])))
  expect_reference_outputs(marked, 1 << 20)
}

test "a repeated header is as good as a blank line, wherever it is" (seed: u32, count: u8) {
  var rng = random.new(seed), joined = "", blanked = ""
  headings = if each(true, false) { logs.usual_headings() } else { logs.any_headings(edit rng) }
  for _ in 0..count % 40 {
    is_header = rng.below(4) == 0
    fish = logs.line_under(headings, logs.any_cells(edit rng, 20))
    ending = ["\n", "\r\n"][rng.below(2)]
    joined.add((if is_header { logs.respell(edit rng, headings) } else { fish }) + ending)
    blanked.add((if is_header { "" } else { "{fish}" }) + ending)
  }

  joined.add(logs.respell(edit rng, headings) + each("", "\r", "\n"))
  first_line = logs.respell(edit rng, headings)
  expect outputs_of(joined, first_line) == outputs_of(blanked, first_line)
  expect_reference_outputs(joined, 500, first_line)
}

test "a line that only nearly repeats the header is a fish, unless it has all seven names" {
  headings = logs.usual_headings() + ["belt"]
  var lines: List<List<Text>> = [
    headings + [""],
    headings + ["belt"],
    List.filled(headings.size, ""),
  ]
  for at, name in headings {
    var without = copy headings, swapped = copy headings
    _ = without.remove(at)
    swapped.swap(at, (at + 1) % headings.size)
    lines += [without, swapped]
    for other in logs.near_misses(name) {
      lines.push(headings.map(each => if each == name { other } else { each }))
    }
  }

  var fish = List<Text>()
  for cells in lines {
    line = cells.join(",") + "\n"
    if logs.usual_headings().all(name => cells.has(name)) {
      reader = Reader(headings.join(","), demo_auction().rules, demo_auction().sale_time)
      expect grade_text(reader, line).map(batch => batch.different_header) == [0]
      expect runs.reference_night([line.bytes], headings.join(",")) fails :different(2)
    } else {
      fish.push(line)
    }
  }

  expect outputs_of(fish.join(""), headings.join(",")).packing_list.count("\ninspection,")
    == fish.size
  expect_reference_outputs(fish.join(""), 1 << 20, headings.join(","))
}

test "a part may be cut at any byte of a line" {
  expect_reference_outputs(
    "{sound_line}\r\n\n{sound_line}\n{sound_line}",
    each(1, 2, 45, 46, 47, 48, 49),
  )
}

test "a line may be longer than a window, and than a part" {
  padding = " ".repeat(windows.capacity - sound_line.size + each(-2, -1, 0, 5000))
  long_line = sound_line + padding
  expect_reference_outputs(
    "{sound_line}\n{long_line}\r\n{long_line}\n{long_line}",
    each(30_000, 1 << 20),
  )
}

test "a part may have more lines than a batch" {
  blanks = "\n".repeat(max_lines - each(1, 2))
  expect_reference_outputs("{sound_line}\n{blanks}{sound_line}\nx\n{sound_line}\n", 1 << 20)
}

test "a line with no newline may come just after a full batch" {
  expect_reference_outputs("\n".repeat(max_lines - each(0, 1)) + sound_line, 1 << 20)
}

test "the heaviest fish add up, far past 32 bits" {
  var auction = demo_auction()
  auction.rules.species[0].gutted_to_whole = 20
  lines = [
    "Ada,COD,gutted,30000,10000000,1,2027-01-07T04:00:00Z\n",
    "Ada,COD,gutted,30000,100000000,1,2027-01-07T04:00:00Z\n",  // It's too heavy for its length.
    "Ada,COD,whole,20000,100000000,1,2027-01-07T04:00:00Z\n",
  ]

  expect_reference_outputs(lines.join("").repeat(50), 1 << 20, header, auction)
}

test "a weight is kept on both sides of 16 bits" {
  lines = List.filled_by(5, n => "Ada,COD,whole,1900,{65_534 + n},1,2027-01-07T04:00:00Z\n")
  expect_reference_outputs(lines.join("").repeat(8), 1 << 20)
}

test "the columns may be in another order" (seed: u32, count: u8) {
  headings = "caught_at,boat,belt,species,state,weight_g,length_mm,temp_c"
  var rng = random.new(seed)
  lines = List.filled_by(count, _ => {
    cells = logs.any_cells(edit rng, 20)
    line = [cells[6], cells[0], "3", cells[1], cells[2], cells[4], cells[3], cells[5]].join(",")
    logs.damage(edit rng, 20, line)
  })

  body = lines.flat_map(line => concat([line, "\n"]))
  expect_reference_outputs(body, 1 << 20, headings)
}

test "under any header, a log that ends anywhere gives the reference's outputs" (
  seed: u32,
  count: u8,
) {
  var rng = random.new(seed)
  headings = logs.any_headings(edit rng)
  body = List
    .filled_by(count % 8, _ => logs.line_under(headings, logs.any_cells(edit rng, 20)))
    .flat_map(line => concat([line, ["\n", "\r\n"][rng.below(2)]]))
  expect_reference_outputs(body[..max(body.size - rng.below(4), 0)], 100, headings.join(","))
}

test "a last line needs its line feed under just six last columns, however long it is" {
  last =
    each("boat", "species", "state", "length_mm", "weight_g", "temp_c", "caught_at", "belt", "")
  headings = logs.usual_headings().filter(name => name != last) + ["{last}"]
  line = " ".repeat(each(0, windows.capacity))
    + logs.line_under(headings, sound_line.split(',').map(cell => "{cell}"))
  expect_reference_outputs(
    "{line}\n{line}{each("", "\r", "\n", "\n ")}",
    1 << 20,
    headings.join(","),
  )
}

test "swapped numbers aren't read as if they were in the usual order" {
  headings = "boat,species,state,weight_g,length_mm,temp_c,caught_at"
  line = "Ada,COD,whole,2000,600,1,2027-01-07T04:00:00Z\n"
  expect_reference_outputs(line.repeat(3), 1 << 20, headings)
}

test "later columns aren't taken for the measurements, even if they look like them" {
  line = "{sound_line},700,3000,2,2027-01-07T03:00:00Z\n"
  expect_reference_outputs(line.repeat(3), 1 << 20, "{header},a,b,c,d")
}

test "a line is never taken for another whose head is nearly the same" {
  tail = ",2000,1,2027-01-07T04:00:00Z\n"
  heads = [
    "Ada,COD,whole,600",
    "Ada,COD,whole,10600",  // The tail's reader takes this for a head that ends in 1.
    "Ada,COD,whole,00600",
    "Ada,COD,whole, 600",
    "Ada,COD,600",
    `"Ada",COD,whole,600`,
    "Pride of the 1st North Sea Line,COD,whole,600",  // These two have the same hash.
    "Pride of the 2nd North Sea Line,COD,whole,600",
    "{"x".repeat(52)}1,COD,whole,600",  // This is the longest head that's remembered.
    "{"x".repeat(52)}12,COD,whole,600",
  ]

  expect_reference_outputs(heads.map(head => head + tail).join("").repeat(30), 1 << 20)
}
