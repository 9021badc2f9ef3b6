import random
import system { FakeDisk }
import ./helpers/logs
import ./helpers/runs { Outputs }
import ./helpers/samples { demo_rules, header, sale_time, sound_line }

with Fs, Disk, FileInfo, FileControl = FakeDisk.new()

test "a file's last line needs no newline, however many parts it has" {
  padding = " ".repeat(each(0, 2 * least_part_bytes))
  lines = [sound_line, padding, sound_line]
  io.save("log.csv", "{header}\n{lines.join("\n")}")
  expect runs.outputs(read_night("log.csv", demo_rules(), sale_time()))
    == runs.reference_outputs(lines.map(line => copy line.bytes))
}

// The report and the packing list, which are the same from a file and from a pipe.
fn outputs_of(log: [u8]) -> Outputs {
  io.save("log.csv", log)
  outputs = runs.outputs(read_night("log.csv", demo_rules(), sale_time()))
  expect runs.outputs(read_stream(io.reader("log.csv"), demo_rules(), sale_time())) == outputs
  outputs
}

// The catalog, and the packing list's rows for its lots.
fn sales(outputs: Outputs) -> (Text, Text) {
  ("{outputs.report.cut_text("\n\n").0}", "{outputs.packing_list.cut_text("inspection").0}")
}

// The whole line comes first too, which makes its boat known to the fast readers.
fn expect_safe_cuts(headings: [Text], line: [u8]) {
  start = concat([headings.join(","), "\n", line])
  (unsold, sold) = (sales(outputs_of(start)), sales(outputs_of(concat([start, line]))))
  for size in 1..line.size {
    outputs = outputs_of(concat([start, line[..size]]))
    expect sales(outputs) == unsold or sales(outputs) == sold

    // The packing list has its heading, and each fish once.
    expect outputs.packing_list.lines().size == 2 + Int(not line[..size].trim().is_empty())
  }
}

test "wherever a log is cut off, its last fish is sold as its full line says, or not at all" {
  // What's left of the boat, the temperature or the time would be sold in another lot.
  cells: List<Text> = [
    "Havbris II", "COD", "gutted", "700", "3400", "2.5", "2027-01-06T10:10:00+05:30",
  ]
  last = each("boat", "species", "state", "length_mm", "weight_g", "temp_c", "caught_at", "belt")
  headings = logs.usual_headings().filter(name => name != last) + ["{last}"]
  expect_safe_cuts(headings, logs.line_under(headings, cells) + each("\n", "\r\n"))
}

test "under any header, no fish is sold another way because its line was cut off" (seed: u32) {
  var rng = random.new(seed)
  headings = logs.any_headings(edit rng)
  expect_safe_cuts(headings, logs.line_under(headings, logs.any_cells(edit rng, 30)) + "\n")
}

test "under any header, a CR at the very end changes nothing, wherever the log ends" (seed: u32) {
  var rng = random.new(seed)
  headings = logs.any_headings(edit rng)
  var log = logs.respell(edit rng, headings).into_bytes()
  for _ in 0..4 {
    expect outputs_of(concat([log, "\r"])) == outputs_of(log)

    line = logs.damage(edit rng, 3, logs.line_under(headings, logs.any_cells(edit rng, 30)))
    log = concat([log, "\r\n", line.strip_suffix("\r") else line])
  }
}

test "only one CR is part of a line's ending" {
  ending = each("\r\r", "\r\r\n")
  expect outputs_of("{header}\r\n{sound_line}{ending}") == outputs_of("{header}\njunk\n")
  expect outputs_of(header + ending) fails HeaderError.not_csv
}

test "a file that becomes shorter while it's read gives no night" {
  log = "{header}\n{sound_line}\n"
  io.save("log.csv", log)
  reader = samples.demo_reader()
  expect read_file(io.open("log.csv"), header.size + 1, log.size + 1, reader) fails io.Error {
    reason: :busy,
    ..,
  }
}

test "a stream is only cut after a newline, however long the line is" {
  long_line = "x".repeat(streamed_part_bytes + each(-1, 0, 1, 600_000)) + "\n"
  io.save("log.csv", long_line + long_line + "y")
  var stream = Stream { log: io.reader("log.csv") }, found = List<u8>()
  while stream.next() is some(part) {
    expect found.is_empty() or found.ends_with("\n")
    found.extend(part)
  }

  expect found == (long_line + long_line + "y").bytes
}
