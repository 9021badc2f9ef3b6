import system { FakeDisk }
import ./nights
import ./samples { demo_rules, header, sale_time }

with Fs, Disk, FileInfo, FileControl = FakeDisk.new()

const sound_line = "Ada,COD,whole,600,2000,1,2027-01-07T04:00:00Z"

test "a file's last line needs no newline, however many parts it has" {
  padding = " ".repeat(each(0, 2 * least_part_bytes))
  lines = [sound_line, padding, sound_line]
  io.save("log.csv", "{header}\n{lines.join("\n")}")
  expect nights.outputs(read_night("log.csv", demo_rules(), sale_time()))
    == nights.plain_outputs(lines.map(line => copy line.bytes))
}

test "a file that becomes shorter while it's read gives no night" {
  log = "{header}\n{sound_line}\n"
  io.save("log.csv", log)
  reader = Reader(header, demo_rules(), sale_time())
  expect read_file(io.open("log.csv"), header.size + 1, log.size + 1, reader) fails io.Error {
    reason: :busy,
    ..,
  }
}

test "a stream is only cut after a newline, however long the line is" {
  long_line = "x".repeat(streamed_part_bytes + each(-1, 0, 1, 600_000)) + "\n"
  io.save("log.csv", long_line + long_line + "y")
  var stream = Stream { log: io.reader("log.csv") }, found = List<u8>()
  while stream.next() is some(part) {
    expect found.is_empty() or found.ends_with("\n")
    found.extend(part)
  }

  expect found == (long_line + long_line + "y").bytes
}
