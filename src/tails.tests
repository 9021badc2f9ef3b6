import random
import ./conveyor { Reader }
import ./grading { Reading }
import ./helpers/logs
import ./helpers/samples { demo_rules, header }

const head = "Ada,COD,whole,"

// Reads each tail after a sound head, checks it against the general reader, and returns how many
// were read.
fn count_read(tails: [List<u8>], sale_time: Moment = samples.sale_time()) -> Int {
  var reader = Reader(header, demo_rules(), sale_time), window = Window.new(), found = Tails.new()
  var count = 0
  for group in tails.chunks(lines_at_once) {
    text = group.flat_map(tail => concat([head, tail, "\n"]))
    _ = window.load(text.size, (edit into) => into.copy_from(text))
    found.read(window, 0, Calendar(sale_time))
    for k in 0..group.size {
      if found.head_size[k] != head.size { continue }

      count += 1
      expect reader.read(2, windows.without_ending(window.line(k))) is :measured(fish)
        and fish.reading == Reading {
          state: :whole,
          grams: found.grams[k],
          length: found.length[k],
          temperature: found.temperature[k],
          age: found.age[k],
        }
    }
  }

  count
}

const usual_tails: List<Text> = [
  "600,2000,-0.5,2027-01-07T04:00:00+01:00",
  "1,1,0,2026-12-31T23:59:59Z\r",
  "9999,9999999,-99.999,2026-12-01T00:00:00-23:59\r",
  "45,12345,12.25,2027-01-07T05:00:00Z",
]

test "the usual spellings are read" {
  expect count_read(usual_tails.map(tail => copy tail.bytes)) == usual_tails.size
}

test "a tail that's read agrees with the general reader, whichever byte is wrong" {
  bytes = usual_tails[each(0..usual_tails.size)].bytes
  var tails = List<List<u8>>()
  for at in 0..bytes.size {
    tails.push(concat([bytes[..at], bytes[at + 1..]]))
    for byte in 0..256 {
      if byte != '\n' {
        tails.push(concat([bytes[..at], [u8(byte)], bytes[at + 1..]]))
      }
    }

    for byte in "09,.-+ Z\r".bytes { tails.push(concat([bytes[..at], [byte], bytes[at..]])) }
  }

  expect count_read(tails) > 0
}

test "a tail that's read agrees with the general reader, however its cells are spelled" (
  seed: u32,
) {
  var rng = random.new(seed)
  _ = count_read(List.filled_by(200, _ => copy logs.any_cells(edit rng, 4)[3..].join(",").bytes))
}

test "every day of the last two months is read, up to the moment of the sale" {
  (sale, months, days) = each(
    ("2027-03-15T12:00:00Z", ["2027-02", "2027-03"], 28 + 15),
    ("2028-03-15T12:00:00.5Z", ["2028-02", "2028-03"], 29 + 15),
    ("2028-03-15T11:59:59.5Z", ["2028-02", "2028-03"], 29 + 14),
    ("2027-04-30T12:00:00Z", ["2027-04", "2027-05"], 30),
    ("1969-01-02T12:00:00Z", ["1968-12", "1969-01"], 31 + 2),
    ("0000-01-15T12:00:00Z", ["0000-01", "0000-02"], 0),
    ("9999-12-31T12:00:00Z", ["9999-11", "9999-12"], 0),
  )

  tails = months.flat_map(month => List.filled_by(40, day => {
    copy "600,2000,1,{month}-{day.zero_pad(2)}T12:00:00Z".bytes
  }))

  expect count_read(tails, time.parse(sale) else panic("that's a time")) == days
}
