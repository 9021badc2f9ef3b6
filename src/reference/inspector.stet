// Carries out the decisions by rewriting each fish's line, and reading it again.
import time
import /src/conveyor { Reader }
import /src/grading { Verdict }
import /src/headers { Column }
import ./landing { Landing, Row }
import /src/parsers
import ./sale { Sale }

// `lines` come after the log's header. The file has to be one that the command accepts.
pub fn decide(take night: Landing, header: [u8], lines: [List<u8>], file: [u8]) -> Landing {
  rows = file.lines().filter(text => not text.trim().is_empty())
  var decisions = Map<Int, Row>()
  for text in rows[1..] {
    row = row_under(rows[0], text)
    decisions[row.get("line")?.to_int() else panic("a decision has a line")] = row
  }

  var reader = Reader.with_usual_columns(night.auction, night.sale_time), late = Sale.new()
  for name in night.boat_names { _ = reader.boat_id(name) }
  for held in night.inspection_list() {
    decision = decisions.get(held.line) else continue
    is_damaged = held.cause is :misread(misread) and misread.faults == [:damaged_line]
    logged = landing.text_of(lines[held.line - 2])
    var cells: Row = if is_damaged { Map() } else { row_under(header, logged) }
    for heading, cell in decision { cells[heading] = cell }

    // Any that can be read will do.
    if decision.get("action") == "pass" {
      cells["temp_c"] = "0"
      cells["caught_at"] = "{time.Timestamp.of(night.sale_time)}"
    }

    quoted =
      Column.all.map(column => `"` + (cells.get(column.name) else "").replace(`"`, `""`) + `"`)
    match reader.read(held.line, quoted.join(",")) {
      :misread(fish) => late.hold(:misread(fish))
      :measured(fish) => {
        species = night.auction.species[fish.species]
        verdict = grading.grade(fish.reading, species)
        freshness = species.freshness.find_where(limit => decision.get("freshness") == limit.grade)
        match decision.get("action") {
          some("correct") => late.place(fish, verdict, species.box_g)
          some("pass") =>
            late.place(fish, Verdict { ..verdict, freshness, is_too_cold: false }, species.box_g)
          else => late.hold(:refused(fish, verdict))
        }
      }
    }
  }

  Landing { ..night, boat_names: reader.boats.list(), late, decisions }
}

fn row_under(header: [u8], text: [u8]) -> Row {
  (some(headings), some(cells)) =
    (parsers.split_cells(header), parsers.split_cells(text)) else panic("both are CSV")
  var row: Row = Map()
  for at, cell in cells {
    if not cell.is_empty() { row[headings[at]] = cell }
  }

  row
}
