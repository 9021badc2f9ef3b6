// The printed report.
import time
import unicode { Align }
import /src/conveyor { unknown_name }
import /src/grading { Reading, Verdict }
import ./landing { Inspection, Landing, Listing }
import ./sale { Held }
import ./totals { Share, Total }
import /src/units { AgeSeconds, Thousandths }

const max_aligned_bytes = 80

pub fn text(night: Landing) -> Text {
  catalog = night.catalog()
  inspection_list = night.inspection_list()
  shares = totals.shares(catalog, inspection_list)
  [
    "SALE CATALOG for {time.Timestamp.of(night.sale_time)}\n{catalog_table(catalog)}",
    "INSPECTION LIST\n{inspection_table(inspection_list)}",
    "LANDING TOTALS BY BOAT\n{boat_table(shares)}",
    "LANDING TOTALS BY SPECIES\n{species_table(shares)}{caveats(inspection_list)}",
  ].join("\n")
}

fn catalog_table(catalog: [Listing]) -> Text {
  columns = [
    right("Lot"),
    left("Boat"),
    left("Species"),
    left("State"),
    left("Size"),
    left("Freshness"),
    right("Boxes"),
    right("Fish"),
    right("Landed kg"),
  ]
  layout(columns, catalog.map(listing => [
    "{listing.number}",
    listing.boat,
    "{listing.species.code} {listing.species.name}",
    listing.state.name,
    listing.size,
    listing.freshness,
    "{listing.lot.boxes.size}",
    "{listing.lot.fish_count}",
    kilograms(listing.lot.grams),
  ]))
}

fn inspection_table(list: [Inspection]) -> Text {
  columns = [right("Line"), left("Boat"), left("Species"), right("Landed kg"), left("Reason")]
  layout(columns, list.map(fish => [
    "{fish.line}",
    name(fish.boat),
    name(fish.species_code),
    if fish.grams is some(grams) { kilograms(grams) } else { "?" },
    reasons(fish.cause),
  ]))
}

// Gives every reason, so that an inspector who clears one doesn't pass a fish that has another.
fn reasons(cause: Held) -> Text {
  match cause {
    :misread(fish) => fish.faults.map(fault => fault.message).join("; ")
    :refused(fish, verdict) => flaws(fish.reading, verdict).join("; ")
  }
}

fn flaws(fish: Reading, verdict: Verdict) -> List<Text> {
  degrees = Thousandths.units(fish.temperature).text().without_trailing_zeros()
  var found = List<Text>()
  if verdict.is_too_light { found.push("too light for {fish.length} mm") }
  if verdict.is_too_heavy { found.push("too heavy for {fish.length} mm") }
  if verdict.size is none { found.push("below every size band ({fish.length} mm)") }
  if verdict.is_too_cold { found.push("too cold ({degrees} °C)") }
  if verdict.freshness is none {
    found.push("too old or warm ({hours(fish.age)} h, {degrees} °C)")
  }

  found
}

// Rounds up, so that a fish that's past a limit never seems to be just at it.
fn hours(age: AgeSeconds) -> Text {
  tenths = (Int(age) * 10).ceil_div(units.seconds_per_hour)
  "{tenths / 10}.{tenths % 10}"
}

fn boat_table(shares: [Share]) -> Text {
  groups = totals.add_up_by(shares, share => (name(share.boat), name(share.species_code)))
  rows = groups.entry_list()
    .sorted_by(group => group.key)
    .map(group => { total_row([group.key.0, group.key.1], group.value) })

  layout(total_columns([left("Boat"), left("Species")]), rows)
}

fn species_table(shares: [Share]) -> Text {
  groups = totals.add_up_by(shares, share => name(share.species_code))
  var rows = groups.entry_list()
    .sorted_by(group => group.key)
    .map(group => { total_row([group.key], group.value) })

  rows.push(total_row(["Total"], totals.add_up(shares)))
  layout(total_columns([left("Species")]), rows)
}

fn total_columns(labels: [Column]) -> List<Column> {
  labels + ["Fish", "In lots kg", "Inspection kg", "Landed kg", "Whole kg"].map(right)
}

fn total_row(labels: [Text], total: Total) -> List<Text> {
  weights = [total.lot_grams, total.held_grams, total.landed_grams(), total.whole_grams]
  labels + ["{total.fish}"] + weights.map(kilograms)
}

// Says where the totals fall short of what was really landed.
fn caveats(list: [Inspection]) -> Text {
  unweighed = list.count(fish => fish.grams is none)
  unconverted = list.count(fish => fish.grams is not none and fish.whole_grams is none)
  var notes = ""
  if unweighed > 0 {
    notes.add("The weights leave out {unweighed} fish with no usable weight.\n")
  }

  if unconverted > 0 {
    notes.add("Whole kg has the landed weight of {unconverted} fish that couldn't be converted.\n")
  }

  notes
}

fn name(known: Str?) -> Text { known else unknown_name }

fn kilograms(grams: Int) -> Text { Thousandths.units(grams).text() }

data Column { heading: Text, align: Align }

fn left(heading: Str) -> Column { Column { heading, align: :left } }
fn right(heading: Str) -> Column { Column { heading, align: :right } }

fn layout(columns: [Column], take rows: List<List<Text>>) -> Text {
  if rows.is_empty() { return "(none)\n" }
  rows.insert(0, columns.map(column => column.heading))
  alignments = columns.map(column => column.align)

  // A row with a huge cell is laid out alone, or one line of junk would widen all the others.
  var set_aside = List<(Int, Text)>()
  for at in 0..rows.size {
    if rows[at][..columns.size - 1].any(cell => cell.size > max_aligned_bytes) {
      set_aside.push((at, unicode.format_table([replace(edit rows[at], [])], alignments)))
    }
  }

  aligned = unicode.format_table(rows, alignments)
  if set_aside.is_empty() { return aligned }

  var lines = aligned.lines().map(line => "{line}\n")
  for (at, line) in set_aside { lines[at] = line }
  lines.join("")
}
