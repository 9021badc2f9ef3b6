// The printed report.
import time
import unicode { Align }
import /src/facts { Facts }
import /src/grading { Reading, Verdict }
import ./landing { Inspection, Landing, Listing, Row }
import /src/parsers { unknown_name }
import /src/rules { Rules }
import ./totals { Share, Total }
import /src/units { AgeSeconds, Thousandths }

const max_aligned_bytes = 80

pub fn text(night: Landing) -> Text {
  (catalog, late_lots) = (night.catalog(), night.late_lots())
  inspection_list = night.inspection_list()
  shares = totals.shares(catalog + late_lots, inspection_list)
  var sections: List<Text> = [
    "SALE CATALOG for {time.Timestamp.of(night.sale_time)}\n{catalog_table(catalog)}",
    "INSPECTION LIST\n{inspection_table(inspection_list, night)}",
    "LANDING TOTALS BY BOAT\n{boat_table(shares)}",
    "LANDING TOTALS BY SPECIES\n{species_table(shares)}{caveats(inspection_list)}",
  ]

  if night.decisions is some(decisions) {
    sections.insert(1, "LATE LOTS\n{catalog_table(late_lots)}")
    sections.push("DECISIONS\n{decisions_table(decisions, night)}")
  }

  sections.join("\n")
}

fn catalog_table(catalog: [Listing]) -> Text {
  columns = [
    right("Lot"),
    left("Boat"),
    left("Species"),
    left("State"),
    left("Size"),
    left("Freshness"),
    right("Boxes"),
    right("Fish"),
    right("Landed kg"),
  ]
  layout(columns, catalog.map(listing => [
    "{listing.number}",
    listing.boat,
    "{listing.species.code} {listing.species.name}",
    listing.state.name,
    listing.size,
    listing.freshness,
    "{listing.lot.boxes.size}",
    "{listing.lot.fish_count}",
    kilograms(listing.lot.grams),
  ]))
}

fn inspection_table(list: [Inspection], night: Landing) -> Text {
  columns = [right("Line"), left("Boat"), left("Species"), right("Landed kg"), left("Reason")]
  layout(columns, list.map(fish => [
    "{fish.line}",
    name(fish.boat),
    name(fish.species_code),
    weight(fish.grams),
    if night.action(fish.line) == "condemn" { "condemned" } else { reasons(fish, night) },
  ]))
}

fn decisions_table(decisions: Map<Int, Row>, night: Landing) -> Text {
  // Each decided fish's weight and outcome.
  var ends = Map<Int, (Text, Text)>()
  for listing in night.late_lots() {
    for fish in listing.lot.boxes.flat_map(box => box.fish) {
      ends[fish.line] = (kilograms(fish.grams), "lot {listing.number}")
    }
  }

  for fish in night.inspected(night.late) {
    outcome = if night.action(fish.line) == "condemn" { "condemned" } else { "inspection" }
    ends[fish.line] = (weight(fish.grams), outcome)
  }

  var rows = List<List<Text>>()
  for fish in night.inspected(night.sale) {
    row = decisions.get(fish.line) else continue
    (landed, outcome) = ends.get(fish.line) else panic("a decided fish is placed")
    rows.push([
      "{fish.line}",
      row.get("action") else "",
      weight(fish.grams),
      landed,
      outcome,
      row.get("note") else "",
    ])
  }

  columns = [right("Line"), left("Action"), right("Logged kg"), right("Landed kg"), left("Outcome")]
  layout(columns + [left("Note")], rows)
}

// Gives every reason, so that an inspector who clears one doesn't pass a fish that has another.
fn reasons(listed: Inspection, night: Landing) -> Text {
  match listed.cause {
    :misread(fish) => {
      var found = fish.faults.map(fault => "{fault.message}")
      if night.action(fish.line) != "pass" { found += known_flaws(fish.facts, night.auction) }
      found.join("; ")
    }
    :refused(fish, verdict) => flaws(fish.reading, verdict).join("; ")
  }
}

fn flaws(fish: Reading, verdict: Verdict) -> List<Text> {
  degrees = celsius(fish.temperature)
  var found = List<Text>()
  if verdict.is_too_light { found.push("too light for {fish.length} mm") }
  if verdict.is_too_heavy { found.push("too heavy for {fish.length} mm") }
  if verdict.size is none { found.push("below every size band ({fish.length} mm)") }
  if verdict.is_too_cold { found.push("too cold ({degrees} °C)") }
  if verdict.freshness is none {
    found.push("too old or warm ({hours(fish.age)} h, {degrees} °C)")
  }

  found
}

// For a fish with an unusable cell.
fn known_flaws(fish: Facts, auction: Rules) -> List<Text> {
  species = auction.species.first_where(one => fish.species_code == one.code) else return []
  var found = List<Text>(), age = "?", degrees = "?"
  var limits = species.freshness.list()
  if fish.age is some(seconds) {
    age = hours(seconds)
    limits.retain(limit => seconds <= Int(limit.max_hours) * 3600)
  }

  if fish.temperature is some(temperature) {
    degrees = celsius(temperature)
    limits.retain(limit => temperature <= limit.max_temp_c.units)
    if temperature < species.min_temp_c.units { found.push("too cold ({degrees} °C)") }
  }

  if limits.is_empty() { found.push("too old or warm ({age} h, {degrees} °C)") }
  found
}

fn celsius(temperature: Int) -> Text {
  Thousandths.units(temperature).text().without_trailing_zeros()
}

// Rounds up, so that a fish that's past a limit never seems to be just at it.
fn hours(age: AgeSeconds) -> Text {
  tenths = (Int(age) * 10).ceil_div(units.seconds_per_hour)
  "{tenths / 10}.{tenths % 10}"
}

fn boat_table(shares: [Share]) -> Text {
  groups = totals.add_up_by(shares, share => (name(share.boat), name(share.species_code)))
  rows = groups.entry_list()
    .sorted_by(group => group.key)
    .map(group => { total_row([group.key.0, group.key.1], group.value) })

  layout(total_columns([left("Boat"), left("Species")]), rows)
}

fn species_table(shares: [Share]) -> Text {
  groups = totals.add_up_by(shares, share => name(share.species_code))
  var rows = groups.entry_list()
    .sorted_by(group => group.key)
    .map(group => { total_row([group.key], group.value) })

  rows.push(total_row(["Total"], totals.add_up(shares)))
  layout(total_columns([left("Species")]), rows)
}

fn total_columns(labels: [Column]) -> List<Column> {
  labels + ["Fish", "In lots kg", "Inspection kg", "Landed kg", "Whole kg"].map(right)
}

fn total_row(labels: [Text], total: Total) -> List<Text> {
  weights = [total.lot_grams, total.held_grams, total.landed_grams(), total.whole_grams]
  labels + ["{total.fish}"] + weights.map(kilograms)
}

// Says where the totals fall short of what was really landed.
fn caveats(list: [Inspection]) -> Text {
  unweighed = list.count(fish => fish.grams is none)
  unconverted = list.count(fish => fish.grams is not none and fish.whole_grams is none)
  var notes = ""
  if unweighed > 0 {
    notes.add("The weights leave out {unweighed} fish with no usable weight.\n")
  }

  if unconverted > 0 {
    notes.add("Whole kg has the landed weight of {unconverted} fish that couldn't be converted.\n")
  }

  notes
}

fn name(known: Str?) -> Text { known else unknown_name }

fn weight(known: u32?) -> Text {
  if known is some(grams) { kilograms(grams) } else { "?" }
}

fn kilograms(grams: Int) -> Text { Thousandths.units(grams).text() }

data Column { heading: Text, align: Align }

fn left(heading: Str) -> Column { Column { heading, align: :left } }
fn right(heading: Str) -> Column { Column { heading, align: :right } }

fn layout(columns: [Column], take rows: List<List<Text>>) -> Text {
  if rows.is_empty() { return "(none)\n" }
  rows.insert(0, columns.map(column => column.heading))
  alignments = columns.map(column => column.align)

  // A row with a huge cell is laid out alone, or one line of junk would widen all the others.
  var set_aside = List<(Int, Text)>()
  for at in 0..rows.size {
    if rows[at][..columns.size - 1].any(cell => cell.size > max_aligned_bytes) {
      set_aside.push((at, unicode.format_table([replace(edit rows[at], [])], alignments)))
    }
  }

  aligned = unicode.format_table(rows, alignments)
  if set_aside.is_empty() { return aligned }

  var lines = aligned.lines().map(line => "{line}\n")
  for (at, line) in set_aside { lines[at] = line }
  lines.join("")
}
