// The printed report.
import time
import unicode { Align }
import ./grading { Reading, Verdict }
import ./landing { Inspection, Landing, Listing }
import ./sale { Held }
import ./units { AgeSeconds, Thousandths }

const unknown = "?"

pub fn text(night: Landing) -> Text {
  [
    "SALE CATALOG for {time.Timestamp.of(night.sale_time)}\n{catalog_table(night.catalog())}",
    "INSPECTION LIST\n{inspection_table(night.inspection_list())}",
  ].join("\n")
}

fn catalog_table(catalog: [Listing]) -> Text {
  columns = [
    right("Lot"),
    left("Boat"),
    left("Species"),
    left("State"),
    left("Size"),
    left("Freshness"),
    right("Boxes"),
    right("Fish"),
    right("Landed kg"),
  ]
  layout(columns, catalog.map(listing => [
    "{listing.number}",
    listing.boat,
    "{listing.species.code} {listing.species.name}",
    listing.state.name,
    listing.size,
    listing.freshness,
    "{listing.lot.boxes.size}",
    "{listing.lot.fish_count}",
    kilograms(listing.lot.grams),
  ]))
}

fn inspection_table(list: [Inspection]) -> Text {
  columns = [right("Line"), left("Boat"), left("Species"), right("Landed kg"), left("Reason")]
  layout(columns, list.map(fish => [
    "{fish.line}",
    fish.boat else unknown,
    fish.species_code else unknown,
    if fish.grams is some(grams) { kilograms(grams) } else { unknown },
    reasons(fish.cause),
  ]))
}

// Gives every reason, so that an inspector who clears one doesn't pass a fish that has another.
fn reasons(cause: Held) -> Text {
  match cause {
    :misread(fish) => fish.faults.map(fault => fault.message).join("; ")
    :refused(fish, verdict) => flaws(fish.reading, verdict).join("; ")
  }
}

fn flaws(fish: Reading, verdict: Verdict) -> List<Text> {
  degrees = Thousandths.units(fish.temperature).text().without_trailing_zeros()
  var found = List<Text>()
  if verdict.is_too_light { found.push("too light for {fish.length} mm") }
  if verdict.is_too_heavy { found.push("too heavy for {fish.length} mm") }
  if verdict.size is none { found.push("below every size band ({fish.length} mm)") }
  if verdict.is_too_cold { found.push("too cold ({degrees} °C)") }
  if verdict.freshness is none {
    found.push("too old or warm ({hours(fish.age)} h, {degrees} °C)")
  }

  found
}

// Rounds up, so that a fish that's past a limit never seems to be just at it.
fn hours(age: AgeSeconds) -> Text {
  tenths = (Int(age) * 10).ceil_div(units.seconds_per_hour)
  "{tenths / 10}.{tenths % 10}"
}

fn kilograms(grams: Int) -> Text { Thousandths.units(grams).text() }

data Column { heading: Text, align: Align }

fn left(heading: Str) -> Column { Column { heading, align: :left } }
fn right(heading: Str) -> Column { Column { heading, align: :right } }

fn layout(columns: [Column], take rows: List<List<Text>>) -> Text {
  if rows.is_empty() { return "(none)\n" }
  rows.insert(0, columns.map(column => column.heading))
  unicode.format_table(rows, columns.map(column => column.align))
}
