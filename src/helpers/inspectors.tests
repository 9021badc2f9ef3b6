// Makes up sound decisions for a night's inspection list.
import random { Rng }
import time
import ./logs { pick }
import /src/reference/inspector
import /src/reference/landing { Inspection, Landing, Row }
import ./runs
import ./samples { Auction, header }

// In the order of `samples.header`. The weight may not suit the length.
fn usable_cells(edit rng: Rng, night: Landing) -> List<Text> {
  centimeters = [12, 40, 40, 90, 90, 190][rng.below(6)]
  [
    pick(edit rng, ["Ada", "Ada", "Aasa", "Girl Rona, Wick", "福丸", "z".repeat(81)]),
    pick(edit rng, night.auction.species.map(species => "{species.code}")),
    pick(edit rng, ["whole", "gutted"]),
    "{centimeters * 10}",
    "{centimeters.pow(3) * (55 + rng.below(90)) / 10_000}",
    pick(edit rng, ["0", "1.5", "3.999", "-30", "25"]),
    "{time.Timestamp.of(night.sale_time - 12h * rng.below(3))}",
  ]
}

fn any_row(edit rng: Rng, fish: Inspection, night: Landing) -> Row {
  var row: Row = Map()
  rarity = [1, 2, 8][rng.below(3)]
  for at, cell in usable_cells(edit rng, night) {
    if rng.below(rarity) == 0 { row[logs.usual_headings()[at]] = cell }
  }

  code = row.get("species") else fish.species_code else ""
  if rng.below(2) == 0
      and night.auction.species.first_where(one => one.code == code) is some(species) {
    row["action"] = "pass"
    row["freshness"] = pick(edit rng, species.freshness.map(limit => "{limit.grade}"))
  } else {
    row["action"] = if row.is_empty() or rng.below(4) == 0 { "condemn" } else { "correct" }
  }

  row["line"] = "{fish.line}"
  row["note"] = pick(edit rng, ["", "", "soft", `rå, "firm"`, "long ".repeat(20) + "note"])
  row
}

fn any_decisions(edit rng: Rng, night: Landing) -> Text {
  var headings = logs.usual_headings() + ["line", "action", "freshness", "note"]
  var rows = List<Text>()
  rng.shuffle(edit headings)
  rarity = [1, 2, 6][rng.below(3)]
  for fish in night.inspection_list() {
    if rng.below(rarity) != 0 { continue }

    row = any_row(edit rng, fish, night)
    rows.push(logs.respell(edit rng, headings.map(heading => "{row.get(heading) else ""}")) + "\n")
  }

  rng.shuffle(edit rows)
  headings.join(",") + "\n" + rows.join("")
}

// A log's lines, decisions for them, and what the reference makes of both.
pub data Morning { lines: List<List<u8>>, decisions: Text, reference: Landing }

pub fn any_morning(seed: u32, count: Int, auction: Auction) -> Morning {
  var rng = random.new(seed)
  lines = logs.any_lines(seed, count, auction.sale_time)
  night = runs.reference_night(lines, header, auction)
  decisions = any_decisions(edit rng, night)
  Morning { reference: inspector.decide(night, header, lines, decisions), lines, decisions }
}
