// The packing list: a CSV file that says where each fish goes, box by box.
import ./landing { Landing }

pub fn write<E>(night: Landing, add: fn([u8]) fails E) {
  add("lot,box,line,weight_g\n")

  var rows = ""
  for listing in night.catalog() + night.late_lots() {
    for position, box in listing.lot.boxes {
      rows.clear()
      for fish in box.fish {
        rows.add("{listing.number},{position + 1},{fish.line},{fish.grams}\n")
      }

      add(rows)
    }
  }

  for fish in night.inspection_list() {
    weight = if fish.grams is some(grams) { "{grams}" } else { "" }
    add("inspection,,{fish.line},{weight}\n")
  }
}
