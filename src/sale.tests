import ./helpers/auctions
import ./helpers/inspectors
import ./helpers/runs
import ./rules { SaleOrder }

// A lot's row in the report and its rows in the packing list, all without its number.
type Printed = (Text, List<Text>)

// Returns the ordinary lots and the late ones, and checks that both outputs number them from 1.
fn printed_lots(sale: Sale) -> List<List<Printed>> {
  outputs = runs.sale_outputs(sale)
  rows = outputs.packing_list.lines()[1..].filter(row => not row.starts_with("inspection,"))
  var rounds = List<List<Printed>>(), number = 0, next_row = 0
  for section in outputs.report.split_text("\n\n").list()[..2] {
    var lots = List<Printed>()
    for listing in section.lines()[2..] {
      number += 1
      words = listing.words().list()
      var fish = List<Text>()
      while rows.get(next_row)?.strip_prefix("{number},") is some(rest) {
        fish.push(rest)
        next_row += 1
      }

      expect words[0] == "{number}" and words[words.size - 2] == "{fish.size}" and fish.size > 0
      lots.push((words[1..].join(" "), fish))
    }

    rounds.push(lots.sorted())
  }

  expect next_row == rows.size
  rounds
}

test "the sale order changes only a lot's number and place" (seed: u32, count: u8, size: u8) {
  auction = auctions.any_auction(seed)
  morning = inspectors.any_morning(seed, count, auction)
  lots = SaleOrder.all.map(order => {
    ordinary = runs.night_in_batches(morning.lines, 10 + Int(size), 8, auction.sold_by(order))
    printed_lots(runs.decided(ordinary, morning.decisions))
  })

  expect lots[0] == lots[1]
}
