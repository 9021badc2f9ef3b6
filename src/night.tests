import ./conveyor { Reader }
import ./helpers/auctions
import ./helpers/logs
import ./helpers/runs
import ./helpers/samples { demo_reader, header, sale_time }
import ./reference/landing
import ./sorter { Sorter }

fn read_facts(edit reader: Reader, text: [u8]) -> Facts {
  match reader.read(2, text) {
    :misread(fish) => fish.facts
    :measured(fish) => Facts {
      boat: reader.boats.list()[Int(fish.boat)],
      species_code: reader.auction.species[fish.species].code,
      state: fish.reading.state,
      length: fish.reading.length,
      grams: fish.reading.grams,
      temperature: fish.reading.temperature,
      age: fish.reading.age,
    }
  }
}

test "the inspection list keeps all that each fish's line said" (seed: u32, count: u8, size: u8) {
  lines = logs.any_lines(seed, count)
  joined = runs.night_in_batches(lines, 10 + Int(size), 1)
  var reader = demo_reader()
  for at, batch in joined.batches {
    for fish in batch.held {
      text = landing.text_of(lines[batch.first_line + fish.line - first_fish_line])
      expect joined.facts_of(at, fish) == read_facts(edit reader, text)
    }
  }
}

test "a later night carries on the lots' numbers, and keeps those of the boats and codes" (
  seed: u32,
) {
  first = runs.night_in_batches(logs.any_lines(seed, 30), 10, 1)
  var ledger = Ledger.after(first), sorter = Sorter(demo_reader())
  sorter.add_line("Newcomer,NEW,whole,600,2000,1,2027-01-07T04:00:00Z")
  ledger.skip_to(20)
  ledger.add(sorter.finish())
  later = ledger.finish(sale_time())

  expect later.first_lot == first.lots.size + 1 and later.batches[0].first_line == 20
  expect later.boats == first.boats + ["Newcomer"] and later.codes == first.codes + ["NEW"]
}

test "in landing order, the outputs are the reference's" (seed: u32, count: u8, size: u8) {
  auction = auctions.any_auction(seed).sold_by(:landing)
  lines = logs.any_lines(seed, count, auction.sale_time)
  expect runs.outputs(runs.night_in_batches(lines, 3 + Int(size), 8, auction))
    == runs.reference_outputs(lines, header, auction)
}
