// Reads the same lines by the reference and by the command's own code.
import /src/conveyor { Reader }
import /src/decisions
import /src/night { Ledger, Night }
import /src/packing
import /src/reference/landing { Intake, Landing }
import /src/reference/packing as reference_packing
import /src/reference/report as reference_report
import /src/report { Report }
import /src/sale { Sale }
import ./samples { Auction, demo_auction, header }
import /src/sorter { Sorter }

pub fn reference_night(
  lines: [List<u8>],
  headings: Str = header,
  auction: Auction = demo_auction(),
) -> Landing {
  var intake = Intake(headings, auction.rules, auction.sale_time)
  for line in lines { intake.add_line(line) }
  intake.finish()
}

pub fn night_in_batches(
  lines: [List<u8>],
  batch_lines: Int,
  piece_rows: Size,
  auction: Auction = demo_auction(),
) -> Night {
  reader = Reader(header, auction.rules, auction.sale_time)
  var joined = Ledger(reader.auction)
  for part in lines.chunks(batch_lines) {
    var batch = Sorter(reader)
    for line in part { batch.add_line(line) }
    joined.add(batch.finish())
  }

  joined.finish(auction.sale_time, piece_rows)
}

pub fn decided(ordinary: Night, file: Str) -> Sale {
  reader = Reader.with_usual_columns(ordinary.auction, ordinary.sale_time)
  Sale.under(decisions.parse(file, reader), ordinary)
}

pub data Outputs { report: Text, packing_list: Text }

pub fn reference_outputs(
  lines: [List<u8>],
  headings: Str = header,
  auction: Auction = demo_auction(),
) -> Outputs {
  printed(reference_night(lines, headings, auction))
}

pub fn printed(reference: Landing) -> Outputs {
  var list = List<u8>()
  reference_packing.write(reference, piece => list.extend(piece))
  Outputs { report: reference_report.text(reference), packing_list: list.utf8_lossy() }
}

pub fn outputs(joined: Night) -> Outputs { sale_outputs(Sale(joined)) }

pub fn sale_outputs(sale: Sale) -> Outputs {
  report = Report(sale)
  Outputs {
    report: report.pieces(sale).flat_map(piece => report.text(sale, piece)).utf8_lossy(),
    packing_list: packing.pieces(sale).flat_map(piece => packing.text(sale, piece)).utf8_lossy(),
  }
}
