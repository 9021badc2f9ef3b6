// Reads the same lines by the plain version and by the fast one.
import /src/conveyor { Reader }
import /src/decisions
import /src/night { Ledger, Night }
import /src/packing
import /src/plain/landing { Intake, Landing }
import /src/plain/packing as plain_packing
import /src/plain/report as plain_report
import /src/report { Report }
import /src/sale { Sale }
import ./samples { Auction, demo_auction, header }
import /src/sorter { Sorter }

pub fn plain_night(
  lines: [List<u8>],
  headings: Str = header,
  auction: Auction = demo_auction(),
) -> Landing {
  var intake = Intake(headings, auction.rules, auction.sale_time)
  for line in lines { intake.add_line(line) }
  intake.finish()
}

pub fn night_in_batches(
  lines: [List<u8>],
  batch_lines: Int,
  piece_rows: Size,
  auction: Auction = demo_auction(),
) -> Night {
  reader = Reader(header, auction.rules, auction.sale_time)
  var joined = Ledger(reader.auction)
  for part in lines.chunks(batch_lines) {
    var batch = Sorter(reader)
    for line in part { batch.add_line(line) }
    joined.add(batch.finish())
  }

  joined.finish(auction.sale_time, piece_rows)
}

pub fn decided(ordinary: Night, file: Str) -> Sale {
  reader = Reader.with_usual_columns(ordinary.auction, ordinary.sale_time)
  Sale.under(decisions.parse(file, reader), ordinary)
}

pub data Outputs { report: Text, packing_list: Text }

pub fn plain_outputs(
  lines: [List<u8>],
  headings: Str = header,
  auction: Auction = demo_auction(),
) -> Outputs {
  printed(plain_night(lines, headings, auction))
}

pub fn printed(plain: Landing) -> Outputs {
  var list = List<u8>()
  plain_packing.write(plain, piece => list.extend(piece))
  Outputs { report: plain_report.text(plain), packing_list: list.utf8_lossy() }
}

pub fn outputs(joined: Night) -> Outputs { sale_outputs(Sale(joined)) }

pub fn sale_outputs(sale: Sale) -> Outputs {
  report = Report(sale)
  Outputs {
    report: report.pieces(sale).flat_map(piece => report.text(sale, piece)).utf8_lossy(),
    packing_list: packing.pieces(sale).flat_map(piece => packing.text(sale, piece)).utf8_lossy(),
  }
}
