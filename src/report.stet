// The printed report. Once its tables are measured, it's made in pieces that don't depend on each
// other.
import time
import ./grading { Grade, State }
import ./held { HeldTotal }
import ./late { Ruling }
import ./night { Night }
import ./reasons
import ./sale { Round, Sale }
import ./tables { Cell, Pen, Printer, Ruler, can_align }
import ./totals { Account, Total }

data SpeciesCells { title: Cell, sizes: List<Cell>, freshness: List<Cell> }

pub type Report {
  totals_order: List<u32>,  // by boat and then by code
  boats: List<Cell>,
  codes: List<Cell>,
  species: List<SpeciesCells>,
  states: List<Cell>,
  catalog_ruler: Ruler = Ruler.new(),
  late_ruler: Ruler = Ruler.new(),
  inspection_ruler: Ruler = Ruler.new(),
  boat_ruler: Ruler = Ruler.new(),
  ruling_ruler: Ruler = Ruler.new(),
}

pub type Piece =
  | ready(List<u8>)
  | lots(Round, Size, Size)  // a range of the catalog, or of the late lots
  | inspection(Size)         // a batch
  | accounts(Size, Size)     // a range of the totals by boat
  | rulings(Size, Size)

pub fn Report.new(sale: Sale) -> Report {
  night = sale.night_with_inspection_list()
  var report = Report {
    totals_order: totals.by_boat(sale.landing_totals(), night.boats, night.codes),
    boats: night.boats.map(name => Cell(name)),
    codes: night.codes.map(code => Cell(code)),
    species: night.auction.species.map(species => SpeciesCells {
      title: Cell("{species.code} {species.name}"),
      sizes: species.sizes.map(band => Cell(band.grade)),
      freshness: species.freshness.map(limit => Cell(limit.grade)),
    }),
    states: State.all.map(state => Cell(state.name)),
  }

  report.measure(sale)
  report
}

fn Report.measure(edit self, sale: Sale) {
  @catalog_ruler = @measure_lots(sale.ordinary)
  if sale.late is some(late) {
    @late_ruler = @measure_lots(late.night)
    ruling_headings(edit @ruling_ruler)
    for ruling in late.rulings { ruling_row(edit @ruling_ruler, ruling) }
  }

  var inspection = Ruler.new(), boats = Ruler.new()
  inspection_headings(edit inspection)
  total_headings(edit boats, ["Boat", "Species"])
  for account in sale.landing_totals() {
    @account_row(edit boats, account)

    // None of an account's fish is wider than its last line and its greatest weight.
    held = account.total.held
    if held.fish > 0 {
      @inspection_row(edit inspection, account, account.last_held_line, held.most_grams)
    }
  }

  (@inspection_ruler, @boat_ruler) = (inspection, boats)
}

fn Report.measure_lots(self, night: Night) -> Ruler {
  var ruler = Ruler.new()
  catalog_headings(edit ruler)
  for at in 0..night.lots.size { @lot_row(edit ruler, night, at) }
  ruler
}

// Returns the report's pieces, in order.
pub fn Report.pieces(self, sale: Sale) -> List<Piece> {
  // A row here is about four times as long as one of the packing list.
  rows = max(sale.ordinary.piece_rows / 4, 1)

  title = "SALE CATALOG for {time.Timestamp.of(sale.ordinary.sale_time)}"
  lots = ranges(sale.ordinary.lots.size, rows, (start, end) => :lots(:ordinary, start, end))
  var all = section(title, @catalog_ruler, lots, (edit pen) => catalog_headings(edit pen))
  if sale.late is some(late) {
    late_lots = ranges(late.night.lots.size, rows, (start, end) => :lots(:late, start, end))
    all += section("\nLATE LOTS", @late_ruler, late_lots, (edit pen) => catalog_headings(edit pen))
  }

  var held = List<Piece>()
  for at, batch in sale.inspection_list() {
    if not batch.held.is_empty() { held.push(:inspection(at)) }
  }

  all += section("\nINSPECTION LIST", @inspection_ruler, held, (edit pen) => {
    inspection_headings(edit pen)
    pen.out.extend("  Reason")
  })

  accounts = ranges(@totals_order.size, rows, (start, end) => :accounts(start, end))
  all += section("\nLANDING TOTALS BY BOAT", @boat_ruler, accounts, (edit pen) => {
    total_headings(edit pen, ["Boat", "Species"])
  })

  all.push(:ready(@species_section(sale)))
  if sale.late is some(late) {
    rulings = ranges(late.rulings.size, rows, (start, end) => :rulings(start, end))
    all += section("\nDECISIONS", @ruling_ruler, rulings, (edit pen) => {
      ruling_headings(edit pen)
      pen.out.extend("  Note")
    })
  }

  all
}

// Divides a table of `count` rows into pieces.
fn ranges(count: Size, rows: Size, piece: fn(Size, Size) -> Piece) -> List<Piece> {
  List.filled_by(count.ceil_div(rows), n => piece(n * rows, min((n + 1) * rows, count)))
}

fn section(title: Str, ruler: Ruler, rows: [Piece], headings: fn(edit Printer)) -> List<Piece> {
  var pen = Printer(ruler)
  pen.out.extend("{title}\n")
  if rows.is_empty() { pen.out.extend("(none)") } else { headings(edit pen) }
  pen.end_row()
  [Piece.ready(take pen.out)] + rows
}

pub fn Report.text(self, sale: Sale, piece: Piece) -> List<u8> {
  match piece {
    :ready(bytes) => bytes
    :lots(round, start, end) => {
      ruler = if round is :late { @late_ruler } else { @catalog_ruler }
      night = sale.night(round) else panic("a piece's round exists")
      print_rows(ruler, end - start, (edit pen, at) => @lot_row(edit pen, night, start + at))
    }
    :inspection(batch) => @inspection_rows(sale.night_with_inspection_list(), batch)
    :accounts(start, end) => print_rows(@boat_ruler, end - start, (edit pen, at) => {
      @account_row(edit pen, sale.landing_totals()[@totals_order[start + at]])
    })
    :rulings(start, end) => @ruling_rows(sale.rulings()[start..end])
  }
}

fn print_rows(ruler: Ruler, count: Int, draw: fn(edit Printer, Int)) -> List<u8> {
  var pen = Printer(ruler)
  pen.out.reserve(count * 128)
  for at in 0..count {
    draw(edit pen, at)
    pen.end_row()
  }

  take pen.out
}

fn headings<P: Pen>(edit pen: P, left: [Str], right: [Str]) {
  for heading in left { pen.left(Cell(heading)) }
  for heading in right { pen.right(heading) }
}

fn catalog_headings<P: Pen>(edit pen: P) {
  pen.begin_row(true)
  pen.right("Lot")
  headings(
    edit pen,
    ["Boat", "Species", "State", "Size", "Freshness"],
    ["Boxes", "Fish", "Landed kg"],
  )
}

fn Report.lot_row<P: Pen>(self, edit pen: P, night: Night, at: Int) {
  lot = night.lots[at]
  family = night.families[lot.family]
  account = night.accounts[family.account]
  boat = @boats[account.boat]
  species = @species[account.code]
  grade = Grade.from_number(lot.grade, night.auction.species[account.code])
  size = species.sizes[grade.size]
  freshness = species.freshness[grade.freshness]

  pen.begin_row(
    can_align(boat) and can_align(species.title) and can_align(size) and can_align(freshness)
  )
  pen.number(night.first_lot + at)
  pen.left(boat)
  pen.left(species.title)
  pen.left(@states[Int(family.state)])
  pen.left(size)
  pen.left(freshness)
  pen.number(lot.boxing.boxes)
  pen.number(lot.fish_count)
  pen.kilograms(lot.grams)
}

// The reason comes last, so it's neither measured nor padded.
fn inspection_headings<P: Pen>(edit pen: P) {
  pen.begin_row(true)
  pen.right("Line")
  headings(edit pen, ["Boat", "Species"], ["Landed kg"])
}

fn Report.inspection_row<P: Pen>(self, edit pen: P, account: Account, line: Size, grams: Size) {
  pen.begin_row(@can_align(account))
  pen.number(line)
  pen.left(@boats[account.boat])
  pen.left(@codes[account.code])
  weight_cell(edit pen, grams)
}

// `grams` is 0 if the weight is unknown.
fn weight_cell<P: Pen>(edit pen: P, grams: Size) {
  if grams == 0 { pen.right("?") } else { pen.kilograms(grams) }
}

fn Report.inspection_rows(self, night: Night, position: Size) -> List<u8> {
  batch = night.batches[position]
  print_rows(@inspection_ruler, batch.held.size, (edit pen, at) => {
    fish = batch.held[at]
    account = night.accounts[batch.accounts[fish.group]]
    @inspection_row(edit pen, account, batch.first_line + fish.line, fish.grams)
    pen.out.extend("  ")
    reasons.add(edit pen.out, fish)
  })
}

fn Report.can_align(self, account: Account) -> Bool {
  can_align(@boats[account.boat]) and can_align(@codes[account.code])
}

fn total_headings<P: Pen>(edit pen: P, labels: [Str]) {
  pen.begin_row(true)
  headings(edit pen, labels, ["Fish", "In lots kg", "Inspection kg", "Landed kg", "Whole kg"])
}

fn Report.account_row<P: Pen>(self, edit pen: P, account: Account) {
  pen.begin_row(@can_align(account))
  pen.left(@boats[account.boat])
  pen.left(@codes[account.code])
  total_cells(edit pen, account.total)
}

fn total_cells<P: Pen>(edit pen: P, total: Total) {
  pen.number(total.sold_fish + total.held.fish)
  pen.kilograms(total.sold_grams)
  pen.kilograms(total.held.grams)
  pen.kilograms(total.sold_grams + total.held.grams)
  pen.kilograms(total.sold_whole_grams + total.held.whole_grams)
}

fn Report.species_section(self, sale: Sale) -> List<u8> {
  all = totals.overall(sale.landing_totals())
  codes = sale.night_with_inspection_list().codes
  var rows =
    totals.by_species(sale.landing_totals(), codes).map(row => (@codes[row.code], row.total))
  rows.push((Cell("Total"), all))

  var ruler = Ruler.new()
  total_headings(edit ruler, ["Species"])
  for (name, total) in rows { species_row(edit ruler, name, total) }

  var pen = Printer(ruler)
  pen.out.extend("\nLANDING TOTALS BY SPECIES\n")
  total_headings(edit pen, ["Species"])
  pen.end_row()
  for (name, total) in rows {
    species_row(edit pen, name, total)
    pen.end_row()
  }

  pen.out.extend(caveats(all.held))
  take pen.out
}

fn species_row<P: Pen>(edit pen: P, name: Cell, total: Total) {
  pen.begin_row(can_align(name))
  pen.left(name)
  total_cells(edit pen, total)
}

// Says where the totals fall short of what was really landed.
fn caveats(held: HeldTotal) -> Text {
  var notes = ""
  if held.unweighed > 0 {
    notes.add("The weights leave out {held.unweighed} fish with no usable weight.\n")
  }

  if held.unconverted > 0 {
    notes.add(
      "Whole kg has the landed weight of {held.unconverted} fish that couldn't be converted.\n"
    )
  }

  notes
}

// The note comes last, so it's neither measured nor padded.
fn ruling_headings<P: Pen>(edit pen: P) {
  pen.begin_row(true)
  pen.right("Line")
  headings(edit pen, ["Action"], ["Logged kg", "Landed kg"])
  pen.left(Cell("Outcome"))
}

fn ruling_row<P: Pen>(edit pen: P, ruling: Ruling) {
  pen.begin_row(true)
  pen.number(ruling.line)
  pen.left(Cell(ruling.action.word()))
  weight_cell(edit pen, ruling.logged_grams else 0)
  weight_cell(edit pen, ruling.landed_grams else 0)
  pen.left(match ruling.lot {
    some(number) => Cell("lot {number}")
    none if ruling.action is :condemn => Cell("condemned")
    none => Cell("inspection")
  })
}

fn Report.ruling_rows(self, rulings: [Ruling]) -> List<u8> {
  print_rows(@ruling_ruler, rulings.size, (edit pen, at) => {
    ruling_row(edit pen, rulings[at])
    pen.out.extend("  {rulings[at].note}")
    pen.out.truncate(pen.out.trim_end().size)  // The note may be empty.
  })
}
