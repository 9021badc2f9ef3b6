// Turns the conveyor's log into the night's result, with names for its ids, in the order to print.
//
// This folder is the reference: a simple, slow way to the same outputs. The command doesn't run it,
// but the tests compare the two, so change a rule here first.
import /src/conveyor { BoatId, Reader }
import /src/grading { State }
import /src/headers { HeaderError }
import ./lots { Kind, Lot }
import /src/parsers
import /src/rules { Rules }
import ./sale { Grader, Held, Sale }

pub data Landing {
  auction: Rules,
  sale_time: Moment,
  boat_names: List<Text>,
  sale: Sale,
  late: Sale = Sale.new(),           // the fish that have a decision, as it leaves them
  decisions: Map<Int, Row>? = none,  // by the fish's line
}

// A decision's cells by their headings, without the empty ones.
pub type Row = Map<Text, Text>

pub fn Landing.action(self, line: Int) -> Text? { (try (try @decisions).get(line)).get("action") }

// Takes the log a line at a time.
pub type Intake { reader: Reader, grader: Grader, line: Int = 1 }

pub fn Intake.new(header: [u8], auction: Rules, sale_time: Moment) -> Intake {
  Intake { reader: Reader(header, auction, sale_time), grader: Grader(auction) }
}

// The line has its LF or CR LF, unless it's the log's last.
pub fn Intake.add_line(edit self, line: [u8]) {
  @line += 1
  text = text_of(line)
  unmarked = text.strip_prefix("\u{feff}") else text
  if unmarked.trim().is_empty() { return }

  cells = parsers.split_cells(text) else []
  if cells == @reader.header.cells { return }

  names = ["boat", "species", "state", "length_mm", "weight_g", "temp_c", "caught_at"]
  if line.last() == '\n' and names.all(name => cells.has(name)) {
    fail HeaderError.different(@line)
  }

  needs_line_feed = @reader.header.cells.last()
    is some("boat" | "species" | "state" | "length_mm" | "weight_g" | "temp_c")
  may_be_cut = needs_line_feed and line.last() != '\n'
  @grader.add(if may_be_cut { conveyor.damaged(@line) } else { @reader.read(@line, text) })
}

// The line without its ending. The log may end between a CR and its LF.
pub fn text_of(line: [u8]) -> [u8] {
  line.strip_suffix("\r\n") else line.strip_suffix("\n") else line.strip_suffix("\r") else line
}

pub fn Intake.finish(take self) -> Landing {
  Intake { reader, grader, .. } = take self
  Landing {
    auction: reader.auction,
    sale_time: reader.sale_time,
    boat_names: reader.boats.list(),
    sale: grader.finish(),
  }
}

pub fn Landing.boat_name(self, boat: BoatId) -> Str { @boat_names[Size(boat)] }

// A lot as the catalog lists it.
pub data Listing {
  number: Int,
  boat: Str,
  species: read rules.Species,
  state: State,
  size: Str,
  freshness: Str,
  lot: read Lot,
}

// Its boats take the turns that they have without decisions, which never renumber its lots.
pub fn Landing.catalog(self) -> List<Listing> {
  @listings(@sale, 1, @sold_lines(@sale) + held_lines(@inspected(@sale)))
}

pub fn Landing.late_lots(self) -> List<Listing> {
  counted = @sold_lines(@sale) + @sold_lines(@late) + held_lines(@inspection_list())
  @listings(@late, @sale.lots.by_kind.size + 1, counted)
}

// A fish's line, and the boat that the totals count it for.
data Counted { line: Int, boat: Text? }

fn Landing.sold_lines(self, sale: Sale) -> List<Counted> {
  var counted = List<Counted>()
  for kind, lot in sale.lots.by_kind {
    for box in lot.boxes {
      counted += box.fish.map(fish => Counted { line: fish.line, boat: @boat_name(kind.boat) })
    }
  }

  counted
}

fn held_lines(list: [Inspection]) -> List<Counted> {
  list.map(fish => Counted { line: fish.line, boat: fish.boat })
}

fn Landing.boats_in_turn(self, counted: [Counted]) -> List<Text> {
  boats = Set.of(counted.sorted_by(fish => fish.line).filter_map(fish => fish.boat)).keys()
  if @auction.sale_order is :landing { boats } else { boats.sorted() }
}

// Lots are numbered by boat, then as the rules order their species and grades.
fn Landing.listings(self, sale: Sale, first_number: Int, counted: [Counted]) -> List<Listing> {
  from self, sale

  boats = @boats_in_turn(counted)
  kinds = sale.lots.by_kind.keys().sorted_by(kind => {
    (
      boats.find(@boat_name(kind.boat)) else panic("a lot's fish are counted"),
      Int(kind.species),
      Int(kind.state),
      kind.grade.size,
      kind.grade.freshness,
    )
  })

  List.filled_by(kinds.size, at => @listing(sale, first_number + at, kinds[at]))
}

fn Landing.listing(self, sale: Sale, number: Int, kind: Kind) -> Listing {
  species = @auction.species[kind.species]
  Listing {
    number,
    boat: @boat_name(kind.boat),
    species,
    state: kind.state,
    size: species.sizes[kind.grade.size].grade,
    freshness: species.freshness[kind.grade.freshness].grade,
    lot: sale.lots.by_kind.get(kind) else panic("the kind is one of the map's keys"),
  }
}

// A fish as the inspection list has it. A field is none if the log doesn't tell.
pub data Inspection {
  line: Int,
  boat: Str?,
  species_code: Str?,
  grams: u32?,
  whole_grams: u32?,
  cause: read Held,
}

// The list is in the log's order.
pub fn Landing.inspection_list(self) -> List<Inspection> {
  undecided = @inspected(@sale).filter(fish => @action(fish.line) is none)
  (undecided + @inspected(@late)).sorted_by(fish => fish.line)
}

pub fn Landing.inspected(self, sale: Sale) -> List<Inspection> {
  var list = List.filled_by(sale.held.size, at => @inspection(sale.held[at]))
  list.sort_by_int(fish => fish.line)
  list
}

fn Landing.inspection(self, cause: Held) -> Inspection {
  match cause {
    :misread(fish) => Inspection {
      line: fish.line,
      boat: fish.facts.boat,
      species_code: fish.facts.species_code,
      grams: fish.facts.grams,
      whole_grams: fish.whole_grams,
      cause,
    }
    :refused(fish, verdict) => Inspection {
      line: fish.line,
      boat: @boat_name(fish.boat),
      species_code: @auction.species[fish.species].code,
      grams: fish.reading.grams,
      whole_grams: verdict.whole_grams,
      cause,
    }
  }
}
