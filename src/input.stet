// Reads the log, and grades it on every core.
import cores
import io
import ./batches { Batch }
import ./conveyor { Reader }
import ./headers { HeaderError }
import ./night { Ledger, Night }
import ./parts { Fetches }
import ./rules { Rules }
import ./windows

// A part has about as many lines as a batch can hold, unless that would leave cores idle.
const most_part_bytes = 4_000_000
const least_part_bytes = 256_000
const least_parts = 16

// A pipe's parts are held in memory, so they're smaller.
const streamed_part_bytes = 1_000_000

// Reads standard input if there's no path.
pub fn read_night(path: Path?, auction: Rules, sale_time: Moment) -> Night {
  opened = if path is some(name) { some(io.open(name)) } else { io.open_stdin() }
  file = take opened else return read_stream(io.stdin(), auction, sale_time)

  // A file that the system makes up, as in /proc, says that it's empty.
  stat = file.stat()
  if stat.kind is not :file or stat.size == 0 {
    return read_stream(file.into_reader(), auction, sale_time)
  }

  var log = file.reader(max_bytes: stat.size)
  reader = read_header(edit log, auction, sale_time)
  read_file(file, log.position(), stat.size, reader)
}

fn read_header(edit log: io.Reader, auction: Rules, sale_time: Moment) -> Reader {
  line = log.read_until('\n') else fail HeaderError.absent
  Reader(windows.without_ending(line.strip_prefix("\u{feff}") else line), auction, sale_time)
}

fn add_batches(edit ledger: Ledger, take batches: List<Batch>) {
  for batch in take batches {
    if batch.different_header is some(line) { fail HeaderError.different(ledger.next_line + line) }
    ledger.add(batch)
  }
}

// Each core reads its own parts, since copying them from the system takes as long as grading them.
fn read_file(file: io.File, start: Size, size: Size, reader: Reader) -> Night {
  if size - start <= least_part_bytes {
    var ledger = Ledger(reader.auction), fetches = Fetches.new()
    add_batches(
      edit ledger,
      parts.grade(reader, start, size, edit fetches, (at, edit into) => fetch(file, at, edit into)),
    )
    return ledger.finish(reader.sale_time)
  }

  part_bytes = ((size - start) / least_parts).clamp(least_part_bytes, most_part_bytes)
  starts = List.filled_by((size - start).ceil_div(part_bytes), n => start + n * part_bytes)
  cores
    .fold(
      starts,
      :in_order,
      Ledger(reader.auction),
      at => read_part(file, at, min(at + part_bytes, size), size, reader),
      (edit ledger, take batches) => add_batches(edit ledger, batches),
    )
    .finish(reader.sale_time)
}

fn read_part(file: io.File, start: Size, end: Size, size: Size, reader: Reader) -> List<Batch> {
  var fetches = Fetches.new()
  (first, last) =
    parts.whole_lines(start, end, size, edit fetches, (at, edit into) => fetch(file, at, edit into))
  parts.grade(reader, first, last, edit fetches, (at, edit into) => fetch(file, at, edit into))
}

// Fails as an io.Reader does if the file has become shorter.
fn fetch(file: io.File, at: Size, edit into: [u8]) {
  if file.read_at(at, edit into) < into.size { fail file.error(:busy) }
}

type Stream { log: io.Reader }

// Returns a part's worth of whole lines, or none at the end.
fn Stream.next(edit self) -> List<u8>? {
  var text = List<u8>()
  text.reserve(streamed_part_bytes + 65_536)
  while text.size < streamed_part_bytes and @log.fill(1) > 0 {
    text.extend(@log.buffered())
    @log.skip(@log.buffered().size)
  }

  while @log.fill(1) > 0 {
    newline = @log.buffered().find('\n')
    size = (newline else @log.buffered().size - 1) + 1
    text.extend(@log.buffered()[..size])
    @log.skip(size)
    if newline is not none { break }
  }

  if text.is_empty() { none } else { text }
}

fn read_stream(take log: io.Reader, auction: Rules, sale_time: Moment) -> Night {
  var stream = Stream { log }
  reader = read_header(edit stream.log, auction, sale_time)
  (whole, _) = cores.fold_stream(
    stream,
    Stream.next,
    :in_order,
    Ledger(auction),
    text => parts.grade_text(reader, text),
    (edit ledger, take batches) => add_batches(edit ledger, batches),
  )

  whole.finish(sale_time)
}
