// Cuts the log into parts that can be graded side by side, and turns a part into batches. Each
// `fetch` fills a buffer with the log's bytes from an offset.
import ./batches { Batch, max_lines }
import ./conveyor { Reader }
import ./sorter { Sorter }
import ./windows { Window, has_no_newline, is_line }

// What has been fetched, for the claims. They're about any log that agrees with it.
pub type Fetches { all: ProofOnly<List<Fetched>> = proof_only([]) }

spec data Fetched { at: Int, bytes: List<u8> }

pub fn Fetches.new() -> Fetches { Fetches {} }

pub spec fn Fetches.agree_with(self, log: [u8]) -> Bool {
  every one in @all { appears_at(log, one.bytes, one.at) }
}

inline fn Fetches.get<E>(edit self, at: Size, edit into: [u8], fetch: fn(Size, edit [u8]) fails E) {
  claim every log: List<u8> {
    if succeeds {
      @agree_with(log) == ((old self).agree_with(log) and appears_at(log, into, at))
    }
  }

  fetch(at, edit into)
  @all = proof_only(@all + [Fetched { at, bytes: into }])
}

// Where the next line starts, from `at` on, or else where the log ends.
pub spec fn line_start(log: [u8], at: Int) -> Int {
  claim if 0 < at <= log.size {
    at <= result <= log.size
      and has_no_newline(log, at - 1, result - 1)
      and (result == log.size or log[result - 1] == '\n')
  }

  decreases log.size - at

  if at <= 0 or at >= log.size or log[at - 1] == '\n' { at } else { line_start(log, at + 1) }
}

// Returns the whole lines that start at `start` or later, and before `end`, as a range of offsets.
// `start` comes after the header.
pub fn whole_lines<E>(
  start: Size,
  end: Size,
  log_size: Size,
  edit fetches: Fetches,
  fetch: fn(Size, edit [u8]) fails E,
) -> (Size, Size) {
  require 0 < start < end <= log_size

  // So a part begins just where the one before it ends, and no line is cut.
  claim every log: List<u8> {
    if succeeds and fetches.agree_with(log) and log.size == log_size {
      (first, last) = (line_start(log, start), line_start(log, end))
      result == (first, last) or (result.0 == result.1 and first == last)
    }
  }

  first = after_newline(start - 1, end, edit fetches, fetch)
  if first == end { return (end, end) }
  (first, after_newline(end - 1, log_size, edit fetches, fetch))
}

// Returns the offset after the next newline, or `end` if there's none before that.
fn after_newline<E>(
  start: Size,
  end: Size,
  edit fetches: Fetches,
  fetch: fn(Size, edit [u8]) fails E,
) -> Size {
  require start < end
  claim if succeeds { start < result <= end }
  claim every log: List<u8> {
    if succeeds and fetches.agree_with(log) {
      (old fetches).agree_with(log)
        and result <= log.size
        and has_no_newline(log, start, result - 1)
        and (result == end or log[result - 1] == '\n')
    }
  }

  var buffer = [u8(0); 4096], at = start
  while at < end {
    invariant every log: List<u8> {
      if fetches.agree_with(log) {
        (old fetches).agree_with(log)
          and has_no_newline(log, start, at)
          and (at == start or at <= log.size)
      }
    }

    edit piece = buffer[..min(buffer.size, end - at)]
    fetches.get(at, edit piece, fetch)
    prove every log: List<u8> {
      if fetches.agree_with(log) {
        every place in at..at + piece.size { log[place] == piece[place - at] }
      }
    }

    if piece.find('\n') is some(found) { return at + found + 1 }
    at += piece.size
  }

  end
}

// Whether these are the text's lines. Only the last may lack its newline.
pub spec fn are_lines_of(lines: [List<u8>], text: [u8]) -> Bool {
  lines.flat_map(line => line) == text and every at, line in lines {
    is_line(line) or (at == lines.size - 1 and line.size > 0 and has_no_newline(line, 0, line.size))
  }
}

pub spec fn lines_in(batches: [Batch]) -> [List<u8>] { batches.flat_map(batch => batch.lines) }

// Grades the lines from `start` to `end`. Only the log's last line may lack its newline.
pub fn grade<E>(
  reader: Reader,
  start: Size,
  end: Size,
  edit fetches: Fetches,
  fetch: fn(Size, edit [u8]) fails E,
) -> List<Batch> {
  // The batches have each line once and in order, wherever the windows and batches end.
  claim every log: List<u8> {
    if succeeds and fetches.agree_with(log) and start <= end <= log.size {
      are_lines_of(lines_in(result), log[start..end])
    }
  }

  claim if succeeds {
    every batch in result { batch.header == reader.header }
  }

  var done = List<Batch>(), sorter = Sorter(reader, min((end - start) / 48, max_lines)), at = start
  var window = Window.new()
  while at < end {
    invariant every log: List<u8> {
      if fetches.agree_with(log) and start <= end <= log.size {
        has_read(lines_in(done) + sorter.register.lines, log, start, at, end)
      }
    }

    spec lines = lines_in(done) + sorter.register.lines
    spec earlier = fetches

    // A line that's cut off is fetched again, at the start of the next window.
    size =
      window.load(min(windows.capacity, end - at), (edit into) => fetches.get(at, edit into, fetch))
    if sorter.register.line_count + max(window.line_count, 1) > max_lines {
      done.push(replace(edit sorter, Sorter(reader, min((end - at) / 48, max_lines))).finish())
    }

    prove lines_in(done) + sorter.register.lines == lines
    if size > 0 {
      sorter.add_window(window)
      proof windows.lines_are_the_bytes(window, window.line_count)
      prove every log: List<u8> {
        if fetches.agree_with(log) and start <= end <= log.size {
          has_read(lines + window.lines(0, window.line_count), log, start, at + size, end)
        }
      }

      at += size
    } else {
      // This line is longer than a window, or has no newline.
      var text = List.filled(after_newline(at, end, edit fetches, fetch) - at, u8(0))
      fetches.get(at, edit text, fetch)
      sorter.add_line(text)
      prove every log: List<u8> {
        if fetches.agree_with(log) and start <= end <= log.size {
          has_read(lines + [text], log, start, at + text.size, end)
        }
      } by {
        prove earlier.agree_with(log) and text == log[at..at + text.size]
        more_lines(lines, [text], log, start, at, at + text.size, end)
      }

      at += text.size
    }
  }

  done.push(sorter.finish())
  done
}

pub fn grade_text(reader: Reader, text: [u8]) -> List<Batch> {
  var fetches = Fetches.new()
  grade(
    reader,
    0,
    text.size,
    edit fetches,
    (at, edit into) => into.copy_from(text[at..at + into.size]),
  )
}

spec fn has_read(lines: [List<u8>], log: [u8], start: Int, at: Int, end: Int) -> Bool {
  0 <= start <= at <= end <= log.size
    and are_lines_of(lines, log[start..at])
    and (at == end or every line in lines { is_line(line) })
}

proof fn more_lines(
  lines: [List<u8>],
  more: [List<u8>],
  log: [u8],
  start: Int,
  at: Int,
  next: Int,
  end: Int,
) {
  require has_read(lines, log, start, at, end), at < end, has_read(more, log, at, next, end)
  claim has_read(lines + more, log, start, next, end)
}
