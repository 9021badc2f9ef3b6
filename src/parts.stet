// Cuts the log into parts that can be graded side by side, and turns a part into batches. Each
// `fetch` fills a buffer with the log's bytes from an offset.
import ./batches { Batch, max_lines }
import ./conveyor { Reader }
import ./sorter { Sorter }
import ./windows { Window }

// Returns the whole lines that start at `start` or later, and before `end`, as a range of offsets.
// `start` comes after the header.
pub fn whole_lines<E>(
  start: Size,
  end: Size,
  log_size: Size,
  fetch: fn(Size, edit [u8]) fails E,
) -> (Size, Size) {
  require 0 < start < end <= log_size

  first = after_newline(start - 1, end, fetch)
  if first == end { return (end, end) }
  (first, after_newline(end - 1, log_size, fetch))
}

// Returns the offset after the next newline, or `end` if there's none before that.
fn after_newline<E>(start: Size, end: Size, fetch: fn(Size, edit [u8]) fails E) -> Size {
  var buffer = [u8(0); 4096]
  for at in start..end by buffer.size {
    edit piece = buffer[..min(buffer.size, end - at)]
    fetch(at, edit piece)
    if piece.find('\n') is some(found) { return at + found + 1 }
  }

  end
}

// Grades the lines from `start` to `end`. Only the log's last line may lack its newline.
pub fn grade<E>(
  reader: Reader,
  start: Size,
  end: Size,
  fetch: fn(Size, edit [u8]) fails E,
) -> List<Batch> {
  var done = List<Batch>(), sorter = Sorter(reader, min((end - start) / 48, max_lines)), at = start
  var window = Window.new()
  while at < end {
    // A line that's cut off is fetched again, at the start of the next window.
    size = window.load(min(windows.capacity, end - at), (edit into) => fetch(at, edit into))
    if sorter.line_count + max(window.line_count, 1) > max_lines {
      done.push(replace(edit sorter, Sorter(reader, min((end - at) / 48, max_lines))).finish())
    }

    if size > 0 {
      sorter.add_window(window)
      at += size
    } else {
      // This line is longer than a window, or has no newline.
      var text = List.filled(after_newline(at, end, fetch) - at, u8(0))
      fetch(at, edit text)
      sorter.add_line(text)
      at += text.size
    }
  }

  done.push(sorter.finish())
  done
}

pub fn grade_text(reader: Reader, text: [u8]) -> List<Batch> {
  grade(reader, 0, text.size, (at, edit into) => into.copy_from(text[at..at + into.size]))
}
