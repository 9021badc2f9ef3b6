// Adds a window's lines to a sorter. Under the usual columns, the SIMD reader takes each line that
// it can, and leaves the others to the general reader.
part of sorter

pub fn Sorter.add_window(edit self, window: Window) {
  require @register.line_count + window.line_count <= max_lines
  claim @register.lines == old @register.lines + window.lines(0, window.line_count)
  claim @reader.header == old @reader.header

  if not @reader.has_usual_columns() {
    for number in 0..window.line_count {
      invariant @register.lines == old @register.lines + window.lines(0, number)

      @add_line(window.line(number))
    }

    return
  }

  var tails = Tails.new(), meanings = [heads.unknown; lines_at_once]
  for turn in 0..window.line_count.ceil_div(lines_at_once) {
    invariant @register.lines
      == old @register.lines + window.lines(0, min(turn * lines_at_once, window.line_count))

    first = turn * lines_at_once
    count = min(lines_at_once, window.line_count - first)
    tails.read(window, first, @calendar)
    @heads.find_all(window, first, tails.head_size[..count], edit meanings[..count])
    prove every k in 0..count { @can_take(window, first, tails, k, meanings[k]) } by {
      found_line_is_sound(self, window, first, tails, k, meanings[k])
    }

    @add_lines(window, first, tails, edit meanings[..count])
    prove window.lines(0, first + count)
      == window.lines(0, first) + window.lines(first, first + count)
  }
}

fn Sorter.add_lines(
  edit self,
  window: Window,
  first: Size,
  tails: Tails,
  edit meanings: [Meaning],
) {
  require meanings.size <= lines_at_once, @register.line_count + meanings.size <= max_lines
  proved require every k, meaning in meanings { @can_take(window, first, tails, k, meaning) }
  proved require every k in 0..meanings.size {
    tails.head_size[k] == 0 or tails.agrees(k, window, first + k, @calendar.sale_time)
  }

  claim @register.lines == old @register.lines + window.lines(first, first + meanings.size)
  claim @reader.header == old @reader.header

  first_line = @register.line_count
  var k: Size = 0
  while k < meanings.size {
    invariant k <= meanings.size and @register.line_count == first_line + k

    // Each line so far was added once, whichever reader took it.
    invariant @register.lines == old @register.lines + window.lines(first, first + k)
    invariant every j, meaning in meanings { @can_take(window, first, tails, j, meaning) }

    spec done = k
    k = @add_known(proof_only(window), proof_only(first), tails, meanings, k)
    prove window.lines(first, first + k)
      == window.lines(first, first + done) + window.lines(first + done, first + k)
    if k == meanings.size or meanings[k].is_known() { continue }

    // An earlier one of these lines may have just made its head known.
    start = Int(window.ends[first + k]) + 1
    head = window.bytes[start..start + heads.longest]
    meanings[k] = @heads.find(head, tails.head_size[k])
    proof found_line_is_sound(self, window, first, tails, k, meanings[k])
    if meanings[k].is_known() { continue }

    if @read_line(window.line(first + k)) is some(learned) {
      prove if tails.head_size[k] <= heads.longest {
        head[..tails.head_size[k]].is_prefix_of(window.line_at(first + k))
      }

      @heads.add(head, tails.head_size[k], learned)
    }

    prove window.lines(first, first + k + 1)
      == window.lines(first, first + k) + [window.line_at(first + k)]
    k += 1
  }
}

// Adds the lines from `start` on, until one fills a block or has no meaning yet. It returns the
// first line that it didn't add.
inline fn Sorter.add_known(
  edit self,
  window: ProofOnly<Window>,
  first: ProofOnly<Int>,
  tails: Tails,
  meanings: [Meaning],
  start: Size,
) -> Size {
  require meanings.size <= lines_at_once, start <= meanings.size, start <= @register.line_count
  proved require every k, meaning in meanings { @can_take(window, first, tails, k, meaning) }
  claim start <= result <= meanings.size and @extends(old self)
  claim @register.lines == old @register.lines + window.lines(first + start, first + result)

  first_line = @register.line_count - start
  (end, full) = add_until_event(
    edit @waiting,
    first_line,
    tails,
    meanings,
    start,
    proof_only(@reader.auction),
    proof_only(@register.labels.size),
  )

  spec lines = window.lines(first + start, first + end)
  spec due = taken(@reader.auction, first_line, tails, meanings, start, end)
  @register.add_all(end - start, proof_only(due), proof_only(lines))
  if full is some(species) { @grade(species) }
  end
}

// The hot loop, which calls nothing. It returns the first line that it didn't add, and the species
// whose block is full, if that's why it stopped.
fn add_until_event(
  edit waiting: [Waiting],
  first_line: Size,
  tails: Tails,
  meanings: [Meaning],
  start: Size,
  auction: ProofOnly<Rules>,
  group_count: ProofOnly<Int>,
) -> (Size, u32?) {
  require meanings.size <= lines_at_once,
    first_line + meanings.size <= max_lines,
    start <= meanings.size
  proved require are_queues(waiting, auction, group_count)
  proved require every meaning in meanings {
    meaning.species >= waiting.size or meaning.group < group_count
  }

  claim start <= result.0 <= meanings.size and are_queues(waiting, auction, group_count)
  claim every k in start..result.0 { meanings[k].species < waiting.size }
  claim every fish: Graded {
    waiting_copies(waiting, fish)
      == waiting_copies(old waiting, fish)
        + taken(auction, first_line, tails, meanings, start, result.0).count_of(fish)
  }

  for k in start..meanings.size {
    // Each line so far has added its own fish to those that wait, and nothing else has changed.
    invariant every fish: Graded {
      waiting_copies(waiting, fish)
        == waiting_copies(old waiting, fish)
          + taken(auction, first_line, tails, meanings, start, k).count_of(fish)
    }

    meaning = meanings[k]
    spec next = taken_at(auction, first_line, tails, meanings, k)
    prove taken(auction, first_line, tails, meanings, start, k + 1)
      == taken(auction, first_line, tails, meanings, start, k) + [next]
    spec before = waiting

    // An unknown head has a species that's out of range.
    edit queue = waiting.get(meaning.species) else return (k, none)
    is_full = queue.add(u16(first_line + k), meaning.group, Reading {
      state: meaning.state,
      grams: tails.grams[k],
      length: tails.length[k],
      temperature: tails.temperature[k],
      age: tails.age[k],
    })

    proof one_more_waits(before, waiting, meaning.species, next)
    if is_full { return (k + 1, meaning.species) }
  }

  (meanings.size, none)
}
