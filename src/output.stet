// Writes a long output whose pieces are made on every core.
import cores
import file_changes { Writer }
import io
import tasks

// So few pieces aren't worth starting other cores for.
const few_pieces = 8

// Saves the pieces' text as `io.save_or_print` would. The disk is slower than the cores, so it's
// set to work after every `sync_bytes`, and not only at the end.
pub fn save<P>(
  path: Path,
  pieces: [P],
  sync_bytes: Size = 8_000_000,
  text: concurrent fn(P) -> List<u8>,
) {
  if pieces.size <= few_pieces {
    return io.save_or_print(path, add => for piece in pieces { add(text(piece)) })
  }

  // A Writer is only for a plain file. The general call takes a link, a pipe or a device, and says
  // what's wrong with a bad path.
  stat = io.stat_no_follow(path) catch _ { return save_in_turns(path, pieces, text) }
  if stat is some(old_file) and old_file.kind is not :file {
    return save_in_turns(path, pieces, text)
  }

  file_changes.save_by_writer(path, (edit out) => {
    saved = cores.fold(pieces, :in_order, Saving { out: out.take(), sync_bytes }, text, Saving.add)
    out = take saved.out

    // This learns how any sync that's still running ends. The save then makes its own.
    if saved.has_synced { out.sync() }
  }) catch io.Error { reason: :invalid, .. } {
    save_in_turns(path, pieces, text)
  }
}

type Saving { out: Writer, sync_bytes: Size, unsynced: Int = 0, has_synced: Bool = false }

fn Saving.add(edit self, take text: List<u8>) {
  @out.add(text)
  @unsynced += text.size
  if @unsynced < @sync_bytes { return }

  // This only starts a sync, which keeps running when its wait is canceled. A time limit would
  // cancel it too, but only after a millisecond.
  (@unsynced, @has_synced) = (0, true)
  (failure, _) = tasks.race(() => try_sync(edit @out), () => tasks.yield_now())
  if failure is some(e) and e.reason is not (:busy | :canceled) { fail e }
}

fn try_sync(edit out: Writer) -> io.Error? {
  out.sync() catch e { return e }
  none
}

fn save_in_turns<P>(path: Path, pieces: [P], text: concurrent fn(P) -> List<u8>) {
  io.save_or_print(path, add => {
    for turn in pieces.chunks(16) {
      for bytes in cores.map(turn, text) { add(bytes) }
    }
  })
}

pub fn print<P>(pieces: [P], text: concurrent fn(P) -> List<u8>) {
  if pieces.size <= few_pieces { return io.write_stdout(pieces.flat_map(text)) }
  _ = cores.fold(pieces, :in_order, 0, text, (edit _, take bytes) => io.write_stdout(bytes))
}
