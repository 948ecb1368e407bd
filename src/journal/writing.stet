// Adds to the log and cuts it, in an order that's safe if a crash stops it anywhere.
//
// Once a change is synced, a receipt is added after it and synced too, and only then is the change
// acknowledged. So the log alone tells a change that was damaged from one that a crash tore.
part of journal

spec fn is_synced() -> Bool {
  (after io.Appender.cut_to(_, _) returned _ { io.File.sync returned _ })
    and after io.Appender.add(_, _) returned _ { io.Appender.sync returned _ }
}

// Adding a change failed partway. If all of it got into the log, it stands.
pub data Unconfirmed { cause: io.Error }

// Durably adds a change at `end`, which has been secured, and returns the new end.
pub fn Journal.append(edit self, end: Position, change: Change) -> Position {
  // Each frame is synced before the next is added, and the last before the change is acknowledged.
  claim before io.Appender.add(_, _) { is_synced() }
  claim if succeeds { io.Appender.add.calls.size == 2 and is_synced() }

  payload = bytes.encode(Entry { previous: end.last_checksum, change })
  frame_at = end.size + receipt_size
  new_end = end.after(change, frame_at, payload)

  var log = @open_at(end, frame_at)
  {
    log.add(frames.encode(frame_at, payload))
    log.sync()
    @check_still_has(new_end)  // A receipt mustn't go into a log that lacks its change.
    log.add(receipt_at(new_end.size))
    log.sync()
    @seen = log.file.stat()
  } catch cause {
    fail Unconfirmed { cause }
  }

  new_end
}

// Makes the change that ends at `end` durable, with its receipt, in case its writer was killed
// before it could. `is_witnessed` says that a layer was made from it, which is done after that.
//
// Bytes that look right are written again, since a sync that failed leaves them readable but marked
// as saved.
pub fn Journal.secure(edit self, end: Position, is_witnessed: Bool) {
  claim before io.Appender.add(_, _) {
    is_synced() and after io.File.write_at(_, _, _) returned _ { io.File.sync returned _ }
  }

  claim if succeeds { is_synced() }

  has_receipt = @has_receipt_at(end.size)
  if has_receipt and is_witnessed { return }

  if not has_receipt and not is_witnessed { @write_again(end) }

  // A power cut can leave zeros in place of what was being cut off. Straight after a change, more
  // than a receipt's worth of those is damage, so the rest goes first.
  @cut_after_receipt(end)
  var log = @open_at(end, end.size)
  log.add(receipt_at(end.size))
  log.sync()
  @seen = log.file.stat()
}

// Writes the change that ends at `end` over itself.
fn Journal.write_again(edit self, end: Position) {
  frame = @file.read_exact(end.last_frame_at, end.size - end.last_frame_at)
    else fail @file.error(:changed)
  turn = @take_turn(end)
  file = io.open_to_write(@path, create: false)
  @check_as_seen(file.stat())  // An Appender can't write in place, so the log was opened again.
  file.write_at(end.last_frame_at, frame)
  @seen = turn.file.stat()
}

// Removes whatever lies beyond the place of `end`'s receipt.
pub fn Journal.cut_after_receipt(edit self, end: Position) {
  size = end.size + receipt_size
  if @file.size() > size { _ = @open_at(end, size) }
}

// Opens the log to add to it at `size`, and removes whatever a crash left after that. That's
// synced, along with all else in the file, or a second crash could leave some of it behind what's
// added.
fn Journal.open_at(edit self, end: Position, size: Size) -> io.Appender {
  var log = @take_turn(end)
  log.cut_to(size)
  @seen = log.file.stat()
  log.file.sync()
  @check_still_has(end)  // It may have been replaced during the sync.
  log
}
