// The log of every claim, withdrawal and restoration, which is the store's only source of truth. It
// begins with a line that names its format, and then has one frame for each command that changed
// something.
//
// Once a change is synced, a receipt is added after it and synced too, and only then is the change
// acknowledged. So the log alone tells a change that was damaged from one that a crash tore. The
// first line has a receipt as well. A log that was begun before receipts has none in its older
// part.
import bytes { Bytes }
import io
import ./claims { Claim, Number, Remark }
import ./frames

part journal/unfinished

pub const file_name = "claims.log"
const signature = "identity-links log 1\n"

// A receipt is a frame with nothing in it.
const receipt_size = frames.header_size

fn receipt_at(offset: Size) -> List<u8> { frames.encode(offset, []) }

pub data Withdrawal { number: Number, stated: Claim, reason: Remark? }

// Its withdrawals come first. It's one change, so that no crash can leave a part of it.
pub data Revision { withdrawals: List<Withdrawal>, made: List<Claim> }

// A withdrawn claim stands again, under the number that it was made with.
pub data Restoration { number: Number, stated: Claim, reason: Remark? }

pub type Change =
  | made(List<Claim>)
  | withdrawn(Withdrawal)
  | revised(Revision)
  | restored(Restoration)

pub fn Change.withdrawals(self) -> List<Withdrawal> {
  match self {
    :made(_) | :restored(_) => []
    :withdrawn(withdrawal) => [withdrawal]
    :revised(revision) => revision.withdrawals
  }
}

// They take the next numbers, in order.
pub fn Change.new_claims(self) -> [Claim] {
  match self {
    :made(made) => made
    :withdrawn(_) | :restored(_) => []
    :revised(revision) => revision.made
  }
}

// `previous` is the checksum of the entry before, so each checksum stands for the whole history.
// It has to stay the first field, for `previous_in`.
data Entry { previous: u32, change: Change }

Entry is Bytes { is_saved = true }

// This many of an entry's bytes are enough for its fields' names and `previous`.
const entry_head_size = 64

// Reads an entry's `previous` from the start of its frame, without decoding its change.
fn previous_in(frame: [u8]) -> u32? {
  var entry = try bytes.In.of(frame, frames.header_size), at = 0
  _ = try entry.names()
  entry.moved(edit at)
  bytes.try_decode_at<u32>(frame, edit at)
}

// A point in the log's history. It's at offset `size`, between a change and its receipt.
pub data Position {
  size: Size,
  change_count: Size,
  claim_count: Size,
  last_frame_at: Size,
  last_checksum: u32,
}

pub const start = Position {
  size: signature.size,
  change_count: 0,
  claim_count: 0,
  last_frame_at: 0,
  last_checksum: 0,
}

pub type Damage =
  | not_a_log
  | bad_change(number: Int)
  | contradictory(Number)  // This claim should have been refused.
  | out_of_step            // The log lacks changes that a snapshot or an overlay was made from.

fn Position.after(self, change: Change, frame_at: Size, payload: [u8]) -> Position {
  Position {
    size: frame_at + frames.header_size + payload.size,
    change_count: @change_count + 1,
    claim_count: @claim_count + change.new_claims().size,
    last_frame_at: frame_at,
    last_checksum: frames.Header.of(payload).checksum,
  }
}

// Fails with `exists` if the folder already has a log.
pub fn create(folder: Path) {
  io.save_new("{folder}/{file_name}", concat([signature, receipt_at(start.size)]))
}

// The folder's lock doesn't keep out a program that replaces the log, or a command in a folder that
// has another link to it. So `seen` is the file as it was before it was read, or as this command's
// last write left it.
pub type Journal { path: Path, file: io.File, seen: io.Stat }

pub fn open(folder: Path) -> Journal {
  path: Path = "{folder}/{file_name}"
  file = io.open(path)
  file.lock(shared: true)  // So a write through another link isn't read when it's half done.
  seen = file.stat()
  is_a_log = file.read_exact(0, signature.size) is some(found) and found == signature.bytes
  if not is_a_log { fail Damage.not_a_log }
  Journal { path, file, seen }
}

// Fails with `changed` if anything else has replaced the log or written to it.
pub fn Journal.check_unchanged(self) {
  if io.stat(@path) != @seen { fail @file.error(:changed) }
}

// Fails with `changed` unless the log that's in the folder now has every change up to `end`. It may
// have later ones too.
pub fn Journal.check_in_place(self, end: Position) {
  if not Journal { ..self, file: io.open(@path) }.reaches(end) { fail @file.error(:changed) }
}

// Whether the log's history passes through this position. The last change's header shows that, or
// its payload if the header is damaged.
pub fn Journal.reaches(self, position: Position) -> Bool {
  if position == start { return true }
  if frames.read_header(@file, position.last_frame_at) is some(header) {
    return header.checksum == position.last_checksum and position.size <= @file.size()
  }

  payload_at = position.last_frame_at + frames.header_size
  payload = @file.read_exact(payload_at, position.size - payload_at) else return false
  frames.Header.of(payload).checksum == position.last_checksum
}

// Checks every byte before `to` against its checksum, and that each change follows from the one
// before. That's far quicker than reading the changes.
pub fn Journal.check_up_to(self, to: Position) {
  var input = @file.reader(at: start.size), last_checksum = start.last_checksum
  for number in 1..=to.change_count {
    _ = input.fill(receipt_size + frames.header_size + entry_head_size)
    if input.buffered().starts_with(receipt_at(input.position())) { input.skip(receipt_size) }

    damage = Damage.bad_change(number)
    if previous_in(input.buffered()) != last_checksum { fail damage }
    last_checksum = frames.skip_checked(edit input)?.checksum else fail damage
  }

  if input.position() != to.size or last_checksum != to.last_checksum { fail Damage.out_of_step }
}

fn Journal.has_receipt_at(self, offset: Size) -> Bool {
  @file.read_exact(offset, receipt_size) == receipt_at(offset)
}

// Where the change that follows this position begins.
fn Journal.next_frame_at(self, position: Position) -> Size {
  if @has_receipt_at(position.size) { position.size + receipt_size } else { position.size }
}

// Visits each change after `from`, with the position before it, and returns where they end.
pub fn Journal.read_from<E>(self, from: Position, visit: fn(Position, Change) fails E) -> Position {
  var position = from
  loop {
    frame_at = @next_frame_at(position)
    damage = Damage.bad_change(position.change_count + 1)
    payload = frames.read_payload(@file, frame_at) else {
      if not @could_be_unfinished(position, frame_at) { fail damage }
      return position
    }

    entry = bytes.try_decode<Entry>(payload) else fail damage
    if entry.previous != position.last_checksum { fail damage }

    visit(position, entry.change)
    position = position.after(entry.change, frame_at, payload)
  }
}

// Makes the change that ends at `end` durable, with its receipt, in case its writer was killed
// before it could. `is_witnessed` says that a layer was made from it, which is done after that.
//
// Bytes that look right are written again, since a sync that failed leaves them readable but marked
// as saved.
pub fn Journal.secure(edit self, end: Position, is_witnessed: Bool) {
  claim before io.Appender.add(_, _) {
    is_synced() and after io.File.write_at(_, _, _) returned _ { io.File.sync returned _ }
  }

  claim if succeeds { is_synced() }

  has_receipt = @has_receipt_at(end.size)
  if has_receipt and is_witnessed { return }

  if not has_receipt and not is_witnessed { @write_again(end) }

  // A power cut can leave zeros in place of what was being cut off. Straight after a change, more
  // than a receipt's worth of those is damage, so the rest goes first.
  @cut_after_receipt(end)
  var log = @open_at(end, end.size)
  log.add(receipt_at(end.size))
  log.sync()
  @seen = log.file.stat()
}

// Writes the change that ends at `end` over itself.
fn Journal.write_again(edit self, end: Position) {
  frame = @file.read_exact(end.last_frame_at, end.size - end.last_frame_at)
    else fail @file.error(:changed)
  turn = @take_turn(end)
  file = io.open_to_write(@path, create: false)
  if file.stat() != @seen { fail @file.error(:changed) }
  file.write_at(end.last_frame_at, frame)
  @seen = turn.file.stat()
}

// Removes whatever lies beyond the place of `end`'s receipt.
pub fn Journal.cut_after_receipt(edit self, end: Position) {
  size = end.size + receipt_size
  if @file.size() > size { _ = @open_at(end, size) }
}

// Opens the log to add to it at `size`, and removes whatever a crash left after that. That's
// synced, along with all else in the file, or a second crash could leave some of it behind what's
// added.
fn Journal.open_at(edit self, end: Position, size: Size) -> io.Appender {
  var log = @take_turn(end)
  log.cut_to(size)
  @seen = log.file.stat()
  log.file.sync()
  @check_in_place(end)
  log
}

// Waits until no other command is using the log, and fails with `changed` unless it's still as this
// one saw it, with no change after `end`. The Appender checks its size again before each write.
fn Journal.take_turn(self, end: Position) -> io.Appender {
  claim if succeeds {
    after io.open_appender(_, _, _, _) returned turn {
      (any io.File.stat(file) returned found { identical(file, turn.file) and found == @seen })
        and frames.read_payload returned none
    }
  }

  @check_unchanged()  // If the log is gone, opening an Appender would make an empty one.
  @file.unlock()
  turn = io.open_appender(@path)
  if turn.file.stat() != @seen { fail @file.error(:changed) }

  // A copy can have the same size and time.
  is_last = @reaches(end) and frames.read_payload(@file, @next_frame_at(end)) is none
  if not is_last { fail @file.error(:changed) }
  turn
}

spec fn is_synced() -> Bool {
  (after io.Appender.cut_to(_, _) returned _ { io.File.sync returned _ })
    and after io.Appender.add(_, _) returned _ { io.Appender.sync returned _ }
}

// Adding a change failed partway. If all of it got into the log, it stands.
pub data Unconfirmed { cause: io.Error }

// Durably adds a change at `end`, which has been secured, and returns the new end.
pub fn Journal.append(edit self, end: Position, change: Change) -> Position {
  // Each frame is synced before the next is added, and the last before the change is acknowledged.
  claim before io.Appender.add(_, _) { is_synced() }
  claim if succeeds { io.Appender.add.calls.size == 2 and is_synced() }

  payload = bytes.encode(Entry { previous: end.last_checksum, change })
  frame_at = end.size + receipt_size
  new_end = end.after(change, frame_at, payload)

  var log = @open_at(end, frame_at)
  {
    log.add(frames.encode(frame_at, payload))
    log.sync()
    @check_in_place(new_end)
    log.add(receipt_at(new_end.size))
    log.sync()
    @seen = log.file.stat()
  } catch cause {
    fail Unconfirmed { cause }
  }

  new_end
}
