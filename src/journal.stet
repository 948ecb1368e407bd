// The log of every claim and withdrawal, which is the store's only source of truth. It begins with
// a line that names its format, and then has one frame for each command that changed something.
import bytes { Bytes }
import io
import ./claims { Claim, Number, Remark }
import ./frames

pub const file_name = "claims.log"
const signature = "identity-links log 1\n"

pub data Withdrawal { number: Number, stated: Claim, reason: Remark? }

// New claims take the next numbers, in order.
pub type Change = made(List<Claim>) | withdrawn(Withdrawal)

// `previous` is the checksum of the entry before, so each checksum stands for the whole history.
data Entry { previous: u32, change: Change }

Entry is Bytes { is_saved = true }

// A point in the log's history. It's between two frames, at offset `size`.
pub data Position {
  size: Size,
  change_count: Size,
  claim_count: Size,
  last_frame_at: Size,
  last_checksum: u32,
}

pub const start = Position {
  size: signature.size,
  change_count: 0,
  claim_count: 0,
  last_frame_at: 0,
  last_checksum: 0,
}

pub type Damage =
  | not_a_log
  | bad_change(number: Int)
  | contradictory(Number)  // This claim should have been refused.
  | out_of_step            // The log lacks changes that a snapshot or an overlay was made from.

fn Position.after(self, change: Change, payload: [u8]) -> Position {
  new_claims = if change is :made(made) { made.size } else { 0 }
  Position {
    size: @size + frames.header_size + payload.size,
    change_count: @change_count + 1,
    claim_count: @claim_count + new_claims,
    last_frame_at: @size,
    last_checksum: frames.Header.of(payload).checksum,
  }
}

// Fails with `exists` if the folder already has a log.
pub fn create(folder: Path) { io.save_new("{folder}/{file_name}", signature) }

pub type Journal { path: Path, file: io.File }

pub fn open(folder: Path) -> Journal {
  path: Path = "{folder}/{file_name}"
  file = io.open(path)
  is_a_log = file.read_exact(0, signature.size) is some(found) and found == signature.bytes
  if not is_a_log { fail Damage.not_a_log }
  Journal { path, file }
}

// Whether the log's history passes through this position.
pub fn Journal.reaches(self, position: Position) -> Bool {
  if position == start { return true }
  header = frames.read_header(@file, position.last_frame_at) else return false
  header.checksum == position.last_checksum and position.size <= @file.size()
}

// Visits each change after `from`, with the position before it, and returns where they end.
//
// Each frame is synced before the next is added, so a crash can tear only the last. A bad frame
// with another after it is therefore damage, and not the end of the log.
pub fn Journal.read_from<E>(self, from: Position, visit: fn(Position, Change) fails E) -> Position {
  var position = from
  while frames.read_payload(@file, position.size) is some(payload) {
    damage = Damage.bad_change(position.change_count + 1)
    entry = bytes.try_decode<Entry>(payload) else fail damage
    if entry.previous != position.last_checksum { fail damage }

    visit(position, entry.change)
    position = position.after(entry.change, payload)
  }

  if frames.any_begins_after(@file, position.size) {
    fail Damage.bad_change(position.change_count + 1)
  }

  position
}

// Makes the change that ends at `end` durable, in case its writer was killed before it could. The
// same bytes are written again, since a sync that failed leaves them readable but marked as saved.
pub fn Journal.secure(self, end: Position) {
  if end == start { return }
  frame = @file.read_exact(end.last_frame_at, end.size - end.last_frame_at)
    else fail @file.error(:changed)
  writable = io.open_to_write(@path)
  writable.write_at(end.last_frame_at, frame)
  writable.sync()
}

// Durably adds a change at `end`, which `read_from` returned, and returns the new end.
pub fn Journal.append(self, end: Position, change: Change) -> Position {
  payload = bytes.encode(Entry { previous: end.last_checksum, change })
  var log = io.open_appender(@path)
  log.cut_to(end.size)  // A crash may have left part of a frame.
  log.add(frames.encode(end.size, payload))
  log.sync()
  end.after(change, payload)
}
