// The log of every claim, withdrawal and restoration, which is the store's only source of truth.
// This file has its format, and reads it.
//
//     a line that names the format | a receipt | a change | a receipt | a change | a receipt ...
//
// Each command that changed something has one frame. A log that was begun before receipts has none
// in its older part.
import bytes { Bytes }
import io
import ./claims { Claim, Number, Remark }
import ./frames

part journal/turns, journal/unfinished, journal/writing

pub const file_name = "claims.log"
const signature = "identity-links log 1\n"

// A receipt is a frame with nothing in it, which shows that all before it had been synced.
const receipt_size = frames.header_size

fn receipt_at(offset: Size) -> List<u8> { frames.encode(offset, []) }

pub data Withdrawal { number: Number, stated: Claim, reason: Remark? }

// Its withdrawals come first. It's one change, so that no crash can leave a part of it.
pub data Revision { withdrawals: List<Withdrawal>, made: List<Claim> }

// A withdrawn claim stands again, under the number that it was made with.
pub data Restoration { number: Number, stated: Claim, reason: Remark? }

pub type Change =
  | made(List<Claim>)
  | withdrawn(Withdrawal)
  | revised(Revision)
  | restored(Restoration)

pub fn Change.withdrawals(self) -> List<Withdrawal> {
  match self {
    :made(_) | :restored(_) => []
    :withdrawn(withdrawal) => [withdrawal]
    :revised(revision) => revision.withdrawals
  }
}

// They take the next numbers, in order.
pub fn Change.new_claims(self) -> [Claim] {
  match self {
    :made(made) => made
    :withdrawn(_) | :restored(_) => []
    :revised(revision) => revision.made
  }
}

// `previous` is the checksum of the entry before, so each checksum stands for the whole history.
// It has to stay the first field, for `previous_in`.
data Entry { previous: u32, change: Change }

Entry is Bytes { is_saved = true }

// This many of an entry's bytes are enough for its fields' names and `previous`.
const entry_head_size = 64

// Reads an entry's `previous` from the start of its frame, without decoding its change.
fn previous_in(frame: [u8]) -> u32? {
  var entry = try bytes.In.of(frame, frames.header_size), at = 0
  _ = try entry.names()
  entry.moved(edit at)
  bytes.try_decode_at<u32>(frame, edit at)
}

// A point in the log's history. It's at offset `size`, between a change and its receipt.
pub data Position {
  size: Size,
  change_count: Size,
  claim_count: Size,
  last_frame_at: Size,
  last_checksum: u32,
}

pub const start = Position {
  size: signature.size,
  change_count: 0,
  claim_count: 0,
  last_frame_at: 0,
  last_checksum: 0,
}

// The number that the next change gives to the new claim at this index.
pub fn Position.new_number(self, at: Size) -> Number { @claim_count + at + 1 }

pub type Damage =
  | not_a_log
  | bad_change(number: Int)
  | contradictory(Number)  // This claim should have been refused.
  | out_of_step            // The log lacks changes that a snapshot or an overlay was made from.

fn Position.after(self, change: Change, frame_at: Size, payload: [u8]) -> Position {
  Position {
    size: frame_at + frames.header_size + payload.size,
    change_count: @change_count + 1,
    claim_count: @claim_count + change.new_claims().size,
    last_frame_at: frame_at,
    last_checksum: frames.Header.of(payload).checksum,
  }
}

// Fails with `exists` if the folder already has a log.
pub fn create(folder: Path) {
  io.save_new("{folder}/{file_name}", concat([signature, receipt_at(start.size)]))
}

// `seen` is the file as it was before it was read, or as this command's last write left it.
pub type Journal { path: Path, file: io.File, seen: io.Stat }

pub fn open(folder: Path) -> Journal {
  path: Path = "{folder}/{file_name}"
  file = io.open(path)
  file.lock(shared: true)  // So a write through another link isn't read when it's half done.
  seen = file.stat()
  is_a_log = file.read_exact(0, signature.size) is some(found) and found == signature.bytes
  if not is_a_log { fail Damage.not_a_log }
  Journal { path, file, seen }
}

// Whether the log's history passes through this position. The last change's header shows that, or
// its payload if the header is damaged.
pub fn Journal.reaches(self, position: Position) -> Bool {
  if position == start { return true }
  if frames.read_header(@file, position.last_frame_at) is some(header) {
    return header.checksum == position.last_checksum and position.size <= @file.size()
  }

  payload_at = position.last_frame_at + frames.header_size
  payload = @file.read_exact(payload_at, position.size - payload_at) else return false
  frames.Header.of(payload).checksum == position.last_checksum
}

// Checks every byte before `to` against its checksum, and that each change follows from the one
// before. That's far quicker than reading the changes.
pub fn Journal.check_up_to(self, to: Position) {
  var input = @file.reader(at: start.size), last_checksum = start.last_checksum
  for number in 1..=to.change_count {
    _ = input.fill(receipt_size + frames.header_size + entry_head_size)
    if input.buffered().starts_with(receipt_at(input.position())) { input.skip(receipt_size) }

    damage = Damage.bad_change(number)
    if previous_in(input.buffered()) != last_checksum { fail damage }
    last_checksum = frames.skip_checked(edit input)?.checksum else fail damage
  }

  if input.position() != to.size or last_checksum != to.last_checksum { fail Damage.out_of_step }
}

fn Journal.has_receipt_at(self, offset: Size) -> Bool {
  @file.read_exact(offset, receipt_size) == receipt_at(offset)
}

// Where the change that follows this position begins.
fn Journal.next_frame_at(self, position: Position) -> Size {
  if @has_receipt_at(position.size) { position.size + receipt_size } else { position.size }
}

// Visits each change after `from`, with the position before it, and returns where they end.
pub fn Journal.read_from<E>(self, from: Position, visit: fn(Position, Change) fails E) -> Position {
  var position = from
  loop {
    frame_at = @next_frame_at(position)
    damage = Damage.bad_change(position.change_count + 1)
    payload = frames.read_payload(@file, frame_at) else {
      if not @could_be_unfinished(position, frame_at) { fail damage }
      return position
    }

    entry = bytes.try_decode<Entry>(payload) else fail damage
    if entry.previous != position.last_checksum { fail damage }

    visit(position, entry.change)
    position = position.after(entry.change, frame_at, payload)
  }
}
