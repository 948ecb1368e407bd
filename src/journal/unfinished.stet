// Tells an unfinished write from damage, where the log stops being readable.
part of journal

// Whether a crash could have left what follows `end`. If not, the log is damaged. The next change
// would begin at `frame_at`, but there's no whole frame there.
fn Journal.could_be_unfinished(self, end: Position, frame_at: Size) -> Bool {
  // Each frame is synced before the next is added, so a crash can tear only the last.
  if not @is_one_torn_frame_at_most(frame_at, follows_receipt: frame_at > end.size) { return false }

  // A crash never moves a byte, so a frame that's out of place shows that some were lost or
  // inserted. Such a frame fails its header's checksum, so it has to be known by the rest of it.
  rest = @bytes_from(end.size)
  next_at = frame_at - end.size
  for at in 0..rest.size {
    if previous_of_whole_change(rest[at..]) is some(previous) {
      is_in_place = at == next_at and previous == end.last_checksum
      if not is_in_place { return false }
    }

    if at >= next_at + frames.header_size and is_receipt_shaped(rest, at) { return false }
  }

  true
}

// Whether the bytes from `at` on could all belong to one frame that was never acknowledged. A
// change with no receipt before it may be from before receipts, so it counts only if it's cut
// short.
fn Journal.is_one_torn_frame_at_most(self, at: Size, follows_receipt: Bool) -> Bool {
  left = @file.size() - at
  if left <= receipt_size { return true }
  header = frames.read_header(@file, at) else return follows_receipt and not @has_header_after(at)

  frame_size = frames.header_size + header.size
  left < frame_size or (left == frame_size and follows_receipt)
}

fn Journal.has_header_after(self, at: Size) -> Bool {
  rest = @bytes_from(at)
  for skipped in 1..rest.size {
    if frames.decode_header(at + skipped, rest[skipped..]) is not none { return true }
  }

  false
}

// If `raw` begins with a whole change, this is the checksum of the change that it was written
// after.
fn previous_of_whole_change(raw: [u8]) -> u32? {
  header = try frames.unchecked_header(raw)
  frame = try raw.slice(0, frames.header_size + header.size)
  previous = try previous_in(frame)  // This is first, since it rules out junk without reading on.
  if frames.Header.of(frame[frames.header_size..]) != header { return none }
  previous
}

// A receipt is twelve zeros and a checksum, after a change's last byte, which isn't zero. No change
// has so many zeros in a row, and those that a power cut leaves in one fill a sector or run to the
// end.
fn is_receipt_shaped(raw: [u8], at: Size) -> Bool {
  frames.unchecked_header(raw[at..]) == frames.Header.of([])
    and raw[at - 1] != 0
    and raw.le32(at + 12) != 0
}

fn Journal.bytes_from(self, at: Size) -> List<u8> {
  @file.read_exact(at, @file.size() - at) else fail @file.error(:changed)
}

// How many bytes follow `end` and its receipt.
pub fn Journal.leftover_size(self, end: Position) -> Size {
  Size.of(@file.size() - @next_frame_at(end)) else fail @file.error(:changed)
}
