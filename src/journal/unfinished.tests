import system { FakeDisk }
import ../helpers { different, same }

with Fs, Disk, FileInfo, FileControl = FakeDisk.new()

// How much of a log has receipts.
type Receipts = every_one | all_but_the_last | none_at_all

// A log with a change of each kind, and each change's frame.
fn varied_log(receipts: Receipts) -> (List<u8>, List<List<u8>>) {
  withdrawal = Withdrawal { number: 2, stated: different("b", "c"), reason: none }
  changes = sample_changes() + [
    :restored(Restoration { number: 1, stated: same("a", "b"), reason: none }),
    :revised(Revision { withdrawals: [withdrawal], made: [] }),
  ]

  var log = copy signature.bytes, end = start, written = List<List<u8>>()
  for change in changes {
    if receipts is not :none_at_all { log.extend(receipt_at(log.size)) }
    payload = bytes.encode(Entry { previous: end.last_checksum, change })
    end = end.after(change, log.size, payload)
    written.push(frames.encode(log.size, payload))
    log.extend(written[written.size - 1])
  }

  if receipts is :every_one { log.extend(receipt_at(log.size)) }
  (log, written)
}

// Spoils a log at each of its bytes, by losing a run of any length there or inserting one.
fn for_each_shift(whole: [u8], visit: fn([u8])) {
  for at in 0..whole.size {
    for to in at + 1..=whole.size { visit(concat([whole[..at], whole[to..]])) }
    for size in [1, 12, 16, 17, 512] {
      for inserted in [List.filled(size, u8(0)), List.filled(size, u8('x'))] {
        visit(concat([whole[..at], inserted, whole[at..]]))
      }

      visit(concat([whole[..at], whole[..at].last_items(size), whole[at..]]))
    }
  }
}

// How many changes this log is taken to have, or none if it's reported as damaged.
fn count_read(log: [u8]) -> Size? {
  Fs.files[log_path] = copy log
  end = open("store").read_from(start, (_, _) => {}) catch Damage(_) { return none }
  end.change_count
}

const sector_size = 512

test "a torn last change is left out, and the next one takes its place" {
  ends = write_sample()
  whole = copy Fs.files[log_path]
  is_padded = each(false, true)  // A power cut may keep the file's new size without its new bytes.
  for size in ends[0].size..ends[1].size {
    Fs.files[log_path] = copy whole[..size]
    write_end = if size < ends[1].last_frame_at { ends[1].last_frame_at } else { ends[1].size }
    if is_padded { Fs.files[log_path].grow_to(write_end, 0xee) }
    expect read_all().1 == ends[0]

    write(sample_changes()[1])
    expect Fs.files[log_path] == whole
  }
}

test "damage to any change, even the last, isn't taken for the end of the log" {
  ends = write_sample()
  for at in 0..ends[1].size {
    Fs.files[log_path][at] ^= 1
    if at < start.size {
      expect read_all() fails Damage.not_a_log
    } else if at < ends[0].size {
      expect read_all() fails Damage.bad_change(1)
    } else {
      expect read_all() fails Damage.bad_change(2)
    }

    Fs.files[log_path][at] ^= 1
  }
}

test "a change is known to have been saved even if its receipt is wiped out with it" {
  ends = write_sample()
  for at in ends[1].size - 8..Fs.files[log_path].size { Fs.files[log_path][at] = 0 }
  expect read_all() fails Damage.bad_change(2)
}

test "in a log from before receipts, only a change that's cut short is taken to be torn" {
  end = write_old_sample()
  whole = copy Fs.files[log_path]
  for at in end.last_frame_at..end.size {
    Fs.files[log_path] = copy whole
    Fs.files[log_path][at] ^= 1
    expect read_all() fails Damage.bad_change(2)

    Fs.files[log_path] = copy whole[..at]
    expect read_all().0 == sample_changes()[..1]
  }
}

test "whatever bytes are lost or inserted, a change that's still whole is read, or it's damage" {
  set_time_limit(300s)
  (whole, written) = varied_log(each(Receipts.all))
  expect count_read(whole) == written.size
  for_each_shift(whole, log => if count_read(log) is some(count) {
    expect not written[count..].any(frame => log.contains(frame))
  })
}

test "whatever bytes are lost or inserted, a log that still has its end is all read, or it's damage" {
  set_time_limit(300s)
  (whole, written) = varied_log(:every_one)
  ending = whole.last_items(frames.header_size + receipt_size)
  for_each_shift(whole, log => if log.ends_with(ending) and count_read(log) is some(count) {
    expect count == written.size
  })
}

// The first change moves the second across a sector's edge, a byte at a time.
test "whichever sectors of a change a power cut loses, it's an unfinished write and not damage" {
  set_time_limit(120s)
  io.make_folders("store")
  for padding in 1..=sector_size {
    io.remove(log_path)
    create("store")
    first = open("store").append(start, :made([same("a", "b".repeat(padding))]))
    second = open("store").append(first, :made(List.filled_by(50, n => same("c{n}", "d{n}"))))
    written = copy Fs.files[log_path][..second.size]

    (at, size) = (second.last_frame_at, second.size)
    edges = [at]
      + List.filled_by(
        (size - 1) / sector_size - at / sector_size,
        n => (at / sector_size + n + 1) * sector_size,
      )
      + [size]
    for lost in 1..1 << (edges.size - 1) {
      var torn = copy written
      for piece in 0..edges.size - 1 {
        if (lost >> piece) % 2 == 0 { continue }
        for each in edges[piece]..edges[piece + 1] { torn[each] = 0 }
      }

      for edge in edges { expect count_read(torn[..edge]) == 1 }
    }
  }
}
