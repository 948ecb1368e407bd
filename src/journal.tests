import system { FakeDisk }
import ./helpers { different, same }

with Fs, Disk, FileInfo, FileControl = FakeDisk.new()

const log_path = "store/claims.log"

fn sample_changes() -> List<Change> {
  [
    :made([same("a", "b"), different("b", "c")]),
    :withdrawn(Withdrawal { number: 1, stated: same("a", "b"), reason: "misread" }),
  ]
}

// Returns the position after each change.
fn write_sample() -> List<Position> {
  io.make_folders("store")
  create("store")
  var ends: List<Position> = [start]
  for at, change in sample_changes() { ends.push(open("store").append(ends[at], change)) }
  ends.split_off(1)
}

fn read_all() -> (List<Change>, Position) {
  var changes = List<Change>()
  end = open("store").read_from(start, (_, change) => changes.push(change))
  (changes, end)
}

test "changes read back in order" {
  ends = write_sample()
  expect read_all() == (sample_changes(), ends[1])
  expect ends[1].change_count == 2 and ends[1].claim_count == 2
}

// What a writer does: it reads to the end, secures that, and appends.
fn write(change: Change) {
  end = read_all().1
  open("store").secure(end, is_witnessed: false)
  _ = open("store").append(end, change)
}

test "a change whose receipt is torn is kept, and gets a new one" {
  ends = write_sample()
  whole = copy Fs.files[log_path]
  is_witnessed = each(false, true)
  for size in ends[1].size..whole.size {
    Fs.files[log_path] = copy whole[..size]
    expect read_all() == (sample_changes(), ends[1])

    open("store").secure(ends[1], is_witnessed)
    expect Fs.files[log_path] == whole
  }
}

// Writes the sample as it was written before there were receipts, and returns its end.
fn write_old_sample() -> Position {
  var log = copy signature.bytes, end = start
  for change in sample_changes() {
    payload = bytes.encode(Entry { previous: end.last_checksum, change })
    log.extend(frames.encode(end.size, payload))
    end = end.after(change, end.size, payload)
  }

  Fs.files[log_path] = log
  end
}

test "a log from before receipts is read, and added to" {
  end = write_old_sample()
  expect read_all() == (sample_changes(), end)

  write(:made([same("c", "d")]))
  expect read_all().0 == sample_changes() + [:made([same("c", "d")])]
}

test "the start of one log isn't joined to the rest of another" {
  _ = write_sample()
  io.make_folders("other")
  create("other")
  _ = open("other").append(start, :made([same("x", "y"), different("y", "z")]))
  io.open_to_write(log_path).write_at(0, io.read("other/claims.log"))
  expect read_all() fails Damage.bad_change(2)
}

test "a log that's written over isn't added to or cut, even if it keeps its size and time" {
  ends = write_sample()
  whole = copy Fs.files[log_path]
  Fs.files[log_path].truncate(ends[1].last_frame_at)
  Fs.files[log_path].grow_to(whole.size, 0)
  var log = open("store")
  expect log.read_from(start, (_, _) => {}) == ends[0]

  before = io.stat(log_path)
  Fs.files[log_path] = copy whole
  expect io.stat(log_path) == before
  expect log.append(ends[0], :made([same("c", "d")])) fails io.Error { reason: :changed, .. }
  expect log.cut_after_receipt(ends[0]) fails io.Error { reason: :changed, .. }
  expect Fs.files[log_path] == whole
}
