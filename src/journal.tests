import system { FakeDisk }
import ./helpers { different, same }

with Fs, Disk, FileInfo, FileControl = FakeDisk.new()

const log_path = "store/claims.log"

fn sample_changes() -> List<Change> {
  [
    :made([same("a", "b"), different("b", "c")]),
    :withdrawn(Withdrawal { number: 1, stated: same("a", "b"), reason: "misread" }),
  ]
}

// Returns the position after each change.
fn write_sample() -> List<Position> {
  io.make_folders("store")
  create("store")
  var ends: List<Position> = [start]
  for at, change in sample_changes() { ends.push(open("store").append(ends[at], change)) }
  ends.split_off(1)
}

fn read_all() -> (List<Change>, Position) {
  var changes = List<Change>()
  end = open("store").read_from(start, (_, change) => changes.push(change))
  (changes, end)
}

test "changes read back in order" {
  ends = write_sample()
  expect read_all() == (sample_changes(), ends[1])
  expect ends[1].change_count == 2 and ends[1].claim_count == 2
}

test "a torn last change is left out, and the next one takes its place" {
  ends = write_sample()
  whole = copy Fs.files[log_path]
  for size in ends[0].size..ends[1].size {
    Fs.files[log_path] = copy whole[..size]
    expect read_all().1 == ends[0]

    _ = open("store").append(ends[0], sample_changes()[1])
    expect Fs.files[log_path] == whole
  }
}

test "damage before the last change isn't taken for the end of the log" {
  ends = write_sample()
  for at in 0..ends[0].size {
    Fs.files[log_path][at] ^= 1
    if at < start.size {
      expect read_all() fails Damage.not_a_log
    } else {
      expect read_all() fails Damage.bad_change(1)
    }

    Fs.files[log_path][at] ^= 1
  }
}
