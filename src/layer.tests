import random
import system { FakeDisk }
import ./claims { Claim }
import ./helpers { same }
import ./model { Name, make_claim }

with Fs, Disk, FileInfo, FileControl = FakeDisk.new()

const any_span = Span { from: journal.start, to: Position { ..journal.start, change_count: 7 } }

fn pair(number: Number) -> Cluster {
  link = same("baptism {number}", "will {number}")
  Cluster { records: Set.of([link.first, link.second]), claims: Map.of_pairs([(link, number)]) }
}

fn written(clusters: [Cluster]) -> Layer {
  write(".", "layer", any_span, put => for each in clusters { put(each) })
  open(".", "layer")
}

fn all_of(source: Layer) -> List<Cluster> {
  var found = List<Cluster>(), place = Place {}
  while source.read(place) is some((each, next)) {
    found.push(each)
    place = next
  }

  found
}

test "each cluster is found by its records and its claims, in a layer of any size" {
  clusters = List.filled_by(each(0, 1, 400), at => pair(at + 1))
  var opened = written(clusters)
  expect opened.span() == any_span
  expect all_of(opened) == clusters
  for at, stored in clusters {
    expect opened.find(:number(at + 1)) == stored
    for record in stored.records { expect opened.find(:record(record)) == stored }
  }

  expect opened.find(:record("stranger")) is none
  expect opened.find(:number(401)) is none
}

const alike_in_both_hashes: (Record, Record) = ("hhhhhhhhhhhhhhhhhhhhhh", "ljkkkjkhjjinjmkhhokjjh")

expect Key.record(alike_in_both_hashes.0).slot(0) == Key.record(alike_in_both_hashes.1).slot(0)

test "names with the same hash aren't confused" {
  (stored, alike) = each<(Record, Record)>(("plumless", "buckeroo"), alike_in_both_hashes)
  expect Key.record(stored).hash() == Key.record(alike).hash()
  var one = written([Cluster.alone(stored)])
  expect one.find(:record(alike)) is none

  var both = written([Cluster.alone(stored), Cluster.alone(alike)])
  expect both.find(:record(alike)) == Cluster.alone(alike)
}

// A cluster may be huge, so a lookup mustn't read one just to find that it lacks the key. With this
// many keys, some 32-bit hashes are alike by chance.
test "looking up a key that a layer lacks reads no cluster" {
  set_time_limit(120s)
  var rng = random.new(1)
  names = List.filled_by(400_000, _ => "r{rng.below(1 << 62)}")
  var big = Cluster.alone("plumless")
  for name in names[..200_000] { big.records.add(name) }
  var opened = written([big])
  Fs.files["layer"][frames.header_size] ^= 1

  expect opened.find(:record("plumless")) fails Damaged { name: "layer" }
  for at, name in names[200_000..] {
    expect opened.find(:record(name)) is none
    expect opened.find(:number(at + 1)) is none
  }
}

fn look_up_first() -> Cluster? {
  var opened = open(".", "layer")
  opened.find(:number(1))
}

test "every changed byte and every cut is noticed" {
  _ = written([pair(1)])
  whole = copy Fs.files["layer"]
  for at in 0..whole.size {
    Fs.files["layer"] = copy whole
    Fs.files["layer"][at] ^= 1
    expect look_up_first() fails Damaged { name: "layer" }

    Fs.files["layer"] = copy whole[..at]
    expect look_up_first() fails Damaged { name: "layer" }
  }
}

// Clusters whose numbers have one digit make frames of one size.
type Digit = Int where 1 <= it <= 9
type Digits = List<Digit> where it.size <= 3

fn pairs_of(numbers: Digits) -> List<Cluster> { Set.of(numbers).map(number => pair(number)) }

// What a layer says of each claim's number, or none where it reports damage.
fn answers() -> List<Cluster??> {
  List.filled_by(9, at => {
    var opened = open(".", "layer") catch Damaged(_) { return none }
    found = opened.find(:number(at + 1)) catch Damaged(_) { return none }
    some(found)
  })
}

fn fits(found: [Cluster??], right: [Cluster??]) -> Bool {
  for at, answer in found {
    if answer is not none and answer != right[at] { return false }
  }

  true
}

test "a mix of two layers answers as one of them does, or reports damage" (
  first: Digits,
  second: Digits,
) {
  set_time_limit(120s)

  // Generated draws are often equal, where real stamps are once in four billion.
  for stamp in [each(0, 1), 2] { Random.below.answer_next(stamp) }
  _ = written(pairs_of(first))
  (start, its_answers) = (io.read("layer"), answers())
  _ = written(pairs_of(second))
  (rest, own_answers) = (io.read("layer"), answers())

  for at in 0..min(start.size, rest.size) by 3 {
    Fs.files["layer"] = concat([start[..at], rest[at..]])
    found = answers()
    expect fits(found, its_answers) or fits(found, own_answers)
  }
}

fn in_order(of: Cluster) -> (List<Record>, List<Claim>, List<Number>) {
  (of.records.keys(), of.claims.keys(), of.claims.values())
}

// This is what `lookups_match`, `scans_match` and `were_passed` suppose, for the proofs.
test "a layer gives back just the clusters that it was given" (links: List<(Name, Name, Number)>) {
  var clusters = List<Cluster>()
  for (one, other, number) in links {
    link = make_claim(:same, one, other, :will) else continue
    if clusters.size < 3 or number % 2 == 0 { clusters.push(Cluster.alone(link.first)) }
    clusters[clusters.size - 1].absorb(Cluster.alone(link.second), link, number)
  }

  var opened = written(clusters)
  expect all_of(opened).map(each => in_order(each)) == clusters.map(each => in_order(each))
  for name in Name.all {
    holder = clusters.first_where(each => each.records.has(name.name))
    expect opened.find(:record(name.name)).map(each => in_order(each))
      == holder.map(each => in_order(each))
  }
}
