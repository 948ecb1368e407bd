import random
import system { FakeDisk }
import ./claims { Kind }
import ./helpers { Pool, different, nth_record, same }
import ./layer
import ./lockstep
import ./model { Model, Name, Source, make_claim }
import ./workspace

with Fs, Disk, FileInfo, FileControl = FakeDisk.new()

// Each step opens the store again, as a command does.
type Step =
  | link(Name, Name)
  | add(List<(Kind, Name, Name, Source)>)
  | withdraw(which: u8)
  | revise(mask: u8, List<(Kind, Name, Name, Source)>)
  | restore(which: u8)
  | seal
  | rebuild_all
  | lose_layer(which: u8)

// Adds all of the batch, or none if a claim is refused.
fn add_to_both(edit expected: Model, batch: [Claim]) {
  var opened = open("store", :read_write), then = copy expected
  for stated in batch {
    proposal = opened.propose(stated) catch workspace.Refusal(_) {
      expect then.refuses(stated)
      return
    }

    if then.number_of(stated) is some(number) {
      expect proposal == :already_stands(number)
    } else {
      expect not then.refuses(stated)
      expect proposal == :accepted(then.make(stated))
    }
  }

  opened.commit()
  expected = then
}

fn take_step(edit expected: Model, step: Step) {
  match step {
    :link(one, other) => if make_claim(:same, one, other, :will) is some(stated) {
      add_to_both(edit expected, [stated])
    }
    :add(batch) =>
      add_to_both(edit expected, batch.filter_map(it => make_claim(it.0, it.1, it.2, it.3)))
    :withdraw(which) => if expected.count() > 0 {
      lockstep.withdraw(edit expected, Int(which) % expected.count() + 1)
    }
    :revise(mask, batch) => {
      chosen = expected.standing().filter(((number, _)) => (mask >> (number % 8)) % 2 == 1)
      _ = lockstep.revise(edit expected, model.Plan {
        claims: batch.filter_map(it => make_claim(it.0, it.1, it.2, it.3)),
        numbers: chosen.map(((number, _)) => number),
        sources: [],
      })
    }
    :restore(which) => if expected.count() > 0 {
      lockstep.restore(edit expected, Int(which) % expected.count() + 1)
    }
    :seal => {
      var opened = open("store", :read_write)
      _ = opened.seal()
    }
    :rebuild_all => _ = rebuild_layers("store")
    :lose_layer(which) => {
      names = io.list_names("store").filter(name => name != journal.file_name)
      if not names.is_empty() { io.remove("store/{names[Int(which) % names.size]}") }
    }
  }
}

fn expect_clusters_at(records: [Record], expected: Model) {
  expect open_and_verify().standing_count == expected.standing().size
  expect_lookups_at(records, expected)
}

fn expect_lookups_at(records: [Record], expected: Model) {
  var opened = open("store", :read_only)
  for record in records {
    found = opened.cluster_of(record)
    expect found.records.keys().sorted().join(" ") == expected.records_with(record).join(" ")
    expect found.numbered().map(it => (Int(it.number), it.stated)) == expected.claims_about(record)
  }
}

const six_records: List<Record> = ["a", "b", "c", "d", "e", "f"]

fn expect_clusters_of(expected: Model) { expect_clusters_at(six_records, expected) }

test "clusters read from the files equal those rebuilt from the standing claims" (
  steps: List<Step>,
) {
  set_time_limit(120s)
  create("store")
  var expected = Model.new()
  for step in steps {
    take_step(edit expected, step)
    expect_clusters_of(expected)
  }
}

const large_pool = Pool { record_count: 150, source_count: 1, different_one_in: 6 }

// Makes a claim, imports a few or withdraws one, and returns the claims that it tried.
fn change_at_random(edit expected: Model, edit rng: random.Rng) -> List<Claim> {
  if rng.below(5) < 2 and rng.choice(expected.standing()) is some((number, stated)) {
    lockstep.withdraw(edit expected, number)
    return [stated]
  }

  batch = List.filled_by(if rng.below(4) == 0 { 4 } else { 1 }, _ => large_pool.draw(edit rng))
  add_to_both(edit expected, batch)
  batch
}

fn layers_named(kind: Str) -> List<Text> {
  io.list_names("store").filter(name => name.starts_with(kind))
}

type Seed = Int where 0 <= it < 32

// Nothing here asks for a seal. The second one folds overlays that hide parts of the first.
test "the clusters of 150 records match the model's through two automatic seals" (seed: Seed) {
  set_time_limit(300s)
  create("store")
  everyone = List.filled_by(large_pool.record_count, number => nth_record(number))
  var rng = random.new(seed), expected = Model.new(), seal_count = 0
  for step in 0..400 {
    snapshots = layers_named("snapshot")
    tried = change_at_random(edit expected, edit rng)
    if step == 80 and rng.choice(layers_named("overlay")) is some(lost) {
      io.remove("store/{lost}")
    }

    expect_clusters_at([tried[0].first, tried[0].second], expected)
    if layers_named("snapshot") != snapshots {
      expect layers_named("overlay").is_empty()
      expect_clusters_at(everyone, expected)
      seal_count += 1
      if seal_count == 2 { break }
    }
  }

  expect seal_count == 2
}

// Makes a store that has a snapshot and an overlay, and returns its model.
fn sample_store() -> Model {
  create("store")
  var expected = Model.new()
  add_to_both(edit expected, [same("a", "b"), same("b", "c"), different("d", "e")])
  take_step(edit expected, :seal)
  take_step(edit expected, :withdraw(0))
  expected
}

fn open_and_verify() -> Census { open("store", :read_only).verify() }

fn read_cluster(record: Record) -> Cluster {
  var opened = open("store", :read_only)
  opened.cluster_of(record)
}

test "verify notices any changed byte, and no lookup gives a wrong cluster" {
  set_time_limit(120s)
  _ = sample_store()
  right = ["a", "b", "d"].map(record => (record, read_cluster(record)))
  for name in io.list_names("store") {
    path = "store/{name}"
    for at in 0..Fs.files[path].size {
      Fs.files[path][at] ^= 0x10
      expect open_and_verify() fails _
      for (record, expected) in right {
        found = read_cluster(record) catch _ { continue }
        expect found == expected
      }

      Fs.files[path][at] ^= 0x10
    }
  }
}

test "a writer names the damaged change under the layers, and a reader gets past one bad byte" {
  set_time_limit(120s)
  _ = sample_store()
  (end, right) = (open("store", :read_only).end, read_cluster("b"))
  var starts = List<Size>()
  open("store", :read_only).each_change((before, _) => starts.push(before.size))

  whole = copy Fs.files["store/claims.log"]
  width = each(1, 20)
  for at in 0..end.size {
    Fs.files["store/claims.log"] = copy whole
    for spoiled in at..min(at + width, end.size) { Fs.files["store/claims.log"][spoiled] ^= 0x10 }
    if at < journal.start.size {
      expect open("store", :read_write) fails Damage.not_a_log
      continue
    }

    number = starts.count(start => start <= at)
    expect open("store", :read_write) fails Damage.bad_change(found) and found == number
    if width == 1 { expect read_cluster("b") == right }
  }
}

type Links = List<(Name, Name)> where it.size <= 4

// Makes a new store with a change for each link. Names of one length make frames of one size.
fn store_of(links: Links) {
  io.remove_tree("store")
  create("store")
  var expected = Model.new()
  for (one, other) in links { take_step(edit expected, :link(one, other)) }
}

fn can_open(access: Access) -> Bool {
  _ = open("store", access) catch Damage(_) { return false }
  true
}

fn reads_from_the_start() -> Bool {
  open("store", :read_only).each_change((_, _) => {}) catch Damage(_) { return false }
  true
}

test "whatever is written over a log, a writer accepts it just if it all reads back" (
  theirs: Links,
  ours: Links,
) {
  set_time_limit(120s)
  store_of(theirs)
  other = io.read("store/claims.log")
  store_of(ours)
  whole = io.read("store/claims.log")
  for at in 0..=min(other.size, whole.size) by 5 {
    for log in [concat([other[..at], whole[at..]]), concat([whole[..at], other[at..]])] {
      Fs.files["store/claims.log"] = log
      is_readable = reads_from_the_start()
      expect can_open(:read_write) == is_readable
    }
  }
}

test "verify notices a well-formed snapshot that lacks, repeats or changes a cluster" {
  _ = sample_store()
  end = open("store", :read_only).end
  right = ["b", "d", "e"].map(record => read_cluster(record))
  var changed = copy right
  changed[0].claims[same("c", "b")] = 1
  wrong = each(copy right[1..], right + [right[0]], changed)
  _ = stack.replace_all("store", end, put => for stored in wrong { put(stored) })
  expect open_and_verify() fails Problem.clusters_differ
}

// Replaces the sample's overlay, which should have a alone, and b with c.
fn write_overlay(clusters: [Cluster]) {
  span = layer.open("store", "overlay-00000002").span()
  layer.write("store", "overlay-00000002", span, put => for stored in clusters { put(stored) })
}

fn unlinked_pair() -> Cluster { Cluster { records: Set.of(["a", "f"]), claims: Map() } }

test "verify notices a record that's left in its old cluster, or joined by no claim" {
  _ = sample_store()
  (left_behind, joined) = ([read_cluster("b")], [read_cluster("b"), unlinked_pair()])
  write_overlay(if each(true, false) { left_behind[..] } else { joined[..] })
  expect read_cluster("a").records.size > 1
  expect open_and_verify() fails Problem.clusters_differ
}

test "whatever clusters an overlay has, verify passes only if every lookup is right" {
  set_time_limit(120s)
  _ = sample_store()
  everyone: List<Record> = ["a", "b", "c", "d", "e", "f"]
  right = everyone.map(record => read_cluster(record))
  var snapshot = layer.open("store", "snapshot-00000001")
  stale = snapshot.find(:record("a")) else panic("a was sealed")
  pool = [right[0], right[1], right[3], right[5], stale, Cluster.alone("d"), unlinked_pair()]

  for choice in 0..1 << pool.size {
    var chosen = List<Cluster>()
    for at, stored in pool {
      if (choice >> at) % 2 == 1 { chosen.push(stored) }
    }

    write_overlay(chosen)
    has_overlap = everyone.any(record => chosen.count(stored => stored.records.has(record)) > 1)
    if has_overlap or everyone.map(record => read_cluster(record)) != right {
      expect open_and_verify() fails Problem.clusters_differ
    } else {
      expect open_and_verify() == Census { cluster_count: 3, standing_count: 2 }
    }
  }
}

test "with the log alone, a changed byte is an error, unless it's in the last receipt" {
  set_time_limit(120s)
  expected = sample_store()
  for name in io.list_names("store") {
    if name != journal.file_name { io.remove("store/{name}") }
  }

  whole = copy Fs.files["store/claims.log"]
  changes_end = open("store", :read_only).end.size
  for at in 0..whole.size {
    Fs.files["store/claims.log"][at] ^= 0x10
    if at < changes_end {
      for access in Access.all { expect open("store", access) fails Damage(_) }
    } else {
      expect open_and_verify() fails Problem.unfinished_write
      expect open("store", :read_only).compare_with_rebuild().standing_count
        == expected.standing().size
      expect_lookups_at(six_records, expected)
    }

    Fs.files["store/claims.log"][at] ^= 0x10
    expect Fs.files["store/claims.log"] == whole
  }
}

test "an overlay under a snapshot's name isn't taken for all of the clusters" {
  _ = sample_store()
  io.rename("store/overlay-00000002", "store/snapshot-00000002")
  expect read_cluster("d") fails layer.Damaged { name: "snapshot-00000002" }
}

test "a well-formed change that the rules don't allow is damage" {
  _ = sample_store()
  allowed = Withdrawal { number: 2, stated: same("b", "c"), reason: none }
  change = each<Change>(
    :made([same("d", "e")]),
    :withdrawn(Withdrawal { number: 1, stated: same("a", "b"), reason: none }),
    :withdrawn(Withdrawal { number: 3, stated: same("b", "c"), reason: none }),
    :revised(Revision { withdrawals: [allowed], made: [same("d", "e")] }),
    :revised(Revision { withdrawals: [allowed, allowed], made: [] }),
    :revised(Revision {
      withdrawals: [Withdrawal { ..allowed, number: 4 }],
      made: [same("b", "c")],
    }),
  )
  end = open("store", :read_only).end
  _ = journal.open("store").append(end, change)
  expect read_cluster("b") fails Damage.bad_change(3)
  expect rebuild_layers("store") fails Damage(_)
}

test "a claim that the clusters lack isn't withdrawn" {
  _ = sample_store()
  var opened = open("store", :read_write)
  expect opened.withdraw_all([
    Withdrawal { number: 1, stated: same("a", "b"), reason: none },
  ]) fails Problem.clusters_differ
}

fn log_change(change: Change) {
  end = open("store", :read_only).end
  _ = journal.open("store").append(end, change)
}

fn restoration_of(number: Number, stated: Claim) -> Change {
  :restored(Restoration { number, stated, reason: none })
}

test "a replay and a rebuild both give a restored claim its own number" {
  var expected = sample_store()
  log_change(restoration_of(1, same("a", "b")))
  _ = expected.restore(1)
  expect_clusters_of(expected)

  add_to_both(edit expected, [same("e", "f")])
  _ = rebuild_layers("store")
  expect_clusters_of(expected)
}

test "restoring a claim that stands, was never made or would be refused is damage" {
  var expected = sample_store()
  add_to_both(edit expected, [different("a", "c")])
  log_change(
    each(
      restoration_of(2, same("b", "c")),
      restoration_of(5, same("e", "f")),
      restoration_of(1, same("a", "b")),
    )
  )
  expect read_cluster("b") fails Damage.bad_change(4)
  expect rebuild_layers("store") fails Damage(_)
}

test "verify and rebuild notice a restoration that gives a number to another claim" {
  _ = sample_store()
  log_change(restoration_of(each(1, 2), same("e", "f")))
  expect open_and_verify() fails Damage.bad_change(3)
  expect rebuild_layers("store") fails Damage.bad_change(3)
}
