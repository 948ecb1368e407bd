// A store is a folder with a log, and layers that hold the log's clusters. A command opens it,
// which takes the folder's lock, and reads and changes the clusters through a View. A layer is a
// snapshot or an overlay.
//
// A change has happened once it's in the log. Its overlay is written afterwards, and if that's cut
// short, the next command replays the change from the log.
import io
import ./claims { Claim, Number, Record, Remark }
import ./cluster { Cluster }
import ./journal { Change, Damage, Journal, Position, Restoration, Revision, Withdrawal }
import ./layer { lookups_match }
import ./layering { Files }
import ./rebuild
import ./stack
import ./standing { Standing }
import ./view { View }
import ./workspace { Refusal }

part store/changing, store/layers

// A rehearsal makes a writer's checks, so that it fails where a writer would, but it only reads.
pub type Access = read_only | rehearsal | read_write

pub type Store {
  lock: io.Lock,
  log: Journal,
  end: Position,                // Where the log ends.
  unsaved: Change = :made([]),  // What `commit` will add to the log.
  view: View,                   // The clusters as of `end`, and then `unsaved`.
}

// Whether the view shows the claims that will stand once the unsaved change is in the log.
spec fn Store.shows(self, files: Files, logged: Standing) -> Bool {
  @view.shows(files, view.after_change(logged, @end, @unsaved))
}

pub type Problem =
  | no_store
  | already_a_store
  | no_such_claim(Number)
  | clusters_differ
  | unfinished_write

pub fn create(folder: Path) {
  io.make_folders(folder)
  if stack.changes_witnessed(folder) > 0 { fail Problem.already_a_store }
  journal.create(folder) catch io.Error { reason: :exists, .. } { fail Problem.already_a_store }
}

// Waits for the folder's lock, which has to be kept for as long as the log is used.
fn open_log(folder: Path, access: Access) -> (io.Lock, Journal) {
  if not io.exists("{folder}/{journal.file_name}") {
    if io.exists(folder) and stack.changes_witnessed(folder) > 0 { fail Damage.out_of_step }
    fail Problem.no_store
  }

  lock = io.lock("{folder}/", shared: access is not :read_write)
  (lock, journal.open(folder))
}

pub fn open(folder: Path, access: Access) -> Store {
  // All but a reader have been through all of the log: they check its start, and read on from
  // there.
  claim if succeeds and access is not :read_only {
    any Journal.check_up_to(_, checked) returned _ {
      any Journal.read_from(_, from, _) returned end { from == checked and end == result.end }
    }
  }

  var (lock, log) = open_log(folder, access)
  var current = View(stack.open(folder))
  layers_end = current.layers.end()
  if not log.reaches(layers_end) {
    _ = log.read_from(journal.start, (_, _) => {})  // If the cause is damage, this says where.
    fail Damage.out_of_step
  }

  // The layers can answer a reader, but a change is only safe in a log that can be read up to it.
  if access is not :read_only { log.check_up_to(layers_end) }

  end = log.read_from(layers_end, (before, change) => current.replay(before, change))
  check_end(log, end, stack.changes_witnessed(folder))
  if access is :read_write { log.secure(end, is_witnessed: end == layers_end) }
  Store { lock, log, end, view: current }
}

// Checks that a log that could be read as far as `end` has the changes that the layers were made
// from, and warns of any bytes after that.
fn check_end(log: Journal, end: Position, witnessed: Size) {
  if end.change_count < witnessed { fail Damage.out_of_step }

  // A copy that was cut short looks just like a log that a crash tore, so the user is told.
  size = log.leftover_size(end)
  if size == 0 { return }
  io.print_error(
    "warning: {journal.file_name} ends with {size.with_noun("byte", "bytes")} of an unfinished "
      + "write. Unless a command was interrupted, the file is damaged or was cut short"
  )
}

// How many numbers the log has given out.
pub fn Store.claim_count(self) -> Size { @end.claim_count }

pub fn Store.cluster_of(edit self, record: Record) -> Cluster { @view.cluster_of(record) }

// The clusters that these records are in, each of them once.
pub fn Store.clusters_of(edit self, records: Set<Record>) -> List<Cluster> {
  var found = List<Cluster>(), seen = Set<Record>()
  for record in records {
    if seen.has(record) { continue }
    its_cluster = @cluster_of(record)
    seen.add_all(its_cluster.records)
    found.push(its_cluster)
  }

  found
}

// The number of the standing claim that says the same thing from the same source.
pub fn Store.number_of(edit self, stated: Claim) -> Number? { @view.number_of(stated) }

pub data Census { cluster_count: Size, standing_count: Size }

pub const distrust_advice = "claims.log has an unfinished write, so changes may have been lost. A "
  + "backup like this shouldn't be trusted. If a command was interrupted, rebuild clears it"

// Fails unless all of the log can be read, and the stored clusters match it.
pub fn Store.verify(self) -> Census {
  // The log has been read from its start, and nothing is left over where that stopped.
  claim if succeeds {
    any Journal.read_from(_, from, _) returned end {
      from == journal.start
        and any Journal.leftover_size(_, at) returned size { at == end and size == 0 }
    }
  }

  is_unfinished = @log.leftover_size(@end) > 0
  census = @compare_with_rebuild() catch damage {
    // Both are reported, since rebuild may not mend this one.
    if is_unfinished { io.print_error(distrust_advice) }
    fail damage
  }

  if is_unfinished { fail Problem.unfinished_write }
  census
}

// Reads every file, and fails unless the stored clusters are exactly those that the log gives.
pub fn Store.compare_with_rebuild(self) -> Census {
  rebuilt = rebuild.from_log(@log)
  if rebuilt.end != @end { fail Damage.bad_change(rebuilt.end.change_count + 1) }
  @view.layers.check()

  var unseen = Set<Record>()  // The first record of each rebuilt cluster.
  rebuilt.work.each_cluster(:all_held, each => _ = unseen.add(each.records.key_at(0)))
  census = Census { cluster_count: unseen.size, standing_count: rebuilt.standing_count }
  @view.each_findable(stored => {
    record = stored.records.key_at(0)
    if rebuilt.work.holds(record) {
      right = rebuilt.work.cluster_of(record)
      if stored != right or not unseen.swap_remove(right.records.key_at(0)) {
        fail Problem.clusters_differ
      }
    } else if stored != Cluster.alone(record) {
      fail Problem.clusters_differ
    }
  })

  if not unseen.is_empty() { fail Problem.clusters_differ }
  census
}

// Visits every change, oldest first, with the position before it.
pub fn Store.each_change(self, visit: fn(Position, Change)) {
  {
    reached = @log.read_from(journal.start, visit)
    if reached != @end { fail Damage.bad_change(reached.change_count + 1) }
  } catch Damage(damage) {
    @log.check_untouched()  // A log that has been added to since it was opened isn't damaged.
    fail damage
  }
}
