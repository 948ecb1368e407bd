// A store is a folder with a log, and layers that hold the log's clusters. A command opens it,
// which takes the folder's lock, and reads and changes the clusters through a View.
//
// A change has happened once it's in the log. Its overlay is written afterwards, and if that's cut
// short, the next command replays the change from the log.
import io
import ./claims { Claim, Number, Record, Remark }
import ./cluster { Cluster }
import ./journal { Change, Damage, Journal, Position, Restoration, Revision, Withdrawal }
import ./layer { lookups_match }
import ./layering { Files }
import ./rebuild
import ./stack
import ./standing { Standing }
import ./view { View }
import ./workspace { Refusal }

part store/layers

// A rehearsal makes a writer's checks, so that it fails where a writer would, but it only reads.
pub type Access = read_only | rehearsal | read_write

pub type Store {
  lock: io.Lock,
  log: Journal,
  end: Position,  // Where the log ends.
  view: View,     // The clusters as of `end`, with `retracted` withdrawn and `proposed` added.
  retracted: List<Withdrawal> = [],
  proposed: List<Claim> = [],
}

// Whether the view shows the claims that stand in the log and aren't retracted, and then the
// proposed ones.
spec fn Store.shows(self, files: Files, logged: Standing) -> Bool {
  kept = view.after_withdrawals(logged, @retracted)
  @view.shows(files, kept.plus_all(@proposed, @end.claim_count))
}

pub type Problem =
  | no_store
  | already_a_store
  | no_such_claim(Number)
  | clusters_differ
  | unfinished_write

pub fn create(folder: Path) {
  io.make_folders(folder)
  if stack.changes_witnessed(folder) > 0 { fail Problem.already_a_store }
  journal.create(folder) catch io.Error { reason: :exists, .. } { fail Problem.already_a_store }
}

// Waits for the folder's lock, which has to be kept for as long as the log is used.
fn open_log(folder: Path, access: Access) -> (io.Lock, Journal) {
  if not io.exists("{folder}/{journal.file_name}") {
    if io.exists(folder) and stack.changes_witnessed(folder) > 0 { fail Damage.out_of_step }
    fail Problem.no_store
  }

  lock = io.lock("{folder}/", shared: access is not :read_write)
  (lock, journal.open(folder))
}

pub fn open(folder: Path, access: Access) -> Store {
  // All but a reader have been through all of the log: they check its start, and read on from
  // there.
  claim if succeeds and access is not :read_only {
    any Journal.check_up_to(_, checked) returned _ {
      any Journal.read_from(_, from, _) returned end { from == checked and end == result.end }
    }
  }

  var (lock, log) = open_log(folder, access)
  var current = View(stack.open(folder))
  layers_end = current.layers.end()
  if not log.reaches(layers_end) {
    _ = log.read_from(journal.start, (_, _) => {})  // If the cause is damage, this says where.
    fail Damage.out_of_step
  }

  // The layers can answer a reader, but a change is only safe in a log that can be read up to it.
  if access is not :read_only { log.check_up_to(layers_end) }

  end = log.read_from(layers_end, (before, change) => current.replay(before, change))
  check_end(log, end, stack.changes_witnessed(folder))
  if access is :read_write { log.secure(end, is_witnessed: end == layers_end) }
  Store { lock, log, end, view: current }
}

// Checks that a log that could be read as far as `end` has the changes that the layers were made
// from, and warns of any bytes after that.
fn check_end(log: Journal, end: Position, witnessed: Size) {
  if end.change_count < witnessed { fail Damage.out_of_step }

  // A copy of the log that was cut short looks just like one that a crash tore, so the user is
  // told.
  size = log.leftover_size(end)
  if size == 0 { return }
  io.print_error(
    "warning: {journal.file_name} ends with {size.with_noun("byte", "bytes")} of an unfinished "
      + "write. Unless a command was interrupted, the file is damaged or was cut short"
  )
}

// How many numbers the log has given out.
pub fn Store.claim_count(self) -> Size { @end.claim_count }

pub fn Store.cluster_of(edit self, record: Record) -> Cluster { @view.cluster_of(record) }

// The clusters that these records are in, each of them once.
pub fn Store.clusters_of(edit self, records: Set<Record>) -> List<Cluster> {
  var found = List<Cluster>(), seen = Set<Record>()
  for record in records {
    if seen.has(record) { continue }
    its_cluster = @cluster_of(record)
    seen.add_all(its_cluster.records)
    found.push(its_cluster)
  }

  found
}

// The number of the standing claim that says the same thing from the same source.
pub fn Store.number_of(edit self, stated: Claim) -> Number? { @view.number_of(stated) }

pub type Proposal = accepted(Number) | already_stands(Number)

// Adds a claim to those that `commit` will save, or fails with a Refusal.
pub fn Store.propose(edit self, stated: Claim) -> Proposal {
  // A claim has the same number in the view as a replay of the log will give it.
  claim every files: Files {
    every logged: Standing {
      if (old self).shows(files, logged) and lookups_match(files) and succeeds {
        @shows(files, logged)
      }
    }
  }

  claim if succeeds and result is :accepted(number) {
    @proposed == old @proposed + [stated] and number == @end.claim_count + @proposed.size
  }

  if @view.number_of(stated) is some(number) { return :already_stands(number) }

  number = @end.new_number(@proposed.size)
  @view.add(stated, number)
  @proposed.push(stated)
  :accepted(number)
}

fn Store.has_unsaved(self) -> Bool { not @retracted.is_empty() or not @proposed.is_empty() }

// Has `commit` save these withdrawals, of claims that stand in the log, before any new claims.
pub fn Store.retract(edit self, take withdrawals: List<Withdrawal>) {
  require not @has_unsaved()
  claim if succeeds { @retracted == old withdrawals }
  claim every files: Files {
    every logged: Standing {
      if (old self).shows(files, logged) and lookups_match(files) and succeeds {
        view.all_stand(logged, @retracted) and @shows(files, logged)
      }
    }
  }

  if not @view.withdraw_all(withdrawals) { fail Problem.clusters_differ }
  @retracted = withdrawals
}

// Saves all that has been retracted and proposed, or none of it.
pub fn Store.commit(edit self) {
  claim before Journal.append(_, end, change) {
    end == old @end
      and change.withdrawals() == old @retracted
      and change.new_claims() == old @proposed
  }

  // A replay of the change will give the clusters that the view has.
  claim before Journal.append(_, end, change) {
    every files: Files {
      every logged: Standing {
        if (old self).shows(files, logged) {
          (old @view).shows(files, view.after_change(logged, end, change))
        }
      }
    }
  }

  claim if succeeds and (old self).has_unsaved() { Journal.append returned _ }

  if @has_unsaved() {
    (withdrawals, made) = (replace(edit @retracted, []), replace(edit @proposed, []))
    change: Change = if withdrawals.is_empty() {
      :made(made)
    } else {
      :revised(Revision { withdrawals, made })
    }

    @end = @log.append(@end, change)
  }

  @update_layers()
}

// Withdraws a claim and returns it, or returns none if it has already been withdrawn.
pub fn Store.withdraw(edit self, number: Number, reason: Remark?) -> Claim? {
  require not @has_unsaved()

  // Only the claim that stands with this number is withdrawn, and that's in the log on return.
  claim before Journal.append(_, _, change) {
    change is :withdrawn(withdrawal) and withdrawal.number == number and every files: Files {
      every logged: Standing {
        if (old self).shows(files, logged) and lookups_match(files) {
          logged.numbers.get(withdrawal.stated) == number
        }
      }
    }
  }

  claim if succeeds and result is some(stated) {
    any Journal.append(_, _, change) returned _ {
      change == :withdrawn(Withdrawal { number, stated, reason })
    }
  }

  if number > @end.claim_count { fail Problem.no_such_claim(number) }
  var withdrawn: Claim? = none
  if @view.find(number) is some(stated) and @view.withdraw(stated, number) {
    @end = @log.append(@end, :withdrawn(Withdrawal { number, stated, reason }))
    withdrawn = stated
  }

  @update_layers()
  withdrawn
}

// Makes a claim stand again under the number that it was given, unless it or a repeat of it stands.
// It fails with a Refusal where a new claim would.
pub fn Store.restore(edit self, restoration: Restoration) -> Proposal {
  require not @has_unsaved()

  // It logs just this restoration, and only if the claim neither stands nor clashes with any that
  // do.
  claim before Journal.append(_, end, change) {
    end == old @end and change == :restored(restoration) and every files: Files {
      every logged: Standing {
        if (old self).shows(files, logged) and lookups_match(files) {
          logged.number_of(restoration.stated) is none and not logged.refuses(restoration.stated)
        }
      }
    }
  }

  claim if succeeds {
    match result {
      :accepted(number) => number == restoration.number and Journal.append returned _
      :already_stands(_) => Journal.append never called
    }
  }

  claim every files: Files {
    every logged: Standing {
      if (old self).shows(files, logged) and lookups_match(files) {
        (if succeeds and result is :already_stands(number) {
          logged.number_of(restoration.stated) == number
        })
          and if fails Refusal(refusal) {
            logged.refuses(restoration.stated) and refusal.explains(restoration.stated, logged)
          }
      }
    }
  }

  // The view gets the claim under the same number as a replay will give it.
  claim before View.add(_, stated, number) {
    stated == restoration.stated and number == restoration.number
  }

  claim before Journal.append(_, _, _) { View.add returned _ }

  // It uses up no number.
  claim @end.claim_count == old @end.claim_count

  var outcome = Proposal.accepted(restoration.number)
  if @view.number_of(restoration.stated) is some(number) {
    outcome = :already_stands(number)
  } else {
    @view.add(restoration.stated, restoration.number)
    @end = @log.append(@end, :restored(restoration))
  }

  @update_layers()
  outcome
}

pub data Census { cluster_count: Size, standing_count: Size }

pub const distrust_advice = "claims.log has an unfinished write, so changes may have been lost. A "
  + "backup like this shouldn't be trusted. If a command was interrupted, rebuild clears it"

// Fails unless all of the log can be read, and the stored clusters match it.
pub fn Store.verify(self) -> Census {
  // The log has been read from its start, and nothing is left over where that stopped.
  claim if succeeds {
    any Journal.read_from(_, from, _) returned end {
      from == journal.start
        and any Journal.leftover_size(_, at) returned size { at == end and size == 0 }
    }
  }

  is_unfinished = @log.leftover_size(@end) > 0
  census = @compare_with_rebuild() catch damage {
    // Both are reported, since rebuild may not mend this one.
    if is_unfinished { io.print_error(distrust_advice) }
    fail damage
  }

  if is_unfinished { fail Problem.unfinished_write }
  census
}

// Reads every file, and fails unless the stored clusters are exactly those that the log gives.
pub fn Store.compare_with_rebuild(self) -> Census {
  rebuilt = rebuild.from_log(@log)
  if rebuilt.end != @end { fail Damage.bad_change(rebuilt.end.change_count + 1) }
  @view.layers.check()

  var unseen = Set<Record>()  // The first record of each rebuilt cluster.
  rebuilt.work.each_cluster(each => _ = unseen.add(each.records.key_at(0)))
  census = Census { cluster_count: unseen.size, standing_count: rebuilt.standing_count }
  @view.each_findable(stored => {
    record = stored.records.key_at(0)
    if rebuilt.work.holds(record) {
      right = rebuilt.work.cluster_of(record)
      if stored != right or not unseen.swap_remove(right.records.key_at(0)) {
        fail Problem.clusters_differ
      }
    } else if stored != Cluster.alone(record) {
      fail Problem.clusters_differ
    }
  })

  if not unseen.is_empty() { fail Problem.clusters_differ }
  census
}

// Visits every change, oldest first, with the position before it.
pub fn Store.each_change(self, visit: fn(Position, Change)) {
  {
    reached = @log.read_from(journal.start, visit)
    if reached != @end { fail Damage.bad_change(reached.change_count + 1) }
  } catch Damage(damage) {
    @log.check_untouched()  // A log that has been added to since it was opened isn't damaged.
    fail damage
  }
}
