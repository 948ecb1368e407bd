// Works out the clusters from the log alone. It adds just the claims that still stand, so it uses
// no layer and never splits a cluster.
import ./claims { Claim, Number, Record }
import ./cluster { Cluster }
import ./journal { Damage, Journal, Position }
import ./layering { Files }
import ./stack
import ./standing { Standing }
import ./workspace { Workspace }

pub data Rebuilt { work: Workspace, end: Position, standing_count: Size }

pub fn from_log(log: Journal) -> Rebuilt {
  (kept, end) = read_standing(log)
  Rebuilt { work: from_claims(kept), end, standing_count: kept.size }
}

// The claims that stand where the log ends, and that position.
fn read_standing(log: Journal) -> (Map<Number, Claim>, Position) {
  var kept = Map<Number, Claim>(), withdrawn = Map<Number, Claim>()
  end = log.read_from(journal.start, (before, change) => {
    damage = Damage.bad_change(before.change_count + 1)
    for each in change.withdrawals() {
      if not move_claim(edit kept, edit withdrawn, each.number, each.stated) { fail damage }
    }

    if change is :restored(each) {
      if not move_claim(edit withdrawn, edit kept, each.number, each.stated) { fail damage }
    }

    for at, stated in change.new_claims() { kept[before.new_number(at)] = stated }
  })

  (kept, end)
}

// Returns false unless `from` had this claim under this number.
fn move_claim(
  edit from: Map<Number, Claim>,
  edit to: Map<Number, Claim>,
  number: Number,
  stated: Claim,
) -> Bool {
  found = from.swap_remove(number) else return false
  if found != stated { return false }
  to[number] = found
  true
}

spec fn standing_of(kept: [MapEntry<Number, Claim>]) -> Standing {
  last = kept.last() else return Standing { numbers: SpecMap<Claim, Number>() }
  standing_of(kept[..kept.size - 1]).plus(last.value, last.key)
}

// Whether the workspace has every cluster that the claims make.
spec fn has_all_of(work: Workspace, truth: Standing) -> Bool {
  work.agrees_with(truth)
    and every stated, _ in truth.numbers { work.holds(stated.first) and work.holds(stated.second) }
}

fn from_claims(kept: Map<Number, Claim>) -> Workspace {
  claim if succeeds { has_all_of(result, standing_of(kept.entry_list())) }

  var work = Workspace.new()
  for at in 0..kept.size {
    invariant has_all_of(work, standing_of(kept.entry_list()[..at]))

    (number, stated) = (kept.key_at(at), kept.value_at(at))
    hold(edit work, stated.first)
    hold(edit work, stated.second)
    work.add(stated, number) catch _ { fail Damage.contradictory(number) }
  }

  work
}

fn hold(edit work: Workspace, record: Record) {
  claim work.holds(record)
  claim every truth: Standing {
    if has_all_of(old work, truth) { has_all_of(work, truth) }
  }

  claim every other: Record {
    if (old work).holds(other) { work.holds(other) }
  }

  if not work.holds(record) { work.load(Cluster.alone(record)) }
}

// Replaces the folder's layers by a snapshot of these clusters, and returns its name.
pub fn Rebuilt.save(self, folder: Path) -> Text {
  claim every files: Files {
    every truth: Standing {
      if succeeds and has_all_of(@work, truth) and layering.were_passed(files.of(result)) {
        layering.is_right(files, [result], truth)
      }
    }
  } by {
    layering.snapshot_is_right(files, result, truth)
  }

  stack.replace_all(folder, @end, put => @work.each_cluster(:all_held, put))
}
