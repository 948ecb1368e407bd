// A store is a folder with a log. A command opens it, which takes the folder's lock, and works on
// the clusters that it needs in a Workspace.
import io
import ./claims { Claim, Number, Record, Remark }
import ./cluster { Cluster, Numbered }
import ./journal { Change, Damage, Journal, Position, Withdrawal }
import ./workspace { Refusal, Workspace }

pub type Access = read_only | read_write

pub type Store {
  lock: io.Lock,
  log: Journal,
  end: Position,    // Where the log ends.
  work: Workspace,  // The clusters as of `end`, with `proposed` added.
  proposed: List<Claim> = [],
}

pub type Problem = no_store | already_a_store | no_such_claim(Number)

pub fn create(folder: Path) {
  io.make_folders(folder)
  journal.create(folder) catch io.Error { reason: :exists, .. } { fail Problem.already_a_store }
}

pub fn open(folder: Path, access: Access) -> Store {
  if not io.exists("{folder}/{journal.file_name}") { fail Problem.no_store }
  lock = io.lock("{folder}/", shared: access is :read_only)
  log = journal.open(folder)
  var work = Workspace.new()
  end = log.read_from(journal.start, (before, change) => replay(edit work, before, change))
  Store { lock, log, end, work }
}

fn replay(edit work: Workspace, before: Position, change: Change) {
  match change {
    :made(made) => for at, stated in made {
      fetch_both(edit work, stated)
      work.add(stated, before.claim_count + at + 1) catch _ {
        fail Damage.bad_change(before.change_count + 1)
      }
    }
    :withdrawn(withdrawal) => {
      fetch_both(edit work, withdrawal.stated)
      work.withdraw(withdrawal.stated)
    }
  }
}

fn fetch(edit work: Workspace, record: Record) {
  if not work.holds(record) { work.load(Cluster.alone(record)) }
}

fn fetch_both(edit work: Workspace, stated: Claim) {
  fetch(edit work, stated.first)
  fetch(edit work, stated.second)
}

pub fn Store.cluster_of(edit self, record: Record) -> Cluster {
  fetch(edit @work, record)
  @work.cluster_of(record)
}

pub type Proposal = accepted(Number) | already_stands(Number)

// Adds a claim to those that `commit` will save, or fails with a Refusal.
pub fn Store.propose(edit self, stated: Claim) -> Proposal {
  fetch_both(edit @work, stated)
  if @work.cluster_of(stated.first).number_of(stated) is some(number) {
    return :already_stands(number)
  }

  number = @end.claim_count + @proposed.size + 1
  @work.add(stated, number)
  @proposed.push(stated)
  :accepted(number)
}

// Saves all of the proposed claims, or none of them.
pub fn Store.commit(edit self) {
  if @proposed.is_empty() { return }
  @end = @log.append(@end, :made(replace(edit @proposed, [])))
}

// Withdraws a claim and returns it, or returns none if it has already been withdrawn.
pub fn Store.withdraw(edit self, number: Number, reason: Remark?) -> Claim? {
  require @proposed.is_empty()

  if number > @end.claim_count { fail Problem.no_such_claim(number) }
  stated = try @work.find(number)
  @work.withdraw(stated)
  @end = @log.append(@end, :withdrawn(Withdrawal { number, stated, reason }))
  stated
}
