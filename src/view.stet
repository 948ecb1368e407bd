// The store's clusters as one command sees them: the layers, with a workspace in front. A cluster
// is fetched into the workspace before it's read or changed.
import ./claims { Claim, Number, Record }
import ./cluster { Cluster }
import ./journal { Change, Damage, Position }
import ./stack { Stack }
import ./workspace { Workspace }

// The workspace has every cluster that has changed since the layers were written.
pub type View { pub readonly layers: Stack, work: Workspace }

pub fn View.new(take layers: Stack) -> View { View { layers, work: Workspace.new() } }

fn View.fetch(edit self, record: Record) {
  if @work.holds(record) { return }
  @work.load(@layers.find(:record(record)) else Cluster.alone(record))
}

pub fn View.cluster_of(edit self, record: Record) -> Cluster {
  @fetch(record)
  @work.cluster_of(record)
}

// The number of the standing claim that says the same thing from the same source.
pub fn View.number_of(edit self, stated: Claim) -> Number? {
  @fetch(stated.first)
  @work.cluster_of(stated.first).number_of(stated)
}

// Adds a claim that isn't standing yet, or fails with a Refusal.
pub fn View.add(edit self, stated: Claim, number: Number) {
  @fetch(stated.first)
  @fetch(stated.second)
  @work.add(stated, number)
}

// The newest claim that's stored with this number. It may have been withdrawn since.
pub fn View.find(edit self, number: Number) -> Claim? {
  @work.find(number) else @layers.find(:number(number))?.find(number)
}

// Withdraws a claim if it stands with this number, and returns whether it did.
pub fn View.withdraw(edit self, stated: Claim, number: Number) -> Bool {
  @fetch(stated.first)
  @fetch(stated.second)
  if @work.cluster_of(stated.first).claims.get(stated) != number { return false }

  @work.withdraw(stated)
  true
}

// Makes a change that's already in the log, after `before`.
pub fn View.replay(edit self, before: Position, change: Change) {
  damage = Damage.bad_change(before.change_count + 1)
  match change {
    :made(made) => for at, stated in made {
      @add(stated, before.claim_count + at + 1) catch workspace.Refusal(_) { fail damage }
    }
    :withdrawn(withdrawal) => if not @withdraw(withdrawal.stated, withdrawal.number) { fail damage }
  }
}

// Brings the layers up to `end`, which is where the log is after the view's changes.
pub fn View.write_overlay(edit self, end: Position) {
  if @layers.end() != end {
    @layers.add_overlay(end, put => @work.each_changed_cluster(put))
  }
}

// Returns the new snapshot's name.
pub fn View.seal(edit self) -> Text { @layers.seal() }

// Visits the current cluster of each record that a standing claim names.
pub fn View.each_cluster<E>(self, visit: fn(Cluster) fails E) {
  @work.each_cluster(each => if not each.claims.is_empty() { visit(each) })
  @layers.each_cluster(each => if not each.records.any(record => @work.holds(record)) {
    visit(each)
  })
}
