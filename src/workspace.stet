// The clusters that one command has in memory, and the rules for changing them. The caller loads
// the clusters of a claim's two records before it adds or withdraws the claim.
import ./claims { Claim, Number, Record }
import ./cluster { Cluster, Numbered }

pub type Workspace {
  clusters: Map<Int, Cluster> = Map(),
  homes: Map<Record, Int> = Map(),  // Each record's key in `clusters`.
  next_home: Int = 0,
  changed: Set<Int> = Set(),  // The homes of the clusters that differ from what was loaded.
}

// The chain that a refused link would have completed: `before`, the link, and then `after`. It runs
// from the objection's first record to its second.
pub data Clash { objection: Numbered, before: List<Numbered>, after: List<Numbered> }

pub type Refusal = claimed_different(Clash) | already_joined(chain: List<Numbered>)

pub fn Workspace.new() -> Workspace { Workspace {} }

pub fn Workspace.holds(self, record: Record) -> Bool { @homes.has(record) }

pub fn Workspace.cluster_of(self, record: Record) -> read Cluster { @clusters[@homes[record]] }

pub fn Workspace.find(self, number: Number) -> Claim? {
  for _, each in @clusters {
    if each.find(number) is some(stated) { return stated }
  }

  none
}

pub fn Workspace.each_cluster<E>(self, visit: fn(Cluster) fails E) {
  for _, each in @clusters { visit(each) }
}

pub fn Workspace.each_changed_cluster<E>(self, visit: fn(Cluster) fails E) {
  for home, each in @clusters {
    if @changed.has(home) { visit(each) }
  }
}

pub fn Workspace.load(edit self, take loaded: Cluster) {
  for record in loaded.records { @homes[record] = @next_home }
  @clusters[@next_home] = loaded
  @next_home += 1
}

// Adds a claim that isn't standing yet, or fails with a Refusal and changes nothing.
pub fn Workspace.add(edit self, stated: Claim, number: Number) {
  (first, second) = (@homes[stated.first], @homes[stated.second])
  match stated.kind {
    :same if first == second => @clusters[first].claims[stated] = number
    :same => @join(first, second, stated, number)
    :different if first == second => {
      fail Refusal.already_joined(chain_within(@clusters[first], stated.first, stated.second))
    }
    :different => for home in [first, second] { @clusters[home].claims[stated] = number }
  }

  @mark_changed(stated)
}

// The smaller cluster is the one that's searched and moved, so that n links take O(n log n) time.
fn Workspace.join(edit self, first: Int, second: Int, link: Claim, number: Number) {
  is_first_smaller = weight(@clusters[first]) < weight(@clusters[second])
  (small, large) = if is_first_smaller { (first, second) } else { (second, first) }
  if @clusters[small].objection_to(@clusters[large]) is some(objection) {
    fail Refusal.claimed_different(@clash(objection, link))
  }

  absorbed = @clusters.swap_remove(small) else panic("every home has a cluster")
  for record in absorbed.records { @homes[record] = large }
  @clusters[large].absorb(absorbed, link, number)
}

fn weight(of: Cluster) -> Int { of.records.size + of.claims.size }

fn Workspace.clash(self, objection: Numbered, link: Claim) -> Clash {
  (start, end) = (objection.stated.first, objection.stated.second)
  onward = if @homes[link.first] == @homes[start] { link } else { link.reversed() }
  Clash {
    objection,
    before: chain_within(@cluster_of(start), start, onward.first),
    after: chain_within(@cluster_of(end), onward.second, end),
  }
}

fn chain_within(within: Cluster, from: Record, to: Record) -> List<Numbered> {
  within.chain(from, to) else panic("a cluster's links join all of its records")
}

// Withdraws a standing claim. Only a link's own cluster is recomputed.
pub fn Workspace.withdraw(edit self, stated: Claim) {
  (first, second) = (@homes[stated.first], @homes[stated.second])
  match stated.kind {
    :same => if @clusters[first].unlink(stated) is some(far_side) { @load(far_side) }
    :different => for home in [first, second] { @clusters[home].claims.swap_remove(stated) }
  }

  @mark_changed(stated)
}

fn Workspace.mark_changed(edit self, by_claim: Claim) {
  @changed.add(@homes[by_claim.first])
  @changed.add(@homes[by_claim.second])
}
