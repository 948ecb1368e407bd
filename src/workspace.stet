// The clusters that one command has in memory, and the rules for changing them. The caller loads
// the clusters of a claim's two records before it adds or withdraws the claim.
import ./claims { Claim, Number, Record }
import ./cluster { Cluster, Numbered }
import ./layering
import ./standing { Standing }

part proofs/workspace, workspace/adding, workspace/terms, workspace/withdrawing

pub type Workspace {
  clusters: Map<Int, Cluster> = Map(),
  homes: Map<Record, Int> = Map(),  // Each record's key in `clusters`.
  next_home: Int = 0,
  changed: Set<Int> = Set(),  // The homes of the clusters that differ from what was loaded.
}

pub fn Workspace.new() -> Workspace {
  claim result.is_sound()
  claim every truth: Standing { result.agrees_with(truth) }

  Workspace {}
}

pub fn Workspace.holds(self, record: Record) -> Bool { @homes.has(record) }

pub fn Workspace.cluster_of(self, record: Record) -> read Cluster { @clusters[@homes[record]] }

pub fn Workspace.find(self, number: Number) -> Claim? {
  for _, each in @clusters {
    if each.find(number) is some(stated) { return stated }
  }

  none
}

// A snapshot needs all of the clusters, and an overlay needs those that have changed.
pub type Selection = all_held | changed

pub fn Workspace.each_cluster<E>(self, which: Selection, visit: fn(Cluster) fails E) {
  claim every truth: Standing {
    if succeeds and @agrees_with(truth) {
      layering.passed_only_clusters_of(truth) and every record: Text {
        if @selects(which, record) { layering.passed_cluster_with(record) }
      }
    }
  }

  prove every truth: Standing {
    if @agrees_with(truth) {
      @is_sound() and every home, _ in @clusters { truth.has_cluster(@clusters[home]) }
    }
  } by {
    all_clusters_are_right(self, truth)
  }

  for home, each in @clusters {
    invariant every truth: Standing {
      if @agrees_with(truth) { layering.passed_only_clusters_of(truth) }
    }

    invariant every done, its_cluster in @clusters {
      if (which is :all_held or @changed.has(done)) and not _rest.has(done) {
        every record in its_cluster.records { layering.passed_cluster_with(record) }
      }
    }

    if which is :all_held or @changed.has(home) { each.pass_to(visit) }
  }
}

pub fn Workspace.load(edit self, take loaded: Cluster) {
  // This also covers a cluster that's out of date, as long as it fits with those that are held.
  claim if (old self).is_sound() and (old self).has_room_for(old loaded) { @is_sound() }

  claim every truth: Standing {
    if (old self).agrees_with(truth)
        and truth.has_cluster(old loaded)
        and (old self).lacks(old loaded) {
      @agrees_with(truth) and every record: Text {
        if (old self).has_changed(record) { @has_changed(record) }
      }
    }
  } by {
    loading_agrees(old self, self, truth, old loaded)
    missing_cluster_has_room(old self, truth, old loaded)
  }

  claim has_moved(self, old self, old loaded.records, old @next_home)

  move_homes(edit @homes, loaded.records, @next_home)
  @clusters[@next_home] = loaded
  @next_home += 1
}

fn move_homes(edit homes: Map<Record, Int>, records: Set<Record>, to: Int) {
  claim every record: Text {
    homes.get(record) == if records.has(record) { some(to) } else { (old homes).get(record) }
  }

  for moved in records {
    invariant every record: Text {
      is_moved = records.has(record) and not _rest.has(record)
      homes.get(record) == if is_moved { some(to) } else { (old homes).get(record) }
    }

    homes[moved] = to
  }
}

fn Workspace.mark_changed(edit self, by_claim: Claim) {
  claim identical(self, Workspace { ..old self, changed: @changed })
  claim @has_changed(by_claim.first) and @has_changed(by_claim.second)
  claim every home in old @changed { @changed.has(home) }
  claim if (old self).is_sound() { @is_sound() }
  claim every truth: Standing {
    if (old self).agrees_with(truth) { @agrees_with(truth) }
  }

  @changed.add(@homes[by_claim.first])
  @changed.add(@homes[by_claim.second])
}
