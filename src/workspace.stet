// The clusters that one command has in memory, and the rules for changing them. The caller loads
// the clusters of a claim's two records before it adds or withdraws the claim.
import ./claims { Claim, Number, Record }
import ./cluster { Cluster, Numbered }
import ./layering
import ./standing { Standing }

part proofs/workspace, workspace/terms

pub type Workspace {
  clusters: Map<Int, Cluster> = Map(),
  homes: Map<Record, Int> = Map(),  // Each record's key in `clusters`.
  next_home: Int = 0,
  changed: Set<Int> = Set(),  // The homes of the clusters that differ from what was loaded.
}

// The chain that a refused link would have completed: `before`, the link, and then `after`. It runs
// from the objection's first record to its second.
pub data Clash { objection: Numbered, before: List<Numbered>, after: List<Numbered> }

pub type Refusal = claimed_different(Clash) | already_joined(chain: List<Numbered>)

pub fn Workspace.new() -> Workspace {
  claim result.is_sound()
  claim every truth: Standing { result.agrees_with(truth) }

  Workspace {}
}

pub fn Workspace.holds(self, record: Record) -> Bool { @homes.has(record) }

pub fn Workspace.cluster_of(self, record: Record) -> read Cluster { @clusters[@homes[record]] }

pub fn Workspace.find(self, number: Number) -> Claim? {
  for _, each in @clusters {
    if each.find(number) is some(stated) { return stated }
  }

  none
}

// A snapshot needs all of the clusters, and an overlay needs those that have changed.
pub type Selection = all_held | changed

pub fn Workspace.each_cluster<E>(self, which: Selection, visit: fn(Cluster) fails E) {
  claim every truth: Standing {
    if succeeds and @agrees_with(truth) {
      layering.passed_only_clusters_of(truth) and every record: Text {
        if @selects(which, record) { layering.passed_cluster_with(record) }
      }
    }
  }

  prove every truth: Standing {
    if @agrees_with(truth) {
      @is_sound() and every home, _ in @clusters { truth.has_cluster(@clusters[home]) }
    }
  } by {
    all_clusters_are_right(self, truth)
  }

  for home, each in @clusters {
    invariant every truth: Standing {
      if @agrees_with(truth) { layering.passed_only_clusters_of(truth) }
    }

    invariant every done, its_cluster in @clusters {
      if (which is :all_held or @changed.has(done)) and not _rest.has(done) {
        every record in its_cluster.records { layering.passed_cluster_with(record) }
      }
    }

    if which is :all_held or @changed.has(home) { each.pass_to(visit) }
  }
}

pub fn Workspace.load(edit self, take loaded: Cluster) {
  // This also covers a cluster that's out of date, as long as it fits with those that are held.
  claim if (old self).is_sound() and (old self).has_room_for(old loaded) { @is_sound() }

  claim every truth: Standing {
    if (old self).agrees_with(truth)
        and truth.has_cluster(old loaded)
        and (old self).lacks(old loaded) {
      @agrees_with(truth) and every record: Text {
        if (old self).has_changed(record) { @has_changed(record) }
      }
    }
  } by {
    loading_agrees(old self, self, truth, old loaded)
    missing_cluster_has_room(old self, truth, old loaded)
  }

  claim has_moved(self, old self, old loaded.records, old @next_home)

  move_homes(edit @homes, loaded.records, @next_home)
  @clusters[@next_home] = loaded
  @next_home += 1
}

fn move_homes(edit homes: Map<Record, Int>, records: Set<Record>, to: Int) {
  claim every record: Text {
    homes.get(record) == if records.has(record) { some(to) } else { (old homes).get(record) }
  }

  for moved in records {
    invariant every record: Text {
      is_moved = records.has(record) and not _rest.has(record)
      homes.get(record) == if is_moved { some(to) } else { (old homes).get(record) }
    }

    homes[moved] = to
  }
}

// Adds a claim that isn't standing yet, or fails with a Refusal and changes nothing.
pub fn Workspace.add(edit self, stated: Claim, number: Number) {
  require @holds(stated.first), @holds(stated.second)
  claim if fails { identical(self, old self) }

  // Different people are kept apart even if the clusters disagree about a claim's number, which the
  // claims about `agrees_with` don't cover.
  claim if (old self).is_sound() { fails == (old self).is_contradicted_by(stated) }
  claim if (old self).is_sound() and succeeds { is_sound_with(self, old self, stated, number) }

  claim every truth: Standing {
    if (old self).agrees_with(truth) and succeeds {
      @agrees_with(truth.plus(stated, number)) and @has_marked(stated, old self, truth)
    }
  }

  claim every truth: Standing {
    if (old self).agrees_with(truth) {
      @holds_the_same_as(old self) and fails == truth.refuses(stated)
    }
  } by {
    contradiction_is_refusal(old self, truth, stated)
  }

  claim every truth: Standing {
    if (old self).agrees_with(truth) and fails Refusal(refusal) { refusal.explains(stated, truth) }
  }

  spec before = self
  @insert(stated, number)
  prove every truth: Standing {
    if before.agrees_with(truth) { @agrees_with(truth.plus(stated, number)) }
  } by {
    adding_agrees(before, self, truth, stated, number)
  }

  spec unmarked = self
  @mark_changed(stated)
  prove every truth: Standing {
    if before.agrees_with(truth) { @has_marked(stated, before, truth) }
  } by {
    marking_covers(before, unmarked, self, truth, stated)
  }
}

fn Workspace.insert(edit self, stated: Claim, number: Number) {
  require @holds(stated.first), @holds(stated.second)
  claim if fails { identical(self, old self) }
  claim if (old self).is_sound() { fails == (old self).is_contradicted_by(stated) }
  claim if (old self).is_sound() and succeeds { is_sound_with(self, old self, stated, number) }
  claim if (old self).is_sound() and succeeds { moves_only_near(self, old self, stated) }
  claim every truth: Standing {
    if (old self).agrees_with(truth) and fails Refusal(refusal) { refusal.explains(stated, truth) }
  }

  spec before = self
  (first, second) = (@homes[stated.first], @homes[stated.second])
  match stated.kind {
    :same if first == second => {
      @clusters[first].note(stated, number)
      prove if before.is_sound() { is_sound_with(self, before, stated, number) } by {
        noting_is_sound(before, self, stated, number, first, second)
      }
    }
    :same => @join(first, second, stated, number)
    :different if first == second => {
      fail Refusal.already_joined(@chain_between(stated.first, stated.second))
    }
    :different => {
      @clusters[first].note(stated, number)
      @clusters[second].note(stated, number)
      prove if before.is_sound() { is_sound_with(self, before, stated, number) } by {
        noting_is_sound(before, self, stated, number, first, second)
      }
    }
  }
}

// The smaller cluster is the one that's searched and moved, so that n links take O(n log n) time.
fn Workspace.join(edit self, first: Int, second: Int, link: Claim, number: Number) {
  require link.kind is :same, first != second
  require @homes.get(link.first) == first, @homes.get(link.second) == second
  claim if fails { identical(self, old self) }
  claim if (old self).is_sound() { fails == (old self).is_contradicted_by(link) }
  claim if (old self).is_sound() and succeeds { is_sound_with(self, old self, link, number) }
  claim if (old self).is_sound() and succeeds { moves_only_near(self, old self, link) }
  claim every truth: Standing {
    if (old self).agrees_with(truth) and fails Refusal(refusal) { refusal.explains(link, truth) }
  }

  spec before = self
  is_first_smaller = weight(@clusters[first]) < weight(@clusters[second])
  (small, large) = if is_first_smaller { (first, second) } else { (second, first) }
  if @clusters[small].objection_to(@clusters[large]) is some(objection) {
    prove if @is_sound() { @is_contradicted_by(link) } by {
      objection_contradicts(self, link, small, large, objection.stated)
    }

    prove every truth: Standing {
      if @agrees_with(truth) {
        is_oldest_objection(objection, link, truth) and spans(self, objection.stated, link)
      }
    } by {
      objection_is_oldest(self, truth, link, small, large, objection)
    }

    fail Refusal.claimed_different(@clash(objection, link))
  }

  absorbed = @clusters.swap_remove(small) else panic("every home has a cluster")
  move_homes(edit @homes, absorbed.records, large)
  @clusters[large].absorb(absorbed, link, number)
  prove if before.is_sound() { @is_sound() } by { join_is_sound(before, self, link, small, large) }
  prove if before.is_sound() { is_sound_with(self, before, link, number) } by {
    join_keeps_claims(before, self, link, number, small, large)
  }
}

fn weight(of: Cluster) -> Int { of.records.size + of.claims.size }

fn Workspace.clash(self, objection: Numbered, link: Claim) -> Clash {
  claim result.objection == objection
  claim every truth: Standing {
    if @agrees_with(truth) and spans(self, objection.stated, link) {
      result.runs_through(link.first, link.second, truth)
        or result.runs_through(link.second, link.first, truth)
    }
  }

  (start, end) = (objection.stated.first, objection.stated.second)
  onward = if @homes[link.first] == @homes[start] { link } else { link.reversed() }
  Clash {
    objection,
    before: @chain_between(start, onward.first),
    after: @chain_between(onward.second, end),
  }
}

fn Workspace.chain_between(self, from: Record, to: Record) -> List<Numbered> {
  claim every truth: Standing {
    if @agrees_with(truth) { truth.is_shortest(result, from, to) }
  } by {
    held_cluster_is_right(self, truth, from)
  }

  @cluster_of(from).chain(from, to) else panic("a cluster's links join all of its records")
}

// Withdraws a standing claim. Only a link's own cluster is recomputed.
pub fn Workspace.withdraw(edit self, stated: Claim) {
  require @holds(stated.first), @holds(stated.second)

  // Only this claim says that the other clusters are left just as they were. It also holds if the
  // clusters disagree about a claim's number.
  claim if (old self).is_sound() and (old self).stands(stated) {
    is_sound_without(self, old self, stated)
  }

  claim every truth: Standing {
    if (old self).agrees_with(truth) and truth.numbers.has(stated) {
      @agrees_with(truth.minus(stated))
        and @holds_the_same_as(old self)
        and @has_marked(stated, old self, truth)
    }
  }

  spec before = self
  (first, second) = (@homes[stated.first], @homes[stated.second])
  match stated.kind {
    :same => @cut(first, stated)
    :different => {
      @clusters[first].forget(stated)
      @clusters[second].forget(stated)
      prove if before.is_sound() { is_sound_without(self, before, stated) } by {
        forgetting_is_sound(before, self, stated, first, second)
      }
    }
  }

  prove if before.is_sound() and before.stands(stated) { moves_only_near(self, before, stated) }
  spec unmarked = self
  @mark_changed(stated)
  prove every truth: Standing {
    if before.agrees_with(truth) and truth.numbers.has(stated) {
      @has_marked(stated, before, truth)
    }
  } by {
    standing_claim_is_held(before, truth, stated)
    marking_covers(before, unmarked, self, truth, stated)
  }

  prove keeps_numbers(self, before)
  prove every truth: Standing {
    if before.agrees_with(truth) and truth.numbers.has(stated) {
      @agrees_with(truth.minus(stated)) and @holds_the_same_as(before)
    }
  } by {
    standing_claim_is_held(before, truth, stated)
    withdrawing_agrees(before, self, truth, stated)
  }
}

fn Workspace.cut(edit self, home: Int, link: Claim) {
  require link.kind is :same, @homes.get(link.first) == home, @holds(link.second)

  // It has no claim about `agrees_with`. The one on `withdraw` is proved from these.
  claim keeps_numbers(self, old self)
  claim if (old self).is_sound() and (old self).stands(link) {
    is_sound_without(self, old self, link) and moves_only_near(self, old self, link)
  }

  spec before = self
  spec was_sound = @is_sound() and @stands(link)
  prove if was_sound {
    @clusters[home].is_whole() and @clusters[home].has_link(link)
  }

  if @clusters[home].unlink(link) is some(far_side) {
    spec far_records = far_side.records
    @load(far_side)
    prove keeps_numbers(self, before) by {
      splitting_keeps_numbers(before, self, home, before.next_home)
    }

    prove if was_sound { is_sound_without(self, before, link) } by {
      split_is_sound(before, self, link, home, before.next_home)
    }

    prove if was_sound { moves_only_near(self, before, link) } by {
      split_moves_only_near(before, self, link, far_records)
    }
  } else {
    prove keeps_numbers(self, before) by { splitting_keeps_numbers(before, self, home, home) }
    prove if was_sound { is_sound_without(self, before, link) } by {
      unsplit_is_sound(before, self, link, home)
    }
  }
}

// Withdraws several standing claims. Each cluster that they name is recomputed once, and no other.
pub fn Workspace.withdraw_all(edit self, withdrawn: Set<Claim>) {
  claim every was: Standing {
    every now: Standing {
      if (old self).agrees_with(was)
          and (old self).holds_records_of(withdrawn)
          and now.is_left_of(was, withdrawn) {
        @agrees_with(now) and every record: Text {
          if (old self).has_changed(record) or was.joins_any(withdrawn, record) {
            @has_changed(record)
          }
        }
      }
    }
  }

  spec before = self
  var pieces = List<Cluster>()
  for stated in withdrawn {
    invariant every was: Standing {
      every now: Standing {
        if before.agrees_with(was) and now.is_left_of(was, withdrawn) {
          is_taken_apart(self, before, pieces, was, now) and every done in withdrawn {
            _rest.has(done) or (not @homes.has(done.first) and not @homes.has(done.second))
          }
        }
      }
    }

    @take_apart(stated.first, withdrawn, edit pieces)
    @take_apart(stated.second, withdrawn, edit pieces)
  }

  prove every was: Standing {
    every now: Standing {
      if before.agrees_with(was)
          and before.holds_records_of(withdrawn)
          and now.is_left_of(was, withdrawn) {
        @agrees_with(now) and every record: Text {
          if was.joins_any(withdrawn, record) { layering.has_record(pieces, record) }
        }
      }
    }
  } by {
    all_near_are_taken_apart(self, before, pieces, was, now, withdrawn)
  }

  @load_changed(pieces)
}

// If the record is held, this takes its cluster out, and adds what's left of that to `pieces`.
fn Workspace.take_apart(
  edit self,
  record: Record,
  withdrawn: Set<Claim>,
  edit pieces: List<Cluster>,
) {
  claim every was: Standing {
    if (old self).agrees_with(was) { not @homes.has(record) }
  }

  claim every other: Text {
    if @homes.has(other) { (old self).homes.has(other) }
  }

  claim every start: Workspace {
    every was: Standing {
      every now: Standing {
        if is_taken_apart(old self, start, old pieces, was, now)
            and now.is_left_of(was, withdrawn) {
          is_taken_apart(self, start, pieces, was, now)
        }
      }
    }
  }

  if not @holds(record) { return }
  whole = @unload(record)
  left = whole.without(withdrawn)
  prove every was: Standing {
    every now: Standing {
      every piece in left {
        if was.has_cluster(whole) and now.is_left_of(was, withdrawn) { now.has_cluster(piece) }
      }
    }
  }

  pieces.append(left)
}

fn Workspace.unload(edit self, record: Record) -> Cluster {
  require @holds(record)
  claim has_unloaded(self, old self, result.records)
  claim every truth: Standing {
    if (old self).agrees_with(truth) {
      @agrees_with(truth) and truth.has_cluster(result) and result.records.has(record)
    }
  } by {
    unloading_agrees(old self, self, truth, (old self).homes[record])
  }

  spec before = self
  unloaded = @clusters.swap_remove(@homes[record]) else panic("every home has a cluster")
  for each in unloaded.records {
    invariant every other: Text {
      is_done = unloaded.records.has(other) and not _rest.has(other)
      @homes.get(other) == if is_done { none } else { before.homes.get(other) }
    }

    @homes.swap_remove(each)
  }

  unloaded
}

// Loads clusters whose records aren't held, and marks them for the next overlay.
fn Workspace.load_changed(edit self, take pieces: List<Cluster>) {
  claim every truth: Standing {
    if (old self).agrees_with(truth) and every piece in old pieces { truth.has_cluster(piece) } {
      has_loaded(self, old self, old pieces, truth)
    }
  }

  for piece in take pieces { @load_one_changed(piece) }
}

fn Workspace.load_one_changed(edit self, take piece: Cluster) {
  require not piece.records.is_empty(), not @holds(piece.records.key_at(0))
  claim every truth: Standing {
    if (old self).agrees_with(truth) and truth.has_cluster(old piece) {
      @agrees_with(truth) and every record: Text {
        if (old self).has_changed(record) or (old piece).records.has(record) {
          @has_changed(record)
        }
      }
    }
  }

  home = @next_home
  @load(piece)
  @changed.add(home)
}

fn Workspace.mark_changed(edit self, by_claim: Claim) {
  claim identical(self, Workspace { ..old self, changed: @changed })
  claim @has_changed(by_claim.first) and @has_changed(by_claim.second)
  claim every home in old @changed { @changed.has(home) }
  claim if (old self).is_sound() { @is_sound() }
  claim every truth: Standing {
    if (old self).agrees_with(truth) { @agrees_with(truth) }
  }

  @changed.add(@homes[by_claim.first])
  @changed.add(@homes[by_claim.second])
}
