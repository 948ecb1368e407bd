// Withdraws one claim or several, which may split their clusters.
part of workspace

// Withdraws a standing claim. Only a link's own cluster is recomputed.
pub fn Workspace.withdraw(edit self, stated: Claim) {
  require @holds(stated.first), @holds(stated.second)

  // Only this claim says that the other clusters are left just as they were. It also holds if the
  // clusters disagree about a claim's number.
  claim if (old self).is_sound() and (old self).stands(stated) {
    is_sound_without(self, old self, stated)
  }

  claim every truth: Standing {
    if (old self).agrees_with(truth) and truth.numbers.has(stated) {
      @agrees_with(truth.minus(stated))
        and @holds_the_same_as(old self)
        and @has_marked(stated, old self, truth)
    }
  }

  spec before = self
  (first, second) = (@homes[stated.first], @homes[stated.second])
  match stated.kind {
    :same => @cut(first, stated)
    :different => {
      @clusters[first].forget(stated)
      @clusters[second].forget(stated)
      prove if before.is_sound() { is_sound_without(self, before, stated) } by {
        forgetting_is_sound(before, self, stated, first, second)
      }
    }
  }

  prove if before.is_sound() and before.stands(stated) { moves_only_near(self, before, stated) }
  spec unmarked = self
  @mark_changed(stated)
  prove every truth: Standing {
    if before.agrees_with(truth) and truth.numbers.has(stated) {
      @has_marked(stated, before, truth)
    }
  } by {
    standing_claim_is_held(before, truth, stated)
    marking_covers(before, unmarked, self, truth, stated)
  }

  prove keeps_numbers(self, before)
  prove every truth: Standing {
    if before.agrees_with(truth) and truth.numbers.has(stated) {
      @agrees_with(truth.minus(stated)) and @holds_the_same_as(before)
    }
  } by {
    standing_claim_is_held(before, truth, stated)
    withdrawing_agrees(before, self, truth, stated)
  }
}

fn Workspace.cut(edit self, home: Int, link: Claim) {
  require link.kind is :same, @homes.get(link.first) == home, @holds(link.second)

  // It has no claim about `agrees_with`. The one on `withdraw` is proved from these.
  claim keeps_numbers(self, old self)
  claim if (old self).is_sound() and (old self).stands(link) {
    is_sound_without(self, old self, link) and moves_only_near(self, old self, link)
  }

  spec before = self
  spec was_sound = @is_sound() and @stands(link)
  prove if was_sound {
    @clusters[home].is_whole() and @clusters[home].has_link(link)
  }

  if @clusters[home].unlink(link) is some(far_side) {
    spec far_records = far_side.records
    @load(far_side)
    prove keeps_numbers(self, before) by {
      splitting_keeps_numbers(before, self, home, before.next_home)
    }

    prove if was_sound { is_sound_without(self, before, link) } by {
      split_is_sound(before, self, link, home, before.next_home)
    }

    prove if was_sound { moves_only_near(self, before, link) } by {
      split_moves_only_near(before, self, link, far_records)
    }
  } else {
    prove keeps_numbers(self, before) by { splitting_keeps_numbers(before, self, home, home) }
    prove if was_sound { is_sound_without(self, before, link) } by {
      unsplit_is_sound(before, self, link, home)
    }
  }
}

// Withdraws several standing claims. Each cluster that they name is recomputed once, and no other.
pub fn Workspace.withdraw_all(edit self, withdrawn: Set<Claim>) {
  claim every was: Standing {
    every now: Standing {
      if (old self).agrees_with(was)
          and (old self).holds_records_of(withdrawn)
          and now.is_left_of(was, withdrawn) {
        @agrees_with(now) and every record: Text {
          if (old self).has_changed(record) or was.joins_any(withdrawn, record) {
            @has_changed(record)
          }
        }
      }
    }
  }

  spec before = self
  var pieces = List<Cluster>()
  for stated in withdrawn {
    invariant every was: Standing {
      every now: Standing {
        if before.agrees_with(was) and now.is_left_of(was, withdrawn) {
          is_taken_apart(self, before, pieces, was, now) and every done in withdrawn {
            _rest.has(done) or (not @homes.has(done.first) and not @homes.has(done.second))
          }
        }
      }
    }

    @take_apart(stated.first, withdrawn, edit pieces)
    @take_apart(stated.second, withdrawn, edit pieces)
  }

  prove every was: Standing {
    every now: Standing {
      if before.agrees_with(was)
          and before.holds_records_of(withdrawn)
          and now.is_left_of(was, withdrawn) {
        @agrees_with(now) and every record: Text {
          if was.joins_any(withdrawn, record) { layering.has_record(pieces, record) }
        }
      }
    }
  } by {
    all_near_are_taken_apart(self, before, pieces, was, now, withdrawn)
  }

  @load_changed(pieces)
}

// If the record is held, this takes its cluster out, and adds what's left of that to `pieces`.
fn Workspace.take_apart(
  edit self,
  record: Record,
  withdrawn: Set<Claim>,
  edit pieces: List<Cluster>,
) {
  claim every was: Standing {
    if (old self).agrees_with(was) { not @homes.has(record) }
  }

  claim every other: Text {
    if @homes.has(other) { (old self).homes.has(other) }
  }

  claim every start: Workspace {
    every was: Standing {
      every now: Standing {
        if is_taken_apart(old self, start, old pieces, was, now)
            and now.is_left_of(was, withdrawn) {
          is_taken_apart(self, start, pieces, was, now)
        }
      }
    }
  }

  if not @holds(record) { return }
  whole = @unload(record)
  left = whole.without(withdrawn)
  prove every was: Standing {
    every now: Standing {
      every piece in left {
        if was.has_cluster(whole) and now.is_left_of(was, withdrawn) { now.has_cluster(piece) }
      }
    }
  }

  pieces.append(left)
}

fn Workspace.unload(edit self, record: Record) -> Cluster {
  require @holds(record)
  claim has_unloaded(self, old self, result.records)
  claim every truth: Standing {
    if (old self).agrees_with(truth) {
      @agrees_with(truth) and truth.has_cluster(result) and result.records.has(record)
    }
  } by {
    unloading_agrees(old self, self, truth, (old self).homes[record])
  }

  spec before = self
  unloaded = @clusters.swap_remove(@homes[record]) else panic("every home has a cluster")
  for each in unloaded.records {
    invariant every other: Text {
      is_done = unloaded.records.has(other) and not _rest.has(other)
      @homes.get(other) == if is_done { none } else { before.homes.get(other) }
    }

    @homes.swap_remove(each)
  }

  unloaded
}

// Loads clusters whose records aren't held, and marks them for the next overlay.
fn Workspace.load_changed(edit self, take pieces: List<Cluster>) {
  claim every truth: Standing {
    if (old self).agrees_with(truth) and every piece in old pieces { truth.has_cluster(piece) } {
      has_loaded(self, old self, old pieces, truth)
    }
  }

  for piece in take pieces { @load_one_changed(piece) }
}

fn Workspace.load_one_changed(edit self, take piece: Cluster) {
  require not piece.records.is_empty(), not @holds(piece.records.key_at(0))
  claim every truth: Standing {
    if (old self).agrees_with(truth) and truth.has_cluster(old piece) {
      @agrees_with(truth) and every record: Text {
        if (old self).has_changed(record) or (old piece).records.has(record) {
          @has_changed(record)
        }
      }
    }
  }

  home = @next_home
  @load(piece)
  @changed.add(home)
}
