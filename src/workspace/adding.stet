// Adds a claim, which may join two clusters, or refuses it.
part of workspace

// The chain that a refused link would have completed: `before`, the link, and then `after`. It runs
// from the objection's first record to its second.
pub data Clash { objection: Numbered, before: List<Numbered>, after: List<Numbered> }

pub type Refusal = claimed_different(Clash) | already_joined(chain: List<Numbered>)

// Adds a claim that isn't standing yet, or fails with a Refusal and changes nothing.
pub fn Workspace.add(edit self, stated: Claim, number: Number) {
  require @holds(stated.first), @holds(stated.second)
  claim if fails { identical(self, old self) }

  // Different people are kept apart even if the clusters disagree about a claim's number, which the
  // claims about `agrees_with` don't cover.
  claim if (old self).is_sound() { fails == (old self).is_contradicted_by(stated) }
  claim if (old self).is_sound() and succeeds { is_sound_with(self, old self, stated, number) }

  claim every truth: Standing {
    if (old self).agrees_with(truth) and succeeds {
      @agrees_with(truth.plus(stated, number)) and @has_marked(stated, old self, truth)
    }
  }

  claim every truth: Standing {
    if (old self).agrees_with(truth) {
      @holds_the_same_as(old self) and fails == truth.refuses(stated)
    }
  } by {
    contradiction_is_refusal(old self, truth, stated)
  }

  claim every truth: Standing {
    if (old self).agrees_with(truth) and fails Refusal(refusal) { refusal.explains(stated, truth) }
  }

  spec before = self
  @insert(stated, number)
  prove every truth: Standing {
    if before.agrees_with(truth) { @agrees_with(truth.plus(stated, number)) }
  } by {
    adding_agrees(before, self, truth, stated, number)
  }

  spec unmarked = self
  @mark_changed(stated)
  prove every truth: Standing {
    if before.agrees_with(truth) { @has_marked(stated, before, truth) }
  } by {
    marking_covers(before, unmarked, self, truth, stated)
  }
}

fn Workspace.insert(edit self, stated: Claim, number: Number) {
  require @holds(stated.first), @holds(stated.second)
  claim if fails { identical(self, old self) }
  claim if (old self).is_sound() { fails == (old self).is_contradicted_by(stated) }
  claim if (old self).is_sound() and succeeds { is_sound_with(self, old self, stated, number) }
  claim if (old self).is_sound() and succeeds { moves_only_near(self, old self, stated) }
  claim every truth: Standing {
    if (old self).agrees_with(truth) and fails Refusal(refusal) { refusal.explains(stated, truth) }
  }

  spec before = self
  (first, second) = (@homes[stated.first], @homes[stated.second])
  match stated.kind {
    :same if first == second => {
      @clusters[first].note(stated, number)
      prove if before.is_sound() { is_sound_with(self, before, stated, number) } by {
        noting_is_sound(before, self, stated, number, first, second)
      }
    }
    :same => @join(first, second, stated, number)
    :different if first == second => {
      fail Refusal.already_joined(@chain_between(stated.first, stated.second))
    }
    :different => {
      @clusters[first].note(stated, number)
      @clusters[second].note(stated, number)
      prove if before.is_sound() { is_sound_with(self, before, stated, number) } by {
        noting_is_sound(before, self, stated, number, first, second)
      }
    }
  }
}

// The smaller cluster is the one that's searched and moved, so that n links take O(n log n) time.
fn Workspace.join(edit self, first: Int, second: Int, link: Claim, number: Number) {
  require link.kind is :same, first != second
  require @homes.get(link.first) == first, @homes.get(link.second) == second
  claim if fails { identical(self, old self) }
  claim if (old self).is_sound() { fails == (old self).is_contradicted_by(link) }
  claim if (old self).is_sound() and succeeds { is_sound_with(self, old self, link, number) }
  claim if (old self).is_sound() and succeeds { moves_only_near(self, old self, link) }
  claim every truth: Standing {
    if (old self).agrees_with(truth) and fails Refusal(refusal) { refusal.explains(link, truth) }
  }

  spec before = self
  is_first_smaller = weight(@clusters[first]) < weight(@clusters[second])
  (small, large) = if is_first_smaller { (first, second) } else { (second, first) }
  if @clusters[small].objection_to(@clusters[large]) is some(objection) {
    prove if @is_sound() { @is_contradicted_by(link) } by {
      objection_contradicts(self, link, small, large, objection.stated)
    }

    prove every truth: Standing {
      if @agrees_with(truth) {
        is_oldest_objection(objection, link, truth) and spans(self, objection.stated, link)
      }
    } by {
      objection_is_oldest(self, truth, link, small, large, objection)
    }

    fail Refusal.claimed_different(@clash(objection, link))
  }

  absorbed = @clusters.swap_remove(small) else panic("every home has a cluster")
  move_homes(edit @homes, absorbed.records, large)
  @clusters[large].absorb(absorbed, link, number)
  prove if before.is_sound() { @is_sound() } by { join_is_sound(before, self, link, small, large) }
  prove if before.is_sound() { is_sound_with(self, before, link, number) } by {
    join_keeps_claims(before, self, link, number, small, large)
  }
}

fn weight(of: Cluster) -> Int { of.records.size + of.claims.size }

fn Workspace.clash(self, objection: Numbered, link: Claim) -> Clash {
  claim result.objection == objection
  claim every truth: Standing {
    if @agrees_with(truth) and spans(self, objection.stated, link) {
      result.runs_through(link.first, link.second, truth)
        or result.runs_through(link.second, link.first, truth)
    }
  }

  (start, end) = (objection.stated.first, objection.stated.second)
  onward = if @homes[link.first] == @homes[start] { link } else { link.reversed() }
  Clash {
    objection,
    before: @chain_between(start, onward.first),
    after: @chain_between(onward.second, end),
  }
}

fn Workspace.chain_between(self, from: Record, to: Record) -> List<Numbered> {
  claim every truth: Standing {
    if @agrees_with(truth) { truth.is_shortest(result, from, to) }
  } by {
    held_cluster_is_right(self, truth, from)
  }

  @cluster_of(from).chain(from, to) else panic("a cluster's links join all of its records")
}
