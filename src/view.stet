// The store's clusters as one command sees them: the layers, with a workspace in front. A cluster
// is fetched into the workspace before it's read or changed.
import ./claims { Claim, Number, Record }
import ./cluster { Cluster }
import ./journal { Change, Damage, Position, Withdrawal }
import ./layer { lookups_match }
import ./layering { Files }
import ./stack { Stack }
import ./standing { Standing }
import ./workspace { Refusal, Workspace }

part proofs/view

// The workspace has every cluster that has changed since the layers were written.
pub type View { pub readonly layers: Stack, work: Workspace }

// Whether every record's right cluster is either marked for the next overlay, or in the layers.
pub spec fn View.shows(self, files: Files, truth: Standing) -> Bool {
  opaque
  @work.agrees_with(truth) and every record: Text {
    @work.has_changed(record) or layering.is_right_about(files, @layers.names(), truth, record)
  }
}

pub fn View.new(take layers: Stack) -> View {
  claim every files: Files {
    every truth: Standing {
      if layering.is_right(files, layers.names(), truth) { result.shows(files, truth) }
    }
  }

  View { layers, work: Workspace.new() }
}

fn View.fetch(edit self, record: Record) {
  claim if succeeds { @work.holds(record) }
  claim every other: Record {
    if (old @work).holds(other) { @work.holds(other) }
  }

  claim every files: Files {
    every truth: Standing {
      if (old self).shows(files, truth) and lookups_match(files) { @shows(files, truth) }
    }
  }

  if @work.holds(record) { return }
  spec before = self
  stored = @layers.find(:record(record))
  prove every files: Files {
    every truth: Standing {
      if before.shows(files, truth) and lookups_match(files) {
        if stored is some(found) {
          truth.has_cluster(found) and found.records.has(record)
        } else {
          not truth.names(record)
        }
      }
    }
  } by {
    layering.newest_is_right(files, @layers.names(), truth, record, stored)
  }

  @work.load(stored else Cluster.alone(record))
}

pub fn View.cluster_of(edit self, record: Record) -> Cluster {
  // A cluster that's read from the layers is the one that the standing claims make.
  claim every files: Files {
    every truth: Standing {
      if (old self).shows(files, truth) and lookups_match(files) and succeeds {
        @shows(files, truth) and result.records.has(record) and truth.has_cluster(result)
      }
    }
  } by {
    held_is_right(self, files, truth, record)
  }

  @fetch(record)
  @work.cluster_of(record)
}

// The number of the standing claim that says the same thing from the same source.
pub fn View.number_of(edit self, stated: Claim) -> Number? {
  claim every files: Files {
    every truth: Standing {
      if (old self).shows(files, truth) and lookups_match(files) and succeeds {
        @shows(files, truth)
          and result == (truth.numbers.get(stated) else truth.numbers.get(stated.reversed()))
      }
    }
  } by {
    held_is_right(self, files, truth, stated.first)
  }

  @fetch(stated.first)
  @work.cluster_of(stated.first).number_of(stated)
}

// Adds a claim that isn't standing yet, or fails with a Refusal.
pub fn View.add(edit self, stated: Claim, number: Number) {
  claim every files: Files {
    every truth: Standing {
      if (old self).shows(files, truth) and lookups_match(files) and succeeds {
        not truth.refuses(stated) and @shows(files, truth.plus(stated, number))
      }
    }
  }

  claim every files: Files {
    every truth: Standing {
      if (old self).shows(files, truth) and lookups_match(files) and fails Refusal(refusal) {
        truth.refuses(stated) and refusal.explains(stated, truth) and @shows(files, truth)
      }
    }
  }

  @fetch(stated.first)
  @fetch(stated.second)
  spec before = self
  @work.add(stated, number)
  prove every files: Files {
    every truth: Standing {
      if before.shows(files, truth) { @shows(files, truth.plus(stated, number)) }
    }
  } by {
    change_is_shown(before, self, files, truth, truth.plus(stated, number), stated)
  }
}

// The newest claim that's stored with this number. It may have been withdrawn since.
pub fn View.find(edit self, number: Number) -> Claim? {
  claim identical(@work, old @work) and @layers.names() == (old @layers).names()

  @work.find(number) else @layers.find(:number(number))?.find(number)
}

// Whether a claim stands with this number. It fetches the clusters that a withdrawal would need.
fn View.stands(edit self, stated: Claim, number: Number) -> Bool {
  claim if succeeds { @work.holds(stated.first) and @work.holds(stated.second) }
  claim every other: Record {
    if (old @work).holds(other) { @work.holds(other) }
  }

  claim every files: Files {
    every truth: Standing {
      if (old self).shows(files, truth) and lookups_match(files) and succeeds {
        @shows(files, truth) and result == (truth.numbers.get(stated) == number)
      }
    }
  } by {
    held_is_right(self, files, truth, stated.first)
  }

  @fetch(stated.first)
  @fetch(stated.second)
  @work.cluster_of(stated.first).claims.get(stated) == number
}

// Withdraws a claim if it stands with this number, and returns whether it did.
pub fn View.withdraw(edit self, stated: Claim, number: Number) -> Bool {
  claim every files: Files {
    every truth: Standing {
      if (old self).shows(files, truth) and lookups_match(files) and succeeds {
        result == (truth.numbers.get(stated) == number)
          and if result { @shows(files, truth.minus(stated)) } else { @shows(files, truth) }
      }
    }
  }

  if not @stands(stated, number) { return false }

  spec before = self
  @work.withdraw(stated)
  prove every files: Files {
    every truth: Standing {
      if before.shows(files, truth) and truth.numbers.has(stated) {
        @shows(files, truth.minus(stated))
      }
    }
  } by {
    change_is_shown(before, self, files, truth, truth.minus(stated), stated)
  }

  true
}

// Withdraws all of these claims if each stands with its number and is listed once, or else none.
// Returns whether it did.
pub fn View.withdraw_all(edit self, withdrawals: [Withdrawal]) -> Bool {
  claim every files: Files {
    every truth: Standing {
      if (old self).shows(files, truth) and lookups_match(files) and succeeds and result {
        all_stand(truth, withdrawals) and @shows(files, after_withdrawals(truth, withdrawals))
      }
    }
  }

  var withdrawn = Set<Claim>()
  for at, each in withdrawals {
    invariant @work.holds_records_of(withdrawn)
    invariant every stated: Claim {
      withdrawn.has(stated) == any done in withdrawals[..at] { done.stated == stated }
    }

    invariant every files: Files {
      every truth: Standing {
        if (old self).shows(files, truth) and lookups_match(files) {
          @shows(files, truth) and all_stand(truth, withdrawals[..at])
        }
      }
    }

    if not @stands(each.stated, each.number) or not withdrawn.add(each.stated) { return false }
  }

  spec before = self
  @work.withdraw_all(withdrawn)
  prove every files: Files {
    every truth: Standing {
      if before.shows(files, truth) { @shows(files, after_withdrawals(truth, withdrawals)) }
    }
  } by {
    now = after_withdrawals(truth, withdrawals)
    prove now.is_left_of(truth, withdrawn)
    withdrawals_are_shown(before, self, files, truth, now, withdrawn)
  }

  true
}

pub spec fn all_stand(truth: Standing, withdrawals: [Withdrawal]) -> Bool {
  every each in withdrawals { truth.numbers.get(each.stated) == each.number }
}

pub spec fn after_withdrawals(truth: Standing, withdrawals: [Withdrawal]) -> Standing {
  truth.minus_all(withdrawals.map(each => each.stated))
}

// The claims that stand after one of the log's changes.
pub spec fn after_change(truth: Standing, before: Position, change: Change) -> Standing {
  match change {
    :made(made) => truth.plus_all(made, before.claim_count)
    :withdrawn(withdrawal) => truth.minus(withdrawal.stated)
    :revised(revision) => {
      after_withdrawals(truth, revision.withdrawals).plus_all(revision.made, before.claim_count)
    }
    :restored(restoration) => truth.plus(restoration.stated, restoration.number)
  }
}

// Makes a change that's already in the log, after `before`.
pub fn View.replay(edit self, before: Position, change: Change) {
  claim every files: Files {
    every truth: Standing {
      if (old self).shows(files, truth) and lookups_match(files) and succeeds {
        @shows(files, after_change(truth, before, change))
      }
    }
  }

  damage = Damage.bad_change(before.change_count + 1)
  match change {
    :made(made) => @replay_claims(before, made)
    :withdrawn(withdrawal) => if not @withdraw(withdrawal.stated, withdrawal.number) { fail damage }
    :revised(revision) => {
      if not @withdraw_all(revision.withdrawals) { fail damage }
      @replay_claims(before, revision.made)
    }
    :restored(restoration) => {
      (stated, number) = (restoration.stated, restoration.number)
      if number > before.claim_count or @number_of(stated) is not none { fail damage }
      @add(stated, number) catch Refusal(_) { fail damage }
    }
  }
}

fn View.replay_claims(edit self, before: Position, made: [Claim]) {
  claim every files: Files {
    every truth: Standing {
      if (old self).shows(files, truth) and lookups_match(files) and succeeds {
        @shows(files, truth.plus_all(made, before.claim_count))
      }
    }
  }

  for at, stated in made {
    @add(stated, before.new_number(at)) catch Refusal(_) {
      fail Damage.bad_change(before.change_count + 1)
    }
  }
}

// Adds an overlay with the view's changes. `end` is where the log is after them.
pub fn View.write_overlay(edit self, end: Position) {
  // The overlay has every cluster that the changes touched, so the layers alone are right again.
  claim every files: Files {
    every truth: Standing {
      if (old self).shows(files, truth)
          and succeeds
          and layering.were_passed(@layers.newest_clusters(files)) {
        layering.is_right(files, @layers.names(), truth) and @shows(files, truth)
      }
    }
  }

  spec before = self
  @layers.add_overlay(end, put => @work.each_cluster(:changed, put))
  prove every files: Files {
    every truth: Standing {
      if before.shows(files, truth) and layering.were_passed(@layers.newest_clusters(files)) {
        layering.is_right(files, @layers.names(), truth) and @shows(files, truth)
      }
    }
  } by {
    unfold before.shows(files, truth)
    overlay_is_right(before, self, files, truth)
  }
}

// Returns the new snapshot's name.
pub fn View.seal(edit self) -> Text { @layers.seal() }

// Visits every cluster that a lookup could give, whether or not the layers are right.
pub fn View.each_findable<E>(self, visit: fn(Cluster) fails E) {
  @work.each_cluster(:all_held, visit)
  @layers.each_findable(each => if not each.records.all(record => @work.holds(record)) {
    visit(each)
  })
}
