// The terms that the workspace's claims are written in. None of this runs.
part of workspace

// Each record is in one cluster, each cluster is whole, and a claim is held by the clusters of both
// of its records. So two records share a cluster exactly when a chain of standing links joins them.
pub spec fn Workspace.is_sound(self) -> Bool {
  (every record, home in @homes { @clusters.has(home) and @clusters[home].records.has(record) })
    and every home, each in @clusters {
      home < @next_home
        and each.is_whole()
        and (every record in each.records { @homes.get(record) == home })
        and every stated, _ in each.claims {
          @is_held_at(stated.first, stated) and @is_held_at(stated.second, stated)
        }
    }
}

spec fn Workspace.is_held_at(self, record: Str, stated: Claim) -> Bool {
  if @homes.get(record) is some(home) { @clusters.has(home) and @clusters[home].claims.has(stated) }
}

pub spec fn Workspace.stands(self, stated: Claim) -> Bool {
  any _, each in @clusters { each.claims.has(stated) }
}

pub spec fn Workspace.are_together(self, one: Str, other: Str) -> Bool {
  @homes.has(one) and @homes.get(one) == @homes.get(other)
}

// Whether each of its clusters is the one that the standing claims make, with their numbers.
pub spec fn Workspace.agrees_with(self, truth: Standing) -> Bool {
  opaque
  @is_sound() and @has_numbers_of(truth) and @lacks_none_of(truth)
}

spec fn Workspace.has_numbers_of(self, truth: Standing) -> Bool {
  every _, each in @clusters {
    every stated, number in each.claims { truth.numbers.get(stated) == number }
  }
}

spec fn Workspace.lacks_none_of(self, truth: Standing) -> Bool {
  every stated, _ in truth.numbers {
    @is_held_at(stated.first, stated) and @is_held_at(stated.second, stated)
  }
}

pub proof fn held_cluster_is_right(work: Workspace, truth: Standing, record: Record) {
  require work.agrees_with(truth), work.holds(record)
  claim work.cluster_of(record).records.has(record) and truth.has_cluster(work.cluster_of(record))

  clusters_are_right(work, truth, work.homes[record])
}

// Whether this claim would leave two records in one cluster that are claimed to be different.
pub spec fn Workspace.is_contradicted_by(self, stated: Claim) -> Bool {
  match stated.kind {
    :different => @are_together(stated.first, stated.second)
    :same => any apart: Claim {
      apart.kind is :different
        and @stands(apart)
        and ((@are_together(apart.first, stated.first)
            and @are_together(apart.second, stated.second))
          or (@are_together(apart.first, stated.second)
            and @are_together(apart.second, stated.first)))
    }
  }
}

// Whether no record has come or gone, and each cluster that the claim doesn't name is as it was.
pub spec fn Workspace.is_same_away_from(self, stated: Claim, before: Workspace) -> Bool {
  (every record: Text { @homes.has(record) == before.homes.has(record) })
    and every home, each in before.clusters {
      each.records.has(stated.first)
        or each.records.has(stated.second)
        or (@clusters.get(home) is some(now) and identical(now, each))
    }
}

pub spec fn Workspace.holds_the_same_as(self, before: Workspace) -> Bool {
  every record: Text { @homes.has(record) == before.homes.has(record) }
}

// Whether the record's cluster is among those that go in the next overlay.
pub spec fn Workspace.has_changed(self, record: Str) -> Bool {
  @homes.get(record) is some(home) and @changed.has(home)
}

pub spec fn Workspace.selects(self, which: Selection, record: Str) -> Bool {
  match which {
    :all_held => @homes.has(record)
    :changed => @has_changed(record)
  }
}

// Whether every record is marked that was before, or that was joined to one of the claim's own.
pub spec fn Workspace.has_marked(self, stated: Claim, before: Workspace, truth: Standing) -> Bool {
  every record: Text {
    if before.has_changed(record)
        or truth.joins(stated.first, record)
        or truth.joins(stated.second, record) {
      @has_changed(record)
    }
  }
}

// The harm that the refusals are there to prevent.
pub proof fn different_people_are_apart(work: Workspace, stated: Claim) {
  require work.is_sound(), work.stands(stated), stated.kind is :different
  claim not work.are_together(stated.first, stated.second)
}

// Whether the refusal shows a shortest chain, and for a link, the oldest claim that forbids it.
pub spec fn Refusal.explains(self, refused: Claim, truth: Standing) -> Bool {
  match self {
    :already_joined(chain) => {
      refused.kind is :different and truth.is_shortest(chain, refused.first, refused.second)
    }
    :claimed_different(clash) => {
      refused.kind is :same
        and is_oldest_objection(clash.objection, refused, truth)
        and (clash.runs_through(refused.first, refused.second, truth)
          or clash.runs_through(refused.second, refused.first, truth))
    }
  }
}

pub spec fn is_oldest_objection(objection: Numbered, link: Claim, truth: Standing) -> Bool {
  truth.objects(objection.stated, link)
    and truth.numbers.get(objection.stated) == objection.number
    and every apart, number in truth.numbers {
      if truth.objects(apart, link) { objection.number <= number }
    }
}

pub spec fn Clash.runs_through(self, near: Str, far: Str, truth: Standing) -> Bool {
  truth.is_shortest(@before, @objection.stated.first, near)
    and truth.is_shortest(@after, far, @objection.stated.second)
}

// Whether a cluster is whole, has no record that's held, and agrees with the held clusters on the
// claims between them. This is what the proofs ask of the clusters that come from the files.
pub spec fn Workspace.has_room_for(self, loaded: Cluster) -> Bool {
  loaded.is_whole()
    and (every record in loaded.records { not @homes.has(record) })
    and (every stated, _ in loaded.claims {
      @is_held_at(stated.first, stated) and @is_held_at(stated.second, stated)
    })
    and every stated: Claim {
      if @stands(stated)
          and (loaded.records.has(stated.first) or loaded.records.has(stated.second)) {
        loaded.claims.has(stated)
      }
    }
}

pub spec fn Workspace.lacks(self, loaded: Cluster) -> Bool {
  any record in loaded.records { not @homes.has(record) }
}

pub spec fn Workspace.holds_records_of(self, named: Set<Claim>) -> Bool {
  every stated in named { @homes.has(stated.first) and @homes.has(stated.second) }
}

// Whether it's still sound, with the same records, and has gained just this claim.
spec fn is_sound_with(after: Workspace, before: Workspace, added: Claim, number: Number) -> Bool {
  after.is_sound()
    and after.holds_the_same_as(before)
    and numbers_only(after, before, added, number)
    and every each: Claim { after.stands(each) == (before.stands(each) or each == added) }
}

// Whether it's still sound and has lost just this claim, with no other cluster touched.
spec fn is_sound_without(after: Workspace, before: Workspace, link: Claim) -> Bool {
  after.is_sound()
    and after.is_same_away_from(link, before)
    and every each: Claim { after.stands(each) == (before.stands(each) and each != link) }
}

spec fn gives_number(work: Workspace, stated: Claim, number: Number) -> Bool {
  any _, each in work.clusters { each.claims.get(stated) == number }
}

// Each claim has a number that it had before.
spec fn keeps_numbers(after: Workspace, before: Workspace) -> Bool {
  every _, each in after.clusters {
    every stated, number in each.claims { gives_number(before, stated, number) }
  }
}

// The same, except that `added` has the number `given`.
spec fn numbers_only(after: Workspace, before: Workspace, added: Claim, given: Number) -> Bool {
  every _, each in after.clusters {
    every stated, number in each.claims {
      if stated == added { number == given } else { gives_number(before, stated, number) }
    }
  }
}

// These records, and no others, have moved to this home.
spec fn has_moved(after: Workspace, before: Workspace, records: Set<Record>, home: Int) -> Bool {
  every record: Text {
    after.homes.get(record)
      == if records.has(record) { some(home) } else { before.homes.get(record) }
  }
}

spec fn is_near(work: Workspace, record: Str, stated: Claim) -> Bool {
  work.are_together(record, stated.first) or work.are_together(record, stated.second)
}

// Each record that was with one of the claim's two still is, and no other has moved.
spec fn moves_only_near(after: Workspace, before: Workspace, stated: Claim) -> Bool {
  identical(after.changed, before.changed) and every record: Text {
    if is_near(before, record, stated) {
      is_near(after, record, stated)
    } else {
      after.homes.get(record) == before.homes.get(record)
    }
  }
}
