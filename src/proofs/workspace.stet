// Why a workspace is still sound after two clusters are joined, or one loses a link.
part of workspace

// The link has one end in each of two clusters.
spec fn bridges(work: Workspace, link: Claim, small: Int, large: Int) -> Bool {
  link.kind is :same
    and small != large
    and ((work.homes.get(link.first) == small and work.homes.get(link.second) == large)
      or (work.homes.get(link.first) == large and work.homes.get(link.second) == small))
}

spec fn keeps_other_clusters(after: Workspace, before: Workspace, one: Int, other: Int) -> Bool {
  every home: Int {
    home == one or home == other or identical(after.clusters.get(home), before.clusters.get(home))
  }
}

proof fn objection_contradicts(work: Workspace, link: Claim, small: Int, large: Int, apart: Claim) {
  require work.is_sound(), bridges(work, link, small, large)
  require work.clusters[small].claims.has(apart), cluster.keeps_out(apart, work.clusters[large])
  claim work.is_contradicted_by(link)

  prove work.stands(apart)
  prove work.clusters[small].is_consistent()
  prove (work.homes.get(apart.first) == small and work.homes.get(apart.second) == large)
    or (work.homes.get(apart.first) == large and work.homes.get(apart.second) == small)
}

proof fn join_is_sound(before: Workspace, after: Workspace, link: Claim, small: Int, large: Int) {
  require before.is_sound(), bridges(before, link, small, large)
  require every stated, _ in before.clusters[small].claims {
    not cluster.keeps_out(stated, before.clusters[large])
  }

  require after.next_home == before.next_home, keeps_other_clusters(after, before, small, large)
  require after.clusters.has(large), not after.clusters.has(small)
  require has_moved(after, before, before.clusters[small].records, large)
  require cluster.is_union(
    after.clusters[large],
    before.clusters[large],
    before.clusters[small],
    link,
  )
  require after.clusters[large].is_connected()
  claim after.is_sound()

  prove before.clusters[small].is_consistent() and before.clusters[large].is_consistent()
  prove every stated, _ in before.clusters[large].claims {
    not cluster.keeps_out(stated, before.clusters[small])
  }

  prove after.clusters[large].is_consistent()
  prove every _, each in after.clusters { each.is_whole() }
  prove every home, each in after.clusters {
    every record in each.records { after.homes.get(record) == home }
  }

  prove every _, each in after.clusters {
    every stated, _ in each.claims {
      after.is_held_at(stated.first, stated) and after.is_held_at(stated.second, stated)
    }
  }
}

proof fn unsplit_is_sound(before: Workspace, after: Workspace, link: Claim, cut: Int) {
  require before.is_sound(), before.clusters.has(cut), before.clusters[cut].has_link(link)
  require after.next_home == before.next_home, identical(after.homes, before.homes)
  require keeps_other_clusters(after, before, cut, cut), after.clusters.has(cut)
  require after.clusters[cut].is_whole()
  require identical(after.clusters[cut].records, before.clusters[cut].records)
  require cluster.is_remainder(after.clusters[cut], before.clusters[cut], link)
  claim is_sound_without(after, before, link)

  prove before.clusters[cut].is_consistent()
  prove every home, each in before.clusters { home == cut or not each.claims.has(link) }
  prove every each: Claim {
    after.clusters[cut].claims.has(each) == (before.clusters[cut].claims.has(each) and each != link)
  }
}

proof fn split_is_sound(before: Workspace, after: Workspace, link: Claim, near: Int, far: Int) {
  require before.is_sound(), before.clusters.has(near), before.clusters[near].has_link(link)
  require far == before.next_home, after.next_home == far + 1
  require keeps_other_clusters(after, before, near, far)
  require after.clusters.has(near), after.clusters.has(far)
  require has_moved(after, before, after.clusters[far].records, far)
  require after.clusters[near].is_whole(), after.clusters[far].is_whole()
  require cluster.is_remainder(after.clusters[near], before.clusters[near], link)
  require cluster.is_remainder(after.clusters[far], before.clusters[near], link)
  require cluster.is_division(
    before.clusters[near].records,
    after.clusters[near].records,
    after.clusters[far].records,
  )
  claim is_sound_without(after, before, link)

  prove before.clusters[near].is_consistent() and not before.clusters.has(far)
  prove every home, each in before.clusters { home == near or not each.claims.has(link) }
  prove every each: Claim {
    (after.clusters[near].claims.has(each) or after.clusters[far].claims.has(each))
      == (before.clusters[near].claims.has(each) and each != link)
  }

  prove every _, each in after.clusters { each.is_whole() }
  prove every home, each in after.clusters {
    every record in each.records { after.homes.get(record) == home }
  }

  prove every _, each in after.clusters {
    every stated, _ in each.claims {
      after.is_held_at(stated.first, stated) and after.is_held_at(stated.second, stated)
    }
  }
}

proof fn forgetting_is_sound(
  before: Workspace,
  after: Workspace,
  apart: Claim,
  one: Int,
  other: Int,
) {
  require before.is_sound(), apart.kind is :different
  require before.homes.get(apart.first) == one, before.homes.get(apart.second) == other
  require after.next_home == before.next_home, identical(after.homes, before.homes)
  require keeps_other_clusters(after, before, one, other)
  require has_forgotten(after, before, apart, one), has_forgotten(after, before, apart, other)
  claim is_sound_without(after, before, apart)

  prove every home, each in before.clusters {
    if each.claims.has(apart) { each.is_consistent() and (home == one or home == other) }
  }

  prove every _, each in after.clusters { not each.claims.has(apart) }
  prove every _, each in after.clusters { each.is_whole() }
}

spec fn has_forgotten(after: Workspace, before: Workspace, apart: Claim, home: Int) -> Bool {
  after.clusters.get(home) is some(now)
    and before.clusters.get(home) is some(was)
    and now.is_connected()
    and identical(now.records, was.records)
    and every each: Claim {
      now.claims.has(each) == (was.claims.has(each) and each != apart)
    }
}

proof fn clusters_are_right(work: Workspace, truth: Standing, home: Int) {
  require work.agrees_with(truth), work.clusters.has(home)
  claim truth.has_cluster(work.clusters[home])
}

spec fn has_noted(
  after: Workspace,
  before: Workspace,
  added: Claim,
  number: Number,
  home: Int,
) -> Bool {
  after.clusters.get(home) is some(now)
    and before.clusters.get(home) is some(was)
    and now.is_connected()
    and identical(now.records, was.records)
    and every each: Claim {
      now.claims.get(each) == if each == added { some(number) } else { was.claims.get(each) }
    }
}

// A link within one cluster, or a different-person claim between two.
proof fn noting_is_sound(
  before: Workspace,
  after: Workspace,
  added: Claim,
  number: Number,
  one: Int,
  other: Int,
) {
  require before.is_sound(), (added.kind is :same) == (one == other)
  require before.homes.get(added.first) == one, before.homes.get(added.second) == other
  require after.next_home == before.next_home, identical(after.homes, before.homes)
  require keeps_other_clusters(after, before, one, other)
  require has_noted(after, before, added, number, one),
    has_noted(after, before, added, number, other)
  claim is_sound_with(after, before, added, number)

  prove every home, each in before.clusters {
    if each.claims.has(added) { each.is_consistent() and (home == one or home == other) }
  }

  prove before.clusters[one].is_consistent() and before.clusters[other].is_consistent()
  prove after.clusters[one].is_consistent() and after.clusters[other].is_consistent()
  prove every _, each in after.clusters { each.is_whole() }
  prove after.is_sound()
  prove numbers_only(after, before, added, number)
}

proof fn join_keeps_claims(
  before: Workspace,
  after: Workspace,
  link: Claim,
  number: Number,
  small: Int,
  large: Int,
) {
  require before.is_sound(), after.is_sound(), bridges(before, link, small, large)
  require keeps_other_clusters(after, before, small, large)
  require after.clusters.has(large), not after.clusters.has(small)
  require has_moved(after, before, before.clusters[small].records, large)
  require after.clusters[large].claims.get(link) == number
  require every each: Claim {
    each == link
      or after.clusters[large].claims.get(each)
        == (before.clusters[small].claims.get(each) else before.clusters[large].claims.get(each))
  }

  claim is_sound_with(after, before, link, number)

  prove every _, each in before.clusters { each.is_consistent() and not each.claims.has(link) }
  prove after.holds_the_same_as(before)
  prove numbers_only(after, before, link, number)
}

proof fn splitting_keeps_numbers(before: Workspace, after: Workspace, near: Int, far: Int) {
  require before.clusters.has(near), keeps_other_clusters(after, before, near, far)
  require after.clusters.has(near), after.clusters[near].has_numbers_of(before.clusters[near])
  require after.clusters.has(far), after.clusters[far].has_numbers_of(before.clusters[near])
  claim keeps_numbers(after, before)
}

proof fn standing_claim_is_held(work: Workspace, truth: Standing, stated: Claim) {
  require work.agrees_with(truth), truth.numbers.has(stated), work.homes.has(stated.first)
  claim work.is_sound() and work.stands(stated)
}

proof fn adding_agrees(
  before: Workspace,
  after: Workspace,
  truth: Standing,
  added: Claim,
  number: Number,
) {
  require before.agrees_with(truth), is_sound_with(after, before, added, number)
  claim after.agrees_with(truth.plus(added, number))

  prove after.has_numbers_of(truth.plus(added, number))
  prove every stated, _ in truth.numbers {
    if after.homes.has(stated.first) or after.homes.has(stated.second) { before.stands(stated) }
  }
}

proof fn withdrawing_agrees(before: Workspace, after: Workspace, truth: Standing, removed: Claim) {
  require before.agrees_with(truth), after.is_sound(), after.holds_the_same_as(before)
  require every each: Claim {
    after.stands(each) == (before.stands(each) and each != removed)
  }

  require keeps_numbers(after, before)
  claim after.agrees_with(truth.minus(removed))

  prove after.has_numbers_of(truth.minus(removed))
  prove every stated, _ in truth.numbers {
    if after.homes.has(stated.first) or after.homes.has(stated.second) { before.stands(stated) }
  }
}

// A cluster that shared a record with a held one would be that one.
proof fn missing_cluster_has_room(work: Workspace, truth: Standing, loaded: Cluster) {
  require work.agrees_with(truth), truth.has_cluster(loaded), work.lacks(loaded)
  claim work.is_sound() and work.has_room_for(loaded)

  unfold work.agrees_with(truth)
  prove every record in loaded.records { not work.homes.has(record) } by {
    clusters_are_right(work, truth, work.homes[record])
    standing.only_one_cluster(truth, loaded, work.clusters[work.homes[record]], record)
  }
}

proof fn loading_agrees(before: Workspace, after: Workspace, truth: Standing, loaded: Cluster) {
  require before.agrees_with(truth), truth.has_cluster(loaded), before.lacks(loaded)
  require if before.is_sound() and before.has_room_for(loaded) { after.is_sound() }
  require has_moved(after, before, loaded.records, before.next_home)
  require keeps_other_clusters(after, before, before.next_home, before.next_home)
  require identical(after.clusters.get(before.next_home), some(loaded))
  claim after.agrees_with(truth)

  missing_cluster_has_room(before, truth, loaded)
  prove after.has_numbers_of(truth)
}

proof fn together_is_joined(work: Workspace, truth: Standing, from: Str) {
  require work.agrees_with(truth), work.homes.has(from)
  claim work.is_sound()
  claim every to: Text { work.are_together(to, from) == truth.joins(from, to) }

  unfold work.agrees_with(truth)
  clusters_are_right(work, truth, work.homes[from])
  prove every to: Text { work.are_together(to, from) == truth.joins(from, to) } by {
    standing.cluster_is_all_that_is_joined(truth, work.clusters[work.homes[from]], from, to)
  }
}

// The claim has one record with each end of the link.
spec fn spans(work: Workspace, apart: Claim, link: Claim) -> Bool {
  (work.are_together(apart.first, link.first) and work.are_together(apart.second, link.second))
    or (work.are_together(apart.first, link.second) and work.are_together(apart.second, link.first))
}

proof fn objection_spans(work: Workspace, truth: Standing, link: Claim, apart: Claim) {
  require work.agrees_with(truth), work.homes.has(link.first), work.homes.has(link.second)
  claim truth.objects(apart, link)
    == (apart.kind is :different and work.stands(apart) and spans(work, apart, link))

  together_is_joined(work, truth, link.first)
  together_is_joined(work, truth, link.second)
}

proof fn contradiction_is_refusal(work: Workspace, truth: Standing, stated: Claim) {
  require work.agrees_with(truth), work.homes.has(stated.first), work.homes.has(stated.second)
  claim work.is_sound() and work.is_contradicted_by(stated) == truth.refuses(stated)

  together_is_joined(work, truth, stated.first)
  prove every apart: Claim {
    truth.objects(apart, stated)
      == (apart.kind is :different and work.stands(apart) and spans(work, apart, stated))
  } by {
    objection_spans(work, truth, stated, apart)
  }
}

proof fn objection_is_oldest(
  work: Workspace,
  truth: Standing,
  link: Claim,
  small: Int,
  large: Int,
  found: Numbered,
) {
  require work.agrees_with(truth), bridges(work, link, small, large)
  require work.clusters.has(small), work.clusters.has(large)
  require work.clusters[small].claims.get(found.stated) == found.number
  require cluster.keeps_out(found.stated, work.clusters[large])
  require every stated, number in work.clusters[small].claims {
    if cluster.keeps_out(stated, work.clusters[large]) { found.number <= number }
  }

  claim is_oldest_objection(found, link, truth) and spans(work, found.stated, link)

  unfold work.agrees_with(truth)
  prove work.clusters[small].is_consistent()
  prove spans(work, found.stated, link)
  objection_spans(work, truth, link, found.stated)
  prove every apart, number in truth.numbers {
    if truth.objects(apart, link) { found.number <= number }
  } by {
    objection_spans(work, truth, link, apart)
    prove cluster.keeps_out(apart, work.clusters[large])
  }
}

proof fn marking_covers(
  before: Workspace,
  unmarked: Workspace,
  after: Workspace,
  truth: Standing,
  stated: Claim,
) {
  require before.agrees_with(truth), before.homes.has(stated.first), before.homes.has(stated.second)
  require moves_only_near(unmarked, before, stated), identical(after.homes, unmarked.homes)
  require after.has_changed(stated.first), after.has_changed(stated.second)
  require every home in unmarked.changed { after.changed.has(home) }
  claim after.has_marked(stated, before, truth)

  together_is_joined(before, truth, stated.first)
  together_is_joined(before, truth, stated.second)
}

proof fn split_moves_only_near(before: Workspace, after: Workspace, link: Claim, far: Set<Record>) {
  require has_moved(after, before, far, before.next_home), identical(after.changed, before.changed)
  require far.has(link.second),
    not far.has(link.first),
    before.are_together(link.second, link.first)
  require every record in far { before.are_together(record, link.first) }
  claim moves_only_near(after, before, link)
}

proof fn all_clusters_are_right(work: Workspace, truth: Standing) {
  require work.agrees_with(truth)
  claim work.is_sound()
    and every home, _ in work.clusters { truth.has_cluster(work.clusters[home]) }
}

// These records are no longer held, and the others are where they were.
spec fn has_unloaded(after: Workspace, before: Workspace, records: Set<Record>) -> Bool {
  identical(after.changed, before.changed) and every record: Text {
    after.homes.get(record) == if records.has(record) { none } else { before.homes.get(record) }
  }
}

proof fn unloading_agrees(before: Workspace, after: Workspace, truth: Standing, home: Int) {
  require before.agrees_with(truth), before.clusters.has(home), not after.clusters.has(home)
  require after.next_home == before.next_home, keeps_other_clusters(after, before, home, home)
  require has_unloaded(after, before, before.clusters[home].records)
  claim before.is_sound() and after.agrees_with(truth) and truth.has_cluster(before.clusters[home])

  clusters_are_right(before, truth, home)
  unfold before.agrees_with(truth)
  prove after.is_sound()
  prove after.has_numbers_of(truth)
}

// The clusters that are still held are right for the claims that `was` has, and the pieces are
// right for `now`. Each record that was held at the start is in a piece, or is held as it was.
spec fn is_taken_apart(
  work: Workspace,
  start: Workspace,
  pieces: [Cluster],
  was: Standing,
  now: Standing,
) -> Bool {
  work.agrees_with(was)
    and (every piece in pieces { now.has_cluster(piece) })
    and identical(work.changed, start.changed)
    and every record, home in start.homes {
      work.homes.get(record) == home or layering.has_record(pieces, record)
    }
}

proof fn all_near_are_taken_apart(
  work: Workspace,
  start: Workspace,
  pieces: [Cluster],
  was: Standing,
  now: Standing,
  withdrawn: Set<Claim>,
) {
  require start.agrees_with(was), start.holds_records_of(withdrawn), now.is_left_of(was, withdrawn)
  require is_taken_apart(work, start, pieces, was, now)
  require every stated in withdrawn {
    not work.homes.has(stated.first) and not work.homes.has(stated.second)
  }

  claim work.agrees_with(now)
  claim every record: Text {
    if was.joins_any(withdrawn, record) { layering.has_record(pieces, record) }
  }

  prove work.agrees_with(now) by { unfold work.agrees_with(was) }
  prove every from, _ in start.homes {
    every record: Text {
      if was.joins(from, record) and not work.homes.has(from) {
        start.homes.has(record) and not work.homes.has(record)
      }
    }
  } by {
    unloaded_together(work, start, was, from, record)
  }
}

proof fn unloaded_together(work: Workspace, start: Workspace, truth: Standing, from: Str, to: Str) {
  require start.agrees_with(truth), work.agrees_with(truth)
  require start.homes.has(from), not work.homes.has(from), truth.joins(from, to)
  claim start.homes.has(to) and not work.homes.has(to)

  together_is_joined(start, truth, from)
  together_is_joined(start, truth, to)
  if work.homes.has(to) { together_is_joined(work, truth, to) }
}

spec fn has_loaded(
  after: Workspace,
  before: Workspace,
  pieces: [Cluster],
  truth: Standing,
) -> Bool {
  after.agrees_with(truth) and every record: Text {
    if before.has_changed(record) or layering.has_record(pieces, record) {
      after.has_changed(record)
    }
  }
}
