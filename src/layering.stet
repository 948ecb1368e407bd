// What it means for a stack of layers to hold the clusters that the standing claims make. The
// layers are given by their names, oldest first. None of this runs.
import ./claims { Claim, Number }
import ./cluster { Cluster }
import ./standing { Standing }

// The clusters that each layer's file has, by the layer's name.
pub spec data Files { clusters: SpecMap<Text, List<Cluster>> }

pub spec fn Files.of(self, name: Str) -> [Cluster] {
  opaque
  @clusters.get(name) else []
}

pub spec fn has_record(clusters: [Cluster], record: Str) -> Bool {
  any each in clusters { each.records.has(record) }
}

// Whether the layer at `from`, or a newer one, has the record.
pub spec fn is_stored_from(files: Files, names: [Text], from: Int, record: Str) -> Bool {
  any at in 0..names.size { at >= from and has_record(files.of(names[at]), record) }
}

// Whether `found` is the record's cluster in the newest layer that has it, or none if none does.
pub spec fn is_newest(files: Files, names: [Text], record: Str, found: Cluster?) -> Bool {
  if found is some(newest) {
    newest.records.has(record) and any at in 0..names.size {
      not is_stored_from(files, names, at + 1, record)
        and any each in files.of(names[at]) { identical(each, newest) }
    }
  } else {
    not is_stored_from(files, names, 0, record)
  }
}

// Whether the newest layer that has the record has its right cluster. A record that no standing
// claim names needn't be in any.
pub spec fn is_right_about(files: Files, names: [Text], truth: Standing, record: Str) -> Bool {
  opaque
  (is_stored_from(files, names, 0, record) or not truth.names(record))
    and every at in 0..names.size {
      is_stored_from(files, names, at + 1, record) or every each in files.of(names[at]) {
        if each.records.has(record) { truth.has_cluster(each) }
      }
    }
}

pub spec fn is_right(files: Files, names: [Text], truth: Standing) -> Bool {
  every record: Text { is_right_about(files, names, truth, record) }
}

// Whether these are just the clusters that have been handed over. The proofs suppose this of a
// layer that has been written, which is only tested.
pub spec fn were_passed(clusters: [Cluster]) -> Bool {
  (every Cluster.pass_to(passed, _) returned _ {
    any each in clusters { identical(each, passed) }
  })
    and every each in clusters {
      any Cluster.pass_to(passed, _) returned _ { identical(each, passed) }
    }
}

pub spec fn passed_only_clusters_of(truth: Standing) -> Bool {
  every Cluster.pass_to(passed, _) returned _ {
    passed.records.is_empty() or truth.has_cluster(passed)
  }
}

pub spec fn passed_cluster_with(record: Str) -> Bool {
  any Cluster.pass_to(passed, _) returned _ { passed.records.has(record) }
}

// Whether what has been handed over is what a snapshot needs.
pub spec fn passed_all_of(truth: Standing) -> Bool {
  passed_only_clusters_of(truth) and every record: Text {
    if truth.names(record) { passed_cluster_with(record) }
  }
}

// A store with no claims needs no layers.
pub proof fn new_store_is_right(files: Files, truth: Standing) {
  require truth.numbers.is_empty()
  claim is_right(files, [], truth)
}

pub proof fn newest_is_right(
  files: Files,
  names: [Text],
  truth: Standing,
  record: Str,
  found: Cluster?,
) {
  require is_right_about(files, names, truth, record), is_newest(files, names, record, found)
  claim if found is some(newest) { truth.has_cluster(newest) } else { not truth.names(record) }
}

// Making or withdrawing a claim only dates the layers for records that were joined to its own.
pub proof fn far_record_stays_right(
  files: Files,
  names: [Text],
  before: Standing,
  after: Standing,
  stated: Claim,
  record: Str,
) {
  require is_right_about(files, names, before, record), after.differs_only_in(stated, before)
  require not before.joins(stated.first, record), not before.joins(stated.second, record)
  claim is_right_about(files, names, after, record)

  standing.joins_itself(before, record)
  prove every at in 0..names.size {
    every each in files.of(names[at]) {
      if each.records.has(record) and before.has_cluster(each) { after.has_cluster(each) }
    }
  } by {
    standing.far_cluster_stays(before, after, stated, each, record)
  }
}

// The same goes for withdrawing several claims.
pub proof fn far_record_is_left_right(
  files: Files,
  names: [Text],
  before: Standing,
  after: Standing,
  withdrawn: Set<Claim>,
  record: Str,
) {
  require is_right_about(files, names, before, record), after.is_left_of(before, withdrawn)
  require not before.joins_any(withdrawn, record)
  claim is_right_about(files, names, after, record)

  prove every at in 0..names.size {
    every each in files.of(names[at]) {
      if each.records.has(record) and before.has_cluster(each) { after.has_cluster(each) }
    }
  } by {
    standing.far_cluster_is_left(before, after, withdrawn, each, record)
  }
}

pub proof fn snapshot_is_right(files: Files, name: Text, truth: Standing) {
  require every each in files.of(name) { each.records.is_empty() or truth.has_cluster(each) }
  require every record: Text {
    if truth.names(record) { has_record(files.of(name), record) }
  }

  claim is_right(files, [name], truth)
}
