// Why going through the layers, newest first, visits each current cluster and no other.
part of stack

// The record's cluster has been visited, if it has to be.
spec fn is_done(record: Str, truth: Standing) -> Bool {
  not truth.names(record) or layering.passed_cluster_with(record)
}

// `replaced` is made of whole clusters that are done, and no wrong one has been visited.
spec fn has_dealt_with(replaced: Set<Record>, truth: Standing) -> Bool {
  truth.is_closed(replaced)
    and layering.passed_only_clusters_of(truth)
    and every record in replaced { is_done(record, truth) }
}

// A cluster is right unless all of its records have been replaced.
spec fn is_right_outside(clusters: [Cluster], replaced: Set<Record>, truth: Standing) -> Bool {
  truth.is_closed(replaced) and every each in clusters {
    every record in each.records { replaced.has(record) or truth.has_cluster(each) }
  }
}

// What's known after a layer's first `count` clusters, if newer layers had replaced `newer`.
spec fn has_been_through(
  clusters: [Cluster],
  count: Int,
  replaced: Set<Record>,
  newer: Set<Record>,
  is_oldest: Bool,
  truth: Standing,
) -> Bool {
  truth.is_closed(replaced)
    and layering.passed_only_clusters_of(truth)
    and (every record in replaced { newer.has(record) or is_done(record, truth) })
    and every at, each in clusters {
      at >= count or every record in each.records {
        replaced.has(record) or (is_oldest and is_done(record, truth))
      }
    }
}

proof fn layer_is_right_outside(
  files: Files,
  names: [Text],
  at: Int,
  replaced: Set<Record>,
  truth: Standing,
) {
  require layering.is_right(files, names, truth), 0 <= at < names.size, truth.is_closed(replaced)
  require every record: Text {
    if layering.is_stored_from(files, names, at + 1, record) { replaced.has(record) }
  }

  claim is_right_outside(files.of(names[at]), replaced, truth)
}

proof fn named_are_stored(files: Files, names: [Text], truth: Standing) {
  require layering.is_right(files, names, truth)
  claim every record: Text {
    if truth.names(record) { layering.is_stored_from(files, names, 0, record) }
  }
}
