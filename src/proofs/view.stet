// Why a view still shows the right clusters after a change.
part of view

proof fn held_is_right(current: View, files: Files, truth: Standing, record: Record) {
  require current.shows(files, truth), current.work.holds(record)
  claim current.work.cluster_of(record).records.has(record)
  claim truth.has_cluster(current.work.cluster_of(record))

  workspace.held_cluster_is_right(current.work, truth, record)
}

proof fn change_is_shown(
  before: View,
  after: View,
  files: Files,
  was: Standing,
  now: Standing,
  stated: Claim,
) {
  require before.shows(files, was), after.layers.names() == before.layers.names()
  require now.differs_only_in(stated, was)
  require after.work.agrees_with(now), after.work.has_marked(stated, before.work, was)
  claim after.shows(files, now)

  prove every record: Text {
    after.work.has_changed(record)
      or layering.is_right_about(files, before.layers.names(), now, record)
  } by {
    layering.far_record_stays_right(files, before.layers.names(), was, now, stated, record)
  }
}

proof fn withdrawals_are_shown(
  before: View,
  after: View,
  files: Files,
  was: Standing,
  now: Standing,
  withdrawn: Set<Claim>,
) {
  require before.shows(files, was), after.layers.names() == before.layers.names()
  require now.is_left_of(was, withdrawn), after.work.agrees_with(now)
  require every record: Text {
    if before.work.has_changed(record) or was.joins_any(withdrawn, record) {
      after.work.has_changed(record)
    }
  }

  claim after.shows(files, now)

  prove every record: Text {
    after.work.has_changed(record)
      or layering.is_right_about(files, before.layers.names(), now, record)
  } by {
    layering.far_record_is_left_right(files, before.layers.names(), was, now, withdrawn, record)
  }
}

proof fn overlay_is_right(before: View, after: View, files: Files, truth: Standing) {
  require before.shows(files, truth), identical(after.work, before.work)
  require after.layers.names().last() is some(name)
    and after.layers.names() == before.layers.names() + [name]
  require every each in after.layers.newest_clusters(files) {
    each.records.is_empty() or truth.has_cluster(each)
  }

  require every record: Text {
    if before.work.has_changed(record) {
      layering.has_record(after.layers.newest_clusters(files), record)
    }
  }

  claim layering.is_right(files, after.layers.names(), truth) and after.shows(files, truth)
}
