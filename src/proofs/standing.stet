// Why a cluster has every chain that begins in it, and no other claim affects it.
part of standing

pub proof fn chain_stays_inside(
  standing: Standing,
  found: Cluster,
  chain: [Claim],
  from: Str,
  to: Str,
) {
  require standing.has_cluster(found), found.records.has(from), standing.has_chain(chain, from, to)
  claim found.records.has(to) and found.has_chain(chain, from, to)
  decreases chain.size

  if chain.last() is some(last) {
    before = chain[..chain.size - 1]
    via = if last.second == to and chains.leads(before, from, last.first) {
      last.first
    } else {
      last.second
    }

    chain_stays_inside(standing, found, before, from, via)
    prove found.claims.has(last)
  }
}

pub proof fn joins_itself(standing: Standing, record: Str) {
  claim standing.joins(record, record)

  prove standing.has_chain(Route { links: [] }.links, record, record)

  joined_by(standing, Route { links: [] }, record, record)
}

proof fn joined_by(standing: Standing, route: Route, from: Str, to: Str) {
  require standing.has_chain(route.links, from, to)
  claim standing.joins(from, to)
}

pub proof fn far_cluster_stays(
  before: Standing,
  after: Standing,
  stated: Claim,
  found: Cluster,
  record: Str,
) {
  require before.has_cluster(found),
    found.records.has(record),
    after.differs_only_in(stated, before)
  require not before.joins(stated.first, record), not before.joins(stated.second, record)
  claim after.has_cluster(found)

  if found.records.has(stated.first) {
    cluster_is_all_that_is_joined(before, found, stated.first, record)
  }

  if found.records.has(stated.second) {
    cluster_is_all_that_is_joined(before, found, stated.second, record)
  }
}

// Whether whatever is joined to one of these records is one of them.
pub spec fn Standing.is_closed(self, records: Set<Record>) -> Bool {
  opaque
  every from in records {
    every to: Text {
      if @joins(from, to) { records.has(to) }
    }
  }
}

pub proof fn closed_set_has_all_or_none(standing: Standing, records: Set<Record>, found: Cluster) {
  require standing.has_cluster(found), standing.is_closed(records)
  claim every from in found.records {
    every to in found.records {
      if records.has(from) { records.has(to) }
    }
  } by {
    cluster_is_all_that_is_joined(standing, found, from, to)
  }
}

pub proof fn closed_set_takes_cluster(
  standing: Standing,
  before: Set<Record>,
  after: Set<Record>,
  found: Cluster,
) {
  require standing.has_cluster(found), standing.is_closed(before)
  require identical(after, before) or every record: Text {
    after.has(record) == (before.has(record) or found.records.has(record))
  }

  claim standing.is_closed(after)

  prove every from in found.records {
    every to: Text {
      if standing.joins(from, to) { found.records.has(to) }
    }
  } by {
    cluster_is_all_that_is_joined(standing, found, from, to)
  }
}

pub proof fn far_cluster_is_left(
  before: Standing,
  after: Standing,
  withdrawn: Set<Claim>,
  found: Cluster,
  record: Str,
) {
  require before.has_cluster(found), found.records.has(record)
  require after.is_left_of(before, withdrawn), not before.joins_any(withdrawn, record)
  claim after.has_cluster(found)

  prove every from in found.records { before.joins(from, record) } by {
    cluster_is_all_that_is_joined(before, found, from, record)
  }
}

proof fn joined_before_withdrawal(before: Standing, withdrawn: Claim, from: Str, to: Str) {
  require before.minus(withdrawn).joins(from, to)
  claim before.joins(from, to)
}
