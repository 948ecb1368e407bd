// Why a cluster's links still join all of its records after each change.
part of cluster

// More links can't part two records.
proof fn joined_by_more(links: [Claim], more: [Claim], from: Str, to: Str) {
  require chains.is_joined(links, from, to), every link in links { more.has(link) }
  claim chains.is_joined(more, from, to)
}

proof fn connected_through(whole: Cluster, hub: Str) {
  require every record in whole.records { chains.is_joined(whole.all_links(), hub, record) }
  claim whole.is_connected()

  prove every from in whole.records {
    every to in whole.records { chains.is_joined(whole.all_links(), from, to) }
  } by {
    chains.joined_through(whole.all_links(), hub, from, to)
  }
}

proof fn still_connected(before: Cluster, after: Cluster, removed: Claim, links: [Claim]) {
  require before.is_connected(), before.records.has(removed.first)
  require identical(after.records, before.records)
  require every each: Claim { links.has(each) == after.has_link(each) }
  require every each: Claim {
    if before.has_link(each) { each == removed or links.has(each) }
  }

  require chains.is_joined(links, removed.first, removed.second)
  claim after.is_connected()

  chains.joined_to_itself(links, removed.first)
  chains.joined_through(links, removed.first, removed.second, removed.first)
  prove every record in after.records {
    chains.is_joined(after.all_links(), removed.first, record)
  } by {
    chains.joined_to_an_end(before.all_links(), removed, links, record)
    if not chains.is_joined(links, removed.first, record) {
      // The record is joined to the second end, which is still joined to the first.
      chains.joined_through(links, removed.second, removed.first, record)
    }

    // `links` are the cluster's own, in another order.
    joined_by_more(links, after.all_links(), removed.first, record)
  }

  // Any two records are joined through the first end.
  connected_through(after, removed.first)
}

proof fn side_connected(side: Cluster, links: [Claim], hub: Str) {
  require side.records.has(hub), chains.is_closed(side.records, links)
  require every link in links {
    if side.records.has(link.first) { side.has_link(link) }
  }

  require every record in side.records { chains.is_joined(links, hub, record) }
  claim side.is_connected()

  prove every record in side.records { chains.is_joined(side.all_links(), hub, record) } by {
    chains.joined_inside(links, side.records, side.all_links(), hub, record)
  }

  connected_through(side, hub)
}

proof fn union_connected(union: Cluster, one: Cluster, other: Cluster, link: Claim) {
  require is_union(union, one, other, link), can_be_bridged(one, other, link)
  claim union.is_connected()

  links = union.all_links()
  (near, far) = if one.records.has(link.first) and other.records.has(link.second) {
    (link.first, link.second)
  } else {
    (link.second, link.first)
  }

  chains.joined_to_itself(links, far)
  chains.joined_by_one_more(links, far, far, near, link)
  prove every record in union.records { chains.is_joined(links, near, record) } by {
    if one.records.has(record) {
      joined_by_more(one.all_links(), links, near, record)
    } else {
      joined_by_more(other.all_links(), links, far, record)
      chains.joined_through(links, far, near, record)
    }
  }

  // Any two records are joined through the link's near end.
  connected_through(union, near)
}

proof fn shortest_of_all(
  truth: Standing,
  within: Cluster,
  answer: List<Numbered>?,
  from: Str,
  to: Str,
) {
  require truth.has_cluster(within), within.records.has(from)
  require if answer is some(found) {
    within.has_chain(found.map(each => each.stated), from, to)
      and every each in found { within.claims.get(each.stated) == each.number }
  }

  require every other: List<Claim> {
    if within.has_chain(other, from, to) { answer is some(found) and found.size <= other.size }
  }

  claim if answer is some(found) { truth.is_shortest(found, from, to) }

  prove every other: List<Claim> {
    if truth.has_chain(other, from, to) { within.has_chain(other, from, to) }
  } by {
    standing.chain_stays_inside(truth, within, other, from, to)
  }
}

spec fn has_group(
  piece: Cluster,
  records: Set<Record>,
  groups: Map<Record, Size>,
  at: Int,
) -> Bool {
  every record: Text {
    piece.records.has(record) == (records.has(record) and groups.get(record) == at)
  }
}

proof fn group_is_whole(
  whole: Cluster,
  withdrawn: Set<Claim>,
  links: [Claim],
  starts: [Record],
  groups: Map<Record, Size>,
  at: Int,
  piece: Cluster,
) {
  require whole.is_consistent(), piece.is_piece_of(whole, withdrawn)
  require every each: Claim {
    links.has(each) == (whole.has_link(each) and not withdrawn.has(each))
  }

  require chains.is_grouping(groups, links, starts), has_group(piece, whole.records, groups, at)
  claim piece.is_whole()

  prove chains.is_closed(piece.records, links)
  prove piece.is_consistent()

  if not piece.records.is_empty() {
    hub = piece.records.key_at(0)
    prove every record in piece.records { chains.is_joined(links, hub, record) } by {
      chains.joined_through(links, starts[at], hub, record)
    }

    side_connected(piece, links, hub)
  }
}
