// Why the search finds every joined record, each by a shortest chain.
part of chains

// The index has the first `count` links under both of their records, and under no others.
spec fn is_index(index: Map<Text, List<Size>>, links: [Claim], count: Int) -> Bool {
  count <= links.size
    and (every record, positions in index {
      every at in positions {
        at < links.size and (links[at].first == record or links[at].second == record)
      }
    })
    and every at in 0..count {
      is_listed(index, links[at].first, at) and is_listed(index, links[at].second, at)
    }
}

spec fn is_listed(index: Map<Text, List<Size>>, record: Str, at: Int) -> Bool {
  index.get(record) is some(positions) and any listed in positions { listed == at }
}

// Each record but the start was reached by a link, from a record that's one link nearer.
spec fn is_tree(arrivals: Map<Record, Arrival>, links: [Claim], start: Str) -> Bool {
  arrivals.has(start) and arrivals[start].distance == 0 and every record, arrival in arrivals {
    if arrival.link is some(at) {
      at < links.size
        and (links[at].first == record or links[at].second == record)
        and arrivals.get(far_end(links[at], record)) is some(nearer)
        and nearer.distance + 1 == arrival.distance
    } else {
      record == start
    }
  }
}

// Every link of the first `done` records has been followed.
spec fn is_expanded(arrivals: Map<Record, Arrival>, links: [Claim], done: Int) -> Bool {
  every link in links {
    is_followed(arrivals, link.first, link.second, done)
      and is_followed(arrivals, link.second, link.first, done)
  }
}

spec fn is_followed(arrivals: Map<Record, Arrival>, from: Str, to: Str, done: Int) -> Bool {
  if arrivals.position(from) is some(at) and at < done {
    arrivals.has(to) and arrivals[to].distance <= arrivals[from].distance + 1
  }
}

// Records wait in order of distance, and none is more than one link beyond any that's waiting.
spec fn is_queue(arrivals: Map<Record, Arrival>, done: Size) -> Bool {
  every i in done..arrivals.size {
    every j in 0..arrivals.size {
      arrivals.value_at(j).distance <= arrivals.value_at(i).distance + 1
        and (j > i or arrivals.value_at(j).distance <= arrivals.value_at(i).distance)
    }
  }
}

// A finished search has both ends of a chain or neither, and each link gains at most one.
proof fn no_shortcut(
  arrivals: Map<Record, Arrival>,
  links: [Claim],
  chain: [Claim],
  from: Str,
  to: Str,
) {
  require is_expanded(arrivals, links, arrivals.size), is_chain(links, chain, from, to)
  claim arrivals.has(from) == arrivals.has(to)
  claim if arrivals.has(to) {
    arrivals[from].distance <= arrivals[to].distance + chain.size
  }

  decreases chain.size

  if chain.last() is some(last) {
    before = chain[..chain.size - 1]
    no_shortcut(arrivals, links, before, from, far_end(last, to))
  }
}

proof fn reached_is_joined(
  arrivals: Map<Record, Arrival>,
  links: [Claim],
  start: Str,
  record: Str,
) {
  require is_tree(arrivals, links, start), arrivals.has(record)
  claim is_joined(links, start, record)
  decreases arrivals[record].distance

  if arrivals[record].link is some(at) {
    nearer = far_end(links[at], record)
    reached_is_joined(arrivals, links, start, nearer)
    joined_by_one_more(links, start, nearer, record, links[at])
  } else {
    joined_to_itself(links, start)
  }
}
