// Searches along links, which are same-person claims. A link can be followed in either direction.
import ./claims { Claim, Record }

part proofs/chains, proofs/joining

// Whether each link of the chain begins where the one before it ends.
pub spec fn leads(chain: [Claim], from: Str, to: Str) -> Bool {
  last = chain.last() else return from == to
  before = chain[..chain.size - 1]
  (last.second == to and leads(before, from, last.first))
    or (last.first == to and leads(before, from, last.second))
}

pub spec fn is_chain(links: [Claim], chain: [Claim], from: Str, to: Str) -> Bool {
  leads(chain, from, to) and every link in chain { links.has(link) }
}

pub spec data Route { links: List<Claim> }

pub spec fn is_joined(links: [Claim], from: Str, to: Str) -> Bool {
  any route: Route { is_chain(links, route.links, from, to) }
}

// Whether no link leads out of these records.
pub spec fn is_closed(records: Set<Record>, links: [Claim]) -> Bool {
  every link in links { records.has(link.first) == records.has(link.second) }
}

// How a search first came to a record: by `links[link]`, as the last of `distance` links.
type Arrival { distance: Size, link: Size? }

// The record at the other end of a link.
fn far_end(link: Claim, from: Str) -> read Record {
  if link.first == from { link.second } else { link.first }
}

// For each record, the positions of the links that name it.
fn index_by_record(links: [Claim]) -> Map<Text, List<Size>> {
  claim is_index(result, links, links.size)

  var index = Map<Text, List<Size>>()
  for at, link in links {
    invariant is_index(index, links, at)

    index.get_or_insert(link.first, []).push(at)
    index.get_or_insert(link.second, []).push(at)
  }

  index
}

// A breadth-first search. The map keeps its entries in order, so it's also the queue.
fn search(links: [Claim], index: Map<Text, List<Size>>, start: Record) -> Map<Record, Arrival> {
  proved require is_index(index, links, links.size)
  claim is_tree(result, links, start)
  claim is_expanded(result, links, result.size)

  var arrivals = Map<Record, Arrival>(), done = 0
  arrivals[start] = Arrival { distance: 0, link: none }
  while done < arrivals.size {
    invariant 0 <= done <= arrivals.size
    invariant is_tree(arrivals, links, start)
    invariant is_expanded(arrivals, links, done)
    invariant is_queue(arrivals, done)

    record = copy arrivals.key_at(done)
    distance = arrivals.value_at(done).distance
    if index.get(record) is some(positions) {
      for count, at in positions {
        invariant done < arrivals.size and arrivals.key_at(done) == record
        invariant arrivals.value_at(done).distance == distance
        invariant is_tree(arrivals, links, start)
        invariant is_expanded(arrivals, links, done)
        invariant is_queue(arrivals, done)
        invariant every seen in positions[..count] { arrivals.has(far_end(links[seen], record)) }

        next = far_end(links[at], record)
        if not arrivals.has(next) {
          arrivals[next] = Arrival { distance: distance + 1, link: at }
        }
      }
    }

    done += 1
  }

  arrivals
}

// Every record that some chain joins to `start`, including `start` itself.
pub fn joined_to(links: [Claim], start: Record) -> Set<Record> {
  claim result.has(start) and is_closed(result, links)
  claim every record in result { is_joined(links, start, record) }

  arrivals = search(links, index_by_record(links), start)
  prove every record, _ in arrivals { is_joined(links, start, record) } by {
    reached_is_joined(arrivals, links, start, record)
  }

  Set.of(arrivals.keys())
}

// Whether each record is joined to its group's start, and no link leads out of a group.
pub spec fn is_grouping(groups: Map<Record, Size>, links: [Claim], starts: [Record]) -> Bool {
  (every record, at in groups { at < starts.size and is_joined(links, starts[at], record) })
    and every link in links { groups.get(link.first) == groups.get(link.second) }
}

// Maps each record that's joined to any of `starts` to the position of the first such start. So two
// of them get the same position just if they're joined.
pub fn groups(links: [Claim], starts: [Record]) -> Map<Record, Size> {
  claim every start in starts { result.has(start) }
  claim is_grouping(result, links, starts)

  index = index_by_record(links)
  var found = Map<Record, Size>()
  for at, start in starts {
    invariant every done in starts[..at] { found.has(done) }
    invariant is_grouping(found, links, starts)

    if found.has(start) { continue }
    arrivals = search(links, index, start)
    prove every record, _ in arrivals { is_joined(links, start, record) } by {
      reached_is_joined(arrivals, links, start, record)
    }

    spec before = found
    for record, _ in arrivals {
      invariant every each: Text {
        is_done = arrivals.has(each) and not _rest.has(each)
        found.get(each) == if is_done { some(at) } else { before.get(each) }
      }

      found[record] = at
    }
  }

  found
}

// A chain with the fewest links, in order from `from` to `to`. Ties depend only on the links'
// order.
pub fn shortest(links: [Claim], from: Record, to: Record) -> List<Claim>? {
  claim if result is some(chain) { is_chain(links, chain, from, to) }
  claim every other: List<Claim> {
    if is_chain(links, other, from, to) { result is some(chain) and chain.size <= other.size }
  }

  claim if result is none { not is_joined(links, from, to) }

  // The search starts at `to`, so that each record's link leads toward it.
  arrivals = search(links, index_by_record(links), to)
  prove every other: List<Claim> {
    if is_chain(links, other, from, to) {
      arrivals.has(from) and arrivals[from].distance <= other.size
    }
  } by {
    no_shortcut(arrivals, links, other, from, to)
  }

  prove every route: Route {
    if is_chain(links, route.links, from, to) { arrivals.has(from) }
  } by {
    no_shortcut(arrivals, links, route.links, from, to)
  }

  if not arrivals.has(from) { return none }

  var chain = List<Claim>(), record: Text = from
  while arrivals[record].link is some(at) {
    invariant arrivals.has(record) and is_chain(links, chain, from, record)
    invariant chain.size + arrivals[record].distance == arrivals[from].distance

    chain.push(links[at])
    record = far_end(links[at], record)
  }

  chain
}
