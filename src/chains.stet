// Searches along links, which are same-person claims. A link can be followed in either direction.
import ./claims { Claim }

// How a search first came to a record: by `links[link]`, as the last of `distance` links.
type Arrival { distance: Size, link: Size? }

// The record at the other end of a link.
pub fn far_end(link: Claim, from: Str) -> Str {
  if link.first == from { link.second } else { link.first }
}

// For each record, the positions of the links that name it.
fn index_by_record(links: [Claim]) -> Map<Text, List<Size>> {
  var index = Map<Text, List<Size>>()
  for at, link in links {
    index.get_or_insert(link.first, []).push(at)
    index.get_or_insert(link.second, []).push(at)
  }

  index
}

// A breadth-first search. The map keeps its entries in order, so it's also the queue.
fn search(links: [Claim], start: Str) -> Map<Text, Arrival> {
  index = index_by_record(links)
  var arrivals = Map<Text, Arrival>(), done = 0
  arrivals[start] = Arrival { distance: 0, link: none }
  while done < arrivals.size {
    record = copy arrivals.key_at(done)
    distance = arrivals.value_at(done).distance
    if index.get(record) is some(positions) {
      for at in positions {
        next = far_end(links[at], record)
        if not arrivals.has(next) {
          arrivals[next] = Arrival { distance: distance + 1, link: at }
        }
      }
    }

    done += 1
  }

  arrivals
}

// Every record that some chain joins to `start`, including `start` itself.
pub fn joined_to(links: [Claim], start: Str) -> Set<Text> { Set.of(search(links, start).keys()) }

// A chain with the fewest links, in order from `from` to `to`. Ties depend only on the links'
// order.
pub fn shortest(links: [Claim], from: Str, to: Str) -> List<Claim>? {
  arrivals = search(links, from)
  if not arrivals.has(to) { return none }

  var chain = List<Claim>(), record: Text = to
  while arrivals[record].link is some(at) {
    chain.push(links[at])
    record = far_end(links[at], record)
  }

  chain.reversed()
}
