// Facts about which records are joined. Each is an induction on a chain.
part of chains

proof fn joined_by(links: [Claim], route: Route, from: Str, to: Str) {
  require is_chain(links, route.links, from, to)
  claim is_joined(links, from, to)
}

pub proof fn joined_to_itself(links: [Claim], record: Str) {
  claim is_joined(links, record, record)

  joined_by(links, Route { links: [] }, record, record)
}

pub proof fn joined_by_one_more(links: [Claim], from: Str, via: Str, to: Str, link: Claim) {
  require is_joined(links, from, via), links.has(link)
  require (link.first == via and link.second == to) or (link.first == to and link.second == via)
  claim is_joined(links, from, to)

  prove every route: Route {
    if is_chain(links, route.links, from, via) { is_joined(links, from, to) }
  } by {
    joined_by(links, Route { links: route.links + [link] }, from, to)
  }
}

// Two records that are joined to the same record are joined to each other.
pub proof fn joined_through(links: [Claim], hub: Str, from: Str, to: Str) {
  require is_joined(links, hub, from), is_joined(links, hub, to)
  claim is_joined(links, from, to)

  prove every route: Route {
    if is_chain(links, route.links, hub, from) { is_joined(links, from, to) }
  } by {
    walk_through(links, route.links, hub, from, to)
  }
}

proof fn walk_through(links: [Claim], chain: [Claim], hub: Str, from: Str, to: Str) {
  require is_chain(links, chain, hub, from), is_joined(links, hub, to)
  claim is_joined(links, from, to)
  decreases chain.size

  if chain.last() is some(last) {
    via = far_end(last, from)
    walk_through(links, chain[..chain.size - 1], hub, via, to)
    prove every route: Route {
      if is_chain(links, route.links, via, to) { is_joined(links, from, to) }
    } by {
      put_in_front(links, last, route.links, from, via, to)
    }
  }
}

proof fn put_in_front(links: [Claim], link: Claim, chain: [Claim], from: Str, via: Str, to: Str) {
  require links.has(link), is_chain(links, chain, via, to)
  require (link.first == from and link.second == via) or (link.first == via and link.second == from)
  claim is_joined(links, from, to)
  decreases chain.size

  if chain.last() is some(last) {
    put_in_front(links, link, chain[..chain.size - 1], from, via, far_end(last, to))
    joined_by_one_more(links, from, far_end(last, to), to, last)
  } else {
    // The chain is empty, so the link is all of the new one.
    joined_by_one_more(links, from, from, to, link)
  }
}

// A chain that starts inside a closed set stays there, so it needs only that set's links.
pub proof fn joined_inside(links: [Claim], inside: Set<Record>, kept: [Claim], from: Str, to: Str) {
  require is_joined(links, from, to), is_closed(inside, links), inside.has(from)
  require every link in links {
    if inside.has(link.first) { kept.has(link) }
  }

  claim inside.has(to) and is_joined(kept, from, to)

  prove every route: Route {
    if is_chain(links, route.links, from, to) { inside.has(to) and is_joined(kept, from, to) }
  } by {
    walk_inside(links, inside, route.links, from, to)
  }
}

proof fn walk_inside(links: [Claim], inside: Set<Record>, chain: [Claim], from: Str, to: Str) {
  require is_chain(links, chain, from, to), is_closed(inside, links), inside.has(from)
  claim inside.has(to) and every link in chain { inside.has(link.first) }
  decreases chain.size

  if chain.last() is some(last) {
    walk_inside(links, inside, chain[..chain.size - 1], from, far_end(last, to))
  }
}

// Without one link, whatever it was joined to is still joined to one of its ends.
pub proof fn joined_to_an_end(links: [Claim], removed: Claim, kept: [Claim], to: Str) {
  require is_joined(links, removed.first, to)
  require every link in links { link == removed or kept.has(link) }
  claim is_joined(kept, removed.first, to) or is_joined(kept, removed.second, to)

  prove every route: Route {
    if is_chain(links, route.links, removed.first, to) {
      is_joined(kept, removed.first, to) or is_joined(kept, removed.second, to)
    }
  } by {
    walk_from_an_end(links, removed, kept, route.links, to)
  }
}

proof fn walk_from_an_end(links: [Claim], removed: Claim, kept: [Claim], chain: [Claim], to: Str) {
  require is_chain(links, chain, removed.first, to)
  require every link in links { link == removed or kept.has(link) }
  claim is_joined(kept, removed.first, to) or is_joined(kept, removed.second, to)
  decreases chain.size

  if chain.last() is some(last) and last != removed {
    via = far_end(last, to)
    walk_from_an_end(links, removed, kept, chain[..chain.size - 1], via)
    end = if is_joined(kept, removed.first, via) { removed.first } else { removed.second }
    joined_by_one_more(kept, end, via, to, last)
  } else {
    joined_to_itself(kept, to)
  }
}
