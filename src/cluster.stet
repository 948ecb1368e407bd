// One person: the records that standing links join, and every standing claim that names them.
import bytes { Bytes }
import ./chains
import ./claims { Claim, Number, Record }
import ./standing { Standing }

part proofs/cluster

// A different-person claim names records of two clusters, so both of them hold it.
pub data Cluster { records: Set<Record>, claims: Map<Claim, Number> }

pub Cluster is Bytes { is_saved = true }

// What every cluster should be. No link leads out of it, no two of its records are claimed to be
// different people, and its links join all of its records.
pub spec fn Cluster.is_whole(self) -> Bool { @is_consistent() and @is_connected() }

pub spec fn Cluster.is_consistent(self) -> Bool {
  every stated, _ in @claims {
    match stated.kind {
      :same => @records.has(stated.first) and @records.has(stated.second)
      :different => @records.has(stated.first) != @records.has(stated.second)
    }
  }
}

pub spec fn Cluster.is_connected(self) -> Bool {
  every from in @records {
    every to in @records { chains.is_joined(@all_links(), from, to) }
  }
}

pub spec fn Cluster.all_links(self) -> [Claim] {
  claim every each: Claim { result.has(each) == @has_link(each) }

  @claims.keys().filter(each => each.kind is :same)
}

// The clusters for a layer are handed over by this, so that a claim can say which they are.
pub fn Cluster.pass_to<E>(self, visit: fn(Cluster) fails E) { visit(self) }

// A claim with its number.
pub data Numbered { number: Number, stated: Claim }

// The cluster of a record that no standing claim names.
pub fn Cluster.alone(record: Record) -> Cluster {
  claim result.is_whole() and result.records.has(record)
  claim every truth: Standing { truth.names(record) or truth.has_cluster(result) }

  proof chains.joined_to_itself([], record)
  Cluster { records: Set.of([record]), claims: Map() }
}

// The number of the standing claim that says the same thing from the same source.
pub fn Cluster.number_of(self, stated: Claim) -> Number? {
  @claims.get(stated) else @claims.get(stated.reversed())
}

pub fn Cluster.find(self, number: Number) -> Claim? {
  for stated, its_number in @claims {
    if its_number == number { return stated }
  }

  none
}

pub fn Cluster.sorted_records(self) -> List<Record> { @records.keys().sorted() }

// The claims, oldest first.
pub fn Cluster.numbered(self) -> List<Numbered> {
  @claims.map((stated, number) => Numbered { number, stated }).sorted_by(each => each.number)
}

pub spec fn Cluster.has_link(self, link: Claim) -> Bool { link.kind is :same and @claims.has(link) }

pub spec fn Cluster.has_chain(self, chain: [Claim], from: Str, to: Str) -> Bool {
  chains.leads(chain, from, to) and every link in chain { @has_link(link) }
}

// The same-person claims, oldest first, so that no answer depends on how the cluster was put
// together.
pub fn Cluster.links(self) -> List<Claim> {
  claim every each: Claim { result.has(each) == @has_link(each) }

  @claims.keys().filter(each => each.kind is :same).sorted_by(each => @claims[each])
}

// A shortest chain of links between two records.
pub fn Cluster.chain(self, from: Record, to: Record) -> List<Numbered>? {
  claim if result is some(found) { @has_chain(found.map(each => each.stated), from, to) }
  claim if result is some(found) {
    every each in found { @claims.get(each.stated) == each.number }
  }

  claim every other: List<Claim> {
    if @has_chain(other, from, to) { result is some(found) and found.size <= other.size }
  }

  // The same holds among all of the standing links, and not just this cluster's.
  claim every truth: Standing {
    if truth.has_cluster(self) and @records.has(from) {
      if result is some(found) {
        truth.is_shortest(found, from, to)
      } else {
        not truth.joins(from, to)
      }
    }
  } by {
    shortest_of_all(truth, self, result, from, to)
  }

  chain = try chains.shortest(@links(), from, to)
  chain.map(link => Numbered { number: @claims[link], stated: link })
}

fn names_any(stated: Claim, records: Set<Record>) -> Bool {
  records.has(stated.first) or records.has(stated.second)
}

pub spec fn keeps_out(stated: Claim, other: Cluster) -> Bool {
  stated.kind is :different
    and (other.records.has(stated.first) or other.records.has(stated.second))
}

// The oldest claim that one of these records is a different person from one of `other`'s. It takes
// time in proportion to this cluster, so ask the smaller one.
pub fn Cluster.objection_to(self, other: Cluster) -> Numbered? {
  claim if result is some(found) { @claims.has(found.stated) and keeps_out(found.stated, other) }
  claim if result is none {
    every stated, _ in @claims { not keeps_out(stated, other) }
  }

  claim if result is some(found) {
    @claims.get(found.stated) == found.number and every stated, number in @claims {
      if keeps_out(stated, other) { found.number <= number }
    }
  }

  var oldest: Numbered? = none
  for stated, number in @claims {
    invariant if oldest is some(found) {
      @claims.get(found.stated) == found.number and keeps_out(found.stated, other)
    }

    invariant every each, its_number in @claims {
      if keeps_out(each, other) and not _rest.has(each) {
        oldest is some(found) and found.number <= its_number
      }
    }

    if stated.kind is :different and names_any(stated, other.records) {
      if oldest is some(found) and found.number < number { continue }
      oldest = Numbered { number, stated }
    }
  }

  oldest
}

pub spec fn is_union(union: Cluster, one: Cluster, other: Cluster, link: Claim) -> Bool {
  (every record: Text {
    union.records.has(record) == (one.records.has(record) or other.records.has(record))
  })
    and every each: Claim {
      union.claims.has(each) == (one.claims.has(each) or other.claims.has(each) or each == link)
    }
}

// Takes in the cluster at the other end of a new link.
pub fn Cluster.absorb(edit self, other: Cluster, link: Claim, number: Number) {
  claim is_union(self, old self, other, link)
  claim if can_be_bridged(old self, other, link) { @is_connected() }
  claim @claims.get(link) == number
  claim every each: Claim {
    each == link or @claims.get(each) == (other.claims.get(each) else (old @claims).get(each))
  }

  spec before = self
  @records.add_all(other.records)
  for stated, its_number in other.claims {
    invariant every each: Claim {
      @claims.has(each)
        == ((old @claims).has(each) or (other.claims.has(each) and not _rest.has(each)))
    }

    invariant every each: Claim {
      is_done = other.claims.has(each) and not _rest.has(each)
      @claims.get(each) == if is_done { other.claims.get(each) } else { (old @claims).get(each) }
    }

    @claims[stated] = its_number
  }

  @claims[link] = number
  prove if can_be_bridged(before, other, link) { @is_connected() } by {
    union_connected(self, before, other, link)
  }
}

// Whether both clusters are connected, and the link has an end in each.
pub spec fn can_be_bridged(one: Cluster, other: Cluster, link: Claim) -> Bool {
  one.is_connected()
    and other.is_connected()
    and link.kind is :same
    and ((one.records.has(link.first) and other.records.has(link.second))
      or (one.records.has(link.second) and other.records.has(link.first)))
}

// Adds a claim that brings in no new record.
pub fn Cluster.note(edit self, stated: Claim, number: Number) {
  claim identical(@records, old @records)
  claim every each: Claim {
    @claims.get(each) == if each == stated { some(number) } else { (old @claims).get(each) }
  }

  claim if (old self).is_connected() { @is_connected() }

  @claims[stated] = number
}

// Removes a different-person claim.
pub fn Cluster.forget(edit self, stated: Claim) {
  require stated.kind is :different
  claim identical(@records, old @records)
  claim every each: Claim {
    @claims.get(each) == if each == stated { none } else { (old @claims).get(each) }
  }

  claim if (old self).is_connected() { @is_connected() }

  @claims.swap_remove(stated)
}

// Whether each of its claims has the number that it has in `whole`.
pub spec fn Cluster.has_numbers_of(self, whole: Cluster) -> Bool {
  every stated, number in @claims { whole.claims.get(stated) == number }
}

// Keeps only these records, and the claims that name them.
fn Cluster.part(self, take records: Set<Record>) -> Cluster {
  claim identical(result.records, old records)
  claim every each: Claim {
    result.claims.has(each) == (@claims.has(each) and names_any(each, result.records))
  }

  claim result.has_numbers_of(self)

  named = @claims.filter((stated, _) => names_any(stated, records))
  Cluster { records, claims: named }
}

// Whether `side` has every claim of `whole`'s that names its records, apart from `removed`.
pub spec fn is_remainder(side: Cluster, whole: Cluster, removed: Claim) -> Bool {
  every each: Claim {
    side.claims.has(each)
      == (whole.claims.has(each) and each != removed and names_any(each, side.records))
  }
}

// Whether each of the records is on exactly one side, and nothing else is.
pub spec fn is_division(all: Set<Record>, one: Set<Record>, other: Set<Record>) -> Bool {
  every record: Text {
    all.has(record) == (one.has(record) or other.has(record))
      and not (one.has(record) and other.has(record))
  }
}

// Removes a link. If nothing else joins its two records, this keeps the side that has the first,
// and returns the other side.
pub fn Cluster.unlink(edit self, link: Claim) -> Cluster? {
  claim if (old self).is_whole() and (old self).has_link(link) {
    @is_whole()
      and is_remainder(self, old self, link)
      and if result is some(far_side) {
        far_side.is_whole()
          and is_remainder(far_side, old self, link)
          and @records.has(link.first)
          and far_side.records.has(link.second)
          and is_division(old @records, @records, far_side.records)
      } else {
        identical(@records, old @records)
      }
  }

  claim @has_numbers_of(old self)
  claim if result is some(far_side) { far_side.has_numbers_of(old self) }

  spec before = self
  spec was_whole = @is_whole() and @has_link(link)
  @claims.swap_remove(link)
  spec after = self
  links = @links()
  near = chains.joined_to(links, link.first)
  if near.has(link.second) {
    prove if was_whole { @is_connected() } by { still_connected(before, after, link, links) }
    return none
  }

  far_side = @part(@records.difference(near))
  self = @part(@records.intersection(near))
  prove if was_whole { @is_connected() } by { side_connected(self, links, link.first) }
  prove if was_whole { far_side.is_connected() } by {
    prove every record in far_side.records { chains.is_joined(links, link.second, record) } by {
      chains.joined_to_an_end(before.all_links(), link, links, record)
      if chains.is_joined(links, link.first, record) {
        chains.joined_inside(links, near, links, link.first, record)
      }
    }

    side_connected(far_side, links, link.second)
  }

  far_side
}

// Whether it has some of `whole`'s records, and the claims that name them and aren't withdrawn.
pub spec fn Cluster.is_piece_of(self, whole: Cluster, withdrawn: Set<Claim>) -> Bool {
  (every record in @records { whole.records.has(record) }) and every each: Claim {
    is_kept = standing.touches(each, self) and not withdrawn.has(each)
    @claims.get(each) == if is_kept { whole.claims.get(each) } else { none }
  }
}

// The clusters that are left when these claims are withdrawn. It takes one pass however many there
// are, where `unlink` would search the cluster for each.
pub fn Cluster.without(self, withdrawn: Set<Claim>) -> List<Cluster> {
  claim every record in @records {
    any piece in result { piece.records.has(record) }
  }

  claim if @is_whole() {
    every piece in result { piece.is_whole() and piece.is_piece_of(self, withdrawn) }
  }

  kept = @claims.filter((stated, _) => not withdrawn.has(stated))
  (links, starts) = (kept.keys().filter(each => each.kind is :same), @records.keys())
  groups = chains.groups(links, starts)
  pieces = share_out(@records, kept, groups)
  prove every _, piece in pieces { piece.is_piece_of(self, withdrawn) }
  prove every at, piece in pieces {
    if @is_whole() { piece.is_whole() }
  } by {
    group_is_whole(self, withdrawn, links, starts, groups, at, piece)
  }

  pieces.values()
}

// Makes a cluster of each group's records, with the claims that name them.
fn share_out(
  records: Set<Record>,
  claims: Map<Claim, Number>,
  groups: Map<Record, Size>,
) -> Map<Size, Cluster> {
  claim every record in records { groups.get(record) is some(at) and result.has(at) }
  claim every at, piece in result {
    has_group(piece, records, groups, at) and every each: Claim {
      piece.claims.get(each) == if standing.touches(each, piece) { claims.get(each) } else { none }
    }
  }

  var pieces = Map<Size, Cluster>()
  for record in records {
    invariant every done in records {
      _rest.has(done) or (groups.get(done) is some(at) and pieces.has(at))
    }

    invariant every at, piece in pieces {
      piece.claims.is_empty() and every each: Text {
        piece.records.has(each)
          == (records.has(each) and not _rest.has(each) and groups.get(each) == at)
      }
    }

    edit own = pieces.get_or_insert(groups[record], Cluster { records: Set(), claims: Map() })
    own.records.add(record)
  }

  for stated, number in claims {
    invariant every record in records { groups.get(record) is some(at) and pieces.has(at) }
    invariant every at, piece in pieces { has_group(piece, records, groups, at) }
    invariant every _, piece in pieces {
      every each: Claim {
        is_done = standing.touches(each, piece) and not _rest.has(each)
        piece.claims.get(each) == if is_done { claims.get(each) } else { none }
      }
    }

    if records.has(stated.first) { pieces[groups[stated.first]].claims[stated] = number }
    if records.has(stated.second) { pieces[groups[stated.second]].claims[stated] = number }
  }

  pieces
}
