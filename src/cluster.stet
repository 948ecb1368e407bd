// One person: the records that standing links join, and every standing claim that names them.
import bytes { Bytes }
import ./chains
import ./claims { Claim, Number, Record }

// A different-person claim names records of two clusters, so both of them hold it.
pub data Cluster { records: Set<Record>, claims: Map<Claim, Number> }

pub Cluster is Bytes { is_saved = true }

// A claim with its number.
pub data Numbered { number: Number, stated: Claim }

// The cluster of a record that no standing claim names.
pub fn Cluster.alone(record: Record) -> Cluster {
  Cluster { records: Set.of([record]), claims: Map() }
}

// The number of the standing claim that says the same thing from the same source.
pub fn Cluster.number_of(self, stated: Claim) -> Number? {
  @claims.get(stated) else @claims.get(stated.reversed())
}

pub fn Cluster.find(self, number: Number) -> Claim? {
  for stated, its_number in @claims {
    if its_number == number { return stated }
  }

  none
}

// The claims, oldest first.
pub fn Cluster.numbered(self) -> List<Numbered> {
  @claims.map((stated, number) => Numbered { number, stated }).sorted_by(each => each.number)
}

pub spec fn Cluster.has_link(self, link: Claim) -> Bool { link.kind is :same and @claims.has(link) }

pub spec fn Cluster.has_chain(self, chain: [Claim], from: Str, to: Str) -> Bool {
  chains.leads(chain, from, to) and every link in chain { @has_link(link) }
}

// The same-person claims, oldest first, so that no answer depends on how the cluster was put
// together.
fn Cluster.links(self) -> List<Claim> {
  claim every each: Claim { result.has(each) == @has_link(each) }

  @claims.keys().filter(each => each.kind is :same).sorted_by(each => @claims[each])
}

// A shortest chain of links between two records.
pub fn Cluster.chain(self, from: Str, to: Str) -> List<Numbered>? {
  claim if result is some(found) { @has_chain(found.map(each => each.stated), from, to) }
  claim if result is some(found) {
    every each in found { @claims.get(each.stated) == each.number }
  }

  claim every other: List<Claim> {
    if @has_chain(other, from, to) { result is some(found) and found.size <= other.size }
  }

  chain = try chains.shortest(@links(), from, to)
  chain.map(link => Numbered { number: @claims[link], stated: link })
}

fn names_any(stated: Claim, records: Set<Record>) -> Bool {
  records.has(stated.first) or records.has(stated.second)
}

// The oldest claim that one of these records is a different person from one of `other`'s. It takes
// time in proportion to this cluster, so ask the smaller one.
pub fn Cluster.objection_to(self, other: Cluster) -> Numbered? {
  var oldest: Numbered? = none
  for stated, number in @claims {
    if stated.kind is :different and names_any(stated, other.records) {
      if oldest is some(found) and found.number < number { continue }
      oldest = Numbered { number, stated }
    }
  }

  oldest
}

// Takes in the cluster at the other end of a new link.
pub fn Cluster.absorb(edit self, other: Cluster, link: Claim, number: Number) {
  @records.add_all(other.records)
  for stated, its_number in other.claims { @claims[stated] = its_number }
  @claims[link] = number
}

// Keeps only these records, and the claims that name them.
fn Cluster.part(self, take records: Set<Record>) -> Cluster {
  named = @claims.filter((stated, _) => names_any(stated, records))
  Cluster { records, claims: named }
}

// Removes a link. If nothing else joins its two records, this keeps the side that has the first,
// and returns the other side.
pub fn Cluster.unlink(edit self, link: Claim) -> Cluster? {
  @claims.swap_remove(link)
  near = chains.joined_to(@links(), link.first)
  if near.has(link.second) { return none }

  far_side = @part(@records.filter(record => not near.has(record)))
  self = @part(@records.filter(record => near.has(record)))
  far_side
}
