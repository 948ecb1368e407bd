// What the standing claims say, in the spec's words. Claims elsewhere compare the clusters in
// memory and in the files with this. None of it runs.
import ./chains { Route }
import ./claims { Claim, Number, Record }
import ./cluster { Cluster, Numbered }

part proofs/standing

// Every claim that has been made and isn't withdrawn, with its number.
pub spec data Standing { numbers: SpecMap<Claim, Number> }

pub spec fn Standing.plus(self, stated: Claim, number: Number) -> Standing {
  Standing { numbers: @numbers.with_entry(stated, number) }
}

// New claims take the numbers that follow `count`, in order.
pub spec fn Standing.plus_all(self, made: [Claim], count: Size) -> Standing {
  last = made.last() else return self
  number = Number.of(count + made.size) else return self
  @plus_all(made[..made.size - 1], count).plus(last, number)
}

// The number of the claim that says the same thing from the same source.
pub spec fn Standing.number_of(self, stated: Claim) -> Number? {
  @numbers.get(stated) else @numbers.get(stated.reversed())
}

pub spec fn Standing.minus(self, stated: Claim) -> Standing {
  Standing { numbers: @numbers.without(stated) }
}

pub spec fn Standing.minus_all(self, withdrawn: [Claim]) -> Standing {
  if withdrawn.is_empty() { return self }
  Standing { numbers: @numbers.filter((stated, _) => not withdrawn.has(stated)) }
}

// Whether these are the claims of `before`, less the withdrawn ones.
pub spec fn Standing.is_left_of(self, before: Standing, withdrawn: Set<Claim>) -> Bool {
  every each: Claim {
    @numbers.get(each) == if withdrawn.has(each) { none } else { before.numbers.get(each) }
  }
}

// Whether the record is joined to one that any of these claims names.
pub spec fn Standing.joins_any(self, named: Set<Claim>, record: Str) -> Bool {
  any stated in named {
    @joins(stated.first, record) or @joins(stated.second, record)
  }
}

pub spec fn Standing.differs_only_in(self, stated: Claim, other: Standing) -> Bool {
  every each: Claim {
    each == stated or @numbers.get(each) == other.numbers.get(each)
  }
}

pub spec fn Standing.names(self, record: Str) -> Bool {
  any stated, _ in @numbers { stated.first == record or stated.second == record }
}

pub spec fn Standing.has_chain(self, chain: [Claim], from: Str, to: Str) -> Bool {
  chains.leads(chain, from, to)
    and every link in chain { link.kind is :same and @numbers.has(link) }
}

pub spec fn Standing.joins(self, from: Str, to: Str) -> Bool {
  opaque
  any route: Route { @has_chain(route.links, from, to) }
}

// Whether these are standing links, with their own numbers, that lead from one record to the other,
// and no fewer do.
pub spec fn Standing.is_shortest(self, found: [Numbered], from: Str, to: Str) -> Bool {
  opaque
  @has_chain(found.map(each => each.stated), from, to)
    and (every each in found { @numbers.get(each.stated) == each.number })
    and every other: List<Claim> {
      if @has_chain(other, from, to) { found.size <= other.size }
    }
}

// Whether `apart` says that two records are different people, and the link would join them.
pub spec fn Standing.objects(self, apart: Claim, link: Claim) -> Bool {
  apart.kind is :different
    and @numbers.has(apart)
    and ((@joins(link.first, apart.first) and @joins(link.second, apart.second))
      or (@joins(link.second, apart.first) and @joins(link.first, apart.second)))
}

// Whether this claim would leave two records joined that are claimed to be different people.
pub spec fn Standing.refuses(self, stated: Claim) -> Bool {
  match stated.kind {
    :different => @joins(stated.first, stated.second)
    :same => any apart: Claim { @objects(apart, stated) }
  }
}

pub spec fn touches(stated: Claim, found: Cluster) -> Bool {
  found.records.has(stated.first) or found.records.has(stated.second)
}

// Whether this is one of the clusters that the claims make: it's whole, and has just the claims
// that name its records, each with its own number.
pub spec fn Standing.has_cluster(self, found: Cluster) -> Bool {
  opaque
  found.is_whole() and every each: Claim {
    found.claims.get(each) == if touches(each, found) { @numbers.get(each) } else { none }
  }
}

// A record's cluster has exactly the records that a chain of standing links joins to it.
pub proof fn cluster_is_all_that_is_joined(standing: Standing, found: Cluster, from: Str, to: Str) {
  require standing.has_cluster(found), found.records.has(from)
  claim found.records.has(to) == standing.joins(from, to)

  prove every route: Route {
    if standing.has_chain(route.links, from, to) { found.records.has(to) }
  } by {
    chain_stays_inside(standing, found, route.links, from, to)
  }

  if found.records.has(to) {
    prove every route: Route {
      if chains.is_chain(found.all_links(), route.links, from, to) {
        standing.has_chain(route.links, from, to)
      }
    }
  }
}

// The claims give a record only one cluster. So however two of them were worked out, such as from
// the files and by a rebuild, they're equal.
pub proof fn only_one_cluster(standing: Standing, one: Cluster, other: Cluster, record: Str) {
  require standing.has_cluster(one), standing.has_cluster(other)
  require one.records.has(record), other.records.has(record)
  claim every each: Text { one.records.has(each) == other.records.has(each) }
  claim every each: Claim { one.claims.get(each) == other.claims.get(each) }

  prove every each: Text { one.records.has(each) == other.records.has(each) } by {
    // One of them is all that's joined to the record.
    cluster_is_all_that_is_joined(standing, one, record, each)

    // So is the other.
    cluster_is_all_that_is_joined(standing, other, record, each)
  }
}

// A claim that has just been withdrawn is never refused, and putting it back under its number gives
// every cluster as it was. `own` is the cluster of its first record.
pub proof fn restoring_undoes_withdrawal(
  before: Standing,
  own: Cluster,
  stated: Claim,
  number: Number,
) {
  require before.numbers.get(stated) == number
  require before.has_cluster(own), own.records.has(stated.first)
  claim not before.minus(stated).refuses(stated)
  claim every found: Cluster {
    before.minus(stated).plus(stated, number).has_cluster(found) == before.has_cluster(found)
  }

  // The remaining links stay inside the cluster, which has no two people who are different.
  prove every from in own.records {
    every to: Text {
      if before.minus(stated).joins(from, to) { own.records.has(to) }
    }
  } by {
    joined_before_withdrawal(before, stated, from, to)
    cluster_is_all_that_is_joined(before, own, from, to)
  }
}
