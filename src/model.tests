// A slow model, written from the spec's words. It keeps only the list of claims, and works out
// every answer from those that still stand. It calls nothing of the program's.
import ./claims { Claim, Kind }

// With so few records and sources, random claims often overlap, clash and repeat.
pub type Name = a | b | c | d | e | f
pub type Source = census | will

pub fn make_claim(kind: Kind, first: Name, second: Name, source: Source) -> Claim? {
  if first == second { return none }
  Claim { kind, first: first.name, second: second.name, source: source.name }
}

// Claim n is at n - 1, and is none once it has been withdrawn.
pub data Model { made: List<Claim?> = [] }

pub fn Model.standing(self) -> List<(Int, Claim)> {
  var found = List<(Int, Claim)>()
  for at, each in @made {
    if each is some(stated) { found.push((at + 1, stated)) }
  }

  found
}

// The fewest links from a record to each one that's joined to it.
fn Model.distances(self, from: Str) -> Map<Text, Int> {
  links = @standing().map(((_, stated)) => stated).filter(stated => stated.kind is :same)
  var found = Map<Text, Int>(), steps = 0
  found[from] = 0
  while found.any((_, distance) => distance == steps) {
    for link in links {
      if found.get(link.first) == steps { _ = found.get_or_insert(link.second, steps + 1) }
      if found.get(link.second) == steps { _ = found.get_or_insert(link.first, steps + 1) }
    }

    steps += 1
  }

  found
}

pub fn Model.distance(self, from: Str, to: Str) -> Int? { @distances(from).get(to) }

pub fn Model.records_with(self, record: Str) -> List<Text> { @distances(record).keys().sorted() }

pub fn Model.claims_about(self, record: Str) -> List<(Int, Claim)> {
  records = @records_with(record)
  @standing().filter(((_, stated)) => records.has(stated.first) or records.has(stated.second))
}

pub fn Model.number_of(self, stated: Claim) -> Int? {
  for (number, each) in @standing() {
    is_same_pair = [each.first, each.second].sorted() == [stated.first, stated.second].sorted()
    if is_same_pair and each.kind == stated.kind and each.source == stated.source { return number }
  }

  none
}

// Whether two records that are claimed to be different people would be joined, given this claim.
pub fn Model.refuses(self, stated: Claim) -> Bool {
  var then = copy self
  then.made.push(stated)
  then.standing().any(((_, each)) => {
    each.kind is :different and then.distance(each.first, each.second) is not none
  })
}

// Whether these are standing links that lead from one record to the other, and as few as can.
pub fn Model.is_shortest_chain(self, chain: [(Int, Claim)], from: Str, to: Str) -> Bool {
  var at: Text = from
  for (number, link) in chain {
    if link.kind is not :same or not @standing().has((number, link)) { return false }
    if at != link.first and at != link.second { return false }
    at = if at == link.first { link.second } else { link.first }
  }

  at == to and @distance(from, to) == chain.size
}
