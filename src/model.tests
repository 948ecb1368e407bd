// A slow model, written from the spec's words. It keeps only the list of claims, and works out
// every answer from those that still stand. It calls nothing of the program's.
import ./claims { Claim, Kind }

// With so few records and sources, random claims often overlap, clash and repeat.
pub type Name = a | b | c | d | e | f
pub type Source = census | will

pub fn make_claim(kind: Kind, first: Name, second: Name, source: Source) -> Claim? {
  if first == second { return none }
  Claim { kind, first: first.name, second: second.name, source: source.name }
}

data Entry { stated: Claim, stands: Bool }

// Claim n is at n - 1.
pub type Model { entries: List<Entry> }

pub fn Model.new() -> Model { Model { entries: [] } }

pub fn Model.count(self) -> Size { @entries.size }

// Every claim that has been made, whether or not it stands.
pub fn Model.claims(self) -> List<Claim> { @entries.map(each => each.stated) }

// Adds a claim, without asking whether it's allowed, and returns its number.
pub fn Model.make(edit self, stated: Claim) -> Int {
  @entries.push(Entry { stated, stands: true })
  @count()
}

// Returns the claim, or none if it had already been withdrawn.
pub fn Model.withdraw(edit self, number: Int) -> Claim? {
  edit entry = @entries[number - 1]
  if not entry.stands { return none }
  entry.stands = false
  entry.stated
}

pub fn Model.standing(self) -> List<(Int, Claim)> {
  var found = List<(Int, Claim)>()
  for at, each in @entries {
    if each.stands { found.push((at + 1, each.stated)) }
  }

  found
}

// The fewest links from a record to each one that's joined to it.
fn Model.distances(self, from: Str) -> Map<Text, Int> {
  links = @standing().map(((_, stated)) => stated).filter(stated => stated.kind is :same)
  var found = Map<Text, Int>(), steps = 0
  found[from] = 0
  while found.any((_, distance) => distance == steps) {
    for link in links {
      if found.get(link.first) == steps { _ = found.get_or_insert(link.second, steps + 1) }
      if found.get(link.second) == steps { _ = found.get_or_insert(link.first, steps + 1) }
    }

    steps += 1
  }

  found
}

pub fn Model.distance(self, from: Str, to: Str) -> Int? { @distances(from).get(to) }

pub fn Model.records_with(self, record: Str) -> List<Text> { @distances(record).keys().sorted() }

pub fn Model.claims_about(self, record: Str) -> List<(Int, Claim)> {
  records = @records_with(record)
  @standing().filter(((_, stated)) => records.has(stated.first) or records.has(stated.second))
}

fn is_repeat(one: Claim, other: Claim) -> Bool {
  is_same_pair = [one.first, one.second].sorted() == [other.first, other.second].sorted()
  is_same_pair and one.kind == other.kind and one.source == other.source
}

pub fn Model.number_of(self, stated: Claim) -> Int? {
  for (number, each) in @standing() {
    if is_repeat(each, stated) { return number }
  }

  none
}

// Whether two records that are claimed to be different people would be joined, given this claim.
pub fn Model.refuses(self, stated: Claim) -> Bool {
  var then = copy self
  _ = then.make(stated)
  then.standing().any(((_, each)) => {
    each.kind is :different and then.distance(each.first, each.second) is not none
  })
}

// Whether these are standing links that lead from one record to the other, and as few as can.
pub fn Model.is_shortest_chain(self, chain: [(Int, Claim)], from: Str, to: Str) -> Bool {
  var at: Text = from
  for (number, link) in chain {
    if link.kind is not :same or not @standing().has((number, link)) { return false }
    if at != link.first and at != link.second { return false }
    at = if at == link.first { link.second } else { link.first }
  }

  at == to and @distance(from, to) == chain.size
}

pub type Outcome = printed(Text) | refused(line_number: Int?) | mistake

// The lines of a revision's file, in this order.
pub data Plan { claims: List<Claim>, numbers: List<Int>, sources: List<Text> }

pub fn line(number: Int, stated: Claim) -> Text {
  "#{number} {stated.first} {stated.kind.phrase} {stated.second} [{stated.source}]\n"
}

pub fn Model.revise(edit self, plan: Plan) -> Outcome {
  if plan.numbers.any(number => number > @count()) { return :mistake }
  if plan.sources.any(source => not @claims().any(each => each.source == source)) {
    return :mistake
  }

  var then = copy self, text = ""
  for (number, stated) in @standing() {
    if plan.numbers.has(number) or plan.sources.has(stated.source) {
      _ = then.withdraw(number)
      text.add("withdrew {line(number, stated)}")
    }
  }

  for at, stated in plan.claims {
    if then.number_of(stated) is some(number) {
      text.add("already standing: {line(number, stated)}")
    } else if then.refuses(stated) {
      return :refused(at + 1)
    } else {
      text.add("added {line(then.make(stated), stated)}")
    }
  }

  text.add(net_effect(self, then))
  self = then
  :printed(text)
}

pub fn Model.restore(edit self, number: Int) -> Outcome {
  if number > @count() { return :mistake }
  stated = @entries[number - 1].stated
  if @number_of(stated) is some(repeat) {
    return :printed("already standing: {line(repeat, @entries[repeat - 1].stated)}")
  }

  if @refuses(stated) { return :refused(none) }
  before = copy self
  @entries[number - 1].stands = true
  :printed("restored {line(number, stated)}{net_effect(before, self)}")
}

// It compares the clusters of every record that has ever been named.
fn net_effect(before: Model, after: Model) -> Text {
  var text = "", shown = Set<Text>()
  everyone = after.claims().map(each => each.first) + after.claims().map(each => each.second)
  for record in everyone.sorted() {
    if shown.has(record) or before.records_with(record) == after.records_with(record) { continue }
    var group: List<Text> = [record], done = 0
    while done < group.size {
      for other in before.records_with(group[done]) + after.records_with(group[done]) {
        group.push_unique(other)
      }

      done += 1
    }

    shown.extend(group)
    text.add("before:\n{before.listing(group)}after:\n{after.listing(group)}")
  }

  if text.is_empty() { "no cluster changed its records\n" } else { text }
}

fn Model.listing(self, group: [Text]) -> Text {
  var text = ""
  for record in group.sorted() {
    records = @records_with(record)
    if records[0] != record { continue }
    text.add(if records.size == 1 { "1 record:\n" } else { "{records.size} records:\n" })
    for each in records { text.add("  {each}\n") }
  }

  text
}

pub fn Model.import_all(edit self, batch: [Claim]) -> Outcome {
  var then = copy self, text = "", repeat_count = 0
  for at, stated in batch {
    if then.number_of(stated) is not none {
      repeat_count += 1
    } else if then.claims().find_last_where(each => is_repeat(each, stated)) is some(newest) {
      text.add("line {at + 1}: skipped, withdrawn as #{newest + 1}\n")
    } else if then.refuses(stated) {
      return :refused(at + 1)
    } else {
      _ = then.make(stated)
    }
  }

  (first, last) = (@count() + 1, then.count())
  added = match last - first + 1 {
    0 => "0 claims"
    1 => "1 claim (#{last})"
    count => "{count} claims (#{first} to #{last})"
  }

  self = then
  :printed("{text}added {added}; {repeat_count} already standing\n")
}
