// What only the log can tell, since snapshots and overlays have just the standing claims. Each
// answer is gathered by noting the log's changes in turn.
import ./claims { Claim, Number, Remark }
import ./journal { Change, Position, Withdrawal }

// Every claim that has ever been withdrawn, including those that were then restored or made again.
pub type Withdrawn { numbers: Map<Claim, Number> }

pub fn Withdrawn.new() -> Withdrawn { Withdrawn { numbers: Map() } }

// Whether two claims have the same kind and source, and the same records in either order.
spec fn is_repeat(one: Claim, other: Claim) -> Bool {
  one.kind == other.kind
    and one.source == other.source
    and ((one.first == other.first and one.second == other.second)
      or (one.first == other.second and one.second == other.first))
}

spec fn withdraws(change: Change, stated: Claim) -> Bool {
  match change {
    :made(_) | :restored(_) => false
    :withdrawn(withdrawal) => is_repeat(withdrawal.stated, stated)
    :revised(revision) => any each in revision.withdrawals { is_repeat(each.stated, stated) }
  }
}

pub fn Withdrawn.note(edit self, change: Change) {
  claim every stated: Claim {
    (@number_of(stated) is not none)
      == ((old self).number_of(stated) is not none or withdraws(change, stated))
  }

  // An older claim can be restored, and then withdrawn after its newer repeat was.
  claim every stated: Claim {
    if (old self).number_of(stated) is some(was) { @number_of(stated) is some(now) and now >= was }
  }

  withdrawals = change.withdrawals()
  for at, each in withdrawals {
    invariant every key: Claim {
      @numbers.has(key)
        == ((old @numbers).has(key)
          or any done in withdrawals[..at] { in_order(done.stated) == key })
    }

    edit newest = @numbers.get_or_insert(in_order(each.stated), each.number)
    newest = max(newest, each.number)
  }
}

// The number of the newest withdrawn claim that says the same thing from the same source.
pub fn Withdrawn.number_of(self, stated: Claim) -> Number? { @numbers.get(in_order(stated)) }

fn in_order(stated: Claim) -> Claim {
  if stated.first < stated.second { stated } else { stated.reversed() }
}

// The claim that was given a number, whether or not it stands.
pub type Lookup { number: Number, pub readonly found: Claim? = none }

pub fn Lookup.new(number: Number) -> Lookup { Lookup { number } }

pub fn Lookup.note(edit self, before: Position, change: Change) {
  if change.new_claims().get(@number - before.new_number(0)) is some(stated) { @found = stated }
}

// The claims that a revision names, by their numbers or their sources.
pub type Targets {
  numbers: Set<Number>,
  sources: Set<Remark>,
  standing: Map<Number, Claim> = Map(),  // The named claims that stand.
  used_sources: Set<Remark> = Set(),     // The named sources that some claim has had.
}

pub fn Targets.new(take numbers: Set<Number>, take sources: Set<Remark>) -> Targets {
  Targets { numbers, sources }
}

pub fn Targets.note(edit self, before: Position, change: Change) {
  for each in change.withdrawals() { @standing.swap_remove(each.number) }
  if change is :restored(each) { @note_standing(each.number, each.stated) }
  for at, stated in change.new_claims() { @note_standing(before.new_number(at), stated) }
}

fn Targets.note_standing(edit self, number: Number, stated: Claim) {
  is_discredited = @sources.has(stated.source)
  if is_discredited { @used_sources.add(stated.source) }
  if is_discredited or @numbers.has(number) { @standing[number] = stated }
}

pub fn Targets.was_used(self, source: Remark) -> Bool { @used_sources.has(source) }

// One for each named claim that still stands, lowest number first.
pub fn Targets.withdrawals(self, reason: Remark?) -> List<Withdrawal> {
  var found = @standing.map((number, stated) => Withdrawal { number, stated, reason })
  found.sort_by_int(each => each.number)
  found
}
