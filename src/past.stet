// What only the log can tell, since snapshots and overlays have just the standing claims. Each
// answer is gathered by noting the log's changes in turn.
import ./claims { Claim, Number }
import ./journal { Change }

// Every claim that has ever been withdrawn, including those that were then made again.
pub type Withdrawn { numbers: Map<Claim, Number> }

pub fn Withdrawn.new() -> Withdrawn { Withdrawn { numbers: Map() } }

// A claim can only be made again once it's withdrawn, so a later withdrawal is of a newer claim.
pub fn Withdrawn.note(edit self, change: Change) {
  for each in change.withdrawals() { @numbers[in_order(each.stated)] = each.number }
}

// The number of the newest withdrawn claim that says the same thing from the same source.
pub fn Withdrawn.number_of(self, stated: Claim) -> Number? { @numbers.get(in_order(stated)) }

fn in_order(stated: Claim) -> Claim {
  if stated.first < stated.second { stated } else { stated.reversed() }
}
