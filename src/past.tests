import ./helpers { same }
import ./journal { Restoration, Revision }

fn withdrawal_of(number: Number, stated: Claim) -> Withdrawal {
  Withdrawal { number, stated, reason: none }
}

test "the newest withdrawn claim is the one made last, and not the one withdrawn last" {
  var withdrawn = Withdrawn.new()
  withdrawn.note(:withdrawn(withdrawal_of(1, same("a", "b"))))
  withdrawn.note(:withdrawn(withdrawal_of(2, same("b", "a"))))
  withdrawn.note(:restored(Restoration { number: 1, stated: same("a", "b"), reason: none }))
  withdrawn.note(:withdrawn(withdrawal_of(1, same("a", "b"))))
  expect withdrawn.number_of(same("a", "b")) == 2
}

test "a revision can name a restored claim by its number or its source" {
  var targets = each(Targets(Set.of([1]), Set()), Targets(Set(), Set.of(["test"])))
  (link, later) = (same("a", "b"), Position { ..journal.start, claim_count: 1 })
  targets.note(journal.start, :made([link]))
  targets.note(later, :withdrawn(withdrawal_of(1, link)))
  expect targets.withdrawals(none) == []

  targets.note(later, :restored(Restoration { number: 1, stated: link, reason: none }))
  expect targets.withdrawals(none) == [withdrawal_of(1, link)]
}

test "a number finds the claim that was given it, even one that was withdrawn" {
  made = [same("a", "b"), same("c", "d"), same("e", "f")]
  revision = Revision { withdrawals: [withdrawal_of(1, made[0])], made: [made[2]] }
  number = each(1..=4)
  var lookup = Lookup(number)
  lookup.note(journal.start, :made([made[0], made[1]]))
  lookup.note(Position { ..journal.start, claim_count: 2 }, :revised(revision))
  expect lookup.found == made.get(number - 1)
}
