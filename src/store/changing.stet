// A command makes one change. Each step here makes a part of it in the view and notes that in
// `unsaved`, and only `commit` adds it to the log.
part of store

fn Store.has_unsaved(self) -> Bool { @unsaved is not :made([]) }

pub type Proposal = accepted(Number) | already_stands(Number)

// Adds a new claim to the unsaved change, or fails with a Refusal.
pub fn Store.propose(edit self, stated: Claim) -> Proposal {
  // A claim has the same number in the view as a replay of the log will give it.
  claim every files: Files {
    every logged: Standing {
      if (old self).shows(files, logged) and lookups_match(files) and succeeds {
        @shows(files, logged)
      }
    }
  }

  claim if succeeds and result is :accepted(number) {
    @unsaved.new_claims() == (old @unsaved).new_claims() + [stated]
      and number == @end.claim_count + @unsaved.new_claims().size
  }

  if @view.number_of(stated) is some(number) { return :already_stands(number) }

  number = @end.new_number(@unsaved.new_claims().size)
  @view.add(stated, number)
  match edit @unsaved {
    :made(made) => made.push(stated)
    :revised(revision) => revision.made.push(stated)
    :withdrawn(_) | :restored(_) => panic("a withdrawal or a restoration is saved by itself")
  }

  :accepted(number)
}

// Begins a revision with these withdrawals, of claims that stand in the log. If there are none, its
// new claims are logged as any others are.
pub fn Store.withdraw_all(edit self, take withdrawals: List<Withdrawal>) {
  require not @has_unsaved()
  claim if succeeds { @unsaved.withdrawals() == old withdrawals }
  claim every files: Files {
    every logged: Standing {
      if (old self).shows(files, logged) and lookups_match(files) and succeeds {
        view.all_stand(logged, old withdrawals) and @shows(files, logged)
      }
    }
  }

  if withdrawals.is_empty() { return }
  if not @view.withdraw_all(withdrawals) { fail Problem.clusters_differ }
  @unsaved = :revised(Revision { withdrawals, made: [] })
}

// Withdraws a claim, or returns none if it has already been withdrawn.
pub fn Store.withdraw(edit self, number: Number, reason: Remark?) -> Withdrawal? {
  require not @has_unsaved()
  claim if succeeds {
    if result is some(withdrawal) {
      @unsaved == :withdrawn(withdrawal)
        and withdrawal.number == number
        and withdrawal.reason == reason
    } else {
      not @has_unsaved()
    }
  }

  // Only the claim that stands with this number is withdrawn.
  claim every files: Files {
    every logged: Standing {
      if (old self).shows(files, logged) and lookups_match(files) and succeeds {
        @shows(files, logged)
          and if result is some(withdrawal) { logged.numbers.get(withdrawal.stated) == number }
      }
    }
  }

  if number > @end.claim_count { fail Problem.no_such_claim(number) }
  stated = @view.find(number) else return none
  if not @view.withdraw(stated, number) { return none }

  withdrawal = Withdrawal { number, stated, reason }
  @unsaved = :withdrawn(withdrawal)
  withdrawal
}

// The claim that already stands is the same one, or a repeat of it under another number.
pub type RestoreOutcome = restored | already_stands(Number)

// Makes a claim stand again under the number that it was given. It fails with a Refusal where a new
// claim would.
pub fn Store.restore(edit self, restoration: Restoration) -> RestoreOutcome {
  require not @has_unsaved()
  claim if succeeds {
    if result is :restored { @unsaved == :restored(restoration) } else { not @has_unsaved() }
  }

  // It's restored only if it neither stands nor clashes with any claim that does.
  claim every files: Files {
    every logged: Standing {
      if (old self).shows(files, logged) and lookups_match(files) and succeeds {
        @shows(files, logged) and match result {
          :restored => {
            logged.number_of(restoration.stated) is none and not logged.refuses(restoration.stated)
          }
          :already_stands(number) => logged.number_of(restoration.stated) == number
        }
      }
    }
  }

  claim every files: Files {
    every logged: Standing {
      if (old self).shows(files, logged) and lookups_match(files) and fails Refusal(refusal) {
        logged.refuses(restoration.stated) and refusal.explains(restoration.stated, logged)
      }
    }
  }

  // The view gets the claim under the same number as a replay will give it.
  claim before View.add(_, stated, number) {
    stated == restoration.stated and number == restoration.number
  }

  claim if @has_unsaved() { View.add returned _ }
  claim @end == old @end

  if @view.number_of(restoration.stated) is some(number) { return :already_stands(number) }

  @view.add(restoration.stated, restoration.number)
  @unsaved = :restored(restoration)
  :restored
}

// Saves all of the unsaved change or none of it, and brings the layers up to date.
pub fn Store.commit(edit self) {
  claim before Journal.append(_, end, change) { end == old @end and change == old @unsaved }
  claim if (old self).has_unsaved() {
    fails or Journal.append returned _
  } else {
    Journal.append never called
  }

  // A replay of the change will give the clusters that the view has.
  claim before Journal.append(_, end, change) {
    every files: Files {
      every logged: Standing {
        if (old self).shows(files, logged) {
          (old @view).shows(files, view.after_change(logged, end, change))
        }
      }
    }
  }

  // Only a new claim uses up a number, so a restoration doesn't.
  claim if (old @unsaved).new_claims().is_empty() { @end.claim_count == old @end.claim_count }

  if @has_unsaved() { @end = @log.append(@end, replace(edit @unsaved, :made([]))) }
  @update_layers()
}
