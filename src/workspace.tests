import ./claims { Kind }
import ./model { Model, Name, Source, make_claim }

// Links have a step of their own, so that they are the commonest claim and clusters grow.
type Step =
  | link(Name, Name)
  | add(Kind, Name, Name, Source)
  | withdraw(which: u8)
  | withdraw_all(mask: u8)

fn pairs(numbered: [Numbered]) -> List<(Int, Claim)> {
  numbered.map(each => (Int(each.number), each.stated))
}

fn expect_explained(refusal: Refusal, stated: Claim, expected: Model) {
  match refusal {
    :already_joined(chain) => {
      expect stated.kind is :different
      expect expected.is_shortest_chain(pairs(chain), stated.first, stated.second)
    }
    :claimed_different(clash) => {
      objection = clash.objection.stated
      expect objection.kind is :different
      expect expected.standing().has((clash.objection.number, objection))

      var then = copy expected
      number = then.make(stated)
      chain = pairs(clash.before) + [(number, stated)] + pairs(clash.after)
      expect then.is_shortest_chain(chain, objection.first, objection.second)
    }
  }
}

fn add_to_both(edit work: Workspace, edit expected: Model, proposed: Claim?) {
  stated = proposed else return
  number = work.cluster_of(stated.first).number_of(stated)
  expect number == expected.number_of(stated)
  if number is not none { return }

  work.add(stated, expected.count() + 1) catch refusal {
    expect expected.refuses(stated)
    expect_explained(refusal, stated, expected)
    return
  }

  expect not expected.refuses(stated)
  _ = expected.make(stated)
}

test "clusters, chains and refusals match the model's" (steps: List<Step>) {
  set_time_limit(120s)
  var work = Workspace.new(), expected = Model.new()
  for each in Name.all { work.load(Cluster.alone(each.name)) }
  for step in steps {
    match step {
      :link(one, other) =>
        add_to_both(edit work, edit expected, make_claim(:same, one, other, :will))
      :add(kind, one, other, source) => {
        add_to_both(edit work, edit expected, make_claim(kind, one, other, source))
      }
      :withdraw(which) => {
        standing = expected.standing()
        if standing.is_empty() { continue }
        (number, stated) = standing[Int(which) % standing.size]
        work.withdraw(stated)
        _ = expected.withdraw(number)
      }
      :withdraw_all(mask) => {
        chosen = expected.standing().filter(((number, _)) => (mask >> (number % 8)) % 2 == 1)
        work.withdraw_all(Set.of(chosen.map(((_, stated)) => stated)))
        for (number, _) in chosen { _ = expected.withdraw(number) }
      }
    }

    for each in Name.all {
      found = work.cluster_of(each.name)
      expect found.records.keys().sorted().join(" ") == expected.records_with(each.name).join(" ")
      expect pairs(found.numbered()) == expected.claims_about(each.name)
    }
  }

  for from in Name.all {
    for to in Name.all {
      if work.cluster_of(from.name).chain(from.name, to.name) is some(chain) {
        expect expected.is_shortest_chain(pairs(chain), from.name, to.name)
      } else {
        expect expected.distance(from.name, to.name) is none
      }
    }
  }
}
