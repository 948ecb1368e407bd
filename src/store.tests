import system { FakeDisk }
import ./claims { Kind }
import ./model { Model, Name, Source, make_claim }

with Fs, Disk, FileInfo, FileControl = FakeDisk.new()

// Each step opens the store again, as a command does.
type Step =
  | link(Name, Name)
  | add(List<(Kind, Name, Name, Source)>)
  | withdraw(which: u8)
  | seal
  | lose_layer(which: u8)

// Adds all of the claims, or none if one is refused.
fn add_to_both(edit expected: Model, batch: [Claim]) {
  var opened = open("store", :read_write), then = copy expected
  for stated in batch {
    proposal = opened.propose(stated) catch workspace.Refusal(_) {
      expect then.refuses(stated)
      return
    }

    if then.number_of(stated) is some(number) {
      expect proposal == :already_stands(number)
    } else {
      expect not then.refuses(stated)
      then.made.push(stated)
      expect proposal == :accepted(then.made.size)
    }
  }

  opened.commit()
  expected = then
}

fn take_step(edit expected: Model, step: Step) {
  match step {
    :link(one, other) => if make_claim(:same, one, other, :will) is some(stated) {
      add_to_both(edit expected, [stated])
    }
    :add(batch) =>
      add_to_both(edit expected, batch.filter_map(it => make_claim(it.0, it.1, it.2, it.3)))
    :withdraw(which) => if not expected.made.is_empty() {
      at = Int(which) % expected.made.size
      var opened = open("store", :read_write)
      expect opened.withdraw(at + 1, none) == expected.made[at]
      expected.made[at] = none
    }
    :seal => {
      var opened = open("store", :read_write)
      _ = opened.seal()
    }
    :lose_layer(which) => {
      names = io.list_names("store").filter(name => name != journal.file_name)
      if not names.is_empty() { io.remove("store/{names[Int(which) % names.size]}") }
    }
  }
}

fn expect_clusters_of(expected: Model) {
  var opened = open("store", :read_only)
  for each in Name.all {
    found = opened.cluster_of(each.name)
    expect found.records.keys().sorted().join(" ") == expected.records_with(each.name).join(" ")
    expect found.numbered().map(it => (Int(it.number), it.stated))
      == expected.claims_about(each.name)
  }
}

test "clusters read from the files equal those rebuilt from the standing claims" (
  steps: List<Step>,
) {
  set_time_limit(120s)
  create("store")
  var expected = Model {}
  for step in steps {
    take_step(edit expected, step)
    expect_clusters_of(expected)
  }
}
