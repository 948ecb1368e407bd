// Compares the whole output of revisions, imports and restorations with the slow model's.
import random
import system { FakeDisk }
import ./claims { Kind }
import ./helpers { Pool }
import ./lockstep
import ./model { Model, Name, Source, make_claim }

with Fs, Disk, FileInfo, FileControl = FakeDisk.new()

fn preview_and_revise(edit expected: Model, plan: model.Plan) {
  io.save("file", lockstep.file_of(plan))
  files = copy Fs.files
  previewed = lockstep.outcome_of(() => preview("store", "file", none))
  expect Fs.files == files

  outcome = lockstep.revise(edit expected, plan)
  if outcome is :printed(text) {
    expect previewed == :printed(text + "preview: nothing was changed\n")
  } else {
    expect previewed == outcome
  }
}

fn expect_standing(expected: Model) {
  expect store.open("store", :read_only).verify().standing_count == expected.standing().size
}

type Drawn = List<(Kind, Name, Name, Source)> where it.size <= 4

fn claims_in(drawn: Drawn) -> List<Claim> {
  drawn.filter_map(it => make_claim(it.0, it.1, it.2, it.3))
}

type Step =
  | revise(Drawn, numbers: List<u8>, source: Source?)
  | import_all(Drawn)
  | import_all_that_were_made
  | withdraw(which: u8)
  | restore(which: u8)
  | seal
  | rebuild_all

test "revisions, previews, imports and restorations print what the model does" (steps: List<Step>) {
  set_time_limit(120s)
  _ = init("store")
  var expected = Model.new()
  for step in steps {
    match step {
      :revise(drawn, numbers, source) => preview_and_revise(edit expected, model.Plan {
        claims: claims_in(drawn),
        numbers: numbers.first_items(3).map(which => Int(which) % (expected.count() + 1) + 1),
        sources: if source is some(named) { [named.name] } else { [] },
      })
      :import_all(drawn) => lockstep.import_all(edit expected, claims_in(drawn))
      :import_all_that_were_made => {
        (before, ever) = (expected.standing(), expected.claims().map(stated => stated.reversed()))
        lockstep.import_all(edit expected, ever)
        expect expected.standing() == before
      }
      :withdraw(which) => if expected.count() > 0 {
        number = Int(which) % expected.count() + 1
        lockstep.withdraw(edit expected, number)
      }
      :restore(which) => lockstep.restore(edit expected, Int(which) % (expected.count() + 1) + 1)
      :seal => _ = seal("store")
      :rebuild_all => _ = rebuild("store")
    }

    expect_standing(expected)
  }
}

const link_pool = Pool { record_count: 40, source_count: 4 }

test "revisions that split and join many clusters at once print what the model does" {
  set_time_limit(120s)
  _ = init("store")
  var rng = random.new(each(0..8)), expected = Model.new()
  lockstep.import_all(edit expected, List.filled_by(30, _ => link_pool.draw(edit rng)))
  for _ in 0..6 {
    preview_and_revise(edit expected, model.Plan {
      claims: List.filled_by(10, _ => link_pool.draw(edit rng)),
      numbers: List.filled_by(4, _ => rng.below(expected.count()) + 1),
      sources: ["source {rng.below(4)}"],
    })

    expect_standing(expected)
  }
}

// With four records, repeats, clashes and equally short chains are all common.
const crowded_pool = Pool { record_count: 4, source_count: 2, different_one_in: 4 }

// All that `cluster` and `chain` say of the four records.
fn answers() -> List<Text> {
  var found = List<Text>()
  for from in 0..4 {
    found.push(show_cluster("store", "r{from}"))
    for to in 0..4 {
      found.push(show_chain("store", "r{from}", "r{to}") catch Declined(no) { no.message })
    }
  }

  found
}

test "in a long run of restorations, each withdrawal that's undone at once changes no answer" {
  set_time_limit(120s)
  _ = init("store")
  var rng = random.new(each(0..8)), expected = Model.new()
  for _ in 0..30 {
    preview_and_revise(edit expected, model.Plan {
      claims: [crowded_pool.draw(edit rng)],
      numbers: if expected.count() == 0 { [] } else { [rng.below(expected.count()) + 1] },
      sources: [],
    })

    lockstep.restore(edit expected, rng.below(expected.count()) + 1)
    lockstep.import_all(edit expected, copy expected.claims())
    if rng.choice(expected.standing()) is some((number, _)) {
      before = answers()
      lockstep.withdraw(edit expected, number)
      lockstep.restore(edit expected, number)
      expect answers() == before
    }

    if rng.below(4) == 0 {
      _ = if rng.below(2) == 0 { seal("store") } else { rebuild("store") }
    }

    expect_standing(expected)
  }
}

table Row | text: Str {
  comment | "# notes"
  blank   | ""
  link    | "same\ta\tb\tx"
}

table Ending | text: Str {
  lf         | "\n"
  crlf       | "\r\n"
  cr         | "\r"
}

test "however a file's lines end, each of its claims is read or the file is refused" (
  rows: List<(Row, Ending)>,
) {
  io.save("file", rows.map(((row, ending)) => row.text + ending.text).join(""))
  lines = read_lines("file", claim_file.parse_instruction) catch BadInput(_) {
    expect rows.any(((_, ending)) => ending is :cr)
    return
  }

  expect lines.size == rows.count(((row, _)) => row is :link)
}
