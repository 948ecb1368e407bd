// Compares the whole output of revisions, imports and restorations with the slow model's.
import random
import system { FakeDisk }
import ./claims { Kind }
import ./model { Model, Name, Source, make_claim }

with Fs, Disk, FileInfo, FileControl = FakeDisk.new()

fn claim_line(stated: Claim) -> Text {
  "{stated.kind.name}\t{stated.first}\t{stated.second}\t{stated.source}\n"
}

fn file_of(plan: model.Plan) -> Text {
  (
    plan.claims.map(stated => claim_line(stated))
      + plan.numbers.map(number => "withdraw\t{number}\n")
      + plan.sources.map(source => "discredit\t{source}\n")
  ).join("")
}

// Runs a command, and checks that it logs nothing unless it succeeds.
fn outcome_of<E>(command: fn() -> Text fails E | Declined | BadInput) -> model.Outcome {
  log = io.read("store/claims.log")
  outcome: model.Outcome = {
    { model.Outcome.printed(command()) } catch Declined(_) { :refused }
  } catch BadInput(_) {
    :mistake
  }

  if outcome is not :printed(_) { expect io.read("store/claims.log") == log }
  outcome
}

fn revise_both(edit expected: Model, plan: model.Plan) {
  io.save("file", file_of(plan))
  files = copy Fs.files
  previewed = outcome_of(() => preview("store", "file", none))
  expect Fs.files == files

  outcome = outcome_of(() => revise("store", "file", none))
  expect outcome == expected.revise(plan)
  expect previewed
    == if outcome is :printed(text) {
      :printed(text + "preview: nothing was changed\n")
    } else {
      outcome
    }
}

fn import_to_both(edit expected: Model, batch: [Claim]) {
  io.save("file", batch.map(stated => claim_line(stated)).join(""))
  expect outcome_of(() => import_file("store", "file")) == expected.import_all(batch)
}

fn restore_both(edit expected: Model, number: Number) {
  history = show_history("store")
  outcome = outcome_of(() => restore_if_given(number))
  expect outcome == expected.restore(number)

  is_restored = outcome is :printed(text) and text.starts_with("restored")
  expect show_history("store") == history + if is_restored { "restored #{number}\n" } else { "" }
}

// It's main that takes an unknown number for a mistake.
fn restore_if_given(number: Number) -> Text {
  restore("store", number, none) catch store.Problem(:no_such_claim(_)) {
    fail BadInput { message: "no such claim" }
  }
}

fn expect_standing(expected: Model) {
  expect store.open("store", :read_only).verify().standing_count == expected.standing().size
}

type Drawn = List<(Kind, Name, Name, Source)> where it.size <= 4

fn claims_in(drawn: Drawn) -> List<Claim> {
  drawn.filter_map(it => make_claim(it.0, it.1, it.2, it.3))
}

type Step =
  | revise(Drawn, numbers: List<u8>, source: Source?)
  | import_all(Drawn)
  | import_all_that_were_made
  | withdraw(which: u8)
  | restore(which: u8)
  | seal
  | rebuild_all

test "revisions, previews, imports and restorations print what the model does" (steps: List<Step>) {
  set_time_limit(120s)
  _ = init("store")
  var expected = Model.new()
  for step in steps {
    match step {
      :revise(drawn, numbers, source) => revise_both(edit expected, model.Plan {
        claims: claims_in(drawn),
        numbers: numbers.first_items(3).map(which => Int(which) % (expected.count() + 1) + 1),
        sources: if source is some(named) { [named.name] } else { [] },
      })
      :import_all(drawn) => import_to_both(edit expected, claims_in(drawn))
      :import_all_that_were_made => {
        (before, ever) = (expected.standing(), expected.claims().map(stated => stated.reversed()))
        import_to_both(edit expected, ever)
        expect expected.standing() == before
      }
      :withdraw(which) => if expected.count() > 0 {
        number = Int(which) % expected.count() + 1
        _ = withdraw("store", number, none)
        _ = expected.withdraw(number)
      }
      :restore(which) => restore_both(edit expected, Int(which) % (expected.count() + 1) + 1)
      :seal => _ = seal("store")
      :rebuild_all => _ = rebuild("store")
    }

    expect_standing(expected)
  }
}

// It names records that are close, so that there are many clusters, and some have rings.
fn random_link(edit rng: random.Rng) -> Claim {
  at = rng.below(40)
  (first, second) = ("r{at}", "r{at + 1 + rng.below(3)}")
  Claim { kind: :same, first, second, source: "source {rng.below(4)}" }
}

test "revisions that split and join many clusters at once print what the model does" {
  set_time_limit(120s)
  _ = init("store")
  var rng = random.new(each(0..8)), expected = Model.new()
  import_to_both(edit expected, List.filled_by(30, _ => random_link(edit rng)))
  for _ in 0..6 {
    revise_both(edit expected, model.Plan {
      claims: List.filled_by(10, _ => random_link(edit rng)),
      numbers: List.filled_by(4, _ => rng.below(expected.count()) + 1),
      sources: ["source {rng.below(4)}"],
    })

    expect_standing(expected)
  }
}

// On four records, so that repeats, clashes and equally short chains are all common.
fn crowded_claim(edit rng: random.Rng) -> Claim {
  at = rng.below(4)
  (first, second) = ("r{at}", "r{(at + 1 + rng.below(3)) % 4}")
  kind: Kind = if rng.below(4) == 0 { :different } else { :same }
  Claim { kind, first, second, source: "source {rng.below(2)}" }
}

// All that `cluster` and `chain` say of the four records.
fn answers() -> List<Text> {
  var found = List<Text>()
  for from in 0..4 {
    found.push(show_cluster("store", "r{from}"))
    for to in 0..4 {
      found.push(show_chain("store", "r{from}", "r{to}") catch Declined(no) { no.message })
    }
  }

  found
}

test "in a long run of restorations, each withdrawal that's undone at once changes no answer" {
  set_time_limit(120s)
  _ = init("store")
  var rng = random.new(each(0..8)), expected = Model.new()
  for _ in 0..30 {
    revise_both(edit expected, model.Plan {
      claims: [crowded_claim(edit rng)],
      numbers: if expected.count() == 0 { [] } else { [rng.below(expected.count()) + 1] },
      sources: [],
    })

    restore_both(edit expected, rng.below(expected.count()) + 1)
    import_to_both(edit expected, copy expected.claims())
    if rng.choice(expected.standing()) is some((number, _)) {
      before = answers()
      _ = withdraw("store", number, none)
      _ = expected.withdraw(number)
      restore_both(edit expected, number)
      expect answers() == before
    }

    if rng.below(4) == 0 {
      _ = if rng.below(2) == 0 { seal("store") } else { rebuild("store") }
    }

    expect_standing(expected)
  }
}

table Row | text: Str {
  comment | "# notes"
  blank   | ""
  link    | "same\ta\tb\tx"
}

table Ending | text: Str {
  lf         | "\n"
  crlf       | "\r\n"
  cr         | "\r"
}

test "however a file's lines end, each of its claims is read or the file is refused" (
  rows: List<(Row, Ending)>,
) {
  io.save("file", rows.map(((row, ending)) => row.text + ending.text).join(""))
  lines = read_lines("file", claim_file.parse_instruction) catch BadInput(_) {
    expect rows.any(((_, ending)) => ending is :cr)
    return
  }

  expect lines.size == rows.count(((row, _)) => row is :link)
}
