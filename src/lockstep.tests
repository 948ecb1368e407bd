// Runs a command on both the folder `store` and the slow model, and compares what they say.
import io
import ./claims { Claim, Number }
import ./commands { BadInput, Declined }
import ./model { Model, Outcome, Plan }
import ./store

fn claim_line(stated: Claim) -> Text {
  "{stated.kind.name}\t{stated.first}\t{stated.second}\t{stated.source}\n"
}

pub fn file_of(plan: Plan) -> Text {
  (
    plan.claims.map(stated => claim_line(stated))
      + plan.numbers.map(number => "withdraw\t{number}\n")
      + plan.sources.map(source => "discredit\t{source}\n")
  ).join("")
}

fn line_named_in(message: Str) -> Int? { (try message.strip_prefix("line ")).cut(':').0.to_int() }

// Runs a command, and checks that it logs nothing unless it succeeds.
pub fn outcome_of<E>(command: fn() -> Text fails E | Declined | BadInput) -> Outcome {
  log = io.read("store/claims.log")
  outcome: Outcome = {
    { Outcome.printed(command()) } catch Declined(no) { :refused(line_named_in(no.message)) }
  } catch BadInput(_) {
    :mistake
  }

  if outcome is not :printed(_) { expect io.read("store/claims.log") == log }
  outcome
}

pub fn import_all(edit expected: Model, batch: [Claim]) {
  io.save("file", batch.map(stated => claim_line(stated)).join(""))
  expect outcome_of(() => commands.import_file("store", "file")) == expected.import_all(batch)
}

pub fn revise(edit expected: Model, plan: Plan) -> Outcome {
  io.save("file", file_of(plan))
  outcome = outcome_of(() => commands.revise("store", "file", none))
  expect outcome == expected.revise(plan)
  outcome
}

pub fn withdraw(edit expected: Model, number: Number) {
  text = commands.withdraw("store", number, none)
  if expected.withdraw(number) is some(stated) {
    expect text.starts_with("withdrew {model.line(number, stated)}")
  } else {
    expect text == "#{number} was already withdrawn\n"
  }
}

pub fn restore(edit expected: Model, number: Number) {
  history = commands.show_history("store")
  outcome = outcome_of(() => restore_if_given(number))
  expect outcome == expected.restore(number)

  is_restored = outcome is :printed(text) and text.starts_with("restored")
  new_line = if is_restored { "restored #{number}\n" } else { "" }
  expect commands.show_history("store") == history + new_line
}

// It's main that takes an unknown number for a mistake.
fn restore_if_given(number: Number) -> Text {
  commands.restore("store", number, none) catch store.Problem(:no_such_claim(_)) {
    fail BadInput { message: "no such claim" }
  }
}
