// What each command does. They return their output, so that it's printed after the store's lock
// has been released.
import io
import ./claim_file
import ./claims { Claim, Number, Record, Remark }
import ./cluster { Numbered }
import ./past { Withdrawn }
import ./report
import ./store
import ./workspace { Refusal }

// A command that was understood, and whose answer is no.
pub data Declined { message: Text }

pub data BadInput { message: Text }

pub fn init(folder: Path) -> Text {
  store.create(folder)
  "made an empty store\n"
}

pub fn add(folder: Path, stated: Claim) -> Text {
  var opened = store.open(folder, :read_write)
  proposal = opened.propose(stated) catch Refusal(refusal) {
    fail Declined { message: report.describe_refusal(refusal, stated) }
  }

  opened.commit()
  match proposal {
    :accepted(number) => "added {report.line(Numbered { number, stated })}"
    :already_stands(number) => "already standing: {report.line(Numbered { number, stated })}"
  }
}

data ClaimLine { line_number: Int, stated: Claim }

fn read_claims(file: Path?) -> List<ClaimLine> {
  var lines = List<ClaimLine>(), line_number = 0
  io.reader_or_stdin(file).each_line(line => {
    line_number += 1
    parsed = claim_file.parse_line(line) catch problem {
      fail BadInput { message: "line {line_number}: {problem.message}" }
    }

    if parsed is some(stated) { lines.push(ClaimLine { line_number, stated }) }
  }) catch io.Error(reason) {
    fail BadInput { message: reason.unquoted() }
  }

  lines
}

// Adds all of a file's claims that were never withdrawn, or none. With no file, it reads standard
// input.
pub fn add_all(folder: Path, file: Path?) -> Text {
  lines = read_claims(file)  // This comes first, so that a slow pipe doesn't hold the lock.
  var opened = store.open(folder, :read_write), withdrawn = Withdrawn.new()
  opened.each_change((_, change) => withdrawn.note(change))

  var text = "", added = List<Number>(), skipped_count = 0
  for each in lines {
    if withdrawn.number_of(each.stated) is some(number) {
      if opened.number_of(each.stated) is none {
        text.add("line {each.line_number}: skipped, withdrawn as #{number}\n")
        skipped_count += 1
      }

      continue
    }

    proposal = opened.propose(each.stated) catch Refusal(refusal) {
      why = report.describe_refusal(refusal, each.stated)
      fail Declined { message: "line {each.line_number}: {why}nothing was imported\n" }
    }

    if proposal is :accepted(number) { added.push(number) }
  }

  opened.commit()
  text + report.describe_import(added, lines.size - added.size - skipped_count)
}

pub fn withdraw(folder: Path, number: Number, reason: Remark?) -> Text {
  var opened = store.open(folder, :read_write)
  stated = opened.withdraw(number, reason) else return "#{number} was already withdrawn\n"
  (first, second) = (opened.cluster_of(stated.first), opened.cluster_of(stated.second))
  report.describe_withdrawal(Numbered { number, stated }, first, second)
}

pub fn seal(folder: Path) -> Text {
  var opened = store.open(folder, :read_write)
  "sealed {opened.seal()}\n"
}

pub fn verify(folder: Path) -> Text {
  census = store.open(folder, :read_only).verify()
  clusters = census.cluster_count.with_noun("cluster", "clusters")
  standing = census.standing_count.with_noun("standing claim", "standing claims")
  "ok: the files match a rebuild of {clusters} from {standing}\n"
}

pub fn rebuild(folder: Path) -> Text { "rebuilt {store.rebuild_layers(folder)} from the log\n" }

pub fn show_cluster(folder: Path, record: Record) -> Text {
  var opened = store.open(folder, :read_only)
  report.describe_cluster(opened.cluster_of(record))
}

pub fn show_chain(folder: Path, from: Record, to: Record) -> Text {
  var opened = store.open(folder, :read_only)
  chain = opened.cluster_of(from).chain(from, to)
    else fail Declined { message: "no chain joins {from} to {to}\n" }
  report.describe_chain(chain, from, to)
}

pub fn show_history(folder: Path) -> Text {
  var text = ""
  store.open(folder, :read_only)
    .each_change((before, change) => { text.add(report.describe_change(before, change)) })
  text
}
