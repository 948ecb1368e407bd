// What each command does. They return their output, so that it's printed after the store's lock
// has been released.
import io
import ./claim_file { Instruction }
import ./claims { Claim, Number, Record, Remark }
import ./effect
import ./journal { Journal, Restoration, Withdrawal }
import ./past { Lookup, Targets, Withdrawn }
import ./report
import ./store { Proposal, Store }
import ./workspace { Refusal }

// A command that was understood, and whose answer is no.
pub data Declined { message: Text }

pub data BadInput { message: Text }

pub fn init(folder: Path) -> Text {
  store.create(folder)
  "made an empty store\n"
}

pub fn add(folder: Path, stated: Claim) -> Text {
  var opened = store.open(folder, :read_write)
  proposal = opened.propose(stated) catch Refusal(refusal) {
    fail Declined { message: report.describe_refusal(refusal, stated) }
  }

  opened.commit()
  report.describe_proposal(proposal, stated)
}

data Line<T> { line_number: Int, content: T }

fn mistake(line_number: Int, message: Str) -> BadInput {
  BadInput { message: "line {line_number}: {message}" }
}

// With no file, it reads standard input. Call it before opening the store, so that a slow pipe
// doesn't hold the lock.
fn read_lines<T: Owned>(
  file: Path?,
  parse: fn([u8]) -> T? fails claim_file.Problem,
) -> List<Line<T>> {
  var lines = List<Line<T>>(), line_number = 0
  io.reader_or_stdin(file).each_line(line => {
    line_number += 1
    parsed = parse(line) catch problem { fail mistake(line_number, problem.message) }
    if take parsed is some(content) { lines.push(Line { line_number, content }) }
  }) catch io.Error(reason) {
    fail BadInput { message: reason.unquoted() }
  }

  lines
}

// `verb` says what a refusal has stopped.
fn propose_line(edit opened: Store, line_number: Int, stated: Claim, verb: Str) -> Proposal {
  opened.propose(stated) catch Refusal(refusal) {
    why = report.describe_refusal(refusal, stated)
    fail Declined { message: "line {line_number}: {why}nothing was {verb}\n" }
  }
}

// Adds all of a file's claims that were never withdrawn, or none.
pub fn import_file(folder: Path, file: Path?) -> Text {
  // It reads the whole log first, and never proposes a claim that it finds to have been withdrawn.
  claim before Store.propose(_, stated) {
    Store.each_change returned _
      and last Withdrawn.number_of(_, asked) returned found
      and asked == stated
      and found is none
  }

  lines = read_lines(file, claim_file.parse_line)
  var opened = store.open(folder, :read_write), withdrawn = Withdrawn.new()
  opened.each_change((_, change) => withdrawn.note(change))

  var text = "", added = List<Number>(), skipped_count = 0
  for each in lines {
    if withdrawn.number_of(each.content) is some(number) {
      if opened.number_of(each.content) is none {
        text.add("line {each.line_number}: skipped, withdrawn as #{number}\n")
        skipped_count += 1
      }

      continue
    }

    proposal = propose_line(edit opened, each.line_number, each.content, "imported")
    if proposal is :accepted(number) { added.push(number) }
  }

  opened.commit()
  text + report.describe_import(added, lines.size - added.size - skipped_count)
}

// Makes all of a file's withdrawals and then its claims, or none of them.
pub fn revise(folder: Path, file: Path?, reason: Remark?) -> Text {
  // It's logged as one change, and only once every line has been accepted.
  claim Journal.append.calls.size <= 1
  claim before Journal.append(_, _, _) { propose_revision returned _ }

  lines = read_lines(file, claim_file.parse_instruction)
  var opened = store.open(folder, :read_write)
  text = propose_revision(edit opened, lines, reason)
  opened.commit()
  text
}

pub fn preview(folder: Path, file: Path?, reason: Remark?) -> Text {
  // Mending a receipt is the only write that it could reach, and it never does that.
  claim never uses files except [
    io.reader_or_stdin,
    io.Reader.each_line,
    io.Reader.fill,
    io.exists,
    io.lock,
    io.list_names,
    io.open,
    io.stat,
    io.File.lock,
    io.File.stat,
    io.File.size,
    io.File.read_exact,
    io.File.reader,
    Journal.secure,
  ]
  claim Journal.secure never called

  lines = read_lines(file, claim_file.parse_instruction)
  var opened = store.open(folder, :rehearsal)
  propose_revision(edit opened, lines, reason) + "preview: nothing was changed\n"
}

// Does all of a revision short of saving it, and returns its output.
fn propose_revision(edit opened: Store, lines: [Line<Instruction>], reason: Remark?) -> Text {
  withdrawals = find_withdrawals(opened, lines, reason)
  named = records_named(withdrawals, lines)
  before = opened.clusters_of(named)

  var text = ""
  for each in withdrawals { text.add(report.describe_withdrawal(each)) }

  opened.withdraw_all(withdrawals)
  for each in lines {
    if each.content is :make(stated) {
      proposal = propose_line(edit opened, each.line_number, stated, "revised")
      text.add(report.describe_proposal(proposal, stated))
    }
  }

  text + report.describe_effect(effect.between(before, opened.clusters_of(named)))
}

// Every cluster that a revision changes has one of these records, both before it and after, since
// each piece of a split has an end of a withdrawn link.
fn records_named(withdrawals: [Withdrawal], lines: [Line<Instruction>]) -> Set<Record> {
  var named = Set<Record>()
  for each in withdrawals { named.extend([each.stated.first, each.stated.second]) }
  for each in lines {
    if each.content is :make(stated) { named.extend([stated.first, stated.second]) }
  }

  named
}

// Fails at the first line that names a number or a source that the log has never had.
fn find_withdrawals(
  opened: Store,
  lines: [Line<Instruction>],
  reason: Remark?,
) -> List<Withdrawal> {
  var numbers = Set<Number>(), sources = Set<Remark>()
  for each in lines {
    if each.content is :withdraw(number) { numbers.add(number) }
    if each.content is :discredit(source) { sources.add(source) }
  }

  var targets = Targets(numbers, sources)
  opened.each_change((before, change) => targets.note(before, change))
  for each in lines {
    if each.content is :withdraw(number) and number > opened.claim_count() {
      fail mistake(each.line_number, "there's no claim #{number}")
    }

    if each.content is :discredit(source) and not targets.was_used(source) {
      fail mistake(each.line_number, "no earlier claim has had the source [{source}]")
    }
  }

  targets.withdrawals(reason)
}

pub fn withdraw(folder: Path, number: Number, reason: Remark?) -> Text {
  // It logs just the withdrawal that the store made, and has done so before it succeeds.
  claim before Journal.append(_, _, change) {
    last Store.withdraw(_, asked, why) returned some(withdrawal)
      and (asked, why) == (number, reason)
      and change == :withdrawn(withdrawal)
  }

  claim if succeeds {
    after Store.withdraw(_, _, _) returned some(_) { Journal.append returned _ }
  }

  var opened = store.open(folder, :read_write)
  outcome = opened.withdraw(number, reason)
  opened.commit()

  withdrawal = outcome else return "#{number} was already withdrawn\n"
  stated = withdrawal.stated
  (first, second) = (opened.cluster_of(stated.first), opened.cluster_of(stated.second))
  report.describe_withdrawal(withdrawal) + report.describe_split(stated, first, second)
}

pub fn restore(folder: Path, number: Number, reason: Remark?) -> Text {
  // It logs just the restoration that the store made, and has done so before it succeeds.
  claim before Journal.append(_, _, change) {
    last Store.restore(_, restoration) returned :restored and change == :restored(restoration)
  }

  claim if succeeds {
    after Store.restore(_, _) returned :restored { Journal.append returned _ }
  }

  var opened = store.open(folder, :read_write), lookup = Lookup(number)
  opened.each_change((position, change) => lookup.note(position, change))
  stated = lookup.found else fail store.Problem.no_such_claim(number)

  named = Set.of([stated.first, stated.second])
  before = opened.clusters_of(named)
  restoration = Restoration { number, stated, reason }
  outcome = opened.restore(restoration) catch Refusal(refusal) {
    fail Declined { message: report.describe_refusal(refusal, stated) }
  }

  opened.commit()
  if outcome is :already_stands(its_number) {
    // A repeat may name the records in the other order.
    repeat = opened.cluster_of(stated.first).find(its_number) else panic("it was found there")
    return report.describe_repeat(its_number, repeat)
  }

  groups = effect.between(before, opened.clusters_of(named))
  report.describe_restoration(restoration) + report.describe_effect(groups)
}

pub fn seal(folder: Path) -> Text {
  var opened = store.open(folder, :read_write)
  "sealed {opened.seal()}\n"
}

pub fn verify(folder: Path) -> Text {
  census = store.open(folder, :read_only).verify()
  clusters = census.cluster_count.with_noun("cluster", "clusters")
  standing = census.standing_count.with_noun("standing claim", "standing claims")
  "ok: the files match a rebuild of {clusters} from {standing}\n"
}

pub fn rebuild(folder: Path) -> Text { "rebuilt {store.rebuild_layers(folder)} from the log\n" }

pub fn show_cluster(folder: Path, record: Record) -> Text {
  var opened = store.open(folder, :read_only)
  report.describe_cluster(opened.cluster_of(record))
}

pub fn show_chain(folder: Path, from: Record, to: Record) -> Text {
  var opened = store.open(folder, :read_only)
  chain = opened.cluster_of(from).chain(from, to)
    else fail Declined { message: "no chain joins {from} to {to}\n" }
  report.describe_chain(chain, from, to)
}

pub fn show_history(folder: Path) -> Text {
  var text = ""
  store.open(folder, :read_only)
    .each_change((before, change) => { text.add(report.describe_change(before, change)) })
  text
}
