// Words the answers. Each text ends with a line break.
import ./claims { Claim, Number, Record, Remark }
import ./cluster { Cluster, Numbered }
import ./effect { Group }
import ./journal { Change, Position, Restoration, Withdrawal }
import ./store { Proposal }
import ./workspace { Refusal }

fn sentence(stated: Claim) -> Text {
  "{stated.first} {stated.kind.phrase} {stated.second} [{stated.source}]"
}

fn line(number: Number, stated: Claim) -> Text { "#{number} {sentence(stated)}\n" }

pub fn describe_repeat(number: Number, stated: Claim) -> Text {
  "already standing: {line(number, stated)}"
}

pub fn describe_proposal(proposal: Proposal, stated: Claim) -> Text {
  match proposal {
    :accepted(number) => "added {line(number, stated)}"
    :already_stands(number) => describe_repeat(number, stated)
  }
}

fn record_lines(records: [Record]) -> Text {
  var text = "{records.size.with_noun("record", "records")}:\n"
  for record in records { text.add("  {record}\n") }
  text
}

pub fn describe_cluster(shown: Cluster) -> Text {
  var text = record_lines(shown.sorted_records())
  if shown.claims.is_empty() { return text + "no standing claims\n" }

  text.add("{shown.claims.size.with_noun("standing claim", "standing claims")}:\n")
  for each in shown.numbered() { text.add("  {line(each.number, each.stated)}") }
  text
}

// Turns a link so that it begins at `at`, and moves `at` to its other end.
fn follow(link: Claim, edit at: Record) -> Claim {
  onward = if link.first == at { link } else { link.reversed() }
  at = onward.second
  onward
}

fn chain_lines(chain: [Numbered], edit at: Record) -> Text {
  var text = ""
  for each in chain {
    text.add("  {line(each.number, follow(each.stated, edit at))}")
  }

  text
}

pub fn describe_chain(chain: [Numbered], from: Record, to: Record) -> Text {
  if chain.is_empty() { return "{from} is the same record\n" }
  var at: Record = from
  "{from} is joined to {to} by {chain.size.with_noun("link", "links")}:\n"
    + chain_lines(chain, edit at)
}

pub fn describe_refusal(refusal: Refusal, refused: Claim) -> Text {
  match refusal {
    :already_joined(chain) => "refused: " + describe_chain(chain, refused.first, refused.second)
    :claimed_different(clash) => {
      Numbered { number, stated } = clash.objection
      var at: Record = stated.first
      var text = "refused: {line(number, stated)}and this link would join them:\n"
      text.add(chain_lines(clash.before, edit at))
      text.add("  (new) {sentence(follow(refused, edit at))}\n")
      text + chain_lines(clash.after, edit at)
    }
  }
}

pub fn describe_withdrawal(withdrawal: Withdrawal) -> Text {
  "withdrew {line(withdrawal.number, withdrawal.stated)}"
}

// `first` and `second` are the clusters that the withdrawn claim's two records are in now.
pub fn describe_split(withdrawn: Claim, first: Cluster, second: Cluster) -> Text {
  if withdrawn.kind is :different { return "" }
  if first.records.has(withdrawn.second) { return "other links still hold the cluster together\n" }

  sides = record_lines(first.sorted_records()) + record_lines(second.sorted_records())
  "the cluster split in two:\n{sides}"
}

pub fn describe_restoration(restoration: Restoration) -> Text {
  "restored {line(restoration.number, restoration.stated)}"
}

pub fn describe_effect(groups: [Group]) -> Text {
  if groups.is_empty() { return "no cluster changed its records\n" }

  var text = ""
  for group in groups {
    text.add("before:\n")
    for records in group.before { text.add(record_lines(records)) }
    text.add("after:\n")
    for records in group.after { text.add(record_lines(records)) }
  }

  text
}

pub fn describe_import(added: [Number], repeat_count: Int) -> Text {
  numbers = match added {
    [] => ""
    [only] => " (#{only})"
    [first, .., last] => " (#{first} to #{last})"
  }

  "added {added.size.with_noun("claim", "claims")}{numbers}; {repeat_count} already standing\n"
}

fn history_line(verb: Str, number: Number, reason: Remark?) -> Text {
  if reason is some(why) { "{verb} #{number}: {why}\n" } else { "{verb} #{number}\n" }
}

pub fn describe_change(before: Position, change: Change) -> Text {
  if change is :restored(each) { return history_line("restored", each.number, each.reason) }

  var text = ""
  for each in change.withdrawals() { text.add(history_line("withdrew", each.number, each.reason)) }

  for at, stated in change.new_claims() { text.add(line(before.new_number(at), stated)) }

  text
}
