// idlinks STORE COMMAND
//
// Reads the command line, and turns each command's outcome into output and an exit code.
import cli
import io
import ./claims { Claim, Kind, Number, Record, Remark }
import ./commands { BadInput, Declined }
import ./journal
import ./layer
import ./store

// No command adds to a log that it hasn't first checked and secured.
claim before journal.Journal.append(_, _, _) {
  journal.Journal.check_up_to returned _ and journal.Journal.secure returned _
}

// Each write to the log is made in a turn, which begins by checking that the log is as it was read.
claim never uses io.open_appender except [journal.Journal.take_turn]
claim before io.File.write_at(_, _, _) { last journal.Journal.take_turn returned _ }

const program = "idlinks"

const out_of_step = "claims.log lacks changes that the other files were made from. Restore it, or "
  + "remove the snapshots and overlays to go on without those changes"

// A backup is an earlier part of the log, so putting it in the log's place would lose the rest.
const how_to_mend = "Keep a copy of it. Then write a backup over its start, which keeps the later "
  + "changes unless bytes were lost or inserted: dd if=BACKUP of=STORE/claims.log conv=notrunc"

const may_be_saved = "The change may have been saved even so, which history will show"

// Keeps claims that two records describe the same person, and the clusters that they make.
data Options { folder: cli.File, command: Command }

type Command =
  | init  // make an empty store
  | same(first: Record, second: Record, Evidence)  // claim that two records are one person
  | different(first: Record, second: Record, Evidence)  // claim that they are different people
  | import_file(file: cli.FileOrDash)  // add all of a file's claims, or none
  | withdraw(number: Number, Retraction)  // withdraw a claim
  | restore(number: Number, Restoring)  // make a withdrawn claim stand again, with its number
  | revise(file: cli.FileOrDash, Revising)  // withdraw and add many claims in one step
  | cluster(record: Record)  // show a record's cluster
  | chain(first: Record, second: Record)  // show the shortest chain that joins two records
  | history  // list every claim, withdrawal and restoration, oldest first
  | seal  // fold the overlays into a new snapshot
  | verify  // check the snapshot and overlays against the log
  | rebuild  // replace them with a snapshot made from the log, and clear an unfinished write

data Evidence {
  source: Remark,  // where the evidence comes from
}

data Retraction {
  reason: Remark?,  // why the claim no longer stands
}

data Restoring {
  reason: Remark?,  // why the claim stands again
}

data Revising {
  reason: Remark?,  // why the withdrawn claims no longer stand
  preview: Bool,    // show what would happen, and change nothing
}

Options is cli.Cli { folder as "STORE", command as "COMMAND" }
Command is cli.Cli { import_file as "import" }
Evidence is cli.Cli { source as "-s --source TEXT" }
Retraction is cli.Cli { reason as "-r --reason TEXT" }
Restoring is cli.Cli { reason as "-r --reason TEXT" }
Revising is cli.Cli { reason as "-r --reason TEXT" }

table Exit  | code: u8 {
  declined  | 1
  bad_input | 2
  failed    | 3
}

fn claim_of(kind: Kind, first: Record, second: Record, evidence: Evidence) -> Claim {
  if first == second { fail BadInput { message: claims.named_twice } }

  Claim { kind, first, second, source: evidence.source }
}

fn run(options: Options) -> Text {
  folder = options.folder.path()
  match options.command {
    :init => commands.init(folder)
    :same(first, second, evidence) => commands.add(folder, claim_of(:same, first, second, evidence))
    :different(first, second, evidence) => {
      commands.add(folder, claim_of(:different, first, second, evidence))
    }
    :import_file(file) => commands.import_file(folder, file.path())
    :withdraw(number, retraction) => commands.withdraw(folder, number, retraction.reason)
    :restore(number, restoring) => commands.restore(folder, number, restoring.reason)
    :revise(file, revising) if revising.preview => {
      commands.preview(folder, file.path(), revising.reason)
    }
    :revise(file, revising) => commands.revise(folder, file.path(), revising.reason)
    :cluster(record) => commands.show_cluster(folder, record)
    :chain(first, second) => commands.show_chain(folder, first, second)
    :history => commands.show_history(folder)
    :seal => commands.seal(folder)
    :verify => commands.verify(folder)
    :rebuild => commands.rebuild(folder)
  }
}

fn stop(exit: Exit, message: Str) -> u8 {
  io.print_error("{program}: {message}")
  exit.code
}

fn main() -> u8 {
  options = cli.read<Options>(program) catch e { return cli.report(e) }
  output = run(options) catch failure {
    return match failure {
      Declined(declined) => {
        io.print_error(declined.message.trim_suffix("\n"))
        Exit.declined.code
      }
      BadInput(bad) => stop(:bad_input, bad.message)
      store.Problem(:no_store) => stop(:bad_input, "there's no store there. Make one with init")
      store.Problem(:already_a_store) => stop(:bad_input, "there's already a store there")
      store.Problem(:no_such_claim(number)) => stop(:bad_input, "there's no claim #{number}")
      store.Problem(:unfinished_write) => stop(:failed, store.distrust_advice)
      journal.Damage(:not_a_log) => stop(:failed, "{journal.file_name} isn't a log of claims")
      journal.Damage(:bad_change(number)) => {
        stop(:failed, "{journal.file_name} is damaged at change {number}. {how_to_mend}")
      }
      journal.Damage(:out_of_step) => stop(:failed, out_of_step)
      journal.Damage(:contradictory(number)) => {
        stop(:failed, "{journal.file_name} is damaged: claim #{number} contradicts others")
      }
      journal.Unconfirmed(failed) => stop(:failed, "{failed.cause.unquoted()}. {may_be_saved}")
      layer.Damaged(damaged) => stop(:failed, "{damaged}. Run rebuild")
      store.Problem(:clusters_differ) => {
        stop(:failed, "the stored clusters differ from the log's. Run rebuild")
      }
      io.Error(reason) if reason.reason is :changed => {
        stop(:failed, "{reason.unquoted()}. Nothing was saved, so run the command again")
      }
      io.Error(reason) => stop(:failed, reason.unquoted())
    }
  }

  io.with_stdout(print => print(output)) catch e {
    return stop(:failed, "the command was carried out, but its output was lost: {e.unquoted()}")
  }

  0
}
