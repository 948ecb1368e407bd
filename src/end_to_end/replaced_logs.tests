// A log that is replaced while a command runs, or that two folders share by a hard link.
import file_details
import io
import sim
import server/scenarios {
  CommandResult, check_concurrent, main_host, read_file_bytes, run_command, write_file,
}
import ./helpers { Files, contents, files_in, lay_out, ok }
import ./stores { Tear, with_empty_store, with_family, with_torn_store }
import ./writers { Writer, with_layers }

// Runs `command`, and `meanwhile` just before its nth file operation. The second result is none if
// the command has fewer operations.
fn interrupt<T>(
  command: Str,
  operation: Int,
  meanwhile: concurrent fn() -> T,
) -> (CommandResult, T?) {
  sim.pause_at_file_operation(operation, 1s, () => run_command(command), _ => meanwhile())
}

// No command in these tests makes this many.
const operation_limit = 200

const will_line = "baptism is the same person as will [signature]\n"

// Makes a folder, twin, whose log is the store's under another name.
fn link_twin() {
  main_host().run_function(() => {
    io.make_folders("twin")
    file_details.make_hard_link("store/claims.log", "twin/claims.log")
  })
}

// How the log in the folder newer takes the place of the store's.
type Replacing = moved_in | copied_over | folder_swapped

fn Replacing.carry_out(self) {
  main_host().run_function(() => match self {
    :moved_in => io.rename("newer/claims.log", "store/claims.log")
    :copied_over => {
      file = io.open_to_write("store/claims.log")
      file.resize(0)
      file.write_at(0, io.read("newer/claims.log"))
    }
    :folder_swapped => {
      io.remove_tree("older")
      io.rename("store", "older")
      io.rename("newer", "store")
    }
  })
}

// What a command has done to the store so far.
data Progress { log: List<u8>, has_written: Bool, names: List<Text> }

// Runs a command on these files, undisturbed, and notes its progress before each file operation
// and at its end.
fn progress_of(command: Str, files: Files) -> List<Progress> {
  var steps = List<Progress>()
  loop {
    lay_out("store", files)
    began = main_host().run_function(() => io.stat("store/claims.log"))
    (outcome, paused) = interrupt(command, steps.size + 1, () => progress_since(began))
    expect outcome.exit_code == 0
    step = paused else return steps + [progress_since(began)]
    steps.push(step)
  }
}

fn progress_since(began: io.Stat?) -> Progress {
  Progress {
    log: contents("claims.log"),
    has_written: main_host().run_function(() => io.stat("store/claims.log")) != began,
    names: main_host().run_function(() => io.list_names("store")),
  }
}

// The progress after the command's next write to the log, if the first of these steps is too late
// for it to notice this copy. Its last check is of the log's size, one operation before the write,
// and it checks the bytes two before that.
fn write_past_checking(steps: [Progress], copied: [u8]) -> Progress? {
  now = steps[0]
  steps[1..].first_items(if copied.size == now.log.size { 3 } else { 1 })
    .first_where(step => (step.log, step.has_written) != (now.log, now.has_written))
}

// Replaces the store's log by a newer one, in each way, before each of a command's file operations.
fn expect_newer_log_kept(command: Str) {
  older = files_in("store")
  lay_out("newer", older)
  expect run_command("newer same poll roll -s x").exit_code == 0
  (newer, newer_log) = (files_in("newer"), read_file_bytes("newer/claims.log") else panic("no log"))
  expect run_command("newer{command.trim_prefix("store")}").exit_code == 0
  both_log = read_file_bytes("newer/claims.log") else panic("no log")

  steps = progress_of(command, older)
  for how in Replacing.all {
    for operation in 1..steps.size {
      lay_out("store", older)
      lay_out("newer", newer)
      (outcome, _) = interrupt(command, operation, () => how.carry_out())
      before = steps[operation - 1]
      if how is :copied_over
          and write_past_checking(steps[operation - 1..], newer_log) is some(after) {
        // README.md gives this limit. Even so, nothing is erased unless that write is a cut.
        if after.log.size >= before.log.size {
          expect contents("claims.log").starts_with(newer_log)
        }
      } else if outcome.exit_code != 0 {
        expect (outcome.exit_code, contents("claims.log")) == (3, newer_log)
        expect ok("verify").starts_with("ok")
      } else if contents("claims.log") == both_log {
        expect ok("verify").starts_with("ok")
      } else {
        // The command had finished its work, so this is like replacing the log after it.
        expect before == steps[steps.size - 1] and contents("claims.log") == newer_log
      }
    }
  }
}

// Without its receipt, this change is as long as the newer log's is with one.
const long_link = "store same will deed -s 'seventeen letters'"

test "an import doesn't erase the claim in a newer log that's moved in while it runs"
    with scenarios {
  set_time_limit(120s)
  with_empty_store(() => {
    write_file("claims.tsv", "same\ta\tb\tx\n")
    expect run_command("newer init").exit_code == 0
    expect run_command("newer same baptism will -s signature").stdout == "added #1 {will_line}"
    (_, moved) = interrupt("store import claims.tsv", each(1..=operation_limit), () => {
      main_host().run_function(() => io.rename("newer/claims.log", "store/claims.log"))
      true
    })

    if moved is not none { expect contents("claims.log").contains("signature") }
  })
}

test "whenever and however its log is replaced, a command adds to the newer one or leaves it alone"
    with scenarios {
  set_time_limit(300s)
  command = each(Writer.all.map(writer => "{writer.arguments}") + [long_link])
  with_layers(() => expect_newer_log_kept(command))
}

test "a command that clears an unfinished write or mends a receipt keeps a newer log"
    with scenarios {
  set_time_limit(300s)
  command = each(long_link, Writer.rebuild.arguments)
  with_torn_store(each(Tear.all), () => expect_newer_log_kept(command))
}

test "an import doesn't erase a claim that's made through another link to its log" with scenarios {
  set_time_limit(120s)
  with_empty_store(() => {
    write_file("claims.tsv", "same\ta\tb\tx\n")
    link_twin()
    (_, added) = interrupt("store import claims.tsv", each(1..=operation_limit), () => {
      run_command("twin same baptism will -s signature")
    })

    if added is some(outcome) and outcome.exit_code == 0 {
      expect ok("history").contains(outcome.stdout.trim_prefix("added "))
    }
  })
}

test "commands in two folders that share a log take turns, or one gives way and saves nothing"
    with scenarios {
  set_time_limit(300s)
  others: List<Text> = ["twin same deed burial -s x", "twin rebuild", "twin history"]
  (first, second) =
    (each(Writer.link_will, Writer.withdraw, Writer.rebuild).arguments, each(others))
  with_layers(() => {
    link_twin()
    reads: List<Text> = ["store history", "store compare", "twin cluster deed"]
    check_concurrent(first, second, reads: reads, busy: ["Nothing was saved"])
  })
}

test "a second link to its log doesn't stop a store from working" with scenarios {
  with_family(() => {
    link_twin()
    expect ok("same a b -s x").starts_with("added #4")
    expect run_command("twin same b c -s x").stdout.starts_with("added #5")
    expect ok("chain a c").contains("by 2 links") and ok("verify").starts_with("ok")
    expect run_command("twin verify") == CommandResult { stdout: ok("verify") }
  })
}
