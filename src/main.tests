// These tests run the real main on a simulated machine.
import file_details
import sim
import server/scenarios {
  CommandResult, check_all_or_nothing, check_concurrent, main_host, power_loss, read_file_bytes,
  run_command, write_file,
}
import ./end_to_end/helpers { Files, contents, distrust, failure, files_in, has_file, lay_out, ok }
import ./end_to_end/stores {
  Tear, keep_only_the_log, with_empty_store, with_family, with_old_store, with_torn_store,
}

// Adds a command, `compare`, that makes all of verify's checks except the one for an unfinished
// write. A crash may leave one of those, and the clusters still have to be right.
fn main_with_compare() -> u8 {
  if not (Env.args() is [_, command] and command == "compare") { return main() }
  census = store.open("store", :read_only).compare_with_rebuild() catch _ { return 3 }
  Console.print("{census}")
  0
}

pub fn with_program(scene: fn()) { scenarios.run(main_with_compare, autostart: false, scene) }

// The commands that write. Each of the two links is allowed alone, and they clash with each other.
table Writer  | arguments: Str {
  link_will   | "store same will deed -s x"
  link_burial | "store same deed burial -s x"
  withdraw    | "store withdraw 2"
  import_file | "store import claims.tsv"
  revise      | "store revise revision.tsv -r forged"
  seal        | "store seal"
  rebuild     | "store rebuild"
}

const state_readers: List<Text> = [
  "store history", "store cluster will", "store cluster deed", "store compare",
]

// The family's store, with a snapshot, an overlay, a file to import and a revision.
fn with_layers(scene: fn()) {
  with_family(() => {
    _ = ok("seal")
    _ = ok("same deed tithe -s x")
    write_file("claims.tsv", "same\twill\tcensus\tx\ndifferent\tdeed\tcensus\tx\n")
    write_file("revision.tsv", "same\twill\tburial\ty\ndiscredit\tsignature\nwithdraw\t4\n")
    scene()
  })
}

fn says_it_may_be_saved(outcome: CommandResult) -> Bool {
  outcome.stderr.ends_with("The change may have been saved even so, which history will show\n")
}

test "a disk that fills between a change and its receipt isn't reported as a plain failure"
    with scenarios {
  with_family(() => {
    size = contents("claims.log").size
    _ = ok("same c d -s x")
    room = contents("claims.log").size - size - 1
    main_host().edit_disk(disk => disk.free_bytes = room)

    outcome = run_command("store same e f -s x")
    expect outcome.exit_code == 3
    expect ok("chain e f").contains("by 1 link")
    expect says_it_may_be_saved(outcome)
  })
}

test "whatever fails, a command that reports a failure has changed nothing, or says that it may have"
    with scenarios {
  set_time_limit(300s)
  writer = each(Writer.all)
  with_layers(() => expect_honest_failure(writer.arguments))
}

fn expect_honest_failure(arguments: Str) {
  before = ok("history")
  outcome = simulate(() => run_command(arguments))
  was_killed = outcome.exit_code >= 128
  says_so = says_it_may_be_saved(outcome) or outcome.stderr.contains("was carried out")
  is_message_lost = outcome.exit_code == 3 and outcome.stderr.is_empty()
  if outcome.exit_code != 0 and not was_killed and not is_message_lost and not says_so {
    expect run_command("store history").stdout == before
  }
}

test "whatever fails, a command happens completely or not at all" with scenarios {
  set_time_limit(300s)
  writer = each(Writer.all)
  with_layers(() => check_all_or_nothing(writer.arguments, reads: state_readers))
}

test "whatever fails, verify passes once rebuild has cleared any unfinished write" with scenarios {
  set_time_limit(300s)
  writer = each(Writer.link_will, Writer.withdraw, Writer.revise)
  with_layers(() => {
    simulate(() => _ = run_command(writer.arguments))

    // It's a copy that's checked, since a later power cut may undo an unacknowledged change.
    for name in ["claims.log", "snapshot-00000003", "overlay-00000004", "overlay-00000005"] {
      if has_file(name) { write_file("copy/{name}", contents(name)) }
    }

    history = run_command("copy history")
    if not history.stderr.is_empty() {
      expect run_command("copy verify") == failure(3, "{history.stderr}idlinks: {distrust}")
      expect run_command("copy rebuild").exit_code == 0
    }

    expect run_command("copy verify").exit_code == 0
    expect run_command("copy history") == CommandResult { stdout: history.stdout }
  })
}

test "whatever fails, a store that has only its log keeps it" with scenarios {
  set_time_limit(300s)
  with_family(() => {
    keep_only_the_log()
    check_all_or_nothing(Writer.link_will.arguments, reads: state_readers)
  })
}

test "whatever fails, a store that an earlier build wrote keeps its changes" with scenarios {
  set_time_limit(300s)
  with_old_store(() => check_all_or_nothing(Writer.link_will.arguments, reads: state_readers))
}

// A new layer's stamp is random, so its bytes differ from run to run. The state's readers check it.
const new_layers: List<Text> = [
  "store/snapshot-00000003", "store/snapshot-00000004", "store/overlay-00000004",
  "store/overlay-00000005",
]

test "a power cut while a restored backup's unfinished write is cleared leaves it readable"
    with scenarios {
  set_time_limit(300s)
  with_family(() => {
    keep_only_the_log()
    write_file("store/claims.log", concat([contents("claims.log"), "xxxxxxxxx"]))
    check_all_or_nothing(Writer.rebuild.arguments, reads: state_readers, ignored_files: new_layers)
  })
}

test "whatever fails, clearing an unfinished write loses no change" with scenarios {
  set_time_limit(300s)
  writer = each(Writer.rebuild, Writer.link_will)
  with_torn_store(each(Tear.all), () => {
    check_all_or_nothing(writer.arguments, reads: state_readers, ignored_files: new_layers)
  })
}

test "whatever fails, init can be run again" with scenarios {
  with_program(() => { check_all_or_nothing("store init", reads: ["store verify"]) })
}

test "two commands at once act as if one ran after the other" (first: Writer, second: Writer)
    with scenarios {
  set_time_limit(300s)
  with_layers(() => check_concurrent(first.arguments, second.arguments, reads: state_readers))
}

test "a reader sees the store before a command or after it" with scenarios {
  set_time_limit(300s)
  (reader, writer) = ("store cluster will", each(Writer.all).arguments)
  (first, second) = each((reader, writer), (writer, reader))
  with_layers(() => check_concurrent(first, second, reads: state_readers))
}

test "a preview sees the store before a command or after it" with scenarios {
  set_time_limit(300s)
  (reader, writer) = ("store revise revision.tsv --preview", each(Writer.all).arguments)
  with_layers(() => check_concurrent(reader, writer, reads: state_readers))
}

test "a claim that's acknowledged after an interrupted one survives a power cut" with scenarios {
  set_time_limit(300s)
  with_layers(() => {
    simulate(() => _ = run_command("store withdraw 2"))
    expect run_command("store same will census -s x").exit_code == 0
    expected = ok("history")
    power_loss()
    expect ok("history") == expected
    expect ok("verify").starts_with("ok")
  })
}

// Claim 5 is the one that `link_will` makes, so `link_will` repeats it and `link_burial` clashes.
fn with_withdrawn_link(scene: fn()) {
  with_layers(() => {
    _ = ok("same will deed -s x")
    _ = ok("withdraw 5")
    scene()
  })
}

const restore_link = "store restore 5 -r 'wrong number'"

test "whatever fails, a restoration happens completely or not at all" with scenarios {
  set_time_limit(300s)
  with_withdrawn_link(() => check_all_or_nothing(restore_link, reads: state_readers))
}

test "whatever fails, a restore that reports a failure has changed nothing, or says that it may have"
    with scenarios {
  set_time_limit(300s)
  with_withdrawn_link(() => expect_honest_failure(restore_link))
}

test "a restoration and another command at once act as if one ran after the other" with scenarios {
  set_time_limit(300s)
  others: List<Text> = [restore_link, "store withdraw 5", "store cluster will"]
  other = each(others + Writer.all.map(writer => "{writer.arguments}"))
  with_withdrawn_link(() => check_concurrent(restore_link, other, reads: state_readers))
}

// Runs `command`, and `meanwhile` just before its nth file operation. The second result is none if
// the command has fewer operations.
fn interrupt<T>(
  command: Str,
  operation: Int,
  meanwhile: concurrent fn() -> T,
) -> (CommandResult, T?) {
  sim.pause_at_file_operation(operation, 1s, () => run_command(command), _ => meanwhile())
}

// No command in these tests makes this many.
const operation_limit = 200

const will_line = "baptism is the same person as will [signature]\n"

test "an import doesn't erase the claim in a newer log that's moved in while it runs"
    with scenarios {
  set_time_limit(120s)
  with_empty_store(() => {
    write_file("claims.tsv", "same\ta\tb\tx\n")
    expect run_command("newer init").exit_code == 0
    expect run_command("newer same baptism will -s signature").stdout == "added #1 {will_line}"
    (_, moved) = interrupt("store import claims.tsv", each(1..=operation_limit), () => {
      main_host().run_function(() => io.rename("newer/claims.log", "store/claims.log"))
      true
    })

    if moved is not none { expect contents("claims.log").contains("signature") }
  })
}

// Makes a folder, twin, whose log is the store's under another name.
fn link_twin() {
  main_host().run_function(() => {
    io.make_folders("twin")
    file_details.make_hard_link("store/claims.log", "twin/claims.log")
  })
}

test "an import doesn't erase a claim that's made through another link to its log" with scenarios {
  set_time_limit(120s)
  with_empty_store(() => {
    write_file("claims.tsv", "same\ta\tb\tx\n")
    link_twin()
    (_, added) = interrupt("store import claims.tsv", each(1..=operation_limit), () => {
      run_command("twin same baptism will -s signature")
    })

    if added is some(outcome) and outcome.exit_code == 0 {
      expect ok("history").contains(outcome.stdout.trim_prefix("added "))
    }
  })
}

// How the log in the folder newer takes the place of the store's.
type Replacing = moved_in | copied_over | folder_swapped

fn Replacing.carry_out(self) {
  main_host().run_function(() => match self {
    :moved_in => io.rename("newer/claims.log", "store/claims.log")
    :copied_over => {
      file = io.open_to_write("store/claims.log")
      file.resize(0)
      file.write_at(0, io.read("newer/claims.log"))
    }
    :folder_swapped => {
      io.remove_tree("older")
      io.rename("store", "older")
      io.rename("newer", "store")
    }
  })
}

// What a command has done to the store so far.
data Progress { log: List<u8>, has_written: Bool, names: List<Text> }

// Runs a command on these files, undisturbed, and notes its progress before each file operation
// and at its end.
fn progress_of(command: Str, files: Files) -> List<Progress> {
  var steps = List<Progress>()
  loop {
    lay_out("store", files)
    began = main_host().run_function(() => io.stat("store/claims.log"))
    (outcome, paused) = interrupt(command, steps.size + 1, () => progress_since(began))
    expect outcome.exit_code == 0
    step = paused else return steps + [progress_since(began)]
    steps.push(step)
  }
}

fn progress_since(began: io.Stat?) -> Progress {
  Progress {
    log: contents("claims.log"),
    has_written: main_host().run_function(() => io.stat("store/claims.log")) != began,
    names: main_host().run_function(() => io.list_names("store")),
  }
}

// The progress after the command's next write to the log, if the first of these steps is too late
// for it to notice this copy. Its last check is of the log's size, one operation before the write,
// and it checks the bytes two before that.
fn write_past_checking(steps: [Progress], copied: [u8]) -> Progress? {
  now = steps[0]
  steps[1..].first_items(if copied.size == now.log.size { 3 } else { 1 })
    .first_where(step => (step.log, step.has_written) != (now.log, now.has_written))
}

// Replaces the store's log by a newer one, in each way, before each of a command's file operations.
fn expect_newer_log_kept(command: Str) {
  older = files_in("store")
  lay_out("newer", older)
  expect run_command("newer same poll roll -s x").exit_code == 0
  (newer, newer_log) = (files_in("newer"), read_file_bytes("newer/claims.log") else panic("no log"))
  expect run_command("newer{command.trim_prefix("store")}").exit_code == 0
  both_log = read_file_bytes("newer/claims.log") else panic("no log")

  steps = progress_of(command, older)
  for how in Replacing.all {
    for operation in 1..steps.size {
      lay_out("store", older)
      lay_out("newer", newer)
      (outcome, _) = interrupt(command, operation, () => how.carry_out())
      before = steps[operation - 1]
      if how is :copied_over
          and write_past_checking(steps[operation - 1..], newer_log) is some(after) {
        // README.md gives this limit. Even so, nothing is erased unless that write is a cut.
        if after.log.size >= before.log.size {
          expect contents("claims.log").starts_with(newer_log)
        }
      } else if outcome.exit_code != 0 {
        expect (outcome.exit_code, contents("claims.log")) == (3, newer_log)
        expect ok("verify").starts_with("ok")
      } else if contents("claims.log") == both_log {
        expect ok("verify").starts_with("ok")
      } else {
        // The command had finished its work, so this is like replacing the log after it.
        expect before == steps[steps.size - 1] and contents("claims.log") == newer_log
      }
    }
  }
}

// Without its receipt, this change is as long as the newer log's is with one.
const long_link = "store same will deed -s 'seventeen letters'"

test "whenever and however its log is replaced, a command adds to the newer one or leaves it alone"
    with scenarios {
  set_time_limit(300s)
  others: List<Text> = [long_link, restore_link]
  command = each(others + Writer.all[2..].map(writer => "{writer.arguments}"))
  with_withdrawn_link(() => expect_newer_log_kept(command))
}

test "so does one that has an unfinished write to clear, or a receipt to mend" with scenarios {
  set_time_limit(300s)
  command = each(long_link, Writer.rebuild.arguments)
  with_torn_store(each(Tear.all), () => expect_newer_log_kept(command))
}

test "commands in two folders that share a log take turns, or one gives way and saves nothing"
    with scenarios {
  set_time_limit(300s)
  others: List<Text> = ["twin same deed burial -s x", "twin rebuild", "twin history"]
  (first, second) =
    (each(Writer.link_will, Writer.withdraw, Writer.rebuild).arguments, each(others))
  with_layers(() => {
    link_twin()
    reads: List<Text> = ["store history", "store compare", "twin cluster deed"]
    check_concurrent(first, second, reads: reads, busy: ["Nothing was saved"])
  })
}

test "a second link to its log doesn't stop a store from working" with scenarios {
  with_family(() => {
    link_twin()
    expect ok("same a b -s x").starts_with("added #4")
    expect run_command("twin same b c -s x").stdout.starts_with("added #5")
    expect ok("chain a c").contains("by 2 links") and ok("verify").starts_with("ok")
    expect run_command("twin verify") == CommandResult { stdout: ok("verify") }
  })
}
