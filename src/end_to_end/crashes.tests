// Commands that are killed, lose their power or have a failing disk.
import server/scenarios {
  CommandResult, check_all_or_nothing, main_host, power_loss, run_command, write_file,
}
import ./helpers { contents, distrust, failure, files_in, lay_out, ok }
import ./stores { Tear, keep_only_the_log, with_family, with_old_store, with_torn_store }
import ./writers { Writer, state_readers, with_layers }
import ../main { with_program }

fn says_it_may_be_saved(outcome: CommandResult) -> Bool {
  outcome.stderr.ends_with("The change may have been saved even so, which history will show\n")
}

// The warning is the last line only if the output was lost, and so was the message about that.
fn says_it_is_saved(outcome: CommandResult) -> Bool {
  last_line = outcome.stderr.lines().last() else return false
  last_line.contains("was carried out") or last_line.starts_with("warning: the change is saved")
}

// A new layer's stamp is random, so its bytes differ from run to run. The state's readers check it.
const new_layers: List<Text> = [
  "store/snapshot-00000003", "store/snapshot-00000004", "store/overlay-00000004",
  "store/overlay-00000005",
]

test "a disk that fills between a change and its receipt isn't reported as a plain failure"
    with scenarios {
  with_family(() => {
    size = contents("claims.log").size
    _ = ok("same c d -s x")
    room = contents("claims.log").size - size - 1
    main_host().edit_disk(disk => disk.free_bytes = room)

    outcome = run_command("store same e f -s x")
    expect outcome.exit_code == 3
    expect ok("chain e f").contains("by 1 link")
    expect says_it_may_be_saved(outcome)
  })
}

test "whatever fails, a command that reports a failure has changed nothing, or says that it may have"
    with scenarios {
  set_time_limit(300s)
  writer = each(Writer.all)
  with_layers(() => {
    before = ok("history")
    outcome = simulate(() => run_command(writer.arguments))
    was_killed = outcome.exit_code >= 128
    says_so = says_it_may_be_saved(outcome) or says_it_is_saved(outcome)
    is_message_lost = outcome.exit_code == 3 and outcome.stderr.is_empty()
    if outcome.exit_code != 0 and not was_killed and not is_message_lost and not says_so {
      expect run_command("store history").stdout == before
    }
  })
}

test "whatever fails, a command happens completely or not at all" with scenarios {
  set_time_limit(300s)
  writer = each(Writer.all)
  with_layers(() => check_all_or_nothing(writer.arguments, reads: state_readers))
}

test "whatever fails, verify passes once rebuild has cleared any unfinished write" with scenarios {
  set_time_limit(300s)
  writer = each(Writer.link_will, Writer.withdraw, Writer.revise)
  with_layers(() => {
    simulate(() => _ = run_command(writer.arguments))

    // It's a copy that's checked, since a later power cut may undo an unacknowledged change.
    lay_out("copy", files_in("store"))
    history = run_command("copy history")
    if not history.stderr.is_empty() {
      expect run_command("copy verify") == failure(3, "{history.stderr}idlinks: {distrust}")
      expect run_command("copy rebuild").exit_code == 0
    }

    expect run_command("copy verify").exit_code == 0
    expect run_command("copy history") == CommandResult { stdout: history.stdout }
  })
}

test "whatever fails, a store that has only its log keeps it" with scenarios {
  set_time_limit(300s)
  with_family(() => {
    keep_only_the_log()
    check_all_or_nothing(Writer.link_will.arguments, reads: state_readers)
  })
}

test "whatever fails, a store that an earlier build wrote keeps its changes" with scenarios {
  set_time_limit(300s)
  with_old_store(() => check_all_or_nothing(Writer.link_will.arguments, reads: state_readers))
}

test "a power cut while a restored backup's unfinished write is cleared leaves it readable"
    with scenarios {
  set_time_limit(300s)
  with_family(() => {
    keep_only_the_log()
    write_file("store/claims.log", concat([contents("claims.log"), "xxxxxxxxx"]))
    check_all_or_nothing(Writer.rebuild.arguments, reads: state_readers, ignored_files: new_layers)
  })
}

test "whatever fails, clearing an unfinished write loses no change" with scenarios {
  set_time_limit(300s)
  writer = each(Writer.rebuild, Writer.link_will)
  with_torn_store(each(Tear.all), () => {
    check_all_or_nothing(writer.arguments, reads: state_readers, ignored_files: new_layers)
  })
}

test "whatever fails, init can be run again" with scenarios {
  with_program(() => { check_all_or_nothing("store init", reads: ["store verify"]) })
}

test "a claim that's acknowledged after an interrupted one survives a power cut" with scenarios {
  set_time_limit(300s)
  with_layers(() => {
    simulate(() => _ = run_command("store withdraw 2"))
    expect run_command("store same will census -s x").exit_code == 0
    expected = ok("history")
    power_loss()
    expect ok("history") == expected
    expect ok("verify").starts_with("ok")
  })
}
