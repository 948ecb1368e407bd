// A log that is damaged, or that doesn't match the files beside it, is reported and left alone.
import server/scenarios { read_file_bytes, remove_file, run_command, write_file }
import ./helpers {
  contents, damaged_at, every_command, expect_faithful_preview, failure, files_in, flip_byte,
  lay_out, lookups, ok, receipt_size, whole_log_commands,
}
import ./stores { keep_only_the_log, with_empty_store, with_family }

const out_of_step = "claims.log lacks changes that the other files were made from. Restore it, or "
  + "remove the snapshots and overlays to go on without those changes"

// With this log alone, every command reports the damaged change, and leaves the log as it is.
fn expect_refused_alone(log: [u8], change: Int) {
  write_file("copy/claims.log", log)
  for command in every_command { expect run_command("copy {command}") == damaged_at(change) }
  expect read_file_bytes("copy/claims.log") == copy log
}

test "a log that has lost changes isn't read or added to" with scenarios {
  with_family(() => {
    backup = contents("claims.log")
    _ = ok("withdraw 2")
    write_file("store/claims.log", backup)
    if each(false, true) { remove_file("store/overlay-00000002") }
    for command in ["cluster will", "same a b -s x", "rebuild"] {
      expect run_command("store {command}") == failure(3, "idlinks: {out_of_step}")
    }

    expect contents("claims.log") == backup
  })
}

test "layers aren't used with another store's log" with scenarios {
  with_empty_store(() => {
    _ = ok("same a b -s x")
    expect run_command("other init").exit_code == 0
    expect run_command("other same a c -s x").exit_code == 0
    write_file("store/claims.log", read_file_bytes("other/claims.log") else panic("no log"))
    expect run_command("store cluster a") == failure(3, "idlinks: {out_of_step}")
  })
}

test "a missing log isn't taken for a new store" with scenarios {
  with_family(() => {
    remove_file("store/claims.log")
    expect run_command("store cluster will") == failure(3, "idlinks: {out_of_step}")
    expect run_command("store init").exit_code == 2
  })
}

test "a damaged last change isn't dropped as if a crash had torn it" with scenarios {
  with_family(() => {
    flip_byte("claims.log", contents("claims.log").size - receipt_size - 1)
    for command in ["verify", "rebuild"] { expect run_command("store {command}") == damaged_at(3) }
  })
}

test "nothing is added to a log that's damaged under its layers, until it's mended" with scenarios {
  with_family(() => {
    backup = contents("claims.log")
    _ = ok("same census tithe -s address")
    if each(false, true) { _ = ok("seal") }
    (history, answers) = (ok("history"), lookups.map(command => ok(command)))

    flip_byte("claims.log", backup.find_bytes("signature") else panic("claim 2 is in the log"))
    damaged = contents("claims.log")
    for command in whole_log_commands { expect run_command("store {command}") == damaged_at(2) }
    expect contents("claims.log") == damaged
    expect lookups.map(command => ok(command)) == answers

    // This is what the message says to do.
    write_file("store/claims.log", concat([backup, damaged[backup.size..]]))
    expect ok("history") == history
    expect ok("same a b -s x").starts_with("added #5")
  })
}

test "a damaged header on the last change isn't taken for a log that lacks it" with scenarios {
  with_family(() => {
    header_at = contents("claims.log").size
    _ = ok("same census tithe -s address")
    answers = lookups.map(command => ok(command))

    flip_byte("claims.log", header_at)
    for command in whole_log_commands { expect run_command("store {command}") == damaged_at(4) }
    expect lookups.map(command => ok(command)) == answers
  })
}

test "nothing is added to a log that was mended with the wrong backup" with scenarios {
  with_empty_store(() => {
    _ = ok("same a b -s x")
    _ = ok("same d e -s x")
    expect run_command("other init").exit_code == 0
    expect run_command("other same a c -s x").exit_code == 0
    backup = read_file_bytes("other/claims.log") else panic("no log")
    spliced = concat([backup, contents("claims.log")[backup.size..]])
    write_file("store/claims.log", spliced)

    for command in whole_log_commands { expect run_command("store {command}") == damaged_at(2) }
    expect contents("claims.log") == spliced
  })
}

test "with the log alone, every command reports a damaged change, and none cuts it off"
    with scenarios {
  with_family(() => {
    keep_only_the_log()
    flip_byte("claims.log", contents("claims.log").size - receipt_size - 1)
    damaged = contents("claims.log")
    for command in every_command { expect run_command("store {command}") == damaged_at(3) }

    expect contents("claims.log") == damaged
  })
}

test "a byte that's missing from a change's header isn't taken for an unfinished write"
    with scenarios {
  with_empty_store(() => {
    _ = ok("same baptism passenger -s age")
    _ = ok("same passenger will -s signature")
    _ = ok("withdraw 1")
    _ = ok("different baptism will -s mothers")
    log = contents("claims.log")
    expect_refused_alone(concat([log[..113], log[114..]]), 2)
  })
}

test "a block that's missing from an import is damage, even after a backup is written over it"
    with scenarios {
  with_empty_store(() => {
    _ = ok("same baptism will -s signature")
    _ = ok("import -", List.filled_by(1000, n => "same\ta{n}\tb{n}\tx\n").join(""))
    backup = contents("claims.log")
    for command in ["withdraw 1", "different baptism will -s mothers"][..each(0..=2)] {
      _ = ok(command)
    }

    log = contents("claims.log")
    expect_refused_alone(concat([log[..8192], log[12288..]]), 2)
    if log != backup {
      expect_refused_alone(concat([backup, log[backup.size + 1..]]), 3)
    }
  })
}

test "whichever byte of a store is changed, a preview gives the revision's outcome" with scenarios {
  set_time_limit(300s)
  damaged = each("claims.log", "overlay-00000001", "overlay-00000002")
  with_empty_store(() => {
    _ = ok("same a b -s x")
    _ = ok("same c d -s x")
    files = files_in("store")
    for at in 0..contents(damaged).size {
      lay_out("store", files)
      flip_byte(damaged, at)
      expect_faithful_preview("withdraw\t1\nsame\tb\tc\tx\n")
    }
  })
}
