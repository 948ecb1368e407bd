// A log that ends with part of a change, as a crash or a short copy leaves it.
import server/scenarios { CommandResult, read_file_bytes, run_command, write_file }
import ./helpers {
  contents, damaged_at, distrust, every_command, expect_faithful_preview, failure, files_in,
  flip_byte, lay_out, ok, receipt_size,
}
import ./stores { keep_only_the_log, with_empty_store, with_family }
import ../main { with_program }

fn leftover_warning(size: Int) -> Text {
  "warning: claims.log ends with {size} bytes of an unfinished write. Unless a command was "
    + "interrupted, the file is damaged or was cut short\n"
}

fn unfinished(size: Int) -> CommandResult {
  failure(3, "{leftover_warning(size)}idlinks: {distrust}")
}

// What follows the part of a log that's kept.
type Ending = nothing | zeros | junk

fn Ending.after(self, whole: [u8], kept: Size) -> List<u8> {
  match self {
    :nothing => copy whole[..kept]
    :zeros => concat([whole[..kept], List.filled(whole.size - kept, u8(0))])
    :junk => concat([whole[..kept], "xxxxxxxxx"])
  }
}

// Spoils a log of two changes from each of its bytes on, with none, one or both of its overlays
// beside it. `scene` gets the log as it had been with no change, with one and with both.
fn with_each_spoiled_log(scene: fn([List<u8>])) {
  (ending, overlay_count) = (each(Ending.all), each(0..=2))
  with_empty_store(() => {
    var logs: List<List<u8>> = [contents("claims.log")]
    for command in ["same a b -s x", "withdraw 1"] {
      _ = ok(command)
      logs.push(contents("claims.log"))
    }

    overlays = files_in("store").filter(((name, _)) => name.starts_with("overlay"))
    for kept in 0..=logs[2].size {
      lay_out("store", overlays[..overlay_count])  // The oldest come first.
      write_file("store/claims.log", ending.after(logs[2], kept))
      scene(logs)
    }
  })
}

test "verify fails a backup that was wiped from its first change on" with scenarios {
  with_empty_store(() => {
    for number in 1..=9 { _ = ok("same a{number} b{number} -s x") }
    log = contents("claims.log")
    wiped = Ending.zeros.after(log, 37)
    write_file("backup/claims.log", wiped)
    expect run_command("backup verify") == unfinished(log.size - 37)
    expect read_file_bytes("backup/claims.log") == wiped
  })
}

test "verify fails on an unfinished write until rebuild clears it, and lookups go on"
    with scenarios {
  with_program(() => {
    write_file("store/claims.log", "identity-links log 1\nxxxxxxxxx")
    expect run_command("store verify") == unfinished(9)
    expect run_command("store cluster 'Noble, Ann'") == CommandResult {
      stdout: "1 record:\n  Noble, Ann\nno standing claims\n",
      stderr: leftover_warning(9),
    }

    expect run_command("store verify") == unfinished(9)
    expect run_command("store rebuild") == CommandResult {
      stdout: "rebuilt snapshot-00000000 from the log\n",
      stderr: leftover_warning(9),
    }

    expect ok("verify") == "ok: the files match a rebuild of 0 clusters from 0 standing claims\n"
  })
}

test "verify reports an unfinished write and other damage together, and rebuild refuses the log"
    with scenarios {
  with_family(() => {
    flip_byte("claims.log", contents("claims.log").find_bytes("signature") else panic("no claim 2"))
    damaged = concat([contents("claims.log"), "xxxxxxxxx"])
    write_file("store/claims.log", damaged)
    expect run_command("store verify") == CommandResult {
      exit_code: 3,
      stderr: "{leftover_warning(9)}{distrust}\n{damaged_at(2).stderr}",
    }

    expect run_command("store rebuild") == damaged_at(2)
    expect contents("claims.log") == damaged
  })
}

test "a damaged last receipt is reported, loses nothing, and is mended by rebuild" with scenarios {
  with_family(() => {
    (log, history) = (contents("claims.log"), ok("history"))
    flip_byte("claims.log", log.size - 1)
    if each(false, true) { keep_only_the_log() }
    expect run_command("store verify") == unfinished(receipt_size)
    expect run_command("store history")
      == CommandResult { stdout: history, stderr: leftover_warning(receipt_size) }
    expect run_command("store rebuild").exit_code == 0
    expect contents("claims.log") == log
  })
}

test "a copy of the log that stops partway through a change is never used silently" with scenarios {
  with_family(() => {
    whole_size = contents("claims.log").size
    _ = ok("same census tithe -s address")
    write_file("copy/claims.log", contents("claims.log")[..whole_size + 20])
    command = each(every_command)
    outcome = run_command("copy {command}")
    if command == "verify" {
      expect outcome == unfinished(20)
    } else {
      expect (outcome.exit_code, outcome.stderr) == (0, leftover_warning(20))
    }
  })
}

test "rebuild warns of an unfinished write, and clears it" with scenarios {
  with_family(() => {
    (log, history) = (contents("claims.log"), ok("history"))
    write_file("store/claims.log", concat([log, "xxxxxxxxx"]))
    expect run_command("store rebuild") == CommandResult {
      stdout: "rebuilt snapshot-00000003 from the log\n",
      stderr: leftover_warning(9),
    }

    expect ok("history") == history
    expect contents("claims.log") == log
  })
}

test "a command that adds no change leaves an unfinished write for rebuild" with scenarios {
  with_family(() => {
    torn = concat([contents("claims.log"), "xxxxxxxxx"])
    write_file("store/claims.log", torn)
    outcome = run_command("store {each("seal", "same will passenger -s signature", "import -")}")
    expect (outcome.exit_code, outcome.stderr) == (0, leftover_warning(9))
    expect contents("claims.log") == torn
  })
}

test "however a log ends, rebuild leaves just the changes that history showed, or refuses it too"
    with scenarios {
  set_time_limit(300s)
  with_each_spoiled_log(logs => {
    (spoiled, history) = (contents("claims.log"), run_command("store history"))
    rebuilt = run_command("store rebuild")
    expect rebuilt.exit_code == history.exit_code
    if history.exit_code == 0 {
      expect rebuilt.stderr == history.stderr
      expect contents("claims.log") == logs[history.stdout.count("\n")]
      expect ok("history") == history.stdout
      expect ok("verify").starts_with("ok")
    } else {
      expect contents("claims.log") == spoiled
    }
  })
}

test "however a log ends, verify passes just if it's whole up to a change, and alters no file"
    with scenarios {
  set_time_limit(300s)
  with_each_spoiled_log(logs => {
    files = files_in("store")
    (log, history) = (contents("claims.log"), run_command("store history"))
    is_whole = logs.any(saved => log == saved or log == saved[..saved.size - receipt_size])

    verified = run_command("store verify")
    if is_whole and history.exit_code == 0 {
      expect (verified.exit_code, verified.stderr) == (0, "")
    } else {
      expect (verified.exit_code, verified.stdout) == (3, "")
      expect verified.stderr.contains(distrust) == history.stderr.contains("unfinished write")
    }

    expect files_in("store") == files
  })
}

test "however a log ends, a preview gives the revision's outcome, and alters no file"
    with scenarios {
  set_time_limit(300s)
  with_each_spoiled_log(_ => expect_faithful_preview("withdraw\t1\nsame\tb\tc\tx\n"))
}
