// What restore prints, and how a restored claim stands afterwards.
import server/scenarios { run_command, write_file }
import ./helpers { contents, failure, ok }
import ./stores { with_empty_store, with_family }
import ../main { with_program }

test "a restored claim has its own number again, and history keeps its withdrawal" with scenarios {
  with_program(() => {
    write_file("store/claims.log", "identity-links log 1\n")
    file = "same\tbaptism\tpassenger\tage and parish\nsame\tpassenger\twill\tsignature\n"
      + "different\tbaptism\tburial\tmothers differ\nsame\tmarriage\tdeed\twitnesses\n"
    expect ok("import -", file) == "added 4 claims (#1 to #4); 0 already standing\n"
    revision =
      "withdraw\t1\ndiscredit\tmothers differ\nwithdraw\t4\nsame\tdeed\tmarriage\twitnesses\n"
    _ = ok("revise -", revision)
    _ = ok(each("history", "seal", "rebuild"))

    expect ok("restore 1 --reason 'wrong number'") == """
      restored #1 baptism is the same person as passenger [age and parish]
      before:
      1 record:
        baptism
      2 records:
        passenger
        will
      after:
      3 records:
        baptism
        passenger
        will

      """
    expect ok("restore 3") == """
      restored #3 baptism is a different person from burial [mothers differ]
      no cluster changed its records

      """
    expect ok("restore 4")
      == "already standing: #5 deed is the same person as marriage [witnesses]\n"
    expect run_command("store restore 6") == failure(2, "idlinks: there's no claim #6")
    expect ok("cluster will") == """
      3 records:
        baptism
        passenger
        will
      3 standing claims:
        #1 baptism is the same person as passenger [age and parish]
        #2 passenger is the same person as will [signature]
        #3 baptism is a different person from burial [mothers differ]

      """
    expect ok("history") == """
      #1 baptism is the same person as passenger [age and parish]
      #2 passenger is the same person as will [signature]
      #3 baptism is a different person from burial [mothers differ]
      #4 marriage is the same person as deed [witnesses]
      withdrew #1
      withdrew #3
      withdrew #4
      #5 deed is the same person as marriage [witnesses]
      restored #1: wrong number
      restored #3

      """
    expect ok("same census will -s address").starts_with("added #6")
    expect ok("verify").starts_with("ok")
  })
}

test "restoring a standing claim, or with a mistake, logs nothing" with scenarios {
  with_family(() => {
    log = contents("claims.log")
    expect ok("restore 2 -r again")
      == "already standing: #2 will is the same person as passenger [signature]\n"
    for arguments in ["", "0", "4", "9223372036854775807", "two", "2 -r ' '"] {
      expect run_command("store restore {arguments}").exit_code == 2
    }

    expect contents("claims.log") == log
  })
}

test "a claim that now clashes isn't restored, and the refusal shows the chain" with scenarios {
  with_family(() => {
    _ = ok("withdraw 3")
    _ = ok("same will burial -s probate")
    log = contents("claims.log")
    expect run_command("store restore 3") == failure(1, """
      refused: baptism is joined to burial by 3 links:
        #1 baptism is the same person as passenger [age and parish]
        #2 passenger is the same person as will [signature]
        #4 will is the same person as burial [probate]
      """)
    expect contents("claims.log") == log

    _ = ok("withdraw 4")
    _ = ok("different burial will -s age")
    _ = ok("restore 3")

    // The objection is the claim with the lower number, though it came to stand later.
    expect run_command("store restore 4") == failure(1, """
      refused: #3 baptism is a different person from burial [died an infant]
      and this link would join them:
        #1 baptism is the same person as passenger [age and parish]
        #2 passenger is the same person as will [signature]
        (new) will is the same person as burial [probate]
      """)
    expect ok("history").ends_with("restored #3\n")
  })
}

test "to withdraw, revise and import, a restored claim stands like any other" with scenarios {
  with_family(() => {
    (line, file) =
      ("#2 will is the same person as passenger [signature]\n", "same\twill\tpassenger\tsignature")
    _ = ok("withdraw 2")
    for (command, input) in [
      ("withdraw 2", ""),
      ("revise -", "withdraw\t2"),
      ("revise -", "discredit\tsignature"),
    ] {
      expect ok("restore 2").starts_with("restored {line}")
      _ = ok(each("history", "seal", "rebuild"))
      expect ok("import -", file) == "added 0 claims; 1 already standing\n"
      expect ok(command, input).starts_with("withdrew {line}")
      expect ok("import -", file).starts_with("line 1: skipped, withdrawn as #2\n")
    }
  })
}

test "a restored link has its old place among equally short chains" with scenarios {
  with_empty_store(() => {
    _ = ok("import -", "same\ta\tb\tx\nsame\tb\td\tx\nsame\ta\tc\tx\nsame\tc\td\tx\n")
    readers = ["chain a d", "chain d a", "chain b c", "chain c b", "cluster a"]
    (expected, number) = (readers.map(command => ok(command)), each(1..=4))
    _ = ok("withdraw {number}")
    expect ok("restore {number}").ends_with("no cluster changed its records\n")
    _ = ok(each("history", "seal", "rebuild"))
    expect readers.map(command => ok(command)) == expected
  })
}
