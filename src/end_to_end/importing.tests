// How import reads a file, and which of its claims it adds.
import server/scenarios { run_command, write_file }
import ./helpers { contents, failure, ok }
import ./stores { with_empty_store, with_family }
import ../main { with_program }

test "an import numbers its new claims, and skips those that stand" with scenarios {
  with_family(() => {
    file = "# notes\r\nsame\twill\tdeed\tseal\r\n\nsame\tdeed\twill\tseal\ndifferent\ta\tb\tx"
    expect ok("import -", file) == "added 2 claims (#4 to #5); 1 already standing\n"
    expect ok("chain baptism deed").contains("by 3 links")

    write_file("claims.tsv", file)
    expect ok("import claims.tsv") == "added 0 claims; 3 already standing\n"
  })
}

test "a spreadsheet's quotation marks aren't part of a name, and the command line's are"
    with scenarios {
  with_program(() => {
    write_file("store/claims.log", "identity-links log 1\n")
    jack = `John "Jack" Hale is a different person from will [mothers]`
    expect ok(`different 'John "Jack" Hale' will -s mothers`) == "added #1 {jack}\n"

    quoted_jack = `"John ""Jack"" Hale"`
    refused = run_command("store import -", input: "same\t{quoted_jack}\twill\tsignature\r\n")
    expect (refused.exit_code, refused.stdout) == (1, "") and refused.stderr.contains("refused")

    link = [`"same"`, `"Novak, Anna"`, `"Jack" or "John"`, `"""Hale tree"""`].join("\t")
    expect ok("revise -", "\"withdraw\"\t\"1\"\n{link}\n") == """
      withdrew #1 {jack}
      added #2 Novak, Anna is the same person as "Jack" or "John" ["Hale tree"]
      before:
      1 record:
        "Jack" or "John"
      1 record:
        Novak, Anna
      after:
      2 records:
        "Jack" or "John"
        Novak, Anna

      """
    expect ok("import -", "# notes\r\n\r\ndifferent\twill\t{quoted_jack}\t\"mothers\"\r\n")
      == "line 3: skipped, withdrawn as #1\nadded 0 claims; 0 already standing\n"
    expect run_command("store import -", input: "same\tdeed\twill\t\"\"\n")
      == failure(2, "idlinks: line 1: a source can't be blank, or have control characters")
    expect ok(`same '"Nan"' will -s '"Hale tree"'`)
      == `added #3 "Nan" is the same person as will ["Hale tree"]` + "\n"
  })
}

test "an import's overlay leaves out the clusters that it only read" with scenarios {
  with_family(() => {
    _ = ok("import -", "same\twill\tpassenger\tsignature\nsame\tdeed\ttithe\tx\n")
    expect contents("overlay-00000004").contains("deed")
    expect not contents("overlay-00000004").contains("passenger")
  })
}

test "one bad or refused line stops the whole import" with scenarios {
  with_family(() => {
    before = contents("claims.log")
    expect run_command("store import -", input: "same\ta\tb\tx\nsame\ta\n")
      == failure(2, "idlinks: line 2: expected four fields, with tabs between them")
    expect run_command("store import -", input: "different\ta\tb\tx\n\nsame\tb\ta\ty\n")
      == failure(1, """
        line 3: refused: #4 a is a different person from b [x]
        and this link would join them:
          (new) a is the same person as b [y]
        nothing was imported
        """)
    expect run_command("store import missing.tsv").exit_code == 2
    expect contents("claims.log") == before
  })
}

test "a file and the command line make the same complaint about a bad name" with scenarios {
  with_empty_store(() => {
    complaint =
      "a record's name can't be empty, begin or end with a space, or have control characters"
    expect run_command("store same 'a ' b -s x").stderr.contains(complaint)
    expect run_command("store import -", input: "same\ta \tb\tx\n")
      == failure(2, "idlinks: line 1: {complaint}")
  })
}

test "a file whose lines end in CR isn't taken for one long comment" with scenarios {
  with_family(() => {
    log = contents("claims.log")
    problem = "a comment can't have a carriage return in it. Save the file with LF or CRLF endings"
    revision = "# revisions\rwithdraw\t2\rsame\tdeed\twill\twitnesses\r"
    expect run_command("store revise - {each("", "--preview")}", input: revision)
      == failure(2, "idlinks: line 1: {problem}")

    sheet = "same\tdeed\twill\twitnesses\n# more\rsame\twill\tburial\tage\n"
    expect run_command("store import -", input: sheet) == failure(2, "idlinks: line 2: {problem}")
    expect contents("claims.log") == log
  })
}

test "a comment that a spreadsheet has quoted is a malformed line" with scenarios {
  with_family(() => {
    comment = `"# the ""Hale"" tree"`
    expect run_command("store import -", input: "same\tburial\tprobate\tindex\n{comment}\t\t\t\n")
      == failure(2, "idlinks: line 2: the first field has to be same or different")
    expect run_command("store chain burial probate")
      == failure(1, "no chain joins burial to probate")
  })
}

test "an import skips a withdrawn claim, even after a seal or a rebuild" with scenarios {
  with_family(() => {
    _ = ok("withdraw 2")
    _ = ok("withdraw 3")
    _ = ok(each("history", "seal", "rebuild"))
    file = "# notes\nsame\tpassenger\twill\tsignature\nsame\tpassenger\twill\tletter\n"
      + "different\tbaptism\tburial\tdied an infant\nsame\twill\tpassenger\tsignature\n"
      + "same\tbaptism\tburial\tdied an infant\nsame\tbaptism\tpassenger\tage and parish\n"
    expect ok("import -", file) == """
      line 2: skipped, withdrawn as #2
      line 4: skipped, withdrawn as #3
      line 5: skipped, withdrawn as #2
      added 2 claims (#4 to #5); 1 already standing

      """
  })
}

test "an import counts a claim that stands again, and names its newest withdrawal" with scenarios {
  with_family(() => {
    file = "same\twill\tpassenger\tsignature\n"
    _ = ok("withdraw 2")
    expect ok("same passenger will -s signature").starts_with("added #4")
    expect ok("import -", file) == "added 0 claims; 1 already standing\n"

    _ = ok("withdraw 4")
    log = contents("claims.log")
    expect ok("import -", file)
      == "line 1: skipped, withdrawn as #4\nadded 0 claims; 0 already standing\n"
    expect contents("claims.log") == log
  })
}

test "a skipped line is never refused, and a refused import lists no skips" with scenarios {
  with_family(() => {
    _ = ok("withdraw 2")
    _ = ok("different will passenger -s age")
    skipped = "same\twill\tpassenger\tsignature\n"
    expect ok("import -", skipped).starts_with("line 1: skipped")

    outcome = run_command("store import -", input: skipped + "same\twill\tpassenger\tletter\n")
    expect (outcome.exit_code, outcome.stdout) == (1, "")
    expect outcome.stderr.starts_with("line 2: refused")
  })
}
