// What revise does, and that its preview shows the same.
import server/scenarios { remove_file, run_command, write_file }
import ./helpers { contents, failure, has_file, ok, preview_line }
import ./stores { with_empty_store }

// Three of its six claims come from a forged family tree.
fn with_hale_tree(scene: fn()) {
  with_empty_store(() => {
    file = "same\tbaptism\tpassenger\tHale tree\nsame\tpassenger\twill\tsignature\n"
      + "same\tcensus\twill\taddress\nsame\tcensus\tpassenger\tHale tree\n"
      + "different\tbaptism\tburial\tmothers differ\nsame\tmarriage\tdeed\tHale tree\n"
    expect ok("import -", file) == "added 6 claims (#1 to #6); 0 already standing\n"
    scene()
  })
}

const hale_revision = "same\twill\tburial\tprobate index\nwithdraw\t6\n"
  + "different\tbaptism\tpassenger\tages differ\ndiscredit\tHale tree\n"

const hale_outcome = """
  withdrew #1 baptism is the same person as passenger [Hale tree]
  withdrew #4 census is the same person as passenger [Hale tree]
  withdrew #6 marriage is the same person as deed [Hale tree]
  added #7 will is the same person as burial [probate index]
  added #8 baptism is a different person from passenger [ages differ]
  before:
  4 records:
    baptism
    census
    passenger
    will
  1 record:
    burial
  after:
  1 record:
    baptism
  4 records:
    burial
    census
    passenger
    will
  before:
  2 records:
    deed
    marriage
  after:
  1 record:
    deed
  1 record:
    marriage

  """

test "a revision withdraws first, lasts through an import, and can be revised again"
    with scenarios {
  with_hale_tree(() => {
    history = ok("history")
    expect ok("revise - --preview", hale_revision) == hale_outcome + preview_line
    expect ok("revise - --reason 'tree was forged'", hale_revision) == hale_outcome

    sheet = "# this week's sheet\nsame\tbaptism\tpassenger\tHale tree\n"
      + "same\tpassenger\twill\tsignature\nsame\tdeed\tmarriage\tHale tree\n"
      + "same\tdeed\tmarriage\twitnesses\n"
    expect ok("import -", sheet) == """
      line 2: skipped, withdrawn as #1
      line 4: skipped, withdrawn as #6
      added 1 claim (#9); 1 already standing

      """

    file =
      "same\tcensus\tpassenger\tHale tree\nwithdraw\t2\nwithdraw\t1\nsame\tcensus\twill\taddress\n"
    expect ok("revise -", file) == """
      withdrew #2 passenger is the same person as will [signature]
      added #10 census is the same person as passenger [Hale tree]
      already standing: #3 census is the same person as will [address]
      no cluster changed its records

      """
    expect ok("history") == history + """
      withdrew #1: tree was forged
      withdrew #4: tree was forged
      withdrew #6: tree was forged
      #7 will is the same person as burial [probate index]
      #8 baptism is a different person from passenger [ages differ]
      #9 deed is the same person as marriage [witnesses]
      withdrew #2
      #10 census is the same person as passenger [Hale tree]

      """
    expect ok("withdraw 4") == "#4 was already withdrawn\n"
    expect ok("withdraw 8").starts_with("withdrew #8 baptism is a different person")
    expect ok("verify").starts_with("ok")
  })
}

test "the log makes up for a revision's overlay, which has only the clusters that it touched"
    with scenarios {
  with_hale_tree(() => {
    _ = ok("same tithe poll -s address")
    _ = ok("revise -", hale_revision + "same\tpoll\ttithe\taddress\n")
    expect not contents("overlay-00000003").contains("tithe")

    readers = ["cluster will", "cluster baptism", "cluster deed", "history", "verify"]
    expected = readers.map(command => ok(command))
    remove_file("store/overlay-00000003")
    expect readers.map(command => ok(command)) == expected
  })
}

test "a mistake or a refusal stops the whole revision" with scenarios {
  with_hale_tree(() => {
    log = contents("claims.log")
    (file, expected) = each(
      (
        "withdraw\t4\nsame\twill\tburial\tprobate index\n",
        failure(1, """
          line 2: refused: #5 baptism is a different person from burial [mothers differ]
          and this link would join them:
            #1 baptism is the same person as passenger [Hale tree]
            #2 passenger is the same person as will [signature]
            (new) will is the same person as burial [probate index]
          nothing was revised
          """),
      ),
      (
        "withdraw\t2\ndiscredit\thale tree\n",
        failure(2, "idlinks: line 2: no earlier claim has had the source [hale tree]"),
      ),
      (
        "same\ta\tb\tx\ndiscredit\tx\n",
        failure(2, "idlinks: line 2: no earlier claim has had the source [x]"),
      ),
      ("same\ta\tb\tx\n\nwithdraw\t7\n", failure(2, "idlinks: line 3: there's no claim #7")),
      (
        "withdraw\t7\nwithdraw\t1\t2\n",
        failure(2, "idlinks: line 2: expected two fields, with a tab between them"),
      ),
    )
    expect run_command("store revise - {each("", "--preview")}", input: file) == expected
    expect contents("claims.log") == log and not has_file("overlay-00000002")
  })
}

test "a revision that withdraws and adds nothing logs nothing" with scenarios {
  with_hale_tree(() => {
    write_file("forged.tsv", "discredit\tHale tree\r\nwithdraw\t1\r\n")
    _ = ok("revise forged.tsv -r forged")
    log = contents("claims.log")
    expect ok("revise {each("forged.tsv", "-")}") == "no cluster changed its records\n"
    expect contents("claims.log") == log
  })
}
