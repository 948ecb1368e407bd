// What withdraw prints, and what it leaves standing.
import server/scenarios { run_command, write_file }
import ./helpers { contents, failure, ok }
import ./stores { with_empty_store, with_family }
import ../main { with_program }

// Names that could be taken for several records, or for another line of the output.
table Awkward | record: Str {
  surname     | "Noble"
  given_name  | "Ann"
  both        | "Noble, Ann"
  comma       | ","
  count       | "2 records:"
  claims      | "no standing claims"
}

type AwkwardLinks = List<(Awkward, Awkward)> where it.size <= 8

// What `cluster` shows of a record's cluster, without its claims.
fn records_shown_for(record: Str) -> Text {
  lines = ok("cluster '{record}'").lines().map(line => "{line}\n")
  count = lines[0].cut(' ').0.to_int() else panic("a cluster begins with its count")
  lines[..1 + count].join("")
}

test "withdrawing the only link between two records splits their cluster" with scenarios {
  with_family(() => {
    expect ok("withdraw 1 --reason 'wrong parish'") == """
      withdrew #1 baptism is the same person as passenger [age and parish]
      the cluster split in two:
      1 record:
        baptism
      2 records:
        passenger
        will

      """
    expect run_command("store chain baptism will").exit_code == 1
    expect ok("same will burial -s probate").starts_with("added #4")
  })
}

test "a split shows each side's count and records, which may have commas" with scenarios {
  with_program(() => {
    write_file("store/claims.log", "identity-links log 1\n")
    file = "same\tNovak, Anna\tNowak, Anna, 1873\tage and parish\n"
      + "same\tNowak, Anna, 1873\tNoble, Ann\tsignature\nsame\tNoble, Ann\tNoble\twill\n"
    expect ok("import -", file) == "added 3 claims (#1 to #3); 0 already standing\n"
    expect ok("withdraw 2") == """
      withdrew #2 Nowak, Anna, 1873 is the same person as Noble, Ann [signature]
      the cluster split in two:
      2 records:
        Novak, Anna
        Nowak, Anna, 1873
      2 records:
        Noble
        Noble, Ann

      """
    expect ok("withdraw 3 --reason 'another family'") == """
      withdrew #3 Noble, Ann is the same person as Noble [will]
      the cluster split in two:
      1 record:
        Noble, Ann
      1 record:
        Noble

      """
  })
}

test "a split's sides are what cluster then shows for the claim's two records" (drawn: AwkwardLinks)
    with scenarios {
  set_time_limit(120s)
  links = drawn.filter(((one, other)) => one != other)
  with_empty_store(() => {
    for at, (one, other) in links { _ = ok("same '{one.record}' '{other.record}' -s source{at}") }
    for at, (one, other) in links {
      outcome = ok("withdraw {at + 1}").cut('\n').1 else panic("the claim has a line")
      (first, second) = (records_shown_for(one.record), records_shown_for(other.record))
      if first == second {
        expect outcome == "other links still hold the cluster together\n"
      } else {
        expect outcome == "the cluster split in two:\n{first}{second}"
      }
    }
  })
}

test "a cluster that has another route stays whole" with scenarios {
  with_family(() => {
    _ = ok("same baptism will -s 'names the mother'")
    expect ok("withdraw 1").ends_with("other links still hold the cluster together\n")
    expect ok("chain baptism passenger").contains("by 2 links")
  })
}

test "withdrawing a different-person claim allows the link" with scenarios {
  with_family(() => {
    expect ok("withdraw 3")
      == "withdrew #3 baptism is a different person from burial [died an infant]\n"
    expect ok("same will burial -s probate").starts_with("added #4")
  })
}

test "a claim is withdrawn once, even if it's made again" with scenarios {
  with_family(() => {
    _ = ok("withdraw 2")
    expect ok("same will passenger -s signature").starts_with("added #4")
    expect ok("withdraw 2") == "#2 was already withdrawn\n"
    expect ok("chain will passenger").contains("#4")
    expect run_command("store withdraw 5") == failure(2, "idlinks: there's no claim #5")
    expect run_command("store withdraw 0").exit_code == 2
  })
}

test "the history keeps withdrawn claims, even after a seal" with scenarios {
  with_family(() => {
    before = contents("claims.log")
    _ = ok("withdraw 1 --reason 'wrong parish'")
    _ = ok("seal")
    _ = ok("withdraw 3")
    expect contents("claims.log").starts_with(before)
    expect ok("history") == """
      #1 baptism is the same person as passenger [age and parish]
      #2 will is the same person as passenger [signature]
      #3 baptism is a different person from burial [died an infant]
      withdrew #1: wrong parish
      withdrew #3

      """
  })
}

test "a chain goes the long way around a ring once a link is withdrawn" with scenarios {
  with_program(() => {
    write_file("store/claims.log", "identity-links log 1\n")
    write_file(
      "links.tsv",
      """
        \t\t\t
        # from the parish register\t\t\t
        same\tbaptism\tpassenger\tage and parish
        same\twill\tpassenger\tsignature
        same\tcensus\tbaptism\tbirthplace
        same\tcensus\tdeed\taddress
        same\tdeed\twill\twitness
        different\tbaptism\tburial\tmothers differ

        """,
    )
    expect ok("import links.tsv") == "added 6 claims (#1 to #6); 0 already standing\n"
    expect ok("chain will baptism") == """
      will is joined to baptism by 2 links:
        #2 will is the same person as passenger [signature]
        #1 passenger is the same person as baptism [age and parish]

      """
    expect ok("withdraw 1") == """
      withdrew #1 baptism is the same person as passenger [age and parish]
      other links still hold the cluster together

      """
    expect ok("withdraw 1") == "#1 was already withdrawn\n"
    expect ok("seal") == "sealed snapshot-00000002\n"
    expect ok("chain passenger baptism") == """
      passenger is joined to baptism by 4 links:
        #2 passenger is the same person as will [signature]
        #5 will is the same person as deed [witness]
        #4 deed is the same person as census [address]
        #3 census is the same person as baptism [birthplace]

      """
  })
}
