// What same, different, cluster and chain print.
import server/scenarios { run_command }
import ./helpers { failure, ok }
import ./stores { with_empty_store, with_family }

test "a cluster lists its records and their claims" with scenarios {
  with_family(() => {
    expect ok("cluster will") == """
      3 records:
        baptism
        passenger
        will
      3 standing claims:
        #1 baptism is the same person as passenger [age and parish]
        #2 will is the same person as passenger [signature]
        #3 baptism is a different person from burial [died an infant]

      """
    expect ok("cluster stranger") == "1 record:\n  stranger\nno standing claims\n"
  })
}

test "a chain reads from the first record to the second" with scenarios {
  with_family(() => {
    expect ok("chain baptism will") == """
      baptism is joined to will by 2 links:
        #1 baptism is the same person as passenger [age and parish]
        #2 passenger is the same person as will [signature]

      """
    expect ok("chain will will") == "will is the same record\n"
    expect run_command("store chain will burial") == failure(1, "no chain joins will to burial")
  })
}

test "a link between different people is refused, with the chain" with scenarios {
  with_family(() => {
    _ = ok("same burial headstone --source plot")
    expect run_command("store same headstone will --source hunch") == failure(1, """
      refused: #3 baptism is a different person from burial [died an infant]
      and this link would join them:
        #1 baptism is the same person as passenger [age and parish]
        #2 passenger is the same person as will [signature]
        (new) will is the same person as headstone [hunch]
        #4 headstone is the same person as burial [plot]
      """)
    expect run_command("store chain will headstone").exit_code == 1
  })
}

test "joined records can't be claimed to be different people" with scenarios {
  with_family(() => {
    expect run_command("store different passenger will --source hunch") == failure(1, """
      refused: passenger is joined to will by 1 link:
        #2 passenger is the same person as will [signature]
      """)
  })
}

test "a repeated claim keeps its number, and a second source gets a new one" with scenarios {
  with_family(() => {
    expect ok("same passenger will --source signature")
      == "already standing: #2 passenger is the same person as will [signature]\n"
    expect ok("same passenger will --source letter")
      == "added #4 passenger is the same person as will [letter]\n"
  })
}

test "mistakes on the command line exit with 2" with scenarios {
  with_empty_store(() => {
    expect run_command("store same a a -s x")
      == failure(2, "idlinks: a claim can't name one record twice")
    expect run_command("stroe same a b -s x")
      == failure(2, "idlinks: there's no store there. Make one with init")
    expect run_command("store init") == failure(2, "idlinks: there's already a store there")
    for command in ["same a b", "same a b -s ' '", "same 'a ' b -s x", "cluster ''"] {
      expect run_command("store {command}").exit_code == 2
    }
  })
}
