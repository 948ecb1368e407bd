// A store that an earlier build wrote still works.
import server/scenarios
import ./helpers { contents, ok }
import ./stores { with_old_store }

test "a store that an earlier build wrote is read, and added to" with scenarios {
  with_old_store(() => {
    log = contents("claims.log")
    expect ok("verify") == "ok: the files match a rebuild of 2 clusters from 2 standing claims\n"
    expect ok("cluster will") == "1 record:\n  will\nno standing claims\n"
    expect ok("withdraw 3").starts_with("withdrew #3 baptism is a different person from burial")
    expect ok("same burial passenger -s probate").starts_with("added #4")
    expect ok("verify") == "ok: the files match a rebuild of 1 cluster from 2 standing claims\n"
    expect contents("claims.log").starts_with(log)
  })
}

test "an import skips a claim that an earlier build withdrew" with scenarios {
  with_old_store(() => {
    expect ok("import -", "same\tpassenger\twill\tsignature\n")
      == "line 1: skipped, withdrawn as #2\nadded 0 claims; 0 already standing\n"
  })
}

test "a claim that an earlier build withdrew can be restored" with scenarios {
  with_old_store(() => {
    log = contents("claims.log")
    expect ok("restore 2").starts_with("restored #2 will is the same person as passenger")
    expect ok("chain baptism will").contains("by 2 links")
    expect ok("verify") == "ok: the files match a rebuild of 2 clusters from 3 standing claims\n"
    expect contents("claims.log").starts_with(log)
  })
}
