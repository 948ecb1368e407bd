// Which snapshots and overlays a store has, and what happens when one is lost or damaged.
import server/scenarios { CommandResult, remove_file, run_command, write_file }
import ./helpers { contents, failure, flip_byte, has_file, ok }
import ./stores { with_empty_store, with_family }

test "a withdrawal's overlay has the cluster that it touched, and no other" with scenarios {
  with_family(() => {
    _ = ok("same census tithe -s address")
    _ = ok("withdraw 2")
    overlay = contents("overlay-00000005")
    expect ["baptism", "passenger", "will"].all(record => overlay.contains(record))
    expect not overlay.contains("census")
  })
}

test "the log makes up for a missing overlay" with scenarios {
  with_family(() => {
    expected = ok("cluster will")
    remove_file("store/overlay-0000000{each(1, 2, 3)}")
    expect ok("cluster will") == expected

    _ = ok("same census tithe -s address")
    expect ok("cluster will") == expected
  })
}

test "a sealed cluster splits by an overlay, and its snapshot doesn't change" with scenarios {
  with_family(() => {
    expect ok("seal") == "sealed snapshot-00000003\n"
    expect ok("seal") == "sealed snapshot-00000003\n"
    expect not has_file("overlay-00000003")
    snapshot = contents("snapshot-00000003")

    expect ok("withdraw 2").contains("split")
    expect has_file("overlay-00000004") and contents("snapshot-00000003") == snapshot
    expect ok("cluster will") == "1 record:\n  will\nno standing claims\n"

    expect ok("seal") == "sealed snapshot-00000004\n"
    expect not has_file("snapshot-00000003")
    expect ok("cluster will") == "1 record:\n  will\nno standing claims\n"
    expect ok("withdraw 2") == "#2 was already withdrawn\n"
  })
}

test "overlays are sealed without being asked, once there are 64" with scenarios {
  with_empty_store(() => {
    for number in 1..=65 { _ = ok("same r{number} r{number + 1} -s x") }
    expect has_file("snapshot-00000064") and has_file("overlay-00000065")
    expect not has_file("overlay-00000064")
    expect ok("chain r1 r66").contains("by 65 links")
  })
}

test "an automatic seal that fails loses neither the change nor a layer" with scenarios {
  with_empty_store(() => {
    for number in 1..=63 { _ = ok("same a{number} b{number} -s x") }
    flip_byte("overlay-00000005", 20)
    expect run_command("store withdraw 1") == CommandResult {
      stdout: "withdrew #1 a1 is the same person as b1 [x]\nthe cluster split in two:\n"
        + "1 record:\n  a1\n1 record:\n  b1\n",
      stderr: "warning: the change is saved, but the overlays couldn't be sealed: "
        + "overlay-00000005 is damaged\n",
    }

    expect not has_file("snapshot-00000064")

    flip_byte("overlay-00000005", 20)
    _ = ok("withdraw 2")
    expect has_file("snapshot-00000065")
    expect ok("verify") == "ok: the files match a rebuild of 61 clusters from 61 standing claims\n"
  })
}

test "rebuild mends a damaged snapshot or overlay" with scenarios {
  with_family(() => {
    _ = ok("seal")
    _ = ok("withdraw 2")
    expected = ok("cluster baptism")
    name = each("snapshot-00000003", "overlay-00000004")
    flip_byte(name, each(20, contents(name).size - 1))
    expect run_command("store verify") == failure(3, "idlinks: {name} is damaged. Run rebuild")

    expect ok("rebuild") == "rebuilt snapshot-00000004 from the log\n"
    expect ok("verify") == "ok: the files match a rebuild of 2 clusters from 2 standing claims\n"
    expect ok("cluster baptism") == expected
  })
}

test "an overlay that has another's bytes in it gives no answer, and lets in no clash"
    with scenarios {
  with_empty_store(() => {
    _ = ok("same a b -s x")
    _ = ok("same c d -s x")
    other = contents("overlay-00000001")
    frame_size = 16 + Int(other[0])
    write_file("store/overlay-00000002", concat([
      other[..frame_size],
      contents("overlay-00000002")[frame_size..],
    ]))

    for command in ["different c d -s y", "cluster c", "verify"] {
      expect run_command("store {command}")
        == failure(3, "idlinks: overlay-00000002 is damaged. Run rebuild")
    }

    _ = ok("rebuild")
    expect ok("chain c d").contains("by 1 link")
  })
}
