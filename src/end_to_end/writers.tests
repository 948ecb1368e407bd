// The commands that the tests crash, race and interrupt, and a store for them to work on.
import server/scenarios { write_file }
import ./helpers { ok }
import ./stores { with_family }

// Each of the two links is allowed alone, and they clash with each other. `restore` brings back the
// claim that `link_will` makes, so it repeats that one and clashes with the other.
pub table Writer | arguments: Str {
  link_will      | "store same will deed -s x"
  link_burial    | "store same deed burial -s x"
  withdraw       | "store withdraw 2"
  restore        | "store restore 5 -r 'wrong number'"
  import_file    | "store import claims.tsv"
  revise         | "store revise revision.tsv -r forged"
  seal           | "store seal"
  rebuild        | "store rebuild"
}

pub const state_readers: List<Text> = [
  "store history", "store cluster will", "store cluster deed", "store compare",
]

// The family's store, with a snapshot, overlays, a withdrawn link, a file to import and a revision.
pub fn with_layers(scene: fn()) {
  with_family(() => {
    _ = ok("seal")
    _ = ok("same deed tithe -s x")
    _ = ok("same will deed -s x")
    _ = ok("withdraw 5")
    write_file("claims.tsv", "same\twill\tcensus\tx\ndifferent\tdeed\tcensus\tx\n")
    write_file("revision.tsv", "same\twill\tburial\ty\ndiscredit\tsignature\nwithdraw\t4\n")
    scene()
  })
}
