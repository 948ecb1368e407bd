// Runs the real main on a simulated machine, for the tests in end_to_end/.
import server/scenarios

// Adds a command, `compare`, that makes all of verify's checks except the one for an unfinished
// write. A crash may leave one of those, and the clusters still have to be right.
fn main_with_compare() -> u8 {
  if not (Env.args() is [_, command] and command == "compare") { return main() }
  census = store.open("store", :read_only).compare_with_rebuild() catch _ { return 3 }
  Console.print("{census}")
  0
}

pub fn with_program(scene: fn()) { scenarios.run(main_with_compare, autostart: false, scene) }
