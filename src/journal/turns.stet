// Takes turns at the log, and notices if it's no longer the one that this command read. The
// folder's lock doesn't keep out a program that replaces the log, or a command in a folder that has
// another link to it.
//
// There are two questions, and each check fails with `changed` if the answer is no.
// - Has nothing else touched the log? That has to hold before a write, which could otherwise erase
//   someone's change. `check_untouched` goes by the file's identity, size and time, and `take_turn`
//   goes by those and by its last change, once it has the lock.
// - Does the log still have this command's changes? That's enough after a write, and for writing a
//   layer. `check_still_has` asks it, and accepts another file, or one with later changes.
part of journal

// Waits until no other command is using the log, and checks that it's untouched, with no change
// after `end`. The Appender checks its size again before each write.
fn Journal.take_turn(self, end: Position) -> io.Appender {
  claim if succeeds {
    after io.open_appender(_, _, _, _) returned turn {
      (any io.File.stat(file) returned found { identical(file, turn.file) and found == @seen })
        and frames.read_payload returned none
    }
  }

  @check_untouched()  // If the log is gone, opening an Appender would make an empty one.
  @file.unlock()
  turn = io.open_appender(@path)
  @check_as_seen(turn.file.stat())  // Anything may have happened during the wait.

  // A copy can have the same size and time.
  is_last = @reaches(end) and frames.read_payload(@file, @next_frame_at(end)) is none
  if not is_last { fail @file.error(:changed) }
  turn
}

pub fn Journal.check_untouched(self) { @check_as_seen(io.stat(@path)) }

// The log's path may lead to another file at any moment, so each file that's opened by it for
// writing is checked for itself.
fn Journal.check_as_seen(self, found: io.Stat?) {
  if found != @seen { fail @file.error(:changed) }
}

// Checks that whichever log is in the folder now has every change up to `end`.
pub fn Journal.check_still_has(self, end: Position) {
  if not Journal { ..self, file: io.open(@path) }.reaches(end) { fail @file.error(:changed) }
}
