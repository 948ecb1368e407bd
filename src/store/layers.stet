// Writes the store's overlays and snapshots.
//
// A layer is only right beside a log that has its changes, and the log can be replaced at any
// moment. So the log is checked before a layer is written, to keep the layer from landing beside
// the wrong log, and again afterwards, to keep the command from reporting success if it did.
part of store

// The change is already in the log, so a failure here mustn't be reported as the change's.
fn Store.update_layers(edit self) {
  @write_overlay() catch e {
    @warn_if_saved("its overlay isn't yet: {e}")
    return
  }

  if not @view.layers.is_due_for_seal() { return }
  _ = @seal_layers() catch e { @warn_if_saved("the overlays couldn't be sealed: {e}") }
}

fn Store.warn_if_saved(self, trouble: Str) {
  // The trouble may be that the log has been replaced, and then the change isn't acknowledged.
  @log.check_still_has(@end) catch cause { fail journal.Unconfirmed { cause } }
  io.print_error("warning: the change is saved, but {trouble}")
}

// Brings the layers up to date, unless the log has been replaced by one that they wouldn't match.
fn Store.write_overlay(edit self) {
  // Before the overlay. If none is needed, this is the command's last check.
  @log.check_still_has(@end)
  if @view.layers.end() == @end { return }

  @view.write_overlay(@end)

  // After the overlay, which would make a newer log look as if it lacked changes.
  @log.check_still_has(@end) catch e {
    @view.layers.discard_overlay(@end)
    fail e
  }
}

// Returns the new snapshot's name.
pub fn Store.seal(edit self) -> Text {
  require not @has_unsaved()

  @write_overlay()
  @seal_layers()
}

// It follows `write_overlay`, which has just checked the log.
fn Store.seal_layers(edit self) -> Text {
  name = @view.seal()
  @log.check_still_has(@end)  // After the snapshot, which stays, since the older layers are gone.
  name
}

// Clears any unfinished write, and replaces the layers, which may be damaged, by a snapshot that's
// made from the log alone. Returns its name.
pub fn rebuild_layers(folder: Path) -> Text {
  // The log is cut only after the last change that can be read from its start.
  claim before io.Appender.cut_to(_, size) {
    last Journal.read_from(_, from, _) returned end and from == journal.start and size >= end.size
  }

  var (_lock, log) = open_log(folder, :read_write)
  rebuilt = rebuild.from_log(log)
  witnessed = stack.changes_witnessed(folder)
  check_end(log, rebuilt.end, witnessed)
  log.secure(rebuilt.end, is_witnessed: rebuilt.end.change_count == witnessed)
  log.cut_after_receipt(rebuilt.end)

  log.check_still_has(rebuilt.end)  // Before the snapshot, which removes every other layer.
  name = rebuilt.save(folder)
  log.check_still_has(rebuilt.end)  // After the snapshot, as in a seal.
  name
}
