// The layers that are in force: the newest snapshot, and then overlays, each of which begins where
// the layer before it ends. A record's cluster is the one in the newest layer that has the record.
//
// A layer's name ends with the number of changes that the log had when it was written.
import file_changes
import io
import ./claims { Record }
import ./cluster { Cluster }
import ./journal { Position }
import ./layer { Key, Layer, Span }
import ./layering { Files }
import ./standing { Standing }

part proofs/stack

// Every command opens every overlay, so they're sealed into a snapshot once there are this many.
const overlays_per_seal = 64

type Kind = snapshot | overlay

data LayerName { kind: Kind, change_count: Size }

fn LayerName.text(self) -> Text { "{@kind.name}-{@change_count.zero_pad(8)}" }

fn parse_name(text: Str) -> LayerName? {
  (kind, digits) = text.cut('-')
  name = LayerName {
    kind: try Kind.from_name(kind),
    change_count: try Size.of(try (try digits).parse_digits(10)),
  }

  if name.text() != text { return none }
  name
}

// The folder's layers, oldest first.
fn list_layers(folder: Path) -> List<LayerName> {
  io.list_names(folder).filter_map(name => parse_name(name)).sorted_by(name => name.change_count)
}

// How many changes the log is known to have had, going by the names of the folder's layers.
pub fn changes_witnessed(folder: Path) -> Size { list_layers(folder).last()?.change_count else 0 }

pub type Stack { folder: Path, layers: List<Layer> = [] }

// If a layer is missing, the stack ends before it, and the log makes up the difference.
pub fn open(folder: Path) -> Stack {
  var stack = Stack { folder }
  names = list_layers(folder)
  if names.last_where(name => name.kind is :snapshot) is some(newest) {
    snapshot = layer.open(folder, newest.text())
    if snapshot.span().from != journal.start { fail layer.Damaged { name: snapshot.name } }
    stack.layers.push(snapshot)
  }

  for name in names {
    // A seal that was cut short may have left layers that its snapshot replaces.
    if name.kind is :snapshot or name.change_count <= stack.end().change_count { continue }
    opened = layer.open(folder, name.text())
    if opened.span().from == stack.end() { stack.layers.push(opened) }
  }

  stack
}

pub spec fn Stack.names(self) -> [Text] { @layers.map(each => each.name) }

pub spec fn Stack.newest_clusters(self, files: Files) -> [Cluster] {
  if @names().last() is some(name) { files.of(name) } else { [] }
}

// The point in the log that the layers are up to date with.
pub fn Stack.end(self) -> Position { @layers.last()?.span().to else journal.start }

// The newest cluster that has this key. For a claim's number it may be out of date, since a claim
// is left out of the clusters that are written after its withdrawal.
pub fn Stack.find(edit self, key: Key) -> Cluster? {
  claim @names() == (old self).names()
  claim every files: Files {
    if succeeds and layer.lookups_match(files) and key is :record(record) {
      layering.is_newest(files, @names(), record, result)
    }
  }

  for at in reverse 0..@layers.size {
    invariant @names() == (old self).names()
    invariant every files: Files {
      if layer.lookups_match(files) and key is :record(record) {
        not layering.is_stored_from(files, (old self).names(), at, record)
      }
    }

    if @layers[at].find(key) is some(found) { return found }
  }

  none
}

// Adds an overlay that brings the stack up to `to`. For each cluster that it replaces, it has to
// have every one of that cluster's records.
pub fn Stack.add_overlay(
  edit self,
  to: Position,
  fill: fn(fn(Cluster) fails io.Error) fails io.Error,
) {
  name = LayerName { kind: :overlay, change_count: to.change_count }.text()
  layer.write(@folder, name, Span { from: @end(), to }, fill)
  @layers.push(layer.open(@folder, name))
}

// Removes the overlay that was just added to reach `to`. If the folder has been swapped for
// another, the one with that name may be the other folder's own, which stays.
pub fn Stack.discard_overlay(self, to: Position) {
  name = LayerName { kind: :overlay, change_count: to.change_count }.text()
  if layer.open(@folder, name).span().to == to { io.remove("{@folder}/{name}") }
}

// Visits the current cluster of each record that a standing claim names.
fn Stack.each_cluster<E>(self, visit: fn(Cluster) fails E) {
  claim every files: Files {
    every truth: Standing {
      if succeeds and layering.is_right(files, @names(), truth) and layer.scans_match(files) {
        layering.passed_all_of(truth)
      }
    }
  }

  var replaced = Set<Record>()
  for at, source in reverse @layers {
    invariant every files: Files {
      every truth: Standing {
        if layering.is_right(files, @names(), truth) and layer.scans_match(files) {
          has_dealt_with(replaced, truth) and every record: Text {
            if layering.is_stored_from(files, @names(), at, record) {
              is_done(record, truth) and (at == 0 or replaced.has(record))
            }
          }
        }
      }
    }

    prove every files: Files {
      every truth: Standing {
        if layering.is_right(files, @names(), truth) and layer.scans_match(files) {
          is_right_outside(files.of(source.name), replaced, truth)
        }
      }
    } by {
      layer_is_right_outside(files, @names(), at, replaced, truth)
    }

    visit_current(source, edit replaced, is_oldest: at == 0, visit)
  }

  prove every files: Files {
    every truth: Standing {
      if layering.is_right(files, @names(), truth) {
        every record: Text {
          if truth.names(record) { layering.is_stored_from(files, @names(), 0, record) }
        }
      }
    }
  } by {
    named_are_stored(files, @names(), truth)
  }
}

// Visits a layer's clusters, except those that have a record that a newer layer has replaced.
fn visit_current<E>(
  source: Layer,
  edit replaced: Set<Record>,
  is_oldest: Bool,
  visit: fn(Cluster) fails E,
) {
  claim every record in old replaced { replaced.has(record) }
  claim every files: Files {
    every truth: Standing {
      clusters = files.of(source.name)
      if succeeds and layer.scans_match(files) and is_right_outside(clusters, old replaced, truth) {
        has_been_through(clusters, clusters.size, replaced, old replaced, is_oldest, truth)
      }
    }
  }

  var place = layer.Place {}
  while source.read(place) is some((each, next)) {
    invariant every record in old replaced { replaced.has(record) }
    invariant every files: Files {
      every truth: Standing {
        clusters = files.of(source.name)
        if layer.scans_match(files) and is_right_outside(clusters, old replaced, truth) {
          has_been_through(clusters, place.index, replaced, old replaced, is_oldest, truth)
        }
      }
    }

    prove every files: Files {
      every truth: Standing {
        clusters = files.of(source.name)
        if layer.scans_match(files) and is_right_outside(clusters, old replaced, truth) {
          clusters.get(place.index) is some(stored)
            and identical(stored, each)
            and (truth.has_cluster(each) or every record in each.records { replaced.has(record) })
        }
      }
    }

    place = next
    spec was_replaced = replaced
    if each.records.has_any(replaced) {
      prove every truth: Standing {
        if truth.has_cluster(each) and truth.is_closed(replaced) {
          every record in each.records { replaced.has(record) }
        }
      } by {
        standing.closed_set_has_all_or_none(truth, replaced, each)
      }

      continue
    }

    prove each.records.is_empty() or not replaced.has(each.records.key_at(0))
    prove every files: Files {
      every truth: Standing {
        if layer.scans_match(files)
            and is_right_outside(files.of(source.name), old replaced, truth) {
          each.records.is_empty() or truth.has_cluster(each)
        }
      }
    }

    if not is_oldest { replaced.add_all(each.records) }  // Only an older layer would need these.
    prove every truth: Standing {
      if truth.has_cluster(each) and truth.is_closed(was_replaced) { truth.is_closed(replaced) }
    } by {
      standing.closed_set_takes_cluster(truth, was_replaced, replaced, each)
    }

    // A cluster with no claims is stored only to hide its record's older cluster.
    prove every truth: Standing {
      if truth.has_cluster(each) and each.claims.is_empty() {
        every record in each.records { not truth.names(record) }
      }
    } by {
      unfold truth.has_cluster(each)
    }

    if not each.claims.is_empty() { each.pass_to(visit) }
  }
}

// Visits each cluster that has a record that no newer layer has. Unlike `each_cluster`, it doesn't
// suppose that the layers are right.
pub fn Stack.each_findable<E>(self, visit: fn(Cluster) fails E) {
  var hidden = Set<Record>()
  for at, source in reverse @layers {
    var own = Set<Record>(), place = layer.Place {}
    while source.read(place) is some((each, next)) {
      if not hidden.has_all(each.records) { visit(each) }
      if at > 0 { own.add_all(each.records) }  // Only an older layer would need these.
      place = next
    }

    hidden.add_all(own)
  }
}

pub fn Stack.check(self) {
  for each in @layers { each.check() }
}

pub fn Stack.is_due_for_seal(self) -> Bool {
  @layers.count(each => parse_name(each.name)?.kind == :overlay) >= overlays_per_seal
}

// Replaces the layers with one snapshot, and returns its name. Clusters are copied, not recomputed.
pub fn Stack.seal(edit self) -> Text {
  // The new snapshot has every current cluster, and none that's out of date.
  claim every files: Files {
    every truth: Standing {
      if succeeds
          and layering.is_right(files, (old self).names(), truth)
          and layer.scans_match(files)
          and (layer.write never called or layering.were_passed(files.of(result))) {
        layering.is_right(files, @names(), truth)
      }
    }
  }

  name = LayerName { kind: :snapshot, change_count: @end().change_count }.text()
  if @layers.last()?.name != name {
    layer.write(@folder, name, Span { from: journal.start, to: @end() }, put => @each_cluster(put))
    @layers = [layer.open(@folder, name)]
    prove @names() == [name]
    prove every files: Files {
      every truth: Standing {
        if layering.passed_all_of(truth) and layering.were_passed(files.of(name)) {
          layering.is_right(files, @names(), truth)
        }
      }
    } by {
      layering.snapshot_is_right(files, name, truth)
    }
  }

  remove_layers_except(@folder, name)
  name
}

// Replaces the layers, without reading them, by a snapshot of `fill`'s clusters. Returns its name.
pub fn replace_all(
  folder: Path,
  to: Position,
  fill: fn(fn(Cluster) fails io.Error) fails io.Error,
) -> Text {
  name = LayerName { kind: :snapshot, change_count: to.change_count }.text()
  layer.write(folder, name, Span { from: journal.start, to }, fill)
  remove_layers_except(folder, name)
  name
}

fn remove_layers_except(folder: Path, kept: Str) {
  io.sync(folder)  // A run that was killed may have named the snapshot, and not made that durable.

  // If the folder has been swapped for another, it may lack the snapshot, or have later layers.
  names = list_layers(folder)
  snapshot = names.first_where(name => name.text() == kept) else fail io.error(folder, :changed)
  for name in names {
    if name != snapshot and name.change_count <= snapshot.change_count {
      io.remove("{folder}/{name.text()}")
    }
  }

  _ = file_changes.remove_temps(folder)
}

test "only a layer's exact name is taken for one" {
  expect parse_name("overlay-00000012") == LayerName { kind: :overlay, change_count: 12 }
  expect parse_name(each("overlay-12", "overlay-00000012.bak", "overlay", "claims.log")) is none
}
