// The layers that are in force: the newest snapshot, and then overlays, each of which begins where
// the layer before it ends. A record's cluster is the one in the newest layer that has the record.
//
// A layer's name ends with the number of changes that the log had when it was written.
import file_changes
import io
import ./claims { Record }
import ./cluster { Cluster }
import ./journal { Position }
import ./layer { Key, Layer, Span }
import ./layering { Files }

// Every command opens every overlay, so they're sealed into a snapshot once there are this many.
const overlays_per_seal = 64

type Kind = snapshot | overlay

data LayerName { kind: Kind, change_count: Size }

fn LayerName.text(self) -> Text { "{@kind.name}-{@change_count.zero_pad(8)}" }

fn parse_name(text: Str) -> LayerName? {
  (kind, digits) = text.cut('-')
  name = LayerName {
    kind: try Kind.from_name(kind),
    change_count: try Size.of(try (try digits).parse_digits(10)),
  }

  if name.text() != text { return none }
  name
}

// The folder's layers, oldest first.
fn list_layers(folder: Path) -> List<LayerName> {
  io.list_names(folder).filter_map(name => parse_name(name)).sorted_by(name => name.change_count)
}

// How many changes the log is known to have had, going by the names of the folder's layers.
pub fn changes_witnessed(folder: Path) -> Size { list_layers(folder).last()?.change_count else 0 }

pub type Stack { folder: Path, layers: List<Layer> = [] }

// If a layer is missing, the stack ends before it, and the log makes up the difference.
pub fn open(folder: Path) -> Stack {
  var stack = Stack { folder }
  names = list_layers(folder)
  if names.last_where(name => name.kind is :snapshot) is some(newest) {
    snapshot = layer.open(folder, newest.text())
    if snapshot.span().from != journal.start { fail layer.Damaged { name: snapshot.name } }
    stack.layers.push(snapshot)
  }

  for name in names {
    // A seal that was cut short may have left layers that its snapshot replaces.
    if name.kind is :snapshot or name.change_count <= stack.end().change_count { continue }
    opened = layer.open(folder, name.text())
    if opened.span().from == stack.end() { stack.layers.push(opened) }
  }

  stack
}

pub spec fn Stack.names(self) -> [Text] { @layers.map(each => each.name) }

pub spec fn Stack.newest_clusters(self, files: Files) -> [Cluster] {
  if @names().last() is some(name) { files.of(name) } else { [] }
}

// The point in the log that the layers are up to date with.
pub fn Stack.end(self) -> Position { @layers.last()?.span().to else journal.start }

// The newest cluster that has this key. For a claim's number it may be out of date, since a claim
// is left out of the clusters that are written after its withdrawal.
pub fn Stack.find(edit self, key: Key) -> Cluster? {
  claim @names() == (old self).names()
  claim every files: Files {
    if succeeds and layer.lookups_match(files) and key is :record(record) {
      layering.is_newest(files, @names(), record, result)
    }
  }

  for at in reverse 0..@layers.size {
    invariant @names() == (old self).names()
    invariant every files: Files {
      if layer.lookups_match(files) and key is :record(record) {
        not layering.is_stored_from(files, (old self).names(), at, record)
      }
    }

    if @layers[at].find(key) is some(found) { return found }
  }

  none
}

// Adds an overlay that brings the stack up to `to`. For each cluster that it replaces, it has to
// have every one of that cluster's records.
pub fn Stack.add_overlay(
  edit self,
  to: Position,
  fill: fn(fn(Cluster) fails io.Error) fails io.Error,
) {
  name = LayerName { kind: :overlay, change_count: to.change_count }.text()
  layer.write(@folder, name, Span { from: @end(), to }, fill)
  @layers.push(layer.open(@folder, name))
}

// Visits the current cluster of each record that a standing claim names.
pub fn Stack.each_cluster<E>(self, visit: fn(Cluster) fails E) {
  var replaced = Set<Record>()
  for at, source in reverse @layers {
    source.each_cluster((each, _) => {
      if each.records.has_any(replaced) { return }
      if at > 0 { replaced.add_all(each.records) }  // No layer is older than the first.

      // A cluster with no claims is stored only to hide its record's older cluster.
      if not each.claims.is_empty() { visit(each) }
    })
  }
}

pub fn Stack.check(self) {
  for each in @layers { each.check() }
}

pub fn Stack.is_due_for_seal(self) -> Bool {
  @layers.count(each => parse_name(each.name)?.kind == :overlay) >= overlays_per_seal
}

// Replaces the layers with one snapshot, and returns its name. Clusters are copied, not recomputed.
pub fn Stack.seal(edit self) -> Text {
  name = LayerName { kind: :snapshot, change_count: @end().change_count }.text()
  if @layers.last()?.name != name {
    layer.write(@folder, name, Span { from: journal.start, to: @end() }, put => @each_cluster(put))
    @layers = [layer.open(@folder, name)]
  }

  remove_layers_except(@folder, name)
  name
}

// Replaces the layers, without reading them, by a snapshot of `fill`'s clusters. Returns its name.
pub fn replace_all(
  folder: Path,
  to: Position,
  fill: fn(fn(Cluster) fails io.Error) fails io.Error,
) -> Text {
  name = LayerName { kind: :snapshot, change_count: to.change_count }.text()
  layer.write(folder, name, Span { from: journal.start, to }, fill)
  remove_layers_except(folder, name)
  name
}

fn remove_layers_except(folder: Path, kept: Str) {
  io.sync(folder)  // A run that was killed may have named the snapshot, and not made that durable.
  for name in list_layers(folder) {
    if name.text() != kept { io.remove("{folder}/{name.text()}") }
  }

  _ = file_changes.remove_temps(folder)
}

test "only a layer's exact name is taken for one" {
  expect parse_name("overlay-00000012") == LayerName { kind: :overlay, change_count: 12 }
  expect parse_name(each("overlay-12", "overlay-00000012.bak", "overlay", "claims.log")) is none
}
