// The file format of snapshots and overlays: clusters, with an index that finds one by a record's
// name or a claim's number without reading the others. A layer is never changed once it's written.
//
//     a frame for each cluster | a frame for each bucket | the contents | the contents' offset
//
// The index is a hash table. A key's hash picks a bucket, whose slots point to clusters.
import bytes { Bytes }
import crc
import io
import system
import ./claims { Number, Record }
import ./cluster { Cluster }
import ./frames
import ./journal { Position }
import ./layering { Files }

// A lookup reads the contents and one bucket, and this keeps both small for millions of keys.
const slots_per_bucket = 256
const trailer_size = frames.header_size + 8

// The layer has each cluster that the log's changes from `from` to `to` touched, as it was at `to`.
pub data Span { from: Position, to: Position }

// The frames of the clusters and buckets have `stamp`, which is drawn afresh for each file, so that
// a piece of another layer isn't taken for this one's. It's 0 in a layer from before stamps.
data Contents { span: Span, cluster_count: Size, bucket_offsets: List<Size>, stamp: u32 = 0 }
  where not bucket_offsets.is_empty()

// The slots are in order of their hashes. A layer from before `second_hashes` has none.
data Bucket { hashes: List<u32>, offsets: List<Size>, second_hashes: List<u32> = [] }
  where hashes.size == offsets.size, second_hashes.is_empty() or second_hashes.size == hashes.size

Contents is Bytes { is_saved = true }
Bucket is Bytes { is_saved = true }

pub type Key = record(Record) | number(Number)

fn Key.hash(self) -> u32 {
  match self {
    :record(name) => crc.crc32(0, name)
    :number(number) => crc.crc32(0, u64(number).le_bytes())
  }
}

// Among many keys, some share a hash. This tells them apart without reading a cluster, which may be
// huge.
fn Key.second_hash(self) -> u32 {
  match self {
    :record(name) => crc.crc32c(0, name)
    :number(number) => crc.crc32c(0, u64(number).le_bytes())
  }
}

fn Key.is_in(self, found: Cluster) -> Bool {
  match self {
    :record(name) => found.records.has(name)
    :number(number) => found.find(number) is not none
  }
}

// Buckets share out the hashes in ranges, so slots that are sorted by hash are sorted by bucket
// too.
fn bucket_of(hash: u32, bucket_count: Size) -> Size { (Int(hash) * bucket_count) >> 32 }

pub data Damaged { name: Text }

pub Damaged is Shown {
  fn text(self) -> LogLine { "{system.unquoted_line(@name)} is damaged" }
}

data Slot { hash: u32, second_hash: u32, offset: Size }

fn Key.slot(self, offset: Size) -> Slot {
  Slot { hash: @hash(), second_hash: @second_hash(), offset }
}

// Writes a layer that has the clusters that `fill` passes on. It appears whole or not at all.
pub fn write<E>(
  folder: Path,
  name: Str,
  span: Span,
  fill: fn(fn(Cluster) fails io.Error) fails E | io.Error,
) {
  stamp = u32(Random.below(1 << 32))
  io.save_with("{folder}/{name}", add => {
    var size: Size = 0, cluster_count = 0, slots = List<Slot>()
    fill(each => {
      add_slots(edit slots, each, put_frame(add, edit size, bytes.encode(each), stamp))
      cluster_count += 1
    })

    bucket_offsets =
      into_buckets(slots).map(each => put_frame(add, edit size, bytes.encode(each), stamp))
    contents = Contents { span, cluster_count, bucket_offsets, stamp }
    contents_offset = put_frame(add, edit size, bytes.encode(contents))
    _ = put_frame(add, edit size, u64(contents_offset).le_bytes())
  })
}

// Returns the frame's offset.
fn put_frame(add: fn([u8]) fails io.Error, edit size: Size, payload: [u8], stamp: u32 = 0) -> Size {
  offset = size
  frame = frames.encode(offset, payload, stamp)
  add(frame)
  size += frame.size
  offset
}

fn add_slots(edit slots: List<Slot>, of: Cluster, offset: Size) {
  for record in of.records { slots.push(Key.record(record).slot(offset)) }
  for _, number in of.claims { slots.push(Key.number(number).slot(offset)) }
}

fn into_buckets(take slots: List<Slot>) -> List<Bucket> {
  slots.sort_by_int(slot => slot.hash)
  count = slots.size / slots_per_bucket + 1
  List.filled_by(count, number => {
    first = slots.partition_point(slot => bucket_of(slot.hash, count) < number)
    end = slots.partition_point(slot => bucket_of(slot.hash, count) <= number)
    own = slots[first..end]
    Bucket {
      hashes: own.map(slot => slot.hash),
      offsets: own.map(slot => slot.offset),
      second_hashes: own.map(slot => slot.second_hash),
    }
  })
}

pub type Layer {
  pub readonly name: Text,
  file: io.File,
  contents: Contents,
  buckets: Map<Size, Bucket> = Map(),  // Those that have been read so far.
}

pub fn open(folder: Path, name: Str) -> Layer {
  claim if succeeds { result.name == name }

  file = io.open("{folder}/{name}")
  contents = read_contents(file) else fail Damaged { name }
  Layer { name, file, contents }
}

fn read_contents(file: io.File) -> Contents? {
  trailer = try frames.read_payload(file, try Size.of(file.size() - trailer_size))
  bytes.try_decode<Contents>(try frames.read_payload(file, try Size.of(try trailer.le64(0))))
}

pub fn Layer.span(self) -> Span { @contents.span }

fn Layer.payload_at(self, offset: Size) -> List<u8> {
  frames.read_payload(@file, offset, @contents.stamp) else fail Damaged { name: @name }
}

fn Layer.decode<T: Bytes<bytes.Anywhere> + Owned>(self, payload: [u8]) -> T {
  bytes.try_decode<T>(payload) else fail Damaged { name: @name }
}

// The offsets of the clusters that have a key with this key's hashes.
fn Layer.candidates(edit self, key: Key) -> List<Size> {
  hash = key.hash()
  number = bucket_of(hash, @contents.bucket_offsets.size)
  if not @buckets.has(number) {
    @buckets[number] = @decode<Bucket>(@payload_at(@contents.bucket_offsets[number]))
  }

  bucket = @buckets[number]
  first = bucket.hashes.partition_point(each => each < hash)
  end = bucket.hashes.partition_point(each => each <= hash)
  var offsets = List<Size>()
  for at in first..end {
    if bucket.second_hashes.is_empty() or bucket.second_hashes[at] == key.second_hash() {
      offsets.push(bucket.offsets[at])
    }
  }

  offsets
}

// Whether each record that has been looked up was found in just the layers that have it, with its
// cluster there. The proofs suppose this of the file format, which is only tested.
pub spec fn lookups_match(files: Files) -> Bool {
  every Layer.find(source, key) returned found {
    if key is :record(record) { is_lookup(files.of(source.name), record, found) }
  }
}

pub spec fn is_lookup(clusters: [Cluster], record: Str, found: Cluster?) -> Bool {
  if found is some(stored) {
    stored.records.has(record) and any each in clusters { identical(each, stored) }
  } else {
    not layering.has_record(clusters, record)
  }
}

pub fn Layer.find(edit self, key: Key) -> Cluster? {
  claim @name == old @name

  for offset in @candidates(key) {
    found = @decode<Cluster>(@payload_at(offset))
    if key.is_in(found) { return found }
  }

  none
}

// Where a cluster is in the file: after `index` others, at `offset`.
pub data Place { index: Size = 0, offset: Size = 0 }

// Whether each layer that has been read in order gave its clusters, one by one. Like
// `lookups_match`, this is supposed of the file format.
pub spec fn scans_match(files: Files) -> Bool {
  every Layer.read(source, place) returned found {
    identical(found?.0, files.of(source.name).get(place.index))
  }
}

// The cluster at this place and the place of the next, or none after the last.
pub fn Layer.read(self, place: Place) -> (Cluster, Place)? {
  claim if succeeds and result is some((_, next)) { next.index == place.index + 1 }

  if place.index >= @contents.cluster_count { return none }
  payload = @payload_at(place.offset)
  next = Place { index: place.index + 1, offset: place.offset + frames.header_size + payload.size }
  (@decode<Cluster>(payload), next)
}

// Reads every frame, and checks that the index is the one for these clusters.
pub fn Layer.check(self) {
  var slots = List<Slot>(), place = Place {}
  while @read(place) is some((each, next)) {
    add_slots(edit slots, each, place.offset)
    place = next
  }

  stored = @contents.bucket_offsets.map(offset => @decode<Bucket>(@payload_at(offset)))
  var expected = into_buckets(slots)
  if stored.all(bucket => bucket.second_hashes.is_empty()) {
    for edit bucket in expected { bucket.second_hashes = [] }
  }

  if stored != expected { fail Damaged { name: @name } }
}
