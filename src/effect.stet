// The net effect of a revision or a restoration: which clusters became which.
import ./chains
import ./claims { Claim, Record }
import ./cluster { Cluster }

// Old and new clusters that share records, directly or through one another. Each is given as its
// records, in order, and they're in order of their first records.
pub data Group { before: List<List<Record>> = [], after: List<List<Record>> = [] }

// Both lists have to have the same records between them. The groups are in order of their first
// records, and leave out every cluster that ends with the records that it began with.
pub fn between(before: [Cluster], after: [Cluster]) -> List<Group> {
  (old_ones, new_ones) = (listings(before), listings(after))

  // Records are in one group just if the old and new links together join them.
  places = chains.groups(links_of(before) + links_of(after), old_ones.map(records => records[0]))
  var groups = Map<Size, Group>()
  for records in take old_ones {
    groups.get_or_insert(places[records[0]], Group {}).before.push(records)
  }

  for records in take new_ones { groups[places[records[0]]].after.push(records) }
  groups.values().filter(group => group.before != group.after)
}

fn listings(clusters: [Cluster]) -> List<List<Record>> {
  var found = clusters.map(each => each.sorted_records())
  found.sort()
  found
}

fn links_of(clusters: [Cluster]) -> List<Claim> { clusters.flat_map(each => each.links()) }
