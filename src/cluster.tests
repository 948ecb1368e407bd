import ./helpers { different, same }

fn cluster_of(records: [Record], numbered: [(Claim, Number)]) -> Cluster {
  Cluster { records: Set.of(records), claims: Map.of_pairs(copy numbered) }
}

test "a link brings two clusters' records and claims together" {
  var joined = cluster_of(["a", "b"], [(same("a", "b"), 1)])
  joined.absorb(cluster_of(["c"], [(different("c", "z"), 2)]), same("b", "c"), 3)
  expect joined == cluster_of(
    ["a", "b", "c"],
    [(same("a", "b"), 1), (different("c", "z"), 2), (same("b", "c"), 3)],
  )
  expect joined.number_of(same("c", "b")) == 3
  expect joined.number_of(same("a", "c")) is none
}

test "the oldest different-person claim between two clusters is the objection" {
  ours = cluster_of(
    ["a"],
    [(different("a", "b"), 4), (different("c", "a"), 3), (different("a", "z"), 2)],
  )
  theirs = cluster_of(
    ["b", "c"],
    [(same("b", "c"), 1), (different("a", "b"), 4), (different("c", "a"), 3)],
  )
  expect ours.objection_to(theirs)?.number == 3
  expect theirs.objection_to(ours)?.number == 3
  expect ours.objection_to(Cluster.alone("y")) is none
}

test "a ring survives the loss of one link, and splits at the second" {
  var ring = cluster_of(
    ["a", "b", "c"],
    [(same("a", "b"), 1), (same("b", "c"), 2), (same("c", "a"), 3), (different("b", "z"), 4)],
  )
  expect ring.unlink(same("a", "b")) is none
  expect ring.chain("a", "b")?.map(link => link.number) is some([3, 2])

  expect ring.unlink(same("c", "a")) == Cluster.alone("a")
  expect ring == cluster_of(["b", "c"], [(same("b", "c"), 2), (different("b", "z"), 4)])
}

test "a different-person claim stays with the record that it names" {
  var pair = cluster_of(["a", "b"], [(same("a", "b"), 1), (different("z", "b"), 2)])
  expect pair.unlink(same("a", "b")) == cluster_of(["b"], [(different("z", "b"), 2)])
  expect pair == Cluster.alone("a")
}

test "a cluster that loses several claims falls into the pieces that the rest hold together" {
  ring = cluster_of(
    ["a", "b", "c", "d"],
    [
      (same("a", "b"), 1),
      (same("b", "c"), 2),
      (same("c", "d"), 3),
      (same("d", "a"), 4),
      (different("z", "c"), 5),
      (different("a", "z"), 6),
    ],
  )
  withdrawn = Set.of([same("a", "b"), same("c", "d"), same("d", "a"), different("a", "z")])
  expect ring.without(withdrawn) == [
    Cluster.alone("a"),
    cluster_of(["b", "c"], [(same("b", "c"), 2), (different("z", "c"), 5)]),
    Cluster.alone("d"),
  ]
  expect ring.without(Set.of([same("x", "y")])) == [ring]
}
