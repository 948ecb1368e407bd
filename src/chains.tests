import ./helpers { same }

test "a chain follows links in either direction, and takes a shortcut" {
  links = [same("a", "b"), same("c", "b"), same("c", "d"), same("d", "e"), same("d", "b")]
  expect shortest(links, "a", "e") == [same("a", "b"), same("d", "b"), same("d", "e")]
  expect shortest(links, "c", "a") == [same("c", "b"), same("a", "b")]
}

test "a record is joined to itself by no links, and to a stranger by no chain" {
  links = [same("a", "b"), same("c", "d")]
  expect shortest(links, "z", "z") is some(chain) and chain.is_empty()
  expect shortest(links, "a", "d") is none
  expect joined_to(links, "b") == Set.of<Record>(["a", "b"])
}

test "the earlier of two equal links is the one that's shown" {
  expect shortest([same("a", "b"), same("b", "a")], "a", "b") == [same("a", "b")]
}

test "each record is grouped with the first start that it's joined to" {
  links = [same("a", "b"), same("c", "b"), same("d", "e"), same("x", "y")]
  expect groups(links, ["e", "c", "a", "z"])
    == Map.of_pairs<Record, Size>([("d", 0), ("e", 0), ("a", 1), ("b", 1), ("c", 1), ("z", 3)])
}
