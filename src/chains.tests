import ./helpers { same }

test "a chain follows links in either direction, and takes a shortcut" {
  links = [same("a", "b"), same("c", "b"), same("c", "d"), same("d", "e"), same("d", "b")]
  expect shortest(links, "a", "e") == [same("a", "b"), same("d", "b"), same("d", "e")]
  expect shortest(links, "c", "a") == [same("c", "b"), same("a", "b")]
}

test "a record is joined to itself by no links, and to a stranger by no chain" {
  links = [same("a", "b"), same("c", "d")]
  expect shortest(links, "z", "z") is some(chain) and chain.is_empty()
  expect shortest(links, "a", "d") is none
  expect joined_to(links, "b") == Set.of<Record>(["a", "b"])
}

test "the earlier of two equal links is the one that's shown" {
  expect shortest([same("a", "b"), same("b", "a")], "a", "b") == [same("a", "b")]
}
