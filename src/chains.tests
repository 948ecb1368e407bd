fn link(first: Str, second: Str) -> Claim { Claim { kind: :same, first, second, source: "test" } }

test "a chain follows links in either direction, and takes a shortcut" {
  links = [link("a", "b"), link("c", "b"), link("c", "d"), link("d", "e"), link("d", "b")]
  expect shortest(links, "a", "e") == [link("a", "b"), link("d", "b"), link("d", "e")]
  expect shortest(links, "c", "a") == [link("c", "b"), link("a", "b")]
}

test "a record is joined to itself by no links, and to a stranger by no chain" {
  links = [link("a", "b"), link("c", "d")]
  expect shortest(links, "z", "z") is some(chain) and chain.is_empty()
  expect shortest(links, "a", "d") is none
  expect joined_to(links, "b") == Set.of<Text>(["a", "b"])
}

test "the earlier of two equal links is the one that's shown" {
  expect shortest([link("a", "b"), link("b", "a")], "a", "b") == [link("a", "b")]
}
