test "unmatched relations under test follow those of the mirrors, and no name comes twice" {
  links = [Link("ann", "a", "bo")]
  (_, unmatched) = read_relations(links, [Mirror("c", "a")], ["d", "a", "c", "b", "d"])
  expect unmatched == ["c", "d", "b"]
}
