import ./samples { marriage, phrase, sample_policy }

fn linked_to_c(documents: [Document]) -> List<Text> {
  names_leading_to(sample_policy(), documents, "c").keys().sorted()
}

test "a chain is followed in whatever order its records come" {
  (first, second) = (marriage("M1", "A", "B"), marriage("M2", "B", "C"))
  expect linked_to_c([]) == ["c"]
  expect linked_to_c([first, second]) == ["a", "b", "c"]
  expect linked_to_c([second, first]) == ["a", "b", "c"]
}

test "a gap breaks the chain" {
  expect linked_to_c([marriage("M1", "A", "B"), marriage("M2", "X", "C")]) == ["c", "x"]
}

test "a record isn't followed backwards" { expect linked_to_c([marriage("M1", "C", "D")]) == ["c"] }

test "only a type that the policy accepts as a record makes a link" {
  kind = phrase(each("passport", "letter from a friend"))
  expect linked_to_c([Document { ..marriage("M1", "B", "C"), kind }]) == ["c"]
}

test "a customer may go back to an earlier name" {
  expect linked_to_c([marriage("M1", "C", "D"), marriage("M2", "D", "C")]) == ["c", "d"]
  expect linked_to_c([marriage("M1", "A", "B"), marriage("M2", "B", "A")]) == ["c"]
}
