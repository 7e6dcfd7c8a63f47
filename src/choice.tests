fn candidate(name: Str, score: Score, is_convincing: Bool = true) -> Candidate {
  Candidate { place: :page(name), score, is_convincing }
}

test "a winner is convincing and well ahead" {
  expect winner([candidate("a", 50), candidate("b", 80)]) == :page("b")
  expect winner([candidate("a", 51, false), candidate("b", 80)]) is none
  expect winner([candidate("a", 90), candidate("b", 90)]) is none
  expect winner([candidate("a", 90, false)]) is none
  expect winner([]) is none
}

test "the contenders are those near the best" {
  found = contenders([candidate("a", 51), candidate("b", 80), candidate("c", 50)])
  expect found.map(each => each.place.path()) == ["b", "a"]
}
