fn comparison(earlier: [Str], current: [Str]) -> Comparison {
  var book = Phrasebook.new()
  before = earlier.map(text => book.read(text))
  after = current.map(text => book.read(text))
  book.compare(before, after)
}

// Returns the share of the first earlier passage that's in each current one.
fn shares(earlier: [Str], current: [Str]) -> List<Int> {
  var found = List.filled(current.size, 0)
  for overlap in comparison(earlier, current).overlaps(0) { found[overlap.to] = overlap.share }
  found
}

// This has 11 words and 10 pairs, and so 25 phrases with those that are added for doubt.
const long = "one two three four five six seven eight nine ten eleven"

test "case, punctuation and surroundings don't matter" {
  expect shares([long], [long, "zero {long.upper_ascii().replace(" ", ",\n*")} more", "other"])
    == [84, 84, 0]
}

test "a part has its share, and order counts" {
  expect shares([long], ["one two three four", "four three two one"]) == [28, 16]
}

test "a few words aren't convincing" { expect shares(["Coming soon"], ["Coming soon"]) == [42] }

test "wording that earlier passages had in common weighs less" {
  expect shares(["a b c x y z", "a b c", "a b c", "a b c"], ["a b c", "x y z"]) == [11, 44]
  expect shares(List.filled(max_repeats + 1, long[..]), [long]) == [0]
}

test "a rival's wording can be left out" {
  compared = comparison([long, "{long} twelve", "one"], ["{long} twelve"])
  expect compared.distinct_share(0, rival: 1, to: 0) == 0
  expect compared.distinct_share(0, rival: 2, to: 0) > 50
}

expect split_words("été, v2 日本語x") == ["été", "v2", "日", "本", "語", "x"]
