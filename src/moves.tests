import ./helpers { prose, tree_of }
import ./target

// Shows where a link to `url` from the top of the earlier copy should now lead: to the winner, or
// else to any of the contenders, which are shown after a question mark.
fn went(url: Str, before: [(Str, Text)], after: [(Str, Text)]) -> Text {
  earlier = tree_of(before)
  link = target.parse(url) else panic("it's relative")
  place = earlier.resolve("", link) else panic("it's in the earlier copy")
  moves = find(earlier, tree_of(after))
  candidates = moves.candidates_for(place)
  if choice.winner(candidates) is some(found) { return show(found) }
  "?" + choice.contenders(candidates).map(other => " {show(other.place)}").sorted().join("")
}

fn show(place: Place) -> Text {
  if place is :heading(path, anchor) { "{path}#{anchor}" } else { "{place.path()}" }
}

const a = prose("a")
const b = prose("b")
const c = prose("c")
const d = prose("d")

test "a page is followed by its wording, and not by its name" {
  expect went("x.md", [("x.md", a), ("y.md", b)], [("new/x.md", b), ("new/z.md", a)]) == "new/z.md"
  expect went("x.md", [("x.md", a), ("y.md", b)], [("x.md", b), ("y.md", a)]) == "y.md"
  expect went("x.md", [("x.md", a)], [("new/x.md", b)]) == "? new/x.md"
  expect went("x.md", [("x.md", a)], [("y.md", b)]) == "?"
}

test "a page that was reworded or merged is followed" {
  expect went("x.md", [("x.md", a)], [("y.md", a.replace("5", "v").replace("0", "o"))]) == "y.md"
  expect went("x.md", [("x.md", a), ("y.md", b + c + d)], [("y.md", b + a + c + d)]) == "y.md"
}

test "a tiny page is followed if it's unchanged" {
  expect went("x.md", [("x.md", "# FAQ")], [("y.md", "# FAQ"), ("z.md", "See the FAQ")]) == "y.md"
}

test "a page that was split or copied has a winner only if one part stands out" {
  expect went("x.md", [("x.md", a + b)], [("y.md", a), ("z.md", b)]) == "? y.md z.md"
  expect went("x.md", [("x.md", a)], [("new/x.md", a), ("z.md", a)]) == "? new/x.md z.md"
  expect went("x.md", [("x.md", a + b + c + d)], [("y.md", a), ("z.md", b + c + d)]) == "z.md"
}

test "a page that's still at its address stays there" {
  expect went("x.md", [("x.md", "# X\n{a}")], [("x.md", "# X"), ("y.md", a)]) == "x.md"
  expect went("x.md", [("x.md", "# X\n{a}")], [("x/index.md", "# X"), ("y.md", a)]) == "x/index.md"
  expect went("x.md", [("x.md", a)], [("x.md", b)]) == "x.md"
}

test "a deleted page isn't taken for its sibling" {
  before = [("get.md", "{a} get"), ("set.md", "{a} set")]
  expect went("get.md", before, [("new/put.md", "{a} set")]) == "? new/put.md"
}

test "a page's twin in another version doesn't hide where it went" {
  expect went("v1/x.md", [("v1/x.md", a), ("v2/x.md", a)], [("v1/y.md", a), ("v2/x.md", a)])
    == "v1/y.md"
}
