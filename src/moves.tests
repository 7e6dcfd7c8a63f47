import ./helpers { Files, prose, tree_of }
import ./target

const a = prose("a")
const b = prose("b")
const c = prose("c")
const d = prose("d")
const guide: Files = [("x.md", "# Guide\n{a}## Install\n{b}## Use\n{c}")]
const parts: Files = [("x.md", "# X\n{a}## Install\n### Linux\n{b}### Mac\n{c}## Use\n{d}")]

// Shows where a link to `url` from the top of the earlier copy should now lead: to the winner, or
// else to any of the contenders, which are shown after a question mark.
fn went(url: Str, before: [(Text, Text)], after: [(Text, Text)]) -> Text {
  earlier = tree_of(before)
  link = target.parse(url) else panic("it's relative")
  place = earlier.resolve("", link) else panic("it's in the earlier copy")
  moves = find(earlier, tree_of(after))
  candidates = moves.candidates_for(place)
  if choice.winner(candidates) is some(found) { return show(found) }
  "?" + choice.contenders(candidates).map(other => " {show(other.place)}").sorted().join("")
}

fn show(place: Place) -> Text {
  if place is :heading(path, anchor) { "{path}#{anchor}" } else { "{place.path()}" }
}

// Pages

test "a page is followed by its wording, and not by its name" {
  expect went("x.md", [("x.md", a), ("y.md", b)], [("new/x.md", b), ("new/z.md", a)]) == "new/z.md"
  expect went("x.md", [("x.md", a), ("y.md", b)], [("x.md", b), ("y.md", a)]) == "y.md"
  expect went("x.md", [("x.md", a)], [("new/x.md", b)]) == "? new/x.md"
  expect went("x.md", [("x.md", a)], [("y.md", b)]) == "?"
}

test "a page that was reworded or merged is followed" {
  expect went("x.md", [("x.md", a)], [("y.md", a.replace("5", "v").replace("0", "o"))]) == "y.md"
  expect went("x.md", [("x.md", a), ("y.md", b + c + d)], [("y.md", b + a + c + d)]) == "y.md"
}

test "a tiny page is followed if it's unchanged" {
  expect went("x.md", [("x.md", "# FAQ")], [("y.md", "# FAQ"), ("z.md", "See the FAQ")]) == "y.md"
}

test "a page that was split or copied has a winner only if one part stands out" {
  expect went("x.md", [("x.md", a + b)], [("y.md", a), ("z.md", b)]) == "? y.md z.md"
  expect went("x.md", [("x.md", a)], [("new/x.md", a), ("z.md", a)]) == "? new/x.md z.md"
  expect went("x.md", [("x.md", a + b + c + d)], [("y.md", a), ("z.md", b + c + d)]) == "z.md"
}

test "a page that's still at its address stays there" {
  expect went("x.md", [("x.md", "# X\n{a}")], [("x.md", "# X"), ("y.md", a)]) == "x.md"
  expect went("x.md", [("x.md", "# X\n{a}")], [("x/index.md", "# X"), ("y.md", a)]) == "x/index.md"
  expect went("x.md", [("x.md", a)], [("x.md", b)]) == "x.md"
}

test "a deleted page isn't taken for its sibling" {
  before: Files = [("get.md", "{a} get"), ("set.md", "{a} set")]
  expect went("get.md", before, [("new/put.md", "{a} set")]) == "? new/put.md"
}

test "a deleted page isn't taken for a sibling that was renamed and edited" {
  before: Files = [("win.md", "{a}{b}{c} exe"), ("mac.md", "{a}{b}{c} brew dmg {d}")]
  expect went("win.md", before, [("apple.md", "{a}{b}{c} brew dmg")]) == "? apple.md"
}

test "a page's twin in another version doesn't hide where it went" {
  expect went("v1/x.md", [("v1/x.md", a), ("v2/x.md", a)], [("v1/y.md", a), ("v2/x.md", a)])
    == "v1/y.md"
}

// Sections

test "headings are followed when their page is split" {
  after: Files = [
    ("x.md", "# Guide\n{a}"),
    ("y.md", "# Install\n{b}"),
    ("z.md", "# Daily work\n{c}"),
  ]
  expect went("x.md#guide", guide, after) == "x.md#guide"
  expect went("x.md#install", guide, after) == "y.md#install"
  expect went("x.md#use", guide, after) == "z.md#daily-work"
}

test "a section that lost its heading is followed to whatever holds its wording" {
  expect went("x.md#use", guide, [("y.md", "# Guide\n{a}## Install\n{b}{c}")]) == "y.md#install"
  expect went("x.md#use", guide, [("x.md", "# Guide\n{a}## Install\n{b}"), ("y.md", c)]) == "y.md"
}

test "a heading without its wording is enough only where its page went" {
  expect went("x.md#use", guide, [("y.md", "# Guide\n{a}## Install\n{b}## Use\n{d}")]) == "y.md#use"
  expect went("x.md#use", guide, [("y.md", "# Guide\n{a}{b}"), ("z.md", "# Use\n{d}")])
    == "? z.md#use"
}

test "a few unchanged words are enough only where their page went" {
  before: Files = [("x.md", "# X\n{a}## Plans\nComing soon.")]
  expect went("x.md#plans", before, [("y.md", "# X\n{a}## Roadmap\nComing soon.")])
    == "y.md#roadmap"
  expect went("x.md#plans", before, [("y.md", "# X\n{a}"), ("z.md", "# Shop\nComing soon.")])
    == "? z.md#shop"
}

test "wording counts for more than a stub that was left behind" {
  after: Files = [("y.md", "# Guide\n{a}## Install\n{b}## Use\nMoved."), ("z.md", "# Use\n{c}")]
  expect went("x.md#use", guide, after) == "z.md#use"
}

test "a deleted section has no destination" {
  expect went("x.md#use", guide, [("y.md", "# Guide\n{a}## Install\n{b}")]) == "?"
}

test "a section that was copied has no winner, unless it's also where it was" {
  copies: Files = [("y.md", "# Linux\n{a}## Install\n{b}"), ("z.md", "# Mac\n{c}## Install\n{b}")]
  expect went("x.md#install", guide, copies) == "? y.md#install z.md#install"
  expect went("x.md#install", guide, guide + copies) == "x.md#install"
}

test "a section that was split evenly has no winner" {
  expect went("x.md#all", [("x.md", "# All\n{a}{b}")], [("y.md", "# One\n{a}# Two\n{b}")])
    == "? y.md#one y.md#two"
}

test "a section isn't taken for another that has been given its heading" {
  after: Files = [("x.md", "# Guide\n{a}## Use\n{b}"), ("y.md", "# Daily work\n{c}")]
  expect went("x.md#use", guide, after) == "y.md#daily-work"
}

test "a section isn't taken for a reworded one from another page that has been given its heading" {
  before: Files = guide + [("w.md", "# W\n{prose("w")}{prose("x")}{prose("y")}## Tips\n{d}")]
  after: Files = [
    ("x.md", "# Guide\n{a}## Install\n{b}## Use\n{d.replace("5", "v").replace("0", "o")}"),
    ("w.md", "# W\n{prose("w")}{prose("x")}{prose("y")}"),
  ]
  expect went("x.md#use", before, after) == "?"
  expect went("w.md#tips", before, after) == "x.md#use"
}

test "repeated headings are told apart" {
  before: Files = [("x.md", "# X\n{a}## Example\n{b}## Example\n{c}")]
  after: Files = [("y.md", "# X\n{a}## Example\n{c}")]
  expect went("x.md#example-1", before, after) == "y.md#example"
  expect went("x.md#example", before, after) == "?"

  alike = "# X\n{a}" + "## Returns\nNothing.\n".repeat(each(3, 50))
  expect went("x.md#returns-1", [("x.md", alike)], [("y.md", alike)]) == "y.md#returns-1"
}

test "a section that many pages have goes with its own page" {
  count = each(2, 50)
  pages = List.filled_by(
    count,
    at => "# P{at}\n{prose("p{at}").repeat(2)}{prose("q{at}")}## License\n{d}",
  )
  before = List.filled_by(count, at => ("old{at}.md", pages[at]))
  after = List.filled_by(count, at => ("new{at}.md", pages[at]))
  expect went("old1.md#license", before, after) == "new1.md#license"
}

test "an HTML anchor is followed like a heading" {
  before: Files = [("x.md", "# Terms\n<a id='one'></a>{a}<a id='two'></a>{b}")]
  after: Files = [("y.md", "# Early\n<a id='one'></a>{a}"), ("z.md", "# Late\n{b}")]
  expect went("x.md#one", before, after) == "y.md#one"
  expect went("x.md#two", before, after) == "z.md#late"
}

// Sections with subsections

test "a heading with no wording of its own goes where its subsections went" {
  after: Files = [("x.md", "# X\n{a}## Use\n{d}"), ("y.md", "# Setup\n## Linux\n{b}## Mac\n{c}")]
  expect went("x.md#install", parts, after) == "y.md#setup"
}

test "a heading whose subsections went their own ways has no winner" {
  after: Files = [("x.md", "# X\n{a}## Use\n{d}"), ("y.md", "# Linux\n{b}"), ("z.md", "# Mac\n{c}")]
  expect went("x.md#install", parts, after) == "? y.md#linux z.md#mac"
}

test "a heading that adopted another's subsections is only suggested" {
  adopted: Files = [("x.md", "# X\n{a}## Use\n{d}### Linux\n{b}### Mac\n{c}")]
  expect went("x.md#install", parts, adopted) == "? x.md#use"
}

test "subsections vouch for a rewritten section only if it kept its heading" {
  before: Files = [("x.md", "# X\n{a}## Use\n{b}### More\n{c}")]
  expect went("x.md#use", before, [("x.md", "# X\n{a}"), ("y.md", "# Use\n{d}## More\n{c}")])
    == "y.md#use"
  expect went("x.md#use", before, [("x.md", "# X\n{a}"), ("y.md", "# Tips\n{d}## More\n{c}")])
    == "? y.md#tips"
}

test "a heading whose subheadings were dropped isn't taken for the one above it" {
  rest = ("x.md", "# X\n{a}## Use\n{d}")
  expect went("x.md#install", parts, [rest, ("y.md", "# Start\n## Install\n{b}{c}")])
    == "y.md#install"

  // Install may have become Start, and its first subsection Setup.
  expect went("x.md#install", parts, [rest, ("y.md", "# Start\n## Setup\n{b}{c}")])
    == "? y.md#setup y.md#start"
}

test "a heading that gained subheadings isn't taken for one of them" {
  start = "# Guide\n{a}## Use\n{c}## Install\n### Linux\n"
  expect went("x.md#install", guide, [("y.md", "{start}{b}### Mac\n{d}")]) == "y.md#install"
  expect went("x.md#install", guide, [("y.md", start + b.replace("bw15", "\n### Mac\n"))])
    == "y.md#install"
}

test "a renamed heading isn't taken for a namesake above it" {
  before: Files = [("x.md", "# Use\n## Use\n{a}")]
  expect went("x.md#use-1", before, [("y.md", "# Use\n## Steps\n{a}")]) == "y.md#steps"
}

// Pages and sections that share a template

// A page or a section that has a template's wording, and `words` more of its own.
data Sibling { words: Words, kept_words: Words }

type Words = Int where 1 <= it <= 60

fn filled_in(topic: Str, words: Int) -> Text {
  "{a}{b}{List.filled_by(words, at => "{topic}{at}").join(" ")}\n"
}

test "what's deleted is never followed to another that shared its template" (
  words: Words,
  sibling: Sibling,
  is_section: Bool,
) {
  deleted = filled_in("gone", words)
  was = filled_in("own", sibling.words)
  now = filled_in("own", min(sibling.words, sibling.kept_words))
  found = if is_section {
    went("x.md#one", [("x.md", "# One\n{deleted}# Two\n{was}")], [("y.md", "# Three\n{now}")])
  } else {
    went("x.md", [("x.md", deleted), ("y.md", was)], [("z.md", now)])
  }

  expect found.starts_with("?")
}

// Other files, and folders

test "a picture is followed by its contents" {
  before: Files = [("x.png", "1"), ("y.png", "2")]
  expect went("x.png", before, [("new/x.png", "2"), ("new/z.png", "1")]) == "new/z.png"
  expect went("x.png", before, [("new/x.png", "1"), ("z.png", "1")]) == "new/x.png"
  expect went("x.png", before, [("w.png", "1"), ("z.png", "1")]) == "? w.png z.png"
  expect went("x.png", before, [("new/x.png", "redrawn")]) == "? new/x.png"
  expect went("x.png", before, [("x.png", "redrawn"), ("z.png", "1")]) == "x.png"
  expect went("empty", [("empty", "")], [("other", "")]) == "?"
}

test "a file that every folder has isn't paired with every copy" {
  before: Files = List.filled_by(200, at => ("old/{at}/icon.png", "1"))
  contents = each("1", "redrawn")
  after: Files = List.filled_by(200, at => ("new/{at}/icon.png", contents))
  found = went("old/0/icon.png", before, after)
  expect found.starts_with("?") and found.words().count() < 100
}

test "a folder goes where most of its files went" {
  before: Files = [("a/b/x.png", "1"), ("a/y.md", a)]
  expect went("a", before, [("c/b/x.png", "1"), ("c/y.md", a)]) == "c"
  expect went("a/b", before, [("x.png", "1"), ("README.md", a)]) == "README.md"
  expect went("a", before, [("c/b/x.png", "1"), ("d/y.md", a)]) == "? c d"
}
