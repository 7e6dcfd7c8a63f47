// Keeps, moves and deletes generated things that hold HTML anchors, and compares the report with
// what's known to have become of each.
import ./helpers { Files, mend_all, mend_twice, prose }

// How a run of them is written. WORDS and ID are each one's own, and `@` is its anchor.
table Form   | head: Str      | text: Str                                       | tail: Str {
  opening    | ""             | "@WORDS\n\n"                                    | ""
  closing    | ""             | "WORDS @\n\n"                                   | ""
  middle     | ""             | "See @ WORDS\n\n"                               | ""
  above      | ""             | "@\n\nWORDS\n\n"                                | ""
  above_code | ""             | "@\n\n~~~\n---\nWORDS\n~~~\n\n***\n\nSo.\n\n"   | ""
  shared     | ""             | "<a id='ID-a'></a>WORDS @<a id='ID-b'></a>\n\n" | ""
  heading    | ""             | "## WORDS @\n"                                  | ""
  item       | ""             | "- WORDS @\n"                                   | ""
  long_item  | ""             | "1. WORDS\n\n   @\n"                            | ""
  row        | "a | b\n-|-\n" | "WORDS | @\n"                                   | ""
  picture    | ""             | "![](/ID.png) @\n\n"                            | ""
  figure     | ""             | "<figure id='ID'>\n<figcaption>WORDS</figcaption>\n</figure>\n\n" | ""
  image      | ""             | "<figure id='ID'>\n<img src='/ID.png'>\n</figure>\n\n" | ""
  block      | ""             | "<div>\n<p>WORDS</p>\n@\n</div>\n\n"            | ""
  html_item  | "<ul>\n"       | "<li>WORDS @</li>\n"                            | "</ul>\n"
  html_row   | "<table>\n"    | "<tr><td><p>WORDS</p></td><td>@</td></tr>\n"    | "</table>\n"
}

type Fate = stays | moves | deleted

// The new order is that of the ranks. If it `has_prose`, a paragraph that stays comes after it.
data Thing { fate: Fate, rank: u8, words: Words, has_prose: Bool }
type Words = Int where 1 <= it <= 12
type Things = List<Thing> where 1 <= it.size <= 6

// Returns a page with the things at these positions, and the prose of all those at `others`.
fn page_of(form: Form, things: [Thing], order: [Int], shown: [Int]) -> Text {
  var text = "{form.head}"
  for at in order {
    words = List.filled_by(things[at].words, word => "t{at}w{word}").join(" ")
    own = form.text.replace("@", "<a id='ID'></a>").replace("ID", "id{at}").replace("WORDS", words)
    if shown.has(at) { text.add(own) }
    if things[at].has_prose { text.add("{form.tail}\n{prose("p{at}")}{form.head}") }
  }

  text + form.tail
}

test "a link stays, follows or is left, as its anchor and what holds that do" (
  form: Form,
  things: Things,
  is_page_moved: Bool,
) {
  // The text below a heading is its own, and would go with it.
  all: List<Thing> =
    things.map(each => Thing { ..each, has_prose: each.has_prose and form is not :heading })
  earlier_order = List.filled_by(all.size, at => at)
  order = earlier_order.sorted_by(at => all[at].rank)
  start = "# Terms\n\n{prose("a")}{prose("b")}{prose("c")}{prose("d")}{prose("e")}"
  links = ("i.md", earlier_order.map(at => "[l{at}](g.md#id{at})\n").join(""))
  home = if is_page_moved { "h.md" } else { "g.md" }
  alone: List<Thing> = all.map(each => Thing { ..each, has_prose: false })
  before: Files = [links, ("g.md", start + page_of(form, all, earlier_order, earlier_order))]
  after: Files = [
    links,
    (home, start + page_of(form, all, order, order.filter(at => all[at].fate is :stays))),
    (
      "b.md",
      "# Money\n\n" + page_of(form, alone, order, order.filter(at => all[at].fate is :moves)),
    ),
  ]

  var expected = List<Text>()
  for at, thing in all {
    line = "docs/i.md:{at + 1}: g.md#id{at}"
    match thing.fate {
      :stays => if is_page_moved { expected.push("{line} -> h.md#id{at}") }
      :moves => expected.push("{line} -> b.md#id{at}")
      :deleted => expected.push("{line} is left: it led to something that's gone")
    }
  }

  expect mend_twice(before, after).1 == expected
}

const a = prose("a")
const b = prose("b")
const c = prose("c")
const anchor = "<a id='x'></a>"

// Returns what's said of a link to g.md#x, and of any other on these pages.
fn report_on(before: Files, after: Files) -> Text {
  link: Files = [("i.md", "[It](g.md#x)")]
  mend_all(link + before, link + after).1.join("\n").trim_prefix("docs/i.md:1: g.md#x ")
}

test "a link stays with its anchor, even if the paragraph was split around that" {
  (one, other) = (a.trim(), b.trim() + " " + c.trim())
  before: Files = [("g.md", "# G\n{one} <a id='w'></a>{anchor} {other}")]
  kept = each("{one} {anchor}", "{one} <a id='w'></a>\n\n{anchor} bw0 bw1")
  expect report_on(before, [("g.md", "# G\n{kept}"), ("h.md", "# H\n{other}")]) == ""
}

test "an anchor isn't taken for one that another page had all along" {
  holder = each("{anchor}Overview\n\n", "{anchor}![](/a.png)\n\n", anchor + c)
  other = ("h.md", "# H\n{b}{b.replace("w", "v")}{holder}")
  rest = "# G\n{a}{a.replace("w", "v")}"
  expect report_on([("g.md", rest + holder), other], [("g.md", rest), other])
    == "is left: it led to something that's gone"
}

test "an anchor that was dropped or renamed is followed by its holder's wording" {
  before: Files = [("g.md", "# G\n{a}- {b.trim()} {anchor}\n\n{c}")]
  expect report_on(before, [("g.md", "# G\n{a}{c}"), ("h.md", "# H\n{b}")]) == "-> h.md#h"
  expect report_on(before, [("g.md", before[0].1.replace("'x'", "'y'"))]) == "-> g.md#y"
}

test "a heading and an anchor with its id can stand in for each other" {
  heading = each("## X\n", "## Title {anchor}\n")
  held = each("{anchor}**Title**\n\n", "{anchor}\n\nFirst, this.\n\n")
  (one, other) = ("# G\nHello.\n\n{heading}{b}{c}", "# G\nHello.\n\n{held}{b}{c}")
  (was, now) = each((one, other), (other, one))
  expect report_on([("g.md", was)], [("g.md", now)]) == ""
  expect report_on([("g.md", was)], [("h.md", now)]) == "-> h.md#x"
}

test "a renamed heading is followed, though anchors hold most of its text" {
  text = "Terms:\n\n- {b.trim()} <a id='b'></a>\n- {c.trim()} <a id='c'></a>\n"
  rest = "# G\n{a}{a.replace("w", "v")}{a.replace("w", "u")}"
  expect report_on([("g.md", "{rest}## X\n{text}")], [("g.md", rest), ("h.md", "# H\n{text}")])
    == "-> h.md#h"
}

test "the links in a holder go with it, and those around it with their own section" {
  pictures: Files = [("a.png", "1"), ("d/a.png", "2")]
  (holder, rest) = ("{b.trim()} ![In](a.png) {anchor}\n\n", "{c}![After](a.png)\n")
  before: Files = pictures + [("g.md", "# G\n{a}{holder}{rest}")]
  moved = mend_all(before, pictures + [("g.md", "# G\n{a}{rest}"), ("d/h.md", holder)])
  expect moved.1 == ["docs/d/h.md:1: a.png -> ../a.png"]

  whole = before[2].1
  expect mend_all(before, pictures + [("d/g.md", whole)]).0[2].1
    == whole.replace("a.png", "../a.png")
}

test "more anchors in one block than may share its wording are each followed" {
  spans = List.filled_by(40, at => "<span id='s{at}'>w{at} v{at}</span>\n").join("")
  moved = "<span id='x'>It moves.</span>\n"
  before: Files = [("g.md", "# G\n{a}<div>\n{spans}{moved}")]
  rest = ("g.md", "# G\n{a}<div>\n{spans}")
  expect report_on(before, [rest, ("h.md", moved)]) == "-> h.md#x"
  expect report_on(before, [rest]) == "is left: it led to something that's gone"
}
