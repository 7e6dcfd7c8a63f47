import ./helpers { Files, mend_all, mend_twice, prose }

const a = "# A\n{prose("a")}"
const b = "# B\n{prose("b")}"
const c = "# C\n{prose("c")}"

// Returns the report after section B of x.md, which ends in `text`, went to d/y.md without its
// `definitions`. `was` and `now` are the other files.
fn after_split(text: Str, definitions: Str, was: Files = [], now: Files = []) -> Text {
  before: Files = [("x.md", "{a}{b}{text}\n\n{definitions}")]
  after: Files = [("x.md", a), ("d/y.md", b + text)]
  mend_all(before + was, after + now).1.join("\n")
}

const lost = "docs/d/y.md:4: [To] is left: it lost its definition"

test "every form of reference is reported, once, and spelled as its definition was" {
  text = each("[text][to]", "[to][]", "[TO]", "![text][to]", "![to]", "[a\tb][to] [to]\n[to][]")
  expect after_split(text, "[To]: #a") == "{lost}\n    maybe ../x.md#a"
}

test "what wasn't a link isn't reported" {
  expect after_split("a[0] [other] [^to] `[to]` [to][other]\n\n[^to]: Note.", "[To]: #a") == ""
}

test "a page that only lost its definitions is reported too" {
  expect mend_all([("x.md", "{a}[to]\n\n[to]: /u")], [("x.md", "{a}[to]")]).1
    == ["docs/x.md:4: [to] is left: it lost its definition", "    maybe /u"]
}

test "the candidates are those that an inline link would get" {
  was: Files = [("t.md", c), ("m.pdf", "1")]
  now: Files = [("u.md", c), ("v.md", c), ("e/m.pdf", "1")]
  (target, candidates) = each(
    ("t.md", "../u.md ../v.md"),
    ("#b", "y.md#b"),
    ("#top", "y.md"),
    ("m.pdf#page=2", "../e/m.pdf#page=2"),
    ("../out.c", "../../out.c"),
    ("<https://a/b c>", "https://a/b c"),
    ("never.md", ""),
  )

  said = after_split("[to]", "[To]: {target}", was, now)
  expect said.replace("\n    maybe", "") == "{lost} {candidates}".trim()
}

test "a destination whose wording has moved on isn't clear" {
  said = after_split(
    "[to]",
    "[To]: 1.md",
    [("1.md", c)],
    [("1.md", "# C\nMoved."), ("2.md", prose("c"))],
  )
  expect said == "{lost}\n    maybe ../2.md\n    maybe ../1.md"
}

test "labels are reported in order among the other links" {
  said = after_split("[b] [x](x.md)\n[![a][a]](x.md)", "[a]: /a\n[b]: /b")
  expect said.lines().filter(line => line.starts_with("docs")).map(line => line.cut_text(".md:").1)
    == [
      "4: [b] is left: it lost its definition",
      "4: x.md -> ../x.md",
      "5: [a] is left: it lost its definition",
      "5: x.md -> ../x.md",
    ]
}

// Returns what's added to d/y.md after such a split, and then the report.
fn restored(text: Str, definitions: Str, others: Files = []) -> (Text, Text) {
  before: Files = others + [("x.md", "{a}{b}{text}\n\n{definitions}")]
  (mended, report) =
    mend_twice(before, others + [("x.md", a), ("d/y.md", b + text)], restores: true)
  added = mended[mended.size - 1].1.strip_prefix(b + text) else panic("the text is as it was")
  (added, report.join("\n"))
}

test "a definition is restored with its label, title and style" {
  (was, now) = each(
    ("[To]: ./x.md 'Title'", "[To]: ../x.md 'Title'"),
    ("   [TO]:<x#a>\t(Title)  ", "[TO]:<../x#a>\t(Title)"),
    ("> [to]:\n> #a\n> 'Two\n> lines'", "[to]: ../x.md#a 'Two lines'"),
    ("[to]: #b\n[to]: #a", "[to]: #b"),
    ("[to]: #top", "[to]: #top"),
    ("[to]: /a&amp;b", "[to]: /a&amp;b"),
    ("[to]: m.pdf#page=2", "[to]: ../m.pdf#page=2"),
  )

  expect restored("[to]\n", was, [("m.pdf", "1")]).0 == "\n{now}\n"
}

test "a target that works by accident is mended as it's restored" {
  others: Files = [("t.md", c), ("d/t.md", prose("d"))]
  expect restored("[to]\n", "[to]: t.md", others).0 == "\n[to]: ../t.md\n"
}

test "nothing is added for a destination that isn't clear" {
  expect restored("[to]", "[To]: never.md") == ("", lost)
  expect restored("[to]", "[To]: ../out.c") == ("", "{lost}\n    maybe ../../out.c")
}

const refused = "[to] is left: it can't be rewritten without changing the page\n    maybe /to"

test "a definition that would change an anchor isn't added, but the others are" {
  expect restored("## [More][to] on [it]\n", "[to]: /to\n[it]: /it")
    == ("\n[it]: /it\n", "docs/d/y.md:4: {refused}\ndocs/d/y.md:4: [it] -> /it")
  expect restored("## [More][to] \{#more}\n", "[to]: /to").0 == "\n[to]: /to\n"
}

test "a definition that would have no effect isn't added, but targets are still mended" {
  text = "{b}[to] [x](x.md)\n"
  (mended, report) = mend_all(
    [("x.md", "{a}{text}\n[to]: /to")],
    [("x.md", a), ("d/y.md", "{text}```\n")],
    restores: true,
  )

  expect mended[1].1 == "{b}[to] [x](../x.md)\n```\n"
  expect report.join("\n") == "docs/d/y.md:4: {refused}\ndocs/d/y.md:4: x.md -> ../x.md"
}

test "brackets that were plain text on another page aren't made a link" {
  before: Files = [("x.md", "{a}See [to].\n\n[to]: /to"), ("y.md", "{b}See [to].")]
  after: Files = [("z.md", "{b}See [to].\n{a}See [to].")]
  (mended, report) = mend_all(before, after, restores: true)
  expect mended == after and report.join("\n") == "docs/z.md:8: {refused}"
}

test "references from two pages share a definition only if they have one destination" {
  (other, added) = each(("./m.pdf#page=1", "\n[1]: m.pdf#page=1\n"), ("m.pdf#page=2", ""))
  before: Files = [
    ("m.pdf", "1"),
    ("x.md", "{a}[1]\n\n[1]: m.pdf#page=1"),
    ("y.md", "{b}[1]\n\n[1]: {other}"),
  ]
  text = "{a}[1]\n{b}[1]\n"
  expect mend_all(before, [("m.pdf", "1"), ("z.md", text)], restores: true).0[1].1 == text + added
}

test "no definition is added that the next run would take for an old one, and move" {
  (one, other) = ("{a}[to]\n\n[to]: 1.md\n", "# Two\n{prose("d")}")
  before: Files = [
    ("x.md", "{one}{b}"),
    ("y.md", "# Y\n{prose("e")}[to]: 2.md"),
    ("1.md", c),
    ("2.md", other),
  ]
  after: Files = [
    ("x.md", a + b),
    ("y.md", "# Y\n{prose("e")}[to]\n"),
    ("2.md", c),
    ("3.md", other),
  ]
  expect mend_all(before, after, restores: true)
    == (after, ["docs/y.md:4: [to] is left: it lost its definition", "    maybe 2.md"])
}
