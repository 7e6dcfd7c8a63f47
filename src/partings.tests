import ./helpers { Files, mend_all, prose }

const a = "# A\n{prose("a")}"
const b = "# B\n{prose("b")}"
const c = "# C\n{prose("c")}"

// Returns the report after section B of x.md, which ends in `text`, went to d/y.md without its
// `definitions`. `was` and `now` are the other files.
fn after_split(text: Str, definitions: Str, was: Files = [], now: Files = []) -> Text {
  before: Files = [("x.md", "{a}{b}{text}\n\n{definitions}")]
  after: Files = [("x.md", a), ("d/y.md", b + text)]
  mend_all(before + was, after + now).1.join("\n")
}

const lost = "docs/d/y.md:4: [To] is left: it lost its definition"

test "every form of reference is reported, once, and spelled as its definition was" {
  text = each("[text][to]", "[to][]", "[TO]", "![text][to]", "![to]", "[a\tb][to] [to]\n[to][]")
  expect after_split(text, "[To]: #a") == "{lost}\n    maybe ../x.md#a"
}

test "what wasn't a link isn't reported" {
  expect after_split("a[0] [other] [^to] `[to]` [to][other]\n\n[^to]: Note.", "[To]: #a") == ""
}

test "a page that only lost its definitions is reported too" {
  expect mend_all([("x.md", "{a}[to]\n\n[to]: /u")], [("x.md", "{a}[to]")]).1
    == ["docs/x.md:4: [to] is left: it lost its definition", "    maybe /u"]
}

test "the candidates are those that an inline link would get" {
  was: Files = [("t.md", c), ("m.pdf", "1")]
  now: Files = [("u.md", c), ("v.md", c), ("e/m.pdf", "1")]
  (target, candidates) = each(
    ("t.md", "../u.md ../v.md"),
    ("#b", "y.md#b"),
    ("#top", "y.md"),
    ("m.pdf#page=2", "../e/m.pdf#page=2"),
    ("../out.c", "../../out.c"),
    ("<https://a/b c>", "https://a/b c"),
    ("never.md", ""),
  )

  said = after_split("[to]", "[To]: {target}", was, now)
  expect said.replace("\n    maybe", "") == "{lost} {candidates}".trim()
}

test "a destination whose wording has moved on isn't clear" {
  said = after_split(
    "[to]",
    "[To]: 1.md",
    [("1.md", c)],
    [("1.md", "# C\nMoved."), ("2.md", prose("c"))],
  )
  expect said == "{lost}\n    maybe ../2.md\n    maybe ../1.md"
}

test "labels are reported in order among the other links" {
  said = after_split("[b] [x](x.md)\n[![a][a]](x.md)", "[a]: /a\n[b]: /b")
  expect said.lines().filter(line => line.starts_with("docs")).map(line => line.cut_text(".md:").1)
    == [
      "4: [b] is left: it lost its definition",
      "4: x.md -> ../x.md",
      "5: [a] is left: it lost its definition",
      "5: x.md -> ../x.md",
    ]
}
