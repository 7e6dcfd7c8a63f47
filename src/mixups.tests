import ./helpers { Files, mend_all, mend_twice, prose }

const a = "# A\n{prose("a")}See [it][1].\n"
const b = "# B\n{prose("b")}See [it][1].\n"
const c = "# C\n{prose("c")}"
const d = "# D\n{prose("d")}"

// Returns the report after d/y.md, whose `[1]` led to `other`, was merged into x.md, whose `[1]`
// led to `own`. The merged page defines it as `kept`.
fn after_merge(own: Str, other: Str, kept: Str) -> Text {
  pages: Files = [("t.md", c), ("d/t.md", d)]
  before: Files = pages + [("x.md", "{a}\n[1]: {own}"), ("d/y.md", "{b}\n[1]: {other}")]
  (mended, report) = mend_twice(before, pages + [("x.md", "{a}{b}\n[1]: {kept}")], restores: true)
  expect mended[2].1.count("[1]:") == 1
  report.join("\n")
}

const misled = "[1] is left: it now uses another definition\n    maybe"

test "whichever page's definition is kept, the other's reference is reported" {
  expect after_merge("/a", "/b", "/a") == "docs/x.md:8: {misled} /b"
  expect after_merge("/a", "/b", "/b") == "docs/x.md:4: {misled} /a"
}

test "definitions are compared by where they lead" {
  expect after_merge("t.md", "../t", "t.md") == ""
  expect after_merge("t.md", "t.md", "t.md") == "docs/x.md:8: {misled} d/t.md"
}

test "a definition is judged as it's mended" {
  expect after_merge("t.md", "../t.md", "../t.md") == "docs/x.md:10: ../t.md -> t.md"
  expect after_merge("/a", "../t.md", "../t.md")
    == "docs/x.md:4: {misled} /a\ndocs/x.md:10: ../t.md -> t.md"
}

test "a page's edited definition is still no use to a reference that came to it" {
  expect after_merge("/a", "/b", "/new") == "docs/x.md:8: {misled} /b"
}

test "a definition that was merely edited isn't reported" {
  expect after_merge("t.md", "../t.md", "/new") == ""
  expect mend_all([("x.md", "{c}{a}\n[1]: /a")], [("x.md", c), ("y.md", "{a}\n[1]: /new")]).1 == []

  // That holds even if it's now like one on a page that had nothing to do with it.
  other: Files = [("y.md", "{b}\n[1]: /b")]
  expect mend_all(other + [("x.md", "{a}\n[1]: /a")], other + [("x.md", "{a}\n[1]: /b")]).1 == []
}

test "a broken definition that both pages had is reported only as a link" {
  expect after_merge("no.md", "no.md", "no.md")
    == "docs/x.md:10: no.md is left: it led nowhere in the earlier copy either"
}

test "a sentence that moves picks up a definition that its new page never used" {
  sentence = "Ask [the FAQ][1]."
  before: Files = [("x.md", "{c}{sentence}\n\n[1]: /a"), ("y.md", "{d}[1]: /b")]
  after: Files = [("x.md", "{c}[1]: /a"), ("y.md", "{d}{sentence}\n\n[1]: /b")]
  expect mend_all(before, after).1.join("\n") == "docs/y.md:4: {misled} /a"
}
