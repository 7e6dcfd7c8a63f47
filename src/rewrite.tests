// Gives the page's first link a new target.
fn retarget(text: Str, target: Str) -> Text? {
  before = page.parse(copy text.bytes, :markdown)
  site = before.sections.flat_map(section => section.links)[0].site
  apply(before, [Edit { start: site.start, end: site.end, text: target.bytes }])?.bytes.utf8_lossy()
}

test "an edit changes only its link's target" {
  expect retarget("# [a.md](a.md 'a.md')\r\n[b](a.md)", "x/b.md")
    == "# [a.md](x/b.md 'a.md')\r\n[b](a.md)"
}

test "an edit that would change how the page reads is refused" {
  expect retarget("[a](a.md)", each("b c.md", "b).md", "b.md 'title'")) is none
  expect retarget("a | b\n-|-\n[a](a.md) | c", "b|c.md") is none
  expect retarget("<a href='a.md'>", "b' id='c") is none
}

test "an edit outside a link is refused" {
  before = page.parse("text [a](a.md)", :markdown)
  expect apply(before, [Edit { start: each(0, 6), end: 7, text: "[b" }]) is none
}

test "any difference that a reader or another link could notice is found" {
  text = "# Title\nSome [words](a.md) <a id='x'></a> more\n\n[ref]: b.md"
  (was, now) = each(
    ("# Title", "## Title"),
    ("Title", "Title!"),
    ("Some", "Other"),
    ("'x'", "'y'"),
    ("[ref]", "[fer]"),
    ("b.md", "c.md"),
    ("b.md", "<b.md>"),
    ("[ref]: b.md", ""),
  )

  before = page.parse(copy text.bytes, :markdown)
  expect reads_the_same(before, before, [])
  expect not reads_the_same(before, page.parse(text.replace(was, now).into_bytes(), :markdown), [])
}

expect splice("abcdef", [
  Edit { start: 1, end: 2, text: "" },
  Edit { start: 4, end: 4, text: "xy" },
]) == "acdxyef".bytes
