import ./names { Dialect }

fn defining(label: Str) -> Addition {
  Addition { label, target: "x.md", wrapping: :bare, line: concat(["[{label}]: x.md"]) }
}

// Returns what's added to a page to define the label a.
fn added_to(text: Str, dialect: Dialect = :markdown) -> Text? {
  after = try apply(page.parse(copy text.bytes, dialect), [defining("a")])
  after.bytes.strip_prefix(text)?.utf8_lossy()
}

test "definitions go after one blank line, with the page's line endings" {
  expect added_to("[a]") == "\n\n[a]: x.md\n"
  expect added_to(each("[a]\n", "[a]\n\n[b]: c\n", "[a]\n ", "> [a]\n>\n")) == "\n[a]: x.md\n"
  expect added_to(each("[a]\n\n", "[a]\n \n\n")) == "[a]: x.md\n"
  expect added_to("b\r\n[a]") == "\r\n\r\n[a]: x.md\r\n"
  expect added_to("[a]\r\n\r\n") == "[a]: x.md\r\n"
}

test "a definition can follow any block that a blank line or the margin ends" {
  last =
    each("- b", "<div>b</div>", "b|c\n-|-", "[^1]: b", "    b", "- ```\n  b", "!!! note", "<B c")
  expect added_to("[a]\n\n{last}\n", each(Dialect.all)) == "\n[a]: x.md\n"
}

test "a definition that would have no effect is refused" {
  expect added_to("[a]\n\n{each("```\nb", "<!-- b", "<script>", "[a]: other.md")}\n") is none
}

test "a definition that would change an anchor, or another link, is refused" {
  expect added_to(each("# [b][a]", "# ![a]", "[b][a](c.md)", "[b [a] c](d.md)")) is none
  expect added_to(each("# [a]", "# [a][]", "# [b][a] \{#c}", "[![b][a]](c.md)")) is not none
}

test "when some definitions are refused, the others are still added" {
  before = page.parse("[a] [c] [e]\n# [x][b] [y][d]", :markdown)
  all = ["a", "b", "c", "d", "e"].map(label => defining(label))
  expect applicable(before, all).map(each => each.label) == ["a", "c", "e"]
  expect applicable(page.parse("[a]\n```", :markdown), all).is_empty()
}
