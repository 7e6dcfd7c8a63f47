fn inline(text: Str) -> Text? {
  (site, _) = try inline_target(text, 0)
  text[site.start..site.end]
}

fn defined(text: Str) -> Text? {
  found = try definition(text, 0)
  "{found.label}={text[found.site.start..found.site.end]};{text[found.end..]}"
}

test "an inline target is read without its title" {
  expect inline("(a.md) b") == "a.md"
  expect inline("(\n a(1).md\n 'a ) title' )") == "a(1).md"
  expect inline(`(<a b.md> "it \" is")`) == "a b.md"
  expect inline(`(a\).md (title))`) == `a\).md`
  expect inline("()") == ""
  expect inline(each("(a b.md)", "(a(.md)", "(<a\nb>)", " (a)", "(a 'b)", "(<a>'b')")) is none
}

test "a definition has a label and a target, and ends with its line" {
  expect defined("[The  Guide]: a.md") == "the guide=a.md;"
  expect defined("[a]:\n  <a b.md>\n  'title'\nnext") == "a=a b.md;\nnext"
  expect defined("[a]: a.md\n'not' a title") == "a=a.md;\n'not' a title"
  expect defined(each("[a]: a.md and more", "[a]:", "[]: a", "[^1]: a.md", "[a] : b")) is none
}

test "a target's escapes and entities are undone" {
  expect unescape(`a\_b\c&amp;d&copy.md`, :bare) == `a_b\c&d&copy.md`.bytes
  expect unescape(`a\_b&#32;c`, :quoted_attribute) == `a\_b c`.bytes
}
