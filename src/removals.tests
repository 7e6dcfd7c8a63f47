import ./names { Dialect }

fn read(text: Str, dialect: Dialect = :markdown) -> Page { page.parse(copy text.bytes, dialect) }

fn unused_in(text: Str) -> List<Text> { find(read(text)).map(each => each.definition.label()) }

// Returns the page without as many of its unused definitions as can go.
fn pruned(text: Str, dialect: Dialect = :markdown) -> Text {
  found = read(text, dialect)
  after = apply(found, applicable(found, found, find(found))) else panic("they're applicable")
  after.bytes.utf8_lossy()
}

test "each definition of an unused label is found, and none of a used one" {
  expect unused_in("[A  b] ![[c]](d)\n\n[e]: 1\n[a B]: 2\n[c]: 3\n[f]: 4\n[E]: 5\n[c]: 6")
    == ["e", "f", "e"]
}

test "footnotes and remarks aren't unused definitions" {
  expect unused_in(each("[^1]: a", "[//]: # (a)", "[a]: <> (b)", "[a]: <#>")).is_empty()
  expect unused_in("[a]: #b") == ["a"]
}

test "what only looks like a definition isn't an unused one" {
  expect unused_in(each("a\n[b]: c", "    [a]: b", "<!--\n\n[a]: b\n-->", "---\n[a]: b\n---"))
    .is_empty()
  expect find(read("\{/*\n\n[a]: b\n\n*/}", :mdx)).is_empty()
}

test "all of a definition's lines go" {
  definition = each("[b]: <c>", "  [b\nb]:\n  c\n  'A long\ntitle'  ", "> [b]: c\n> (Title)")
  expect pruned("a\n\n{definition}\n\nd\n", each(Dialect.all)) == "a\n\nd\n"

  // In MDX, this target would be a tag.
  expect pruned("a\n\n[b]:\n  <c>\n\nd\n") == "a\n\nd\n"
}

test "the text around a definition stays" {
  expect pruned("# a\n[b]: c\n'd' e\n") == "# a\n'd' e\n"
  expect pruned("> [b]: c\n> d\n") == "> d\n"
  expect pruned("- a\n\n  [b]: c\n\n- d\n\n[e]: f\n\n- g") == "- a\n\n- d\n\n- g"
  expect pruned("1. a\n\n[b]: c\n\n2. d") == "1. a\n\n2. d"
  expect pruned("<div>\n\n[b]: c\n") == "<div>\n"
}

test "a definition stays if its line begins an item or a footnote" {
  text = each("- [a]: b", "1. [a]: b\n   c", "> - [a]: b", "[^1]: [a]: b")
  expect pruned(text) == text
}

test "a definition stays if other text would be read differently without it" {
  text = each(
    "[a]: b\n    not code",
    "[a]: b\n2. not an item",
    "[a]: b\n---\nnot: front matter\n\n---",
    "- item\n\n[a]: b\n\n    code",
    "- item\n\n[a]: b\n\n  not in the item",
    "1. one\n\n[a]: b\n\n1. not two",
    "one\n> [a]: b\n---",
    "[c]\n\n[c]: d\n[a]: b 'Title'\n'not a title'",
    "# $[c][a]$\n[a]: b",
    "$$\n[not math](c)\n> [a]: $$b\n+ d\n$$",
  )
  expect pruned(text) == text
}

test "when some definitions have to stay, the others are still removed" {
  expect pruned("[a]: 1\n\n- [b]: 2\n\nc\n\n[d]: 3\n    e\n\n[f]: 4\n")
    == "- [b]: 2\n\nc\n\n[d]: 3\n    e\n"
}

test "a definition goes if only another that goes was in its way" {
  expect pruned("[a]: 1\n    [b]: 2\n\n[c]: 3\n    d") == "[c]: 3\n    d"
}

test "a removal is refused if the page has come to use its label, or lacks its definition" {
  expect apply(read(each("[a]\n\n[a]: b", "[c]: b", "c")), find(read("[a]: b"))) is none
}
