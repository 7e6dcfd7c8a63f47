// Shows each block that has any text as its kind and its words.
fn outline(page: Str) -> Text {
  layout = parse(page)
  var shown = List<Text>()
  for block in layout.blocks {
    words = layout.text[block.start..block.end].utf8_lossy().words().list().join(" ")
    kind = match block.kind {
      :paragraph => "p"
      :heading(level) => "h{level}"
      :code | :fenced => "code"
      :html => "html"
      :definition(_) => "def"
    }

    if not words.is_empty() { shown.push("{kind}({words})") }
  }

  shown.join(" ")
}

test "a heading has hashes or an underline" {
  expect outline("# One\ntext\n### Two ##\n#5 bolts\n\n## C#")
    == "h1(One) p(text) h3(Two) p(#5 bolts) h2(C#)"
  expect outline("One\r\n===\r\n\r\nTwo\nlines\n-\n\n---\nend") == "h1(One) h2(Two lines) p(end)"
  expect outline("\u{feff}# One") == "h1(One)"
}

test "a fence is closed only by one that's as long" {
  expect outline("````md\n```\n# a\n````\nb") == "code(```) code(# a) p(b)"
  expect outline("~~~\n```\n    ~~~\na") == "code(```) code(~~~) code(a)"
  expect outline("```a``` b") == "p(```a``` b)"
}

test "a fence ends with its container" {
  expect outline("> ```\n> a\nb") == "code(a) p(b)"
  expect outline("1. ```\n   a\n\n   b\n   ```\n   c") == "code(a) code(b) p(c)"
}

test "indentation is measured from the container" {
  expect outline("a\n    b\n\n    c\n\td") == "p(a b) code(c) code(d)"
  expect outline("- a\n\n    b\n\n      c\n    - d") == "p(a) p(b) code(c) p(d)"
  expect outline("-\ta\n\n\tb\n\n\t\tc") == "p(a) p(b) code(c)"
  expect outline("-\n\n    a") == "code(a)"
  expect outline(">     a\n> # b") == "code(a) h1(b)"
}

test "a paragraph goes on without its markers" {
  expect outline("> a\nb\n> c\n---") == "p(a b c)"
  expect outline("a\n2. b\n1. c\n2. d") == "p(a 2. b) p(c) p(d)"
}

test "front matter is code" {
  expect outline("---\ntitle: a\n---\nb") == "code(--- title: a ---) p(b)"
  expect outline("---\nb") == "p(b)"
}

test "a table is read a cell at a time" {
  expect outline("a\nb | c\n-|-\n`d | e\\|f\n\ng | h") == "p(a) p(b) p(c) p(`d) p(e\\|f) p(g | h)"
}

test "definitions can only begin a paragraph" {
  expect outline("[a]: a\n[b]:\n b\nc\n[d]: d") == "def([a]: a) def([b]: b) p(c [d]: d)"
  expect outline("> [a]:\n> a\n\n# [b]: b") == "def([a]: a) h1([b]: b)"
  expect outline("[a]: a\nb\n---\n[c]: c\n---") == "def([a]: a) h2(b) def([c]: c)"
}

test "an HTML block ends at a blank line, or at its own closer" {
  expect outline("a\n<div>\n# b\n\n# c") == "p(a) html(<div> # b) h1(c)"
  expect outline("<!--\n\n# a\n-->\nb") == "html(<!-- # a -->) p(b)"
  expect outline("<PRE>\n\na\n</PRE>\nb") == "html(<PRE> a </PRE>) p(b)"
  expect outline("<img src=a>\nb\n\n<i>c</i>\n<img src=d>")
    == "html(<img src=a> b) p(<i>c</i> <img src=d>)"
}

expect outline("- - -\n    a\n\n* - - -\n\n    b") == "code(a) p(b)"

test "the text of a MkDocs note isn't code" {
  expect outline("!!! note\n\n    a\n\n        b\n\nc\n\n    d")
    == "p(!!! note) p(a) code(b) p(c) code(d)"
}

data Row { cells: Cells, has_left_bar: Bool, has_right_bar: Bool }
type Cells = Int where 1 <= it <= 4

fn Row.text(self, cell: Str) -> Text {
  left = if @has_left_bar { "| " } else { "" }
  right = if @has_right_bar { " |" } else { "" }
  "{left}{List.filled_by(@cells, _ => "{cell}").join(" | ")}{right}"
}

test "a table's header and rule have the same number of cells" (header: Row, rule: Row) {
  page = "above\n{header.text(each("a", "a\\|b"))}\n{rule.text(":-")}\nx | y"
  is_table = header.cells == rule.cells and rule.text(":-").has('|')
  expect outline(page).ends_with("p(x) p(y)") == is_table
}

test "a list counts on from its first item" {
  expect parse("3. a\n1. b\n   1. c\n   1. d\n\n9. e\n- f\n7. g").numbers == [3, 4, 1, 2, 5, 7]
  expect parse("1. a\n\n[b]: c\n\n1. d").numbers == [1, 1]
}

fn has_shape_of(page: Str, other: Str) -> Bool {
  shape_of(page, :markdown) == shape_of(other, :markdown)
}

test "a page's shape leaves out its definitions and blank lines" {
  expect has_shape_of("[a]: b\n# c\n\n\n> [d]: e\n> f\n\n<div>\n\n[g]: h", "# c\n> f\n\n<div>\n")
}

test "a page's shape has each block's text, kind and depth, and each item's number" {
  other = each("2. a\n\nc", "2. a\n# b", "2. a\n\n   b", "1. a\n\nb", "2. a\nb")
  expect not has_shape_of("2. a\n\nb", other)
}
