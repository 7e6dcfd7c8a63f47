// Prunes generated pages, and compares them with what the rules call for. The model shares no code
// with the program.
import ./helpers { Files, check_second_run, mend_all, prose }
import ./model { Topics }

table Label | defined_as: Str | used_as: Str {
  one       | "1"             | "1"
  faq       | "Big FAQ"       | "big  faq"
  lost      | "lost"          | "LOST"
}

// A way to write a label, whose place is marked by `@`.
table Mention | text: Str        | is_use: Bool {
  shortcut    | "See [@]."       | true
  full        | "> [This][@]"    | true
  image       | "- ![This][@]"   | true
  described   | "![A [@]](/p)"   | true
  footnote    | "[^n]: See [@]." | true
  math        | "So $a[@]$."     | true
  comment     | "<!-- [@] -->"   | true
  html        | "<div>\n`[@]`"   | true
  indented    | "    [@](b.md)"  | true
  code        | "Type `[@]`."    | false
  fence       | "~~~\n[@]\n~~~"  | false
  inline_link | "See [@](/p)."   | false
}

// A definition, and the blank line after it if it's `is_spaced`.
data Entry { label: Label, is_remark: Bool, has_title: Bool, is_spaced: Bool }

// A paragraph, and the definitions below it.
data Part { label: Label, mention: Mention, entries: List<Entry> }

fn Entry.text(self, target: Str) -> Text {
  title = if @has_title { "\n  'A title'" } else { "" }
  "[{@label.defined_as}]: {if @is_remark { "#" } else { target }}{title}\n"
}

// Drops blank lines that are doubled or at the end, as a linter would.
fn tidy(text: Str) -> Text {
  if text.contains("\n\n\n") { tidy(text.replace("\n\n\n", "\n\n")) } else { "{text.trim_end()}\n" }
}

// The page has moved down a folder, and [lost] has to be restored if it's used.
test "just the unused definitions go, among other repairs" (parts: List<Part>, is_crlf: Bool) {
  used = Set.of(parts.filter(part => part.mention.is_use).map(part => part.label))
  var text = "{prose("a")}[Lost].\n\n", expected = copy text, report = List<Text>()
  report.push("docs/s/a.md:3: [lost] -> /lost")
  for at, part in parts {
    paragraph = "\n## Part {at}\n\n{part.mention.text.replace("@", part.label.used_as)}\n\n"
    text = tidy(text) + paragraph
    expected.add(paragraph)
    for entry in part.entries.filter(each => each.label is not :lost) {
      start = "docs/s/a.md:{text.count("\n") + 1}:"
      text.add(entry.text("b.md"))
      if entry.is_remark or used.has(entry.label) {
        expected.add(entry.text("../b.md"))
        if not entry.is_remark { report.push("{start} b.md -> ../b.md") }
      } else {
        report.push("{start} [{entry.label.defined_as}] is removed (b.md)")
      }

      if entry.is_spaced {
        text.add("\n")
        expected.add("\n")
      }
    }
  }

  ending = if is_crlf { "\r\n" } else { "\n" }
  other = ("b.md", prose("b"))
  before: Files = [("a.md", "{text}\n[lost]: /lost\n"), other]
  after: Files = [("s/a.md", tidy(text).replace("\n", ending)), other]
  pruned: Files = [("s/a.md", "{tidy(expected)}\n[lost]: /lost\n".replace("\n", ending)), other]
  expect mend_all(before, after, restores: true, prunes: true) == (pruned, report)
  expect check_second_run(before, pruned, restores: true, prunes: true) == []
}

table Piece | text: Str {
  word      | "word"
  newline   | "\n"
  blank     | "\n\n"
  indent    | "\n    "
  quote     | "\n> "
  item      | "\n- "
  step      | "\n1. "
  rule      | "\n---"
  fence     | "\n```"
  heading   | "\n# "
  tag       | "\n<div>"
  math      | "$$"
  title     | " 't'"
  use       | "[kept]"
  kept      | "\n[kept]: /k"
  spare     | "\n[spare]: /s"
  bare      | "[spare]: /s\n"
}

// Returns the lines that have something on them, apart from titles and spare definitions.
fn other_lines(text: Str) -> List<Text> {
  text.lines().filter_map(line => {
    is_title = line.replace("'t'", "").replace(">", "").is_blank()
    if is_title or line.contains("[spare]") { none } else { "{line}" }
  })
}

test "whatever the text, only what's reported goes, and a second run changes nothing" (
  pieces: List<Piece>,
  is_mdx: Bool,
) {
  path = if is_mdx { "x.mdx" } else { "x.md" }
  text = "[kept]\n\n{pieces.map(piece => piece.text).join("")}"
  pages: Files = [(path, text)]
  (pruned, report) = mend_all(pages, pages, prunes: true)
  removed = report.count(line => line.contains(": [spare] is removed (/s"))
  expect pruned[0].1.count("[spare]") == text.count("[spare]") - removed
  expect other_lines(pruned[0].1) == other_lines(text)
  expect check_second_run(pages, pruned, prunes: true).size == report.size - removed
}

// Whatever begins or ends some kind of text, apart from code spans and fences.
table Delimiter | text: Str {
  newline       | "\n"
  blank         | "\n\n"
  indent        | "\n\n    "
  quote         | "\n> "
  item          | "\n- "
  rule          | "---\n"
  heading       | "\n# "
  block         | "\n<div>"
  script        | "<script>"
  script_end    | "</script>"
  comment       | "<!--"
  comment_end   | "-->"
  dollar        | " $x"
  dollar_end    | "x$ "
  dollars       | "$$"
  brace         | "\{"
  brace_end     | "}"
  mdx_comment   | "\{/*"
  mdx_end       | "*/}"
  export        | "\n\nexport "
}

test "a label in brackets keeps its definition, whatever kind of text it's in" (
  above: List<Delimiter>,
  below: List<Delimiter>,
  is_mdx: Bool,
) {
  definition = "\n\n[Big FAQ]: /faq\n\n"
  start = above.map(each => each.text).join("")
  end = below.map(each => each.text).join("")
  text = "{start}see [big faq] here{end}"
  pages: Files = [
    (if is_mdx { "x.mdx" } else { "x.md" }, each(definition + text, text + definition)),
  ]
  expect mend_all(pages, pages, prunes: true) == (pages, [])
}

// Returns the page and the line number that a line of the report begins with.
fn place_in(line: Str) -> Text { "{line.cut_text(": ").0}" }

// No reference uses the definitions that these pages come with, either.
test "pruning every page changes no other repair, then or in the next run" (topics: Topics) {
  case = model.reorganize(topics)
  before: Files = case.before.map(((path, text)) => (path, "[spare]: x.md\n{text}"))
  after: Files = case.after().map(((path, text)) => (path, "[spare]: x.md\n{text}"))
  (pruned, report) = mend_all(before, after, prunes: true)
  removed = Set.of(report.filter(line => line.contains(" is removed ")).map(line => place_in(line)))
  expect after.all(((path, _)) => removed.has("docs/{path}:1"))
  expect report.filter(line => line.contains(" -> ")) == mend_all(before, after).1
    .filter(line => line.contains(" -> ") and not removed.has(place_in(line)))
  _ = check_second_run(before, pruned, prunes: true)
}

// A pruned page is no longer the same in both copies, so the scores decide about its links.
test "if nothing has moved, pruning gives the next run nothing new to say" (topics: Topics) {
  bare: Files = [("links.md", ""), ("links-user.md", "[Links](links.md)\n")]
  files = model.reorganize(topics).after() + bare
  pages: Files = files.map(((path, text)) => (path, "[spare]: x.md\n{text}"))
  (pruned, _) = mend_all(pages, pages, restores: true, prunes: true)
  expect mend_all(pages, pruned, restores: true, prunes: true) == mend_all(pruned, pruned)
}
