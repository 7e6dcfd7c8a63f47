// Builds JavaScript from its parts, and puts it in each place where an MDX page may have it, among
// braces that aren't JavaScript. Just the real links may be mended, and nothing may be removed.
import ./helpers { check_links, tree_of }

// URL is a link, and FAKE only looks like one.
table Value | text: Str {
  call      | `items[0](FAKE)`
  object    | "\{\n  a: 1,\n\n  [Kind.Big]: 'FAKE',\n\n}"
  double    | `"} \" <a href='FAKE'>"`
  single    | `'{ ( [a](FAKE)'`
  sample    | "`A\n\n# Sample\n\n[a](FAKE) <a href='FAKE'> } \\`\n\n[b]: FAKE\n\n`"
  openers   | "`\n</pre>\n\n~~~\n<!--\n<script>\n- a\n> b\n\n`"
  comment   | "/* } ` <a href='FAKE'>\n\n[b]: FAKE\n\n*/ 1"
  remark    | "// it's } ` <a href='FAKE'>\n1"
  pattern   | "/['`}]/.test(a[0](FAKE))"
  class     | "/[^/\{(]+/.test(a[0](FAKE))"
  quotient  | `a[0](FAKE) / 2 + b("/")`
  compared  | `a<b ? src="FAKE" : c>d`
  element   | `<a href="URL">Go</a>`
  picture   | `<img alt="a } b" src='URL' />`
  prose     | "<>Don't ` (\"<a href='URL'>a/*.md</a>\"), https://a [b](FAKE)</>"
}

// Something around a value, whose place is marked by `@`.
table Wrapper | text: Str {
  parentheses | "(\n\n@\n\n)"
  array       | "[\n\n[@][0](FAKE)]"
  body        | "() => \{\n\n  return @\n}"
  condition   | "ready && @"
  template    | "`a\n\n$\{@} [a](FAKE)`"
  attribute   | "<A b=\{@} href='URL' />"
  child       | "<A>it's <B />\{@}</A>"
}

// Where the JavaScript is on the page, with what goes before each of its later lines.
table Setting | text: Str                              | margin: Str {
  alone       | "\{@}"                                 | ""
  sentence    | "So `a` [is \{@}](URL) [a](URL)"       | ""
  item        | "- a\n- \{@} [a](URL)\n- [a](URL)"     | ""
  quote       | "> \{@}\n>\n> [a](URL)"                | "> "
  cell        | "a | b\n-|-\n[a](URL) | \{@}"          | ""
  child       | "<Code>\{@}</Code>"                    | ""
  attribute   | "<A\n  b=\{@}\n  href='URL'\n/>"       | ""
  inline_tag  | "See <A b=\{@} href='URL' />."         | ""
  pre         | "<pre><code>\{@}</code></pre>"         | ""
  export      | "export const a = @\nb[0](FAKE)"       | ""
  import      | "import a from 'b'\nexport default @;" | ""
  after_tag   | "<A />\nexport const a = [@]"          | ""
  after_note  | "\{/* a */}\nexport const a = [@]"     | ""
}

// Markdown whose braces, or whose first word, might be taken for JavaScript.
table Decoy | text: Str {
  spans     | "`\{` [a](URL) `}`"
  long_span | "`a\n\{` [a](URL) `}`"
  fences    | "~~~\n\{\n~~~\n\n[a](URL)\n\n~~~\n}\n~~~"
  rows      | "a | b\n-|-\n` | c\n`\{` | [a](URL) `}`"
  escaped   | "\\\{ [a](URL) \\}"
  math      | "$a\{$ [a](URL)\n\n$}b$"
  attribute | "<A b='\{' />\n\n[a](URL)\n\n<A b=\"}\" />"
  title     | "[a](URL '\{') [a](URL \"}\")"
  comment   | "<!-- \{\n\n-->\n\n[a](URL)\n\n<!-- } -->"
  fenced    | "\{/*\n~~~\n*/}\n\n[a](URL)"
  word      | "imports [a](URL), and we\nexport [a](URL)"
}

type Wrappers = List<Wrapper> where it.size <= 3

data Script { value: Value, wrappers: Wrappers, setting: Setting }

type Part = script(Script) | decoy(Decoy)
type Parts = List<Part> where it.size <= 4

fn Script.text(self, value: Str) -> Text {
  var code = "{value}"
  for wrapper in @wrappers { code = wrapper.text.replace("@", code) }
  @setting.text.replace("@", code.replace("\n", "\n{@setting.margin}"))
}

fn Part.text(self) -> Text {
  match self {
    :script(script) => script.text(script.value.text)
    :decoy(decoy) => decoy.text
  }
}

// With `--prune`, so that a line of JavaScript that's taken for a definition would go.
fn check_page(page: Str) { check_links("i.mdx", page, prunes: true) }

test "JavaScript never changes, apart from its tags' targets, and hides nothing" (parts: Parts) {
  page = "{parts.map(part => part.text()).join("\n\n")}\n\n[Last](URL)\n"
  check_page(page.replace("\n", each("\n", "\r\n")))
}

test "a brace that's never closed is plain text" (script: Script) {
  start = each("A \{ [a](URL)", "\{\{\n\n[a](URL)", "export const a = \{\n\n[a](URL)")
  check_page("{start}\n\n{script.text(script.value.text)}\n\n[a](URL) \{ [a](URL)")
}

test "braces may nest to any depth" {
  check_page("\{ a[0](FAKE) ".repeat(100) + "}".repeat(100) + " [a](URL)")
}

test "a label in JavaScript keeps its definition" (script: Script) {
  value = each("a[faq]", "`[FAQ]`", "'[faq]'", "/* [faq] */")
  check_page("{script.text(value)}\n\n[faq]: URL\n")
}

test "a code sample has no headings" (script: Script) {
  page = "{script.text(Value.sample.text)}\n\n# Sample\n"
  expect tree_of([("a.mdx", page)]).pages.values()[0].anchors.keys() == ["sample"]
}

test "outside MDX, braces and exports are Markdown" {
  check_links("i.md", "export [a](URL) \{ [a](URL) }")
}
