fn read(text: Str) -> Page { parse(copy text.bytes, :markdown) }

// Shows each section's anchors, after the first section, which has none.
fn anchors(text: Str) -> Text {
  read(text).sections[1..].map(section => section.anchors.join(",")).join(" ")
}

// Shows the wording of each HTML anchor's section.
fn held(text: Str) -> Text {
  sections = read(text.replace("@", "<a id=x></a>")).sections.filter(each => each.kind is :holder)
  sections.map(each => each.body.words().list().join(" ")).join("; ")
}

fn outline(page: Page) -> List<(sections.Kind, List<Text>, Text)> {
  page.sections.map(section => (section.kind, section.anchors, "{section.body.trim()}"))
}

// Shows each reference as its words and its label.
fn references_on(page: Page) -> Text {
  page.references().map(each => "{each.words.utf8_lossy()}={each.label}").join(" ")
}

// Sections and anchors

test "sections have their own wording, links and parents" {
  page = read("top\n# A\none [b](<b c.md>)\n### B\n```\n[c](c)\n```\n## C\n[d]: d\\_.md\n# D")
  expect page.title() == "a"
  expect page.sections.map(section => section.body.trim()) == ["top", "one [b]", "[c](c)", "", ""]
  expect page.sections.map(section => section.parent) == [none, none, 1, 1, none]
  expect page.sections.flat_map(section => section.links).map(link => page.url(link).utf8_lossy())
    == ["b c.md", "d_.md"]
}

test "anchors are made as on GitHub" {
  expect anchors("# What's `new` in v2.0?") == "whats-new-in-v20"
  expect anchors("# Q &amp; A - _really_ snake_case") == "q--a---really-snake_case"
  expect anchors("# [Über](a.md) <b>日本語</b>") == "über-日本語"
  expect anchors("# ![logo](a.png) Name\n# 🎉 Party") == "-name -party"
  expect anchors("# [1.0][v1]\n\n[v1]: a.md") == "10"
}

test "repeated headings are numbered" {
  expect anchors("# A\n# A\n# A 1\n# A") == "a a-1 a-1-1 a-2"
}

test "an id in braces or in HTML is an anchor" {
  expect anchors("# Setting up \{#setup}") == "setup"
  expect anchors("# A <a name='y'></a>") == "a-,y"
  expect anchors("<a id='x'></a>\n\n# A<a name='y'></a>\ntext <a id='z'></a> more") == "a,y,x z"
  expect anchors("<h1>A</h1><h2 id='x'>B</h2>") == "a b,x"
  expect anchors("# A\ntext <a id='a'></a> more") == "a "
}

test held {
  "a\n\nb @ c\n\nd"                     => "b c"
  "a\n\n@\n\n* * *\n\nb\n\nc"           => "b"
  "a\n\n@\n\n    b\n    c\n\nd"         => "b c"
  "a|b\n-|-\nc|@\nd|e"                  => "c"
  "- a\n- @\n- b"                       => "b"
  "- a\n  - b\n\n  @\n- c"              => "b"
  "- a\n\n  @\n\n  b\n- c"              => "b"
  "![a](b) @\n\nc"                      => "!["
  "<div>a<img src=b>\n@</div>\n\nc"     => "a"
  "<dl><dt>a@</dt><dt id=y>b</dt></dl>" => "a; b"
  "<p>a</p>@<h2>b</h2>@\n\nc"           => ""
}

// Something else that may be in a heading's braces.
table Attribute | text: Str {
  class         | ".wide"
  pair          | "lang=en"
  quoted        | `title="Issue #1, of 2"`
  single        | "data-a='b #c'"
  flag          | "data-search-exclude"
}

test "trailing braces give a heading their id, whatever else is in them" (
  before: List<Attribute>,
  after: List<Attribute>,
  dialect: Dialect,
) {
  inside = (before.map(each => each.text) + ["#my_id"] + after.map(each => each.text)).join(" ")
  braces = "\{{each("", " ", ":", ": ")}{inside}{each("", " ")}}"
  text = each("# A \{b} {braces}", "## A \{b}{braces} ##", "A \{b} {braces}\n===")
  page = parse(copy text.bytes, dialect)
  expect page.anchors.keys() == ["my_id"] and page.sections[1].heading.trim() == "A \{b}"
}

test "braces that give no id are part of a heading's words" {
  expect anchors("# GET /\{id}\n# A \{ #b } c\n# D `\{ #e }`") == "get-id a--b--c d--e-"
  expect anchors("# A \{ color: #fff }\n# \{# b c #}\n# D \{ e='f #g' }")
    == "a--color-fff- -b-c- d--ef-g-"
}

table Title | markdown: Str       | html: Str {
  plain     | "Use it"            | "Use it"
  marked    | "`Use` *it*"        | "<code>Use</code> <em>it</em>"
  escaped   | "Q & A"             | "Q &amp; A"
  named     | "Use<a id='x'></a>" | "Use<a id='x'></a>"
}

data Heading { level: Level, title: Title, is_html: Bool, has_text: Bool }

type Level = Int where 1 <= it <= 6

fn Heading.text(self, is_html: Bool) -> Text {
  line = if is_html {
    "<h{@level} align=center>{@title.html}</h{@level}>\n"
  } else {
    "\n{"#".repeat(@level)} {@title.markdown}\n"
  }

  if @has_text { "{line}<p>text</p>\n" } else { line }
}

test "a page has the same outline, however its headings are written" (headings: List<Heading>) {
  plain = read(headings.map(heading => heading.text(false)).join(""))
  mixed = read(headings.map(heading => heading.text(heading.is_html)).join(""))
  expect outline(mixed) == outline(plain)
}

// Links

test "a page as people write them has all of its links" {
  sample = """
    ---
    title: Getting started
    ---
    <h1 align="center"><img src="img/logo.svg" alt="">Getting started</h1>

    [![Build](https://example.com/badge.svg)](../ci.md#status)

    ## Install `mend-links`
    1. Read the [notes][notes], and _then_ run:[^1]

       ```sh
       mend-links old docs  # see [usage](usage.md)
       ```

    | Option      | Meaning                        |
    |-------------|--------------------------------|
    | `--dry-run` | [Only reports](<dry run.md#n>) |

    [^1]: Or see the [FAQ](faq.md "Questions").

    [notes]: ./NOTES.md
    """
  page = parse(copy sample.bytes, each(Dialect.all))
  expect page.anchors.has("install-mend-links")
  expect page.sections.flat_map(section => section.links).map(link => page.url(link).utf8_lossy())
    == [
      "img/logo.svg", "https://example.com/badge.svg", "../ci.md#status", "dry run.md#n", "faq.md",
      "./NOTES.md",
    ]
}

test "an HTML link has the same words as the Markdown link that looks like it" {
  page = read(
    each(
      "[Q & A](a.md)",
      "<a href=a.md>Q &amp;\n<i>a</i></a>",
      "<img alt='Q &amp; A' src=a.md>",
      "<link href=b.css><a href=a.md><img src=c.png alt=Q> & A</a> more</a>",
    )
  )

  links = page.sections[0].links.filter(link => page.url(link) == "a.md")
  expect links.map(link => link.words) == ["q & a"]
}

test "an HTML link with no words goes by its tag's name" {
  page = read("<a href=a></a> <img alt='' src=b> <Card href=c /> <Card>d</Card> <a href=e>f")
  expect page.sections[0].links.map(link => link.words) == ["<a>", "<img>", "<card>", "<a>"]
}

test "an unfinished tag inside an expression doesn't repeat a link" {
  page = parse("<A b=\{<C d=\{} } src=e>", :mdx)
  expect page.sections[0].links.size == 1
}

// References and definitions

test "references are read in the same way with their definitions and without" {
  text =
    "# [A] heading\n[The _FAQ_][F  Q], [a][] ![b][f q] [![a]][a] ![c [a]](d) args[a] [x][a][a]\n"
  (parted, whole) = (read(text), read("{text}\n[a]: a.md\n[f q]: b.md"))
  expect references_on(parted) == "A=a The *FAQ*=f q a=a b=f q a=a ![=a a=a x=a a=a"
  expect parted.paragraphs == whole.paragraphs
  expect parted.sections.map(each => each.body) == whole.sections.map(each => each.body)
}

test "there are no references where no link is read, and a footnote isn't one" {
  text = each(
    "`[a]` $[a]$ \\[a] <b title='[a]'> <!-- [a] -->",
    "```\n[a]\n```\n    [a]\n\n<div>[a]</div>",
    "[a](b) [] [ ] a[^1][^2]\n\n[^1]: b",
  )

  expect references_on(read(text)) == ""
}

test "a reference with no definition shows in an anchor, and keeps any that's inside it" {
  expect anchors("# [1.0][v1]\n# ![logo] A") == "10v1 logo-a"
  expect anchors("![a <a id=x>] [b][<a id=y>] c") == "x y"
}

test "a page keeps the first definition of each label, on one line" {
  page = read(
    "> [The\r\n> FAQ]:\r\n>   <a b.md>\r\n> 'One\r\n> two' \r\n\r\n[the faq]: c\n  [d]:\te  (f)"
  )
  lines = page.definitions.map((_, each) => concat([each.head, "*", each.tail]).utf8_lossy())
  expect lines == ["[The FAQ]: <*> 'One two'", "[d]:\t*  (f)"]
  expect page.definitions.get("the faq")?.name() == "[The FAQ]".bytes
}

test "every definition is found, in order, with where it is" {
  found = read("[b]: 1\n> [a]: <2>\n> 'Title'\n\n[B]: 3\n[c]: 4\n\n[^1]: 5\n```\n[d]: 6")
  expect found.all_definitions().map(each => found.bytes[each.start..each.end].utf8_lossy())
    == ["[b]: 1", "[a]: <2>\n> 'Title'", "[B]: 3", "[c]: 4"]
}

test "a definition in an MDX comment defines nothing" {
  expect parse("\{/*\n\n[a]: b\n\n*/}", :mdx).definitions.is_empty()
}

// Which labels are in use

test "a label is used by a reference, even in a description or before a footnote" {
  text = each(
    "[A]",
    "[a][]",
    "[b][a]",
    "![b][a]",
    "# [a]",
    "[^1]: [a]",
    "b|[a]\n-|-",
    "[![b][a]](c)",
    "![b [a]](c)",
    "![b [a]][c]",
    "![![b][a]](c)",
    "[a][^1]",
    "[a][ ]",
  )
  expect read("{text}\n\n[a]: x").used_labels().has("a")
}

test "a label is used by any brackets around it in text that isn't read" {
  text = each(
    "    [a b]",
    "    see [A\n    b](c)",
    "    ```\n    \\[a b]",
    "---\nkey: [a b]\n---",
    "<!-- [a b] -->",
    "c <!-- `[a b]` -->",
    "# c <script>d[[a b]]</script>",
    "> <div>\n> [a\n> b]",
    "<img alt='[a b]'>",
    "$c[a b]$",
    "$![[a b]](c)$",
    "$[a b][^1]$",
    "$$\nc\n- [a b]: d\n$$",
  )
  expect read("{text}\n\n[a b]: x").used_labels().has("a b")
}

test "a label isn't used by what only looks like a reference" {
  text = each(
    "`[a]`",
    "`$[a]$ <!-- [a] -->`",
    "```\n    [a]\n<div>[a]\n```",
    "\\[a]",
    "[a](b)",
    "[a][b]",
    "[b]: c '[a]'",
    "$b$ [a](c) <!-- d -->",
  )
  expect not read("{text}\n\n[a]: x").used_labels().has("a")
}

// Any mix of markup

table Piece  | text: Str {
  newline    | "\n"
  indent     | "    "
  word       | "a"
  accent     | "é"
  heading    | "# "
  quote      | "> "
  item       | "- "
  underline  | "\n---"
  table_rule | "\n-|-\n"
  bar        | "|"
  fence      | "```"
  tick       | "`"
  open       | "["
  image      | "!["
  close      | "]"
  target     | "](b)"
  label      | "][a]"
  definition | "[a]: b"
  underscore | "_"
  backslash  | "\\"
  anchor     | "<a id=c href=d>"
  anchor_end | "</a>"
  picture    | "<img alt=e src=f>"
  unfinished | "<A to='g' h=\{"
  expression | "\{"
  brace      | "}"
  export     | "\nexport "
  tag_end    | " src=i>"
  apostrophe | "'"
  dollar     | "$"
  dollars    | "$$"
  mdx_start  | "\{/*"
  mdx_end    | "*/}"
  comment    | "<!--"
  html_start | "<h2>"
  html_end   | "</h2>"
}

test "any page is read, and its links are in order and apart" (
  pieces: List<Piece>,
  dialect: Dialect,
) {
  page = parse(pieces.map(piece => piece.text).join("").into_bytes(), dialect)
  var end = 0
  for link in page.links() {
    expect end <= link.site.start <= link.site.end <= page.bytes.size
    end = link.site.end
  }
}

test "any page's references are inside their paragraphs" (pieces: List<Piece>, dialect: Dialect) {
  page = parse(pieces.map(piece => piece.text).join("").into_bytes(), dialect)
  for paragraph in page.paragraphs {
    expect paragraph.section < page.sections.size
    for each in paragraph.references {
      expect 0 <= each.start < each.end <= paragraph.wording.size and page.bytes[each.at - 1] == '['
    }
  }
}
