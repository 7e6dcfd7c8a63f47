// Puts each kind of link, and of text that only looks like one, inside each kind of container. A
// page's links have to be the same however they're nested.
import ./helpers { tree_of }

table Content | text: Str                               | is_link: Bool {
  inline      | "See [a](URL)."                         | true
  definition  | "[a]: URL"                              | true
  heading     | "## [a](URL)"                           | true
  cell        | "a | b\n-|-\nc | [a](URL)"              | true
  tag         | "<div>\n<img src='URL'>\n</div>"        | true
  script      | "<script src='URL'>\n\n[a](b)</script>" | true
  code_span   | "`<a href='URL'>`"                      | false
  fence       | "~~~\n<a href='URL'>\n\n[a](URL)\n~~~"  | false
  math        | "$$\na\n+ b[c](URL)\n$$"                | false
  comment     | "<!--\n\n[a](URL)\n-->"                 | false
}

// What goes before the first line of the text inside, and before each of the others.
table Container | first: Str       | others: Str {
  quote         | "> "             | "> "
  bullet        | "- "             | "  "
  numbered      | "10. "           | "    "
  note          | "!!! note\n    " | "    "
  footnote      | "[^note]: "      | "    "
}

// An MDX component that's around all the rest. Its contents may be indented by any amount.
data Component { indent: Indent, has_blank_lines: Bool }
type Indent = Int where 0 <= it <= 8

fn Component.wrap(self, text: Str) -> Text {
  gap = if @has_blank_lines { "\n\n" } else { "\n" }
  inside = "{gap}{text}".replace("\n", "\n{" ".repeat(@indent)}")
  "<Tab\n  value='a'\n>{inside}{gap}</Tab>"
}

type Contents = List<Content> where it.size <= 4
type Containers = List<Container> where it.size <= 3

test "nesting hides no link and makes none" (
  contents: Contents,
  containers: Containers,
  component: Component?,
) {
  var blocks = List<Text>(), urls = List<Text>()
  for at, content in contents {
    blocks.push(content.text.replace("URL", "{at}.md"))
    if content.is_link { urls.push("{at}.md") }
  }

  var text = blocks.join("\n\n")
  for container in containers {
    text = container.first + text.replace("\n", "\n{container.others}")
  }

  file: (Text, Text) = if component is some(around) {
    ("a.mdx", around.wrap(text))
  } else {
    ("a.md", text)
  }

  docs = tree_of([file])
  found = docs.pages.get(file.0) else panic("it's a page")
  links = found.sections.flat_map(section => section.links)
  expect links.map(link => found.url(link).utf8_lossy()) == urls
}
