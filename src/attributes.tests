// Moves the files that a generated tag links to. Each of its links has to be mended, and nothing
// else in it changed.
import ./helpers { Files, check_links, mend_all }

table Name | was: Str  | now: Str  | written: Str {
  plain    | "a.png"   | "a.png"   | "a.png"
  spaced   | "b.png"   | "b c.png" | "b%20c.png"
  comma    | "d.png"   | "d,e.png" | "d%2Ce.png"
  last     | "f"       | "f,"      | "f%2C"
  inner    | "g,h.png" | "g,h.png" | "g%2Ch.png"
}

// What comes between an address and the next.
table Ending | text: Str {
  bare       | ", "
  density    | " 2x,"
  width      | " 480w ,\n  "
  embedded   | " 1x, data:image/png;base64,AA== 3x, "
  template   | " 1x, \{\{ pick(a, b) }} 3x, "
}

type Addresses = List<(Name, Ending)> where it.size <= 4

test "every address in a srcset is mended, and keeps its size" (
  addresses: Addresses,
  is_mdx: Bool,
) {
  var was = "", now = ""
  for (name, ending) in addresses {
    was.add("old/{name.was}{ending.text}")
    now.add("new/{name.written}{ending.text}")
  }

  (page, start) = if is_mdx { ("i.mdx", "<img srcSet") } else { ("i.md", "<img srcset") }
  before: Files = Name.all.map(name => ("old/{name.was}", name.name))
  after: Files = Name.all.map(name => ("new/{name.now}", name.name))
  linking = (page, "{start}=' {was}' />")
  expect mend_all(before + [linking], after + [linking]).0
    == after + [(page, "{start}=' {now}' />")]
}

// An attribute of an MDX component. URL is a link, and FAKE only looks like one.
table Attribute | text: Str {
  href          | `href="URL"`
  to            | `to='URL'`
  flag          | `open`
  title         | `title="a > b={"`
  element       | `icon={<X />}`
  picture       | `icon={<Y a={<img src="URL" />} src='URL' />}`
  object        | `style={{ a: "}", b: '>' }}`
  function      | `onClick={() => a > b}`
  spread        | `{...{ a: 1 }}`
  computed      | `src={"FAKE"}`
  prose         | `label={<b>Don't</b>}`
  comment       | `note={/* ' <a href="FAKE"> */ 1}`
  sample        | "code=\{`<a href='FAKE'>}`}"
  lines         | "footer=\{\n  <X />\n\n}"
}

table Layout   | between: Str | after: Str {
  one_line     | " "          | ">Go</NAME>"
  several      | "\n  "       | "\n>\n  Go\n</NAME>"
  self_closing | "\n  "       | " />"
}

data Component { attributes: Attributes, layout: Layout, is_dotted: Bool, is_quoted: Bool }
type Attributes = List<Attribute> where it.size <= 4

fn Component.text(self) -> Text {
  var tag = "<NAME"
  for at, attribute in @attributes {
    tag.add("{if at == 0 { " " } else { @layout.between }}{attribute.text}")
  }

  text = "{tag}{@layout.after}\n\n[Next](URL)".replace("NAME", if @is_dotted { "A.B" } else { "A" })
  if @is_quoted { "> " + text.replace("\n", "\n> ") } else { text }
}

test "a component's quoted links are mended, whatever else it has" (component: Component) {
  check_links("i.mdx", component.text())
}

// The elements that hide their text in HTML, and one that doesn't.
type Element = script | style | textarea | pre | card
type Spelling = plain | capitalized | upper_case | dotted | longer

fn Spelling.of_name(self, name: Str) -> Text {
  match self {
    :plain => "{name}"
    :capitalized => name[..1].upper_ascii() + name[1..]
    :upper_case => name.upper_ascii()
    :dotted => "{name}.Box"
    :longer => "{name}-box"
  }
}

test "in MDX, only an HTML script or the like hides text, and only up to its end" (
  element: Element,
  spelling: Spelling,
  is_inline: Bool,
) {
  name = spelling.of_name(element.name)
  is_hidden = spelling is :plain and element is not :card and (element is not :pre or not is_inline)
  inside = if is_hidden { "[Go](FAKE)" } else { "[Go](URL)" }
  attributes = each("", " a='/>'", "\n  b=\{() => <X />}\n  c")
  ending = each(" />", ">{inside}</{name}>")
  tag = "<{name}{attributes}{ending}"
  first = if is_inline { "See {tag} [On](URL) <{name}></{name}>" } else { tag }
  check_links("i.mdx", "{first}\n\n[Next](URL)\n\n<{name}></{name}>")
}

test "outside MDX, `to` isn't a link" { check_links("i.md", "<Link to='FAKE'>Go</Link>") }
