// Reads the HTML that Markdown may contain.
import ./link_syntax { Site }
import ./markup { spaces }
import ./names { Dialect }
import ./scripts { Scripts }

pub data Attribute { name: Text, value: Site }

// A comment or a declaration counts as a tag with no name. A script's tag runs to the script's end.
pub data Tag {
  name: Text = "",
  role: Role = :whole,
  is_opaque: Bool = false,  // it's a comment, a script or the like
  attributes: List<Attribute> = [],
  end: Int,
}

// How a page's tags are read. Only in MDX does it have any scripts.
pub data Syntax { dialect: Dialect, scripts: Scripts = Scripts() }

pub type Role = opening | closing | whole

// An HTML block ends at a blank line, or else with the line that holds a certain text. In MDX, a
// tag is a block by itself, and ends with the line that ends in `>` outside any expression.
pub type BlockEnd = blank_line | text(Text) | bracket

const name_characters = ascii_set_where(c => c is 'a'..='z' | 'A'..='Z' | '0'..='9' | '-')

const component_characters = ascii_set_where(c => name_characters.has(c) or c == '.')

const attribute_characters =
  ascii_set_where(c => c > ' ' and c is not '"' | '\'' | '<' | '>' | '=' | '/' | '(' | '[' | '`')

const value_ends = ascii_set(" \t\r\n\"'=<>`")
const srcset_separators = ascii_set(" \t\r\n,")

// Each of these begins something whose contents aren't markup, and is followed by what ends it.
const opaque: List<(Text, Text)> = [
  ("<!--", "-->"),
  ("<?", "?>"),
  ("<![cdata[", "]]>"),
  ("<!doctype", ">"),
  ("<script", "</script>"),
  ("<style", "</style>"),
  ("<textarea", "</textarea>"),
]

// The tags that begin a block even with text after them, as CommonMark lists them.
const block_names = Set.of(
  """
    address article aside base basefont blockquote body caption center col colgroup dd details
    dialog dir div dl dt fieldset figcaption figure footer form frame frameset h1 h2 h3 h4 h5 h6
    head header hr html iframe legend li link main menu menuitem nav noframes ol optgroup option p
    param search section summary table tbody td tfoot th thead title tr track ul
    """.words()
    .map(name => "{name}")
)

// If the line from `start` to `end` begins an HTML block, returns what will end it.
pub fn block_end(
  text: [u8],
  start: Int,
  end: Int,
  syntax: Syntax,
  interrupts_paragraph: Bool,
) -> BlockEnd? {
  line = text[start..end]
  if not line.starts_with("<") { return none }
  if opaque_end(text, start, syntax) is some(closer) { return :text(closer) }
  (name, name_end) = try read_name(line, 0, syntax.dialect)
  if line.get(name_end) is some(next) and next is not ' ' | '\t' | '>' | '/' { return none }
  if opens(text, start, "pre", syntax) { return :text("</pre>") }
  tag_end = read(text[..end], start, syntax)?.end
  if syntax.dialect is :mdx {
    return if line.ends_with(">") or tag_end is none { :bracket } else { none }
  }

  is_alone = tag_end == end
  if block_names.has(name) or (is_alone and not interrupts_paragraph) { :blank_line } else { none }
}

// Reads the tag whose `<` is at `start`.
pub fn read(text: [u8], start: Int, syntax: Syntax) -> Tag? {
  closer = opaque_end(text, start, syntax) else return read_element(text, start, syntax)
  end = start + try find_end(text[start..], closer)
  opening = read_element(text[..end], start, syntax) else Tag { end }
  Tag { ..opening, role: :whole, is_opaque: true, end }
}

// Like `read`, but not for a comment, and a script's tag ends where any other would.
pub fn read_element(text: [u8], start: Int, syntax: Syntax) -> Tag? {
  (name, name_end) = try read_name(text, start, syntax.dialect)
  role: Role = if text[start + 1] == '/' { :closing } else { :opening }
  var attributes = List<Attribute>(), at = name_end
  loop {
    next = text.skip(at, spaces)
    if text[next..].starts_with(">") { return Tag { name, role, attributes, end: next + 1 } }

    if text[next..].starts_with("/>") { return Tag { name, attributes, end: next + 2 } }
    if next == at { return none }

    if expression_end(text, next, syntax) is some(end) {
      at = end
      continue
    }

    at = text.skip(next, attribute_characters)
    if at == next { return none }
    equals = text.skip(at, spaces)
    if text.get(equals) != '=' { continue }
    value_at = text.skip(equals + 1, spaces)
    if expression_end(text, value_at, syntax) is some(end) {
      at = end
    } else {
      (value, end) = try read_value(text, value_at)
      attributes.push(Attribute { name: text[next..at].lower_ascii().utf8_lossy(), value })
      at = end
    }
  }
}

// If an expression begins at `start`, and ends within `text`, returns where.
fn expression_end(text: [u8], start: Int, syntax: Syntax) -> Int? {
  if text.get(start) != '{' { return none }
  end = try syntax.scripts.braces_end(start)
  if end <= text.size { end } else { none }
}

// Returns the name of the opening or closing tag that may begin at `start`.
pub fn name_at(text: [u8], start: Int) -> Text? {
  if text[start] == '<' { read_name(text, start, :markdown)?.0 } else { none }
}

// Returns the level of an element such as `h2`.
pub fn heading_level(name: Str) -> Int? {
  if name is "h1" | "h2" | "h3" | "h4" | "h5" | "h6" { name[1..].to_int() } else { none }
}

// Returns the offset just after the first `closer`, in any case.
pub fn find_end(text: [u8], closer: Str) -> Int? {
  for at in 0..text.size {
    if text[at..].starts_with_no_case_ascii(closer) { return at + closer.size }
  }

  none
}

// If a comment, a script or the like begins at `start`, returns what will end that.
pub fn opaque_end(text: [u8], start: Int, syntax: Syntax) -> Text? {
  for (opener, closer) in opaque {
    if not text[start..].starts_with_no_case_ascii(opener) { continue }
    if not opener[1].is_letter() or opens(text, start, opener[1..], syntax) { return closer }
  }

  none
}

// Returns true if the tag at `start` begins the contents of this HTML element. In MDX, a name with
// a capital is a component's, and a tag that ends in `/>` has no contents.
fn opens(text: [u8], start: Int, name: Str, syntax: Syntax) -> Bool {
  dialect = syntax.dialect
  if text.get(start + 1) == '/' or read_name(text, start, dialect)?.0 != name { return false }
  dialect is :markdown
    or (text[start + 1..].starts_with(name) and read_element(text, start, syntax)?.role != :whole)
}

fn read_name(text: [u8], start: Int, dialect: Dialect) -> (Text, Int)? {
  at = start + if text.get(start + 1) == '/' { 2 } else { 1 }
  if not (try text.get(at)).is_letter() { return none }
  end = text.skip(at, if dialect is :mdx { component_characters } else { name_characters })
  (text[at..end].lower_ascii().utf8_lossy(), end)
}

fn read_value(text: [u8], start: Int) -> (Site, Int)? {
  first = try text.get(start)
  if first is '"' | '\'' {
    end = start + 1 + try text[start + 1..].find(first)
    return (Site { start: start + 1, end, wrapping: :quoted_attribute }, end + 1)
  }

  end = start + text[start..].find_in_or_end(value_ends)
  if end > start { (Site { start, end, wrapping: :bare_attribute }, end) } else { none }
}

// Returns the addresses in a value such as `a.png, b.png 2x`. As in a browser, a comma is part of
// an address unless it's at its end.
pub fn srcset_addresses(text: [u8], value: Site) -> List<Site> {
  list = text[..value.end]
  var addresses = List<Site>(), start = list.skip(value.start, srcset_separators)
  while start < list.size {
    word = list[start..start + list[start..].find_in_or_end(spaces)]
    end = start + word.trim_end_chars(",").size
    addresses.push(Site { start, end, wrapping: :srcset })
    start = list.skip(descriptor_end(list, start, end), srcset_separators)
  }

  addresses
}

// Returns the first comma after an address that isn't inside a template's placeholder.
fn descriptor_end(list: [u8], start: Int, address_end: Int) -> Int {
  var depth = 0
  for at in start..list.size {
    if list[at] == '{' { depth += 1 } else if list[at] == '}' { depth -= 1 }
    if list[at] == ',' and at >= address_end and depth <= 0 { return at }
  }

  list.size
}
