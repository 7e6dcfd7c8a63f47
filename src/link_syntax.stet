// Reads the parts of a Markdown link: its words or label, its target and its title.
import html
import unicode
import ./markup { is_escape, line_blanks, spaces }

// What a target is written inside, which decides the characters that it may hold as they are.
pub type Wrapping = bare | angle_brackets | quoted_attribute | bare_attribute | srcset

// Where a link's target is in its page, without the brackets or quotes around it.
pub data Site { start: Int, end: Int, wrapping: Wrapping }

// `words` are those that the link is attached to, as a key. A definition's are its label.
pub data Link { site: Site, words: Text }

// A line such as `[label]: target "title"`, which stops at `end`.
pub data ParsedDefinition { label: Text, site: Site, end: Int }

const scheme_characters =
  ascii_set_where(c => c is 'a'..='z' | 'A'..='Z' | '0'..='9' | '+' | '.' | '-')

// CommonMark's limit on a label, and the one that GitHub has on parentheses in a target.
pub const max_label_size = 999

const max_nesting = 32

// Returns true if the URL begins as `https:` or `mailto:` does.
pub fn has_scheme(url: [u8]) -> Bool {
  url.first() is some(first)
    and first.is_letter()
    and url.get(url.skip(0, scheme_characters)) == ':'
}

// Reads `(target "title")` at `at`, and returns the target and where the parentheses end.
pub fn inline_target(text: [u8], at: Int) -> (Site, Int)? {
  if text.get(at) != '(' { return none }
  (site, target_end) = try read_target(text, text.skip(at + 1, spaces))
  close = text.skip(title_end(text, target_end) else target_end, spaces)
  if text.get(close) == ')' { (site, close + 1) } else { none }
}

pub fn definition(text: [u8], at: Int) -> ParsedDefinition? {
  close = try label_end(text, at)
  label = key_of(text[at + 1..close - 1])
  if not is_definable(label) or text.get(close) != ':' { return none }

  start = text.skip(close + 1, spaces)
  (site, target_end) = try read_target(text, start)
  if target_end == start { return none }
  end = if title_end(text, target_end) is some(after) { line_end(text, after) } else { none }
  ParsedDefinition { label, site, end: try (end else line_end(text, target_end)) }
}

// A label that begins with `^` is a footnote's.
pub fn is_definable(key: Str) -> Bool { not key.is_empty() and not key.starts_with("^") }

// Returns where the `[label]` at `at` ends.
pub fn label_end(text: [u8], at: Int) -> Int? {
  if text.get(at) != '[' { return none }
  delimited_end(text, at, ']')
}

// Labels, and links' words, are the same whatever their case and spacing.
pub fn key_of(written: [u8]) -> Text {
  unicode.fold_full(written.utf8_lossy().words().list().join(" "))
}

// Returns the URL that a target stands for, by undoing its escapes and entities.
pub fn unescape(written: [u8], wrapping: Wrapping) -> List<u8> {
  in_markdown = wrapping is :bare | :angle_brackets
  var url = List<u8>(), at = 0
  while at < written.size {
    if in_markdown and is_escape(written, at) {
      url.push(written[at + 1])
      at += 2
    } else if entity(written, at) is some((character, end)) {
      url.extend(character)
      at = end
    } else {
      url.push(written[at])
      at += 1
    }
  }

  url
}

// Reads an entity such as `&amp;` at `at`, and returns its text and where it ends.
pub fn entity(text: [u8], at: Int) -> (Text, Int)? {
  if text[at] != '&' { return none }
  (character, size) = try html.parse_reference(text[at + 1..], in_attribute: true)
  if text[at + size] == ';' { (character, at + 1 + size) } else { none }
}

fn read_target(text: [u8], start: Int) -> (Site, Int)? {
  if text.get(start) == '<' {
    end = try delimited_end(text, start, '>')
    if text[start..end].has('\n') { return none }
    return (Site { start: start + 1, end: end - 1, wrapping: :angle_brackets }, end)
  }

  var at = start, depth = 0
  while at < text.size and text[at] > ' ' and (text[at] != ')' or depth > 0) {
    if text[at] == '(' { depth += 1 } else if text[at] == ')' { depth -= 1 }
    if depth > max_nesting { return none }
    at += if is_escape(text, at) { 2 } else { 1 }
  }

  if depth == 0 { (Site { start, end: at, wrapping: :bare }, at) } else { none }
}

fn title_end(text: [u8], target_end: Int) -> Int? {
  start = text.skip(target_end, spaces)
  opener = try text.get(start)
  if start == target_end or opener is not '"' | '\'' | '(' { return none }
  delimited_end(text, start, if opener == '(' { ')' } else { opener })
}

// Returns the offset after `closer`, unless the character at `start` comes again before it.
fn delimited_end(text: [u8], start: Int, closer: u8) -> Int? {
  var at = start + 1
  while at < text.size {
    if text[at] == closer { return at + 1 }
    if text[at] == text[start] { return none }
    at += if is_escape(text, at) { 2 } else { 1 }
  }

  none
}

// Returns the end of the line, if the rest of it is blank.
fn line_end(text: [u8], at: Int) -> Int? {
  end = text.skip(at, line_blanks)
  if end == text.size or text[end] == '\n' { end } else { none }
}
