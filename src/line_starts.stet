// Tells which kind of block a line begins. `rest` is always the line without its margin.
import ./markup { blanks, margin_characters, run_size }

pub data Fence { marker: u8, length: Int }

const digits = ascii_set("0123456789")

pub fn heading_level(rest: [u8]) -> Int? {
  level = run_size(rest, '#')
  if 1 <= level <= 6 and (level == rest.size or blanks.has(rest[level])) { level } else { none }
}

pub fn opening_fence(rest: [u8]) -> Fence? {
  marker = rest[0]
  if marker is not '`' | '~' { return none }
  length = run_size(rest, marker)
  if length < 3 or (marker == '`' and rest[length..].has('`')) { return none }
  Fence { marker, length }
}

pub fn is_heading_or_fence(rest: [u8]) -> Bool {
  not rest.is_empty() and (heading_level(rest) is not none or opening_fence(rest) is not none)
}

pub fn is_rule(rest: [u8]) -> Bool {
  marker = rest[0]
  marker is '-' | '*' | '_'
    and rest.all(c => c == marker or blanks.has(c))
    and rest.count(c => c == marker) >= 3
}

pub fn is_table_rule(rest: [u8]) -> Bool {
  rest.all(c => c is '|' | '-' | ':' | ' ' | '\t') and rest.has('|') and rest.has('-')
}

// Only a list that has some text and counts from 1 can interrupt a paragraph.
pub fn list_marker_size(rest: [u8], interrupts: Bool) -> Int? {
  count = rest.skip(0, digits)
  marker = try rest.get(count)
  is_marker = if count == 0 {
    marker is '-' | '+' | '*'
  } else {
    count <= 9 and marker is '.' | ')'
  }

  if not is_marker { return none }
  if rest.get(count + 1) is some(next) and not blanks.has(next) { return none }
  if interrupts and (rest.size == count + 1 or (count > 0 and rest[..count].to_int() != 1)) {
    return none
  }

  count + 1
}

// Reads `[^name]:`. The footnote's later paragraphs are indented as code would be.
pub fn footnote_marker_size(rest: [u8]) -> Int? {
  name = try rest.strip_prefix("[^")
  size = try name.find_where(c => c == ']' or blanks.has(c))
  if size > 0 and name[size..].starts_with("]:") { size + 4 } else { none }
}

// MkDocs indents the text of its notes and tabs, which CommonMark would take for code.
pub fn is_callout(rest: [u8]) -> Bool {
  ["!!! ", "??? ", "???+ ", "=== \""].any(marker => rest.starts_with(marker))
}

// Looks ahead from `start` for the end of its paragraph, which no code span or math can outlast.
//
// This is a guess, for use before those lines are split into blocks, so it isn't the test that
// `blocks` makes in `Parser.ends_paragraph`. It stops at list items, footnotes and table rules,
// which the parser has dealt with before it asks that. And it takes any line in angle brackets for
// HTML, since a tag can't be read until its expressions are found. It doesn't know the line's
// containers, so it ignores indentation and quotes. It also runs on past a rule such as `***`.
pub fn guess_paragraph_end(text: [u8], start: Int) -> Int {
  var end = start + text[start..].find_or_end('\n')
  while end < text.size {
    line = text[end + 1..].cut('\n').0
    rest = line[line.skip(0, margin_characters)..].trim_end()
    is_new_block = rest.is_empty()
      or is_heading_or_fence(rest)
      or is_table_rule(rest)
      or list_marker_size(rest, interrupts: false) is not none
      or footnote_marker_size(rest) is not none
      or (rest.starts_with("<") and rest.ends_with(">"))
    if is_new_block { break }
    end += 1 + line.size
  }

  end
}
