// Finds the ends of MDX's JavaScript expressions, such as the braces in `icon={<X />}`.
import ./link_syntax { is_escape, spaces }

// `tags` has where each tag inside it may begin, at any depth.
pub data Expression { end: Int, tags: List<Int> }

// With no limit, a page of unclosed braces would take quadratic time.
const max_nesting = 32

// Reads the expression whose `{` is at `start`.
pub fn read(text: [u8], start: Int) -> Expression? {
  var at = start, depth = 0, tags = List<Int>(), is_in_comment = false
  while at < text.size {
    match text[at] {
      '{' => {
        depth += 1
        if depth > max_nesting { return none }
        if text[at..].starts_with("\{/*") { is_in_comment = true }
      }
      '}' => {
        depth -= 1
        if depth == 0 { return Expression { end: at + 1, tags } }
      }
      '/' if text[at - 1] == '*' => is_in_comment = false
      '<' if not is_in_comment => tags.push(at)
      else => {}
    }

    at = if is_in_comment { at + 1 } else { step(text, at) }
  }

  none
}

// Returns where the last of the expressions that begin from `start` up to `end` stops.
pub fn last_end(text: [u8], start: Int, end: Int) -> Int? {
  var at = start, found: Int? = none
  while at < end {
    if text[at] == '{' {
      at = read(text, at)?.end else break
      found = at
    } else {
      at = step(text[..end], at)
    }
  }

  found
}

// Returns the offset after each `*/}` in the page, so that no comment has to search for its end.
pub fn comment_ends(page: [u8]) -> List<Int> {
  var ends = List<Int>(), at = 0
  while page[at..].find_bytes("*/") is some(gap) {
    at = page.skip(at + gap + 2, spaces)
    if page.get(at) == '}' { ends.push(at + 1) }
  }

  ends
}

// If a `{/* comment */}` begins with the brace at `start`, returns which of `ends` is its own.
pub fn comment_end(page: [u8], start: Int, ends: [Int]) -> Int? {
  at = page.skip(start + 1, spaces)
  if not page[at..].starts_with("/*") { return none }
  ends.get(ends.partition_point(end => end <= at))
}

// Returns the offset after the string, the escape or the byte at `start`.
fn step(text: [u8], start: Int) -> Int {
  if is_escape(text, start) { return start + 2 }
  string_end(text, start) else (start + 1)
}

// A quote that follows a letter, or isn't closed on its line, is just part of some tag's text.
fn string_end(text: [u8], start: Int) -> Int? {
  quote = text[start]
  if quote is not '"' | '\'' | '`' { return none }
  if quote == '\'' and text.get(start - 1) is some(before) and before.is_letter() { return none }
  var at = start + 1
  while at < text.size and (text[at] != '\n' or quote == '`') {
    if text[at] == quote { return at + 1 }
    at += if is_escape(text, at) { 2 } else { 1 }
  }

  none
}
