// Finds the end of the math that begins at a dollar sign.
import unicode
import ./line_starts
import ./markup { run_size }

// A formula's lines are split at each LF, so one that's blank may still have its CR.
const margin_or_return = ascii_set_where(c => markup.margin_characters.has(c) or c == '\r')

// No single dollar before `mathless_end` is closed on its line.
pub type Finder { mathless_end: Int = 0 }

pub fn Finder.new() -> Finder { Finder {} }

// Returns the offset after the math whose dollars begin at `at`, if they begin any. Its block runs
// from `start` to the end of `text`, and `page` is the whole page as it's written.
pub fn Finder.end(edit self, text: [u8], page: [u8], start: Int, at: Int) -> Int? {
  if text.get(at + 1) == '$' { return display_end(text, page, at) }
  if at < @mathless_end or not is_opener(text, start, at) { return none }
  end = inline_end(text, at)
  if end is none { @mathless_end = at + text[at..].find_or_end('\n') }
  end
}

// Returns true if the single dollar at `at` may begin math, in a block that begins at `start`.
fn is_opener(text: [u8], start: Int, at: Int) -> Bool {
  (at == start or text[at - 1].is_space() or text[at - 1] == '(')
    and text.get(at + 1) is some(next)
    and not next.is_space()
}

// Returns the offset after the single dollar that closes the one at `start`, on the same line.
fn inline_end(text: [u8], start: Int) -> Int? {
  var at = start + 1
  while at < text.size and text[at] != '\n' {
    next = step(text, at)
    if text[at..next].has('\n') { return none }
    if text[at..next] == "$" and not text[at - 1].is_space() and not starts_word(text, next) {
      return next
    }

    at = next
  }

  none
}

fn starts_word(text: [u8], at: Int) -> Bool {
  text.decode_char(at) is some((c, _)) and (unicode.is_letter(c) or unicode.is_digit(c))
}

// Returns the offset after the `$$` that closes the one at `start`.
fn display_end(text: [u8], page: [u8], start: Int) -> Int? {
  var at = start + 2
  while at < text.size {
    if text[at..].starts_with("$$") { return at + 2 }
    at = step(text, at)
  }

  set_off_end(text, page, start)
}

// A formula's lines may begin with `+` or be just `=`, which Markdown takes for a new block.
// They're still its paragraph if the dollars set them off, and if there's no blank line, heading or
// next list item among them.
fn set_off_end(text: [u8], page: [u8], start: Int) -> Int? {
  close = start + 2 + try page[start + 2..].find_bytes("$$")
  (rest, some(below)) = page[start + 2..close].cut('\n') else return none
  line_start = (text[..start].find_last('\n') else -1) + 1
  text_start = text.skip(line_start, margin_or_return)

  // Only `page` has the marker of a list item that begins on this line.
  marker_at = page.skip(line_start, margin_or_return)
  indent = if marker_at < text_start { marker_at - line_start + 1 } else { 0 }

  lines = below.split('\n').list()
  for at, line in lines {
    if at < lines.size - 1 and is_margin(line) { return none }
    if not is_margin(line.first_items(indent)) { return none }
    if line_starts.is_heading_or_fence(line[line.skip(0, margin_or_return)..]) { return none }
  }

  starts_line = text_start == start
  ends_line = is_margin(page[close + 2..].cut('\n').0)
  is_set_off = (starts_line and (is_margin(rest) or ends_line))
    or (ends_line and is_margin(lines[lines.size - 1]))
  if is_set_off { close + 2 } else { none }
}

fn is_margin(text: [u8]) -> Bool { text.all(c => margin_or_return.has(c)) }

// Like `markup.step`, but takes a run of dollars whole. A dollar in code closes nothing, or what
// followed it would no longer be read as code.
fn step(text: [u8], at: Int) -> Int {
  if text[at] == '$' { at + run_size(text[at..], '$') } else { markup.step(text, at) }
}
