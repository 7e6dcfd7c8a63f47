// The small pieces of Markdown that all of its readers share: white space, escapes and code spans.

pub const blanks = ascii_set(" \t")
pub const line_blanks = ascii_set(" \t\r")  // with the CR that a line may end in
pub const spaces = ascii_set(" \t\r\n")

// What comes before a line's text, if it's indented or in a quote.
pub const margin_characters = ascii_set(" \t>")

const punctuation = ascii_set_where(c => c is '!'..='/' | ':'..='@' | '['..='`' | '{'..='~')

// Returns how many times `c` is repeated at the start of `text`.
pub fn run_size(text: [u8], c: u8) -> Int { text.find_where(other => other != c) else text.size }

pub fn is_escape(text: [u8], at: Int) -> Bool {
  text[at] == '\\' and text.get(at + 1) is some(next) and punctuation.has(next)
}

// Returns the offset after the code span whose backticks begin at `start`, if they're closed.
pub fn code_span_end(text: [u8], start: Int) -> Int? {
  ticks = run_size(text[start..], '`')
  var at = start + ticks
  while text[at..].find('`') is some(gap) {
    close = at + gap
    at = close + run_size(text[close..], '`')
    if at - close == ticks { return at }
  }

  none
}

// Returns the offset after the escape, the code span or the byte at `at`. A reader that steps by
// this sees no delimiter that's escaped or in code.
pub fn step(text: [u8], at: Int) -> Int {
  match text[at] {
    '\\' if is_escape(text, at) => at + 2
    '`' => code_span_end(text, at) else (at + run_size(text[at..], '`'))
    else => at + 1
  }
}
