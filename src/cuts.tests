// Cuts each line that has an x.
fn cut(text: Str) -> Text {
  marks = List.filled_by(text.size, at => at).filter(at => text[at] == 'x')
  lines = marks.map(at => lines_around(text, at, at + 1))
  rewrite.splice(text, edits_for(text, lines)).utf8_lossy()
}

test "a line goes with its indentation and its ending" {
  expect cut(each("a\n  x \nb", "a\nx\r\nx\nb", "x\na\nb")) == "a\nb"
  expect cut("a\r\nx") == "a\r\n"
}

test "a blank line goes only if it would be doubled" {
  expect cut(each("a\n\nx\n\nb", "a\nx\n\nb", "a\n\nx\nb", "a\n\nx\n \nx\nx\n\nb")) == "a\n\nb"
  expect cut("a\r\n\r\nx\r\n\r\nb") == "a\r\n\r\nb"
  expect cut("> a\n>\n> x\n>\n> b") == "> a\n>\n>\n> b"
}

test "blank lines that were doubled already stay so" {
  expect cut(each("a\n\n\nx\n\nb", "a\n\nx\n\n\nb", "a\n\n\nx\n\n\nb")) == "a\n\n\nb"
  expect cut("\n\na\n\n\nb\nx\nc\n\n") == "\n\na\n\n\nb\nc\n\n"
}

test "no blank line is left at the page's start or end" {
  expect cut(each("x\n\na\n", "\nx\n\n\na\n", "a\n\nx", "a\n\n\nx\n\nx\n\n ")) == "a\n"
  expect cut(each("x", "\nx\n\nx\n")) == ""
  expect cut(each("\u{feff}x\n\na", "\u{feff}\nx\na")) == "\u{feff}a"
}

table Line | text: Str {
  word     | "a"
  marked   | "x"
  blank    | ""
}

// A plain version of the rule, which takes out one line at a time.
fn model(lines: [Line]) -> List<Line> {
  at = lines.find(:marked) else return copy lines
  var above = copy lines[..at], below = copy lines[at + 1..], gaps = (0, 0)
  while above.last() == :blank {
    _ = above.pop()
    gaps.0 += 1
  }

  while below.first() == :blank {
    _ = below.remove(0)
    gaps.1 += 1
  }

  gap = if above.is_empty() or below.is_empty() { 0 } else { max(gaps.0, gaps.1) }
  model(above + List.filled(gap, Line.blank) + below)
}

test "cutting lines together is like cutting them one by one" (lines: List<Line>, is_crlf: Bool) {
  ending = if is_crlf { "\r\n" } else { "\n" }
  expect cut(lines.map(line => line.text + ending).join(""))
    == model(lines).map(line => line.text + ending).join("")
}
