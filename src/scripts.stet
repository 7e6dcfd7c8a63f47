// Finds the JavaScript on an MDX page. A piece of it may have blank lines, and lines that look like
// any block, so it has to be found as the page is split into blocks, before their text is read.
import ./expressions { Piece }
import ./line_starts { guess_paragraph_end }
import ./link_syntax
import ./markup { run_size, spaces }
import ./math

// An expression with its braces, an import or an export. A comment is just `{/* this */}`.
pub data Script { start: Int, end: Int, is_comment: Bool }

pub type Scripts {
  found: List<Script> = [],  // in order, and apart
  tags: List<Int> = [],      // where each tag in those begins
  reader: expressions.Reader = expressions.Reader(),
  searched: Int = 0,
  math: math.Finder = math.Finder(),
  has_comment_end: Bool = true,  // False once the rest of the page is known to lack `-->`.
}

pub fn Scripts.new() -> Scripts { Scripts {} }

// Returns the script that the byte at `at` is in.
pub fn Scripts.around(self, at: Int) -> Script? {
  script = try @found.get(@found.partition_point(each => each.end <= at))
  if script.start <= at { script } else { none }
}

// Returns the offset after the braces that open at `start`, even inside another script.
pub fn Scripts.braces_end(self, start: Int) -> Int? { @reader.end_of(start) }

pub fn Scripts.tags_in(self, start: Int, end: Int) -> [Int] {
  @tags[@tags.partition_point(at => at < start)..@tags.partition_point(at => at < end)]
}

// Adds the import or export that begins at `start`, if one does.
pub fn Scripts.find_statement(edit self, text: [u8], start: Int) {
  is_statement = text[start..].starts_with("import ") or text[start..].starts_with("export ")
  if not is_statement or @around(start) is not none { return }

  // It may have been searched as more of the paragraph above.
  @found.truncate(@found.partition_point(each => each.start < start))
  @tags.truncate(@tags.partition_point(at => at < start))
  @searched = @add(start, @reader.statement(text, start), is_comment: false)
}

// Adds the expressions in the paragraph that has the line from `start` to `line_end`, unless that's
// been done. If it `is_alone`, the line is all of its paragraph.
pub fn Scripts.find_expressions(edit self, text: [u8], start: Int, line_end: Int, is_alone: Bool) {
  if @searched >= line_end { return }
  var at = max(start, @searched), is_in_tag = false
  var end = if is_alone { line_end } else { guess_paragraph_end(text, at) }
  while at < end {
    if text[at] == '>' { is_in_tag = false }
    if text[at] == '<' and text.get(at + 1) is some(next) and next.is_letter() { is_in_tag = true }
    at = match text[at] {
      '{' if @reader.expression(text, at) is some(piece) =>
        @add(at, piece, is_comment: is_just_comment(text[at + 1..piece.end - 1]))
      '=' if is_in_tag => expressions.quoted_value_end(text[..end], at) else (at + 1)
      '<' => @comment_end(text, at) else (at + 1)
      '$' => @math.end(text[..end], text, start, at) else (at + run_size(text[at..], '$'))
      ']' => link_syntax.inline_target(text[..end], at + 1)?.1 else (at + 1)
      else => markup.step(text[..end], at)
    }

    if at > end { end = guess_paragraph_end(text, at) }
  }

  @searched = end
}

// Returns where the script ends.
fn Scripts.add(edit self, start: Int, piece: Piece, is_comment: Bool) -> Int {
  @found.push(Script { start, end: piece.end, is_comment })
  @tags.extend(piece.tags)
  piece.end
}

// Returns the offset after the HTML comment that begins at `start`, if one does.
fn Scripts.comment_end(edit self, text: [u8], start: Int) -> Int? {
  if not @has_comment_end or not text[start..].starts_with("<!--") { return none }
  gap = text[start..].find_bytes("-->")
  @has_comment_end = gap is not none
  start + 3 + try gap
}

fn is_just_comment(code: [u8]) -> Bool {
  inside = code[code.skip(0, spaces)..].strip_prefix("/*") else return false
  inside.cut_bytes("*/").1 is some(rest) and rest.trim().is_empty()
}
