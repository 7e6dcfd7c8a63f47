// Cuts whole lines out of a page, along with the blank lines that this leaves over.
import ./markup { spaces }
import ./rewrite { Edit }

pub data Span { start: Int, end: Int } where start <= end

// Returns the whole lines that `start..end` is on, with the last one's ending.
pub fn lines_around(bytes: [u8], start: Int, end: Int) -> Span {
  Span { start: line_start(bytes, start), end: next_line(bytes, end) }
}

// Returns the edits that cut the spans, which have to be whole lines, in order.
pub fn edits_for(bytes: [u8], lines: [Span]) -> List<Edit> {
  claim cuts_just(bytes, lines, result)

  spans = (lines + surplus_blanks(bytes, lines)).sorted_by(span => (span.start, span.end))
  spans.map(span => Edit { start: span.start, end: span.end, text: [] })
}

// True if the edits add nothing, and each takes out one of the spans, or else only white space.
pub spec fn cuts_just(bytes: [u8], lines: [Span], edits: [Edit]) -> Bool {
  every each in edits {
    each.text.is_empty()
      and each.start <= each.end
      and (is_blank(bytes, each.start, each.end)
        or any span in lines { span.start == each.start and span.end == each.end })
  }
}

spec fn is_blank(bytes: [u8], start: Int, end: Int) -> Bool {
  every at in start..end { bytes.get(at) is some(' ' | '\t' | '\r' | '\n') }
}

// Of the runs of blank lines that would meet, the longest stays, unless it's at an end of the page.
fn surplus_blanks(bytes: [u8], lines: [Span]) -> List<Span> {
  claim every span in result { is_blank(bytes, span.start, span.end) }

  var surplus = List<Span>(), runs = List<Span>()
  for at, cut in lines {
    invariant every span in runs { is_blank(bytes, span.start, span.end) }

    if runs.is_empty() { runs.push(blanks_above(bytes, cut.start)) }
    below = blanks_below(bytes, cut.end)
    runs.push(below)
    if lines.get(at + 1)?.start == below.end { continue }

    if runs[0].start > top_of(bytes) and below.end < bytes.size {
      longest = runs.find_min_by(run => -bytes[run.start..run.end].count(c => c == '\n'))
      _ = runs.remove(longest else panic("there's a run on each side"))
    }

    surplus.append(replace(edit runs, []))
  }

  surplus
}

fn blanks_above(bytes: [u8], end: Int) -> Span {
  claim is_blank(bytes, result.start, result.end)

  top = top_of(bytes)
  last = bytes[top..end].find_last_where(c => not spaces.has(c))
  Span { start: if last is some(at) { next_line(bytes, top + at) } else { top }, end }
}

fn blanks_below(bytes: [u8], start: Int) -> Span {
  claim is_blank(bytes, result.start, result.end)

  next = bytes.skip(start, spaces)
  if next == bytes.size { return Span { start, end: next } }
  Span { start, end: start + (bytes[start..next].find_last('\n') else -1) + 1 }
}

fn line_start(bytes: [u8], at: Int) -> Int {
  if bytes[..at].find_last('\n') is some(previous) { previous + 1 } else { top_of(bytes) }
}

fn next_line(bytes: [u8], at: Int) -> Int {
  if bytes[at..].find('\n') is some(gap) { at + gap + 1 } else { bytes.size }
}

// A byte order mark isn't part of the first line.
fn top_of(bytes: [u8]) -> Int {
  if bytes.starts_with("\u{feff}") { 3 } else { 0 }
}
