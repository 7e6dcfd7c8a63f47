// Puts new targets into a page.
import ./link_syntax { Link }
import ./page { Page }
import ./sections { Section }

// Replaces the bytes from `start` to `end`.
pub data Edit { start: Int, end: Int, text: List<u8> }

// Returns the edited page, or none if a reader or a link would find more changed than the targets.
pub fn apply(before: Page, edits: [Edit]) -> Page? {
  // The page has its new targets and no other change, and is refused only if it reads differently.
  claim if result is some(after) { after.bytes == edited(before.bytes, edits) }
  claim match result {
    some(after) => identical(after, page.parse(splice(before.bytes, edits), before.dialect))
      and is_retargeted(before, after, edits)
    none =>
      not is_retargeted(before, page.parse(splice(before.bytes, edits), before.dialect), edits)
  }

  after = page.parse(splice(before.bytes, edits), before.dialect)
  if reads_the_same(before, after, edits) { after } else { none }
}

// True if `after` has the same headings, wording, anchors and links, and just the targets of
// `edits`. This is the rule that `reads_the_same` is held to, so the two share no code.
pub spec fn is_retargeted(before: Page, after: Page, edits: [Edit]) -> Bool {
  after.anchors == before.anchors
    and after.sections.size == before.sections.size
    and every at, was in before.sections {
      has_same_text(was, after.sections[at])
        and after.sections[at].links.size == was.links.size
        and every position, link in was.links {
          is_same_link(before, link, after, after.sections[at].links[position], edits)
        }
    }
}

spec fn has_same_text(was: Section, now: Section) -> Bool {
  now.kind == was.kind
    and now.heading == was.heading
    and now.body == was.body
    and now.anchors == was.anchors
}

spec fn is_same_link(before: Page, was: Link, after: Page, now: Link, edits: [Edit]) -> Bool {
  now.words == was.words
    and now.site.wrapping == was.site.wrapping
    and after.bytes.slice(now.site.start, now.site.end) == match text_at(edits, was.site.start) {
      some(text) => some(text)
      none => before.bytes.slice(was.site.start, was.site.end)
    }
}

spec fn text_at(edits: [Edit], start: Int) -> [u8]? {
  last = try edits.last()
  if last.start == start { last.text } else { text_at(edits[..edits.size - 1], start) }
}

fn reads_the_same(before: Page, after: Page, edits: [Edit]) -> Bool {
  claim result == is_retargeted(before, after, edits)

  if before.sections.size != after.sections.size or before.anchors != after.anchors { return false }
  new_targets = by_start(edits)
  for at, was in before.sections {
    now = after.sections[at]
    if was.kind != now.kind or was.heading != now.heading or was.body != now.body { return false }
    if was.anchors != now.anchors or was.links.size != now.links.size { return false }
    for position, link in was.links {
      expected: [u8] = new_targets.get(link.site.start) else before.written(link)
      found = now.links[position]
      if found.words != link.words or found.site.wrapping != link.site.wrapping { return false }
      if after.written(found) != expected { return false }
    }
  }

  true
}

pub fn by_start(edits: [Edit]) -> Map<Int, List<u8>> {
  claim every start: Int { result.get(start) == text_at(edits, start) }

  var texts = Map<Int, List<u8>>()
  for change in edits { texts[change.start] = change.text }
  texts
}

// The edits have to be in order, and mustn't overlap.
pub fn splice(bytes: [u8], edits: [Edit]) -> List<u8> {
  claim result == edited(bytes, edits) and is_in_order(edits)
  claim if edits.is_empty() { result == bytes }

  var spliced = List<u8>(), done = 0
  for change in edits {
    spliced.extend(bytes[done..change.start])
    spliced.extend(change.text)
    done = change.end
  }

  spliced.extend(bytes[done..])
  spliced
}

// Every byte outside the edits is kept, in order, and nothing is added but the edits' text.
pub spec fn edited(bytes: [u8], edits: [Edit]) -> [u8] {
  edited_part(bytes, edits) + (bytes.slice(end_of(edits), bytes.size) else [])
}

pub spec fn is_in_order(edits: [Edit]) -> Bool {
  every at in 1..edits.size { edits[at - 1].end <= edits[at].start }
}

spec fn end_of(edits: [Edit]) -> Int { edits.last()?.end else 0 }

// What the page becomes, as far as the end of the last edit.
spec fn edited_part(bytes: [u8], edits: [Edit]) -> [u8] {
  last = edits.last() else return []
  others = edits[..edits.size - 1]
  edited_part(bytes, others) + (bytes.slice(end_of(others), last.start) else []) + last.text
}
