// Puts new targets into a page.
import ./page { Page }

// Replaces the bytes from `start` to `end`.
pub data Edit { start: Int, end: Int, text: List<u8> }

// Returns the edited page, or none if a reader or a link would find more changed than the targets.
pub fn apply(before: Page, edits: [Edit]) -> Page? {
  claim if result is some(after) { reads_the_same(before, after, edits) }

  after = page.parse(splice(before.bytes, edits))
  if reads_the_same(before, after, edits) { after } else { none }
}

// Returns true if `after` has the same wording, anchors and links, and just the targets of `edits`.
pub fn reads_the_same(before: Page, after: Page, edits: [Edit]) -> Bool {
  if before.sections.size != after.sections.size or before.anchors != after.anchors { return false }
  new_targets = Map.of(edits, change => (change.start, change.text))
  for at, was in before.sections {
    now = after.sections[at]
    if was.heading != now.heading or was.body != now.body or was.links.size != now.links.size {
      return false
    }

    for position, link in was.links {
      expected: [u8] = new_targets.get(link.site.start) else before.written(link)
      found = now.links[position]
      if found.label != link.label or after.written(found) != expected { return false }
    }
  }

  true
}

// The edits have to be in order, and mustn't overlap.
pub fn splice(bytes: [u8], edits: [Edit]) -> List<u8> {
  // Every byte outside the edits is kept, in order, and nothing is added but the edits' text.
  claim result == edited_part(bytes, edits) + bytes[end_of(edits)..]
  claim if edits.is_empty() { result == bytes }

  var edited = List<u8>(), done = 0
  for change in edits {
    edited.extend(bytes[done..change.start])
    edited.extend(change.text)
    done = change.end
  }

  edited.extend(bytes[done..])
  edited
}

spec fn end_of(edits: [Edit]) -> Int { edits.last()?.end else 0 }

// What the page becomes, as far as the end of the last edit.
spec fn edited_part(bytes: [u8], edits: [Edit]) -> [u8] {
  last = edits.last() else return []
  others = edits[..edits.size - 1]
  edited_part(bytes, others) + (bytes.slice(end_of(others), last.start) else []) + last.text
}
