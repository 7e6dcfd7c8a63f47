// Adds definitions to the end of a page.
import ./blocks
import ./page { Page, Section }

// A definition's line, without its ending, and the label's key and the target that are in it.
pub data Addition { label: Text, target: List<u8>, line: List<u8> }

// Returns the page with the definitions, or none if they'd do more or less than define their
// labels.
pub fn apply(before: Page, additions: [Addition]) -> Page? {
  after = page.parse(concat([before.bytes, ending(before.bytes, additions)]), before.dialect)
  if only_defines(before, after, additions) { after } else { none }
}

// Returns as many of the additions as can be applied together, in order.
pub fn applicable(before: Page, additions: [Addition]) -> List<Addition> {
  if is_left_open(before) { [] } else { sift(before, [], additions) }
}

// Trying them by halves takes few readings of the page, since it's rare for one to be refused.
fn sift(before: Page, kept: [Addition], others: [Addition]) -> List<Addition> {
  if apply(before, kept + others) is not none { return kept + others }
  if others.size <= 1 { return copy kept }
  half = others.size / 2
  sift(before, sift(before, kept, others[..half]), others[half..])
}

// Returns true if the page ends inside code or HTML, which would take in any definition.
fn is_left_open(found: Page) -> Bool {
  layout = blocks.parse(concat([found.bytes, "\n\n[a]: a"]), found.dialect)
  layout.blocks.last()?.kind is not some(:definition(_))
}

// Returns what goes after a page's bytes: a blank line, unless it ends in one, and the definitions.
pub fn ending(bytes: [u8], additions: [Addition]) -> List<u8> {
  is_crlf = bytes.find_last('\n') is some(at) and bytes.get(at - 1) == '\r'
  line_end = if is_crlf { "\r\n" } else { "\n" }
  var added = List<u8>()
  if not bytes.ends_with("\n") { added.extend(line_end) }
  (first, rest) = (bytes.strip_suffix("\n") else bytes).cut_last('\n')
  if not (rest else first).trim().is_empty() { added.extend(line_end) }
  for each in additions { added.extend(concat([each.line, line_end])) }
  added
}

// A reference is a link just if its label is defined. So if the references are the same, those with
// the new labels are all that's become a link.
fn only_defines(before: Page, after: Page, additions: [Addition]) -> Bool {
  (links, new_links) = (before.links(), after.links())
  after.anchors == before.anchors
    and after.sections.size == before.sections.size
    and (every at, was in before.sections { has_same_text(was, after.sections[at]) })
    and after.references() == before.references()
    and new_links.size == links.size + additions.size
    and new_links[..links.size] == links
    and every at, each in additions {
      link = new_links[links.size + at]
      after.definitions.get(each.label)?.link == link and after.written(link) == each.target
    }
}

// The blank line may count as part of the block above it.
fn has_same_text(was: Section, now: Section) -> Bool {
  now.level == was.level
    and now.heading == was.heading
    and now.body.trim_end() == was.body.trim_end()
    and now.anchors == was.anchors
}
