// Adds definitions to the end of a page.
import ./blocks
import ./link_syntax { Wrapping }
import ./page { Page }
import ./sections { Section }
import ./sifting { sift }
import ./spelling { Written }

// A definition's line, without its ending, and the label's key and the target that are in it.
pub data Addition { label: Text, target: List<u8>, wrapping: Wrapping, line: List<u8> }

pub fn Addition.written_on(self, path: Str) -> Written {
  Written { from: path, text: @target, wrapping: @wrapping }
}

// Returns the page with the definitions, or none unless all that they do is define their labels.
pub fn apply(before: Page, additions: [Addition]) -> Page? {
  claim if result is some(after) {
    identical(after, page.parse(after.bytes, before.dialect))
      and is_extended(before, after, additions)
  }

  added = ending(before.bytes, additions)
  after = page.parse(before.bytes + added, before.dialect)
  if only_defines(before, after, additions) { after } else { none }
}

// True if `after` has just these lines added, has the same anchors, wording, references and links,
// and gains only their definitions, which are in force. This is the rule that `apply` is held to.
pub spec fn is_extended(before: Page, after: Page, additions: [Addition]) -> Bool {
  opaque
  after.bytes.size >= before.bytes.size
    and after.bytes[..before.bytes.size] == before.bytes
    and is_ending(after.bytes[before.bytes.size..], additions)
    and gains_just(before, after, additions)
}

spec fn gains_just(before: Page, after: Page, additions: [Addition]) -> Bool {
  opaque
  (links, all_links) = (before.links(), after.links())
  after.anchors == before.anchors
    and after.sections.size == before.sections.size
    and (every at, was in before.sections {
      after.sections[at].heading == was.heading
        and after.sections[at].body.trim_end() == was.body.trim_end()
    })
    and after.references() == before.references()
    and all_links.size == links.size + additions.size
    and all_links[..links.size] == links
    and every each in additions {
      after.definitions.get(each.label) is some(definition)
        and definition.link.site.wrapping == each.wrapping
        and after.bytes.slice(definition.link.site.start, definition.link.site.end) == each.target
    }
}

spec fn is_ending(added: [u8], additions: [Addition]) -> Bool {
  is_ending_with(added, additions, ['\n']) or is_ending_with(added, additions, ['\r', '\n'])
}

spec fn is_ending_with(added: [u8], additions: [Addition], line_end: [u8]) -> Bool {
  lines = listed(additions, line_end)
  added == lines or added == line_end + lines or added == line_end + line_end + lines
}

spec fn listed(additions: [Addition], line_end: [u8]) -> [u8] {
  last = additions.last() else return []
  listed(additions[..additions.size - 1], line_end) + last.line + line_end
}

// Returns as many of the additions as can be applied together, in order.
pub fn applicable(before: Page, additions: [Addition]) -> List<Addition> {
  if is_left_open(before) { return [] }
  sift([], additions, tried => apply(before, tried) is not none)
}

// Returns true if the page ends inside code or HTML, which would take in any definition.
fn is_left_open(found: Page) -> Bool {
  layout = blocks.parse(concat([found.bytes, "\n\n[a]: a"]), found.dialect)
  layout.blocks.last()?.kind is not some(:definition(_))
}

// Returns what goes after a page's bytes: a blank line, unless it ends in one, and the definitions.
fn ending(bytes: [u8], additions: [Addition]) -> List<u8> {
  claim is_ending(result, additions)

  is_crlf = bytes.find_last('\n') is some(at) and bytes.get(at - 1) == '\r'
  line_end: List<u8> = if is_crlf { ['\r', '\n'] } else { ['\n'] }
  var added = List<u8>()
  if not bytes.ends_with("\n") { added.extend(line_end) }
  (first, rest) = (bytes.strip_suffix("\n") else bytes).cut_last('\n')
  if not (rest else first).trim().is_empty() { added.extend(line_end) }

  spec gap = added
  for at, each in additions {
    invariant added == gap + listed(additions[..at], line_end)

    added.extend(each.line)
    added.extend(line_end)
  }

  added
}

// A reference is a link just if its label is defined. So if the references are the same, those with
// the new labels are all that's become a link.
fn only_defines(before: Page, after: Page, additions: [Addition]) -> Bool {
  claim if result { gains_just(before, after, additions) }

  (links, new_links) = (before.links(), after.links())
  after.anchors == before.anchors
    and after.sections.size == before.sections.size
    and (every at, was in before.sections { has_same_text(was, after.sections[at]) })
    and after.references() == before.references()
    and new_links.size == links.size + additions.size
    and new_links[..links.size] == links
    and every at, each in additions {
      link = new_links[links.size + at]
      after.definitions.get(each.label)?.link == link
        and link.site.wrapping == each.wrapping
        and after.written(link) == each.target
    }
}

// The blank line may count as part of the block above it.
fn has_same_text(was: Section, now: Section) -> Bool {
  now.kind == was.kind
    and now.heading == was.heading
    and now.body.trim_end() == was.body.trim_end()
    and now.anchors == was.anchors
}
