// Removes the definitions that nothing on their page uses.
part removal_rules

import ./blocks
import ./cuts
import ./markup { margin_characters }
import ./page { Page }
import ./references { Definition }
import ./rewrite
import ./sifting { sift }
import ./verdict { Reason }

// An unused definition. Its `position` among its page's definitions stays the same when targets are
// mended and definitions restored.
pub data Removal { position: Int, definition: Definition, outcome: Outcome = :removed }

pub type Outcome = removed | left(Reason)

// Returns the removal as it's reported if it isn't made after all.
pub fn Removal.given_up(self, reason: Reason) -> Removal {
  if @outcome is :removed { Removal { ..self, outcome: :left(reason) } } else { self }
}

// Returns the page's unused definitions, in order, apart from its remarks.
pub fn find(found: Page) -> List<Removal> {
  claim are_all_unused(found, result) and covers_unused(found, result)

  used = found.used_labels()
  var unused = List<Removal>()
  for position, definition in found.all_definitions() {
    invariant every done in found.all_definitions()[..position] {
      not is_unused(found, done) or any each in unused { each.definition == done }
    }

    url = found.url(definition.link)
    is_remark = url.is_empty() or url == "#"
    if not is_remark and not used.has(definition.label()) {
      unused.push(Removal { position, definition })
    }
  }

  unused
}

// Returns the page without the definitions, or none if it would lose or change anything else.
pub fn apply(before: Page, removals: [Removal]) -> Page? {
  claim if result is some(after) {
    identical(after, page.parse(after.bytes, before.dialect)) and is_pruned(before, after, removals)
  }

  edits = cuts.edits_for(before.bytes, lines_of(before, removals))
  after = page.parse(rewrite.splice(before.bytes, edits), before.dialect)
  if reads_the_same(before, after) and loses_just(before, after, removals) { after } else { none }
}

fn lines_of(before: Page, removals: [Removal]) -> List<cuts.Span> {
  claim are_lines_of(before, removals, result)

  positions = Set.of(removals.map(each => each.position))
  var lines = List<cuts.Span>()
  for position, definition in before.all_definitions() {
    if positions.has(position) {
      lines.push(cuts.lines_around(before.bytes, definition.start, definition.end))
    }
  }

  lines
}

// Returns as many of the removals that were `found` as can be made together in `before`, which is
// that page once it's mended.
pub fn applicable(found: Page, before: Page, removals: [Removal]) -> List<Removal> {
  var made = List<Removal>()
  var others = removals.filter(each => has_own_lines(found, each.definition))

  // One removal can clear the way for another, which mustn't be left for the next run.
  while not others.is_empty() {
    more = sift(made, others, tried => apply(before, tried) is not none)
    if more.size == made.size { break }
    made = more
    positions = Set.of(made.map(each => each.position))
    others.retain(each => not positions.has(each.position))
  }

  made
}

// Returns false if the definition's first line also begins a list item or a footnote.
fn has_own_lines(found: Page, definition: Definition) -> Bool {
  lines = cuts.lines_around(found.bytes, definition.start, definition.end)
  found.bytes.skip(lines.start, margin_characters) == definition.start
}

fn reads_the_same(before: Page, after: Page) -> Bool {
  blocks.shape_of(after.bytes, before.dialect) == blocks.shape_of(before.bytes, before.dialect)
    and after.anchors == before.anchors
    and after.used_labels() == before.used_labels()
}

fn loses_just(before: Page, after: Page, removals: [Removal]) -> Bool {
  claim if result { has_lost_just(before, after, removals) }

  positions = Set.of(removals.map(each => each.position))
  definitions = before.all_definitions()
  used = before.used_labels()
  var kept = List<List<u8>>()
  for position, definition in definitions {
    invariant kept == other_lines(before, definitions[..position], removals)

    if not positions.has(position) { kept.push(before.line_of(definition)) }
  }

  after.links().size == before.links().size - removals.size
    and after.all_definitions().map(each => after.line_of(each)) == kept
    and removals.all(each => {
      label = each.definition.label()
      definitions.get(each.position)?.label() == label and not used.has(label)
    })
}
