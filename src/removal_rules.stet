// What may be removed from a page. This is only for claims.
part of removals

pub spec fn is_used(found: Page, label: Str) -> Bool {
  found.other_labels.has(label) or any reference in found.references() { reference.label == label }
}

// True if nothing uses the definition's label, and it isn't a remark.
spec fn is_unused(found: Page, definition: Definition) -> Bool {
  url = found.url(definition.link)
  not is_used(found, definition.label()) and url.size > 0 and url != "#"
}

// True if each removal is of one of the page's unused definitions.
pub spec fn are_all_unused(found: Page, removals: [Removal]) -> Bool {
  every each in removals {
    found.all_definitions().get(each.position) == each.definition
      and is_unused(found, each.definition)
  }
}

// True if each of the page's unused definitions has a removal, whether or not that's made.
pub spec fn covers_unused(found: Page, removals: [Removal]) -> Bool {
  every definition in found.all_definitions() {
    not is_unused(found, definition) or any each in removals { each.definition == definition }
  }
}

// True if `after` lacks only the removed definitions' lines and some white space, and reads the
// same. This is the rule that `apply` is held to.
pub spec fn is_pruned(before: Page, after: Page, removals: [Removal]) -> Bool {
  opaque
  is_cut_from(before, after, removals)
    and shows_the_same(before, after)
    and has_lost_just(before, after, removals)
}

spec fn is_cut_from(before: Page, after: Page, removals: [Removal]) -> Bool {
  opaque
  lines = lines_of(before, removals)
  edits = cuts.edits_for(before.bytes, lines)
  are_lines_of(before, removals, lines)
    and cuts.cuts_just(before.bytes, lines, edits)
    and rewrite.is_in_order(edits)
    and after.bytes == rewrite.edited(before.bytes, edits)
}

spec fn shows_the_same(before: Page, after: Page) -> Bool {
  opaque
  blocks.shape_of(after.bytes, before.dialect) == blocks.shape_of(before.bytes, before.dialect)
    and after.anchors == before.anchors
    and after.used_labels() == before.used_labels()
}

spec fn are_lines_of(before: Page, removals: [Removal], lines: [cuts.Span]) -> Bool {
  every span in lines {
    any each in removals {
      before.all_definitions().get(each.position) is some(definition)
        and span == cuts.lines_around(before.bytes, definition.start, definition.end)
    }
  }
}

// The harm: no definition goes without a removal to report, and none goes while it's in use.
spec fn has_lost_just(before: Page, after: Page, removals: [Removal]) -> Bool {
  opaque
  definitions = before.all_definitions()
  after.all_definitions().map(each => after.line_of(each))
      == other_lines(before, definitions, removals)
    and every each in removals {
      definitions.get(each.position) is some(gone)
        and gone.label() == each.definition.label()
        and not is_used(before, gone.label())
    }
}

spec fn other_lines(found: Page, definitions: [Definition], removals: [Removal]) -> [List<u8>] {
  last = definitions.last() else return []
  position = definitions.size - 1
  others = other_lines(found, definitions[..position], removals)
  if any each in removals { each.position == position } {
    others
  } else {
    others + [found.line_of(last)]
  }
}
