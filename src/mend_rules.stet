// What a plan has to be. This is only for claims, and shares no code with `plan`.
part of mend

// True if each repair is as it should be, and each page that has a broken link has one.
pub spec fn is_plan_for(
  earlier: Tree,
  current: Tree,
  found_moves: Moves,
  repairs: [Repair],
) -> Bool {
  (every each in repairs { is_repair_for(earlier, current, found_moves, each) })
    and every path, found in current.pages {
      misses_nothing(current, path, found, [], []) or any each in repairs { each.path == path }
    }
}

pub spec fn is_repair_for(
  earlier: Tree,
  current: Tree,
  found_moves: Moves,
  planned: Repair,
) -> Bool {
  current.pages.get(planned.path) is some(found)
    and misses_nothing(current, planned.path, found, planned.findings, planned.removals)
    and (every finding in planned.findings {
      is_allowed(earlier, current, found_moves, planned.path, found, finding)
    })
    and has_just_its_changes(found, planned)
}

// True if each definition that the repair adds is asked for, and within the rules.
pub spec fn restores_rightly(
  earlier: Tree,
  current: Tree,
  sources: Provenance,
  restores: Bool,
  planned: Repair,
) -> Bool {
  current.pages.get(planned.path) is some(found) and every finding in planned.label_findings {
    if finding.outcome is :restored(_, addition) {
      restores and rules.may_restore(earlier, current, sources, planned.path, found, addition)
    }
  }
}

// True if the repair has removals only if they're asked for, and then for just the definitions that
// nothing uses.
pub spec fn prunes_rightly(current: Tree, prunes: Bool, planned: Repair) -> Bool {
  opaque
  current.pages.get(planned.path) is some(found)
    and if prunes {
      removals.are_all_unused(found, planned.removals)
        and removals.covers_unused(found, planned.removals)
    } else {
      planned.removals.is_empty()
    }
}

// True if each broken link on the page has a finding, or is an unused definition.
pub spec fn misses_nothing(
  current: Tree,
  path: Str,
  found: Page,
  findings: [Finding],
  unused: [Removal],
) -> Bool {
  opaque
  every section in found.sections {
    every link in section.links { is_covered(current, path, found, link, findings, unused) }
  }
}

spec fn is_covered(
  current: Tree,
  path: Str,
  found: Page,
  link: Link,
  findings: [Finding],
  unused: [Removal],
) -> Bool {
  not rules.is_broken(current, written_on(path, found, link))
    or (any finding in findings { finding.site == link.site })
    or any removal in unused { removal.definition.link.site == link.site }
}

// True if the finding is about one of the page's links, and mends or leaves that within the rules.
spec fn is_allowed(
  earlier: Tree,
  current: Tree,
  found_moves: Moves,
  path: Str,
  found: Page,
  finding: Finding,
) -> Bool {
  opaque
  finding.verdict is not :untouched and any section in found.sections {
    any link in section.links {
      link.site == finding.site
        and rules.allows(
          earlier,
          current,
          found_moves,
          written_on(path, found, link),
          link.words,
          finding.verdict,
        )
    }
  }
}

// True if the new bytes are the mended page, less just the definitions that are said to be removed.
// `removals.apply` claims what that means.
pub spec fn has_just_its_changes(found: Page, planned: Repair) -> Bool {
  opaque
  made = removals_made(planned.removals)
  if made.is_empty() {
    return is_mended(found, planned.findings, planned.label_findings, planned.bytes)
  }

  planned.bytes is some(bytes) and any mended: List<u8>? {
    is_mended(found, planned.findings, planned.label_findings, mended)
      and removals.apply(page.parse(mended else found.bytes, found.dialect), made)?.bytes == bytes
  }
}

// True if the new bytes are the page with the mended targets put in, and then the restored
// definitions added, and otherwise read the same.
spec fn is_mended(
  found: Page,
  findings: [Finding],
  label_findings: [LabelFinding],
  new_bytes: List<u8>?,
) -> Bool {
  opaque
  added = new_definitions(label_findings)
  if added.is_empty() {
    return has_just_new_targets(found, findings, new_bytes)
      and every finding in label_findings { finding.outcome is not :restored(_, _) }
  }

  new_bytes is some(bytes) and any retargeted: List<u8>? {
    has_just_new_targets(found, findings, retargeted)
      and additions.is_extended(
        page.parse(retargeted else found.bytes, found.dialect),
        page.parse(bytes, found.dialect),
        added,
      )
  }
}

spec fn removals_made(unused: [Removal]) -> [Removal] {
  unused.filter(each => each.outcome is :removed)
}

spec fn new_definitions(label_findings: [LabelFinding]) -> [Addition] {
  last = label_findings.last() else return []
  others = new_definitions(label_findings[..label_findings.size - 1])
  :restored(_, addition) = last.outcome else return others
  others + [addition]
}

// True if the new bytes are the page with the mended targets put in, and otherwise read the same.
spec fn has_just_new_targets(found: Page, findings: [Finding], new_bytes: List<u8>?) -> Bool {
  edits = new_targets(findings)
  bytes = new_bytes else return every finding in findings { finding.verdict is not :mended(_, _) }
  bytes == rewrite.edited(found.bytes, edits)
    and rewrite.is_retargeted(found, page.parse(bytes, found.dialect), edits)
}

spec fn new_targets(findings: [Finding]) -> [Edit] {
  last = findings.last() else return []
  others = new_targets(findings[..findings.size - 1])
  :mended(_, text) = last.verdict else return others
  others + [Edit { start: last.site.start, end: last.site.end, text }]
}

spec fn written_on(path: Str, found: Page, link: Link) -> Written {
  Written {
    from: path,
    text: found.bytes.slice(link.site.start, link.site.end) else [],
    wrapping: link.site.wrapping,
  }
}
