// What a plan has to be. This is only for claims, and shares no code with `plan`.
part of mend

// True if each repair is as it should be, and each page that has a broken link has one.
pub spec fn is_plan_for(
  earlier: Tree,
  current: Tree,
  found_moves: Moves,
  repairs: [Repair],
) -> Bool {
  (every each in repairs { is_repair_for(earlier, current, found_moves, each) })
    and every path, found in current.pages {
      misses_nothing(current, path, found, []) or any each in repairs { each.path == path }
    }
}

pub spec fn is_repair_for(
  earlier: Tree,
  current: Tree,
  found_moves: Moves,
  planned: Repair,
) -> Bool {
  current.pages.get(planned.path) is some(found)
    and misses_nothing(current, planned.path, found, planned.findings)
    and (every finding in planned.findings {
      is_allowed(earlier, current, found_moves, planned.path, found, finding)
    })
    and has_just_its_changes(found, planned)
}

// True if each definition that the repair adds is asked for, and within the rules.
pub spec fn restores_rightly(
  earlier: Tree,
  current: Tree,
  sources: Provenance,
  restores: Bool,
  planned: Repair,
) -> Bool {
  current.pages.get(planned.path) is some(found) and every parting in planned.partings {
    if parting.outcome is :restored(_, addition) {
      restores and rules.may_restore(earlier, current, sources, planned.path, found, addition)
    }
  }
}

// True if each broken link on the page has a finding.
pub spec fn misses_nothing(current: Tree, path: Str, found: Page, findings: [Finding]) -> Bool {
  every section in found.sections {
    every link in section.links { is_covered(current, path, found, link, findings) }
  }
}

spec fn is_covered(current: Tree, path: Str, found: Page, link: Link, findings: [Finding]) -> Bool {
  not rules.is_broken(current, written_on(path, found, link))
    or any finding in findings { finding.site == link.site }
}

// True if the finding is about one of the page's links, and mends or leaves that within the rules.
spec fn is_allowed(
  earlier: Tree,
  current: Tree,
  found_moves: Moves,
  path: Str,
  found: Page,
  finding: Finding,
) -> Bool {
  opaque
  finding.verdict is not :untouched and any section in found.sections {
    any link in section.links {
      link.site == finding.site
        and rules.allows(
          earlier,
          current,
          found_moves,
          written_on(path, found, link),
          link.label,
          finding.verdict,
        )
    }
  }
}

// True if the new bytes are the page with the mended targets put in, and then the restored
// definitions added, and otherwise read the same.
pub spec fn has_just_its_changes(found: Page, planned: Repair) -> Bool {
  opaque
  added = new_definitions(planned.partings)
  if added.is_empty() {
    return has_just_new_targets(found, planned)
      and every parting in planned.partings { parting.outcome is not :restored(_, _) }
  }

  planned.bytes is some(bytes) and any retargeted: Repair {
    retargeted.findings == planned.findings
      and has_just_new_targets(found, retargeted)
      and additions.is_extended(
        page.parse(retargeted.bytes else found.bytes, found.dialect),
        page.parse(bytes, found.dialect),
        added,
      )
  }
}

spec fn new_definitions(parted: [Parting]) -> [Addition] {
  last = parted.last() else return []
  others = new_definitions(parted[..parted.size - 1])
  :restored(_, addition) = last.outcome else return others
  others + [addition]
}

// True if the new bytes are the page with the mended targets put in, and otherwise read the same.
spec fn has_just_new_targets(found: Page, planned: Repair) -> Bool {
  edits = new_targets(planned.findings)
  bytes = planned.bytes
    else return every finding in planned.findings { finding.verdict is not :mended(_, _) }
  bytes == rewrite.edited(found.bytes, edits)
    and rewrite.is_retargeted(found, page.parse(bytes, found.dialect), edits)
}

spec fn new_targets(findings: [Finding]) -> [Edit] {
  last = findings.last() else return []
  others = new_targets(findings[..findings.size - 1])
  :mended(_, text) = last.verdict else return others
  others + [Edit { start: last.site.start, end: last.site.end, text }]
}

spec fn written_on(path: Str, found: Page, link: Link) -> Written {
  Written {
    from: path,
    text: found.bytes.slice(link.site.start, link.site.end) else [],
    wrapping: link.site.wrapping,
  }
}
