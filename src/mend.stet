// Plans the repair of a whole folder.
part mend_rules, proofs/mend

import ./additions { Addition }
import ./changes
import ./corrections
import ./label_findings { LabelFinding }
import ./link_syntax { Link, Site }
import ./mixups
import ./moves { Moves }
import ./origins
import ./page { Page }
import ./partings
import ./provenance { Provenance }
import ./removals { Removal }
import ./rewrite { Edit }
import ./rules
import ./spelling { Written }
import ./tree { Tree }
import ./verdict { Occurrence, Reason, Survey, Verdict }

// A link that was mended, or needs a person.
pub data Finding { site: Site, verdict: Verdict }

// `bytes` are the page's new contents, if a link was mended or a definition restored or removed.
pub data Repair {
  path: Text,
  findings: List<Finding>,
  label_findings: List<LabelFinding> = [],
  removals: List<Removal> = [],
  bytes: List<u8>?,
}

// Returns a repair for each current page that has any findings or removals. It adds definitions
// only if it `restores`, and removes them only if it `prunes`.
pub fn plan(
  earlier: Tree,
  current: Tree,
  restores: Bool = false,
  prunes: Bool = false,
) -> List<Repair> {
  claim is_plan_for(earlier, current, moves.find(earlier, current), result)
  claim every each in result {
    restores_rightly(
      earlier,
      current,
      provenance.find(
        earlier,
        current,
        changes.unchanged_pages(earlier, current),
        moves.find(earlier, current),
      ),
      restores,
      each,
    )
  }

  claim every each in result { prunes_rightly(current, prunes, each) }
  claim every path, found in current.pages {
    not prunes or removals.covers_unused(found, []) or any each in result { each.path == path }
  }

  found_moves = moves.find(earlier, current)
  found_origins = origins.trace_links(earlier, found_moves)
  unchanged = changes.unchanged_pages(earlier, current)
  survey = Survey {
    earlier,
    current,
    unchanged,
    changed_folders: changes.changed_folders(earlier, current),
    moves: found_moves,
    origins: found_origins,
    corrections: corrections.find(current, found_origins),
  }

  sources = provenance.find(earlier, current, survey.unchanged, found_moves)
  var repairs = List<Repair>()
  for path, found in current.pages {
    invariant every each in repairs { is_repair_for(earlier, current, found_moves, each) }
    invariant every each in repairs { restores_rightly(earlier, current, sources, restores, each) }
    invariant every each in repairs { prunes_rightly(current, prunes, each) }
    invariant every done, page in current.pages {
      _rest.has(done)
        or not prunes
        or removals.covers_unused(page, [])
        or any each in repairs { each.path == done }
    }

    invariant every done, page in current.pages {
      _rest.has(done)
        or misses_nothing(current, done, page, [], [])
        or any each in repairs { each.path == done }
    }

    unused: List<Removal> = if prunes { removals.find(found) } else { [] }
    findings = examine(survey, path, found, unused)
    label_findings = partings.find(survey, sources, path, found, restores)
      + mixups.find(survey, sources, path, found, rewrite.by_start(edits_for(findings)))
    if findings.is_empty() and label_findings.is_empty() and unused.is_empty() { continue }
    planned = prune(found, restore(found, retarget(path, found, findings), label_findings), unused)
    proof giving_up_keeps_the_rules(
      survey, path, found, findings, planned.findings, unused, planned.removals,
    )
    prove are_allowed(survey, path, found, planned.findings)
    prove current.pages.get(planned.path) is some(same) and identical(same, found)
    prove has_just_its_changes(found, planned)
    prove misses_nothing(current, path, found, planned.findings, planned.removals)
    prove is_repair_for(earlier, current, found_moves, planned)
    prove prunes_rightly(current, prunes, planned)
    repairs.push(planned)
  }

  repairs
}

// Judges each link on the page, apart from the `unused` definitions. The findings are in order.
fn examine(survey: Survey, path: Str, found: Page, unused: [Removal]) -> List<Finding> {
  proved require survey.is_sound()
  claim misses_nothing(survey.current, path, found, result, unused)
  claim are_allowed(survey, path, found, result)

  skipped = Set.of(unused.map(each => each.definition.link.site))
  var findings = List<Finding>()
  for at, section in found.sections {
    spec before = findings
    for position, link in section.links {
      invariant are_allowed(survey, path, found, findings) and before.is_prefix_of(findings)
      invariant every done in 0..position {
        is_covered(survey.current, path, found, section.links[done], findings, unused)
      }

      if skipped.has(link.site) { continue }
      written = Written { from: path, text: found.written(link), wrapping: link.site.wrapping }
      occurrence = Occurrence {
        written,
        words: link.words,
        section: tree.place_of(path, found, at),
      }

      decided = verdict.judge(survey, occurrence)
      if decided is :untouched { continue }
      finding = Finding { site: link.site, verdict: decided }

      // What `judge` claims of its verdict is what a plan needs of each finding.
      prove is_allowed(survey.earlier, survey.current, survey.moves, path, found, finding)
      findings.push(finding)
    }
  }

  findings.sorted_by(finding => finding.site.start)
}

fn retarget(path: Str, found: Page, findings: [Finding]) -> Repair {
  claim result.path == path and has_just_new_targets(found, result.findings, result.bytes)
  claim differ_only_by_giving_up(findings, result.findings)

  edits = edits_for(findings)
  if edits.is_empty() { return Repair { path, findings, bytes: none } }
  if rewrite.apply(found, edits) is some(after) {
    return Repair { path, findings, bytes: after.bytes }
  }

  give_up(Repair { path, findings, bytes: none }, :unwritable)
}

// Adds the findings about labels to a repair that has only new targets, with each definition that
// the page can take.
fn restore(found: Page, retargeted: Repair, label_findings: [LabelFinding]) -> Repair {
  proved require has_just_new_targets(found, retargeted.findings, retargeted.bytes)
  claim result.path == retargeted.path and identical(result.findings, retargeted.findings)
  claim is_mended(found, result.findings, result.label_findings, result.bytes)
  claim every finding in result.label_findings {
    finding.outcome is :left(_, _) or label_findings.has(finding)
  }

  wanted = additions_for(label_findings)
  if wanted.is_empty() {
    return Repair { ..retargeted, label_findings: label_findings }
  }

  before = page.parse(retargeted.bytes else found.bytes, found.dialect)
  added = Set.of(additions.applicable(before, wanted).map(each => each.label))
  settled = label_findings.map(finding => {
    is_kept = finding.outcome is :restored(_, addition) and added.has(addition.label)
    if is_kept { finding } else { finding.given_up(:unwritable) }
  })

  kept = additions_for(settled)
  if kept.is_empty() { return Repair { ..retargeted, label_findings: settled } }
  after = additions.apply(before, kept) else panic("they're applicable")
  Repair { ..retargeted, label_findings: settled, bytes: after.bytes }
}

fn additions_for(label_findings: [LabelFinding]) -> List<Addition> {
  claim result == new_definitions(label_findings)
  claim if result.is_empty() {
    every finding in label_findings { finding.outcome is not :restored(_, _) }
  }

  label_findings.filter_map(finding => {
    :restored(_, addition) = finding.outcome else return none
    addition
  })
}

// Adds the removals to a repair that has none, and makes each that the page can do without.
fn prune(found: Page, mended: Repair, unused: [Removal]) -> Repair {
  proved require is_mended(found, mended.findings, mended.label_findings, mended.bytes)
  claim result.path == mended.path
    and identical(result.findings, mended.findings)
    and identical(result.label_findings, mended.label_findings)
  claim has_just_its_changes(found, result)
  claim are_of_same_definitions(unused, result.removals)

  if unused.is_empty() { return Repair { ..mended, removals: [] } }
  before = page.parse(mended.bytes else found.bytes, found.dialect)
  positions = Set.of(removals.applicable(found, before, unused).map(each => each.position))
  settled =
    unused.map(each => if positions.has(each.position) { each } else { each.given_up(:unwritable) })

  made = settled.filter(each => each.outcome is :removed)
  if made.is_empty() { return Repair { ..mended, removals: settled } }
  after = removals.apply(before, made) else panic("they're applicable")
  Repair { ..mended, removals: settled, bytes: after.bytes }
}

// Returns a repair that changes nothing, in which whatever was to be changed is left.
pub fn give_up(planned: Repair, reason: Reason) -> Repair {
  claim result.path == planned.path
    and result.bytes is none
    and differ_only_by_giving_up(planned.findings, result.findings)
  claim every finding in result.findings { finding.verdict is not :mended(_, _) }
  claim result.label_findings.size == planned.label_findings.size
    and every finding in result.label_findings { finding.outcome is not :restored(_, _) }
  claim are_of_same_definitions(planned.removals, result.removals)
    and every removal in result.removals { removal.outcome is :left(_) }

  left = planned.findings.map(finding => {
    :mended(place, _) = finding.verdict else return finding
    Finding { ..finding, verdict: :left(reason, [place]) }
  })

  label_findings = planned.label_findings.map(finding => finding.given_up(reason))
  unused = planned.removals.map(removal => removal.given_up(reason))
  Repair {
    path: planned.path,
    findings: left,
    label_findings: label_findings,
    removals: unused,
    bytes: none,
  }
}

fn edits_for(findings: [Finding]) -> List<Edit> {
  claim result == new_targets(findings)
  claim if result.is_empty() {
    every finding in findings { finding.verdict is not :mended(_, _) }
  }

  findings.filter_map(finding => {
    :mended(_, text) = finding.verdict else return none
    Edit { start: finding.site.start, end: finding.site.end, text }
  })
}
