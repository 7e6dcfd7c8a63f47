// Plans the repair of a whole folder.
import ./link_syntax { Site }
import ./moves
import ./origins
import ./page { Page }
import ./rewrite { Edit }
import ./rules
import ./spelling { Written }
import ./tree { Tree }
import ./verdict { Occurrence, Survey, Verdict }

// A link that was mended, or needs a person.
pub data Finding { site: Site, verdict: Verdict }

// `bytes` are the page's new contents, if any of its links was mended.
pub data Repair { path: Text, findings: List<Finding>, bytes: List<u8>? }

// Returns a repair for each current page that has any findings.
pub fn plan(earlier: Tree, current: Tree) -> List<Repair> {
  found_moves = moves.find(earlier, current)
  found_origins = origins.trace_links(earlier, found_moves)
  unchanged = unchanged_pages(earlier, current)
  survey = Survey { earlier, current, unchanged, moves: found_moves, origins: found_origins }
  current.pages.filter_map((path, found) => {
    findings = examine(survey, path, found)
    if findings.is_empty() { none } else { repair(path, found, findings) }
  })
}

fn unchanged_pages(earlier: Tree, current: Tree) -> Set<Text> {
  claim every path: Text {
    result.has(path) == rules.is_unchanged(earlier, current, path)
  }

  var unchanged = Set<Text>()
  for path, found in current.pages {
    if earlier.pages.get(path) is some(was) and was.bytes == found.bytes { unchanged.add(path) }
  }

  unchanged
}

fn examine(survey: Survey, path: Str, found: Page) -> List<Finding> {
  proved require survey.is_sound()

  var findings = List<Finding>()
  for at, section in found.sections {
    for link in section.links {
      written = Written { from: path, text: found.written(link), wrapping: link.site.wrapping }
      occurrence = Occurrence {
        written,
        label: link.label,
        section: tree.place_of(path, found, at),
      }

      decided = verdict.judge(survey, occurrence)
      if decided is not :untouched { findings.push(Finding { site: link.site, verdict: decided }) }
    }
  }

  findings
}

fn repair(path: Str, found: Page, take findings: List<Finding>) -> Repair {
  edits = edits_for(findings)
  if edits.is_empty() { return Repair { path, findings, bytes: none } }
  if rewrite.apply(found, edits) is some(after) {
    return Repair { path, findings, bytes: after.bytes }
  }

  for edit finding in findings {
    if finding.verdict is :mended(place, _) { finding.verdict = :left(:unwritable, [place]) }
  }

  Repair { path, findings, bytes: none }
}

fn edits_for(findings: [Finding]) -> List<Edit> {
  findings.filter_map(finding => {
    :mended(_, text) = finding.verdict else return none
    Edit { start: finding.site.start, end: finding.site.end, text }
  })
}
