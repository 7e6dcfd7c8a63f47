// Words what was done, and what's left for a person.
import printf
import ./mend { Finding, Repair }
import ./names
import ./page { Page }
import ./tree { Place }

pub data Totals { mended: Int = 0, pages: Int = 0, left: Int = 0 }

pub fn Totals.add(edit self, repair: Repair) {
  @mended += repair.findings.count(finding => finding.verdict is :mended(_, _))
  @left += repair.findings.count(finding => finding.verdict is :left(_, _))
  if repair.bytes is not none { @pages += 1 }
}

pub fn Totals.summary(self, is_dry_run: Bool) -> Text {
  verb = if is_dry_run { "Would mend" } else { "Mended" }
  done = "{verb} {@mended.with_noun("link", "links")} in {@pages.with_noun("page", "pages")}."
  if @left == 0 {
    done
  } else {
    "{done} Left {@left.with_noun("link", "links")} for you to check."
  }
}

// Returns the lines about one page, which is shown as `name`.
pub fn describe(repair: Repair, found: Page, name: Str) -> List<Text> {
  claim every finding in repair.findings { tells_of(result, finding, repair.path, found, name) }

  var lines = List<Text>(), line_number = 1, counted = 0
  for at, finding in repair.findings {
    invariant 0 <= counted <= found.bytes.size and line_number == line_at(found.bytes, counted)
    invariant every done in 0..at {
      tells_of(lines, repair.findings[done], repair.path, found, name)
    }

    proof lines_add_up(found.bytes, counted, finding.site.start)
    line_number += found.bytes[counted..finding.site.start].count(c => c == '\n')
    counted = finding.site.start
    lines.append(lines_about(finding, repair.path, found, name, line_number))
  }

  lines
}

// True if `lines` have all that there is to say about the finding, with the right line number.
pub spec fn tells_of(lines: [Text], finding: Finding, path: Str, found: Page, name: Str) -> Bool {
  number = Int.of(line_at(found.bytes, finding.site.start)) else return false
  every line in lines_about(finding, path, found, name, number) { lines.has(line) }
}

spec fn line_at(bytes: [u8], at: Int) -> Int {
  1 + (bytes.slice(0, at) else []).count(c => c == '\n')
}

proof fn lines_add_up(bytes: [u8], from: Int, to: Int) {
  claim if 0 <= from <= to <= bytes.size {
    line_at(bytes, to) == line_at(bytes, from) + bytes[from..to].count(c => c == '\n')
  }
}

fn lines_about(
  finding: Finding,
  path: Str,
  found: Page,
  name: Str,
  line_number: Int,
) -> List<Text> {
  // A link that's left has a line, and so does each of its candidates.
  claim result.size == match finding.verdict {
    :untouched => 0
    :mended(_, _) => 1
    :left(_, candidates) => 1 + candidates.size
  }

  link = "{name}:{line_number}: {found.bytes[finding.site.start..finding.site.end].utf8_lossy()}"
  var lines = List<Text>()
  match finding.verdict {
    :untouched => {}
    :mended(_, text) => lines.push("{link} -> {text.utf8_lossy()}")
    :left(reason, candidates) => {
      lines.push("{link} is left: it {reason.message}")
      for place in candidates { lines.push("    maybe {seen_from(path, place)}") }
    }
  }

  lines.map(line => printf.replace_control_chars(line))
}

// Candidates are shown as the page would link to them.
fn seen_from(path: Str, place: Place) -> Text {
  route = names.route(names.folder_of(path), place.path()).join("/")
  if place is :heading(_, anchor) { return "{route}#{anchor}" }
  if route.is_empty() { "." } else { route }
}
