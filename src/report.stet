// Words what was done, and what's left for a person.
import printf
import ./mend { Repair }
import ./names
import ./page { Page }
import ./tree { Place }

pub data Totals { mended: Int = 0, pages: Int = 0, left: Int = 0 }

pub fn Totals.add(edit self, repair: Repair) {
  @mended += repair.findings.count(finding => finding.verdict is :mended(_, _))
  @left += repair.findings.count(finding => finding.verdict is :left(_, _))
  if repair.bytes is not none { @pages += 1 }
}

pub fn Totals.summary(self, is_dry_run: Bool) -> Text {
  verb = if is_dry_run { "Would mend" } else { "Mended" }
  done = "{verb} {@mended.with_noun("link", "links")} in {@pages.with_noun("page", "pages")}."
  if @left == 0 {
    done
  } else {
    "{done} Left {@left.with_noun("link", "links")} for you to check."
  }
}

// Returns the lines about one page, which is shown as `name`.
pub fn describe(repair: Repair, found: Page, name: Str) -> List<Text> {
  var lines = List<Text>(), line_number = 1, counted = 0
  for finding in repair.findings {
    line_number += found.bytes[counted..finding.site.start].count(c => c == '\n')
    counted = finding.site.start
    link = "{name}:{line_number}: {found.bytes[finding.site.start..finding.site.end].utf8_lossy()}"
    match finding.verdict {
      :untouched => {}
      :mended(_, text) => lines.push("{link} -> {text.utf8_lossy()}")
      :left(reason, candidates) => {
        lines.push("{link} is left: it {reason.message}")
        for place in candidates { lines.push("    maybe {seen_from(repair.path, place)}") }
      }
    }
  }

  lines.map(line => printf.replace_control_chars(line))
}

// Candidates are shown as the page would link to them.
fn seen_from(path: Str, place: Place) -> Text {
  route = names.route(names.folder_of(path), place.path()).join("/")
  if place is :heading(_, anchor) { return "{route}#{anchor}" }
  if route.is_empty() { "." } else { route }
}
