// Words what was done, and what's left for a person.
import printf
import ./aims { Destination }
import ./label_findings { LabelFinding }
import ./mend { Finding, Repair }
import ./names
import ./page { Page }
import ./removals { Removal }
import ./tree { Place }
import ./verdict { Reason }

pub data Totals { mended: Int = 0, pages: Int = 0, removed: Int = 0, left: Int = 0 }

pub fn Totals.add(edit self, repair: Repair) {
  mended = repair.findings.count(finding => finding.verdict is :mended(_, _))
    + repair.label_findings.count(finding => finding.outcome is :restored(_, _))
  @mended += mended
  if mended > 0 { @pages += 1 }
  @removed += repair.removals.count(removal => removal.outcome is :removed)
  @left += repair.findings.count(finding => finding.verdict is :left(_, _))
  @left += repair.label_findings.count(finding => finding.outcome is :left(_, _))
  @left += repair.removals.count(removal => removal.outcome is :left(_))
}

pub fn Totals.summary(self, is_dry_run: Bool) -> Text {
  (mended, removed) = if is_dry_run {
    ("Would mend", "Would remove")
  } else {
    ("Mended", "Removed")
  }

  var text = "{mended} {@mended.with_noun("link", "links")} in {@pages.with_noun("page", "pages")}."
  if @removed > 0 {
    text.add(" {removed} {@removed.with_noun("definition", "definitions")}.")
  }

  if @left > 0 {
    text.add(" Left {@left.with_noun("link", "links")} for you to check.")
  }

  text
}

// Something that the report tells of.
pub type Item = link(Finding) | label(LabelFinding) | unused(Removal)

fn Item.at(self) -> Int {
  match self {
    :link(finding) => finding.site.start
    :label(finding) => finding.at
    :unused(removal) => removal.definition.start
  }
}

// Returns the lines about one page, which is shown as `name`.
pub fn describe(repair: Repair, found: Page, name: Str) -> List<Text> {
  claim every finding in repair.findings {
    tells_of(result, :link(finding), repair.path, found, name)
  }

  claim every finding in repair.label_findings {
    tells_of(result, :label(finding), repair.path, found, name)
  }

  claim every removal in repair.removals {
    tells_of(result, :unused(removal), repair.path, found, name)
  }

  items = (
    repair.findings.map(each => Item.link(each))
      + repair.label_findings.map(each => Item.label(each))
      + repair.removals.map(each => Item.unused(each))
  ).sorted_by(item => item.at())
  var lines = List<Text>(), line_number = 1, counted = 0
  for at, item in items {
    invariant 0 <= counted <= found.bytes.size and line_number == line_at(found.bytes, counted)
    invariant every done in 0..at { tells_of(lines, items[done], repair.path, found, name) }

    proof lines_add_up(found.bytes, counted, item.at())
    line_number += found.bytes[counted..item.at()].count(c => c == '\n')
    counted = item.at()
    lines.append(lines_about(item, repair.path, found, name, line_number))
  }

  lines
}

// True if `lines` have all that there is to say about the item, with the right line number.
pub spec fn tells_of(lines: [Text], item: Item, path: Str, found: Page, name: Str) -> Bool {
  number = Int.of(line_at(found.bytes, item.at())) else return false
  every line in lines_about(item, path, found, name, number) { lines.has(line) }
}

spec fn line_at(bytes: [u8], at: Int) -> Int {
  1 + (bytes.slice(0, at) else []).count(c => c == '\n')
}

proof fn lines_add_up(bytes: [u8], from: Int, to: Int) {
  claim if 0 <= from <= to <= bytes.size {
    line_at(bytes, to) == line_at(bytes, from) + bytes[from..to].count(c => c == '\n')
  }
}

fn lines_about(item: Item, path: Str, found: Page, name: Str, line_number: Int) -> List<Text> {
  // A link that's left has a line, and so does each of its candidates.
  claim result.size == match item {
    :link(finding) => match finding.verdict {
      :untouched => 0
      :mended(_, _) => 1
      :left(_, candidates) => 1 + candidates.size
    }
    :label(finding) => match finding.outcome {
      :restored(_, _) => 1
      :left(_, candidates) => 1 + candidates.size
    }
    :unused(_) => 1
  }

  start = "{name}:{line_number}:"
  lines: List<Text> = match item {
    :link(finding) => {
      link = "{start} {found.bytes[finding.site.start..finding.site.end].utf8_lossy()}"
      match finding.verdict {
        :untouched => []
        :mended(_, text) => ["{link} -> {text.utf8_lossy()}"]
        :left(reason, places) => left_lines(link, reason, places.map(each => seen_from(path, each)))
      }
    }
    :label(finding) => {
      subject = "{start} {finding.name.utf8_lossy()}"
      match finding.outcome {
        :restored(_, addition) => ["{subject} -> {addition.target.utf8_lossy()}"]
        :left(reason, places) => left_lines(subject, reason, places.map(each => shown(path, each)))
      }
    }
    :unused(Removal { definition, outcome, .. }) => {
      subject = "{start} {definition.name().utf8_lossy()}"
      match outcome {
        :removed => ["{subject} is removed ({found.written(definition.link).utf8_lossy()})"]
        :left(reason) => left_lines(subject, reason, [])
      }
    }
  }

  lines.map(line => printf.replace_control_chars(line))
}

fn left_lines(subject: Str, reason: Reason, candidates: [Text]) -> List<Text> {
  var lines: List<Text> = ["{subject} is left: it {reason.message}"]
  lines.append(candidates.map(each => "    maybe {each}"))
  lines
}

fn shown(path: Str, destination: Destination) -> Text {
  match destination {
    :place(place) => seen_from(path, place)
    :part(place, fragment) => "{seen_from(path, place)}#{fragment.utf8_lossy()}"
    :url(written) => written.utf8_lossy()
  }
}

// Candidates are shown as the page would link to them.
fn seen_from(path: Str, place: Place) -> Text {
  route = names.route(names.folder_of(path), place.path()).join("/")
  if place is :heading(_, anchor) { return "{route}#{anchor}" }
  if route.is_empty() { "." } else { route }
}
