// Finds the references that have picked up another page's definition, as when two pages that each
// had a `[1]` are merged.
import ./aims { Destination }
import ./label_findings { LabelFinding }
import ./link_syntax { Link }
import ./page { Page }
import ./provenance { Provenance }
import ./references { Reference }
import ./spelling { Written }
import ./verdict { Survey }

// What an earlier page's definition of a label was, and where it should lead now.
type Version { name: List<u8>, url: List<u8>, meant: Destination?, candidates: List<Destination> }

// The definition that a label has now. Unless it's broken, `now` is where it leads once mended.
type InForce { url: List<u8>, now: Destination? }

// `new_targets` has the targets that this run gives to the page's links, by where they begin.
pub fn find(
  survey: Survey,
  provenance: Provenance,
  path: Str,
  found: Page,
  new_targets: Map<Int, List<u8>>,
) -> List<LabelFinding> {
  // Nothing is changed for them.
  claim every mixup in result { mixup.outcome is :left(:redefined, _) }

  if survey.unchanged.has(path) or found.definitions.is_empty() { return [] }
  contributors = survey.origins.sources_of(path) + [path]
  var mixups = List<LabelFinding>()
  for label, uses in found.references().group_by(reference => reference.label) {
    link = found.definitions.get(label)?.link else continue
    users = Set.of(uses.flat_map(each => copy provenance.sources(path, each)))
    var definers = Set.of(contributors.filter(source => survey.earlier.defines(source, label)))
    definers.add_all(users.filter(source => survey.earlier.defines(source, label)))
    if definers.size < 2 { continue }

    versions = Map.of(definers.keys(), source => (source, version_on(survey, source, label, path)))
    host = if users.has(path) { versions.get(path) } else { none }
    misled = find_misled(versions, host, in_force(survey, path, found, link, new_targets))
    if gather(uses, provenance, path, misled) is some(mixup) { mixups.push(mixup) }
  }

  mixups
}

fn version_on(survey: Survey, source: Str, label: Str, path: Str) -> Version {
  was = survey.earlier.pages.get(source) else panic("it defines the label")
  definition = was.definitions.get(label) else panic("it defines the label")
  link = definition.link
  written = Written { from: source, text: was.written(link), wrapping: link.site.wrapping }
  Version {
    name: definition.name(),
    url: written.url(),
    meant: aims.destination_of(survey.earlier, written),
    candidates: aims.candidates_of([aims.find(survey, path, source, definition)]),
  }
}

fn in_force(
  survey: Survey,
  path: Str,
  found: Page,
  link: Link,
  new_targets: Map<Int, List<u8>>,
) -> InForce {
  text: [u8] = new_targets.get(link.site.start) else found.written(link)
  mended = Written { from: path, text, wrapping: link.site.wrapping }
  InForce { url: found.url(link), now: aims.destination_of(survey.current, mended) }
}

// Returns the versions whose references the definition leads astray. `host` is the page's own, if
// its own references are still there.
fn find_misled(
  versions: Map<Text, Version>,
  host: read Version?,
  definition: InForce,
) -> Map<Text, Version> {
  // The definition is each version whose target it has, or was mended from. Or else it was edited.
  var meanings = Set<Destination?>()
  for _, each in versions {
    if each.url == definition.url or definition.serves(each) { meanings.add(each.meant) }
  }

  if meanings.is_empty() and host is some(edited) { meanings.add(edited.meant) }
  Map.of_pairs(versions.filter_map((source, own) => {
    // If its own target is there but is broken, that's reported as a link.
    if definition.serves(own) or (definition.now is none and definition.url == own.url) {
      return none
    }

    if meanings.any(meant => meant != own.meant) { (source, own) } else { none }
  }))
}

fn InForce.serves(self, version: Version) -> Bool {
  @now is some(here) and version.candidates.has(here)
}

// A reference that may be from several pages counts only if it's misled whichever that was.
fn gather(
  uses: [Reference],
  provenance: Provenance,
  path: Str,
  misled: Map<Text, Version>,
) -> LabelFinding? {
  var first: (Int, List<u8>)? = none, candidates = Set<Destination>()
  for reference in uses {
    sources = provenance.sources(path, reference)
    if not sources.all(source => misled.has(source)) { continue }
    for source in sources {
      own = misled.get(source) else panic("they all are")
      if first is none { first = (reference.at, own.name) }
      candidates.extend(own.candidates)
    }
  }

  (at, name) = try first
  LabelFinding { at, name, outcome: :left(:redefined, candidates.keys()) }
}
