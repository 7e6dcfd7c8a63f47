// Finds the references that have been parted from their definitions, and what would restore them.
import ./additions { Addition }
import ./aims
import ./label_findings { LabelFinding, Outcome }
import ./page { Page }
import ./provenance { Provenance }
import ./references { Definition, Reference }
import ./rules
import ./tree { Tree }
import ./verdict { Occurrence, Survey }

// A definition that some of a page's references had, on the earlier page `source`.
type Loss { source: Text, definition: Definition }

// Returns the page's partings, in order. Unless it `restores`, they're all left.
pub fn find(
  survey: Survey,
  provenance: Provenance,
  path: Str,
  found: Page,
  restores: Bool,
) -> List<LabelFinding> {
  claim every parting in result {
    keeps_rules(parting, survey, provenance, path, found, restores)
  }

  if survey.unchanged.has(path) { return [] }
  in_anchors = labels_in_anchors(found)
  mentioned = found.references()
  var parted = List<LabelFinding>()
  for label, uses in mentioned.group_by(reference => reference.label) {
    if found.definitions.has(label) { continue }
    parting = parting_of(survey, provenance, path, found, label, uses) else continue
    if not restores {
      parted.push(parting.given_up(:parted))
    } else if in_anchors.has(label) or not were_links(survey.earlier, provenance, path, uses) {
      parted.push(parting.given_up(:unwritable))
    } else {
      prove keeps_rules(parting, survey, provenance, path, found, restores)
      parted.push(parting)
    }
  }

  parted.sorted_by(parting => parting.at)
}

pub spec fn keeps_rules(
  parting: LabelFinding,
  survey: Survey,
  provenance: Provenance,
  path: Str,
  found: Page,
  restores: Bool,
) -> Bool {
  :restored(_, addition) = parting.outcome else return true
  restores and rules.may_restore(survey.earlier, survey.current, provenance, path, found, addition)
}

// Returns none unless one of the label's uses was a link.
fn parting_of(
  survey: Survey,
  provenance: Provenance,
  path: Str,
  found: Page,
  label: Str,
  uses: [Reference],
) -> LabelFinding? {
  claim if result is some(parting) and parting.outcome is :restored(_, addition) {
    addition.label == label and not rules.is_broken(survey.current, addition.written_on(path))
  }

  first = try uses.first_where(each => {
    provenance.sources(path, each).any(source => survey.earlier.defines(source, label))
  })

  sources = uses.flat_map(each => copy provenance.sources(path, each))
  losses = find_losses(survey.earlier, label, sources)
  outcome = follow(survey, path, found, label, losses)
  LabelFinding { at: first.at, name: losses[0].definition.name(), outcome }
}

fn were_links(earlier: Tree, provenance: Provenance, path: Str, uses: [Reference]) -> Bool {
  claim result == every reference in uses { rules.was_link(earlier, provenance, path, reference) }

  uses.all(reference => {
    sources = provenance.sources(path, reference)
    not sources.is_empty() and sources.all(source => earlier.defines(source, reference.label))
  })
}

// Returns the labels that show in a heading's anchor for as long as they have no definition.
// `additions` would refuse them too, but only by reading the page again for each.
fn labels_in_anchors(found: Page) -> Set<Text> {
  var labels = Set<Text>()
  for paragraph in found.paragraphs {
    for reference in paragraph.references {
      if paragraph.makes_anchor and (reference.is_full or reference.is_image) {
        labels.add(reference.label)
      }
    }
  }

  labels
}

fn find_losses(earlier: Tree, label: Str, sources: [Text]) -> List<Loss> {
  Set.of(sources).keys().filter_map(source => Loss {
    source,
    definition: try earlier.pages.get(source)?.definitions.get(label),
  })
}

// Restores the first of the lost definitions, if they all clearly have the same destination.
fn follow(survey: Survey, path: Str, found: Page, label: Str, losses: [Loss]) -> Outcome {
  claim if result is :restored(_, addition) {
    addition.label == label and not rules.is_broken(survey.current, addition.written_on(path))
  }

  judged = losses.map(loss => aims.find(survey, path, loss.source, loss.definition))
  candidates = aims.candidates_of(judged)
  if candidates.size != 1 or judged.any(each => each is :unclear(_)) {
    return :left(:parted, candidates)
  }

  :clear(destination, text) = judged[0] else panic("they're all clear")
  Definition { link, head, tail, .. } = losses[0].definition
  addition = Addition {
    label,
    target: text,
    wrapping: link.site.wrapping,
    line: concat([head, text, tail]),
  }

  // The next run mustn't take the definition for another link's old one.
  section = tree.place_of(path, found, found.sections.size - 1)
  added = Occurrence { written: addition.written_on(path), words: label, section }
  if verdict.would_stay(survey, added) {
    :restored(destination, addition)
  } else {
    :left(:parted, candidates)
  }
}
