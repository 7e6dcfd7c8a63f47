// Finds the references that have been parted from their definitions, and what would restore them.
import ./additions { Addition }
import ./aims { Destination }
import ./page { Page }
import ./provenance { Provenance }
import ./references { Definition, Paragraph, Reference }
import ./spelling { Written }
import ./tree { Tree }
import ./verdict { Occurrence, Reason, Survey }

// A label whose references no longer have their own definition. `at` is the first of them, and
// `name` is how that definition spelled it.
pub data Parting { at: Int, name: List<u8>, outcome: Outcome }

pub type Outcome =
  | restored(Destination, Addition)
  | left(reason: Reason, candidates: List<Destination>)

// Returns the parting as it's reported if its definition isn't added after all.
pub fn Parting.given_up(self, reason: Reason) -> Parting {
  :restored(destination, _) = @outcome else return self
  Parting { ..self, outcome: :left(reason, [destination]) }
}

// The references on a page that have one label.
type Uses {
  lost: Map<Text, Definition> = Map(),  // the definitions that they had, by earlier page
  first_parted: Int? = none,
  may_all_be_links: Bool = true,
}

// Returns the page's partings, in order. Unless it `restores`, they're all left.
pub fn find(
  survey: Survey,
  provenance: Provenance,
  path: Str,
  found: Page,
  restores: Bool,
) -> List<Parting> {
  if survey.unchanged.has(path) { return [] }
  var labels = Map<Text, Uses>()
  for paragraph in found.paragraphs {
    for reference in paragraph.references {
      if found.definitions.has(reference.label) { continue }
      edit uses = labels.get_or_insert(reference.label, Uses {})
      uses.add(survey.earlier, provenance.sources(path, reference), reference)
      if would_change_anchor(paragraph, reference) { uses.may_all_be_links = false }
    }
  }

  labels
    .filter_map((_, uses) => Parting {
      at: try uses.first_parted,
      name: uses.lost.values()[0].name(),
      outcome: decide(survey, path, found, uses, restores),
    })
    .sorted_by(parting => parting.at)
}

fn Uses.add(edit self, earlier: Tree, sources: [Text], reference: Reference) {
  if sources.is_empty() { @may_all_be_links = false }
  for source in sources {
    if earlier.pages.get(source)?.definitions.get(reference.label) is some(definition) {
      @lost[source] = definition
      @first_parted = @first_parted else reference.at
    } else {
      @may_all_be_links = false
    }
  }
}

// `additions` would find this too, but only by reading the page again for each such label.
fn would_change_anchor(paragraph: Paragraph, reference: Reference) -> Bool {
  paragraph.makes_anchor and (reference.is_full or reference.is_image)
}

fn decide(survey: Survey, path: Str, found: Page, uses: Uses, restores: Bool) -> Outcome {
  judged = uses.lost.map((source, definition) => aims.find(survey, path, source, definition))
  candidates = aims.candidates_of(judged)
  is_clear = candidates.size == 1 and judged.all(each => each is :clear(_, _))
  if not restores or not is_clear { return :left(:parted, candidates) }
  if not uses.may_all_be_links { return :left(:unwritable, candidates) }

  :clear(destination, text) = judged[0] else panic("they're all clear")
  Definition { link, head, tail } = uses.lost.values()[0]
  added = Occurrence {
    written: Written { from: path, text, wrapping: link.site.wrapping },
    label: link.label,
    section: tree.place_of(path, found, found.sections.size - 1),
  }

  // The next run mustn't take the definition for another link's old one.
  if not verdict.would_stay(survey, added) { return :left(:parted, candidates) }
  :restored(destination, Addition {
    label: link.label,
    target: text,
    line: concat([head, text, tail]),
  })
}
