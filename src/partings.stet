// Finds the references that have been parted from their definitions, and what would restore them.
import ./additions { Addition }
import ./page { Page }
import ./provenance { Provenance }
import ./references { Definition, Paragraph, Reference }
import ./spelling { Written }
import ./target
import ./tree { Place, Tree }
import ./verdict { Occurrence, Reason, Survey }

pub type Destination =
  | place(Place)
  | part(Place, fragment: List<u8>)  // of something that isn't a page, as in manual.pdf#page=2
  | url(List<u8>)                    // as it's written, since it isn't relative

// A label that its page no longer defines. `at` is its first parted use, and `name` is how its
// earlier definition spelled it.
pub data Parting { at: Int, name: List<u8>, outcome: Outcome }

pub type Outcome =
  | restored(Destination, Addition)
  | left(reason: Reason, candidates: List<Destination>)

// Returns the parting as it's reported if its definition isn't added after all.
pub fn Parting.given_up(self, reason: Reason) -> Parting {
  :restored(destination, _) = @outcome else return self
  Parting { ..self, outcome: :left(reason, [destination]) }
}

// Where an earlier definition should lead from a current page, and the target that does.
type Aim = clear(Destination, target: List<u8>) | unclear(candidates: List<Destination>)

// The references on a page that have one label.
type Uses {
  lost: Map<Text, Definition> = Map(),  // the definitions that they had, by earlier page
  first_parted: Int? = none,
  may_all_be_links: Bool = true,
}

// Returns the page's partings, in order. Unless it `restores`, they're all left.
pub fn find(
  survey: Survey,
  provenance: Provenance,
  path: Str,
  found: Page,
  restores: Bool,
) -> List<Parting> {
  if survey.unchanged.has(path) { return [] }
  var labels = Map<Text, Uses>()
  for paragraph in found.paragraphs {
    for reference in paragraph.references {
      if found.definitions.has(reference.label) { continue }
      edit uses = labels.get_or_insert(reference.label, Uses {})
      uses.add(survey.earlier, provenance.sources(path, reference), reference)
      if would_change_anchor(paragraph, reference) { uses.may_all_be_links = false }
    }
  }

  labels
    .filter_map((_, uses) => Parting {
      at: try uses.first_parted,
      name: uses.lost.values()[0].name(),
      outcome: decide(survey, path, found, uses, restores),
    })
    .sorted_by(parting => parting.at)
}

fn Uses.add(edit self, earlier: Tree, sources: [Text], reference: Reference) {
  if sources.is_empty() { @may_all_be_links = false }
  for source in sources {
    if earlier.pages.get(source)?.definitions.get(reference.label) is some(definition) {
      @lost[source] = definition
      @first_parted = @first_parted else reference.at
    } else {
      @may_all_be_links = false
    }
  }
}

// `additions` would find this too, but only by reading the page again for each such label.
fn would_change_anchor(paragraph: Paragraph, reference: Reference) -> Bool {
  paragraph.makes_anchor and (reference.is_full or reference.is_image)
}

fn decide(survey: Survey, path: Str, found: Page, uses: Uses, restores: Bool) -> Outcome {
  aims = uses.lost.map((source, definition) => aim(survey, path, source, definition))
  candidates = candidates_of(aims)
  is_clear = candidates.size == 1 and aims.all(each => each is :clear(_, _))
  if not restores or not is_clear { return :left(:parted, candidates) }
  if not uses.may_all_be_links { return :left(:unwritable, candidates) }

  :clear(destination, text) = aims[0] else panic("they're all clear")
  Definition { link, head, tail } = uses.lost.values()[0]
  added = Occurrence {
    written: Written { from: path, text, wrapping: link.site.wrapping },
    label: link.label,
    section: tree.place_of(path, found, found.sections.size - 1),
  }

  // The next run mustn't take the definition for another link's old one.
  if not verdict.would_stay(survey, added) { return :left(:parted, candidates) }
  :restored(destination, Addition {
    label: link.label,
    target: text,
    line: concat([head, text, tail]),
  })
}

// Judges a definition from the earlier page `source`, as if it were a link that had come to `path`.
fn aim(survey: Survey, path: Str, source: Str, definition: Definition) -> Aim {
  was = survey.earlier.pages.get(source) else panic("the definition is from there")
  (text, wrapping) = (was.written(definition.link), definition.link.site.wrapping)
  written = Written { from: path, text, wrapping }
  new_text: List<u8> = match verdict.judge_carried(survey, source, definition.link, written) {
    :untouched => text
    :mended(_, mended) => mended
    :left(_, places) => return :unclear(places.map(place => Destination.place(place)))
  }

  destination = destination_of(survey.current, Written { ..written, text: new_text })
    else panic("a broken link is mended or left")
  :clear(destination, new_text)
}

// Returns none if the link is broken.
fn destination_of(docs: Tree, written: Written) -> Destination? {
  link = target.parse(written.url()) else return :url(written.text)
  place = try docs.resolve(written.from, link)
  if place is :file(_) | :unseen(_) and link.fragment is some(fragment) {
    return :part(place, fragment)
  }

  :place(place)
}

fn candidates_of(aims: [Aim]) -> List<Destination> {
  var candidates = Set<Destination>()
  for each in aims {
    match each {
      :clear(destination, _) => candidates.add(destination)
      :unclear(places) => candidates.extend(places)
    }
  }

  candidates.keys()
}
