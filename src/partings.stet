// Finds the references that have been parted from their definitions.
import ./page { Page }
import ./provenance { Provenance }
import ./references { Definition }
import ./spelling { Written }
import ./target
import ./tree { Place, Tree }
import ./verdict { Reason, Survey }

pub type Destination =
  | place(Place)
  | part(Place, fragment: List<u8>)  // of something that isn't a page, as in manual.pdf#page=2
  | url(List<u8>)                    // as it's written, since it isn't relative

// A label that its page no longer defines. `at` is its first parted use, and `name` is how its
// earlier definition spelled it.
pub data Parting { at: Int, name: List<u8>, outcome: Outcome }

pub type Outcome = left(reason: Reason, candidates: List<Destination>)

// Where an earlier definition should lead from a current page, and the target that does.
type Aim = clear(Destination, target: List<u8>) | unclear(candidates: List<Destination>)

// The references on a page that have one label, and that were links.
type Uses {
  at: Int,                      // the first of them
  lost: Map<Text, Definition>,  // their definitions, by earlier page, in order of use
}

// Returns the page's partings, in order.
pub fn find(survey: Survey, provenance: Provenance, path: Str, found: Page) -> List<Parting> {
  if survey.unchanged.has(path) { return [] }
  var labels = Map<Text, Uses>()
  for paragraph in found.paragraphs {
    for reference in paragraph.references {
      if found.definitions.has(reference.label) { continue }
      for source in provenance.sources(path, reference) {
        definition =
          survey.earlier.pages.get(source)?.definitions.get(reference.label) else continue
        edit uses = labels.get_or_insert(reference.label, Uses { at: reference.at, lost: Map() })
        uses.lost[source] = definition
      }
    }
  }

  labels.map((_, uses) => {
    aims = uses.lost.map((source, definition) => aim(survey, path, source, definition))
    Parting {
      at: uses.at,
      name: uses.lost.values()[0].name(),
      outcome: :left(:parted, candidates_of(aims)),
    }
  })
}

// Judges a definition from the earlier page `source`, as if it were a link that had come to `path`.
fn aim(survey: Survey, path: Str, source: Str, definition: Definition) -> Aim {
  was = survey.earlier.pages.get(source) else panic("the definition is from there")
  (text, wrapping) = (was.written(definition.link), definition.link.site.wrapping)
  written = Written { from: path, text, wrapping }
  new_text: List<u8> = match verdict.judge_carried(survey, source, definition.link, written) {
    :untouched => text
    :mended(_, mended) => mended
    :left(_, places) => return :unclear(places.map(place => Destination.place(place)))
  }

  destination = destination_of(survey.current, Written { ..written, text: new_text })
    else panic("a broken link is mended or left")
  :clear(destination, new_text)
}

// Returns none if the link is broken.
fn destination_of(docs: Tree, written: Written) -> Destination? {
  link = target.parse(written.url()) else return :url(written.text)
  place = try docs.resolve(written.from, link)
  if place is :file(_) | :unseen(_) and link.fragment is some(fragment) {
    return :part(place, fragment)
  }

  :place(place)
}

fn candidates_of(aims: [Aim]) -> List<Destination> {
  var candidates = Set<Destination>()
  for each in aims {
    match each {
      :clear(destination, _) => candidates.add(destination)
      :unclear(places) => candidates.extend(places)
    }
  }

  candidates.keys()
}
