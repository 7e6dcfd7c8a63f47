// Works out where an earlier definition should lead from the page that its references are now on.
import ./references { Definition }
import ./spelling { Written }
import ./target
import ./tree { Place, Tree }
import ./verdict { Survey }

pub type Destination =
  | place(Place)
  | part(Place, fragment: List<u8>)  // of something that isn't a page, as in manual.pdf#page=2
  | url(List<u8>)                    // as it's written, since it isn't relative

// A clear aim has the target that leads there.
pub type Aim = clear(Destination, target: List<u8>) | unclear(candidates: List<Destination>)

// Judges a definition from the earlier page `source`, as if it were a link that had come to `path`.
pub fn find(survey: Survey, path: Str, source: Str, definition: Definition) -> Aim {
  was = survey.earlier.pages.get(source) else panic("the definition is from there")
  (text, wrapping) = (was.written(definition.link), definition.link.site.wrapping)
  written = Written { from: path, text, wrapping }
  new_text: List<u8> = match verdict.judge_carried(survey, source, definition.link, written) {
    :untouched => text
    :mended(_, mended) => mended
    :left(_, places) => return :unclear(places.map(place => Destination.place(place)))
  }

  destination = destination_of(survey.current, Written { ..written, text: new_text })
    else panic("a broken link is mended or left")
  :clear(destination, new_text)
}

// Returns none if the link is broken.
pub fn destination_of(docs: Tree, written: Written) -> Destination? {
  link = target.parse(written.url()) else return :url(written.text)
  place = try docs.resolve(written.from, link)
  if place is :file(_) | :unseen(_) and link.fragment is some(fragment) {
    return :part(place, fragment)
  }

  :place(place)
}

pub fn candidates_of(aims: [Aim]) -> List<Destination> {
  var candidates = Set<Destination>()
  for each in aims {
    match each {
      :clear(destination, _) => candidates.add(destination)
      :unclear(places) => candidates.extend(places)
    }
  }

  candidates.keys()
}
