// Recognizes a link that had drifted, once someone has corrected it. That takes care, because it
// may then look just like another earlier link on its page, whose own destination has moved on.
import ./origins { Mark, Origins, Placed }
import ./page { Page }
import ./tree { Place, Tree }

// The corrections on each page that has any.
pub type Corrections { pages: Map<Text, Corrected> = Map() }

type Corrected {
  replaced: Set<Mark> = Set(),               // the drifted links that the page now has fewer of
  destinations: Set<(Text, Place)> = Set(),  // their words, with where they may lead now
}

pub fn Corrections.new() -> Corrections { Corrections {} }

pub fn find(current: Tree, origins: Origins) -> Corrections {
  var corrections = Corrections {}
  for path, found in current.pages {
    before = origins.arrivals_at(path)
    var drifted = Map<Mark, List<Place>>()
    for link in before {
      here = current.reached(path, link.mark.url) else continue
      drifted[link.mark] = origins.find_drift(path, link.section, link.mark, here) else continue
    }

    if drifted.is_empty() { continue }
    after = links_on(path, found, Set.of(before.map(link => link.section)))
    corrections.pages[path] = compare(current, path, before, after, drifted)
  }

  corrections
}

// A link counts as just on the page, unless it's in one of `sections`.
fn links_on(path: Str, found: Page, sections: Set<Place>) -> List<Placed> {
  var links = List<Placed>()
  for at, each in found.sections {
    place = tree.place_of(path, found, at)
    section: Place = if sections.has(place) { place } else { :page(path) }
    for link in each.links {
      links.push(Placed { section, mark: Mark { words: link.words, url: found.url(link) } })
    }
  }

  links
}

// `drifted` has the candidates of each link in `before` that would have drifted if left alone.
fn compare(
  current: Tree,
  path: Str,
  before: [Placed],
  after: [Placed],
  drifted: Map<Mark, List<Place>>,
) -> Corrected {
  var corrected = Corrected {}, losses = Map<Mark, Int>()
  for link in before { losses.increment(link.mark) }
  for link in after { losses.get_or_insert(link.mark, 0) -= 1 }
  for mark, candidates in drifted {
    if losses.get(mark) is some(count) and count > 0 {
      corrected.replaced.add(mark)
      for place in candidates { corrected.destinations.add((mark.words, place)) }
    }
  }

  // A correction to any other place is known by its position among its section's links that have
  // the same words.
  groups = after.group_by(link => (link.section, link.mark.words))
  for key, was in before.group_by(link => (link.section, link.mark.words)) {
    now = groups.get(key) else continue
    if now.size != was.size { continue }
    for at, link in was {
      if not drifted.has(link.mark) or now[at] == link { continue }
      here = current.reached(path, now[at].mark.url) else continue
      corrected.destinations.add((link.mark.words, here))
    }
  }

  corrected
}

// Returns true if this link on the page at `from` may be a correction.
pub fn Corrections.includes(self, current: Tree, from: Str, mark: Mark) -> Bool {
  @pages.get(from) is some(corrected)
    and current.reached(from, mark.url) is some(here)
    and corrected.destinations.has((copy mark.words, here))
}

// Returns true if the next run would miss a correction, were this link on the page at `from`.
pub fn Corrections.is_undone_by(self, from: Str, mark: Mark) -> Bool {
  @pages.get(from) is some(corrected) and corrected.replaced.has(mark)
}
