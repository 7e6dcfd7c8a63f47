// Recognizes a reported link once someone has corrected it. That takes care, because it may then
// look just like another earlier link on its page, whose own destination has moved on.
import ./origins { Mark }
import ./page { Page }
import ./tree { Place, Tree }

// The earlier links that may be reported with candidates where they wouldn't otherwise fit, by the
// page that they were carried to.
pub type Watchlist { pages: Map<Text, Map<Mark, Watched>> = Map() }

type Watched { copies: Int = 0, candidates: Set<Place> = Set() }

// The watched links that a page has fewer of than it had, and their labels with their candidates.
pub type Corrections {
  replaced: Set<(Text, Mark)> = Set(),
  destinations: Set<(Text, Text, Place)> = Set(),
}

pub fn Watchlist.new() -> Watchlist { Watchlist {} }

pub fn Watchlist.add(edit self, homes: Set<Place>, mark: Mark, candidates: [Place]) {
  if candidates.is_empty() { return }
  for home in homes {
    :page(path) = home else continue
    edit watched = @pages.get_or_insert(path, Map()).get_or_insert(mark, Watched {})
    watched.copies += 1
    watched.candidates.extend(candidates)
  }
}

pub fn find(watchlist: Watchlist, current: Tree) -> Corrections {
  var corrections = Corrections {}
  for path, links in watchlist.pages {
    copies = count_links(current.pages.get(path) else panic("a link is carried to a current page"))
    for mark, watched in links {
      if (copies.get(mark) else 0) >= watched.copies { continue }
      corrections.replaced.add((path, mark))
      for place in watched.candidates { corrections.destinations.add((path, mark.label, place)) }
    }
  }

  corrections
}

fn count_links(found: Page) -> Map<Mark, Int> {
  var copies = Map<Mark, Int>()
  for section in found.sections {
    for link in section.links {
      copies.increment(Mark { label: link.label, url: found.url(link) })
    }
  }

  copies
}

// Returns true if a link with this label on the page at `from` may have been corrected to `here`.
pub fn Corrections.leads_to(self, from: Str, label: Str, here: Place) -> Bool {
  @destinations.has((from, label, here))
}

// Returns true if writing this link on the page at `from` would hide a correction from the next
// run.
pub fn Corrections.is_undone_by(self, from: Str, mark: Mark) -> Bool {
  @replaced.has((from, copy mark))
}
