// Works out where each place in the earlier copy went.
import ./choice { Candidate }
import ./drift { Trail }
import ./file_moves
import ./names
import ./page { Page }
import ./page_moves { PageMove }
import ./section_moves
import ./sections { Section }
import ./tree { Place, Tree }
import ./wording { Passage, Phrasebook }

pub type Moves {
  candidates: Map<Place, List<Candidate>>,
  inherited: Set<Place>,
  trails: Map<Place, Trail>,  // for pages and headings
  successors: Set<Place>,
}
  claim every place in @inherited { has_forebear(@candidates, place) }

// True if some earlier place clearly became `place`, or it's a copy of an earlier file or folder.
// Anything else is new writing, and so is an index page that only its folder leads to.
spec fn has_forebear(candidates: Map<Place, List<Candidate>>, place: Place) -> Bool {
  any was, found in candidates { is_heir(was, found, place) }
}

spec fn is_heir(was: Place, found: [Candidate], place: Place) -> Bool {
  is_copy = any each in found { each.is_convincing and each.place == place }
  match was {
    :file(_) => is_copy
    :folder(_) => is_copy and place is :folder(_)
    else => choice.winner(found) == place
  }
}

pub spec fn Moves.is_new_writing(self, place: Place) -> Bool {
  not has_forebear(@candidates, place)
}

// A tree's wording, page by page and section by section. Only a page's includes its headings, since
// a section's heading is weighed separately.
type Passages { pages: List<Passage> = [], sections: List<Passage> = [] }

pub fn find(earlier: Tree, current: Tree) -> Moves {
  var book = Phrasebook.new()
  before = read_passages(edit book, earlier)
  after = read_passages(edit book, current)
  pages = page_moves.find(earlier, current, book.compare(take before.pages, take after.pages))
  sections = book.compare(take before.sections, take after.sections)

  headings = section_moves.find(earlier, current, pages, sections)
  var candidates = take headings.candidates, trails = take headings.trails
  paths = current.pages.keys()
  for at, path in earlier.pages.keys() {
    candidates[:page(path)] = page_candidates(pages[at], paths)
    trails[:page(path)] = pages[at].trail
  }

  for place, found in file_moves.find_files(earlier, current) { candidates[place] = found }
  folders = file_moves.find_folders(earlier, current, candidates)
  for place, found in folders { candidates[place] = found }
  var inherited = Set<Place>()
  for place, found in candidates {
    // A folder's links go to its index page, but that page may be new writing.
    inherited.extend(
      heirs(place, found).filter(heir => place is not :folder(_) or heir is :folder(_))
    )
  }

  successors =
    trails.filter_map((was, trail) => trail.successor(choice.winner(candidates.get(was) else [])))
  Moves { candidates, inherited, trails, successors: Set.of(successors) }
}

// Returns the places that are known to have what `was` had. Each copy of a file's contents does.
fn heirs(was: Place, found: [Candidate]) -> List<Place> {
  if choice.winner(found) is some(place) { return [place] }
  if was is not :file(_) | :folder(_) { return [] }
  found.filter(each => each.is_convincing and each.place != was).map(each => each.place)
}

// Returns the places in the current folder that a place in the earlier copy may have become.
pub fn Moves.candidates_for(self, place: Place) -> [Candidate] { @candidates.get(place) else [] }

pub fn Moves.winner_for(self, place: Place) -> Place? { choice.winner(@candidates_for(place)) }

// Returns true if some place in the earlier copy clearly became this current one.
pub fn Moves.is_inherited(self, place: Place) -> Bool {
  claim if result { not @is_new_writing(place) }

  @inherited.has(place)
}

// Returns true if this current page or section is clearly an earlier one, by its wording.
pub fn Moves.is_successor(self, place: Place) -> Bool { @successors.has(place) }

// Returns the current places that have nearly all of an earlier one's wording.
pub fn Moves.new_homes(self, was: Place) -> [Place] { @trails.get(was)?.new_homes else [] }

// Returns true if nearly all of the wording of `was` is somewhere else than `here`.
pub fn Moves.has_left(self, was: Place, here: Place) -> Bool {
  @trails.get(was) is some(trail) and trail.has_left(here)
}

// Returns true if a link that led to `was`, and reaches `here`, has been parted from its wording.
// That has either moved, or is gone and another's has taken its place.
pub fn Moves.has_drifted(self, was: Place, here: Place) -> Bool {
  @trails.get(was) is some(trail)
    and (trail.has_left(here) or (trail.is_gone() and @is_successor(here)))
}

fn read_passages(edit book: Phrasebook, docs: Tree) -> Passages {
  var passages = Passages {}
  for _, found in docs.pages {
    var bodies = found.sections.map(section => book.read(section.body))
    headings = found.sections.map(section => book.read(section.heading))
    passages.pages.push(wording.union(headings + bodies))
    for at, section in found.sections {
      if section.kind is :holder and bodies[at].is_empty() {
        bodies[at] = book.read(file_names(found, section))
      }
    }

    passages.sections.append(bodies)
  }

  passages
}

// An anchor's holder that's only a picture is known by that file's name, as if it were one word.
fn file_names(found: Page, section: Section) -> Text {
  section.links
    .map(link => wording.split_words(names.name_of(found.url(link).utf8_lossy())).join(""))
    .join(" ")
}

fn page_candidates(move: PageMove, paths: [Text]) -> List<Candidate> {
  if move.stays is some(at) { return [choice.certain(:page(paths[at]))] }
  move.leads.map(lead => lead.candidate(:page(paths[lead.to])))
}
