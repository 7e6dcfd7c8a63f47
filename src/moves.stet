// Works out where each place in the earlier copy went.
import ./choice { Candidate }
import ./page { Page }
import ./page_moves { PageMove }
import ./tree { Place, Tree }
import ./wording { Passage, Phrasebook }

pub type Moves { candidates: Map<Place, List<Candidate>> }

pub fn find(earlier: Tree, current: Tree) -> Moves {
  var book = Phrasebook.new()
  before = earlier.pages.map((_, found) => read_page(edit book, found))
  after = current.pages.map((_, found) => read_page(edit book, found))
  pages = page_moves.find(earlier, current, book.compare(before, after))

  var candidates = Map<Place, List<Candidate>>()
  paths = current.pages.keys()
  for at, path in earlier.pages.keys() {
    candidates[:page(path)] = page_candidates(pages[at], paths)
  }

  Moves { candidates }
}

// Returns the places in the current folder that a place in the earlier copy may have become.
pub fn Moves.candidates_for(self, place: Place) -> [Candidate] { @candidates.get(place) else [] }

fn read_page(edit book: Phrasebook, found: Page) -> Passage {
  wording.union(found.sections.flat_map(section => [
    book.read(section.heading),
    book.read(section.body),
  ]))
}

fn page_candidates(move: PageMove, paths: [Text]) -> List<Candidate> {
  if move.stays is some(at) { return [choice.certain(:page(paths[at]))] }
  move.leads.map(lead => lead.candidate(:page(paths[lead.to])))
}
