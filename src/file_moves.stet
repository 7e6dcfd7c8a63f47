// Works out where pictures and other files went, and whole folders. None of these has any wording.
import ./choice { Candidate }
import ./leads { convincing_share, notable_share }
import ./names
import ./tree { Fingerprint, Place, Tree }

// The same contents are convincing, and the same name decides between copies.
const contents_score = 100
const name_score = 35

pub fn find_files(earlier: Tree, current: Tree) -> Map<Place, List<Candidate>> {
  var by_contents = Map<Fingerprint, List<Text>>(), by_name = Map<Text, List<Text>>()
  for path, fingerprint in current.files {
    // A file that was there all along isn't where another one went.
    if earlier.files.get(path) == fingerprint { continue }
    if fingerprint.size > 0 { by_contents.get_or_insert(fingerprint, []).push(path) }
    by_name.get_or_insert(names.name_of(path), []).push(path)
  }

  var found = Map<Place, List<Candidate>>()
  for path, fingerprint in earlier.files {
    name = names.name_of(path)
    found[:file(path)] = if current.files.has(path) {
      [choice.certain(:file(path))]
    } else if by_contents.get(fingerprint) is some(copies) {
      copies.map(to => {
        score = contents_score + if names.name_of(to) == name { name_score } else { 0 }
        Candidate { place: :file(to), score, is_convincing: true }
      })
    } else {
      (by_name.get(name) else []).map(to => Candidate {
        place: :file(to),
        score: name_score,
        is_convincing: false,
      })
    }
  }

  found
}

// What was in a folder, and how much of that is now in each other folder under the same path.
type Tally { total: Int = 0, moved_to: Map<Text, Int> = Map() }

// `known` has the candidates for the earlier pages and files.
pub fn find_folders(
  earlier: Tree,
  current: Tree,
  known: Map<Place, List<Candidate>>,
) -> Map<Place, List<Candidate>> {
  var tallies = Map.of(earlier.folders.keys(), folder => (folder, Tally {}))
  for place, candidates in known {
    if place is :page(path) | :file(path) {
      count(edit tallies, path, choice.winner(candidates)?.path())
    }
  }

  var found = Map<Place, List<Candidate>>()
  for folder, tally in tallies {
    found[:folder(folder)] = if current.folders.has(folder) {
      [choice.certain(current.folder_place(folder))]
    } else {
      tally.moved_to.filter_map((to, moved) => {
        share = 100 * moved / tally.total
        if share < notable_share { return none }
        Candidate {
          place: current.folder_place(to),
          score: share,
          is_convincing: share > convincing_share,
        }
      })
    }
  }

  found
}

// If a/b/c.png is now x/b/c.png, that's a vote for a/b being x/b, and one for a being x.
fn count(edit tallies: Map<Text, Tally>, path: Str, destination: Str?) {
  var from = path, to = destination
  while not from.is_empty() {
    to = if to is some(at) and names.name_of(at) == names.name_of(from) {
      names.folder_of(at)
    } else {
      none
    }

    from = names.folder_of(from)
    edit tally = tallies.get(from) else panic("a file's folders are in its tree")
    tally.total += 1
    if to is some(folder) { tally.moved_to.increment(folder) }
  }
}
