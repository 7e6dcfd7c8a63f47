// Works out where pictures and other files went, and whole folders. None of these has any wording.
import ./choice { Candidate }
import ./leads { convincing_share, notable_share }
import ./names
import ./tree { Fingerprint, Place, Tree }
import ./wording { max_repeats }

// The same contents are convincing, and the same name decides between copies.
const contents_score = 100
const name_score = 35

// With no limit, folders that all have the same icon would cost the square of their number.
type Shortlist = List<Candidate> where it.size <= 2 * max_repeats + 1

// The files that are new at their paths. One that was there all along isn't where another one went.
type Arrivals {
  by_contents: Map<Fingerprint, List<Text>> = Map(),
  by_name: Map<Text, List<Text>> = Map(),
  by_both: Map<(Fingerprint, Text), List<Text>> = Map(),
}

pub fn find_files(earlier: Tree, current: Tree) -> Map<Place, Shortlist> {
  var arrivals = Arrivals {}, departed = Set<Fingerprint>()
  for path, fingerprint in current.files {
    if earlier.files.get(path) != fingerprint { arrivals.add(path, fingerprint) }
  }

  for path, fingerprint in earlier.files {
    if current.files.get(path) != fingerprint { departed.add(fingerprint) }
  }

  var found = Map<Place, Shortlist>()
  for path, fingerprint in earlier.files {
    name = names.name_of(path)
    copies = arrivals.copies_of(name, fingerprint)
    found[:file(path)] = match current.files.get(path) {
      some(now) if now == fingerprint or copies.is_empty() => [choice.certain(:file(path))]
      // What has its path may be a new version of it, unless that moved there from another path.
      some(now) if not departed.has(now) => copies + [convincing(path, name_score)]
      _ if not copies.is_empty() => copies
      else => arrivals.namesakes(name)
    }
  }

  found
}

fn Arrivals.add(edit self, path: Str, fingerprint: Fingerprint) {
  name = "{names.name_of(path)}"
  @by_name.get_or_insert(name, []).push(path)
  if fingerprint.size == 0 { return }
  @by_contents.get_or_insert(fingerprint, []).push(path)
  @by_both.get_or_insert((fingerprint, name), []).push(path)
}

// Those that are left out tie with some that aren't, or lose to them, so no winner is changed.
fn Arrivals.copies_of(self, name: Str, fingerprint: Fingerprint) -> List<Candidate> {
  same: [Text] = @by_both.get((fingerprint, "{name}")) else []
  all: [Text] = @by_contents.get(fingerprint) else []
  renamed = all.first_items(max_repeats).filter(to => names.name_of(to) != name)
  same.first_items(max_repeats).map(to => convincing(to, name_score))
    + renamed.map(to => convincing(to, 0))
}

fn convincing(path: Str, bonus: Int) -> Candidate {
  Candidate { place: :file(path), score: contents_score + bonus, is_convincing: true }
}

// A name that many files have is no evidence.
fn Arrivals.namesakes(self, name: Str) -> List<Candidate> {
  paths: [Text] = @by_name.get(name) else []
  if paths.size > max_repeats { return [] }
  paths.map(to => Candidate { place: :file(to), score: name_score, is_convincing: false })
}

// What was in a folder, and how much of that is now in each folder under the same path.
type Tally { total: Int = 0, moved_to: Map<Text, Int> = Map() }

// Returns the other folders that have most of what was in `folder`.
fn Tally.heirs(self, folder: Str) -> List<Text> {
  @moved_to.keys().filter(to => to != folder and @share(to) > convincing_share)
}

fn Tally.share(self, folder: Str) -> Int { 100 * (@moved_to.get(folder) else 0) / @total }

// `known` has the candidates for the earlier pages and files.
pub fn find_folders(
  earlier: Tree,
  current: Tree,
  known: Map<Place, List<Candidate>>,
) -> Map<Place, List<Candidate>> {
  var tallies = Map.of(earlier.folders.keys(), folder => (folder, Tally {}))
  for place, candidates in known {
    if place is :page(path) | :file(path) {
      best = choice.contenders(candidates).filter(each => each.is_convincing)

      // So long a list may have been cut short, and would then favor the first few folders.
      votes: [Candidate] = if best.size < max_repeats { best } else { [] }
      count(edit tallies, path, votes.map(each => each.place.path()))
    }
  }

  var taken_over = Set<Text>()
  for folder, tally in tallies { taken_over.extend(tally.heirs(folder)) }

  var found = Map<Place, List<Candidate>>()
  for folder, tally in tallies {
    is_there = current.folders.has(folder)
    if is_there and tally.heirs(folder).is_empty() {
      found[:folder(folder)] = [choice.certain(current.folder_place(folder))]
      continue
    }

    var shares = Map.of(tally.moved_to.keys(), to => (to, tally.share(to)))

    // Its path is as good a claim as its files, unless another folder's have moved in.
    if is_there and not taken_over.has(folder) { shares[folder] = 100 }
    found[:folder(folder)] = shares.filter_map((to, share) => {
      if share < notable_share { return none }
      Candidate {
        place: current.folder_place(to),
        score: share,
        is_convincing: share > convincing_share,
      }
    })
  }

  found
}

// If a/b/c.png is now x/b/c.png, that's a vote for a/b being x/b, and one for a being x.
fn count(edit tallies: Map<Text, Tally>, path: Str, take destinations: List<Str>) {
  var from = path
  while not from.is_empty() {
    destinations.retain(to => names.name_of(to) == names.name_of(from))
    destinations = destinations.map(to => names.folder_of(to))
    from = names.folder_of(from)
    edit tally = tallies.get(from) else panic("a file's folders are in its tree")
    tally.total += 1
    for folder in destinations { tally.moved_to.increment(folder) }
  }
}
