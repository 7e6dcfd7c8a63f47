// Works out what a link was written to mean. A relative link makes sense only from the page that it
// was written on, and it may since have been carried to another folder.
part proofs/origins

import ./choice
import ./link_syntax { Link }
import ./moves { Moves }
import ./page { Page }
import ./rules
import ./spelling { Form }
import ./target { Target }
import ./tree { Place, Tree }

// A place in the earlier copy, and how the link named it.
pub data Meaning { place: Place, form: Form }

// What can be recognized of a link after it has been carried elsewhere.
pub data Mark { words: Text, url: List<u8> }

// A link in a section of a current page, or just on the page if it's not known where.
pub data Placed { section: Place, mark: Mark }

// How well a current place stands for what an earlier link led to.
pub type Fit =
  | plausible(Place)  // It's a match, if only by its heading, so a link to it isn't changed.
  | faithful(Place)   // The wording is there, or hasn't drifted off, so there's nothing to report.

pub type Origins {
  earlier: read Tree,
  moves: read Moves,
  // What the earlier links meant, by the section and the page that each was clearly carried to.
  // The list is empty for one that was already broken.
  carried: Map<Place, Map<Mark, List<Meaning>>> = Map(),
  // For each current page, and by a link's words, where those carried to it may rightly lead.
  fitting: Map<Text, Map<Text, Set<Fit>>> = Map(),
  // What they meant wherever they were, or none if they disagree.
  anywhere: Map<Mark, Meaning?> = Map(),
  // The earlier pages that each current page has wording from, and the targets on those.
  sources: Map<Text, Set<Text>> = Map(),
  urls: Map<Text, Set<List<u8>>> = Map(),
  // The links that were carried to each current page, in their earlier order.
  arrivals: Map<Text, List<Placed>> = Map(),
}

pub fn trace_links(earlier: Tree, moves: Moves) -> Origins {
  claim result.is_true_to(earlier, moves)

  var origins = Origins { earlier, moves }
  for path, found in earlier.pages {
    invariant identical(origins.earlier, earlier) and identical(origins.moves, moves)
    invariant origins.invents_nothing(earlier)
    invariant every done, page in earlier.pages {
      _rest.has(done)
        or every at in 0..page.sections.size { origins.knows(earlier, moves, done, page, at) }
    }

    spec before = origins
    origins.add_source(path, moves.candidates_for(:page(path)))
    page_home = moves.winner_for(:page(path))
    for at in 0..found.sections.size {
      invariant identical(origins.earlier, earlier) and identical(origins.moves, moves)
      invariant origins.invents_nothing(earlier) and origins.extends(before)
      invariant every done in 0..at { origins.knows(earlier, moves, path, found, done) }

      candidates = moves.candidates_for(tree.place_of(path, found, at))
      origins.add_source(path, candidates)

      var homes = Set<Place>()
      if page_home is some(home) { homes.add(home) }
      if choice.winner(candidates) is some(home) { homes.extend([home, :page(home.path())]) }
      origins.add_links(path, found, at, homes)
    }
  }

  origins
}

// Knows of just one link, as if it had been carried from the earlier page `source` to `home`.
pub fn trace_one(earlier: Tree, moves: Moves, source: Str, link: Link, home: Place) -> Origins {
  found = earlier.pages.get(source) else panic("the link is from there")
  var origins = Origins { earlier, moves }
  origins.add_link(source, found, link, Set.of([home]))
  origins
}

// True if each earlier link is known wherever it clearly went, and no other link is known at all.
pub spec fn Origins.is_true_to(self, earlier: Tree, moves: Moves) -> Bool {
  @invents_nothing(earlier) and every from: Text, words: Text, here: Fit {
    if rules.was_meant(earlier, moves, from, words, here) { @fits(from, words, here) }
  }
}

spec fn Origins.invents_nothing(self, earlier: Tree) -> Bool {
  every mark: Mark {
    if @has_seen(mark) { rules.is_old(earlier, mark.words, mark.url) }
  }
}

fn Origins.add_source(edit self, path: Str, candidates: [choice.Candidate]) {
  for candidate in choice.contenders(candidates) {
    @sources.get_or_insert(candidate.place.path(), Set()).add(path)
  }
}

fn Origins.add_links(edit self, path: Str, found: Page, section: Int, homes: Set<Place>) {
  claim identical(@earlier, old @earlier) and identical(@moves, old @moves) and @extends(old self)
  claim every mark, _ in @anywhere {
    (old @anywhere).has(mark) or rules.has_link(found, mark.words, mark.url)
  }

  claim every link in found.sections[section].links { @fits_in(homes, path, found, link) }

  for at, link in found.sections[section].links {
    invariant every done in 0..at {
      @fits_in(homes, path, found, found.sections[section].links[done])
    }

    @add_link(path, found, link, homes)
  }
}

fn Origins.add_link(edit self, path: Str, found: Page, link: Link, homes: Set<Place>) {
  mark = Mark { words: link.words, url: found.url(link) }
  @add_arrival(homes, mark)
  meaning = @meaning_from(path, target.parse(mark.url) else return)
  @urls.get_or_insert(path, Set()).add(mark.url)
  edit agreed = @anywhere.get_or_insert(mark, meaning)
  if agreed != meaning { agreed = none }
  for home in homes {
    edit meanings = @carried.get_or_insert(home, Map()).get_or_insert(mark, [])
    if meaning is some(known) { meanings.push_unique(known) }
  }

  if meaning is some(known) { @add_fitting(homes, mark.words, @successors(known.place)) }
}

fn Origins.add_arrival(edit self, homes: Set<Place>, mark: Mark) {
  for home in homes {
    :page(path) = home else continue
    section = homes.keys().first_where(each => each is :heading(on, _) and on == path) else home
    @arrivals.get_or_insert(path, []).push(Placed { section, mark })
  }
}

// Returns where a link that led to `was` may rightly lead now.
fn Origins.successors(self, was: Place) -> List<Fit> {
  claim every now: Fit {
    if rules.became(@moves, was, now) { result.has(now) }
  }

  var places = choice.plausible(@moves.candidates_for(was))
  if was is :unseen(_) { places.push(was) }
  faithful = places.filter(place => not @moves.has_drifted(was, place)) + @moves.new_homes(was)
  places.map(place => Fit.plausible(place)) + faithful.map(place => Fit.faithful(place))
}

fn Origins.add_fitting(edit self, homes: Set<Place>, words: Str, places: [Fit]) {
  claim @extends(old self)
  claim every home in homes {
    every here in places { @fits(home.path(), words, here) }
  }

  for home in homes {
    @fitting.get_or_insert(home.path(), Map()).get_or_insert(words, Set()).extend(places)
  }
}

fn Origins.meaning_from(self, path: Str, link: Target) -> Meaning? {
  place = try @earlier.resolve(path, link)
  Meaning { place, form: spelling.form_of(link, place) }
}

// Returns what the link meant, if it was clearly carried to this section or its page unchanged.
pub fn Origins.carried_meanings(self, section: Place, mark: Mark) -> List<Meaning>? {
  @carried.get(section)?.get(mark) else @carried.get(:page(section.path()))?.get(mark)
}

// Returns true if a link with these words was carried to the page, and may have meant `place`.
pub fn Origins.fits(self, path: Str, words: Str, place: Fit) -> Bool {
  @fitting.get(path)?.get(words) is some(places) and places.has(place)
}

pub fn Origins.arrivals_at(self, path: Str) -> [Placed] { @arrivals.get(path) else [] }

// If a link in `section` is as it was, but reaches `here` and not its wording, returns where that
// is, which is nowhere if it was deleted.
pub fn Origins.find_drift(
  self,
  from: Str,
  section: Place,
  mark: Mark,
  here: Place,
) -> List<Place>? {
  claim if result is not none {
    @has_seen(mark)
      and not (@fits(from, mark.words, :plausible(here))
        and @fits(from, mark.words, :faithful(here)))
  }

  is_right = @fits(from, mark.words, :plausible(here)) and @fits(from, mark.words, :faithful(here))
  if is_right or here is :unseen(_) or not @has_seen(mark) { return none }

  meanings = try @carried_meanings(section, mark)
  if meanings.is_empty() or not meanings.all(each => @moves.has_drifted(each.place, here)) {
    return none
  }

  var homes = Set<Place>()
  for meaning in meanings { homes.extend(@moves.new_homes(meaning.place)) }
  homes.keys()
}

// Returns true if some earlier link had these words and this target.
pub fn Origins.has_seen(self, mark: Mark) -> Bool { @anywhere.has(mark) }

// Like `carried_meanings`, but settles for the same target on any source of this page's wording.
pub fn Origins.inherited_meanings(
  self,
  section: Place,
  mark: Mark,
  link: Target,
) -> List<Meaning>? {
  if @carried_meanings(section, mark) is some(meanings) { return meanings }
  pages = @sources_of(section.path())
    .filter(source => @urls.get(source) is some(urls) and urls.has(mark.url))
  if pages.is_empty() { none } else { @meanings_from(pages, link) }
}

// Returns all that a broken link in `section` may mean, by the best evidence that there is.
pub fn Origins.meanings(
  self,
  current: Tree,
  section: Place,
  mark: Mark,
  link: Target,
) -> List<Meaning> {
  if @inherited_meanings(section, mark, link) is some(meanings) { return meanings }

  // It's new, or came with a scrap of text. It may still have been written for the old layout.
  path = section.path()
  var meanings = @meanings_from(@sources_of(path) + [path], link)
  if @anywhere.get(mark) is some(some(meaning)) { meanings.push_unique(meaning) }

  // Or someone has corrected its path, but not its fragment.
  if current.locate(path, link) is some(:page(named)) and link.fragment is some(fragment) {
    for source in @sources_of(named) {
      place = @earlier.find_anchor(source, target.decode(fragment)) else continue
      meanings.push_unique(Meaning { place, form: spelling.form_of(link, :page(named)) })
    }
  }

  meanings
}

// Returns the earlier pages that a current page has wording from.
pub fn Origins.sources_of(self, path: Str) -> List<Text> { @sources.get(path)?.keys() else [] }

fn Origins.meanings_from(self, paths: [Text], link: Target) -> List<Meaning> {
  Set.of(paths.filter_map(path => @meaning_from(path, link))).keys()
}
