// Works out which earlier page each current reference came from. A label only means something on
// its own page, and the same brackets may be a link in one sentence and plain text in the next.
import ./choice
import ./moves { Moves }
import ./references { Reference }
import ./surroundings { Likeness, Print, Surroundings }
import ./tree { Place, Tree }
import ./wording { max_repeats }

// By a current page's path, and then by where each reference's label is.
pub type Provenance { pages: Map<Text, Map<Int, List<Text>>> = Map() }

// Returns the earlier pages that a reference may have come from, which is none if it's new writing.
pub fn Provenance.sources(self, path: Str, reference: Reference) -> [Text] {
  @pages.get(path)?.get(reference.at) else []
}

// Where an earlier reference is looked for: where its section went, on the page that its section or
// page went to, or anywhere. It's found only once, unless it's `copied` anywhere.
type Scope = section | page | anywhere | copied

// The clues, from the strongest to the weakest, with how many words of evidence each needs.
table Clue         | scope: Scope | likeness: Likeness | least: Int {
  same_place       | :section     | :passage           | 0
  same_page        | :page        | :passage           | 0
  moved_passage    | :anywhere    | :passage           | 1
  kept_sentence    | :section     | :sentence          | 0
  shifted_sentence | :page        | :sentence          | 0
  moved_sentence   | :anywhere    | :sentence          | 1
  kept_lead_in     | :section     | :lead_in           | 2
  kept_follow_on   | :section     | :follow_on         | 2
  moved_lead_in    | :anywhere    | :lead_in           | 4
  moved_follow_on  | :anywhere    | :follow_on         | 4
  kept_words       | :section     | :own_words         | 1
  shifted_words    | :page        | :own_words         | 2
  copied_passage   | :copied      | :passage           | 5
  copied_sentence  | :copied      | :sentence          | 5
}

// A reference in either copy. An earlier one `is_found` once a current one is known to be it.
type Use { section: Place, at: Int, label: Text, around: Surroundings, is_found: Bool = false }

// The references that a clue can't tell apart, by their positions among the uses.
type Group { before: List<Int> = [], after: List<Int> = [] }

type Matcher { moves: read Moves, before: List<Use>, after: List<Use>, found: Provenance }

// This leaves out a label that no earlier page defined, or that only `unchanged` pages use.
pub fn find(earlier: Tree, current: Tree, unchanged: Set<Text>, moves: Moves) -> Provenance {
  labels = labels_to_trace(earlier, current, unchanged)
  var matcher = Matcher {
    moves,
    before: uses_in(earlier, labels),
    after: uses_in(current, labels),
    found: Provenance {},
  }

  for clue in Clue.all {
    if clue.scope is not :copied { matcher.follow(clue) }
  }

  // A sentence that was edited until it's like another page's is still its own page's.
  matcher.find_reworded()
  for clue in Clue.all {
    if clue.scope is :copied { matcher.follow(clue) }
  }

  matcher.found
}

fn labels_to_trace(earlier: Tree, current: Tree, unchanged: Set<Text>) -> Set<Text> {
  var defined = Set<Text>(), used = Set<Text>()
  for _, found in earlier.pages { defined.extend(found.definitions.keys()) }
  for path, found in current.pages {
    if unchanged.has(path) { continue }
    for paragraph in found.paragraphs {
      for reference in paragraph.references { used.add(reference.label) }
    }
  }

  used.intersection(defined)
}

fn uses_in(docs: Tree, labels: Set<Text>) -> List<Use> {
  var uses = List<Use>()
  for path, found in docs.pages {
    for paragraph in found.paragraphs {
      for reference in paragraph.references {
        if not labels.has(reference.label) { continue }
        uses.push(Use {
          section: tree.place_of(path, found, paragraph.section),
          at: reference.at,
          label: reference.label,
          around: Surroundings(paragraph, reference),
        })
      }
    }
  }

  uses
}

fn Matcher.follow(edit self, clue: Clue) {
  var groups = Map<(Place, Text, Print), Group>()
  for at, now in @after {
    if now.is_found { continue }
    print = now.around.print(clue.likeness, clue.least) else continue
    groups.get_or_insert((within(clue.scope, now.section), now.label, print), Group {}).after
      .push(at)
  }

  if groups.is_empty() { return }
  for at, was in @before {
    if was.is_found and clue.scope is not :copied { continue }
    print = was.around.print(clue.likeness, 0) else continue
    for home in @homes(clue.scope, was.section) {
      if edit groups.get((home, was.label, copy print)) is some(group) { group.before.push(at) }
    }
  }

  for _, group in groups { @settle(group, is_copy: clue.scope is :copied) }
}

// Takes each of the group's current references to be from any of its earlier ones' pages. But if
// there are more of them than there were, the rest are new, unless they're copies.
fn Matcher.settle(edit self, group: Group, is_copy: Bool) {
  sources: List<Text> = Set.of(group.before.map(at => "{@before[at].section.path()}")).keys()
  if sources.is_empty() or sources.size > max_repeats { return }
  count = if is_copy { group.after.size } else { group.before.size }
  for at in group.before.first_items(group.after.size) { @before[at].is_found = true }
  for at in group.after.first_items(count) {
    edit now = @after[at]
    now.is_found = true
    @found.pages.get_or_insert(now.section.path(), Map())[now.at] = sources
  }
}

// Finds those that are still in their section, and in much the same sentence, whatever their words.
fn Matcher.find_reworded(edit self) {
  var missing = Map<(Place, Text), List<Int>>()
  for at, was in @before {
    if was.is_found { continue }
    for home in @homes(:section, was.section) {
      missing.get_or_insert((home, was.label), []).push(at)
    }
  }

  for at in 0..@after.size {
    now = @after[at]
    if now.is_found { continue }
    edit others = missing.get((now.section, now.label)) else continue

    // With no limit, a long section that was rewritten would take quadratic time.
    position = others.first_items(max_repeats)
        .find_where(was => now.around.rewords(@before[was].around))
      else continue
    @settle(Group { before: [others.remove(position)], after: [at] }, is_copy: false)
  }
}

// Returns where, within a scope, the text of an earlier section may be now.
fn Matcher.homes(self, scope: Scope, section: Place) -> List<Place> {
  candidates = @moves.candidates_for(section)
  var places: List<Place> = match scope {
    :anywhere | :copied => [section]
    _ if choice.winner(candidates) is some(home) => [home]
    :section => candidates.filter(each => each.is_convincing).map(each => each.place)
    :page => choice.plausible(candidates)
  }

  if scope is :page and @moves.winner_for(:page(section.path())) is some(home) { places.push(home) }
  Set.of(places.map(place => within(scope, place))).keys()
}

// Returns what all the sections in one scope have in common.
fn within(scope: Scope, section: Place) -> Place {
  match scope {
    :section => section
    :page => :page(section.path())
    :anywhere | :copied => :folder("")
  }
}
