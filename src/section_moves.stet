// Works out where each section of the earlier copy went.
part anchor_moves, incumbents

import ./choice { Candidate }
import ./drift { Sighting, Trail }
import ./leads { Lead, Owners, convincing_share, notable_share }
import ./page_moves { PageMove }
import ./sections { Section }
import ./tree { Place, Tree }
import ./wording { Comparison, Percent, Span, has_phrase, max_repeats }

// The points for the same heading, and the most for being where the rest of the page went.
const heading_bonus = 35
const page_bonus = 40

// This is enough under the same heading, but not under another.
const subsections_share = 40

// Each round of telling namesakes apart can settle one more level of an outline, and there are at
// most six of headings, and one of holders.
const max_rounds = 7

// A tree's sections in one list, page after page. They're known by their positions in it.
type Outline {
  entries: List<Entry> = [],
  page_starts: List<Int> = [0],
  by_title: Map<Text, List<Int>> = Map(),
  by_page_and_title: Map<(Int, Text), List<Int>> = Map(),
  by_id: Map<Text, List<Int>> = Map(),
}

// A section's subsections, at any depth, come between it and `end`.
type Entry {
  place: Place,
  page: Int,
  title: Text,
  ids: List<Text>,
  parent: Int?,
  end: Int,
  has_body: Bool,
  is_held: Bool,  // it's an HTML anchor and what holds it
}

// Where an earlier page went. `twin` is the page that it became, if that has the very same
// headings.
type Home { shares: Map<Int, Percent>, stays: Int?, twin: Int? }

// A section's direct subsections, and the leads of those that have a clear destination.
type Subsections { count: Int = 0, winners: List<Lead> = [] }

// An earlier section's leads, before and after its destinations' other owners are allowed for.
type Settled {
  own: List<Lead> = [],
  distinct: List<Lead> = [],
  subsections: Subsections = Subsections {},
}

type Matcher { before: Outline, after: Outline, homes: List<Home> }

// What's found for each earlier heading.
pub data SectionMoves { candidates: Map<Place, List<Candidate>>, trails: Map<Place, Trail> }

pub fn find(earlier: Tree, current: Tree, pages: [PageMove], compared: Comparison) -> SectionMoves {
  before = outline_of(earlier)
  after = outline_of(current)
  homes = List.filled_by(pages.size, page => home_of(page, pages[page], before, after))
  matcher = Matcher { before, after, homes }

  var all_leads = List.filled_by(matcher.before.entries.size, from => {
    bearers = matcher.id_bearers(from).filter(to => matcher.is_together(from, to, compared))
    leads.gather(compared, from, matcher.namesakes(from) + bearers).map(lead => {
      weighed = matcher.weigh(from, matcher.credit_unchanged(from, lead, compared))
      matcher.credit_anchor(from, weighed, compared)
    })
  })

  // Once subsections have been told from their namesakes, so can the headings one level up.
  var settled = matcher.settle(all_leads, compared)
  for _ in 0..max_rounds {
    if not matcher.drop_leads_to_namesakes(edit all_leads, settled, compared) { break }
    settled = matcher.settle(all_leads, compared)
  }

  var found = SectionMoves { candidates: Map(), trails: Map() }
  for from, entry in reverse matcher.before.entries {
    if entry.place is not :heading(_, _) { continue }
    Settled { own, distinct, subsections } = settled[from]
    kept = matcher.narrow(from, distinct)
    suspects = matcher.suspects(own, kept, subsections)
    found.trails[entry.place] = matcher.trail_of(from, suspects, subsections, compared)
    found.candidates[entry.place] = if kept.is_empty() {
      matcher.scattered(subsections)
    } else {
      kept.map(lead => matcher.candidate(lead))
    }
  }

  found
}

fn Matcher.settle(self, all_leads: [List<Lead>], compared: Comparison) -> List<Settled> {
  owners = leads.find_owners(all_leads)

  // Going backward settles a section's subsections before the section itself.
  var settled = List.filled(all_leads.size, Settled {})
  for from, entry in reverse @before.entries {
    own = @with_subsections(from, all_leads[from], settled[from].subsections)
    distinct = @join_parts(from, leads.discount(own, from, owners, compared), owners)
    if entry.parent is some(parent) {
      kept = @narrow(from, distinct)
      edit siblings = settled[parent].subsections
      siblings.count += 1
      if choice.winner(kept.map(lead => @candidate(lead))) is not none {
        siblings.winners.push(kept.max_by(lead => lead.score()) else panic("one won"))
      }
    }

    settled[from].own = own
    settled[from].distinct = distinct
  }

  settled
}

fn outline_of(docs: Tree) -> Outline {
  var outline = Outline {}
  for path, found in docs.pages {
    page = outline.page_starts.size - 1
    start = outline.entries.size
    for at, section in found.sections {
      outline.entries.push(Entry {
        place: tree.place_of(path, found, at),
        page,
        title: section.title,
        ids: section.ids,
        parent: section.parent.map(parent => start + parent),
        end: start + at + 1,
        has_body: has_body(found.sections[at..]),
        is_held: section.kind is :holder,
      })

      for id in section.ids { outline.by_id.get_or_insert(id, []).push(start + at) }
      if section.title.is_empty() { continue }
      outline.by_title.get_or_insert(section.title, []).push(start + at)
      outline.by_page_and_title.get_or_insert((page, section.title), []).push(start + at)
    }

    outline.page_starts.push(outline.entries.size)
  }

  for at in reverse 0..outline.entries.size {
    parent = outline.entries[at].parent else continue
    outline.entries[parent].end = max(outline.entries[parent].end, outline.entries[at].end)
  }

  outline
}

// Returns false if the first section has no text, or most of that is held by HTML anchors.
fn has_body(sections: [Section]) -> Bool {
  var held = 0
  for below in sections[1..] {
    if sections[0].kind is :holder or below.kind is not :holder { break }
    held += below.body.trim().size
  }

  sections[0].body.trim().size > held
}

fn Outline.with_subsections(self, section: Int) -> Span {
  Span { start: section, end: @entries[section].end }
}

fn Outline.titles(self, page: Int) -> List<Text> {
  @entries[@page_starts[page]..@page_starts[page + 1]].map(entry => entry.title)
}

fn home_of(page: Int, move: PageMove, before: Outline, after: Outline) -> Home {
  var shares = Map.of(move.leads.filter(lead => not lead.is_taken), lead => (lead.to, lead.share))
  if move.stays is some(at) { shares[at] = 100 }
  best =
    move.stays else move.leads.filter(lead => lead.is_convincing()).max_by(lead => lead.score())?.to
  twin = if best is some(at) and before.titles(page) == after.titles(at) { best } else { none }
  Home { shares, stays: move.stays, twin }
}

// Returns the section in the same position on the page's twin.
fn Matcher.counterpart(self, from: Int) -> Int? {
  page = @before.entries[from].page
  @after.page_starts[try @homes[page].twin] + from - @before.page_starts[page]
}

// Returns the sections with the same heading. If it's a common one, that's only those near home.
fn Matcher.namesakes(self, from: Int) -> List<Int> {
  entry = @before.entries[from]
  everywhere = @after.by_title.get(entry.title) else return []
  if everywhere.size <= max_repeats { return copy everywhere }

  var near = List<Int>()
  if @counterpart(from) is some(at) { near.push(at) }
  for page, _ in @homes[entry.page].shares {
    if @after.by_page_and_title.get((page, entry.title)) is some(here)
        and here.size <= max_repeats {
      near.extend(here)
    }
  }

  near
}

// A short or formulaic section has too little wording of its own to be convincing. But it's enough
// if it's unchanged, and is where its page went.
fn Matcher.credit_unchanged(self, from: Int, lead: Lead, compared: Comparison) -> Lead {
  is_near_home = @homes[@before.entries[from].page].shares.get(@after.entries[lead.to].page)
      is some(share)
    and share >= notable_share
  if not is_near_home or not compared.is_identical(from, lead.to) { return lead }
  Lead { ..lead, share: max(lead.share, convincing_share) }
}

fn Matcher.weigh(self, from: Int, lead: Lead) -> Lead {
  before = @before.entries[from]
  after = @after.entries[lead.to]
  home = @homes[before.page]

  // If no heading on the page has changed, position tells the repeated ones apart.
  is_other_repeat = home.twin == after.page and @counterpart(from) != lead.to
  has_same_heading =
    before.title == after.title and not before.title.is_empty() and not is_other_repeat
  page_share = home.shares.get(after.page) else 0
  bonus = page_bonus * page_share / 100 + if has_same_heading { heading_bonus } else { 0 }
  Lead { ..lead, has_same_heading, is_at_home: page_share >= convincing_share, bonus }
}

// A heading that has no wording of its own goes where its subsections went. If it does have some,
// they can only support its claim.
fn Matcher.with_subsections(self, from: Int, own: [Lead], subsections: Subsections) -> List<Lead> {
  has_body = @before.entries[from].has_body
  var votes = Map<Int, Int>(), holders = Set<Int>()
  for winner in subsections.winners {
    if @after.entries[winner.to].parent is some(parent) { votes.increment(parent) }

    // Under another heading, a subsection may have been renamed, or folded into this section.
    if not winner.has_same_heading and not has_body {
      votes.increment(winner.to)
      holders.add(winner.to)
    }
  }

  full_share = if has_body { subsections_share } else { 100 }
  var found = Map.of(own, lead => (lead.to, lead))
  for to, count in votes {
    share = full_share * count / subsections.count
    if share < notable_share { continue }
    edit lead = found.get_or_insert(to, @weigh(from, Lead { to }))
    lead.share = max(lead.share, share)
    lead.has_subsections = true
    lead.holds_subsections = holders.has(to)
  }

  found.values()
}

// Wording that's been given subheadings is still under its own heading, so it counts for that.
fn Matcher.join_parts(self, from: Int, found: [Lead], owners: Map<Int, Owners>) -> List<Lead> {
  own = found.filter(
    lead => lead.has_same_heading and (owners.get(lead.to)?.best.from else from) == from
  )
  var wholes = Map.of(own, lead => (lead.to, lead))
  var others = List<Lead>()
  for lead in found {
    if wholes.has(lead.to) { continue }
    if not lead.has_same_heading and @after.nearest_above(lead.to, wholes) is some(above) {
      edit whole = wholes.get(above) else panic("it was found there")
      whole.share = min(whole.share + lead.share, 100)
    } else {
      others.push(lead)
    }
  }

  wholes.values() + others
}

fn Outline.nearest_above(self, section: Int, among: Map<Int, Lead>) -> Int? {
  parent = try @entries[section].parent
  if among.has(parent) { parent } else { @nearest_above(parent, among) }
}

// If a heading is gone and its subsections live on, a person can choose among those.
fn Matcher.scattered(self, subsections: Subsections) -> List<Candidate> {
  subsections.winners.reversed().map(winner => @candidate(Lead { to: winner.to }))
}

fn Matcher.candidate(self, lead: Lead) -> Candidate {
  lead.candidate(@after.entries[lead.to].place)
}

fn Matcher.narrow(self, from: Int, take found: List<Lead>) -> List<Lead> {
  if found.first_where(lead => @stays(from, lead)) is some(lead) { return [lead] }
  if @before.entries[from].is_held { narrow_anchor(found) } else { found }
}

// A section that's still at its address with most of its wording hasn't moved, even if it was
// copied.
fn Matcher.stays(self, from: Int, lead: Lead) -> Bool {
  before = @before.entries[from]
  after = @after.entries[lead.to]
  @homes[before.page].stays == after.page
    and before.place == after.place
    and lead.share >= convincing_share
    and not lead.is_taken
}

// Returns the leads to where a section's wording may be. The heading that its subsections are now
// under is one, even if an earlier namesake has the better claim to that.
fn Matcher.suspects(self, own: [Lead], kept: [Lead], subsections: Subsections) -> List<Lead> {
  parents = Set.of(subsections.winners.filter_map(winner => @after.entries[winner.to].parent))
  var found = kept.filter(lead => not lead.is_taken) + own.filter(lead => parents.has(lead.to))
  found.sort_by(lead => lead.to)
  found.dedup_by(lead => lead.to)
  found
}

fn Matcher.trail_of(
  self,
  from: Int,
  suspects: [Lead],
  subsections: Subsections,
  compared: Comparison,
) -> Trail {
  // This is the usual case, and measuring the subsections wouldn't change it.
  if suspects is [lead] and lead.portion is some(own) and own >= drift.moved_portion {
    place = @after.entries[lead.to].place
    sighting = Sighting { place, own, whole: own, is_version: lead.is_version(from, compared) }
    return drift.follow([sighting], lives_on: true)
  }

  span = @before.with_subsections(from)
  is_leaf = span.end == from + 1
  phrases = compared.earlier_wording(span)
  own_phrases = compared.earlier_wording(Span { start: from, end: from + 1 })

  // A section that has the heading itself among its subsections isn't another place.
  var enclosing = Set<Int>()
  for lead in suspects {
    if lead.has_same_heading { enclosing.extend(@after.all_above(lead.to)) }
  }

  sightings = suspects.filter_map(lead => {
    to = @after.with_subsections(lead.to)
    measured = if is_leaf and to.end == lead.to + 1 { lead.portion } else { none }
    whole = try (measured else compared.portion(phrases, to))
    own = if is_leaf { whole } else { compared.portion(own_phrases, to) else whole }
    Sighting {
      place: @after.entries[lead.to].place,
      own,
      whole,
      is_version: lead.is_version(from, compared),
      may_be_home: not enclosing.has(lead.to),
    }
  })

  // A section whose wording is all boilerplate has no sightings, and goes by its score.
  is_matched = sightings.is_empty() and suspects.any(lead => lead.is_convincing())
  drift.follow(sightings, lives_on: is_matched or not subsections.winners.is_empty())
}

fn Outline.all_above(self, section: Int) -> List<Int> {
  parent = @entries[section].parent else return []
  @all_above(parent) + [parent]
}
