// Works out where each section of the earlier copy went.
part anchor_moves, incumbents, section_trails

import ./choice { Candidate }
import ./drift { Sighting, Trail }
import ./leads { Lead, Owners, convincing_share, notable_share }
import ./outline { Outline }
import ./page_moves { PageMove }
import ./tree { Place, Tree }
import ./wording { Comparison, Percent, Span, has_phrase, max_repeats }

// The points for the same heading, and the most for being where the rest of the page went.
const heading_bonus = 35

const page_bonus = 40

// This is enough under the same heading, but not under another.
const subsections_share = 40

// Where an earlier page went. `twin` is the page that it became, if that has the very same
// headings.
type Home { shares: Map<Int, Percent>, stays: Int?, twin: Int? }

// A section's direct subsections, and the leads of those that have a clear destination.
type Subsections { count: Int = 0, winners: List<Lead> = [] }

// An earlier section's leads, before and after its destinations' other owners are allowed for.
type Settled {
  own: List<Lead> = [],
  distinct: List<Lead> = [],
  subsections: Subsections = Subsections {},
}

type Matcher { before: Outline, after: Outline, homes: List<Home>, compared: read Comparison }

// What's found for each earlier heading.
pub data SectionMoves { candidates: Map<Place, List<Candidate>>, trails: Map<Place, Trail> }

pub fn find(earlier: Tree, current: Tree, pages: [PageMove], compared: Comparison) -> SectionMoves {
  before = Outline(earlier)
  after = Outline(current)
  homes = List.filled_by(pages.size, page => home_of(page, pages[page], before, after))
  matcher = Matcher { before, after, homes, compared }
  all_leads = List.filled_by(matcher.before.entries.size, from => matcher.gather(from))
  matcher.conclude(matcher.settle_with_namesakes(all_leads))
}

// Returns an earlier section's leads, weighed without regard to any other earlier section.
fn Matcher.gather(self, from: Int) -> List<Lead> {
  bearers = @id_bearers(from).filter(to => @is_together(from, to))
  leads.gather(@compared, from, @namesakes(from) + bearers)
    .map(lead => @credit_anchor(from, @weigh(from, @credit_unchanged(from, lead))))
}

// Allows for each earlier section's subsections, and for the other claims on its destinations.
fn Matcher.settle(self, all_leads: [List<Lead>]) -> List<Settled> {
  owners = leads.find_owners(all_leads)

  // Going backward settles a section's subsections before the section itself.
  var settled = List.filled(all_leads.size, Settled {})
  for from, entry in reverse @before.entries {
    own = @with_subsections(from, all_leads[from], settled[from].subsections)
    distinct = @join_parts(from, leads.discount(own, from, owners, @compared), owners)
    if entry.parent is some(parent) {
      kept = @narrow(from, distinct)
      edit siblings = settled[parent].subsections
      siblings.count += 1
      if choice.winner(kept.map(lead => @candidate(lead))) is not none {
        siblings.winners.push(kept.max_by(lead => lead.score()) else panic("one won"))
      }
    }

    settled[from].own = own
    settled[from].distinct = distinct
  }

  settled
}

fn Matcher.conclude(self, settled: [Settled]) -> SectionMoves {
  var found = SectionMoves { candidates: Map(), trails: Map() }
  for from, entry in reverse @before.entries {
    if entry.place is not :heading(_, _) { continue }
    Settled { own, distinct, subsections } = settled[from]
    kept = @narrow(from, distinct)
    found.trails[entry.place] = @trail_of(from, @suspects(own, kept, subsections), subsections)
    found.candidates[entry.place] = if kept.is_empty() {
      @scattered(subsections)
    } else {
      kept.map(lead => @candidate(lead))
    }
  }

  found
}

fn home_of(page: Int, move: PageMove, before: Outline, after: Outline) -> Home {
  var shares = Map.of(move.leads.filter(lead => not lead.is_taken), lead => (lead.to, lead.share))
  if move.stays is some(at) { shares[at] = 100 }
  best =
    move.stays else move.leads.filter(lead => lead.is_convincing()).max_by(lead => lead.score())?.to
  twin = if best is some(at) and before.titles(page) == after.titles(at) { best } else { none }
  Home { shares, stays: move.stays, twin }
}

// Returns the section in the same position on the page's twin.
fn Matcher.counterpart(self, from: Int) -> Int? {
  page = @before.entries[from].page
  @after.page_starts[try @homes[page].twin] + from - @before.page_starts[page]
}

// Returns the sections with the same heading. If it's a common one, that's only those near home.
fn Matcher.namesakes(self, from: Int) -> List<Int> {
  entry = @before.entries[from]
  everywhere = @after.by_title.get(entry.title) else return []
  if everywhere.size <= max_repeats { return copy everywhere }

  var near = List<Int>()
  if @counterpart(from) is some(at) { near.push(at) }
  for page, _ in @homes[entry.page].shares {
    if @after.by_page_and_title.get((page, entry.title)) is some(here)
        and here.size <= max_repeats {
      near.extend(here)
    }
  }

  near
}

// A short or formulaic section has too little wording of its own to be convincing. But it's enough
// if it's unchanged, and is where its page went.
fn Matcher.credit_unchanged(self, from: Int, lead: Lead) -> Lead {
  is_near_home = @homes[@before.entries[from].page].shares.get(@after.entries[lead.to].page)
      is some(share)
    and share >= notable_share
  if not is_near_home or not @compared.is_identical(from, lead.to) { return lead }
  Lead { ..lead, share: max(lead.share, convincing_share) }
}

fn Matcher.weigh(self, from: Int, lead: Lead) -> Lead {
  before = @before.entries[from]
  after = @after.entries[lead.to]
  home = @homes[before.page]

  // If no heading on the page has changed, position tells the repeated ones apart.
  is_other_repeat = home.twin == after.page and @counterpart(from) != lead.to
  has_same_heading =
    before.title == after.title and not before.title.is_empty() and not is_other_repeat
  page_share = home.shares.get(after.page) else 0
  bonus = page_bonus * page_share / 100 + if has_same_heading { heading_bonus } else { 0 }
  Lead { ..lead, has_same_heading, is_at_home: page_share >= convincing_share, bonus }
}

// A heading that has no wording of its own goes where its subsections went. If it does have some,
// they can only support its claim.
fn Matcher.with_subsections(self, from: Int, own: [Lead], subsections: Subsections) -> List<Lead> {
  has_body = @before.entries[from].has_body
  var votes = Map<Int, Int>(), holders = Set<Int>()
  for winner in subsections.winners {
    if @after.entries[winner.to].parent is some(parent) { votes.increment(parent) }

    // Under another heading, a subsection may have been renamed, or folded into this section.
    if not winner.has_same_heading and not has_body {
      votes.increment(winner.to)
      holders.add(winner.to)
    }
  }

  full_share = if has_body { subsections_share } else { 100 }
  var found = Map.of(own, lead => (lead.to, lead))
  for to, count in votes {
    share = full_share * count / subsections.count
    if share < notable_share { continue }
    edit lead = found.get_or_insert(to, @weigh(from, Lead { to }))
    lead.share = max(lead.share, share)
    lead.has_subsections = true
    lead.holds_subsections = holders.has(to)
  }

  found.values()
}

// Wording that's been given subheadings is still under its own heading, so it counts for that.
fn Matcher.join_parts(self, from: Int, found: [Lead], owners: Map<Int, Owners>) -> List<Lead> {
  own = found.filter(
    lead => lead.has_same_heading and (owners.get(lead.to)?.best.from else from) == from
  )
  var wholes = Map.of(own, lead => (lead.to, lead))
  var others = List<Lead>()
  for lead in found {
    if wholes.has(lead.to) { continue }
    if not lead.has_same_heading and @after.nearest_above(lead.to, wholes) is some(above) {
      edit whole = wholes.get(above) else panic("it was found there")
      whole.share = min(whole.share + lead.share, 100)
    } else {
      others.push(lead)
    }
  }

  wholes.values() + others
}

// If a heading is gone and its subsections live on, a person can choose among those.
fn Matcher.scattered(self, subsections: Subsections) -> List<Candidate> {
  subsections.winners.reversed().map(winner => @candidate(Lead { to: winner.to }))
}

fn Matcher.candidate(self, lead: Lead) -> Candidate {
  lead.candidate(@after.entries[lead.to].place)
}

fn Matcher.narrow(self, from: Int, take found: List<Lead>) -> List<Lead> {
  if found.first_where(lead => @stays(from, lead)) is some(lead) { return [lead] }
  if @before.entries[from].is_holder { narrow_anchor(found) } else { found }
}

// A section that's still at its address with most of its wording hasn't moved, even if it was
// copied.
fn Matcher.stays(self, from: Int, lead: Lead) -> Bool {
  before = @before.entries[from]
  after = @after.entries[lead.to]
  @homes[before.page].stays == after.page
    and before.place == after.place
    and lead.share >= convincing_share
    and not lead.is_taken
}
