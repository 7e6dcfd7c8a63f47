// Works out where each section of the earlier copy went.
part anchor_moves, incumbents, section_trails

import ./choice { Candidate }
import ./drift { Sighting, Trail }
import ./leads { Lead, Owners, convincing_share, notable_share, supporting_share }
import ./outline { Outline }
import ./page_moves { PageMove }
import ./tree { Place, Tree }
import ./wording { Comparison, PassageRange, Percent, has_phrase, max_repeats }

// The points for the same heading or id, and the most for being where the rest of the page went.
const namesake_bonus = 35
const page_bonus = 40

// This is enough under the same heading, but not under another.
const subsections_share = 40

// Where an earlier page went. `twin` is the page that it became, if no heading has changed.
type Home { shares: Map<Int, Percent>, stays: Int?, twin: Int? }

// A section's direct subsections, and the leads of those that have a clear destination.
type Subsections { count: Int = 0, winners: List<Lead> = [] }

// A current section that took in a notable share of an earlier one's subsections. They're its own
// subsections now, unless some were folded into its text.
type Intake { to: Int, share: Percent, is_folded_in: Bool }

// An earlier section's leads, before and after its destinations' other owners are allowed for.
type Settled {
  own: List<Lead> = [],
  distinct: List<Lead> = [],
  subsections: Subsections = Subsections {},
  intakes: List<Intake> = [],
}

type Matcher { before: Outline, after: Outline, homes: List<Home>, compared: read Comparison }

// What's found for each earlier heading.
pub data SectionMoves { candidates: Map<Place, List<Candidate>>, trails: Map<Place, Trail> }

pub fn find(earlier: Tree, current: Tree, pages: [PageMove], compared: Comparison) -> SectionMoves {
  before = Outline(earlier)
  after = Outline(current)
  homes = List.filled_by(pages.size, page => home_of(page, pages[page], before, after))
  matcher = Matcher { before, after, homes, compared }
  all_leads = List.filled_by(matcher.before.entries.size, from => matcher.gather(from))
  matcher.conclude(matcher.settle_with_namesakes(all_leads))
}

// Returns an earlier section's leads, weighed without regard to any other earlier section.
fn Matcher.gather(self, from: Int) -> List<Lead> {
  bearers = @id_bearers(from).filter(to => @is_together(from, to))
  leads.gather(@compared, from, @namesakes(from) + bearers).map(lead => {
    if @is_together(from, lead.to) {
      return @weigh(from, Lead { ..lead, share: 100, portion: 100 }, is_namesake: true)
    }

    is_namesake = @has_same_title(from, lead.to)
    is_unchanged =
      @is_unchanged_near_home(from, lead.to) or (is_namesake and @is_carried(from, lead.to))
    share = if is_unchanged { max(lead.share, convincing_share) } else { lead.share }
    @weigh(from, Lead { ..lead, share }, is_namesake)
  })
}

// Allows for each earlier section's subsections, and for the other claims on its destinations.
fn Matcher.settle(self, all_leads: [List<Lead>]) -> List<Settled> {
  owners = leads.find_owners(all_leads)

  // Going backward settles a section's subsections before the section itself.
  var settled = List.filled(all_leads.size, Settled {})
  for from, entry in reverse @before.entries {
    intakes = @intakes(from, settled[from].subsections)
    own = @credit_intakes(from, all_leads[from], intakes)
    discounted =
      leads.discount(own, from, owners, @compared, shared: @merged_into(from, own, intakes))
    distinct = @join_parts(from, discounted, owners)
    if entry.parent is some(parent) {
      kept = @narrow(from, distinct)
      edit siblings = settled[parent].subsections
      siblings.count += 1
      if choice.winner(kept.map(lead => @candidate(lead))) is not none {
        siblings.winners.push(kept.max_by(lead => lead.score()) else panic("one won"))
      }
    }

    settled[from].own = own
    settled[from].distinct = distinct
    settled[from].intakes = intakes
  }

  settled
}

fn Matcher.conclude(self, settled: [Settled]) -> SectionMoves {
  var found = SectionMoves { candidates: Map(), trails: Map() }
  for from, entry in reverse @before.entries {
    if entry.place is not :heading(_, _) { continue }
    Settled { own, distinct, subsections, .. } = settled[from]
    kept = @narrow(from, distinct)
    found.trails[entry.place] = @trail_of(from, @suspects(own, kept, subsections), subsections)
    found.candidates[entry.place] = if kept.is_empty() {
      @scattered(subsections)
    } else {
      kept.map(lead => @candidate(lead))
    }
  }

  found
}

fn home_of(page: Int, move: PageMove, before: Outline, after: Outline) -> Home {
  var shares = Map.of(move.leads.filter(lead => not lead.is_taken), lead => (lead.to, lead.share))
  if move.stays is some(at) { shares[at] = 100 }
  best =
    move.stays else move.leads.filter(lead => lead.is_convincing()).max_by(lead => lead.score())?.to
  twin = if best is some(at) and before.titles(page) == after.titles(at) { best } else { none }
  Home { shares, stays: move.stays, twin }
}

// Returns the section in the same position on the page's twin.
fn Matcher.counterpart(self, from: Int) -> Int? {
  page = @before.entries[from].page
  @after.page_starts[try @homes[page].twin] + from - @before.page_starts[page]
}

// Returns the sections with the same heading. If it's a common one, that's only those near home.
fn Matcher.namesakes(self, from: Int) -> List<Int> {
  entry = @before.entries[from]
  everywhere = @after.by_title.get(entry.title) else return []
  if everywhere.size <= max_repeats { return copy everywhere }

  var near = List<Int>()
  if @counterpart(from) is some(at) { near.push(at) }
  for page, _ in @homes[entry.page].shares {
    if @after.by_page_and_title.get((page, entry.title)) is some(here)
        and here.size <= max_repeats {
      near.extend(here)
    }
  }

  near
}

// Returns how much of an earlier section's page went to the page that a current one is on.
fn Matcher.page_share(self, from: Int, to: Int) -> Percent {
  @homes[@before.entries[from].page].shares.get(@after.entries[to].page) else 0
}

// A short or formulaic section has too little wording of its own to be convincing. But it's enough
// if it's unchanged, and is where its page went.
fn Matcher.is_unchanged_near_home(self, from: Int, to: Int) -> Bool {
  @page_share(from, to) >= notable_share and @compared.is_identical(from, to)
}

fn Matcher.has_same_title(self, from: Int, to: Int) -> Bool {
  (before, after) = (@before.entries[from], @after.entries[to])

  // If no heading on the page has changed, position tells the repeated ones apart.
  is_other_repeat = @homes[before.page].twin == after.page and @counterpart(from) != to
  before.title == after.title and not before.title.is_empty() and not is_other_repeat
}

// A namesake needs less of the wording, and none at all if it's where its page went.
fn Matcher.weigh(self, from: Int, lead: Lead, is_namesake: Bool) -> Lead {
  page_share = @page_share(from, lead.to)
  bonus = page_bonus * page_share / 100
  if not is_namesake { return Lead { ..lead, bonus } }
  needed_share = if page_share >= convincing_share { 0 } else { supporting_share }
  Lead { ..lead, is_namesake, needed_share, bonus: bonus + namesake_bonus }
}

// A heading that has no wording of its own goes where its subsections went. If it does have some,
// they can only support its claim.
fn Matcher.intakes(self, from: Int, subsections: Subsections) -> List<Intake> {
  has_body = @before.entries[from].has_body
  var votes = Map<Int, Int>(), folded_into = Set<Int>()
  for winner in subsections.winners {
    if @after.entries[winner.to].parent is some(parent) { votes.increment(parent) }

    // Under another heading, a subsection may have been renamed, or folded into this section.
    if not winner.is_namesake and not has_body {
      votes.increment(winner.to)
      folded_into.add(winner.to)
    }
  }

  full_share = if has_body { subsections_share } else { 100 }
  votes.filter_map((to, count) => {
    share = full_share * count / subsections.count
    if share < notable_share {
      none
    } else {
      Intake { to, share, is_folded_in: folded_into.has(to) }
    }
  })
}

fn Matcher.credit_intakes(self, from: Int, own: [Lead], intakes: [Intake]) -> List<Lead> {
  if intakes.is_empty() { return copy own }
  var found = Map.of(own, lead => (lead.to, lead))
  for Intake { to, share, .. } in intakes {
    edit lead = found.get_or_insert(to, @weigh(from, Lead { to }, @has_same_title(from, to)))
    lead.share = max(lead.share, share)
  }

  found.values()
}

// Returns the sections that an earlier one was merged into, whichever other they also stand for.
// Such a one has its subsections' text, or else those and its heading, if that was all that it had.
fn Matcher.merged_into(self, from: Int, own: [Lead], intakes: [Intake]) -> List<Int> {
  intakes.filter_map(intake => {
    is_merged = intake.is_folded_in
      or (@compared.is_blank(from) and own.any(lead => lead.to == intake.to and lead.is_namesake))
    if is_merged { intake.to } else { none }
  })
}

// Wording that's been given subheadings is still under its own heading, so it counts for that.
fn Matcher.join_parts(self, from: Int, found: [Lead], owners: Map<Int, Owners>) -> List<Lead> {
  own = found.filter(
    lead => lead.is_namesake and (owners.get(lead.to)?.best.from else from) == from
  )
  var wholes = Map.of(own, lead => (lead.to, lead))
  var others = List<Lead>()
  for lead in found {
    if wholes.has(lead.to) { continue }
    if not lead.is_namesake and @after.nearest_above(lead.to, wholes) is some(above) {
      edit whole = wholes.get(above) else panic("it was found there")
      whole.share = min(whole.share + lead.share, 100)
    } else {
      others.push(lead)
    }
  }

  wholes.values() + others
}

// If a heading is gone and its subsections live on, a person can choose among those.
fn Matcher.scattered(self, subsections: Subsections) -> List<Candidate> {
  subsections.winners.reversed().map(winner => @candidate(Lead { to: winner.to }))
}

fn Matcher.candidate(self, lead: Lead) -> Candidate {
  lead.candidate(@after.entries[lead.to].place)
}

fn Matcher.narrow(self, from: Int, take found: List<Lead>) -> List<Lead> {
  if found.first_where(lead => @stays(from, lead)) is some(lead) { return [lead] }
  if @before.entries[from].is_holder { @narrow_anchor(from, found) } else { found }
}

// A section that's still at its address with most of its wording hasn't moved, even if copied.
fn Matcher.stays(self, from: Int, lead: Lead) -> Bool {
  before = @before.entries[from]
  after = @after.entries[lead.to]
  @homes[before.page].stays == after.page
    and before.place == after.place
    and lead.share >= convincing_share
    and not lead.is_taken
}
