// Several earlier sections may have a current one's heading, and no wording that tells them apart.
// What's around them then says which one it has been all along. The others can't have become it.
part of section_moves

// What a current section has that an earlier one had. The fields are compared in order, from the
// strongest sign to the weakest.
type Standing {
  shared_ancestors: Int,  // how many of the headings above it
  has_subsections: Bool,
  has_same_wording: Bool,
  follows_same_section: Bool,
  has_same_anchor: Bool,
}

Standing is Ordered

// The earlier section that a current one has been all along.
type Incumbent { from: Int, standing: Standing }

// Each round of telling namesakes apart can settle one more level of an outline, and there are at
// most six of headings, and one of holders.
const max_rounds = 7

// Settles the leads, and does so again for as long as that shows some to be to mere namesakes. Once
// subsections have been told from theirs, so can the headings one level up.
fn Matcher.settle_with_namesakes(self, take all_leads: List<List<Lead>>) -> List<Settled> {
  var settled = @settle(all_leads)
  for _ in 0..max_rounds {
    if not @drop_leads_to_namesakes(edit all_leads, settled) { break }
    settled = @settle(all_leads)
  }

  settled
}

// Takes out each lead to a section that's some other earlier one, unless wording or subsections
// went there too. Returns true if there were any.
fn Matcher.drop_leads_to_namesakes(
  self,
  edit all_leads: List<List<Lead>>,
  settled: [Settled],
) -> Bool {
  incumbents = @find_incumbents(settled)
  var is_changed = false
  for from, each in settled {
    for lead in each.distinct {
      if not lead.is_namesake or lead.is_taken or each.sent_subsections_to(lead.to) { continue }
      incumbent = incumbents.get(lead.to) else continue
      if incumbent.from != from
          and incumbent.standing > @standing(from, lead, settled)
          and @compared.distinct_share(from, incumbent.from, lead.to) < notable_share {
        all_leads[from].retain(other => other.to != lead.to)
        is_changed = true
      }
    }
  }

  is_changed
}

// An earlier section is only taken to be the namesake with which it has its best standing.
fn Matcher.find_incumbents(self, settled: [Settled]) -> Map<Int, Incumbent> {
  var incumbents = Map<Int, Incumbent>()
  for from, each in settled {
    standings = each.own
      .filter(lead => lead.is_namesake and lead.is_convincing())
      .map(lead => (@standing(from, lead, settled), lead.to))
    best = standings.max()?.0 else continue
    for (standing, to) in standings {
      if standing < best { continue }
      edit known = incumbents.get_or_insert(to, Incumbent { from, standing })
      if standing > known.standing { known = Incumbent { from, standing } }
    }
  }

  incumbents
}

fn Matcher.standing(self, from: Int, lead: Lead, settled: [Settled]) -> Standing {
  Standing {
    shared_ancestors: @shared_ancestors(from, lead.to, settled),
    has_subsections: settled[from].sent_subsections_to(lead.to),
    has_same_wording: @compared.earlier_at(from) == @compared.current_at(lead.to),
    // A page's first section has no heading, so neither of these is that.
    follows_same_section: settled[from - 1].may_be(lead.to - 1),
    has_same_anchor: @before.entries[from].place is :heading(_, was)
      and @after.entries[lead.to].place is :heading(_, now)
      and was == now,
  }
}

fn Matcher.shared_ancestors(self, from: Int, to: Int, settled: [Settled]) -> Int {
  (some(was), some(now)) = (@before.entries[from].parent, @after.entries[to].parent) else return 0
  if settled[was].may_be(now) { 1 + @shared_ancestors(was, now, settled) } else { 0 }
}

fn Settled.may_be(self, to: Int) -> Bool {
  @distinct.any(lead => lead.to == to and lead.is_convincing())
}

fn Settled.sent_subsections_to(self, to: Int) -> Bool { @intakes.any(intake => intake.to == to) }
