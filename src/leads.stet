// Weighs the evidence that an earlier page or section became a current one. The rules here are the
// same for both, so this calls either a passage.
import ./choice { Candidate }
import ./tree { Place }
import ./wording { Comparison, Overlap, Percent }

// The evidence that an earlier passage became the current one at `to`.
pub data Lead {
  to: Int,
  weight: Int = 0,  // of the wording that they share
  share: Percent = 0,
  portion: Percent? = none,  // of their Overlap, if they have one
  is_namesake: Bool = false,  // they have the same title, heading or HTML id
  needed_share: Percent = convincing_share,  // to be convincing, given all but their wording
  bonus: Int = 0,  // the points for all but wording
  is_taken: Bool = false,  // another earlier passage accounts for whatever they share
}

// The shares of wording that are worth a mention, enough for a namesake, and enough alone.
pub const notable_share = 20

pub const supporting_share = 25

pub const convincing_share = 50

// A passage with this many more bonus points has the better claim to wording that both had.
const rival_bonus = 15

// An earlier passage, and its lead to a current one.
pub data Owner { from: Int, lead: Lead }

// The earlier passages with the best score for a current one, and with the most of its wording.
// They differ if one was cut down, since a smaller look-alike then has the greater share.
pub data Owners { best: Owner, heaviest: Owner }

pub fn Lead.score(self) -> Int { @share + @bonus }

pub fn Lead.is_convincing(self) -> Bool { not @is_taken and @share >= @needed_share }

pub fn Lead.candidate(self, place: Place) -> Candidate {
  Candidate { place, score: @score(), is_convincing: @is_convincing() }
}

// Returns a lead to each passage that has a notable share of the wording, and to each of `related`.
pub fn gather(compared: Comparison, from: Int, related: [Int]) -> List<Lead> {
  var found = Map.of(related, to => (to, Lead { to }))
  for overlap in compared.overlaps(from) {
    Overlap { to, weight, share, portion } = overlap
    if share >= notable_share or found.has(to) { found[to] = Lead { to, weight, share, portion } }
  }

  found.values()
}

// Given the leads from each earlier passage, returns the owners by their current passages.
pub fn find_owners(leads: [List<Lead>]) -> Map<Int, Owners> {
  // A name alone can't own a passage that has most of another's wording, however well it scores.
  var explained = Set<Int>()
  for own in leads {
    for lead in own {
      if lead.share >= convincing_share { explained.add(lead.to) }
    }
  }

  var owners = Map<Int, Owners>()
  for from, own in leads {
    for lead in own {
      is_by_name = lead.is_convincing() and not explained.has(lead.to)
      if lead.share < notable_share and not is_by_name { continue }
      owner = Owner { from, lead }
      edit known = owners.get_or_insert(lead.to, Owners { best: owner, heaviest: owner })
      if (lead.score(), lead.weight) > (known.best.lead.score(), known.best.lead.weight) {
        known.best = owner
      }

      if lead.weight > known.heaviest.lead.weight { known.heaviest = owner }
    }
  }

  owners
}

// Takes out of each lead the wording that its destination had anyway, from its owner. Otherwise a
// deleted page would seem to have moved to any sibling that was written from the same template. A
// lead to a `shared` passage is kept whole, since that's known to stand for several earlier ones.
pub fn discount(
  leads: [Lead],
  from: Int,
  owners: Map<Int, Owners>,
  compared: Comparison,
  shared: [Int] = [],
) -> List<Lead> {
  kept = leads.map(lead => {
    if shared.has(lead.to) { return lead }
    Owners { best, heaviest } = owners.get(lead.to) else return lead
    is_contested = best.from == from and lead.bonus < heaviest.lead.bonus + rival_bonus
    owner = if is_contested { heaviest } else { best }
    if owner.from == from or not has_better_claim(owner.lead, lead, compared.is_blank(from)) {
      return lead
    }

    distinct = min(lead.share, compared.distinct_share(from, owner.from, lead.to))
    if distinct < notable_share {
      Lead { ..lead, is_taken: true }
    } else {
      Lead { ..lead, share: distinct }
    }
  })

  if kept.any(lead => not lead.is_taken) { return kept.filter(lead => not lead.is_taken) }

  // It may have been dropped as a duplicate of one of these, which only a person can tell.
  kept.filter(lead => lead.share >= convincing_share)
}

// A name that only one of them shares settles it, unless that one's wording is all missing.
fn has_better_claim(owner: Lead, lead: Lead, is_blank: Bool) -> Bool {
  is_supported = is_blank or lead.share >= notable_share
  if lead.is_namesake and not owner.is_namesake and is_supported { return false }
  owner.weight > lead.weight or owner.bonus >= lead.bonus + rival_bonus
}

// Returns true if the destination stands for the earlier passage, and didn't just take it in.
pub fn Lead.is_version(self, from: Int, compared: Comparison) -> Bool {
  @is_namesake or compared.makes_up(from, @to)
}
