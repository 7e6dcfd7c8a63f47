// Finds where each earlier section's wording is now, whatever its score, so that drift can be told.
part of section_moves

// Returns the leads to where a section's wording may be. The heading that its subsections are now
// under is one, even if an earlier namesake has the better claim to that.
fn Matcher.suspects(self, own: [Lead], kept: [Lead], subsections: Subsections) -> List<Lead> {
  parents = Set.of(subsections.winners.filter_map(winner => @after.entries[winner.to].parent))
  var found = kept.filter(lead => not lead.is_taken) + own.filter(lead => parents.has(lead.to))
  found.sort_by(lead => lead.to)
  found.dedup_by(lead => lead.to)
  found
}

fn Matcher.trail_of(self, from: Int, suspects: [Lead], subsections: Subsections) -> Trail {
  // This is the usual case, and measuring the subsections wouldn't change it.
  if suspects is [lead] and lead.portion is some(own) and own >= drift.moved_portion {
    place = @after.entries[lead.to].place
    sighting = Sighting { place, own, whole: own, is_version: lead.is_version(from, @compared) }
    return drift.follow([sighting], lives_on: true)
  }

  range = @before.with_subsections(from)
  is_leaf = range.end == from + 1
  phrases = @compared.earlier_wording(range)
  own_phrases = @compared.earlier_wording(PassageRange { start: from, end: from + 1 })

  // A section that has the heading itself among its subsections isn't another place.
  var enclosing = Set<Int>()
  for lead in suspects {
    if lead.is_namesake { enclosing.extend(@after.all_above(lead.to)) }
  }

  sightings = suspects.filter_map(lead => {
    to = @after.with_subsections(lead.to)
    measured = if is_leaf and to.end == lead.to + 1 { lead.portion } else { none }
    whole = try (measured else @compared.portion(phrases, to))
    own = if is_leaf { whole } else { @compared.portion(own_phrases, to) else whole }
    Sighting {
      place: @after.entries[lead.to].place,
      own,
      whole,
      is_version: lead.is_version(from, @compared),
      may_be_home: not enclosing.has(lead.to),
    }
  })

  // A section whose wording is all boilerplate has no sightings, and goes by its score.
  is_matched = sightings.is_empty() and suspects.any(lead => lead.is_convincing())
  drift.follow(sightings, lives_on: is_matched or not subsections.winners.is_empty())
}
