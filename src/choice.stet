// Decides whether one of a link's possible destinations clearly wins.
import ./tree { Place }

// A candidate's score is about the percentage of the old wording that's there, plus points for
// having the same heading, name or surroundings. It's convincing if that would do with no rival.
pub data Candidate { place: Place, score: Score, is_convincing: Bool }

pub type Score = Int where 0 <= it <= 200

// So a page that was split has no winner unless one part has about twice as much as any other.
pub const clear_margin = 30

pub fn certain(place: Place) -> Candidate { Candidate { place, score: 200, is_convincing: true } }

pub fn winner(candidates: [Candidate]) -> Place? {
  // There's a winner exactly when a convincing candidate is well ahead of all the others.
  claim (result is not none) == any at in 0..candidates.size { clearly_wins(candidates, at) }
  claim if result is some(place) {
    any at in 0..candidates.size {
      clearly_wins(candidates, at) and candidates[at].place == place
    }
  }

  // The harm: nobody is sent to one place when another fits as well or better.
  claim if result is some(place) {
    every other in candidates {
      other.place == place
        or any own in candidates { own.place == place and own.score > other.score }
    }
  }

  best = try candidates.find_max_by(candidate => candidate.score)
  if not candidates[best].is_convincing { return none }
  for at, other in candidates {
    if at != best and is_close(other, candidates[best]) { return none }
  }

  candidates[best].place
}

spec fn clearly_wins(candidates: [Candidate], at: Int) -> Bool {
  0 <= at < candidates.size and candidates[at].is_convincing and every other in 0..candidates.size {
    other == at or candidates[at].score >= candidates[other].score + 30
  }
}

// Returns the best candidate and those that it isn't clearly ahead of, best first.
pub fn contenders(candidates: [Candidate]) -> List<Candidate> {
  best = candidates.max_by(candidate => candidate.score) else return []
  candidates
    .filter(other => is_close(other, best))
    .sorted_by(each => (-each.score, each.place.path()))
}

// Returns every place that a link could lead to without being plainly wrong.
pub fn plausible(candidates: [Candidate]) -> List<Place> {
  claim every each in candidates {
    if each.is_convincing { result.has(each.place) }
  }

  (contenders(candidates) + candidates.filter(each => each.is_convincing)).map(each => each.place)
}

fn is_close(other: Candidate, best: Candidate) -> Bool { best.score - other.score < clear_margin }
