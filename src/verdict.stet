// Decides what to do about one link.
import ./choice
import ./link_syntax
import ./moves { Moves }
import ./origins { Mark, Meaning, Origins }
import ./spelling { Written }
import ./target
import ./tree { Place, Tree }

pub type Verdict =
  | untouched  // It's right, or it isn't a relative link.
  | mended(place: Place, text: List<u8>)
  | left(reason: Reason, candidates: List<Place>)

pub table Reason | message: Str {
  ambiguous      | "could mean several places"
  unconvincing   | "has no convincing match"
  gone           | "led to something that's gone"
  never_worked   | "led nowhere in the earlier copy either"
  unseen         | "led to something outside what was read"
  unwritable     | "can't be rewritten without changing the page"
}

// All that's known about the two copies.
pub data Survey { current: read Tree, moves: read Moves, origins: read Origins }

// A link on a current page.
pub data Occurrence { written: Written, label: Str, section: Place }

pub fn judge(survey: Survey, occurrence: Occurrence) -> Verdict {
  written = occurrence.written
  url = link_syntax.unescape(written.text, written.wrapping)
  link = target.parse(url) else return :untouched
  if survey.current.resolve(written.from, link) is not none { return :untouched }

  mark = Mark { label: occurrence.label, url }
  follow(survey, written, survey.origins.meanings(survey.current, occurrence.section, mark, link))
}

// Mends the link if all that it may mean clearly went to the same place.
fn follow(survey: Survey, written: Written, meanings: [Meaning]) -> Verdict {
  first = meanings.first() else return :left(:never_worked, [])
  place = survey.moves.winner_for(first.place) else return undecided(survey.moves, meanings)
  if meanings.any(other => survey.moves.winner_for(other.place) != place) {
    return undecided(survey.moves, meanings)
  }

  text = spelling.respell(survey.current, written, first.form, place)
    else return :left(:unwritable, [place])
  :mended(place, text)
}

fn undecided(moves: Moves, meanings: [Meaning]) -> Verdict {
  places = contenders(moves, meanings)
  reason: Reason = match places {
    [] => :gone
    [:unseen(_)] => :unseen
    [_] => :unconvincing
    else => :ambiguous
  }

  :left(reason, places)
}

fn contenders(moves: Moves, meanings: [Meaning]) -> List<Place> {
  var places = Set<Place>()
  for meaning in meanings {
    // What wasn't read may well be where it was, but that can't be checked.
    if meaning.place is :unseen(_) { places.add(meaning.place) }
    for candidate in choice.contenders(moves.candidates_for(meaning.place)) {
      places.add(candidate.place)
    }
  }

  places.keys()
}
