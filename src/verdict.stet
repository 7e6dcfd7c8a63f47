// Decides what to do about one link.
part proofs/verdict

import ./choice
import ./corrections { Corrections }
import ./link_syntax { Link }
import ./moves { Moves }
import ./origins { Mark, Meaning, Origins }
import ./rules
import ./spelling { Written }
import ./target { Target }
import ./tree { Place, Tree }

pub type Verdict =
  | untouched  // It's right, or it isn't a relative link.
  | mended(place: Place, text: List<u8>)
  | left(reason: Reason, candidates: List<Place>)

pub table Reason | message: Str {
  ambiguous      | "could mean several places"
  unconvincing   | "has no convincing match"
  gone           | "led to something that's gone"
  never_worked   | "led nowhere in the earlier copy either"
  doubtful       | "works, but its old destination seems to have moved"
  unseen         | "led to something outside what was read"
  unchecked      | "leads outside what was read, but may have been written for another folder"
  parted         | "lost its definition"
  redefined      | "now uses another definition"
  unwritable     | "can't be rewritten without changing the page"
  unsaved        | "is on a page that couldn't be saved"
}

// All that's known about the two copies. `unchanged` has the pages that are the same in both, and
// `changed_folders` the folders with any difference under them.
pub data Survey {
  earlier: read Tree,
  current: read Tree,
  unchanged: Set<Text>,
  changed_folders: Set<Text>,
  moves: read Moves,
  origins: read Origins,
  corrections: Corrections,
}

pub spec fn Survey.is_sound(self) -> Bool {
  @origins.is_true_to(@earlier, @moves) and every path: Text {
    @unchanged.has(path) == rules.is_unchanged(@earlier, @current, path)
      and @changed_folders.has(path) != rules.is_all_unchanged(@earlier, @current, path)
  }
}

// A link on a current page.
pub data Occurrence { written: Written, words: Str, section: Place }

fn Occurrence.mark(self) -> Mark { Mark { words: @words, url: @written.url() } }

// How a link stands before anything is done about it.
type Assessment =
  | right
  | suspect(reason: Reason, meanings: List<Meaning>)
  | wrong(meanings: List<Meaning>)

pub fn judge(survey: Survey, occurrence: Occurrence) -> Verdict {
  claim if survey.is_sound() {
    rules.allows(
      survey.earlier, survey.current, survey.moves, occurrence.written, occurrence.words, result,
    )
  }

  // A link that's already right stays untouched, and isn't reported either.
  claim if survey.is_sound()
      and rules.is_right(
        survey.earlier, survey.current, survey.moves, occurrence.written, occurrence.words,
      ) {
    result is :untouched
  }

  // No broken link is passed over in silence.
  claim if result is :untouched { not rules.is_broken(survey.current, occurrence.written) }

  // Drift is no reason to change a link, nor to leave one that can be mended to its wording.
  claim if result is :mended(_, _) { result == try_to_mend(survey, occurrence) }
  claim if try_to_mend(survey, occurrence) is :mended(_, _) {
    result is :mended(_, _) | :left(:gone, _) or is_correction(survey, occurrence)
  }

  if is_correction(survey, occurrence) { return :untouched }
  decided = try_to_mend(survey, occurrence)
  homes = find_drift(survey, occurrence) else return decided
  is_gone = homes.is_empty()

  // A deleted section's heading may match a third one, which is no more it than this one is.
  if decided is :mended(place, _) and not (is_gone and survey.moves.is_successor(place)) {
    return decided
  }

  :left(if is_gone { :gone } else { :doubtful }, homes)
}

// Judges a link from the earlier page `source` as if it had been carried to `written.from`, where
// it isn't. That's certain, so no other link has a say, and nothing is known to be undisturbed.
pub fn judge_carried(survey: Survey, source: Str, link: Link, written: Written) -> Verdict {
  home: Place = :page(written.from)
  traced = origins.trace_one(survey.earlier, survey.moves, source, link, home)
  alone = Survey {
    earlier: survey.earlier,
    current: survey.current,
    unchanged: Set(),
    changed_folders: Set(),
    moves: survey.moves,
    origins: traced,
    corrections: Corrections(),
  }

  judge(alone, Occurrence { written, words: link.words, section: home })
}

// Returns true if the next run would pass over this link, were it added to its page.
pub fn would_stay(survey: Survey, added: Occurrence) -> Bool {
  claim if result { not rules.is_broken(survey.current, added.written) }

  judge(survey, added) is :untouched
    and not survey.corrections.is_undone_by(added.written.from, added.mark())
}

fn try_to_mend(survey: Survey, occurrence: Occurrence) -> Verdict {
  claim if survey.is_sound() {
    rules.allows(
      survey.earlier, survey.current, survey.moves, occurrence.written, occurrence.words, result,
    )
  }

  // The harm: a link that someone has written or edited since is changed only if it's broken.
  claim if survey.is_sound() and result is :mended(_, _) {
    rules.is_broken(survey.current, occurrence.written)
      or rules.is_old(survey.earlier, occurrence.words, occurrence.written.url())
  }

  // A link is changed only to the clear winner for all that it may mean, and never to a place that
  // the wording has left.
  claim if result is :mended(place, _) {
    assess(survey, occurrence) is :wrong(meanings)
      and not meanings.is_empty()
      and every meaning in meanings {
        survey.moves.winner_for(meaning.place) == place
          and not survey.moves.has_left(meaning.place, place)
      }
  }

  // The new target is relative, and leads to that place, which exists.
  claim if result is :mended(place, text) {
    spelling.leads_to(survey.current, Written { ..occurrence.written, text }, place)
      and tree.exists(survey.current, place)
  }

  // Other links are never touched, and no broken link is passed over in silence.
  claim match target.parse(occurrence.written.url()) {
    none => result is :untouched
    some(link) => match survey.current.resolve(occurrence.written.from, link) {
      none => result is not :untouched
      some(:unseen(_)) => true
      // The harm: a link that works is never pulled away from new writing.
      some(here) => result is not :mended(_, _) or not survey.moves.is_new_writing(here)
    }
  }

  decided = match assess(survey, occurrence) {
    :right => return :untouched
    :suspect(reason, meanings) => return :left(reason, contenders(survey.moves, meanings))
    :wrong(meanings) => follow(survey, occurrence.written, meanings)
  }

  // The next run mustn't take the new target for another link's old one, and move it again.
  :mended(place, text) = decided else return decided
  mended = Occurrence { ..occurrence, written: Written { ..occurrence.written, text } }
  is_settled = assess(survey, mended) is :right
    and not survey.corrections.is_undone_by(mended.written.from, mended.mark())
  if is_settled { decided } else { :left(:unconvincing, [place]) }
}

fn is_correction(survey: Survey, occurrence: Occurrence) -> Bool {
  survey.corrections.includes(survey.current, occurrence.written.from, occurrence.mark())
}

// Returns the candidates for a link that works, but has drifted.
fn find_drift(survey: Survey, occurrence: Occurrence) -> List<Place>? {
  claim if survey.is_sound() and result is not none {
    rules.is_old(survey.earlier, occurrence.words, occurrence.written.url())
      and not rules.is_right(
        survey.earlier, survey.current, survey.moves, occurrence.written, occurrence.words,
      )
  }

  from = occurrence.written.from
  mark = occurrence.mark()
  link = try target.parse(mark.url)
  here = try survey.current.resolve(from, link)
  if survey.is_beyond_doubt(from, link, here) { return none }
  proof right_link_fits(survey, occurrence.written, occurrence.words, link, here)
  survey.origins.find_drift(from, occurrence.section, mark, here)
}

fn assess(survey: Survey, occurrence: Occurrence) -> Assessment {
  claim if survey.is_sound()
      and rules.is_plausible(
        survey.earlier, survey.current, survey.moves, occurrence.written, occurrence.words,
      ) {
    result is :right
  }

  claim if survey.is_sound() and result is :wrong(_) {
    rules.is_broken(survey.current, occurrence.written)
      or rules.is_old(survey.earlier, occurrence.words, occurrence.written.url())
  }

  Occurrence { written, words, section } = occurrence
  mark = occurrence.mark()
  link = target.parse(mark.url) else return :right
  here = survey.current.resolve(written.from, link)
    else return :wrong(survey.origins.meanings(survey.current, section, mark, link))

  if survey.is_beyond_doubt(written.from, link, here)
      or survey.origins.fits(written.from, words, :plausible(here)) {
    return :right
  }

  // Nothing says that this works, so it's wrong if it was written for some other path. But if its
  // words are new, someone may have meant what it says.
  if here is :unseen(path) {
    meanings = survey.origins.inherited_meanings(section, mark, link) else return :right
    is_same = meanings.is_empty() or meanings.any(meaning => meaning.place.path() == path)
    if is_same { return :right }
    return if survey.origins.has_seen(mark) {
      :wrong(meanings)
    } else {
      :suspect(:unchecked, meanings)
    }
  }

  // It works, but it may only be by accident if nobody has touched it since the earlier copy.
  if not survey.origins.has_seen(mark) { return :right }
  meanings = survey.origins.carried_meanings(section, mark) else return :right
  if contenders(survey.moves, meanings).is_empty() { return :right }
  if meanings.any(meaning => survey.has_same_contents(meaning.place, here)) { return :right }
  is_certain = survey.moves.is_inherited(here)
    and not meanings.any(meaning => survey.may_have_come_along(meaning.place, here))
  if is_certain { :wrong(meanings) } else { :suspect(:doubtful, meanings) }
}

fn Survey.has_same_contents(self, was: Place, now: Place) -> Bool {
  was is :file(before)
    and now is :file(after)
    and @earlier.files.get(before) == @current.files.get(after)
}

// Returns true if a link that meant `was` and reaches `here` may have moved along with its files.
fn Survey.may_have_come_along(self, was: Place, here: Place) -> Bool {
  match was {
    // What has its path now may be another file, and this a new version of it.
    :file(_) => @moves.winner_for(was) == was and not @has_same_contents(was, was)
    :folder(_) => here != was
    else => false
  }
}

// This holds whatever the scores say, so no change to those can upset pages that nobody touched.
fn Survey.is_beyond_doubt(self, from: Str, link: Target, here: Place) -> Bool {
  if link.is_back_to_top() { return true }
  is_same = match here {
    :page(path) | :heading(path, _) => @unchanged.has(path)
    :file(_) => @has_same_contents(here, here)
    :folder(path) => not @changed_folders.has(path)
    :unseen(_) => true
  }

  is_same and @unchanged.has(from) and @earlier.resolve(from, link) == here
}

// Mends the link if all that it may mean clearly went to the same place.
fn follow(survey: Survey, written: Written, meanings: [Meaning]) -> Verdict {
  first = meanings.first() else return :left(:never_worked, [])
  place = survey.moves.winner_for(first.place) else return undecided(survey.moves, meanings)
  if meanings.any(other => survey.moves.winner_for(other.place) != place) {
    return undecided(survey.moves, meanings)
  }

  if meanings.any(meaning => survey.moves.has_left(meaning.place, place)) {
    return left_behind(survey, written, meanings, place)
  }

  text = spelling.respell(survey.current, written, first.form, place)
    else return :left(:unwritable, [place])
  :mended(place, text)
}

// Decides about a link whose winner is `place`, although the wording that it led to has left that.
fn left_behind(survey: Survey, written: Written, meanings: [Meaning], place: Place) -> Verdict {
  var homes = Set<Place>()
  for meaning in meanings { homes.extend(survey.moves.new_homes(meaning.place)) }
  if survey.current.reached(written.from, written.url()) is some(here) and here is not :unseen(_) {
    return if homes.has(here) { :untouched } else { :left(:doubtful, homes.keys()) }
  }

  homes.add(place)
  :left(:ambiguous, homes.keys())
}

fn undecided(moves: Moves, meanings: [Meaning]) -> Verdict {
  places = contenders(moves, meanings)
  reason: Reason = match places {
    [] => :gone
    [:unseen(_)] => :unseen
    [_] => :unconvincing
    else => :ambiguous
  }

  :left(reason, places)
}

fn contenders(moves: Moves, meanings: [Meaning]) -> List<Place> {
  var places = Set<Place>()
  for meaning in meanings {
    // What wasn't read may well be where it was, but that can't be checked.
    if meaning.place is :unseen(_) { places.add(meaning.place) }
    for candidate in choice.contenders(moves.candidates_for(meaning.place)) {
      places.add(candidate.place)
    }
  }

  places.keys()
}
