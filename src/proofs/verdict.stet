// A lemma for the proof that a right link isn't reported as drifted.
part of verdict

// A link that's right, but not beyond doubt, is known to fit in both ways.
proof fn right_link_fits(survey: Survey, written: Written, words: Str, link: Target, here: Place) {
  require target.parse(written.url()) == link, survey.current.resolve(written.from, link) == here
  require not survey.is_beyond_doubt(written.from, link, here)
  claim if survey.is_sound()
      and rules.is_right(survey.earlier, survey.current, survey.moves, written, words) {
    survey.origins.fits(written.from, words, :plausible(here))
      and survey.origins.fits(written.from, words, :faithful(here))
  }

  if survey.is_sound()
      and rules.is_right(survey.earlier, survey.current, survey.moves, written, words) {
    prove not rules.is_to_own_top(link)
    prove not rules.is_undisturbed(survey.earlier, survey.current, written.from, link, here)
    prove rules.is_plausible(survey.earlier, survey.current, survey.moves, written, words)
    prove rules.was_meant(survey.earlier, survey.moves, written.from, words, :plausible(here))
    prove rules.was_meant(survey.earlier, survey.moves, written.from, words, :faithful(here))
  }
}
