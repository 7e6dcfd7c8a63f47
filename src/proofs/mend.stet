// Terms and lemmas for the proof that a plan keeps the rules.
part of mend

spec fn are_allowed(survey: Survey, path: Str, found: Page, findings: [Finding]) -> Bool {
  every finding in findings {
    is_allowed(survey.earlier, survey.current, survey.moves, path, found, finding)
  }
}

spec fn differ_only_by_giving_up(before: [Finding], after: [Finding]) -> Bool {
  after.size == before.size and every at, was in before {
    identical(after[at], was)
      or (after[at].site == was.site
        and was.verdict is :mended(_, _)
        and after[at].verdict is :left(_, _))
  }
}

// A link that may be mended may also be left.
proof fn giving_up_keeps_the_rules(
  survey: Survey,
  path: Str,
  found: Page,
  before: [Finding],
  after: [Finding],
) {
  require are_allowed(survey, path, found, before),
    misses_nothing(survey.current, path, found, before)
  require differ_only_by_giving_up(before, after)
  claim are_allowed(survey, path, found, after)
    and misses_nothing(survey.current, path, found, after)
}
