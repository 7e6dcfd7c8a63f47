// Terms and lemmas for the proof that a plan keeps the rules.
part of mend

spec fn are_allowed(survey: Survey, path: Str, found: Page, findings: [Finding]) -> Bool {
  every finding in findings {
    is_allowed(survey.earlier, survey.current, survey.moves, path, found, finding)
  }
}

spec fn differ_only_by_giving_up(before: [Finding], after: [Finding]) -> Bool {
  after.size == before.size and every at, was in before {
    identical(after[at], was)
      or (after[at].site == was.site
        and was.verdict is :mended(_, _)
        and after[at].verdict is :left(_, _))
  }
}

spec fn are_of_same_definitions(before: [Removal], after: [Removal]) -> Bool {
  after.size == before.size and every at, was in before {
    after[at].position == was.position and identical(after[at].definition, was.definition)
  }
}

// A link that may be mended may also be left.
proof fn giving_up_keeps_the_rules(
  survey: Survey,
  path: Str,
  found: Page,
  before: [Finding],
  after: [Finding],
  unused: [Removal],
  settled: [Removal],
) {
  require are_allowed(survey, path, found, before),
    misses_nothing(survey.current, path, found, before, unused)
  require differ_only_by_giving_up(before, after), are_of_same_definitions(unused, settled)
  claim are_allowed(survey, path, found, after)
    and misses_nothing(survey.current, path, found, after, settled)
}
