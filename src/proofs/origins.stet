// Terms for the proof that `trace_links` misses no link.
part of origins

// True if the links of one earlier section are known wherever that clearly went.
spec fn Origins.knows(self, earlier: Tree, moves: Moves, path: Str, found: Page, at: Int) -> Bool {
  every from: Text, here: Fit {
    every link in found.sections[at].links {
      if rules.went_to(moves, path, found, at, from)
          and rules.led_to(earlier, moves, path, found, link, here) {
        @fits(from, link.words, here)
      }
    }
  }
}

// True if one earlier link is known in each of `homes`.
spec fn Origins.fits_in(self, homes: Set<Place>, path: Str, found: Page, link: Link) -> Bool {
  every here: Fit {
    if rules.led_to(@earlier, @moves, path, found, link, here) {
      every home in homes { @fits(home.path(), link.words, here) }
    }
  }
}

// True if nothing that fitted before has been forgotten.
spec fn Origins.extends(self, before: Origins) -> Bool {
  every from: Text, words: Text, here: Fit {
    if before.fits(from, words, here) { @fits(from, words, here) }
  }
}
