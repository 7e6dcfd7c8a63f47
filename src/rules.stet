// What may be done about one link, stated in terms of the two copies and of what moved where. This
// is only for claims. It calls nothing in `origins` or `verdict`, since those are what it judges.
import ./additions { Addition }
import ./link_syntax { Link }
import ./moves { Moves }
import ./origins { Fit }
import ./page { Page }
import ./provenance { Provenance }
import ./references { Reference }
import ./spelling { Written }
import ./target { Target }
import ./tree { Place, Tree }
import ./verdict { Verdict }

// True if the verdict keeps all the rules.
pub spec fn allows(
  earlier: Tree,
  current: Tree,
  moves: Moves,
  written: Written,
  words: Str,
  decided: Verdict,
) -> Bool {
  opaque
  match decided {
    :untouched => not is_broken(current, written)
    // A plausible link is reported only if it's as it was, and only for having drifted.
    :left(reason, _) => not is_right(earlier, current, moves, written, words)
      and (not is_plausible(earlier, current, moves, written, words)
        or (reason is :doubtful | :gone and is_old(earlier, words, written.url())))
    :mended(place, text) => not is_plausible(earlier, current, moves, written, words)
      and (is_broken(current, written) or is_old(earlier, words, written.url()))
      and (any was: Place {
        moves.winner_for(was) == place and not moves.has_left(was, place)
      })
      and reaches(current, Written { ..written, text }, place)
  }
}

// True if the definition isn't broken, and all that it would make links of were links.
pub spec fn may_restore(
  earlier: Tree,
  current: Tree,
  provenance: Provenance,
  path: Str,
  found: Page,
  addition: Addition,
) -> Bool {
  opaque
  not found.definitions.has(addition.label)
    and not is_broken(current, addition.written_on(path))
    and every reference in found.references() {
      reference.label != addition.label or was_link(earlier, provenance, path, reference)
    }
}

// True if the reference was traced to the earlier copy, and all its possible pages defined it.
pub spec fn was_link(
  earlier: Tree,
  provenance: Provenance,
  path: Str,
  reference: Reference,
) -> Bool {
  sources = provenance.sources(path, reference)
  sources.size > 0 and every source in sources {
    earlier.pages.get(source) is some(was) and was.definitions.has(reference.label)
  }
}

// True if the link is relative, and leads to `place`, which exists.
spec fn reaches(current: Tree, written: Written, place: Place) -> Bool {
  target.parse(written.url()) is some(link)
    and current.resolve(written.from, link) == place
    and tree.exists(current, place)
}

// True if the link is relative, and leads nowhere.
pub spec fn is_broken(current: Tree, written: Written) -> Bool {
  target.parse(written.url()) is some(link) and current.resolve(written.from, link) is none
}

// True if the link isn't relative, or is known to lead where it should.
pub spec fn is_right(
  earlier: Tree,
  current: Tree,
  moves: Moves,
  written: Written,
  words: Str,
) -> Bool {
  opaque
  link = target.parse(written.url()) else return true
  here = current.resolve(written.from, link) else return false
  is_plausible(earlier, current, moves, written, words)
    and (is_to_own_top(link)
      or is_undisturbed(earlier, current, written.from, link, here)
      or was_meant(earlier, moves, written.from, words, :faithful(here)))
}

// Like `is_right`, but a match will do even if the wording has drifted away from it.
pub spec fn is_plausible(
  earlier: Tree,
  current: Tree,
  moves: Moves,
  written: Written,
  words: Str,
) -> Bool {
  opaque
  link = target.parse(written.url()) else return true
  here = current.resolve(written.from, link) else return false
  is_to_own_top(link)
    or is_undisturbed(earlier, current, written.from, link, here)
    or was_meant(earlier, moves, written.from, words, :plausible(here))
}

// Such a link means the top of whichever page it's on, so no move can make it wrong.
pub spec fn is_to_own_top(link: Target) -> Bool {
  link.path.is_empty() and (link.fragment is none or link.fragment == "" or link.fragment == "top")
}

// True if nothing has changed at either end of a link. No score has any say in this.
pub spec fn is_undisturbed(
  earlier: Tree,
  current: Tree,
  from: Str,
  link: Target,
  here: Place,
) -> Bool {
  is_unchanged(earlier, current, from) and earlier.resolve(from, link) == here and match here {
    :page(path) | :heading(path, _) => is_unchanged(earlier, current, path)
    :file(path) => earlier.files.get(path) == current.files.get(path)
    :folder(path) => is_all_unchanged(earlier, current, path)
    :unseen(_) => true
  }
}

pub spec fn is_unchanged(earlier: Tree, current: Tree, path: Str) -> Bool {
  earlier.pages.get(path) is some(was)
    and current.pages.get(path) is some(now)
    and was.bytes == now.bytes
}

// True if `folder` has the same pages, files and folders in both copies, with the same contents.
pub spec fn is_all_unchanged(earlier: Tree, current: Tree, folder: Str) -> Bool {
  every path: Text {
    if is_under(path, folder) { is_same_entry(earlier, current, path) }
  }
}

pub spec fn is_under(path: Str, folder: Str) -> Bool {
  folder.is_empty() or (path.starts_with(folder) and path.get(folder.size) == '/')
}

pub spec fn is_same_entry(earlier: Tree, current: Tree, path: Str) -> Bool {
  (is_unchanged(earlier, current, path) or not (earlier.pages.has(path) or current.pages.has(path)))
    and earlier.files.get(path) == current.files.get(path)
    and earlier.folders.has(path) == current.folders.has(path)
    and earlier.unseen.has(path) == current.unseen.has(path)
}

// True if an earlier link with these words came to the page at `from`, and led to what's now
// `here`. That's so whether its destination stayed, or moved and the link has since been put right.
pub spec fn was_meant(earlier: Tree, moves: Moves, from: Str, words: Str, here: Fit) -> Bool {
  any path, found in earlier.pages {
    any at in 0..found.sections.size {
      went_to(moves, path, found, at, from) and any link in found.sections[at].links {
        link.words == words and led_to(earlier, moves, path, found, link, here)
      }
    }
  }
}

// True if an earlier section, or its whole page, clearly went to the page at `to`.
pub spec fn went_to(moves: Moves, path: Str, found: Page, section: Int, to: Str) -> Bool {
  moves.winner_for(:page(path))?.path() == to
    or moves.winner_for(tree.place_of(path, found, section))?.path() == to
}

// True if what a link on an earlier page led to has become `here`.
pub spec fn led_to(
  earlier: Tree,
  moves: Moves,
  path: Str,
  found: Page,
  link: Link,
  here: Fit,
) -> Bool {
  target.parse(found.url(link)) is some(parsed)
    and earlier.resolve(path, parsed) is some(was)
    and became(moves, was, here)
}

pub spec fn became(moves: Moves, was: Place, fit: Fit) -> Bool {
  match fit {
    :plausible(now) => is_match(moves, was, now)
    :faithful(now) => moves.new_homes(was).has(now)
      or (is_match(moves, was, now) and not moves.has_drifted(was, now))
  }
}

// A convincing candidate is enough, even if it has rivals. What wasn't read counts as unmoved.
spec fn is_match(moves: Moves, was: Place, now: Place) -> Bool {
  (was is :unseen(_) and now == was) or any candidate in moves.candidates_for(was) {
    candidate.is_convincing and candidate.place == now
  }
}

// True if some link in the earlier copy had these words and this URL.
pub spec fn is_old(earlier: Tree, words: Str, url: [u8]) -> Bool {
  any _, found in earlier.pages { has_link(found, words, url) }
}

pub spec fn has_link(found: Page, words: Str, url: [u8]) -> Bool {
  any section in found.sections {
    any link in section.links { link.words == words and found.url(link) == url }
  }
}
