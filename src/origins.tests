import ./helpers { Files, prose, tree_of }

// Returns the paths of what each link on the current page z.md may mean.
fn meant(before: Files, after: Files) -> List<Text> {
  earlier = tree_of(before + [("a/to.md", "# A"), ("b/to.md", "# B")])
  current = tree_of(after)
  origins = trace_links(earlier, moves.find(earlier, current))
  found = current.pages.get("z.md") else panic("each test has this page")
  var shown = List<Text>()
  for at, section in found.sections {
    for each in section.links {
      mark = Mark { words: each.words, url: found.url(each) }
      parsed = target.parse(mark.url) else panic("it's relative")
      meanings = origins.meanings(current, tree.place_of("z.md", found, at), mark, parsed)
      shown.push(meanings.map(meaning => meaning.place.path()).join(" or "))
    }
  }

  shown
}

const one = "# One\n{prose("a")}"
const two = "# Two\n{prose("b")}"
const link = "[here](to.md)\n"
const both: Files = [("a/x.md", one + link), ("b/x.md", two + link)]

test "each link is read from the folder that its section came from" {
  expect meant(both, [("z.md", two + link + one + link)]) == ["b/to.md", "a/to.md"]
}

test "a link is recognized with new words" {
  expect meant(both, [("z.md", two + "[there](to.md)")]) == ["b/to.md"]
  expect meant(both, [("z.md", one + two + "[there](to.md)")]) == ["a/to.md or b/to.md"]
}

test "a link that was carried off by itself is recognized if it had only one meaning" {
  expect meant([("a/x.md", one + link)], [("z.md", link)]) == ["a/to.md"]
  expect meant(both, [("z.md", link)]) == [""]
}

test "a link that was already broken doesn't borrow another page's meaning" {
  expect meant([("a/x.md", one + link), ("c/x.md", two + link)], [("z.md", two + link)]) == [""]
}

test "a new link may have been written for the old layout" {
  expect meant([], [("z.md", "[new](a/to.md)")]) == ["a/to.md"]
  expect meant([("a/x.md", one)], [("z.md", one + link)]) == ["a/to.md"]
}

test "a link's path may have been corrected without its fragment" {
  expect meant([("x.md", one + two)], [("y.md", one), ("z.md", "[two](y.md#two)")]) == ["x.md"]
}
