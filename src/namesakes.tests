// Deletes some of a page's generated chapters, which each have a section with the same heading and
// little or nothing else to tell it by. A link to that may only ever reach its own chapter's.
import ./helpers { Files, mend_all, mend_twice, prose }

// What's under the repeated heading. N is its chapter's number, and TEXT is wording of its own.
table Contents | text: Str {
  subsection   | "### Part N\nTEXT"
  formula      | "Nothing.\n"
  boilerplate  | "Returns nothing at all, and never fails, whatever it is given.\n"
  both         | "See below.\n### Part N\nTEXT"
  nested       | "### Returns\nNothing.\n"
  wording      | "TEXT"
}

// A chapter that's renamed has an introduction, or nothing could tell which it was.
type Opening = bare | introduced | renamed
data Chapter { contents: Contents, opening: Opening, is_deleted: Bool }
type Chapters = List<Chapter> where 2 <= it.size <= 4

fn Chapter.text(self, number: Int, is_current: Bool) -> Text {
  title = if is_current and @opening is :renamed { "Topic" } else { "Chapter" }
  intro = if @opening is :bare { "" } else { prose("c{number}") }
  contents = @contents.text.replace("TEXT", prose("s{number}")).replace(" N\n", " {number}\n")
  "# {title} {number}\n{intro}## Methods\n{contents}"
}

fn address(page: Str, position: Int) -> Text {
  if position == 0 { "{page}#methods" } else { "{page}#methods-{position}" }
}

test "a link to a repeated heading follows its own chapter, or is left if that's deleted" (
  drawn: Chapters,
  are_alike: Bool,
  is_page_moved: Bool,
) {
  chapters: List<Chapter> = drawn.map(each => {
    if are_alike { Chapter { ..each, contents: drawn[0].contents } } else { each }
  })

  home = if is_page_moved { "new.md" } else { "api.md" }
  opening = List.filled_by(12, at => prose("a{at}")).join("")
  var was = copy opening, now = copy opening, links = "", expected = List<Text>(), kept = 0
  for at, chapter in chapters {
    (url, right) = (address("api.md", at), address(home, kept))
    links.add("[l{at}]({url})\n")
    was.add(chapter.text(at, is_current: false))
    if chapter.is_deleted {
      expected.push("docs/i.md:{at + 1}: {url} is left: it led to something that's gone")
      continue
    }

    now.add(chapter.text(at, is_current: true))
    if url != right { expected.push("docs/i.md:{at + 1}: {url} -> {right}") }
    kept += 1
  }

  before: Files = [("i.md", links), ("api.md", was)]
  expect mend_twice(before, [("i.md", links), (home, now)]).1 == expected
}

test "a section whose subsections went under its namesake is mended, and they keep their links" {
  links = ("i.md", "[Server](api.md#methods-1) [Close](api.md#close-1)")
  client = "# Client\n## Methods\n{each("", prose("i"))}### open\n{prose("a")}### close\nDone.\n"
  moved = "### listen\n{prose("b")}### close\nDone.\n"
  before: Files = [links, ("api.md", "{client}# Server\n## Methods\n{moved}")]
  expect mend_all(before, [links, ("api.md", client + moved)]).1
    == ["docs/i.md:1: api.md#methods-1 -> api.md#methods"]
}

test "a deleted section is gone even if most of its page is" {
  links = ("i.md", "[Server](api.md#methods-1)")
  client = "# Client\n## Methods\n### open\n{prose("a")}"
  server = "# Server\n## Methods\n### listen\n{prose("b")}{prose("c")}"
  expect mend_all([links, ("api.md", client + server)], [links, ("new.md", client)]).1
    == ["docs/i.md:1: api.md#methods-1 is left: it led to something that's gone"]
}

test "namesakes under one heading are told apart by what little wording they have" {
  links = ("i.md", "[One](api.md#returns) [Two](api.md#returns-1)")
  (start, empty, short) = ("# API\n{prose("a")}", "## Returns\n", "## Returns\nNothing.\n")
  other = "## Other\n"
  before: Files = [links, ("api.md", start + short + empty)]
  expect mend_all(before, [links, ("api.md", start + other + short + empty)]).1.is_empty()
  expect mend_all(before, [links, ("api.md", start + other + short)]).1
    == ["docs/i.md:1: api.md#returns-1 is left: it led to something that's gone"]
}
