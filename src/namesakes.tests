// Deletes some of a page's generated chapters, which each have a section with the same heading and
// little or nothing else to tell it by. A link to that may only ever reach its own chapter's.
import ./helpers { Files, mend_all, prose }

// What's under the repeated heading. N is its chapter's number, and TEXT is wording of its own.
table Contents | text: Str {
  subsection   | "### Part N\nTEXT"
  formula      | "Nothing.\n"
  boilerplate  | "Returns nothing at all, and never fails, whatever it is given.\n"
  both         | "See below.\n### Part N\nTEXT"
  nested       | "### Returns\nNothing.\n"
  wording      | "TEXT"
}

// A chapter that's renamed has an introduction, or nothing could tell which it was.
type Opening = bare | introduced | renamed
data Chapter { contents: Contents, opening: Opening, is_deleted: Bool }
type Chapters = List<Chapter> where 2 <= it.size <= 4

fn Chapter.text(self, number: Int, is_current: Bool) -> Text {
  title = if is_current and @opening is :renamed { "Topic" } else { "Chapter" }
  intro = if @opening is :bare { "" } else { prose("c{number}") }
  contents = @contents.text.replace("TEXT", prose("s{number}")).replace(" N\n", " {number}\n")
  "# {title} {number}\n{intro}## Methods\n{contents}"
}

fn address(page: Str, position: Int) -> Text {
  if position == 0 { "{page}#methods" } else { "{page}#methods-{position}" }
}

test "a link to a repeated heading follows its own chapter, or is left if that's deleted" (
  drawn: Chapters,
  are_alike: Bool,
  is_page_moved: Bool,
) {
  chapters: List<Chapter> = drawn.map(each => {
    if are_alike { Chapter { ..each, contents: drawn[0].contents } } else { each }
  })

  home = if is_page_moved { "new.md" } else { "api.md" }
  opening = List.filled_by(12, at => prose("a{at}")).join("")
  var was = copy opening, now = copy opening, links = "", expected = List<Text>(), kept = 0
  for at, chapter in chapters {
    (url, right) = (address("api.md", at), address(home, kept))
    links.add("[l{at}]({url})\n")
    was.add(chapter.text(at, is_current: false))
    if chapter.is_deleted {
      expected.push("docs/i.md:{at + 1}: {url} is left: it led to something that's gone")
      continue
    }

    now.add(chapter.text(at, is_current: true))
    if url != right { expected.push("docs/i.md:{at + 1}: {url} -> {right}") }
    kept += 1
  }

  before: Files = [("i.md", links), ("api.md", was)]
  (mended, report) = mend_all(before, [("i.md", links), (home, now)])
  expect report == expected
  expect mend_all(before, mended) == (mended, expected.filter(line => line.ends_with("gone")))
}
