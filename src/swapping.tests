// Has pages trade names, and links to each in a generated syntax. Links with different words
// mustn't vouch for each other, wherever those words are written.
import ./helpers { Files, check_second_run, mend_all, prose }

table Syntax      | text: Str {
  markdown        | "[WORDS](URL)"
  image           | "![WORDS](URL)"
  linked_image    | "[![WORDS](/i.png)](URL)"
  linked_tag      | "[<img src='/i.png' alt='WORDS'>](URL)"
  anchor          | "See <a href='URL'>WORDS</a>."
  marked_up       | "<p><A HREF='URL'><b>WORDS</b></A></p>"
  on_three_lines  | "<a href='URL'>\n  WORDS\n</a>"
  around_blocks   | "<a href='URL'>\n\nWORDS\n\n</a>"
  picture         | "<img src='URL' alt='WORDS'>"
  around_picture  | "<a href='URL'><img alt='WORDS' src='/i.png' /></a>"
  around_markdown | "See <a href='URL'>![WORDS](/i.png)</a>."
  component       | "<Card href='URL'>WORDS</Card>"
}

type Syntaxes = List<Syntax> where 2 <= it.size <= 4

test "links to pages that traded names are mended in any syntax" (
  syntaxes: Syntaxes,
  is_mdx: Bool,
) {
  index = if is_mdx { "i.mdx" } else { "i.md" }
  var was = "", now = "", before: Files = [], after: Files = []
  for at, syntax in syntaxes {
    (from, to) = ("{at}.md", "{(at + 1) % syntaxes.size}.md")
    link = "{syntax.text.replace("WORDS", "Topic {at}")}\n\n"
    was.add(link.replace("URL", from))
    now.add(link.replace("URL", to))
    before.push((from, prose("t{at}")))
    after.push((to, prose("t{at}")))
  }

  mended = after + [(index, now)]
  expect mend_all(before + [(index, was)], after + [(index, was)]).0 == mended
  expect check_second_run(before + [(index, was)], mended) == []
}
