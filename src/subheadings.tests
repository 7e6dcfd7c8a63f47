// Moves a generated section, and changes the subheadings inside it. A link to it has to follow the
// whole section, and not a part of it or the heading above it.
import ./helpers { Files, prose, tree_of }
import ./moves
import ./tree { Place }

type Subheading = kept | renamed | dropped | added
type Parts = List<Subheading> where 1 <= it.size <= 3
type Journey = stays | page_moves | split_off

data Section { has_intro: Bool, is_renamed: Bool, parts: Parts, journey: Journey }

fn Section.text(self, is_current: Bool) -> Text {
  var text = if is_current and @is_renamed { "## Setup\n" } else { "## Install\n" }
  if @has_intro { text.add(prose("intro")) }
  for at, part in @parts {
    text.add(match (part, is_current) {
      (:renamed, true) => "### Step {at}\n"
      (:dropped, true) | (:added, false) => ""
      else => "### Part {at}\n"
    })

    text.add(prose("p{at}"))
  }

  text
}

test "a link follows its section, whatever happens to the subheadings" (section: Section) {
  rest = "## Use\n{prose("u")}{prose("v")}"
  before: Files = [("x.md", "# Guide\n{section.text(false)}{rest}")]
  after: Files = match section.journey {
    :stays => [("x.md", "# Manual\n{section.text(true)}{rest}")]
    :page_moves => [("y.md", "# Manual\n{section.text(true)}{rest}")]
    :split_off => [("y.md", "# Start\n{section.text(true)}"), ("x.md", "# Guide\n{rest}")]
  }

  found = moves.find(tree_of(before), tree_of(after)).winner_for(:heading("x.md", "install"))
  home: Place = :heading(after[0].0, if section.is_renamed { "setup" } else { "install" })

  // Under a new name, it's just the heading that its wording is under, which may be a new one.
  if section.is_renamed and section.parts.has(:added) and found is some(:heading(path, anchor)) {
    expect path == home.path() and (anchor == "setup" or anchor.cut('-').0 is "part" | "step")
    return
  }

  // With no text of its own, it has nothing to go by if its subsections were split as it left.
  is_untraceable =
    not section.has_intro and section.journey is :split_off and section.splits_a_part()
  if is_untraceable and found is none { return }

  // It may also be taken for one of its own parts, renamed, and so be left.
  expect found == home or (found is none and section.is_renamed and not section.is_plain())
}

fn Section.is_plain(self) -> Bool { @parts.all(part => part is :kept) }

fn Section.splits_a_part(self) -> Bool {
  @parts.find_where(part => part is not :added) is some(at) and @parts[at..].has(:added)
}
