import ./changes
import ./helpers { Files, prose, tree_of }

// Shows where each reference on the current page z.md came from, or "new".
fn came_from(before: Files, after: Files) -> Text {
  (earlier, current) = (tree_of(before), tree_of(after))
  unchanged = changes.unchanged_pages(earlier, current)
  found = find(earlier, current, unchanged, moves.find(earlier, current))
  page = current.pages.get("z.md") else panic("each test has this page")
  page.references()
    .map(reference => {
      sources = found.sources("z.md", reference)
      if sources.is_empty() { "new" } else { sources.join("|") }
    })
    .join(" ")
}

const one = "# One\n{prose("a")}"
const two = "# Two\n{prose("b")}"
const defined = "\n\n[1]: to.md\n[faq]: to.md\n"

// The section moves to z.md, and its last paragraph is edited.
fn after_edit(was: Str, now: Str) -> Text {
  came_from([("x.md", one + was + defined)], [("z.md", one + now)])
}

test "each reference is from the page that its section came from" {
  before: Files = [("x.md", "{one}See [1].{defined}"), ("y.md", "{two}See [1].")]
  expect came_from(before, [("z.md", "{two}See [1].\n{one}See [1].")]) == "y.md x.md"

  // Under one heading, the paragraphs above them tell them apart.
  expect came_from(before, [("z.md", "{prose("b")}See [1].\n\n{prose("a")}See [1].")])
    == "y.md x.md"
}

test "a reference is recognized in its section after rewording" {
  (was, now) = each(
    ("See [faq] for more.", "Questions are answered in the [FAQ]."),
    ("See [the plan][1] for more.", "It's all in [the plan][1]."),
    ("See [the plan][1] for more.", "See [our schedule][1] for details."),
    ("- [Plan][1]", "- [Schedule][1]"),
    ("This was shown[1] last year.", "This was proved[1] last year."),
    ("They're kept for thirty days [1].", "They're kept for a month [1]."),
  )

  expect after_edit(was, now) == "x.md"
}

test "new brackets aren't taken for a reference that's still there" {
  expect after_edit("See [1].", "Use args[1] or [1] here. See [1].") == "new new x.md"
  expect after_edit("Read the [faq].", "A [faq] is a list. Read the [faq].") == "new x.md"
  expect after_edit("See [1].", "See [1].\n\nSee [1].") == "x.md new"
}

test "new brackets aren't taken for a reference that was deleted" {
  was = each("See [1].", "See [the plan][1].", "As shown[1] before.")
  expect after_edit(was, each("Use args[1] here.", "Press [1] to go on.", "Read [these terms][1]."))
    == "new"
}

test "a checkbox isn't taken for a deleted reference" {
  expect came_from([("x.md", "{one}See [x].\n\n[x]: to.md")], [("z.md", "{one}- [x] Done")])
    == "new"
}

test "a paragraph or a sentence is followed without its section" {
  (was, now) = each(
    ("See [1].", "See [1]."),
    ("- [faq]", "- [faq]"),
    ("Stay here. Ask [the FAQ][faq]. Stay too.", "Hello. Ask [the FAQ][faq]. Goodbye."),
    ("Backups are kept for thirty days [1] at most.", "Copies are kept for thirty days [1] or so."),
  )

  before: Files = [("x.md", one + was + defined), ("z.md", two)]
  expect came_from(before, [("x.md", one + defined), ("z.md", two + now)]) == "x.md"
}

test "a copy is followed only if it has enough wording" {
  (text, source) = each(("Backups are kept for thirty days [1].", "x.md"), ("See [1].", "new"))
  kept: Files = [("x.md", one + text + defined)]
  expect came_from(kept, kept + [("z.md", two + text)]) == source
}

test "both copies of a section have its references" {
  text = "{one}See [1]."
  expect came_from([("x.md", text + defined)], [("y.md", text), ("z.md", text)]) == "x.md"
}

test "a sentence that several pages lost may be from any of them" {
  before: Files = [("x.md", "{one}See [1].{defined}"), ("y.md", "{two}See [1].")]
  expect came_from(before, [("x.md", one), ("y.md", two), ("z.md", "See [1].")]) == "x.md|y.md"
}
