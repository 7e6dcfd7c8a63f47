import ./helpers { Files, Mending, prose, text_at }

const a = prose("a")
const b = prose("b")
const c = prose("c")
const d = prose("d")

// Returns the page at `path` once it's mended, and then each left link's reason and candidates.
fn mended(path: Str, before: Files, after: Files) -> Text {
  done = Mending(before, after)
  var shown = text_at(done.pages, path)
  found = done.repairs.first_where(each => each.path == path) else return shown
  for finding in found.findings {
    if finding.verdict is :left(reason, candidates) {
      shown.add(" <{reason.name}{candidates.map(place => " {place.path()}").join("")}>")
    }
  }

  shown
}

// Mends a page that stayed where it was, after x.md moved and its second section was split off.
fn after_split(text: Str) -> Text {
  before: Files = [("from.md", text), ("x.md", "# X\n{a}{c}## Part\n{b}"), ("x.png", "1")]
  after: Files = [
    ("from.md", text),
    ("d/y.md", "# X\n{a}{c}"),
    ("d/z.md", "# Whole\n{b}"),
    ("d/x.png", "1"),
  ]
  mended("from.md", before, after)
}

// Mends a link to x.md#use, on a page that stayed as it was, after x.md and y.md got this text.
fn after_edit(was: Str, x: Str, y: Str = "") -> Text {
  link = "[use](x.md#use)"
  mended(
    "from.md",
    [("from.md", link), ("x.md", was)],
    [("from.md", link), ("x.md", x), ("y.md", y)],
  )
    .trim_prefix(link)
    .trim()
}

// Mends d/from.md, whose links had the same words, after a new first chapter pushed the others
// along. A preface was merged into the old one, so a link that now reaches that can be mended.
fn after_new_chapter(text: Str) -> Text {
  before: Files = [
    ("d/from.md", "[x](1.md) [x](2.md)"),
    ("d/1.md", "# One\n{a}"),
    ("d/2.md", "# Two\n{b}"),
    ("d/preface.md", d),
    ("d/1/index.md", "# One\n{prose("e")}"),
    ("top.md", "[x](d/1.md)"),
  ]
  after: Files = [
    ("d/from.md", text),
    ("d/1.md", "# One\n{c}"),
    ("d/2.md", "# Two\n{d}{a}"),
    ("d/3.md", "# Three\n{b}"),
  ]
  mended("d/from.md", before, after)
}

// What's a link

test "every kind of link is mended in its own style" {
  expect after_split("[x.md](x.md 'x.md') ![](<./x.png>)")
    == "[x.md](d/y.md 'x.md') ![](<./d/x.png>)"
  expect after_split("[a][]\r\n\r\n> [a]:\r\n> x#part\r\n")
    == "[a][]\r\n\r\n> [a]:\r\n> d/z#whole\r\n"
  expect after_split("<a href='x.html#x'><img src=x.png></a>")
    == "<a href='d/y.html#x'><img src=d/x.png></a>"
}

test "code, other sites' links and links that work are untouched" {
  text =
    each("`[a](x.md)`", "    [a](x.md)", "[a](/x.md)", "[a](http://a/x.md)", "[a](././from.md#)")
  expect after_split(text) == text
}

test "a footnote's later paragraphs aren't code" {
  expect after_split("a[^1]\n\n[^1]: One.\n\n    [Two](x.md)")
    == "a[^1]\n\n[^1]: One.\n\n    [Two](d/y.md)"
}

test "a script's source is mended, but not its text" {
  expect after_split("<script src='x.png'>\n<a href='x.md'>\n</script>")
    == "<script src='d/x.png'>\n<a href='x.md'>\n</script>"
}

test "inside an MDX component, links are mended and code isn't" {
  text =
    "<Tabs>\n  <Tab>\n    ```\n    <a href='x.md'>\n    ```\n\n    [a](x.md)\n  </Tab>\n</Tabs>"
  before: Files = [("from.mdx", text), ("x.md", a)]
  expect mended("from.mdx", before, [("from.mdx", text), ("y.md", a)])
    == text.replace("(x.md)", "(y.md)")
}

test "code that runs across a mistyped table is still code" {
  text = "`one\n-|-\n[a](x.md)`"
  expect after_split(text) == text
}

test "a heading that's written in HTML has an anchor too" {
  link = "[use](x.md#use)"
  markdown: Files = [("from.md", link), ("x.md", "# X\n{a}## Use\n{b}")]
  html = "# X\n{a}<h2 align='center'>Use</h2>\n\n{b}"
  expect mended("from.md", markdown, [("from.md", link), ("x.md", html)]) == link
  expect mended("from.md", [("from.md", link), ("x.md", html)], [("from.md", link), ("y.md", html)])
    == "[use](y.md#use)"
}

// Broken links

test "a moved page's own links are mended" {
  text = "# X\n{a}{d}[b](b.md#b) [top](#x) [self](x.md) [part](#part)\n"
  before: Files = [("x.md", "{text}## Part\n{c}"), ("b.md", "# B\n{b}")]
  after: Files = [("d/y.md", text), ("b.md", "# B\n{b}## Part\n{c}")]
  expect mended("d/y.md", before, after)
    == "# X\n{a}{d}[b](../b.md#b) [top](#x) [self](y.md) [part](../b.md#part)\n"
}

test "a link that can't be mended is left, with the reason" {
  link = "[x](x.md)"
  before: Files = [("from.md", link), ("x.md", a + b)]
  expect mended("from.md", before, [("from.md", link), ("y.md", a), ("z.md", b)])
    == "{link} <ambiguous y.md z.md>"
  expect mended("from.md", before, [("from.md", link), ("d/x.md", c)])
    == "{link} <unconvincing d/x.md>"
  expect mended("from.md", before, [("from.md", link)]) == "{link} <gone>"
  expect after_split("[x](x.md#typo)") == "[x](x.md#typo) <never_worked>"
}

test "a link with two meanings is left" {
  before: Files = [
    ("a/x.md", "{a}[to](to.png)"),
    ("b/x.md", "{b}[to](to.png)"),
    ("a/to.png", "1"),
    ("b/to.png", "2"),
  ]
  after: Files = [("x.md", "{a}{b}[to](to.png)"), ("a/to.png", "1"), ("b/to.png", "2")]
  expect mended("x.md", before, after) == "{a}{b}[to](to.png) <ambiguous a/to.png b/to.png>"
}

test "a page is left whole if its new targets would change how it reads" {
  // Without the space, the brackets around the link would become a link of their own.
  text = "[a](x.md) ![b]([c](<x y.md>))"
  before: Files = [("from.md", text), ("x.md", a), ("x y.md", b)]
  expect mended("from.md", before, [("from.md", text), ("y.md", a), ("z.md", b)])
    == "{text} <unwritable y.md> <unwritable z.md>"
}

test "a new link isn't mended into what the next run would take for an old one" {
  before: Files = [("from.md", "{c}[x](2.md)"), ("1.md", a), ("2.md", b)]
  after: Files = [("from.md", "{c}[x](2.md) [x](1.md)"), ("2.md", a), ("3.md", b)]
  expect mended("from.md", before, after) == "{c}[x](3.md) [x](1.md) <unconvincing 2.md>"
}

test "a link to a heading by way of its folder is broken once the index page has gone" {
  link = "[use](d/#use)"
  before: Files = [("from.md", link), ("d/index.md", "# Use\n{a}")]
  expect mended("from.md", before, [("from.md", link), ("d/x.md", "# Use\n{a}")])
    == "[use](d/x.md#use)"
  expect mended("from.md", before, [("from.md", link), ("d/x.png", "1")]) == "{link} <gone>"
}

test "a link back to the top stays so when its section goes to another page" {
  section = "## Part\n{c}[Back to top](#top) <a href='#'>Up</a>"
  other = "# Y\n{b}"
  before: Files = [("x.md", "# X\n{a}{d}{section}"), ("y.md", other)]
  after: Files = [("x.md", "# X\n{a}{d}"), ("y.md", other + section)]
  expect mended("y.md", before, after) == other + section
}

test "a deleted section may be taken for a newly written one with its heading" {
  link = "[x](x.md#example)"
  before: Files = [("from.md", link), ("x.md", "# X\n{a}{b}## Example\n{c}")]
  after: Files = [("from.md", link), ("y.md", "# X\n{a}{b}## Example\n{d}")]
  expect mended("from.md", before, after) == "[x](y.md#example)"
}

// Links out of the folder

test "a link out of the folder isn't changed, since it can't be checked" {
  text = "{a}[code](../main.c)"
  expect mended("d/x.md", [("x.md", text)], [("d/x.md", text)]) == "{text} <unseen ../main.c>"
}

test "a page that moved up has links that now leave the folder" {
  text = "{a}[b](../b.md) [code](../../main.c)"
  before: Files = [("d/x.md", text), ("b.md", b)]
  expect mended("d/x.md", before, before) == text
  expect mended("x.md", before, [("x.md", text), ("b.md", b)])
    == "{a}[b](b.md) [code](../../main.c) <unseen ../main.c>"
}

test "a link out of the folder that was put right isn't taken for one that had its target" {
  before: Files = [("d/x.md", "{a}[docs](../b.md) [project](../../b.md)"), ("b.md", b)]
  text = "{a}[docs](b.md) [project](../b.md)"
  expect mended("x.md", before, [("x.md", text), ("b.md", b)]) == text
}

test "a new link out of the folder is only reported, even if an old one had its target" {
  before: Files = [("d/x.md", "{a}[docs](../b.md)"), ("b.md", b)]
  text = "{a}[docs](b.md) [project](../b.md)"
  expect mended("x.md", before, [("x.md", text), ("b.md", b)]) == "{text} <unchecked b.md>"
}

// Links that work by accident

test "links that work by accident are mended, and then stay as they are" {
  before: Files = [("from.md", "[a](1.md) [b](2.md)"), ("1.md", a), ("2.md", b)]
  swapped: Files = [("1.md", b), ("2.md", a)]
  expect mended(
    "from.md",
    before,
    swapped + [("from.md", each("[a](1.md) [b](2.md)", "[a](2.md) [b](1.md)"))],
  ) == "[a](2.md) [b](1.md)"
}

test "a moved page's link doesn't settle for a namesake in its new folder" {
  indexes: Files = [("a/index.md", "# Index\n{a}"), ("b/index.md", "# Index\n{b}")]
  text = "{c}[up](index.md)"
  expect mended("b/x.md", indexes + [("a/x.md", text)], indexes + [("b/x.md", text)])
    == "{c}[up](../a/index.md)"

  // A page that was only copied from it is new, and so is taken at its word.
  expect mended(
    "b/x.md",
    indexes + [("a/x.md", text)],
    indexes + [("a/x.md", text), ("b/x.md", text)],
  ) == text
}

test "a numbered anchor that now names another section is mended" {
  before: Files = [
    ("from.md", "[c](x.md#use)"),
    ("x.md", "# X\n{a}## Use\n{c}"),
    ("y.md", "## Use\n{b}"),
  ]
  after: Files = [("from.md", "[c](x.md#use)"), ("x.md", "# X\n{a}## Use\n{b}## Use\n{c}")]
  expect mended("from.md", before, after) == "[c](x.md#use-1)"
}

test "chapters that trade folders keep their own pictures and data" {
  (one, two) = ("{a}![](figure.png) [data](data/)", "{b}![](figure.png) [data](data/)")
  before: Files = [
    ("1/x.md", one),
    ("1/figure.png", "a"),
    ("1/data/a.csv", "aa"),
    ("2/x.md", two),
    ("2/figure.png", "b"),
    ("2/data/b.csv", "bb"),
  ]
  after: Files = [
    ("2/x.md", one),
    ("2/figure.png", "a"),
    ("2/data/a.csv", "aa"),
    ("1/x.md", two),
    ("1/figure.png", "b"),
    ("1/data/b.csv", "bb"),
  ]
  expect mended("2/x.md", before, after) == one

  index: Files = [("index.md", "![](1/figure.png)")]
  expect mended("index.md", before + index, after + index) == "![](2/figure.png)"
}

test "a link to a page that's been replaced by new writing is only reported" {
  before: Files = [("from.md", "[x](x.md)"), ("x.md", "# Old\n{a}")]
  after: Files = [("from.md", "[x](x.md)"), ("x.md", "# New\n{b}"), ("y.md", "# Old\n{a}")]
  expect mended("from.md", before, after) == "[x](x.md) <doubtful y.md>"
}

test "a link to a new index page is only reported, like one to any other new page" {
  link = "[Home](README.md)"
  before: Files = [("from.md", link), ("README.md", "# Manual\n{a}")]
  after: Files = [("from.md", link), ("README.md", "# Hello\n{b}"), ("y.md", "# Manual\n{a}")]
  expect mended("from.md", before, after) == "{link} <doubtful y.md>"
}

// Drift

test "a link has drifted if four fifths of its wording are elsewhere, and under a fifth is left" {
  // No two of these words stay together, so each is a 99th of the wording, as is each pair.
  words = List.filled_by(50, at => "w{at}")
  was = "# X\n{a}## Use\n{words.join(" ")}"
  (kept, moved, is_reported) = each((0, 41, true), (0, 40, false), (10, 50, true), (11, 50, false))
  x = "# X\n{a}## Use\n{b}{words[..kept].join(" ")}"
  expect after_edit(was, x, "# Y\n{words[..moved].join(" ")}")
    == if is_reported { "<doubtful y.md>" } else { "" }
}

test "wording that was split, or is still under its heading, hasn't drifted" {
  was = "# X\n{a}## Use\n{b}{c}"
  expect after_edit(was, "# X\n{a}## Use\n{d}", "# One\n{b}# Two\n{c}") == ""
  expect after_edit(was, "# X\n{a}## Use\n{each("", d)}### Details\n{b}{c}") == ""
  expect after_edit(was, was, "# Use\n{b}{c}") == ""
}

test "a section that kept its opening or its subsections hasn't drifted" {
  (start, part) = ("# X\n{a}## Use\n", "### Part\n{c}{d}{prose("e")}{prose("f")}{prose("g")}")
  expect after_edit(start + b + part, start + b, "# Y\n## Other\n{part}") == ""
  expect after_edit(start + b + part, start + part, "# Y\n{b}") == ""
  expect after_edit(start + part, "{start}See below.\n{part.replace("###", "##")}") == ""
}

test "a section has drifted if its subsections have, whatever became of its opening" {
  (start, part) = ("# X\n{a}## Use\n", "### Part\n{b}{c}")
  expect after_edit("{start}First:\n{part}", "{start}{d}## Tips\nThen:\n{part}")
    == "<doubtful x.md>"
}

test "a section isn't said to have moved to one that had its wording anyway" {
  (start, rest) = ("# X\n{a}## Use\n", "## Plans\nComing soon.")
  expect after_edit("{start}Coming soon.\n{rest}", start + b + rest) == ""
}

test "a new link is taken at its word, even if an old one to the same address has drifted" {
  before: Files = [("from.md", "[old](1.md)"), ("1.md", "# One\n{a}")]
  text = "[old](1.md) [new](1.md)"
  after: Files = [("from.md", text), ("1.md", "# One\n{b}"), ("2.md", "# Two\n{a}")]
  expect mended("from.md", before, after) == "{text} <doubtful 2.md>"
}

test "a link to a page or a heading that was left as a signpost is only reported" {
  links = "[x](x.md) [part](x.md#part)"
  before: Files = [("from.md", links), ("x.md", "# X\n## Part\n{a}")]
  after: Files = [("from.md", links), ("x.md", "# X\n## Part\nMoved."), ("y.md", "# Part\n{a}")]
  expect mended("from.md", before, after) == "{links} <doubtful y.md> <doubtful y.md>"
}

test "a moved page's link isn't mended to a signpost, whether it's broken or works by accident" {
  text = "{c}[x](x.md)"
  before: Files = [("from.md", text), ("x.md", "# X\n{a}")]
  after: Files = [("d/from.md", text), ("x.md", "# X\nMoved."), ("y.md", "# Y\n{a}")]
  expect mended("d/from.md", before, after) == "{text} <ambiguous y.md x.md>"

  other: Files = [("d/x.md", b)]
  expect mended("d/from.md", before + other, after + other) == "{text} <doubtful y.md>"
}

test "a link that reaches its wording isn't pulled back to a signpost" {
  text = "{c}[x](x.md)"
  before: Files = [("from.md", text), ("x.md", "# X\n{a}"), ("d/x.md", b)]
  after: Files = [("d/from.md", text), ("x.md", "# X\nMoved."), ("d/x.md", b + a)]
  expect mended("d/from.md", before, after) == text
}

// A deleted section whose anchor is still in use

test "a deleted section is gone, even if the one that has its anchor shares its template" {
  (one, two) = ("## Use\n{b}{c}first\n", "## Use\n{b}{c}second\n")
  expect after_edit("# X\n{a}{one}{two}", "# X\n{a}{two}") == "<gone>"
}

test "a deleted section is gone if another was given its heading" {
  expect after_edit("# X\n{a}## Use\n{b}## Tips\n{c}", "# X\n{a}## Use\n{c}") == "<gone>"
}

test "a section that was rewritten isn't gone, even if it took in another" {
  start = "# X\n{a}## Use\n"
  expect after_edit("{start}{b}### Part\n{c}", start + c) == ""
  expect after_edit("{start}{b}## Tips\n{c}", "{start}{d}{prose("e")}{c}") == ""
  expect after_edit("{start}{b}## Tips\n{c}", "{start}{c}## Tips\n{c}") == ""
  expect after_edit("{start}## Tips\n{c}", start + c) == ""
}

test "a deleted section's link isn't sent to a third that has its heading" {
  rest = "## Use\n{c}## Use\n### Part\n{d}"
  expect after_edit("# X\n{a}## Use\n{b}{rest}", "# X\n{a}{rest}") == "<gone>"
}

// Corrections of links that had drifted

test "a correction stays, although it looks like another link that was mended" {
  expect after_new_chapter("[x](1.md) [x](2.md)") == "[x](1.md) [x](3.md) <doubtful d/2.md>"
  expect after_new_chapter("[x](2.md) [x](3.md)") == "[x](2.md) [x](3.md)"
}

test "no link is mended into a corrected one's old target, which the next run would go by" {
  expect after_new_chapter("[x](2.md) [x](1/index.md)")
    == "[x](2.md) [x](1/index.md) <unconvincing d/1.md>"
  expect after_new_chapter("[x](2.md) [x](d/1.md)")
    == "[x](2.md) [x](d/1.md) <ambiguous d/2.md d/1.md>"
}

test "corrections may just exchange two links' targets" {
  before: Files = [
    ("from.md", "[x](2.md) [x](1.md)"),
    ("1.md", "# One\n{a}"),
    ("2.md", "# Two\n{b}"),
  ]
  pages: Files = [("1.md", "# One\n{c}"), ("2.md", "# Two\n{a}"), ("3.md", "# Three\n{b}")]
  expect mended("from.md", before, pages + [before[0]])
    == "[x](2.md) [x](1.md) <doubtful 3.md> <doubtful 2.md>"
  expect mended("from.md", before, pages + [("from.md", "[x](1.md) [x](2.md)")])
    == "[x](1.md) [x](2.md)"
}
