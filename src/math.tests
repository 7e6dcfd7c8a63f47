// Mixes math and MDX comments with real links, and with dollars that aren't math. Just the real
// links may be mended, and the page has to have the anchors that it would without the delimiters.
import ./helpers { check_links, tree_of }

// URL is a link, and FAKE only looks like one. Each of these can share a line with any other.
table Phrase  | text: Str {
  link        | "[a](URL)"
  single      | "$g[k](FAKE)$"
  bracketed   | "($g[k](FAKE)$),"
  double      | "$$ g[k](FAKE) $$"
  two_lines   | "x$$g[k](FAKE)\nh[k](FAKE)$$"
  tag         | "$<a href='FAKE'>$"
  interval    | "[the $(0,1]$ case](URL)"
  in_label    | "[the $g[k](FAKE)$ case](URL)"
  half_open   | "$[0,1)$ a](FAKE)"
  escaped     | "$a\\$ g[k](FAKE)$"
  late_closer | "$a$1 g[k](FAKE)$"
  code        | "`$$` `[a](FAKE)`"
}

// Each of these is a paragraph by itself.
table Passage | text: Str {
  prices      | "From $5, or [a](URL) $10."
  variables   | "[$HOME](URL) and [$PATH](URL)"
  spaced      | "$ [a](URL)$"
  in_a_word   | "US$[a](URL)$"
  not_closed  | "$a [a](URL)$é"
  two_lines   | "$a\n[a](URL)$"
  escaped     | "\\$[a](URL)$"
  before_code | "$5 for `x$` or [a](URL) `[a](FAKE)`"
  lone        | "$$\n[a](URL)"
  price_list  | "- $$\n- [a](URL)\n- $$"
  cells       | "a | b | c\n-|-|-\n$$ | [a](URL) | $$"
  sum         | "$$\na\n+ g[k](FAKE)\n=\nh[k](FAKE)\n> i[k](FAKE)\n$$\n[a](URL)"
  in_an_item  | "1. $$ a\n   - g[k](FAKE) $$\n2. [a](URL)"
}

type Part = line(List<Phrase>) | passage(Passage) | comment(List<Passage>)
type Parts = List<Part> where it.size <= 5

fn Part.text(self, is_mdx: Bool) -> Text {
  match self {
    :line(phrases) => phrases.map(phrase => phrase.text).join(" ")
    :passage(passage) => passage.text
    :comment(passages) => {
      inside = "[a](URL)\n\n[b]: URL\n\n{passages.map(passage => passage.text).join("\n\n")}\n\n"
      "\{/* {if is_mdx { inside.replace("URL", "FAKE") } else { inside }} */} [a](URL)"
    }
  }
}

test "only the links outside math and comments are mended" (parts: Parts, is_mdx: Bool) {
  text = parts.map(part => part.text(is_mdx)).join("\n\n")
  check_links(if is_mdx { "i.mdx" } else { "i.md" }, text)
}

fn anchors(text: Str) -> List<Text> { tree_of([("a.mdx", text)]).pages.values()[0].anchors.keys() }

test "math and comments leave anchors as they are" {
  title = each("f[n](x)", "\\\{x\\}_i$ and $y_\{j}", "a <a id='b'></a> c", "a &amp; `b`")
  expect anchors("# The ${title}$ case") == anchors("# The {title.replace("$", "")} case")
  expect anchors("\{/*\n# The {title} case\n*/}") == anchors("# The {title} case")
}

test "a comment hides the tags in an HTML block, whichever is inside the other" {
  text = each("<pre>\{/* <a href='FAKE'> */}</pre>", "\{ /*\n<pre><a href='FAKE'></pre>\n*/ }")
  check_links("i.mdx", "{text}\n\n[a](URL)")
}
