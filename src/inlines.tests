// Reads all of the text as one block, on a page that also defines the label `ref`.
fn read(text: Str, kind: blocks.Kind = :paragraph) -> Inlines {
  syntax = Syntax { dialect: :markdown }
  var reader = Reader { context: Context { page: text, text, syntax, defined: Set.of(["ref"]) } }
  reader.read(Block { kind, start: 0, end: text.size, depth: 0, item: none })
}

fn wording(text: Str) -> Text { read(text).content.wording.utf8_lossy() }

fn links(text: Str) -> Text {
  read(text).links.map(link => "{link.words}={text[link.site.start..link.site.end]}").join(" ")
}

test "links and images are found, with their words" {
  expect links("See [The\n`a]` Guide](a.md 'x') and ![b](b.png).") == "the a] guide=a.md b=b.png"
  expect links("[![badge](b.svg)](a.md)") == "badge=b.svg ![ badge=a.md"
  expect links("[a [b] c](d)") == "a [b] c=d"
}

test "what only looks like a link is wording" {
  expect links(each("`[a](b)`", "`` ` [a](b) ``", `\[a](b)`, `[a\](b)`, "[a] (b)", "[a`](b)`"))
    == ""
  expect links("[a][ref](b)") == ""
  expect links("[a [ref] c](d)") == ""
  expect links("[a [b](c) d](e)") == "b=c"
}

test "a stray backtick or an undefined label hides no link" {
  expect links("` [a](b) ``") == "a=b"
  expect links("[a][other](b)") == "other=b"
}

test "the wording leaves out targets and the descriptions of images" {
  expect wording("[a](b 'c') [d][ref] ![_e](f)g_ &amp; \\# ` h `") == "[a] [d] ![g_ & # h"
  expect wording("_a_ snake_case __b__ `__c__` _d") == "*a* snake_case **b** __c__ _d"
}

test "HTML tags have links and anchors" {
  expect links(`<A class=x HREF = "a.md">a</A> <img alt='[b](c)' src=d.png />`)
    == "<a>=a.md [b](c)=d.png"
  expect read(`a <a name="b"></a>c<p id='d' name=e>`).content.anchors
    == [Anchor { id: "b", wording_at: 2 }, Anchor { id: "d", wording_at: 3 }]
  expect wording("<b>a</b> < c <!-- d -->") == "a < c "
}

test "comments, scripts and autolinks hold no links" {
  expect links("<!-- [a](b) --> <script>'<a href=c>'</script> <http://x/[d](e)> `<a href=f>`") == ""
}

test "Markdown in an HTML block is only wording" {
  text = "<div>[a](b) <a href=c> <!-- <a href=d>"
  found = read(text, :html)
  expect found.content.wording == "[a](b)  ".bytes and found.links.size == 1
}
