// Reorders generated steps, changelog entries or chapters, and adds or deletes some. Their
// addresses go by position, so the old links still work, but reach other text.
import ./helpers { Files, mend_all }

type Series = steps | changelog | chapters

// Where an item's wording is: right under its heading, or mostly or all under a subheading.
type Shape = plain | with_intro | nested
type Fate = kept | added

// The items' new order is that of their ranks.
data Item { rank: u8, fate: Fate, words: Words, shape: Shape }
type Words = Int where 2 <= it <= 30
type Items = List<Item> where 1 <= it.size <= 6

// If `has_moved`, all the pages went to another folder together.
data Book { series: Series, items: Items, has_moved: Bool }

fn Series.address(self, position: Int) -> Text {
  match self {
    :steps => "g.md#step-{position}"
    :changelog => if position == 0 { "g.md#fixed" } else { "g.md#fixed-{position}" }
    :chapters => "ch{position}.md"
  }
}

fn Book.text(self, item: Int) -> Text {
  // A page's wording includes its title, which mustn't be a fifth of it.
  count = @items[item].words + if @series is :chapters { 12 } else { 0 }
  words = List.filled_by(count, at => "t{item}w{at}").join(" ")
  match @items[item].shape {
    :plain => "{words}\n"
    :with_intro => "About t{item}:\n### Part t{item}\n{words}\n"
    :nested => "### Part t{item}\n{words}\n"
  }
}

fn Book.earlier_order(self) -> List<Int> {
  List.filled_by(@items.size, at => at).filter(at => @items[at].fate is not :added)
}

fn Book.current_order(self) -> List<Int> {
  List.filled_by(@items.size, at => at).sorted_by(at => @items[at].rank)
}

// Returns an index page with these links, and then the pages that have the items in this order.
fn Book.files(self, folder: Str, links: [Text], order: [Int]) -> Files {
  var files: Files = [("{folder}i.md", "# Contents\n{links.join("\n")}\n")], page = "# Guide\n"
  for position, item in order {
    match @series {
      :steps => page.add("## Step {position}\n{@text(item)}")
      :changelog => page.add("## Fixed\n{@text(item)}")
      :chapters => files.push(("{folder}ch{position}.md", "# Chapter {position}\n{@text(item)}"))
    }
  }

  if @series is not :chapters { files.push(("{folder}g.md", page)) }
  files
}

fn Book.folder(self) -> Str {
  if @has_moved { "new/" } else { "" }
}

fn Book.after(self, links: [Text]) -> Files { @files(@folder(), links, @current_order()) }

// Returns a link to each earlier item, at the address that it has in `order`.
fn Book.links(self, order: [Int], have_same_words: Bool) -> List<Text> {
  @earlier_order().map(item => {
    words = if have_same_words { "here" } else { "see{item}" }
    "[{words}]({@series.address(order.find(item) else panic("no item is removed"))})"
  })
}

// Runs the program with `links` on the current index. Returns its links afterward, and the report.
fn Book.run(self, earlier_links: [Text], links: [Text]) -> (List<Text>, List<Text>) {
  (mended, report) = mend_all(@files("", earlier_links, @earlier_order()), @after(links))
  (mended[0].1.lines()[1..].map(line => "{line}"), report)
}

test "a link to text that has shifted is mended, or reported with its new address" (book: Book) {
  links = book.links(book.earlier_order(), have_same_words: false)
  if links.is_empty() { return }
  right = book.links(book.current_order(), have_same_words: false)
  (found, report) = book.run(links, links)
  var expected = List<Text>()
  for at, item in book.earlier_order() {
    was = book.series.address(at)
    now = book.series.address(book.current_order().find(item) else panic("no item is removed"))
    start = "docs/{book.folder()}i.md:{at + 2}: {was}"
    if found[at] != links[at] {
      expect found[at] == right[at]
      expected.push("{start} -> {now}")
    } else if was != now {
      expected.push("{start} is left: it works, but its old destination seems to have moved")
      expected.push("    maybe {now}")
    }
  }

  expect report == expected
  expect book.run(links, found).0 == found
}

test "a broken link to text that has shifted is mended to that text, or reported with it" (
  book: Book,
) {
  links = book.links(book.earlier_order(), have_same_words: false)
  if links.is_empty() { return }
  var after = book.files("", links, book.current_order())
  after[0].0 = "front/i.md"
  (mended, report) = mend_all(book.files("", links, book.earlier_order()), after)
  for at, item in book.earlier_order() {
    was = book.series.address(at)
    now = book.series.address(book.current_order().find(item) else panic("no item is removed"))
    start = "docs/front/i.md:{at + 2}: {was}"
    if report.has("{start} -> ../{now}") { continue }
    line = report.find("{start} is left: it could mean several places") else panic("{report}")
    expect report[line + 1..].first_items(2).has("    maybe ../{now}")
    expect mended[0].1.lines()[at + 1] == links[at]
  }
}

test "a corrected link is neither changed nor reported" (book: Book, have_same_words: Bool) {
  links = book.links(book.earlier_order(), have_same_words)
  if links.is_empty() { return }
  right = book.links(book.current_order(), have_same_words)
  expect book.run(links, right) == (right, [])
}

test "a link to a deleted item is reported, whichever other has its address" (book: Book, at: u8) {
  order = book.earlier_order()
  if order.size < 2 { return }
  position = Int(at) % (order.size - 1)
  address = book.series.address(position)
  links: List<Text> = ["[see]({address})"]
  rest = book.current_order().filter(item => order.has(item) and item != order[position])
  after = book.files(book.folder(), links, rest)
  (mended, report) = mend_all(book.files("", links, order), after)
  expect mended == after
  expect report
    == ["docs/{book.folder()}i.md:2: {address} is left: it led to something that's gone"]
}

test "an item that's rewritten in place isn't reported" (book: Book, at: u8) {
  order = book.earlier_order()
  if order.is_empty() { return }
  item = order[Int(at) % order.size]
  links = book.links(order, have_same_words: false)
  before = book.files("", links, order)
  after: Files = before.map(((path, text)) => (path, text.replace("t{item}", "new")))
  expect mend_all(before, after) == (after, [])
}

test "a reported link may be corrected to any address, even another link's old one" (
  book: Book,
  deleted: u8,
  linked: (u8, u8),
  chosen: u8,
) {
  order = book.earlier_order()
  if order.size < 2 { return }
  (gone, first) = (Int(deleted) % order.size, Int(linked.0) % order.size)
  rest = book.current_order().filter(item => item != order[gone])
  links = [first, Int(linked.1) % order.size].map(at => "[here]({book.series.address(at)})")
  corrected = "[here]({book.series.address(Int(chosen) % rest.size)})"
  if first >= rest.size or corrected == links[0] { return }

  before = book.files("", links, order)
  (mended, report) = mend_all(before, book.files("", links, rest))
  line = report.first_where(each => each.starts_with("docs/i.md:2:")) else return
  if not line.ends_with(if first == gone { "gone" } else { "moved" }) { return }

  (again, said) = mend_all(before, book.files("", [corrected, mended[0].1.lines()[2]], rest))
  expect again[0].1.lines()[1] == corrected
  expect not said.any(each => each.starts_with("docs/i.md:2:"))
}
