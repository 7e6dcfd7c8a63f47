// What the tests share. These run the program's logic on pages in memory.
import fnv
import ./mend { Repair }
import ./names
import ./page
import ./report
import ./tree { Fingerprint, Tree }

// Each file's path and contents.
pub type Files = List<(Text, Text)>

pub fn tree_of(files: [(Text, Text)]) -> Tree {
  var made = Tree {}
  for (path, contents) in files {
    if names.is_page(path) {
      made.pages[path] = page.parse(copy contents.bytes, names.dialect_of(path))
    } else {
      made.files[path] = Fingerprint { size: contents.size, hash: fnv.hash_64(contents) }
    }

    var above = path
    while not above.is_empty() {
      above = names.folder_of(above)
      made.folders.add(above)
    }
  }

  made
}

// Returns a paragraph of 30 words that no other topic has.
pub fn prose(topic: Str) -> Text { List.filled_by(30, at => "{topic}w{at}").join(" ") + "\n\n" }

pub fn text_at(files: Files, path: Str) -> Text {
  files.first_where(((name, _)) => name == path)?.1 else panic("the file is there")
}

// What a run leaves in DOCS, the lines that it prints about that, and the plan that they came from.
pub data Mending { pages: Files, report: List<Text>, repairs: List<Repair> }

pub fn Mending.new(
  before: Files,
  after: Files,
  restores: Bool = false,
  prunes: Bool = false,
) -> Mending {
  current = tree_of(after)
  repairs = mend.plan(tree_of(before), current, restores, prunes)
  var pages = Map.of_pairs(after), lines = List<Text>()
  for repair in repairs {
    if repair.bytes is some(bytes) { pages[repair.path] = bytes.utf8_lossy() }
    found = current.pages.get(repair.path) else panic("a repair is for a current page")
    lines.append(report.describe(repair, found, "docs/{repair.path}"))
  }

  Mending { pages: pages.map((path, text) => (path, text)), report: lines, repairs }
}

// Returns the mended pages, and the lines about them.
pub fn mend_all(
  before: Files,
  after: Files,
  restores: Bool = false,
  prunes: Bool = false,
) -> (Files, List<Text>) {
  done = Mending(before, after, restores, prunes)
  (done.pages, done.report)
}

// Expects another run to change nothing in the `mended` pages, and returns its report.
pub fn check_second_run(
  before: Files,
  mended: Files,
  restores: Bool = false,
  prunes: Bool = false,
) -> List<Text> {
  (pages, lines) = mend_all(before, mended, restores, prunes)
  expect pages == mended
  lines
}

// Like `mend_all`, but also expects a second run to change nothing, and to report just what the
// first one left.
pub fn mend_twice(before: Files, after: Files, restores: Bool = false) -> (Files, List<Text>) {
  (mended, lines) = mend_all(before, after, restores)
  expect check_second_run(before, mended, restores)
    == lines.filter(line => not line.contains(" -> "))
  (mended, lines)
}

// Moves a.png to b.png, and expects just the page's real links to be mended and reported. In its
// text, URL is the target of a link to that file, and FAKE only looks like one.
pub fn check_links(path: Str, page: Str, prunes: Bool = false) {
  text = page.replace("FAKE", "a.png")
  linking: (Text, Text) = (path, text.replace("URL", "a.png"))
  (mended, lines) = mend_all([linking, ("a.png", "1")], [linking, ("b.png", "1")], prunes: prunes)
  expect mended == [(path, text.replace("URL", "b.png")), ("b.png", "1")]
  expect lines.size == text.count("URL")
}
