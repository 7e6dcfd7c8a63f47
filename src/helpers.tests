import fnv
import ./mend
import ./names
import ./page
import ./report
import ./tree { Fingerprint, Tree }

// Each file's path and contents.
pub type Files = List<(Text, Text)>

pub fn tree_of(files: [(Text, Text)]) -> Tree {
  var made = Tree {}
  for (path, contents) in files {
    if names.is_page(path) {
      made.pages[path] = page.parse(copy contents.bytes, names.dialect_of(path))
    } else {
      made.files[path] = Fingerprint { size: contents.size, hash: fnv.hash_64(contents) }
    }

    var above = path
    while not above.is_empty() {
      above = names.folder_of(above)
      made.folders.add(above)
    }
  }

  made
}

// Returns a paragraph of 30 words that no other topic has.
pub fn prose(topic: Str) -> Text { List.filled_by(30, at => "{topic}w{at}").join(" ") + "\n\n" }

// Returns the mended pages, and the lines about them.
pub fn mend_all(
  before: Files,
  after: Files,
  restores: Bool = false,
  prunes: Bool = false,
) -> (Files, List<Text>) {
  current = tree_of(after)
  var pages = Map.of_pairs(after), lines = List<Text>()
  for repair in mend.plan(tree_of(before), current, restores, prunes) {
    if repair.bytes is some(bytes) { pages[repair.path] = bytes.utf8_lossy() }
    found = current.pages.get(repair.path) else panic("a repair is for a current page")
    lines.append(report.describe(repair, found, "docs/{repair.path}"))
  }

  (pages.map((path, text) => (path, text)), lines)
}
