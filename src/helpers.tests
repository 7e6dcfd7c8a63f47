import fnv
import ./names
import ./page
import ./tree { Fingerprint, Tree }

// Each file's path and contents.
pub type Files = List<(Text, Text)>

pub fn tree_of(files: [(Text, Text)]) -> Tree {
  var made = Tree {}
  for (path, contents) in files {
    if names.is_page(path) {
      made.pages[path] = page.parse(copy contents.bytes, names.dialect_of(path))
    } else {
      made.files[path] = Fingerprint { size: contents.size, hash: fnv.hash_64(contents) }
    }

    var above = path
    while not above.is_empty() {
      above = names.folder_of(above)
      made.folders.add(above)
    }
  }

  made
}

// Returns a paragraph of 30 words that no other topic has.
pub fn prose(topic: Str) -> Text { List.filled_by(30, at => "{topic}w{at}").join(" ") + "\n\n" }
