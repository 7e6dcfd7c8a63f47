import fnv
import ./names
import ./page
import ./tree { Fingerprint, Tree }

// Makes a tree from each file's path and contents.
pub fn tree_of(files: [(Str, Text)]) -> Tree {
  var made = Tree {}
  for (path, contents) in files {
    if names.is_page(path) {
      made.pages[path] = page.parse(copy contents.bytes)
    } else {
      made.files[path] = Fingerprint { size: contents.size, hash: fnv.hash_64(contents) }
    }

    var above = path
    while not above.is_empty() {
      above = names.folder_of(above)
      made.folders.add(above)
    }
  }

  made
}

// Returns a paragraph of 30 words that no other topic has.
pub fn prose(topic: Str) -> Text { List.filled_by(30, at => "{topic}w{at}").join(" ") + "\n\n" }
