// Reads a documentation folder.
import io
import xxh
import ./names
import ./page
import ./tree { Fingerprint, Tree }

pub fn read_tree(root: Path) -> Tree {
  folder = io.Folder.open_to_read(root)
  var found = Tree {}
  for entry in folder.walk(enter: path => not is_skipped(path)) {
    path = entry.name
    if is_skipped(path) or entry.stat.kind is not :file | :folder {
      found.unseen.add(path)
    } else if entry.stat.kind is :folder {
      found.folders.add(path)
    } else if names.is_page(path) {
      found.pages[path] = page.parse(folder.read(path))
    } else {
      found.files[path] = fingerprint(folder.open(path))
    }
  }

  found
}

fn is_skipped(path: Str) -> Bool {
  name = names.name_of(path)
  name.starts_with(".") or name == "node_modules"
}

fn fingerprint(file: io.File) -> Fingerprint {
  var hasher = xxh.Xxh64.new()
  file.read_with(chunk => hasher.add(chunk))
  Fingerprint { size: file.size(), hash: hasher.digest() }
}
