// Reads a documentation folder, and saves its pages.
import file_changes
import io
import xxh
import ./names
import ./page
import ./tree { Fingerprint, Tree }

pub fn read_tree(root: Path) -> Tree {
  folder = io.Folder.open_to_read(root)
  var found = Tree {}
  for entry in folder.walk(enter: path => not is_skipped(path)) {
    path = entry.name
    if is_skipped(path) or entry.stat.kind is not :file | :folder {
      found.unseen.add(path)
    } else if entry.stat.kind is :folder {
      found.folders.add(path)
    } else if names.is_page(path) {
      found.pages[path] = page.parse(folder.read(path), names.dialect_of(path))
    } else {
      found.files[path] = fingerprint(folder.open(path))
    }
  }

  found
}

// Replaces a page in one step, unless someone has edited it since it was read as `seen`.
pub fn save_page(root: Path, name: Str, seen: [u8], bytes: [u8]) {
  claim before file_changes.Snapshot.replace_if_unchanged(replaced, path, data) {
    replaced.bytes is some(contents)
      and contents == seen
      and data == bytes
      and root.inside(name) == path
  }

  claim if succeeds { file_changes.Snapshot.replace_if_unchanged returned _ }

  claim never uses files except [files.read, file_changes.Snapshot.replace_if_unchanged]

  path = root.inside(name) else panic("the name came from a listing")
  snapshot = file_changes.snapshot(path)
  if snapshot.bytes != seen { fail io.error(path, :changed) }
  snapshot.replace_if_unchanged(path, bytes)
}

fn is_skipped(path: Str) -> Bool {
  name = names.name_of(path)
  name.starts_with(".") or name == "node_modules"
}

fn fingerprint(file: io.File) -> Fingerprint {
  var hasher = xxh.Xxh64.new()
  file.read_with(chunk => hasher.add(chunk))
  Fingerprint { size: file.size(), hash: hasher.digest() }
}
