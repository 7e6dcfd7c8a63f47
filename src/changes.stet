// Finds what's exactly the same in both copies. No score has any say in this.
import ./rules
import ./tree { Tree }

pub fn unchanged_pages(earlier: Tree, current: Tree) -> Set<Text> {
  claim every path: Text {
    result.has(path) == rules.is_unchanged(earlier, current, path)
  }

  var unchanged = Set<Text>()
  for path, found in current.pages {
    if earlier.pages.get(path) is some(was) and was.bytes == found.bytes { unchanged.add(path) }
  }

  unchanged
}

// Returns the folders that have any difference under them.
pub fn changed_folders(earlier: Tree, current: Tree) -> Set<Text> {
  claim every folder: Text {
    result.has(folder) != rules.is_all_unchanged(earlier, current, folder)
  }

  folders_above_any(changed_paths(earlier, current))
}

fn changed_paths(earlier: Tree, current: Tree) -> Set<Text> {
  claim every path: Text {
    result.has(path) != rules.is_same_entry(earlier, current, path)
  }

  var paths = changed_pages(earlier, current)
  paths.add_all(unmatched_files(earlier, current))
  paths.add_all(unmatched_files(current, earlier))
  paths.add_all(in_just_one(earlier.folders, current.folders))
  paths.add_all(in_just_one(earlier.unseen, current.unseen))
  paths
}

fn changed_pages(earlier: Tree, current: Tree) -> Set<Text> {
  claim every path: Text {
    result.has(path)
      == ((earlier.pages.has(path) or current.pages.has(path))
        and not rules.is_unchanged(earlier, current, path))
  }

  pages = Set.of(earlier.pages.keys()).union(Set.of(current.pages.keys()))
  pages.difference(unchanged_pages(earlier, current))
}

// Returns the files of `docs` that `other` doesn't have with the same contents.
fn unmatched_files(docs: Tree, other: Tree) -> Set<Text> {
  claim every path: Text {
    result.has(path) == (docs.files.has(path) and docs.files.get(path) != other.files.get(path))
  }

  var paths = Set<Text>()
  for path, fingerprint in docs.files {
    if other.files.get(path) != fingerprint { paths.add(path) }
  }

  paths
}

fn in_just_one(one: Set<Text>, other: Set<Text>) -> Set<Text> {
  claim every path: Text { result.has(path) == (one.has(path) != other.has(path)) }

  one.difference(other).union(other.difference(one))
}

fn folders_above_any(paths: Set<Text>) -> Set<Text> {
  claim every folder: Text {
    result.has(folder) == any path in paths { rules.is_under(path, folder) }
  }

  var folders = Set<Text>()
  for path in paths {
    invariant every folder: Text {
      folders.has(folder)
        == any done in paths { not _rest.has(done) and rules.is_under(done, folder) }
    }

    folders.add_all(folders_above(path))
  }

  folders
}

fn folders_above(path: Str) -> Set<Text> {
  claim every folder: Text { result.has(folder) == rules.is_under(path, folder) }

  var folders = Set<Text>()
  folders.add("")
  for at in 0..path.size {
    if path[at] == '/' { folders.add(path[..at]) }
  }

  folders
}

expect folders_above("a/b/c.md") == Set.of(["", "a", "a/b"])
