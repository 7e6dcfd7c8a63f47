import ./helpers { Files, tree_of }

test "a folder has changed if anything under it has" {
  before: Files = [("a/b/c.md", "1"), ("a/b/d.png", "1"), ("ab/e.png", "1")]
  after: Files = each(
    [("a/b/c.md", "2"), before[1], before[2]],
    [before[0], ("a/b/d.png", "2"), before[2]],
    before[1..],
    before + [("a/b/new.png", "1")],
  )

  expect changed_folders(tree_of(before), tree_of(after)) == Set.of(["", "a", "a/b"])
  expect changed_folders(tree_of(before), tree_of(before)).is_empty()
}
