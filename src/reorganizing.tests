// Compares the repairs of generated documentation with the model's.
import ./helpers { Files, tree_of }
import ./mend
import ./model { Topics }

fn mend_all(before: Files, after: Files) -> Files {
  var pages = Map.of_pairs(after)
  for repair in mend.plan(tree_of(before), tree_of(after)) {
    if repair.bytes is some(bytes) { pages[repair.path] = bytes.utf8_lossy() }
  }

  pages.map((path, text) => (path, text))
}

test "every link follows its section in its own style, and nothing else changes" (topics: Topics) {
  case = model.reorganize(topics)
  mended = mend_all(case.before, case.after())
  case.check(mended)
  expect mend_all(case.before, mended) == mended
}
