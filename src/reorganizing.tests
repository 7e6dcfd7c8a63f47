// Compares the repairs of generated documentation with the model's.
import ./helpers { Files, prose, tree_of }
import ./mend
import ./model { Topics }
import ./model_links { Address, File, Style }
import ./report

// Returns the mended pages, and the lines about them.
fn mend_all(before: Files, after: Files) -> (Files, List<Text>) {
  current = tree_of(after)
  var pages = Map.of_pairs(after), lines = List<Text>()
  for repair in mend.plan(tree_of(before), current) {
    if repair.bytes is some(bytes) { pages[repair.path] = bytes.utf8_lossy() }
    found = current.pages.get(repair.path) else panic("a repair is for a current page")
    lines.append(report.describe(repair, found, "docs/{repair.path}"))
  }

  (pages.map((path, text) => (path, text)), lines)
}

test "every link follows its section in its own style, or is reported" (topics: Topics) {
  case = model.reorganize(topics)
  (mended, lines) = mend_all(case.before, case.after())
  case.check(mended, lines)
  expect mend_all(case.before, mended).0 == mended
}

test "a link that reaches new writing is reported, and never changed" (
  from: File,
  to: File,
  style: Style,
) {
  if from == to { return }
  target = style.text(style.target(from.path, Address { path: to.path, anchor: none }))
  linking = (from.path, style.line("here", target))
  moved = "# Manual\n{prose("old")}"
  after: Files = [linking, (to.path, "# Hello\n{prose("new")}"), ("manual.md", moved)]
  (mended, lines) = mend_all([linking, (to.path, moved)], after)
  expect mended == after
  expect lines.first() is some(line) and line.contains("{target} is left: it works, but")
}
