// Compares the repairs of generated documentation with the model's.
import ./helpers { Files, check_second_run, mend_all, prose }
import ./model { Topics }
import ./model_links { Address, File, Style }

test "every link follows its section in its own style, or is reported" (topics: Topics) {
  case = model.reorganize(topics)
  (mended, lines) = mend_all(case.before, case.after())
  case.check(mended, lines)
  _ = check_second_run(case.before, mended)
}

test "a link that reaches new writing is reported, and never changed" (
  from: File,
  to: File,
  style: Style,
  is_to_heading: Bool,
) {
  if from == to { return }
  anchor: Text? = if is_to_heading { "use" } else { none }
  target = style.text(style.target(from.path, Address { path: to.path, anchor }))
  linking = (from.path, style.line("here", target))
  moved = "# Manual\n{prose("old")}## Use\n{prose("olduse")}"
  written = "# Hello\n{prose("new")}## Use\n{prose("newuse")}"
  after: Files = [linking, (to.path, written), ("manual.md", moved)]
  (mended, lines) = mend_all([linking, (to.path, moved)], after)
  expect mended == after
  expect lines.first() is some(line) and line.contains("{target} is left: it works, but")
}
