// Runs the command on generated reorganizations, and compares all that it does with the model.
import server/scenarios { CommandResult, run_command }
import /src/helpers { Files }
import /src/main { with_copies }
import /src/model { Topics }
import ./runs { read_all }

// Returns the last line that a report with these lines should have, after its first word or two.
fn totals_of(lines: [Text]) -> Text {
  changes = lines.filter(line => line.contains(" -> "))
  pages = Set.of(changes.map(line => "{line.cut(':').0}")).size
  left = lines.count(line => line.contains(" is left: "))
  done = "{changes.size.with_noun("link", "links")} in {pages.with_noun("page", "pages")}."
  if left == 0 {
    done
  } else {
    "{done} Left {left.with_noun("link", "links")} for you to check."
  }
}

test "the pages, the report and the exit code are the model's" (topics: Topics) with scenarios {
  case = model.reorganize(topics)
  after = case.after()

  // With no pages, the folders still have to be there.
  keep: Files = [(".keep", "")]
  with_copies(keep + case.before, keep + after, () => {
    dry_run = run_command("old docs --dry-run")
    expect read_all("docs", after) == after

    outcome = run_command("old docs")
    lines = outcome.stdout.lines().map(line => "{line}")
    findings = lines[..lines.size - 1]
    case.check(read_all("docs", after), findings)
    expect lines.last() == "Mended {totals_of(findings)}"
    expect outcome.exit_code == if outcome.stdout.contains(" is left: ") { 1 } else { 0 }
    expect outcome.stderr == ""
    expect dry_run
      == CommandResult { ..outcome, stdout: outcome.stdout.replace("Mended", "Would mend") }
    expect read_all("old", case.before) == case.before
  })
}
