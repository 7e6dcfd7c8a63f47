// What the tests in this folder share. They run the whole command, and compare all that it prints
// and saves. main.tests has the command's own tests: its options, and what it does on a failure.
import server/scenarios { CommandResult, read_file, run_command }
import /src/helpers { Files }
import /src/main { with_copies }

pub const download = "Download the archive, unpack it anywhere, and add its folder to your path.\n"
pub const invoices = "Invoices go out monthly, and can be paid by card or transfer.\n"
pub const password = "To reset a password, follow the link that we send by mail.\n"
pub const backups = "Backups run every night and are kept for thirty days in cold storage.\n"
pub const faq = "# FAQ\n\n{password}"

pub const restore = "old docs --restore"
pub const prune = "old docs --prune"

pub fn read_all(folder: Str, files: Files) -> Files {
  files.map(((path, _)) => (path, read_file("{folder}/{path}") else panic("no page is removed")))
}

// Expects a run to print `report` and to change just the `mended` pages, and a dry run and a second
// run to change nothing.
pub fn check_run(
  before: Files,
  after: Files,
  mended: Files,
  exit_code: u8,
  report: Str,
  command: Str = "old docs",
) {
  changes = Map.of_pairs(mended)
  expected: Files = after.map(((path, text)) => (path, changes.get(path) else text))
  dry_report = report.replace("Mended", "Would mend").replace("Removed", "Would remove")
  with_copies(before, after, () => {
    expect run_command("{command} --dry-run") == CommandResult { exit_code, stdout: dry_report }
    expect read_all("docs", after) == after

    expect run_command(command) == CommandResult { exit_code, stdout: report }
    expect read_all("docs", after) == expected

    again = run_command(command)
    expect again.exit_code == exit_code and again.stdout.contains("Mended 0 links in 0 pages.")
    expect not again.stdout.lower_ascii().contains("removed")
    expect read_all("docs", after) == expected
  })
}

// Checks a run after g.md was moved to s/g.md, with a page at `path` that stayed as it was.
pub fn check_move(path: Str, text: Str, mended: Str, report: Str, command: Str = "old docs") {
  moved = "# Install\n\n{download}"
  check_run(
    [(path, text), ("g.md", moved)],
    [(path, text), ("s/g.md", moved)],
    [(path, mended)],
    0,
    report,
    command,
  )
}
