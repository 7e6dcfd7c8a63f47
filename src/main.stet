// The command: reads both copies, saves the mended pages, and reports.
import cli
import io
import ./disk
import ./mend { Repair }
import ./page { Page }
import ./report { Totals }

// Repairs the relative links in DOCS, a folder of Markdown pages that have moved or split.
// EARLIER is a copy of it from before that, and is only read.
data Options {
  earlier: cli.File,
  docs: cli.File,
  dry_run: Bool,  // report what would be mended, and change nothing
}

Options is cli.Cli {
  earlier as "EARLIER", docs as "DOCS", dry_run as "-n --dry-run"
}

const all_right: u8 = 0
const links_left: u8 = 1
const trouble: u8 = 2

fn run(options: Options) -> u8 {
  // A dry run changes no file.
  claim if options.dry_run { disk.save_page never called }
  claim never uses files except [files.read, io.lock, disk.save_page]

  earlier = options.earlier.path()
  docs = options.docs.path()
  if io.is_within(earlier, docs) or io.is_within(docs, earlier) {
    return io.report(
      trouble,
      "mend-links: EARLIER and DOCS have to be apart, with neither inside the other",
    )
  }

  // Another run would otherwise plan its repairs from pages that this one is about to replace.
  _lock = io.lock("{docs}/", shared: options.dry_run)
  before = disk.read_tree(earlier)
  current = disk.read_tree(docs)

  var totals = Totals {}, has_unsaved = false
  for planned in mend.plan(before, current) {
    found = current.pages.get(planned.path) else panic("a repair is for a current page")
    is_done = options.dry_run or save(docs, found, planned)
    if not is_done { has_unsaved = true }
    repair = if is_done { planned } else { mend.give_up(planned.path, planned.findings, :unsaved) }
    name = "{options.docs.text().trim_end_chars("/")}/{repair.path}"
    for line in report.describe(repair, found, name) { Console.print(line) }
    totals.add(repair)
  }

  Console.print(totals.summary(options.dry_run))
  if has_unsaved { trouble } else if totals.left > 0 { links_left } else { all_right }
}

// Returns false if the page has new bytes, and they couldn't be saved.
fn save(docs: Path, found: Page, repair: Repair) -> Bool {
  bytes = repair.bytes else return true
  disk.save_page(docs, repair.path, found.bytes, bytes) catch e {
    Log.line("mend-links: couldn't save {e}")
    return false
  }

  true
}

fn main() -> u8 {
  options = cli.read<Options>("mend-links") catch e { return cli.report(e) }
  run(options) catch e { io.report(trouble, "mend-links: {e}") }
}
