// The command: reads both copies, saves the mended pages, and reports.
part main_rules

import cli
import io
import ./disk
import ./mend { Repair }
import ./page { Page }
import ./report { Totals }
import ./tree { Tree }

// Repairs the relative links in DOCS, a folder of Markdown pages that have moved or split.
// EARLIER is a copy of it from before that, and is only read.
data Options {
  earlier: cli.File,
  docs: cli.File,
  dry_run: Bool,  // report what would be mended, and change nothing
  restore: Bool,  // add the definitions that references have lost
  prune: Bool,    // remove the definitions that nothing on their page uses
}

Options is cli.Cli {
  earlier as "EARLIER",
  docs as "DOCS",
  dry_run as "-n --dry-run",
  restore as "--restore",
  prune as "--prune"
}

const all_right: u8 = 0
const links_left: u8 = 1
const trouble: u8 = 2

fn run(options: Options) -> u8 {
  // A dry run changes no file.
  claim if options.dry_run { disk.save_page never called }
  claim never uses files except [files.read, io.lock, disk.save_page]

  // The two copies aren't mixed up, nothing else saves a page, and the exit code is passed on.
  claim before mend_folder(given, earlier, current) {
    identical(given, options)
      and (any disk.read_tree(root) returned found {
        root == options.earlier.path() and identical(found, earlier)
      })
      and (any disk.read_tree(root) returned found {
        root == options.docs.path() and identical(found, current)
      })
  }

  claim never uses disk.save_page except [mend_folder]
  claim every mend_folder(_, _, _) returned code { succeeds and result == code }
  claim if succeeds { mend_folder called or result == 2 }

  earlier = options.earlier.path()
  docs = options.docs.path()
  if io.is_within(earlier, docs) or io.is_within(docs, earlier) {
    return io.report(
      trouble,
      "mend-links: EARLIER and DOCS have to be apart, with neither inside the other",
    )
  }

  // Another run would otherwise plan its repairs from pages that this one is about to replace.
  _lock = io.lock("{docs}/", shared: options.dry_run)
  before = disk.read_tree(earlier)
  current = disk.read_tree(docs)

  mend_folder(options, before, current)
}

// Saves the mended pages, prints the report, and returns the exit code.
fn mend_folder(options: Options, earlier: Tree, current: Tree) -> u8 {
  // What's saved is the page that was read, with just its reported changes.
  claim before disk.save_page(root, path, seen, bytes) {
    root == options.docs.path()
      and current.pages.get(path) is some(found)
      and seen == found.bytes
      and any repair in mend.plan(earlier, current, options.restore, options.prune) {
        repair.path == path and repair.bytes == bytes and mend.has_just_its_changes(found, repair)
      }
  }

  // Each repair is saved and reported, or else its links are reported as left.
  claim every repair in mend.plan(earlier, current, options.restore, options.prune) {
    is_carried_out(options, current, repair)
  }

  // The harm: nobody is told that a link was mended or removed when its page wasn't saved.
  claim before print_findings(repair, _, _) {
    options.dry_run
      or (repair.bytes is not none and is_saved(repair))
      or ((every finding in repair.findings { finding.verdict is not :mended(_, _) })
        and (every finding in repair.label_findings { finding.outcome is not :restored(_, _) })
        and every removal in repair.removals { removal.outcome is not :removed })
  }

  // The exit code is 2 if a save failed, and otherwise says whether any link was left.
  claim result
    == if disk.save_page failed _ {
      2
    } else if any repair in mend.plan(earlier, current, options.restore, options.prune) {
      has_left(repair)
    } {
      1
    } else {
      0
    }

  // The harm: it never exits with 0 and leaves a broken link behind.
  claim if result == 0 {
    every path, found in current.pages {
      mend.misses_nothing(current, path, found, [], [])
        or any repair in mend.plan(earlier, current, options.restore, options.prune) {
          repair.path == path
            and mend.misses_nothing(current, path, found, repair.findings, repair.removals)
            and (every finding in repair.findings { finding.verdict is :mended(_, _) })
            and every removal in repair.removals { removal.outcome is :removed }
        }
    }
  }

  repairs = mend.plan(earlier, current, options.restore, options.prune)
  var totals = Totals {}, has_unsaved = false
  for at, planned in repairs {
    invariant has_unsaved == (disk.save_page failed _)
    invariant totals.left >= 0
    invariant has_unsaved or (totals.left > 0) == any done in 0..at { has_left(repairs[done]) }

    found = current.pages.get(planned.path) else panic("a repair is for a current page")
    is_done = options.dry_run or save(options.docs.path(), found, planned)
    if not is_done { has_unsaved = true }
    repair = if is_done { planned } else { mend.give_up(planned, :unsaved) }
    print_findings(repair, found, options.shown_name(repair.path))
    totals.add(repair)
  }

  prove has_unsaved or totals.left > 0 or every repair in repairs { not has_left(repair) }

  prove has_unsaved or totals.left > 0 or every repair in repairs {
    every removal in repair.removals { removal.outcome is :removed }
  }

  prove has_unsaved or totals.left > 0 or every repair in repairs {
    every finding in repair.findings { finding.verdict is :mended(_, _) }
  }

  prove every repair in repairs {
    current.pages.get(repair.path) is some(found)
      and mend.misses_nothing(current, repair.path, found, repair.findings, repair.removals)
  }

  Console.print(totals.summary(options.dry_run))
  if has_unsaved { trouble } else if totals.left > 0 { links_left } else { all_right }
}

fn print_findings(repair: Repair, found: Page, name: Str) {
  claim is_printed(repair, found, name)

  for line in report.describe(repair, found, name) { Console.print(line) }
}

fn Options.shown_name(self, path: Str) -> Text { "{@docs.text().trim_end_chars("/")}/{path}" }

// Returns false if the page has new bytes, and they couldn't be saved.
fn save(docs: Path, found: Page, repair: Repair) -> Bool {
  bytes = repair.bytes else return true
  disk.save_page(docs, repair.path, found.bytes, bytes) catch e {
    Log.line("mend-links: couldn't save {e}")
    return false
  }

  true
}

fn main() -> u8 {
  claim before run(options) {
    any cli.read<Options>(_, _, _, _, _) returned given { identical(given, options) }
  }

  claim cli.read<Options> failed _ or run returned result or (run failed _ and result == 2)
  claim never uses files except [run]

  options = cli.read<Options>("mend-links") catch e { return cli.report(e) }
  run(options) catch e { io.report(trouble, "mend-links: {e}") }
}
