// What a run has to have done. This is only for claims.
part of main

spec fn has_left(repair: Repair) -> Bool {
  (any finding in repair.findings { finding.verdict is :left(_, _) })
    or (any finding in repair.label_findings { finding.outcome is :left(_, _) })
    or any removal in repair.removals { removal.outcome is :left(_) }
}

// True if the repair was saved and reported, or a save failed and its links were reported as left.
spec fn is_carried_out(options: Options, current: Tree, repair: Repair) -> Bool {
  name = options.shown_name(repair.path)
  current.pages.get(repair.path) is some(found)
    and (((options.dry_run or is_saved(repair)) and is_printed(repair, found, name))
      or (disk.save_page failed _ and is_printed(mend.give_up(repair, :unsaved), found, name)))
}

spec fn is_saved(repair: Repair) -> Bool {
  repair.bytes is none or any disk.save_page(_, path, _, bytes) returned _ {
    path == repair.path and repair.bytes == bytes
  }
}

spec fn is_printed(repair: Repair, found: Page, name: Str) -> Bool {
  every line in report.describe(repair, found, name) { Console.print(line) called }
}
