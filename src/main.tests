// Runs the real main on a simulated machine, to test its options, its exit codes and how it saves.
// The tests in end_to_end/ run it too, and are about what it does to the pages.
import file_details
import server/scenarios {
  CommandResult, check_all_or_nothing, check_concurrent, main_host, read_file, run_command,
  write_file,
}
import ./helpers { Files, prose }

const install = prose("i")
const billing = prose("b")
const accounts = prose("a")
const index = "# Home\n\nFirst [install](guide.md#install).\n"
const mended_index = "# Home\n\nFirst [install](start/setup.md#setting-up).\n"
const mended_line = "docs/index.md:3: guide.md#install -> start/setup.md#setting-up\n"
const prune = "old docs --prune"

// Runs a test's commands on a machine that has the earlier copy in old/, and the current in docs/.
pub fn with_copies(before: Files, after: Files, scene: fn()) {
  scenarios.run(main, autostart: false, () => {
    for (path, text) in before { write_file("old/{path}", text) }
    for (path, text) in after { write_file("docs/{path}", text) }
    scene()
  })
}

// Runs a test's commands on a machine where the guide has moved, and the FAQ has been split.
fn with_docs(scene: fn()) {
  old_guide = "# Guide\n## Install\n{install}"
  new_guide = "# Guide\n## Setting up\n{install}"
  files: List<(Str, [u8])> = [
    ("old/index.md", index),
    ("old/guide.md", old_guide),
    ("old/faq.md", concat([billing, accounts])),
    ("docs/index.md", index),
    ("docs/start/setup.md", new_guide),
    ("docs/billing.md", billing),
    ("docs/accounts.md", accounts),
  ]

  scenarios.run(main, autostart: false, files: files, scene)
}

// Runs a test's commands on a machine where the index has a link to mend and definitions to remove.
fn with_unused_definitions(scene: fn()) {
  with_docs(() => {
    write_file("docs/index.md", "[a]: guide.md\n\n{index}\n[b]: faq.md\n")
    scene()
  })
}

test "links are mended in place, and a second run has nothing to do" with scenarios {
  with_docs(() => {
    expect run_command("old docs")
      == CommandResult { stdout: "{mended_line}Mended 1 link in 1 page.\n" }
    expect read_file("docs/index.md") == mended_index
    expect read_file("old/index.md") == index
    expect run_command("old docs/") == CommandResult { stdout: "Mended 0 links in 0 pages.\n" }
  })
}

test "a dry run only reports" with scenarios {
  with_docs(() => {
    expect run_command("old docs -n")
      == CommandResult { stdout: "{mended_line}Would mend 1 link in 1 page.\n" }
    expect read_file("docs/index.md") == index
  })
}

test "links that are left are reported with their candidates" with scenarios {
  with_docs(() => {
    write_file("docs/start/help.md", "[FAQ](../faq.md)\n\n[typo](\u{7f}x.md)")
    write_file("docs/.hidden/a.md", "[unread](x.md)")
    expected = """
      {mended_line}docs/start/help.md:1: ../faq.md is left: it could mean several places
          maybe ../accounts.md
          maybe ../billing.md
      docs/start/help.md:3: \u{fffd}x.md is left: it led nowhere in the earlier copy either
      Mended 1 link in 1 page. Left 2 links for you to check.

      """
    expect run_command("old docs") == CommandResult { exit_code: 1, stdout: expected }
  })
}

test "folders that are missing or overlap are refused" with scenarios {
  with_docs(() => {
    expect run_command("gone docs")
      == CommandResult { exit_code: 2, stderr: "mend-links: \"gone\": no such file or folder\n" }
    expect run_command(
      each("old gone", "old", "docs docs", "docs/start docs", "docs docs/start")
    ).exit_code == 2
    expect read_file("docs/index.md") == index
  })
}

test "an earlier copy inside DOCS is refused, with the reason" with scenarios {
  with_copies(
    [],
    [("old/g.md", install), ("s/g.md", install), ("i.md", "[Install](g.md)\n")],
    () => {
      expect run_command("docs/old docs") == CommandResult {
        exit_code: 2,
        stderr: "mend-links: EARLIER and DOCS have to be apart, with neither inside the other\n",
      }
    },
  )
}

// Failures, and others at work on the same pages

test "a page that can't be saved has its links reported as left, and the others are mended"
    with scenarios {
  with_docs(() => {
    write_file("docs/index.md", "{index}[FAQ](faq.md)")
    write_file("docs/start/more.md", "[guide](../guide.md)")
    main_host().run_function(() => file_details.chmod("docs/index.md", 0o444))
    expected = """
      docs/index.md:3: guide.md#install is left: it is on a page that couldn't be saved
          maybe start/setup.md#setting-up
      docs/index.md:4: faq.md is left: it could mean several places
          maybe accounts.md
          maybe billing.md
      docs/start/more.md:1: ../guide.md -> setup.md
      Mended 1 link in 1 page. Left 2 links for you to check.

      """
    expect run_command("old docs") == CommandResult {
      exit_code: 2,
      stdout: expected,
      stderr: "mend-links: couldn't save \"docs/index.md\": access is denied\n",
    }

    expect read_file("docs/index.md") == "{index}[FAQ](faq.md)"
  })
}

test "a definition on a page that can't be saved is left" with scenarios {
  with_docs(() => {
    write_file("docs/start/spare.md", "[Spare]: gone.md\n")
    main_host().run_function(() => file_details.chmod("docs/start/spare.md", 0o444))
    expected = """
      {mended_line}docs/start/spare.md:1: [Spare] is left: it is on a page that couldn't be saved
      Mended 1 link in 1 page. Left 1 link for you to check.

      """
    expect run_command(prune) == CommandResult {
      exit_code: 2,
      stdout: expected,
      stderr: "mend-links: couldn't save \"docs/start/spare.md\": access is denied\n",
    }

    expect read_file("docs/start/spare.md") == "[Spare]: gone.md\n"
  })
}

test "whatever fails, a page is the old one or the mended one" with scenarios {
  // If a save couldn't be synced, and was reported, a later power cut may bring the old page back
  // whole. The next run then mends it again.
  with_docs(() => check_all_or_nothing("old docs", second_run_lasts: false))
}

test "whatever fails, a page has all of its removals or none" with scenarios {
  with_unused_definitions(() => check_all_or_nothing(prune, second_run_lasts: false))
}

test "two runs at once act as if one ran after the other" with scenarios {
  with_docs(() => check_concurrent("old docs", each("old docs", "old docs -n")))
}

test "two runs at once remove a definition only once" with scenarios {
  with_unused_definitions(() => check_concurrent(prune, each(prune, "old docs")))
}

test "an edit that's saved after the pages were read isn't overwritten" with scenarios {
  with_docs(() => {
    write_file("docs/index.md", "edited")
    main_host().run_function(() => {
      expect disk.save_page("docs", "index.md", index, mended_index) fails io.Error {
        reason: :changed,
        ..,
      }
    })

    expect read_file("docs/index.md") == "edited"
  })
}
