// These tests run the real main on a simulated machine.
import file_details
import server/scenarios {
  CommandResult, check_all_or_nothing, check_concurrent, main_host, read_file, run_command,
  write_file,
}
import ./end_to_end/runs {
  backups, check_move, check_run, download, faq, invoices, password, prune, read_all, restore,
}
import ./helpers { Files, prose }
import ./model { Topics }

const install = prose("i")
const billing = prose("b")
const accounts = prose("a")
const index = "# Home\n\nFirst [install](guide.md#install).\n"
const mended_index = "# Home\n\nFirst [install](start/setup.md#setting-up).\n"

// Runs a test's commands on a machine that has the earlier copy in old/, and the current in docs/.
pub fn with_copies(before: Files, after: Files, scene: fn()) {
  scenarios.run(main, autostart: false, () => {
    for (path, text) in before { write_file("old/{path}", text) }
    for (path, text) in after { write_file("docs/{path}", text) }
    scene()
  })
}

// Runs a test's commands on a machine where the guide has moved, and the FAQ has been split.
fn with_docs(scene: fn()) {
  old_guide = "# Guide\n## Install\n{install}"
  new_guide = "# Guide\n## Setting up\n{install}"
  files: List<(Str, [u8])> = [
    ("old/index.md", index),
    ("old/guide.md", old_guide),
    ("old/faq.md", concat([billing, accounts])),
    ("docs/index.md", index),
    ("docs/start/setup.md", new_guide),
    ("docs/billing.md", billing),
    ("docs/accounts.md", accounts),
  ]

  scenarios.run(main, autostart: false, files: files, scene)
}

const mended_line = "docs/index.md:3: guide.md#install -> start/setup.md#setting-up\n"

test "links are mended in place, and a second run has nothing to do" with scenarios {
  with_docs(() => {
    expect run_command("old docs")
      == CommandResult { stdout: "{mended_line}Mended 1 link in 1 page.\n" }
    expect read_file("docs/index.md") == mended_index
    expect read_file("old/index.md") == index
    expect run_command("old docs/") == CommandResult { stdout: "Mended 0 links in 0 pages.\n" }
  })
}

test "a dry run only reports" with scenarios {
  with_docs(() => {
    expect run_command("old docs -n")
      == CommandResult { stdout: "{mended_line}Would mend 1 link in 1 page.\n" }
    expect read_file("docs/index.md") == index
  })
}

test "links that are left are reported with their candidates" with scenarios {
  with_docs(() => {
    write_file("docs/start/help.md", "[FAQ](../faq.md)\n\n[typo](\u{7f}x.md)")
    write_file("docs/.hidden/a.md", "[unread](x.md)")
    expected = """
      {mended_line}docs/start/help.md:1: ../faq.md is left: it could mean several places
          maybe ../accounts.md
          maybe ../billing.md
      docs/start/help.md:3: \u{fffd}x.md is left: it led nowhere in the earlier copy either
      Mended 1 link in 1 page. Left 2 links for you to check.

      """
    expect run_command("old docs") == CommandResult { exit_code: 1, stdout: expected }
  })
}

test "folders that are missing or overlap are refused" with scenarios {
  with_docs(() => {
    expect run_command("gone docs")
      == CommandResult { exit_code: 2, stderr: "mend-links: \"gone\": no such file or folder\n" }
    expect run_command(
      each("old gone", "old", "docs docs", "docs/start docs", "docs docs/start")
    ).exit_code == 2
    expect read_file("docs/index.md") == index
  })
}

test "a page that can't be saved has its links reported as left, and the others are mended"
    with scenarios {
  with_docs(() => {
    write_file("docs/index.md", "{index}[FAQ](faq.md)")
    write_file("docs/start/more.md", "[guide](../guide.md)")
    main_host().run_function(() => file_details.chmod("docs/index.md", 0o444))
    expected = """
      docs/index.md:3: guide.md#install is left: it is on a page that couldn't be saved
          maybe start/setup.md#setting-up
      docs/index.md:4: faq.md is left: it could mean several places
          maybe accounts.md
          maybe billing.md
      docs/start/more.md:1: ../guide.md -> setup.md
      Mended 1 link in 1 page. Left 2 links for you to check.

      """
    expect run_command("old docs") == CommandResult {
      exit_code: 2,
      stdout: expected,
      stderr: "mend-links: couldn't save \"docs/index.md\": access is denied\n",
    }

    expect read_file("docs/index.md") == "{index}[FAQ](faq.md)"
  })
}

test "whatever fails, a page is the old one or the mended one" with scenarios {
  // If a save couldn't be synced, and was reported, a later power cut may bring the old page back
  // whole. The next run then mends it again.
  with_docs(() => check_all_or_nothing("old docs", second_run_lasts: false))
}

test "two runs at once act as if one ran after the other" with scenarios {
  with_docs(() => check_concurrent("old docs", each("old docs", "old docs -n")))
}

test "an edit that's saved after the pages were read isn't overwritten" with scenarios {
  with_docs(() => {
    write_file("docs/index.md", "edited")
    main_host().run_function(() => {
      expect disk.save_page("docs", "index.md", index, mended_index) fails io.Error {
        reason: :changed,
        ..,
      }
    })

    expect read_file("docs/index.md") == "edited"
  })
}

// Returns the last line that a report with these lines should have, after its first word or two.
fn totals_of(lines: [Text]) -> Text {
  changes = lines.filter(line => line.contains(" -> "))
  pages = Set.of(changes.map(line => "{line.cut(':').0}")).size
  left = lines.count(line => line.contains(" is left: "))
  done = "{changes.size.with_noun("link", "links")} in {pages.with_noun("page", "pages")}."
  if left == 0 {
    done
  } else {
    "{done} Left {left.with_noun("link", "links")} for you to check."
  }
}

test "the pages, the report and the exit code are the model's" (topics: Topics) with scenarios {
  case = model.reorganize(topics)
  after = case.after()

  // With no pages, the folders still have to be there.
  keep: Files = [(".keep", "")]
  with_copies(keep + case.before, keep + after, () => {
    dry_run = run_command("old docs --dry-run")
    expect read_all("docs", after) == after

    outcome = run_command("old docs")
    lines = outcome.stdout.lines().map(line => "{line}")
    findings = lines[..lines.size - 1]
    case.check(read_all("docs", after), findings)
    expect lines.last() == "Mended {totals_of(findings)}"
    expect outcome.exit_code == if outcome.stdout.contains(" is left: ") { 1 } else { 0 }
    expect outcome.stderr == ""
    expect dry_run
      == CommandResult { ..outcome, stdout: outcome.stdout.replace("Mended", "Would mend") }
    expect read_all("old", case.before) == case.before
  })
}

test "a link whose address was taken by new writing is reported" with scenarios {
  links = """
    [Installing](g.md#step-1)
    [Paying](g.md#step-2)
    [The backup fix](log.md#fixed)
    [First chapter](ch1.md)

    """
  chapter = """
    Plugins are loaded in alphabetical order each time the server starts.
    Every request is logged with its duration and the name of its caller.

    """
  focus = "The search box no longer loses focus while results load.\n"
  welcome = "Welcome aboard! This book assumes no earlier experience with databases.\n"
  before: Files = [
    ("i.md", links),
    ("g.md", "# Guide\n## Step 1\n{download}## Step 2\n{invoices}"),
    ("log.md", "# Changes\n## 1.0\n### Fixed\n{backups}"),
    ("ch1.md", "# Chapter 1\n{chapter}"),
  ]
  after: Files = [
    ("i.md", links),
    ("g.md", "# Guide\n## Step 1\n{password}## Step 2\n{download}## Step 3\n{invoices}"),
    ("log.md", "# Changes\n## 1.1\n### Fixed\n{focus}## 1.0\n### Fixed\n{backups}"),
    ("ch1.md", "# Chapter 1\n{welcome}"),
    ("ch2.md", "# Chapter 2\n{chapter}"),
  ]
  expected = """
    docs/i.md:1: g.md#step-1 is left: it works, but its old destination seems to have moved
        maybe g.md#step-2
    docs/i.md:2: g.md#step-2 -> g.md#step-3
    docs/i.md:3: log.md#fixed is left: it works, but its old destination seems to have moved
        maybe log.md#fixed-1
    docs/i.md:4: ch1.md is left: it works, but its old destination seems to have moved
        maybe ch2.md
    Mended 1 link in 1 page. Left 3 links for you to check.

    """
  check_run(before, after, [("i.md", links.replace("step-2", "step-3"))], 1, expected)
}

test "a link whose anchor was taken by another section is reported" with scenarios {
  links = ("i.md", "[An install example](g.md#example)\n[Backups](g.md#backups)\n")
  kept = "## Billing\n### Example\n{invoices}## Backups\n"
  rewritten = "We snapshot each disk hourly, so you can restore any recent state.\n"
  before: Files = [links, ("g.md", "# Guide\n## Install\n### Example\n{download}{kept}{backups}")]
  after: Files = [links, ("g.md", "# Guide\n{kept}{rewritten}")]
  expected = """
    docs/i.md:1: g.md#example is left: it led to something that's gone
    Mended 0 links in 0 pages. Left 1 link for you to check.

    """
  check_run(before, after, [], 1, expected)
}

test "HTML links to pages that swapped names are mended" with scenarios {
  links = "<a href=\"a.md\">Install</a>\n<a href=\"b.md\">Billing</a>\n"
  swapped = "<a href=\"b.md\">Install</a>\n<a href=\"a.md\">Billing</a>\n"
  (one, other) = ("# Install\n{download}", "# Billing\n{invoices}")
  check_run(
    [("i.md", links), ("a.md", one), ("b.md", other)],
    [("i.md", links), ("b.md", one), ("a.md", other)],
    [("i.md", swapped)],
    0,
    "docs/i.md:1: a.md -> b.md\ndocs/i.md:2: b.md -> a.md\nMended 2 links in 1 page.\n",
  )
}

test "each address in a srcset is mended" with scenarios {
  text = """
    # Logo
    {download}
    <picture>
    <source media="(prefers-color-scheme: dark)" srcset="img/dark.svg">
    <img alt="Logo" src="img/light.svg" srcset="img/light.svg 1x, img/big.svg 2x">
    </picture>

    """
  pictures: Files = [("img/dark.svg", "<svg>dark</svg>"), ("img/light.svg", "<svg>light</svg>")]
  expected = """
    docs/s/a.md:5: img/dark.svg -> ../img/dark.svg
    docs/s/a.md:6: img/light.svg -> ../img/light.svg
    docs/s/a.md:6: img/light.svg -> ../img/light.svg
    docs/s/a.md:6: img/big.svg -> ../img/big%20one.svg
    Mended 4 links in 1 page.

    """
  check_run(
    pictures + [("a.md", text), ("img/big.svg", "<svg>big</svg>")],
    pictures + [("s/a.md", text), ("img/big one.svg", "<svg>big</svg>")],
    [("s/a.md", text.replace("img/", "../img/").replace("big", "big%20one"))],
    0,
    expected,
  )
}

const components = """
  # Start
  {password}
  <Card icon=\{<X />} href="g.md">Go</Card>

  <Link to="g.md">Install</Link>

  """

const components_report = """
  docs/m.mdx:4: g.md -> s/g.md
  docs/m.mdx:6: g.md -> s/g.md
  Mended 2 links in 1 page.

  """

test "the links of MDX components are mended" with scenarios {
  check_move("m.mdx", components, components.replace("g.md", "s/g.md"), components_report)
}

test "an MDX comment isn't rewritten" with scenarios {
  comment = "\n\{/* [old](g.md) */}\n"
  mended = components.replace("g.md", "s/g.md")
  check_move("m.mdx", components + comment, mended + comment, components_report)
}

test "math isn't rewritten, but links among other dollars are" with scenarios {
  text = """
    # Sums
    The value $f[n](x)$ is given by

    $$
    E[X](t) = h[k](g)
    $$

    It costs $5, or [with setup](g.md) $10.
    Set [$HOME](g.md) and [$PATH](g.md#install).

    """
  expected = """
    docs/m.md:8: g.md -> s/g.md
    docs/m.md:9: g.md -> s/g.md
    docs/m.md:9: g.md#install -> s/g.md#install
    Mended 3 links in 1 page.

    """
  check_move("m.md", text, text.replace("g.md", "s/g.md"), expected)
}

test "a link isn't pulled away from a new section with the same heading" with scenarios {
  kept: Files = [("i.md", "[Install](g.md#install)\n[Samples](data/)\n"), ("data/a.csv", "1,2\n")]
  guide = "# Guide\n{backups}## Install\n{download}"
  added: Files = [
    ("v1/data/a.csv", "1,2\n"),
    ("g.md", "# Plugins\n{invoices}## Install\n{password}"),
    ("setup.md", guide),
  ]
  expected = """
    docs/i.md:1: g.md#install is left: it works, but its old destination seems to have moved
        maybe setup.md#install
    Mended 0 links in 0 pages. Left 1 link for you to check.

    """
  check_run(kept + [("g.md", guide)], kept + added, [], 1, expected)
}

test "a broken link isn't mended to an address that its wording has left" with scenarios {
  toc = "# Contents\n\nRead these in order: [installing](ch1.md), and then [paying](ch2.md).\n"
  before: Files = [
    ("toc.md", toc),
    ("ch1.md", "# Chapter 1\n\n{download}"),
    ("ch2.md", "# Chapter 2\n\n{invoices}"),
  ]
  after: Files = [
    ("front/toc.md", toc),
    ("ch1.md", "# Chapter 1\n\nCheck first that your machine has four gigabytes of free memory.\n"),
    ("ch2.md", "# Chapter 2\n\n{download}"),
    ("ch3.md", "# Chapter 3\n\n{invoices}"),
  ]
  expected = """
    docs/front/toc.md:3: ch1.md is left: it could mean several places
        maybe ../ch2.md
        maybe ../ch1.md
    docs/front/toc.md:3: ch2.md -> ../ch3.md
    Mended 1 link in 1 page. Left 1 link for you to check.

    """
  check_run(before, after, [("front/toc.md", toc.replace("ch2.md", "../ch3.md"))], 1, expected)
}

const billing_text = """
  {invoices}Ask [the FAQ][FAQ] or [Stripe][], or go back to the [guide].
  ![A sample invoice][invoice] shows totals[0], as [the FAQ][faq] explains.
  You can also [write to us](faq.md).

  """

// Runs a test's commands on a machine where the guide's Billing has left its definitions behind.
fn with_split_guide(scene: fn()) {
  opening = "# Guide\n\n{download.trim()} See [the FAQ][faq].\n\n"
  definitions = """
    [invoice]: <img/invoice.png>
    [faq]: ./faq.md "Questions"
    [Stripe]: https://example.com/stripe
    [guide]: #guide

    """
  kept: Files = [("faq.md", faq), ("img/invoice.png", "picture")]
  before: Files = [("guide.md", "{opening}## Billing\n\n{billing_text}\n{definitions}")]
  after: Files = [
    ("guide.md", opening + definitions),
    ("pay/billing.md", "# Billing\n\n{billing_text}"),
  ]
  with_copies(kept + before, kept + after, () => {
    scene()
    expect read_file("docs/guide.md") == opening + definitions
  })
}

test "references that lost their definitions are reported" with scenarios {
  expected = """
    docs/pay/billing.md:4: [faq] is left: it lost its definition
        maybe ../faq.md
    docs/pay/billing.md:4: [Stripe] is left: it lost its definition
        maybe https://example.com/stripe
    docs/pay/billing.md:4: [guide] is left: it lost its definition
        maybe ../guide.md#guide
    docs/pay/billing.md:5: [invoice] is left: it lost its definition
        maybe ../img/invoice.png
    docs/pay/billing.md:6: faq.md -> ../faq.md
    Would mend 1 link in 1 page. Left 4 links for you to check.

    """
  with_split_guide(() => {
    expect run_command("old docs --dry-run") == CommandResult { exit_code: 1, stdout: expected }
    expect run_command("old docs")
      == CommandResult { exit_code: 1, stdout: expected.replace("Would mend", "Mended") }
    expect read_file("docs/pay/billing.md")
      == "# Billing\n\n{billing_text.replace("faq.md", "../faq.md")}"
  })
}

test "definitions are restored, and a second run has nothing to do" with scenarios {
  expected = """
    docs/pay/billing.md:4: [faq] -> ../faq.md
    docs/pay/billing.md:4: [Stripe] -> https://example.com/stripe
    docs/pay/billing.md:4: [guide] -> ../guide.md#guide
    docs/pay/billing.md:5: [invoice] -> ../img/invoice.png
    docs/pay/billing.md:6: faq.md -> ../faq.md
    Mended 5 links in 1 page.

    """
  restored = """
    # Billing

    {billing_text.replace("faq.md", "../faq.md")}
    [faq]: ../faq.md "Questions"
    [Stripe]: https://example.com/stripe
    [guide]: ../guide.md#guide
    [invoice]: <../img/invoice.png>

    """
  with_split_guide(() => {
    expect run_command(restore) == CommandResult { stdout: expected }
    expect run_command(restore) == CommandResult { stdout: "Mended 0 links in 0 pages.\n" }
    expect read_file("docs/pay/billing.md") == restored
  })
}

test "whatever fails, a page has all of its restored definitions or none" with scenarios {
  with_split_guide(() => check_all_or_nothing(restore, second_run_lasts: false))
}

test "two runs at once restore a definition only once" with scenarios {
  with_split_guide(() => check_concurrent(restore, each(restore, "old docs")))
}

test "a definition that can't be saved is reported as left" with scenarios {
  with_split_guide(() => {
    main_host().run_function(() => file_details.chmod("docs/pay/billing.md", 0o444))
    outcome = run_command(restore)
    expect outcome.exit_code == 2
    expect outcome.stdout.starts_with(
      "docs/pay/billing.md:4: [faq] is left: it is on a page that couldn't be saved\n    maybe ../faq.md\n"
    )
    expect outcome.stdout.ends_with("Mended 0 links in 0 pages. Left 5 links for you to check.\n")
  })
}

test "restored definitions have the page's line endings, and unused ones are still mended"
    with scenarios {
  opening = "# Guide\n\n{download}Then read about [paying][pay] and the [FAQ].\nType `[keys]` to list them.".replace(
    "\n",
    "\r\n",
  )
  rest = "{invoices.trim()} See [keys].\n\n[pay]: #billing\n[faq]: faq\n[keys]: https://example.com/keys\n".replace(
    "\n",
    "\r\n",
  )
  expected = """
    docs/guide.md:4: [pay] -> pay.md#paying
    docs/guide.md:4: [faq] -> faq
    docs/pay.md:5: #billing -> #paying
    Mended 3 links in 2 pages.

    """
  check_run(
    [("guide.md", "{opening}\r\n\r\n## Billing\r\n\r\n{rest}"), ("faq.md", faq)],
    [("guide.md", opening), ("pay.md", "# Paying\r\n\r\n{rest}"), ("faq.md", faq)],
    [
      ("guide.md", "{opening}\r\n\r\n[pay]: pay.md#paying\r\n[faq]: faq\r\n"),
      ("pay.md", "# Paying\r\n\r\n{rest.replace("#billing", "#paying")}"),
    ],
    0,
    expected,
    restore,
  )
}

const setup = "# Setup\n\n{download}"
const nightly = "Backups run every night at two, and are kept for thirty days. See [the plan][1]"
const guests = "Each team may invite as many guests as it has paid seats. See [the terms][1]"
const logs = "# Logs\n\nLogs are rotated weekly, and older ones get compressed to save room."
const plan = "[1]: https://example.com/plan\n"
const terms = "[1]: https://example.com/terms\n"

test "no definition is added for a destination that isn't clear" with scenarios {
  needs = "# Needs\n\nCheck first that your machine has four gigabytes of free memory.\n"
  (one, other) = ("## Backups\n\n{nightly} and [help].\n", "## Guests\n\n{guests} and [logs].\n")
  before: Files = [
    ("a.md", "{setup}\n{one}\n{plan}[help]: help.md\n"),
    ("b.md", "{needs}\n{other}\n{terms}[logs]: logs.md\n"),
    ("help.md", "{invoices}\n{password}"),
    ("logs.md", "{logs}\n"),
  ]
  after: Files = [
    ("a.md", setup),
    ("b.md", needs),
    ("c.md", "# Admin\n\n{one}\n{other}"),
    ("billing.md", invoices),
    ("accounts.md", password),
  ]
  expected = """
    docs/c.md:5: [1] is left: it lost its definition
        maybe https://example.com/plan
        maybe https://example.com/terms
    docs/c.md:5: [help] is left: it lost its definition
        maybe billing.md
        maybe accounts.md
    docs/c.md:9: [logs] is left: it lost its definition
    Mended 0 links in 0 pages. Left 3 links for you to check.

    """
  check_run(before, after, [], 1, expected, each(restore, "old docs"))
}

test "no definition is added that would make a link of other text" with scenarios {
  section = "# Backups\n\n{nightly} and the [FAQ].\n"
  definitions = "\n{plan}[FAQ]: faq.md\n"
  text = "{section}\n## Scripts\n\nA script finds its second argument in args[1] when started.\n"
  expected = """
    docs/b.md:3: [1] is left: it can't be rewritten without changing the page
        maybe https://example.com/plan
    docs/b.md:3: [FAQ] -> faq.md
    Mended 1 link in 1 page. Left 1 link for you to check.

    """
  check_run(
    [("a.md", "{setup}\n#{section}{definitions}"), ("faq.md", faq)],
    [("a.md", setup + definitions), ("b.md", text), ("faq.md", faq)],
    [("b.md", "{text}\n[FAQ]: faq.md\n")],
    1,
    expected,
    restore,
  )
}

test "a reference that picked up another page's definition is only reported" with scenarios {
  one = "# Backups\n\n{nightly} and the [FAQ].\n\n{plan}[FAQ]: faq.md\n"
  other = "# Guests\n\n{guests} and the [FAQ].\n\n{terms}[FAQ]: ./faq.md\n"
  edited = "{logs} See [the format][1].\n\n[1]: https://example.com/v"
  expected = """
    docs/a.md:10: [1] is left: it now uses another definition
        maybe https://example.com/terms
    Mended 0 links in 0 pages. Left 1 link for you to check.

    """
  check_run(
    [("a.md", one), ("b.md", other), ("logs.md", "{edited}1\n"), ("faq.md", faq)],
    [("a.md", "{one}\n#{other}"), ("logs.md", "{edited}2\n"), ("faq.md", faq)],
    [],
    1,
    expected,
    each(restore, "old docs"),
  )
}

const guide_start = "# Guide\n\n{download.trim()}"

test "a definition is removed from one half of a page, and restored to the other" with scenarios {
  opening = "{guide_start} See [the site][web].\n\n"
  section = "# Billing\n\n{invoices.trim()} See [the FAQ][faq].\n"
  (unused, used) = ("[faq]: faq.md\n", "[web]: https://example.com/\n")
  expected = """
    docs/g.md:5: [faq] is removed (faq.md)
    docs/s/b.md:3: [faq] -> ../faq.md
    Mended 1 link in 1 page. Removed 1 definition.

    """
  check_run(
    [("faq.md", faq), ("g.md", "{opening}#{section}\n{unused}{used}")],
    [("faq.md", faq), ("g.md", opening + unused + used), ("s/b.md", section)],
    [("g.md", opening + used), ("s/b.md", "{section}\n[faq]: ../faq.md\n")],
    0,
    expected,
    "{restore} --prune",
  )
}

test "an unused definition is neither mended nor left, and is reported in order" with scenarios {
  text = """
    {guide_start} See [the FAQ][faq].

    [Old Notes]: gone.md
    [faq]: faq.md
    [spare]: <faq.md#faq>
      "A title"

    See [more](nowhere.md).

    """
  pruned = "{guide_start} See [the FAQ][faq].\n\n[faq]: ../faq.md\n\nSee [more](nowhere.md).\n"
  expected = """
    docs/s/g.md:5: [Old Notes] is removed (gone.md)
    docs/s/g.md:6: faq.md -> ../faq.md
    docs/s/g.md:7: [spare] is removed (faq.md#faq)
    docs/s/g.md:10: nowhere.md is left: it led nowhere in the earlier copy either
    Mended 1 link in 1 page. Removed 2 definitions. Left 1 link for you to check.

    """
  check_run(
    [("faq.md", faq), ("g.md", text)],
    [("faq.md", faq), ("s/g.md", text)],
    [("s/g.md", pruned)],
    1,
    expected,
    prune,
  )
}

test "footnotes, remarks and definitions that are used stay" with scenarios {
  kept = """
    {guide_start} See [Big  FAQ] and ![a logo][logo], or type `[web]`.[^1]

    [^1]: A note.

    [^2]: A spare note.

    [//]: # (Keep this page short.)
    [comment]: <> (Check it each spring.)

    [big faq]: faq.md
    [logo]: https://example.com/logo.png

    """
  pages: Files = [("faq.md", faq), ("g.md", "{kept}[web]: https://example.com/\n")]
  expected = """
    docs/g.md:14: [web] is removed (https://example.com/)
    Mended 0 links in 0 pages. Removed 1 definition.

    """
  check_run(pages, pages, [("g.md", kept)], 0, expected, prune)
  check_run(pages, pages, [], 0, "Mended 0 links in 0 pages.\n", each("old docs", restore))
}

test "the blank lines that removals leave over go too" with scenarios {
  rest = "{invoices.trim()} See [more](nowhere.md).\n"
  text = "{guide_start}\n\n[a]: faq.md\n\n{rest}\n[b]: faq.md\n[b]: gone.md\n"
  before: Files = [("faq.md", faq), ("g.md", text.replace("\n", "\r\n"))]
  pruned = ("g.md", "{guide_start}\n\n{rest}".replace("\n", "\r\n"))
  expected = """
    docs/g.md:5: [a] is removed (faq.md)
    docs/g.md:7: nowhere.md is left: it led nowhere in the earlier copy either
    docs/g.md:9: [b] is removed (faq.md)
    docs/g.md:10: [b] is removed (gone.md)
    Mended 0 links in 0 pages. Removed 3 definitions. Left 1 link for you to check.

    """
  check_run(before, before, [pruned], 1, expected, prune)

  again = """
    docs/g.md:5: nowhere.md is left: it led nowhere in the earlier copy either
    Mended 0 links in 0 pages. Left 1 link for you to check.

    """
  check_run(before, [("faq.md", faq), pruned], [], 1, again, prune)
}

test "a definition that its page can't do without is left, and counts once" with scenarios {
  steps = "{guide_start}\n\n1. Read [the FAQ](faq.md).\n\n[Old\nnotes]: faq.md\n\n1. Pay.\n"
  text = "{steps}\n[spare]: faq.md\n"
  expected = """
    docs/s/g.md:5: faq.md -> ../faq.md
    docs/s/g.md:7: [Old notes] is left: it can't be rewritten without changing the page
    docs/s/g.md:12: [spare] is removed (faq.md)
    Mended 1 link in 1 page. Removed 1 definition. Left 1 link for you to check.

    """
  check_run(
    [("faq.md", faq), ("g.md", text)],
    [("faq.md", faq), ("s/g.md", text)],
    [("s/g.md", steps.replace("(faq.md)", "(../faq.md)"))],
    1,
    expected,
    prune,
  )
}

test "a definition on a page that can't be saved is left" with scenarios {
  with_docs(() => {
    write_file("docs/start/spare.md", "[Spare]: gone.md\n")
    main_host().run_function(() => file_details.chmod("docs/start/spare.md", 0o444))
    expected = """
      {mended_line}docs/start/spare.md:1: [Spare] is left: it is on a page that couldn't be saved
      Mended 1 link in 1 page. Left 1 link for you to check.

      """
    expect run_command(prune) == CommandResult {
      exit_code: 2,
      stdout: expected,
      stderr: "mend-links: couldn't save \"docs/start/spare.md\": access is denied\n",
    }

    expect read_file("docs/start/spare.md") == "[Spare]: gone.md\n"
  })
}

// Runs a test's commands on a machine where the index has a link to mend and definitions to remove.
fn with_unused_definitions(scene: fn()) {
  with_docs(() => {
    write_file("docs/index.md", "[a]: guide.md\n\n{index}\n[b]: faq.md\n")
    scene()
  })
}

test "whatever fails, a page has all of its removals or none" with scenarios {
  with_unused_definitions(() => check_all_or_nothing(prune, second_run_lasts: false))
}

test "two runs at once remove a definition only once" with scenarios {
  with_unused_definitions(() => check_concurrent(prune, each(prune, "old docs")))
}

test "the text after a component that's named like a script is read" with scenarios {
  text = """
    # Form

    [faq]: https://example.com/faq

    <Textarea placeholder="Message" />

    See [the FAQ][faq] and [Install](g.md).

    <Script src="https://example.com/a.js" />

    Then [set it up](g.md#install).

    <Style.Box>Hello</Style.Box>

    Or [start over](./g.md).

    """
  expected = """
    docs/i.mdx:7: g.md -> s/g.md
    docs/i.mdx:11: g.md#install -> s/g.md#install
    docs/i.mdx:15: ./g.md -> ./s/g.md
    Mended 3 links in 1 page.

    """
  check_move("i.mdx", text, text.replace("g.md", "s/g.md"), expected, prune)
}

test "a definition stays, and is mended, if its label is in text that isn't read" with scenarios {
  kept = """
    # Notes

    <figure markdown="span">
      ![Image][pic]
    </figure>

    ===+ "Linux"

        See [the guide][Guide].

    Plans cost $5 ([terms][t]) or 4$ abroad. Type `[web]`.

    ```
    [spare]
    ```

    [pic]: https://example.com/a.png
    [guide]: g.md
    [t]: https://example.com/terms

    """
  text = "{kept}[web]: https://example.com/\n[spare]: https://example.com/spare\n"
  expected = """
    docs/i.md:18: g.md -> s/g.md
    docs/i.md:20: [web] is removed (https://example.com/)
    docs/i.md:21: [spare] is removed (https://example.com/spare)
    Mended 1 link in 1 page. Removed 2 definitions.

    """
  check_move("i.md", text, kept.replace("g.md", "s/g.md"), expected, prune)
}

test "JavaScript in MDX has no links or definitions, apart from its tags" with scenarios {
  code = """
    export const names = \{
      a: 1,

      [Kind.Big]: "big",
    };

    <CodeBlock language="md">\{`# Sample

    See [Install](g.md) or <a href="g.md">this</a>.

    [docs]: https://example.com

    The end`}</CodeBlock>


    """
  rest = """
    The total is \{items[0](g)}, as [the guide](g.md) says.

    \{ready && <a href="g.md">Go</a>}

    A lone \{ hides [nothing](g.md).

    """
  expected = """
    docs/i.mdx:15: g.md -> s/g.md
    docs/i.mdx:17: g.md -> s/g.md
    docs/i.mdx:19: g.md -> s/g.md
    Mended 3 links in 1 page.

    """
  check_move("i.mdx", code + rest, code + rest.replace("g.md", "s/g.md"), expected, prune)
}

test "a heading keeps its links if it keeps its id, as MkDocs writes that" with scenarios {
  links = "[Install](g.md#install)\n[Billing](g.md#billing)\n[Accounts](g.md#accounts)\n"
  check_run(
    [
      ("i.md", links),
      ("g.md", "# Install\n\n{download}\n## Billing\n\n{invoices}\n## Accounts\n\n{password}"),
    ],
    [
      ("i.md", links),
      (
        "g.md",
        "# Setting up \{ #install }\n\n{download}\n## Paying \{: #billing .wide }\n\n{invoices}",
      ),
      ("a.md", "# Passwords \{ #reset }\n\n{password}"),
    ],
    [("i.md", links.replace("g.md#accounts", "a.md#reset"))],
    0,
    "docs/i.md:3: g.md#accounts -> a.md#reset\nMended 1 link in 1 page.\n",
  )
}

fn figure(number: Int, caption: Str) -> Text {
  picture = "<img src=\"https://example.com/{number}.png\">"
  "<figure id=\"fig-{number}\">\n{picture}\n<figcaption>{caption}</figcaption>\n</figure>\n"
}

test "a link to an HTML anchor goes with the item or the figure that holds it" with scenarios {
  links = """
    [Installer](g.md#install)
    [Invoices](g.md#billing)
    [Figure 1](h.md#fig-1)
    [Figure 2](h.md#fig-2)

    """
  first = "# Terms\n\n- {download.trim()} <a id=\"install\"></a>\n"
  moved = "- {invoices.trim()} <a id=\"billing\"></a>\n"
  last = "- {password.trim()} <a id=\"accounts\"></a>\n"
  one = figure(1, "How the parts of one server fit together")
  two = figure(2, "Where a request waits before it gets its answer")
  rotation = "Logs are rotated weekly, and older ones get compressed to save room.\n"
  seats = "Each team may invite as many guests as it has paid seats.\n"
  before: Files = [
    ("i.md", links),
    ("g.md", first + moved + last),
    ("h.md", "# Guide\n\n{backups}\n{one}\n{rotation}\n{two}\n{seats}"),
  ]
  after: Files = [
    ("i.md", links),
    ("g.md", first + last),
    ("b.md", "# Money\n\n{moved}"),
    ("h.md", "# Guide\n\n{backups}\n{rotation}\n{seats}"),
    ("f.md", "# Figures\n\n{one}"),
  ]
  mended =
    ("i.md", links.replace("g.md#billing", "b.md#billing").replace("h.md#fig-1", "f.md#fig-1"))
  expected = """
    docs/i.md:2: g.md#billing -> b.md#billing
    docs/i.md:3: h.md#fig-1 -> f.md#fig-1
    docs/i.md:4: h.md#fig-2 is left: it led to something that's gone
    Mended 2 links in 1 page. Left 1 link for you to check.

    """
  check_run(before, after, [mended], 1, expected)

  again = """
    docs/i.md:4: h.md#fig-2 is left: it led to something that's gone
    Mended 0 links in 0 pages. Left 1 link for you to check.

    """
  check_run(before, after[1..] + [mended], [], 1, again)
}

const client = "# Client\n## Methods\n### connect\n{download}"
const listen = "### listen\n{invoices}"
const methods = "[Client methods](api.md#methods)\n[Server methods](api.md#methods-1)\n"

test "a link to a deleted section isn't sent to a namesake that was there all along"
    with scenarios {
  links = ("i.md", "{methods}[What a backup returns](cli.md#returns-1)\n")
  reset = "# Reset\n{password}## Returns\nNothing.\n"
  before: Files = [
    links,
    ("api.md", "{client}# Server\n## Methods\n{listen}"),
    ("cli.md", "{reset}# Backup\n{backups}## Returns\nNothing.\n"),
  ]
  expected = """
    docs/i.md:2: api.md#methods-1 is left: it led to something that's gone
    docs/i.md:3: cli.md#returns-1 is left: it led to something that's gone
    Mended 0 links in 0 pages. Left 2 links for you to check.

    """
  check_run(before, [links, ("api.md", client), ("cli.md", reset)], [], 1, expected)
}

test "but it is if its subsections were moved under that" with scenarios {
  check_run(
    [("i.md", methods), ("api.md", "{client}# Server\n## Methods\n{listen}")],
    [("i.md", methods), ("api.md", client + listen)],
    [("i.md", methods.replace("methods-1", "methods"))],
    0,
    "docs/i.md:2: api.md#methods-1 -> api.md#methods\nMended 1 link in 1 page.\n",
  )
}
