// These tests run the real main on a simulated machine.
import file_details
import server/scenarios {
  CommandResult, check_all_or_nothing, check_concurrent, main_host, read_file, run_command,
  write_file,
}
import ./end_to_end/runs {
  backups, check_move, check_run, download, invoices, password, prune, read_all,
}
import ./helpers { Files, prose }
import ./model { Topics }

const install = prose("i")
const billing = prose("b")
const accounts = prose("a")
const index = "# Home\n\nFirst [install](guide.md#install).\n"
const mended_index = "# Home\n\nFirst [install](start/setup.md#setting-up).\n"

// Runs a test's commands on a machine that has the earlier copy in old/, and the current in docs/.
pub fn with_copies(before: Files, after: Files, scene: fn()) {
  scenarios.run(main, autostart: false, () => {
    for (path, text) in before { write_file("old/{path}", text) }
    for (path, text) in after { write_file("docs/{path}", text) }
    scene()
  })
}

// Runs a test's commands on a machine where the guide has moved, and the FAQ has been split.
fn with_docs(scene: fn()) {
  old_guide = "# Guide\n## Install\n{install}"
  new_guide = "# Guide\n## Setting up\n{install}"
  files: List<(Str, [u8])> = [
    ("old/index.md", index),
    ("old/guide.md", old_guide),
    ("old/faq.md", concat([billing, accounts])),
    ("docs/index.md", index),
    ("docs/start/setup.md", new_guide),
    ("docs/billing.md", billing),
    ("docs/accounts.md", accounts),
  ]

  scenarios.run(main, autostart: false, files: files, scene)
}

const mended_line = "docs/index.md:3: guide.md#install -> start/setup.md#setting-up\n"

test "links are mended in place, and a second run has nothing to do" with scenarios {
  with_docs(() => {
    expect run_command("old docs")
      == CommandResult { stdout: "{mended_line}Mended 1 link in 1 page.\n" }
    expect read_file("docs/index.md") == mended_index
    expect read_file("old/index.md") == index
    expect run_command("old docs/") == CommandResult { stdout: "Mended 0 links in 0 pages.\n" }
  })
}

test "a dry run only reports" with scenarios {
  with_docs(() => {
    expect run_command("old docs -n")
      == CommandResult { stdout: "{mended_line}Would mend 1 link in 1 page.\n" }
    expect read_file("docs/index.md") == index
  })
}

test "links that are left are reported with their candidates" with scenarios {
  with_docs(() => {
    write_file("docs/start/help.md", "[FAQ](../faq.md)\n\n[typo](\u{7f}x.md)")
    write_file("docs/.hidden/a.md", "[unread](x.md)")
    expected = """
      {mended_line}docs/start/help.md:1: ../faq.md is left: it could mean several places
          maybe ../accounts.md
          maybe ../billing.md
      docs/start/help.md:3: \u{fffd}x.md is left: it led nowhere in the earlier copy either
      Mended 1 link in 1 page. Left 2 links for you to check.

      """
    expect run_command("old docs") == CommandResult { exit_code: 1, stdout: expected }
  })
}

test "folders that are missing or overlap are refused" with scenarios {
  with_docs(() => {
    expect run_command("gone docs")
      == CommandResult { exit_code: 2, stderr: "mend-links: \"gone\": no such file or folder\n" }
    expect run_command(
      each("old gone", "old", "docs docs", "docs/start docs", "docs docs/start")
    ).exit_code == 2
    expect read_file("docs/index.md") == index
  })
}

test "a page that can't be saved has its links reported as left, and the others are mended"
    with scenarios {
  with_docs(() => {
    write_file("docs/index.md", "{index}[FAQ](faq.md)")
    write_file("docs/start/more.md", "[guide](../guide.md)")
    main_host().run_function(() => file_details.chmod("docs/index.md", 0o444))
    expected = """
      docs/index.md:3: guide.md#install is left: it is on a page that couldn't be saved
          maybe start/setup.md#setting-up
      docs/index.md:4: faq.md is left: it could mean several places
          maybe accounts.md
          maybe billing.md
      docs/start/more.md:1: ../guide.md -> setup.md
      Mended 1 link in 1 page. Left 2 links for you to check.

      """
    expect run_command("old docs") == CommandResult {
      exit_code: 2,
      stdout: expected,
      stderr: "mend-links: couldn't save \"docs/index.md\": access is denied\n",
    }

    expect read_file("docs/index.md") == "{index}[FAQ](faq.md)"
  })
}

test "whatever fails, a page is the old one or the mended one" with scenarios {
  // If a save couldn't be synced, and was reported, a later power cut may bring the old page back
  // whole. The next run then mends it again.
  with_docs(() => check_all_or_nothing("old docs", second_run_lasts: false))
}

test "two runs at once act as if one ran after the other" with scenarios {
  with_docs(() => check_concurrent("old docs", each("old docs", "old docs -n")))
}

test "an edit that's saved after the pages were read isn't overwritten" with scenarios {
  with_docs(() => {
    write_file("docs/index.md", "edited")
    main_host().run_function(() => {
      expect disk.save_page("docs", "index.md", index, mended_index) fails io.Error {
        reason: :changed,
        ..,
      }
    })

    expect read_file("docs/index.md") == "edited"
  })
}

// Returns the last line that a report with these lines should have, after its first word or two.
fn totals_of(lines: [Text]) -> Text {
  changes = lines.filter(line => line.contains(" -> "))
  pages = Set.of(changes.map(line => "{line.cut(':').0}")).size
  left = lines.count(line => line.contains(" is left: "))
  done = "{changes.size.with_noun("link", "links")} in {pages.with_noun("page", "pages")}."
  if left == 0 {
    done
  } else {
    "{done} Left {left.with_noun("link", "links")} for you to check."
  }
}

test "the pages, the report and the exit code are the model's" (topics: Topics) with scenarios {
  case = model.reorganize(topics)
  after = case.after()

  // With no pages, the folders still have to be there.
  keep: Files = [(".keep", "")]
  with_copies(keep + case.before, keep + after, () => {
    dry_run = run_command("old docs --dry-run")
    expect read_all("docs", after) == after

    outcome = run_command("old docs")
    lines = outcome.stdout.lines().map(line => "{line}")
    findings = lines[..lines.size - 1]
    case.check(read_all("docs", after), findings)
    expect lines.last() == "Mended {totals_of(findings)}"
    expect outcome.exit_code == if outcome.stdout.contains(" is left: ") { 1 } else { 0 }
    expect outcome.stderr == ""
    expect dry_run
      == CommandResult { ..outcome, stdout: outcome.stdout.replace("Mended", "Would mend") }
    expect read_all("old", case.before) == case.before
  })
}

test "a link whose address was taken by new writing is reported" with scenarios {
  links = """
    [Installing](g.md#step-1)
    [Paying](g.md#step-2)
    [The backup fix](log.md#fixed)
    [First chapter](ch1.md)

    """
  chapter = """
    Plugins are loaded in alphabetical order each time the server starts.
    Every request is logged with its duration and the name of its caller.

    """
  focus = "The search box no longer loses focus while results load.\n"
  welcome = "Welcome aboard! This book assumes no earlier experience with databases.\n"
  before: Files = [
    ("i.md", links),
    ("g.md", "# Guide\n## Step 1\n{download}## Step 2\n{invoices}"),
    ("log.md", "# Changes\n## 1.0\n### Fixed\n{backups}"),
    ("ch1.md", "# Chapter 1\n{chapter}"),
  ]
  after: Files = [
    ("i.md", links),
    ("g.md", "# Guide\n## Step 1\n{password}## Step 2\n{download}## Step 3\n{invoices}"),
    ("log.md", "# Changes\n## 1.1\n### Fixed\n{focus}## 1.0\n### Fixed\n{backups}"),
    ("ch1.md", "# Chapter 1\n{welcome}"),
    ("ch2.md", "# Chapter 2\n{chapter}"),
  ]
  expected = """
    docs/i.md:1: g.md#step-1 is left: it works, but its old destination seems to have moved
        maybe g.md#step-2
    docs/i.md:2: g.md#step-2 -> g.md#step-3
    docs/i.md:3: log.md#fixed is left: it works, but its old destination seems to have moved
        maybe log.md#fixed-1
    docs/i.md:4: ch1.md is left: it works, but its old destination seems to have moved
        maybe ch2.md
    Mended 1 link in 1 page. Left 3 links for you to check.

    """
  check_run(before, after, [("i.md", links.replace("step-2", "step-3"))], 1, expected)
}

test "a link whose anchor was taken by another section is reported" with scenarios {
  links = ("i.md", "[An install example](g.md#example)\n[Backups](g.md#backups)\n")
  kept = "## Billing\n### Example\n{invoices}## Backups\n"
  rewritten = "We snapshot each disk hourly, so you can restore any recent state.\n"
  before: Files = [links, ("g.md", "# Guide\n## Install\n### Example\n{download}{kept}{backups}")]
  after: Files = [links, ("g.md", "# Guide\n{kept}{rewritten}")]
  expected = """
    docs/i.md:1: g.md#example is left: it led to something that's gone
    Mended 0 links in 0 pages. Left 1 link for you to check.

    """
  check_run(before, after, [], 1, expected)
}

test "HTML links to pages that swapped names are mended" with scenarios {
  links = "<a href=\"a.md\">Install</a>\n<a href=\"b.md\">Billing</a>\n"
  swapped = "<a href=\"b.md\">Install</a>\n<a href=\"a.md\">Billing</a>\n"
  (one, other) = ("# Install\n{download}", "# Billing\n{invoices}")
  check_run(
    [("i.md", links), ("a.md", one), ("b.md", other)],
    [("i.md", links), ("b.md", one), ("a.md", other)],
    [("i.md", swapped)],
    0,
    "docs/i.md:1: a.md -> b.md\ndocs/i.md:2: b.md -> a.md\nMended 2 links in 1 page.\n",
  )
}

test "each address in a srcset is mended" with scenarios {
  text = """
    # Logo
    {download}
    <picture>
    <source media="(prefers-color-scheme: dark)" srcset="img/dark.svg">
    <img alt="Logo" src="img/light.svg" srcset="img/light.svg 1x, img/big.svg 2x">
    </picture>

    """
  pictures: Files = [("img/dark.svg", "<svg>dark</svg>"), ("img/light.svg", "<svg>light</svg>")]
  expected = """
    docs/s/a.md:5: img/dark.svg -> ../img/dark.svg
    docs/s/a.md:6: img/light.svg -> ../img/light.svg
    docs/s/a.md:6: img/light.svg -> ../img/light.svg
    docs/s/a.md:6: img/big.svg -> ../img/big%20one.svg
    Mended 4 links in 1 page.

    """
  check_run(
    pictures + [("a.md", text), ("img/big.svg", "<svg>big</svg>")],
    pictures + [("s/a.md", text), ("img/big one.svg", "<svg>big</svg>")],
    [("s/a.md", text.replace("img/", "../img/").replace("big", "big%20one"))],
    0,
    expected,
  )
}

const components = """
  # Start
  {password}
  <Card icon=\{<X />} href="g.md">Go</Card>

  <Link to="g.md">Install</Link>

  """

const components_report = """
  docs/m.mdx:4: g.md -> s/g.md
  docs/m.mdx:6: g.md -> s/g.md
  Mended 2 links in 1 page.

  """

test "the links of MDX components are mended" with scenarios {
  check_move("m.mdx", components, components.replace("g.md", "s/g.md"), components_report)
}

test "an MDX comment isn't rewritten" with scenarios {
  comment = "\n\{/* [old](g.md) */}\n"
  mended = components.replace("g.md", "s/g.md")
  check_move("m.mdx", components + comment, mended + comment, components_report)
}

test "math isn't rewritten, but links among other dollars are" with scenarios {
  text = """
    # Sums
    The value $f[n](x)$ is given by

    $$
    E[X](t) = h[k](g)
    $$

    It costs $5, or [with setup](g.md) $10.
    Set [$HOME](g.md) and [$PATH](g.md#install).

    """
  expected = """
    docs/m.md:8: g.md -> s/g.md
    docs/m.md:9: g.md -> s/g.md
    docs/m.md:9: g.md#install -> s/g.md#install
    Mended 3 links in 1 page.

    """
  check_move("m.md", text, text.replace("g.md", "s/g.md"), expected)
}

test "a link isn't pulled away from a new section with the same heading" with scenarios {
  kept: Files = [("i.md", "[Install](g.md#install)\n[Samples](data/)\n"), ("data/a.csv", "1,2\n")]
  guide = "# Guide\n{backups}## Install\n{download}"
  added: Files = [
    ("v1/data/a.csv", "1,2\n"),
    ("g.md", "# Plugins\n{invoices}## Install\n{password}"),
    ("setup.md", guide),
  ]
  expected = """
    docs/i.md:1: g.md#install is left: it works, but its old destination seems to have moved
        maybe setup.md#install
    Mended 0 links in 0 pages. Left 1 link for you to check.

    """
  check_run(kept + [("g.md", guide)], kept + added, [], 1, expected)
}

test "a broken link isn't mended to an address that its wording has left" with scenarios {
  toc = "# Contents\n\nRead these in order: [installing](ch1.md), and then [paying](ch2.md).\n"
  before: Files = [
    ("toc.md", toc),
    ("ch1.md", "# Chapter 1\n\n{download}"),
    ("ch2.md", "# Chapter 2\n\n{invoices}"),
  ]
  after: Files = [
    ("front/toc.md", toc),
    ("ch1.md", "# Chapter 1\n\nCheck first that your machine has four gigabytes of free memory.\n"),
    ("ch2.md", "# Chapter 2\n\n{download}"),
    ("ch3.md", "# Chapter 3\n\n{invoices}"),
  ]
  expected = """
    docs/front/toc.md:3: ch1.md is left: it could mean several places
        maybe ../ch2.md
        maybe ../ch1.md
    docs/front/toc.md:3: ch2.md -> ../ch3.md
    Mended 1 link in 1 page. Left 1 link for you to check.

    """
  check_run(before, after, [("front/toc.md", toc.replace("ch2.md", "../ch3.md"))], 1, expected)
}

test "a definition on a page that can't be saved is left" with scenarios {
  with_docs(() => {
    write_file("docs/start/spare.md", "[Spare]: gone.md\n")
    main_host().run_function(() => file_details.chmod("docs/start/spare.md", 0o444))
    expected = """
      {mended_line}docs/start/spare.md:1: [Spare] is left: it is on a page that couldn't be saved
      Mended 1 link in 1 page. Left 1 link for you to check.

      """
    expect run_command(prune) == CommandResult {
      exit_code: 2,
      stdout: expected,
      stderr: "mend-links: couldn't save \"docs/start/spare.md\": access is denied\n",
    }

    expect read_file("docs/start/spare.md") == "[Spare]: gone.md\n"
  })
}

// Runs a test's commands on a machine where the index has a link to mend and definitions to remove.
fn with_unused_definitions(scene: fn()) {
  with_docs(() => {
    write_file("docs/index.md", "[a]: guide.md\n\n{index}\n[b]: faq.md\n")
    scene()
  })
}

test "whatever fails, a page has all of its removals or none" with scenarios {
  with_unused_definitions(() => check_all_or_nothing(prune, second_run_lasts: false))
}

test "two runs at once remove a definition only once" with scenarios {
  with_unused_definitions(() => check_concurrent(prune, each(prune, "old docs")))
}

test "the text after a component that's named like a script is read" with scenarios {
  text = """
    # Form

    [faq]: https://example.com/faq

    <Textarea placeholder="Message" />

    See [the FAQ][faq] and [Install](g.md).

    <Script src="https://example.com/a.js" />

    Then [set it up](g.md#install).

    <Style.Box>Hello</Style.Box>

    Or [start over](./g.md).

    """
  expected = """
    docs/i.mdx:7: g.md -> s/g.md
    docs/i.mdx:11: g.md#install -> s/g.md#install
    docs/i.mdx:15: ./g.md -> ./s/g.md
    Mended 3 links in 1 page.

    """
  check_move("i.mdx", text, text.replace("g.md", "s/g.md"), expected, prune)
}

test "JavaScript in MDX has no links or definitions, apart from its tags" with scenarios {
  code = """
    export const names = \{
      a: 1,

      [Kind.Big]: "big",
    };

    <CodeBlock language="md">\{`# Sample

    See [Install](g.md) or <a href="g.md">this</a>.

    [docs]: https://example.com

    The end`}</CodeBlock>


    """
  rest = """
    The total is \{items[0](g)}, as [the guide](g.md) says.

    \{ready && <a href="g.md">Go</a>}

    A lone \{ hides [nothing](g.md).

    """
  expected = """
    docs/i.mdx:15: g.md -> s/g.md
    docs/i.mdx:17: g.md -> s/g.md
    docs/i.mdx:19: g.md -> s/g.md
    Mended 3 links in 1 page.

    """
  check_move("i.mdx", code + rest, code + rest.replace("g.md", "s/g.md"), expected, prune)
}

test "a heading keeps its links if it keeps its id, as MkDocs writes that" with scenarios {
  links = "[Install](g.md#install)\n[Billing](g.md#billing)\n[Accounts](g.md#accounts)\n"
  check_run(
    [
      ("i.md", links),
      ("g.md", "# Install\n\n{download}\n## Billing\n\n{invoices}\n## Accounts\n\n{password}"),
    ],
    [
      ("i.md", links),
      (
        "g.md",
        "# Setting up \{ #install }\n\n{download}\n## Paying \{: #billing .wide }\n\n{invoices}",
      ),
      ("a.md", "# Passwords \{ #reset }\n\n{password}"),
    ],
    [("i.md", links.replace("g.md#accounts", "a.md#reset"))],
    0,
    "docs/i.md:3: g.md#accounts -> a.md#reset\nMended 1 link in 1 page.\n",
  )
}

fn figure(number: Int, caption: Str) -> Text {
  picture = "<img src=\"https://example.com/{number}.png\">"
  "<figure id=\"fig-{number}\">\n{picture}\n<figcaption>{caption}</figcaption>\n</figure>\n"
}

test "a link to an HTML anchor goes with the item or the figure that holds it" with scenarios {
  links = """
    [Installer](g.md#install)
    [Invoices](g.md#billing)
    [Figure 1](h.md#fig-1)
    [Figure 2](h.md#fig-2)

    """
  first = "# Terms\n\n- {download.trim()} <a id=\"install\"></a>\n"
  moved = "- {invoices.trim()} <a id=\"billing\"></a>\n"
  last = "- {password.trim()} <a id=\"accounts\"></a>\n"
  one = figure(1, "How the parts of one server fit together")
  two = figure(2, "Where a request waits before it gets its answer")
  rotation = "Logs are rotated weekly, and older ones get compressed to save room.\n"
  seats = "Each team may invite as many guests as it has paid seats.\n"
  before: Files = [
    ("i.md", links),
    ("g.md", first + moved + last),
    ("h.md", "# Guide\n\n{backups}\n{one}\n{rotation}\n{two}\n{seats}"),
  ]
  after: Files = [
    ("i.md", links),
    ("g.md", first + last),
    ("b.md", "# Money\n\n{moved}"),
    ("h.md", "# Guide\n\n{backups}\n{rotation}\n{seats}"),
    ("f.md", "# Figures\n\n{one}"),
  ]
  mended =
    ("i.md", links.replace("g.md#billing", "b.md#billing").replace("h.md#fig-1", "f.md#fig-1"))
  expected = """
    docs/i.md:2: g.md#billing -> b.md#billing
    docs/i.md:3: h.md#fig-1 -> f.md#fig-1
    docs/i.md:4: h.md#fig-2 is left: it led to something that's gone
    Mended 2 links in 1 page. Left 1 link for you to check.

    """
  check_run(before, after, [mended], 1, expected)

  again = """
    docs/i.md:4: h.md#fig-2 is left: it led to something that's gone
    Mended 0 links in 0 pages. Left 1 link for you to check.

    """
  check_run(before, after[1..] + [mended], [], 1, again)
}

const client = "# Client\n## Methods\n### connect\n{download}"
const listen = "### listen\n{invoices}"
const methods = "[Client methods](api.md#methods)\n[Server methods](api.md#methods-1)\n"

test "a link to a deleted section isn't sent to a namesake that was there all along"
    with scenarios {
  links = ("i.md", "{methods}[What a backup returns](cli.md#returns-1)\n")
  reset = "# Reset\n{password}## Returns\nNothing.\n"
  before: Files = [
    links,
    ("api.md", "{client}# Server\n## Methods\n{listen}"),
    ("cli.md", "{reset}# Backup\n{backups}## Returns\nNothing.\n"),
  ]
  expected = """
    docs/i.md:2: api.md#methods-1 is left: it led to something that's gone
    docs/i.md:3: cli.md#returns-1 is left: it led to something that's gone
    Mended 0 links in 0 pages. Left 2 links for you to check.

    """
  check_run(before, [links, ("api.md", client), ("cli.md", reset)], [], 1, expected)
}

test "but it is if its subsections were moved under that" with scenarios {
  check_run(
    [("i.md", methods), ("api.md", "{client}# Server\n## Methods\n{listen}")],
    [("i.md", methods), ("api.md", client + listen)],
    [("i.md", methods.replace("methods-1", "methods"))],
    0,
    "docs/i.md:2: api.md#methods-1 -> api.md#methods\nMended 1 link in 1 page.\n",
  )
}
