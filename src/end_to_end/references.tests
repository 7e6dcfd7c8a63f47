// References that lose their definitions or pick up another page's, with and without `--restore`.
import file_details
import server/scenarios {
  CommandResult, check_all_or_nothing, check_concurrent, main_host, read_file, run_command,
}
import /src/helpers { Files }
import /src/main { with_copies }
import ./runs { check_run, download, faq, invoices, password, restore }

const setup = "# Setup\n\n{download}"
const nightly = "Backups run every night at two, and are kept for thirty days. See [the plan][1]"
const guests = "Each team may invite as many guests as it has paid seats. See [the terms][1]"
const logs = "# Logs\n\nLogs are rotated weekly, and older ones get compressed to save room."
const plan = "[1]: https://example.com/plan\n"
const terms = "[1]: https://example.com/terms\n"

const billing_text = """
  {invoices}Ask [the FAQ][FAQ] or [Stripe][], or go back to the [guide].
  ![A sample invoice][invoice] shows totals[0], as [the FAQ][faq] explains.
  You can also [write to us](faq.md).

  """

// Runs a test's commands on a machine where the guide's Billing has left its definitions behind.
fn with_split_guide(scene: fn()) {
  opening = "# Guide\n\n{download.trim()} See [the FAQ][faq].\n\n"
  definitions = """
    [invoice]: <img/invoice.png>
    [faq]: ./faq.md "Questions"
    [Stripe]: https://example.com/stripe
    [guide]: #guide

    """
  kept: Files = [("faq.md", faq), ("img/invoice.png", "picture")]
  before: Files = [("guide.md", "{opening}## Billing\n\n{billing_text}\n{definitions}")]
  after: Files = [
    ("guide.md", opening + definitions),
    ("pay/billing.md", "# Billing\n\n{billing_text}"),
  ]
  with_copies(kept + before, kept + after, () => {
    scene()
    expect read_file("docs/guide.md") == opening + definitions
  })
}

test "references that lost their definitions are reported" with scenarios {
  expected = """
    docs/pay/billing.md:4: [faq] is left: it lost its definition
        maybe ../faq.md
    docs/pay/billing.md:4: [Stripe] is left: it lost its definition
        maybe https://example.com/stripe
    docs/pay/billing.md:4: [guide] is left: it lost its definition
        maybe ../guide.md#guide
    docs/pay/billing.md:5: [invoice] is left: it lost its definition
        maybe ../img/invoice.png
    docs/pay/billing.md:6: faq.md -> ../faq.md
    Would mend 1 link in 1 page. Left 4 links for you to check.

    """
  with_split_guide(() => {
    expect run_command("old docs --dry-run") == CommandResult { exit_code: 1, stdout: expected }
    expect run_command("old docs")
      == CommandResult { exit_code: 1, stdout: expected.replace("Would mend", "Mended") }
    expect read_file("docs/pay/billing.md")
      == "# Billing\n\n{billing_text.replace("faq.md", "../faq.md")}"
  })
}

test "a reference that picked up another page's definition is only reported" with scenarios {
  one = "# Backups\n\n{nightly} and the [FAQ].\n\n{plan}[FAQ]: faq.md\n"
  other = "# Guests\n\n{guests} and the [FAQ].\n\n{terms}[FAQ]: ./faq.md\n"
  edited = "{logs} See [the format][1].\n\n[1]: https://example.com/v"
  expected = """
    docs/a.md:10: [1] is left: it now uses another definition
        maybe https://example.com/terms
    Mended 0 links in 0 pages. Left 1 link for you to check.

    """
  check_run(
    [("a.md", one), ("b.md", other), ("logs.md", "{edited}1\n"), ("faq.md", faq)],
    [("a.md", "{one}\n#{other}"), ("logs.md", "{edited}2\n"), ("faq.md", faq)],
    [],
    1,
    expected,
    each(restore, "old docs"),
  )
}

test "definitions are restored, and a second run has nothing to do" with scenarios {
  expected = """
    docs/pay/billing.md:4: [faq] -> ../faq.md
    docs/pay/billing.md:4: [Stripe] -> https://example.com/stripe
    docs/pay/billing.md:4: [guide] -> ../guide.md#guide
    docs/pay/billing.md:5: [invoice] -> ../img/invoice.png
    docs/pay/billing.md:6: faq.md -> ../faq.md
    Mended 5 links in 1 page.

    """
  restored = """
    # Billing

    {billing_text.replace("faq.md", "../faq.md")}
    [faq]: ../faq.md "Questions"
    [Stripe]: https://example.com/stripe
    [guide]: ../guide.md#guide
    [invoice]: <../img/invoice.png>

    """
  with_split_guide(() => {
    expect run_command(restore) == CommandResult { stdout: expected }
    expect run_command(restore) == CommandResult { stdout: "Mended 0 links in 0 pages.\n" }
    expect read_file("docs/pay/billing.md") == restored
  })
}

test "restored definitions have the page's line endings, and unused ones are still mended"
    with scenarios {
  opening = "# Guide\n\n{download}Then read about [paying][pay] and the [FAQ].\nType `[keys]` to list them.".replace(
    "\n",
    "\r\n",
  )
  rest = "{invoices.trim()} See [keys].\n\n[pay]: #billing\n[faq]: faq\n[keys]: https://example.com/keys\n".replace(
    "\n",
    "\r\n",
  )
  expected = """
    docs/guide.md:4: [pay] -> pay.md#paying
    docs/guide.md:4: [faq] -> faq
    docs/pay.md:5: #billing -> #paying
    Mended 3 links in 2 pages.

    """
  check_run(
    [("guide.md", "{opening}\r\n\r\n## Billing\r\n\r\n{rest}"), ("faq.md", faq)],
    [("guide.md", opening), ("pay.md", "# Paying\r\n\r\n{rest}"), ("faq.md", faq)],
    [
      ("guide.md", "{opening}\r\n\r\n[pay]: pay.md#paying\r\n[faq]: faq\r\n"),
      ("pay.md", "# Paying\r\n\r\n{rest.replace("#billing", "#paying")}"),
    ],
    0,
    expected,
    restore,
  )
}

test "no definition is added for a destination that isn't clear" with scenarios {
  needs = "# Needs\n\nCheck first that your machine has four gigabytes of free memory.\n"
  (one, other) = ("## Backups\n\n{nightly} and [help].\n", "## Guests\n\n{guests} and [logs].\n")
  before: Files = [
    ("a.md", "{setup}\n{one}\n{plan}[help]: help.md\n"),
    ("b.md", "{needs}\n{other}\n{terms}[logs]: logs.md\n"),
    ("help.md", "{invoices}\n{password}"),
    ("logs.md", "{logs}\n"),
  ]
  after: Files = [
    ("a.md", setup),
    ("b.md", needs),
    ("c.md", "# Admin\n\n{one}\n{other}"),
    ("billing.md", invoices),
    ("accounts.md", password),
  ]
  expected = """
    docs/c.md:5: [1] is left: it lost its definition
        maybe https://example.com/plan
        maybe https://example.com/terms
    docs/c.md:5: [help] is left: it lost its definition
        maybe billing.md
        maybe accounts.md
    docs/c.md:9: [logs] is left: it lost its definition
    Mended 0 links in 0 pages. Left 3 links for you to check.

    """
  check_run(before, after, [], 1, expected, each(restore, "old docs"))
}

test "no definition is added if one of a label's destinations is gone" with scenarios {
  (one, other) = ("# Backups\n\n{nightly}.\n", "# Guests\n\n{guests}.\n")
  before: Files = [
    ("a.md", "{one}\n{plan}"),
    ("b.md", "{other}\n[1]: terms.md\n"),
    ("terms.md", "# Terms\n\n{invoices}"),
  ]
  expected = """
    docs/c.md:3: [1] is left: it lost its definition
        maybe https://example.com/plan
    Mended 0 links in 0 pages. Left 1 link for you to check.

    """
  check_run(before, [("c.md", "{one}\n{other}")], [], 1, expected, restore)
}

test "no definition is added that would make a link of other text" with scenarios {
  section = "# Backups\n\n{nightly} and the [FAQ].\n"
  definitions = "\n{plan}[FAQ]: faq.md\n"
  text = "{section}\n## Scripts\n\nA script finds its second argument in args[1] when started.\n"
  expected = """
    docs/b.md:3: [1] is left: it can't be rewritten without changing the page
        maybe https://example.com/plan
    docs/b.md:3: [FAQ] -> faq.md
    Mended 1 link in 1 page. Left 1 link for you to check.

    """
  check_run(
    [("a.md", "{setup}\n#{section}{definitions}"), ("faq.md", faq)],
    [("a.md", setup + definitions), ("b.md", text), ("faq.md", faq)],
    [("b.md", "{text}\n[FAQ]: faq.md\n")],
    1,
    expected,
    restore,
  )
}

test "a definition that can't be saved is reported as left" with scenarios {
  with_split_guide(() => {
    main_host().run_function(() => file_details.chmod("docs/pay/billing.md", 0o444))
    outcome = run_command(restore)
    expect outcome.exit_code == 2
    expect outcome.stdout.starts_with(
      "docs/pay/billing.md:4: [faq] is left: it is on a page that couldn't be saved\n    maybe ../faq.md\n"
    )
    expect outcome.stdout.ends_with("Mended 0 links in 0 pages. Left 5 links for you to check.\n")
  })
}

test "whatever fails, a page has all of its restored definitions or none" with scenarios {
  with_split_guide(() => check_all_or_nothing(restore, second_run_lasts: false))
}

test "two runs at once restore a definition only once" with scenarios {
  with_split_guide(() => check_concurrent(restore, each(restore, "old docs")))
}
