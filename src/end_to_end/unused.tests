// Definitions that nothing uses, and `--prune`.
import server/scenarios
import /src/helpers { Files }
import ./runs { check_move, check_run, download, faq, invoices, prune, restore }

const guide_start = "# Guide\n\n{download.trim()}"

test "a definition is removed from one half of a page, and restored to the other" with scenarios {
  opening = "{guide_start} See [the site][web].\n\n"
  section = "# Billing\n\n{invoices.trim()} See [the FAQ][faq].\n"
  (unused, used) = ("[faq]: faq.md\n", "[web]: https://example.com/\n")
  expected = """
    docs/g.md:5: [faq] is removed (faq.md)
    docs/s/b.md:3: [faq] -> ../faq.md
    Mended 1 link in 1 page. Removed 1 definition.

    """
  check_run(
    [("faq.md", faq), ("g.md", "{opening}#{section}\n{unused}{used}")],
    [("faq.md", faq), ("g.md", opening + unused + used), ("s/b.md", section)],
    [("g.md", opening + used), ("s/b.md", "{section}\n[faq]: ../faq.md\n")],
    0,
    expected,
    "{restore} --prune",
  )
}

test "an unused definition is neither mended nor left, and is reported in order" with scenarios {
  text = """
    {guide_start} See [the FAQ][faq].

    [Old Notes]: gone.md
    [faq]: faq.md
    [spare]: <faq.md#faq>
      "A title"

    See [more](nowhere.md).

    """
  pruned = "{guide_start} See [the FAQ][faq].\n\n[faq]: ../faq.md\n\nSee [more](nowhere.md).\n"
  expected = """
    docs/s/g.md:5: [Old Notes] is removed (gone.md)
    docs/s/g.md:6: faq.md -> ../faq.md
    docs/s/g.md:7: [spare] is removed (faq.md#faq)
    docs/s/g.md:10: nowhere.md is left: it led nowhere in the earlier copy either
    Mended 1 link in 1 page. Removed 2 definitions. Left 1 link for you to check.

    """
  check_run(
    [("faq.md", faq), ("g.md", text)],
    [("faq.md", faq), ("s/g.md", text)],
    [("s/g.md", pruned)],
    1,
    expected,
    prune,
  )
}

test "the blank lines that removals leave over go too" with scenarios {
  rest = "{invoices.trim()} See [more](nowhere.md).\n"
  text = "{guide_start}\n\n[a]: faq.md\n\n{rest}\n[b]: faq.md\n[b]: gone.md\n"
  before: Files = [("faq.md", faq), ("g.md", text.replace("\n", "\r\n"))]
  pruned = ("g.md", "{guide_start}\n\n{rest}".replace("\n", "\r\n"))
  expected = """
    docs/g.md:5: [a] is removed (faq.md)
    docs/g.md:7: nowhere.md is left: it led nowhere in the earlier copy either
    docs/g.md:9: [b] is removed (faq.md)
    docs/g.md:10: [b] is removed (gone.md)
    Mended 0 links in 0 pages. Removed 3 definitions. Left 1 link for you to check.

    """
  check_run(before, before, [pruned], 1, expected, prune)

  again = """
    docs/g.md:5: nowhere.md is left: it led nowhere in the earlier copy either
    Mended 0 links in 0 pages. Left 1 link for you to check.

    """
  check_run(before, [("faq.md", faq), pruned], [], 1, again, prune)
}

test "footnotes, remarks and definitions that are used stay" with scenarios {
  kept = """
    {guide_start} See [Big  FAQ] and ![a logo][logo], or type `[web]`.[^1]

    [^1]: A note.

    [^2]: A spare note.

    [//]: # (Keep this page short.)
    [comment]: <> (Check it each spring.)

    [big faq]: faq.md
    [logo]: https://example.com/logo.png

    """
  pages: Files = [("faq.md", faq), ("g.md", "{kept}[web]: https://example.com/\n")]
  expected = """
    docs/g.md:14: [web] is removed (https://example.com/)
    Mended 0 links in 0 pages. Removed 1 definition.

    """
  check_run(pages, pages, [("g.md", kept)], 0, expected, prune)
  check_run(pages, pages, [], 0, "Mended 0 links in 0 pages.\n", each("old docs", restore))
}

test "a definition stays, and is mended, if its label is in text that isn't read" with scenarios {
  kept = """
    # Notes

    <figure markdown="span">
      ![Image][pic]
    </figure>

    ===+ "Linux"

        See [the guide][Guide].

    Plans cost $5 ([terms][t]) or 4$ abroad. Type `[web]`.

    ```
    [spare]
    ```

    [pic]: https://example.com/a.png
    [guide]: g.md
    [t]: https://example.com/terms

    """
  text = "{kept}[web]: https://example.com/\n[spare]: https://example.com/spare\n"
  expected = """
    docs/i.md:18: g.md -> s/g.md
    docs/i.md:20: [web] is removed (https://example.com/)
    docs/i.md:21: [spare] is removed (https://example.com/spare)
    Mended 1 link in 1 page. Removed 2 definitions.

    """
  check_move("i.md", text, kept.replace("g.md", "s/g.md"), expected, prune)
}

test "a label is used before a footnote's mark, and in a fence inside an MDX comment"
    with scenarios {
  start = "# See [the FAQ][^1]\n\n[the faq]: https://example.com/faq\n"
  end = "\n[^1]: A note.\n"
  pages: Files = [
    ("a.md", "{start}[spare]: https://example.com/spare\n{end}"),
    ("b.mdx", "# Notes\n\n\{/*\n```\n[faq]\n```\n*/}\n\n[faq]: https://example.com/faq\n"),
  ]
  expected = """
    docs/a.md:4: [spare] is removed (https://example.com/spare)
    Mended 0 links in 0 pages. Removed 1 definition.

    """
  check_run(pages, pages, [("a.md", start + end)], 0, expected, prune)
}

test "a definition that its page can't do without is left, and counts once" with scenarios {
  steps = "{guide_start}\n\n1. Read [the FAQ](faq.md).\n\n[Old\nnotes]: faq.md\n\n1. Pay.\n"
  text = "{steps}\n[spare]: faq.md\n"
  expected = """
    docs/s/g.md:5: faq.md -> ../faq.md
    docs/s/g.md:7: [Old notes] is left: it can't be rewritten without changing the page
    docs/s/g.md:12: [spare] is removed (faq.md)
    Mended 1 link in 1 page. Removed 1 definition. Left 1 link for you to check.

    """
  check_run(
    [("faq.md", faq), ("g.md", text)],
    [("faq.md", faq), ("s/g.md", text)],
    [("s/g.md", steps.replace("(faq.md)", "(../faq.md)"))],
    1,
    expected,
    prune,
  )
}

test "a definition is left if the text below it would join a deeper list item" with scenarios {
  text = "- Install\n  - On Linux\n\n  [spare]: https://example.com/spare\n\n    Then restart.\n"
  expected = """
    docs/a.md:4: [spare] is left: it can't be rewritten without changing the page
    Mended 0 links in 0 pages. Left 1 link for you to check.

    """
  check_run([("a.md", text)], [("a.md", text)], [], 1, expected, prune)
}
