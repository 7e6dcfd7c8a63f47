#!/usr/bin/env python3
"""Runs the built program, $PROGRAM, on pages that repeat one awkward piece of text."""
from support import mend, write


def check_awkward_pages():
    """Each of these would take minutes if reading or matching it took quadratic time."""
    pieces = ["[", "](", "[a](<", "[a](b '", "_a ", "<a ", "<a b='", "a <!-- ", "> ", "- ", "[a]: b\n"]
    pieces += ["## Same\ntext\n", "[a](#same) ", "<a id='x'></a>\n", "a|b\n", "[a](b (", "a\n-|-\n"]
    pieces += ["<h2>a</h2>", "[^a]: ", "$a ", "$a$ ", "$$\n\n", "- $$\n", "<a href=#>a", "[![a](#)"]
    pieces += ["[a]", "[[a][b]", "![a]"]
    mdx_pieces = ["{/* ", "{/*\n\n", "{/* a */}", "<a b={", "<a b={\n", "<a b={/*", "<a b={<c />} />"]
    mdx_pieces += ["{", "{a}", "{`", "{//", "{/[}", "// {\n", '"{"\n', "{<a>", "a <!-- {", "<script a='"]
    mdx_pieces += ["export (\n\n", "export /*\n\n", "{a}\nimport b\n\n", "` a\n", "<a>\\["]
    pages = [(piece, "md") for piece in pieces] + [(piece, "mdx") for piece in mdx_pieces]
    for number, (piece, extension) in enumerate(pages):
        text = piece * 200_000 + "x\n\n# Same\n"
        write(f"odd-old/{number}.{extension}", text)
        write(f"odd/{number}.{extension}", text)

    assert mend("odd-old", "odd", 1).startswith("Mended 0 links")

    # The only broken links were the unused definitions.
    summary = mend("odd-old", "odd", 0, "--prune")
    assert summary == "Mended 0 links in 0 pages. Removed 200,000 definitions."


check_awkward_pages()
