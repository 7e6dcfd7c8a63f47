#!/usr/bin/env python3
"""Runs the built program, $PROGRAM, on large reorganizations."""
import os
import random
import sys

from support import mend, write

PAGES = int(sys.argv[1]) if len(sys.argv) > 1 else 2000
SECTIONS = 6
VOCABULARY = [f"word{n}" for n in range(20000)]
FREQUENCIES = [1 / (n + 1) for n in range(len(VOCABULARY))]
rng = random.Random(1)


def new_page(page, section):
    """Every page is renamed, and its second half is split off."""
    return f"{'first' if section < SECTIONS // 2 else 'second'}/{page % 50}/{page}.md"


def check_reorganization():
    expected = {}
    for page in range(PAGES):
        words = rng.choices(VOCABULARY, FREQUENCIES, k=100 * SECTIONS)
        old_text, new_texts = "", {}
        for section in range(SECTIONS):
            to_page, to_section = rng.randrange(PAGES), rng.randrange(SECTIONS)
            old_link = f"p{to_page}.md#part-{to_section}"
            path = new_page(page, section)
            route = os.path.relpath(new_page(to_page, to_section), os.path.dirname(path))
            wording = words[100 * section : 100 * (section + 1)]
            old_text += f"## Part {section}\n{' '.join(wording)} [see]({old_link})\n\n"

            # Every heading changes, and so does every tenth word.
            wording[::10] = ["new"] * 10
            start = f"## Step {section}\n{' '.join(wording)} [see]("
            new_texts[path] = new_texts.get(path, "") + f"{start}{old_link})\n\n"
            expected[path] = expected.get(path, "") + f"{start}{route}#step-{to_section})\n\n"

        write(f"old/p{page}.md", old_text)
        for path, text in new_texts.items():
            write(f"docs/{path}", text)

    assert mend("old", "docs", 0) == f"Mended {PAGES * SECTIONS:,} links in {2 * PAGES:,} pages."
    for path, text in expected.items():
        with open(f"docs/{path}") as file:
            assert file.read() == text, path


def check_references():
    """Every page numbers its references from 0, and loses all its definitions as it's split."""
    expected = {}
    for page in range(PAGES):
        words = rng.choices(VOCABULARY, FREQUENCIES, k=100 * SECTIONS)
        old_text, old_definitions, new_texts, new_definitions = "", "", {}, {}
        for section in range(SECTIONS):
            to_page, to_section = rng.randrange(PAGES), rng.randrange(SECTIONS)
            path = new_page(page, section)
            route = os.path.relpath(new_page(to_page, to_section), os.path.dirname(path))
            wording = words[100 * section : 100 * (section + 1)]
            wording[55] = f"[see][{section}]"
            old_text += f"## Part {section}\n{' '.join(wording)}\n\n"
            old_definitions += f"[{section}]: p{to_page}.md#part-{to_section}\n"

            wording[::10] = ["new"] * 10
            text = f"## Step {section}\n{' '.join(wording)}\n\n"
            new_texts[path] = new_texts.get(path, "") + text
            definition = f"[{section}]: {route}#step-{to_section}\n"
            new_definitions[path] = new_definitions.get(path, "") + definition

        write(f"parted-old/p{page}.md", old_text + old_definitions)
        for path, text in new_texts.items():
            write(f"parted/{path}", text)
            expected[path] = text + new_definitions[path]

    summary = mend("parted-old", "parted", 0, "--restore")
    assert summary == f"Mended {PAGES * SECTIONS:,} links in {2 * PAGES:,} pages."
    assert mend("parted-old", "parted", 0, "--restore") == "Mended 0 links in 0 pages."
    for path, text in expected.items():
        with open(f"parted/{path}") as file:
            assert file.read() == text, path


def check_unused_definitions():
    """Every page is split, and both halves take all of its definitions."""
    expected = {}
    for page in range(PAGES):
        words = rng.choices(VOCABULARY, FREQUENCIES, k=100 * SECTIONS)
        definitions = [f"[{section}]: /{page}/{section}\n" for section in range(SECTIONS)]
        new_texts, kept = {}, {}
        for section in range(SECTIONS):
            path = new_page(page, section)
            wording = " ".join(words[100 * section : 100 * (section + 1)])
            text = f"## Part {section}\n{wording} [see][{section}]\n\n"
            new_texts[path] = new_texts.get(path, "") + text
            kept[path] = kept.get(path, "") + definitions[section]

        write(f"unused-old/p{page}.md", "".join([*new_texts.values(), *definitions]))
        for path, text in new_texts.items():
            write(f"unused/{path}", text + "".join(definitions))
            expected[path] = text + kept[path]

    summary = mend("unused-old", "unused", 0, "--prune")
    assert summary == f"Mended 0 links in 0 pages. Removed {PAGES * SECTIONS:,} definitions."
    for path, text in expected.items():
        with open(f"unused/{path}") as file:
            assert file.read() == text, path


def check_awkward_definitions():
    """Reading a page again for each of its unused definitions would take minutes."""
    count = 10_000
    pages = {
        "together": ("[r{}]: /a\n", ""),
        "spaced": ("[r{}]: /a\n\n", ""),
        "scattered": ("Text.\n\n[r{}]: /a\n\n", "[left]: /a\n    not code\n"),
        "items": ("- [r{}]: /a\n", ""),
    }
    for name, (piece, end) in pages.items():
        for folder in ("spare-old", "spare"):
            write(f"{folder}/{name}.md", "".join(piece.format(n) for n in range(count)) + end)

    summary = mend("spare-old", "spare", 1, "--prune")
    left = f"Left {count + 1:,} links for you to check."
    assert summary == f"Mended 0 links in 0 pages. Removed {3 * count:,} definitions. {left}"


def check_awkward_references():
    """Reading a page again for each label, or pairing up all its uses, would take minutes."""
    count = 10_000
    pages = {
        "restored": ("See [it][r{}].\n\n", ""),
        "headings": ("## [Version][r{}]\n", ""),
        "fenced": ("See [it][r{}].\n\n", "```\n"),
        "repeated": ("[r0] " * 10, ""),
    }
    for name, (piece, end) in pages.items():
        text = "".join(piece.format(n) for n in range(count)).replace("[r", f"[{name}")
        definitions = "".join(f"[{name}{n}]: /{n}\n" for n in range(count))
        write(f"labels-old/{name}.md", f"{text}\n\n{definitions}")
        write(f"labels/{name}.md", text + end)

    summary = mend("labels-old", "labels", 1, "--restore")
    left = f"Left {2 * count:,} links for you to check."
    assert summary == f"Mended {count + 1:,} links in 2 pages. {left}"


def check_anchors_and_namesakes():
    """Half of a long list moves, and the last of many chapters that are alike is deleted."""
    count = 20_000
    items = [f"- item{n} <a id='i{n}'></a>\n" for n in range(count)]
    links = "".join(f"[{n}](list.md#i{n})\n" for n in range(count))
    write("held-old/list.md", "".join(items))
    write("held/list.md", "".join(items[::2]))
    write("held/other.md", "".join(items[1::2]))
    for page in range(200):
        chapters = [f"# P{page} C{n}\np{page}c{n}\n## Returns\nNothing.\n" for n in range(30)]
        write(f"held-old/{page}.md", "".join(chapters))
        write(f"held/{page}.md", "".join(chapters[:-1]))
        links += f"[last]({page}.md#returns-29)\n"

    for folder in ("held-old", "held"):
        write(f"{folder}/index.md", links)

    left = "Left 200 links for you to check."
    assert mend("held-old", "held", 1) == f"Mended {count // 2:,} links in 1 page. {left}"


def check_common_files():
    """Pairing each copy with every other would take gigabytes."""
    for number in range(5000):
        for folder in (f"icons-old/a/{number}", f"icons/b/{number}"):
            write(f"{folder}/icon.svg", "<svg/>")
            write(f"{folder}/photo.svg", folder)
            write(f"{folder}/page.md", f"# Page {number}\n![](icon.svg) ![](photo.svg)\n")

    assert mend("icons-old", "icons", 0) == "Mended 0 links in 0 pages."


check_reorganization()
check_references()
check_unused_definitions()
check_awkward_definitions()
check_awkward_references()
check_anchors_and_namesakes()
check_common_files()
