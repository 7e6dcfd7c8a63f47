#!/usr/bin/env python3
"""Runs the built program, $PROGRAM, on large reorganizations."""
import os
import random
import sys
from collections import defaultdict
from dataclasses import dataclass

from support import mend, write

PAGES = int(sys.argv[1]) if len(sys.argv) > 1 else 2000
SECTIONS = 6
VOCABULARY = [f"word{n}" for n in range(20000)]
FREQUENCIES = [1 / (n + 1) for n in range(len(VOCABULARY))]
rng = random.Random(1)


def new_page(page, section):
    """Every page is renamed, and its second half is split off."""
    return f"{'first' if section < SECTIONS // 2 else 'second'}/{page % 50}/{page}.md"


@dataclass
class Section:
    """A section of the manual, and a link from it to some other, as it was and as it should be."""

    page: int
    number: int
    words: list
    old_link: str
    new_link: str

    def old_text(self, ending=""):
        return f"## Part {self.number}\n{' '.join(self.words)}{ending}\n\n"

    def reworded(self, ending=""):
        """The heading changes, and so does every tenth word."""
        words = ["new" if at % 10 == 0 else word for at, word in enumerate(self.words)]
        return f"## Step {self.number}\n{' '.join(words)}{ending}\n\n"


def make_manual():
    sections = []
    for page in range(PAGES):
        words = rng.choices(VOCABULARY, FREQUENCIES, k=100 * SECTIONS)
        for number in range(SECTIONS):
            to_page, to_number = rng.randrange(PAGES), rng.randrange(SECTIONS)
            folder = os.path.dirname(new_page(page, number))
            route = os.path.relpath(new_page(to_page, to_number), folder)
            links = f"p{to_page}.md#part-{to_number}", f"{route}#step-{to_number}"
            sections.append(Section(page, number, words[100 * number : 100 * (number + 1)], *links))

    return sections


def unsplit(section):
    return f"p{section.page}.md"


def split(section):
    return new_page(section.page, section.number)


def pages_of(manual, path_of, text_of, ending_of=lambda section: ""):
    """Returns the pages by path. Each has its sections' texts, and then their endings."""
    pages = defaultdict(str)
    for part_of in (text_of, ending_of):
        for section in manual:
            pages[path_of(section)] += part_of(section)

    return pages


def write_pages(folder, pages):
    for path, text in pages.items():
        write(f"{folder}/{path}", text)


def check_pages(folder, expected):
    for path, text in expected.items():
        with open(f"{folder}/{path}") as file:
            assert file.read() == text, path


def check_reorganization():
    """Every section is reworded, and has an inline link."""
    manual = make_manual()
    write_pages("old", pages_of(manual, unsplit, lambda s: s.old_text(f" [see]({s.old_link})")))
    write_pages("docs", pages_of(manual, split, lambda s: s.reworded(f" [see]({s.old_link})")))

    assert mend("old", "docs", 0) == f"Mended {PAGES * SECTIONS:,} links in {2 * PAGES:,} pages."
    check_pages("docs", pages_of(manual, split, lambda s: s.reworded(f" [see]({s.new_link})")))


def check_references():
    """Every page numbers its references from 0, and loses all its definitions as it's split."""
    manual = make_manual()
    for section in manual:
        section.words[55] = f"[see][{section.number}]"

    before = pages_of(manual, unsplit, Section.old_text, lambda s: f"[{s.number}]: {s.old_link}\n")
    after = pages_of(manual, split, Section.reworded, lambda s: f"[{s.number}]: {s.new_link}\n")
    write_pages("parted-old", before)
    write_pages("parted", pages_of(manual, split, Section.reworded))

    summary = mend("parted-old", "parted", 0, "--restore")
    assert summary == f"Mended {PAGES * SECTIONS:,} links in {2 * PAGES:,} pages."
    assert mend("parted-old", "parted", 0, "--restore") == "Mended 0 links in 0 pages."
    check_pages("parted", after)


def check_unused_definitions():
    """Every page is split, and both halves take all of its definitions."""

    def text_of(section):
        return section.old_text(f" [see][{section.number}]")

    def definition_of(section):
        return f"[{section.number}]: /{section.page}/{section.number}\n"

    manual = make_manual()
    halves = pages_of(manual, split, text_of)
    for section in manual:
        for half in (0, SECTIONS - 1):
            halves[new_page(section.page, half)] += definition_of(section)

    write_pages("unused-old", pages_of(manual, unsplit, text_of, definition_of))
    write_pages("unused", halves)

    summary = mend("unused-old", "unused", 0, "--prune")
    assert summary == f"Mended 0 links in 0 pages. Removed {PAGES * SECTIONS:,} definitions."
    check_pages("unused", pages_of(manual, split, text_of, definition_of))


def check_awkward_definitions():
    """Reading a page again for each of its unused definitions would take minutes."""
    count = 10_000
    pages = {
        "together": ("[r{}]: /a\n", ""),
        "spaced": ("[r{}]: /a\n\n", ""),
        "scattered": ("Text.\n\n[r{}]: /a\n\n", "[left]: /a\n    not code\n"),
        "items": ("- [r{}]: /a\n", ""),
    }
    for name, (piece, end) in pages.items():
        for folder in ("spare-old", "spare"):
            write(f"{folder}/{name}.md", "".join(piece.format(n) for n in range(count)) + end)

    summary = mend("spare-old", "spare", 1, "--prune")
    left = f"Left {count + 1:,} links for you to check."
    assert summary == f"Mended 0 links in 0 pages. Removed {3 * count:,} definitions. {left}"


def check_awkward_references():
    """Reading a page again for each label, or pairing up all its uses, would take minutes."""
    count = 10_000
    pages = {
        "restored": ("See [it][r{}].\n\n", ""),
        "headings": ("## [Version][r{}]\n", ""),
        "fenced": ("See [it][r{}].\n\n", "```\n"),
        "repeated": ("[r0] " * 10, ""),
    }
    for name, (piece, end) in pages.items():
        text = "".join(piece.format(n) for n in range(count)).replace("[r", f"[{name}")
        definitions = "".join(f"[{name}{n}]: /{n}\n" for n in range(count))
        write(f"labels-old/{name}.md", f"{text}\n\n{definitions}")
        write(f"labels/{name}.md", text + end)

    summary = mend("labels-old", "labels", 1, "--restore")
    left = f"Left {2 * count:,} links for you to check."
    assert summary == f"Mended {count + 1:,} links in 2 pages. {left}"


def check_anchors_and_namesakes():
    """Half of a long list moves, and the last of many chapters that are alike is deleted."""
    count = 20_000
    items = [f"- item{n} <a id='i{n}'></a>\n" for n in range(count)]
    links = "".join(f"[{n}](list.md#i{n})\n" for n in range(count))
    write("held-old/list.md", "".join(items))
    write("held/list.md", "".join(items[::2]))
    write("held/other.md", "".join(items[1::2]))
    for page in range(200):
        chapters = [f"# P{page} C{n}\np{page}c{n}\n## Returns\nNothing.\n" for n in range(30)]
        write(f"held-old/{page}.md", "".join(chapters))
        write(f"held/{page}.md", "".join(chapters[:-1]))
        links += f"[last]({page}.md#returns-29)\n"

    for folder in ("held-old", "held"):
        write(f"{folder}/index.md", links)

    left = "Left 200 links for you to check."
    assert mend("held-old", "held", 1) == f"Mended {count // 2:,} links in 1 page. {left}"


def check_common_files():
    """Pairing each copy with every other would take gigabytes."""
    for number in range(5000):
        for folder in (f"icons-old/a/{number}", f"icons/b/{number}"):
            write(f"{folder}/icon.svg", "<svg/>")
            write(f"{folder}/photo.svg", folder)
            write(f"{folder}/page.md", f"# Page {number}\n![](icon.svg) ![](photo.svg)\n")

    assert mend("icons-old", "icons", 0) == "Mended 0 links in 0 pages."


check_reorganization()
check_references()
check_unused_definitions()
check_awkward_definitions()
check_awkward_references()
check_anchors_and_namesakes()
check_common_files()
