# Reviews

## 2027-01-07, at cd80c8c
Five bugs, all in what's only tested. Each was seen with the built program.

### What was tried
- Node.js's API manual (64 pages, 3.5 MB), with its pages moved and split, and its sections moved,
  renamed and deleted, each run twice. No link that I checked was mended to a wrong place, and no
  second run changed anything.
- `--prune` on 240 real pages and 20,000 random ones, rendered before and after by another
  Markdown parser. No real page changed. In the 25 random ones whose words or links did, that parser
  reads a list marker under a quote as more of the quote, and this program doesn't.
- Text that looks like links, definitions or math, MDX, MkDocs, odd headings and file names, merged
  pages and folders, and a copy of the manual inside itself.
- Hard and symbolic links, a FIFO, a failed save, two runs at once, and runs that were killed.
- Splits and merges of 3,000 pages, and single pages of up to 11 MB. Each took under a second.

### Bugs, worst first
In these, `old/g.md` has moved to `docs/s/g.md`, and the page that's shown is the same in both copies.
g.md is:

    # Install

    Download the archive, unpack it anywhere, and add its folder to your path.

**1. In MDX, nothing after `<Textarea />` is read, so `--prune` removes a definition that's in use.**
Run `mend-links old docs --prune`, with this i.mdx:

    # Form

    [faq]: https://example.com/faq

    <Textarea placeholder="Message" />

    See [the FAQ][faq] and [Install](g.md).

- Right: `[faq]` stays, and `g.md -> s/g.md`. The tag is a whole component, and what follows is
  Markdown. The ticket says that a definition whose label is used on its page is never removed.
- Seen: `[faq] is removed (https://example.com/faq)`, no word of the broken g.md, and exit code 0.
- Without `--prune` the broken link is missed too, as it is after `<Script src="…" />`,
  `<Pre code="x" />` or `<Style.Box>`. If such a tag is added above a heading, a right link to that
  heading is reported as leading to "something that's gone".

**2. In MDX, code that has a blank line in it is rewritten, and loses lines.** Run with `--prune`, and
this i.mdx:

    <CodeBlock language="md">{`# Sample

    See [Install](g.md).

    [docs]: https://example.com

    The end`}</CodeBlock>

- Right: no change. It's a JavaScript string, which the reader sees as a code sample. SPEC.md says
  that the visible wording never changes, and README.md that nothing in code is mended.
- Seen: the sample now says `[Install](s/g.md)`, and its `[docs]` line is deleted. Exit code 0.
- This page loses its `[Kind.Big]` line in the same way, reported as `[Kind.Big] is removed ("big",)`:

      export const names = {
        a: 1,

        [Kind.Big]: "big",
      };

- JavaScript with no backticks is taken for links even on one line: `{items[0](g)}` became
  `{items[0](s/g)}`.

**3. Some MkDocs notes and tabs are taken for code, so `--prune` removes a definition that's in use.**
Run with `--prune`, and this i.md:

    ===+ "Linux"

        See [the FAQ][faq] and [Install](g.md).

    [faq]: https://example.com/faq

- Right: `[faq]` stays, and `g.md -> s/g.md`, as happens under `!!! note`. NOTES.md says that the
  indented text of a MkDocs note or tab isn't code.
- Seen: `[faq] is removed`, no word of the broken g.md, and exit code 0.
- `[faq]` is also removed under `===! "Linux"`, under `!!!note` with no space, and under a `!!! note`
  that comes right after a line of text or a list item's first line. (MkDocs wasn't at hand, so that
  it accepts these is from memory of its syntax.)

**4. A moved page shows another page's picture, with no warning.** Run with no options. old/ has
a/p.md, a/shot.png and a different b/shot.png. p.md is g.md's text followed by
`![The installer](shot.png)`. docs/ has just b/p.md and b/shot.png, both unchanged, as when two
folders are merged and a file is lost to the clash of names.
- Right: the link is reported, and the exit code is 1. It now reaches a file that was always another
  one. NOTES.md says that a moved page's link is reported if it reaches "another file while the old
  one has changed". It is reported if a/shot.png was edited, or if there's no b/shot.png.
- Seen: `Mended 0 links in 0 pages.` and exit code 0. It's the same if the picture lives on, edited,
  as b/installer.png.

**5. A right link is broken when its heading keeps its id as `{ #install }`.** Run with no options.
i.md is `[Install](g.md#install)`. Here g.md stays where it is, and its heading becomes
`# Setting up { #install }`, or `# Setting up {: #install }`, which is how MkDocs keeps old links
working.
- Right: no change, as for `{#install}`. SPEC.md says that links that are already right stay
  untouched.
- Seen: `g.md#install -> g.md#setting-up--install-` and exit code 0. That anchor is GitHub's, but
  doesn't exist on the site that the page was written for. NOTES.md names only `{#id}`, so this one
  is the nearest to a matter of choice.

### For the owner to decide
Each of these follows the program's own rules or limits, but can hurt. All were seen. Unless it says
otherwise, nothing is left to check and the exit code is 0.

- **`--restore --prune` undoes an edit.** If a definition's URL was corrected since the earlier copy,
  and its reference was split off, the old URL is restored and the corrected one is removed. Only the
  report still has it.
- **`--prune` removes the last copy of a definition that's still needed.** That happens if the
  reference was split off and its sentence rewritten, so that it isn't reported, even with
  `--restore`. A page of definitions that others include is emptied.
- **`--prune` removes a definition that's used in text that isn't read.** Besides `<div markdown>`
  (the open question), that's the indented text of a definition list, `<TabItem>` text that's indented
  in a .md page, a MyST `{note}` fence, and what's taken for math, as in
  `Set $HOME as [the FAQ][faq] says, then add $HOME/bin:${PATH}.` Should a definition stay whenever
  its label is in brackets somewhere that's in doubt?
- **A new archive copy takes a renamed page's links.** Copy the manual to v1/, rename g.md to
  setup.md and change its title, and the current pages' links become `v1/g.md`, although setup.md has
  all of the same text. README.md's limits don't mention this.
- **If the report can't be written, the changes still go ahead.** With standard output on a full
  device, all 3,000 pages were pruned, no removal was reported, and the exit code was 101, with an
  error message. A run that's killed can also leave its last page's removals unreported.
- **Removing a definition can join the blocks on either side of it.** Two bullet lists become one, and
  so do two indented code blocks, or two quotes. No words change.
- **These limits give a wrong link with no warning.**
  - win.md is deleted and a near copy, bsd.md, is added. Its links go to bsd.md.
  - Two pages that each have `[usage](#usage)` or `![x](shot.png)` are merged. The second page's link
    now reaches the first one's section or picture.
  - A section is deleted and a new one has its heading, or a picture is overwritten by another page's.
  - After a split, a footnote's mark is on one page and its text on the other.
  - On a page whose lines end in a bare CR, a link in a code block can be rewritten.
