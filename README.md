# mend-links

Repairs the relative links in a folder of Markdown pages after pages have moved or split. It
compares the folder with an earlier copy, works out from their shared wording where each page and
headed section went, and rewrites the links' targets in place. A link with no clear destination is
left as it is, and reported with its candidates. So is a link that still works but has drifted: its
wording has moved on, as it does after a new "Step 1", or was deleted and another section took its
anchor.

Build it with `stet release -o out/mend-links`, and put out/ on your PATH.

    mend-links EARLIER DOCS              # mends the links in DOCS
    mend-links EARLIER DOCS --dry-run    # only reports
    mend-links EARLIER DOCS --restore    # also adds the definitions that references have lost
    mend-links EARLIER DOCS --prune      # also removes the definitions that nothing uses

Pages are the files that end in .md, .markdown or .mdx. EARLIER and DOCS can't be the same folder,
or one inside the other.

It exits with 0 if no link is left to check, 1 if some are, and 2 if it couldn't read or save a file.
A link that was broken in the earlier copy too is among those left to check.

## An example
In an empty folder:

```sh
mkdir -p old docs/start
install='Download the archive, unpack it anywhere, and add its folder to your path.'
billing='Invoices go out monthly, and can be paid by card or transfer.'
accounts='To reset a password, follow the link that we send by mail.'
printf '[Install](./guide.md#install)\n[FAQ](faq.md)\n' | tee old/index.md > docs/index.md
printf '# Install\n%s [Home](index.md)\n' "$install" > old/guide.md
printf '# Setting up\n%s [Home](index.md)\n' "$install" > docs/start/setup.md
printf '%s\n\n%s\n' "$billing" "$accounts" > old/faq.md
echo "$billing" > docs/billing.md
echo "$accounts" > docs/accounts.md
mend-links old docs
```
```text
docs/index.md:1: ./guide.md#install -> ./start/setup.md#setting-up
docs/index.md:2: faq.md is left: it could mean several places
    maybe billing.md
    maybe accounts.md
docs/start/setup.md:2: index.md -> ../index.md
Mended 2 links in 2 pages. Left 1 link for you to check.
```

## What it mends
- Inline links, images, reference definitions, `href`, `src` and `srcset` in HTML, and `to` in MDX,
  but nothing in code, math, comments or front matter. In MDX's JavaScript, only tags have links.
- Links to pages, headings, HTML anchors and folders, and to other files if their contents are
  unchanged, even when another file has taken their path.
- A link to an HTML anchor goes with the heading, paragraph, list item, table row or HTML block that
  holds it. A heading may have its own id, as `{#id}` or `{: #id .wide }`.
- The style is kept: a leading `./`, a missing or `.html` extension, a trailing slash, escapes, angle
  brackets, a query and a title.

Only the two folders are read, so a link that leaves DOCS can't be checked. It's reported if its
page's move upset it. To mend those too, compare two copies of the whole repository.
[NOTES.md](NOTES.md) has the finer rules.

## References that lose their definitions
When a page is split, its definitions (`[faq]: faq.md`) stay with one half, and on the other
`[the FAQ][faq]` is no longer a link. Each such label is reported once for each page, with where it
should lead:

    docs/s/b.md:3: [faq] is left: it lost its definition
        maybe ../faq.md

With `--restore`, the earlier definition is added to the end of the page instead, with its target
mended. It isn't added if its destination is unclear, or if it would make a link of other text such
as `args[1]`, change an anchor or have no effect.

A reference that has picked up another page's definition, as when two merged pages each had a `[1]`,
is reported as one that "now uses another definition". Nothing is changed for it.

## Definitions that nothing uses
With `--prune`, each definition whose label no reference on its page uses is removed, even if it was
unused before. It works with or without `--restore`.

    docs/g.md:5: [faq] is removed (faq.md)
    Mended 0 links in 0 pages. Removed 1 definition.

A label in brackets also counts as used in an HTML block, indented code, math, a comment, front
matter or JavaScript, but not in a code span or a fence.

A removed definition's lines go, and so does a blank line that this leaves doubled, or at the page's
start or end. Footnotes stay, and so do remarks such as `[//]: # (a remark)`, whose target is `#` or
empty. A definition that can't be removed is reported as left, as when two numbered lists would
become one without it.

## Limits
Most of these come with no warning.

A definition can be lost:
- `--prune` sees no use on a page that includes this one, in a fence that the site shows as Markdown,
  such as MyST's `{note}`, or in a table if the label has an escaped bar.
- It removes a definition whose reference was split off and not recognized. That happens if the
  sentence was wholly rewritten, or more than 32 pages had it.
- Restored definitions come from the earlier copy, so `--restore --prune` undoes an edit to one.
- Footnotes aren't restored, and a newly written use of a lost label stops its definition from being
  restored.

Text can be changed:
- Code in Jekyll's `{% highlight %}` is read as Markdown, so it may be rewritten or lose lines. So may
  code on a page whose lines end in a bare CR.
- `to=` is taken for a link on any MDX component.
- Two bullet lists, quotes or code blocks become one if the definition between them is removed.
- If the report can't be written, or the run is killed, changes may go unreported.

A link can be left wrong, or be sent to the wrong place:
- These aren't read as links: MDX's `import` and `require`, `<video poster>`, `<object data>`,
  `![a](v.png =100x)`, a tag with a slip in it, and all of a UTF-16 page. Nor is Markdown that's taken
  for something else: code, as under MkDocs's `===+` or in a definition list, math, as between some
  dollars, or front matter, as after a rule at the top of a page.
- A near copy of a deleted page counts as its rename, and a new archive copy can take the links of a
  page that was renamed. So can a new copy of a file that was moved and edited.
- A deleted section may be taken for a newly written one with its heading. Sections with one heading
  and next to no wording can take each other's anchors unnoticed.
- If logo.svg becomes logo-old.svg, and logo-new.svg becomes logo.svg, working links are sent to
  logo-old.svg.
- A link that's right by position, such as `[Next](2.md)` or one to `{#latest}`, follows the old text.
- A heading whose braces have no id, such as `{ .wide }`, gets GitHub's anchor for all of its words.
- A file that's replaced under its own name is usually taken for a new version. So a moved page may
  show another's picture of the same name, if its own is gone.
- When pages are merged, or a paragraph moves without its heading, a link may reach the other page's
  picture or section of the same name.
- A definition that moves with its references isn't checked if it happens to work.
- A new page's broken link may be pointed at what the same link on another page leads to.
- Links with the same words on one page can hide each other's drift.
- A link out of DOCS that never worked goes unreported.

Some folders are slow, or get little mended:
- `--prune` is slow on a page where a great many removals would each change how other text reads:
  5 seconds for 1,000 of them, and 23 for 2,000.
- Every candidate for a page or a section is listed, so a page that's replaced by thousands of copies
  gives a huge report, and takes gigabytes of memory.
- If a manual keeps many equal versions side by side, and the same pages move in each, their links
  are left for you to check.

## How far it can be trusted
All of these rules are about what the program reads as a link, a definition or a heading, and that
reading is only tested. Text that it misreads has no protection: a link there may be missed, code may
be changed, and `--prune` may remove a definition that's in use. The known cases are among the
limits above.

**Proved**, for runs that don't crash. The rules are written out in src/rules.stet,
src/removal_rules.stet, src/mend_rules.stet and src/main_rules.stet.
- These links are neither changed nor reported, apart from unused definitions under `--prune`:
  - One that isn't relative, or is just `#` or `#top`.
  - One that leads where it did in the earlier copy, if neither its page nor the page, file or folder
    that it reaches has changed at all. No score has a say in this.
  - One that reaches a convincing match for its old destination, which is where an earlier link with
    its label led. That earlier link has to have clearly come to this page. If the destination's
    wording has drifted, the link may be reported, but still isn't changed.
- A link that isn't broken is changed only if some earlier link had both its label and its target.
  It's never pulled away from new writing, which is anything in DOCS that wasn't matched to an
  earlier page, section, file or folder.
- A link is changed only to a convincing candidate that scores at least 30 points above every other.
  If the link could mean several things, they all have to have that winner. It's never changed to a
  place that its wording was found to have left.
- A link counts as reaching a page or a heading only if that page or anchor was found in DOCS.
- A definition is added only with `--restore`, and only if its target isn't broken. Every reference
  on the page that would use it has to have been traced to earlier pages that all defined its label.
- A definition is removed only with `--prune`, and only if no use of its label was found on its page
  and its target isn't `#` or empty. With `--prune`, each such definition is either removed or left.
- Each broken relative link is mended, removed or left.
- Whatever is mended, restored, removed or left gets a line in the report, and so does each
  candidate. What those lines say, including their line numbers, is only tested. If the report can't
  be written out, the pages are still changed.
- A saved page differs from the one that was read in just three ways. Mended targets are put in.
  Restored definitions are added at the end, after at most two line ends. Removed definitions' lines
  are taken out, with nothing else but white space.
- A page is saved only if it's still as it was when it was read. If it isn't saved, its changes are
  reported as left. A dry run saves nothing, and reports what it would do.
- Once both folders have been read, the exit code is 2 if a save failed, or else 1 if anything was
  left, or else 0. So 0 means that every broken link was mended or removed, or in a dry run would be.
  It doesn't vouch for links out of DOCS, links that work but reach the wrong thing, or references
  that lost their definitions.

**Checked on every run**. It's proved that these checks are made.
- Each new target is read back, and has to be relative and lead to the chosen place, which exists.
- Each mended page is parsed again before it's saved, and has to have the same headings, wording,
  anchors, labels and other links. With definitions added, it has to have the same references too,
  and each definition has to be in force.
- A pruned page is parsed again too. It has to have the same text, nesting, list numbers, anchors and
  labels in use, and every definition that isn't reported as removed. Two bullet lists, quotes or
  code blocks that had only a definition between them may still become one.

The runtime also allows no writing outside DOCS, so EARLIER can't be changed.

**Only tested**
- Listing the folders and reading Markdown: what's a link or a definition, whether it's relative,
  which path it names, which labels a page uses, and which blocks and anchors it has. NOTES.md says
  which syntax is read.
- The scores, which decide what's a convincing match and what clearly went where, and finding what a
  link meant. So it's only tested that links reach the right section, that a right link stays if
  either of its pages has changed, and that a second run changes nothing.
- That a link which has drifted is reported, and that its correction is then left alone.
- Which earlier page a reference came from. So it's only tested that a parted reference, or one that
  uses another page's definition, is reported, and that a restored definition has its own
  destination, title and style.
- That an unused definition which can be removed is, and isn't mended as well. Also where its lines
  begin and end, and which blank lines go with them.
- That math, comments and MDX's JavaScript are never rewritten, apart from the targets of the
  JavaScript's tags, and that a label in them counts as used. That's a matter of reading Markdown.
- That a link which can be mended is. The proofs would allow it to be left and reported.
- Keeping a link's style, which candidates are listed, the report's wording, order and totals, and
  that it says nothing else.
- That a crash, a failing disk or a second run at the same time leaves each page whole. If a run is
  cut short, run it again.

Generated reorganizations are run through the whole program and compared with a model, line by line.
Their sections are moved, reworded, copied, split or deleted. Their links are to headings and whole
pages, in Markdown and HTML and in many styles, with repeated labels and link-like text among them.
The model allows more than one outcome for a link to a page whose sections had different fates, and
for some links that work only by accident. Smaller generated tests cover renumbered folders with
their pictures, steps and chapters that shift, pages that trade names, subheadings that come and go,
look-alike pages, repeated headings, HTML anchors and what holds them, the attributes of tags and
headings, math, comments and JavaScript, and links and code nested in lists, footnotes and MDX
components. Links out of DOCS have only fixed examples. Pages with references are split and merged
against a model of their own, with and without `--restore`. Another model covers pruning, and a
third the blank lines that it takes.

It takes about 2 seconds and 150 MB to plan the repairs for 9 MB of pages, and 18 seconds and 1.3 GB
for 90 MB. Restoring 120,000 definitions in those adds about a quarter to the time and a fifth to
the memory, and removing as many adds next to nothing. Saving adds about a millisecond for each
page.
