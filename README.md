# mend-links

When you move, rename or split the pages in a folder of Markdown documentation, the links between
them break. This command repairs them. It compares the folder with a copy from before the change,
works out from their shared wording where each page and section went, and rewrites the links in
place. If a link has no clear destination, the command leaves it as it is, and tells you where it
might belong.

## Running it
Build it with `stet release -o out/mend-links`, and put out/ on your PATH.

You need two folders. DOCS is the documentation as it is now, and EARLIER is a copy from before it
was reorganized, which is only read. They can't be the same folder, or one inside the other. To get
EARLIER, run `cp -r docs ../old` before you start. If it's too late for that, and docs/ is in git,
take it from the last commit before the change. At the top of the repository, if that commit is HEAD:

    mkdir ../old
    git archive HEAD:docs | tar -x -C ../old

Then run one of these. You can combine the options.

    mend-links ../old docs --dry-run    # reports what it would do, and changes nothing
    mend-links ../old docs              # mends the links in docs/
    mend-links ../old docs --restore    # also adds the definitions that references have lost
    mend-links ../old docs --prune      # also removes the definitions that nothing uses

It exits with 0 if no link is left for you to check, 1 if some are, and 2 if it couldn't read or save
a file.

## An example
Here a guide moves and gets a new heading, and an FAQ is split in two. Run this in an empty folder:

```sh
mkdir -p old docs/start
install='Download the archive, unpack it anywhere, and add its folder to your path.'
billing='Invoices go out monthly, and can be paid by card or transfer.'
accounts='To reset a password, follow the link that we send by mail.'
printf '[Install](./guide.md#install)\n[FAQ](faq.md)\n' | tee old/index.md > docs/index.md
printf '# Install\n%s [Home](index.md)\n' "$install" > old/guide.md
printf '# Setting up\n%s [Home](index.md)\n' "$install" > docs/start/setup.md
printf '%s\n\n%s\n' "$billing" "$accounts" > old/faq.md
echo "$billing" > docs/billing.md
echo "$accounts" > docs/accounts.md
mend-links old docs
```

It prints this, and exits with 1, since only you can say which half of the FAQ was meant:

```text
docs/index.md:1: ./guide.md#install -> ./start/setup.md#setting-up
docs/index.md:2: faq.md is left: it could mean several places
    maybe billing.md
    maybe accounts.md
docs/start/setup.md:2: index.md -> ../index.md
Mended 2 links in 2 pages. Left 1 link for you to check.
```

## When a link is left
The report gives a reason for each link that it leaves, and any places that it may belong, each on a
line that begins with "maybe". Correct the link by hand, and run the command again to check it.

| The link | What happened | What to do |
|-|-|-|
| could mean several places | Its destination was split or copied, or its text has moved on from the old address. | Choose one of the places. |
| has no convincing match | One place is like its destination, but too little to be sure, as when a picture was redrawn. | Look at that place, and link to it if it's right. |
| led to something that's gone | Its destination seems to have been deleted. The link may still work, but then it reaches other text. | Find a new destination, or remove the link. |
| led nowhere in the earlier copy either | It was already broken, or it's new and mistyped. | Correct it or remove it. |
| works, but its old destination seems to have moved | It now reaches something else, as a link to "Step 1" does after a new first step is added. | Link to the place that's shown, unless you want what it reaches now. |
| led to something outside what was read | It led out of the folder or to a hidden file, and its page has moved. | Check that the path that's shown exists, and use it. |
| leads outside what was read, but may have been written for another folder | It leaves the folder, and has a target that meant something else before its page moved. | Check where it leads, and use the place that's shown if that was meant. |
| lost its definition | It's a reference whose definition is no longer on its page. | Run with `--restore`. If it's still left, add the definition by hand. |
| now uses another definition | It's a reference that picked up another page's definition of its label. | Give it a new label, and define that. |
| can't be rewritten without changing the page | The repair or the removal would change how other text reads. | Make the change by hand, and check the text around it. |
| is on a page that couldn't be saved | The save failed, or someone edited the page during the run. | Deal with the error that was printed, and run the command again. |

## What it mends
Pages are the files that end in .md, .markdown or .mdx.
- It mends inline links, images, reference definitions, `href`, `src` and `srcset` in HTML, and `to`
  in MDX. It changes nothing in code, math, comments or front matter, and in MDX's JavaScript it
  changes only the links in tags.
- It follows links to pages, headings, HTML anchors and folders. It follows links to other files if
  their contents are unchanged, even when another file has taken their path.
- A link to an HTML anchor goes with the heading, paragraph, list item, table row or HTML block that
  holds it. A heading may have its own id, as `{#id}` or `{: #id .wide }`.
- Each link keeps its style: a leading `./`, a missing or `.html` extension, a trailing slash,
  escapes, angle brackets, a query and a title.

Only the two folders are read, so a link that leaves DOCS can't be checked. It's reported if its
page's move upset it. To mend those too, compare two copies of the whole repository.
[NOTES.md](NOTES.md) has the finer rules.

It takes about 2 seconds and 150 MB to plan the repairs for 9 MB of pages, and 18 seconds and 1.3 GB
for 90 MB. Restoring 120,000 definitions in those adds about a quarter to the time and a fifth to
the memory, and removing as many adds next to nothing. Saving adds about a millisecond for each page.

## References that lose their definitions
A reference such as `[the FAQ][faq]` is a link only if its page has a definition of its label, such
as `[faq]: faq.md`. When a page is split, its definitions stay with one half, and the references on
the other stop being links. Each such label is reported once for each page, with where it should
lead:

    docs/s/b.md:3: [faq] is left: it lost its definition
        maybe ../faq.md

With `--restore`, the earlier definition is added to the end of the page instead, with its target
mended. It isn't added if its destination is unclear, or if it would make a link of other text such
as `args[1]`, change an anchor or have no effect.

A reference that has picked up another page's definition, as when two merged pages each had a `[1]`,
is reported as one that "now uses another definition". Nothing is changed for it.

## Definitions that nothing uses
With `--prune`, each definition whose label no reference on its page uses is removed, even if it was
unused before. It works with or without `--restore`. Without `--prune`, such a definition is checked
and mended like any other link.

    docs/g.md:5: [faq] is removed (faq.md)
    Mended 0 links in 0 pages. Removed 1 definition.

A label in brackets also counts as used in an HTML block, indented code, math, a comment, front
matter or JavaScript, but not in a code span or a fence.

A removed definition's lines go, and so does a blank line that this leaves doubled, or at the page's
start or end. Footnotes stay, and so do remarks such as `[//]: # (a remark)`, whose target is `#` or
empty. A definition that can't be removed is reported as left, as when two numbered lists would
become one without it.

## Limits
Most of these come with no warning, so read the changes before you commit them.

A definition can be lost:
- `--prune` sees no use on a page that includes this one, in a fence that the site shows as Markdown,
  such as MyST's `{note}`, or in a table if the label has an escaped bar.
- It removes a definition whose reference was split off and not recognized. That happens if the
  sentence was wholly rewritten, or more than 32 pages had it.
- Restored definitions come from the earlier copy, so `--restore --prune` undoes an edit to one.
- Footnotes aren't restored, and a newly written use of a lost label stops its definition from being
  restored.

Text can be changed:
- Code in Jekyll's `{% highlight %}` is read as Markdown, so it may be rewritten or lose lines. So may
  code on a page whose lines end in a bare CR.
- `to=` is taken for a link on any MDX component.
- Two bullet lists, quotes or code blocks become one if the definition between them is removed.
- If the report can't be written, or the run is killed, changes may go unreported.

A link can be left wrong, or be sent to the wrong place:
- These aren't read as links: MDX's `import` and `require`, `<video poster>`, `<object data>`,
  `![a](v.png =100x)`, a tag with a slip in it, and all of a UTF-16 page. Nor is Markdown that's taken
  for something else: code, as under MkDocs's `===+` or in a definition list, math, as between some
  dollars, or front matter, as after a rule at the top of a page.
- A near copy of a deleted page counts as its rename, and a new archive copy can take the links of a
  page that was renamed. So can a new copy of a file that was moved and edited.
- A deleted section may be taken for a newly written one with its heading. Sections with one heading
  and next to no wording can take each other's anchors unnoticed.
- If logo.svg becomes logo-old.svg, and logo-new.svg becomes logo.svg, working links are sent to
  logo-old.svg.
- A link that's right by position, such as `[Next](2.md)` or one to `{#latest}`, follows the old text.
- A heading whose braces have no id, such as `{ .wide }`, gets GitHub's anchor for all of its words.
- A file that's replaced under its own name is usually taken for a new version. So a moved page may
  show another's picture of the same name, if its own is gone.
- When pages are merged, or a paragraph moves without its heading, a link may reach the other page's
  picture or section of the same name.
- A definition that moves with its references isn't checked if it happens to work.
- A new page's broken link may be pointed at what the same link on another page leads to.
- A link that works but reaches the wrong text can go unreported, if another link on its page has the
  same words.
- A link out of DOCS that never worked goes unreported.

Some folders are slow, or get little mended:
- `--prune` is slow on a page where a great many removals would each change how other text reads:
  5 seconds for 1,000 of them, and 23 for 2,000.
- Every candidate for a page or a section is listed, so a page that's replaced by thousands of copies
  gives a huge report, and takes gigabytes of memory.
- If a manual keeps many equal versions side by side, and the same pages move in each, their links
  are left for you to check.

## What's proved, and what's only tested
The program reads each page to find its links, definitions and headings. It then gives each place
that a link might belong a score, mostly for how much of the old wording is there. The reading and
the scores are only tested, and the proofs rest on both. Text that's misread has no protection.

**These are proved**, for runs that don't crash. The rules are written out in src/rules.stet,
src/removal_rules.stet, src/mend_rules.stet and src/main_rules.stet.
- A link is neither mended nor left for you if it isn't relative, or if it leads where it did and
  neither its page nor what it reaches has changed at all. `--prune` may still remove it, if it's an
  unused definition.
- A link is changed only to a place whose score is good enough by itself, and at least 30 points
  above every other's.
- A link that isn't broken is changed only if an earlier link had the same words and target. It's
  never pulled away from a place in DOCS that wasn't matched to anything in the earlier copy.
- Each broken relative link is mended, removed or left, and whatever is done or left gets a line in
  the report. What that line says is only tested.
- A definition is added only with `--restore`, and only if its target isn't broken, and each
  reference that would use it was traced to earlier pages that defined its label.
- A definition is removed only with `--prune`, and only if no use of its label was found on its page.
- A saved page differs from the one that was read only by its mended targets, its added definitions
  and the lines of its removed ones. Adding or removing a definition may also change white space.
- A page isn't saved in a dry run, or if it's found to have changed since it was read.
- Exit code 0 means that every broken link was mended or removed, or in a dry run would be. That
  doesn't cover links out of DOCS, links that work but reach the wrong thing, or references that lost
  their definitions.

**These are checked on every run**, and it's proved that the checks are made. Each new target has to
be relative, and lead to the chosen place, which has to exist. Each changed page is read again before
it's saved, and has to have the same wording, anchors and other links. The runtime also allows no
writing outside DOCS.

**Everything else is only tested**, by fixed examples and by generated reorganizations whose right
answers are known. That includes:
- that a link goes to the right section, that a right link stays if either of its pages has changed,
  and that a second run changes nothing
- that a link which can be mended is, and that a definition which can be restored or removed is
- that a link which works but reaches the wrong text is reported, and so is a reference without its
  own definition, and that a restored definition leads to the right place
- that code, math, comments and JavaScript aren't rewritten, and that every use of a label is found
- that a link keeps its style, and that the report is worded and totaled correctly
- that a crash, a failing disk or a second run at the same time leaves each page whole. If a run is
  cut short, run it again.

## Working on it
`stet test` runs the tests, and `stet prove` checks the proofs. Unit tests are beside their modules in
src/, and those in src/end_to_end/ run the whole command. `stet test --scripts` adds the scripts in
test/, which try the built program on a real disk and on large folders.
