# Reviews

## 2027-01-07, at cd80c8c
Five bugs, all in what's only tested. Each was seen with the built program.

### What was tried
- Node.js's API manual (64 pages, 3.5 MB), with its pages moved and split, and its sections moved,
  renamed and deleted, each run twice. No link that I checked was mended to a wrong place, and no
  second run changed anything.
- `--prune` on 240 real pages and 20,000 random ones, rendered before and after by another
  Markdown parser. No real page changed. In the 25 random ones whose words or links did, that parser
  reads a list marker under a quote as more of the quote, and this program doesn't.
- Text that looks like links, definitions or math, MDX, MkDocs, odd headings and file names, merged
  pages and folders, and a copy of the manual inside itself.
- Hard and symbolic links, a FIFO, a failed save, two runs at once, and runs that were killed.
- Splits and merges of 3,000 pages, and single pages of up to 11 MB. Each took under a second.

### Bugs, worst first
In these, `old/g.md` has moved to `docs/s/g.md`, and the page that's shown is the same in both copies.
g.md is:

    # Install

    Download the archive, unpack it anywhere, and add its folder to your path.

**1. In MDX, nothing after `<Textarea />` is read, so `--prune` removes a definition that's in use.**
Run `mend-links old docs --prune`, with this i.mdx:

    # Form

    [faq]: https://example.com/faq

    <Textarea placeholder="Message" />

    See [the FAQ][faq] and [Install](g.md).

- Right: `[faq]` stays, and `g.md -> s/g.md`. The tag is a whole component, and what follows is
  Markdown. The ticket says that a definition whose label is used on its page is never removed.
- Seen: `[faq] is removed (https://example.com/faq)`, no word of the broken g.md, and exit code 0.
- Without `--prune` the broken link is missed too, as it is after `<Script src="…" />`,
  `<Pre code="x" />` or `<Style.Box>`. If such a tag is added above a heading, a right link to that
  heading is reported as leading to "something that's gone".

**2. In MDX, code that has a blank line in it is rewritten, and loses lines.** Run with `--prune`, and
this i.mdx:

    <CodeBlock language="md">{`# Sample

    See [Install](g.md).

    [docs]: https://example.com

    The end`}</CodeBlock>

- Right: no change. It's a JavaScript string, which the reader sees as a code sample. SPEC.md says
  that the visible wording never changes, and README.md that nothing in code is mended.
- Seen: the sample now says `[Install](s/g.md)`, and its `[docs]` line is deleted. Exit code 0.
- This page loses its `[Kind.Big]` line in the same way, reported as `[Kind.Big] is removed ("big",)`:

      export const names = {
        a: 1,

        [Kind.Big]: "big",
      };

- JavaScript with no backticks is taken for links even on one line: `{items[0](g)}` became
  `{items[0](s/g)}`.

**3. Some MkDocs notes and tabs are taken for code, so `--prune` removes a definition that's in use.**
Run with `--prune`, and this i.md:

    ===+ "Linux"

        See [the FAQ][faq] and [Install](g.md).

    [faq]: https://example.com/faq

- Right: `[faq]` stays, and `g.md -> s/g.md`, as happens under `!!! note`. NOTES.md says that the
  indented text of a MkDocs note or tab isn't code.
- Seen: `[faq] is removed`, no word of the broken g.md, and exit code 0.
- `[faq]` is also removed under `===! "Linux"`, under `!!!note` with no space, and under a `!!! note`
  that comes right after a line of text or a list item's first line. (MkDocs wasn't at hand, so that
  it accepts these is from memory of its syntax.)

**4. A moved page shows another page's picture, with no warning.** Run with no options. old/ has
a/p.md, a/shot.png and a different b/shot.png. p.md is g.md's text followed by
`![The installer](shot.png)`. docs/ has just b/p.md and b/shot.png, both unchanged, as when two
folders are merged and a file is lost to the clash of names.
- Right: the link is reported, and the exit code is 1. It now reaches a file that was always another
  one. NOTES.md says that a moved page's link is reported if it reaches "another file while the old
  one has changed". It is reported if a/shot.png was edited, or if there's no b/shot.png.
- Seen: `Mended 0 links in 0 pages.` and exit code 0. It's the same if the picture lives on, edited,
  as b/installer.png.

**5. A right link is broken when its heading keeps its id as `{ #install }`.** Run with no options.
i.md is `[Install](g.md#install)`. Here g.md stays where it is, and its heading becomes
`# Setting up { #install }`, or `# Setting up {: #install }`, which is how MkDocs keeps old links
working.
- Right: no change, as for `{#install}`. SPEC.md says that links that are already right stay
  untouched.
- Seen: `g.md#install -> g.md#setting-up--install-` and exit code 0. That anchor is GitHub's, but
  doesn't exist on the site that the page was written for. NOTES.md names only `{#id}`, so this one
  is the nearest to a matter of choice.

### For the owner to decide
Each of these follows the program's own rules or limits, but can hurt. All were seen. Unless it says
otherwise, nothing is left to check and the exit code is 0.

- **`--restore --prune` undoes an edit.** If a definition's URL was corrected since the earlier copy,
  and its reference was split off, the old URL is restored and the corrected one is removed. Only the
  report still has it.
- **`--prune` removes the last copy of a definition that's still needed.** That happens if the
  reference was split off and its sentence rewritten, so that it isn't reported, even with
  `--restore`. A page of definitions that others include is emptied.
- **`--prune` removes a definition that's used in text that isn't read.** Besides `<div markdown>`
  (the open question), that's the indented text of a definition list, `<TabItem>` text that's indented
  in a .md page, a MyST `{note}` fence, and what's taken for math, as in
  `Set $HOME as [the FAQ][faq] says, then add $HOME/bin:${PATH}.` Should a definition stay whenever
  its label is in brackets somewhere that's in doubt?
- **A new archive copy takes a renamed page's links.** Copy the manual to v1/, rename g.md to
  setup.md and change its title, and the current pages' links become `v1/g.md`, although setup.md has
  all of the same text. README.md's limits don't mention this.
- **If the report can't be written, the changes still go ahead.** With standard output on a full
  device, all 3,000 pages were pruned, no removal was reported, and the exit code was 101, with an
  error message. A run that's killed can also leave its last page's removals unreported.
- **Removing a definition can join the blocks on either side of it.** Two bullet lists become one, and
  so do two indented code blocks, or two quotes. No words change.
- **These limits give a wrong link with no warning.**
  - win.md is deleted and a near copy, bsd.md, is added. Its links go to bsd.md.
  - Two pages that each have `[usage](#usage)` or `![x](shot.png)` are merged. The second page's link
    now reaches the first one's section or picture.
  - A section is deleted and a new one has its heading, or a picture is overwritten by another page's.
  - After a split, a footnote's mark is on one page and its text on the other.
  - On a page whose lines end in a bare CR, a link in a code block can be rewritten.

## 2027-01-07, second review, at e1e258f
Seven more bugs, all in what's only tested. Each was seen with the built program, and each exits with
0. The first review's bugs weren't tried again. The code hasn't changed since.

### What was tried
The first review looked mostly at how a page is read, so this one looked at where links are sent.
- HTML anchors, headings with no text, paragraphs and definitions that move without their section,
  new pages, folders' index pages, and 30 versions of one manual side by side.
- 20,000 random reorganizations with known answers, with repeated headings and labels, each run
  twice. No link was mended wrongly, and no second run changed anything. About 130 left a wrong link
  unreported. Of the nine that I read, one was bug 4, and in the rest two sections had the same
  heading, at once or in turn.
- 30,000 splits of random Markdown and MDX, with each mix of `--restore` and `--prune`. None panicked,
  each dry run agreed with the real one, and no second run changed anything.
- More MDX, tables and loose HTML, file modes, a very long name, and odd ways to name the folders.

### Bugs, worst first
Run `mend-links old docs`, with no options unless one is given. In the pages, these stand for:

    INSTALL   Download the archive, unpack it anywhere, and add its folder to your path.
    BILLING   Invoices go out monthly, and can be paid by card or transfer.
    ACCOUNTS  To reset a password, follow the link that we send by mail.

**1. A link to an HTML anchor is sent to whatever text came after the anchor, even if it's right.**
i.md is `[Installer](g.md#install) and [invoices](g.md#billing)` in both copies. old/g.md is:

    # Terms

    - INSTALL <a id="install"></a>
    - BILLING <a id="billing"></a>
    - ACCOUNTS <a id="accounts"></a>

In docs/, the second item has moved, with its anchor, to a new b.md, under `# Money`.
- Right: `g.md#install` stays, since its anchor and its item haven't moved, and SPEC.md says that links
  that are already right stay untouched. `g.md#billing -> b.md#billing`.
- Seen: `g.md#install -> b.md#money` and `g.md#billing -> g.md#install`. Each now leads to the other's
  item.
- A figure goes the same way. Move `<figure id="fig-1">…</figure>`, caption and all, from between two
  paragraphs of g.md to a new f.md. `[Figure 1](g.md#fig-1)` becomes `g.md#guide`, the heading that
  it used to be under, although `f.md#fig-1` exists.

**2. A link to a deleted section is mended to another section with the same heading.** i.md is
`[Server methods](api.md#methods-1)` in both copies. old/api.md is:

    # Client
    ## Methods
    ### connect
    INSTALL
    # Server
    ## Methods
    ### listen
    BILLING

docs/api.md has only the first four lines.
- Right: it's left, as leading to something that's gone. NOTES.md says that a link to a deleted section
  is left. README.md's limit is about a newly written section, and the client's was there before.
- Seen: `api.md#methods-1 -> api.md#methods`, so "Server methods" leads to the client's.
- It's the same if the two sections have the same short text, such as `## Returns` and `Nothing.`

**3. A paragraph that moves to another page gets that page's picture.** Both copies have
linux/shot.png and a different mac/shot.png. The earlier pages are:

    linux/p.md   # Linux

                 ACCOUNTS BILLING Ask us if you get stuck, or read the log first.

                 INSTALL ![The Linux installer](shot.png)

    mac/p.md     # Mac

                 Drag the icon into Applications. ![The Mac installer](shot.png)

In docs/, mac/p.md has moved to p.md, and the last paragraph of linux/p.md has moved to its end.
- Right: the Linux installer's link becomes `linux/shot.png`, as it does if the paragraph has a
  heading, or else it's left. Its words, target and sentence were only ever on linux/p.md, so
  mac/shot.png can't be what "clearly wins".
- Seen: both links become `mac/shot.png`.
- If mac/p.md stays where it is and takes the paragraph, the link shows the Mac picture, unreported.

**4. A definition that moves with its references isn't checked, if it happens to work.** Both copies
have index.md (ACCOUNTS) and an unrelated s/index.md. old/g.md is:

    # Install

    INSTALL See [the home page][home].

    # Billing

    BILLING

    [home]: index.md

In docs/, the Install section has moved to s/install.md, and the definition has gone with it.
- Right: `index.md -> ../index.md`. NOTES.md says that a link that works only by accident is mended.
  That happens if the link is inline, or if the definition is left behind and `--restore` is given.
- Seen: `Mended 0 links in 0 pages.`, and "the home page" now leads to s/index.md.
- Drift is missed too. Split a page so that `[u]: g.md#step-1` goes with its first section, and swap
  the texts of g.md's two steps. Nothing is reported, though an inline link is mended.

**5. A newly written page's links are pointed at another page's files.** Nothing has moved. Both copies
have linux/shot.png, linux/setup.md, and linux/p.md with `INSTALL ![](shot.png) [Next](setup.md)`.
docs/ adds mac/p.md, whose own picture and next page aren't there yet:

    # Mac

    Drag the icon into Applications. ![](shot.png) [Next](setup.md)

- Right: both links are left and reported, with exit code 1. They never led anywhere, and the page's
  text isn't from the earlier copy, so no destination clearly wins.
- Seen: `shot.png -> ../linux/shot.png` and `setup.md -> ../linux/setup.md`. A new page's
  `[Usage](#usage)` is sent to the Linux page's section in the same way.

**6. `--prune` removes a definition that's used in a table, if its label has a bar.** The page is the
same in both copies:

    | Type |
    |---|
    | [`a \| b`] |

    [`a | b`]: https://example.com

- Right: it stays. A bar has to be escaped in a cell, and the backslash is gone before the label is
  read. rustdoc, which has GitHub's tables, makes a link of it. The ticket says that a definition whose
  label is used on its page is never removed.
- Seen: it's removed.

**7. In MDX, an expression that begins with a comment hides all the text up to the next comment.** Run
with `--prune`, and this i.mdx in both copies:

    {/* prettier-ignore */ 1 + 2}

    See [the FAQ][faq].

    {/* end */}

    [faq]: https://example.com

- Right: `[faq]` stays, since the first expression ends on its own line. (There's no MDX compiler here,
  so that's from JavaScript's syntax.)
- Seen: `[faq] is removed`.

### For the owner to decide
Each of these follows the program's own rules or limits, but can hurt. All were seen. Unless it says
otherwise, the exit code is 0.

- **A link that's right by position is changed.** Swap the contents of 2.md and 3.md, and 1.md's
  `[Next](2.md)` becomes `3.md`, which skips a chapter. Move `{#latest}` from one release's heading to
  the next, and `c.md#latest` is rewritten to the old release. Should an id that was written by hand
  always keep its links?
- **Some paths aren't read as links, so they break with no warning.** Those are MDX's `import … from
  "./g.md"` and `require("./v.png")`, `<video poster>`, `<object data>`, `![a](v.png =100x)`, a tag
  with a slip that browsers forgive, such as `<img src="v.png", width="300">`, and all of a UTF-16
  page. README.md's limits name none of them.
- **Some text that isn't a link is rewritten.** That's `to=` on any MDX component, as in
  `<Convert from="json" to="g" />` when g.md moves, and code in Jekyll's `{% highlight %}`, from which
  `--prune` also deletes lines.
- **Text near the top can be taken for front matter**, so `--prune` removes a definition that it uses.
  That happens up to the next `---`, if the page begins with that as a rule, or if its front matter ends
  with `...`.
- **A file that was moved and edited loses its links to a new copy of the old version.** config.yml
  became s/config.yml, and its link went to test/fixture.yml.
- **Above 32 pages, boilerplate loses its definitions unreported.** Split the same "Getting help"
  section off each of 33 pages, to pages of their own. `--restore --prune` restores none of its
  definitions, and removes all 33. With 32 pages it restores them all.
- **A manual that keeps its versions side by side gets little mended.** With 30 equal versions, and the
  same ten pages moved in each, all 4,200 broken links were left, and the exit code was 1.
- **The list of candidates for a page or a section has no limit.** A page with 20 links to itself,
  replaced by 1,000 copies, gave 20 million lines in 9 seconds. With 3,000 copies it took 91 seconds
  and 14 GB. The exit code was 1.
