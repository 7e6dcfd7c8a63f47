# Notes

A *reference* is `[words][label]`, `[label][]` or `[label]`, or such an image. Its *label* names a
*definition*, such as `[label]: target`. A link's *words* are the text that a reader clicks on.

## Rules that must always hold
1. The wording that a reader sees never changes. Only the targets of links are rewritten, so math,
   comments and MDX's JavaScript never are, apart from the targets in that JavaScript's tags. The
   only other changes are the definitions that `--restore` adds, and those that `--prune` removes,
   with their blank lines.
2. A link is changed only when one destination clearly wins, and never to a place that its wording
   has left, by the four-fifths rule for drift. Otherwise it's left and reported.
3. Every changed link leads to a page and a heading that exist.
4. Relative links stay relative, and keep their style. Other links are never touched.
5. A link that's already right stays untouched, so a second run changes nothing. Nor does it report
   what was restored.
6. No writing is lost: the earlier copy is never changed, a dry run changes nothing, and a page is
   never left half written.
7. A link that's reported for having drifted is never changed, nor reported again once it's
   corrected.
8. Restoring makes links only of what were links in the earlier copy, and each leads to its own
   destination.
9. A definition is removed only with `--prune`, and never if its label is used on its page. Every
   removal is reported.

## Other rules

### Files and paths
- Hidden files and folders, node_modules and symbolic links aren't read, and count as outside DOCS.
  So does a path that leaves DOCS and comes back in by its name.
- A target with a scheme, a leading `/` or a `{` isn't relative.
- A link to a folder means its index, README or _index page. If it has none, a link to a heading in
  it is broken.
- Paths are case-sensitive. A fragment may be in any case if the anchor is in lower case.
- `#` and `#top` mean the top of whichever page they're on, even if a heading called Top has moved.
- If any file can't be read, nothing is changed. If a page can't be saved, or someone edits it during
  the run, the other pages are still mended.
- If a page's new targets would change how it reads, none of them is written. A definition that can't
  be added or removed doesn't hold up the page's other repairs.

### Reading Markdown
- Wiki links and Markdown inside an HTML block aren't links. The indented text of a MkDocs note or
  tab, or of a footnote, isn't code.
- Each address in a `srcset` is a link. A space or a comma in its new target is escaped.
- An HTML link's words are those between its tags, or else its tag's name. An image's `alt` counts as
  words, also for a link around it.
- Math is between `$$` and `$$` in one paragraph, or between single dollars on one line. The opening
  single dollar starts the line or follows a space or `(`, and has no space after it. The closing one
  has no space before it, and no letter or digit after it. A dollar that's escaped or in code is
  neither. A table's cell counts as a paragraph and a line, and an HTML block has no math. Between
  `$$` on lines of their own, a line that begins with `+`, `-` or `>` doesn't end the paragraph.

### Reading MDX
- The text between tags is Markdown, and indented text isn't code. Only `<script>`, `<style>`,
  `<textarea>` and `<pre>` hide their text, in lower case, and not if they end in `/>`.
- An expression in braces is JavaScript, blank lines and all, unless its brace is escaped, never
  closed, or in code, math, a comment, a link's target or an attribute's quotes. So is an unindented
  `import` or `export` that begins a block, up to the first blank line outside its brackets, strings
  and comments. If one of those is never closed, it's up to the first blank line.
- JavaScript has no Markdown links, definitions or headings. Its tags are read, even inside another
  tag, unless they're in a string or a comment. `href={"a.md"}` isn't a link.

### Headings and anchors
- A heading's anchor is GitHub's, or the id in its trailing braces, as in `{#id}`, `{ #id }` or
  `{: #id .wide key="a b" }`. Braces with no id, such as `{ .wide }`, are part of its words. So are
  braces in code, with several ids, or with anything in them but attributes.
- `<h1>` to `<h6>` in an HTML block are headings too, except in an .mdx page.
- Math and MDX comments count toward a page's anchors as plain text does.
- An HTML anchor's *holder* is the innermost heading, paragraph, list item, table row or HTML block
  around it that has words or a picture. In an HTML block it may be an `<li>`, `<dt>`, `<tr>`,
  `<figure>` or `<p>`. If there's none, it's the next such thing, or block of code. An anchor that a
  heading holds is another name for that heading, and goes with its section.

### Where a page or a section went
- A candidate scores the percentage of the old wording that it has, plus points for the same heading,
  name or page. It's *convincing* with half of the wording, or a quarter under the same heading. A
  section is also convincing if it's where its page went, and kept its heading or all its words. The
  heading isn't enough if it's now above half or more of another section's wording.
- Wording that more than 32 earlier sections or pages share is no evidence. Nor is wording that a
  candidate had anyway, so a deleted page isn't mended to a look-alike that was there before, and a
  section that's rewritten hasn't drifted to one.
- A page's wording includes its headings, and is scored as if all its references were links. Its
  anchors are made from what a reader sees.
- A page that's still at its address, with its title or a fifth of its wording, hasn't moved,
  whatever was split off, though a link to it may have drifted. guide.md and guide/index.md are one
  address.
- A section that lost its heading is followed to the heading that its wording is now under, or to the
  top of that page. A link to a deleted section is left, and doesn't fall back to its page.
- Text that's put under new subheadings is still under its own heading, which keeps its links.
- A heading with no text of its own goes where its subsections went. If it was renamed, and they were
  renamed or folded in too, its links may be left.
- If several earlier sections had a current one's heading, it's the one that has most in common with
  it: first the headings above it, then subsections, the very same text, the section before it and
  last its anchor. Another is followed there only if its subsections, or wording that only it had,
  went there too. Otherwise that one is gone, unless it's found elsewhere.
- A link to an HTML anchor goes where that id is still with its holder, however short: four fifths of
  the earlier holder's wording is in the current one, or the other way around. A holder that's only
  a picture is known by the file's name. Otherwise the holder's wording is followed like a section's,
  but not to another earlier anchor's holder. If both were deleted, it's left as gone.
- A heading that's replaced by an HTML anchor with its id keeps its links, and so does the reverse.

### Where a file or a folder went
- A folder goes where more than half of its files went. A file whose contents changed as it moved is
  only suggested, unless more than 32 have its name. Of many equal copies, the first 32 are listed.
- A file or a folder whose path is still in use has stayed, unless its contents are now elsewhere. It
  has then moved if another's took its place. Otherwise both places count, and only a name decides.

### Links that work, or may
- A link that works stays if any link with its words on that page rightly leads there, or if it
  reaches a file with the contents that it led to.
- A link that works only by accident is mended if it's as it was, its destination clearly went
  elsewhere, and it now reaches what used to be some other page or section. If a moved page's link
  reaches another folder than it did, or another file while the old one has changed, it's only
  reported.
- A link that leaves DOCS is mended only if an earlier link had its words and its target, and led
  inside. With new words it's only reported. It stays if a link with its words always led there.

### Drift
- A link that works and is as it was, words and target, has *drifted* if at least four fifths of the
  wording that it led to is in another section, or page, and under a fifth is where it leads. Unless
  it can be mended, it's left and reported, with each such place. A "Moved" signpost counts too. A
  section's wording is both its opening and all of it with its subsections.
- Such a link has also drifted if its section or page is gone, and it reaches what was clearly
  another. It's reported with no candidates, and never mended to a third earlier section. One that
  was rewritten in place isn't gone, even if it took in a subsection, or a neighbor that makes up
  less than half of it.
- A broken link that would be mended to a place that its wording has left "could mean several
  places": where the wording went, and then that place. One that works is reported as drifted,
  unless it reaches the wording.
- Once a drifted link has been edited, a link with its words on that page is taken for the correction
  if it reaches a candidate, or stands in its position among them in its section.

### References that lose their definitions
- A reference is read wherever a link would be. It has lost its definition if its page doesn't define
  its label, but it was a link in the earlier text that it came from. Its destination is the earlier
  definition's, judged as an inline link's would be if that had moved with the text. One that may be
  from several pages has all their destinations.
- A reference is traced by its label, its words and up to six words on each side. In its section,
  its own words are enough, or half of its sentence. A bare number or letter such as `[1]` needs
  some of its sentence, and `args[1]` is never taken for `see [1]`. Elsewhere it needs its sentence,
  or the words on one side. A copy of text that's still in place needs about five words. What's left
  over is new writing, and isn't reported.
- A label is reported on the line where it's first used without its definition, and counts as one
  link. It's spelled as in the earlier definition. If its uses have different destinations, each is
  listed. A reference is where its label is, as an inline link is where its target is.
- Two definitions have one destination if they lead to the same page or heading, or the same file
  and fragment, or have the same URL as it's written.
- A reference "now uses another definition" only if that leads somewhere other than its own
  destination. A definition that's been edited isn't reported, except for a reference that came to
  its page from one with another destination, while the page's own references still use it.
- A restored definition has its earlier label, title and style, on one line. Definitions go after a
  blank line, in order of first use, with the page's last line ending.
- A definition that the next run would take for an old link, and move, isn't added. Its label is
  reported as it would be without `--restore`.

### Pruning
- A label is also used in an image's description, in `[label][^1]` or `[label][ ]`, and in brackets
  anywhere in an MDX tag. It isn't used in another definition's title. If it's used, all of its
  definitions stay.
- Where removed definitions had blank lines on both sides, the longest run of those stays. At the
  page's start or end they all go, but a byte order mark stays. A line with just `>` isn't blank.
- An unused definition "can't be rewritten without changing the page" if its line begins a list item
  or a footnote, or if without it other text would be read differently: as code, as part of a list,
  under another number or with another anchor. It has no candidates, and its target isn't mended.
