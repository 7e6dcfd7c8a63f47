# mend-links

Repairs the relative links in a folder of Markdown pages after pages have moved or split. It compares
the folder with an earlier copy, works out from their shared wording where each page and headed
section went, and rewrites the links' targets in place. A link with no clear destination is left as
it is, and reported with its candidates.

Build it with `stet release -o out/mend-links`, and put out/ on your PATH.

    mend-links EARLIER DOCS              # mends the links in DOCS
    mend-links EARLIER DOCS --dry-run    # only reports

It exits with 0 if no link is left to check, 1 if some are, and 2 if it couldn't read or save a file.

## An example
In an empty folder:

```sh
mkdir -p old docs/start
install='Download the archive, unpack it anywhere, and add its folder to your path.'
billing='Invoices go out monthly, and can be paid by card or transfer.'
accounts='To reset a password, follow the link that we send by mail.'
printf '[Install](./guide.md#install)\n[FAQ](faq.md)\n' | tee old/index.md > docs/index.md
printf '# Install\n%s [Home](index.md)\n' "$install" > old/guide.md
printf '# Setting up\n%s [Home](index.md)\n' "$install" > docs/start/setup.md
printf '%s\n\n%s\n' "$billing" "$accounts" > old/faq.md
echo "$billing" > docs/billing.md
echo "$accounts" > docs/accounts.md
mend-links old docs
```
```text
docs/index.md:1: ./guide.md#install -> ./start/setup.md#setting-up
docs/index.md:2: faq.md is left: it could mean several places
    maybe billing.md
    maybe accounts.md
docs/start/setup.md:2: index.md -> ../index.md
Mended 2 links in 2 pages. Left 1 link for you to check.
```

## What it mends
- Inline links, images, reference definitions, and `href` and `src` in HTML, but nothing in code,
  comments or front matter.
- Links to pages, headings, HTML anchors and folders, and to other files if their contents are
  unchanged.
- The style is kept: a leading `./`, a missing or `.html` extension, a trailing slash, escapes, angle
  brackets, a query and a title.

Only the two folders are read, so a link that leaves DOCS can't be checked. It's reported if its
page's move upset it. To mend those too, compare two copies of the whole repository.
[NOTES.md](NOTES.md) has the finer rules.

## How far it can be trusted
**Proved**
- A link is changed only to a convincing candidate that scores at least 30 points above every other,
  and only if that's so for everything the link was found to mean. The scores, and finding what a
  link meant, are only tested.
- Wherever a relative link is resolved to a page or a heading, that page or anchor was found in DOCS.
- A link that isn't taken for relative is never changed. A broken relative link is always either
  mended or marked as left. One that works is changed only if it now reaches a place that something
  in the earlier copy clearly became.
- Putting new targets into a page keeps every byte around them.
- A dry run saves nothing. Just before a page is saved, it's read again and has to be unchanged.

**Checked on every run**
- Each new target is read back, and has to be relative and lead to the chosen place.
- Each mended page is parsed again before it's saved, and has to have the same wording, anchors and
  other links.
- The runtime allows no writing outside DOCS, so EARLIER can't be changed.

**Only tested**
- Reading Markdown, on which all of the above rely: what's a link, whether it's relative, which path
  it names, and which anchors a page has.
- That links reach the right section, that right ones stay untouched, and that a second run changes
  nothing. Generated reorganizations are compared with a model.
- Keeping a link's style, and that each decision reaches the saved page and the report.
- That a crash, a failing disk or a second run at the same time leaves each page whole. If a run is
  cut short, run it again.

It takes about 2 seconds and 150 MB to plan the repairs for 9 MB of pages, and 18 seconds and 1.3 GB
for 90 MB. Saving adds about a millisecond for each page.
