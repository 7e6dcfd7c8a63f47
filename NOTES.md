# Notes

## Open questions
- **Is a link that still works always "already right"?** Here it isn't. After two pages swap names,
  or a page moves beside another README.md, a link can work and reach the wrong page. It's changed
  only if it's as it was in the earlier copy, its destination clearly went elsewhere, and it now
  reaches what used to be some other page or section. In any lesser doubt it stays.
- **Which formats are pages?** SPEC.md names none. Here they're Markdown, with GitHub's anchors.

## Rules that must always hold
1. What a reader sees never changes. Nothing but the targets of links is rewritten.
2. A link is changed only when one destination clearly wins. Otherwise it's left and reported.
3. Every changed link leads to a page and a heading that exist.
4. Relative links stay relative, and keep their style. Other links are never touched.
5. A link that's already right stays untouched, so a second run changes nothing.
6. No writing is lost: the earlier copy is never changed, a dry run changes nothing, and a page is
   never left half written.
