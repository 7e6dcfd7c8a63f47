// The rule for text that has no links: math, comments, JavaScript and code, and the Markdown in an
// HTML block.
//
// - It has no links, references or definitions, apart from the tags in JavaScript and HTML.
// - Its wording counts like any other, since anchors and scores are made from that.
// - A defined label that it has in brackets counts as used, since some site may still make a link
//   of that. The exceptions are a code span and a fence, unless they're inside other such text.
//
// Math or an MDX comment may run on through later blocks, so `linkless_end` is where the latest one
// stops. Only this file gives that a new value.
part of inlines

fn Scanner.is_linkless(self) -> Bool { @at < @linkless_end }

// Begins the math whose dollars are here, or else passes them.
fn Scanner.enter_math(edit self, block_start: Int) {
  if @math.end(@text, @context.page, block_start, @at) is some(end) {
    @linkless_end = end
  } else {
    @keep(run_size(@text[@at..], '$'))
  }
}

// Begins the MDX comment that's here, or reads all of any other JavaScript.
fn Scanner.enter_script(edit self, script: Script) {
  if script.is_comment { @linkless_end = script.end } else { @read_javascript(script.end) }
}

// Apart from its tags, JavaScript is only wording.
fn Scanner.read_javascript(edit self, end: Int) {
  code = @text[..min(end, @text.size)]
  @add_labels(@text, code.size)
  for at in copy @context.syntax.scripts.tags_in(@at, code.size) {
    if at < @at { continue }
    @keep(at - @at)
    links = @pass_tag(tags.read_element(code, at, @context.syntax) else continue)
    @found.links.append(links)
  }

  @keep(code.size - @at)
}

// Reads as much of the math or the comment as is in this Markdown block. It has a scanner of its
// own, so its brackets pair with none outside it, and only its content is kept.
fn Scanner.read_math_or_comment(edit self) {
  var inner = Scanner {
    text: @text[..min(@linkless_end, @text.size)],
    at: @at,
    context: @context,
    is_literal: @is_literal,
    found: Inlines { content: replace(edit @found.content, Content {}) },
    underscores: replace(edit @underscores, []),
  }

  while inner.at < inner.text.size { inner.read_markdown() }
  @found.content = take inner.found.content
  @underscores = take inner.underscores
  @add_labels(@text, inner.at)
  @at = inner.at
}

// An HTML comment or script is read as one tag, and in MDX any tag is JavaScript. In an HTML block,
// math or a comment is read along with the rest, since a tag there loses only its links.
fn Scanner.read_tag(edit self, tag: Tag) {
  if tag.is_opaque or @context.syntax.dialect is :mdx { @add_labels(@text, tag.end) }
  has_links = not @is_linkless()
  links = @pass_tag(tag)
  if has_links { @found.links.append(links) }
}

// Returns true if any label whose brackets open in the block counts as used. They may close in a
// later one, since each line of code is a block by itself.
fn Reader.counts_every_label(self, block: Block) -> Bool {
  match block.kind {
    :code | :html => true
    :fenced | :definition(_) => block.start < @linkless_end
    :heading(_) | :paragraph => false
  }
}

// Adds each defined label whose brackets open between here and `end`, and close within `text`.
fn Scanner.add_labels(edit self, text: [u8], end: Int) {
  for at in @at..end {
    if text[at] != '[' { continue }
    rest = text[at..].first_items(link_syntax.max_label_size + 2)
    size = link_syntax.label_end(rest, 0) else continue
    label = link_syntax.key_of(rest[1..size - 1])
    if @context.defined.has(label) { @found.other_labels.push(label) }
  }
}
