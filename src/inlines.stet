// Separates a block's wording from its links.
part inline_html, linkless

import ./blocks { Block, Layout }
import ./link_syntax { Link, Site }
import ./markup { code_span_end, is_escape, run_size }
import ./math
import ./references { Definition, Reference }
import ./scripts { Script }
import ./tags { Syntax, Tag }

// An id that an HTML tag gives to the place at `wording_at` in the wording.
pub data Anchor { id: Text, wording_at: Int }

// Something at `wording_at` in the wording that bears on a link's words, but isn't among them.
pub data Cue { wording_at: Int, kind: CueKind }

pub type CueKind =
  | opening(name: Text, sites: List<Int>)  // a tag with links, and where their targets begin
  | closing(name: Text)
  | image(description: Text)

// How much of each of these comes before some point in a block.
pub data Position { wording: Int = 0, anchors: Int = 0, links: Int = 0, pictures: Int = 0 }

// A stretch of an HTML block, such as a list item or a row, which stops at `end`. It has a `level`
// if it's an element from `<h1>` to `<h6>`.
pub data Part { end: Position, level: Int? = none }

// What a block has besides its links. `wording` keeps some markup, but only as punctuation that no
// anchor or word would include. It has each reference as if it were a link, so that losing or
// restoring a definition moves no score.
pub data Content { wording: List<u8> = [], anchors: List<Anchor> = [], pictures: Int = 0 }

pub data Inlines {
  content: Content = Content {},
  links: List<Link> = [],
  references: List<Reference> = [],
  other_labels: List<Text> = [],  // in use, but not by any of `references`
  parts: List<Part> = [],         // only in an HTML block
  cues: List<Cue> = [],
  definition: Definition? = none,  // if the block is one, and it counts
}

fn Inlines.end(self) -> Position {
  Position {
    wording: @content.wording.size,
    anchors: @content.anchors.size,
    links: @links.size,
    pictures: @content.pictures,
  }
}

// Returns the content and the links between two points.
pub fn Inlines.excerpt(self, start: Position, end: Position) -> Inlines {
  anchors = @content.anchors[start.anchors..end.anchors].map(anchor => Anchor {
    ..anchor,
    wording_at: anchor.wording_at - start.wording,
  })

  Inlines {
    content: Content {
      wording: @content.wording[start.wording..end.wording],
      anchors,
      pictures: end.pictures - start.pictures,
    },
    links: @links[start.links..end.links],
  }
}

// A `[` or `![` that hasn't been closed. What's inside begins at `at`, and at `wording_at` in the
// wording, after `cues` of the cues.
type Opener { at: Int, wording_at: Int, cues: Int, is_image: Bool }

// What has to be known of the whole page to read one of its blocks.
type Context {
  page: [u8],
  text: [u8],  // with the markers of quotes and lists blanked out
  syntax: read Syntax,
  defined: Set<Text>,  // the labels of its definitions
}

// Reads a page's blocks, in order.
pub type Reader { context: Context, linkless_end: Int = 0 }

// Every character that may begin something other than plain text.
const special_characters = ascii_set("\\`<&_[]!$\{")

// Reads one block, which runs to the end of `text`.
type Scanner {
  text: [u8],
  at: Int,
  context: read Context,
  linkless_end: Int = 0,
  is_literal: Bool = false,
  found: Inlines = Inlines {},
  openers: List<Opener> = [],
  last_link_at: Int = 0,        // Links don't nest, so no `[` before this can begin one.
  loose_label_at: Int? = none,  // The label of the latest reference, if that has no definition.
  underscores: List<Int> = [],  // Where in the wording an emphasis may have begun.
  missing: Set<Text> = Set(),   // The closers, such as `-->`, that the rest of the text lacks.
  math: math.Finder = math.Finder(),
}

pub fn Reader.new(page: [u8], layout: Layout) -> Reader {
  var defined = Set<Text>()
  for block in layout.blocks {
    if block.kind is :definition(definition) { defined.add(definition.label) }
  }

  Reader { context: Context { page, text: layout.text, syntax: layout.syntax, defined } }
}

// Reads the next block. Code is shown as it's written, so it isn't given any content here.
pub fn Reader.read(edit self, block: Block) -> Inlines {
  // Fences are many of a manual's lines, and have nothing to scan for.
  if block.kind is :fenced and not @counts_every_label(block) { return Inlines {} }

  var scanner = @scanner_for(block)
  if @counts_every_label(block) { scanner.add_labels(@context.text, block.end) }
  match block.kind {
    :heading(_) | :paragraph => scanner.read_markdown_block()
    :html => scanner.read_html_block()
    :definition(parsed) if not scanner.is_linkless() =>
      scanner.found.definition = Definition(scanner.text, block.start, parsed)
    :definition(_) | :code | :fenced => {}
  }

  @linkless_end = scanner.linkless_end
  scanner.found
}

// Returns the next block's wording as a reader sees it, with any reference that has no definition
// as it's written. This doesn't move past the block.
pub fn Reader.literal_wording(self, block: Block) -> List<u8> {
  var scanner = @scanner_for(block)
  scanner.is_literal = true
  scanner.read_markdown_block()
  scanner.found.content.wording
}

fn Reader.scanner_for(self, block: Block) -> Scanner {
  Scanner {
    text: @context.text[..block.end],
    at: block.start,
    context: @context,
    linkless_end: @linkless_end,
  }
}

fn Scanner.read_markdown_block(edit self) {
  start = @at
  while @at < @text.size {
    if @is_linkless() {
      @read_math_or_comment()
    } else if @context.syntax.scripts.around(@at) is some(script) {
      @enter_script(script)
    } else if @text[@at] == '$' {
      @enter_math(start)
    } else {
      @read_markdown()
    }
  }
}

fn Scanner.read_markdown(edit self) {
  match @text[@at] {
    '\\' if is_escape(@text, @at) => {
      @at += 1
      @keep(1)
    }
    '`' => @read_code_span()
    '<' => @read_angle_bracket()
    '&' => @read_entity()
    '_' => @read_underscores()
    '[' => @open_bracket(is_image: false)
    '!' if @text.get(@at + 1) == '[' => @open_bracket(is_image: true)
    ']' => @close_bracket()
    else => @keep(1 + @text[@at + 1..].find_in_or_end(special_characters))
  }
}

fn Scanner.keep(edit self, size: Int) {
  @found.content.wording.extend(@text[@at..@at + size])
  @at += size
}

fn Scanner.read_code_span(edit self) {
  ticks = run_size(@text[@at..], '`')
  if code_span_end(@text, @at) is some(end) {
    @found.content.wording.extend(@text[@at + ticks..end - ticks].trim())
    @at = end
  } else {
    @keep(ticks)
  }
}

fn Scanner.add_cue(edit self, kind: CueKind) {
  @found.cues.push(Cue { wording_at: @found.content.wording.size, kind })
}

fn Scanner.read_entity(edit self) {
  if link_syntax.entity(@text, @at) is some((character, end)) {
    @found.content.wording.extend(character)
    @at = end
  } else {
    @keep(1)
  }
}

// An anchor keeps the underscores of snake_case but not those of _emphasis_, which become stars.
fn Scanner.read_underscores(edit self) {
  size = run_size(@text[@at..], '_')
  before = @text.get(@at - 1) else ' '
  after = @text.get(@at + size) else ' '
  for _ in 0..size {
    here = @found.content.wording.size
    @keep(1)
    if before.is_space() or is_in_word(after) {
      if not is_in_word(before) and not after.is_space() { @underscores.push(here) }
    } else if @underscores.pop() is some(opening) {
      @found.content.wording[opening] = '*'
      @found.content.wording[here] = '*'
    }
  }
}

fn is_in_word(c: u8) -> Bool { c.is_letter() or c.is_digit() or c > 127 }

fn Scanner.open_bracket(edit self, is_image: Bool) {
  @keep(if is_image { 2 } else { 1 })
  @openers.push(Opener {
    at: @at,
    wording_at: @found.content.wording.size,
    cues: @found.cues.size,
    is_image,
  })
}

fn Scanner.close_bracket(edit self) {
  close = @at
  @keep(1)
  opener = @openers.pop() else return
  if not opener.is_image and opener.at < @last_link_at { return }

  if link_syntax.inline_target(@text, @at) is some((site, end)) {
    @found.links.push(Link { site, words: @words_from(opener) })
    @at = end
    if opener.is_image { @hide_description(opener) } else { @last_link_at = opener.at }
    return
  }

  label = label_of(@text, opener.at, close)
  if label is some(found) and @context.defined.has(found.key) {
    @add_reference(opener, found, is_hidden: opener.is_image)
    @at = found.end
    if not opener.is_image { @last_link_at = opener.at }
  } else if opener.at == @loose_label_at {
    // A link would have skipped this, but it had to be read, since it might have begun another.
    if @may_hide(opener) { @hide_from(opener.wording_at - 1, opener.cues) }
  } else if label is some(found) {
    @add_reference(opener, found, is_hidden: opener.is_image and @may_hide(opener))
    if found.end > @at { @loose_label_at = @at + 1 }
  } else if label_of(@text[..@at], opener.at, close) is some(own) {
    // The brackets that follow aren't a label, as in `[a][^1]`, so some sites make a link of this.
    @found.other_labels.push(own.key)
  }
}

fn Scanner.add_reference(edit self, opener: Opener, label: Label, is_hidden: Bool) {
  inside = @found.content.wording[opener.wording_at..@found.content.wording.size - 1]
  words = copy inside.first_items(references.reach)
  if is_hidden { @hide_description(opener) }
  @found.references.push(Reference {
    label: label.key,
    at: label.at,
    words,
    is_full: label.at != opener.at,
    is_image: opener.is_image,
    start: opener.wording_at - if opener.is_image { 2 } else { 1 },
    end: @found.content.wording.size,
  })
}

// An anchor inside a reference with no definition is a real one, so its place has to be kept.
fn Scanner.may_hide(self, opener: Opener) -> Bool {
  not @is_literal and (@found.content.anchors.last()?.wording_at else 0) < opener.wording_at
}

// An image's description isn't shown, so it isn't part of a heading's anchor.
fn Scanner.hide_description(edit self, opener: Opener) {
  description = @words_from(opener)
  @hide_from(opener.wording_at, opener.cues)
  @add_cue(:image(description))
  @found.content.pictures += 1
  while @found.content.anchors.last() is some(last) and last.wording_at >= opener.wording_at {
    _ = @found.content.anchors.pop()
  }
}

// Drops the wording from `start` on, and all but the first `cues` of the cues.
fn Scanner.hide_from(edit self, start: Int, cues: Int) {
  @found.content.wording.truncate(start)
  @found.cues.truncate(cues)
  while @underscores.last() is some(at) and at >= start { _ = @underscores.pop() }
  while @found.references.last() is some(last) and last.start >= start {
    @found.other_labels.push(last.label)
    _ = @found.references.pop()
  }
}

// Returns the words between the brackets that have just closed. A link's include its images'.
fn Scanner.words_from(self, opener: Opener) -> Text {
  var words = copy @found.content.wording[opener.wording_at..@found.content.wording.size - 1]
  for cue in @found.cues[opener.cues..] {
    if not opener.is_image and cue.kind is :image(description) { words.extend(" {description}") }
  }

  link_syntax.key_of(words)
}

// A reference's label, which begins at `at`. The reference stops at `end`.
type Label { key: Text, at: Int, end: Int }

// Reads the `[text][label]`, `[label][]` or `[label]` whose first brackets are around
// `start..close`, unless nothing could define its label.
fn label_of(text: [u8], start: Int, close: Int) -> Label? {
  end = link_syntax.label_end(text, close + 1) else (close + 1)
  (at, label_close) = if end > close + 3 { (close + 2, end - 1) } else { (start, close) }
  if label_close - at > link_syntax.max_label_size { return none }
  if link_syntax.label_end(text[..label_close + 1], at - 1) != label_close + 1 { return none }
  key = link_syntax.key_of(text[at..label_close])
  if link_syntax.is_definable(key) { Label { key, at, end } } else { none }
}
