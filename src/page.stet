// A page as the rest of the program sees it: sections, with their wording, anchors and links.
import unicode
import ./blocks { Block }
import ./heading_ids
import ./holders { Extent, Holder }
import ./inlines { Inlines, Position }
import ./link_syntax { Link }
import ./link_words
import ./names { Dialect }
import ./references { Definition, Paragraph, Reference }
import ./sections { Section, set_parents }
import ./wording { has_words }

// `anchors` gives the position of the section that each anchor leads to.
pub data Page {
  bytes: List<u8>,
  dialect: Dialect,
  sections: List<Section>,
  anchors: Map<Text, Int>,
  paragraphs: List<Paragraph>,         // only those with references
  definitions: Map<Text, Definition>,  // the first for each label, which is the one that counts
  repeats: List<Definition>,           // the later ones
  other_labels: List<Text>,            // used outside `paragraphs`, as in text that isn't read
}

type Builder {
  sections: List<Section> = [],
  section: Section = Section {},  // the one that's being read
  holders: List<Holder> = [],     // in that, beginning with its heading
  slug_uses: Map<Text, Int> = Map(),
  link_words: link_words.Reader = link_words.Reader(),
  paragraphs: List<Paragraph> = [],
  definitions: Map<Text, Definition> = Map(),
  repeats: List<Definition> = [],
  other_labels: List<Text> = [],
}

pub fn parse(take bytes: List<u8>, dialect: Dialect) -> Page {
  claim result.bytes == old bytes

  layout = blocks.parse(bytes, dialect)
  var reader = inlines.Reader(bytes, layout), builder = Builder {}
  for at, block in layout.blocks {
    if not block.continues(layout.blocks.get(at - 1)) { builder.begin_holder(block) }
    builder.add_block(block, layout.text, edit reader)
  }

  _ = builder.end_section()
  var sections = take builder.sections
  set_link_words(edit sections, builder.link_words)
  set_parents(edit sections)
  anchors = index_anchors(edit sections)
  Page {
    bytes,
    dialect,
    sections,
    anchors,
    paragraphs: take builder.paragraphs,
    definitions: take builder.definitions,
    repeats: take builder.repeats,
    other_labels: take builder.other_labels,
  }
}

// The page's first heading, in the form of an anchor.
pub fn Page.title(self) -> Str {
  @sections.first_where(section => section.kind is :heading(_))?.title else ""
}

// Returns the links in the page's order, which isn't its sections' if any is an HTML anchor's.
pub fn Page.links(self) -> List<Link> {
  @sections.flat_map(section => section.links).sorted_by(link => link.site.start)
}

pub fn Page.references(self) -> List<Reference> { @paragraphs.flat_map(each => each.references) }

pub fn Page.used_labels(self) -> Set<Text> {
  Set.of(@references().map(each => each.label) + @other_labels)
}

// Returns the definitions in order, even those that repeat a label.
pub fn Page.all_definitions(self) -> List<Definition> {
  (@definitions.values() + @repeats).sorted_by(each => each.start)
}

// Returns the target of one of this page's links, as it's written.
pub fn Page.written(self, link: Link) -> [u8] { @bytes[link.site.start..link.site.end] }

// Returns one of this page's definitions, as it would be written on one line.
pub fn Page.line_of(self, definition: Definition) -> List<u8> {
  concat([definition.head, @written(definition.link), definition.tail])
}

pub fn Page.url(self, link: Link) -> List<u8> {
  link_syntax.unescape(@written(link), link.site.wrapping)
}

fn Builder.add_block(edit self, block: Block, text: [u8], edit reader: inlines.Reader) {
  shown: List<u8> = if block.kind is :heading(_) { reader.literal_wording(block) } else { [] }
  found = reader.read(block)
  @link_words.add(found)
  @other_labels.extend(found.other_labels)
  match block.kind {
    :heading(level) => {
      has_id = @add_heading(level, found, shown, ends_in_code: text[..block.end].ends_with("`"))
      @add_references(found, "", makes_anchor: not has_id)
    }
    :paragraph => {
      above: Text = @section.body.last_bytes(references.reach)
      @add_text(found)
      @add_references(found, above, makes_anchor: false)
    }
    :html => @add_html(block, found)
    :code | :fenced => @add_wording(text[block.start..block.end])
    :definition(_) => if take found.definition is some(definition) { @add_definition(definition) }
  }
}

fn Builder.add_references(edit self, found: Inlines, above: Str, makes_anchor: Bool) {
  if found.references.is_empty() { return }
  @paragraphs.push(Paragraph {
    section: @sections.size,
    above,
    wording: found.content.wording,
    references: found.references,
    makes_anchor,
  })
}

fn Builder.add_definition(edit self, take definition: Definition) {
  @section.links.push(definition.link)
  if @definitions.has(definition.label()) {
    @repeats.push(definition)
  } else {
    @definitions[definition.label()] = definition
  }
}

fn Builder.begin_holder(edit self, block: Block) {
  start = Extent {
    body: @section.body.size,
    links: @section.links.size,
    paragraphs: @paragraphs.size,
  }

  @holders.push(Holder { start, group: block.item else block.start })
}

fn Builder.add_wording(edit self, wording: [u8]) {
  text = wording.utf8_lossy()
  @section.body.add("{text}\n")
  edit holder = @holders[@holders.size - 1]
  holder.has_content = holder.has_content or has_words(text)
}

fn Builder.add_text(edit self, found: Inlines) {
  @add_wording(found.content.wording)
  @section.links.extend(found.links)
  edit holder = @holders[@holders.size - 1]
  holder.has_content = holder.has_content or found.content.pictures > 0
  holder.ids.extend(found.content.anchors.map(anchor => anchor.id))
}

fn Builder.add_html(edit self, block: Block, found: Inlines) {
  var at = Position {}
  for each in found.parts {
    inside = found.excerpt(at, each.end)
    @begin_holder(block)
    if each.level is some(level) {
      _ = @add_heading(level, inside, inside.content.wording, ends_in_code: false)
    } else {
      @add_text(inside)
    }

    at = each.end
  }
}

// Ends the section that's being read. If a heading comes next, `below` is its holder, and this
// returns the HTML anchors above it that are other names for it.
fn Builder.end_section(edit self, below: Holder? = none) -> List<Text> {
  var held = replace(edit @holders, [])
  if below is some(heading) { held.push(heading) }
  holders.pass_on_bare_anchors(edit held)
  ids: List<Text> = if below is not none and held.pop() is some(heading) { heading.ids } else { [] }

  var section = replace(edit @section, Section {})
  if section.kind is :heading(_) {
    section.ids.append(replace(edit held[0].ids, []))
    section.anchors.extend(section.ids)
  }

  @sections.append(holders.split_off(section, held, edit @paragraphs))
  ids
}

// The anchor is made from `shown`, which is the wording as a reader sees it. Returns true if the
// heading has an id of its own instead.
fn Builder.add_heading(
  edit self,
  level: Int,
  found: Inlines,
  shown: [u8],
  ends_in_code: Bool,
) -> Bool {
  wording = found.content.wording.utf8_lossy()
  custom = if ends_in_code { none } else { heading_ids.split(wording) }
  heading: Str = custom?.0 else wording
  title = if custom is some((_, id)) { "{id}" } else { slug(shown.utf8_lossy()) }
  anchors: List<Text> = [if custom is none { @numbered(title) } else { title }]

  own = @holders.pop() else panic("each block begins a holder")
  above = @end_section(Holder { ..own, has_content: true })
  ids = found.content.anchors.map(anchor => anchor.id) + above
  @section = Section { kind: :heading(level), title, anchors, ids, heading, links: found.links }
  start = Extent { paragraphs: @paragraphs.size }
  @holders = [Holder { start, group: own.group, has_content: true }]
  custom is not none
}

// Returns the anchor that GitHub gives to a heading.
fn slug(heading: Str) -> Text {
  var anchor = ""
  for c in unicode.lower(heading).chars {
    if c == ' ' { anchor.push('-') } else if c == '-' or is_kept_in_slug(c) { anchor.push_char(c) }
  }

  anchor
}

fn is_kept_in_slug(c: Char) -> Bool {
  unicode.is_letter(c)
    or unicode.category(c) is :nonspacing_mark | :spacing_mark | :enclosing_mark | :decimal_number
      | :letter_number | :connector_punctuation
}

// A repeated heading's anchors are `usage`, `usage-1`, `usage-2` and so on.
fn Builder.numbered(edit self, title: Str) -> Text {
  var anchor = "{title}"
  while @slug_uses.has(anchor) {
    @slug_uses.increment(title)
    anchor = "{title}-{@slug_uses.get(title) else panic("it was just counted")}"
  }

  @slug_uses[anchor] = 0
  anchor
}

fn set_link_words(edit sections: List<Section>, found: link_words.Reader) {
  for edit section in sections {
    for edit link in section.links { link.words = found.words_for(link.site.start) else continue }
  }
}

// A browser goes to the first place that has an anchor, so any later section loses it.
fn index_anchors(edit sections: List<Section>) -> Map<Text, Int> {
  var anchors = Map<Text, Int>()
  for at in 0..sections.size {
    var own = List<Text>()
    for anchor in sections[at].anchors {
      if anchor.is_empty() or anchors.has(anchor) { continue }
      anchors[anchor] = at
      own.push(anchor)
    }

    sections[at].anchors = own
  }

  anchors
}
