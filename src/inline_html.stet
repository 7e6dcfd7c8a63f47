// Reads HTML blocks, and the tags in any block.
part of inlines

// Divides an HTML block into its parts. `depth` is how many items, rows and figures are open.
type Divider { parts: List<Part> = [], heading_start: Position? = none, depth: Int = 0 }

// Reads an HTML block, in which Markdown's syntax is shown as it's written.
pub fn scan_html(text: [u8], start: Int, context: Context, linkless_end: Int) -> Inlines {
  var scanner = Scanner { text, at: start, context, found: Inlines { linkless_end } }
  var divider = Divider {}
  while scanner.at < text.size {
    if context.syntax.scripts.around(scanner.at) is some(script) {
      if not script.is_comment {
        scanner.read_script(script.end)
        continue
      }

      scanner.found.linkless_end = script.end
    }

    if tags.name_at(text, scanner.at) is some(name) {
      divider.pass_tag(name, is_closing: text[scanner.at + 1] == '/', scanner.found.end())
    }

    links = scanner.found.links.size
    is_linkless = scanner.at < scanner.found.linkless_end
    match text[scanner.at] {
      '<' if scanner.is_left_open() => break
      '<' => scanner.read_angle_bracket()
      '&' => scanner.read_reference()
      else => scanner.keep(1)
    }

    if is_linkless { scanner.found.links.truncate(links) }
  }

  scanner.found.parts = divider.parts + [Part { end: scanner.found.end() }]
  scanner.found
}

fn Divider.pass_tag(edit self, name: Str, is_closing: Bool, here: Position) {
  if tags.heading_level(name) is some(level) {
    if not is_closing {
      @heading_start = here
    } else if @heading_start.take() is some(start) {
      @parts.extend([Part { end: start }, Part { end: here, level }])
    }
  } else if @heading_start is none {
    is_whole = name is "li" | "dt" | "tr" | "figure"
    if is_whole {
      @depth += if is_closing { -1 } else { 1 }
    }

    if is_whole or (name == "p" and @depth <= 0) { @parts.push(Part { end: here }) }
  }
}

// Returns true if a comment, a script or the like begins here and never ends.
fn Scanner.is_left_open(edit self) -> Bool {
  closer = tags.opaque_end(@text, @at, @context.syntax) else return false
  if not @missing.has(closer) and tags.find_end(@text[@at..], closer) is none {
    @missing.add(closer)
  }

  @missing.has(closer)
}

fn Scanner.read_angle_bracket(edit self) {
  found = if @is_left_open() { none } else { tags.read(@text, @at, @context.syntax) }
  tag = found else {
    @keep(autolink_size(@text[@at..]) else 1)
    return
  }

  // In MDX, a tag is JavaScript too.
  if tag.is_opaque or @context.syntax.dialect is :mdx { @add_unread_labels(tag.end) }
  @add_tag(tag)
}

// A URL in angle brackets is shown whole, whatever brackets it has in it.
fn autolink_size(text: [u8]) -> Int? {
  size = 2 + try text[1..].find_where(c => c <= ' ' or c is '<' | '>')
  if text[size - 1] == '>' and link_syntax.has_scheme(text[1..size]) { size } else { none }
}

fn Scanner.add_tag(edit self, tag: Tag) {
  first_link = @found.links.size
  @add_attributes(tag)
  if not tag.is_opaque { @add_nested(tag, first_link) }
  @add_cues(tag)
  if is_picture(tag) { @found.pictures += 1 }
  @at = tag.end
}

fn is_picture(tag: Tag) -> Bool {
  tag.role is not :closing
    and not tag.is_opaque
    and (tag.name is "img" | "image" | "svg" or tag.attributes.any(each => each.name == "src"))
}

// Puts the links in a tag's expressions in order among its own, which begin at `first_link`.
fn Scanner.add_nested(edit self, tag: Tag, first_link: Int) {
  nested = @context.syntax.scripts.tags_in(@at + 1, tag.end)
  if nested.is_empty() { return }
  for at in nested {
    @add_attributes(tags.read_element(@text[..tag.end], at, @context.syntax) else continue)
  }

  // An unfinished tag can seem to have the attributes of the one that it's in.
  var end = 0
  for link in @found.links.split_off(first_link).sorted_by(link => link.site.start) {
    if link.site.start < end { continue }
    end = link.site.end + 1
    @found.links.push(link)
  }
}

// A link's label is its tag's `alt`, or else its name, unless `labels` finds words inside it.
fn Scanner.add_attributes(edit self, tag: Tag) {
  label = @description(tag) else "<{tag.name}>"
  for attribute in tag.attributes {
    site = attribute.value
    if attribute.name == "src" or @is_destination(attribute.name) {
      @found.links.push(Link { site, label })
    } else if attribute.name == "srcset" {
      for address in tags.srcset_addresses(@text, site) {
        @found.links.push(Link { site: address, label })
      }
    } else if attribute.name == "id" or (attribute.name == "name" and tag.name == "a") {
      id = @value_at(site).utf8_lossy()
      @found.anchors.push(Anchor { id, wording_at: @found.wording.size })
    }
  }
}

fn Scanner.add_cues(edit self, tag: Tag) {
  if @description(tag) is some(words) { @add_cue(:image(words)) }
  sites = tag.attributes.filter(each => @is_destination(each.name)).map(each => each.value.start)
  if tag.role is :opening and not sites.is_empty() { @add_cue(:opening(tag.name, sites)) }
  if tag.role is :closing { @add_cue(:closing(tag.name)) }
}

// Returns true if the attribute says where the words inside its element lead.
fn Scanner.is_destination(self, attribute: Str) -> Bool {
  attribute == "href" or (attribute == "to" and @context.syntax.dialect is :mdx)
}

fn Scanner.description(self, tag: Tag) -> Text? {
  alt = try tag.attributes.first_where(attribute => attribute.name == "alt")
  words = link_syntax.label_key(@value_at(alt.value))
  if words.is_empty() { none } else { words }
}

fn Scanner.value_at(self, site: Site) -> List<u8> {
  link_syntax.unescape(@text[site.start..site.end], site.wrapping)
}
