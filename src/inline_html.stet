// Reads HTML blocks, and the tags in any block.
part of inlines

// Divides an HTML block into its parts. `depth` is how many items, rows and figures are open.
type Divider { parts: List<Part> = [], heading_start: Position? = none, depth: Int = 0 }

// Reads an HTML block, in which Markdown's syntax is shown as it's written.
fn Scanner.read_html_block(edit self) {
  var divider = Divider {}
  while @at < @text.size {
    if @context.syntax.scripts.around(@at) is some(script) {
      @enter_script(script)
      if not script.is_comment { continue }
    }

    if tags.name_at(@text, @at) is some(name) {
      divider.pass_tag(name, is_closing: @text[@at + 1] == '/', @found.end())
    }

    match copy @text[@at] {
      '<' if @is_left_open() => break
      '<' => @read_angle_bracket()
      '&' => @read_entity()
      else => @keep(1)
    }
  }

  @found.parts = divider.parts + [Part { end: @found.end() }]
}

fn Divider.pass_tag(edit self, name: Str, is_closing: Bool, here: Position) {
  if tags.heading_level(name) is some(level) {
    if not is_closing {
      @heading_start = here
    } else if @heading_start.take() is some(start) {
      @parts.extend([Part { end: start }, Part { end: here, level }])
    }
  } else if @heading_start is none {
    is_whole = name is "li" | "dt" | "tr" | "figure"
    if is_whole {
      @depth += if is_closing { -1 } else { 1 }
    }

    if is_whole or (name == "p" and @depth <= 0) { @parts.push(Part { end: here }) }
  }
}

// Returns true if a comment, a script or the like begins here and never ends.
fn Scanner.is_left_open(edit self) -> Bool {
  closer = tags.opaque_end(@text, @at, @context.syntax) else return false
  if not @missing.has(closer) and tags.find_end(@text[@at..], closer) is none {
    @missing.add(closer)
  }

  @missing.has(closer)
}

fn Scanner.read_angle_bracket(edit self) {
  found = if @is_left_open() { none } else { tags.read(@text, @at, @context.syntax) }
  tag = found else {
    @keep(autolink_size(@text[@at..]) else 1)
    return
  }

  @read_tag(tag)
}

// A URL in angle brackets is shown whole, whatever brackets it has in it.
fn autolink_size(text: [u8]) -> Int? {
  size = 2 + try text[1..].find_where(c => c <= ' ' or c is '<' | '>')
  if text[size - 1] == '>' and link_syntax.has_scheme(text[1..size]) { size } else { none }
}

// Moves past the tag, and returns its links.
fn Scanner.pass_tag(edit self, tag: Tag) -> List<Link> {
  var links = @read_attributes(tag)
  if not tag.is_opaque { @add_nested(tag, edit links) }
  @add_cues(tag)
  if is_picture(tag) { @found.content.pictures += 1 }
  @at = tag.end
  links
}

fn is_picture(tag: Tag) -> Bool {
  tag.role is not :closing
    and not tag.is_opaque
    and (tag.name is "img" | "image" | "svg" or tag.attributes.any(each => each.name == "src"))
}

// Puts the links in a tag's expressions in order among its own `links`.
fn Scanner.add_nested(edit self, tag: Tag, edit links: List<Link>) {
  nested = @context.syntax.scripts.tags_in(@at + 1, tag.end)
  if nested.is_empty() { return }
  for at in nested {
    inner = tags.read_element(@text[..tag.end], at, @context.syntax) else continue
    links.append(@read_attributes(inner))
  }

  // An unfinished tag can seem to have the attributes of the one that it's in.
  var end = 0
  for link in replace(edit links, []).sorted_by(link => link.site.start) {
    if link.site.start < end { continue }
    end = link.site.end + 1
    links.push(link)
  }
}

// Adds the tag's anchors, and returns its links. A link's words are its tag's `alt`, or else its
// name, unless `link_words` finds some inside it.
fn Scanner.read_attributes(edit self, tag: Tag) -> List<Link> {
  var links = List<Link>()
  words = @description(tag) else "<{tag.name}>"
  for attribute in tag.attributes {
    site = attribute.value
    if attribute.name == "src" or @is_destination(attribute.name) {
      links.push(Link { site, words })
    } else if attribute.name == "srcset" {
      for address in tags.srcset_addresses(@text, site) {
        links.push(Link { site: address, words })
      }
    } else if attribute.name == "id" or (attribute.name == "name" and tag.name == "a") {
      id = @value_at(site).utf8_lossy()
      @found.content.anchors.push(Anchor { id, wording_at: @found.content.wording.size })
    }
  }

  links
}

fn Scanner.add_cues(edit self, tag: Tag) {
  if @description(tag) is some(words) { @add_cue(:image(words)) }
  sites = tag.attributes.filter(each => @is_destination(each.name)).map(each => each.value.start)
  if tag.role is :opening and not sites.is_empty() { @add_cue(:opening(tag.name, sites)) }
  if tag.role is :closing { @add_cue(:closing(tag.name)) }
}

// Returns true if the attribute says where the words inside its element lead.
fn Scanner.is_destination(self, attribute: Str) -> Bool {
  attribute == "href" or (attribute == "to" and @context.syntax.dialect is :mdx)
}

fn Scanner.description(self, tag: Tag) -> Text? {
  alt = try tag.attributes.first_where(attribute => attribute.name == "alt")
  words = link_syntax.key_of(@value_at(alt.value))
  if words.is_empty() { none } else { words }
}

fn Scanner.value_at(self, site: Site) -> List<u8> {
  link_syntax.unescape(@text[site.start..site.end], site.wrapping)
}
