// Splits a Markdown page into blocks, by CommonMark's rules and GitHub's for tables and footnotes.
// This decides which text can hold links, and which is code that only looks as if it did.
import ./line_starts { Fence, heading_level, is_rule, opening_fence }
import ./link_syntax { ParsedDefinition }
import ./markup { blanks, run_size, spaces }
import ./names { Dialect }
import ./scripts { Script }
import ./tags { Syntax }

pub type Kind =
  | paragraph
  | heading(level: Int)
  | code    // an indented line, or front matter
  | fenced  // a line inside a fence
  | html
  | definition(ParsedDefinition)

pub data Block {
  kind: Kind,
  start: Int,
  end: Int,
  depth: Int,                   // how many quotes and list items it's inside
  item: Int?,                   // where the list item that it's right inside begins
  is_later_cell: Bool = false,  // it's in the same table row as the block before it
}

// Returns true if the block is more of the table row or the code that's just above it.
pub fn Block.continues(self, above: Block?) -> Bool {
  @is_later_cell or (@kind is :code | :fenced and above?.kind == @kind)
}

// `text` is the page with its quote and list markers blanked out. So a block that spans several
// lines is one slice of it, and every offset is also an offset in the page. `numbers` are those
// that a reader sees on the items of ordered lists.
pub data Layout { text: List<u8>, blocks: List<Block>, numbers: List<Int>, syntax: Syntax }

// All that a page shows, before its inline markup is read: each block's kind, depth and text.
pub data Shape { blocks: List<(Kind, Int, List<u8>)>, numbers: List<Int> }

type Container = quote | item(width: Int, number: Int?, start: Int)

// What the next line may continue.
type Open = nothing | paragraph | table | empty_item | fence(Fence) | html(tags.BlockEnd)

type Parser {
  text: List<u8>,
  syntax: Syntax,
  blocks: List<Block> = [],
  numbers: List<Int> = [],
  containers: List<Container> = [],
  open: Open = :nothing,
}

// The unread part of a line. `column` is that of `at`, and `margin` is where its container begins.
type Line { at: Int, end: Int, dialect: Dialect, column: Int = 0, margin: Int = 0 }

const code_indent = 4

pub fn parse(page: [u8], dialect: Dialect = :markdown) -> Layout {
  var parser = Parser { text: copy page, syntax: Syntax { dialect } }
  var at = if page.starts_with("\u{feff}") { 3 } else { 0 }
  if front_matter_size(page[at..]) is some(size) {
    parser.add(:code, at, at + size)
    at += size
  }

  while at < page.size {
    end = at + page[at..].find_or_end('\n')
    parser.read_line(Line { at, end: at + page[at..end].trim_end().size, dialect })
    at = end + 1
  }

  parser.close_paragraph()
  Layout {
    text: parser.text,
    blocks: parser.blocks,
    numbers: parser.numbers,
    syntax: parser.syntax,
  }
}

pub fn shape_of(page: [u8], dialect: Dialect) -> Shape {
  layout = parse(page, dialect)
  shown = layout.blocks.filter_map(block => {
    if block.kind is :definition(_) { return none }
    (block.kind, block.depth, copy layout.text[block.start..block.end].trim_end())
  })

  Shape { blocks: shown, numbers: layout.numbers }
}

fn front_matter_size(page: [u8]) -> Int? {
  (first, rest) = page.cut('\n')
  marker = first.trim_end()
  if marker != "---".bytes and marker != "+++".bytes { return none }

  var size = first.size
  for line in (try rest).split('\n') {
    size += 1 + line.size
    if line.trim_end() == marker { return size }
  }

  none
}

fn Line.indent(self) -> Int { @column - @margin }

fn Line.is_blank(self) -> Bool { @at == @end }

fn Line.is_code(self) -> Bool { @dialect is :markdown and @indent() >= code_indent }

fn Line.skip_blanks(edit self, text: [u8]) {
  while @at < @end and blanks.has(text[@at]) {
    @column += if text[@at] == '\t' { 4 - @column % 4 } else { 1 }
    @at += 1
  }
}

// Blanks out a container's marker, and moves the margin past it and one space.
fn Line.skip_marker(edit self, edit text: List<u8>, size: Int) {
  for at in @at..@at + size { text[at] = ' ' }
  marker_end = @column + size
  @skip_blanks(text)
  @margin = min(marker_end + 1, @column)
}

fn Parser.add(edit self, kind: Kind, start: Int, end: Int) {
  item = if @containers.last() is some(:item(_, _, at)) { some(at) } else { none }
  @blocks.push(Block { kind, start, end, depth: @containers.size, item })
}

fn Parser.read_line(edit self, whole: Line) {
  var line = whole
  line.skip_blanks(@text)
  depth = @continue_containers(edit line)
  is_inside = depth == @containers.size
  if @syntax.scripts.around(whole.at - 1) is some(script) {
    if not script.is_comment {
      @continue_script(line)
      return
    }

    if script.end <= line.end { @end_comment(script) }
  }

  if is_inside and @open is :fence(fence) {
    @continue_fence(line, fence)
    return
  }

  if is_inside and @open is :html(ending) {
    @continue_html(line, copy ending)
    return
  }

  if is_inside and @open is :paragraph and @underline_paragraph(line) { return }

  opened = @open_containers(edit line, depth, interrupts: is_inside and @open is :paragraph)
  if line.dialect is :mdx and not line.is_blank() { @find_scripts(line) }
  if opened.is_empty() and @open is :paragraph and not @ends_paragraph(line) {
    // This holds even if the line leaves out its containers' markers.
    @blocks[@blocks.size - 1].end = line.end
    return
  }

  @close_paragraph()
  is_row = is_inside and opened.is_empty() and @open is :table and not @ends_paragraph(line)
  @containers.truncate(depth)
  @containers.extend(opened)
  if is_row {
    @add_cells(line.at, line.end)
  } else if line.is_blank() {
    @open = if opened.last() is some(:item(_, _, _)) { :empty_item } else { :nothing }
  } else {
    @begin_block(line)
  }
}

// Returns how many of the open containers the line stays in.
fn Parser.continue_containers(edit self, edit line: Line) -> Int {
  for depth in 0..@containers.size {
    match @containers[depth] {
      :quote => {
        if line.is_blank() or line.is_code() or @text[line.at] != '>' { return depth }
        line.skip_marker(edit @text, 1)
      }
      :item(_, _, _) if line.is_blank() => {
        if @open is :empty_item and depth == @containers.size - 1 { return depth }
      }
      :item(width, _, _) => {
        if line.indent() < width { return depth }
        line.margin += width
      }
    }
  }

  @containers.size
}

// The line stays in `depth` of the open containers.
fn Parser.open_containers(
  edit self,
  edit line: Line,
  depth: Int,
  interrupts: Bool,
) -> List<Container> {
  var opened = List<Container>(), previous: u8? = none
  while not line.is_blank() and not line.is_code() {
    // If `- - - a` isn't a rule then nor is `- - a`, so a long line is only tested once.
    marker = @text[line.at]
    if marker != previous and is_rule(@text[line.at..line.end]) { break }
    previous = marker
    if marker == '>' {
      line.skip_marker(edit @text, 1)
      opened.push(:quote)
      continue
    }

    if line_starts.footnote_marker_size(@text[line.at..line.end]) is some(length) {
      line.skip_marker(edit @text, length)
      line.margin = line.column
      opened.push(:item(code_indent, none, line.at))
      continue
    }

    size = line_starts.list_marker_size(@text[line.at..line.end], interrupts and opened.is_empty())
      else break
    above = if opened.is_empty() { @containers.get(depth) } else { none }
    number = item_number(@text[line.at..line.at + size - 1], above)
    if number is some(shown) { @numbers.push(shown) }

    outer_margin = line.margin
    marker_end = line.column + size
    line.skip_marker(edit @text, size)
    is_padded = not line.is_blank() and not line.is_code()
    line.margin = if is_padded { line.column } else { marker_end + 1 }
    opened.push(:item(line.margin - outer_margin, number, line.at))
  }

  opened
}

// A list counts on from its first item, whatever is written on the others. A bullet has no number.
fn item_number(written: [u8], above: Container?) -> Int? {
  own = try written.to_int()
  if above is some(:item(_, some(previous), _)) { previous + 1 } else { own }
}

// The line's containers have been read by now, so a new list item, quote or footnote isn't tested
// for here. `line_starts.guess_paragraph_end` has to do without that, and says how it differs.
fn Parser.ends_paragraph(self, line: Line) -> Bool {
  if line.is_blank() { return true }
  rest = @text[line.at..line.end]
  if line.is_code() { return false }
  is_rule(rest)
    or line_starts.is_heading_or_fence(rest)
    or @html_end(line, interrupts_paragraph: true) is not none
}

fn Parser.html_end(self, line: Line, interrupts_paragraph: Bool) -> tags.BlockEnd? {
  tags.block_end(@text, line.at, line.end, @syntax, interrupts_paragraph)
}

// An import or an export isn't indented, and doesn't interrupt a paragraph.
fn Parser.find_scripts(edit self, line: Line) {
  if opening_fence(@text[line.at..line.end]) is not none { return }
  if line.column == 0 and (@open is not :paragraph | :table or @is_after_lone_expression()) {
    @syntax.scripts.find_statement(@text, line.at)
  }

  @find_expressions(line)
}

fn Parser.is_after_lone_expression(self) -> Bool {
  @syntax.scripts.around(@blocks[@blocks.size - 1].end - 1) is some(script)
    and @text.get(script.start - 1) is none | some('\n')
}

fn Parser.find_expressions(edit self, line: Line) {
  if line.dialect is not :mdx or line.is_blank() { return }
  is_alone = @open is :table or heading_level(@text[line.at..line.end]) is not none
  @syntax.scripts.find_expressions(@text, line.at, line.end, is_alone)
}

// Whatever a line of JavaScript looks like, it's part of the block that the script began in.
fn Parser.continue_script(edit self, line: Line) {
  if @open is :html(ending) {
    @continue_html(line, copy ending)
  } else {
    @find_expressions(line)
    @blocks[@blocks.size - 1].end = line.end
  }
}

// A comment's lines are split like any others, since their headings give anchors. But a fence or
// HTML that was opened among them mustn't hide the rest of the page.
fn Parser.end_comment(edit self, comment: Script) {
  if @open is :fence(_) or (@open is :html(_) and @blocks[@blocks.size - 1].start > comment.start) {
    @open = :nothing
  }
}

fn Parser.begin_block(edit self, line: Line) {
  rest = @text[line.at..line.end]
  if line.is_code() {
    @open = :nothing
    @add(:code, line.at, line.end)
  } else if opening_fence(rest) is some(fence) {
    @open = :fence(fence)
  } else if heading_level(rest) is some(level) {
    start = line.at + rest.skip(level, blanks)
    end = start + without_closing_hashes(@text[start..line.end]).size
    @open = :nothing
    @add(:heading(level), start, end)
  } else if @html_end(line, interrupts_paragraph: false) is some(ending) {
    @open = :html(ending)
    @add(if ending is :bracket { :paragraph } else { :html }, line.at, line.end)
    @continue_html(line, ending)
  } else if line_starts.is_callout(rest) {
    @open = :nothing
    @add(:paragraph, line.at, line.end)
    @containers.push(:item(code_indent, none, line.at))
  } else if is_rule(rest) {
    @open = :nothing
  } else {
    @open = :paragraph
    @add(:paragraph, line.at, line.end)
  }
}

fn Parser.continue_fence(edit self, line: Line, fence: Fence) {
  rest = @text[line.at..line.end]
  if not line.is_code()
      and rest.size >= fence.length
      and run_size(rest, fence.marker) == rest.size {
    @open = :nothing
  } else {
    @add(:fenced, line.at, line.end)
  }
}

fn Parser.continue_html(edit self, line: Line, ending: tags.BlockEnd) {
  @find_expressions(line)
  @blocks[@blocks.size - 1].end = line.end
  start = @blocks[@blocks.size - 1].start
  if @syntax.scripts.around(line.end) is some(script) and script.start >= start { return }
  is_last = match ending {
    :blank_line => line.is_blank()
    :bracket => line.is_blank() or @text[line.end - 1] == '>'
    :text(closer) => tags.find_end(@text[line.at..line.end], closer) is not none
  }

  if is_last { @open = :nothing }
}

// Returns true if the line turns the paragraph above it into a heading or a table's first row.
fn Parser.underline_paragraph(edit self, line: Line) -> Bool {
  if line.is_blank() or line.is_code() { return false }
  rest = @text[line.at..line.end]
  marker = rest[0]
  is_underline = marker is '=' | '-' and run_size(rest, marker) == rest.size
  if not is_underline and not (line_starts.is_table_rule(rest) and @has_header_for(rest)) {
    return false
  }

  @close_paragraph()
  last = @blocks.size - 1
  Block { kind: :paragraph, start, end, .. } = @blocks[last] else return false
  if is_underline {
    @blocks[last].kind = :heading(if marker == '=' { 1 } else { 2 })
  } else {
    row_start = start + (@text[start..end].find_last('\n') else 0)
    @blocks[last].end = row_start
    @add_cells(row_start, end)
    @open = :table
  }

  true
}

fn Parser.has_header_for(self, rule: [u8]) -> Bool {
  Block { start, end, .. } = @blocks[@blocks.size - 1]
  header_start = start + (@text[start..end].find_last('\n') else 0)
  count_cells(@text[header_start..end].trim()) == count_cells(rule)
}

// A bar at either end of a row doesn't divide it.
fn count_cells(row: [u8]) -> Int {
  var cells = 1
  for at in 1..row.size - 1 {
    if is_bar(row, at) { cells += 1 }
  }

  cells
}

fn is_bar(text: [u8], at: Int) -> Bool { text[at] == '|' and text.get(at - 1) != '\\' }

// Splits off the definitions that the open paragraph begins with, now that its end is known.
fn Parser.close_paragraph(edit self) {
  if @open is not :paragraph { return }
  @open = :nothing
  paragraph = @blocks.pop() else panic("an open paragraph is the last block")
  var at = paragraph.start
  while link_syntax.definition(@text[..paragraph.end], at) is some(definition) {
    @add(:definition(definition), at, definition.end)
    at = @text[..paragraph.end].skip(definition.end, spaces)
  }

  if at < paragraph.end { @add(:paragraph, at, paragraph.end) }
}

// Each cell is a paragraph, so that a stray backtick or bracket doesn't reach into the next.
fn Parser.add_cells(edit self, start: Int, end: Int) {
  first = @blocks.size
  var cell_start = start
  for at in start..end {
    if is_bar(@text, at) {
      @add(:paragraph, cell_start, at)
      cell_start = at + 1
    }
  }

  @add(:paragraph, cell_start, end)
  for edit cell in @blocks[first + 1..] { cell.is_later_cell = true }
}

fn without_closing_hashes(title: [u8]) -> [u8] {
  kept = title.trim_end_chars("#")
  if kept.last() is some(last) and not blanks.has(last) { title } else { kept.trim_end() }
}
