// Reads just enough JavaScript to find where a piece of it ends, and where its tags begin.
import ./markup { is_escape, line_blanks, spaces }

// `tags` has where each tag inside it begins, at any depth.
pub data Piece { end: Int, tags: List<Int> }

// Reads the pieces of one page.
pub type Reader {
  ends: Map<Int, Int> = Map(),  // of the brackets that have been closed, by where they open
  // From each of these, the innermost bracket is never closed. Without them, a page of unclosed
  // braces would take quadratic time.
  dead_ends: Set<State> = Set(),
}

// `text` is what's between two tags.
type Mode = code | tag | closing_tag | text | template | block_comment | line_comment

type State { at: Int, closer: u8?, mode: Mode }

// An open bracket, and how things stood outside it.
type Bracket { start: Int, closer: u8, mode: Mode, elements: Int, passed: Int }

type Lexer {
  text: [u8],
  at: Int,
  mode: Mode = :code,
  is_after_value: Bool = false,  // so `<` and `/` are operators
  elements: Int = 0,             // that are open inside the innermost bracket
  brackets: List<Bracket> = [],
  tags: List<Int> = [],
  passed: List<State> = [],  // at each brace and line end, apart from those in closed brackets
}

const word_characters = ascii_set_where(c => c.is_letter() or c.is_digit() or c is '_' | '$')

pub fn Reader.new() -> Reader { Reader {} }

// Returns the offset after the bracket that closes the one at `start`, if that's been read.
pub fn Reader.end_of(self, start: Int) -> Int? { @ends.get(start) }

// Reads the expression whose `{` is at `start`, unless that's never closed.
pub fn Reader.expression(edit self, text: [u8], start: Int) -> Piece? {
  var lexer = Lexer { text, at: start }
  lexer.open('}')
  while not lexer.brackets.is_empty() {
    if not @advance(edit lexer) { return none }
  }

  Piece { end: lexer.at, tags: lexer.tags }
}

// Reads an import or an export, up to the first blank line outside its brackets and strings. If
// one of those is never closed, it's just up to the first blank line.
pub fn Reader.statement(edit self, text: [u8], start: Int) -> Piece {
  var lexer = Lexer { text, at: start }
  while not lexer.is_at_statement_end() {
    if @advance(edit lexer) { continue }
    var end = start
    while not is_before_blank_line(text, end) { end += 1 }
    return Piece { end: text[..end].trim_end().size, tags: lexer.tags.filter(at => at < end) }
  }

  Piece { end: text[..lexer.at].trim_end().size, tags: lexer.tags }
}

// Takes a step, or returns false if the text runs out before all that's open is closed.
fn Reader.advance(edit self, edit lexer: Lexer) -> Bool {
  state = State { at: lexer.at, closer: lexer.closer(), mode: lexer.mode }
  is_checkpoint = lexer.text.get(lexer.at) is some('{' | '\n')
  if lexer.at == lexer.text.size or (is_checkpoint and @dead_ends.has(state)) {
    @dead_ends.extend(lexer.passed)
    return false
  }

  if is_checkpoint { lexer.passed.push(state) }
  if lexer.is_at_closer() {
    start = lexer.close()
    @ends[start] = lexer.at
  } else {
    lexer.step()
  }

  true
}

// Returns true at the end of the text, and at the end of a line that has a blank one below it.
fn is_before_blank_line(text: [u8], at: Int) -> Bool {
  at == text.size
    or (text[at] == '\n' and text.get(text.skip(at + 1, line_blanks)) is none | some('\n'))
}

fn Lexer.is_at_statement_end(self) -> Bool {
  @brackets.is_empty()
    and @mode is not :template | :block_comment
    and is_before_blank_line(@text, @at)
}

fn Lexer.closer(self) -> u8? { @brackets.last()?.closer }

// A brace closes any tag that was left open inside it.
fn Lexer.is_at_closer(self) -> Bool {
  @text[@at] == @closer()
    and (@mode is :code or (@mode is :tag | :closing_tag | :text and @text[@at] == '}'))
}

fn Lexer.open(edit self, closer: u8) {
  @brackets.push(Bracket {
    start: @at,
    closer,
    mode: @mode,
    elements: @elements,
    passed: @passed.size,
  })

  @elements = 0
  @is_after_value = false
  @enter(:code, 1)
}

// Returns where the bracket was opened.
fn Lexer.close(edit self) -> Int {
  bracket = @brackets.pop() else panic("its closer was found")
  @passed.truncate(bracket.passed)
  @elements = bracket.elements
  @is_after_value = true
  @enter(bracket.mode, 1)
  bracket.start
}

fn Lexer.enter(edit self, mode: Mode, size: Int) {
  @mode = mode
  @at += size
}

fn Lexer.sees(self, token: Str) -> Bool { @text[@at..].starts_with(token) }

fn Lexer.step(edit self) {
  match (@mode, @text[@at]) {
    (:code | :template, '\\') if is_escape(@text, @at) => @at += 2
    (:code | :tag | :text, '{') => @open('}')
    (:code, _) => @read_code()
    (:tag, '=') => @skip_value()
    (:tag, '/') if @sees("/>") => @end_element(2)
    (:tag, '>') => {
      @elements += 1
      @enter(:text, 1)
    }
    (:text, '<') if @sees("</") => {
      @elements -= 1
      @begin_tag(:closing_tag)
    }
    (:text, '<') if @is_at_tag() => @begin_tag(:tag)
    (:closing_tag, '>') => @end_element(1)
    (:template, '`') => {
      @is_after_value = true
      @enter(:code, 1)
    }
    (:template, '$') if @sees("$\{") => {
      @at += 1
      @open('}')
    }
    (:block_comment, '*') if @sees("*/") => @enter(:code, 2)
    (:line_comment, '\n') => @enter(:code, 1)
    else => @at += 1
  }
}

fn Lexer.read_code(edit self) {
  match @text[@at] {
    // Inside braces, nothing depends on the other brackets.
    '(' if @closer() != '}' => @open(')')
    '[' if @closer() != '}' => @open(']')
    '`' => @enter(:template, 1)
    '/' if @sees("/*") => @enter(:block_comment, 2)
    '/' if @sees("//") => @enter(:line_comment, 2)
    '<' if not @is_after_value and @is_at_tag() => @begin_tag(:tag)
    ' ' | '\t' | '\r' | '\n' => @at += 1
    else => @read_token()
  }
}

fn Lexer.read_token(edit self) {
  if @string_end() is some(end) {
    @is_after_value = true
    @at = end
    return
  }

  token = @text[@at..max(@text.skip(@at, word_characters), @at + 1)]
  @is_after_value = token[0] > 127
    or token[0] is ')' | ']'
    or (word_characters.has(token[0]) and not leads_to_value(token))
  @at += token.size
}

fn leads_to_value(word: [u8]) -> Bool {
  ["return", "default", "yield", "await", "case", "else"].any(keyword => word == keyword.bytes)
}

// Returns the offset after the string or the regular expression that begins here. A quote that
// follows a letter, or isn't closed on its line, is just part of some prose.
fn Lexer.string_end(self) -> Int? {
  quote = @text[@at]
  is_opener = match quote {
    '"' => true
    '\'' => not @text[@at - 1].is_letter()
    '/' => not @is_after_value and @text[@at - 1] != '<'
    else => false
  }

  var at = @at + 1, is_in_class = false
  while is_opener and at < @text.size and @text[at] != '\n' {
    if @text[at] == quote and not is_in_class { return at + 1 }

    // A second `[` ends a class too, or a line of unclosed ones would take quadratic time.
    if quote == '/' and @text[at] is '[' | ']' {
      is_in_class = @text[at] == '[' and not is_in_class
    }

    at += if is_escape(@text, at) { 2 } else { 1 }
  }

  none
}

fn Lexer.is_at_tag(self) -> Bool {
  @text.get(@at + 1) is some(next) and (next.is_letter() or next == '>')
}

fn Lexer.begin_tag(edit self, mode: Mode) {
  @tags.push(@at)
  @enter(mode, 1)
}

fn Lexer.end_element(edit self, size: Int) {
  @is_after_value = true
  @enter(if @elements == 0 { :code } else { :text }, size)
}

fn Lexer.skip_value(edit self) { @at = quoted_value_end(@text, @at) else (@at + 1) }

// Returns the offset after an attribute's value in quotes, whose `=` is at `equals`.
pub fn quoted_value_end(text: [u8], equals: Int) -> Int? {
  start = text.skip(equals + 1, spaces)
  quote = try text.get(start)
  if quote is '"' | '\'' { start + 2 + try text[start + 1..].find(quote) } else { none }
}
