// Writes a target that leads to a new place, in the style of the one that it replaces.
import system
import ./link_syntax { Wrapping }
import ./markup
import ./names
import ./target { Target }
import ./tree { Place, Tree }

// A target as it's written on the page at `from`.
pub data Written { from: Str, text: [u8], wrapping: Wrapping }

pub fn Written.url(self) -> List<u8> { link_syntax.unescape(@text, @wrapping) }

// How a path names guide/index.md: as that, guide/index, guide/index.html or guide/.
pub type Form = whole_name | no_extension | built_page | folder

const plain_characters = ascii_set_where(
  c => c is 'a'..='z' | 'A'..='Z' | '0'..='9' | '-' | '.' | '_' | '~' | '+' | ',' | '@'
)

// Returns the form in which `link` names the place that it was written for.
pub fn form_of(link: Target, meant: Place) -> Form {
  if link.path.is_empty() or meant is not :page(_) | :heading(_, _) { return :whole_name }
  path = target.decode(link.path)
  name = names.name_of(path)
  page_name = names.name_of(meant.path())
  if name == page_name { return :whole_name }
  if name == names.stem(page_name) { return :no_extension }
  if name.strip_suffix(".html") == names.stem(page_name) { :built_page } else { :folder }
}

// Returns what to write in place of `written`, or none if there's no way to name `place`.
pub fn respell(docs: Tree, written: Written, form: Form, place: Place) -> List<u8>? {
  claim if result is some(text) { leads_to(docs, Written { ..written, text }, place) }

  url = written.url()
  link = try target.parse(url)
  style = Style {
    link,
    escapes_spaces: not url.has(' ')
      and (written.wrapping is not :angle_brackets or url.contains("%20")),
    escapes_unicode: url.is_ascii() and not url.percent_decode_lenient().is_ascii(),
  }

  // The first of these that works is the smallest change.
  paths = [
    link.path,
    style.path_to(written.from, path_in_form(place, form)),
    style.path_to(written.from, place.path()),
    concat(["./", style.path_to(written.from, place.path())]),
  ]

  for path in paths {
    text = escape(concat([path, link.query, style.fragment_for(docs, place, path)]), written)
    if leads_to(docs, Written { ..written, text }, place) { return text }
  }

  none
}

// Returns true if the target is relative, and leads to `place`, and that's known to be there.
pub fn leads_to(docs: Tree, written: Written, place: Place) -> Bool {
  claim if result {
    tree.exists(docs, place) and target.is_relative(written.url())
  }

  target.parse(written.url()) is some(link)
    and docs.resolve(written.from, link) == place
    and place is not :unseen(_)
}

fn path_in_form(place: Place, form: Form) -> Text {
  path = place.path()
  if not names.is_page(path) { return path }
  match form {
    :whole_name => path
    :no_extension => names.stem(path)
    :built_page => "{names.stem(path)}.html"
    :folder => if names.is_index(path) { names.folder_of(path) } else { path }
  }
}

type Style { link: Target, escapes_spaces: Bool, escapes_unicode: Bool }

fn Style.path_to(self, from: Str, path: Str) -> List<u8> {
  var route = names.route(names.folder_of(from), path)
  if route.is_empty() or (@link.path.starts_with("./") and route[0] != "..") {
    route.insert(0, ".")
  }

  if @link.path.ends_with("/") and not names.is_page(path) { route.push("") }
  route.map(name => @spell_name(name)).join("/".bytes)
}

// A name that the link already had is spelled as it was.
fn Style.spell_name(self, name: Str) -> List<u8> {
  @link.path.split('/').first_where(part => target.decode(part) == name) else @encode(name)
}

// Returns the fragment with its `#`, or nothing.
fn Style.fragment_for(self, docs: Tree, place: Place, path: [u8]) -> List<u8> {
  is_on_page = place is :page(_) | :heading(_, _)
  if @link.fragment is some(kept)
      and (not is_on_page or docs.find_anchor(place.path(), target.decode(kept)) == place) {
    return concat(["#", kept])
  }

  if place is :heading(_, anchor) { return concat(["#", @encode(anchor)]) }
  if path.is_empty() { ['#'] } else { [] }
}

fn Style.encode(self, name: Str) -> List<u8> {
  bytes = system.raw_name_bytes(name)
  keeps_unicode = not @escapes_unicode and bytes.utf8() is not none
  var encoded = List<u8>()
  for c in bytes {
    is_kept =
      plain_characters.has(c) or (c == ' ' and not @escapes_spaces) or (c > 127 and keeps_unicode)
    if is_kept { encoded.push(c) } else { encoded.extend(percent_escape(c)) }
  }

  encoded
}

// Makes a URL fit to go where `written` is, and brings back the escapes that it had.
fn escape(url: [u8], written: Written) -> List<u8> {
  is_markdown = written.wrapping is :bare | :angle_brackets
  var text = List<u8>()
  for at, c in url {
    if is_markdown and written.text.contains(['\\', c]) and markup.is_escape(['\\', c], 0) {
      text.extend(['\\', c])
    } else if c == '&'
        and (written.text.contains("&amp;") or link_syntax.entity(url, at) is not none) {
      text.extend("&amp;")
    } else if would_end_target(c, url, written) {
      text.extend(percent_escape(c))
    } else {
      text.push(c)
    }
  }

  text
}

fn would_end_target(c: u8, url: [u8], written: Written) -> Bool {
  match c {
    '(' | ')' => written.wrapping is :bare and not is_balanced(url)
    ' ' => written.wrapping is :bare | :bare_attribute | :srcset
    ',' => written.wrapping is :srcset
    '"' | '\'' | '=' | '`' | '|' => not written.text.has(c)
    else => c < ' ' or c is '<' | '>' | '\\'
  }
}

fn is_balanced(url: [u8]) -> Bool {
  var depth = 0
  for c in url {
    if c == '(' { depth += 1 } else if c == ')' { depth -= 1 }
    if depth < 0 { return false }
  }

  depth == 0
}

fn percent_escape(c: u8) -> Text { "%{Int(c).hex(2).upper_ascii()}" }
