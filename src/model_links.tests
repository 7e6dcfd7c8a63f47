// How the generated pages are named, and how their links are written. This is part of the model, so
// it shares no code with the program.

pub table File | path: Str {
  home         | "index.md"
  notes        | "notes.md"
  guide        | "guide/index.md"
  guide_notes  | "guide/notes.md"
  deep         | "guide/more/deep.mdx"
  api          | "api/README.md"
  spaced       | "api/my notes.markdown"
}

// A page, and perhaps one of its headings.
pub data Address { path: Text, anchor: Text? }

pub fn Address.seen_from(self, from: Str) -> Text {
  if @anchor is some(anchor) { "{route(from, @path)}#{anchor}" } else { route(from, @path) }
}

pub type Syntax = plain | titled | image | angled | definition | html | bare_html
pub type Naming = whole_name | no_extension | built_page | folder

// A link that `is_short` has no path if it's to its own page.
pub data Style { syntax: Syntax, naming: Naming, has_dot: Bool, is_short: Bool, has_query: Bool }

// A link's target. Its path is as it's written, except that spaces aren't escaped.
pub data Target { path: Text, anchor: Text?, naming: Naming }

pub fn Style.text(self, target: Target) -> Text {
  path = if @syntax is :angled { target.path } else { target.path.replace(" ", "%20") }
  query = if @has_query { "?print" } else { "" }
  if target.anchor is some(anchor) { "{path}{query}#{anchor}" } else { "{path}{query}" }
}

pub fn Style.line(self, words: Str, target: Str) -> Text {
  match @syntax {
    :plain => "[{words}]({target})"
    :titled => "- [{words}]( {target} 'index.md' )"
    :image => "![{words}]({target})"
    :angled => "> [{words}](<{target}>)"
    :definition => "[{words}]: {target} (notes.md)"
    :html => "<a class='index.md' href=\"{target}\">{words}</a>"
    :bare_html => "<div><a href={target} >{words}</a></div>"
  }
}

// Returns the target that an author with this style writes on the page at `from`.
pub fn Style.target(self, from: Str, to: Address) -> Target {
  if @is_short and from == to.path and to.anchor is not none {
    return Target { path: "", anchor: to.anchor, naming: :whole_name }
  }

  naming: Naming = if @naming is :folder and not is_index(to.path) { :whole_name } else { @naming }
  Target { path: route(from, named(to.path, naming), @has_dot), anchor: to.anchor, naming }
}

// Returns the target in the same style that leads to `to`. A path that's still good is kept.
pub fn Target.mended(self, from: Str, to: Address) -> Target {
  if @names(from, to.path) { return Target { ..self, anchor: to.anchor } }
  path = route(from, named(to.path, @naming), @path.starts_with("./"))
  Target { ..self, path, anchor: to.anchor }
}

// Returns true if the path, followed from the page at `from`, is a name for `page`.
pub fn Target.names(self, from: Str, page: Str) -> Bool {
  @followed(from) is some(path) and Naming.all.any(naming => named(page, naming) == path)
}

// Returns the path from the top folder, or none if it leaves that.
pub fn Target.followed(self, from: Str) -> Text? {
  if @path.is_empty() { return from }
  var folder = folder_of(from), rest = @path.trim_prefix("./")
  while rest.strip_prefix("../") is some(below) {
    if folder.is_empty() { return none }
    folder = folder_above(folder)
    rest = below
  }

  "{folder}{rest}"
}

fn named(page: Str, naming: Naming) -> Text {
  match naming {
    :whole_name => page
    :no_extension => page.cut('.').0
    :built_page => "{page.cut('.').0}.html"
    :folder => if is_index(page) { folder_of(page) } else { page }
  }
}

fn route(from: Str, to: Str, has_dot: Bool = false) -> Text {
  var folder = folder_of(from), up = ""
  while not to.starts_with(folder) {
    folder = folder_above(folder)
    up.add("../")
  }

  rest = to[folder.size..]
  if up.is_empty() and (has_dot or rest.is_empty()) { "./{rest}" } else { "{up}{rest}" }
}

fn is_index(page: Str) -> Bool { page.ends_with("index.md") or page.ends_with("README.md") }

// A folder ends in a slash, unless it's the top one.
fn folder_of(path: Str) -> Str { path[..(path.find_last('/') else -1) + 1] }

fn folder_above(folder: Str) -> Str { folder_of(folder.trim_suffix("/")) }

// Text that has a target in it, but isn't a relative link.
pub type Decoy = code_span | fence | indented | comment | math | escaped | other_site | site_root

pub fn Decoy.text(self, target: Str) -> Text {
  match self {
    :code_span => "``[`]({target})``"
    :fence => "~~~\n\n[1]: {target}\n~~~"
    :indented => "***\n    <a href='{target}'>"
    :comment => "<!--\n\n[1]({target})\n-->"
    :math => "$f[1](<{target}>)$"
    :escaped => "\\[1]({target})"
    :other_site => "[1](<https://example.com/{target}>)"
    :site_root => "[1](</{target}>)"
  }
}
