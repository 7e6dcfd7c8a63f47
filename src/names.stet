// Paths inside a documentation folder, as text such as "guide/setup.md". The folder itself is "".

pub const page_extensions: List<Text> = ["md", "markdown", "mdx"]

// MDX has no indented code, and the text between its tags is Markdown.
pub type Dialect = markdown | mdx

// The pages that stand for their folder, in order of preference.
pub const index_names: List<Text> = ["index", "README", "readme", "_index"]

pub fn folder_of(path: Str) -> Str {
  if path.cut_last('/') is (folder, some(_)) { folder } else { "" }
}

pub fn name_of(path: Str) -> Str { path.cut_last('/').1 else path }

pub fn inside(folder: Str, name: Str) -> Text {
  if folder.is_empty() { name } else { "{folder}/{name}" }
}

pub fn dialect_of(page: Str) -> Dialect {
  if page.lower_ascii().ends_with(".mdx") { :mdx } else { :markdown }
}

pub fn is_page(path: Str) -> Bool {
  name_of(path).cut_last('.').1 is some(extension) and page_extensions.has(extension.lower_ascii())
}

// Returns a page's path without its extension.
pub fn stem(page: Str) -> Str { page.cut_last('.').0 }

pub fn is_index(page: Str) -> Bool { index_names.has(stem(name_of(page))) }

pub fn parts(path: Str) -> List<Str> { path.split('/').filter(name => not name.is_empty()) }

// Follows a relative path from a folder. A result outside the documentation begins with `..`.
pub fn follow(folder: Str, path: Str) -> Text {
  var names = parts(folder)
  for name in parts(path) {
    if name == ".." and names.last() is some(last) and last != ".." {
      _ = names.pop()
    } else if name != "." {
      names.push(name)
    }
  }

  names.join("/")
}

// Returns the names in the shortest way from a folder to a path.
pub fn route(folder: Str, path: Str) -> List<Str> {
  from = parts(folder)
  to = parts(path)
  var shared = 0
  while shared < min(from.size, to.size) and from[shared] == to[shared] { shared += 1 }
  var names = List<Str>()
  for _ in shared..from.size { names.push("..") }
  names + to[shared..]
}

expect follow("a/b", "./../c//d.md") == "a/c/d.md"
expect follow("a", "../../../b") == "../../b"
expect route("a/b", "a/c/d.md").join("/") == "../c/d.md"
expect is_page("a/B.MD") and not is_page("a.md/b") and not is_page("md")
