// A relative link's target, taken apart.
import system
import ./link_syntax

// The parts are as the URL has them, with any percent escapes. `query` includes its `?`.
pub data Target { path: List<u8>, query: List<u8>, fragment: List<u8>? }

// Returns false for a link to another site or to the site's root, and for a template's placeholder.
pub fn is_relative(url: [u8]) -> Bool {
  not (link_syntax.has_scheme(url) or url.starts_with("/") or url.has('{'))
}

pub fn parse(url: [u8]) -> Target? {
  if not is_relative(url) { return none }
  (address, fragment) = url.cut('#')
  query_at = address.find_or_end('?')
  Target { path: address[..query_at], query: address[query_at..], fragment }
}

pub fn Target.is_back_to_top(self) -> Bool {
  if not @path.is_empty() { return false }
  fragment = @fragment else return true
  fragment.is_empty() or fragment == "top"
}

// Undoes percent escapes, and gives the result in the form that names have in a folder's listing.
pub fn decode(part: [u8]) -> Text { system.decode_file_name(part.percent_decode_lenient()) }

expect parse("a.md?b#c?d") == Target { path: "a.md", query: "?b", fragment: "c?d" }
expect parse(each("https://a/b.md", "mailto:a", "//a/b", "/a.md", "\{\{ site }}/a.md")) is none
expect decode("a%20b%C3%A9 100%") == "a bé 100%"
