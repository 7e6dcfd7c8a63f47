// Reads the id in a heading such as `Setting up {#setup}` or `Setting up {: #setup .wide }`.
import ./expressions
import ./markup { spaces }

const name_ends = ascii_set(" \t\r\n=")

// Returns the words before the heading's trailing braces, and their id, if they have just one.
pub fn split(wording: Str) -> (Str, Str)? {
  (heading, some(inside)) = (try wording.strip_suffix("}")).cut_last('{') else return none
  if inside.strip_prefix("#")?.trim() is some(id) and id.words().count() == 1 {
    return (heading, id)
  }

  attributes = try attributes_in(inside.trim_prefix(":"))
  [id] = attributes.filter_map(each => each.strip_prefix("#")) else return none
  if id.is_empty() { none } else { (heading, id) }
}

// Splits the text at the spaces outside its quoted values, unless something in it is no attribute.
fn attributes_in(text: Str) -> List<Str>? {
  var attributes = List<Str>(), start = text.skip(0, spaces)
  while start < text.size {
    var end = start + text[start..].find_in_or_end(name_ends)
    if text.get(end) == '=' {
      end = expressions.quoted_value_end(text, end) else (end + text[end..].find_in_or_end(spaces))
    } else if text[start] != '#' and not is_name(text[start..end].trim_prefix(".")) {
      return none
    }

    attributes.push(text[start..end])
    start = text.skip(end, spaces)
  }

  attributes
}

fn is_name(word: Str) -> Bool {
  word.bytes.all(c => c.is_letter() or c.is_digit() or c is '-' | '_' or c > 127)
}
