// References such as `[the FAQ][faq]`, and the definitions that make links of them.
import ./link_syntax { Link, ParsedDefinition }

// Bracketed text that's a link if its page defines its label, and otherwise isn't.
pub data Reference {
  label: Text,      // as a key
  at: Int,          // where the label is on the page
  words: List<u8>,  // the first of those between its first brackets
  is_full: Bool,    // its label follows its words
  is_image: Bool,
  start: Int,  // in its paragraph's wording
  end: Int,
}

// A block that has references in it.
pub data Paragraph {
  section: Int,
  above: Text,  // the end of the wording before it in its section
  wording: List<u8>,
  references: List<Reference>,
  makes_anchor: Bool,  // it's a heading, with no id of its own
}

// How many bytes of a reference's words, and of the wording on each side, it's recognized by.
pub const reach = 120

// A definition as it would be written on one line, with `head` and `tail` around its target. On
// its page it runs from `start` to `end`.
pub data Definition { link: Link, head: List<u8>, tail: List<u8>, start: Int, end: Int }

// `text` has the markers of quotes and lists blanked out, and the definition begins at `start`.
pub fn Definition.new(text: [u8], start: Int, found: ParsedDefinition) -> Definition {
  Definition {
    link: Link { site: found.site, words: found.label },
    head: on_one_line(text[start..found.site.start]),
    tail: on_one_line(text[found.site.end..found.end].trim_end()),
    start,
    end: found.end,
  }
}

// The label as a key.
pub fn Definition.label(self) -> Str { @link.words }

// The label as it's spelled here, with its brackets.
pub fn Definition.name(self) -> [u8] {
  @head[..link_syntax.label_end(@head, 0) else panic("a definition begins with its label")]
}

fn on_one_line(text: [u8]) -> List<u8> {
  var line = List<u8>(), rest = text
  while rest.cut('\n') is (first, some(others)) {
    line.extend(first.trim_end())
    line.push(' ')
    rest = others.trim_start()
  }

  line.extend(rest)
  line
}
