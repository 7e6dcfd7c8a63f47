// A part of a page that a link can lead to.
import ./link_syntax { Link }

pub type Kind =
  | top                  // whatever comes before a page's first heading
  | heading(level: Int)  // with the text up to the next one
  | holder               // an HTML anchor, with the paragraph, row or the like that holds it

// A heading's section is followed by those of the holders in its text, and then its subsections.
pub data Section {
  kind: Kind = :top,
  title: Text = "",          // the heading in the form of an anchor, or a holder's id
  anchors: List<Text> = [],  // the one to use in a new link comes first
  ids: List<Text> = [],      // those of its anchors that are written in HTML
  parent: Int? = none,       // the heading that it's under
  heading: Text = "",
  body: Text = "",
  links: List<Link> = [],
}

pub fn set_parents(edit sections: List<Section>) {
  var open = List<(Int, Int)>()  // each heading's position and level
  for at in 0..sections.size {
    edit section = sections[at]
    if section.kind is :heading(level) {
      while open.last() is some((_, above)) and above >= level { _ = open.pop() }
    }

    section.parent = open.last()?.0
    if section.kind is :heading(level) { open.push((at, level)) }
  }
}
