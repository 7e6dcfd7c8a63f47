// A tree's sections in one list, page after page. They're known by their positions in it.
import ./sections { Section }
import ./tree { Place, Tree }
import ./wording { PassageRange }

pub data Outline {
  entries: List<Entry> = [],
  page_starts: List<Int> = [0],
  by_title: Map<Text, List<Int>> = Map(),
  by_page_and_title: Map<(Int, Text), List<Int>> = Map(),
  by_id: Map<Text, List<Int>> = Map(),
}

// A section's subsections, at any depth, come between it and `end`.
pub data Entry {
  place: Place,
  page: Int,
  title: Text,
  ids: List<Text>,
  parent: Int?,
  end: Int,
  has_body: Bool,
  is_holder: Bool,
}

pub fn Outline.new(docs: Tree) -> Outline {
  var outline = Outline {}
  for path, found in docs.pages {
    page = outline.page_starts.size - 1
    start = outline.entries.size
    for at, section in found.sections {
      outline.entries.push(Entry {
        place: tree.place_of(path, found, at),
        page,
        title: section.title,
        ids: section.ids,
        parent: section.parent.map(parent => start + parent),
        end: start + at + 1,
        has_body: has_body(found.sections[at..]),
        is_holder: section.kind is :holder,
      })

      for id in section.ids { outline.by_id.get_or_insert(id, []).push(start + at) }
      if section.title.is_empty() { continue }
      outline.by_title.get_or_insert(section.title, []).push(start + at)
      outline.by_page_and_title.get_or_insert((page, section.title), []).push(start + at)
    }

    outline.page_starts.push(outline.entries.size)
  }

  for at in reverse 0..outline.entries.size {
    parent = outline.entries[at].parent else continue
    outline.entries[parent].end = max(outline.entries[parent].end, outline.entries[at].end)
  }

  outline
}

// Returns false if the first section has no text, or most of that is held by HTML anchors.
fn has_body(sections: [Section]) -> Bool {
  var held = 0
  for below in sections[1..] {
    if sections[0].kind is :holder or below.kind is not :holder { break }
    held += below.body.trim().size
  }

  sections[0].body.trim().size > held
}

pub fn Entry.is_called(self, name: Str) -> Bool { @title == name or @ids.has(name) }

pub fn Outline.titles(self, page: Int) -> List<Text> {
  @entries[@page_starts[page]..@page_starts[page + 1]].map(entry => entry.title)
}

pub fn Outline.with_subsections(self, section: Int) -> PassageRange {
  PassageRange { start: section, end: @entries[section].end }
}

// Returns the section whose text an anchor's holder is among.
pub fn Outline.enclosing(self, section: Int) -> Int {
  @entries[section].parent else @page_starts[@entries[section].page]
}

pub fn Outline.all_above(self, section: Int) -> List<Int> {
  parent = @entries[section].parent else return []
  @all_above(parent) + [parent]
}

pub fn Outline.nearest_above<T>(self, section: Int, among: Map<Int, T>) -> Int? {
  parent = try @entries[section].parent
  if among.has(parent) { parent } else { @nearest_above(parent, among) }
}
