// One copy of a documentation folder, and where links lead in it.
import unicode
import ./names
import ./page { Page }
import ./target { Target }

pub type Place =
  | page(path: Text)
  | heading(path: Text, anchor: Text)  // by its first anchor, if it has several
  | file(path: Text)                   // any file that isn't a page
  | folder(path: Text)                 // one that has no index page
  | unseen(path: Text)                 // outside the folder, or in a part of it that wasn't read

pub data Fingerprint { size: Int, hash: u64 }

pub data Tree {
  pages: Map<Text, Page> = Map(),
  files: Map<Text, Fingerprint> = Map(),
  folders: Set<Text> = Set.of([""]),
  unseen: Set<Text> = Set(),
}

pub fn Place.path(self) -> Str {
  match self {
    :page(path) | :heading(path, _) | :file(path) | :folder(path) | :unseen(path) => path
  }
}

// True if the place was seen to be there. For a heading, some section of its page has that anchor.
pub spec fn exists(docs: Tree, place: Place) -> Bool {
  match place {
    :page(path) => docs.pages.has(path)
    :heading(path, anchor) => docs.pages.get(path) is some(found) and has_anchor(found, anchor)
    :file(path) => docs.files.has(path)
    :folder(path) => docs.folders.has(path)
    :unseen(_) => false
  }
}

spec fn has_anchor(found: Page, anchor: Str) -> Bool {
  any section in found.sections { section.anchors.has(anchor) }
}

// Returns where a link on the page at `from` leads, or none if it's broken.
pub fn Tree.resolve(self, from: Str, link: Target) -> Place? {
  claim if result is some(found) { found is :unseen(_) or exists(self, found) }

  place = try @locate(from, link)
  anchor = target.decode(link.fragment else return place)
  match place {
    :page(path) => @find_anchor(path, anchor)
    // With no index page, a folder has no headings.
    :folder(_) if not is_top(anchor) => none
    else => place
  }
}

// Like `resolve`, but for any URL. One that isn't relative reaches nothing.
pub fn Tree.reached(self, from: Str, url: [u8]) -> Place? { @resolve(from, try target.parse(url)) }

// Like `resolve`, but pays no attention to the fragment.
pub fn Tree.locate(self, from: Str, link: Target) -> Place? {
  if link.path.is_empty() {
    return if @pages.has(from) { :page(from) } else { none }
  }

  path = names.follow(names.folder_of(from), target.decode(link.path))
  if @is_unseen(path) { return :unseen(path) }
  if not link.path.ends_with("/") {
    if @pages.has(path) { return :page(path) }
    if @files.has(path) { return :file(path) }

    // A site's links may name a page with no extension, or with that of the page it's built into.
    if @page_with_stem(path.trim_suffix(".html")) is some(found) { return :page(found) }
  }

  if @folders.has(path) { @folder_place(path) } else { none }
}

// Returns true if there's a page at `path`, and it has a definition of the label.
pub fn Tree.defines(self, path: Str, label: Str) -> Bool {
  @pages.get(path) is some(found) and found.definitions.has(label)
}

// A link to a folder leads to its index page, if it has one.
pub fn Tree.folder_place(self, path: Str) -> Place {
  for name in names.index_names {
    if @page_with_stem(names.inside(path, name)) is some(found) { return :page(found) }
  }

  :folder(path)
}

pub fn Tree.find_anchor(self, path: Str, anchor: Str) -> Place? {
  found = try @pages.get(path)
  if (found.anchors.get(anchor) else found.anchors.get(unicode.lower(anchor))) is some(section) {
    return place_of(path, found, section)
  }

  if is_top(anchor) { :page(path) } else { none }
}

// A browser takes these for the top of any page.
fn is_top(anchor: Str) -> Bool { anchor is "" | "top" }

// A section that has no anchor is reached by way of the one that it's under.
pub fn place_of(path: Str, found: Page, section: Int) -> Place {
  claim match result {
    :page(named) => named == path
    :heading(named, anchor) => named == path and has_anchor(found, anchor)
    else => false
  }

  if found.sections[section].anchors.first() is some(anchor) { return :heading(path, anchor) }
  parent = found.sections[section].parent else return :page(path)
  place_of(path, found, parent)
}

fn Tree.page_with_stem(self, stem: Str) -> Text? {
  names.page_extensions.map(extension => "{stem}.{extension}").first_where(path => @pages.has(path))
}

fn Tree.is_unseen(self, path: Str) -> Bool {
  var above = path
  while not above.is_empty() {
    if above == ".." or @unseen.has(above) { return true }
    above = names.folder_of(above)
  }

  false
}
