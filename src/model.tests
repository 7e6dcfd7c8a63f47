// Reorganizes generated documentation, and says what should become of each link, from what's known
// to have happened. This shares no code with the program.
import ./helpers { Files, prose }
import ./model_links { Address, Decoy, File, Style, Target }

pub type Title = setup | usage | example
pub data Spot { file: File, title: Title }

// A link to the section numbered `to`. Unless it `is_common`, no other link has its label.
pub data Link { to: u8, style: Style, is_common: Bool }

// A section, which has wording of its own.
pub data Topic { before: Spot, after: Spot?, link: Link, more: Link?, decoy: Decoy? }
pub type Topics = List<Topic> where it.size <= 12

// Where a topic's wording is, in one copy of the documentation.
data Placement { topic: Int, path: Text, title: Text, anchor: Text }

// A line of a current page, and all that it may rightly be once it's mended.
pub data Line { text: Text, allowed: List<Text> }

pub data Case { before: Files, pages: Map<Text, List<Line>> }

type Model { topics: List<Topic>, before: List<Placement>, after: List<Placement> }

pub fn reorganize(topics: [Topic]) -> Case {
  var model = Model { topics, before: [], after: [] }
  for at, topic in topics {
    place(edit model.before, at, topic.before.file.path, topic.before.title.name)
    if topic.after is some(spot) { place(edit model.after, at, spot.file.path, spot.title.name) }
  }

  Case { before: files_of(model.write(model.before)), pages: model.write(model.after) }
}

pub fn Case.after(self) -> Files { files_of(@pages) }

fn files_of(pages: Map<Text, List<Line>>) -> Files {
  pages.map((path, lines) => (path, lines.map(line => line.text).join("\n")))
}

// Checks the pages as they are after a run.
pub fn Case.check(self, mended: Files) {
  expect mended.map(((path, _)) => path) == @pages.keys()
  for (path, text) in mended {
    lines = @pages.get(path) else panic("the paths are the same")
    found = text.split('\n').list()
    expect found.size == lines.size
    for at, line in lines { expect line.allowed.has(found[at]) }
  }
}

fn place(edit placed: List<Placement>, topic: Int, path: Str, title: Str) {
  repeats = placed.count(other => other.path == path and other.title == title)
  anchor = if repeats > 0 { "{title}-{repeats}" } else { "{title}" }
  placed.push(Placement { topic, path, title, anchor })
}

fn Placement.address(self) -> Address { Address { path: @path, anchor: @anchor } }

fn Topic.links(self) -> List<Link> {
  if @more is some(more) { [@link, more] } else { [@link] }
}

fn Model.write(self, placed: [Placement]) -> Map<Text, List<Line>> {
  var pages = Map<Text, List<Line>>()
  for here in placed {
    topic = @topics[here.topic]
    edit lines = pages.get_or_insert(here.path, [])
    lines.extend(fixed("## {here.title}\n{prose("t{here.topic}")}"))
    for at, link in topic.links() {
      lines.push(@link_line(here, link, if link.is_common { "here" } else { "l{here.topic}n{at}" }))
      lines.extend(fixed(""))
    }

    if topic.decoy is some(decoy) {
      lines.extend(fixed(decoy.text(topic.link.style.text(@target(topic, topic.link))) + "\n"))
    }
  }

  pages
}

fn fixed(text: Str) -> List<Line> {
  text.split('\n').map(line => Line { text: line, allowed: [line] })
}

fn Model.link_line(self, here: Placement, link: Link, label: Str) -> Line {
  target = @target(@topics[here.topic], link)
  Line {
    text: link.style.line(label, link.style.text(target)),
    allowed: @outcomes(here, link, target)
      .map(each => link.style.line(label, link.style.text(each))),
  }
}

fn Model.meant(self, link: Link) -> Placement { @before[Int(link.to) % @before.size] }

// Nobody has touched the links since the earlier copy.
fn Model.target(self, topic: Topic, link: Link) -> Target {
  link.style.target(topic.before.file.path, @meant(link).address())
}

// Returns where the link's destination went.
fn Model.homes(self, link: Link) -> List<Address> {
  @after.filter(each => each.topic == @meant(link).topic).map(each => each.address())
}

// Returns where a target on the current page at `from` leads, or none if it's broken.
fn Model.reached(self, from: Str, target: Target) -> Address? {
  @after
    .first_where(each => target.names(from, each.path) and each.anchor == target.anchor)
    ?.address()
}

// Returns the targets that a link may rightly have after a run.
fn Model.outcomes(self, here: Placement, link: Link, target: Target) -> List<Target> {
  [home] = @homes(link) else return [target]
  mended = target.mended(here.path, home)

  // If it works, it may be taken for another link with its label, which rightly leads there.
  is_mistakable = @reached(here.path, target) is some(reached)
    and @topics
      .flat_map(topic => topic.links())
      .any(other => { share_label(link, other) and @homes(other).has(reached) })
  if is_mistakable { [target, mended] } else { [mended] }
}

// HTML links are all alike, since the wording between their tags isn't taken for a label.
fn share_label(one: Link, other: Link) -> Bool {
  is_html = one.style.syntax is :html | :bare_html
  is_html == (other.style.syntax is :html | :bare_html)
    and (is_html or (one.is_common and other.is_common))
}
