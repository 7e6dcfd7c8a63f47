// Reorganizes generated documentation, and says what should become of each link, from what's known
// to have happened. This shares no code with the program.
import ./helpers { Files, prose }
import ./model_links { Address, Decoy, File, Style, Target }

pub type Title = setup | usage | example
pub data Spot { file: File, title: Title }

// A link to the section numbered `to`. Unless it `is_common`, no other link has its label.
pub data Link { to: u8, style: Style, is_common: Bool }

// The two parts of a section that's copied or split go to new pages, so neither has a better claim.
pub type Fate = moved(Spot) | reworded(Spot) | copied | split | deleted

// A section, which has wording of its own.
pub data Topic { before: Spot, fate: Fate, link: Link, more: Link?, decoy: Decoy? }
pub type Topics = List<Topic> where it.size <= 12

// Where a topic's wording is, in one copy of the documentation.
data Placement { topic: Int, path: Text, title: Text, anchor: Text, wording: Text }

// A line of a current page, which has at most one link.
pub data Line { text: Text, outcomes: List<Outcome> }

// What a line may rightly be after a run, and what the report then says about it.
pub data Outcome { text: Text, report: Report }

pub type Report =
  | silence
  | change(Text)                                 // what the target was, and what it is now
  | left(target: Text, candidates: List<Text>?)  // none if the model doesn't know them

pub data Case { before: Files, pages: Map<Text, List<Line>> }

type Model { topics: List<Topic>, before: List<Placement>, after: List<Placement> }

pub fn reorganize(topics: [Topic]) -> Case {
  var model = Model { topics, before: [], after: [] }
  for at, topic in topics {
    wording = prose("t{at}")
    place(edit model.before, at, topic.before.file.path, topic.before.title.name, wording)
    for (path, title, kept) in parts(topic.fate, at, wording) {
      place(edit model.after, at, path, title, kept)
    }
  }

  Case { before: files_of(model.write(model.before)), pages: model.write(model.after) }
}

pub fn Case.after(self) -> Files { files_of(@pages) }

fn files_of(pages: Map<Text, List<Line>>) -> Files {
  pages.map((path, lines) => (path, lines.map(line => line.text).join("\n")))
}

// Checks the pages as they are after a run, and the lines that it reported about them.
pub fn Case.check(self, mended: Files, report: [Text]) {
  expect mended.map(((path, _)) => path) == @pages.keys()
  var explained = 0
  for (path, text) in mended {
    lines = @pages.get(path) else panic("the paths are the same")
    found = text.split('\n').list()
    expect found.size == lines.size
    for at, line in lines {
      said = about(report, "docs/{path}:{at + 1}: ")
      explained += said.size
      expect_one_of(line.outcomes, found[at], said)
    }
  }

  expect explained == report.size
}

fn expect_one_of(outcomes: [Outcome], text: Str, said: [Text]) {
  if outcomes.any(outcome => outcome.text == text and outcome.report.is_met_by(said)) { return }
  panic("found {text} and {said}, but expected one of {outcomes}")
}

// Returns the rest of the line that has this start, and then the candidates below it.
fn about(report: [Text], start: Str) -> List<Text> {
  at = report.find_where(line => line.starts_with(start)) else return []
  var said: List<Text> = [report[at].trim_prefix(start)]
  for line in report[at + 1..] { said.push(line.strip_prefix("    maybe ") else break) }
  said
}

fn Report.is_met_by(self, said: [Text]) -> Bool {
  match self {
    :silence => said.is_empty()
    :change(line) => said == [line]
    :left(target, candidates) => said.first() is some(line)
      and line.starts_with("{target} is left: ")
      and (candidates is none or candidates == said[1..].sorted())
  }
}

// Returns the path, the heading and the wording of each section that a topic became.
fn parts(fate: Fate, topic: Int, wording: Str) -> List<(Text, Text, Text)> {
  (one, other) = ("new/{topic}a.md", "new/{topic}b.md")
  match fate {
    :moved(spot) => [(spot.file.path, spot.title.name, wording)]
    :reworded(spot) => [
      (spot.file.path, spot.title.name, wording.replace("5 ", "v ").replace("9 ", "x ")),
    ]
    :copied => [(one, "setup", wording), (other, "setup", wording)]
    :split => {
      words = wording.words().list()
      [
        (one, "first", "{words[..15].join(" ")}\n\n"),
        (other, "last", "{words[15..].join(" ")}\n\n"),
      ]
    }
    :deleted => []
  }
}

fn place(edit placed: List<Placement>, topic: Int, path: Str, title: Str, wording: Str) {
  repeats = placed.count(other => other.path == path and other.title == title)
  anchor = if repeats > 0 { "{title}-{repeats}" } else { "{title}" }
  placed.push(Placement { topic, path, title, anchor, wording })
}

fn Placement.address(self) -> Address { Address { path: @path, anchor: @anchor } }

fn Topic.links(self) -> List<Link> {
  if @more is some(more) { [@link, more] } else { [@link] }
}

fn Model.write(self, placed: [Placement]) -> Map<Text, List<Line>> {
  var pages = Map<Text, List<Line>>()
  for here in placed {
    topic = @topics[here.topic]
    edit lines = pages.get_or_insert(here.path, [])
    lines.extend(fixed("## {here.title}\n{here.wording}"))
    for at, link in topic.links() {
      lines.push(@link_line(here, link, if link.is_common { "here" } else { "l{here.topic}n{at}" }))
      lines.extend(fixed(""))
    }

    if topic.decoy is some(decoy) {
      lines.extend(fixed(decoy.text(topic.link.style.text(@target(topic, topic.link))) + "\n"))
    }
  }

  pages
}

fn fixed(text: Str) -> List<Line> {
  text.split('\n')
    .map(line => Line { text: line, outcomes: [Outcome { text: line, report: :silence }] })
}

fn Model.link_line(self, here: Placement, link: Link, label: Str) -> Line {
  target = @target(@topics[here.topic], link)
  was = link.style.text(target)
  text = link.style.line(label, was)
  outcomes = @actions(here, link, target).map(action => match action {
    :keep => Outcome { text, report: :silence }
    :leave(candidates) => Outcome { text, report: :left(was, candidates) }
    :mend(to) => {
      now = link.style.text(target.mended(here.path, to))
      Outcome { text: link.style.line(label, now), report: :change("{was} -> {now}") }
    }
  })

  Line { text, outcomes }
}

fn Model.meant(self, link: Link) -> Placement { @before[Int(link.to) % @before.size] }

// Nobody has touched the links since the earlier copy.
fn Model.target(self, topic: Topic, link: Link) -> Target {
  link.style.target(topic.before.file.path, @meant(link).address())
}

// Returns where the link's destination went.
fn Model.homes(self, link: Link) -> List<Address> {
  @after.filter(each => each.topic == @meant(link).topic).map(each => each.address())
}

// Returns where a target on the current page at `from` leads, or none if it's broken.
fn Model.reached(self, from: Str, target: Target) -> Address? {
  @after
    .first_where(each => target.names(from, each.path) and each.anchor == target.anchor)
    ?.address()
}

type Action = keep | mend(to: Address) | leave(candidates: List<Text>?)

// Returns what may rightly be done about a link. That's just one thing unless it works by accident.
fn Model.actions(self, here: Placement, link: Link, target: Target) -> List<Action> {
  homes = @homes(link)
  action: Action = match homes {
    [home] => :mend(home)
    [] => :leave(none)
    else => :leave(homes.map(home => home.seen_from(here.path)))
  }

  reached = @reached(here.path, target) else return [action]
  if homes == [reached] { return [:keep] }

  // It may be taken for another link with its label, which rightly leads there.
  is_mistakable = @topics
    .flat_map(topic => topic.links())
    .any(other => { share_label(link, other) and @homes(other).has(reached) })

  is_certain = action is :mend(_) and @topics[here.topic].fate is :moved(_) | :reworded(_)
  if is_certain and not is_mistakable { [action] } else { [action, :keep] }
}

// HTML links are all alike, since the wording between their tags isn't taken for a label.
fn share_label(one: Link, other: Link) -> Bool {
  is_html = one.style.syntax is :html | :bare_html
  is_html == (other.style.syntax is :html | :bare_html)
    and (is_html or (one.is_common and other.is_common))
}
