// Reorganizes generated documentation, and says what should become of each link, from what's known
// to have happened. This shares no code with the program.
import ./helpers { Files, prose }
import ./model_links { Address, Decoy, File, Style, Target }

pub type Title = setup | usage | example
pub data Spot { file: File, title: Title }

// A link to the section numbered `to`, or to its whole page. Unless it `is_common`, no other link
// has its words. If it `is_updated`, and its destination is beyond doubt, someone has put it right.
pub data Link { to: u8, is_to_page: Bool, style: Style, is_common: Bool, is_updated: Bool }

// The two parts of a section that's copied or split go to new pages, so neither has a better claim.
pub type Fate = moved(Spot) | reworded(Spot) | copied | split | deleted

// A section, which has wording of its own.
pub data Topic { before: Spot, fate: Fate, link: Link, more: Link?, decoy: Decoy? }
pub type Topics = List<Topic> where it.size <= 12

// Where a topic's wording is, in one copy of the documentation.
data Placement { topic: Int, path: Text, title: Text, anchor: Text, wording: Text }

// A line of a current page, which has at most one link.
pub data Line { text: Text, outcomes: List<Outcome> }

// What a line may rightly be after a run, and what the report then says about it.
pub data Outcome { text: Text, report: Report }

pub type Report =
  | silence
  | change(Text)  // what the target was, and what it is now
  | left(target: Text, Candidates)

pub type Candidates = unknown | exactly(List<Text>) | at_least(List<Text>)

pub data Case { before: Files, pages: Map<Text, List<Line>> }

type Model { topics: List<Topic>, before: List<Placement>, after: List<Placement> }

pub fn reorganize(topics: [Topic]) -> Case {
  var model = Model { topics, before: [], after: [] }
  for at, topic in topics {
    wording = prose("t{at}")
    place(edit model.before, at, topic.before.file.path, topic.before.title.name, wording)
    for (path, title, kept) in parts(topic.fate, at, wording) {
      place(edit model.after, at, path, title, kept)
    }
  }

  Case {
    before: files_of(model.write(model.before, is_current: false)),
    pages: model.write(model.after, is_current: true),
  }
}

pub fn Case.after(self) -> Files { files_of(@pages) }

fn files_of(pages: Map<Text, List<Line>>) -> Files {
  pages.map((path, lines) => (path, lines.map(line => line.text).join("\n")))
}

// Checks the pages as they are after a run, and the lines that it reported about them.
pub fn Case.check(self, mended: Files, report: [Text]) {
  expect mended.map(((path, _)) => path) == @pages.keys()
  var explained = 0
  for (path, text) in mended {
    lines = @pages.get(path) else panic("the paths are the same")
    found = text.split('\n').list()
    expect found.size == lines.size
    for at, line in lines {
      said = about(report, "docs/{path}:{at + 1}: ")
      explained += said.size
      expect_one_of(line.outcomes, found[at], said)
    }
  }

  expect explained == report.size
}

fn expect_one_of(outcomes: [Outcome], text: Str, said: [Text]) {
  if outcomes.any(outcome => outcome.text == text and outcome.report.is_met_by(said)) { return }
  panic("found {text} and {said}, but expected one of {outcomes}")
}

// Returns the rest of the line that has this start, and then the candidates below it.
fn about(report: [Text], start: Str) -> List<Text> {
  at = report.find_where(line => line.starts_with(start)) else return []
  var said: List<Text> = [report[at].trim_prefix(start)]
  for line in report[at + 1..] { said.push(line.strip_prefix("    maybe ") else break) }
  said
}

fn Report.is_met_by(self, said: [Text]) -> Bool {
  match self {
    :silence => said.is_empty()
    :change(line) => said == [line]
    :left(target, candidates) => said.first() is some(line)
      and line.starts_with("{target} is left: ")
      and match candidates {
        :unknown => true
        :exactly(places) => said[1..].sorted() == places
        :at_least(places) => places.all(each => said.has(each))
      }
  }
}

// Returns the path, the heading and the wording of each section that a topic became.
fn parts(fate: Fate, topic: Int, wording: Str) -> List<(Text, Text, Text)> {
  (one, other) = ("new/{topic}a.md", "new/{topic}b.md")
  match fate {
    :moved(spot) => [(spot.file.path, spot.title.name, wording)]
    :reworded(spot) => [
      (spot.file.path, spot.title.name, wording.replace("5 ", "v ").replace("9 ", "x ")),
    ]
    :copied => [(one, "setup", wording), (other, "setup", wording)]
    :split => {
      words = wording.words().list()
      [
        (one, "first", "{words[..15].join(" ")}\n\n"),
        (other, "last", "{words[15..].join(" ")}\n\n"),
      ]
    }
    :deleted => []
  }
}

fn place(edit placed: List<Placement>, topic: Int, path: Str, title: Str, wording: Str) {
  repeats = placed.count(other => other.path == path and other.title == title)
  anchor = if repeats > 0 { "{title}-{repeats}" } else { "{title}" }
  placed.push(Placement { topic, path, title, anchor, wording })
}

fn Link.aim_at(self, section: Placement) -> Address {
  Address { path: section.path, anchor: if @is_to_page { none } else { section.anchor } }
}

fn Topic.links(self) -> List<Link> {
  if @more is some(more) { [@link, more] } else { [@link] }
}

fn Model.write(self, placed: [Placement], is_current: Bool) -> Map<Text, List<Line>> {
  var pages = Map<Text, List<Line>>()
  for here in placed {
    topic = @topics[here.topic]
    edit lines = pages.get_or_insert(here.path, [])
    lines.extend(fixed("## {here.title}\n{here.wording}"))
    for at, link in topic.links() {
      words = if link.is_common { "here" } else { "l{here.topic}n{at}" }
      if is_current and link.is_updated and @sure_home(link) is some(home) {
        right = link.style.text(link.style.target(here.path, home))
        lines.extend(fixed(link.style.line(words, right)))
      } else {
        lines.push(@link_line(here, link, words))
      }

      lines.extend(fixed(""))
    }

    if @decoy(here.topic) is some(decoy) {
      lines.extend(fixed(decoy.text(topic.link.style.text(@target(topic, topic.link))) + "\n"))
    }
  }

  pages
}

// MDX has no indented code, so a topic that's ever on such a page has a fence instead.
fn Model.decoy(self, topic: Int) -> Decoy? {
  is_mdx = (@before + @after).any(each => each.topic == topic and each.path.ends_with(".mdx"))
  if is_mdx and @topics[topic].decoy == :indented { :fence } else { @topics[topic].decoy }
}

fn fixed(text: Str) -> List<Line> {
  text.split('\n')
    .map(line => Line { text: line, outcomes: [Outcome { text: line, report: :silence }] })
}

fn Model.link_line(self, here: Placement, link: Link, words: Str) -> Line {
  target = @target(@topics[here.topic], link)
  was = link.style.text(target)
  text = link.style.line(words, was)
  outcomes = @actions(here, link, target).map(action => match action {
    :keep => Outcome { text, report: :silence }
    :leave(candidates) => Outcome { text, report: :left(was, candidates) }
    :mend(to) => {
      now = link.style.text(target.mended(here.path, to))
      Outcome { text: link.style.line(words, now), report: :change("{was} -> {now}") }
    }
  })

  Line { text, outcomes }
}

fn Model.meant(self, link: Link) -> Placement { @before[Int(link.to) % @before.size] }

// Returns the target that the link had in the earlier copy.
fn Model.target(self, topic: Topic, link: Link) -> Target {
  link.style.target(topic.before.file.path, link.aim_at(@meant(link)))
}

// Returns the topics that the link led to.
fn Model.topics_meant(self, link: Link) -> List<Int> {
  meant = link.aim_at(@meant(link))
  @before.filter(each => link.aim_at(each) == meant).map(each => each.topic)
}

// Returns each place that has some of the wording that the link led to, or may stand in for it.
fn Model.homes(self, link: Link) -> List<Address> {
  topics = @topics_meant(link)
  var homes = Set.of(@after.filter(each => topics.has(each.topic)).map(each => link.aim_at(each)))
  if link.is_to_page and @may_be_rewritten(@meant(link).path, topics, homes.size) {
    homes.add(link.aim_at(@meant(link)))
  }

  homes.keys()
}

// Other text at a page's path can pass for a new version of it, if that has its title, or if the
// old text didn't all go to one place.
fn Model.may_be_rewritten(self, path: Str, topics: [Int], home_count: Int) -> Bool {
  now = @after.first_where(each => each.path == path) else return false
  now.title == @before[topics[0]].title
    or home_count != 1
    or topics.any(topic => @topics[topic].fate is :deleted)
}

// Returns where the link's destination went, if that's beyond doubt.
fn Model.sure_home(self, link: Link) -> Address? {
  topics = @topics_meant(link)
  homes = @homes(link)
  if homes.size == 1 and topics.all(topic => @topics[topic].fate is not :deleted) {
    return homes[0]
  }

  // A page is still itself if half of it is there, whatever became of the rest.
  meant = link.aim_at(@meant(link))
  kept = @after.count(each => topics.has(each.topic) and link.aim_at(each) == meant)
  if 2 * kept >= topics.size { meant } else { none }
}

// Returns where a target on the current page at `from` leads, or none if it's broken.
fn Model.reached(self, from: Str, target: Target) -> Address? {
  if @after.first_where(each => {
    target.names(from, each.path) and (target.anchor is none or target.anchor == each.anchor)
  }) is some(found) {
    return Address { path: found.path, anchor: target.anchor }
  }

  // A folder with no index page is shown as a list of its files.
  folder = try target.followed(from)
  is_listing = target.anchor is none
    and target.naming is :folder
    and @after.any(each => each.path.starts_with(folder))
  if is_listing { Address { path: folder, anchor: none } } else { none }
}

type Action = keep | mend(to: Address) | leave(Candidates)

// Returns what may rightly be done about a link.
fn Model.actions(self, here: Placement, link: Link, target: Target) -> List<Action> {
  repairs = @repairs(here.path, link)
  reached = @reached(here.path, target) else return repairs
  if @sure_home(link) == reached { return [:keep] }

  // It may work only by accident. It can still be kept if there's any doubt about that, as there is
  // if another link with its words rightly leads there.
  is_mistakable = @topics
    .flat_map(topic => topic.links())
    .any(other => link.is_common and other.is_common and @homes(other).has(reached))

  is_traced = @topics[here.topic].fate is :moved(_) | :reworded(_) and not is_mistakable
  if is_traced and @sure_home(link) is not none and not link.is_to_page { return repairs }
  mends = repairs.filter(action => action is :mend(to) and to != reached)
  if is_traced and @new_home(link) is some(home) and home != reached {
    return mends + [:leave(:exactly([home.seen_from(here.path)]))]
  }

  is_gone = @topics_meant(link).all(topic => @topics[topic].fate is :deleted)
  if is_traced and is_gone and @is_taken_over(link, reached) {
    return mends + [:leave(:exactly([]))]
  }

  mends + [:keep, :leave(:unknown)]
}

// Returns true if `reached` is just what some other place of the link's kind used to be.
fn Model.is_taken_over(self, link: Link, reached: Address) -> Bool {
  now = @after.filter(each => link.aim_at(each) == reached).map(each => each.topic)
  @before.any(was => {
    other = Link { ..link, to: u8(was.topic) }
    @topics_meant(other) == now and @new_home(other) == reached and @sure_home(other) == reached
  })
}

// Returns the one place that has all of the wording that the link led to, if there is one.
fn Model.new_home(self, link: Link) -> Address? {
  topics = @topics_meant(link)
  homes = Set.of(@after.filter(each => topics.has(each.topic)).map(each => link.aim_at(each)))
  is_whole = topics.all(topic => @topics[topic].fate is :moved(_))
  if is_whole and homes.size == 1 { homes.keys()[0] } else { none }
}

// Returns what may be done about the link if it's broken. That's just one thing, unless it's to a
// page whose sections had different fates.
fn Model.repairs(self, from: Str, link: Link) -> List<Action> {
  if @sure_home(link) is some(home) { return [:mend(home)] }
  homes = @homes(link)
  if homes.is_empty() { return [:leave(:unknown)] }
  if homes.all(home => home.path.starts_with("new/")) and @topics_meant(link).size == 1 {
    // A page with the same name or title may be suggested as well.
    places = homes.map(home => home.seen_from(from))
    return [:leave(if link.is_to_page { :at_least(places) } else { :exactly(places) })]
  }

  homes.map(home => Action.mend(home)) + [:leave(:unknown)]
}
