// Splits and merges generated pages whose sections have references, and compares the repairs with
// what the rules call for. The model shares no code with the program.
import ./helpers { Files, mend_twice, prose }
import ./model_links { Address, File, Style }

type Label = one | faq
type Form = full | collapsed | shortcut | image

// What a page defines a label as, if this is its first section that uses it.
type Target = undefined | url(u8) | section(u8)

// A section with one reference. If it `takes_definition`, and that's a URL, they move together.
data Topic {
  before: File,
  after: File,
  label: Label,
  form: Form,
  target: Target,
  is_reworded: Bool,
  takes_definition: Bool,
  gains_brackets: Bool,
}

type Topics = List<Topic> where it.size <= 10
type Model { topics: Topics }

fn Label.text(self) -> Str {
  if self is :one { "1" } else { "FAQ" }
}

fn Topic.reference(self) -> Text {
  label = @label.text().lower_ascii()
  match @form {
    :full => "[this][{label}]"
    :collapsed => "[{label}][]"
    :shortcut => "[{label}]"
    :image => "![this][{label}]"
  }
}

fn Model.target_of(self, topic: Topic) -> Target {
  @topics.first_where(each => each.before == topic.before and each.label == topic.label)?.target
    else panic("it's one of them")
}

fn Model.address(self, section: u8, is_current: Bool) -> Address {
  at = Int(section) % @topics.size
  Address {
    path: (if is_current { @topics[at].after } else { @topics[at].before }).path,
    anchor: "t{at}",
  }
}

// Returns where a topic's reference should lead, or none if it wasn't a link.
fn Model.destination(self, topic: Topic) -> Text? {
  match @target_of(topic) {
    :undefined => none
    :url(number) => "https://example.com/{number % 3}"
    :section(number) => @address(number, is_current: true).seen_from(topic.after.path)
  }
}

const style = Style {
  syntax: :angled,
  naming: :whole_name,
  has_dot: true,
  is_short: true,
  has_query: false,
}

// Returns the target of a topic's definition, as it was or as it should be now.
fn Model.written(self, topic: Topic, is_current: Bool) -> Text? {
  :section(number) = @target_of(topic) else return @destination(topic)
  was = style.target(topic.before.path, @address(number, is_current: false))
  style.text(
    if is_current { was.mended(topic.after.path, @address(number, is_current)) } else { was }
  )
}

fn Model.definition(self, topic: Topic, is_current: Bool) -> Text? {
  "[{topic.label.text()}]: <{try @written(topic, is_current)}> 'From {topic.before.name}'\n"
}

fn Model.keeps_definition(self, topic: Topic) -> Bool {
  topic.takes_definition and @target_of(topic) is :url(_)
}

fn Model.before(self) -> Files {
  var pages = Map<Text, Text>()
  for at, topic in @topics {
    pages.get_or_insert(topic.before.path, "")
      .add("## T{at}\n{prose("t{at}")}See {topic.reference()} now.\n\n")
  }

  for topic in @topics {
    pages.get_or_insert(topic.before.path, "")
      .add(@definition(topic, is_current: false) else continue)
  }

  pages.map((path, text) => (path, text))
}

// Each section takes eight lines, and has its reference on the fourth.
fn Model.text_now(self, at: Int) -> Text {
  topic = @topics[at]
  ending = if topic.is_reworded { "for more" } else { "now" }
  brackets = if topic.gains_brackets { "Use args[{topic.label.text()}]." } else { "" }
  kept = if @keeps_definition(topic) { @definition(topic, is_current: true) } else { none }
  "## T{at}\n{prose("t{at}")}See {topic.reference()} {ending}.\n{brackets}\n\n{kept else "\n"}\n"
}

// Returns a current page, what should be added to it, and what should be said of it.
fn Model.page_now(self, file: File, restores: Bool) -> (Text, Text, List<Text>) {
  numbers = List.filled_by(@topics.size, at => at).filter(at => @topics[at].after == file)
  here = numbers.map(at => @topics[at])
  var added = "", said = List<Text>(), done = Set<Label>()
  for position, topic in here {
    own = @destination(topic) else continue
    sharers = here.filter(each => each.label == topic.label)
    in_force =
      sharers.first_where(each => @keeps_definition(each)).map(each => @destination(each) else "")
    if own == in_force or done.has(topic.label) { continue }
    done.add(topic.label)

    start = "docs/{file.path}:{8 * position + 4}: [{topic.label.text()}]"
    targets =
      Set.of(sharers.filter_map(each => @destination(each)).filter(each => each != in_force))
    reason = if in_force is not none {
      "now uses another definition"
    } else if not restores or targets.size > 1 {
      "lost its definition"
    } else if sharers.any(each => each.gains_brackets or @target_of(each) is :undefined) {
      "can't be rewritten without changing the page"
    } else {
      added.add(@definition(topic, is_current: true) else panic("it was a link"))
      said.push("{start} -> {@written(topic, is_current: true) else panic("it was a link")}")
      continue
    }

    said.push("{start} is left: it {reason}")
    for each in targets { said.push("    maybe {each}") }
  }

  (numbers.map(at => @text_now(at)).join(""), added, said)
}

test "each reference gets its own destination, or is reported" (topics: Topics, restores: Bool) {
  model = Model { topics }
  var after = Files(), expected = Files(), report = List<Text>()
  for file in Set.of(topics.map(topic => topic.after)) {
    (text, added, said) = model.page_now(file, restores)
    after.push((file.path, text))
    expected.push((file.path, text + added))
    report.append(said)
  }

  expect mend_twice(model.before(), after, restores) == (expected, report)
}

table Piece  | text: Str {
  word       | "word "
  stop       | ". "
  newline    | "\n"
  blank_line | "\n\n"
  heading    | "\n# "
  item       | "\n- "
  fence      | "\n```\n"
  comment    | "<!--"
  tick       | "`"
  dollar     | "$"
  bang       | "!"
  open       | "["
  close      | "]"
  first      | "[a]"
  second     | "[b]"
  other      | "[c]"
  empty      | "[]"
  target     | "(/t)"
}

fn text_of(pieces: [Piece]) -> Text { pieces.map(piece => piece.text).join("") }

test "whatever the text, restoring only adds its definitions, and a second run changes nothing" (
  kept: List<Piece>,
  written: List<Piece>,
  is_mdx: Bool,
) {
  path = if is_mdx { "x.mdx" } else { "x.md" }
  text = "{prose("a")}{text_of(kept)}"
  before: Files = [(path, "[a]: /a\n[b]: /b\n\n{text}")]
  after = text + text_of(written)
  (mended, _) = mend_twice(before, [(path, after)], restores: true)
  added = mended[0].1.strip_prefix(after) else panic("the text has changed")
  expect ["", "[a]: /a", "[b]: /b", "[a]: /a\n[b]: /b", "[b]: /b\n[a]: /a"].has(added.trim())
}
