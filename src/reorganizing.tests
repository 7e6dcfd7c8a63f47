// Reorganizes generated documentation, and compares the repairs with what's known to have happened.
// The model writes its own pages, anchors and relative paths, and shares no code with the program.
import ./helpers { Files, prose, tree_of }
import ./mend

table File    | path: Str            | way_up: Str {
  home        | "index.md"           | ""
  notes       | "notes.md"           | ""
  guide       | "guide/index.md"     | "../"
  guide_notes | "guide/notes.md"     | "../"
  deep        | "guide/more/deep.md" | "../../"
}

type Title = setup | usage | example
type Spot { file: File, title: Title }

// A section, which has wording of its own and links to the section numbered `links_to`.
type Topic { before: Spot, after: Spot?, links_to: u8 }
type Topics = List<Topic> where it.size <= 12

// Returns the file and the anchor of a section, given where each of them is.
fn address(spots: [Spot?], topic: Int) -> Text? {
  spot = try spots[topic]
  repeats = spots[..topic].count(other => other == spot)
  "{spot.file.path}#{spot.title.name}{if repeats > 0 { "-{repeats}" } else { "" }}"
}

// Writes the pages, each of which has its sections in order of their numbers.
fn write(spots: [Spot?], targets: [Text]) -> Files {
  var pages = Map<Text, Text>()
  for topic, maybe in spots {
    spot = maybe else continue
    pages.get_or_insert(spot.file.path, "")
      .add("## {spot.title.name}\n{prose("t{topic}")}[link{topic}]({targets[topic]})\n\n")
  }

  pages.map((path, text) => (path, text))
}

fn mend_all(before: Files, after: Files) -> Files {
  var pages = Map.of_pairs(after)
  for repair in mend.plan(tree_of(before), tree_of(after)) {
    if repair.bytes is some(bytes) { pages[repair.path] = bytes.utf8_lossy() }
  }

  pages.map((path, text) => (path, text))
}

// Returns the file and the anchor that a target names, as `address` gives them.
fn followed(from: File, target: Str) -> Text {
  var names = from.path.split('/').list()
  _ = names.pop()
  for name in target.split('/') {
    if name == ".." { _ = names.pop() else return "outside" } else { names.push(name) }
  }

  names.join("/")
}

fn target_of(files: Files, topic: Int) -> Text {
  all = files.map(((_, text)) => text).join("")
  (all.cut_text("[link{topic}](").1 else panic("the link is still there")).cut(')').0
}

test "every link follows its section, and nothing else changes" (topics: Topics) {
  old_spots = topics.map(topic => some(topic.before))
  new_spots = topics.map(topic => topic.after)
  old_targets = topics.map(topic => {
    topic.before.file.way_up
      + (address(old_spots, Int(topic.links_to) % topics.size) else panic("it was there"))
  })

  before = write(old_spots, old_targets)
  mended = mend_all(before, write(new_spots, old_targets))

  var new_targets = copy old_targets
  for at, topic in topics {
    spot = topic.after else continue
    new_targets[at] = target_of(mended, at)
    wanted = address(new_spots, Int(topic.links_to) % topics.size)
    if wanted is none or followed(spot.file, old_targets[at]) == wanted {
      expect new_targets[at] == old_targets[at]
    } else {
      expect followed(spot.file, new_targets[at]) == wanted
    }
  }

  expect mended == write(new_spots, new_targets)
  expect mend_all(before, mended) == mended
}
