// Renumbers generated chapters, each in a folder with a picture and some data of its own. The same
// paths then hold other chapters' files, so a path alone says nothing about what's there.
import ./helpers { Files, mend_all, prose, text_at }

// A `common` file is the same in every chapter that has one.
type Contents = kept | redone | common

// The chapters' new order is that of their ranks. One that `is_new` isn't in the earlier copy.
data Chapter { rank: u8, is_new: Bool, contents: Contents }

type Chapters = List<Chapter> where it.size <= 6

fn text_of(at: Int) -> Text { "# T{at}\n{prose("t{at}")}![](figure.png) [data](data/)\n" }

fn files_of(at: Int, folder: Int, contents: Contents) -> Files {
  version = match contents {
    :kept => "{at}"
    :redone => "{at} again"
    :common => "any"
  }

  [
    ("{folder}/text.md", text_of(at)),
    ("{folder}/figure.png", "picture {version}"),
    ("{folder}/data/table.csv", "table {version}"),
  ]
}

test "no link is sent to another chapter's files" (chapters: Chapters, index_moves: Bool) {
  order = List.filled_by(chapters.size, at => at).sorted_by(at => chapters[at].rank)
  var before: Files = [], after: Files = [], earlier_folders = Map<Int, Int>()
  for at, chapter in chapters {
    if chapter.is_new { continue }
    folder = earlier_folders.size
    earlier_folders[at] = folder
    before.extend(files_of(at, folder, if chapter.contents is :common { :common } else { :kept }))
  }

  for folder, at in order { after.extend(files_of(at, folder, chapters[at].contents)) }
  (mended, _) = mend_all(before, after)
  for folder, at in order {
    expect text_at(mended, "{folder}/text.md") == text_of(at)

    // A link from outside the chapter can be followed only by the file's contents.
    was = earlier_folders.get(at) else continue
    if chapters[at].contents is not :kept { continue }
    successor = chapters[order[was]]
    (path, up) = if index_moves { ("more/list.md", "../") } else { ("list.md", "") }
    for name in ["figure.png", "data/"] {
      index = "{prose("index")}[see]({was}/{name})"
      found = text_at(mend_all(before + [("list.md", index)], after + [(path, index)]).0, path)

      // If unknown files took the old ones' paths, they may be new versions, so it may be left.
      if found == index and (successor.is_new or successor.contents is not :kept) { continue }
      expect found == "{prose("index")}[see]({up}{folder}/{name})"
    }
  }
}
