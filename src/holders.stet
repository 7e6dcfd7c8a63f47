// Gives each HTML anchor the text that holds it: a paragraph, a table row, or the like. A section
// is first read whole, and then each holder with an anchor is taken out, as a section of its own.
import ./references { Paragraph }
import ./sections { Section }
import ./wording { max_repeats }

// How much of a section's body and links, and of its page's paragraphs, come before some point.
pub data Extent { body: Int = 0, links: Int = 0, paragraphs: Int = 0 }

// A holder runs up to the next one. `group` is where its list item, or else its block, begins.
pub data Holder { start: Extent, group: Int, has_content: Bool = false, ids: List<Text> = [] }

// An anchor with no words or picture belongs to its group, and if that has none, to what follows.
pub fn pass_on_bare_anchors(edit holders: List<Holder>) {
  var above: Int? = none, bare = List<Int>()
  for at in 0..=holders.size {
    if at < holders.size and not holders[at].has_content {
      if not holders[at].ids.is_empty() { bare.push(at) }
      continue
    }

    for from in replace(edit bare, []) {
      group = holders[from].group
      is_last_in_group = holders.get(at)?.group != group
      to = match above {
        some(previous) if is_last_in_group and holders[previous].group >= group => previous
        else => if at < holders.size { at } else { from }
      }

      ids = replace(edit holders[from].ids, [])
      holders[to].ids.append(ids)
    }

    above = at
  }
}

// Returns the section without the holders that have anchors, and then a section for each of those
// anchors. The paragraphs in them are told which that is.
pub fn split_off(
  take whole: Section,
  holders: [Holder],
  edit paragraphs: List<Paragraph>,
) -> List<Section> {
  if holders.all(holder => holder.ids.is_empty()) { return [whole] }
  var sections: List<Section> = [Section { ..whole, body: "", links: [] }]
  last = Extent { body: whole.body.size, links: whole.links.size, paragraphs: paragraphs.size }
  for at, holder in holders {
    (start, end) = (holder.start, holders.get(at + 1)?.start else last)
    body = whole.body[start.body..end.body]
    home = if holder.ids.is_empty() { 0 } else { sections.size }
    for position, id in holder.ids {
      // Wording that so many sections share would be no evidence for any of them.
      is_worded = position == 0 or holder.ids.size <= max_repeats
      sections.push(Section {
        kind: :holder,
        title: id,
        anchors: [id],
        ids: [id],
        body: if is_worded { body } else { "" },
      })
    }

    if home == 0 { sections[0].body.add(body) }
    sections[home].links.extend(whole.links[start.links..end.links])
    for edit paragraph in paragraphs[start.paragraphs..end.paragraphs] { paragraph.section += home }
  }

  sections
}
