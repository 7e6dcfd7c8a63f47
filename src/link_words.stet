// Finds the words of each link in HTML. They're between its two tags, which may be in different
// blocks of the page.
import ./inlines { Inlines }
import ./link_syntax

// An element that hasn't been closed. Its targets begin at `sites`, and its words at `words_at`.
type Element { sites: List<Int>, words_at: Int }

pub type Reader {
  words: List<u8> = [],
  open: Map<Text, Element> = Map(),  // by name
  by_site: Map<Int, Text> = Map(),   // each link's words, by where its target begins
}

pub fn Reader.new() -> Reader { Reader {} }

// Reads the page's next block.
pub fn Reader.add(edit self, found: Inlines) {
  var at = 0
  for cue in found.cues {
    @add_words(found.content.wording[at..cue.wording_at])
    at = cue.wording_at
    match cue.kind {
      :opening(name, sites) => @open[name] = Element { sites, words_at: @words.size }
      :closing(name) => @close(name)
      :image(description) => @add_words(" {description} ")
    }
  }

  @add_words(found.content.wording[at..])
  @add_words(" ")
}

fn Reader.add_words(edit self, words: [u8]) {
  if not @open.is_empty() { @words.extend(words) }
}

// An element's words don't count for those around it, or deep nesting would take quadratic time.
fn Reader.close(edit self, name: Str) {
  element = @open.swap_remove(name) else return

  // If the tags are wrongly nested, another element has taken this one's words.
  if element.words_at > @words.size { return }
  words = link_syntax.key_of(@words.split_off(element.words_at))
  if words.is_empty() { return }
  for site in element.sites { @by_site[site] = words }
}

// Returns the words of the link whose target begins at `site`, if it has any between its tags.
pub fn Reader.words_for(self, site: Int) -> Text? { @by_site.get(site) }
