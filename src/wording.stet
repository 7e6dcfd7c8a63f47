// Measures how much wording two passages share.
//
// A passage is the set of its phrases, which are its words and its pairs of neighboring words. A
// phrase weighs less the more earlier passages have it, so that boilerplate is weak evidence.
import unicode

pub type Percent = Int where 0 <= it <= 100

// The numbers of a passage's phrases, sorted and without repeats.
pub type Passage = List<u32>

// Gives each phrase a number.
pub type Phrasebook { words: Map<Text, u32> = Map(), pairs: Map<(u32, u32), u32> = Map() }

// Compares passages of the earlier copy with the current ones. Both are known by their positions.
pub type Comparison {
  earlier: List<Passage>,
  current: List<Passage>,
  weights: List<u32>,  // for each phrase
  // The current passages that have phrase p are postings[starts[p]..starts[p + 1]], last first.
  starts: List<u32>,
  postings: List<u32>,
}

// How much of an earlier passage is in the current one at `to`. Unlike a share, a portion
// leaves nothing to doubt, so all of a short passage is 100.
pub data Overlap { to: Int, weight: Int, share: Percent, portion: Percent }

// The passages from `start` up to `end`.
pub data PassageRange { start: Int, end: Int }

// What more passages than this have in common says nothing about where one of them went. Leaving
// it out also keeps the work in proportion to the size of the documentation.
pub const max_repeats = 32

const unique_weight = 1 << 16

// Every passage is taken to have this much more wording that wasn't found, so that a match of a few
// words, such as "Coming soon", is never convincing.
const doubt = 4 * unique_weight

pub fn Phrasebook.new() -> Phrasebook { Phrasebook {} }

pub fn Phrasebook.read(edit self, text: Str) -> Passage {
  var phrases = List<u32>(), previous: u32? = none
  for word in split_words(unicode.lower(text)) {
    next = @next_number()
    number = @words.get_or_insert(word, next)
    phrases.push(number)
    if previous is some(before) {
      next_pair = @next_number()
      phrases.push(@pairs.get_or_insert((before, number), next_pair))
    }

    previous = number
  }

  union([phrases])
}

fn Phrasebook.next_number(self) -> u32 { u32(@words.size + @pairs.size) }

pub fn union(passages: [Passage]) -> Passage {
  var phrases = List<u32>()
  for passage in passages { phrases.extend(passage) }
  phrases.sort()
  phrases.dedup()
  phrases
}

pub fn has_words(text: Str) -> Bool { text.chars.any(c => is_in_word(c)) }

fn is_in_word(c: Char) -> Bool { unicode.is_letter(c) or unicode.is_digit(c) }

// Chinese and Japanese have no spaces, so each of their characters counts as a word.
pub fn split_words(text: Str) -> List<Str> {
  var words = List<Str>(), start = 0
  for (at, c) in unicode.char_indices(text) {
    is_word_part = is_in_word(c)
    if is_word_part and unicode.char_width(c) < 2 { continue }
    if start < at { words.push(text[start..at]) }
    start = at + c.utf8_size()
    if is_word_part { words.push(text[at..start]) }
  }

  if start < text.size { words.push(text[start..]) }
  words
}

pub fn Phrasebook.compare(
  self,
  take earlier: List<Passage>,
  take current: List<Passage>,
) -> Comparison {
  weights = @count_passages(earlier).map(count => {
    if 0 < count <= max_repeats { unique_weight / count } else { 0 }
  })

  // Each start begins at the end of its phrase's range, and steps back as that's filled.
  var starts = @count_passages(current) + [0]
  for phrase in 1..starts.size { starts[phrase] += starts[phrase - 1] }
  var postings = List.filled(starts[starts.size - 1], u32(0))
  for at, passage in current {
    for phrase in passage {
      starts[phrase] -= 1
      postings[starts[phrase]] = u32(at)
    }
  }

  Comparison { earlier, current, weights, starts, postings }
}

fn Phrasebook.count_passages(self, passages: [Passage]) -> List<u32> {
  var counts = List.filled(@next_number(), u32(0))
  for passage in passages {
    for phrase in passage { counts[phrase] += 1 }
  }

  counts
}

// Returns every current passage that has any of the wording of the earlier one at `from`.
pub fn Comparison.overlaps(self, from: Int) -> List<Overlap> {
  var shared = Map<u32, Int>(), total = 0
  for phrase in @earlier[from] {
    weight = @weights[phrase]
    if weight == 0 { continue }
    total += weight
    for to in @postings[@starts[phrase]..@starts[phrase + 1]] {
      shared.get_or_insert(to, 0) += weight
    }
  }

  shared.map((to, weight) => Overlap {
    to,
    weight,
    share: share_of(weight, total),
    portion: 100 * weight / total,
  })
}

// Like an Overlap's share, but only of the wording that the earlier passage `rival` doesn't have.
pub fn Comparison.distinct_share(self, from: Int, rival: Int, to: Int) -> Percent {
  var shared = 0, total = 0
  for phrase in @earlier[from] {
    if has_phrase(@earlier[rival], phrase) { continue }
    total += @weights[phrase]
    if has_phrase(@current[to], phrase) { shared += @weights[phrase] }
  }

  share_of(shared, total)
}

pub fn Comparison.earlier_wording(self, from: PassageRange) -> Passage {
  union(@earlier[from.start..from.end])
}

// Returns the portion of some earlier wording that's anywhere in `to`, or none if it's no evidence.
pub fn Comparison.portion(self, phrases: Passage, to: PassageRange) -> Percent? {
  var shared = 0, total = 0
  for phrase in phrases {
    weight = @weights[phrase]
    if weight == 0 { continue }
    total += weight
    having = @postings[@starts[phrase]..@starts[phrase + 1]]
    if having.get(having.partition_point(at => at >= to.end)) is some(at) and at >= to.start {
      shared += weight
    }
  }

  if total == 0 { none } else { 100 * shared / total }
}

// Returns true if at least half of the current passage's phrases are from the earlier one.
pub fn Comparison.makes_up(self, from: Int, to: Int) -> Bool {
  shared = @earlier[from].count(phrase => has_phrase(@current[to], phrase))
  2 * shared >= @current[to].size
}

pub fn Comparison.earlier_at(self, from: Int) -> [u32] { @earlier[from] }
pub fn Comparison.current_at(self, to: Int) -> [u32] { @current[to] }

pub fn Comparison.is_blank(self, from: Int) -> Bool { @earlier[from].is_empty() }

pub fn Comparison.is_identical(self, from: Int, to: Int) -> Bool {
  not @is_blank(from) and @earlier[from] == @current[to]
}

pub fn has_phrase(passage: [u32], phrase: u32) -> Bool {
  passage.get(passage.partition_point(other => other < phrase)) == phrase
}

fn share_of(shared: Int, total: Int) -> Percent { 100 * shared / (total + doubt) }
