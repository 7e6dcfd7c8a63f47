// The words in and around a reference, by which it's recognized in the other copy.
import fnv
import unicode
import ./references { Paragraph, Reference, reach }
import ./wording

// A word's hash, whatever its case.
pub type Word = u64

pub type Surroundings {
  own: List<Word>,
  is_attached: Bool,  // to what's before it, as in `args[1]`
  is_full: Bool,
  is_symbol: Bool,  // its label is a number or one letter
  before: Side,
  after: Side,
}

// The nearest word comes first. The first `in_sentence` of them are in the reference's sentence.
type Side { words: List<Word>, in_sentence: Int }

// Which of the words around two references have to be the same.
pub type Likeness = passage | sentence | lead_in | follow_on | own_words

// What two references have in common if they have some likeness.
pub data Print { own: List<Word>, is_attached: Bool, before: List<Word>, after: List<Word> }

const side_words = 6
const phrase_words = 4

pub fn Surroundings.new(paragraph: Paragraph, reference: Reference) -> Surroundings {
  left = paragraph.wording[..reference.start].last_items(reach).utf8_lossy()
  right = paragraph.wording[reference.end..].first_items(reach).utf8_lossy()
  start = sentence_ends(left).last() else 0
  end = sentence_ends(right).first() else right.size
  Surroundings {
    own: words_of(reference.words.utf8_lossy()),
    is_attached: left.bytes.last() is some(c) and (c.is_letter() or c.is_digit() or c is ']' | ')'),
    is_full: reference.is_full,
    is_symbol: reference.label.size == 1 or reference.label.bytes.all(c => c.is_digit()),
    before: side(
      words_of(left[start..]).reversed(),
      words_of("{paragraph.above} {left[..start]}").reversed(),
    ),
    after: side(words_of(right[..end]), words_of(right[end..])),
  }
}

fn side(sentence: [Word], beyond: [Word]) -> Side {
  Side {
    words: (sentence + beyond).first_items(side_words),
    in_sentence: min(sentence.size, side_words),
  }
}

fn words_of(text: Str) -> List<Word> {
  wording.split_words(unicode.lower(text)).map(word => fnv.hash_64(word))
}

// Returns the offset after each mark that ends a sentence.
fn sentence_ends(text: Str) -> List<Int> {
  unicode.char_indices(text).filter_map(((at, c)) => {
    end = at + c.utf8_size()
    is_end = c is '。' or (c is '.' | '!' | '?' and text.get(end) is some(next) and next.is_space())
    if is_end { end } else { none }
  })
}

// Returns none if the print would have fewer than `least` words' worth of evidence.
pub fn Surroundings.print(self, likeness: Likeness, least: Int) -> Print? {
  (before, after) = match likeness {
    :passage => (side_words, side_words)
    :sentence => (@before.in_sentence, @after.in_sentence)
    :lead_in => (phrase_words, 0)
    :follow_on => (0, phrase_words)
    :own_words => (0, 0)
  }

  found = Print {
    own: @own,
    is_attached: @is_attached,
    before: @before.words.first_items(before),
    after: @after.words.first_items(after),
  }

  // `[1]` or `[x]` says nothing by itself, and `[the plan][1]` says more than `[plan]` does.
  own = if @is_full { 2 } else if @is_symbol { 0 } else { 1 }
  if own + found.before.size + found.after.size >= least { found } else { none }
}

// Returns true if this has at least half of the other words in the sentence of `was`.
pub fn Surroundings.rewords(self, was: Surroundings) -> Bool {
  (now, then) = (@sentence(), was.sentence())
  kept = then.count(word => now.has(word))
  @is_attached == was.is_attached and 2 * kept >= then.size and (kept > 0 or @is_full)
}

fn Surroundings.sentence(self) -> List<Word> {
  @before.words[..@before.in_sentence] + @after.words[..@after.in_sentence]
}
