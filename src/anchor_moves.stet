// An HTML anchor's id is written by hand. So where that's found again with what held it, it settles
// where the anchor went, however few words those are.
part of section_moves

// Returns the current sections that have one of the earlier one's names as an HTML id.
fn Matcher.id_bearers(self, from: Int) -> List<Int> {
  entry = @before.entries[from]
  var found = List<Int>()
  if @after.by_id.is_empty() { return found }
  for name in entry.ids + [entry.title] {
    if @after.by_id.get(name) is some(bearers) and bearers.size <= max_repeats {
      found.extend(bearers)
    }
  }

  found
}

// Returns true if the two have the same anchor, and it's still with its wording. A heading that was
// replaced by an HTML anchor, or the other way around, has most of that around the anchor's holder.
fn Matcher.is_together(self, from: Int, to: Int) -> Bool {
  (before, after) = (@before.entries[from], @after.entries[to])
  if not (before.is_holder and after.is_called(before.title))
      and not (after.is_holder and before.is_called(after.title)) {
    return false
  }

  (was, now) = (@compared.earlier_at(from), @compared.current_at(to))
  if not before.is_holder {
    return is_mostly_in(was, now, @compared.current_at(@after.enclosing(to)))
  }

  if not after.is_holder {
    return is_mostly_in(now, was, @compared.earlier_at(@before.enclosing(from)))
  }

  was.is_empty() or is_mostly_in(was, now) or is_mostly_in(now, was)
}

fn is_mostly_in(phrases: [u32], one: [u32], other: [u32] = []) -> Bool {
  found = phrases.count(phrase => has_phrase(one, phrase) or has_phrase(other, phrase))
  found > 0 and 100 * found >= drift.moved_portion * phrases.size
}

// A heading that went to another page with its HTML anchor needs no wording, if it's unchanged.
fn Matcher.is_carried(self, from: Int, to: Int) -> Bool {
  @page_share(from, to) < convincing_share
    and @before.entries[from].ids.any(id => @after.entries[to].ids.has(id))
    and @compared.earlier_at(from) == @compared.current_at(to)
}

// An anchor goes where it's still with its holder. Failing that it follows the holder's wording,
// but not to a look-alike, even as a suggestion.
fn Matcher.narrow_anchor(self, from: Int, found: [Lead]) -> List<Lead> {
  own = found.filter(lead => not lead.is_taken)
  if own.size <= 1 { return own }
  together = own.filter(lead => @is_together(from, lead.to))
  if together.is_empty() { own } else { together }
}
