// Finds which of some changes to a page can be made together.

// Returns `kept`, and then as many of the `others` as are allowed along with those, in order.
// Trying them by halves takes few readings of the page, since it's rare for one to be refused.
pub fn sift<T: Copy>(kept: [T], others: [T], is_allowed: fn([T]) -> Bool) -> List<T> {
  if is_allowed(kept + others) { return kept + others }
  if others.size <= 1 { return copy kept }
  half = others.size / 2
  sift(sift(kept, others[..half], is_allowed), others[half..], is_allowed)
}

expect sift([1], [2, 3, 4, 5], tried => not tried.has(3)) == [1, 2, 4, 5]
expect sift([1], [2, 3, 4], tried => tried.sum() <= 5) == [1, 2]
