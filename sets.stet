// Sets, as the trie keeps them: lists whose elements are in ascending order, with no repeats.

// Whether every element has a place in the order. Only a NaN, or a value that holds one, doesn't.
pub fn can_order<T: Ordered>(elements: [T]) -> Bool { elements.all(element => element == element) }

pub fn to_set<T: Ordered + Copy>(elements: [T]) -> List<T> {
  // A NaN would send searches down the wrong branches, and so hide other keys too.
  require can_order(elements)

  var set = elements.sorted()
  set.dedup()
  set
}

// Returns how many of a set's elements are at most `limit`.
pub fn count_up_to<T: Ordered>(set: [T], limit: T) -> Size {
  set.partition_point(element => element <= limit)
}
