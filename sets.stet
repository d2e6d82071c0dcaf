// Sets, as the trie keeps them: lists whose elements are in ascending order, with no repeats.

part proofs/sets

// Whether every element has a place in the order. Only a NaN, or a value that holds one, doesn't.
pub fn can_order<T: Ordered>(elements: [T]) -> Bool { elements.all(element => element == element) }

pub fn to_set<T: Ordered + Copy>(elements: [T]) -> List<T> {
  // A NaN would send searches down the wrong branches, and so hide other keys too.
  require can_order(elements)
  claim is_set(result) and is_same_set(result, elements)

  var set = elements.sorted()
  set.dedup()
  set
}

// Returns how many of a set's elements are at most `limit`.
pub fn count_up_to<T: Ordered>(set: [T], limit: T) -> Size {
  claim result <= set.size
  claim if is_set(set) {
    every at, element in set { (element <= limit) == (at < result) }
  }

  set.partition_point(element => element <= limit)
}

// These definitions are for claims, and are never compiled.

pub spec fn is_set<T: Exact + Ordered>(elements: [T]) -> Bool {
  every j in 0..elements.size {
    every i in 0..j { elements[i] < elements[j] }
  }
}

// These three take any lists, in any order and with any repeats.
pub spec fn is_subset<T: Exact + Ordered>(a: [T], b: [T]) -> Bool {
  every element in a { b.has(element) }
}

pub spec fn is_same_set<T: Exact + Ordered>(a: [T], b: [T]) -> Bool {
  is_subset(a, b) and is_subset(b, a)
}

pub spec fn is_proper_subset<T: Exact + Ordered>(a: [T], b: [T]) -> Bool {
  is_subset(a, b) and not is_subset(b, a)
}
