// Sets, as the map keeps them: lists whose elements are in ascending order, with no repeats.

// Whether every element has a place in the order. Only a NaN, or a value that holds one, doesn't.
pub fn can_order<T: Ordered>(elements: [T]) -> Bool { elements.all(element => element == element) }

// A NaN would send searches down the wrong branches, and so hide other keys too.
pub fn refuse_nans<T: Ordered>(elements: [T]) { require can_order(elements) }

// Returns the position of each different element, in ascending order of element.
pub fn positions_in_order<T: Ordered>(elements: [T]) -> List<Int> {
  var positions = place_few(elements) else elements.sorted_indexes((a, b) => a < b)
  positions.dedup_by(at => elements[at..at + 1])
  positions
}

// An element's place is the number that come before it. This compares every pair, but is faster
// than a sort, since it has no branches to guess and no comparison waits for another. It returns
// none if there are too many, or if a NaN has put two in one place.
fn place_few<T: Ordered>(elements: [T]) -> List<Int>? {
  if elements.size > 32 { return none }

  var places = [0; 32]
  for later, element in elements {
    var place = later
    for earlier in 0..later {
      is_out_of_order = Int(element < elements[earlier])
      places[earlier] += is_out_of_order
      place -= is_out_of_order
    }

    places[later] = place
  }

  var positions = List.filled(elements.size, -1)
  for at in 0..elements.size { positions[places[at]] = at }
  if positions.has(-1) { none } else { positions }
}

// Whether a set is just the elements at these positions.
pub fn is_at_positions<T: Ordered>(set: [T], elements: [T], positions: [Int]) -> Bool {
  if set.size != positions.size { return false }
  for n, at in positions {
    if set[n] != elements[at] { return false }
  }

  true
}

// These definitions are for claims, and are never compiled.

pub spec fn is_set<T: Exact + Ordered>(elements: [T]) -> Bool {
  every j in 0..elements.size {
    every i in 0..j { elements[i] < elements[j] }
  }
}

// These three take any lists, in any order and with any repeats.
pub spec fn is_subset<T: Exact + Ordered>(a: [T], b: [T]) -> Bool {
  every element in a { b.has(element) }
}

pub spec fn is_same_set<T: Exact + Ordered>(a: [T], b: [T]) -> Bool {
  is_subset(a, b) and is_subset(b, a)
}

pub spec fn is_proper_subset<T: Exact + Ordered>(a: [T], b: [T]) -> Bool {
  is_subset(a, b) and not is_subset(b, a)
}
