// Sets, as the map keeps them: lists whose elements are in ascending order, with no repeats.

part proofs/sets

// Whether every element has a place in the order. Only a NaN, or a value that holds one, doesn't.
pub fn can_order<T: Ordered>(elements: [T]) -> Bool { elements.all(element => element == element) }

// A NaN would send searches down the wrong branches, and so hide other keys too.
pub fn refuse_nans<T: Ordered>(elements: [T]) { require can_order(elements) }

// Returns the position of each different element, in ascending order of element.
pub fn positions_in_order<T: Ordered>(elements: [T]) -> List<Int> {
  claim every at in result { 0 <= at < elements.size }
  claim if can_order(elements) { lists_all(elements, result) and ascends(elements, result) }
  claim lists_nans(elements, result)

  var positions = place_few(elements) else elements.sorted_indexes((a, b) => a < b)
  drop_repeats(edit positions, elements)
  positions
}

// Drops each position whose element equals the last one that was kept. `dedup_by` would have to
// copy the elements, or else take each as a slice, which its own proof can't follow for some
// tuples.
inline fn drop_repeats<T: Ordered>(edit positions: List<Int>, elements: [T]) {
  spec given = old positions
  spec is_sorted = can_order(elements) and never_descends(elements, given)

  proved require every at in positions { 0 <= at < elements.size }
  claim every at in positions { 0 <= at < elements.size }
  claim if is_sorted { ascends(elements, positions) }
  claim every at in given {
    any other in positions { other == at or elements[other] == elements[at] }
  }

  if positions.is_empty() { return }

  // An importer proves this again for its own elements, so it keeps some steps that the package's
  // own types can do without.
  var last = 0
  spec var last_from = 0
  for n in 1..positions.size {
    invariant positions.size == given.size and 0 <= last <= last_from < n
    invariant every at in positions { 0 <= at < elements.size }
    invariant positions[last] == given[last_from]
    invariant every later in n..given.size { positions[later] == given[later] }
    invariant if is_sorted {
      every j in 0..last + 1 {
        every i in 0..j { elements[positions[i]] < elements[positions[j]] }
      }
    }

    invariant every done in 0..n {
      any k in 0..last + 1 {
        positions[k] == given[done] or elements[positions[k]] == elements[given[done]]
      }
    }

    at = positions[n]
    is_new = elements[positions[last]] != elements[at]
    prove every k in 0..last + 1 {
      if is_sorted and is_new { elements[positions[k]] < elements[at] }
    } by {
      order_laws(elements[positions[last]], elements[at], elements[at])
      order_laws(elements[positions[k]], elements[positions[last]], elements[at])
    }

    positions[last + 1] = at
    last += Int(is_new)
    spec last_from = if is_new { n } else { last_from }
  }

  positions.truncate(last + 1)
}

// Returns each different element once, in ascending order. Panics if there's a NaN.
pub fn set_of<T: Ordered + Copy + Owned>(elements: [T]) -> List<T> {
  claim can_order(elements) and is_set(result) and is_same_set(result, elements)

  refuse_nans(elements)
  positions_in_order(elements).map(at => elements[at])
}

// Returns the elements of one set that another lacks. It searches the other for each of them, since
// that may be far longer.
pub fn difference<T: Ordered + Copy + Owned>(set: [T], other: [T]) -> List<T> {
  claim if is_set(other) { identical(result, outside(set, other)) }

  set.filter(element => not is_in_set(element, other))
}

fn is_in_set<T: Ordered>(element: T, set: [T]) -> Bool {
  claim if is_set(set) { result == set.has(element) }

  proof order_laws_among(set, [element], set)
  at = set.partition_point(other => other < element)
  at < set.size and set[at] == element
}

// An element's place is the number that come before it. This compares every pair, but is faster
// than a sort, since it has no branches to guess and no comparison waits for another. It returns
// none if there are too many, or if a NaN has put two in one place.
fn place_few<T: Ordered>(elements: [T]) -> List<Int>? {
  claim if result is some(positions) {
    (every at in positions { 0 <= at < elements.size })
      and every at in 0..elements.size { positions.has(at) }
  }

  claim if can_order(elements) and result is some(positions) {
    lists_all(elements, positions) and never_descends(elements, positions)
  }

  if elements.size > 32 { return none }

  var places = [0; 32]
  for later, element in elements {
    invariant every at in 0..later { places[at] == place_among(elements, at, later) }

    var place = later
    for earlier in 0..later {
      invariant every at in 0..later {
        places[at] == place_among(elements, at, later + Int(at < earlier))
      }

      invariant place == place_among(elements, later, earlier) + later - earlier

      is_out_of_order = Int(element < elements[earlier])
      places[earlier] += is_out_of_order
      place -= is_out_of_order
    }

    places[later] = place
  }

  prove every a in 0..elements.size {
    every b in 0..elements.size {
      if can_order(elements) and goes_before(elements, a, b) { places[a] < places[b] }
    }
  } by {
    places_are_in_order(elements, a, b, elements.size)
  }

  var positions = List.filled(elements.size, -1)
  for at in 0..elements.size {
    invariant positions.size == elements.size
    invariant every place, from in positions {
      from == -1 or (0 <= from < at and places[from] == place)
    }

    invariant every from in 0..at {
      0 <= places[from] < elements.size
        and (positions[places[from]] == from or not can_order(elements))
    }

    positions[places[at]] = at
  }

  proof if not positions.has(-1) { pigeonhole_in_range(positions, at => at, 0, elements.size) }
  if positions.has(-1) { none } else { positions }
}

// Whether a set is just the elements at these positions.
pub fn is_at_positions<T: Ordered>(set: [T], elements: [T], positions: [Int]) -> Bool {
  claim if every at in positions { 0 <= at < elements.size } {
    result == (set.size == positions.size and every n, at in positions { set[n] == elements[at] })
  }

  if set.size != positions.size { return false }
  for n, at in positions {
    if set[n] != elements[at] { return false }
  }

  true
}

// These definitions are for claims, and are never compiled.

pub spec fn is_set<T: Exact + Ordered>(elements: [T]) -> Bool {
  every j in 0..elements.size {
    every i in 0..j { elements[i] < elements[j] }
  }
}

// These three take any lists, in any order and with any repeats.
pub spec fn is_subset<T: Exact + Ordered>(a: [T], b: [T]) -> Bool {
  every element in a { b.has(element) }
}

pub spec fn is_same_set<T: Exact + Ordered>(a: [T], b: [T]) -> Bool {
  is_subset(a, b) and is_subset(b, a)
}

pub spec fn is_proper_subset<T: Exact + Ordered>(a: [T], b: [T]) -> Bool {
  is_subset(a, b) and not is_subset(b, a)
}

// The elements of `a` that `b` lacks, as they come.
internal spec fn outside<T: Ordered>(a: [T], b: [T]) -> [T] {
  claim result.size <= a.size

  a.filter(element => not b.has(element))
}

// The set of the elements of `a` that `b` lacks. Those two may be in any order, and have repeats.
pub spec fn is_difference<T: Exact + Ordered>(set: [T], a: [T], b: [T]) -> Bool {
  is_set(set)
    and (every element in set { a.has(element) and not b.has(element) })
    and every element in a { b.has(element) or set.has(element) }
}

// How many different elements of `a` aren't in `b`.
pub spec fn count_outside<T: Exact + Ordered>(a: [T], b: [T]) -> Int {
  claim result >= 0

  last = a.last() else return 0
  before = a[..a.size - 1]
  count_outside(before, b) + Int(not b.has(last) and not before.has(last))
}

// Every element is at one of the positions, or equals one that is.
internal spec fn lists_all<T: Ordered>(elements: [T], positions: [Int]) -> Bool {
  (every at in positions { 0 <= at < elements.size }) and every element in elements {
    any at in positions { elements[at] == element }
  }
}

// Every element that doesn't equal itself is at one of the positions.
internal spec fn lists_nans<T: Ordered>(elements: [T], positions: [Int]) -> Bool {
  every at, element in elements { element == element or positions.has(at) }
}

internal spec fn ascends<T: Ordered>(elements: [T], positions: [Int]) -> Bool {
  (every at in positions { 0 <= at < elements.size }) and every j in 0..positions.size {
    every i in 0..j { elements[positions[i]] < elements[positions[j]] }
  }
}
