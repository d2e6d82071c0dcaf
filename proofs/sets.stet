part of sets

spec fn never_descends<T: Ordered>(elements: [T], positions: [Int]) -> Bool {
  (every at in positions { 0 <= at < elements.size }) and every j in 0..positions.size {
    every i in 0..j { not elements[positions[j]] < elements[positions[i]] }
  }
}

// Equal elements stay in the order that they have.
spec fn goes_before<T: Ordered>(elements: [T], a: Int, b: Int) -> Bool {
  0 <= a < elements.size
    and 0 <= b < elements.size
    and if a < b { not elements[b] < elements[a] } else { a != b and elements[a] < elements[b] }
}

// How many of the first `count` elements go before the one at `at`.
spec fn place_among<T: Ordered>(elements: [T], at: Int, count: Int) -> Int {
  claim 0 <= result <= max(count, 0) - Int(0 <= at < count)

  if count <= 0 { return 0 }
  place_among(elements, at, count - 1) + Int(goes_before(elements, count - 1, at))
}

proof fn places_are_in_order<T: Ordered>(elements: [T], a: Int, b: Int, count: Int) {
  claim if can_order(elements) and goes_before(elements, a, b) {
    place_among(elements, a, count) + Int(a < count) <= place_among(elements, b, count)
  }

  if count > 0 { places_are_in_order(elements, a, b, count - 1) }
}

proof fn nothing_is_added<T: Ordered>(elements: [T], positions: [Int]) {
  require every at in positions { 0 <= at < elements.size }
  claim every at in positions.deduped_by(at => elements[at..at + 1]) { 0 <= at < elements.size }

  if positions.size > 0 { nothing_is_added(elements, positions[..positions.size - 1]) }
}

proof fn repeats_are_dropped<T: Ordered>(elements: [T], positions: [Int]) {
  spec kept = positions.deduped_by(at => elements[at..at + 1])

  require can_order(elements), never_descends(elements, positions)

  claim ascends(elements, kept)
  claim every at in kept { positions.has(at) }
  claim every at in positions {
    any other in kept { elements[other] == elements[at] }
  }

  if positions.size > 0 {
    repeats_are_dropped(elements, positions[..positions.size - 1])
  }
}

proof fn subset_is_no_larger<T: Exact + Ordered>(a: [T], b: [T]) {
  require is_set(a), is_set(b), is_subset(a, b)
  claim a.size <= b.size
  claim if a.size == b.size { a == b }
  decreases b.size

  if a.size > 0 {
    if a[0] == b[0] { subset_is_no_larger(a[1..], b[1..]) } else { subset_is_no_larger(a, b[1..]) }
  }
}

internal proof fn same_sets_are_equal<T: Exact + Ordered>(a: [T], b: [T]) {
  require is_set(a), is_set(b), is_same_set(a, b)
  claim a == b

  subset_is_no_larger(a, b)
  subset_is_no_larger(b, a)
}
