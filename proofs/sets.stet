part of sets

// The prover knows these laws by itself for most types, but not for a list of floats.
internal proof fn order_laws<T: Ordered>(a: T, b: T, c: T) {
  claim (a == b) == (b == a) and (a == c) == (c == a) and (b == c) == (c == b)
  claim if a == b {
    (a == c) == (b == c) and (a < c) == (b < c) and (c < a) == (c < b)
  }

  claim if a < b { a != b and not b < a }
  claim if a < b and b < c { a < c }
  claim if a == a and b == b { a < b or a == b or b < a }
}

internal proof fn order_laws_among<T: Ordered>(xs: [T], ys: [T], zs: [T]) {
  claim every a in xs {
    every b in ys {
      every c in zs {
        if a == b {
          b == a
            and (a == c) == (b == c)
            and (c == a) == (c == b)
            and (a < c) == (b < c)
            and (c < a) == (c < b)
        }
      }
    }
  }
}

spec fn never_descends<T: Ordered>(elements: [T], positions: [Int]) -> Bool {
  (every at in positions { 0 <= at < elements.size }) and every j in 0..positions.size {
    every i in 0..j { not elements[positions[j]] < elements[positions[i]] }
  }
}

// Equal elements stay in the order that they have.
spec fn goes_before<T: Ordered>(elements: [T], a: Int, b: Int) -> Bool {
  0 <= a < elements.size
    and 0 <= b < elements.size
    and if a < b { not elements[b] < elements[a] } else { a != b and elements[a] < elements[b] }
}

// How many of the first `count` elements go before the one at `at`.
spec fn place_among<T: Ordered>(elements: [T], at: Int, count: Int) -> Int {
  claim 0 <= result <= max(count, 0) - Int(0 <= at < count)

  if count <= 0 { return 0 }
  place_among(elements, at, count - 1) + Int(goes_before(elements, count - 1, at))
}

proof fn places_are_in_order<T: Ordered>(elements: [T], a: Int, b: Int, count: Int) {
  claim if can_order(elements) and goes_before(elements, a, b) {
    place_among(elements, a, count) + Int(a < count) <= place_among(elements, b, count)
  }

  if count > 0 { places_are_in_order(elements, a, b, count - 1) }
}

// This is `a == b` for lists of any size. On floats, that only takes lists that code could hold.
spec fn are_equal<T: Exact + Ordered>(a: [T], b: [T]) -> Bool {
  a.size == b.size and every at, element in a { element == b[at] }
}

proof fn subset_is_no_larger<T: Exact + Ordered>(a: [T], b: [T]) {
  require is_set(a), is_set(b), is_subset(a, b)
  claim a.size <= b.size
  claim if a.size == b.size { are_equal(a, b) }
  decreases b.size

  if a.size > 0 {
    if a[0] == b[0] { subset_is_no_larger(a[1..], b[1..]) } else { subset_is_no_larger(a, b[1..]) }
  }
}

internal proof fn same_sets_are_equal<T: Exact + Ordered>(a: [T], b: [T]) {
  require is_set(a), is_set(b), is_same_set(a, b)
  claim are_equal(a, b)

  subset_is_no_larger(a, b)
  subset_is_no_larger(b, a)
}

// An importer proves the rest again for its own elements, so they keep some steps that the
// package's own types can do without.

internal proof fn outside_is_the_difference<T: Ordered>(set: [T], other: [T], a: [T], b: [T]) {
  require is_set(set), is_same_set(set, a), is_same_set(other, b)
  claim is_difference(outside(set, other), a, b) and outside(set, other).size == count_outside(a, b)

  filtering_keeps_a_set(set, other)
  prove every element in set { other.has(element) == b.has(element) } by {
    same_sets_have_the_same(other, b, element)
  }

  prove every element in a { b.has(element) or outside(set, other).has(element) } by {
    same_sets_have_the_same(other, b, element)
    if set.find_where(same => same == element) is some(at) {
      equals_are_had_alike(other, set[at], element)
      equals_are_had_alike(outside(set, other), set[at], element)
    }
  }

  a_difference_is_counted(outside(set, other), a, b)
}

internal proof fn equals_are_had_alike<T: Ordered>(elements: [T], a: T, b: T) {
  claim if a == b { b == a and a == a and elements.has(a) == elements.has(b) }

  order_laws(a, b, a)
  order_laws_among([a], [b], elements)
}

proof fn same_sets_have_the_same<T: Ordered>(a: [T], b: [T], element: T) {
  require is_same_set(a, b)
  claim a.has(element) == b.has(element)

  if a.find_where(same => same == element) is some(at) { equals_are_had_alike(b, a[at], element) }
  if b.find_where(same => same == element) is some(at) { equals_are_had_alike(a, b[at], element) }
}

proof fn filtering_keeps_a_set<T: Ordered>(set: [T], other: [T]) {
  require is_set(set)
  claim is_set(outside(set, other))
  claim every element in outside(set, other) {
    not other.has(element) and any same in set { identical(same, element) }
  }

  claim every element in set {
    other.has(element) or any same in outside(set, other) { identical(same, element) }
  }

  if set.size > 0 { filtering_keeps_a_set(set[..set.size - 1], other) }
}

proof fn a_difference_is_counted<T: Ordered>(set: [T], a: [T], b: [T]) {
  require is_difference(set, a, b)
  claim set.size == count_outside(a, b)
  decreases a.size

  if a.last() is some(last) {
    spec before = a[..a.size - 1]
    prove every element in set { before.has(element) or last == element }
    if b.has(last) or before.has(last) {
      prove every element in set { before.has(element) } by {
        equals_are_had_alike(before, last, element)
        equals_are_had_alike(b, last, element)
      }

      a_difference_is_counted(set, before, b)
    } else if set.find_where(element => element == last) is some(at) {
      spec rest = set.without(at)
      prove every n, element in set { n == at or identical(rest[n - Int(n > at)], element) }
      prove every n, element in set { n == at or before.has(element) } by {
        order_laws(set[at], last, element)
      }

      prove every element in before { set[at] != element } by {
        order_laws(set[at], last, element)
        order_laws(element, set[at], last)
      }

      a_difference_is_counted(rest, before, b)
    }
  } else if set.size > 0 {
    prove a.has(set[0])
  }
}
