part of sets

pub proof fn subset_is_no_larger<T: Exact + Ordered>(a: [T], b: [T]) {
  require is_set(a), is_set(b), is_subset(a, b)
  claim a.size <= b.size
  claim if a.size == b.size { a == b }
  decreases b.size

  if a.size > 0 {
    if a[0] == b[0] { subset_is_no_larger(a[1..], b[1..]) } else { subset_is_no_larger(a, b[1..]) }
  }
}

pub proof fn same_sets_are_equal<T: Exact + Ordered>(a: [T], b: [T]) {
  about is_set(a), is_set(b)
  claim if is_set(a) and is_set(b) and is_same_set(a, b) { a == b }

  if is_set(a) and is_set(b) and is_same_set(a, b) { subset_is_no_larger(b, a) }
}

pub proof fn proper_subset_is_smaller<T: Exact + Ordered>(a: [T], b: [T]) {
  require is_set(a), is_set(b)
  claim is_proper_subset(a, b) == (is_subset(a, b) and a.size < b.size)

  if is_subset(a, b) { subset_is_no_larger(a, b) }
}

pub proof fn prefix_is_subset<T: Ordered>(a: [T], b: [T]) {
  require b.starts_with(a)
  claim is_subset(a, b)
}

pub proof fn sizes_differ_by_one_element<T: Exact + Ordered>(a: [T], b: [T], element: T) {
  require is_set(a), is_set(b)
  require every other in a { other == element or b.has(other) }
  require every other in b { other == element or a.has(other) }
  claim a.size - Int(a.has(element)) == b.size - Int(b.has(element))

  spec a_rest = without_element(a, element)
  spec b_rest = without_element(b, element)
  subset_is_no_larger(a_rest, b_rest)
  subset_is_no_larger(b_rest, a_rest)
}

spec fn without_element<T: Exact + Ordered>(set: [T], element: T) -> [T] {
  opaque

  require is_set(set)
  claim is_set(result) and result.size == set.size - Int(set.has(element))
  claim every other in result { other != element and set.has(other) }
  claim every other in set { other == element or result.has(other) }

  at = set.find_where(other => other == element) else return set
  set.without(at)
}
