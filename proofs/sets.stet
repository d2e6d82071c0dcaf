part of sets

pub proof fn subset_is_no_larger<T: Ordered>(a: [T], b: [T]) {
  require is_set(a), is_set(b), is_subset(a, b)
  claim a.size <= b.size
  claim if a.size == b.size { a == b }
  decreases b.size

  if a.size > 0 {
    prove b.has(a[0])
    if a[0] == b[0] {
      prove every i in 1..a.size { b.has(a[i]) and b[1..].has(a[i]) }
      subset_is_no_larger(a[1..], b[1..])
    } else {
      prove every i in 0..a.size { b.has(a[i]) and b[1..].has(a[i]) }
      subset_is_no_larger(a, b[1..])
    }
  }
}

pub proof fn same_sets_are_equal<T: Ordered>(a: [T], b: [T]) {
  about is_set(a), is_set(b)
  claim if is_set(a) and is_set(b) and is_same_set(a, b) { a == b }

  if is_set(a) and is_set(b) and is_same_set(a, b) {
    subset_is_no_larger(a, b)
    subset_is_no_larger(b, a)
  }
}

pub proof fn first_difference_decides<T: Ordered>(a: [T], b: [T], at: Int) {
  require 0 <= at <= a.size, at < b.size, a[..at] == b[..at], at == a.size or a[at] < b[at]
  claim a < b
}

pub proof fn proper_subset_is_smaller<T: Ordered>(a: [T], b: [T]) {
  require is_set(a), is_set(b)
  claim is_proper_subset(a, b) == (is_subset(a, b) and a.size < b.size)

  if is_subset(a, b) { subset_is_no_larger(a, b) }
  if is_subset(b, a) { subset_is_no_larger(b, a) }
}

pub proof fn prefix_is_subset<T: Ordered>(a: [T], b: [T]) {
  require b.starts_with(a)
  claim is_subset(a, b)

  prove every i in 0..a.size { b[i] == a[i] }
}
