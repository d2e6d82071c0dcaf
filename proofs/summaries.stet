part of summaries

proof fn element_has_its_bit<T: Ordered + Copy + Owned>(buckets: Buckets<T>, set: [T], element: T) {
  require set.has(element)
  claim buckets.bit(element) & buckets.bits_of(set) == buckets.bit(element)

  if set[set.size - 1] != element { element_has_its_bit(buckets, set[..set.size - 1], element) }
}

pub proof fn subset_has_no_more_bits<T: Ordered + Copy + Owned>(
  buckets: Buckets<T>,
  a: [T],
  b: [T],
) {
  require is_subset(a, b)
  claim buckets.bits_of(a) & buckets.bits_of(b) == buckets.bits_of(a)

  if a.size > 0 {
    subset_has_no_more_bits(buckets, a[..a.size - 1], b)
    element_has_its_bit(buckets, b, a[a.size - 1])
  }
}
