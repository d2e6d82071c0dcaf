// What a node records about all the keys at or below it, so that a search can pass it by unopened.
//
// A summary says which elements those keys have, roughly, in the bits of a word. Elements can be
// ordered but not hashed, so each bit stands for a *bucket*, which is a range of them.

part proofs/summaries

import ./sets { is_subset }

// Any bounds give the right answers. Those that share the elements out evenly prune the most.
pub type Buckets<T: Ordered + Copy + Owned> { bounds: List<T> } where bounds.size < 64

// Shares out the elements of a sample, which is in ascending order and has no repeats.
pub fn Buckets.new(sample: [T]) -> Buckets<T> {
  count = min(sample.size, 63)
  Buckets { bounds: List.filled_by(count, n => sample[n * sample.size / count]) }
}

pub fn Buckets.bit(self, element: T) -> u64 {
  u64(1) << @bounds.partition_point(bound => bound < element)
}

pub fn Buckets.bits(self, set: [T]) -> u64 {
  claim result == @bits_of(set)

  var bits: u64 = 0
  for element in set { bits |= @bit(element) }

  bits
}

pub data Summary {
  shortest: Size,  // The size of the smallest key.
  longest: Size,
  in_any: u64,  // The buckets that some key has an element in.
  in_all: u64,  // The buckets that every key has an element in.
}

// The summary of no keys at all, which changes nothing that it's merged with.
pub fn Summary.empty() -> Summary {
  Summary { shortest: Size.largest(), longest: 0, in_any: 0, in_all: u64.max_value() }
}

pub fn Summary.of_key(size: Size, bits: u64) -> Summary {
  claim result.covers(size, bits)

  Summary { shortest: size, longest: size, in_any: bits, in_all: bits }
}

pub fn Buckets.summarize(self, set: [T]) -> Summary { Summary.of_key(set.size, @bits(set)) }

pub fn Summary.merged(self, other: Summary) -> Summary {
  claim result.includes(self) and result.includes(other)

  Summary {
    shortest: min(@shortest, other.shortest),
    longest: max(@longest, other.longest),
    in_any: @in_any | other.in_any,
    in_all: @in_all & other.in_all,
  }
}

// Returns false only if none of these keys is a subset of any of the other's.
pub fn Summary.may_fit_in(self, other: Summary) -> Bool {
  @shortest <= other.longest and @in_all & other.in_any == @in_all
}

// These definitions are for claims, and are never compiled.

pub spec fn Buckets.bits_of(self, set: [T]) -> u64 {
  if set.size == 0 { 0 } else { @bits_of(set[..set.size - 1]) | @bit(set[set.size - 1]) }
}

// Whether the summary allows for a key with this size and these buckets.
pub spec fn Summary.covers(self, size: Int, bits: u64) -> Bool {
  opaque

  @shortest <= size <= @longest and @in_all & bits == @in_all and bits & @in_any == bits
}

pub spec fn Summary.includes(self, other: Summary) -> Bool {
  every size: Size, bits: u64 {
    if other.covers(size, bits) { @covers(size, bits) }
  }
}
