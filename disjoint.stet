// Finds the queries whose mask is disjoint from some candidate's, without trying every pair.
//
// It divides the queries by one bit at a time, as a trie would. Those that have the bit go on with
// only the candidates that lack it.

import masks
import parallel

// A query only looks at candidates whose numbers are below its limit.
pub data Query { mask: u64, number: Size, limit: Size }

// In ascending order of number.
pub data Candidates { masks: [u64], numbers: [Size] }

const first_round = 2048  // How many candidates the first round tries.
const sample_size = 32

// A division has to save as much as this many queries' scans, to pay for itself.
const division_cost = 32
const fewest_to_divide = 128  // Candidates.
const pairs_for_threads = 1 << 22

// Returns the numbers of the queries that have a disjoint candidate which `confirms` accepts, given
// the two numbers. They're in no particular order.
pub fn matched(
  take queries: List<Query>,
  candidates: Candidates,
  confirms: pure fn(Size, Size) -> Bool,
) -> List<Size> {
  // Most queries that match do so early, so each round takes more candidates and fewer queries.
  var found = List<Size>(), rest = take queries, start = 0
  while start < candidates.masks.size {
    rest.retain(query => query.limit > candidates.numbers[start])
    stop = min(max(start * 4, first_round), candidates.masks.size)
    round = Candidates {
      masks: candidates.masks[start..stop],
      numbers: candidates.numbers[start..stop],
    }

    match_within(edit rest, round, confirms)
    for query in rest {
      if query.limit == 0 { found.push(query.number) }
    }

    start = stop
  }

  found
}

// Sets the limit of each query that matches to 0. This reorders the queries.
fn match_within(
  edit queries: [Query],
  candidates: Candidates,
  confirms: pure fn(Size, Size) -> Bool,
) {
  bit = best_bit(queries, candidates.masks) else return scan(edit queries, candidates, confirms)
  bounds = [0, partition(edit queries, bit), queries.size]
  if queries.size < pairs_for_threads / candidates.masks.size {
    for side in 0..2 {
      match_side(edit queries[bounds[side]..bounds[side + 1]], side, bit, candidates, confirms)
    }
  } else {
    parallel.parts(
      edit queries,
      bounds,
      (side, edit part) => match_side(edit part, side, bit, candidates, confirms),
    )
  }
}

// Side 0 has the bit, and side 1 doesn't.
fn match_side(
  edit queries: [Query],
  side: Int,
  bit: u64,
  candidates: Candidates,
  confirms: pure fn(Size, Size) -> Bool,
) {
  // allow(may-not-terminate): neither side can be divided by this bit again, and there are 64.
  if side == 1 { return match_within(edit queries, candidates, confirms) }

  var masks = List<u64>.filled(candidates.masks.size, 0)
  var numbers = List<Size>.filled(masks.size, 0), count = 0
  for at, mask in candidates.masks {
    masks[count] = mask
    numbers[count] = candidates.numbers[at]
    count += Int(mask & bit == 0)
  }

  match_within(
    edit queries,
    Candidates { masks: masks[..count], numbers: numbers[..count] },
    confirms,
  )
}

// Moves the queries that have the bit to the front, and returns how many there are.
fn partition(edit queries: [Query], bit: u64) -> Int {
  var count = 0
  for at in 0..queries.size {
    has_bit = queries[at].mask & bit != 0
    queries.swap(count, at)
    count += Int(has_bit)
  }

  count
}

// Returns the bit that rules out the most pairs in a sample, unless that's too few.
fn best_bit(queries: [Query], candidates: [u64]) -> u64? {
  if queries.size < division_cost or candidates.size < fewest_to_divide { return none }

  var asked = [u64(0); sample_size], offered = [u64(0); sample_size]
  for n in 0..sample_size {
    asked[n] = queries[n * queries.size / sample_size].mask
    offered[n] = candidates[n * candidates.size / sample_size]
  }

  in_queries = count_bits(asked)
  in_candidates = count_bits(offered)
  var best = 0, most = 0
  for bit in 0..64 {
    pairs = Int(in_queries[bit]) * Int(in_candidates[bit])
    if pairs > most { (best, most) = (bit, pairs) }
  }

  if most * queries.size < division_cost * sample_size * sample_size {
    none
  } else {
    u64(1) << best
  }
}

// Counts the words that have each bit. Each byte of a sum counts one bit of the same byte.
fn count_bits(words: [u64; sample_size]) -> [u8; 64] {
  var counts = [u8(0); 64]
  for shift in 0..8 {
    var sum: u64 = 0
    for word in words { sum += (word >> shift) & 0x0101_0101_0101_0101 }
    for byte, count in sum.le_bytes() { counts[byte * 8 + shift] = count }
  }

  counts
}

simd fn scan(edit queries: [Query], candidates: Candidates, confirms: pure fn(Size, Size) -> Bool) {
  for edit query in queries {
    if has_match(query, candidates, confirms) { query.limit = 0 }
  }
}

inline fn has_match(
  query: Query,
  candidates: Candidates,
  confirms: pure fn(Size, Size) -> Bool,
) -> Bool {
  Candidates { masks: all, numbers } = candidates
  var start = 0
  while start < all.size and numbers[start] < query.limit {
    var hits: u64 = 0
    if start + 32 <= all.size {
      block = all[start..start + 32]
      hits = masks.bitmask_x32(k => block[k] & query.mask == 0)
    } else {
      for mask in reverse all[start..] { hits = hits *% 2 +% u64(mask & query.mask == 0) }
    }

    while hits != 0 {
      number = numbers[start + masks.first_set_bit(hits)]
      if number >= query.limit { return false }
      if confirms(query.number, number) { return true }
      hits = masks.clear_first_set_bit(hits)
    }

    start += 32
  }

  false
}
