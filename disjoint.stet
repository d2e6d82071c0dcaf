// Finds the masks that are disjoint from some candidate's, without trying every pair.
//
// A mask that's looking for a candidate is a *seeker*. The seekers are divided by one bit at a
// time, as in a trie. Those that have the bit go on with only the candidates that lack it.

import masks
import parallel
import ./loops
import ./rivals { Judge }

// A seeker only looks at candidates whose numbers are below its limit.
pub data Seeker { mask: u64, number: Size, limit: Size }

// In ascending order of number.
pub data Candidates { masks: [u64], numbers: [Size] }

const first_round = 2048  // How many candidates the first round tries.
const sample_size = 32

// A division has to save as much as this many seekers' scans, to pay for itself.
const division_cost = 32
const fewest_to_divide = 128  // Candidates.
const pairs_for_threads = 1 << 22

// Returns the numbers of the seekers that have a disjoint candidate which the judge confirms.
// They're in no particular order.
pub fn matched(take seekers: List<Seeker>, candidates: Candidates, judge: Judge) -> List<Size> {
  spec given = old seekers
  spec is_ready = candidates.is_ready(judge)

  claim if is_ready {
    every number in result {
      any seeker in given { seeker.number == number and seeker.is_met(candidates, judge) }
    }
  }

  claim if is_ready {
    every seeker in given {
      result.has(seeker.number) or not seeker.is_met(candidates, judge)
    }
  }

  // Most seekers that match do so early, so each round takes more candidates and fewer seekers.
  var found = List<Size>(), rest = take seekers, start = 0
  while start < candidates.masks.size {
    invariant 0 <= start <= candidates.masks.size
    invariant if is_ready {
      every seeker in rest { seeker.limit == 0 or given.has(seeker) }
    }

    invariant if is_ready {
      every number in found {
        any seeker in given { seeker.number == number and seeker.is_met(candidates, judge) }
      }
    }

    invariant if is_ready {
      every seeker in given {
        found.has(seeker.number)
          or not seeker.is_met(candidates, judge)
          or (rest.has(seeker) and not seeker.is_met_in(candidates, 0, start, judge))
      }
    }

    rest.retain(seeker => seeker.limit > candidates.numbers[start])
    stop = min(max(start * 4, first_round), candidates.masks.size)
    round = Candidates {
      masks: candidates.masks[start..stop],
      numbers: candidates.numbers[start..stop],
    }

    prove if is_ready {
      round.is_ready(judge) and every seeker in given {
        seeker.is_met(round, judge) == seeker.is_met_in(candidates, start, stop, judge)
      }
    }

    spec found_before = found
    match_within(edit rest, round, judge)
    for at, seeker in rest {
      invariant every number in found {
        found_before.has(number) or any done in rest { done.limit == 0 and done.number == number }
      }

      invariant every number in found_before { found.has(number) }
      invariant every n in 0..at { rest[n].limit > 0 or found.has(rest[n].number) }

      if seeker.limit == 0 { found.push(seeker.number) }
    }

    start = stop
  }

  found
}

// Sets the limit of each seeker that matches to 0. This reorders the seekers.
fn match_within(edit seekers: [Seeker], candidates: Candidates, judge: Judge) {
  spec is_ready = candidates.is_ready(judge)

  claim if is_ready { are_settled(seekers, old seekers, candidates, judge) }

  bit = best_bit(seekers, candidates.masks) else return scan(edit seekers, candidates, judge)
  middle = partition(edit seekers, bit)
  spec parted = seekers
  if seekers.size < pairs_for_threads / candidates.masks.size {
    match_side(edit seekers[..middle], 0, bit, candidates, judge)
    match_side(edit seekers[middle..], 1, bit, candidates, judge)
  } else {
    parallel.parts(edit seekers, [0, middle, seekers.size], (side, edit part) => {
      invariant side > 0 or seekers[..middle] == parted[..middle]
      invariant side > 1 or seekers[middle..] == parted[middle..]
      invariant if is_ready and side > 0 {
        are_settled(seekers[..middle], parted[..middle], candidates, judge)
      }

      invariant if is_ready and side > 1 {
        are_settled(seekers[middle..], parted[middle..], candidates, judge)
      }

      // allow(may-not-terminate): neither side can be divided by this bit again.
      match_side(edit part, side, bit, candidates, judge)
    })
  }

  proof if is_ready {
    halves_settle_all(seekers, parted, middle, candidates, judge)
  }
}

// Side 0 has the bit, and side 1 doesn't.
fn match_side(edit seekers: [Seeker], side: Int, bit: u64, candidates: Candidates, judge: Judge) {
  spec is_ready = candidates.is_ready(judge)

  claim if is_ready and (side == 1 or every seeker in old seekers { seeker.mask & bit == bit }) {
    are_settled(seekers, old seekers, candidates, judge)
  }

  if side == 1 { return match_within(edit seekers, candidates, judge) }

  var masks = List<u64>.filled(candidates.masks.size, 0)
  var numbers = List<Size>.filled(masks.size, 0), count = 0
  for at, mask in candidates.masks {
    invariant 0 <= count <= at
      and masks.size == candidates.masks.size
      and numbers.size == masks.size
    invariant if is_ready {
      every n in 0..count {
        any from in 0..at {
          masks[n] == candidates.masks[from] and numbers[n] == candidates.numbers[from]
        }
      }
    }

    invariant if is_ready {
      every from in 0..at {
        candidates.masks[from] & bit != 0 or any n in 0..count {
          masks[n] == candidates.masks[from] and numbers[n] == candidates.numbers[from]
        }
      }
    }

    invariant if is_ready {
      every j in 0..count {
        every i in 0..j { numbers[i] <= numbers[j] }
      }
    }

    masks[count] = mask
    numbers[count] = candidates.numbers[at]
    count += Int(mask & bit == 0)
  }

  lacking = Candidates { masks: masks[..count], numbers: numbers[..count] }
  prove every seeker in seekers {
    every mask in candidates.masks {
      seeker.mask & bit != bit or mask & seeker.mask != 0 or mask & bit == 0
    }
  }

  prove every seeker in seekers {
    if is_ready and seeker.mask & bit == bit {
      seeker.is_met(lacking, judge) == seeker.is_met(candidates, judge)
    }
  }

  match_within(edit seekers, lacking, judge)
}

// Moves the seekers that have the bit to the front, and returns how many there are.
fn partition(edit seekers: [Seeker], bit: u64) -> Int {
  claim 0 <= result <= seekers.size and is_permutation(seekers, old seekers)
  claim every at in 0..result { seekers[at].mask & bit == bit }

  var count = 0
  for at in 0..seekers.size {
    invariant 0 <= count <= at and is_permutation(seekers, old seekers)
    invariant every n in 0..count { seekers[n].mask & bit == bit }

    has_the_bit = seekers[at].mask & bit == bit
    seekers.swap(count, at)
    count += Int(has_the_bit)
  }

  count
}

// Returns the bit that rules out the most pairs in a sample, unless that's too few.
fn best_bit(seekers: [Seeker], candidates: [u64]) -> u64? {
  if seekers.size < division_cost or candidates.size < fewest_to_divide { return none }

  var asked = [u64(0); sample_size], offered = [u64(0); sample_size]
  for n in 0..sample_size {
    asked[n] = seekers[n * seekers.size / sample_size].mask
    offered[n] = candidates[n * candidates.size / sample_size]
  }

  in_seekers = count_bits(asked)
  in_candidates = count_bits(offered)
  var best = 0, most = 0
  for bit in 0..64 {
    pairs = Int(in_seekers[bit]) * Int(in_candidates[bit])
    if pairs > most { (best, most) = (bit, pairs) }
  }

  if most * seekers.size < division_cost * sample_size * sample_size {
    none
  } else {
    u64(1) << best
  }
}

// Counts the words that have each bit. Each byte of a sum counts one bit of the same byte.
fn count_bits(words: [u64; sample_size]) -> [u8; 64] {
  var counts = [u8(0); 64]
  for shift in 0..8 {
    var sum: u64 = 0
    for word in words { sum += (word >> shift) & 0x0101_0101_0101_0101 }
    for byte, count in sum.le_bytes() { counts[byte * 8 + shift] = count }
  }

  counts
}

simd fn scan(edit seekers: [Seeker], candidates: Candidates, judge: Judge) {
  spec is_ready = candidates.is_ready(judge)

  claim if is_ready { are_settled(seekers, old seekers, candidates, judge) }

  for at, edit seeker in seekers {
    invariant if is_ready {
      every n in 0..at { seekers[n] == (old seekers)[n].settled(candidates, judge) }
    }

    if has_match(seeker, candidates, judge) { seeker.limit = 0 }
  }
}

inline fn has_match(seeker: Seeker, candidates: Candidates, judge: Judge) -> Bool {
  spec is_ready = candidates.is_ready(judge)

  claim if is_ready { result == seeker.is_met(candidates, judge) }

  Candidates { masks: all, numbers } = candidates
  var start = 0
  while start < all.size and numbers[start] < seeker.limit {
    invariant start >= 0 and if is_ready { not seeker.is_met_in(candidates, 0, start, judge) }

    var hits = disjoint_bits(all, start, seeker.mask)
    while hits != 0 {
      invariant every k in 0..64 {
        not has_bit(hits, k)
          or (k < 32 and start + k < all.size and all[start + k] & seeker.mask == 0)
      }

      invariant if is_ready {
        every at in start..start + 32 {
          has_bit(hits, at - start) or not seeker.meets(candidates, at, judge)
        }
      }

      number = numbers[start + masks.first_set_bit(hits)]
      if number >= seeker.limit { return false }
      if judge.confirms(seeker.number, number) { return true }
      hits = masks.clear_first_set_bit(hits)
    }

    start += 32
  }

  false
}

// Returns a bit for each of the 32 masks from `start` on that's disjoint from this one.
inline fn disjoint_bits(all: [u64], start: Size, mask: u64) -> u64 {
  claim every k in 0..64 {
    has_bit(result, k) == (k < 32 and start + k < all.size and all[start + k] & mask == 0)
  }

  if start + 32 <= all.size {
    block = all[start..start + 32]
    return masks.bitmask_x32(k => block[k] & mask == 0)
  }

  var hits: u64 = 0
  for n, other in all[start..] {
    invariant every k in 0..64 { has_bit(hits, k) == (k < n and all[start + k] & mask == 0) }

    hits = loops.with_bit_if(hits, n, other & mask == 0)
  }

  hits
}

// These definitions are for claims, and are never compiled.

internal spec fn Candidates.is_ready(self, judge: Judge) -> Bool {
  judge.is_valid() and @masks.size == @numbers.size and every j in 0..@numbers.size {
    every i in 0..j { @numbers[i] <= @numbers[j] }
  }
}

internal spec fn Seeker.meets(self, candidates: Candidates, at: Int, judge: Judge) -> Bool {
  0 <= at < min(candidates.masks.size, candidates.numbers.size)
    and candidates.numbers[at] < @limit
    and candidates.masks[at] & @mask == 0
    and judge.accepts(@number, candidates.numbers[at])
}

spec fn Seeker.is_met_in(self, candidates: Candidates, from: Int, to: Int, judge: Judge) -> Bool {
  any at in from..to { @meets(candidates, at, judge) }
}

internal spec fn Seeker.is_met(self, candidates: Candidates, judge: Judge) -> Bool {
  @is_met_in(candidates, 0, candidates.masks.size, judge)
}

spec fn Seeker.settled(self, candidates: Candidates, judge: Judge) -> Seeker {
  opaque

  if @is_met(candidates, judge) { Seeker { ..self, limit: 0 } } else { self }
}

// They're the same seekers in some order, with a limit of 0 for each that matches.
spec fn are_settled(
  after: [Seeker],
  before: [Seeker],
  candidates: Candidates,
  judge: Judge,
) -> Bool {
  (every seeker in before { after.has(seeker.settled(candidates, judge)) })
    and every seeker in after {
      any was in before { seeker == was.settled(candidates, judge) }
    }
}

proof fn halves_settle_all(
  after: [Seeker],
  before: [Seeker],
  middle: Int,
  candidates: Candidates,
  judge: Judge,
) {
  require 0 <= middle <= after.size == before.size
  require are_settled(after[..middle], before[..middle], candidates, judge),
    are_settled(after[middle..], before[middle..], candidates, judge)
  claim are_settled(after, before, candidates, judge)
}
