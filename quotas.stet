// Masks for keys that their signatures can't tell apart, such as long ones that have nearly the
// same elements.
//
// The ids are dealt into 64 *piles*, and a key's mask has a bit for each pile of which it has at
// least a *quota*. With any quotas, a key's mask is inside that of each key that contains it.

import ./keys { Ids, Span }
import ./loops { with_bit_if }
import ./order { is_key }
import ./sets { is_subset }

pub const pile_count = 64

// By pile.
pub type Quotas = [Int; pile_count]

// Gives each pile a quota that tells two neighboring keys apart, if any differ there. The piles
// settle at different places in the list, so that each kind of key gets its share of them.
pub fn choose(keys: [Span], ids: Ids) -> Quotas {
  var quotas = tally(keys[0], ids), last = quotas, has_differed = [false; pile_count]
  for n, key in keys {
    counts = tally(key, ids)
    settled = n * pile_count / keys.size
    for pile, count in counts {
      if count == last[pile] or (pile < settled and has_differed[pile]) { continue }
      quotas[pile] = max(count, last[pile])
      has_differed[pile] = true
    }

    last = counts
  }

  quotas
}

pub fn mask_for(key: Span, ids: Ids, quotas: Quotas) -> u64 {
  claim if ids.holds(key) { result == quotas_met(key.ids, quotas, pile_count) }

  counts = tally(key, ids)
  var mask: u64 = 0
  for pile in 0..pile_count {
    // The prover can do without this, but it says what the loop has built so far.
    invariant if ids.holds(key) { mask == quotas_met(key.ids, quotas, pile) }

    mask = with_bit_if(mask, pile, counts[pile] >= quotas[pile])
  }

  mask
}

// Counts a key's ids in each pile.
fn tally(key: Span, ids: Ids) -> [Int; pile_count] {
  claim if ids.holds(key) {
    every pile in 0..pile_count { result[pile] == count_in(pile, key.ids) }
  }

  var counts = [0; pile_count]
  ids.each(key, (depth, id) => {
    invariant if ids.holds(key) {
      every pile in 0..pile_count { counts[pile] == count_in(pile, key.ids[..depth]) }
    }

    counts[id % pile_count] += 1
  })

  counts
}

// These definitions are for claims, and are never compiled.

spec fn count_in(pile: Int, key: [Int]) -> Int { key.count(id => id % pile_count == pile) }

// A key's bits for the piles below `stop`.
internal spec fn quotas_met(key: [Int], quotas: Quotas, stop: Int) -> u64 {
  opaque

  decreases max(stop, 0)

  if not (0 < stop <= pile_count) { return 0 }
  pile = stop - 1
  quotas_met(key, quotas, pile) | (u64(count_in(pile, key) >= quotas[pile]) << pile)
}

internal proof fn quotas_tell(inner: [Int], outer: [Int], ranks: [Int], quotas: Quotas, stop: Int) {
  require is_key(inner, ranks), is_key(outer, ranks), is_subset(inner, outer)
  claim quotas_met(inner, quotas, stop) & ~quotas_met(outer, quotas, stop) == 0
  decreases max(stop, 0)

  if 0 < stop <= pile_count {
    pile = stop - 1
    quotas_tell(inner, outer, ranks, quotas, pile)
    subset_has_no_more(pile, inner, outer, ranks)
    bit_keeps_inside(
      quotas_met(inner, quotas, pile),
      quotas_met(outer, quotas, pile),
      pile,
      count_in(pile, inner) >= quotas[pile],
      count_in(pile, outer) >= quotas[pile],
    )
  }
}

proof fn bit_keeps_inside(inner: u64, outer: u64, at: Int, in_inner: Bool, in_outer: Bool) {
  require 0 <= at < 64, inner & ~outer == 0, in_outer or not in_inner
  claim (inner | (u64(in_inner) << at)) & ~(outer | (u64(in_outer) << at)) == 0 by bits
}

proof fn subset_has_no_more(pile: Int, inner: [Int], outer: [Int], ranks: [Int]) {
  require is_key(inner, ranks), is_key(outer, ranks), is_subset(inner, outer)
  claim count_in(pile, inner) <= count_in(pile, outer)
  decreases outer.size

  if inner.size > 0 {
    if inner[0] == outer[0] {
      subset_has_no_more(pile, inner[1..], outer[1..], ranks)
    } else {
      subset_has_no_more(pile, inner, outer[1..], ranks)
    }
  }
}
