// Writes the keys afresh for one call of `minimal` or `maximal`, with *codes* in place of ids.
//
// Those two are quick if the keys are short, and the largest id in each is one that few others
// have. The dictionary can't promise that, since it numbers the elements as they come. Codes go by
// the keys that there are now. The ids that are in just the same keys make a *bundle*, which has
// one code, and the bundles that most keys have come first.

part proofs/codes

import ./dictionary { Id }
import ./keys { Ids, Span, common_count }
import ./order { are_ranks, is_key }
import ./rivals { Key, Roster }
import ./sets { is_subset }

// With more ids than this, codes are slow to look up, and take eight bytes each. Writing a key in
// them then costs about as much as matching it with `coding_cost` others.
const many_ids = 1 << 16
const coding_cost = 64

// It's seldom by chance that this many leaders are in just the same keys of a sample, if there are
// at least this many of those keys.
const fewest_alike = 3

// A bundle's *leader* is the id that comes first in a key.
type Codes { by_id: List<Size>, leaders: List<Id> }

// Keys that are written in codes. It owns the two lists that a roster of them borrows.
pub data Coded { keys: List<Key>, ids: Ids, ranks: List<Int> }

// How many keys have an id, and a hash of which ones.
data Holders { count: Int, hash: u64 }

// Each id's holders, and about how many pairs would be matched if the keys stayed in ids.
pub type Census { holders: List<Holders>, pairs: Int }

// Returns what `encode` needs to know, or none if codes wouldn't pay.
internal fn census_if_worthwhile(roster: Roster) -> Census? {
  proved require roster.is_valid()
  claim if result is some(census) { census.is_of(roster) }

  // If every id is common, signatures say all that there is to know, however the ids are numbered.
  if roster.ranks.size <= common_count { return none }

  census = Census.of(roster)
  costs_too_much = roster.ranks.size > many_ids and census.pairs <= coding_cost * roster.keys.size
  if costs_too_much { none } else { census }
}

// One key is inside another afterward just when it was before. Returns none if two hashes collide.
internal fn encode(roster: Roster, take census: Census) -> Coded? {
  proved require roster.is_valid() and census.is_of(roster)
  claim if result is some(coded) { coded.stands_for(roster) }

  codes = try choose(roster, census)
  codes.encode(roster)
}

// Returns none if two ids have one hash, but are in different numbers of keys.
fn choose(roster: Roster, take census: Census) -> Codes? {
  proved require census.is_of(roster)
  claim if result is some(codes) { codes.suit(roster.keys, roster.ranks) }

  codes = propose(census.holders, sample_holders(roster), roster.ranks)
  if codes.agree_with(census.holders) { codes } else { none }
}

// Takes the ids with one hash for a bundle. Ties go by rank, since ids depend on the map's history.
fn propose(holders: [Holders], sampled: [u64], ranks: [Int]) -> Codes {
  var by_hash = Map<u64, Size>(), bundles = List<Size>(), leaders = List<Id>()
  for id, Holders { hash, .. } in holders {
    bundle = by_hash.get_or_insert(hash, leaders.size)
    if bundle == leaders.size { leaders.push(id) }
    if ranks[id] < ranks[leaders[bundle]] { leaders[bundle] = id }
    bundles.push(bundle)
  }

  leaders.sort_by_int(id => ranks[id])
  leaders.sort_by_int(id => -holders[id].count)
  leaders = with_clusters_first(leaders, sampled)
  var by_bundle = List<Size>.filled(leaders.size, 0)
  for code, id in leaders { by_bundle[bundles[id]] = code }
  Codes { by_id: bundles.map(bundle => by_bundle[bundle]), leaders }
}

// A few odd keys are enough to break a bundle into a *cluster* of codes that are in nearly the same
// keys. One cluster could take all the common codes, which would then tell few keys apart. So this
// moves one leader from each to the front, and leaves the rest in their order.
fn with_clusters_first(leaders: [Id], sampled: [u64]) -> List<Id> {
  var first = List<Id>(), rest = List<Id>(), alike = Map<u64, Int>()
  for id in leaders {
    is_well_sampled = sampled[id].count_ones() >= fewest_alike
    if is_well_sampled { alike.increment(sampled[id]) }
    if is_well_sampled and alike.get(sampled[id]) == fewest_alike {
      first.push(id)
    } else {
      rest.push(id)
    }
  }

  first + rest
}

// Whether each leader has its own code, and each id is in as many keys as its leader.
fn Codes.agree_with(self, holders: [Holders]) -> Bool {
  claim if result {
    @are_for(holders.size)
      and every id, code in @by_id { holders[id].count == holders[@leaders[code]].count }
  }

  for code, id in @leaders {
    if @by_id[id] != code { return false }
  }

  for id, code in @by_id {
    if holders[id].count != holders[@leaders[code]].count { return false }
  }

  @by_id.size == holders.size
}

// Returns none if a key has an id without its leader, which only a collision of hashes can cause.
fn Codes.encode(self, roster: Roster) -> Coded? {
  proved require roster.is_valid() and @suit(roster.keys, roster.ranks)
  claim if result is some(coded) { coded.stands_for(roster) }

  Roster { keys: given, ids, ranks } = roster
  coded_ranks = @leaders.map(id => ranks[id])
  var keys = List<Key>(), coded = Ids.new()
  var written = List<Int>(), last_holder = List.filled(@leaders.size, -1)
  keys.reserve_exact(given.size)
  for n, key in given {
    invariant keys.size == n and every done in 0..n {
      keys[done].is_valid(coded, coded_ranks)
        and keys[done].address == given[done].address
        and @spell(keys[done].span.ids, given[done].span.ids)
    }

    if given.get(n + 16) is some(later) { ids.prefetch(later.span) }
    if not @write(key.span, n, ids, edit written, edit last_holder, proof_only(ranks)) {
      return none
    }

    keys.push(Key.add_to(edit coded, written, key.address))
  }

  proof codes_keep_subsets(self, keys, given, ranks)
  Coded { keys, ids: coded, ranks: coded_ranks }
}

// Lists the codes of the leaders in the nth key, and returns whether each of its ids has one of
// them.
inline fn Codes.write(
  self,
  key: Span,
  n: Int,
  ids: Ids,
  edit written: List<Int>,
  edit last_holder: [Int],
  ranks: ProofOnly<List<Int>>,
) -> Bool {
  proved require @are_for(ranks.size) and ids.holds(key) and is_key(key.ids, ranks)
  proved require last_holder.size == @leaders.size and every holder in last_holder { holder < n }
  claim every holder in last_holder { holder <= n }
  claim @are_in_order(written, ranks) and if result { @spell(written, key.ids) }

  written.clear()
  var is_whole = true
  ids.each(key, (depth, id) => {
    invariant 0 <= depth <= key.size and @are_in_order(written, ranks)
    invariant every code in written {
      any at in 0..depth { key.ids[at] == @leaders[code] }
    }

    invariant every code, holder in last_holder {
      holder < n or (holder == n and written.has(code))
    }

    invariant if is_whole {
      every at in 0..depth { written.has(@by_id[key.ids[at]]) }
    }

    code = @by_id[id]
    if @leaders[code] == id {
      written.push(code)
      last_holder[code] = n
    } else {
      is_whole = is_whole & (last_holder[code] == n)
    }
  })

  is_whole
}

fn Census.of(roster: Roster) -> Census {
  proved require roster.is_valid()
  claim result.is_of(roster)

  Roster { keys, ids, ranks } = roster
  var holders = List.filled(ranks.size, Holders { count: 0, hash: 0 }), largest_ids = List<Id>()
  for n, key in keys {
    invariant holders.size == ranks.size
    invariant every id, holding in holders { holding.count == count_holders(keys[..n], id) }

    if keys.get(n + 16) is some(later) { ids.prefetch(later.span) }
    hash = hash_of(n)
    var largest: Id = 0
    ids.each(key.span, (depth, id) => {
      invariant holders.size == ranks.size and 0 <= depth <= key.span.size
      invariant every other, holding in holders {
        holding.count == count_holders(keys[..n], other) + Int(key.span.ids[..depth].has(other))
      }

      holders[id].count += 1
      holders[id].hash +%= hash
      largest = max(largest, id)
    })

    largest_ids.push(largest)
  }

  pairs = largest_ids.sum(id => holders[id].count)
  Census { holders, pairs }
}

// Returns, for each id, a bit for each of up to 64 keys that says whether it has the id.
fn sample_holders(roster: Roster) -> List<u64> {
  Roster { keys, ids, ranks } = roster
  var sampled = List<u64>.filled(ranks.size, 0)
  count = min(keys.size, 64)
  for n in 0..count {
    ids.each(keys[n * keys.size / count].span, (_, id) => { sampled[id] |= u64(1) << n })
  }

  sampled
}

// SplitMix64's mixing.
inline fn hash_of(number: Int) -> u64 {
  var hash = u64.wrap(number + 1) *% 0x9e37_79b9_7f4a_7c15
  hash = (hash ^ (hash >> 30)) *% 0xbf58_476d_1ce4_e5b9
  hash = (hash ^ (hash >> 27)) *% 0x94d0_49bb_1331_11eb
  hash ^ (hash >> 31)
}

// These definitions are for claims, and are never compiled.

internal spec fn Census.is_of(self, roster: Roster) -> Bool {
  @holders.size == roster.ranks.size
    and every id, holding in @holders { holding.count == count_holders(roster.keys, id) }
}

internal spec fn Coded.stands_for(self, roster: Roster) -> Bool {
  are_ranks(@ranks)
    and (every key in @keys { key.is_valid(@ids, @ranks) })
    and nest_alike(@keys, roster.keys)
}

// They're for the same rows, and one is inside another in just the same cases.
spec fn nest_alike(keys: [Key], others: [Key]) -> Bool {
  keys.size == others.size and every a, inner in keys {
    inner.address == others[a].address and every b, outer in keys {
      is_subset(inner.span.ids, outer.span.ids) == is_subset(others[a].span.ids, others[b].span.ids)
    }
  }
}

// Each id is in as many of the keys as its leader is.
spec fn Codes.suit(self, keys: [Key], ranks: [Int]) -> Bool {
  @are_for(ranks.size) and every id, code in @by_id {
    count_holders(keys, id) == count_holders(keys, @leaders[code])
  }
}
