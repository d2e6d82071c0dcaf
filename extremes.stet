// Finds the keys that aren't minimal, or aren't maximal.
//
// A key can only be inside those that have its rarest element. So the keys are grouped by that
// element, and each group is matched against the keys that have it. The keys that have no rare
// element are one more group, which is matched against every key. A key's largest id is taken for
// its rarest, so the keys are usually first written in codes, for which that's so.
//
// A call goes through these modules in turn:
// 1. codes.stet writes the keys in codes. If that wouldn't pay, or fails, they stay in their ids.
// 2. groups.stet lists the keys under their rare ids, which gives each group and its rivals.
// 3. Each of those keys gets a 64-bit mask. It comes from the key's signature, or from quotas.stet
//    if signatures can't tell the group's keys apart.
// 4. disjoint.stet finds the pairs whose masks allow one key to be inside the other.
// 5. The judge in rivals.stet compares the two keys of each such pair, and has the last word.

part proofs/extremes

import parallel
import ./codes
import ./disjoint { Candidates, Seeker }
import ./groups { Groups, are_runs, is_in_order }
import ./keys { Ids, common_count, no_rare_bits, signatures_tell }
import ./leaf { capacity }
import ./loops { push_if, with_bit_if }
import ./order { are_ranks, subset_is_no_longer }
import ./quotas { Quotas, quotas_met, quotas_tell }
import ./rivals { Address, Judge, Key, Roster, lies_inside }
import ./sets { is_proper_subset }
import ./trie { Trie, leaf_is_summarized }

pub type Extreme = minimal | maximal

const most_parts = 16
const fewest_keys_in_a_part = 4096
const sample_size = 32

// Giving a key a mask by quotas takes about as long as judging this many pairs.
const quota_cost = 8

// A key's mask is its common signature, or some bits of both signatures, or the quotas that it
// meets. `exact` is for inner keys that have no rare id, whose masks leave nothing for the judge to
// do.
type Masking = exact | signature(u64, u64) | quotas(Quotas)

type Family {
  extreme: Extreme,
  // A key's number is its place here. They're in order of size, with the extreme size first, so a
  // key can only be beaten by one before it.
  keys: List<Key>,
  starts: List<Size>,  // For each size, the number of the first key that has it.
  is_beaten: List<Bool>,
  ids: read Ids,
  ranks: [Int],
}
  claim are_ranks(@ranks) and every key in @keys { key.is_valid(@ids, @ranks) }
  claim are_starts(@starts, @keys, @extreme) and @is_beaten.size == @keys.size
  claim every number, is_beaten in @is_beaten { not is_beaten or can_lose(@keys, @extreme, number) }

// Returns, for each leaf, the rows whose keys are beaten: they aren't minimal, or aren't maximal.
internal fn beaten_rows<V>(trie: Trie<V>, ranks: [Int], extreme: Extreme) -> List<u64> {
  proved require trie.is_valid(ranks)
  claim are_beaten_rows(result, trie, extreme)

  stored = roster_of(trie, ranks)
  if codes.census_if_worthwhile(stored) is some(census)
      and codes.encode(stored, take census) is some(coded) {
    _ = take stored  // The matching needs its memory.
    in_codes = Roster { keys: take coded.keys, ids: coded.ids, ranks: coded.ranks }
    return rows_beaten_among(in_codes, trie, extreme)
  }

  rows_beaten_among(stored, trie, extreme)
}

// The roster's keys stand for the trie's, but may be written in other ids.
fn rows_beaten_among<V>(take roster: Roster, trie: Trie<V>, extreme: Extreme) -> List<u64> {
  proved require roster.is_valid() and stand_for(roster.keys, trie)
  claim are_beaten_rows(result, trie, extreme)

  var family = Family.new(roster, extreme)
  proof order_makes_no_difference((old roster).keys, family.keys, trie)
  family.match_common_group()
  proof all_ids_may_be_common(family)
  if family.ranks.size > common_count { family.match_rare_groups() }
  prove every number, key in family.keys {
    family.is_beaten[number] == is_beaten_in(trie, extreme, ids_at(trie, key.address))
  } by {
    losers_are_beaten(family, number, number)
    family_loses_as_trie_does(family, trie, number)
  }

  var rows = List<u64>.filled(trie.leaves.size, 0)
  for number, key in family.keys {
    invariant rows.size == trie.leaves.size and every leaf, bits in rows {
      every at in 0..capacity {
        has_bit(bits, at)
          == any n in 0..number { family.keys[n].is_at(leaf, at) and family.is_beaten[n] }
      }
    }

    leaf = key.address.leaf()
    rows[leaf] = with_bit_if(rows[leaf], key.address.row(), family.is_beaten[number])
  }

  prove every number, leaf in trie.leaves {
    every at, row in leaf.rows {
      has_bit(rows[number], at) == is_beaten_in(trie, extreme, row.key.ids)
    }
  } by {
    prove has_rows(family.keys, number, leaf.rows.size)
    prove any key in family.keys {
      key.is_at(number, at) and ids_at(trie, key.address) == row.key.ids
    }
  }

  rows
}

fn Family.new(take roster: Roster, extreme: Extreme) -> Family {
  from roster

  proved require roster.is_valid()
  claim result.extreme == extreme
    and result.ranks == (old roster).ranks
    and is_permutation(result.keys, (old roster).keys)

  var Roster { keys, ids, ranks } = take roster
  keys.sort_by_int(key => distance(extreme, key.span.size))

  var starts = List<Size>()
  for number, key in reverse keys {
    invariant every later in number..keys.size {
      size = keys[later].span.size
      size < starts.size
        and number <= starts[size] <= later
        and keys[starts[size]].span.size == size
    }

    starts.grow_to(key.span.size + 1, 0)
    starts[key.span.size] = number
  }

  Family { extreme, is_beaten: List.filled(keys.size, false), keys, starts, ids, ranks }
}

// The smaller this is, the more extreme a size is.
inline fn distance(extreme: Extreme, size: Size) -> Int {
  if extreme is :minimal { size } else { -size }
}

inline fn roster_of<V>(trie: Trie<V>, ranks: [Int]) -> Roster {
  from trie, ranks

  proved require trie.is_valid(ranks)
  claim result.is_valid() and stand_for(result.keys, trie)

  var keys = List<Key>()
  keys.reserve_exact(trie.leaves.sum(leaf => Int(leaf.rows.size)))
  for number, leaf in trie.leaves {
    invariant every key in keys { is_key_of(key, trie) and key.is_valid(trie.ids, ranks) }
    invariant every done in 0..number { has_rows(keys, done, trie.leaves[done].rows.size) }

    proof leaf_is_summarized(trie, number, ranks)
    if trie.leaves.get(number + 2) is some(later) { later.prefetch_from(0) }
    for at, row in leaf.rows {
      invariant every key in keys { is_key_of(key, trie) and key.is_valid(trie.ids, ranks) }
      invariant every done in 0..number { has_rows(keys, done, trie.leaves[done].rows.size) }
      invariant has_rows(keys, number, at)

      keys.push(Key {
        span: row.key,
        common: leaf.common_bits(at),
        rare: leaf.rare_bits(at),
        address: Address.new(number, at),
      })
    }
  }

  Roster { keys, ids: trie.ids, ranks }
}

fn Family.match_common_group(edit self) {
  claim @follows(old self) and @has_matched_common()

  all = List.filled_by(@keys.size, number => Size(number))
  inner = all.filter(number => @keys[number].rare == 0)
  prove is_in_order(inner, 0, @keys.size)
    and every number, key in @keys { key.rare != 0 or inner.has(all[number]) }
  @strike_out(@beaten(inner, all, :exact))
}

inline fn Family.strike_out(edit self, numbers: [Size]) {
  proved require every number in numbers { can_lose(@keys, @extreme, number) }
  claim @follows(old self) and every number in numbers { @is_beaten[number] }

  for at, number in numbers {
    invariant @is_beaten.size == @keys.size and every other, is_beaten in @is_beaten {
      is_beaten == ((old @is_beaten)[other] or any n in 0..at { numbers[n] == other })
    }

    @is_beaten[number] = true
  }
}

// The groups are matched in waves, and a key that's beaten takes no part in later ones. Otherwise,
// in a long chain of keys inside each other, every pair would be compared.
fn Family.match_rare_groups(edit self) {
  proved require @has_matched_common() and @ranks.size > common_count
  claim @follows(old self) and @has_matched_all()

  parts = @index_in_parts()
  var wave = List<Size>(), wave_size = 0
  for id in common_count..@ranks.size {
    invariant @follows(old self) and @is_indexed_by(parts)
    invariant (id < @ranks.size or wave.size == 0)
      and every rarest in wave { common_count <= rarest < @ranks.size }
    invariant every done in common_count..id {
      wave.has(Size(done)) or @has_matched_group(parts, done)
    }

    holders = parts.sum(part => Int(part.by_each.of(id).size))
    proof one_holder_needs_no_match(self, parts, id)
    if holders > 1 and parts.any(part => not part.by_rarest.of(id).is_empty()) {
      wave.push(id)
      wave_size += holders
    }

    if wave_size < @keys.size / 2 and id + 1 < @ranks.size { continue }
    @match_wave(wave, parts)
    wave.clear()
    wave_size = 0
  }

  proof every_key_is_in_a_group(self, parts)
}

fn Family.match_wave(edit self, wave: [Size], parts: [Index]) {
  proved require @is_indexed_by(parts)
    and every rarest in wave { common_count <= rarest < @ranks.size }
  claim @follows(old self) and every rarest in wave { @has_matched_group(parts, rarest) }

  losers = parallel.map(wave, rarest => @beaten_in_rare_group(rarest, parts))
  prove every at, rarest in wave { @are_losers_of_group(losers[at], parts, rarest) }
  for at, numbers in losers {
    invariant @follows(old self) and every n in 0..at {
      every number in losers[n] { @is_beaten[number] }
    }

    @strike_out(numbers)
  }
}

// The keys from `from` up to `to`, listed under their rarest ids, and under each of their rare
// ones.
data Index { from: Size, to: Size, by_rarest: Groups, by_each: Groups }

type Listing = by_rarest | by_each

fn Family.index_in_parts(self) -> List<Index> {
  claim @is_indexed_by(result)

  // Each part takes memory for every id, so there are few parts if there are many ids.
  count = (@keys.size / max(@ranks.size, fewest_keys_in_a_part)).clamp(1, most_parts)
  size = @keys.size / count + 1
  parts = parallel.filled_by(
    count,
    part => @index(min(part * size, @keys.size), min((part + 1) * size, @keys.size)),
  )
  prove every number in 0..@keys.size {
    number / size < count and parts[number / size].from <= number < parts[number / size].to
  }

  parts
}

fn Family.index(self, from: Size, to: Size) -> Index {
  require from <= to <= @keys.size and @ranks.size > 0
  claim result.from == from and result.to == to and @is_index(result)

  // The keys are scattered, so their rare ids are first gathered into one list, in one pass.
  var rare_ids = List<Size>(), starts: List<Size> = [0], rarest = List<Size>()
  for number in from..to {
    invariant starts.size == number - from + 1
      and rarest.size == number - from
      and are_runs(starts, rare_ids.size)
    invariant (every id in rare_ids { id < @ranks.size })
      and every id in rarest { id < @ranks.size }
    invariant every n, largest in rarest {
      @is_beaten[from + n]
        or is_gathered(@keys[from + n].span.ids, rare_ids, starts[n], starts[n + 1], largest)
    }

    if @keys.get(number + 16) is some(later) { @ids.prefetch(later.span) }
    rarest.push(if @is_beaten[number] { 0 } else { @gather_rare_ids(number, edit rare_ids) })
    starts.push(rare_ids.size)
  }

  each_alone = List.filled_by(rarest.size + 1, n => Size(n))
  index = Index {
    from,
    to,
    by_rarest: Groups.new(@ranks.size, rarest, each_alone, from),
    by_each: Groups.new(@ranks.size, rare_ids, starts, from),
  }

  prove every n, largest in rarest {
    each_alone[n] == n
      and each_alone[n + 1] == n + 1
      and index.by_rarest.members(largest).has(from + n)
  }

  prove every number in from..to {
    @is_beaten[number]
      or is_gathered(
        @keys[number].span.ids,
        rare_ids,
        starts[number - from],
        starts[number - from + 1],
        rarest[number - from],
      )
  }

  index
}

// Adds a key's rare ids to a list, and returns its largest id.
inline fn Family.gather_rare_ids(self, number: Size, edit rare_ids: List<Size>) -> Size {
  spec key = @keys[number].span.ids
  spec was = old rare_ids

  proved require number < @keys.size
    and @ranks.size > 0
    and every id in rare_ids { id < @ranks.size }
  claim was.is_prefix_of(rare_ids)
    and (every id in rare_ids { id < @ranks.size })
    and result < @ranks.size
  claim is_gathered(key, rare_ids, was.size, rare_ids.size, result)

  var largest: Size = 0
  @ids.each(@keys[number].span, (depth, id) => {
    invariant was.is_prefix_of(rare_ids)
      and (every other in rare_ids { other < @ranks.size })
      and largest < @ranks.size
    invariant 0 <= depth <= key.size
      and is_gathered(key[..depth], rare_ids, was.size, rare_ids.size, largest)

    push_if(id >= common_count, id, edit rare_ids)
    largest = max(largest, id)
  })

  largest
}

fn Family.beaten_in_rare_group(self, rarest: Size, parts: [Index]) -> List<Size> {
  spec is_ready = @is_indexed_by(parts) and common_count <= rarest < @ranks.size

  claim if is_ready { @are_losers_of_group(result, parts, rarest) }

  inner = @unbeaten(parts, rarest, :by_rarest)
  prove every number in 0..@keys.size {
    if is_ready and @is_in_group(parts, rarest, number) and not @is_beaten[number] {
      any other in inner { other == number }
    }
  }

  if inner.is_empty() { return [] }
  outer = @unbeaten(parts, rarest, :by_each)
  prove every number, key in @keys {
    if is_ready and key.span.ids.has(rarest) and not @is_beaten[number] {
      any other in outer { other == number }
    }
  } by {
    prove any part in parts { part.from <= number < part.to }
    prove any part in parts { is_listed(key.span.ids, number, part) }
  }

  for number in outer { @keys.prefetch(number) }
  @beaten(inner, outer, @masking_for(inner, outer))
}

// Signatures are at hand, so they're used unless a sample shows that they let too many pairs by.
fn Family.masking_for(self, inner: [Size], outer: [Size]) -> Masking {
  (common, rare) = telling_bits(@keys[outer[outer.size / 2]])
  if inner.size < sample_size { return :signature(common, rare) }

  inner_sample = @sample(inner)
  outer_sample = @sample(outer)
  passed = inner_sample.sum(small => outer_sample.count(large => {
    (small.span.size < large.span.size)
      & (mask_of(small, common, rare) & ~mask_of(large, common, rare) == 0)
  }))

  if passed * inner.size < quota_cost * sample_size * sample_size {
    return :signature(common, rare)
  }

  :quotas(quotas.choose(inner.map(number => @keys[number].span), @ids))
}

fn Family.sample(self, numbers: [Size]) -> List<Key> {
  List.filled_by(sample_size, n => @keys[numbers[n * numbers.size / sample_size]])
}

// Chooses the signatures' bits that go in a mask. A mask tells the most if about half of its bits
// are set, so long keys get only one of the two.
fn telling_bits(typical: Key) -> (u64, u64) {
  is_short = (typical.common | typical.rare).count_ones() <= 32
  prefers_common = (typical.common.count_ones() - 32).abs() < (typical.rare.count_ones() - 32).abs()
  common = if is_short or prefers_common { u64.max_value() } else { 0 }
  rare = if is_short or not prefers_common { u64.max_value() } else { 0 }
  (common, rare)
}

inline fn Index.groups(self, listing: Listing) -> read Groups {
  if listing is :by_rarest { @by_rarest } else { @by_each }
}

inline fn Family.unbeaten(self, parts: [Index], id: Size, listing: Listing) -> List<Size> {
  spec is_ready = @is_indexed_by(parts) and id < @ranks.size

  claim if is_ready {
    is_in_order(result, 0, @keys.size)
      and every part in parts { @has_unbeaten(result, part.groups(listing).members(id)) }
  }

  var numbers = List<Size>()
  numbers.reserve_exact(parts.sum(part => Int(part.groups(listing).of(id).size)))
  for n, part in parts {
    invariant if is_ready {
      is_in_order(numbers, 0, if n == 0 { 0 } else { parts[n - 1].to })
    }

    invariant if is_ready {
      every done in 0..n {
        @has_unbeaten(numbers, parts[done].groups(listing).members(id))
      }
    }

    spec was = numbers
    members = part.groups(listing).of(id)
    for at, number in members {
      invariant was.is_prefix_of(numbers) and @has_unbeaten(numbers, members[..at])
      invariant if is_ready {
        is_in_order(numbers, 0, if at == 0 { part.from } else { members[at - 1] + 1 })
      }

      push_if(not @is_beaten[number], number, edit numbers)
    }
  }

  numbers
}

// Looks for inner keys inside outer ones, and returns the side of each such pair that loses.
fn Family.beaten(self, inner: [Size], outer: [Size], masking: Masking) -> List<Size> {
  spec is_ready = is_in_order(inner, 0, @keys.size)
    and is_in_order(outer, 0, @keys.size)
    and if masking is :exact {
      every number in inner { @keys[number].rare == 0 }
    }

  claim if is_ready {
    every number in result { can_lose(@keys, @extreme, number) }
  }

  claim if is_ready {
    every a in inner {
      every b in outer {
        not is_within(@keys, a, b) or result.has(if @extreme is :minimal { b } else { a })
      }
    }
  }

  if inner.is_empty() { return [] }

  // One mask is inside another if it's disjoint from the other's opposite.
  is_minimal = @extreme is :minimal
  (losers, winners) = if is_minimal { (outer, inner) } else { (inner, outer) }
  flip = if is_minimal { u64.max_value() } else { 0 }
  seekers = losers.map(number => {
    key = @keys[number]
    Seeker { mask: @mask(key, masking) ^ flip, number, limit: @starts[key.span.size] }
  })

  masks = winners.map(number => @mask(@keys[number], masking) ^ ~flip)
  candidates = Candidates { masks, numbers: winners }
  trusts_masks = masking is :exact
  judge = Judge { keys: @keys, ids: @ids, ranks: @ranks, is_for_minimal: is_minimal, trusts_masks }
  prove every i, seeker in seekers {
    every j, winner in winners {
      if is_ready {
        seeker.number == losers[i]
          and seeker.meets(candidates, j, judge) == beats(@keys, @extreme, winner, losers[i])
      }
    }
  } by {
    prove seeker.number == losers[i] and seeker.limit == @starts[@keys[losers[i]].span.size]
    prove seeker.mask == mask_by(@keys[losers[i]], masking) ^ flip
    prove masks[j] == mask_by(@keys[winner], masking) ^ ~flip
    pair_is_judged(self, judge, losers[i], winner, masking, seeker.mask, masks[j])
  }

  disjoint.matched(seekers, candidates, judge)
}

inline fn Family.mask(self, key: Key, masking: Masking) -> u64 {
  claim if @ids.holds(key.span) { result == mask_by(key, masking) }

  match masking {
    :exact => key.common
    :signature(common, rare) => mask_of(key, common, rare)
    :quotas(chosen) => quotas.mask_for(key.span, @ids, chosen)
  }
}

inline fn mask_of(key: Key, common: u64, rare: u64) -> u64 {
  (key.common & common) | (key.rare & rare)
}

// These definitions are for claims, and are never compiled.

internal spec fn are_beaten_rows<V>(rows: [u64], trie: Trie<V>, extreme: Extreme) -> Bool {
  rows.size == trie.leaves.size and every number, leaf in trie.leaves {
    leaf.rows.size <= capacity and every at, row in leaf.rows {
      has_bit(rows[number], at) == is_beaten_in(trie, extreme, row.key.ids)
    }
  }
}

internal spec fn is_beaten_in<V>(trie: Trie<V>, extreme: Extreme, key: [Int]) -> Bool {
  any leaf in trie.leaves {
    any row in leaf.rows {
      if extreme is :minimal {
        is_proper_subset(row.key.ids, key)
      } else {
        is_proper_subset(key, row.key.ids)
      }
    }
  }
}
