// Finds the keys that aren't minimal, or aren't maximal.
//
// A key can only be inside those that have its rarest element. So the keys are grouped by that
// element, and each group is matched against the keys that have it. The keys that have no rare
// element are one more group, which is matched against every key.

import parallel
import ./disjoint { Candidates, Query }
import ./keys { Ids, Span, common_count, search_ratio }
import ./leaf { capacity }
import ./loops { push_if }
import ./trie { Trie }

pub type Extreme = minimal | maximal

const most_parts = 8
const fewest_keys_in_a_part = 4096

// `row` counts `capacity` for each leaf before its own.
data Key { span: Span, common: u64, rare: u64, row: Size }

type Family {
  extreme: Extreme,
  // A key's number is its place here. They're in order of size, with the extreme size first, so a
  // key can only be beaten by one before it.
  keys: List<Key>,
  starts: List<Size>,  // For each size, the number of the first key that has it.
  is_beaten: List<Bool>,
  ids: read Ids,
  ranks: [Int],
}

// Returns, for each leaf, the rows whose keys are beaten: they aren't minimal, or aren't maximal.
pub fn beaten_rows<V>(trie: Trie<V>, ranks: [Int], extreme: Extreme) -> List<u64> {
  var family = Family.new(trie, ranks, extreme)
  family.match_common_group()
  if ranks.size > common_count { family.match_rare_groups() }

  var rows = List<u64>.filled(trie.leaves.size, 0)
  for number, key in family.keys {
    rows[key.row / capacity] |= u64(family.is_beaten[number]) << (key.row % capacity)
  }

  rows
}

fn Family.new<V>(trie: Trie<V>, ranks: [Int], extreme: Extreme) -> Family {
  from trie, ranks

  var starts = List<Size>(), count: Size = 0
  for number, leaf in trie.leaves {
    if trie.leaves.get(number + 2) is some(later) { later.prefetch_rows(later.all_rows()) }
    for row in leaf.rows {
      starts.grow_to(row.key.size + 1, 0)
      starts[row.key.size] += 1
    }
  }

  for n in 0..starts.size {
    size = if extreme is :minimal { n } else { starts.size - 1 - n }
    count += replace(edit starts[size], count)
  }

  var next = copy starts
  var keys =
    List.filled(count, Key { span: Span { start: 0, size: 0 }, common: 0, rare: 0, row: 0 })
  for number, leaf in trie.leaves {
    if trie.leaves.get(number + 2) is some(later) { later.prefetch_from(0) }
    for at, row in leaf.rows {
      keys[next[row.key.size]] = Key {
        span: row.key,
        common: leaf.common_bits(at),
        rare: leaf.rare_bits(at),
        row: number * capacity + at,
      }

      next[row.key.size] += 1
    }
  }

  Family { extreme, keys, starts, is_beaten: List.filled(count, false), ids: trie.ids, ranks }
}

fn Family.match_common_group(edit self) {
  all = List.filled_by(@keys.size, number => Size(number))
  inner = all.filter(number => @keys[number].rare == 0)
  for number in @beaten(inner, all, key => key.common, (_, _) => true) { @is_beaten[number] = true }
}

// The groups are matched in waves, and a key that's beaten takes no part in later ones. Otherwise,
// in a long chain of keys inside each other, every pair would be compared.
fn Family.match_rare_groups(edit self) {
  // Each part takes memory for every id, so there are few parts if there are many ids.
  part_count = (@keys.size / max(@ranks.size, fewest_keys_in_a_part)).clamp(1, most_parts)
  parts = parallel.filled_by(part_count, part => {
    @index(part * @keys.size / part_count, (part + 1) * @keys.size / part_count)
  })

  var wave = List<Size>(), wave_size = 0
  for id in common_count..@ranks.size {
    holders = parts.sum(part => Int(part.by_each.of(id).size))
    if holders > 1 and parts.any(part => not part.by_rarest.of(id).is_empty()) {
      wave.push(id)
      wave_size += holders
    }

    if wave_size < @keys.size / 2 and id + 1 < @ranks.size { continue }
    for numbers in parallel.map(wave, rarest => @beaten_in_rare_group(rarest, parts)) {
      for number in numbers { @is_beaten[number] = true }
    }

    wave.clear()
    wave_size = 0
  }
}

// Some keys, listed under their rarest ids, and under each of their rare ones.
data Index { by_rarest: Groups, by_each: Groups }

fn Family.index(self, from: Size, to: Size) -> Index {
  // The keys are scattered, so their rare ids are first gathered into one list, in one pass.
  var rare_ids = List<Size>(), starts = List<Size>(), rarest = List<Size>()
  for number in from..to {
    if @keys.get(number + 16) is some(later) { @ids.prefetch(later.span) }
    starts.push(rare_ids.size)
    var largest = 0
    if not @is_beaten[number] {
      @ids.each(@keys[number].span, (_, id) => {
        push_if(id >= common_count, id, edit rare_ids)
        largest = max(largest, id)
      })
    }

    rarest.push(largest)
  }

  starts.push(rare_ids.size)
  Index {
    by_rarest: Groups.new(@ranks.size, rarest, from, to, number => number - from),
    by_each: Groups.new(@ranks.size, rare_ids, from, to, number => starts[number - from]),
  }
}

fn Family.beaten_in_rare_group(self, rarest: Size, parts: [Index]) -> List<Size> {
  inner = @unbeaten(parts, part => part.by_rarest.of(rarest))
  if inner.is_empty() { return [] }
  outer = @unbeaten(parts, part => part.by_each.of(rarest))
  for number in outer { @keys.prefetch(number) }

  // A mask tells the most if about half of its bits are set, so long keys get only one of the two.
  typical = @keys[outer[outer.size / 2]]
  is_short = (typical.common | typical.rare).count_ones() <= 32
  prefers_common = (typical.common.count_ones() - 32).abs() < (typical.rare.count_ones() - 32).abs()
  common = if is_short or prefers_common { u64.max_value() } else { 0 }
  rare = if is_short or not prefers_common { u64.max_value() } else { 0 }
  @beaten(
    inner,
    outer,
    key => (key.common & common) | (key.rare & rare),
    (a, b) => @is_inside(@keys[a], @keys[b]),
  )
}

inline fn Family.unbeaten(self, parts: [Index], numbers_in: fn(Index) -> [Size]) -> List<Size> {
  var numbers = List<Size>()
  numbers.reserve_exact(parts.sum(part => Int(numbers_in(part).size)))
  for part in parts {
    for number in numbers_in(part) { push_if(not @is_beaten[number], number, edit numbers) }
  }

  numbers
}

// Looks for inner keys inside outer ones, and returns the side of each such pair that loses. A key
// is inside another if its mask is, and `is_inside` agrees.
fn Family.beaten(
  self,
  inner: [Size],
  outer: [Size],
  mask_of: fn(Key) -> u64,
  is_inside: pure fn(Size, Size) -> Bool,
) -> List<Size> {
  if inner.is_empty() { return [] }

  // One mask is inside another if it's disjoint from the other's opposite.
  is_minimal = @extreme is :minimal
  (losers, winners) = if is_minimal { (outer, inner) } else { (inner, outer) }
  flip = if is_minimal { u64.max_value() } else { 0 }
  queries = losers.map(number => {
    key = @keys[number]
    Query { mask: mask_of(key) ^ flip, number, limit: @starts[key.span.size] }
  })

  masks = winners.map(number => mask_of(@keys[number]) ^ ~flip)
  disjoint.matched(queries, Candidates { masks, numbers: winners }, (loser, winner) => {
    if is_minimal { is_inside(winner, loser) } else { is_inside(loser, winner) }
  })
}

fn Family.is_inside(self, inner: Key, outer: Key) -> Bool {
  if (inner.common & ~outer.common) | (inner.rare & ~outer.rare) != 0 { return false }

  // A key that's far longer is searched, and any other is read from start to end.
  var shared = 0
  if outer.span.size > inner.span.size * search_ratio {
    @ids.each(inner.span, (_, id) => { shared += Int(@ids.has(outer.span, id, @ranks)) })
  } else {
    @ids.each(outer.span, (_, id) => { shared += Int(id == @ids.after(inner.span, shared)) })
  }

  shared == inner.span.size
}

// Lists of keys' numbers, one for each id, end to end.
type Groups { starts: List<Size>, numbers: List<Size> }

// Lists each number in a range under its ids, which run from its own start to the next number's.
fn Groups.new(
  id_count: Size,
  ids: [Size],
  from: Size,
  to: Size,
  start_of: fn(Size) -> Size,
) -> Groups {
  var starts = List<Size>.filled(id_count + 2, 0)
  for id in ids { starts[id + 2] += 1 }
  for at in 1..starts.size { starts[at] += starts[at - 1] }

  // Each list's start is kept one place along, and has moved to the next list's when it's full.
  var numbers = List<Size>.filled(ids.size, 0)
  for number in from..to {
    for id in ids[start_of(number)..start_of(number + 1)] {
      numbers[starts[id + 1]] = number
      starts[id + 1] += 1
    }
  }

  Groups { starts, numbers }
}

fn Groups.of(self, id: Size) -> [Size] { @numbers[@starts[id]..@starts[id + 1]] }
