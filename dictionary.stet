// Gives each element a number, its *id*, so that the trie can work on numbers whatever T is.
//
// Elements can be ordered but not hashed, so they're found by binary search. The sorted ids are
// kept in pages, so that a new one moves only those in its own page. One flat list is faster to
// search, so there's a *snapshot* of the pages too, which may lack the newest elements.

part proofs/dictionary

import masks
import ./loops { first_where_not_by_quarters, with_bit_if }
import ./order { are_ranks, is_key, rank_for }
import ./sets { can_order, is_set, refuse_nans }

const page_capacity = 64

// With more elements than this, a search mostly waits for memory, and a snapshot doesn't help.
const largest_snapshot = 1 << 16
const rank_limit = 1 << 62
const largest_rank_step = 1 << 32

// Ids count up from 0, in the order that the elements were added.
pub type Id = Size

// Stands in for the id of an element that the dictionary doesn't have.
pub const unknown = -1

pub type Dictionary<T: Ordered + Copy + Owned> {
  pub readonly elements: List<T> = [],  // By id.
  // By id. Ranks are above 0 and compare as their elements do. Adding an element may change them.
  pub readonly ranks: List<Int> = [],
  pages: List<List<Id>> = [],  // In ascending order of element. None is empty.
  bounds: List<T> = [],        // The largest element of each page but the last.
  snapshot: List<T> = [],      // In ascending order.
  snapshot_ids: List<Id> = [],
  misses: Size = 0,  // How often `add_all` hasn't found an element in this snapshot.
}
  claim are_ranked(@elements, @ranks)
  claim are_paged(@pages, @ranks)
  claim are_bounds(@bounds, @pages, @elements)
  claim is_snapshot(@snapshot, @snapshot_ids, @elements)

pub fn Dictionary.new() -> Dictionary<T> {
  claim result.elements.size == 0

  Dictionary {}
}

// Returns each element's id, or `unknown`.
pub fn Dictionary.find_all(self, elements: [T]) -> List<Int> {
  claim result.size == elements.size
  claim every at, id in result { is_id_of(id, elements[at], @elements) }

  var ids = @find_in_snapshot(elements)
  if @snapshot.size == @elements.size { return ids }
  for at, edit id in ids {
    invariant every i, other in ids {
      is_id_of(other, elements[i], @elements) or (i >= at and other == unknown)
    }

    if id == unknown { id = @find(elements[at]).id }
  }

  ids
}

// Returns each element's id, which is the next one if the element is new.
pub fn Dictionary.add_all(edit self, elements: [T]) -> List<Int> {
  claim extends(@elements, old @elements) and result.size == elements.size
  claim every at, id in result { stands_for(id, elements[at], @elements) }

  var ids = @find_in_snapshot(elements)
  for at, edit id in ids {
    invariant extends(@elements, old @elements)
    invariant every i, other in ids {
      stands_for(other, elements[i], @elements) or (i >= at and other == unknown)
    }

    if id != unknown { continue }
    id = @add(elements[at])
    @misses += 1
  }

  if @misses > @snapshot.size + page_capacity { @take_snapshot() }
  ids
}

// Panics if there's a NaN. Only an element that isn't found can be one, since it equals nothing.
fn Dictionary.find_in_snapshot(self, elements: [T]) -> List<Int> {
  claim result.size == elements.size and can_order(elements)
  claim every at, id in result {
    if id == unknown {
      not @snapshot.has(elements[at])
    } else {
      stands_for(id, elements[at], @elements)
    }
  }

  // The searches take each step together, so that the processor can overlap their comparisons.
  var ids = List.filled(elements.size, 0), span = @snapshot.size
  while span > 1 {
    invariant ids.size == elements.size and 0 <= span <= @snapshot.size
    invariant span > 0 or @snapshot.size == 0
    invariant every i, at in ids { is_within(elements[i], @snapshot, at, span) }

    half = span / 2
    later = @snapshot[half..]
    for i, edit at in ids {
      invariant every k, other in ids {
        is_within(elements[k], @snapshot, other, if k < i { span - half } else { span })
      }

      at = if elements[i] < later[at] { at } else { at + half }
    }

    span -= half
  }

  var has_all = true
  for i, edit at in ids {
    invariant every k in i..ids.size { is_within(elements[k], @snapshot, ids[k], span) }
    invariant every k in 0..i {
      if ids[k] == unknown {
        not has_all and not @snapshot.has(elements[k])
      } else {
        stands_for(ids[k], elements[k], @elements)
      }
    }

    if at < @snapshot.size and @snapshot[at] == elements[i] {
      at = @snapshot_ids[at]
    } else {
      (at, has_all) = (unknown, false)
    }
  }

  if not has_all { refuse_nans(elements) }
  ids
}

fn Dictionary.take_snapshot(edit self) {
  claim identical(@elements, old @elements)

  proof flattened_pages_are_sorted(@pages, @ranks)
  proof keys_are_no_longer_than_ranks(@pages.flat_map(page => page), @ranks)
  @misses = 0
  @snapshot_ids = if @elements.size <= largest_snapshot { @pages.flatten() } else { [] }
  @snapshot = @snapshot_ids.map(id => @elements[id])
  if @snapshot.is_empty() { return }
  proof snapshot_misses_nothing(@snapshot, @snapshot_ids, @elements)

  // Elements that own memory are scattered among the keys'. Copying them gathers them together.
  @elements = @elements.map(element => copy element)
}

// Where an element is or belongs in the pages, and its id or `unknown`.
data Slot { page: Size, at: Size, id: Int }

fn Dictionary.find(self, element: T) -> Slot {
  claim if element == element { is_id_of(result.id, element, @elements) }
  claim if @pages.size == 0 {
    result.page == 0 and result.at == 0
  } else {
    is_slot(@pages, result.page, result.at)
  }

  claim if @pages.size > 0 and element == element {
    (result.at < @pages[result.page].size or result.page == @pages.size - 1)
      and every id, other in @elements {
        (other < element) == (@ranks[id] <= rank_below(@pages, @ranks, result.page, result.at))
      }
  }

  proof lesser_elements_rank_first(@elements, @ranks, element)
  proof sets.order_laws_among(@elements, @bounds, [element])
  page = @bounds.partition_point(bound => bound < element)
  ids = @pages.get(page) else return Slot { page, at: 0, id: unknown }
  at = first_where_not_by_quarters(0, ids.size, n => @elements[ids[n]] < element)
  proof no_rank_is_between(@pages, @ranks, page, at)
  Slot {
    page,
    at,
    id: if at < ids.size and @elements[ids[at]] == element { ids[at] } else { unknown },
  }
}

fn Dictionary.add(edit self, element: T) -> Id {
  proved require element == element
  claim extends(@elements, old @elements) and stands_for(result, element, @elements)

  Slot { page, at, id: found } = @find(element)
  if found != unknown { return found }
  if @pages.is_empty() { @pages.push([]) }

  id = @elements.size
  spec first_ranks = @ranks
  rank = @make_rank(page, at)
  prove every other, known in @elements {
    (known < element) == (@ranks[other] <= rank_below(@pages, @ranks, page, at))
  }

  proof no_rank_is_between(@pages, @ranks, page, at)
  proof insertion_keeps_pages(@pages, @ranks, page, at, rank)
  @ranks.push(rank)
  @elements.push(element)
  @pages[page].insert(at, id)
  prove are_ranked(@elements, @ranks)
  prove are_bounds(@bounds, @pages, @elements)
  if @pages[page].size == page_capacity {
    split_page(edit @pages, edit @bounds, page, @elements, proof_only(@ranks))
  }

  id
}

fn split_page<T: Ordered + Copy + Owned>(
  edit pages: List<List<Id>>,
  edit bounds: List<T>,
  page: Size,
  elements: [T],
  ranks: ProofOnly<List<Int>>,
) {
  proved require page < pages.size and pages[page].size == page_capacity
  proved require are_sorted(pages, ranks) and has_every_id(pages, ranks.size)
  proved require are_bounds(bounds, pages, elements) and can_order(elements)
  proved require every at, ids in pages { at == page or 0 < ids.size < page_capacity }
  claim are_paged(pages, ranks) and are_bounds(bounds, pages, elements)

  half = page_capacity / 2
  bounds.insert(page, elements[pages[page][half - 1]])
  pages.insert(page + 1, pages[page].split_off(half))
  prove every at, ids in old pages {
    every i, id in ids {
      if at < page or (at == page and i < half) {
        pages[at][i] == id
      } else {
        pages[at + 1][if at == page { i - half } else { i }] == id
      }
    }
  }
}

// Returns a dictionary of just the elements that are used, with the most used first. Beside it is
// each old id's new one, or `unknown`.
pub fn Dictionary.renumbered(self, uses: [Int]) -> (Dictionary<T>, List<Int>) {
  claim result.1.size == uses.size
  claim every id, count in uses {
    if count > 0 {
      id < @elements.size and stands_for(result.1[id], @elements[id], result.0.elements)
    }
  }

  claim every a in 0..uses.size {
    every b in 0..uses.size {
      if uses[a] > 0 and uses[b] > 0 {
        (rank_for(result.1[a], result.0.ranks) < rank_for(result.1[b], result.0.ranks))
          == (rank_for(a, @ranks) < rank_for(b, @ranks))
      }
    }
  } by {
    sets.order_laws(result.0.elements[result.1[a]], @elements[a], @elements[b])
    sets.order_laws(result.0.elements[result.1[b]], @elements[b], result.0.elements[result.1[a]])
  }

  var used = List.filled_by(uses.size, id => id).into_filtered(id => uses[id] > 0)
  used.sort_by_int(id => -uses[id])
  var dictionary = Dictionary<T>.new(), new_ids = List.filled(uses.size, unknown)
  prove every id, count in uses { count <= 0 or used.has(id) }
  for at, id in used {
    invariant new_ids.size == uses.size
    invariant every other in used[..at] {
      0 <= other < min(uses.size, @elements.size)
        and stands_for(new_ids[other], @elements[other], dictionary.elements)
    }

    new_ids[id] = dictionary.add(@elements[id])
  }

  dictionary.take_snapshot()
  (dictionary, new_ids)
}

// Returns a rank for an element that's about to go in at this place, and makes room if there's
// none.
fn Dictionary.make_rank(edit self, page: Size, at: Size) -> Int {
  proved require is_slot(@pages, page, at)
  claim identical(self, Dictionary { ..old self, ranks: @ranks })
  claim rank_below(@pages, @ranks, page, at) < result < rank_above(@pages, @ranks, page, at)

  if @rank_from(page, at) - @rank_before(page, at) < 2 { @spread_ranks_around(page) }
  low = @rank_before(page, at)
  high = @rank_from(page, at)

  // Elements often come in order, so one at either end doesn't take half of the room that's left.
  step = min((high - low) / 2, largest_rank_step)
  if low > 0 and high == rank_limit { return low + step }
  if low == 0 and high < rank_limit { return high - step }
  low + (high - low) / 2
}

fn Dictionary.rank_before(self, page: Size, at: Size) -> Int {
  proved require is_slot(@pages, page, at)
  claim result == rank_below(@pages, @ranks, page, at)

  id = @pages[page].get(at - 1) else @pages.get(page - 1)?.last() else return 0
  @ranks[id]
}

fn Dictionary.rank_from(self, page: Size, at: Size) -> Int {
  proved require is_slot(@pages, page, at)
  claim result == rank_above(@pages, @ranks, page, at)

  id = @pages[page].get(at) else @pages.get(page + 1)?.first() else return rank_limit
  @ranks[id]
}

// Spaces out the ranks in the nearest pages that have room enough. A wider stretch has to have
// wider gaps, so that it's a long time before it's needed again.
fn Dictionary.spread_ranks_around(edit self, page: Size) {
  proved require page < @pages.size
  claim identical(self, Dictionary { ..old self, ranks: @ranks })
  claim every at in 0..@pages[page].size + 1 {
    rank_above(@pages, @ranks, page, at) - rank_below(@pages, @ranks, page, at) >= 2
  }

  var reach = 0
  loop {
    invariant reach >= 0

    first = max(page - reach, 0)
    last = min(page + reach, @pages.size - 1)
    count = @pages[first..last + 1].sum(other => Int(other.size))
    low = @rank_before(first, 0)
    gap = (@rank_from(last, @pages[last].size) - low) / (count + 1)
    if gap > count or last - first + 1 == @pages.size {
      proof sum_bounds(
        @pages[first..last + 1],
        other => Int(other.size),
        Int(@elements.size > 0),
        page_capacity,
      )
      prove gap >= 2
      return spread_ranks(edit @ranks, @pages, first, last, low, gap)
    }

    reach = reach * 2 + 1
  }
}

// Gives the ids in these pages ranks that go up from `low`, by `gap` each.
inline fn spread_ranks(
  edit ranks: [Int],
  pages: [List<Id>],
  first: Size,
  last: Size,
  low: Int,
  gap: Int,
) {
  spec was = old ranks
  spec high = rank_above(pages, was, last, pages[last].size)

  proved require are_ranks(ranks) and are_paged(pages, ranks) and first <= last < pages.size
  proved require low == rank_below(pages, ranks, first, 0) and gap >= 2
  proved require low + gap * (pages[first..last + 1].sum(other => Int(other.size)) + 1) <= high
  claim is_spread(ranks, was, low, rank_below(pages, was, last, pages[last].size), high - 2)
  claim are_ranks(ranks) and order.keeps_order(was, ranks)

  var rank = low
  for page in first..last + 1 {
    spec done =
      rank_below(pages, was, min(page, last), if page > last { pages[last].size } else { 0 })

    invariant is_spread(ranks, was, low, done, rank) and low <= done
    invariant rank == low + gap * pages[first..page].sum(other => Int(other.size))

    spec start = rank
    for at, id in pages[page] {
      invariant is_spread(ranks, was, low, rank_below(pages, was, page, at), rank)
      invariant rank == start + gap * at and low <= rank_below(pages, was, page, at)

      proof no_rank_is_between(pages, was, page, at)
      rank += gap
      ranks[id] = rank
    }
  }

  proof no_rank_is_between(pages, was, last, pages[last].size)
}

// Puts ids in ascending order of element, and drops repeats and unknowns.
internal fn Dictionary.sort(self, edit ids: List<Int>) {
  proved require every id in ids { unknown <= id < @ranks.size }
  claim is_key(ids, @ranks) and has_the_known(ids, old ids)

  if ids.size <= 32 { return sort_few(edit ids, @ranks) }
  ids.retain(id => id != unknown)
  ids.sort_by_int(id => @ranks[id])
  proof repeats_are_dropped(ids, @ranks)
  ids.dedup()
}

// An id's place is the number of ranks below its own. Counting those takes no branches to guess.
simd fn sort_few(edit ids: List<Int>, all_ranks: [Int]) {
  spec given = old ids

  require ids.size <= 32
  proved require are_ranks(all_ranks) and every id in ids { unknown <= id < all_ranks.size }
  claim is_key(ids, all_ranks) and has_the_known(ids, given)

  var ranks = [rank_limit; 32], placed = [0; 32], places_taken: u64 = 0
  for i, id in ids {
    invariant every k in 0..32 {
      ranks[k] == if k < i and ids[k] != unknown { all_ranks[ids[k]] } else { rank_limit }
    }

    if id != unknown { ranks[i] = all_ranks[id] }
  }

  prove every a in ranks {
    every b in ranks {
      a >= b or count_below(ranks, a, 32) < count_below(ranks, b, 32)
    }
  } by {
    counts_are_in_order(ranks, a, b, 32)
  }

  for i, id in ids {
    invariant every k in 0..i {
      ids[k] == unknown or has_bit(places_taken, count_below(ranks, ranks[k], 32))
    }

    invariant every place in 0..64 {
      if has_bit(places_taken, place) {
        place < 32 and any k in 0..i {
          ids[k] != unknown
            and placed[place] == ids[k]
            and count_below(ranks, ranks[k], 32) == place
        }
      }
    }

    invariant places_taken.count_ones() <= i

    place = place_of(ranks, ranks[i], ids.size)
    placed[place] = id
    proof one_more_bit(places_taken, place, id != unknown)
    places_taken = with_bit_if(places_taken, place, id != unknown)
  }

  prove every b in 0..32 {
    every a in 0..b {
      if has_bit(places_taken, a) and has_bit(places_taken, b) {
        rank_for(placed[a], all_ranks) < rank_for(placed[b], all_ranks)
      }
    }
  }

  prove every k, id in ids {
    id == unknown
      or (has_bit(places_taken, count_below(ranks, ranks[k], 32))
        and placed[count_below(ranks, ranks[k], 32)] == id)
  }

  gather(edit ids, placed, places_taken, proof_only(all_ranks))
}

// Returns how many of the ranks are below this one. Only the first `count` can be.
inline fn place_of(ranks: [Int; 32], rank: Int, count: Size) -> Int {
  proved require every k in count..32 { ranks[k] >= rank }
  claim result == count_below(ranks, rank, 32)

  var place = 0
  for k in 0..16 {
    invariant place == count_below(ranks, rank, k)

    place += Int(ranks[k] < rank)
  }

  if count > 16 {
    for k in 16..32 {
      invariant place == count_below(ranks, rank, k)

      place += Int(ranks[k] < rank)
    }
  }

  prove every k in 16..33 { count > 16 or count_below(ranks, rank, k) == place }
  place
}

// Replaces the ids with those in the places that are taken.
inline fn gather(edit ids: List<Int>, placed: [Int; 32], taken: u64, ranks: ProofOnly<List<Int>>) {
  proved require taken.count_ones() <= ids.size
  proved require every place in 0..64 {
    if has_bit(taken, place) { place < 32 and 0 <= placed[place] < ranks.size }
  }

  proved require every b in 0..32 {
    every a in 0..b {
      if has_bit(taken, a) and has_bit(taken, b) { ranks[placed[a]] < ranks[placed[b]] }
    }
  }

  claim is_key(ids, ranks)
  claim every id in ids {
    any place in 0..32 { has_bit(taken, place) and placed[place] == id }
  }

  claim every place in 0..32 { not has_bit(taken, place) or ids.has(placed[place]) }

  var rest = taken
  spec var done = List<Int>()
  spec var from = 0
  ids.truncate(taken.count_ones())
  for at, edit id in ids {
    invariant rest.count_ones() == ids.size - at and done.size == at
    invariant every place in 0..64 {
      has_bit(rest, place) == (has_bit(taken, place) and place >= from)
    }

    invariant every i, place in done {
      0 <= place < from and has_bit(taken, place) and ids[i] == placed[place]
    }

    invariant is_set(done)
      and every place in 0..from { not has_bit(taken, place) or done.has(place) }

    proof one_less_bit(rest)
    place = masks.first_set_bit(rest)
    id = placed[place]
    rest = masks.clear_first_set_bit(rest)
    spec done = done + [place]
    spec from = place + 1
  }

  proof one_less_bit(rest)
}

// These definitions are for claims, and are never compiled.

// Ranks compare as their elements do, so no element is there twice.
internal spec fn are_ranked<T: Ordered>(elements: [T], ranks: [Int]) -> Bool {
  elements.size == ranks.size
    and are_ranks(ranks)
    and (every element in elements { element == element })
    and every a in 0..ranks.size {
      every b in 0..ranks.size { (elements[a] < elements[b]) == (ranks[a] < ranks[b]) }
    }
}

internal spec fn stands_for<T: Ordered>(id: Int, element: T, elements: [T]) -> Bool {
  0 <= id < elements.size and elements[id] == element
}

internal spec fn is_id_of<T: Ordered>(id: Int, element: T, elements: [T]) -> Bool {
  if id == unknown { not elements.has(element) } else { stands_for(id, element, elements) }
}

internal spec fn extends<T: Ordered>(after: [T], before: [T]) -> Bool {
  before.size <= after.size and every id, element in before { identical(after[id], element) }
}

internal spec fn has_the_known(kept: [Int], given: [Int]) -> Bool {
  (every id in kept { given.has(id) }) and every id in given { id == unknown or kept.has(id) }
}
