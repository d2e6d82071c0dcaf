// Gives each element a number, its *id*, so that the trie can work on numbers whatever T is.
//
// Elements can be ordered but not hashed, so they're found by binary search. The sorted ids are
// kept in pages, so that a new one moves only those in its own page. One flat list is faster to
// search, so there's a *snapshot* of the pages too, which may lack the newest elements.

import ./loops { first_where_not_by_quarters }
import ./sets { can_order, is_set, refuse_nans }

const page_capacity = 64

// With more elements than this, a search mostly waits for memory, and a snapshot doesn't help.
const largest_snapshot = 1 << 16
const rank_limit = 1 << 62
const largest_rank_step = 1 << 32

// Ids count up from 0, in the order that the elements were added.
pub type Id = Size

// Stands in for the id of an element that the dictionary doesn't have.
pub const unknown = -1

pub type Dictionary<T: Ordered + Copy + Owned> {
  pub readonly elements: List<T> = [],  // By id.
  // By id. Ranks are above 0 and compare as their elements do. Adding an element may change them.
  pub readonly ranks: List<Int> = [],
  pages: List<List<Id>> = [],  // In ascending order of element. None is empty.
  bounds: List<T> = [],        // The largest element of each page but the last.
  snapshot: List<T> = [],      // In ascending order.
  snapshot_ids: List<Id> = [],
  misses: Size = 0,  // How often `add_all` hasn't found an element in this snapshot.
}

pub fn Dictionary.new() -> Dictionary<T> { Dictionary {} }

// Returns each element's id, or `unknown`.
pub fn Dictionary.find_all(self, elements: [T]) -> List<Int> {
  var ids = @find_in_snapshot(elements)
  if @snapshot.size == @elements.size { return ids }
  for at, edit id in ids {
    if id == unknown { id = @find(elements[at]).id }
  }

  ids
}

// Returns each element's id, which is the next one if the element is new.
pub fn Dictionary.add_all(edit self, elements: [T]) -> List<Int> {
  var ids = @find_in_snapshot(elements)
  for at, edit id in ids {
    if id != unknown { continue }
    id = @add(elements[at])
    @misses += 1
  }

  if @misses > @snapshot.size + page_capacity { @take_snapshot() }
  ids
}

// Panics if there's a NaN. Only an element that isn't found can be one, since it equals nothing.
fn Dictionary.find_in_snapshot(self, elements: [T]) -> List<Int> {
  // The searches take each step together, so that the processor can overlap their comparisons.
  var ids = List.filled(elements.size, 0), span = @snapshot.size
  while span > 1 {
    half = span / 2
    later = @snapshot[half..]
    for i, edit at in ids {
      at = if elements[i] < later[at] { at } else { at + half }
    }

    span -= half
  }

  var has_all = true
  for i, edit at in ids {
    if at < @snapshot.size and @snapshot[at] == elements[i] {
      at = @snapshot_ids[at]
    } else {
      (at, has_all) = (unknown, false)
    }
  }

  if not has_all { refuse_nans(elements) }
  ids
}

fn Dictionary.take_snapshot(edit self) {
  @misses = 0
  @snapshot_ids = if @elements.size <= largest_snapshot { @pages.flatten() } else { [] }
  @snapshot = @snapshot_ids.map(id => @elements[id])
  if @snapshot.is_empty() { return }

  // Elements that own memory are scattered among the keys'. Copying them gathers them together.
  @elements = @elements.map(element => copy element)
}

// Where an element is or belongs in the pages, and its id or `unknown`.
data Slot { page: Size, at: Size, id: Int }

fn Dictionary.find(self, element: T) -> Slot {
  page = @bounds.partition_point(bound => bound < element)
  ids = @pages.get(page) else return Slot { page, at: 0, id: unknown }
  at = first_where_not_by_quarters(0, ids.size, n => @elements[ids[n]] < element)
  Slot {
    page,
    at,
    id: if at < ids.size and @elements[ids[at]] == element { ids[at] } else { unknown },
  }
}

fn Dictionary.add(edit self, element: T) -> Id {
  Slot { page, at, id: found } = @find(element)
  if found != unknown { return found }
  if @pages.is_empty() { @pages.push([]) }

  id = @elements.size
  @ranks.push(@rank_for(page, at))
  @elements.push(element)
  @pages[page].insert(at, id)
  if @pages[page].size == page_capacity {
    half = page_capacity / 2
    @bounds.insert(page, @elements[@pages[page][half - 1]])
    @pages.insert(page + 1, @pages[page].split_off(half))
  }

  id
}

// Returns a dictionary of just the elements that are used, with the most used first. Beside it is
// each old id's new one, or `unknown`.
pub fn Dictionary.renumbered(self, uses: [Int]) -> (Dictionary<T>, List<Int>) {
  var used = List.filled_by(uses.size, id => id).into_filtered(id => uses[id] > 0)
  used.sort_by_int(id => -uses[id])
  var dictionary = Dictionary<T>.new(), new_ids = List.filled(uses.size, unknown)
  for id in used { new_ids[id] = dictionary.add(@elements[id]) }
  dictionary.take_snapshot()
  (dictionary, new_ids)
}

// Returns a rank for an element that's about to go in at this place, and makes room if there's
// none.
fn Dictionary.rank_for(edit self, page: Size, at: Size) -> Int {
  if @rank_from(page, at) - @rank_before(page, at) < 2 { @spread_ranks_around(page) }
  low = @rank_before(page, at)
  high = @rank_from(page, at)

  // Elements often come in order, so one at either end doesn't take half of the room that's left.
  step = min((high - low) / 2, largest_rank_step)
  if low > 0 and high == rank_limit { return low + step }
  if low == 0 and high < rank_limit { return high - step }
  low + (high - low) / 2
}

fn Dictionary.rank_before(self, page: Size, at: Size) -> Int {
  id = @pages[page].get(at - 1) else @pages.get(page - 1)?.last() else return 0
  @ranks[id]
}

fn Dictionary.rank_from(self, page: Size, at: Size) -> Int {
  id = @pages[page].get(at) else @pages.get(page + 1)?.first() else return rank_limit
  @ranks[id]
}

// Spaces out the ranks in the nearest pages that have room enough. A wider stretch has to have
// wider gaps, so that it's a long time before it's needed again.
fn Dictionary.spread_ranks_around(edit self, page: Size) {
  var reach = 0
  loop {
    first = max(page - reach, 0)
    last = min(page + reach, @pages.size - 1)
    count = @pages[first..last + 1].sum(other => Int(other.size))
    var rank = @rank_before(first, 0)
    gap = (@rank_from(last, @pages[last].size) - rank) / (count + 1)
    if gap > count or count == @elements.size {
      for other in @pages[first..last + 1] {
        for id in other {
          rank += gap
          @ranks[id] = rank
        }
      }

      return
    }

    reach = reach * 2 + 1
  }
}

// Puts ids in ascending order of element, and drops repeats and unknowns.
pub fn Dictionary.sort(self, edit ids: List<Int>) {
  if ids.size <= 32 { return sort_few(edit ids, @ranks) }
  ids.retain(id => id != unknown)
  ids.sort_by_int(id => @ranks[id])
  ids.dedup()
}

// An id's place is the number of ranks below its own. Counting those takes no branches to guess.
simd fn sort_few(edit ids: List<Int>, all_ranks: [Int]) {
  require ids.size <= 32

  var ranks = [rank_limit; 32], placed = [0; 32], places_taken: u64 = 0
  for i, id in ids {
    if id != unknown { ranks[i] = all_ranks[id] }
  }

  for i, id in ids {
    var place = 0
    for k in 0..16 { place += Int(ranks[k] < ranks[i]) }
    if ids.size > 16 {
      for k in 16..32 { place += Int(ranks[k] < ranks[i]) }
    }

    placed[place] = id
    places_taken |= u64(id != unknown) << place
  }

  ids.truncate(places_taken.count_ones())
  for edit id in ids {
    id = placed[places_taken.trailing_zeros()]
    places_taken &= places_taken - 1
  }
}

// This definition is for claims, and is never compiled.

// The pages list every id once, in ascending order of both element and rank.
pub spec fn Dictionary.is_valid(self) -> Bool {
  ids = @pages.flatten()
  ids.size == @elements.size
    and ids.size == @ranks.size
    and (every id in ids { id < ids.size and 0 < @ranks[id] < rank_limit })
    and can_order(@elements)
    and is_set(ids.map(id => @elements[id]))
    and is_set(ids.map(id => @ranks[id]))
    and (every page in @pages { 0 < page.size < page_capacity })
    and @bounds == @pages[..max(@pages.size - 1, 0)].map(page => @elements[page[page.size - 1]])
    and @snapshot_ids == ids.filter(id => id < @snapshot.size)
    and @snapshot == @snapshot_ids.map(id => @elements[id])
}
