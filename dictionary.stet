// Gives each element a number, its *id*, so that the trie can work on numbers whatever T is.
//
// Elements can be ordered but not hashed, so they're found by binary search. The sorted ids are
// kept in pages, so that a new one moves only those in its own page.

import ./sets { can_order }

const page_capacity = 64
const rank_limit = 1 << 62
const largest_rank_step = 1 << 32

// Ids count up from 0, in the order that the elements were added.
pub type Id = Size

// Stands in for the id of an element that the dictionary doesn't have.
pub const unknown = -1

pub type Dictionary<T: Ordered + Copy + Owned> {
  pub readonly elements: List<T>,  // By id.
  // By id. Ranks are above 0 and compare as their elements do. Adding an element may change them.
  pub readonly ranks: List<Int>,
  // Each page's ids, in ascending order of element. Its last id is repeated to fill the page, so
  // that every search takes the same steps.
  slots: List<Id>,
  pages: List<Page>,  // In ascending order.
  bounds: List<T>,    // The largest element of each page but the last.
}

data Page { start: Size, size: Size }

pub fn Dictionary.new() -> Dictionary<T> {
  Dictionary { elements: [], ranks: [], slots: [], pages: [], bounds: [] }
}

// Returns each element's id, or `unknown`.
pub fn Dictionary.find_all(self, elements: [T]) -> List<Int> {
  if @pages.is_empty() { return List.filled(elements.size, unknown) }

  // The searches take each step together, so that the processor can overlap their comparisons.
  var found = List.filled(elements.size, 0), span = @pages.size
  while span > 1 {
    half = span / 2
    for i, edit at in found { at += half * Int(@bounds[at + half - 1] < elements[i]) }
    span -= half
  }

  for edit at in found { at = @pages[at].start }
  span = min(@elements.size, page_capacity)
  while span > 1 {
    half = span / 2
    for i, edit at in found {
      at += half * Int(@elements[@slots[at + half - 1]] < elements[i])
    }

    span -= half
  }

  for i, edit at in found {
    id = @slots[at]
    at = if @elements[id] == elements[i] { id } else { unknown }
  }

  found
}

// Returns the element's id, which is the next one if the element is new.
pub fn Dictionary.add(edit self, element: T) -> ignorable Id {
  if @pages.is_empty() { @pages.push(@new_page()) }
  page = @bounds.partition_point(bound => bound < element)
  at = @ids_in(page).partition_point(id => @elements[id] < element)
  if @ids_in(page).get(at) is some(id) and @elements[id] == element { return id }

  id = @elements.size
  @ranks.push(@rank_for(page, at))
  @elements.push(element)
  Page { start, size } = @pages[page]
  edit ids = @slots[start..start + page_capacity]
  ids.copy_items(at, at + 1, size - at)
  ids[at] = id
  if at == size { ids[at..].fill(id) }
  @pages[page].size += 1
  if size + 1 == page_capacity { @split(page) }
  id
}

// Returns a dictionary of just the elements that are used, with the most used first. Beside it is
// each old id's new one, or `unknown`.
pub fn Dictionary.renumbered(self, uses: [Int]) -> (Dictionary<T>, List<Int>) {
  var used = List.filled_by(uses.size, id => id).into_filtered(id => uses[id] > 0)
  used.sort_by_int(id => -uses[id])
  var dictionary = Dictionary<T>.new(), new_ids = List.filled(uses.size, unknown)
  for id in used { new_ids[id] = dictionary.add(@elements[id]) }
  (dictionary, new_ids)
}

fn Dictionary.ids_in(self, page: Size) -> [Id] {
  Page { start, size } = @pages[page]
  @slots[start..start + size]
}

fn Dictionary.new_page(edit self) -> Page {
  start = @slots.size
  @slots.grow_by(page_capacity, 0)
  Page { start, size: 0 }
}

fn Dictionary.split(edit self, page: Size) {
  half = page_capacity / 2
  first = @pages[page].start
  second = @new_page().start
  @slots.copy_items(first + half, second, half)
  for start in [first, second] {
    last = @slots[start + half - 1]
    @slots[start + half..start + page_capacity].fill(last)
  }

  @pages[page].size = half
  @pages.insert(page + 1, Page { start: second, size: half })
  @bounds.insert(page, @elements[@slots[first + half - 1]])
}

// Returns a rank for an element that's about to go in at this place, and makes room if there's
// none.
fn Dictionary.rank_for(edit self, page: Size, at: Size) -> Int {
  if @rank_from(page, at) - @rank_before(page, at) < 2 { @spread_ranks_around(page) }
  low = @rank_before(page, at)
  high = @rank_from(page, at)

  // Elements often come in order, so one at either end doesn't take half of the room that's left.
  step = min((high - low) / 2, largest_rank_step)
  if low > 0 and high == rank_limit { return low + step }
  if low == 0 and high < rank_limit { return high - step }
  low + (high - low) / 2
}

fn Dictionary.rank_before(self, page: Size, at: Size) -> Int {
  if at > 0 { return @ranks[@ids_in(page)[at - 1]] }
  if page == 0 { 0 } else { @ranks[@slots[@pages[page - 1].start + page_capacity - 1]] }
}

fn Dictionary.rank_from(self, page: Size, at: Size) -> Int {
  if at < @pages[page].size { return @ranks[@ids_in(page)[at]] }
  if page + 1 == @pages.size { rank_limit } else { @ranks[@ids_in(page + 1)[0]] }
}

// Spaces out the ranks in the nearest pages that have room enough. A wider stretch has to have
// wider gaps, so that it's a long time before it's needed again.
fn Dictionary.spread_ranks_around(edit self, page: Size) {
  var reach = 0
  loop {
    first = max(page - reach, 0)
    last = min(page + reach, @pages.size - 1)
    count = @pages[first..last + 1].sum(other => Int(other.size))
    var rank = @rank_before(first, 0)
    gap = (@rank_from(last, @pages[last].size) - rank) / (count + 1)
    if gap > count or count == @elements.size {
      for other in @pages[first..last + 1] {
        for id in @slots[other.start..other.start + other.size] {
          rank += gap
          @ranks[id] = rank
        }
      }

      return
    }

    reach = reach * 2 + 1
  }
}

// Puts ids in ascending order of element, and drops repeats and unknowns.
pub fn Dictionary.sort(self, edit ids: List<Int>) {
  if ids.size <= 32 { return sort_few(edit ids, @ranks) }
  ids.retain(id => id != unknown)
  ids.sort_by_int(id => @ranks[id])
  ids.dedup()
}

// An id's place is the number of ranks below its own. Counting those takes no branches to guess.
simd fn sort_few(edit ids: List<Int>, all_ranks: [Int]) {
  require ids.size <= 32

  var ranks = [rank_limit; 32], placed = [0; 32], places_taken: u64 = 0
  for i, id in ids {
    if id != unknown { ranks[i] = all_ranks[id] }
  }

  for i, id in ids {
    var place = 0
    for k in 0..16 { place += Int(ranks[k] < ranks[i]) }
    if ids.size > 16 {
      for k in 16..32 { place += Int(ranks[k] < ranks[i]) }
    }

    placed[place] = id
    places_taken |= u64(id != unknown) << place
  }

  ids.truncate(places_taken.count_ones())
  for edit id in ids {
    id = placed[places_taken.trailing_zeros()]
    places_taken &= places_taken - 1
  }
}

// This definition is for claims, and is never compiled.

// The pages list every id once, in ascending order of both element and rank.
pub spec fn Dictionary.is_valid(self) -> Bool {
  if @slots.size != @pages.size * page_capacity or @ranks.size != @elements.size { return false }
  if @bounds.size != max(@pages.size - 1, 0) or not can_order(@elements) { return false }

  var ids = List<Id>()
  for at, page in @pages {
    if page.start % page_capacity != 0 or page.start >= @slots.size { return false }
    if not 0 < page.size < page_capacity { return false }
    slots = @slots[page.start..page.start + page_capacity]
    last = slots[page.size - 1]
    if slots.any(id => id >= @elements.size) or slots[page.size..].any(id => id != last) {
      return false
    }

    if at < @bounds.size and @bounds[at] != @elements[last] { return false }
    ids = ids + slots[..page.size]
  }

  ids.size == @elements.size
    and (every rank in @ranks { 0 < rank < rank_limit })
    and every i in 1..ids.size {
      @elements[ids[i - 1]] < @elements[ids[i]] and @ranks[ids[i - 1]] < @ranks[ids[i]]
    }
}
