part of dictionary

// Only the page that's made for the first element is ever empty.
spec fn are_paged(pages: [List<Id>], ranks: [Int]) -> Bool {
  are_sorted(pages, ranks) and has_every_id(pages, ranks.size) and every page in pages {
    page.size < page_capacity and (page.size > 0 or pages.size == 1)
  }
}

spec fn are_sorted(pages: [List<Id>], ranks: [Int]) -> Bool {
  (every page in pages { is_key(page, ranks) }) and every q in 0..pages.size {
    every p in 0..q {
      every a in pages[p] {
        every b in pages[q] { ranks[a] < ranks[b] }
      }
    }
  }
}

spec fn has_every_id(pages: [List<Id>], count: Int) -> Bool {
  every id in 0..count { is_paged(id, pages) }
}

spec fn is_paged(id: Int, pages: [List<Id>]) -> Bool {
  any page in pages {
    any other in page { other == id }
  }
}

spec fn are_bounds<T: Ordered>(bounds: [T], pages: [List<Id>], elements: [T]) -> Bool {
  bounds.size == max(pages.size - 1, 0) and every at, bound in bounds {
    pages[at].size > 0 and stands_for(pages[at][pages[at].size - 1], bound, elements)
  }
}

// A snapshot has the elements that there were when it was taken, or none.
spec fn is_snapshot<T: Ordered>(snapshot: [T], ids: [Id], elements: [T]) -> Bool {
  is_set(snapshot)
    and ids.size == snapshot.size <= elements.size
    and (every at, id in ids { stands_for(id, snapshot[at], elements) })
    and every id in 0..snapshot.size { snapshot.has(elements[id]) }
}

// If the element is in the snapshot, it's among these `span` places.
spec fn is_within<T: Ordered>(element: T, snapshot: [T], at: Int, span: Int) -> Bool {
  0 <= at
    and at + span <= snapshot.size
    and every place, other in snapshot { other != element or at <= place < at + span }
}

spec fn is_slot(pages: [List<Id>], page: Int, at: Int) -> Bool {
  0 <= page < pages.size and 0 <= at <= pages[page].size
}

// The ranks on each side of a slot.
spec fn rank_below(pages: [List<Id>], ranks: [Int], page: Int, at: Int) -> Int {
  if not is_slot(pages, page, at) { return 0 }
  if at > 0 { return rank_for(pages[page][at - 1], ranks) }
  if page == 0 or pages[page - 1].size == 0 { return 0 }
  rank_for(pages[page - 1][pages[page - 1].size - 1], ranks)
}

spec fn rank_above(pages: [List<Id>], ranks: [Int], page: Int, at: Int) -> Int {
  if not is_slot(pages, page, at) { return 0 }
  if at < pages[page].size { return rank_for(pages[page][at], ranks) }
  if page + 1 == pages.size or pages[page + 1].size == 0 { return rank_limit }
  rank_for(pages[page + 1][0], ranks)
}

// The ranks that were above `low` and up to `done` are now two or more apart, and at most `top`.
spec fn is_spread(ranks: [Int], was: [Int], low: Int, done: Int, top: Int) -> Bool {
  ranks.size == was.size
    and low <= top
    and (every id, rank in was {
      if low < rank <= done { low + 2 <= ranks[id] <= top } else { ranks[id] == rank }
    })
    and every a in 0..was.size {
      every b in 0..was.size {
        if low < was[a] < was[b] <= done { ranks[a] + 2 <= ranks[b] }
      }
    }
}

proof fn lesser_elements_rank_first<T: Ordered>(elements: [T], ranks: [Int], element: T) {
  require are_ranked(elements, ranks)
  claim every a in 0..ranks.size {
    every b in 0..ranks.size {
      if ranks[a] < ranks[b] and (elements[b] < element or elements[b] == element) {
        elements[a] < element
      }
    }
  }
}

proof fn snapshot_misses_nothing<T: Ordered>(snapshot: [T], ids: [Id], elements: [T]) {
  require ids.size == snapshot.size, every id in 0..elements.size { ids.has(id) }
  require every at, id in ids { stands_for(id, snapshot[at], elements) }
  claim every id in 0..elements.size { snapshot.has(elements[id]) }
}

proof fn no_rank_is_between(pages: [List<Id>], ranks: [Int], page: Int, at: Int) {
  spec low = rank_below(pages, ranks, page, at)
  spec high = rank_above(pages, ranks, page, at)

  require are_ranks(ranks), are_paged(pages, ranks), is_slot(pages, page, at)

  claim 0 <= low < high <= rank_limit
  claim every p, ids in pages {
    every i, id in ids {
      if p < page or (p == page and i < at) { ranks[id] <= low } else { ranks[id] >= high }
    }
  }

  claim every id, rank in ranks { rank <= low or rank >= high } by { prove is_paged(id, pages) }
}

proof fn insertion_keeps_pages(pages: [List<Id>], ranks: [Int], page: Int, at: Int, rank: Int) {
  require are_ranks(ranks), are_paged(pages, ranks), is_slot(pages, page, at), ranks.size <= 1 << 48
  require rank_below(pages, ranks, page, at) < rank < rank_above(pages, ranks, page, at)

  spec after = pages.with_item_at(page, pages[page][..at] + [Id(ranks.size)] + pages[page][at..])

  claim are_sorted(after, ranks + [rank])
  claim has_every_id(after, ranks.size + 1)

  no_rank_is_between(pages, ranks, page, at)
  prove after[page][at] == ranks.size
  prove every p, ids in pages {
    every i, id in ids {
      after[p][if p == page and i >= at { i + 1 } else { i }] == id
    }
  }
}

proof fn flattened_pages_are_sorted(pages: [List<Id>], ranks: [Int]) {
  spec all = pages.flat_map(page => page)

  require are_sorted(pages, ranks)

  claim is_key(all, ranks)
  claim every id in all { is_paged(id, pages) }
  claim every page in pages {
    every id in page { all.has(id) }
  }

  if pages.size > 0 { flattened_pages_are_sorted(pages[..pages.size - 1], ranks) }
}

proof fn keys_are_no_longer_than_ranks(key: [Int], ranks: [Int]) {
  require is_key(key, ranks)
  claim key.size <= ranks.size

  pigeonhole_in_range(key, id => id, 0, ranks.size)
}

proof fn repeats_are_dropped(ids: [Int], ranks: [Int]) {
  require are_ranks(ranks), every id in ids { 0 <= id < ranks.size }
  require every j in 0..ids.size {
    every i in 0..j { ranks[ids[i]] <= ranks[ids[j]] }
  }

  claim is_key(ids.deduped(), ranks) and has_the_known(ids.deduped(), ids)

  if ids.size > 0 { repeats_are_dropped(ids[..ids.size - 1], ranks) }
}

// How many of the first `count` ranks are below this one.
spec fn count_below(ranks: [Int], rank: Int, count: Int) -> Int {
  claim 0 <= result <= max(count, 0)

  if count <= 0 or count > ranks.size { return 0 }
  count_below(ranks, rank, count - 1) + Int(ranks[count - 1] < rank)
}

proof fn counts_are_in_order(ranks: [Int], a: Int, b: Int, count: Int) {
  require 0 <= count <= ranks.size
  claim if a < b {
    count_below(ranks, a, count) + Int(ranks[..count].has(a)) <= count_below(ranks, b, count)
  }

  if count > 0 { counts_are_in_order(ranks, a, b, count - 1) }
}

proof fn one_more_bit(bits: u64, at: Int, is_set: Bool) {
  require 0 <= at < 64
  claim with_bit_if(bits, at, is_set).count_ones() <= bits.count_ones() + 1 by bits
}

proof fn one_less_bit(bits: u64) {
  claim (bits.count_ones() == 0) == (bits == 0) by bits
  claim if bits != 0 {
    masks.clear_first_set_bit(bits).count_ones() == bits.count_ones() - 1
  } by bits
}
