// Walks the trie in ascending order of key, leaving out the branches that can't hold a match.

import masks
import ./dictionary { Dictionary, Id, unknown }
import ./keys { Ids, Signature, Span, crowded, rank_of, search_ratio, short_id }
import ./leaf { Leaf, Row, Sieve }
import ./loops { each_bit, keep, push_if }
import ./sets { is_subset }
import ./trie { Fork, Node, Trie, root }

// A search spends most of its time waiting for memory, so it opens leaves in batches, whose loads
// overlap. The first is small, in case one match is all that's wanted, and each is twice the last.
const first_batch = 4
const largest_batch = 32

// A key and its value, both borrowed from the map. The key is in ascending order, with no repeats.
pub data Entry<T, V> { key: [T], value: read V }

// The keys that a search is for, in relation to its query.
internal type Goal = subsets | supersets

// An iterator over the entries that match a query. It opens more leaves only when it needs
// another match, so a caller stops a search just by asking for no more.
pub type Search<T: Ordered + Copy + Owned, V> {
  walk: Walk<V>,
  elements: [T],  // Those of every key, in the same places as their ids.
  // The rows of the latest leaf, and a bit for each match among them that's still to be given.
  rows: [Row<V>],
  matches: u64,
}

type Walk<V> {
  trie: read Trie<V>,
  query: Query,
  pending: List<Visit> = [],  // With the next one last.
  batch: List<Opened> = [],   // Likewise.
  batch_size: Size = first_batch,
  leaves_to_open: List<u64>? = none,  // A bit for each, or none if any leaf could have a match.
}

// The query's first `used` elements don't have to be looked at again. In a fork, nor do the
// branches before `branch`.
data Visit { node: Node, used: Size, branch: Size = 0 }

// A leaf, and the rows that may match.
data Opened { leaf: Size, rows: u64 = 0 }

type Query {
  goal: Goal,
  ids: List<Int>,    // In ascending order of element, without those that no key has.
  ranks: List<Int>,  // Theirs.
  all_ranks: [Int],  // The dictionary's.
  signature: Signature,
  // For subsets of a query that has rare ids: its short ids, and that of `end`.
  shorts: List<u64>,
  sieve: Sieve,
}

internal fn Search.new(
  trie: Trie<V>,
  elements: [T],
  dictionary: Dictionary<T>,
  goal: Goal,
  query: [T],
) -> Search<T, V> {
  from trie, elements, dictionary

  var ids = dictionary.find_all(query)
  is_hopeless = goal is :supersets and ids.has(unknown)
  dictionary.sort(edit ids)
  var walk = Walk { trie, query: Query.new(goal, ids, dictionary.ranks) }
  if not is_hopeless { walk.start() }
  Search { walk, elements, rows: [], matches: 0 }
}

fn Walk.start(edit self) {
  @batch.reserve(largest_batch)
  if @query.goal is :supersets and @query.signature.rare != 0 {
    leaves = @trie.presence.leaves_with_all(@query.ids)

    // If there are only a few, it's quicker to see that none has a match than to walk to them.
    is_few = leaves.sum(word => word.count_ones()) <= @trie.leaves.size / 8
    if is_few and not @has_match_in(leaves) { return }
    @leaves_to_open = leaves
  }

  @pending.reserve(largest_batch)
  @pending.push(Visit { node: :fork(root), used: 0 })
}

fn Walk.has_match_in(edit self, leaves: [u64]) -> Bool {
  for at, word in leaves {
    each_bit(word, bit => @add_to_batch(at * 64 + bit))
    if @batch.size < largest_batch and at + 1 < leaves.size { continue }
    @sift_batch()
    if not @batch.is_empty() {
      @batch.clear()
      return true
    }
  }

  false
}

pub Search<T, V> is Iterator {
  inline fn next(edit self) -> Entry<T, V>? {
    if @matches == 0 { (@rows, @matches) = try @walk.next_matches() }
    row = @rows[masks.first_set_bit(@matches)]
    @matches = masks.clear_first_set_bit(@matches)
    entry_of(row, @elements)
  }
}

internal inline fn entry_of<T, V>(row: Row<V>, elements: [T]) -> Entry<T, V> {
  Entry { key: elements[row.key.start..row.key.start + row.key.size], value: row.value }
}

// Returns the rows of the next leaf that has any matches, and a bit for each of those.
fn Walk.next_matches(edit self) -> ([Row<V>], u64)? {
  while @batch.is_empty() and not @pending.is_empty() {
    @fill_batch()
    @sift_batch()
    @batch.reverse()
    @batch_size = min(@batch_size * 2, largest_batch)
  }

  trie = @trie
  opened = try @batch.pop()
  (trie.leaves[opened.leaf].rows[..], opened.rows)
}

fn Walk.fill_batch(edit self) {
  trie = @trie
  while @batch.size < @batch_size and @pending.pop() is some(visit) {
    match visit.node {
      :fork(fork) if @query.goal is :subsets => @enter_for_subsets(trie.forks[fork], visit.used)
      :fork(fork) => @enter_for_supersets(trie.forks[fork], visit)
      :leaf(leaf) => @add_to_batch(leaf)
    }
  }
}

inline fn Walk.add_to_batch(edit self, leaf: Size) {
  @trie.leaves[leaf].prefetch_signatures(@query.goal is :subsets, @query.signature)
  @batch.push(Opened { leaf })
}

// Keeps just the matches. Each pass starts to load what the next one reads.
simd fn Walk.sift_batch(edit self) {
  leaves = @trie.leaves[..]
  ids = @trie.ids
  query = @query
  if query.goal is :subsets and query.signature.rare != 0 {
    for edit opened in @batch {
      leaf = leaves[opened.leaf]
      opened.rows = keep(
        leaf.rows_whose_rarest_is_in(query.sieve),
        row => query.may_have(leaf.rarest_short(row)),
      )
      each_bit(opened.rows, row => leaf.prefetch_signature(row))
    }
  }

  for edit opened in @batch {
    leaf = leaves[opened.leaf]
    opened.rows = query.likely_rows(leaf, opened.rows)
    leaf.prefetch_rows(opened.rows)
  }

  // A signature has the last word on common ids, so keys are only read for the sake of rare ones.
  if query.signature.rare != 0 {
    for opened in @batch {
      each_bit(opened.rows, row => ids.prefetch(leaves[opened.leaf].rows[row].key))
    }

    for edit opened in @batch {
      rows = leaves[opened.leaf].rows[..]
      opened.rows = keep(opened.rows, row => query.matches(rows[row].key, ids))
    }
  }

  @batch.retain(opened => opened.rows != 0)
}

// Schedules the branches that are for an element of the query, and the one that has the fork's own
// key. It looks the shorter list up in the longer, by searches that don't wait for each other.
fn Walk.enter_for_subsets(edit self, fork: Fork, used: Size) {
  branches = fork.branches[..]
  query = @query
  ranks = query.ranks[used..]
  var first = branches.size  // The first that's been scheduled.
  if branches.size < ranks.size {
    var stop = used
    if branches.last() is some(last) { stop += count_up_to(ranks, query.rank_of(last.label)) }
    for at, branch in reverse branches {
      start = used
        + if at == 0 { 0 } else { count_up_to(ranks, query.rank_of(branches[at - 1].label)) }
      is_wanted = (start < stop) & branch.takes(query.ids[max(stop - 1, 0)])
      push_if(is_wanted, Visit { node: branch.node, used: stop }, edit @pending)
      first = if is_wanted { at } else { first }
      stop = start
    }
  } else {
    for n, rank in reverse ranks {
      at = branches.partition_point(branch => query.rank_of(branch.label) < rank)
      branch = branches[min(at, branches.size - 1)]
      is_wanted = (at < first) & branch.takes(query.ids[used + n])
      push_if(is_wanted, Visit { node: branch.node, used: used + n + 1 }, edit @pending)
      first = if is_wanted { at } else { first }
    }
  }

  if fork.has_key and first > 0 { @pending.push(Visit { node: branches[0].node, used }) }
}

inline fn count_up_to(ranks: [Int], limit: Int) -> Size {
  ranks.partition_point(rank => rank <= limit)
}

// Takes a fork's branches in order, until one is a fork too or the batch is full. A branch can't
// hold a superset if it goes past the next element that's needed.
fn Walk.enter_for_supersets(edit self, fork: Fork, visit: Visit) {
  needed = @query.ranks.get(visit.used) else Int.max_value()
  for at in visit.branch..fork.branches.size {
    branch = fork.branches[at]
    rank = @query.rank_of(branch.label)
    has_more = (rank < needed) & (at + 1 < fork.branches.size)
    match branch.node {
      :leaf(leaf) => {
        if @may_open(leaf) { @add_to_batch(leaf) }
        if not has_more { return }
        if @batch.size >= @batch_size { return @pending.push(Visit { ..visit, branch: at + 1 }) }
      }
      :fork(_) => {
        push_if(has_more, Visit { ..visit, branch: at + 1 }, edit @pending)
        below = Visit { node: branch.node, used: visit.used + Int(rank == needed) }
        return push_if(rank <= needed, below, edit @pending)
      }
    }
  }
}

inline fn Walk.may_open(self, leaf: Size) -> Bool {
  leaves = @leaves_to_open else return true
  ((leaves.get(leaf / 64) else 0) >> (leaf % 64)) & 1 == 1
}

fn Query.new(goal: Goal, take ids: List<Int>, all_ranks: [Int]) -> Query {
  from all_ranks

  signature = Signature.of(ids)
  var shorts = List<u64>(), sieve = [u8(0); 64]
  if goal is :subsets and signature.rare != 0 {
    largest = ids.map(id => Int(short_id(id)) % crowded).max() else 0
    shorts.grow_to(largest / 64 + 1, 0)
    (shorts[0], sieve[0]) = (1, 1)
    for id in ids {
      short = Int(short_id(id))
      sieve[short / 8 % 64] |= u8(1) << (short % 8)
      if short != crowded { shorts[short / 64] |= u64(1) << (short % 64) }
    }
  }

  ranks = ids.map(id => all_ranks[id])
  Query { goal, ids, ranks, all_ranks, signature, shorts, sieve }
}

inline fn Query.rank_of(self, label: Int) -> Int { rank_of(label, @all_ranks) }

// It can't tell crowded ids apart, so it allows for them all.
inline fn Query.may_have(self, short: u16) -> Bool {
  (short == crowded) | (((@shorts.get(Int(short) / 64) else 0) >> (Int(short) % 64)) & 1 == 1)
}

inline fn Query.has(self, id: Id) -> Bool {
  if short_id(id) != crowded { return @may_have(short_id(id)) }
  @ids.get(count_up_to(@ranks, @all_ranks[id]) - 1) == id
}

// Returns the rows whose signatures allow a match. If the goal is subsets of a query that has rare
// ids, they're chosen from `rows`.
inline fn Query.likely_rows<V>(self, leaf: Leaf<V>, rows: u64) -> u64 {
  if @goal is :supersets { return leaf.rows_that_may_hold(@signature) }
  fitting = if @signature.rare == 0 { leaf.rows_that_may_fit(@signature) } else { rows }
  keep(
    fitting,
    row => (leaf.common_bits(row) & ~@signature.common) | (leaf.rare_bits(row) & ~@signature.rare)
      == 0,
  )
}

inline fn Query.matches(self, key: Span, ids: Ids) -> Bool {
  if @goal is :subsets {
    return key.size <= @ids.size and ids.all(key, id => @has(id))
  }

  if key.size > @ids.size * search_ratio { return @ids.all(id => ids.has(key, id, @all_ranks)) }

  var shared = 0
  ids.each(key, id => { shared += Int(id == (@ids.get(shared) else unknown)) })
  shared == @ids.size
}

// These definitions are for claims, and are never compiled.

// The entries that the search has yet to give.
pub spec fn Search.remaining(self) -> [Entry<T, V>] {
  var rows = rows_among(@rows, @matches)
  trie = @walk.trie
  for opened in reverse @walk.batch {
    rows = rows + rows_among(trie.leaves[opened.leaf].rows, opened.rows)
  }

  for visit in reverse @walk.pending {
    below = trie.rows_below(visit.node, visit.branch)
    rows = rows + below.filter(row => @walk.query.accepts(row.key.ids))
  }

  entries_of(rows, @elements)
}

spec fn rows_among<V>(rows: [Row<V>], chosen: u64) -> List<Row<V>> {
  var found = List<Row<V>>()
  for at, row in rows {
    if at < 64 and (chosen >> at) & 1 == 1 { found = found + [row] }
  }

  found
}

spec fn Query.accepts(self, key: [Int]) -> Bool {
  if @goal is :subsets { is_subset(key, @ids) } else { is_subset(@ids, key) }
}

internal spec fn entries_of<T, V>(rows: [Row<V>], elements: [T]) -> [Entry<T, V>] {
  rows.map(row => Entry { key: key_in(row.key, elements), value: row.value })
}

internal spec fn key_in<T>(key: Span, elements: [T]) -> [T] {
  if key.start + key.size <= elements.size { elements[key.start..key.start + key.size] } else { [] }
}
