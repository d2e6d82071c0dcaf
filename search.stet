// Walks the trie in ascending order of key, leaving out the branches that can't hold a match.

import masks
import ./dictionary { Dictionary, Id, unknown }
import ./keys { Ids, Signature, Span, crowded, rank_of, short_id }
import ./leaf { Leaf, Row, first_where_not }
import ./sets { is_subset }
import ./trie { Fork, Node, Trie, root }

// How many of a fork's branches are scheduled at a time. Their memory loads side by side.
const batch_size = 16

// A key and its value, both borrowed from the map. The key is in ascending order, with no repeats.
pub data Entry<T, V> { key: [T], value: read V }

// The keys that a search is for, in relation to its query.
internal type Goal = subsets | supersets

// An iterator over the entries that match a query. It opens a leaf only when it needs another
// match, so a caller stops a search just by asking for no more.
pub type Search<T: Ordered + Copy + Owned, V> {
  walk: Walk<V>,
  elements: [T],  // Those of every key, in the same places as their ids.
  // The rows of the latest leaf, and a bit for each match among them that's still to be given.
  rows: [Row<V>],
  matches: u64,
}

type Walk<V> {
  trie: read Trie<V>,
  query: Query,
  pending: List<Visit>,        // With the next one last.
  leaves_to_open: List<u64>?,  // A bit for each, or none if any leaf could have a match.
}

// The query's first `used` elements don't have to be looked at again. In a fork, nor do the
// branches before `branch`.
data Visit { node: Node, used: Size, branch: Size = 0 }

type Query {
  goal: Goal,
  ids: List<Int>,  // In ascending order of element, without those that no key has.
  ranks: [Int],    // The dictionary's.
  signature: Signature,
  shorts: List<u64>,  // A bit for each of its short ids, and for that of `end`.
}

internal fn Search.new(
  trie: Trie<V>,
  elements: [T],
  dictionary: Dictionary<T>,
  goal: Goal,
  query: [T],
) -> Search<T, V> {
  from trie, elements, dictionary

  var ids = dictionary.find_all(query)
  is_hopeless = goal is :supersets and ids.has(unknown)
  dictionary.sort(edit ids)
  var walk = Walk {
    trie,
    query: Query.new(goal, ids, dictionary.ranks),
    pending: [],
    leaves_to_open: none,
  }

  if not is_hopeless { walk.start() }
  Search { walk, elements, rows: [], matches: 0 }
}

fn Walk.start(edit self) {
  if @query.goal is :supersets and @query.signature.rare != 0 {
    leaves = @trie.presence.leaves_with_all(@query.ids)

    // If there are only a few, it's quicker to see that none has a match than to walk to them.
    if leaves.sum(word => word.count_ones()) <= @trie.leaves.size / 8
        and not @has_match_in(leaves) {
      return
    }

    @leaves_to_open = leaves
  }

  @pending.reserve(2 * batch_size)
  @pending.push(Visit { node: :fork(root), used: 0 })
}

fn Walk.has_match_in(self, leaves: [u64]) -> Bool {
  for at, word in leaves {
    matching = keep(word, bit => @query.matches_in(@trie.leaves[at * 64 + bit], @trie.ids) != 0)
    if matching != 0 { return true }
  }

  false
}

pub Search<T, V> is Iterator {
  inline fn next(edit self) -> Entry<T, V>? {
    if @matches == 0 { (@rows, @matches) = try @walk.next_matches() }
    row = @rows[masks.first_set_bit(@matches)]
    @matches = masks.clear_first_set_bit(@matches)
    entry_of(row, @elements)
  }
}

internal inline fn entry_of<T, V>(row: Row<V>, elements: [T]) -> Entry<T, V> {
  Entry { key: elements[row.key.start..row.key.start + row.key.size], value: row.value }
}

// Returns the rows of the next leaf that has any matches, and a bit for each of those.
fn Walk.next_matches(edit self) -> ([Row<V>], u64)? {
  trie = @trie
  while @pending.pop() is some(visit) {
    match visit.node {
      :fork(fork) => @enter(trie.forks[fork], visit)
      :leaf(leaf) => {
        matches = @query.matches_in(trie.leaves[leaf], trie.ids)
        if matches != 0 { return (trie.leaves[leaf].rows[..], matches) }
      }
    }
  }

  none
}

// Schedules the fork's next few branches that could hold a match, and then the rest of the fork.
fn Walk.enter(edit self, fork: Fork, visit: Visit) {
  start = @pending.size
  match @query.goal {
    :subsets => @schedule_for_subsets(fork, visit)
    :supersets => @schedule_for_supersets(fork, visit)
  }

  @pending[start..].reverse()
}

// Only a branch that's for an element of the query can hold a subset, apart from the path itself.
fn Walk.schedule_for_subsets(edit self, fork: Fork, visit: Visit) {
  branches = fork.branches[..]
  var at = visit.branch, used = visit.used
  if at == 0 and fork.has_key {
    @schedule(branches[0].node, used)
    used = max(used, @query.count_up_to(branches[0].label))
    at = 1
  }

  for _ in 0..batch_size {
    if at == branches.size or used >= @query.ids.size { return }
    wanted = @query.ranks[@query.ids[used]]
    if @query.rank(branches[at].label) < wanted {
      at = first_where_not(at, branches.size, i => @query.rank(branches[i].label) < wanted)
      if at == branches.size { return }
    }

    branch = branches[at]
    used = @query.count_up_to(branch.label)
    if branch.node is :leaf(_) or @query.ids[used - 1] == branch.label {
      @schedule(branch.node, used)
    }

    at += 1
  }

  @pending.push(Visit { node: visit.node, used, branch: at })
}

// A branch can't hold a superset if it goes past the next element that's needed.
fn Walk.schedule_for_supersets(edit self, fork: Fork, visit: Visit) {
  needed = if @query.ids.get(visit.used) is some(id) { @query.ranks[id] } else { Int.max_value() }
  stop = min(visit.branch + batch_size, fork.branches.size)
  for branch in fork.branches[visit.branch..stop] {
    rank = @query.rank(branch.label)
    if rank <= needed or branch.node is :leaf(_) {
      @schedule(branch.node, visit.used + Int(rank == needed))
    }

    if rank >= needed { return }
  }

  if stop < fork.branches.size { @pending.push(Visit { ..visit, branch: stop }) }
}

// A search spends much of its time waiting for memory, so this starts to load what the visit reads.
inline fn Walk.schedule(edit self, node: Node, used: Size) {
  match node {
    :fork(fork) => @trie.forks[fork].branches.prefetch(0)
    :leaf(leaf) => {
      if @leaves_to_open is some(leaves) and (leaves[leaf / 64] >> (leaf % 64)) & 1 == 0 { return }
      @trie.leaves[leaf].prefetch(@query.goal is :subsets, @query.signature)
    }
  }

  @pending.push(Visit { node, used })
}

fn Query.new(goal: Goal, take ids: List<Int>, ranks: [Int]) -> Query {
  from ranks

  var shorts = List<u64>.filled(Int(short_id(ranks.size)) / 64 + 1, 0)
  shorts[0] = 1
  for id in ids {
    short = Int(short_id(id))
    shorts[short / 64] |= u64(1) << (short % 64)
  }

  signature = Signature.of(ids)
  Query { goal, ids, ranks, signature, shorts }
}

inline fn Query.rank(self, label: Int) -> Int { rank_of(label, @ranks) }

// Returns how many of the query's elements are at most the label's.
inline fn Query.count_up_to(self, label: Int) -> Size {
  rank = @rank(label)
  @ids.partition_point(id => @ranks[id] <= rank)
}

inline fn Query.has_short(self, short: u16) -> Bool {
  (@shorts[Int(short) / 64] >> (Int(short) % 64)) & 1 == 1
}

inline fn Query.has(self, id: Id) -> Bool {
  short = short_id(id)
  if short != crowded { return @has_short(short) }
  @has_short(short) and @ids.get(@count_up_to(id) - 1) == id
}

// Returns how many of a key's elements the query has.
fn Query.count_shared(self, key: Span, ids: Ids) -> Int {
  var count = 0
  ids.each(key, id => { count += Int(@has(id)) })
  count
}

// A signature has the last word on common ids, so a key is only read for the sake of rare ones.
fn Query.matches_in<V>(self, leaf: Leaf<V>, ids: Ids) -> u64 {
  if @goal is :supersets {
    rows = leaf.rows_that_may_hold(@signature)
    if @signature.rare == 0 { return rows }
    return keep(
      rows,
      row => leaf.rows[row].key.size >= @ids.size
        and @count_shared(leaf.rows[row].key, ids) == @ids.size,
    )
  }

  if @signature.rare == 0 {
    return keep(leaf.rows_that_may_fit(@signature), row => leaf.rare_bits(row) == 0)
  }

  keep(leaf.rows_whose_rarest(short => @has_short(short)), row => {
    if leaf.common_bits(row) & ~@signature.common != 0 { return false }
    if leaf.rare_bits(row) & ~@signature.rare != 0 { return false }
    key = leaf.rows[row].key
    leaf.rare_bits(row) == 0 or (key.size <= @ids.size and @count_shared(key, ids) == key.size)
  })
}

inline fn keep(rows: u64, passes: fn(Int) -> Bool) -> u64 {
  var kept: u64 = 0, rest = rows
  while rest != 0 {
    row = masks.first_set_bit(rest)
    kept |= u64(passes(row)) << row
    rest = masks.clear_first_set_bit(rest)
  }

  kept
}

// These definitions are for claims, and are never compiled.

// The entries that the search has yet to give.
pub spec fn Search.remaining(self) -> [Entry<T, V>] {
  var rows = List<Row<V>>()
  for at, row in @rows {
    if at < 64 and (@matches >> at) & 1 == 1 { rows = rows + [row] }
  }

  trie = @walk.trie
  for visit in reverse @walk.pending {
    below = trie.rows_below(visit.node, visit.branch, trie.forks.size)
    rows = rows + below.filter(row => @walk.query.accepts(trie.ids.of(row.key)))
  }

  entries_of(rows, @elements)
}

spec fn Query.accepts(self, key: [Int]) -> Bool {
  if @goal is :subsets { is_subset(key, @ids) } else { is_subset(@ids, key) }
}

pub spec fn entries_of<T, V>(rows: [Row<V>], elements: [T]) -> [Entry<T, V>] {
  rows.map(row => entry_of(row, elements))
}
