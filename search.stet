// Walks the trie in ascending order of key, leaving out the branches that can't hold a match.

part proofs/search

import masks
import ./bit_sets { is_in_words }
import ./dictionary { Dictionary, Id, are_ranked, has_the_known, is_id_of, stands_for, unknown }
import ./keys { Ids, Span, crowded, end, no_rare_bits, short_id, signatures_tell }
import ./leaf { Leaf, Row, Sieve, capacity, is_in_sieve, is_short_in }
import ./loops { each_bit, keep, push_if, with_bit_if }
import ./order { is_key, rank_at, rank_for, subset_is_no_longer }
import ./queries { Goal, Query, count_up_to }
import ./sets { is_subset }
import ./trie {
  Fork, Node, Trie, branch_leads_to_its_rows, fork_is_valid, held_rows_are_keys, leaf_is_summarized,
  own_key_is_first, root, rows_are_in_leaves, rows_are_led_to, walk_finds_every_row,
}

// A search spends most of its time waiting for memory, so it opens leaves in batches, whose loads
// overlap. The first is small, in case one match is all that's wanted, and each is twice the last.
internal const first_batch = 4
const largest_batch = 32

// A key and its value, both borrowed from the map. The key is in ascending order, with no repeats.
pub data Entry<T, V> { key: [T], value: read V }

// An iterator over the entries that match a query. It opens more leaves only when it needs
// another match, so a caller stops a search just by asking for no more.
pub type Search<T: Ordered + Copy + Owned, V> {
  walk: Walk<V>,
  elements: [T],  // Those of every key, in the same places as their ids.
  // The rows of the latest leaf, and a bit for each match among them that's still to be given.
  rows: [Row<V>],
  matches: u64,
}
  claim @walk.is_valid() and @walk.is_sifted() and @elements.size == @walk.trie.ids.list().size
  claim every row in @rows { row.key.start + row.key.size <= @elements.size }
  claim every at in 0..capacity { at < @rows.size or not has_bit(@matches, at) }

type Walk<V> {
  trie: read Trie<V>,
  matcher: Matcher,
  pending: List<Visit> = [],  // With the next one last.
  batch: List<Opened> = [],   // Likewise.
  batch_size: Size = first_batch,
  leaves_to_open: List<u64>? = none,  // A bit for each, or none if any leaf could have a match.
}

// The query's first `used` elements don't have to be looked at again. In a fork, nor do the
// branches before `branch`.
data Visit { node: Node, used: Size, branch: Size = 0 }

// A leaf, and the rows that may match.
data Opened { leaf: Size, rows: u64 = 0 }

// Tells which of a leaf's rows match a query.
type Matcher {
  query: Query,
  // For subsets of a query that has rare ids: its short ids, and that of `end`. A near search keeps
  // a bit for each whole id instead. That would slow a quick search in a map of many elements.
  shorts: List<u64>,
  sieve: Sieve,
}
  claim if @query.goal is :subsets and @query.signature.rare != 0 {
    are_shorts(@shorts, @sieve, @query.ids)
  }

internal fn Search.new(
  trie: Trie<V>,
  elements: [T],
  dictionary: Dictionary<T>,
  goal: Goal,
  query: [T],
) -> Search<T, V> {
  from trie, elements, dictionary

  proved require trie.is_valid(dictionary.ranks) and elements.size == trie.ids.list().size
  claim identical(
    result.remaining(),
    entries_of(
      trie.rows().filter(row => is_match(goal, row.key.ids, dictionary.elements, query)),
      elements,
    ),
  )

  var walk = Walk { trie, matcher: Matcher.new(Query.new(goal, query, dictionary)) }
  is_hopeless = goal is :supersets and walk.matcher.query.unknowns > 0
  spec found = walk.matcher.query.found

  // The lemma below speaks of the ids that were found, and not of how many were unknown.
  prove is_hopeless == (goal is :supersets and found.has(unknown))
  proof walk_finds_every_row(trie, dictionary.ranks)
  proof held_rows_are_keys(trie, dictionary.ranks)
  prove every row in trie.rows() {
    is_match(goal, row.key.ids, dictionary.elements, query)
      == (not is_hopeless and walk.matcher.accepts(row.key.ids))
  } by {
    prove trie.holds(row)
    ids_match_as_elements_do(
      goal, row.key.ids, dictionary.elements, dictionary.ranks, query, found,
      walk.matcher.query.ids,
    )
  }

  if not is_hopeless { walk.start() }
  Search { walk, elements, rows: [], matches: 0 }
}

fn Walk.start(edit self) {
  proved require @is_valid() and @batch.size == 0 and @pending.size == 0
  claim @is_valid() and @is_for(old self) and @batch.size == 0
  claim identical(@to_come(), @matcher.matches_among(@trie.rows()))

  proof rows_are_in_leaves(@trie, @matcher.query.all_ranks)
  @batch.reserve(largest_batch)
  if @matcher.query.goal is :supersets and @matcher.query.signature.rare != 0 {
    leaves = @trie.presence.leaves_with_all(@matcher.query.ids)
    proof no_rare_bits(@matcher.query.ids)
    prove every leaf: Size {
      is_in_words(leaves, leaf) or @matcher.matches_in(@trie, leaf).size == 0
    } by {
      leaf_with_a_match_is_recorded(@trie, @matcher, leaf)
    }

    // If there are only a few, it's quicker to see that none has a match than to walk to them.
    is_few = leaves.sum(word => word.count_ones()) <= @trie.leaves.size / 8
    if is_few and not @has_match_in(leaves) {
      proof no_leaf_has_a_match(@trie, @matcher)
      return
    }

    @leaves_to_open = leaves
  }

  @pending.reserve(largest_batch)
  @pending.push(Visit { node: :fork(root), used: 0 })
}

fn Walk.has_match_in(edit self, leaves: [u64]) -> Bool {
  proved require @is_valid() and @batch.size == 0
  proved require every leaf: Size { leaf < @trie.leaves.size or not is_in_words(leaves, leaf) }
  claim identical(self, Walk { ..old self, batch: @batch }) and @batch.size == 0
  claim result or every leaf: Size {
    not is_in_words(leaves, leaf) or @matcher.matches_in(@trie, leaf).size == 0
  }

  for at, word in leaves {
    invariant identical(self, Walk { ..old self, batch: @batch }) and @is_valid()
    invariant at < leaves.size or @batch.size == 0
    invariant if @in_batch().size == 0 {
      every leaf: Size {
        leaf >= at * 64
          or not is_in_words(leaves, leaf)
          or @matcher.matches_in(@trie, leaf).size == 0
      }
    }

    var rest = word
    while rest != 0 {
      invariant identical(self, Walk { ..old self, batch: @batch }) and @is_valid()
      invariant every bit in 0..64 { has_bit(word, bit) or not has_bit(rest, bit) }
      invariant if @in_batch().size == 0 {
        every leaf: Size {
          if is_in_words(leaves, leaf)
              and (leaf / 64 < at or (leaf / 64 == at and not has_bit(rest, leaf % 64))) {
            @matcher.matches_in(@trie, leaf).size == 0
          }
        }
      }

      decreases rest

      leaf = at * 64 + masks.first_set_bit(rest)
      prove is_in_words(leaves, leaf)
      @add_to_batch(leaf)
      rest = masks.clear_first_set_bit(rest)
    }

    if @batch.size < largest_batch and at + 1 < leaves.size { continue }
    @sift_batch()
    if not @batch.is_empty() {
      @batch.clear()
      return true
    }
  }

  false
}

pub Search<T, V> is Iterator {
  inline fn next(edit self) -> Entry<T, V>? {
    // A caller's loop gets just the entries that remain, in order.
    claim if result is some(entry) {
      identical((old self).remaining(), [entry] + @remaining())
    } else {
      (old self).remaining().size == 0 and @remaining().size == 0
    }

    proof first_bit_comes_first(@rows, @matches)
    if @matches == 0 { (@rows, @matches) = try @walk.next_matches() }
    prove identical(@rows_to_give(), (old self).rows_to_give())
    proof first_bit_comes_first(@rows, @matches)
    row = @rows[masks.first_set_bit(@matches)]
    @matches = masks.clear_first_set_bit(@matches)
    prove identical((old self).rows_to_give(), [row] + @rows_to_give())
    entry_of(row, @elements)
  }
}

internal inline fn entry_of<T, V>(row: Row<V>, elements: [T]) -> Entry<T, V> {
  Entry { key: elements[row.key.start..row.key.start + row.key.size], value: row.value }
}

// Returns the rows of the next leaf that has any matches, and a bit for each of those.
fn Walk.next_matches(edit self) -> ([Row<V>], u64)? {
  proved require @is_valid() and @is_sifted()
  claim @is_valid() and @is_sifted() and @is_for(old self)
  claim if result is some((rows, matches)) {
    matches != 0
      and (every at in 0..capacity { at < rows.size or not has_bit(matches, at) })
      and (every row in rows { @trie.ids.holds(row.key) })
      and identical((old self).remaining(), rows_among(rows, matches) + @remaining())
  } else {
    (old self).remaining().size == 0 and @remaining().size == 0
  }

  while @batch.is_empty() and not @pending.is_empty() {
    invariant @is_valid() and @is_sifted() and @is_for(old self)
    invariant identical(@remaining(), (old self).remaining())
    decreases @steps_left()

    @fill_batch()
    @sift_batch()
    proof reversing_keeps_matches(@trie, @matcher, @batch)
    @batch.reverse()
    @batch_size = min(@batch_size * 2, largest_batch)
  }

  trie = @trie
  opened = try @batch.pop()
  proof leaf_is_summarized(trie, opened.leaf, @matcher.query.all_ranks)
  proof bits_choose_the_matches(@matcher, trie.rows_of(opened.leaf), opened.rows)
  (trie.leaves[opened.leaf].rows[..], opened.rows)
}

fn Walk.fill_batch(edit self) {
  proved require @is_valid()
  claim @is_valid()
    and @is_for(old self)
    and identical(@in_batch() + @to_come(), (old self).in_batch() + (old self).to_come())
  claim if old @batch.size == 0 and old @pending.size > 0 {
    @steps_left() < (old self).steps_left()
  }

  while @batch.size < @batch_size and @pending.pop() is some(visit) {
    invariant @is_valid()
      and @is_for(old self)
      and identical(@in_batch() + @to_come(), (old self).in_batch() + (old self).to_come())
    invariant identical(self, old self) or @steps_left() < (old self).steps_left()
    decreases @steps_left()

    match visit.node {
      :fork(fork) if @matcher.query.goal is :subsets => @enter_for_subsets(fork, visit.used)
      :fork(fork) => @enter_for_supersets(fork, visit)
      :leaf(leaf) => @add_to_batch(leaf)
    }
  }
}

inline fn Walk.add_to_batch(edit self, leaf: Size) {
  claim identical(self, Walk { ..old self, batch: @batch })
    and @batch == old @batch + [Opened { leaf }]
  claim identical(@in_batch(), (old self).in_batch() + @matcher.matches_in(@trie, leaf))

  @trie.leaves[leaf].prefetch_signatures(@matcher.query.goal is :subsets, @matcher.query.signature)
  @batch.push(Opened { leaf })
}

// Keeps just the matches. Each pass starts to load what the next one reads.
simd fn Walk.sift_batch(edit self) {
  spec was = old @batch

  proved require @is_valid()
  claim identical(self, Walk { ..old self, batch: @batch }) and @is_valid() and @is_sifted()
  claim identical(@in_batch(), (old self).in_batch())

  leaves = @trie.leaves[..]
  ids = @trie.ids
  matcher = @matcher
  query = matcher.query
  spec trie = @trie
  if query.goal is :subsets and query.signature.rare != 0 {
    for at, edit opened in @batch {
      invariant have_same_leaves(@batch, was)
      invariant every n in 0..at {
        matcher.has_every_match(trie.rows_of(was[n].leaf), @batch[n].rows)
      }

      leaf = leaves[opened.leaf]
      proof leaf_is_summarized(trie, opened.leaf, query.all_ranks)
      opened.rows = matcher.rows_whose_rarest_it_may_have(leaf)
      each_bit(opened.rows, row => leaf.prefetch_signature(row))
    }
  }

  for at, edit opened in @batch {
    invariant have_same_leaves(@batch, was)
    invariant every n, other in @batch {
      if n < at or (query.goal is :subsets and query.signature.rare != 0) {
        matcher.has_every_match(trie.rows_of(other.leaf), other.rows)
      }
    }

    invariant every n in 0..at {
      query.signature.rare != 0
        or matcher.has_just_the_matches(trie.rows_of(was[n].leaf), @batch[n].rows)
    }

    leaf = leaves[opened.leaf]
    proof leaf_is_summarized(trie, opened.leaf, query.all_ranks)
    opened.rows = matcher.likely_rows(leaf, opened.rows)
    leaf.prefetch_rows(opened.rows)
  }

  // A signature has the last word on common ids, so keys are only read for the sake of rare ones.
  if query.signature.rare != 0 {
    for opened in @batch { prefetch_keys(leaves[opened.leaf].rows, opened.rows, ids) }

    for at, edit opened in @batch {
      invariant have_same_leaves(@batch, was)
      invariant every n in 0..at {
        matcher.has_just_the_matches(trie.rows_of(was[n].leaf), @batch[n].rows)
      }

      invariant every n in at..was.size {
        matcher.has_every_match(trie.rows_of(was[n].leaf), @batch[n].rows)
      }

      proof leaf_is_summarized(trie, opened.leaf, query.all_ranks)
      opened.rows = matcher.matching_rows(leaves[opened.leaf].rows, opened.rows, ids)
    }
  }

  proof sifting_keeps_matches(trie, matcher, was, @batch)
  @batch.retain(opened => opened.rows != 0)
}

inline fn prefetch_keys<V>(rows: [Row<V>], chosen: u64, ids: Ids) {
  proved require every at in 0..capacity { at < rows.size or not has_bit(chosen, at) }

  each_bit(chosen, at => ids.prefetch(rows[at].key))
}

// Schedules the branches that are for an element of the query, and the one that has the fork's own
// key. It looks the shorter list up in the longer, by searches that don't wait for each other.
fn Walk.enter_for_subsets(edit self, fork: Size, used: Size) {
  proved require @is_valid()
    and @matcher.query.goal is :subsets
    and @matcher.may_visit(@trie, Visit { node: :fork(fork), used })
  claim @has_scheduled(old self, fork, 0)

  trie = @trie
  branches = trie.forks[fork].branches[..]
  matcher = @matcher
  query = matcher.query
  ranks = query.ranks[used..]
  spec here = trie.forks[fork]
  proof fork_is_valid(trie, fork, query.all_ranks)
  prove every at in 0..branches.size {
    matcher.is_barren(trie, fork, at) or (at == 0 and here.has_key) or matcher.needs(here, at, used)
  } by {
    subsets_are_in_needed_branches(trie, matcher, fork, at, used)
  }

  var first = branches.size  // The first that's been scheduled.
  if branches.size < ranks.size {
    var stop = used
    if branches.last() is some(last) { stop += count_up_to(ranks, query.rank_of(last.label)) }
    for at, branch in reverse branches {
      invariant at <= first <= branches.size and @has_scheduled(old self, fork, first)
      invariant every skipped in at..first { not matcher.needs(here, skipped, used) }
      invariant used <= stop <= query.ids.size
        and if at > 0 {
          every n in used..query.ids.size {
            (n < stop) == (query.ranks[n] <= rank_for(branches[at - 1].label, query.all_ranks))
          }
        }

      start = used
        + if at == 0 { 0 } else { count_up_to(ranks, query.rank_of(branches[at - 1].label)) }
      is_wanted = (start < stop) & branch.takes(query.ids[max(stop - 1, 0)])
      prove is_wanted or not matcher.needs(here, at, used)
      proof if is_wanted { schedule(old self, self, fork, at, first, stop) }
      push_if(is_wanted, Visit { node: branch.node, used: stop }, edit @pending)
      first = if is_wanted { at } else { first }
      stop = start
    }
  } else {
    for n, rank in reverse ranks {
      invariant 0 <= first <= branches.size and @has_scheduled(old self, fork, first)
      invariant every skipped in 0..first { not matcher.needs(here, skipped, used + n) }

      at = branches.partition_point(branch => query.rank_of(branch.label) < rank)
      prove every other, link in branches {
        (other < at) == (rank_for(link.label, query.all_ranks) < rank)
      }

      branch = branches[min(at, branches.size - 1)]
      is_wanted = (at < first) & branch.takes(query.ids[used + n])
      prove every skipped in at + 1..first { not matcher.needs(here, skipped, used) }
      proof if is_wanted {
        schedule(old self, self, fork, at, first, Size(used + n + 1))
      }

      push_if(is_wanted, Visit { node: branch.node, used: used + n + 1 }, edit @pending)
      first = if is_wanted { at } else { first }
    }
  }

  prove every skipped in 0..first { not matcher.needs(here, skipped, used) }
  if trie.forks[fork].has_key and first > 0 {
    proof schedule(old self, self, fork, 0, first, 0)
    @pending.push(Visit { node: branches[0].node, used: 0 })
  } else {
    proof barren_branches_add_nothing(trie, matcher, fork, 0, first)
  }
}

// Takes a fork's branches in order, until one is a fork too or the batch is full. A branch can't
// hold a superset if it goes past the next element that's needed.
fn Walk.enter_for_supersets(edit self, fork: Size, visit: Visit) {
  spec all = (old self).in_batch()
    + (old @matcher).matches_below(old @trie, visit.node, visit.branch)
    + (old self).to_come()

  proved require @is_valid()
    and @matcher.query.goal is :supersets
    and visit.node == :fork(fork)
    and @matcher.may_visit(@trie, visit)
  claim @is_valid() and @is_for(old self) and identical(@in_batch() + @to_come(), all)
  claim @steps_left() < (old self).steps_left() + @trie.steps_below(visit.node, visit.branch)

  trie = @trie
  branches = trie.forks[fork].branches[..]
  needed = @matcher.query.ranks.get(visit.used) else Int.max_value()
  proof fork_is_valid(trie, fork, @matcher.query.all_ranks)
  for at in visit.branch..branches.size {
    invariant identical(self, Walk { ..old self, batch: @batch }) and @is_valid()
    invariant identical(
      @in_batch() + @matcher.matches_below(trie, visit.node, at) + @to_come(),
      all,
    )
    invariant trie.steps_below(visit.node, at) <= trie.steps_below(visit.node, visit.branch)

    branch = branches[at]
    rank = @matcher.query.rank_of(branch.label)
    has_more = (rank < needed) & (at + 1 < branches.size)
    proof branch_comes_first(trie, @matcher, fork, at)
    proof supersets_are_not_past(trie, @matcher, fork, at, visit.used)
    prove has_more or @matcher.matches_below(trie, visit.node, at + 1).size == 0
    match branch.node {
      :leaf(leaf) => {
        if @may_open(leaf) { @add_to_batch(leaf) }
        if not has_more { return }
        if @batch.size >= @batch_size { return @pending.push(Visit { ..visit, branch: at + 1 }) }
      }
      :fork(_) => {
        @visit_if(has_more, Visit { ..visit, branch: at + 1 })
        below = Visit { node: branch.node, used: visit.used + Int(rank == needed) }
        return @visit_if(rank <= needed, below)
      }
    }
  }
}

inline fn Walk.visit_if(edit self, is_wanted: Bool, visit: Visit) {
  proved require @is_valid()
    and if is_wanted {
      @matcher.may_visit(@trie, visit)
    } else {
      @matcher.matches_below(@trie, visit.node, visit.branch).size == 0
    }

  claim identical(self, Walk { ..old self, pending: @pending }) and @is_valid()
  claim identical(
    @to_come(),
    @matcher.matches_below(@trie, visit.node, visit.branch) + (old self).to_come(),
  )
  claim @steps_left() <= (old self).steps_left() + @trie.steps_below(visit.node, visit.branch)

  push_if(is_wanted, visit, edit @pending)
}

inline fn Walk.may_open(self, leaf: Size) -> Bool {
  proved require @is_valid()
  claim result or @matcher.matches_in(@trie, leaf).size == 0

  leaves = @leaves_to_open else return true
  bit_sets.has(leaves, leaf)
}

fn Matcher.new(take query: Query) -> Matcher {
  from query

  claim identical(result.query, old query)

  var shorts = List<u64>(), sieve = [u8(0); 64]
  if query.goal is :subsets and query.signature.rare != 0 {
    largest = query.ids.map(id => Int(short_id(id)) % crowded).max() else 0
    shorts = bit_sets.with_room_for(largest)
    bit_sets.add(edit shorts, short_id(end))
    add_to_sieve(edit sieve, short_id(end))
    for at, id in query.ids {
      invariant shorts.size == largest / 64 + 1 and are_shorts(shorts, sieve, query.ids[..at])

      short = short_id(id)
      add_to_sieve(edit sieve, short)
      if short != crowded { bit_sets.add(edit shorts, short) }
    }
  }

  Matcher { query, shorts, sieve }
}

// A sieve isn't one of bit_sets.stet's, since vector instructions look it up a byte at a time.
inline fn add_to_sieve(edit sieve: Sieve, short: u16) {
  claim every other: u16 {
    is_in_sieve(other, sieve) or (other != short and not is_in_sieve(other, old sieve))
  }

  sieve[short / 8 % 64] |= u8(1) << (short % 8)
}

// It can't tell crowded ids apart, so it allows for them all.
inline fn Matcher.may_have(self, short: u16) -> Bool {
  claim result == (short == crowded or is_in_words(@shorts, short))

  (short == crowded) | bit_sets.has(@shorts, short)
}

inline fn Matcher.has(self, id: Id) -> Bool {
  proved require @query.goal is :subsets
    and @query.signature.rare != 0
    and id < @query.all_ranks.size
  claim result == @query.ids.has(id)

  if short_id(id) != crowded { return @may_have(short_id(id)) }
  @query.ids.get(count_up_to(@query.ranks, @query.all_ranks[id]) - 1) == id
}

inline fn Matcher.rows_whose_rarest_it_may_have<V>(self, leaf: Leaf<V>) -> u64 {
  proved require @query.goal is :subsets and @query.signature.rare != 0 and leaf.has_summaries()
  claim @has_every_match(leaf.rows, result)

  keep(leaf.rows_whose_rarest_is_in(@sieve), row => @may_have(leaf.rarest_short(row)))
}

// Returns the rows whose signatures allow a match. If the goal is subsets of a query that has rare
// ids, they're chosen from `rows`.
inline fn Matcher.likely_rows<V>(self, leaf: Leaf<V>, rows: u64) -> u64 {
  proved require leaf.has_summaries()
    and every row in leaf.rows { is_key(row.key.ids, @query.all_ranks) }
  proved require if @query.goal is :subsets and @query.signature.rare != 0 {
    @has_every_match(leaf.rows, rows)
  }

  claim @has_every_match(leaf.rows, result)
  claim if @query.signature.rare == 0 { @has_just_the_matches(leaf.rows, result) }

  prove every at, row in leaf.rows {
    @may_accept(leaf.common_bits(at), leaf.rare_bits(at)) == @accepts(row.key.ids)
      or (@query.signature.rare != 0 and not @accepts(row.key.ids))
  } by {
    signatures_tell(row.key.ids, @query.ids)
    signatures_tell(@query.ids, row.key.ids)
  }

  signature = @query.signature
  if @query.goal is :supersets { return leaf.rows_that_may_hold(signature) }
  fitting = if signature.rare == 0 { leaf.rows_that_may_fit(signature) } else { rows }
  keep(fitting, row => {
    (leaf.common_bits(row) & ~signature.common) | (leaf.rare_bits(row) & ~signature.rare) == 0
  })
}

// Returns the matches, out of some rows that include them all.
inline fn Matcher.matching_rows<V>(self, rows: [Row<V>], likely: u64, ids: Ids) -> u64 {
  proved require @query.signature.rare != 0 and @has_every_match(rows, likely)
  proved require every row in rows { ids.holds(row.key) and is_key(row.key.ids, @query.all_ranks) }
  claim @has_just_the_matches(rows, result)

  var kept: u64 = 0, rest = likely
  while rest != 0 {
    invariant every at in 0..capacity { at < rows.size or not has_bit(rest, at) }
    invariant every at in 0..capacity {
      has_bit(kept, at) == (at < rows.size and not has_bit(rest, at) and @accepts(rows[at].key.ids))
    }

    decreases rest

    at = masks.first_set_bit(rest)
    kept = with_bit_if(kept, at, @matches(rows[at].key, ids))
    rest = masks.clear_first_set_bit(rest)
  }

  kept
}

inline fn Matcher.matches(self, key: Span, ids: Ids) -> Bool {
  proved require @query.signature.rare != 0 and ids.holds(key) and is_key(key.ids, @query.all_ranks)
  claim result == @accepts(key.ids)

  if @query.goal is :subsets {
    proof if @accepts(key.ids) { subset_is_no_longer(key.ids, @query.ids, @query.all_ranks) }
    if key.size > @query.ids.size { return false }
    for depth in 0..key.size {
      invariant every at in 0..depth { @query.ids.has(key.ids[at]) }

      if not @has(ids.at(key.start + depth)) { return false }
    }

    return true
  }

  // Slices of one size spare the merge from checking its indexes.
  (wanted, ranks) = (@query.ids[..], @query.ranks[..@query.ids.size])
  ids.has_all(key, wanted.size, proof_only(wanted), @query.all_ranks, n => (wanted[n], ranks[n]))
}

// These definitions are for claims, and are never compiled.

// The entries that the search has yet to give.
pub spec fn Search.remaining(self) -> [Entry<T, V>] { entries_of(@rows_to_give(), @elements) }

// Whether the key with these ids is one that a search is for.
internal spec fn is_match<T: Ordered>(goal: Goal, ids: [Int], known: [T], query: [T]) -> Bool {
  if goal is :subsets {
    every id in ids { 0 <= id < known.size and query.has(known[id]) }
  } else {
    every element in query {
      any id in ids { stands_for(id, element, known) }
    }
  }
}

internal spec fn entries_of<T, V>(rows: [Row<V>], elements: [T]) -> [Entry<T, V>] {
  rows.map(row => Entry { key: key_in(row.key, elements), value: row.value })
}

internal spec fn key_in<T>(key: Span, elements: [T]) -> [T] {
  if key.start + key.size <= elements.size { elements[key.start..key.start + key.size] } else { [] }
}
