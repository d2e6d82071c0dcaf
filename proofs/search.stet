part of search

// A search is described by the matches that it has yet to give: those in its latest leaf, then in
// its batch, and then below its pending visits. Each step moves matches along, and drops none.

spec fn Search.rows_to_give(self) -> [Row<V>] { rows_among(@rows, @matches) + @walk.remaining() }

// Between calls, the batch has been sifted and reversed.
spec fn Walk.remaining(self) -> [Row<V>] { @query.matches_from_last(@trie, @batch) + @to_come() }

spec fn Walk.in_batch(self) -> [Row<V>] { @query.matches_from_first(@trie, @batch) }
spec fn Walk.to_come(self) -> [Row<V>] { @query.matches_to_come(@trie, @pending) }
spec fn Walk.steps_left(self) -> Int { steps_for(@trie, @pending) }

spec fn Walk.is_valid(self) -> Bool {
  @trie.is_valid(@query.all_ranks)
    and 0 < @batch_size <= largest_batch
    and (every visit in @pending { @query.may_visit(@trie, visit) })
    and (every opened in @batch { opened.leaf < @trie.leaves.size })
    and if @leaves_to_open is some(leaves) {
      every leaf: Size {
        is_in_words(leaves, leaf) or @query.matches_in(@trie, leaf).size == 0
      }
    }
}

spec fn Walk.is_sifted(self) -> Bool {
  every opened in @batch {
    opened.rows != 0 and @query.has_just_the_matches(@trie.rows_of(opened.leaf), opened.rows)
  }
}

spec fn Walk.is_for(self, other: Walk<V>) -> Bool {
  identical(@trie, other.trie) and identical(@query, other.query)
}

// Since `before`, it has scheduled the matches in a fork's branches from `first` on.
spec fn Walk.has_scheduled(self, before: Walk<V>, fork: Size, first: Int) -> Bool {
  identical(self, Walk { ..before, pending: @pending })
    and (every visit in @pending { @query.may_visit(@trie, visit) })
    and identical(@to_come(), @query.matches_below(@trie, :fork(fork), first) + before.to_come())
    and @steps_left() < before.steps_left() + @trie.steps_below(:fork(fork), first)
}

spec fn Query.accepts(self, key: [Int]) -> Bool {
  if @goal is :subsets { is_subset(key, @ids) } else { is_subset(@ids, key) }
}

spec fn Query.may_accept(self, common: u64, rare: u64) -> Bool {
  if @goal is :subsets {
    common & ~@signature.common == 0 and rare & ~@signature.rare == 0
  } else {
    @signature.common & ~common == 0 and @signature.rare & ~rare == 0
  }
}

spec fn Query.matches_among<V>(self, rows: [Row<V>]) -> [Row<V>] {
  rows.filter(row => @accepts(row.key.ids))
}

spec fn Query.matches_in<V>(self, trie: Trie<V>, leaf: Int) -> [Row<V>] {
  @matches_among(trie.rows_of(leaf))
}

spec fn Query.matches_below<V>(self, trie: Trie<V>, node: Node, branch: Int) -> [Row<V>] {
  @matches_among(trie.rows_below(node, branch))
}

spec fn Query.matches_from_first<V>(self, trie: Trie<V>, batch: [Opened]) -> [Row<V>] {
  last = batch.last() else return []
  @matches_from_first(trie, batch[..batch.size - 1]) + @matches_in(trie, last.leaf)
}

spec fn Query.matches_from_last<V>(self, trie: Trie<V>, batch: [Opened]) -> [Row<V>] {
  last = batch.last() else return []
  @matches_in(trie, last.leaf) + @matches_from_last(trie, batch[..batch.size - 1])
}

spec fn Query.matches_to_come<V>(self, trie: Trie<V>, pending: [Visit]) -> [Row<V>] {
  last = pending.last() else return []
  @matches_below(trie, last.node, last.branch) + @matches_to_come(trie, pending[..pending.size - 1])
}

spec fn steps_for<V>(trie: Trie<V>, pending: [Visit]) -> Int {
  claim result >= 0

  last = pending.last() else return 0
  trie.steps_below(last.node, last.branch) + steps_for(trie, pending[..pending.size - 1])
}

internal spec fn rows_among<V>(rows: [Row<V>], chosen: u64) -> [Row<V>] {
  last = rows.last() else return []
  rows_among(rows[..rows.size - 1], chosen)
    + if has_bit(chosen, rows.size - 1) { [last] } else { [] }
}

spec fn Query.has_every_match<V>(self, rows: [Row<V>], chosen: u64) -> Bool {
  rows.size <= capacity and every at in 0..capacity {
    if has_bit(chosen, at) {
      at < rows.size
    } else {
      at >= rows.size or not @accepts(rows[at].key.ids)
    }
  }
}

spec fn Query.has_just_the_matches<V>(self, rows: [Row<V>], chosen: u64) -> Bool {
  rows.size <= capacity and every at in 0..capacity {
    has_bit(chosen, at) == (at < rows.size and @accepts(rows[at].key.ids))
  }
}

spec fn have_same_leaves(a: [Opened], b: [Opened]) -> Bool {
  a.size == b.size and every at, opened in a { opened.leaf == b[at].leaf }
}

// The shorts are just those of `end` and of the ids that aren't crowded. The sieve has them all.
spec fn are_shorts(shorts: [u64], sieve: Sieve, ids: [Int]) -> Bool {
  every short: u16 {
    (short == crowded or is_in_words(shorts, short) == is_short_in(short, ids))
      and (is_in_sieve(short, sieve) or not is_short_in(short, ids))
  }
}

// A search for subsets has used no element past the fork's path. One for supersets has used every
// element up to the path's last.
spec fn Query.may_visit<V>(self, trie: Trie<V>, visit: Visit) -> Bool {
  trie.is_in_use(visit.node)
    and if visit.node is :fork(fork) {
      last = rank_at(trie.forks[fork].path, trie.forks[fork].depth - 1, @all_ranks)
      visit.used <= @ranks.size
        and if @goal is :subsets {
          visit.branch == 0 and (visit.used == 0 or @ranks[visit.used - 1] <= last)
        } else {
          visit.used == @ranks.size or last < @ranks[visit.used]
        }
    }
}

// The branch has no match.
spec fn Query.is_barren<V>(self, trie: Trie<V>, fork: Size, at: Int) -> Bool {
  branch = trie.branches_of(:fork(fork)).get(at) else return true
  @matches_below(trie, branch.node, 0).size == 0
}

// One of the query's elements, from `used` on, leads into the branch.
spec fn Query.needs(self, fork: Fork, at: Int, used: Int) -> Bool {
  0 <= at < fork.branches.size and any n, id in @ids {
    n >= used
      and rank_for(id, @all_ranks) <= rank_for(fork.branches[at].label, @all_ranks)
      and (at == 0 or rank_for(id, @all_ranks) > rank_for(fork.branches[at - 1].label, @all_ranks))
      and (fork.branches[at].node is :leaf(_) or fork.branches[at].label == id)
  }
}

proof fn ids_match_as_elements_do<T: Ordered>(
  goal: Goal,
  key: [Int],
  known: [T],
  ranks: [Int],
  query: [T],
  found: [Int],
  ids: [Int],
) {
  require are_ranked(known, ranks),
    is_key(key, ranks),
    is_key(ids, ranks),
    has_the_known(ids, found)
  require found.size == query.size, every at, id in found { is_id_of(id, query[at], known) }
  claim is_match(goal, key, known, query)
    == if goal is :subsets {
      is_subset(key, ids)
    } else {
      not found.has(unknown) and is_subset(ids, key)
    }
}

proof fn leaf_with_a_match_is_recorded<V>(trie: Trie<V>, query: Query, leaf: Size) {
  require trie.is_valid(query.all_ranks), query.goal is :supersets, query.signature.rare != 0
  claim query.matches_in(trie, leaf).size == 0
    or every id in query.ids { trie.presence.may_have(leaf, id) }

  if query.matches_in(trie, leaf).first() is some(row) {
    leaf_is_summarized(trie, leaf, query.all_ranks)
    signatures_tell(query.ids, row.key.ids)
    prove trie.presence.records(leaf, row.key.ids)
  }
}

proof fn no_leaf_has_a_match<V>(trie: Trie<V>, query: Query) {
  require trie.is_valid(query.all_ranks),
    every leaf: Size { query.matches_in(trie, leaf).size == 0 }
  claim query.matches_among(trie.rows()).size == 0

  rows_are_in_leaves(trie, query.all_ranks)
  prove every number, leaf in trie.leaves {
    every row in leaf.rows { not query.accepts(row.key.ids) }
  } by {
    prove query.matches_in(trie, Size(number)).size == 0
  }

  filter_none(trie.rows(), row => query.accepts(row.key.ids))
}

internal proof fn first_bit_comes_first<V>(rows: [Row<V>], chosen: u64) {
  spec first = masks.first_set_bit(chosen)
  spec rest = rows_among(rows, masks.clear_first_set_bit(chosen))

  claim if chosen != 0 and first < rows.size {
    identical(rows_among(rows, chosen), [rows[first]] + rest)
  } else {
    rows_among(rows, chosen).size == 0 and rest.size == 0
  }

  if rows.size > 0 { first_bit_comes_first(rows[..rows.size - 1], chosen) }
}

proof fn bits_choose_the_matches<V>(query: Query, rows: [Row<V>], chosen: u64) {
  require every at, row in rows { has_bit(chosen, at) == query.accepts(row.key.ids) }
  claim identical(rows_among(rows, chosen), query.matches_among(rows))

  if rows.size > 0 {
    bits_choose_the_matches(query, rows[..rows.size - 1], chosen)
  }
}

proof fn first_comes_first<V>(trie: Trie<V>, query: Query, batch: [Opened]) {
  require batch.size > 0
  claim identical(
    query.matches_from_first(trie, batch),
    query.matches_in(trie, batch[0].leaf) + query.matches_from_first(trie, batch[1..]),
  )

  if batch.size > 1 { first_comes_first(trie, query, batch[..batch.size - 1]) }
}

proof fn reversing_keeps_matches<V>(trie: Trie<V>, query: Query, batch: [Opened]) {
  claim identical(
    query.matches_from_last(trie, batch.reversed()),
    query.matches_from_first(trie, batch),
  )
  decreases batch.size

  if batch.size > 0 {
    first_comes_first(trie, query, batch)
    reversing_keeps_matches(trie, query, batch[1..])
    prove batch.reversed()[..batch.size - 1] == batch[1..].reversed()
  }
}

proof fn sifting_keeps_matches<V>(trie: Trie<V>, query: Query, before: [Opened], after: [Opened]) {
  require have_same_leaves(after, before)
  require every opened in after {
    query.has_just_the_matches(trie.rows_of(opened.leaf), opened.rows)
  }

  claim identical(
    query.matches_from_first(trie, after.filter(opened => opened.rows != 0)),
    query.matches_from_first(trie, before),
  )

  if after.last() is some(last) {
    sifting_keeps_matches(trie, query, before[..before.size - 1], after[..after.size - 1])
    if last.rows == 0 {
      filter_none(trie.rows_of(last.leaf), row => query.accepts(row.key.ids))
    }
  }
}

proof fn branch_comes_first<V>(trie: Trie<V>, query: Query, fork: Size, at: Int) {
  spec node = trie.forks[fork].branches[at].node

  require trie.is_valid(query.all_ranks),
    fork < trie.forks.size,
    0 <= at < trie.forks[fork].branches.size

  claim identical(
    query.matches_below(trie, :fork(fork), at),
    query.matches_below(trie, node, 0) + query.matches_below(trie, :fork(fork), at + 1),
  )
  claim trie.steps_below(:fork(fork), at)
    == 1 + trie.steps_below(node, 0) + trie.steps_below(:fork(fork), at + 1)

  fork_is_valid(trie, fork, query.all_ranks)
  filter_join(
    trie.rows_below(node, 0),
    trie.rows_below(:fork(fork), at + 1),
    row => query.accepts(row.key.ids),
  )
}

proof fn barren_branches_add_nothing<V>(
  trie: Trie<V>,
  query: Query,
  fork: Size,
  from: Int,
  to: Int,
) {
  require trie.is_valid(query.all_ranks),
    fork < trie.forks.size,
    0 <= from <= to <= trie.forks[fork].branches.size
  require every at in from..to { query.is_barren(trie, fork, at) }
  claim identical(
    query.matches_below(trie, :fork(fork), from),
    query.matches_below(trie, :fork(fork), to),
  )
  claim trie.steps_below(:fork(fork), from) >= trie.steps_below(:fork(fork), to)
  decreases to - from

  if from < to {
    branch_comes_first(trie, query, fork, from)
    barren_branches_add_nothing(trie, query, fork, from + 1, to)
  }
}

// A visit to a branch is all that's needed to schedule it and the barren ones after it.
proof fn schedule<V>(before: Walk<V>, walk: Walk<V>, fork: Size, at: Int, first: Int, used: Size) {
  spec visit = Visit { node: walk.trie.forks[fork].branches[at].node, used }

  require before.is_valid(), walk.has_scheduled(before, fork, first), fork < walk.trie.forks.size
  require 0 <= at < first <= walk.trie.forks[fork].branches.size
  require every skipped in at + 1..first { walk.query.is_barren(walk.trie, fork, skipped) }

  claim identical(
    walk.query.matches_to_come(walk.trie, walk.pending + [visit]),
    walk.query.matches_below(walk.trie, :fork(fork), at) + before.to_come(),
  )
  claim steps_for(walk.trie, walk.pending + [visit])
    < before.steps_left() + walk.trie.steps_below(:fork(fork), at)

  branch_comes_first(walk.trie, walk.query, fork, at)
  barren_branches_add_nothing(walk.trie, walk.query, fork, at + 1, first)
}

proof fn subsets_are_in_needed_branches<V>(
  trie: Trie<V>,
  query: Query,
  fork: Size,
  at: Int,
  used: Size,
) {
  require trie.is_valid(query.all_ranks),
    query.goal is :subsets,
    query.may_visit(trie, Visit { node: :fork(fork), used })
  require 0 <= at < trie.forks[fork].branches.size
  claim query.is_barren(trie, fork, at)
    or (at == 0 and trie.forks[fork].has_key)
    or query.needs(trie.forks[fork], at, used)

  if query.matches_below(trie, trie.forks[fork].branches[at].node, 0).first() is some(row) {
    fork_is_valid(trie, fork, query.all_ranks)
    branch_leads_to_its_rows(trie, fork, at, query.all_ranks)
    own_key_is_first(trie, fork, at, query.all_ranks)
    held_rows_are_keys(trie, query.all_ranks)
    prove query.accepts(row.key.ids)
      and trie.holds(row)
      and trie.forks[fork].leads(at, row.key.ids, query.all_ranks)
  }
}

// No superset has gone past the next element that's needed.
proof fn supersets_are_not_past<V>(trie: Trie<V>, query: Query, fork: Size, at: Int, used: Size) {
  spec branch = trie.forks[fork].branches[at]
  spec rank = rank_for(branch.label, query.all_ranks)

  require trie.is_valid(query.all_ranks),
    query.goal is :supersets,
    query.may_visit(trie, Visit { node: :fork(fork), used })
  require 0 <= at < trie.forks[fork].branches.size

  claim if query.ranks.get(used) is some(needed) and rank >= needed {
    query.matches_below(trie, :fork(fork), at + 1).size == 0
  }

  claim if query.ranks.get(used) is some(needed) and rank > needed and branch.node is :fork(_) {
    query.matches_below(trie, branch.node, 0).size == 0
  }

  if used < query.ids.size {
    fork_is_valid(trie, fork, query.all_ranks)
    held_rows_are_keys(trie, query.all_ranks)
    if query.matches_below(trie, :fork(fork), at + 1).first() is some(row) {
      rows_are_led_to(trie, fork, at + 1, query.all_ranks)
      prove query.accepts(row.key.ids) and trie.holds(row) and row.key.ids.has(query.ids[used])
    }

    if query.matches_below(trie, branch.node, 0).first() is some(row) {
      branch_leads_to_its_rows(trie, fork, at, query.all_ranks)
      prove query.accepts(row.key.ids) and trie.holds(row) and row.key.ids.has(query.ids[used])
    }
  }
}
