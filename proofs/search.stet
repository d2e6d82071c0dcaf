part of search

// A search is described by the matches that it has yet to give: those in its latest leaf, then in
// its batch, and then below its pending visits. Each step moves matches along, and drops none.

spec fn Search.rows_to_give(self) -> [Row<V>] { rows_among(@rows, @matches) + @walk.remaining() }

// Between calls, the batch has been sifted and reversed.
spec fn Walk.remaining(self) -> [Row<V>] { @matcher.matches_from_last(@trie, @batch) + @to_come() }

spec fn Walk.in_batch(self) -> [Row<V>] { @matcher.matches_from_first(@trie, @batch) }
spec fn Walk.to_come(self) -> [Row<V>] { @matcher.matches_to_come(@trie, @pending) }
spec fn Walk.steps_left(self) -> Int { steps_for(@trie, @pending) }

spec fn Walk.is_valid(self) -> Bool {
  @trie.is_valid(@matcher.query.all_ranks)
    and 0 < @batch_size <= largest_batch
    and (every visit in @pending { @matcher.may_visit(@trie, visit) })
    and (every opened in @batch { opened.leaf < @trie.leaves.size })
    and if @leaves_to_open is some(leaves) {
      every leaf: Size {
        is_in_words(leaves, leaf) or @matcher.matches_in(@trie, leaf).size == 0
      }
    }
}

spec fn Walk.is_sifted(self) -> Bool {
  every opened in @batch {
    opened.rows != 0 and @matcher.has_just_the_matches(@trie.rows_of(opened.leaf), opened.rows)
  }
}

spec fn Walk.is_for(self, other: Walk<V>) -> Bool {
  identical(@trie, other.trie) and identical(@matcher, other.matcher)
}

// Since `before`, it has scheduled the matches in a fork's branches from `first` on.
spec fn Walk.has_scheduled(self, before: Walk<V>, fork: Size, first: Int) -> Bool {
  identical(self, Walk { ..before, pending: @pending })
    and (every visit in @pending { @matcher.may_visit(@trie, visit) })
    and identical(@to_come(), @matcher.matches_below(@trie, :fork(fork), first) + before.to_come())
    and @steps_left() < before.steps_left() + @trie.steps_below(:fork(fork), first)
}

spec fn Matcher.accepts(self, key: [Int]) -> Bool {
  if @query.goal is :subsets { is_subset(key, @query.ids) } else { is_subset(@query.ids, key) }
}

spec fn Matcher.may_accept(self, common: u64, rare: u64) -> Bool {
  if @query.goal is :subsets {
    common & ~@query.signature.common == 0 and rare & ~@query.signature.rare == 0
  } else {
    @query.signature.common & ~common == 0 and @query.signature.rare & ~rare == 0
  }
}

spec fn Matcher.matches_among<V>(self, rows: [Row<V>]) -> [Row<V>] {
  rows.filter(row => @accepts(row.key.ids))
}

spec fn Matcher.matches_in<V>(self, trie: Trie<V>, leaf: Int) -> [Row<V>] {
  @matches_among(trie.rows_of(leaf))
}

spec fn Matcher.matches_below<V>(self, trie: Trie<V>, node: Node, branch: Int) -> [Row<V>] {
  @matches_among(trie.rows_below(node, branch))
}

spec fn Matcher.matches_from_first<V>(self, trie: Trie<V>, batch: [Opened]) -> [Row<V>] {
  last = batch.last() else return []
  @matches_from_first(trie, batch[..batch.size - 1]) + @matches_in(trie, last.leaf)
}

spec fn Matcher.matches_from_last<V>(self, trie: Trie<V>, batch: [Opened]) -> [Row<V>] {
  last = batch.last() else return []
  @matches_in(trie, last.leaf) + @matches_from_last(trie, batch[..batch.size - 1])
}

spec fn Matcher.matches_to_come<V>(self, trie: Trie<V>, pending: [Visit]) -> [Row<V>] {
  last = pending.last() else return []
  @matches_below(trie, last.node, last.branch) + @matches_to_come(trie, pending[..pending.size - 1])
}

spec fn steps_for<V>(trie: Trie<V>, pending: [Visit]) -> Int {
  claim result >= 0

  last = pending.last() else return 0
  trie.steps_below(last.node, last.branch) + steps_for(trie, pending[..pending.size - 1])
}

internal spec fn rows_among<V>(rows: [Row<V>], chosen: u64) -> [Row<V>] {
  last = rows.last() else return []
  rows_among(rows[..rows.size - 1], chosen)
    + if has_bit(chosen, rows.size - 1) { [last] } else { [] }
}

spec fn Matcher.has_every_match<V>(self, rows: [Row<V>], chosen: u64) -> Bool {
  rows.size <= capacity and every at in 0..capacity {
    if has_bit(chosen, at) {
      at < rows.size
    } else {
      at >= rows.size or not @accepts(rows[at].key.ids)
    }
  }
}

spec fn Matcher.has_just_the_matches<V>(self, rows: [Row<V>], chosen: u64) -> Bool {
  rows.size <= capacity and every at in 0..capacity {
    has_bit(chosen, at) == (at < rows.size and @accepts(rows[at].key.ids))
  }
}

spec fn have_same_leaves(a: [Opened], b: [Opened]) -> Bool {
  a.size == b.size and every at, opened in a { opened.leaf == b[at].leaf }
}

// The shorts are just those of `end` and of the ids that aren't crowded. The sieve has them all.
spec fn are_shorts(shorts: [u64], sieve: Sieve, ids: [Int]) -> Bool {
  every short: u16 {
    (short == crowded or is_in_words(shorts, short) == is_short_in(short, ids))
      and (is_in_sieve(short, sieve) or not is_short_in(short, ids))
  }
}

// A search for subsets has used no element past the fork's path. One for supersets has used every
// element up to the path's last.
spec fn Matcher.may_visit<V>(self, trie: Trie<V>, visit: Visit) -> Bool {
  trie.is_in_use(visit.node)
    and if visit.node is :fork(fork) {
      last = rank_at(trie.forks[fork].path, trie.forks[fork].depth - 1, @query.all_ranks)
      visit.used <= @query.ranks.size
        and if @query.goal is :subsets {
          visit.branch == 0 and (visit.used == 0 or @query.ranks[visit.used - 1] <= last)
        } else {
          visit.used == @query.ranks.size or last < @query.ranks[visit.used]
        }
    }
}

// The branch has no match.
spec fn Matcher.is_barren<V>(self, trie: Trie<V>, fork: Size, at: Int) -> Bool {
  branch = trie.branches_of(:fork(fork)).get(at) else return true
  @matches_below(trie, branch.node, 0).size == 0
}

// One of the query's elements, from `used` on, leads into the branch.
spec fn Matcher.needs(self, fork: Fork, at: Int, used: Int) -> Bool {
  0 <= at < fork.branches.size and any n, id in @query.ids {
    n >= used
      and rank_for(id, @query.all_ranks) <= rank_for(fork.branches[at].label, @query.all_ranks)
      and (at == 0
        or rank_for(id, @query.all_ranks) > rank_for(fork.branches[at - 1].label, @query.all_ranks))
      and (fork.branches[at].node is :leaf(_) or fork.branches[at].label == id)
  }
}

// This takes a query's parts, since an importer can't prove it of a whole one for a list of floats.
proof fn ids_match_as_elements_do<T: Ordered>(
  goal: Goal,
  key: [Int],
  known: [T],
  ranks: [Int],
  query: [T],
  found: [Int],
  ids: [Int],
) {
  require are_ranked(known, ranks),
    is_key(key, ranks),
    is_key(ids, ranks),
    has_the_known(ids, found)
  require found.size == query.size, every at, id in found { is_id_of(id, query[at], known) }
  claim is_match(goal, key, known, query)
    == if goal is :subsets {
      is_subset(key, ids)
    } else {
      not found.has(unknown) and is_subset(ids, key)
    }
}

proof fn leaf_with_a_match_is_recorded<V>(trie: Trie<V>, matcher: Matcher, leaf: Size) {
  require trie.is_valid(matcher.query.all_ranks),
    matcher.query.goal is :supersets,
    matcher.query.signature.rare != 0
  claim matcher.matches_in(trie, leaf).size == 0
    or every id in matcher.query.ids { trie.presence.may_have(leaf, id) }

  if matcher.matches_in(trie, leaf).first() is some(row) {
    leaf_is_summarized(trie, leaf, matcher.query.all_ranks)
    signatures_tell(matcher.query.ids, row.key.ids)
    prove trie.presence.records(leaf, row.key.ids)
  }
}

proof fn no_leaf_has_a_match<V>(trie: Trie<V>, matcher: Matcher) {
  require trie.is_valid(matcher.query.all_ranks),
    every leaf: Size { matcher.matches_in(trie, leaf).size == 0 }
  claim matcher.matches_among(trie.rows()).size == 0

  rows_are_in_leaves(trie, matcher.query.all_ranks)
  prove every number, leaf in trie.leaves {
    every row in leaf.rows { not matcher.accepts(row.key.ids) }
  } by {
    prove matcher.matches_in(trie, Size(number)).size == 0
  }

  filter_none(trie.rows(), row => matcher.accepts(row.key.ids))
}

internal proof fn first_bit_comes_first<V>(rows: [Row<V>], chosen: u64) {
  spec first = masks.first_set_bit(chosen)
  spec rest = rows_among(rows, masks.clear_first_set_bit(chosen))

  claim if chosen != 0 and first < rows.size {
    identical(rows_among(rows, chosen), [rows[first]] + rest)
  } else {
    rows_among(rows, chosen).size == 0 and rest.size == 0
  }

  if rows.size > 0 { first_bit_comes_first(rows[..rows.size - 1], chosen) }
}

proof fn bits_choose_the_matches<V>(matcher: Matcher, rows: [Row<V>], chosen: u64) {
  require every at, row in rows { has_bit(chosen, at) == matcher.accepts(row.key.ids) }
  claim identical(rows_among(rows, chosen), matcher.matches_among(rows))

  if rows.size > 0 {
    bits_choose_the_matches(matcher, rows[..rows.size - 1], chosen)
  }
}

proof fn first_comes_first<V>(trie: Trie<V>, matcher: Matcher, batch: [Opened]) {
  require batch.size > 0
  claim identical(
    matcher.matches_from_first(trie, batch),
    matcher.matches_in(trie, batch[0].leaf) + matcher.matches_from_first(trie, batch[1..]),
  )

  if batch.size > 1 { first_comes_first(trie, matcher, batch[..batch.size - 1]) }
}

proof fn reversing_keeps_matches<V>(trie: Trie<V>, matcher: Matcher, batch: [Opened]) {
  claim identical(
    matcher.matches_from_last(trie, batch.reversed()),
    matcher.matches_from_first(trie, batch),
  )
  decreases batch.size

  if batch.size > 0 {
    first_comes_first(trie, matcher, batch)
    reversing_keeps_matches(trie, matcher, batch[1..])
    prove batch.reversed()[..batch.size - 1] == batch[1..].reversed()
  }
}

proof fn sifting_keeps_matches<V>(
  trie: Trie<V>,
  matcher: Matcher,
  before: [Opened],
  after: [Opened],
) {
  require have_same_leaves(after, before)
  require every opened in after {
    matcher.has_just_the_matches(trie.rows_of(opened.leaf), opened.rows)
  }

  claim identical(
    matcher.matches_from_first(trie, after.filter(opened => opened.rows != 0)),
    matcher.matches_from_first(trie, before),
  )

  if after.last() is some(last) {
    sifting_keeps_matches(trie, matcher, before[..before.size - 1], after[..after.size - 1])
    if last.rows == 0 {
      filter_none(trie.rows_of(last.leaf), row => matcher.accepts(row.key.ids))
    }
  }
}

proof fn branch_comes_first<V>(trie: Trie<V>, matcher: Matcher, fork: Size, at: Int) {
  spec node = trie.forks[fork].branches[at].node

  require trie.is_valid(matcher.query.all_ranks),
    fork < trie.forks.size,
    0 <= at < trie.forks[fork].branches.size

  claim identical(
    matcher.matches_below(trie, :fork(fork), at),
    matcher.matches_below(trie, node, 0) + matcher.matches_below(trie, :fork(fork), at + 1),
  )
  claim trie.steps_below(:fork(fork), at)
    == 1 + trie.steps_below(node, 0) + trie.steps_below(:fork(fork), at + 1)

  fork_is_valid(trie, fork, matcher.query.all_ranks)
  filter_join(
    trie.rows_below(node, 0),
    trie.rows_below(:fork(fork), at + 1),
    row => matcher.accepts(row.key.ids),
  )
}

proof fn barren_branches_add_nothing<V>(
  trie: Trie<V>,
  matcher: Matcher,
  fork: Size,
  from: Int,
  to: Int,
) {
  require trie.is_valid(matcher.query.all_ranks),
    fork < trie.forks.size,
    0 <= from <= to <= trie.forks[fork].branches.size
  require every at in from..to { matcher.is_barren(trie, fork, at) }
  claim identical(
    matcher.matches_below(trie, :fork(fork), from),
    matcher.matches_below(trie, :fork(fork), to),
  )
  claim trie.steps_below(:fork(fork), from) >= trie.steps_below(:fork(fork), to)
  decreases to - from

  if from < to {
    branch_comes_first(trie, matcher, fork, from)
    barren_branches_add_nothing(trie, matcher, fork, from + 1, to)
  }
}

// A visit to a branch is all that's needed to schedule it and the barren ones after it.
proof fn schedule<V>(before: Walk<V>, walk: Walk<V>, fork: Size, at: Int, first: Int, used: Size) {
  spec visit = Visit { node: walk.trie.forks[fork].branches[at].node, used }

  require before.is_valid(), walk.has_scheduled(before, fork, first), fork < walk.trie.forks.size
  require 0 <= at < first <= walk.trie.forks[fork].branches.size
  require every skipped in at + 1..first { walk.matcher.is_barren(walk.trie, fork, skipped) }

  claim identical(
    walk.matcher.matches_to_come(walk.trie, walk.pending + [visit]),
    walk.matcher.matches_below(walk.trie, :fork(fork), at) + before.to_come(),
  )
  claim steps_for(walk.trie, walk.pending + [visit])
    < before.steps_left() + walk.trie.steps_below(:fork(fork), at)

  branch_comes_first(walk.trie, walk.matcher, fork, at)
  barren_branches_add_nothing(walk.trie, walk.matcher, fork, at + 1, first)
}

proof fn subsets_are_in_needed_branches<V>(
  trie: Trie<V>,
  matcher: Matcher,
  fork: Size,
  at: Int,
  used: Size,
) {
  require trie.is_valid(matcher.query.all_ranks),
    matcher.query.goal is :subsets,
    matcher.may_visit(trie, Visit { node: :fork(fork), used })
  require 0 <= at < trie.forks[fork].branches.size
  claim matcher.is_barren(trie, fork, at)
    or (at == 0 and trie.forks[fork].has_key)
    or matcher.needs(trie.forks[fork], at, used)

  if matcher.matches_below(trie, trie.forks[fork].branches[at].node, 0).first() is some(row) {
    fork_is_valid(trie, fork, matcher.query.all_ranks)
    branch_leads_to_its_rows(trie, fork, at, matcher.query.all_ranks)
    own_key_is_first(trie, fork, at, matcher.query.all_ranks)
    held_rows_are_keys(trie, matcher.query.all_ranks)
    prove matcher.accepts(row.key.ids)
      and trie.holds(row)
      and trie.forks[fork].leads(at, row.key.ids, matcher.query.all_ranks)
  }
}

// No superset has gone past the next element that's needed.
proof fn supersets_are_not_past<V>(
  trie: Trie<V>,
  matcher: Matcher,
  fork: Size,
  at: Int,
  used: Size,
) {
  spec branch = trie.forks[fork].branches[at]
  spec rank = rank_for(branch.label, matcher.query.all_ranks)

  require trie.is_valid(matcher.query.all_ranks),
    matcher.query.goal is :supersets,
    matcher.may_visit(trie, Visit { node: :fork(fork), used })
  require 0 <= at < trie.forks[fork].branches.size

  claim if matcher.query.ranks.get(used) is some(needed) and rank >= needed {
    matcher.matches_below(trie, :fork(fork), at + 1).size == 0
  }

  claim if matcher.query.ranks.get(used) is some(needed)
      and rank > needed
      and branch.node is :fork(_) {
    matcher.matches_below(trie, branch.node, 0).size == 0
  }

  if used < matcher.query.ids.size {
    fork_is_valid(trie, fork, matcher.query.all_ranks)
    held_rows_are_keys(trie, matcher.query.all_ranks)
    if matcher.matches_below(trie, :fork(fork), at + 1).first() is some(row) {
      rows_are_led_to(trie, fork, at + 1, matcher.query.all_ranks)
      prove matcher.accepts(row.key.ids)
        and trie.holds(row)
        and row.key.ids.has(matcher.query.ids[used])
    }

    if matcher.matches_below(trie, branch.node, 0).first() is some(row) {
      branch_leads_to_its_rows(trie, fork, at, matcher.query.all_ranks)
      prove matcher.accepts(row.key.ids)
        and trie.holds(row)
        and row.key.ids.has(matcher.query.ids[used])
    }
  }
}
