part of near_walk

// A walk is described by the rows that it has yet to give: those in its latest leaf, and then those
// below its pending visits.

spec fn NearWalk.matches_among(self, rows: [Row<V>]) -> [Row<V>] {
  within(@measure, rows, @least, @most)
}

spec fn NearWalk.in_leaf(self) -> [Row<V>] { @matches_among(rows_among(@rows, @likely)) }

spec fn NearWalk.to_come(self) -> [Row<V>] {
  matches_to_come(@trie, @measure, @pending, @least, @most)
}

spec fn NearWalk.matches_for(self, visit: NearVisit) -> [Row<V>] {
  @matches_among(@trie.rows_below(:fork(visit.fork), visit.branch))
}

spec fn matches_to_come<V>(
  trie: Trie<V>,
  measure: Measure,
  pending: [NearVisit],
  least: Int,
  most: Int,
) -> [Row<V>] {
  last = pending.last() else return []
  within(measure, trie.rows_below(:fork(last.fork), last.branch), least, most)
    + matches_to_come(trie, measure, pending[..pending.size - 1], least, most)
}

internal spec fn NearWalk.is_valid(self) -> Bool {
  @trie.is_valid(@measure.query.all_ranks)
    and (every visit in @pending { @may_visit(visit) })
    and (every row in @rows {
      @trie.ids.holds(row.key) and is_key(row.key.ids, @measure.query.all_ranks)
    })
    and every at in 0..capacity { at < @rows.size or not has_bit(@likely, at) }
}

internal spec fn NearWalk.is_for(self, other: NearWalk<V>) -> Bool {
  identical(@trie, other.trie) and identical(@measure, other.measure)
}

internal spec fn NearWalk.is_like(self, other: NearWalk<V>) -> Bool {
  @is_for(other) and @least == other.least and @most == other.most
}

spec fn NearWalk.may_visit(self, visit: NearVisit) -> Bool {
  visit.fork < @trie.forks.size and is_visit_to(@trie.forks[visit.fork], @measure, visit)
}

// The ids that it has used come no later than one of the path's, or than the label before.
spec fn is_visit_to(fork: trie.Fork, measure: Measure, visit: NearVisit) -> Bool {
  last = measure.rank_used(visit.used)
  visit.branch <= fork.branches.size
    and visit.shared == count_shared(fork.path, measure.query.ids)
    and visit.used <= measure.query.ids.size
    and (visit.used == 0
      or (any id in fork.path { last <= rank_for(id, measure.query.all_ranks) })
      or (visit.branch > 0
        and last <= rank_for(fork.branches[visit.branch - 1].label, measure.query.all_ranks)))
}

proof fn first_row_comes_first<V>(walk: NearWalk<V>) {
  spec first = walk.rows[masks.first_set_bit(walk.likely)]
  spec rest = rows_among(walk.rows, masks.clear_first_set_bit(walk.likely))

  require walk.is_valid(), walk.likely != 0

  claim identical(walk.in_leaf(), walk.matches_among([first]) + walk.matches_among(rest))

  first_bit_comes_first(walk.rows, walk.likely)
  ranges_join(walk.measure, [first], rest, walk.least, walk.most)
}

proof fn ranges_join<V>(measure: Measure, a: [Row<V>], b: [Row<V>], least: Int, most: Int) {
  claim identical(
    within(measure, a + b, least, most),
    within(measure, a, least, most) + within(measure, b, least, most),
  )
}

proof fn unlikely_rows_add_nothing<V>(
  measure: Measure,
  rows: [Row<V>],
  likely: u64,
  least: Int,
  most: Int,
) {
  require every at, row in rows { has_bit(likely, at) or measure.gap_of(row.key.ids) > most }
  claim identical(
    within(measure, rows_among(rows, likely), least, most),
    within(measure, rows, least, most),
  )

  if rows.size > 0 {
    unlikely_rows_add_nothing(measure, rows[..rows.size - 1], likely, least, most)
  }
}

proof fn branch_comes_first<V>(walk: NearWalk<V>, visit: NearVisit) {
  spec first = walk.trie.rows_below(walk.trie.forks[visit.fork].branches[visit.branch].node, 0)
  spec rest = walk.trie.rows_below(:fork(visit.fork), visit.branch + 1)

  require walk.is_valid(),
    walk.may_visit(visit),
    visit.branch < walk.trie.forks[visit.fork].branches.size

  claim identical(walk.matches_for(visit), walk.matches_among(first) + walk.matches_among(rest))
}

// A key that's led into one of a visit's branches is at least as far as the visit says.
proof fn key_is_no_nearer(
  fork: trie.Fork,
  measure: Measure,
  visit: NearVisit,
  at: Int,
  key: [Int],
) {
  require fork.is_sorted(measure.query.all_ranks),
    is_visit_to(fork, measure, visit),
    at >= visit.branch
  require is_key(key, measure.query.all_ranks), fork.leads(at, key, measure.query.all_ranks)
  claim key[..fork.depth] == fork.path
  claim fork.depth == key.size
    or measure.rank_used(visit.used) < rank_at(key, fork.depth, measure.query.all_ranks)
  claim measure.gap_of(key) >= gap_for(measure, fork.depth, visit)

  the_rest_shares_little(measure, key, fork.depth, visit.used)
}

spec fn gap_for(measure: Measure, depth: Int, visit: NearVisit) -> Int {
  (if measure.query.goal is :subsets { depth } else { measure.query.unknowns + visit.used })
    - visit.shared
}

proof fn visit_is_no_nearer<V>(walk: NearWalk<V>, visit: NearVisit) {
  spec fork = walk.trie.forks[visit.fork]
  spec ranks = walk.measure.query.all_ranks

  require walk.is_valid(), walk.may_visit(visit)

  claim gap_for(walk.measure, fork.depth, visit) <= walk.most or walk.matches_for(visit).size == 0

  if walk.matches_for(visit).first() is some(row) {
    rows_are_led_to(walk.trie, visit.fork, visit.branch, ranks)
    prove walk.trie.holds(row) and walk.measure.gap_of(row.key.ids) <= walk.most
    prove every at in visit.branch..fork.branches.size {
      if fork.leads(at, row.key.ids, ranks) {
        gap_for(walk.measure, fork.depth, visit) <= walk.most
      }
    } by {
      key_is_no_nearer(fork, walk.measure, visit, at, row.key.ids)
    }
  }
}

// `used` counts the query's ids through the branch's label.
proof fn leaf_is_no_nearer<V>(walk: NearWalk<V>, visit: NearVisit, used: Int, depth: Int) {
  spec fork = walk.trie.forks[visit.fork]
  spec branch = fork.branches[visit.branch]
  spec measure = walk.measure
  spec matches = walk.matches_among(walk.trie.rows_below(branch.node, 0))

  require walk.is_valid(), walk.may_visit(visit), visit.branch < fork.branches.size
  require every at in visit.used..measure.query.ids.size {
    (at < used)
      == (rank_at(measure.query.ids, at, measure.query.all_ranks)
        <= rank_for(branch.label, measure.query.all_ranks))
  }

  require depth == fork.depth + Int(used == visit.used and not (visit.branch == 0 and fork.has_key))

  claim gap_for(measure, depth, visit) <= walk.most or matches.size == 0

  if matches.first() is some(row) {
    fork_is_valid(walk.trie, visit.fork, measure.query.all_ranks)
    branch_leads_to_its_rows(walk.trie, visit.fork, visit.branch, measure.query.all_ranks)
    prove walk.trie.holds(row) and measure.gap_of(row.key.ids) <= walk.most
    key_is_no_nearer(fork, measure, visit, visit.branch, row.key.ids)
    if depth > fork.depth {
      // The key isn't the fork's own, so it has a next id, and that adds one to its gap.
      own_key_is_first(walk.trie, visit.fork, visit.branch, measure.query.all_ranks)
      prove not measure.query.ids.has(row.key.ids[fork.depth])
    }
  }
}

// There's a list for each gap from `least` on, up to the largest that the rows have.
spec fn are_by_gap<V>(
  by_gap: [List<read Row<V>>],
  measure: Measure,
  rows: [Row<V>],
  least: Int,
) -> Bool {
  (every row in rows { measure.gap_of(row.key.ids) < least + by_gap.size })
    and every at, same in by_gap {
      identical(same, within(measure, rows, least + at, least + at))
    }
}

proof fn a_row_joins_its_gap<V>(
  before: [List<read Row<V>>],
  after: [List<read Row<V>>],
  measure: Measure,
  rows: [Row<V>],
  row: Row<V>,
  least: Int,
) {
  spec place = measure.gap_of(row.key.ids) - least

  require are_by_gap(before, measure, rows, least),
    place >= 0,
    after.size == max(before.size, place + 1)
  require every at, same in after {
    identical(
      same,
      (if at < before.size { before[at] } else { [] }) + if at == place { [row] } else { [] },
    )
  }

  claim are_by_gap(after, measure, rows + [row], least)
}

proof fn gaps_are_flattened<V>(
  by_gap: [List<read Row<V>>],
  measure: Measure,
  rows: [Row<V>],
  least: Int,
  most: Int,
) {
  spec count = min(most - least + 1, by_gap.size)

  require are_by_gap(by_gap, measure, rows, least), least <= most + 1

  claim identical(by_gap[..count].flat_map(same => same), nearest_first(measure, rows, least, most))

  decreases most - least + 1

  if least <= most { gaps_are_flattened(by_gap, measure, rows, least, most - 1) }
}
