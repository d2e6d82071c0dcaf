part of search

spec fn Question.is_valid(self) -> Bool {
  bits = @buckets.bits_of(@query)
  is_set(@query)
    and @summary.in_any == bits
    and @summary.in_all == bits
    and @summary.shortest == @query.size
    and @summary.longest >= if @goal is :proper_subsets { @query.size - 1 } else { @query.size }
}

spec fn Question.accepts(self, key: [T]) -> Bool { is_match(key, @goal, @query) }

spec fn Question.matches_in<T: Ordered + Copy + Owned, V>(self, node: Node<T, V>) -> [Entry<T, V>] {
  matches_in(node, @goal, @query)
}

// The matches in a node's branches, from the one at `start` on.
spec fn Question.matches_from<T: Ordered + Copy + Owned, V>(
  self,
  node: Node<T, V>,
  start: Int,
) -> [Entry<T, V>] {
  decreases node.branches.size - start

  if not 0 <= start < node.branches.size { return [] }
  @matches_in(node.branches[start].node) + @matches_from(node, start + 1)
}

spec fn Question.matches_pending<T: Ordered + Copy + Owned, V>(
  self,
  pending: [Visit<T, V>],
) -> [Entry<T, V>] {
  if pending.size == 0 { return [] }
  @matches_in(pending[pending.size - 1].node) + @matches_pending(pending[..pending.size - 1])
}

// Whether the visits that were added find just what's in the node's branches from `start` on.
spec fn Question.has_scheduled<T: Ordered + Copy + Owned, V>(
  self,
  node: Node<T, V>,
  start: Int,
  before: [Visit<T, V>],
  after: [Visit<T, V>],
) -> Bool {
  (every visit in after { visit.is_valid(self) })
    and identical(@matches_pending(after), @matches_from(node, start) + @matches_pending(before))
}

// Whether the key's elements from `depth` on are all above the query's first `used`.
spec fn is_past<T: Ordered>(key: [T], depth: Int, query: [T], used: Int) -> Bool {
  not (0 < used <= query.size and 0 <= depth < key.size) or query[used - 1] < key[depth]
}

// Whether the path's first `depth` elements have the query's first `used`, and are below the rest.
spec fn has_found<T: Ordered>(path: [T], depth: Int, query: [T], used: Int) -> Bool {
  0 <= depth <= path.size
    and 0 <= used <= query.size
    and (every i in 0..used { path.has(query[i]) })
    and (depth == 0 or used == query.size or path[depth - 1] < query[used])
}

spec fn Visit.is_valid(self, question: Question<T>) -> Bool {
  query = question.query
  @node.is_ordered()
    and @node.is_summarized(question.buckets)
    and @depth <= @node.path.size
    and @used <= query.size
    and if question.goal is :supersets {
      has_found(@node.path, @depth, query, @used)
    } else {
      is_subset(@node.path[..@depth], query)
        and is_past(@node.path, @depth, query, @used)
        and every entry: Entry<T, V> {
          if @node.holds(entry) { is_past(entry.key, @depth, query, @used) }
        }
    }
}

pub spec fn holds_all<T: Ordered + Copy + Owned, V>(
  node: Node<T, V>,
  entries: [Entry<T, V>],
) -> Bool {
  every entry in entries { node.holds(entry) }
}

proof fn holds_both<T: Ordered + Copy + Owned, V>(
  node: Node<T, V>,
  a: [Entry<T, V>],
  b: [Entry<T, V>],
) {
  require holds_all(node, a), holds_all(node, b)
  claim holds_all(node, a + b)

  prove every i in 0..(a + b).size { node.holds((a + b)[i]) } by {
    equal_entries_are_held(node, if i < a.size { a[i] } else { b[i - a.size] }, (a + b)[i])
  }
}

// The prover is slow to see this for entries that come from different lists.
proof fn equal_entries_are_held<T: Ordered + Copy + Owned, V>(
  node: Node<T, V>,
  a: Entry<T, V>,
  b: Entry<T, V>,
) {
  require identical(a, b)
  claim node.holds(a) == node.holds(b)
}

pub proof fn entries_are_held<T: Ordered + Copy + Owned, V>(node: Node<T, V>) {
  claim holds_all(node, entries_in(node))

  entries_from_are_held(node, 0)
  holds_both(node, own_entry(node), entries_from(node, 0))
}

proof fn entries_from_are_held<T: Ordered + Copy + Owned, V>(node: Node<T, V>, start: Int) {
  require 0 <= start
  claim holds_all(node, entries_from(node, start))

  if start < node.branches.size {
    entries_are_held(node.branches[start].node)
    entries_from_are_held(node, start + 1)
    holds_both(node, entries_in(node.branches[start].node), entries_from(node, start + 1))
  }
}

// Returns the branch that one of the entries from `start` on comes from.
pub spec fn branch_of<T: Ordered + Copy + Owned, V>(
  node: Node<T, V>,
  start: Int,
  position: Int,
) -> Int {
  claim if 0 <= position < entries_from(node, start).size {
    start <= result < node.branches.size
      and node.branches[result].node.holds(entries_from(node, start)[position])
  }

  decreases node.branches.size - start

  if not 0 <= start < node.branches.size { return 0 }
  first = entries_in(node.branches[start].node)
  proof entries_are_held(node.branches[start].node)
  if not 0 <= position < entries_from(node, start).size { return 0 }
  entry = entries_from(node, start)[position]
  if position < first.size {
    proof equal_entries_are_held(node.branches[start].node, first[position], entry)
    return start
  }

  at = branch_of(node, start + 1, position - first.size)
  proof equal_entries_are_held(
    node.branches[at].node,
    entries_from(node, start + 1)[position - first.size],
    entry,
  )
  at
}

proof fn has_no_matches<T: Ordered + Copy + Owned, V>(node: Node<T, V>, question: Question<T>) {
  require every entry: Entry<T, V> { not (node.holds(entry) and question.accepts(entry.key)) }
  claim question.matches_in(node).size == 0

  entries_are_held(node)
}

proof fn matches_from_is_a_filter<T: Ordered + Copy + Owned, V>(
  node: Node<T, V>,
  start: Int,
  question: Question<T>,
) {
  require 0 <= start
  claim identical(
    question.matches_from(node, start),
    entries_from(node, start).filter(entry => is_match(entry.key, question.goal, question.query)),
  )
  decreases node.branches.size - start

  if start < node.branches.size { matches_from_is_a_filter(node, start + 1, question) }
}

proof fn matches_are_own_or_below<T: Ordered + Copy + Owned, V>(
  node: Node<T, V>,
  question: Question<T>,
) {
  claim identical(
    question.matches_in(node),
    (if question.accepts(node.path) { own_entry(node) } else { [] })
      + question.matches_from(node, 0),
  )

  matches_from_is_a_filter(node, 0, question)
}

proof fn branches_have_no_matches<T: Ordered + Copy + Owned, V>(
  node: Node<T, V>,
  start: Int,
  end: Int,
  question: Question<T>,
) {
  require 0 <= start <= end <= node.branches.size
  require every i in start..end {
    every entry: Entry<T, V> {
      not (node.branches[i].node.holds(entry) and question.accepts(entry.key))
    }
  }

  claim identical(question.matches_from(node, start), question.matches_from(node, end))
  decreases end - start

  if start < end {
    has_no_matches(node.branches[start].node, question)
    branches_have_no_matches(node, start + 1, end, question)
  }
}

proof fn summary_rules_out<T: Ordered + Copy + Owned, V>(node: Node<T, V>, question: Question<T>) {
  require question.is_valid(), node.is_ordered(), node.is_summarized(question.buckets)

  spec may_fit = if question.goal is :supersets {
    question.summary.may_fit_in(node.summary)
  } else {
    node.summary.may_fit_in(question.summary)
  }

  claim may_fit or question.matches_in(node).size == 0

  if not may_fit {
    trie.keys_start_with_path(node)
    prove every entry: Entry<T, V> { not (node.holds(entry) and question.accepts(entry.key)) } by {
      prove node.summary.covers(entry.key.size, question.buckets.bits_of(entry.key))
      if question.goal is :supersets {
        sets.subset_is_no_larger(question.query, entry.key)
        summaries.subset_has_no_more_bits(question.buckets, question.query, entry.key)
      } else {
        sets.subset_is_no_larger(entry.key, question.query)
        summaries.subset_has_no_more_bits(question.buckets, entry.key, question.query)
      }
    }

    has_no_matches(node, question)
  }
}

proof fn no_supersets_from<T: Ordered + Copy + Owned, V>(
  node: Node<T, V>,
  end: Int,
  used: Int,
  question: Question<T>,
) {
  require question.is_valid(), question.goal is :supersets, node.is_ordered()
  require has_found(node.path, node.path.size, question.query, used), 0 <= end <= node.branches.size
  require end == node.branches.size
    or (end > 0
      and used < question.query.size
      and question.query[used] <= node.branches[end - 1].label)
  claim question.matches_from(node, end).size == 0

  trie.keys_start_with_path(node)

  branches_have_no_matches(node, end, node.branches.size, question)
}

proof fn no_subsets_up_to<T: Ordered + Copy + Owned, V>(
  node: Node<T, V>,
  at: Int,
  used: Size,
  question: Question<T>,
) {
  require question.is_valid(), question.goal is not :supersets, 0 <= at < node.branches.size
  require Visit { node, depth: node.path.size, used }.is_valid(question)
  require used == question.query.size or node.branches[at].label < question.query[used]
  claim identical(question.matches_from(node, 0), question.matches_from(node, at + 1))

  branches_have_no_matches(node, 0, at + 1, question)
}

proof fn group_is_scheduled_for_subsets<T: Ordered + Copy + Owned, V>(
  node: Node<T, V>,
  at: Size,
  used: Size,
  start: Size,
  question: Question<T>,
) {
  spec query = question.query

  require question.is_valid(),
    question.goal is not :supersets,
    at < node.branches.size,
    node.has_group_at(at)
  require Visit { node, depth: node.path.size, used }.is_valid(question), start <= query.size
  require if at == 0 {
    start == used
  } else {
    start == 0 or query[start - 1] <= node.branches[at - 1].label
  }

  claim Visit { node: node.branches[at].node, depth: node.path.size, used: start }.is_valid(
    question
  )
  claim if start == query.size or node.branches[at].label < query[start] {
    question.matches_in(node.branches[at].node).size == 0
  }

  spec group = node.branches[at].node

  if start == query.size or node.branches[at].label < query[start] {
    has_no_matches(group, question)
  }
}

proof fn branch_is_scheduled_for_subsets<T: Ordered + Copy + Owned, V>(
  node: Node<T, V>,
  at: Size,
  end: Size,
  question: Question<T>,
) {
  spec query = question.query

  require question.is_valid(),
    question.goal is not :supersets,
    at < node.branches.size,
    not node.has_group_at(at)
  require node.is_ordered(), node.is_summarized(question.buckets), is_subset(node.path, query)
  require 0 < end <= query.size, query[end - 1] <= node.branches[at].label
  require end == query.size or node.branches[at].label < query[end]

  claim if query[end - 1] == node.branches[at].label {
    Visit { node: node.branches[at].node, depth: node.path.size + 1, used: end }.is_valid(question)
  } else {
    question.matches_in(node.branches[at].node).size == 0
  }

  spec branch = node.branches[at]
  trie.keys_start_with_path(branch.node)
  prove every entry: Entry<T, V> {
    if branch.node.holds(entry) {
      entry.key.size > node.path.size and entry.key[node.path.size] == branch.label
    }
  }

  if query[end - 1] != branch.label { has_no_matches(branch.node, question) }
}

// Returns where an entry that the node holds is among its entries.
pub spec fn position_in<T: Ordered + Copy + Owned, V>(node: Node<T, V>, entry: Entry<T, V>) -> Int {
  claim if node.holds(entry) {
    0 <= result < entries_in(node).size and identical(entries_in(node)[result], entry)
  }

  if node.path == entry.key and identical(node.value, some(entry.value)) { return 0 }
  own_entry(node).size + position_from(node, 0, entry)
}

spec fn position_from<T: Ordered + Copy + Owned, V>(
  node: Node<T, V>,
  start: Int,
  entry: Entry<T, V>,
) -> Int {
  claim if start >= 0
      and (any i in start..node.branches.size { node.branches[i].node.holds(entry) }) {
    0 <= result < entries_from(node, start).size
      and identical(entries_from(node, start)[result], entry)
  }

  if not 0 <= start < node.branches.size { return 0 }
  child = node.branches[start].node
  if child.holds(entry) { return position_in(child, entry) }
  entries_in(child).size + position_from(node, start + 1, entry)
}

pub spec fn keys_ascend<T: Ordered + Copy + Owned, V>(entries: [Entry<T, V>]) -> Bool {
  every j in 0..entries.size {
    every i in 0..j { entries[i].key < entries[j].key }
  }
}

pub proof fn entries_ascend<T: Ordered + Copy + Owned, V>(node: Node<T, V>) {
  require node.is_ordered()
  claim keys_ascend(entries_in(node))

  entries_from_ascend(node, 0)
  trie.keys_start_with_path(node)
  spec below = entries_from(node, 0)
  prove every i in 0..below.size { node.path < below[i].key } by {
    prove node.branches[branch_of(node, 0, i)].node.holds(below[i])
  }
}

proof fn entries_from_ascend<T: Ordered + Copy + Owned, V>(node: Node<T, V>, start: Int) {
  require node.is_ordered(), 0 <= start
  claim keys_ascend(entries_from(node, start))

  if start < node.branches.size {
    spec branch = node.branches[start]
    entries_ascend(branch.node)
    entries_from_ascend(node, start + 1)
    entries_are_held(branch.node)
    trie.keys_start_with_path(node)
    spec first = entries_in(branch.node)
    spec rest = entries_from(node, start + 1)
    prove every i in 0..first.size, j in 0..rest.size { first[i].key < rest[j].key } by {
      prove node.branches[branch_of(node, start + 1, j)].node.holds(rest[j])
      prove branch.label < rest[j].key[node.path.size]
    }
  }
}
