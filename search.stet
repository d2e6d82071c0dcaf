// Walks the trie in ascending order of key, leaving out the branches that can't hold a match.

part proofs/search

import ./sets { count_up_to, is_set, is_subset }
import ./summaries { Buckets, Summary }
import ./trie { Entry, Node }

// The keys that a search is for, in relation to its query.
internal type Goal = subsets | proper_subsets | supersets

// An iterator over the entries that match a query. It does only the work that its next match needs,
// so a caller stops a search just by asking for no more.
pub type Search<T: Ordered + Copy + Owned, V> {
  question: Question<T>,
  // The nodes that are still to be visited, with the next one last.
  pending: List<Visit<T, V>>,
}
  claim @question.is_valid() and every visit in @pending { visit.is_valid(@question) }

type Question<T: Ordered + Copy + Owned> {
  goal: Goal,
  query: List<T>,
  summary: Summary,  // The query's.
  buckets: ProofOnly<Buckets<T>>,
}

// The first `depth` elements of the node's path have already been compared with the query, whose
// first `used` elements don't have to be looked at again.
type Visit<T: Ordered + Copy + Owned, V> { node: read Node<T, V>, depth: Size, used: Size }

internal fn Search.new(
  root: Node<T, V>,
  buckets: Buckets<T>,
  goal: Goal,
  take query: List<T>,
) -> Search<T, V> {
  from root

  proved require root.is_root() and root.is_summarized(buckets) and is_set(query)
  claim identical(result.remaining(), matches_in(root, goal, old query))

  // A proper subset has to fit in a set that's one element smaller.
  var summary = buckets.summarize(query)
  if goal is :proper_subsets and query.size > 0 { summary.longest = query.size - 1 }
  question = Question { goal, query, summary, buckets: proof_only(buckets) }
  Search { question, pending: [Visit { node: root, depth: 0, used: 0 }] }
}

pub Search<T, V> is Iterator {
  fn next(edit self) -> Entry<T, V>? {
    claim if result is some(entry) {
      identical((old self).remaining(), [entry] + @remaining())
    } else {
      (old self).remaining().size == 0 and @remaining().size == 0
    }

    while @pending.pop() is some(visit) {
      invariant identical(@remaining(), (old self).remaining())

      if @enter(visit) and visit.node.value is some(value) {
        return Entry { key: visit.node.path, value }
      }
    }

    none
  }
}

// Schedules the node's branches that could hold a match, and returns whether its own path is one.
fn Search.enter(edit self, visit: Visit<T, V>) -> Bool {
  from visit

  proved require visit.is_valid(@question)
  claim identical(@question, old @question)
  claim identical(
    (if result { own_entry(visit.node) } else { [] }) + @remaining(),
    @question.matches_in(visit.node) + (old self).remaining(),
  )

  node = visit.node
  query = @question.query[..]
  proof trie.keys_start_with_path(node)
  proof matches_are_own_or_below(node, @question)
  proof if every entry: Entry<T, V> { not (node.holds(entry) and @question.accepts(entry.key)) } {
    has_no_matches(node, @question)
  }

  if @question.goal is :supersets {
    used = follow_for_supersets(node.path, visit.depth, query, visit.used) else return false
    schedule_for_supersets(node, used, @question, edit @pending)
    return used == query.size
  }

  used = follow_for_subsets(node.path, visit.depth, query, visit.used) else return false
  schedule_for_subsets(node, used, @question, edit @pending)
  @question.goal is :subsets or node.path.size < query.size
}

// Compares the rest of a path with the query, and returns how much of the query is then used up.
// Returns none if the path has an element that the query doesn't.
fn follow_for_subsets<T: Ordered>(path: [T], depth: Size, query: [T], start: Size) -> Size? {
  proved require is_set(path) and is_set(query) and depth <= path.size and start <= query.size
  proved require is_subset(path[..depth], query) and is_past(path, depth, query, start)
  claim (result is not none) == is_subset(path, query)
  claim if result is some(used) {
    used <= query.size
      and if depth == path.size {
        used == start
      } else {
        used > 0 and query[used - 1] == path[path.size - 1]
      }
  }

  var used = start
  for at in depth..path.size {
    invariant if at == depth { used == start } else { used > 0 and query[used - 1] == path[at - 1] }

    used += query[used..].partition_point(element => element < path[at])
    if used == query.size or query[used] != path[at] { return none }
    used += 1
  }

  used
}

// Compares the rest of a path with the query, and returns how much of the query is then found.
// Returns none if the path goes past an element of the query.
fn follow_for_supersets<T: Ordered>(path: [T], depth: Size, query: [T], start: Size) -> Size? {
  proved require is_set(path) and is_set(query) and has_found(path, depth, query, start)
  claim if result is some(used) {
    has_found(path, path.size, query, used)
  } else {
    any element in query { not path.has(element) and element < path[path.size - 1] }
  }

  var used = start
  for at in depth..path.size {
    // The query's first `used` elements are in the path, and the next can only come later.
    invariant has_found(path, at, query, used)

    if used == query.size { break }
    if query[used] < path[at] { return none }
    if query[used] == path[at] { used += 1 }
  }

  used
}

// Only a branch that's for an element of the query can hold a subset.
fn schedule_for_subsets<T: Ordered + Copy + Owned, V>(
  node: Node<T, V>,
  used: Size,
  question: Question<T>,
  edit pending: List<Visit<T, V>>,
) {
  from node

  proved require question.is_valid() and question.goal is not :supersets
  proved require Visit { node, depth: node.path.size, used }.is_valid(question)
  proved require every visit in pending { visit.is_valid(question) }
  claim question.has_scheduled(node, 0, old pending, pending)

  query = question.query[..]
  depth = node.path.size
  var end = query.size  // The elements from here on are too large for the branches that are left.
  for at in reverse 0..node.branches.size {
    // What's been scheduled finds just the matches in the branches that are done.
    invariant question.has_scheduled(node, at, old pending, pending)
    invariant every i in 0..at { end == query.size or node.branches[i].label < query[end] }

    branch = node.branches[at]
    if not question.may_match(branch.node) { continue }
    if end > used and branch.label < query[end - 1] {
      end = count_up_to(query[..end], branch.label)
    }

    if end <= used {
      proof no_subsets_up_to(node, at, used, question)
      break
    }

    if node.has_group_at(at) {
      start = if at == 0 { used } else { count_up_to(query, node.branches[at - 1].label) }
      proof group_is_scheduled_for_subsets(node, at, used, start, question)
      if start < end {
        schedule(Visit { node: branch.node, depth, used: start }, edit pending)
      }
    } else {
      proof branch_is_scheduled_for_subsets(node, at, end, question)
      if query[end - 1] == branch.label {
        schedule(Visit { node: branch.node, depth: depth + 1, used: end }, edit pending)
      }
    }
  }
}

// A branch can't hold a superset if it goes past the next element that's needed.
fn schedule_for_supersets<T: Ordered + Copy + Owned, V>(
  node: Node<T, V>,
  used: Size,
  question: Question<T>,
  edit pending: List<Visit<T, V>>,
) {
  from node

  proved require question.is_valid() and question.goal is :supersets
  proved require Visit { node, depth: node.path.size, used }.is_valid(question)
  proved require every visit in pending { visit.is_valid(question) }
  claim question.has_scheduled(node, 0, old pending, pending)

  end = if question.query.get(used) is some(needed) {
    min(node.find_branch(needed) + 1, node.branches.size)
  } else {
    node.branches.size
  }

  proof no_supersets_from(node, end, used, question)
  for at in reverse 0..end {
    invariant question.has_scheduled(node, at, old pending, pending)

    child = node.branches[at].node
    if question.may_match(child) {
      schedule(Visit { node: child, depth: node.path.size, used }, edit pending)
    }
  }
}

// Judges a node by its summary alone.
fn Question.may_match<T: Ordered + Copy + Owned, V>(self, node: Node<T, V>) -> Bool {
  proved require @is_valid() and node.is_ordered() and node.is_summarized(@buckets)
  claim result or @matches_in(node).size == 0

  proof summary_rules_out(node, self)
  if @goal is :supersets {
    @summary.may_fit_in(node.summary)
  } else {
    node.summary.may_fit_in(@summary)
  }
}

// A search spends most of its time waiting for memory, so this starts to load what the visit reads.
fn schedule<T: Ordered + Copy + Owned, V>(
  take visit: Visit<T, V>,
  edit pending: List<Visit<T, V>>,
) {
  from visit

  visit.node.path.prefetch(visit.depth)
  visit.node.branches.prefetch(0)
  pending.push(visit)
}

// These definitions are for claims, and are never compiled.

// The entries that the search has yet to give.
pub spec fn Search.remaining(self) -> [Entry<T, V>] { @question.matches_pending(@pending) }

// Every entry here or below, as a walk that prunes nothing finds them.
pub spec fn entries_in<T: Ordered + Copy + Owned, V>(node: Node<T, V>) -> [Entry<T, V>] {
  own_entry(node) + entries_from(node, 0)
}

pub spec fn entries_from<T: Ordered + Copy + Owned, V>(
  node: Node<T, V>,
  start: Int,
) -> [Entry<T, V>] {
  if not 0 <= start < node.branches.size { return [] }
  entries_in(node.branches[start].node) + entries_from(node, start + 1)
}

pub spec fn own_entry<T: Ordered + Copy + Owned, V>(node: Node<T, V>) -> [Entry<T, V>] {
  if node.value is some(value) { [Entry { key: node.path, value }] } else { [] }
}

internal spec fn matches_in<T: Ordered + Copy + Owned, V>(
  node: Node<T, V>,
  goal: Goal,
  query: [T],
) -> [Entry<T, V>] {
  entries_in(node).filter(entry => is_match(entry.key, goal, query))
}

internal spec fn is_match<T: Ordered>(key: [T], goal: Goal, query: [T]) -> Bool {
  match goal {
    :subsets => is_subset(key, query)
    :proper_subsets => is_subset(key, query) and key.size < query.size
    :supersets => is_subset(query, key)
  }
}
