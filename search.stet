// Walks the trie in ascending order of key, leaving out the branches that can't hold a match.
import ./sets { count_up_to }
import ./summaries { Buckets, Summary }
import ./trie { Node }

// A key and its value, both borrowed from the map. The key is in ascending order, with no repeats.
pub data Entry<T, V> { key: [T], value: read V }

// The keys that a search is for, in relation to its query.
internal type Goal = subsets | proper_subsets | supersets

// An iterator over the entries that match a query. It does only the work that its next match needs,
// so a caller stops a search just by asking for no more.
pub type Search<T: Ordered + Copy + Owned, V> {
  goal: Goal,
  query: List<T>,
  summary: Summary,  // The query's.
  // The nodes that are still to be visited, with the next one last.
  pending: List<Visit<T, V>>,
}

// The first `depth` elements of the node's path have already been compared with the query, which
// used up the query's first `used` elements.
type Visit<T: Ordered + Copy + Owned, V> { node: read Node<T, V>, depth: Size, used: Size }

// The query has to be in ascending order, with no repeats.
internal fn Search.new(
  root: Node<T, V>,
  buckets: Buckets<T>,
  goal: Goal,
  take query: List<T>,
) -> Search<T, V> {
  from root

  var summary = buckets.summarize(query)

  // A proper subset has to fit in a set that's one element smaller.
  if goal is :proper_subsets and query.size > 0 { summary.longest = query.size - 1 }
  Search { goal, query, summary, pending: [Visit { node: root, depth: 0, used: 0 }] }
}

pub Search<T, V> is Iterator {
  fn next(edit self) -> Entry<T, V>? {
    while @pending.pop() is some(visit) {
      if @enter(visit) and visit.node.value is some(value) {
        return Entry { key: visit.node.path, value }
      }
    }

    none
  }
}

// Adds the node's branches that could hold a match, and returns whether its own path is one.
fn Search.enter(edit self, visit: Visit<T, V>) -> Bool {
  from visit

  match @goal {
    :subsets => visit_for_subsets(visit, @query, @summary, edit @pending)
    :proper_subsets => {
      visit_for_subsets(visit, @query, @summary, edit @pending)
        and visit.node.path.size < @query.size
    }
    :supersets => visit_for_supersets(visit, @query, @summary, edit @pending)
  }
}

// Adds the node's branches that could hold a subset, and returns whether its own path is one.
fn visit_for_subsets<T: Ordered + Copy + Owned, V>(
  visit: Visit<T, V>,
  query: [T],
  summary: Summary,
  edit pending: List<Visit<T, V>>,
) -> Bool {
  from visit

  node = visit.node
  var used = visit.used
  for element in node.path[visit.depth..] {
    used += query[used..].partition_point(other => other < element)
    if used == query.size or query[used] != element { return false }
    used += 1
  }

  // Only a branch that's for an element of the query can hold a subset.
  var end = query.size
  for at, branch in reverse node.branches {
    if not branch.node.summary.may_fit_in(summary) { continue }
    if end > used and branch.label < query[end - 1] {
      end = count_up_to(query[..end], branch.label)
    }

    if end == used { break }
    if node.has_group_at(at) {
      start = if at == 0 { used } else { count_up_to(query, node.branches[at - 1].label) }
      if start < end {
        postpone(edit pending, Visit { node: branch.node, depth: node.path.size, used: start })
      }
    } else if query[end - 1] == branch.label {
      postpone(edit pending, Visit { node: branch.node, depth: node.path.size + 1, used: end })
    }
  }

  true
}

// Adds the node's branches that could hold a superset, and returns whether its own path is one.
fn visit_for_supersets<T: Ordered + Copy + Owned, V>(
  visit: Visit<T, V>,
  query: [T],
  summary: Summary,
  edit pending: List<Visit<T, V>>,
) -> Bool {
  from visit

  node = visit.node
  var used = visit.used
  for element in node.path[visit.depth..] {
    if used == query.size { break }
    if query[used] < element { return false }  // The path has gone past one that it needed.
    if query[used] == element { used += 1 }
  }

  // Later branches would go past the next element that's needed.
  branches = if used == query.size {
    node.branches[..]
  } else {
    node.branches.first_items(node.find_branch(query[used]) + 1)
  }

  for branch in reverse branches {
    if summary.may_fit_in(branch.node.summary) {
      postpone(edit pending, Visit { node: branch.node, depth: node.path.size, used })
    }
  }

  used == query.size
}

// A search spends most of its time waiting for memory, so this starts to load what the visit reads.
fn postpone<T: Ordered + Copy + Owned, V>(
  edit pending: List<Visit<T, V>>,
  take visit: Visit<T, V>,
) {
  from visit

  visit.node.path.prefetch(visit.depth)
  visit.node.branches.prefetch(0)
  pending.push(visit)
}
