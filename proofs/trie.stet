part of trie

pub proof fn keys_start_with_path<T: Ordered + Copy + Owned, V>(node: Node<T, V>) {
  require node.is_ordered()
  claim every entry: Entry<T, V> {
    if node.holds(entry) { is_set(entry.key) and entry.key.starts_with(node.path) }
  }

  prove every branch in node.branches {
    every entry: Entry<T, V> {
      if branch.node.holds(entry) {
        is_set(entry.key) and entry.key.starts_with(branch.node.path)
      }
    }
  } by {
    keys_start_with_path(branch.node)
  }
}

spec fn Node.first_entry(self) -> Entry<T, V>? {
  claim if result is some(entry) { @holds(entry) }
  claim if @is_ordered() and not @is_bare() { result is not none }

  if @value is some(value) { return Entry { key: @path, value } }
  if @branches.size == 0 { none } else { @branches[0].node.first_entry() }
}

proof fn key_is_in_its_branch<T: Ordered + Copy + Owned, V>(node: Node<T, V>, key: [T], at: Int) {
  require node.is_ordered(), key.size > node.path.size, node.leads_to(key[node.path.size], at)
  claim every entry: Entry<T, V> {
    if entry.key == key {
      node.holds(entry) == (at < node.branches.size and node.branches[at].node.holds(entry))
    }
  }
}

proof fn put_in_branch_is_put<T: Ordered + Copy + Owned, V>(
  before: Node<T, V>,
  after: Node<T, V>,
  at: Int,
  added: Entry<T, V>,
) {
  require before.is_ordered(), added.key.size > before.path.size
  require before.leads_to(added.key[before.path.size], at), at < before.branches.size
  require after.path == before.path,
    identical(after.value, before.value),
    after.branches.size == before.branches.size
  require every i, branch in after.branches { i == at or identical(branch, before.branches[i]) }
  require after.branches[at].node.is_ordered(), after.branches[at].fits_below(before.path)
  require after.branches[at].label == before.branches[at].label
  require after.branches[at].node.is_after_put(before.branches[at].node, added)
  claim after.is_ordered() and after.is_after_put(before, added)
}

// Whether two groups have what one had, and are in order.
spec fn are_halves<T: Ordered + Copy + Owned, V>(
  path: [T],
  whole: Branch<T, V>,
  first: Branch<T, V>,
  second: Branch<T, V>,
) -> Bool {
  first.node.is_ordered()
    and first.fits_below(path)
    and second.node.is_ordered()
    and second.fits_below(path)
    and second.is_above(first.label, path.size)
    and second.label == whole.label
    and every entry: Entry<T, V> {
      whole.node.holds(entry) == (first.node.holds(entry) or second.node.holds(entry))
    }
}

proof fn halves_are_ordered<T: Ordered + Copy + Owned, V>(
  path: [T],
  whole: Branch<T, V>,
  first: Branch<T, V>,
  second: Branch<T, V>,
) {
  require whole.node.is_ordered(), whole.fits_below(path)
  require whole.node.path == path, first.node.path == path, second.node.path == path
  require first.node.value is none, second.node.value is none
  require 0 < first.node.branches.size < whole.node.branches.size
  require identical(first.node.branches, whole.node.branches[..first.node.branches.size])
  require identical(second.node.branches, whole.node.branches[first.node.branches.size..])
  require first.label == first.node.branches[first.node.branches.size - 1].label,
    second.label == whole.label
  claim are_halves(path, whole, first, second)

  prove second.node.first_entry() is some(entry)
    and first.label < entry.key[path.size] <= second.label
}

proof fn split_keeps_order<T: Ordered + Copy + Owned, V>(
  before: Node<T, V>,
  after: Node<T, V>,
  at: Int,
) {
  require before.is_ordered(), 0 <= at < before.branches.size
  require after.path == before.path,
    identical(after.value, before.value),
    after.branches.size == before.branches.size + 1
  require every i in 0..at { identical(after.branches[i], before.branches[i]) }
  require every i in at + 2..after.branches.size {
    identical(after.branches[i], before.branches[i - 1])
  }

  require are_halves(before.path, before.branches[at], after.branches[at], after.branches[at + 1])
  claim after.is_ordered() and after.has_same_entries(before)

  prove after.branches[at].node.first_entry() is some(entry)
    and after.branches[at].node.holds(entry)
}

proof fn fork_is_summarized<T: Ordered + Copy + Owned, V>(node: Node<T, V>, buckets: Buckets<T>) {
  require node.value is none
  require every branch in node.branches {
    branch.node.is_summarized(buckets) and node.summary.includes(branch.node.summary)
  }

  claim node.is_summarized(buckets)
}
