type Element = Int where 0 <= it < 6
type Elements = List<Element> where it.size <= 8

// Here an id stands for itself.
const known: List<Int> = List.filled_by(4000, id => id)
const ranks: List<Int> = List.filled_by(4000, id => id + 1)

fn key_of(elements: Elements) -> List<Int> {
  Set.of(elements.map(element => Int(element))).keys().sorted()
}

fn keys_in(trie: Trie<Int>, leaf: Size) -> List<List<Int>> {
  trie.leaves[leaf].rows.map(row => List.filled_by(row.key.size, at => trie.ids.after(row.key, at)))
}

// A node that's too wide, is left behind or is never used again may change no answer. It only makes
// the map slower or larger, so it takes a look inside to find one. Returns the number of nodes.
fn expect_tidy(trie: Trie<Int>, at: Size, path: [Int]) -> Int {
  fork = trie.forks[at]
  expect fork.depth == path.size and (at == root or not fork.branches.is_empty())
  var count = 1, label_before = end - 1, has_key = false
  for branch in fork.branches {
    expect branch.label > label_before
    match branch.node {
      :fork(below) => {
        expect trie.forks[below].parent == at
        count += expect_tidy(trie, below, path.list() + [branch.label])
      }
      :leaf(leaf) => {
        expect 1 <= trie.leaves[leaf].rows.size <= trie.width
        for key in keys_in(trie, leaf) {
          expect key.starts_with(path)
            and label_before < (key.get(path.size) else end) <= branch.label
          has_key = has_key or key == path
        }

        count += 1
      }
    }

    label_before = branch.label
  }

  expect fork.has_key == has_key
  count
}

fn remove(edit trie: Trie<Int>, key: [Int]) {
  place = trie.narrow_down(Probe.new(key, known), proof_only(key), proof_only(ranks)) else return
  if keys_in(trie, place.leaf)[place.row] == key { _ = trie.remove(place, proof_only(ranks)) }
}

fn nodes_in_use(trie: Trie<Int>) -> Int {
  trie.forks.size + trie.leaves.size - trie.spare_forks.size - trie.spare_leaves.size
}

test "the nodes stay tidy as keys are stored and removed" (keys: List<Elements>) {
  var trie = Trie<Int>.new(each(2, 3, 64))
  for _ in 0..2 {
    for key in keys {
      _ = trie.put(key_of(key), 0, ranks)
      expect expect_tidy(trie, root, []) == nodes_in_use(trie)
    }

    for key in keys {
      remove(edit trie, key_of(key))
      expect expect_tidy(trie, root, []) == nodes_in_use(trie)
    }

    expect nodes_in_use(trie) == 1 and trie.forks[root].branches.is_empty()
  }
}

test "the trie stays small while keys pass through in either order" {
  (first, step) = each((0, 1), (3999, -1))
  var trie = Trie<Int>.new(8)
  for n in 0..4000 {
    _ = trie.put([first + n * step], 0, ranks)
    if n >= 1000 { remove(edit trie, [first + (n - 1000) * step]) }
  }

  // Each leaf is at least half full, apart from those at the ends.
  expect trie.forks.size == 1 and trie.leaves.size <= 1000 / 4 + 2
}

// Some keys that start with one label, and then some with a label each, which come closer and
// closer to it or else move away. They all have the same path before that.
data Run { path: Elements, place: Element, alike: u8, others: u8, is_below: Bool, approaches: Bool }

fn Run.keys(self, width: Width) -> List<List<Int>> {
  path = key_of(@path.first_items(2))
  label = 300 + 600 * @place
  alike = List.filled_by(@alike % (width + 2), n => path + [label, 3900 + n])
  alike + List.filled_by(@others, n => {
    distance = if @approaches { @others - n } else { n + 1 }
    path + [if @is_below { label - distance } else { label + distance }]
  })
}

// A node takes about as much memory whether it's full or nearly empty. A fork is paid for by the
// elements of the keys that share its path, and may have a small leaf at either end.
fn expect_compact(runs: [Run], width: Width) {
  var trie = Trie<Int>.new(width), size = 0
  for run in runs {
    for key in run.keys(width) { size += Int(trie.put(key, 0, ranks) is none) }
    expect (trie.forks.size - 1) * width <= trie.ids.size()
    expect trie.leaves.size <= 3 * size / width + 2 * trie.forks.size
  }
}

test "the nodes are in proportion to the keys, in whatever order they're stored" (runs: List<Run>) {
  expect_compact(runs.first_items(8), each(8, 16, 64))
}
