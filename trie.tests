import ./sets { to_set }

type Element = Int where 0 <= it < 6
type Elements = List<Element> where it.size <= 8

fn buckets() -> Buckets<Int> { Buckets.new([0, 2, 3]) }

fn key_of(elements: Elements) -> List<Int> { to_set(elements.map(element => Int(element))) }

fn keys_within(node: Node<Int, Int>) -> List<List<Int>> {
  below = node.branches.flat_map(branch => keys_within(branch.node))
  if node.value is none { below } else { below + [node.path] }
}

// A node that's too wide, is left behind or has a stale summary changes no answer. It only makes
// the map slower, so it takes a look inside to find one.
fn expect_tidy(node: Node<Int, Int>, width: Width) {
  var summary = Summary.empty()
  for key in keys_within(node) { summary = summary.merged(buckets().summarize(key)) }
  expect node.summary == summary and node.branches.size <= width
  for at, branch in node.branches {
    fewest_branches = if node.has_group_at(at) { 1 } else { 2 }
    expect branch.node.value is not none or branch.node.branches.size >= fewest_branches
    expect_tidy(branch.node, width)
  }
}

test "the nodes stay tidy as keys are stored and removed" (keys: List<Elements>) {
  width = each(2, 3, 32)
  var root = Node<Int, Int>.root()
  for key in keys {
    _ = root.put(key_of(key), 0, buckets(), width)
    expect_tidy(root, width)
  }

  for key in keys {
    _ = root.remove(key_of(key))
    expect_tidy(root, width)
  }

  expect root.value is none and root.branches.is_empty()
}

fn height(node: Node<Int, Int>) -> Int {
  1 + (node.branches.map(branch => height(branch.node)).max() else 0)
}

test "groups stay shallow while keys pass through in either order" {
  step = each(1, -1)
  var root = Node<Int, Int>.root()
  for n in 0..4000 {
    _ = root.put([n * step], 0, buckets(), 8)
    if n >= 1000 { expect root.remove([(n - 1000) * step]) is not none }
  }

  expect height(root) <= 7
}
