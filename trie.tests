import ./sets { to_set }

type Element = Int where 0 <= it < 6
type Elements = List<Element> where it.size <= 8

fn key_of(elements: Elements) -> List<Int> { to_set(elements.map(element => Int(element))) }

// A node that's left behind changes no answer, so only a look inside can find one.
fn expect_tidy(node: Node<Int, Int>) {
  for branch in node.branches {
    expect branch.node.value is not none or branch.node.branches.size >= 2
    expect_tidy(branch.node)
  }
}

test "removing keys leaves no needless nodes behind" (keys: List<Elements>) {
  var root = Node<Int, Int>.root()
  for key in keys {
    _ = root.put(key_of(key), 0)
    expect_tidy(root)
  }

  for key in keys {
    _ = root.remove(key_of(key))
    expect_tidy(root)
  }

  expect root.value is none and root.branches.is_empty()
}
