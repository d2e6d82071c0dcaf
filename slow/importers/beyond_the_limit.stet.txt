// The map's claims can't be proved for trees or for lists of pairs of floats. As README.md says, a
// program that has no claims can still use them.
import me/settrie { SetTrie }

data Tree { label: Int, children: List<Tree> }
Tree is Ordered

fn main() {
  var trees = SetTrie<Tree, Int>.new(), paths = SetTrie<List<(F64, F64)>, Int>.new()
  trees.put([Tree { label: 1, children: [] }], 3)
  paths.put([[(0.5, 1.5)]], 3)
  Console.print("{trees.size} {paths.size}")  // Prints: 1 1
  near = trees.near_subsets_of([], 1).count() + paths.near_supersets_of([[]], 1).count()
  Console.print("{near}")  // Prints: 2

  var weights = SetTrie<(Int, F64), Int>.new()
  weights.put([(1, 0.5)], 3)
  changed = weights.rename((1, 0.5), (2, 0.5)) + paths.rename([(0.5, 1.5)], [])
  Console.print("{changed}")  // Prints: 2
}
