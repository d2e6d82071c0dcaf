# settrie
A map keyed by sets. Besides storing, finding and removing a key, it finds the stored subsets or supersets of a query, the keys that are nearly so, and its minimal and maximal keys. It can also rename an element in every key.

Add it to a program with `stet add DIR me/settrie`, where DIR is this folder. Then:

```stet
import me/settrie { SetTrie }

fn main() {
  var recipes = SetTrie<Text, Text>.new()
  recipes.put(["egg", "butter"], "omelette")
  recipes.put(["egg", "flour", "milk"], "pancakes")
  recipes.put(["butter", "flour", "sugar"], "shortbread")

  // What can be cooked from the pantry? This prints omelette, and then pancakes.
  for recipe in recipes.subsets_of(["milk", "flour", "egg", "butter"]) {
    Console.print("{recipe.value} needs {recipe.key.join(", ")}")
  }

  if recipes.has_superset_of(["sugar"]) { Console.print("something uses up the sugar") }

  // What if one more ingredient is bought? This prints omelette [], and then pancakes [flour].
  for recipe in recipes.near_subsets_of(["milk", "egg", "butter"], 1) {
    Console.print("{recipe.value} [{recipe.gap.join(", ")}]")
  }

  // What comes closest to using all the leftovers? This prints pancakes leave saffron.
  if recipes.near_supersets_of(["egg", "milk", "saffron"], Int.max_value()).first() is some(best) {
    Console.print("{best.value} leave {best.gap.join(", ")}")
  }

  // Use oil instead. This prints 2 recipes changed.
  Console.print("{recipes.rename("butter", "oil")} recipes changed")
}
```

demo/main.stet has more, including a solver's store of conflicts. To run it: `stet build demo/main.stet -o tmp/demo && tmp/demo`.

| Call | What it does |
|-|-|
| `put(key, value)` | Stores a value, and returns the one that it replaces, if any. |
| `get(key)`, `has(key)` | Looks up exactly that key. |
| `remove(key)` | Takes the value out and returns it. |
| `size`, `is_empty()` | Counts the keys. |
| `entries()` | Iterates over all the entries. |
| `subsets_of(query)` | Iterates over those whose keys fit inside the query. |
| `supersets_of(query)` | Iterates over those whose keys contain the query. |
| `has_subset_of(query)`, `has_superset_of(query)` | Says whether there's one, and stops at the first. |
| `near_subsets_of(query, allowance)` | Iterates over the keys that have at most `allowance` elements outside the query, nearest first. |
| `near_supersets_of(query, allowance)` | Iterates over those that lack at most `allowance` of the query's elements, nearest first. |
| `has_near_subset_of(query, allowance)`, `has_near_superset_of(query, allowance)` | Says whether there's one, and stops at the first that it finds. |
| `minimal()` | Lists the entries whose keys contain no other key. |
| `maximal()` | Lists the entries whose keys no other key contains. |
| `rename(old_name, new_name)` | Puts one element in place of another in every key, and returns how many keys changed. It fails with `Clash` if two keys would become the same. |
| `clashes(old_name, new_name)` | Lists the entries that have to be removed before that rename can be done. |

- **A key or a query** is a list whose order and repeats make no difference. It may be empty. A set is its own subset and superset.
- **An element** is of any type that has `<` and owns its data: a number, a Text, a tuple, or a record that says `is Ordered`. For a variant's case, use `Int(case)`. A NaN can't be ordered, so passing one panics. **A value** can be of any type that doesn't say `must finish`. Keep values that do in a list of your own, and store their positions in the map.
- **An entry** has a `key`, in ascending order, and a `value`. Both are borrowed, so copy out what you need before you change the map.
- **A near search's match** also has a `gap`, which is a list of its own, in ascending order. For subsets, it's the key's elements that aren't in the query. For supersets, it's the query's elements that aren't in the key, including any that no key has.
- **An allowance** is an Int from 0 up, and a negative one panics. With 0, a near search finds what the plain one does. To get the nearest keys however far they are, pass a huge one, such as `Int.max_value()`.
- **A rename** keeps each key's value. The new name may be in use already, and a key that had both then has it once. If no key has the old name, or the two are equal, nothing changes and the count is 0. The old name isn't remembered.
- **A rename that would make two keys the same** fails and changes nothing, since a value would be lost. Renaming butter to oil would make {bread, butter}, {bread, butter, oil} and {bread, oil} all the same. Of such keys, `clashes` lists all but one, and leaves out {bread, oil} if it's stored, or else {bread, butter, oil}. Remove those that it lists, keeping or combining their values as you like, and rename again. `substitute` in demo/main.stet does that.
- **Results are in ascending order of key**, compared as sorted lists: {}, {1}, {1, 2}, {1, 3}, {2}. A near search gives the smaller gaps first, and uses that order for gaps of one size.
- **An iterator searches as it's asked,** and a plain search stays at most a batch of leaves ahead. To stop early, call `first()` or leave the loop.

## Speed
The keys are in a set-trie, whose smallest branches are tables of up to 64 keys, called leaves. Each element is given a number, so that searches compare numbers and not texts. The map's memory is in proportion to its keys and their elements, in whatever order they're stored.
- **A search** skips a branch if its elements rule it out, and tests a leaf's keys side by side. One for supersets also skips the leaves that lack a rare element of the query, and if few are left, it checks those before it walks the trie. It can't skip a leaf that way if a key there has more than 256 elements. A search can still visit most of the trie.
- **A near search** walks the trie once for each size of gap, as far as you ask, and stops when it has given every key. It skips a branch whose keys are already too far from the query, so it skips less as the gap grows. Once its walks have cost as much as a scan, one last walk finds and sorts all the remaining matches, and keeps a list of them. So even keys that are all far away cost only a few scans. A gap's elements are copied only when its match is given.
- **`minimal` and `maximal`** first count the keys that have each element, so their time goes by the entries that there are, and not by what was renamed or removed. Elements that are in just the same keys count as one: 42,504 users with some 500 permissions each, from five roles out of 24, take 0.1 s. The matching then uses every core, and on one core a call takes up to three times as long. They rule out most pairs of keys in bulk, but their time can grow faster than the number of keys: if each has all but a few of 200 elements, 50,000 keys take 0.2 s, and 200,000 take 1.5 s.
- **A rename** searches for the keys that have the old name, and moves just those. It holds a copy of them while it does.
- **Now and then a `put`, a `remove` or a `rename` rebuilds the map,** in time that's spread over the calls before it. Until then, removed keys' elements stay in memory, and there can be three times as many as the stored keys have, and 256 more, however large they are. A removed value is given back at once.
- **A new element costs more than a known one,** so keys that hardly share any are the slowest to store. Past a million different elements, each costs more than the last. In the worst order, which is descending, two million take 4 s to store, and eight million take 80 s.

bench/jobs.stet times three jobs, the near searches and renames. On one machine with four cores, whose times vary by a third:

| Job | Time | Before tuning | Peak memory, with the input | Before tuning |
|-|-|-|-|-|
| 300,000 recipes of 4 to 14 names: stored, looked up, searched 2,000 times, `minimal`, `maximal`, and removed | 2.9 s | 37 s | 335 MB | 540 MB |
| 100,000 conflicts of 3 to 20 Ints, each checked against the others and stored | 0.5 s | 11 s | 30 MB | 32 MB |
| 200,000 keys of 10 to 30 Ints out of 40: stored, searched 4,000 times, `minimal` and `maximal` | 0.6 s | 15 s | 110 MB | 190 MB |

On those recipes, these are the average times for one question. The scan tests each entry against a `Set` of the query, and then sorts the matches.

| Near search | Allowance of 1 | Allowance of 2 | A scan, for either | The nearest ten, however far | All 300,000 |
|-|-|-|-|-|-|
| Subsets of a pantry of 10 to 20 | 0.7 ms | 3.4 ms | 115 ms | 0.15 ms | 270 ms |
| Supersets of 5 leftovers | 0.8 ms | 4 ms | 80 ms | 1.3 ms | 200 ms |

A rename on those recipes takes 1 ms if 70 keys have the element, 5 ms for 700 keys, 45 ms for 6,500 and 1.3 s for 190,000. Storing them all takes 0.65 s.

bench/main.stet times 200,000 random keys of Ints, beside a scan:

| Keys | `put` | `get` or `remove` | Subsets, against a scan | Supersets, against a scan | `minimal` or `maximal` |
|-|-|-|-|-|-|
| 3 to 10 elements of 1,000 | 1 µs | under 1 µs | 20 times as fast | 90 times | 60 ms |
| 10 to 30 of 40 | 1.5 µs | 1.5 µs | 50 times | 50 times | 65 ms |
| 1 or 2 of 1,000,000 | 3 µs | 1.5 µs | 60 times | 300 times | 45 ms |

## What's proved
These are proved for maps whose values are Ints, and whose elements are Ints, bytes, floats, lists of floats, pairs of an Int and a Text, tuples of an Int, a float and a list of Texts, or arrays of four bytes. For other types, such as Text, they're proved when you release a program that has claims of its own, within the limits under "Your own claims". They say what a call gives if it returns, and not how fast it is.
- A new map has no keys. `put` and `remove` return the key's old value, change what `get` finds for that key, and leave every other key alone, even when they rebuild the map.
- The map's entries are just those that `get` finds, each once and in ascending order, and `size` counts them.
- `entries`, `subsets_of` and `supersets_of` have exactly what a scan of those entries would, in that order, and a loop over one receives just that.
- `has_subset_of` and `has_superset_of` agree with a scan.
- `minimal` and `maximal` list exactly what a scan would, in that order.
- `near_subsets_of` and `near_supersets_of` have exactly the entries that a scan would find within the allowance, each once and with its exact gap, and a loop over one receives just that. Smaller gaps come first, and gaps of one size are in ascending order of key. Raising the allowance only adds matches at the end.
- `has_near_subset_of` and `has_near_superset_of` agree with a scan.
- `rename` fails just when two keys would become the same, and then changes nothing.
- After a rename that succeeds, each value is under its renamed key, there are no other keys, and the size is the same. Lookups and searches find the keys by their new names.
- If the two names differ, such a rename returns how many keys had the old one, and no key has it afterward. If they're equal, it returns 0. A count of 0 means that nothing changed.
- `clashes` lists exactly the entries that have the old name and would become the same as another that has the new one, in ascending order.
- All of that holds whatever the order and repeats of the elements that you pass.
- `get` always ends, and never panics unless its key has a NaN.

These are only tested:
- That the other calls end and don't panic. tests/model.tests compares every kind of call with a plain list, test/scan.stet compares large maps with a scan, test/large.stet runs very wide, long and deeply nested keys, and test/edges.stet tries each side of the layout's limits.
- That a search skips the branches that can't qualify, how far it runs ahead, and that its yes-or-no form stops at the first match. tests/pruning.tests counts the leaves that each call opens.
- That a near search skips the branches that can't qualify, leaves the farther keys alone until they're asked for, and does no more for a huge allowance, and that its yes-or-no form stops at the first match. tests/near_pruning.tests counts the walks, the leaves and the ids that are read.
- That `minimal` and `maximal` compare few pairs of keys, and that a comparison stops once its answer is known. tests/pruning.tests counts both, test/speed.stet times keys of every density, and test/roles.stet times keys made of bundles against a loop of searches.
- That those two are as quick after renames and removals as in a new map (tests/pruning.tests and test/history.stet).
- That renaming an element that few keys have is far quicker than storing the map (test/speed.stet), and that a much used new name is numbered so that searches stay fast (settrie.tests).
- That a rename succeeds once its clashes have been removed (tests/model.tests).
- That the trie stays compact, in whatever order the keys are stored. trie.tests counts its nodes, and test/history.stet times a million keys. Memory is only measured by hand.
- That a program which uses floats, records and tuples as elements, or values that can't be copied, can be released (test/importer.sh).
- That a program with claims of its own can be released, and that a false one is refused alone (slow/importers.sh).

That an element isn't a NaN, and that an allowance isn't negative, is checked on every call.

## Your own claims
Your functions can have claims, and those can rely on all that's proved above:

```stet
fn store(edit map: SetTrie<Text, Int>, key: [Text], value: Int) {
  claim map.get(key) == value

  map.put(key, value)
}
```

A claim can also use `value_of(key)`, which is what `get` returns, as well as `contents()`, `is_minimal(key)`, `is_maximal(key)` and a search's `remaining()`. For the facts about the contents, cite `contents_are_in_order()`, `contents_agree_with_get(key)` or `size_counts_the_contents()`. slow/importers/every_promise.stet.txt has examples.

For the near searches, the goal is `:subsets` or `:supersets`. `nearest(goal, query, allowance)` lists the entries that one finds, and `are_nearest(matches, goal, query, allowance)` says that some matches are those entries with their gaps. Import `gap_size(goal, key, query)` and `is_gap(gap, goal, key, query)` to speak of one key. For the facts about the list, cite `nearest_come_first(goal, query, allowance)` or `a_larger_allowance_only_adds(goal, query, small, large)`.

A call that fails has no result, so if your function passes a `Clash` on, put a claim about its result inside `if succeeds { … }`. Import `renamed_key(key, old_name, new_name)` for what a key becomes. `has_keys_that_merge(old_name, new_name)` says whether a rename fails, `is_clash(key, old_name, new_name)` whether `clashes` lists a key, and `is_renaming_of(before, old_name, new_name)` that a map has another's entries under their renamed keys.

Your release proves the map's claims again for your own types. That takes a minute or two for each type of map, the first time. Commit the proofs/found/ that it writes.

There are two limits, both on the type of the elements:
- **If it's a float or holds any,** write `value_of(key)` in a claim in place of `get(key)` or `has(key)`. Those two panic on a NaN, so the prover seldom accepts a claim that calls them. Your code can still call them.
- **If it's recursive, or has a float more than one level down,** the map's claims may not be proved for it, and then a program that has any claim of its own can't be released. A list of floats is fine, and so is a tuple or a record that has floats beside other fields, such as `(List<Text>, F64)` or `(Int, F64)`. But a list of such tuples isn't, and nor is one inside another tuple. Flatten the type, or keep the elements in a list and use their positions. A program with no claims can use any type.
