# settrie
This package is a map whose keys are sets, for programs written in Stet. Besides storing, finding and removing a key, it answers these questions:
- **Which stored sets fit inside this one?** A recipe finder asks what can be cooked from the pantry.
- **Which stored sets contain this one?** It also asks which recipes use up all the leftovers.
- **Which ones nearly do, and what's missing?** It might ask what could be cooked after buying one more thing.
- **Which keys are minimal, or maximal?** Those are the keys that contain no other key, and the keys that no other contains.

Each answer is just what you'd get by checking every key, but the map skips most of the keys that can't qualify. It can also rename an element in every key.

## Try it
In this package's folder, run these commands. They make a new program beside it, and add the package to that.

```sh
package=$PWD
stet new ../pantry tool empty
cd ../pantry
stet add "$package" me/settrie
```

Replace the new program's src/main.stet with this:

```stet
import me/settrie { SetTrie }

fn main() {
  var recipes = SetTrie<Text, Text>.new()
  recipes.put(["egg", "butter"], "omelette")
  recipes.put(["egg", "flour", "milk"], "pancakes")
  recipes.put(["butter", "flour", "sugar"], "shortbread")

  pantry: List<Text> = ["milk", "egg", "butter"]
  for recipe in recipes.subsets_of(pantry) { Console.print("You can make: {recipe.value}") }
  for recipe in recipes.supersets_of(["flour"]) { Console.print("Uses flour: {recipe.value}") }
  for recipe in recipes.near_subsets_of(pantry, 1) {
    if recipe.gap is [needed] { Console.print("Buy {needed} to make: {recipe.value}") }
  }
}
```

Then run it:

```sh
stet run
```

It prints:

```text
You can make: omelette
Uses flour: shortbread
Uses flour: pancakes
Buy flour to make: pancakes
```

demo/main.stet is a longer example, which also renames an element and keeps a solver's store of conflicts. To run it, use `stet run demo/main.stet` in this package's folder.

## The calls
`SetTrie<T, V>.new()` makes an empty map, whose keys are sets of T and whose values are of type V.

| Call | What it does |
|-|-|
| `put(key, value)` | Stores a value, and returns the one that it replaces, if any. |
| `get(key)`, `has(key)` | Looks up exactly that key. |
| `remove(key)` | Takes the value out and returns it. |
| `size`, `is_empty()` | Counts the keys. |
| `entries()` | Iterates over all the entries. |
| `subsets_of(query)` | Iterates over those whose keys fit inside the query. |
| `supersets_of(query)` | Iterates over those whose keys contain the query. |
| `has_subset_of(query)`, `has_superset_of(query)` | Says whether there's one, and stops at the first. |
| `near_subsets_of(query, allowance)` | Iterates over the keys that have at most `allowance` elements outside the query, nearest first. |
| `near_supersets_of(query, allowance)` | Iterates over those that lack at most `allowance` of the query's elements, nearest first. |
| `has_near_subset_of(query, allowance)`, `has_near_superset_of(query, allowance)` | Says whether there's one. It stops at the first in the order of keys, and doesn't look for the nearest. |
| `minimal()` | Lists the entries whose keys contain no other key. |
| `maximal()` | Lists the entries whose keys no other key contains. |
| `rename(old_name, new_name)` | Puts one element in place of another in every key, and returns how many keys changed. It fails with `Clash` if two keys would become the same. |
| `clashes(old_name, new_name)` | Lists the entries that have to be removed before that rename can be done. |

- **A key or a query** is a list whose order and repeats make no difference. It may be empty. A set is its own subset and superset.
- **An element** is of any type that has `<` and owns its data, such as a number, a Text, a tuple, or a record that says `is Ordered`.
- **An entry** has a `key`, in ascending order, and a `value`. Both are borrowed, so copy out what you need before you change the map.
- **A near search's match** also has a `gap`, which is a list of its own, in ascending order. For subsets, it's the key's elements that aren't in the query. For supersets, it's the query's elements that aren't in the key, including any that no key has.
- **An allowance** is an Int from 0 up. With 0, a near search finds what the plain one does. To get the nearest keys however far they are, pass a huge one, such as `Int.max_value()`.
- **A rename** keeps each key's value. The new name may be in use already, and a key that had both then has it once. If no key has the old name, or the two are equal, nothing changes and the count is 0. The old name isn't remembered.
- **A rename that would make two keys the same** fails and changes nothing, since a value would be lost. Renaming butter to oil would make {bread, butter}, {bread, butter, oil} and {bread, oil} all the same. Of such keys, `clashes` lists all but one, and leaves out {bread, oil} if it's stored, or else {bread, butter, oil}. Remove those that it lists, keeping or combining their values as you like, and rename again. `substitute` in demo/main.stet does that.
- **Results are in ascending order of key**, compared as sorted lists: {}, {1}, {1, 2}, {1, 3}, {2}. A near search gives the smaller gaps first, and uses that order for gaps of one size.
- **An iterator searches as it's asked,** and a plain search works only a small, fixed amount ahead of you. To stop early, call `first()` or leave the loop.

## Speed and memory
- **The map's memory** is in proportion to its keys and their elements, in whatever order they're stored. A removed value is given back at once.
- **A search** skips the parts of the map that its query rules out. On 200,000 random keys, it's 20 to 300 times as fast as a scan, which checks every key.
- **A near search** looks only as far as you ask, and stops when it has given every key. It skips less as the gap grows, but even keys that are all far away cost only a few scans. A gap's elements are copied only when its match is given.
- **`minimal` and `maximal`** take a time that goes by the entries that there are, and not by what was renamed or removed. They rule out most pairs of keys in bulk, and elements that are in just the same keys count as one. So 42,504 users with some 500 permissions each, from five roles out of 24, take 0.1 s.
- **A rename** searches for the keys that have the old name, and moves just those.

For example, storing 300,000 recipes takes about 0.65 s, and finding those that are one ingredient away from a pantry takes under a millisecond. bench/README.md has more times, and says how to measure them yourself.

## Limits
These limit what you can store and ask:
- **Elements are compared by their own `<`,** and the map takes no comparison function. For a variant's case, use `Int(case)`.
- **A NaN can't be ordered,** so passing one panics. So does passing a negative allowance.
- **A value can be of any type that doesn't say `must finish`.** Keep values that do in a list of your own, and store their positions in the map.

These limit its speed and memory:
- **A search can still visit most of the map,** if its query rules little out. A search for supersets also skips less around a key that has more than 256 elements.
- **A long near search holds a list of its remaining matches.** It finds and sorts them all at once, when it has already cost as much as a scan.
- **The time of `minimal` and `maximal` can grow faster than the number of keys.** If each key has all but a few of 200 elements, 50,000 keys take 0.2 s, and 200,000 take 1.5 s. They use every core, and on one core a call takes up to three times as long.
- **A rename holds a copy of the keys that it moves,** while it moves them.
- **Now and then a `put`, a `remove` or a `rename` rebuilds the map,** in time that's spread over the calls before it. Until then, removed keys' elements stay in memory. There can be three times as many of those as the stored keys have, and 256 more, however large they are.
- **A new element costs more than a known one,** so keys that hardly share any are the slowest to store. Past a million different elements, each costs more than the last. In the worst order, which is descending, two million take 4 s to store, and eight million take 80 s.

These two only matter if your program has claims of its own, and both are about the type of the elements:
- **If it's a float or holds any,** write `value_of(key)` in a claim in place of `get(key)` or `has(key)`. Those two panic on a NaN, so the prover seldom accepts a claim that calls them. Your code can still call them.
- **If it's recursive, or has a float more than one level down,** the map's claims may not be proved for it, and then a program that has any claim of its own can't be released. A list of floats is fine, and so is a tuple or a record that has floats beside other fields, such as `(List<Text>, F64)` or `(Int, F64)`. But a list of such tuples isn't, and nor is one inside another tuple. Flatten the type, or keep the elements in a list and use their positions. A program with no claims can use any type.

## What's proved
Stet's compiler proves the statements below for every input. They say what a call gives if it returns, and not how fast it is.

- A new map has no keys. `put` and `remove` return the key's old value, change what `get` finds for that key, and leave every other key alone, even when they rebuild the map.
- The map's entries are just those that `get` finds, each once and in ascending order, and `size` counts them.
- `entries`, `subsets_of` and `supersets_of` have exactly what a scan of those entries would, in that order, and a loop over one receives just that.
- `has_subset_of` and `has_superset_of` agree with a scan.
- `minimal` and `maximal` list exactly what a scan would, in that order.
- `near_subsets_of` and `near_supersets_of` have exactly the entries that a scan would find within the allowance, each once and with its exact gap, and a loop over one receives just that. Smaller gaps come first, and gaps of one size are in ascending order of key. Raising the allowance only adds matches at the end.
- `has_near_subset_of` and `has_near_superset_of` agree with a scan.
- `rename` fails just when two keys would become the same, and then changes nothing.
- After a rename that succeeds, each value is under its renamed key, there are no other keys, and the size is the same. Lookups and searches find the keys by their new names.
- If the two names differ, such a rename returns how many keys had the old one, and no key has it afterward. If they're equal, it returns 0. A count of 0 means that nothing changed.
- `clashes` lists exactly the entries that have the old name and would become the same as another that has the new one, in ascending order.
- All of that holds whatever the order and repeats of the elements that you pass.
- `get` always ends, and never panics unless its key has a NaN.

They're proved here for maps whose values are Ints, and whose elements are Ints, bytes, floats, lists of floats, pairs of an Int and a Text, tuples of an Int, a float and a list of Texts, or arrays of four bytes. For other types, such as Text, they're proved when you release a program that has claims of its own, within the limits above.

That an element isn't a NaN, and that an allowance isn't negative, is checked on every call.

## What's only tested
- The calls other than `get` end, and don't panic. tests/model.tests compares every kind of call with a plain list, and test/scan.stet compares large maps with a scan. test/large.stet runs very wide, long and deeply nested keys, and test/edges.stet tries the sizes at which the map changes how it stores them.
- A search skips the parts of the map that can't qualify and works only a little ahead, and its yes-or-no form stops at the first match (tests/pruning.tests and search.tests).
- A near search does the same skipping, leaves the farther keys alone until they're asked for, and does no more for a huge allowance. Its yes-or-no form stops at the first match too (tests/near_pruning.tests).
- `minimal` and `maximal` compare few pairs of keys (tests/extremes_pruning.tests), and a comparison stops once its answer is known (tests/comparisons.tests). test/speed.stet times them on keys of every density, and test/roles.stet on keys whose elements come in bundles.
- Those two are as quick after renames and removals as in a new map (tests/extremes_pruning.tests and test/history.stet).
- Renaming an element that few keys have is far quicker than storing the map (test/speed.stet), and a much used new name is stored so that searches stay fast (settrie.tests).
- A rename succeeds once its clashes have been removed (tests/model.tests).
- The map stays compact, in whatever order the keys are stored (trie.tests and test/history.stet). Its memory is only measured by hand.
- A program that uses floats, records and tuples as elements, or values that can't be copied, can be released (test/importer.sh).
- A program with claims of its own can be released, and a false claim is refused without any of the package's being named (slow/importers.sh).
- The example under "Try it" runs as shown (test/example.sh).

## Your own claims
A claim is a statement about a function, which the compiler proves. Your own claims can rely on all that's proved above:

```stet
fn store(edit map: SetTrie<Text, Int>, key: [Text], value: Int) {
  claim map.get(key) == value

  map.put(key, value)
}
```

A claim can also use `value_of(key)`, which is what `get` returns, as well as `contents()`, `is_minimal(key)`, `is_maximal(key)` and a search's `remaining()`. For the facts about the contents, cite `contents_are_in_order()`, `contents_agree_with_get(key)` or `size_counts_the_contents()`. slow/importers/every_promise.stet.txt has examples.

For the near searches, the goal is `:subsets` or `:supersets`. `nearest(goal, query, allowance)` lists the entries that one finds, and `are_nearest(matches, goal, query, allowance)` says that some matches are those entries with their gaps. Import `gap_size(goal, key, query)` and `is_gap(gap, goal, key, query)` to speak of one key. For the facts about the list, cite `nearest_come_first(goal, query, allowance)` or `a_larger_allowance_only_adds(goal, query, small, large)`.

A call that fails has no result, so if your function passes a `Clash` on, put a claim about its result inside `if succeeds { … }`. Import `renamed_key(key, old_name, new_name)` for what a key becomes. `has_keys_that_merge(old_name, new_name)` says whether a rename fails, `is_clash(key, old_name, new_name)` whether `clashes` lists a key, and `is_renaming_of(before, old_name, new_name)` that a map has another's entries under their renamed keys.

Your release proves the map's claims again for your own types, within the limits above. That takes a minute or two for each type of map, the first time. Commit the proofs/found/ that it writes.

## Working on the package
AGENTS.md says what each file is for and how to run the checks, and DESIGN.md says how the map works.
