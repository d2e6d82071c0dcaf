# settrie
A map keyed by sets. Besides storing, finding and removing a key, it finds the stored subsets or supersets of a query, and its minimal and maximal keys.

Add it to a program with `stet add DIR me/settrie`, where DIR is this folder. Then:

```stet
import me/settrie { SetTrie }

fn main() {
  var recipes = SetTrie<Text, Text>.new()
  recipes.put(["egg", "butter"], "omelette")
  recipes.put(["egg", "flour", "milk"], "pancakes")
  recipes.put(["butter", "flour", "sugar"], "shortbread")

  // What can be cooked from the pantry? This prints omelette, and then pancakes.
  for recipe in recipes.subsets_of(["milk", "flour", "egg", "butter"]) {
    Console.print("{recipe.value} needs {recipe.key.join(", ")}")
  }

  if recipes.has_superset_of(["sugar"]) { Console.print("something uses up the sugar") }
}
```

demo/main.stet has more, including a solver's store of conflicts. To run it: `stet build demo/main.stet -o tmp/demo && tmp/demo`.

| Call | What it does |
|-|-|
| `put(key, value)` | Stores a value, and returns the one that it replaces, if any. |
| `get(key)`, `has(key)` | Looks up exactly that key. |
| `remove(key)` | Takes the value out and returns it. |
| `size`, `is_empty()` | Counts the keys. |
| `entries()` | Iterates over all the entries. |
| `subsets_of(query)` | Iterates over those whose keys fit inside the query. |
| `supersets_of(query)` | Iterates over those whose keys contain the query. |
| `has_subset_of(query)`, `has_superset_of(query)` | Says whether there's one, and stops at the first. |
| `minimal()` | Lists the entries whose keys contain no other key. |
| `maximal()` | Lists the entries whose keys no other key contains. |

- **A key or a query** is a list whose order and repeats make no difference. It may be empty. A set is its own subset and superset.
- **An element** is of any type that has `<` and owns its data: a number, a Text, a tuple, or a record that says `is Ordered`. For a variant's case, use `Int(case)`. A NaN can't be ordered, so passing one panics. **A value** can be anything.
- **An entry** has a `key`, in ascending order, and a `value`. Both are borrowed, so copy out what you need before you change the map.
- **Results are in ascending order of key**, compared as sorted lists: {}, {1}, {1, 2}, {1, 3}, {2}.
- **An iterator finds each match only when it's asked.** To stop early, call `first()` or leave the loop.

## Speed
The keys are in a set-trie. A search skips a branch if its elements, or the sizes of its keys, rule it out. It can still visit most of the trie, and looking for the supersets of a few rare elements is the usual way to make it.

bench/main.stet times 200,000 random keys of Ints. On one machine:

| Keys | `put`, `get` or `remove` | Subsets, against a scan | Supersets, against a scan | `minimal` | `maximal` |
|-|-|-|-|-|-|
| 3 to 10 elements of 1,000 | 1 to 2 µs | 7 times as fast | 1 to 2 times | 0.6 s | 0.9 s |
| 10 to 30 of 40 | 2 to 3 µs | 15 times | 5 times | 6 s | 2 s |
| 1 or 2 of 1,000,000 | 1 µs | 45 times | about the same | 0.1 s | 0.3 s |

## What's proved
- `put` and `remove` return the key's old value, change what `get` finds for that key, and leave every other key alone. A new map has no keys.
- The map's entries are just those that `get` finds, each once and in ascending order, and `size` counts them.
- `entries`, `subsets_of`, `supersets_of`, `minimal` and `maximal` give exactly what a scan of those entries would, in that order. `has_subset_of` and `has_superset_of` agree with a scan too.
- All of that holds whatever the order and repeats of the elements that you pass.

The proofs are checked for maps from Int to Int, and are about calls that return. Other types run the same code, and some are tested.

These are only tested: that calls end and don't panic, that a search skips branches and stops early, and that the trie stays compact. The tests also compare every call with a plain list, and test/large.stet runs very wide, long and deeply nested keys. That an element isn't a NaN is checked on every call.
