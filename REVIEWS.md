# Reviews

## 2027-01-07, at 4ea1f7d
One bug was found, in speed. No wrong answer, lost value or unexpected panic was seen.

### Bug: after a rename, `minimal` and `maximal` take minutes on keys that share many elements
**Input.** Each key is a host's packages: 100 that every host has, and one or two of its own. One of
the shared packages is then renamed.

```stet
var map = SetTrie<Text, Int>.new()
base = List.filled_by(100, n => "base{n}")
for n in 0..300_000 {
  var key = base + ["host{n}"]
  if n % 2 == 0 { key.push("extra{n}") }
  map.put(key, n)
}

map.rename("base0", "core")
Console.print("{map.minimal().size} {map.maximal().size}")
```

**The right answer** is all 300,000 entries from each call, in well under a second. The family has
the same shape as before the rename, and the ticket says that the present calls keep their speed.
README.md's warning that these two can grow faster than the keys doesn't cover it, since the very
same entries are quick in a new map.

**What it did.** The counts were right, but these were the times, from `stet build` on four cores:

| The map | `minimal` | `maximal` |
|-|-|-|
| Before the rename | 0.15 s | 0.15 s |
| After the rename | 128 s | 50 s |
| The renamed entries, put into a new map | 0.17 s | 0.15 s |

- The time is quadratic. With Ints and 200 shared elements, `minimal` took 2.5 s for 25,000 keys,
  9.3 s for 50,000 and 37 s for 100,000.
- Random keys show it too. With 200 shared elements and 1 to 4 out of 50,000 others, 95,000 keys
  went from 0.26 s to 13 s.
- It didn't happen with 30 shared elements.
- It doesn't need `rename`. Removing each key and storing it again with "core" added gave 126 s and
  49 s.

### For the owner to decide
- **One clash refuses a whole rename,** even if every value is `()`, as a solver's are. This is the
  open question in NOTES.md. Removing what `clashes` lists always let the rename go through, and
  left just one key of each group that would merge.
- **Old names stay in memory, however large they are.** A map of one key, whose one element was
  renamed 249 times to texts of 1 MB, peaked at 750 MB. README.md gives this limit as a count of
  removed elements.

Two limits that you've already settled are as README.md says. Eight million elements in descending
order took 78 s to store. A program with a claim is refused if its elements are `(Int, F64)` or
`List<(F64, F64)>`.

### What else was tried
- Random puts, removals, renames and clashes beside a plain Map, in 36 runs with thousands of keys
  or fewer, of up to 700 elements out of 10 to 400,000, and with the least and greatest Int. The
  entries and both near searches agreed with it, and `minimal` and `maximal` with the plain searches.
- Times for storing, searching, renaming and removing on 13 shapes of map, with up to a million
  keys: intervals, chains, stars, grids, table rows, long documents and nearly full sets. Also
  100,000 renames in a row, and elements that arrive from both ends inward or outward.
- A NaN inside a list element, and a negative allowance, on empty, small and larger maps. Each call
  that was tried panicked, as it should.
- Releases of 22 importers like the ticket's case 7, each with other types. The elements included
  Bools, Chars, Decimals, refined and Frozen types, nested records and tuples with floats. The values
  included a Str, a recursive type and another SetTrie. All were released, and printed the right
  answers.

## 2027-01-07, a second review, at ea56131
Two new bugs were found. No wrong answer, lost value or unexpected panic was seen. The code hasn't
changed since the review above, so its bug is still open.

### Bug: 63 small keys can make a map take gigabytes, and its removals and renames take minutes
**Input.** 63 keys start with the same element. Many more are then stored in ascending order, and
all of them come before those 63.

```stet
var map = SetTrie<Text, Int>.new()
for n in 0..63 { map.put(["staff", "team{n}"], n) }
for n in 0..1_000_000 { map.put(["order{n.zero_pad(7)}", "paid"], n) }

// Either this, or map.rename("paid", "settled").
for n in 0..1_000_000 { map.remove(["order{n.zero_pad(7)}", "paid"]) }
```

**The right answer** is a second or two, in about 320 MB, which is what the same entries take if the
63 are stored last. README.md says that the trie stays compact. Its warning about many different
elements doesn't cover this, since it's about storing them, and is worst in descending order.

**What it did.** The counts were right, but these were the costs, from `stet build`:

| The "staff" keys | Peak memory, once stored | Removing the orders | The rename |
|-|-|-|-|
| 63, stored first | 5.8 GB | 442 s | 217 s |
| 63, stored last | 0.3 GB | 0.8 s | 2.5 s |
| 60, stored first | 1.6 GB | 23 s | |
| 56, stored first | 0.8 GB | 4 s | |
| 64, stored first | 0.3 GB | 0.7 s | |

- The time is quadratic. Removing 250,000 orders took 26 s, and 500,000 took 105 s.
- Two million orders took 11.6 GB. Searches for one order's supersets were nine times as slow.
- Ints take as much memory: 5.3 GB in place of 0.2 GB, for a million keys {n, n + 1}.

### Bug: a program with a claim can't be released if its elements are `(List<Text>, F64)`
**Input.** `stet release`, in a new project that has added the package:

```stet
import me/settrie { SetTrie }

fn count(map: SetTrie<(List<Text>, F64), Int>) -> Int {
  claim result >= 0

  map.size
}

fn main() {
  var map = SetTrie<(List<Text>, F64), Int>.new()
  map.put([(["tea", "green"], 0.5)], 7)
  Console.print("{count(map)} {map.has([(["tea", "green"], 0.5)])}")
}
```

**The right answer** is a release that prints `1 true`, by rule 7 in NOTES.md. The type is within
README.md's three limits: it isn't recursive, its float is one level down, and it has no Int.

**What it did.** It was refused, with an empty cache too: `2 claims aren't proved
(deps/me.settrie/sets.stet:14, deps/me.settrie/sets.stet:15)`. Without the claim, it's released.
Similar programs were refused for `(F64, List<Text>)` and `(List<Int>, F64)`, and released for
`(Text, F64)`, `(Text, List<Text>)` and a record of a `List<Text>` and an `F64`.

### For the owner to decide
- **`minimal` and `maximal` can take minutes on a new map, if elements come in bundles.** Each key
  was a user's permissions: 200 that everyone has, and those of 6 roles out of 24, with 30 to 99 in
  a role. For 23,000 keys each call took 10 s. For 91,000 they took 101 s and 114 s, on four cores.
  README.md warns that they can grow faster than the keys, but its example takes 1.5 s. It isn't
  listed as a bug, since no way that was tried took seconds. On one core, calling `subsets_of` for
  each key found the minimal ones in 36 s, and comparing every pair as bits took 80 s.

### What else was tried
- The map as JavaScript and as Wasm, and from Python on four threads at once. Random maps agreed
  with a scan, and the counts of minimal and maximal keys among 100,000 matched the native ones.
- Releases with a claim: of a server, of a program under `must only panic explicitly`, and of one
  that uses the map through another package. All passed. A web page wasn't tried.
- Releases with some 25 other types. The elements included F32s, i128s, Moments, Boxes, arrays of
  floats and mixed tuples and records. The values included Maps, Sets, Paths and functions. Only the
  three types above were refused.
- Values that are optional, including `none`, through `put`, `get`, `remove` and `rename`. Also
  editing a copy of a map, and renaming by an element that's borrowed from the map itself.
- A NaN inside a Frozen, a Box, an array and a record's F32, in seven calls, with up to 101 elements
  and 70,000 keys. All 420 panicked, as they should. 0.0 and -0.0 in a tuple counted as one.
- Times for `minimal` and `maximal` on dependency closures, overlapping windows, and a solver's
  models mixed with its conflicts. The slowest took 5 s, for 60,000 keys.
