# Reviews

## 2027-01-07, at 4ea1f7d
One bug was found, in speed. No wrong answer, lost value or unexpected panic was seen.

### Bug: after a rename, `minimal` and `maximal` take minutes on keys that share many elements
**Input.** Each key is a host's packages: 100 that every host has, and one or two of its own. One of
the shared packages is then renamed.

```stet
var map = SetTrie<Text, Int>.new()
base = List.filled_by(100, n => "base{n}")
for n in 0..300_000 {
  var key = base + ["host{n}"]
  if n % 2 == 0 { key.push("extra{n}") }
  map.put(key, n)
}

map.rename("base0", "core")
Console.print("{map.minimal().size} {map.maximal().size}")
```

**The right answer** is all 300,000 entries from each call, in well under a second. The family has
the same shape as before the rename, and the ticket says that the present calls keep their speed.
README.md's warning that these two can grow faster than the keys doesn't cover it, since the very
same entries are quick in a new map.

**What it did.** The counts were right, but these were the times, from `stet build` on four cores:

| The map | `minimal` | `maximal` |
|-|-|-|
| Before the rename | 0.15 s | 0.15 s |
| After the rename | 128 s | 50 s |
| The renamed entries, put into a new map | 0.17 s | 0.15 s |

- The time is quadratic. With Ints and 200 shared elements, `minimal` took 2.5 s for 25,000 keys,
  9.3 s for 50,000 and 37 s for 100,000.
- Random keys show it too. With 200 shared elements and 1 to 4 out of 50,000 others, 95,000 keys
  went from 0.26 s to 13 s.
- It didn't happen with 30 shared elements.
- It doesn't need `rename`. Removing each key and storing it again with "core" added gave 126 s and
  49 s.

### For the owner to decide
- **One clash refuses a whole rename,** even if every value is `()`, as a solver's are. This is the
  open question in NOTES.md. Removing what `clashes` lists always let the rename go through, and
  left just one key of each group that would merge.
- **Old names stay in memory, however large they are.** A map of one key, whose one element was
  renamed 249 times to texts of 1 MB, peaked at 750 MB. README.md gives this limit as a count of
  removed elements.

Two limits that you've already settled are as README.md says. Eight million elements in descending
order took 78 s to store. A program with a claim is refused if its elements are `(Int, F64)` or
`List<(F64, F64)>`.

### What else was tried
- Random puts, removals, renames and clashes beside a plain Map, in 36 runs with thousands of keys
  or fewer, of up to 700 elements out of 10 to 400,000, and with the least and greatest Int. The
  entries and both near searches agreed with it, and `minimal` and `maximal` with the plain searches.
- Times for storing, searching, renaming and removing on 13 shapes of map, with up to a million
  keys: intervals, chains, stars, grids, table rows, long documents and nearly full sets. Also
  100,000 renames in a row, and elements that arrive from both ends inward or outward.
- A NaN inside a list element, and a negative allowance, on empty, small and larger maps. Each call
  that was tried panicked, as it should.
- Releases of 22 importers like the ticket's case 7, each with other types. The elements included
  Bools, Chars, Decimals, refined and Frozen types, nested records and tuples with floats. The values
  included a Str, a recursive type and another SetTrie. All were released, and printed the right
  answers.
