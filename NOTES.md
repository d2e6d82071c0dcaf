# Notes

## Rules that must always hold
1. A search for subsets or supersets gives me exactly the keys that a scan of the whole map would,
   and a set counts as its own subset and superset.
2. The minimal keys are exactly those that contain no other key, and the maximal keys are exactly
   those that no other key contains.
3. I get each key once, in an order that depends only on the keys, and not on how they got there.
4. I get back the value that I last stored under a key, until I remove it. Storing or removing one
   key never changes another.
5. The order and repetition of the elements in a key or a query make no difference.
6. A search doesn't go into branches that can't qualify, and I can stop it at its first match.
7. Within the limits that README.md gives, a true claim on my own function that uses the map is
   never held up by a claim inside the package, and a false one is refused without naming any of
   the package's.
8. Within those limits, my own proofs can rely on all that README.md calls proved, with no hints
   about the package's insides.
9. A near search gives me exactly the keys that a scan would find within my allowance, each once,
   with its current value and its exact gap.
10. No match comes before a nearer one, and raising the allowance only adds matches at the end.
11. Once an element has been given another name, no key has the old one, and every lookup and search
    finds the changed keys under the new one.
12. A rename never loses a value. One that would make two keys the same is refused whole, even if
    their values are equal, and the map is as it was. I can list the clashes, and no call merges
    keys.
13. The map's memory stays in proportion to what it holds, whatever order I stored the keys in.
14. Renaming, removing and storing again never leave the minimal and maximal keys far slower to find
    than in a new map with the same entries.

## Other rules
- 0.0 and -0.0 are the same element, since they're equal. A key that's given back may have either.
- An element is of any type that has `<`, and the map takes no comparison function.
- The set-trie may keep its smallest branches as tables, and `minimal` and `maximal` may match the
  keys in bulk instead of walking the trie for each.
- A negative allowance is refused by a panic, as a NaN is. That happens at the call, even on an empty
  map, and whether or not a match is ever asked for.
- The yes-or-no form of a near search stops at the first match in the order of keys, and doesn't
  look for the nearest.
- A rename panics on a NaN even if the map is empty, or no key has the old element.
