# Notes

## Open questions
- SPEC.md asks for "any element type the user can order". That's read as any type that has `<`. A
  variant has none, so its cases go in as `Int(case)`, and the map takes no comparison function.
- SPEC.md says that keys live in a set-trie, and leaves the node layout to the builder. That's read
  as allowing a burst trie, where a branch of up to 64 keys is one sorted table, and as letting
  `minimal` and `maximal` match the keys in bulk instead of walking the trie for each.

## Rules that must always hold
1. A search for subsets or supersets gives me exactly the keys that a scan of the whole map would,
   and a set counts as its own subset and superset.
2. The minimal keys are exactly those that contain no other key, and the maximal keys are exactly
   those that no other key contains.
3. I get each key once, in an order that depends only on the keys, and not on how they got there.
4. I get back the value that I last stored under a key, until I remove it. Storing or removing one
   key never changes another.
5. The order and repetition of the elements in a key or a query make no difference.
6. A search doesn't go into branches that can't qualify, and I can stop it at its first match.

## Other rules
- 0.0 and -0.0 are the same element, since they're equal. A key that's given back may have either.
