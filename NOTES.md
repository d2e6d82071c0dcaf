# Notes

## Open questions
- **Does the map have to stay fast with several million different elements?** The spec gives no
  size. The dictionary's pages and a fork's branches are flat lists, so storing takes quadratic time
  there (README.md has times). Making both into trees would mend that, but means proving them again,
  and adds a step to every lookup.
- **Is it enough that some element types only work in a program with no claims?** The spec allows
  any type that can be ordered. With a recursive one, or a list of tuples that hold floats, a program
  that has a claim is refused for the map's own claims, which the prover can't show for that type.
  The alternative is to make those claims only tested, for every user.
- **Should `get` require that its key has no NaN?** It now panics on one, so a user's claim about
  floats has to say `value_of`. A `require` would let it say `get`, but would test every lookup, and
  refuse some programs under `must only panic explicitly`.
- **Does "values can be anything" include types that say `must finish`?** They're refused when the
  program is checked, since `get` and the searches lend values, and those can't be lent. Allowing
  them would take calls that don't, and one that empties the map.

## Rules that must always hold
1. A search for subsets or supersets gives me exactly the keys that a scan of the whole map would,
   and a set counts as its own subset and superset.
2. The minimal keys are exactly those that contain no other key, and the maximal keys are exactly
   those that no other key contains.
3. I get each key once, in an order that depends only on the keys, and not on how they got there.
4. I get back the value that I last stored under a key, until I remove it. Storing or removing one
   key never changes another.
5. The order and repetition of the elements in a key or a query make no difference.
6. A search doesn't go into branches that can't qualify, and I can stop it at its first match.
7. Within the limits that README.md gives, a true claim on my own function that uses the map is
   never held up by a claim inside the package, and a false one is refused without naming any of
   the package's.
8. Within those limits, my own proofs can rely on all that README.md calls proved, with no hints
   about the package's insides.

## Other rules
- 0.0 and -0.0 are the same element, since they're equal. A key that's given back may have either.
- An element is of any type that has `<`, and the map takes no comparison function.
- The set-trie may keep its smallest branches as tables, and `minimal` and `maximal` may match the
  keys in bulk instead of walking the trie for each.
