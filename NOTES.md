# Notes

## Rules that must always hold
1. A search gives me exactly the keys that a scan of the whole map would, with their current values.
   A set counts as its own subset and superset, and a near search gives each key that's within my
   allowance with its exact gap.
2. The minimal keys are exactly those that contain no other key, and the maximal keys are exactly
   those that no other key contains.
3. I get each key once, in an order that depends only on the keys and my query, and not on how the
   keys got there. In a near search, no match comes before a nearer one, and raising the allowance
   only adds matches at the end.
4. I get back the value that I last stored under a key, until I remove it. Storing or removing one
   key never changes another.
5. The order and repetition of the elements in a key or a query make no difference.
6. A search doesn't go into branches that can't qualify, and I can stop it at its first match.
7. Once an element has been given another name, no key has the old one, and every lookup and search
   finds the changed keys under the new one.
8. A rename never loses a value. One that would make two keys the same is refused whole, even if
   their values are equal, and the map is as it was. I can list the clashes, and no call merges
   keys.
9. What I did to a map before doesn't spoil it. Its memory stays in proportion to what it holds,
   whatever order I stored the keys in. Renaming, removing and storing again never leave the minimal
   and maximal keys far slower to find than in a new map with the same entries.
10. Within the limits that README.md gives, my own proofs can rely on all that it calls proved, with
    no hints about the package's insides. A true claim of mine is never held up by a claim inside
    the package, and a false one is refused without naming any of the package's.

## Other rules
- 0.0 and -0.0 are the same element, since they're equal. A key that's given back may have either.
- The panic for a NaN or a negative allowance happens at the call. It happens even if the map is
  empty, if no match is ever asked for, or if no key has the element that's being renamed.
