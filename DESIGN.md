# How the map works
This is for someone who's changing the package. AGENTS.md lists the files, and the top of each has its details.

## Storing
Each element is given a number, its *id*, so that searches compare numbers and not texts. An id also has a *rank*, which compares as its element does. The first 64 ids are *common*, and the rest are *rare*.

The keys are in a set-trie, whose smallest branches are tables of up to 64 keys, called *leaves*. Each key there is a *row*, and has a *signature*: a bit for each of its common ids, and a few shared bits for each rare one.

Any numbering gives the right answers, but searches are fastest if the most used elements are the common ones. So now and then the map is rebuilt with new ids, which also clears away what removed keys left behind. `rebuild_if_due` decides when. In the code, a rebuild *renumbers*, and only a user *renames*.

## Searching
A plain search walks the trie in the order of keys, and skips a branch if its elements rule it out. It opens leaves in *batches*, and stays at most one batch ahead of its caller. It tests a leaf's signatures side by side, and only reads a key if they can't decide.

A search for supersets also skips the leaves that lack a rare element of the query, and if few are left, it checks those before it walks the trie. It can't skip a leaf that way if a key there has more than 256 elements.

A near search walks the trie once for each size of gap, and skips a branch whose keys are already too far from the query. Once its walks have cost as much as a scan, one last walk finds and sorts all the remaining matches.

## Minimal and maximal keys
These match the keys in bulk, and don't walk the trie for each. They first count the keys that have each element, and number the elements afresh by that, so the map's history makes no difference to them. The top of extremes.stet lists the stages.

## Renaming
A rename searches once for the keys that have the old name, and looks up what each would become. If none clashes, it removes each and stores its value again under the new key.
