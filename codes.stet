// Gives the ids new numbers, called *codes*, for one call of `minimal` or `maximal`.
//
// Those two are quick if the largest id in a key is one that few others have. The dictionary can't
// promise that, since it numbers the elements as they come. Codes go by the keys that there are
// now.

import ./dictionary { Id }
import ./keys { Ids, Signature }
import ./rivals { Key }

// Keys that are written in codes, with the list that holds those and their ranks.
pub data Coded { keys: List<Key>, ids: Ids, ranks: List<Int> }

// Any codes give the right answers, so long as no two ids share one.
data Codes { by_id: List<Size>, owners: List<Id> }

pub fn encode(take keys: List<Key>, ids: Ids, ranks: [Int]) -> Coded {
  codes = choose_codes(count_holders(keys, ids, ranks.size))
  var coded = Ids.new(), written = List<Int>()
  for n in 0..keys.size {
    if keys.get(n + 16) is some(later) { ids.prefetch(later.span) }
    written.clear()
    ids.each(keys[n].span, (_, id) => written.push(codes.by_id[id]))
    Signature { common, rare, .. } = Signature.of(written)
    keys[n] = Key { span: coded.add(written), common, rare, row: keys[n].row }
  }

  Coded { keys, ids: coded, ranks: codes.owners.map(id => ranks[id]) }
}

// Returns how many of the keys have each id.
fn count_holders(keys: [Key], ids: Ids, id_count: Size) -> List<Int> {
  var holders = List.filled(id_count, 0)
  for n, key in keys {
    if keys.get(n + 16) is some(later) { ids.prefetch(later.span) }
    ids.each(key.span, (_, id) => { holders[id] += 1 })
  }

  holders
}

// The ids that most keys have come first.
fn choose_codes(holders: [Int]) -> Codes {
  var owners = List.filled_by(holders.size, id => Id(id))
  owners.sort_by_int(id => -holders[id])
  var by_id = List<Size>.filled(holders.size, 0)
  for code, id in owners { by_id[id] = code }
  Codes { by_id, owners }
}
