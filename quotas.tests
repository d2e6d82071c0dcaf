fn mask_of(key: [Int], quotas: Quotas) -> u64 {
  var ids = Ids.new()
  span = ids.add(key)
  mask_for(span, ids, quotas)
}

fn chosen_for(keys: [List<Int>]) -> Quotas {
  var ids = Ids.new()
  spans = keys.map(key => ids.add(key))
  choose(spans, ids)
}

fn all_but(lacked: Int) -> List<Int> { List.filled_by(192, id => id).filter(id => id != lacked) }

test "a mask has a bit for each pile whose quota is met" {
  expect mask_of([0, 1, 2, 64, 66, 130], [2; pile_count]) == 0b101
}

test "keys that each lack one element each lack one bit" {
  quotas = chosen_for([all_but(5), all_but(70), all_but(7)])
  expect ~mask_of(all_but(70), quotas) == 1 << 6

  // None of the keys differed in this pile.
  expect ~mask_of(all_but(20), quotas) == 1 << 20
}
