import ./rivals { Address }

type Element = Int where 0 <= it < 12
type Elements = List<Element> where it.size <= 12
type Family = List<Elements> where it.size <= 8

// The elements' ids are `first`, and then the others in a circle. An element's rank is its value.
fn stored(family: [List<Int>], id_count: Size, first: Int = 0) -> Coded {
  var ids = Ids.new()
  keys = family.map(elements => {
    key = Set.of(elements).keys().sorted().map(element => (element - first).floor_mod(id_count))
    Key.add_to(edit ids, key, Address.new(0, 0))
  })

  Coded { keys, ids, ranks: List.filled_by(id_count, id => (id + first) % id_count + 1) }
}

fn Coded.roster(self) -> Roster { Roster { keys: @keys, ids: @ids, ranks: @ranks } }

fn written(coded: Coded) -> List<List<Int>> {
  coded.keys.map(key => List.filled_by(key.span.size, depth => coded.ids.after(key.span, depth)))
}

fn in_codes(family: [List<Int>], id_count: Size, first: Int = 0) -> List<List<Int>>? {
  map = stored(family, id_count, first)
  written(try encode(map.roster(), Census.of(map.roster())))
}

fn as_ints(family: Family) -> List<List<Int>> {
  family.map(key => key.map(element => Int(element)))
}

test "ids that are in the same keys share a code, and those that most keys have come first" {
  expect in_codes([[0, 1, 3, 5], [1, 2, 4, 5], [1, 2, 4, 5, 6]], 8) == [[2, 0], [0, 1], [0, 1, 3]]
}

test "one key is inside another in codes just when it is in ids" (family: Family) {
  keys = as_ints(family)
  coded = try in_codes(keys, 12)
  for a, inner in keys {
    for b, outer in keys {
      expect coded[a].all(code => coded[b].has(code)) == inner.all(id => outer.has(id))
    }
  }
}

test "the codes don't depend on how the elements were numbered" (family: Family, first: Element) {
  expect in_codes(as_ints(family), 12, first) == in_codes(as_ints(family), 12)
}

test "one leader from each cluster comes first" {
  sampled: List<u64> = [0b111, 0b111, 0b111, 0b111, 0b1101, 0b1110, 0b1110, 0b1110, 1, 1, 1]
  leaders = List.filled_by(sampled.size, id => Id(id))
  expect with_clusters_first(leaders, sampled) == [2, 7, 0, 1, 3, 4, 5, 6, 8, 9, 10]
}

test "ids whose hashes collide aren't taken for a bundle" {
  holders = [Holders { count: 2, hash: 7 }, Holders { count: 1, hash: 7 }]
  expect not propose(holders, [0, 0], [1, 2]).agree_with(holders)

  // These are each in one key, so it takes a look at the keys to tell.
  map = stored([[0], [1]], 2)
  expect Codes { by_id: [0, 0], leaders: [0] }.encode(map.roster()) is none
}

test "a great many ids only get codes if many keys share their largest" {
  (shared, is_worth_it) = each((0, false), (many_ids, true))
  family = List.filled_by(2 * coding_cost, n => [shared, n + 1].list())
  map = stored(family, many_ids + 1)
  census = census_if_worthwhile(map.roster())
  expect (census is not none) == is_worth_it
  if census is some(taken) { expect encode(map.roster(), taken) is not none }
}

test "ids that are all common get no codes" {
  id_count = each(common_count, common_count + 1)
  map = stored([[0, 1], [1]], id_count)
  expect (census_if_worthwhile(map.roster()) is none) == (id_count == common_count)
}
