// Here an id stands for itself. The largest don't fit in a head, and nor do the longest keys.
const some_ids = [0, 1, 2, 63, 64, 65_533, 65_534, 70_000]

const elements: List<Int> = List.filled_by(70_001, id => id)
const ranks: List<Int> = List.filled_by(70_001, id => id + 1)

fn key_of(bits: u8) -> List<Int> {
  List.filled_by(8, n => n).filter(n => (bits >> n) & 1 == 1).map(n => some_ids[n])
}

fn find(leaf: Leaf<u8>, ids: Ids, key: [Int]) -> (Size, Bool) {
  found = leaf.find(key, ids, ranks)
  if found.1 {
    row = leaf.narrow_down(Probe.new(key, elements), ids, proof_only(key), proof_only(ranks))
    expect row == found.0
  }

  found
}

fn leaf_of(keys: [u8], edit ids: Ids) -> Leaf<u8> {
  var leaf = Leaf<u8>.new(0)
  for bits in keys.first_items(capacity) {
    key = key_of(bits)
    (at, is_there) = find(leaf, ids, key)
    if is_there { continue }
    row = Row { key: ids.add(key), value: bits }
    leaf.insert(at, row, Signature.of(key), ids)
  }

  leaf
}

fn expect_keys(leaf: Leaf<u8>, ids: Ids, keys: [List<Int>], query: [Int]) {
  expect leaf.rows.map(row => key_of(row.value)) == keys
  expect find(leaf, ids, query)
    == (keys.count(key => key[..] < query), keys.any(key => key == query))

  holders = leaf.rows_that_may_hold(Signature.of(query))
  fitters = leaf.rows_that_may_fit(Signature.of(query))
  expect holders.bit_width() <= keys.size and fitters.bit_width() <= keys.size
  for at, key in keys {
    expect find(leaf, ids, key) == (at, true)
    if query.all(id => key.has(id)) { expect (holders >> at) & 1 == 1 }
    expect ((fitters >> at) & 1 == 1) == key.all(id => id >= 64 or query.has(id))
  }
}

test "a leaf finds its keys after inserts, a removal and a split" (all: List<u8>, query: u8) {
  var ids = Ids.new()
  var leaf = leaf_of(all, edit ids)
  var keys = Set.of(all.first_items(capacity)).keys().map(key_of).sorted()
  expect_keys(leaf, ids, keys, key_of(query))
  if keys.is_empty() { return }

  at = Int(query) % keys.size
  expect key_of(leaf.remove(at).value) == keys.remove(at)
  expect_keys(leaf, ids, keys, key_of(query))

  expect_keys(leaf.split_off(at), ids, keys[at..], key_of(query))
  expect_keys(leaf, ids, keys[..at], key_of(query))
}

test "a full leaf finds its keys one level down" {
  var ids = Ids.new()
  all = List.filled_by(capacity, n => u8(n * 4 + 1))
  var leaf = leaf_of(all, edit ids)
  leaf.descend(ids)
  expect_keys(leaf, ids, all.map(key_of).sorted(), [0, 2])
}
