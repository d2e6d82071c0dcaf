fn ids_of(all: Ids, key: Span) -> List<Int> {
  var ids = List<Int>()
  all.each(key, (_, id) => ids.push(id))
  ids
}

test "keys keep their ids when a later one doesn't fit in two bytes" {
  var all = Ids.new()
  keys: List<List<Int>> = [[3, 65_535], [], [7, 65_536, 1 << 40], [2]]
  spans = keys.map(key => all.add(key))
  expect spans.map(span => ids_of(all, span)) == keys
  expect all.after(spans[0], 1) == 65_535 and all.after(spans[0], 2) == end
}

test "a subset's signature has no bit that the set's lacks" (part: List<u8>, rest: List<u16>) {
  ids = part.map(id => Int(id))
  small = Signature.of(ids)
  large = Signature.of(rest.map(id => Int(id)) + ids)
  expect small.common & ~large.common == 0 and small.rare & ~large.rare == 0
}

test "a signature says just which common ids a key has, and whether it has any others" (id: u16) {
  signature = Signature.of([5, id])
  for common in 0..common_count {
    expect ((signature.common >> common) & 1 == 1) == (common == 5 or common == id)
  }

  expect (signature.rare != 0) == (id >= common_count) and signature.rarest == max(id, 5)
}
