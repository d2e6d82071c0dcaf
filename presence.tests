fn leaves_with(presence: Presence, ids: [Int]) -> List<Int> {
  words = presence.leaves_with_all(ids)
  List.filled_by(words.size * 64, n => n).filter(n => bit_sets.has(words, n))
}

test "it names the leaves that have every rare id, however many leaves there come to be" {
  var presence = Presence.new(), ids = Ids.new()
  expect leaves_with(presence, [70]).is_empty()
  presence.add(1, ids.add([3, 70, 80]), ids)
  presence.add(2, ids.add([70]), ids)
  presence.add(700, ids.add([80]), ids)
  presence.add(700, ids.add([70, 90]), ids)
  expect leaves_with(presence, [70, 5]) == [1, 2, 700]
    and leaves_with(presence, [70, 80]) == [1, 700]
  expect leaves_with(presence, [70, each(75, 5000)]).is_empty()
  expect leaves_with(presence, [90 + most_words]) == [700]
}

test "a leaf with a long key may have anything, until that's erased" {
  var presence = Presence.new(), ids = Ids.new()
  long = ids.add(List.filled_by(longest_key + 1, id => id))
  presence.add(4, long, ids)
  expect leaves_with(presence, [each(100, 5000)]) == [4]
  presence.erase(4, long, ids)
  expect leaves_with(presence, [100]).is_empty()
}
