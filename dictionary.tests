fn dictionary_of(elements: [Int]) -> Dictionary<Int> {
  var dictionary = Dictionary<Int>.new()
  for element in elements { _ = dictionary.add_all([element]) }
  dictionary
}

test "ids count up, and an element keeps the one that it has" {
  var dictionary = Dictionary<Text>.new()
  expect dictionary.find_all(["egg"]) == [unknown]
  expect dictionary.add_all(["milk", "egg", "milk"]) == [0, 1, 0]
    and dictionary.add_all(["egg"]) == [1]
  expect dictionary.find_all(["egg", "apple", "milk", "salt"]) == [1, unknown, 0, unknown]
}

test "sorted ids stand for the known elements, in order" (known: List<u8>, asked: List<u8>) {
  dictionary = dictionary_of(known.map(n => Int(n)))
  var ids = dictionary.find_all(asked.repeat(each(1, 5)).map(n => Int(n)))
  dictionary.sort(edit ids)
  expected = Set.of(asked).intersection(Set.of(known)).keys().sorted()
  expect ids.map(id => dictionary.elements[id]) == expected.map(n => Int(n))
}

type Arrival = ascending | descending | closing_in | scattered

// `closing_in` puts each element between the last two, which uses up the gaps between ranks.
table nth_element(arrival: Arrival, n: Int) -> Int {
  :ascending  | _ => n
  :descending | _ => -n
  :closing_in | _ => (10_000 - n) * (1 - n % 2 * 2)
  :scattered  | _ => n * 7919 % 10_007
}

test "every element is found and ranked, in whatever order they arrive" {
  arrival = each(Arrival.all)
  elements = List.filled_by(3000, n => 2 * nth_element(arrival, n))
  dictionary = dictionary_of(elements)
  expect dictionary.find_all(elements) == List.filled_by(elements.size, id => id)
  expect dictionary.find_all(elements.map(element => element + 1)).all(id => id == unknown)

  ranks = elements.sorted_indexes((a, b) => a < b).map(id => dictionary.ranks[id])
  expect ranks[0] > 0 and ranks.is_sorted() and Set.of(ranks).size == ranks.size
}

test "the snapshot catches up with elements that are in use" {
  var dictionary = dictionary_of(List.filled_by(300, n => n))
  expect dictionary.snapshot.size < 300
  for _ in 0..300 { expect dictionary.add_all([299]) == [299] }
  expect dictionary.snapshot.size == 300
}
