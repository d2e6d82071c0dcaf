fn to_set(elements: [Int]) -> List<Int> { positions_in_order(elements).map(at => elements[at]) }

test "a set is sorted and has no repeats" {
  expect to_set([3, 1, 3, 2, 1]) == [1, 2, 3]
  expect to_set(List<Int>()).is_empty()
}

test "a list of any length is put in order" (bytes: List<u8>) {
  elements = bytes.repeat(each(1, 4)).map(byte => Int(byte))
  expect to_set(elements) == Set.of(elements).keys().sorted()
}

test "a NaN has no place in the order, even inside a tuple" {
  expect can_order([F64.infinity(), -0.0, 1.5])
  expect not can_order([1.5, 0.0 / 0.0])
  expect not can_order([(1, 0.0 / 0.0)])
}
