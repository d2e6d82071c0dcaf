test "up to 64 elements get a bucket each, and more are shared out evenly" {
  count = each(1, 63, 64, 6300)
  elements = List.filled_by(count, n => n)
  buckets = Buckets.new(elements)
  groups = elements.group_by(element => buckets.bit(element))
  expect groups.size == min(count, 64) and groups.all((_, group) => group.size <= 100)
}

test "an element that the sample didn't have still has a bucket" {
  expect Buckets.new(List<Int>()).bit(7) == 1
  expect Buckets.new([10, 20]).summarize([5, 15, 25]).in_any == 0b111
}

test "a set may fit in another, unless its size or a bucket rules that out" {
  buckets = Buckets.new([10, 20])
  expect buckets.summarize([1, 15]).may_fit_in(buckets.summarize([2, 15]))
  expect not buckets.summarize([1, 2]).may_fit_in(buckets.summarize([1]))
  expect not buckets.summarize([15]).may_fit_in(buckets.summarize([1, 25]))
}
