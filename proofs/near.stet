part of near

// The rows that are still to be given: those that have been sorted, those that the walk has yet to
// reach, and those that are too far for it.
spec fn Nearest.remaining(self) -> [Row<V>] {
  @sorted.reversed()
    + @walk.remaining()
    + nearest_first(@walk.measure, @walk.trie.rows(), @walk.most + 1, @allowance)
}

spec fn Nearest.is_valid(self) -> Bool {
  @walk.is_valid() and 0 <= @walk.most <= @allowance and @remaining().size <= @left
}

proof fn least_comes_first<V>(measure: Measure, rows: [Row<V>], least: Int, most: Int) {
  require least <= most
  claim identical(
    nearest_first(measure, rows, least, most),
    within(measure, rows, least, least) + nearest_first(measure, rows, least + 1, most),
  )
  decreases most - least

  if least < most { least_comes_first(measure, rows, least, most - 1) }
}

proof fn ranges_add_up<V>(measure: Measure, rows: [Row<V>], least: Int, most: Int) {
  require least <= most
  claim within(measure, rows, least, most).size
    == within(measure, rows, least, most - 1).size + within(measure, rows, most, most).size

  if rows.size > 0 { ranges_add_up(measure, rows[..rows.size - 1], least, most) }
}

internal proof fn nearest_are_among_the_rows<V>(
  measure: Measure,
  rows: [Row<V>],
  least: Int,
  most: Int,
) {
  claim nearest_first(measure, rows, least, most).size
    <= within(measure, rows, least, most).size
    <= rows.size
  claim every row in nearest_first(measure, rows, least, most) { trie.contains(rows, row) }
  decreases most - least + 1

  if least <= most {
    nearest_are_among_the_rows(measure, rows, least, most - 1)
    ranges_add_up(measure, rows, least, most)
  }
}

proof fn narrowing_keeps_a_gap<V>(
  measure: Measure,
  rows: [Row<V>],
  least: Int,
  most: Int,
  gap: Int,
) {
  require least <= gap <= most
  claim identical(
    within(measure, within(measure, rows, least, most), gap, gap),
    within(measure, rows, gap, gap),
  )

  if rows.size > 0 {
    narrowing_keeps_a_gap(measure, rows[..rows.size - 1], least, most, gap)
  }
}

proof fn narrowing_keeps_the_nearest<V>(
  measure: Measure,
  rows: [Row<V>],
  least: Int,
  most: Int,
  last: Int,
) {
  require last <= most
  claim identical(
    nearest_first(measure, within(measure, rows, least, most), least, last),
    nearest_first(measure, rows, least, last),
  )
  decreases last - least + 1

  if least <= last {
    narrowing_keeps_the_nearest(measure, rows, least, most, last - 1)
    narrowing_keeps_a_gap(measure, rows, least, most, last)
  }
}
