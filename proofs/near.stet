part of near

// The rows that are still to be given: those that have been sorted, those that the walk has yet to
// reach, and those that are too far for it.
spec fn Nearest.remaining(self) -> [Row<V>] {
  @sorted.reversed()
    + @walk.remaining()
    + nearest_first(@walk.query, @walk.trie.rows(), @walk.most + 1, @allowance)
}

spec fn Nearest.is_valid(self) -> Bool {
  @walk.is_valid() and 0 <= @walk.most <= @allowance and @remaining().size <= @left
}

proof fn least_comes_first<V>(query: Query, rows: [Row<V>], least: Int, most: Int) {
  require least <= most
  claim identical(
    nearest_first(query, rows, least, most),
    within(query, rows, least, least) + nearest_first(query, rows, least + 1, most),
  )
  decreases most - least

  if least < most { least_comes_first(query, rows, least, most - 1) }
}

proof fn ranges_add_up<V>(query: Query, rows: [Row<V>], least: Int, most: Int) {
  require least <= most
  claim within(query, rows, least, most).size
    == within(query, rows, least, most - 1).size + within(query, rows, most, most).size

  if rows.size > 0 { ranges_add_up(query, rows[..rows.size - 1], least, most) }
}

internal proof fn nearest_are_among_the_rows<V>(
  query: Query,
  rows: [Row<V>],
  least: Int,
  most: Int,
) {
  claim nearest_first(query, rows, least, most).size
    <= within(query, rows, least, most).size
    <= rows.size
  claim every row in nearest_first(query, rows, least, most) { trie.contains(rows, row) }
  decreases most - least + 1

  if least <= most {
    nearest_are_among_the_rows(query, rows, least, most - 1)
    ranges_add_up(query, rows, least, most)
  }
}

proof fn narrowing_keeps_a_gap<V>(query: Query, rows: [Row<V>], least: Int, most: Int, gap: Int) {
  require least <= gap <= most
  claim identical(
    within(query, within(query, rows, least, most), gap, gap),
    within(query, rows, gap, gap),
  )

  if rows.size > 0 {
    narrowing_keeps_a_gap(query, rows[..rows.size - 1], least, most, gap)
  }
}

proof fn narrowing_keeps_the_nearest<V>(
  query: Query,
  rows: [Row<V>],
  least: Int,
  most: Int,
  last: Int,
) {
  require last <= most
  claim identical(
    nearest_first(query, within(query, rows, least, most), least, last),
    nearest_first(query, rows, least, last),
  )
  decreases last - least + 1

  if least <= last {
    narrowing_keeps_the_nearest(query, rows, least, most, last - 1)
    narrowing_keeps_a_gap(query, rows, least, most, last)
  }
}
