// Starts the searches for the calls in settrie.stet, and turns the rows that `minimal` and
// `maximal` keep into entries.

part of settrie

fn SetTrie.search(self, goal: Goal, query: [T]) -> Search<T, V> {
  from self

  claim identical(
    result.remaining(),
    @contents().filter(entry => is_wanted(goal, entry.key, query)),
  )

  proof filters_agree(self, goal, query, @size)
  Search.new(@trie, @elements, @dictionary, goal, query)
}

fn SetTrie.search_near(self, goal: Goal, query: [T], allowance: Int) -> NearSearch<T, V> {
  from self

  proved require allowance >= 0
  claim @are_nearest(result.remaining(), goal, query, allowance)

  set = set_of(query)
  measure = @measure_from(goal, set)
  proof keys_are_sets(self)
  proof matches_are_the_nearest(self, measure, set, query, allowance)
  NearSearch.new(@trie, @size, @elements, set, measure, allowance)
}

fn SetTrie.has_near(self, goal: Goal, query: [T], allowance: Int) -> Bool {
  claim result == any entry in @contents() { gap_size(goal, entry.key, query) <= allowance }

  set = set_of(query)
  measure = @measure_from(goal, set)
  proof some_row_is_within(self, measure, set, query, allowance)
  var walk = NearWalk.new(@trie, measure, allowance)
  walk.next() is not none
}

fn SetTrie.measure_from(self, goal: Goal, set: [T]) -> Measure {
  from self

  proved require is_set(set)
  claim result.query.goal == goal and @is_measured_by(result, set)

  measure = Measure.new(Query.new(goal, set, @dictionary, is_sorted: true))
  proof gaps_agree(self, measure, set)
  measure
}

fn SetTrie.extreme_entries(self, extreme: Extreme) -> List<Entry<T, V>> {
  claim identical(result, @contents().filter(entry => @is_extreme(extreme, entry.key)))

  beaten = extremes.beaten_rows(@trie, @dictionary.ranks, extreme)
  var entries = List<Entry<T, V>>()
  entries.reserve_exact(@size - beaten.sum(rows => rows.count_ones()))
  leaves = @trie.leaves_in_order(proof_only(@dictionary.ranks))
  spec var done = List<Entry<T, V>>()
  for n, number in leaves {
    invariant identical(done, search.entries_of(@trie.rows_in(leaves[..n]), @elements))
    invariant identical(entries, done.filter(entry => @is_extreme(extreme, entry.key)))

    spec before = done
    for at, row in @trie.leaves[number].rows {
      invariant identical(
        done,
        before + search.entries_of(@trie.leaves[number].rows[..at], @elements),
      )
      invariant identical(entries, done.filter(entry => @is_extreme(extreme, entry.key)))

      proof extremes_agree(self, extreme, number, at)
      if (beaten[number] >> at) & 1 == 0 { entries.push(search.entry_of(row, @elements)) }
      spec done = done + [Entry { key: search.key_in(row.key, @elements), value: row.value }]
    }
  }

  entries
}
