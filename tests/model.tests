// Compares the map with a list that's scanned from end to end. The model is written from SPEC.md
// and the tickets, and calls nothing of the package's.
import random
import ../settrie { Clash, Entry, NearSearch, SetTrie }

// With so few elements, generated keys often overlap.
type Element = Int where 0 <= it < 6
type Elements = List<Element> where it.size <= 8

// `remove_stored` picks one of the keys in the map, which a generated key seldom is.
type Step = put(Elements) | remove(Elements) | remove_stored(u8) | rename(Element, Element)

data Row { key: Set<Int>, value: Int }
type Model { rows: List<Row> = [] }

fn Model.get(self, key: [Int]) -> Int? { @rows.first_where(row => row.key == Set.of(key))?.value }

fn Model.remove(edit self, key: [Int]) -> Int? {
  at = try @rows.find_where(row => row.key == Set.of(key))
  @rows.remove(at).value
}

fn Model.put(edit self, key: [Int], value: Int) -> Int? {
  replaced = @remove(key)
  @rows.push(Row { key: Set.of(key), value })
  replaced
}

fn renamed(key: Set<Int>, old_name: Int, new_name: Int) -> Set<Int> {
  if key.has(old_name) { key.difference(Set.of([old_name])).union(Set.of([new_name])) } else { key }
}

// Returns how many keys changed, or none if that would leave fewer different keys than there were.
fn Model.rename(edit self, old_name: Int, new_name: Int) -> Int? {
  rows = @rows.map(row => Row { ..row, key: renamed(row.key, old_name, new_name) })
  if Set.of(rows.map(row => row.key.keys().sorted())).size < rows.size { return none }
  count = @rows.count(row => renamed(row.key, old_name, new_name) != row.key)
  @rows = rows
  count
}

// Of the keys that would become the same, one that already has the new name may stay.
fn Model.must_go(self, key: Set<Int>, old_name: Int, new_name: Int) -> Bool {
  after = renamed(key, old_name, new_name)
  after != key and @rows.any(other => {
    other.key != key and other.key.has(new_name) and renamed(other.key, old_name, new_name) == after
  })
}

// Returns the rows whose keys pass a test, in the order that the package promises.
fn Model.scan(self, matches: fn(Set<Int>) -> Bool) -> List<(List<Int>, Int)> {
  @rows.filter(row => matches(row.key)).map(row => (row.key.keys().sorted(), row.value)).sorted()
}

fn Model.is_minimal(self, key: Set<Int>) -> Bool {
  not @rows.any(other => other.key != key and key.has_all(other.key))
}

fn Model.is_maximal(self, key: Set<Int>) -> Bool {
  not @rows.any(other => other.key != key and other.key.has_all(key))
}

data Near { key: List<Int>, value: Int, gap: List<Int> }

// Returns every row with its gap, with the smaller gaps first.
fn Model.nearest_first(self, gap_of: fn(Set<Int>) -> Set<Int>) -> List<Near> {
  @rows
    .map(row => Near {
      key: row.key.keys().sorted(),
      value: row.value,
      gap: gap_of(row.key).keys().sorted(),
    })
    .sorted_by(near => (near.gap.size, near.key[..]))
}

fn list_near(take search: NearSearch<Int, Int>) -> List<Near> {
  (take search).map(found => Near { key: found.key, value: found.value, gap: found.gap })
}

// The allowances on each side of the smallest gap, a middling one, and the largest there is.
fn allowances_for(all: [Near]) -> List<Int> {
  nearest = all.first()?.gap.size else 0
  [max(nearest - 1, 0), nearest, all.get(all.size / 2)?.gap.size else 1, Int.max_value()]
}

fn expect_same_near_answers(map: SetTrie<Int, Int>, model: Model, query: [Int]) {
  set = Set.of(query)
  subsets = model.nearest_first(key => key.difference(set))
  for allowance in allowances_for(subsets) {
    within = subsets.filter(near => near.gap.size <= allowance)
    expect list_near(map.near_subsets_of(query, allowance)) == within
    expect map.has_near_subset_of(query, allowance) == not within.is_empty()
  }

  supersets = model.nearest_first(key => set.difference(key))
  for allowance in allowances_for(supersets) {
    within = supersets.filter(near => near.gap.size <= allowance)
    expect list_near(map.near_supersets_of(query, allowance)) == within
    expect map.has_near_superset_of(query, allowance) == not within.is_empty()
  }
}

fn pairs(entries: [Entry<Int, Int>]) -> List<(List<Int>, Int)> {
  entries.map(entry => (entry.key.list(), Int(entry.value)))
}

// The set that has an element for each bit of a number.
fn set_of_bits(bits: Int) -> List<Int> {
  List.filled_by(6, n => n).filter(n => (bits >> n) & 1 == 1)
}

fn ints(elements: Elements) -> List<Int> { elements.map(element => Int(element)) }

fn expect_same_keys(map: SetTrie<Int, Int>, model: Model) {
  expect pairs(map.entries().list()) == model.scan(_ => true)
  expect pairs(map.minimal()) == model.scan(key => model.is_minimal(key))
  expect pairs(map.maximal()) == model.scan(key => model.is_maximal(key))
}

fn expect_same_answers(map: SetTrie<Int, Int>, model: Model, query: [Int]) {
  expect map.get(query) == model.get(query)

  set = Set.of(query)
  subsets = model.scan(key => set.has_all(key))
  expect pairs(map.subsets_of(query).list()) == subsets
  expect map.has_subset_of(query) == not subsets.is_empty()

  supersets = model.scan(key => key.has_all(set))
  expect pairs(map.supersets_of(query).list()) == supersets
  expect map.has_superset_of(query) == not supersets.is_empty()

  expect_same_near_answers(map, model, query)
}

// If the rename is refused, this checks that nothing changed, and tries again without the clashes.
fn expect_same_rename(
  edit map: SetTrie<Int, Int>,
  edit model: Model,
  old_name: Int,
  new_name: Int,
) {
  clashes = pairs(map.clashes(old_name, new_name))
  expect clashes == model.scan(key => model.must_go(key, old_name, new_name))
  if not clashes.is_empty() {
    expect model.rename(old_name, new_name) is none
    expect map.rename(old_name, new_name) fails Clash {}
    expect pairs(map.entries().list()) == model.scan(_ => true)
    for (key, _) in clashes { expect map.remove(key) == model.remove(key) }
  }

  expect map.rename(old_name, new_name) == model.rename(old_name, new_name)
  expect map.size == model.rows.size
}

test "it agrees with a plain list, for every query" (steps: List<Step>, query: Elements) {
  var map = SetTrie<Int, Int>.with_width(each(2, 3, 64)), model = Model {}
  for value, step in steps {
    match step {
      :put(key) => expect map.put(ints(key), value) == model.put(ints(key), value)
      :remove(key) => expect map.remove(ints(key)) == model.remove(ints(key))
      :remove_stored(pick) => if not model.rows.is_empty() {
        key = model.rows[Int(pick) % model.rows.size].key.keys()
        expect map.remove(key) == model.remove(key)
      }
      :rename(old_name, new_name) => expect_same_rename(edit map, edit model, old_name, new_name)
    }

    expect map.size == model.rows.size
    expect_same_keys(map, model)
  }

  expect_same_answers(map, model, ints(query))  // This one may be out of order, and have repeats.
  for bits in 0..64 { expect_same_answers(map, model, set_of_bits(bits)) }
}

fn random_list(edit rng: random.Rng, most: Size, universe: Size) -> List<Int> {
  List.filled_by(rng.below(most + 1), _ => rng.below(universe))
}

// Generated steps are too few to nest forks deeply, or to empty them again.
test "it agrees with a plain list while it grows large and shrinks to nothing" (seed: u64) {
  var rng = random.new(seed), model = Model {}
  var map = SetTrie<Int, Int>.with_width(try rng.choice([2, 3, 4, 64]))
  universe = try rng.choice([8, 20, 100])
  for value in 0..240 {
    if value < 120 and rng.below(5) > 0 {
      key = random_list(edit rng, 5, universe)
      expect map.put(key, value) == model.put(key, value)
    } else if not model.rows.is_empty() {
      key = model.rows[rng.below(model.rows.size)].key.keys()
      expect map.remove(key) == model.remove(key)
    }

    if value % 20 == 0 {
      expect_same_keys(map, model)
      for most in [2, universe] {
        expect_same_answers(map, model, random_list(edit rng, most, universe))
      }
    }
  }

  expect map.is_empty() and map.entries().count() == 0
}

// Draws the nth most common element with a chance of about 1/n, or else evenly.
fn drawn_list(edit rng: random.Rng, size: Size, universe: Size, is_skewed: Bool) -> List<Int> {
  List.filled_by(size, _ => {
    nth = if is_skewed {
      F64(universe).pow(rng.float()).to_int_clamped(1, universe)
    } else {
      rng.below(universe)
    }

    nth * 7919 % 10_007
  })
}

// Only the 64 most common elements have a bit to themselves, so this uses many more, in keys that
// are short or long. Most keys are made from an earlier one, so that many are inside others.
test "it agrees with a plain list on related keys of many elements" (seed: u64) {
  var rng = random.new(seed), model = Model {}
  var map = SetTrie<Int, Int>.with_width(try rng.choice([2, 5, 64]))
  (universe, longest) = try rng.choice([(70, 60), (300, 8), (300, 100), (5000, 14), (5000, 300)])
  is_skewed = rng.chance(0.5)
  for value in 0..60 {
    var key = drawn_list(edit rng, 1 + rng.below(longest), universe, is_skewed)
    if rng.choice(model.rows) is some(row) and rng.chance(0.7) {
      key.truncate(rng.below(3))
      share = try rng.choice([0.3, 0.9, 1.0])
      key.extend(row.key.keys().filter(_ => rng.chance(share)))
    }

    if value % 6 == 0 { expect_same_answers(map, model, key) }
    expect map.put(key, value) == model.put(key, value)
  }

  expect_same_keys(map, model)

  // Removing most of the keys has the map rebuilt, with its elements numbered afresh.
  while model.rows.size > 5 {
    key = model.rows[rng.below(model.rows.size)].key.keys()
    expect map.remove(key) == model.remove(key)
    if model.rows.size % 10 == 5 { expect_same_answers(map, model, key) }
  }

  expect_same_keys(map, model)
}

// Renames alone leave enough behind to have the map rebuilt, which then happens partway through
// one.
test "it agrees with a plain list through many renames" (seed: u64) {
  var rng = random.new(seed), model = Model {}
  var map = SetTrie<Int, Int>.with_width(try rng.choice([2, 5, 64]))
  (universe, longest) = try rng.choice([(8, 5), (20, 12), (150, 60), (600, 500)])
  for value in 0..min(3000 / longest, 40) {
    key = random_list(edit rng, longest, universe)
    expect map.put(key, value) == model.put(key, value)
  }

  for _ in 0..30 {
    old_name = rng.choice(try rng.choice(model.rows.map(row => row.key.keys()))) else 0
    new_name = rng.between(-universe, universe)
    expect_same_rename(edit map, edit model, old_name, new_name)
    expect pairs(map.entries().list()) == model.scan(_ => true)
    if rng.chance(0.1) {
      expect_same_answers(map, model, [try rng.choice([old_name, new_name])])
    }
  }

  expect_same_keys(map, model)
}
