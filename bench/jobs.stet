// Times five jobs: a recipe finder, its near searches, its renames, a solver's store of conflicts,
// and a dense family of keys. Name one of them (recipes, near, rename, solver or dense) to run it
// alone, as when measuring memory.
//
// Each line ends with a checksum of the answers and their order, to compare between builds.
import random
import ../settrie { Entry, Goal, Match, NearSearch, SetTrie }
import ./harness { sets, timed }

type Checksum { total: u64 = 0 }

fn Checksum.add(edit self, number: Int) { @total = @total *% 31 +% u64(number) }
fn Checksum.add_entry<T>(edit self, entry: Entry<T, Int>) { @add(entry.value + entry.key.size) }

fn Checksum.add_match(edit self, found: Match<Text, Int>) {
  @add(found.value + found.gap.sum(element => Int(element.size)))
}

// Times some questions. `ask` adds each one's answers to the checksum.
fn time_each<Q>(label: Str, questions: [Q], ask: fn(Q, edit Checksum)) {
  timed(label, () => {
    var checksum = Checksum {}
    for question in questions { ask(question, edit checksum) }
    checksum.total
  })
}

fn checksum_of<T>(entries: [Entry<T, Int>]) -> u64 {
  var checksum = Checksum {}
  for entry in entries { checksum.add_entry(entry) }
  checksum.total
}

// Draws numbers below a limit, where the nth most common has a chance in proportion to 1/n.
type Skewed { totals: List<F64>, numbers: List<Int> }

fn Skewed.new(edit rng: random.Rng, limit: Size) -> Skewed {
  var totals = List<F64>(), total = 0.0, numbers = List.filled_by(limit, n => n)
  for n in 1..=limit {
    total += 1.0 / F64(n)
    totals.push(total)
  }

  rng.shuffle(edit numbers)
  Skewed { totals, numbers }
}

fn Skewed.draw(self, edit rng: random.Rng) -> Int {
  point = rng.float() * @totals[@totals.size - 1]
  @numbers[@totals.partition_point(total => total < point)]
}

fn random_names(edit rng: random.Rng, count: Size) -> List<Text> {
  var names = Set<Text>()
  while names.size < count {
    var name = ""
    for _ in 0..4 + rng.below(14) { name.push_char(Char(u8(97 + rng.below(26)))) }
    names.add(name)
  }

  names.keys()
}

// The recipes of the first three jobs. Each job then draws its own queries from `rng`.
type Cookbook { rng: random.Rng, names: List<Text>, skewed: Skewed, recipes: List<List<Text>> }

fn Cookbook.new() -> Cookbook {
  var rng = random.new(1)
  names = random_names(edit rng, 5000)
  skewed = Skewed.new(edit rng, names.size)
  var book = Cookbook { rng, names, skewed, recipes: [] }
  book.recipes = book.draw(300_000, 4, 14)
  book
}

// Returns `count` sets of ingredients.
fn Cookbook.draw(edit self, count: Size, least: Size, most: Size) -> List<List<Text>> {
  sets(edit @rng, count, least, most, (edit from) => copy @names[@skewed.draw(edit from)])
}

// The most used ingredient is the first.
fn Cookbook.nth_by_use(self, nth: Int) -> Str { @names[@skewed.numbers[nth - 1]] }

fn store<T: Ordered + Copy + Owned>(keys: [List<T>]) -> SetTrie<T, Int> {
  var map = SetTrie<T, Int>.new()
  timed("put each key", () => {
    for value, key in keys { map.put(key, value) }
    map.size
  })

  map
}

fn search<T: Ordered + Copy + Owned>(map: SetTrie<T, Int>, large: [List<T>], small: [List<T>]) {
  time_each("subset searches", large, (query, edit checksum) => {
    for entry in map.subsets_of(query) { checksum.add_entry(entry) }
  })

  time_each("superset searches", small, (query, edit checksum) => {
    for entry in map.supersets_of(query) { checksum.add_entry(entry) }
  })

  timed("minimal keys", () => checksum_of(map.minimal()))
  timed("maximal keys", () => checksum_of(map.maximal()))
}

fn find_recipes() {
  Console.print("300,000 recipes of 4 to 14 ingredients, out of 5,000")
  var book = Cookbook.new()
  pantries = book.draw(1000, 30, 150)
  leftovers = book.draw(1000, 1, 3)

  var map = store(book.recipes)
  timed("get each key", () => book.recipes.sum(key => map.get(key) else 0))
  search(map, pantries, leftovers)
  timed("remove each key", () => book.recipes.sum(key => map.remove(key) else 0))
}

fn search_near(
  map: SetTrie<Text, Int>,
  goal: Goal,
  query: [Text],
  allowance: Int,
) -> NearSearch<Text, Int> {
  from map

  if goal is :subsets {
    map.near_subsets_of(query, allowance)
  } else {
    map.near_supersets_of(query, allowance)
  }
}

// What a caller would write without the near searches.
fn scan_near(
  map: SetTrie<Text, Int>,
  goal: Goal,
  query: [Text],
  allowance: Int,
) -> List<Match<Text, Int>> {
  from map

  (set, sorted) = (Set.of(query), query.sorted())
  var matches = List<Match<Text, Int>>()
  for Entry { key, value } in map.entries() {
    size = if goal is :subsets { key.size } else { query.size }
    if size - key.count(element => set.has(element)) > allowance { continue }
    gap = if goal is :subsets {
      key.filter(element => not set.has(element))
    } else {
      sorted.filter(element => not key.has(element))
    }

    matches.push(Match { key, value, gap })
  }

  matches.sort_by_int(found => found.gap.size)
  matches
}

fn time_near(map: SetTrie<Text, Int>, goal: Goal, queries: [List<Text>]) {
  for allowance in 1..=2 {
    time_each("{goal} within {allowance}", queries, (query, edit checksum) => {
      for found in search_near(map, goal, query, allowance) { checksum.add_match(found) }
    })

    time_each("  by a scan", queries, (query, edit checksum) => {
      for found in scan_near(map, goal, query, allowance) { checksum.add_match(found) }
    })
  }

  time_nearest("the nearest ten", map, goal, queries, 10)
  time_nearest("all, for 5 queries", map, goal, queries[..5], map.size)
}

fn time_nearest(
  label: Str,
  map: SetTrie<Text, Int>,
  goal: Goal,
  queries: [List<Text>],
  count: Int,
) {
  time_each(label, queries, (query, edit checksum) => {
    var search = search_near(map, goal, query, Int.max_value())
    for _ in 0..count { checksum.add_match(search.next() else break) }
  })
}

fn find_near_recipes() {
  Console.print("The same recipes, for 100 pantries of 10 to 20, and 100 lists of 5 leftovers")
  var book = Cookbook.new()
  pantries = book.draw(100, 10, 20)
  leftovers = book.draw(100, 5, 5)

  map = store(book.recipes)
  time_near(map, :subsets, pantries)
  time_near(map, :supersets, leftovers)
}

fn rename_ingredients() {
  Console.print("The same recipes, with ingredients renamed. A rename's checksum counts its keys")
  var book = Cookbook.new()
  pantries = book.draw(1000, 30, 150)
  leftovers = book.draw(1000, 1, 3)

  var map = store(book.recipes)
  for nth in [5000, 500, 50, 1] {
    name = book.nth_by_use(nth)
    timed("number {nth} by use", () => map.rename(name, "new {name}") catch _ {
      panic("the name is new")
    })
  }

  // These should take no longer than they do in the recipe finder.
  name = book.nth_by_use(1)
  search(map, pantries.map(key => renamed(key, name)), leftovers.map(key => renamed(key, name)))
}

fn renamed(key: [Text], name: Str) -> List<Text> {
  key.map(element => if element == name { "new {name}" } else { element })
}

fn learn_conflicts() {
  Console.print("100,000 conflicts of 3 to 20 integers, out of 2,000")
  var rng = random.new(2)
  skewed = Skewed.new(edit rng, 2000)
  conflicts = sets(edit rng, 100_000, 3, 20, (edit from) => {
    if from.chance(0.5) { from.below(2000) } else { skewed.draw(edit from) }
  })

  var map = SetTrie<Int, Int>.new()
  timed("learn each conflict", () => {
    for value, conflict in conflicts {
      if map.has_subset_of(conflict) { continue }
      for key in map.supersets_of(conflict).map(entry => entry.key.list()) { map.remove(key) }
      map.put(conflict, value)
    }

    map.size
  })
}

fn search_dense_family() {
  Console.print("200,000 keys of 10 to 30 integers, out of 40")
  var rng = random.new(3)
  keys = sets(edit rng, 200_000, 10, 30, (edit from) => from.below(40))
  large = sets(edit rng, 2000, 20, 30, (edit from) => from.below(40))
  small = sets(edit rng, 2000, 10, 20, (edit from) => from.below(40))

  search(store(keys), large, small)
}

fn main() {
  jobs = Env.args()
  if jobs.is_empty() or jobs.any(job => job == "recipes") { find_recipes() }
  if jobs.is_empty() or jobs.any(job => job == "near") { find_near_recipes() }
  if jobs.is_empty() or jobs.any(job => job == "rename") { rename_ingredients() }
  if jobs.is_empty() or jobs.any(job => job == "solver") { learn_conflicts() }
  if jobs.is_empty() or jobs.any(job => job == "dense") { search_dense_family() }
}
