// Times `minimal` and `maximal` on keys of every density, beside storing those keys. They take a
// few times as long at most, and would take a hundred times if they compared most of the pairs.
// It also times renames of an element that few keys have, which are far quicker than the storing.
import random
import ../settrie { SetTrie }
import ../tests/helpers { numbers }

const key_count = 20_000

// The keys have `shared` elements in common, and each has a share of the others. With two shares,
// there are two kinds of key in one map.
data Shape { shared: Size, others: Size, shares: [F64; 2] }

data SlowExtremes { shape: Shape, storing: Duration, matching: Duration }
data SlowRename { shape: Shape, storing: Duration, renaming: Duration }

fn time_of(work: fn()) -> Duration {
  start = Clock.monotonic()
  work()
  Clock.monotonic() - start
}

fn time_extremes(map: SetTrie<Int, ()>) -> Duration {
  time_of(() => { _ = (map.minimal(), map.maximal()) })
}

// The element is -1. The quickest of several renames is taken, since a busy machine can hold up any
// one of them.
fn time_rename(edit map: SetTrie<Int, ()>) -> Duration {
  var times = List<Duration>()
  for n in 1..=20 {
    start = Clock.monotonic()
    map.rename(-n, -n - 1)
    times.push(Clock.monotonic() - start)
  }

  times.min() else panic("there were renames")
}

fn try_shape(shape: Shape) {
  Shape { shared, others, shares } = shape
  var rng = random.new(shared + others), map = SetTrie<Int, ()>.new()
  all = numbers(shared + others)
  storing = time_of(() => {
    for n in 0..key_count {
      map.put(all.filter(element => element < shared or rng.chance(shares[n % 2])), ())
    }
  })

  // The extra second allows for a busy machine.
  matching = time_extremes(map)
  if matching > storing * 15 + 1s { fail SlowExtremes { shape, storing, matching } }

  for _ in 0..5 { map.put(all.filter(_ => rng.chance(shares[0])) + [-1], ()) }
  renaming = time_rename(edit map)
  if renaming > storing / 10 { fail SlowRename { shape, storing, renaming } }
}

fn main() {
  for (shared, others) in [(0, 30), (0, 200), (130, 30), (130, 200)] {
    for share in [0.03, 0.2, 0.5, 0.9, 0.98] {
      try_shape(Shape { shared, others, shares: [share, share] })
    }

    try_shape(Shape { shared, others, shares: [0.3, 0.98] })
  }
}
