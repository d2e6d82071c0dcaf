// Times `minimal` and `maximal` on keys of every density, beside storing those keys. They take a
// few times as long at most, and would take a hundred times if they compared most of the pairs.
// It also times renames of an element that few keys have, which are far quicker than the storing.
import random
import ../settrie { SetTrie }

const key_count = 20_000

data TooSlow { shared: Size, others: Size, shares: [F64; 2], storing: Duration, matching: Duration }

data SlowRename {
  shared: Size,
  others: Size,
  shares: [F64; 2],
  storing: Duration,
  renaming: Duration,
}

fn time_of(work: fn()) -> Duration {
  start = Clock.monotonic()
  work()
  Clock.monotonic() - start
}

// The keys have some elements in common, and each has a share of the others. With two shares, there
// are two kinds of key in one map.
fn try_family(shared: Size, others: Size, shares: [F64; 2]) {
  var rng = random.new(shared + others), map = SetTrie<Int, ()>.new()
  all = List.filled_by(shared + others, n => n)
  storing = time_of(() => {
    for n in 0..key_count {
      map.put(all.filter(element => element < shared or rng.chance(shares[n % 2])), ())
    }
  })

  matching = time_of(() => { _ = (map.minimal(), map.maximal()) })

  // The extra second allows for a busy machine.
  if matching > storing * 15 + 1s { fail TooSlow { shared, others, shares, storing, matching } }

  // The quickest of several is taken, since a busy machine can hold up any one of them.
  for _ in 0..5 { map.put(all.filter(_ => rng.chance(shares[0])) + [-1], ()) }
  var renaming = storing
  for n in 1..=20 {
    start = Clock.monotonic()
    map.rename(-n, -n - 1)
    renaming = min(renaming, Clock.monotonic() - start)
  }

  if renaming > storing / 10 {
    fail SlowRename { shared, others, shares, storing, renaming }
  }
}

fn main() {
  for (shared, others) in [(0, 30), (0, 200), (130, 30), (130, 200)] {
    for share in [0.03, 0.2, 0.5, 0.9, 0.98] { try_family(shared, others, [share, share]) }
    try_family(shared, others, [0.3, 0.98])
  }
}
