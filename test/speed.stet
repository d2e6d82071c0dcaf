// Times `minimal` and `maximal` on keys of every density, beside storing those keys. They take a
// few times as long at most, and would take a hundred times if they compared most of the pairs.
import random
import ../settrie { SetTrie }

const key_count = 20_000

data TooSlow { shared: Size, others: Size, shares: [F64; 2], storing: Duration, matching: Duration }

fn time_of(work: fn()) -> Duration {
  start = Clock.monotonic()
  work()
  Clock.monotonic() - start
}

// The keys have some elements in common, and each has a share of the others. With two shares, there
// are two kinds of key in one map.
fn try_family(shared: Size, others: Size, shares: [F64; 2]) {
  var rng = random.new(shared + others), map = SetTrie<Int, ()>.new()
  all = List.filled_by(shared + others, n => n)
  storing = time_of(() => {
    for n in 0..key_count {
      map.put(all.filter(element => element < shared or rng.chance(shares[n % 2])), ())
    }
  })

  matching = time_of(() => { _ = (map.minimal(), map.maximal()) })

  // The extra second allows for a busy machine.
  if matching > storing * 15 + 1s { fail TooSlow { shared, others, shares, storing, matching } }
}

fn main() {
  for (shared, others) in [(0, 30), (0, 200), (130, 30), (130, 200)] {
    for share in [0.03, 0.2, 0.5, 0.9, 0.98] { try_family(shared, others, [share, share]) }
    try_family(shared, others, [0.3, 0.98])
  }
}
