// What the benchmarks share: a timer, and a way to draw sets.
import random

// Prints how long some work takes, and the count or the checksum that it returns.
pub fn timed<C: Shown>(label: Str, work: fn() -> C) {
  start = Clock.monotonic()
  checksum = work()
  elapsed = (Clock.monotonic() - start).float_seconds() * 1000.0
  Console.print("  {label.pad_end(24)}{elapsed.to_fixed(1).pad_start(9)} ms  ({checksum})")
}

// Each set has from `least` to `most` different elements, in the order that they were drawn.
pub fn sets<T: Key + Copy + Owned>(
  edit rng: random.Rng,
  count: Size,
  least: Size,
  most: Size,
  draw: fn(edit random.Rng) -> T,
) -> List<List<T>> {
  List.filled_by(count, _ => {
    size = least + rng.below(most - least + 1)
    var set = Set<T>()
    while set.size < size { set.add(draw(edit rng)) }
    set.keys()
  })
}
