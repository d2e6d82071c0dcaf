import random
import ./keys { Ids }
import ./rivals { Address, Key }

// Each bit is set with a chance of one half, one quarter or one eighth.
fn random_mask(edit rng: random.Rng, halvings: Int, bits: Int) -> u64 {
  var mask = u64.max_value() >> (64 - bits)
  for _ in 0..halvings { mask &= rng.next() }
  mask
}

// With these keys, the judge turns down nearly half of the pairs.
fn key_for(n: Int) -> List<Int> { [[0].list(), [1], [0, 1]][n % 3] }

fn confirms(seeker: Size, candidate: Size) -> Bool {
  key_for(candidate).all(id => key_for(seeker).has(id))
}

fn expect_as_plain(seed: u64, seeker_count: Size, candidate_count: Size, halvings: Int, bits: Int) {
  var rng = random.new(seed)
  masks = List.filled_by(candidate_count, _ => random_mask(edit rng, halvings, bits))
  numbers = List.filled_by(candidate_count, n => Size(n * 2))
  seekers = List.filled_by(seeker_count, number => {
    Seeker {
      mask: random_mask(edit rng, 1, bits),
      number,
      limit: rng.below(candidate_count * 3 + 1),
    }
  })

  expected = seekers.filter(seeker => {
    numbers.any(
      n => n < seeker.limit and masks[n / 2] & seeker.mask == 0 and confirms(seeker.number, n)
    )
  })

  var ids = Ids.new()
  kinds = List.filled_by(3, n => Key.add_to(edit ids, key_for(n), Address.new(0, 0)))
  keys = List.filled_by(max(seeker_count, candidate_count * 2), n => kinds[n % 3])
  ranks = [1, 2]
  judge = Judge { keys, ids, ranks, is_for_minimal: true, trusts_masks: false }
  found = matched(seekers, Candidates { masks, numbers }, judge)
  expect found.sorted() == expected.map(seeker => seeker.number)
}

test "it finds what trying every pair does" (seed: u64, seekers: u8, candidates: u8, shape: u8) {
  expect_as_plain(seed, seekers, Int(candidates) * 2, 1 + shape % 3, 1 + shape % 64)
}

test "it does so over several rounds, and with enough pairs for threads" {
  expect_as_plain(1, 2100, 2200, 1, 26)
  expect_as_plain(2, 100, 9000, 1, 32)
}
