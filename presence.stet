// Records which leaves may have each rare element, so that a search for supersets can pass the
// others by unopened. It never misses one that does, but may name one that doesn't.

import ./bit_sets { is_in_words, word_in }
import ./keys { Ids, Span, common_count }

// Ids that differ by a multiple of this share a word, which bounds the memory for each leaf.
const most_words = 8192

// A longer key isn't recorded id by id, since that would make its leaf slow to divide.
const longest_key = 256
const word_for_long_keys = 0

// Nothing reads this one. Writing to it is faster than a branch that tells which ids are common.
const word_for_common_ids = 1

// A tile is for 64 leaves. It has a word for each id, with a bit for each of those leaves. Words
// past its end count as zeros.
pub type Presence { tiles: List<List<u64>> = [] }

pub fn Presence.new() -> Presence {
  claim result.is_within(0)

  Presence {}
}

inline fn word_for(id: Int) -> Int {
  claim result == word_of(id)

  word_for_common_ids + Int(id >= common_count) * (1 + ((id - common_count) & (most_words - 1)))
}

inline fn each_word(key: Span, ids: Ids, visit: fn(Int)) {
  if key.size > longest_key { return visit(word_for_long_keys) }
  ids.each(key, (_, id) => visit(word_for(id)))
}

internal fn Presence.add(edit self, leaf: Size, key: Span, ids: Ids) {
  proved require ids.holds(key)
  claim @records(leaf, key.ids) and @keeps_marks_of(old self, -1)
  claim (old self).keeps_marks_of(self, leaf)

  while @tiles.size <= leaf / 64 { @tiles.push([]) }
  edit tile = @tiles[leaf / 64]
  bit = u64(1) << (leaf % 64)
  spec was = tile
  each_word(key, ids, word => {
    invariant differs_only_at(tile, was, leaf % 64)
    invariant every at, bits in was {
      has_bit(word_in(tile, at), leaf % 64) or not has_bit(bits, leaf % 64)
    }

    if word >= tile.size { tile.grow_to(word + 1, 0) }
    tile[word] |= bit
  })
}

// Takes back what `add` recorded. The leaf's other keys then have to be added again.
internal fn Presence.erase(edit self, leaf: Size, key: Span, ids: Ids) {
  proved require ids.holds(key) and key.size > 0 and @has_room_for(leaf, key.ids)
  claim @keeps_marks_of(old self, leaf) and (old self).keeps_marks_of(self, leaf)
  claim @has_room_of(old self)

  edit tile = @tiles[leaf / 64]
  bit = u64(1) << (leaf % 64)
  spec was = tile
  each_word(key, ids, word => {
    invariant tile.size == was.size and differs_only_at(tile, was, leaf % 64)

    tile[word] &= ~bit
  })
}

// Returns a bit for each leaf that may have all of these ids. It may leave off words of zeros.
pub fn Presence.leaves_with_all(self, ids: [Int]) -> List<u64> {
  claim every leaf: Size {
    if every id in ids { @may_have(leaf, id) } and any id in ids { id >= common_count } {
      is_in_words(result, leaf)
    }
  }

  claim every leaf: Size {
    if is_in_words(result, leaf) and any id in ids { id >= common_count } { @is_marked(leaf) }
  }

  var leaves = List.filled(@tiles.size, u64.max_value())
  for n, id in ids {
    invariant leaves.size == @tiles.size
    invariant every at, bits in leaves {
      every bit in 0..64 { has_bit(bits, bit) == has_all(@tiles[at], ids[..n], bit) }
    }

    if id < common_count { continue }
    word = word_for(id)
    var any_left: u64 = 0
    for at, edit bits in leaves {
      invariant every tile, left in leaves {
        every bit in 0..64 {
          has_bit(left, bit) == has_all(@tiles[tile], ids[..n + Int(tile < at)], bit)
        }
      }

      invariant any_left != 0 or every tile in 0..at { leaves[tile] == 0 }

      bits &= @tiles[at].get(word) else 0
      any_left |= bits
    }

    if any_left == 0 { break }
  }

  for at, edit bits in leaves {
    invariant every tile, left in leaves {
      every bit in 0..64 {
        has_bit(left, bit)
          == (has_all(@tiles[tile], ids, bit)
            or (tile < at and has_bit(word_in(@tiles[tile], word_for_long_keys), bit)))
      }
    }

    bits |= @tiles[at].get(word_for_long_keys) else 0
  }

  leaves
}

// These definitions are for claims, and are never compiled.

// `add` has been called for this key, and nothing has erased it.
internal spec fn Presence.records(self, leaf: Int, key: [Int]) -> Bool {
  every at in 0..key.size { @marks(leaf, word_at(key, at)) }
}

internal spec fn Presence.has_room_for(self, leaf: Int, key: [Int]) -> Bool {
  0 <= leaf / 64 < @tiles.size
    and every at in 0..key.size { word_at(key, at) < @tiles[leaf / 64].size }
}

internal spec fn Presence.has_room_of(self, other: Presence) -> Bool {
  @tiles.size == other.tiles.size and every at, tile in @tiles { tile.size == other.tiles[at].size }
}

internal spec fn Presence.may_have(self, leaf: Int, id: Int) -> Bool {
  id < common_count or @marks(leaf, word_of(id)) or @marks(leaf, word_for_long_keys)
}

// It has every mark that the other has, except perhaps for one leaf's.
internal spec fn Presence.keeps_marks_of(self, other: Presence, except_for: Int) -> Bool {
  every leaf: Size {
    every word: Size {
      leaf == except_for or @marks(leaf, word) or not other.marks(leaf, word)
    }
  }
}

// Only the leaves below `count` have marks.
internal spec fn Presence.is_within(self, count: Int) -> Bool {
  every leaf: Size { leaf < count or not @is_marked(leaf) }
}

internal spec fn Presence.is_marked(self, leaf: Int) -> Bool {
  any word: Size { @marks(leaf, word) }
}

spec fn Presence.marks(self, leaf: Int, word: Int) -> Bool {
  leaf >= 0 and leaf / 64 < @tiles.size and has_bit(word_in(@tiles[leaf / 64], word), leaf % 64)
}

spec fn word_of(id: Int) -> Int {
  if id < common_count {
    word_for_common_ids
  } else {
    word_for_common_ids + 1 + (id - common_count) % most_words
  }
}

// The word that stands for one of a key's ids.
spec fn word_at(key: [Int], at: Int) -> Int {
  if key.size <= longest_key and 0 <= at < key.size { word_of(key[at]) } else { word_for_long_keys }
}

spec fn has_all(tile: [u64], ids: [Int], bit: Int) -> Bool {
  every id in ids {
    id < common_count or has_bit(word_in(tile, word_of(id)), bit)
  }
}

spec fn differs_only_at(tile: [u64], was: [u64], bit: Int) -> Bool {
  was.size <= tile.size and every at, word in tile {
    every other in 0..64 {
      other == bit or has_bit(word, other) == has_bit(word_in(was, at), other)
    }
  }
}
