// Records which leaves may have each rare element, so that a search for supersets can pass the
// others by unopened. It never misses one that does, but may name one that doesn't.

import ./keys { Ids, Span, common_count }

// Ids that differ by a multiple of this share a word, which bounds the memory for each leaf.
const most_words = 8192

// A longer key isn't recorded id by id, since that would make its leaf slow to divide.
const longest_key = 256
const word_for_long_keys = 0

// Nothing reads this one. Writing to it is faster than a branch that tells which ids are common.
const word_for_common_ids = 1

// A tile is for 64 leaves. It has a word for each id, with a bit for each of those leaves. Words
// past its end count as zeros.
pub type Presence { tiles: List<List<u64>> = [] }

pub fn Presence.new() -> Presence { Presence {} }

inline fn word_for(id: Int) -> Int {
  word_for_common_ids + Int(id >= common_count) * (1 + ((id - common_count) & (most_words - 1)))
}

inline fn each_word(key: Span, ids: Ids, visit: fn(Int)) {
  if key.size > longest_key { return visit(word_for_long_keys) }
  ids.each(key, id => visit(word_for(id)))
}

pub fn Presence.add(edit self, leaf: Size, key: Span, ids: Ids) {
  while @tiles.size <= leaf / 64 { @tiles.push([]) }
  edit tile = @tiles[leaf / 64]
  bit = u64(1) << (leaf % 64)
  each_word(key, ids, word => {
    if word >= tile.size { tile.grow_to(word + 1, 0) }
    tile[word] |= bit
  })
}

// Takes back what `add` recorded. The leaf's other keys then have to be added again.
pub fn Presence.erase(edit self, leaf: Size, key: Span, ids: Ids) {
  edit tile = @tiles[leaf / 64]
  bit = u64(1) << (leaf % 64)
  each_word(key, ids, word => { tile[word] &= ~bit })
}

// Returns a bit for each leaf that may have all of these ids. It may leave off words of zeros.
pub fn Presence.leaves_with_all(self, ids: [Int]) -> List<u64> {
  var leaves = List.filled(@tiles.size, u64.max_value())
  for id in ids {
    if id < common_count { continue }
    word = word_for(id)
    var any_left: u64 = 0
    for at, edit bits in leaves {
      bits &= @tiles[at].get(word) else 0
      any_left |= bits
    }

    if any_left == 0 { break }
  }

  for at, edit bits in leaves { bits |= @tiles[at].get(word_for_long_keys) else 0 }
  leaves
}

// These definitions are for claims, and are never compiled.

pub spec fn Presence.has(self, leaf: Size, key: [Int]) -> Bool {
  every id in key {
    id < common_count
      or @has_bit(leaf, if key.size > longest_key { word_for_long_keys } else { word_for(id) })
  }
}

spec fn Presence.has_bit(self, leaf: Size, word: Int) -> Bool {
  leaf / 64 < @tiles.size and ((@tiles[leaf / 64].get(word) else 0) >> (leaf % 64)) & 1 == 1
}
