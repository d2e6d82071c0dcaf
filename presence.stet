// Records which leaves may have each rare element, so that a search for supersets can pass the
// others by unopened. It never misses one that does, but may name one that doesn't.

import ./keys { Ids, Span, common_count }

// Ids that differ by a multiple of this share a line, which bounds the memory for each leaf.
const most_lines = 8192

// A longer key isn't recorded id by id, since that would make its leaf slow to divide.
const longest_key = 256

const line_for_long_keys = 0

// Nothing reads this one. Writing to it is faster than a branch that tells which ids are common.
const line_for_common_ids = 1

// Each line is `stride` words long, and has a bit for each leaf.
pub type Presence { words: List<u64> = [], stride: Size = 0, line_count: Size = 2 }

pub fn Presence.new() -> Presence { Presence {} }

inline fn line_of(id: Int) -> Int {
  line_for_common_ids + Int(id >= common_count) * (1 + ((id - common_count) & (most_lines - 1)))
}

inline fn each_line(key: Span, ids: Ids, visit: fn(Int)) {
  if key.size > longest_key { return visit(line_for_long_keys) }
  ids.each(key, id => visit(line_of(id)))
}

// There has to be room for the leaf.
pub fn Presence.add(edit self, leaf: Size, key: Span, ids: Ids) {
  each_line(key, ids, line => {
    if line >= @line_count {
      @line_count = line + 1
      @words.grow_to(@line_count * @stride, 0)
    }

    @words[line * @stride + leaf / 64] |= u64(1) << (leaf % 64)
  })
}

// Takes back what `add` recorded. The leaf's other keys then have to be added again.
pub fn Presence.erase(edit self, leaf: Size, key: Span, ids: Ids) {
  each_line(key, ids, line => {
    @words[line * @stride + leaf / 64] &= ~(u64(1) << (leaf % 64))
  })
}

pub fn Presence.make_room(edit self, leaf_count: Size) {
  least = leaf_count.ceil_div(64)
  if least <= @stride { return }

  // With an odd stride, one leaf's words don't compete for the same few places in the cache.
  stride = max(least, @stride * 3 / 2) | 1
  var words = List<u64>.filled(@line_count * stride, 0)
  for line in 0..@line_count { words.chunk(line, stride)[..@stride].copy_from(@line(line)) }
  @words = words
  @stride = stride
}

fn Presence.line(self, line: Int) -> [u64] { @words.chunk(line, @stride) }

// Returns a bit for each leaf that may have all of these ids.
pub simd fn Presence.leaves_with_all(self, ids: [Int]) -> List<u64> {
  var leaves = List.filled(@stride, u64.max_value())
  for id in ids {
    if id < common_count { continue }
    if line_of(id) >= @line_count {
      leaves.fill(0)
      break
    }

    line = @line(line_of(id))
    for at in 0..line.size { leaves[at] &= line[at] }
  }

  long = @line(line_for_long_keys)
  for at in 0..long.size { leaves[at] |= long[at] }
  leaves
}

// This definition is for claims, and is never compiled.

pub spec fn Presence.has(self, leaf: Size, key: [Int]) -> Bool {
  lines = if key.size > longest_key {
    [line_for_long_keys].list()
  } else {
    key.filter(id => id >= common_count).map(id => line_of(id))
  }

  @words.size == @line_count * @stride and leaf / 64 < @stride and every line in lines {
    line < @line_count and (@line(line)[leaf / 64] >> (leaf % 64)) & 1 == 1
  }
}
