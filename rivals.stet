// The keys as `minimal` and `maximal` see them, and the judge of whether one is inside another.

import ./keys { Ids, Signature, Span, common_of, rare_of, signatures_tell }
import ./leaf { capacity }
import ./order { are_ranks, is_key }
import ./sets { is_subset }

// A key's leaf, and its row there. They share a word, since keys are sorted and are read at random.
pub type Address { packed: Size }

pub inline fn Address.new(leaf: Size, row: Size) -> Address {
  claim if row < capacity { result.leaf() == leaf and result.row() == row }

  Address { packed: leaf * capacity + row }
}

pub inline fn Address.leaf(self) -> Size { @packed / capacity }
pub inline fn Address.row(self) -> Size { @packed % capacity }

// A key, with its signature, and the place in the trie that it stands for.
pub data Key { span: Span, common: u64, rare: u64, address: Address }

// Adds a key's ids to a list, and returns the key.
internal inline fn Key.add_to(edit ids: Ids, key: [Int], address: Address) -> Key {
  Signature { common, rare, .. } = Signature.of(key)
  Key { span: ids.add(key), common, rare, address }
}

// Some keys, with the list that holds their ids, and those ids' ranks.
pub data Roster { keys: List<Key>, ids: read Ids, ranks: [Int] }

// Has the last word on a pair of keys whose masks allow one to beat the other. A key's number is
// its place in `keys`. It borrows a roster's three parts one by one, since it reads them so often.
pub data Judge {
  keys: [Key],
  ids: read Ids,
  ranks: [Int],
  is_for_minimal: Bool,  // If so the inner key wins, and otherwise the outer one does.
  trusts_masks: Bool,
}

pub inline fn Judge.confirms(self, loser: Size, winner: Size) -> Bool {
  claim if @is_valid() { result == @accepts(loser, winner) }

  if @trusts_masks { return true }
  if @is_for_minimal {
    @is_inside(@keys[winner], @keys[loser])
  } else {
    @is_inside(@keys[loser], @keys[winner])
  }
}

fn Judge.is_inside(self, inner: Key, outer: Key) -> Bool {
  spec is_valid =
    are_ranks(@ranks) and inner.is_valid(@ids, @ranks) and outer.is_valid(@ids, @ranks)

  claim if is_valid { result == is_subset(inner.span.ids, outer.span.ids) }

  proof if is_valid { signatures_tell(inner.span.ids, outer.span.ids) }
  if (inner.common & ~outer.common) | (inner.rare & ~outer.rare) != 0 { return false }

  @ids.has_all(outer.span, inner.span.size, inner.span.ids, @ranks, depth => {
    id = @ids.at(inner.span.start + depth)
    (id, @ranks[id])
  })
}

// These definitions are for claims, and are never compiled.

internal spec fn Key.is_valid(self, ids: Ids, ranks: [Int]) -> Bool {
  ids.holds(@span)
    and is_key(@span.ids, ranks)
    and @common == common_of(@span.ids)
    and @rare == rare_of(@span.ids)
}

internal spec fn Key.is_at(self, leaf: Int, row: Int) -> Bool {
  @address.leaf() == leaf and @address.row() == row
}

internal spec fn Roster.is_valid(self) -> Bool {
  are_ranks(@ranks) and every key in @keys { key.is_valid(@ids, @ranks) }
}

internal spec fn Judge.is_valid(self) -> Bool {
  are_ranks(@ranks) and every key in @keys { key.is_valid(@ids, @ranks) }
}

internal spec fn Judge.accepts(self, loser: Int, winner: Int) -> Bool {
  opaque

  @trusts_masks
    or if @is_for_minimal {
      lies_inside(@keys, winner, loser)
    } else {
      lies_inside(@keys, loser, winner)
    }
}

internal spec fn lies_inside(keys: [Key], inner: Int, outer: Int) -> Bool {
  0 <= inner < keys.size
    and 0 <= outer < keys.size
    and is_subset(keys[inner].span.ids, keys[outer].span.ids)
}
