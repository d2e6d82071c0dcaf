// A map keyed by sets, which finds the stored subsets or supersets of a query.
//
// A key is given as a list of elements, whose order and repeats make no difference. An element can
// be of any type that has `<`, but passing a NaN is a panic.

pub module

import ./sets { to_set }
import ./trie { Node }

pub type SetTrie<T: Ordered + Copy + Owned, V> {
  root: Node<T, V>,
  pub readonly size: Size,  // The number of keys.
}

pub fn SetTrie.new() -> SetTrie<T, V> { SetTrie { root: Node.root(), size: 0 } }

pub fn SetTrie.is_empty(self) -> Bool { @size == 0 }

// Stores a value under a key. Returns the value that it replaces, or none if the key is new.
pub fn SetTrie.put(edit self, key: [T], take value: V) -> ignorable V? {
  replaced = @root.put(to_set(key), value)
  if replaced is none { @size += 1 }
  replaced
}

// Returns the value of exactly this key, without copying it.
pub fn SetTrie.get(self, key: [T]) -> read V? {
  from self

  @root.get(to_set(key))
}

pub fn SetTrie.has(self, key: [T]) -> Bool { @get(key) is not none }

// Removes a key and returns its value, or returns none if the key isn't in the map.
pub fn SetTrie.remove(edit self, key: [T]) -> ignorable V? {
  removed = @root.remove(to_set(key))
  if removed is not none { @size -= 1 }
  removed
}
