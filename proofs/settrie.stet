part of settrie

proof fn contents_are_held<T: Ordered + Copy + Owned, V>(map: SetTrie<T, V>) {
  claim every entry in map.contents() { map.root.holds(entry.item()) and is_set(entry.key) }
  claim every item: Item<T, V> {
    if map.root.holds(item) {
      any entry in map.contents() { identical(entry.item(), item) }
    }
  }

  search.entries_are_held(map.root)
  trie.keys_start_with_path(map.root)
  prove every item: Item<T, V> {
    if map.root.holds(item) {
      identical(map.contents()[search.position_in(map.root, item)].item(), item)
    }
  }
}
