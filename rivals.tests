test "an address gives back its leaf and its row" (leaf: u32) {
  row = each(0, 1, capacity - 1)
  address = Address.new(leaf, row)
  expect address.leaf() == leaf and address.row() == row
}
