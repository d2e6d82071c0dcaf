test "a set has just the numbers that were added, and none past its room" (added: List<u8>) {
  var words = with_room_for(added.max() else 0)
  for number in added { add(edit words, number) }
  for number in 0..400 {
    expect has(words, number) == added.any(other => other == number)
  }
}
