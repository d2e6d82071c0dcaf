// Sets of small numbers, as lists of words. Each word has a bit for each of 64 numbers, and the
// words past the end of the list count as zeros.

import ./loops { with_bit_if }

// Returns an empty set that has room for the numbers up to `largest`.
internal inline fn with_room_for(largest: Size) -> List<u64> {
  claim result.size == largest / 64 + 1 and every number: Size { not is_in_words(result, number) }

  List.filled(largest / 64 + 1, 0)
}

internal inline fn has(words: [u64], number: Size) -> Bool {
  claim result == is_in_words(words, number)

  ((words.get(number / 64) else 0) >> (number % 64)) & 1 == 1
}

// The set has to have room for the number.
internal inline fn add(edit words: [u64], number: Size) {
  claim every other: Size {
    is_in_words(words, other) == (other == number or is_in_words(old words, other))
  }

  words[number / 64] = with_bit_if(words[number / 64], number % 64, true)
}

// These definitions are for claims, and are never compiled.

internal spec fn is_in_words(words: [u64], number: Int) -> Bool {
  number >= 0 and has_bit(word_in(words, number / 64), number % 64)
}

internal spec fn word_in(words: [u64], at: Int) -> u64 {
  if 0 <= at < words.size { words[at] } else { 0 }
}
