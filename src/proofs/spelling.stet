// Which words some letters spell.

part of spelling

// The words that have ended, and the bytes of the next.
spec data Spelling { words: List<Meaning>, rest: List<u8> }

spec fn spelled(letters: [Int], page: Page) -> Spelling {
  letter = letters.last() else return Spelling { words: [], rest: [] }
  before = spelled(letters[..letters.size - 1], page)
  if letter < spaced_end {
    return Spelling { ..before, rest: before.rest + letter_bytes(letter, page) }
  }

  is_spaced = letter == spaced_end
  Spelling {
    words: before.words
      + [Meaning { bytes: before.rest, starts_spaced: is_spaced, ends_spaced: is_spaced }],
    rest: [],
  }
}

spec fn letter_bytes(letter: Int, page: Page) -> [u8] {
  if letter == spaced_end { return [' '] }
  if not (0 <= letter < spaced_end) { return [] }
  if letter < first_in_page { return [u8(letter)] }
  lowest_bytes(character(page, u8(letter - first_in_page)))[
    ..if page < first_wide_page { 2 } else { 3 }
  ]
}

spec fn lowest_bytes(word: u32) -> [u8] { [u8.wrap(word), u8.wrap(word >> 8), u8.wrap(word >> 16)] }

spec fn are_short(words: [Meaning]) -> Bool {
  every word in words { word.bytes.size <= max_word_size }
}

// The letters are of one word, and stand for its bytes.
spec fn spell(letters: [Int], page: Page, bytes: [u8]) -> Bool {
  opaque

  letters.all(letter => letter < spaced_end)
    and letters.flat_map(letter => letter_bytes(letter, page)) == bytes
}

proof fn spell_evenly(letters: [Int], page: Page, bytes: [u8], width: Int) {
  require 1 <= width <= 3, bytes.size == width * letters.size
  require every k, letter in letters {
    letter < spaced_end and letter_bytes(letter, page) == bytes[width * k..width * k + width]
  }

  claim spell(letters, page, bytes)

  if letters.size > 0 {
    spell_evenly(letters[..letters.size - 1], page, bytes[..bytes.size - width], width)
  }
}

proof fn adds_letters(before: [Int], letters: [Int], page: Page) {
  require letters.all(letter => letter < spaced_end)

  spec earlier = spelled(before, page)
  claim spelled(before + letters, page) == Spelling {
    ..earlier,
    rest: earlier.rest + letters.flat_map(letter => letter_bytes(letter, page)),
  }

  if letters.size > 0 { adds_letters(before, letters[..letters.size - 1], page) }
}

proof fn is_narrow(pair: u16, page: Page) {
  spec low = u8(((pair & 3) << 6) | ((pair >> 8) & 0x3f))
  claim if page < first_wide_page and pair & 0xc0fc == character(page, 0) & 0xffff {
    character(page, low) == pair
  }
}

proof fn is_wide(first_two: u16, last: u8, page: Page) {
  spec all = u32(first_two) | (u32(last) << 16)
  spec low = u8(((first_two >> 2) & 0xc0) | (last & 0x3f))
  claim if page >= first_wide_page and all & 0xc0_fcff == character(page, 0) {
    character(page, low) == all
  }
}

spec fn is_meaning(meaning: Letter, letter: Int, page: Page) -> Bool {
  meaning.is_end == (letter >= spaced_end)
    and meaning.is_spaced == (letter == spaced_end)
    and Int(meaning.is_spaced)
      <= meaning.size
      <= (if letter >> 8 != 1 { 1 } else if page < first_wide_page { 2 } else { 3 })
    and lowest_bytes(meaning.bytes)[..meaning.size] == letter_bytes(letter, page)
}

spec fn count_ends(letters: [Symbol]) -> Int { letters.count(letter => letter >= spaced_end) }

spec fn count_in_page(letters: [Symbol]) -> Int { letters.count(letter => letter >> 8 == 1) }

spec fn end_before(ends: [u32], k: Int) -> Int {
  if 0 < k <= ends.size { ends[k - 1] / 2 } else { 0 }
}

// Each of the ends is twice where a word ends among the bytes, plus one if it's spaced.
spec fn are_stored(all: Spelling, bytes: [u8], ends: [u32]) -> Bool {
  ends.size == all.words.size
    and end_before(ends, ends.size) <= bytes.size
    and bytes[end_before(ends, ends.size)..] == all.rest
    and every k, word in all.words {
      end_before(ends, k) <= ends[k] / 2 <= bytes.size
        and bytes[end_before(ends, k)..ends[k] / 2] == with_space(word)
        and word.starts_spaced == (ends[k] % 2 == 1)
        and word.ends_spaced == word.starts_spaced
    }
}

proof fn stores_letter(
  letters: [Int],
  letter: Symbol,
  page: Page,
  bytes: [u8],
  earlier: [u32],
  ends: [u32],
) {
  require are_stored(spelled(letters, page), bytes, earlier)

  spec after = bytes + letter_bytes(letter, page)

  require ends.size == earlier.size + Int(letter >= spaced_end), ends[..earlier.size] == earlier
  require letter < spaced_end or ends[earlier.size] == 2 * after.size + Int(letter == spaced_end)

  claim are_stored(spelled(letters + [letter], page), after, ends)
}
