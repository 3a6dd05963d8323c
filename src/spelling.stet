// Spells out a text's words, once each, coding every letter by the one before it.
//
// A letter is a byte, or a whole character from the page of 256 code points that the text uses
// most. So a letter of Russian or Hindi has as much context as one of English.

import masks
import ./bits { Corrupt, Reader, Writer }
import ./symbols { Symbol }
import ./tokens { Tokenized, max_word_size }

// The symbols are the 256 bytes, the page's characters, and these two, which end a word.
const first_in_page = 256
const spaced_end = u16(512)
const glued_end = u16(513)

// A code point without its last eight bits. Those below `first_wide_page` take two bytes in UTF-8,
// and the others three.
type Page = Int where 0 <= it < 256
const first_wide_page = 8

// Rarer letters share a code, since their own would take more room than it saves.
const least_for_context = 64

pub fn put(edit writer: Writer, text: Tokenized) {
  page = main_page(text)
  writer.put_size(page else 0)
  symbols.put(edit writer, letters_of(text, page), (letter, count) => {
    if count >= least_for_context { letter } else { -1 }
  })
}

// Returns the page that a third or more of the words begin in, going by a sample.
fn main_page(text: Tokenized) -> Page? {
  var counts = [u8(0); 256], best: Page = 0, sampled = 0
  for i in 0..text.words.size by text.words.size / 64 + 1 {
    (lead, second) = (text.padded[text.words[i].start()], text.padded[text.words[i].start() + 1])
    sampled += 1
    page = match lead {
      0xc0..=0xdf => Int(lead & 0x1f) >> 2
      0xe0..=0xef => (Int(lead & 0xf) << 4) | (Int(second & 0x3f) >> 2)
      else => continue
    }

    counts[page] += 1
    if counts[page] > counts[best] { best = page }
  }

  if 3 * Int(counts[best]) > sampled { best } else { none }
}

simd fn letters_of(text: Tokenized, page: Page?) -> List<Symbol> {
  most = text.words.sum(word => word.size() + 1)
  var letters: List<Symbol> = List.filled(most + max_word_size + 1, 0), at = 0
  for word in text.words {
    bytes = text.padded[word.start()..word.start() + max_word_size]
    edit own = letters[at..at + max_word_size + 1]
    in_page = match page {
      none => none
      some(narrow) if narrow < first_wide_page =>
        narrow_letters(bytes, word.size(), narrow, edit own)
      some(wide) => wide_letters(bytes[..word.size()], wide, edit own)
    }

    if in_page is none {
      for k in 0..max_word_size { own[k] = bytes[k] }
    }

    size = in_page else word.size()
    own[size] = glued_end - u16(text.is_spaced(word))
    at += size + 1
  }

  letters.truncate(at)
  letters
}

// These two return how many letters they stored, or none if any of the word is outside the page.
inline fn narrow_letters(bytes: [u8], size: Size, page: Page, edit letters: [Symbol]) -> Size? {
  require bytes.size == max_word_size, size <= max_word_size, letters.size > max_word_size

  var pairs = [u16(0); 16]
  for k in 0..16 { pairs[k] = bytes.load_le16(2 * k) }
  for k in 0..16 {
    letters[k] = first_in_page | ((pairs[k] & 3) << 6) | ((pairs[k] >> 8) & 0x3f)
  }

  pattern = u16(character(page, 0) & 0xffff)
  outside = Int(masks.bitmask_x16(k => pairs[k] & 0xc0fc != pattern))
  if (outside & ((1 << (size / 2)) - 1)) | (size & 1) == 0 { size / 2 } else { none }
}

inline fn wide_letters(bytes: [u8], page: Page, edit letters: [Symbol]) -> Size? {
  var outside = u32(bytes.size % 3)
  for k in 0..bytes.size / 3 {
    (first_two, last) = (bytes.load_le16(3 * k), u16(bytes[3 * k + 2]))
    outside |= ((u32(first_two) | (u32(last) << 16)) & 0xc0_fcff) ^ character(page, 0)
    letters[k] = first_in_page | ((first_two >> 2) & 0xc0) | (last & 0x3f)
  }

  if outside == 0 { bytes.size / 3 } else { none }
}

// Returns a character's UTF-8, with the first byte lowest.
inline fn character(page: Page, low: u8) -> u32 {
  point = (u32(page) << 8) | u32(low)
  if page < first_wide_page {
    0x80c0 | (point >> 6) | ((point & 0x3f) << 8)
  } else {
    0x80_80e0 | (point >> 12) | (((point >> 6) & 0x3f) << 8) | ((point & 0x3f) << 16)
  }
}

// A word's place in `Spelled.bytes`. A spaced word is followed by its space, and its size counts
// it.
pub data Piece { start: u32, size: u16, starts_spaced: Bool, ends_spaced: Bool }

pub data Spelled { bytes: List<u8>, pieces: List<Piece> }

// It's among that many bytes, and has any space that it's said to end with.
pub spec fn Piece.lies_within(self, size: Int) -> Bool {
  @start + @size <= size and @size >= Int(@ends_spaced)
}

pub spec fn Spelled.is_sound(self) -> Bool {
  every piece in @pieces { piece.lies_within(@bytes.size) }
}

// The most letters that a text's words can have, with their ends.
pub const max_letters = 2 * tokens.max_text_size

// What a symbol adds to the bytes, and whether it ends a word.
data Letter { bytes: u32, size: u8, is_end: Bool, is_spaced: Bool }

// Fails if there are more than `most` letters.
pub simd fn get(edit reader: Reader, most: Size) -> Spelled fails Corrupt {
  require most <= max_letters
  claim never panics
  claim if succeeds { reader.is_past(old reader) }
  claim if succeeds {
    result.is_sound() and result.pieces.size <= most and result.bytes.size <= 3 * most
  }

  page: Page = reader.get_size(255)
  letters = symbols.get(edit reader, most)

  var meanings =
    [Letter { bytes: 0, size: 0, is_end: true, is_spaced: false }; symbols.alphabet_size]
  meanings[spaced_end] = Letter { bytes: ' ', size: 1, is_end: true, is_spaced: true }
  width: u8 = if page < first_wide_page { 2 } else { 3 }
  for low in 0..256 {
    invariant every k in 0..low {
      is_meaning(meanings[k], k, width)
        and is_meaning(meanings[first_in_page + k], first_in_page + k, width)
    }

    invariant is_meaning(meanings[spaced_end], spaced_end, width)
      and is_meaning(meanings[glued_end], glued_end, width)

    meanings[low] = Letter { bytes: u32(low), size: 1, is_end: false, is_spaced: false }
    meanings[first_in_page + low] = Letter {
      ..meanings[low],
      bytes: character(page, u8(low)),
      size: width,
    }
  }

  prove every k in 0..symbols.alphabet_size { is_meaning(meanings[k], k, width) } by {
    if first_in_page <= k < spaced_end {
      prove is_meaning(meanings[first_in_page + (k - first_in_page)], k, width)
    }
  }

  var word_count = u32(0), in_page = u32(0)
  for i, letter in letters {
    invariant word_count == count_ends(letters[..i]) and in_page == count_in_page(letters[..i])

    word_count += u32(letter >= spaced_end)
    in_page += u32(letter >> 8 == 1)
  }

  // Every letter's end is stored as its word's, and all but the last are written over.
  var bytes = List.filled(letters.size + Int(in_page) * (width - 1) + 4, u8(0)), at = 0
  var ends = List.filled(Int(word_count) + 1, u32(0)), done = 0
  for i, letter in letters {
    invariant done == count_ends(letters[..i]) and ends.size == word_count + 1
    invariant 0
      <= at
      <= i + if width == 2 { count_in_page(letters[..i]) } else { 2 * count_in_page(letters[..i]) }
    invariant every k in 0..done { end_before(ends, k) + ends[k] % 2 <= ends[k] / 2 <= at }

    prove count_ends(letters[..i + 1]) <= word_count and count_in_page(letters[..i + 1]) <= in_page
    meaning = meanings[letter]
    bytes.store_le32(at, meaning.bytes)
    at += meaning.size
    ends[done] = u32(2 * at + Int(meaning.is_spaced))
    done += Int(meaning.is_end)
  }

  var start = u32(0)
  pieces = List.filled_by(word_count, k => {
    invariant start == end_before(ends, k)

    end = ends[k]
    size = (end >> 1) - start
    if size > max_word_size + 1 { fail Corrupt {} }
    piece = Piece { start, size: u16(size), starts_spaced: end & 1 == 1, ends_spaced: end & 1 == 1 }
    start = end >> 1
    piece
  })

  bytes.truncate(start)
  Spelled { bytes, pieces }
}

spec fn is_meaning(meaning: Letter, letter: Int, width: Int) -> Bool {
  meaning.is_end == (letter >= spaced_end)
    and Int(meaning.is_spaced) <= meaning.size <= if letter >> 8 == 1 { width } else { 1 }
}

spec fn count_ends(letters: [Symbol]) -> Int { letters.count(letter => letter >= spaced_end) }

spec fn count_in_page(letters: [Symbol]) -> Int { letters.count(letter => letter >> 8 == 1) }

spec fn end_before(ends: [u32], k: Int) -> Int {
  if 0 < k <= ends.size { ends[k - 1] / 2 } else { 0 }
}
