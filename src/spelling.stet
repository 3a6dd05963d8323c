// Spells out a text's words, once each, coding every letter by the one before it.
//
// A letter is a byte, or a whole character from the page of 256 code points that the text uses
// most. So a letter of Russian or Hindi has as much context as one of English.

part proofs/spelling

import masks
import ./bits { Corrupt, Reader, Writer, size_at }
import ./symbols { Symbol, symbols_at }
import ./tokens { Meaning, Tokenized, max_word_size }

// The symbols are the 256 bytes, the page's characters, and these two, which end a word.
const first_in_page = 256
const spaced_end = u16(512)
const glued_end = u16(513)

// A code point without its last eight bits. Those below `first_wide_page` take two bytes in UTF-8,
// and the others three.
type Page = Int where 0 <= it < 256
const first_wide_page = 8

// Rarer letters share a code, since their own would take more room than it saves.
const least_for_context = 64

// There can't be more than `most` letters.
pub spec fn words_at(data: [u8], at: Int, most: Int) -> ([Meaning], Int)? {
  opaque

  (page, next) = try size_at(data, at)
  (letters, end) = try symbols_at(data, next)
  if page > 255 or letters.size > most { return none }
  words = spelled(letters, page).words
  if are_short(words) { (words, end) } else { none }
}

pub fn put(edit writer: Writer, text: Tokenized) {
  proved require tokens.letter_count(text.words) <= max_letters
    and every word in text.words { tokens.lies_within(word, text.padded) }
  claim never panics
  claim every data: List<u8>, most: Int {
    if writer.begins(data) and text.words.sum(word => word.size() + 1) <= most {
      words_at(data, old writer.bit_count(), most) == (text.meanings(), writer.bit_count())
    }
  }

  claim every data: List<u8> {
    if writer.begins(data) { (old writer).begins(data) }
  }

  page = main_page(text)
  writer.put_size(page else 0)
  symbols.put(edit writer, letters_of(text, page), (letter, count) => {
    if count >= least_for_context { letter } else { -1 }
  })
}

// Returns the page that a third or more of the words begin in, going by a sample.
fn main_page(text: Tokenized) -> Page? {
  proved require every word in text.words { tokens.lies_within(word, text.padded) }
  claim never panics

  var counts = [u8(0); 256], best: Page = 0, sampled = 0
  step = text.words.size / 64 + 1
  for i in 0..text.words.size by step {
    invariant i == sampled * step and every count in counts { count <= sampled }

    (lead, second) = (text.padded[text.words[i].start()], text.padded[text.words[i].start() + 1])
    sampled += 1
    page = match lead {
      0xc0..=0xdf => Int(lead & 0x1f) >> 2
      0xe0..=0xef => (Int(lead & 0xf) << 4) | (Int(second & 0x3f) >> 2)
      else => continue
    }

    counts[page] += 1
    if counts[page] > counts[best] { best = page }
  }

  if 3 * Int(counts[best]) > sampled { best } else { none }
}

simd fn letters_of(text: Tokenized, page: Page?) -> List<Symbol> {
  proved require tokens.letter_count(text.words) <= max_letters
    and every word in text.words { tokens.lies_within(word, text.padded) }
  claim never panics
  claim spelled(result, page else 0).words == text.meanings() and are_short(text.meanings())
  claim result.size <= text.words.sum(word => word.size() + 1)

  most = text.words.sum(word => word.size() + 1)
  var letters: List<Symbol> = List.filled(most + max_word_size + 1, 0), at = 0
  for i, word in text.words {
    invariant letters.size == most + max_word_size + 1
    invariant 0 <= at <= letters.size and at <= text.words[..i].sum(each => each.size() + 1)
    invariant spelled(letters[..at], page else 0)
      == Spelling { words: text.meanings()[..i], rest: [] }
    invariant are_short(text.meanings()[..i])

    prove tokens.letter_count(text.words[..i + 1]) <= most
    spec before = letters[..at]
    bytes = text.padded[word.start()..word.start() + max_word_size]
    size = word_letters(bytes, word.size(), page, edit letters[at..at + max_word_size + 1])
    letters[at + size] = glued_end - u16(text.is_spaced(word))
    proof adds_letters(before, letters[at..at + size], page else 0)
    prove letters[..at + size + 1] == before + letters[at..at + size] + [letters[at + size]]
    at += size + 1
  }

  letters.truncate(at)
  letters
}

// Stores the letters of a word that has the first `size` of the bytes, and returns how many.
inline fn word_letters(bytes: [u8], size: Size, page: Page?, edit letters: [Symbol]) -> Size {
  require bytes.size == max_word_size, size <= max_word_size, letters.size > max_word_size
  claim result <= size and spell(letters[..result], page else 0, bytes[..size])

  in_page = match page {
    none => none
    some(narrow) if narrow < first_wide_page => narrow_letters(bytes, size, narrow, edit letters)
    some(wide) => wide_letters(bytes[..size], wide, edit letters)
  }

  if in_page is some(count) { return count }
  for k in 0..max_word_size { letters[k] = bytes[k] }
  proof spell_evenly(letters[..size], page else 0, bytes[..size], 1)
  size
}

// These two return how many letters they stored, or none if any of the word is outside the page.
inline fn narrow_letters(bytes: [u8], size: Size, page: Page, edit letters: [Symbol]) -> Size? {
  require bytes.size == max_word_size, size <= max_word_size, letters.size > max_word_size
  claim if result is some(count) and page < first_wide_page {
    count <= size and spell(letters[..count], page, bytes[..size])
  }

  var pairs = [u16(0); 16]
  for k in 0..16 { pairs[k] = bytes.load_le16(2 * k) }
  for k in 0..16 {
    letters[k] = first_in_page | ((pairs[k] & 3) << 6) | ((pairs[k] >> 8) & 0x3f)
  }

  pattern = u16(character(page, 0) & 0xffff)
  outside = Int(masks.bitmask_x16(k => pairs[k] & 0xc0fc != pattern))
  if (outside & ((1 << (size / 2)) - 1)) | (size & 1) != 0 { return none }
  prove every k in 0..size / 2 { (outside >> k) & 1 == 0 } by { cases size / 2 }
  prove if page < first_wide_page { spell(letters[..size / 2], page, bytes[..size]) } by {
    prove every k in 0..size / 2 {
      letters[k] < spaced_end and letter_bytes(letters[k], page) == bytes[2 * k..2 * k + 2]
    } by {
      is_narrow(bytes.load_le16(2 * k), page)
    }

    spell_evenly(letters[..size / 2], page, bytes[..size], 2)
  }

  size / 2
}

inline fn wide_letters(bytes: [u8], page: Page, edit letters: [Symbol]) -> Size? {
  claim if result is some(count) and page >= first_wide_page {
    count <= min(bytes.size, letters.size) and spell(letters[..count], page, bytes)
  }

  var outside = u32(bytes.size % 3)
  for k in 0..bytes.size / 3 {
    invariant k <= letters.size
    invariant if outside == 0 and page >= first_wide_page {
      bytes.size % 3 == 0 and every j in 0..k {
        letters[j] < spaced_end and letter_bytes(letters[j], page) == bytes[3 * j..3 * j + 3]
      }
    }

    (first_two, last) = (bytes.load_le16(3 * k), u16(bytes[3 * k + 2]))
    proof is_wide(first_two, bytes[3 * k + 2], page)
    outside |= ((u32(first_two) | (u32(last) << 16)) & 0xc0_fcff) ^ character(page, 0)
    letters[k] = first_in_page | ((first_two >> 2) & 0xc0) | (last & 0x3f)
  }

  if outside != 0 { return none }
  prove if page >= first_wide_page { spell(letters[..bytes.size / 3], page, bytes) } by {
    spell_evenly(letters[..bytes.size / 3], page, bytes, 3)
  }

  bytes.size / 3
}

// Returns a character's UTF-8, with the first byte lowest.
inline fn character(page: Page, low: u8) -> u32 {
  point = (u32(page) << 8) | u32(low)
  if page < first_wide_page {
    0x80c0 | (point >> 6) | ((point & 0x3f) << 8)
  } else {
    0x80_80e0 | (point >> 12) | (((point >> 6) & 0x3f) << 8) | ((point & 0x3f) << 16)
  }
}

// A word's place in `Spelled.bytes`. A spaced word is followed by its space, and its size counts
// it.
pub data Piece { start: u32, size: u16, starts_spaced: Bool, ends_spaced: Bool }

pub data Spelled { bytes: List<u8>, pieces: List<Piece> }

// It's among that many bytes, and has any space that it's said to end with.
pub spec fn Piece.lies_within(self, size: Int) -> Bool {
  @start + @size <= size and @size >= Int(@ends_spaced)
}

pub spec fn Spelled.is_sound(self) -> Bool {
  every piece in @pieces { piece.lies_within(@bytes.size) }
}

pub spec fn Piece.means(self, bytes: [u8], meaning: Meaning) -> Bool {
  @starts_spaced == meaning.starts_spaced
    and @ends_spaced == meaning.ends_spaced
    and @start + @size <= bytes.size
    and bytes[@start..@start + @size] == with_space(meaning)
}

pub spec fn with_space(meaning: Meaning) -> [u8] {
  if meaning.ends_spaced { meaning.bytes + [' '] } else { meaning.bytes }
}

pub spec fn Spelled.means(self, meanings: [Meaning]) -> Bool {
  @pieces.size == meanings.size and every i, piece in @pieces { piece.means(@bytes, meanings[i]) }
}

// The most letters that a text's words can have, with their ends.
pub const max_letters = 2 * tokens.max_text_size

// What a symbol adds to the bytes, and whether it ends a word.
data Letter { bytes: u32, size: u8, is_end: Bool, is_spaced: Bool }

// Fails if there are more than `most` letters.
pub simd fn get(edit reader: Reader, most: Size) -> Spelled fails Corrupt {
  require most <= max_letters
  claim never panics
  claim if succeeds { reader.is_past(old reader) }
  claim if succeeds {
    result.is_sound() and result.pieces.size <= most and result.bytes.size <= 3 * most
  }

  claim if words_at(reader.bytes, old reader.position, most) is some((words, end)) {
    succeeds and result.means(words) and reader.position == end
  }

  page: Page = reader.get_size(255)
  spell_out(symbols.get(edit reader, most), page)
}

inline fn letter_table(page: Page) -> [Letter; symbols.alphabet_size] {
  claim every k in 0..symbols.alphabet_size { is_meaning(result[k], k, page) }

  var meanings =
    [Letter { bytes: 0, size: 0, is_end: true, is_spaced: false }; symbols.alphabet_size]
  meanings[spaced_end] = Letter { bytes: ' ', size: 1, is_end: true, is_spaced: true }
  width: u8 = if page < first_wide_page { 2 } else { 3 }
  for low in 0..256 {
    meanings[low] = Letter { bytes: u32(low), size: 1, is_end: false, is_spaced: false }
    meanings[first_in_page + low] = Letter {
      ..meanings[low],
      bytes: character(page, u8(low)),
      size: width,
    }
  }

  meanings
}

inline fn spell_out(letters: [Symbol], page: Page) -> Spelled fails Corrupt {
  proved require letters.size <= max_letters
  spec words = spelled(letters, page).words
  claim if succeeds {
    result.is_sound()
      and result.pieces.size <= letters.size
      and result.bytes.size <= 3 * letters.size
  }

  claim if are_short(words) { succeeds and result.means(words) }

  meanings = letter_table(page)
  width = if page < first_wide_page { 2 } else { 3 }
  var word_count = u32(0), in_page = u32(0)
  for i, letter in letters {
    invariant word_count == count_ends(letters[..i]) and in_page == count_in_page(letters[..i])

    word_count += u32(letter >= spaced_end)
    in_page += u32(letter >> 8 == 1)
  }

  // Every letter's end is stored as its word's, and all but the last are written over.
  var bytes = List.filled(letters.size + Int(in_page) * (width - 1) + 4, u8(0)), at = 0
  var ends = List.filled(Int(word_count) + 1, u32(0)), done = 0
  for i, letter in letters {
    invariant done == count_ends(letters[..i]) and ends.size == word_count + 1
    invariant 0
      <= at
      <= i + if width == 2 { count_in_page(letters[..i]) } else { 2 * count_in_page(letters[..i]) }
    invariant every k in 0..done { end_before(ends, k) + ends[k] % 2 <= ends[k] / 2 <= at }
    invariant at <= bytes.size
      and are_stored(spelled(letters[..i], page), bytes[..at], ends[..done])

    prove count_ends(letters[..i + 1]) <= word_count and count_in_page(letters[..i + 1]) <= in_page
    spec (earlier, earlier_ends) = (bytes[..at], ends[..done])
    meaning = meanings[letter]
    bytes.store_le32(at, meaning.bytes)
    at += meaning.size
    ends[done] = u32(2 * at + Int(meaning.is_spaced))
    done += Int(meaning.is_end)
    prove bytes[..at] == earlier + letter_bytes(letter, page)
    proof stores_letter(letters[..i], letter, page, earlier, earlier_ends, ends[..done])
  }

  prove are_stored(spelled(letters, page), bytes[..at], ends[..word_count])
  var pieces =
    List.filled(word_count, Piece { start: 0, size: 0, starts_spaced: false, ends_spaced: false })
  var start = u32(0)
  for k in 0..Int(word_count) {
    invariant start == end_before(ends, k) and start <= at and pieces.size == word_count
    invariant every j in 0..k {
      pieces[j].lies_within(start) and pieces[j].means(bytes, words[j])
    }

    end = ends[k]
    size = (end >> 1) - start
    if size > max_word_size + 1 { fail Corrupt {} }
    pieces[k] = Piece {
      start,
      size: u16(size),
      starts_spaced: end & 1 == 1,
      ends_spaced: end & 1 == 1,
    }

    start = end >> 1
  }

  bytes.truncate(start)
  Spelled { bytes, pieces }
}
