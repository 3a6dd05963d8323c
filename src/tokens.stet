// Cuts a text into tokens, and finds the ones that are the same word.
//
// A token is a run of letters, a run of anything else, or one character of a script that has no
// spaces, such as Chinese or Thai. Runs of letters are *spaced*: a space is implied between two of
// them, and isn't a token. The decoder is told which words are spaced, so none of these choices is
// part of the format.

part proofs/token_starts
part proofs/tokens

import masks

pub const max_text_size = 1 << 20
pub const max_word_size = 32
pub const max_words = 1 << 15

// A word's first place in the padded text. It's one number, so that it's quick to store.
pub type Word { packed: u32 }

inline fn Word.new(start: Size, size: Size, is_glued: Bool) -> Word {
  claim if size < 64 {
    result.start() == start and result.size() == size and result.is_glued() == is_glued
  }

  Word { packed: u32((start << 7) | (Int(is_glued) << 6) | size) }
}

pub inline fn Word.start(self) -> Size { Int(@packed >> 7) }

pub inline fn Word.size(self) -> Size { Int(@packed & 63) }

// A piece from inside a long run is never spaced, whatever its bytes.
inline fn Word.is_glued(self) -> Bool { @packed & 64 != 0 }

// A token is its word's position. Words are numbered in the order that they first appear.
pub data Tokenized { padded: List<u8>, words: List<Word>, tokens: List<u16> }

// What a word or a phrase stands for. There's a space between two that meet at spaced ends.
pub spec data Meaning { bytes: List<u8>, starts_spaced: Bool, ends_spaced: Bool }

pub spec fn meaning_in(padded: [u8], word: Word) -> Meaning {
  opaque

  claim result.bytes.size <= word.size()

  if word.start() + max(word.size(), 4) > padded.size {
    return Meaning { bytes: [], starts_spaced: false, ends_spaced: false }
  }

  is_spaced = is_letter(padded[word.start()])
    and not stands_alone(padded, word.start())
    and not word.is_glued()
  Meaning {
    bytes: padded[word.start()..word.start() + word.size()],
    starts_spaced: is_spaced,
    ends_spaced: is_spaced,
  }
}

// A character of a script that has no spaces begins here.
spec fn stands_alone(padded: [u8], at: Int) -> Bool {
  0 <= at
    and at + 3 <= padded.size
    and is_unspaced_script(padded[at], padded[at + 1])
    and is_continuation(padded[at + 1])
    and is_continuation(padded[at + 2])
}

pub spec fn Tokenized.meanings(self) -> [Meaning] { @words.map(word => meaning_in(@padded, word)) }

pub spec fn Meaning.then(self, next: Meaning) -> Meaning {
  gap: [u8] = if @ends_spaced and next.starts_spaced { [' '] } else { [] }
  Meaning {
    bytes: @bytes + gap + next.bytes,
    starts_spaced: @starts_spaced,
    ends_spaced: next.ends_spaced,
  }
}

pub spec fn nothing() -> Meaning {
  Meaning { bytes: [], starts_spaced: false, ends_spaced: false }
}

pub spec fn meaning_of(meanings: [Meaning], token: Int) -> Meaning {
  meanings.get(token) else nothing()
}

// What some tokens stand for together.
pub spec fn text_of(meanings: [Meaning], tokens: [u16]) -> Meaning {
  last = tokens.last() else return nothing()
  text_of(meanings, tokens[..tokens.size - 1]).then(meaning_of(meanings, last))
}

// How many words there are once these tokens have come, or none if one comes before its turn.
pub spec fn seen_after(seen: Int, tokens: [u16]) -> Int? {
  claim if result is some(count) {
    seen <= count <= seen + tokens.size and every token in tokens { token < count }
  }

  last = tokens.last() else return seen
  before = try seen_after(seen, tokens[..tokens.size - 1])
  if last > before { none } else { before + Int(last == before) }
}

// Any word can be loaded whole, as if it were of the greatest size.
pub spec fn lies_within(word: Word, padded: [u8]) -> Bool {
  word.size() <= max_word_size and word.start() + max_word_size <= padded.size
}

pub spec fn letter_count(words: [Word]) -> Int { words.sum(word => word.size() + 1) }

// Each window of 64 bytes decides for the 56 in its middle. The text has zeros around it, so that
// any window or word can be loaded whole.
const margin = 4
const stride = 56
const windows_at_once = 32
const max_starts = windows_at_once * stride + 64

// Returns none if there are too many different words.
pub fn cut(text: [u8]) -> Tokenized? {
  require text.size <= max_text_size
  claim result is not none or text.size > max_words
  claim never panics
  claim if result is some(all) {
    text_of(all.meanings(), all.tokens).bytes == text
      and seen_after(0, all.tokens) == all.words.size
  }

  claim if result is some(all) {
    every word in all.words { lies_within(word, all.padded) }
  }

  // It's within the limits that a decoder sets.
  claim if result is some(all) {
    all.tokens.size <= text.size
      and letter_count(all.words) <= 2 * text.size
      and all.words.size <= max_words
  }

  var padded = List<u8>()
  padded.reserve(margin + text.size + 64)
  padded.grow_by(margin, 0)
  padded.extend(text)
  padded.grow_by(64, 0)

  var index = Index(text.size), tokens = List<u16>()
  var starts = List.filled(max_starts, u32(margin))
  var at = 0
  while at < text.size {
    invariant index.is_of(padded, tokens) and index.count - 1 <= max_words
    invariant reaches(padded, index.added, starts[0])
      and (at < text.size or starts[0] == margin + text.size)
    invariant at >= text.size or are_starts(padded, starts[..1], margin + max(at, 1))

    to = min(at + windows_at_once * stride, text.size)
    var count = find_starts(padded, at, to, edit starts)
    if to == text.size {
      starts[count] = u32(margin + text.size)
      count += 1
    }

    index.add_all(padded, starts[..count], edit tokens)
    if index.count - 1 > max_words { return none }

    // The last token may go on in the next batch.
    starts[0] = starts[count - 1]
    at = to
  }

  proof stands_for_text(padded, index.words[1..index.count], tokens, index.added)
  Tokenized { padded, words: copy index.words[1..index.count], tokens }
}

pub inline fn Tokenized.is_spaced(self, word: Word) -> Bool {
  claim if word.start() + word.size() <= @padded.size {
    meaning_in(@padded, word) == Meaning {
      bytes: @padded[word.start()..word.start() + word.size()],
      starts_spaced: result,
      ends_spaced: result,
    }
  }

  bytes = @padded.load_le32(word.start())
  (lead, second, third) = (u8.wrap(bytes), u8.wrap(bytes >> 8), u8.wrap(bytes >> 16))
  is_alone = is_unspaced_script(lead, second) & is_continuation(second) & is_continuation(third)
  letters[lead] & (not is_alone) & (not word.is_glued())
}

inline fn is_letter(byte: u8) -> Bool {
  (byte >= 0x80) | ((byte | 0x20) -% 'a' < 26) | (byte -% '0' < 10) | (byte == '\'')
}

const letters: List<Bool> = List.filled_by(256, byte => is_letter(u8(byte)))

inline fn is_continuation(byte: u8) -> Bool { byte & 0xc0 == 0x80 }

// These begin Japanese, Chinese and full-width characters in UTF-8, and Thai, Lao and Tibetan.
inline fn is_unspaced_script(lead: u8, second: u8) -> Bool {
  (lead -% 0xe3 < 7) | (lead == 0xef) | ((lead == 0xe0) & (second >= 0xb8))
}

// Stores where tokens start among the text's bytes `from..to`, after the start that's already
// first. Returns how many there are in all.
simd fn find_starts(padded: [u8], from: Size, to: Size, edit starts: [u32]) -> Size {
  proved require from < to <= padded.size - margin - 64 and starts.size > 0
  proved require are_starts(padded, starts[..1], margin + max(from, 1))
  proved require is_padded(padded)
    and starts.size == max_starts
    and to - from <= windows_at_once * stride
  claim never panics
  claim result <= 1 + to - from
  claim 1 <= result <= starts.size and starts[0] == (old starts)[0]
  claim are_starts(padded, starts[..result], margin + to)

  var count = 1, at = from
  while at < to {
    invariant count <= 1 + min(at, to) - from
    invariant at >= from and 1 <= count <= starts.size and starts[0] == (old starts)[0]
    invariant are_starts(padded, starts[..count], margin + min(max(at, 1), to))

    limit = margin + min(to - at, stride)
    var mask = starts_in(padded, at) & ((u64(1) << limit) - 1)
    if at == 0 { mask &= ~(u64(1) << margin) }
    prove every k in 0..64 {
      has_bit(mask, k) == (margin + Int(at == 0) <= k < limit and is_start(padded, at + k))
    }

    prove mask.count_ones() <= limit - margin by { has_few_bits(mask, limit) }
    spec earlier = starts[..count]
    count = store_starts(mask, at, edit starts, count)
    proof adds_starts(padded, earlier, starts[..count], mask, at, margin + Int(at == 0), limit)
    at += stride
  }

  count
}

// Stores `at` plus the position of each of the mask's bits, after the first `done` starts. Returns
// how many there then are.
inline fn store_starts(mask: u64, at: Size, edit starts: [u32], done: Size) -> Size {
  proved require done <= starts.size
  proved require done + mask.count_ones() + 12 <= starts.size and at <= 1 << 21
  claim result == done + mask.count_ones()
    and result <= starts.size
    and starts[..done] == (old starts)[..done]
  claim every i in done..result { starts[i] == at + cleared(mask, i - done).trailing_zeros() }

  // Storing a fixed number, whether or not they're there, keeps the branches predictable.
  var rest = mask, count = done
  end = done + mask.count_ones()
  while count < end {
    invariant done <= count <= starts.size
      and rest == cleared(mask, count - done)
      and starts[..done] == (old starts)[..done]
    invariant every i in done..count { starts[i] == at + cleared(mask, i - done).trailing_zeros() }

    edit batch = starts[count..count + 12]
    for k in 0..12 {
      invariant rest == cleared(mask, count + k - done)
      invariant every j in 0..k {
        batch[j] == at + cleared(mask, count + j - done).trailing_zeros()
      }

      batch[k] = u32(at + rest.trailing_zeros())
      rest = masks.clear_first_set_bit(rest)
    }

    count += 12
  }

  end
}

// Returns a bit for each byte from `at` on that starts a token, apart from those in the window's
// margins.
inline fn starts_in(padded: [u8], at: Size) -> u64 {
  claim every k in 0..margin + stride {
    has_bit(result, k) == (k >= margin and is_change(padded, at + k))
  }

  window = padded[at..at + 65]

  // The byte after a 1 says how a cue's times were spelled, and belongs with the line breaks.
  marks = masks.bitmask_x64(k => window[k] == 1)
  var spaced = masks.bitmask_x64(k => is_letter(window[k])) & ~(marks <<% 1)
  var alone = u64(0)
  if masks.bitmask_x64(k => window[k] >= 0xe0) != 0 {
    continued = masks.bitmask_x64(k => is_continuation(window[k]))
    alone = masks.bitmask_x64(k => is_unspaced_script(window[k], window[k + 1]))
      & (continued >> 1)
      & (continued >> 2)
    spaced &= ~(alone | (alone <<% 1) | (alone <<% 2))
  }

  prove every k in 0..62 { has_bit(alone, k) == stands_alone(padded, at + k) }
  prove every k in 2..62 { has_bit(spaced, k) == is_spaced_byte(padded, at + k) }
  implied = masks.bitmask_x64(k => window[k] == ' ') & (spaced <<% 1) & (spaced >> 1)
  changes = (spaced ^ (spaced <<% 1)) | alone | (alone <<% 3)
  prove every k in margin..margin + stride { has_bit(implied, k) == is_implied(padded, at + k) }
  changes & ~implied & (u64.max_value() <<% margin)
}

// A hash table of words. A slot holds a word's position, or 0 if it's free, so the words begin
// at 1.
type Index {
  slots: List<u16>,
  words: List<Word>,
  count: Size,
  hashed: List<Hashed>,
  added: ProofOnly<List<Word>> = proof_only([]),
}

data Hashed { word: Word, hash: u16 }

// A word that isn't found in this many slots is added again, so no text can make the search slow.
const max_probes = 16

fn Index.new(text_size: Size) -> Index {
  claim result.has_room(min(text_size + 2, max_starts))
  claim never panics
  claim result.count == 1
    and result.words.size == 1
    and result.added.is_empty()
    and every slot in result.slots { slot == 0 }

  Index {
    slots: List.filled(1 << text_size.bit_width().clamp(4, 16), 0),
    words: [Word(0, 0, false)],
    count: 1,
    hashed: List.filled(min(text_size + 2, max_starts), Hashed {
      word: Word(0, 0, false),
      hash: 0,
    }),
  }
}

// Adds a token for each start but the last. Hashing them all first lets the lookups overlap.
simd fn Index.add_all(edit self, padded: [u8], starts: [u32], edit tokens: List<u16>) {
  proved require is_padded(padded)
    and are_tokens(padded, starts)
    and @is_of(padded, tokens)
    and reaches(padded, @added, starts[0])
  proved require @has_room(starts.size) and starts.size <= max_starts
  proved require is_start(padded, starts[0])
  claim @is_of(padded, tokens) and @added.size <= padded.size - margin - 64
  claim never panics
  claim @slots.size == old @slots.size
    and @hashed.size == old @hashed.size
    and @words[0] == (old @words)[0]
  claim @count - 1 > max_words
    or (@is_of(padded, tokens) and reaches(padded, @added, starts[starts.size - 1]))

  var first = 0
  while first + 1 < starts.size and @count - 1 <= max_words {
    invariant @added.size <= padded.size - margin - 64
    invariant @slots.size == old @slots.size
      and @hashed.size == old @hashed.size
      and @words[0] == (old @words)[0]
    invariant 0 <= first < starts.size and @is_of(padded, tokens)
    invariant @count - 1 > max_words or reaches(padded, @added, starts[first])

    count = hash_short(padded, starts[first..], edit @hashed)
    proof all_reach(padded, @added, starts[first..], @hashed[..count].map(each => each.word))
    @add_short(padded, count, edit tokens)
    first += count
    if first + 1 < starts.size {
      proof is_token(padded, starts[first], starts[first + 1])
      size = size_of(padded, starts[first], starts[first + 1])
      @add_long(padded, starts[first], size, edit tokens)
      first += 1
    }
  }
}

// Adds the first `count` of the words that were hashed.
inline fn Index.add_short(edit self, padded: [u8], count: Size, edit tokens: List<u16>) {
  proved require @is_of(padded, tokens) and count <= @hashed.size
  proved require every each in @hashed[..count] { is_whole(padded, each.word) }
  proved require @has_room(0) and @count + count <= max_count and is_padded(padded)
  claim @slots.size == old @slots.size
    and @hashed.size == old @hashed.size
    and @words[0] == (old @words)[0]
  claim @count <= old @count + count
  claim @is_of(padded, tokens)
    and @added == old @added + (old @hashed)[..count].map(each => each.word)

  @words.grow_to(@count + count, Word { packed: 0 })
  done = tokens.size
  tokens.grow_by(count, 0)
  @count =
    add_hashed(padded, @hashed[..count], edit @slots, edit @words, @count, edit tokens[done..])
  @added = proof_only(@added + @hashed[..count].map(each => each.word))
  proof sees_more(old tokens, tokens[done..])
}

// A run of letters ends with a space just if that space is implied.
inline fn size_of(padded: [u8], start: u32, next: u32) -> Int {
  Int(next) - Int(start) - Int(letters[padded[start]] & (padded[Int(next) - 1] == ' '))
}

// Stops at a token that's too long for one word. Returns how many it hashed.
simd fn hash_short(padded: [u8], starts: [u32], edit hashed: [Hashed]) -> Size {
  require 0 < starts.size <= hashed.size
  proved require is_padded(padded) and every start in starts { is_start(padded, start) }
  claim never panics
  claim result < starts.size
    and every i in 0..result { is_word_of(padded, hashed[i].word, starts[i], starts[i + 1]) }

  for i in 0..starts.size - 1 {
    start = Int(starts[i])
    bytes = padded[start..start + max_word_size + 1]
    whole = Int(starts[i + 1]) - start
    if not (0 < whole <= max_word_size) { return i }
    size = whole - Int(letters[bytes[0]] & (bytes[whole - 1] == ' '))
    hashed[i] = Hashed { word: Word(start, size, false), hash: hash(bytes, size) }
  }

  starts.size - 1
}

// Returns how many words there then are.
simd fn add_hashed(
  padded: [u8],
  hashed: [Hashed],
  edit slots: [u16],
  edit words: [Word],
  count: Size,
  edit tokens: [u16],
) -> Int {
  require tokens.size == hashed.size, slots.size > 0
  proved require is_table(padded, slots, words, count)
    and every each in hashed { is_whole(padded, each.word) }
  proved require count + hashed.size <= min(words.size, max_count) and lies_within(words[0], padded)
  claim never panics
  claim result <= count + hashed.size
  claim result >= count
    and is_table(padded, slots, words, result)
    and words[..count] == (old words)[..count]
  claim seen_after(count - 1, tokens) == result - 1
  claim every i, token in tokens {
    meaning_in(padded, words[token + 1]) == meaning_in(padded, hashed[i].word)
  }

  claim letter_count(words[1..result])
    <= letter_count((old words)[1..count]) + letter_count(hashed.map(each => each.word))

  var word_count: Int = count
  for i, token in hashed {
    invariant seen_after(count - 1, tokens[..i]) == word_count - 1

    invariant letter_count(words[1..word_count])
      <= letter_count((old words)[1..count]) + letter_count(hashed[..i].map(each => each.word))

    position = find_or_add(padded, token.word, token.hash, edit slots, edit words, word_count)
    word_count += Int(position == word_count)
    tokens[i] = u16(position - 1)
  }

  word_count
}

// A long run of letters is spaced at its ends, and glued together between them.
fn Index.add_long(edit self, padded: [u8], start: Size, size: Size, edit tokens: List<u16>) {
  proved require @has_room(0) and @count < max_count
  claim @added.size <= start + size - margin
  claim never panics
  claim @slots.size == old @slots.size
    and @hashed.size == old @hashed.size
    and @words[0] == (old @words)[0]
  spec is_spaced_run = is_spaced_byte(padded, start)
  proved require is_run(padded, start, size)
    and @is_of(padded, tokens)
    and reaches(padded, @added, start)
  claim @is_of(padded, tokens)
  claim @count - 1 > max_words or has_text(padded, @added, start + size, is_spaced_run)

  if size <= max_word_size {
    proof adds_word(padded, @added, Word(start, size, false))
    return @add(padded, Word(start, size, false), edit tokens)
  }

  is_spaced = letters[padded[start]]
  proof adds_first_piece(padded, @added, Word(start, max_word_size, not is_spaced), size)
  @add(padded, Word(start, max_word_size, not is_spaced), edit tokens)
  var at = start + max_word_size
  while start + size - at > max_word_size {
    invariant @slots.size == old @slots.size
      and @hashed.size == old @hashed.size
      and @words[0] == (old @words)[0]
    invariant start < at < start + size and @is_of(padded, tokens)

    if @count - 1 > max_words { return }
    proof adds_glued(padded, @added, Word(at, max_word_size, true), at)
    @add(padded, Word(at, max_word_size, true), edit tokens)
    at += max_word_size
  }

  if @count - 1 > max_words { return }
  last = Word(at, start + size - at, not is_spaced)
  proof adds_last_piece(padded, @added, Word(at, 0, true), last, is_spaced)
  if is_spaced { @add(padded, Word(at, 0, true), edit tokens) }
  @add(padded, last, edit tokens)
}

fn Index.add(edit self, padded: [u8], word: Word, edit tokens: List<u16>) {
  proved require @is_of(padded, tokens) and is_whole(padded, word)
  proved require @has_room(0) and @count < max_count and is_padded(padded)
  claim never panics
  claim @slots.size == old @slots.size
    and @hashed.size == old @hashed.size
    and @words[0] == (old @words)[0]
  claim @count <= old @count + 1
  claim @is_of(padded, tokens) and @added == old @added + [word]

  @words.grow_to(@count + 1, word)
  position = find_or_add(
    padded,
    word,
    hash(padded[word.start()..], word.size()),
    edit @slots,
    edit @words,
    @count,
  )
  @count += Int(position == @count)
  tokens.push(u16(position - 1))
  @added = proof_only(@added + [word])
}

// Returns the word's position, which is `count` if it's new. A new word is compared with itself,
// since a branch on whether it's new would often be mispredicted.
inline fn find_or_add(
  padded: [u8],
  word: Word,
  hashed: u16,
  edit slots: [u16],
  edit words: [Word],
  count: Int,
) -> Int {
  proved require is_table(padded, slots, words, count) and is_whole(padded, word)
  proved require slots.size > 0 and count < min(words.size, max_count)
  claim 1 <= result <= count
    and count < words.size
    and words[..count] == (old words)[..count]
    and words[count] == word
  claim is_table(padded, slots, words, count + Int(result == count))
  claim meaning_in(padded, words[result]) == meaning_in(padded, word)

  bytes = padded[word.start()..word.start() + max_word_size]
  var slot = Int(hashed) & (slots.size - 1)
  for _ in 0..max_probes {
    held = Int(slots[slot])
    stored = words[held]
    (position, other) = if held == 0 { (count, word) } else { (held, stored) }
    theirs = padded[other.start()..other.start() + max_word_size]
    differences = u64(masks.bitmask_x32(k => bytes[k] != theirs[k])) & ((u64(1) << word.size()) - 1)
    if differences | u64((other.packed ^ word.packed) & 127) == 0 {
      prove other.size() == word.size() and other.is_glued() == word.is_glued()
      prove every k in 0..word.size() { bytes[k] == theirs[k] }
      slots[slot] = u16(position)
      words[count] = word
      return position
    }

    slot = (slot + 1) & (slots.size - 1)
  }

  words[count] = word
  count
}

// Hashes a word's first eight bytes and its last eight.
inline fn hash(bytes: [u8], size: Size) -> u16 {
  require bytes.size >= max_word_size, size <= max_word_size

  first = bytes.load_le64(0) & first_bytes[size]
  last = bytes.load_le64(max(size - 8, 0)) & first_bytes[size]
  u16((first *% 0x9e37_79b9_7f4a_7c15 +% last *% 0xc2b2_ae3d_27d4_eb4f) >> 48)
}

const first_bytes: List<u64> = List.filled_by(max_word_size + 1, size => {
  if size >= 8 { u64.max_value() } else { (u64(1) << (8 * size)) - 1 }
})
