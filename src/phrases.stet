// Joins pairs of tokens that keep coming together, and then pairs of those, while it saves room.
// That finds the words of a script with no spaces, and markup that's repeated in every cue.

import ./bits { Corrupt, Reader, Writer }
import ./numbers { Number }
import ./spelling { Piece, Spelled }
import ./tokens { Tokenized }

// Phrases are numbered after the words, and each is made of two that have lower numbers.
pub data Phrase { first: u16, second: u16 }

// These bound the memory that a forged text's phrases can take.
const max_phrases = 1 << 14
const max_phrase_size = 512

const max_rounds = 8
const least_count = 4

// In sixteenths of a bit: what a phrase costs to define, and what a round has to save on each token
// to be worth its time.
const phrase_cost = 16 * 36
const least_saving = 2

// A pair that's only a little commoner than chance would get in the way of better ones.
const margin = 20

// Puts phrases among a text's tokens. Also returns how many tokens each word and phrase then has.
pub fn join(edit text: Tokenized) -> (List<Phrase>, List<u32>) {
  var phrases = List<Phrase>(), counts = count_each(text.tokens, text.words.size)
  var sizes = text.words.map(word => u16(word.size() + 1))
  if not looks_promising(text.tokens, sizes) { return (phrases, counts) }
  for round in 0..max_rounds {
    hasher = Hasher(text.tokens.size, round)
    found = find_pairs(text.tokens, counts, sizes, hasher, max_phrases - phrases.size)
    if found.sum(pair => pair.saving) <= least_saving * text.tokens.size { break }
    replace_pairs(edit text.tokens, found, counts.size, hasher)
    for pair in found {
      phrases.push(pair.phrase)
      sizes.push(sizes[pair.phrase.first] + sizes[pair.phrase.second])
    }

    counts = count_each(text.tokens, sizes.size)
  }

  blank_unused(edit phrases, counts)
  (phrases, counts)
}

// Most texts with spaces have no phrases that are worth the time, and a quarter of one shows that.
fn looks_promising(all: [u16], sizes: [u16]) -> Bool {
  if all.size < 4096 { return true }
  sample = all[all.size * 3 / 8..][..all.size / 4]
  found =
    find_pairs(sample, count_each(sample, sizes.size), sizes, Hasher(sample.size, 0), max_phrases)
  2 * found.sum(pair => pair.saving) > least_saving * sample.size
}

fn count_each(all: [u16], size: Size) -> List<u32> {
  var counts = List.filled(size, u32(0))
  for token in all { counts[token] += 1 }
  counts
}

// Pairs that share a slot are counted together. Each round has another hash, so a pair that's
// missed for that reason is found later.
data Hasher { multiplier: u32, slot_bits: SlotBits }
type SlotBits = Int where 1 <= it <= 17

fn Hasher.new(token_count: Size, round: Size) -> Hasher {
  Hasher {
    multiplier: 0x9e37_79b1 +% u32(round) *% 0x3c6e_f372,
    slot_bits: min(token_count.bit_width() + 1, 17),
  }
}

inline fn Hasher.slot(self, pair: u32) -> Size { Int(pair *% @multiplier) >> (32 - @slot_bits) }

inline fn pair_of(first: u16, second: u16) -> u32 { u32(first) | (u32(second) << 16) }

data Pair { phrase: Phrase, saving: Int }

simd fn find_pairs(
  all: [u16],
  counts: [u32],
  sizes: [u16],
  hasher: Hasher,
  most: Size,
) -> List<Pair> {
  var tallies = List.filled(1 << hasher.slot_bits, u16(0))
  var common = List.filled(all.size / least_count + 1, u32(0)), common_count = 0
  for i in 1..all.size {
    pair = pair_of(all[i - 1], all[i])
    edit tally = tallies[hasher.slot(pair)]
    tally = tally.saturating_add(1)
    common[common_count] = pair
    common_count += Int(tally == least_count)
  }

  var pairs = List<Pair>()
  for pair in common[..common_count] {
    (first, second) = (u16.wrap(pair), u16(pair >> 16))
    count = Int(tallies[hasher.slot(pair)])
    if count > min(counts[first], counts[second]) { continue }

    apart = cost(counts[first], all.size) + cost(counts[second], all.size)
    saving = count * (apart - cost(count, all.size) - min(margin, apart / 4)) - phrase_cost
    if saving > 0 and sizes[first] + sizes[second] <= max_phrase_size and pairs.size < most {
      pairs.push(Pair { phrase: Phrase { first, second }, saving })
    }
  }

  pairs
}

// Returns about what each of some tokens costs, in sixteenths of a bit. It's never under a bit.
inline fn cost(count: Size, total: Size) -> Int { max(log2(total) - log2(count), 16) }

inline fn log2(number: Int) -> Int {
  width = number.bit_width()
  16 * width + (((number << 5) >> width) & 15)
}

// Where two pairs overlap, the one that saves more is joined.
simd fn replace_pairs(edit all: List<u16>, pairs: [Pair], first_number: Size, hasher: Hasher) {
  // A slot holds a position in `known`, whose first item matches nothing.
  var slots = List.filled(1 << hasher.slot_bits, u16(0)), known: List<(u32, u32)> = [(0, 0)]
  for pair in pairs {
    key = pair_of(pair.phrase.first, pair.phrase.second)
    slots[hasher.slot(key)] = u16(known.size)
    known.push(
      (key, pair_of(u16(first_number + known.size - 1), u16(min(pair.saving / 16 + 1, 0xffff))))
    )
  }

  // A choice is a phrase's saving above its number, or 0 where there's none.
  var kept = 0, choice = u32(0), is_taken = false
  for i in 1..all.size {
    key = pair_of(all[i - 1], all[i])
    (held, its_choice) = known[slots[hasher.slot(key)]]
    next = its_choice & (u32(held != key) -% 1)
    if i > 1 {
      joins = (choice >= max(next, 1)) & (not is_taken)
      all[kept] = if joins { u16.wrap(choice) } else { all[i - 2] }
      kept += Int(not is_taken)
      is_taken = joins
    }

    choice = next
  }

  all.remove_range(kept, all.size - 2 + Int(is_taken))
}

// A phrase that lost all of its places to others still has a number, but it needn't cost much.
fn blank_unused(edit phrases: [Phrase], counts: [u32]) {
  if phrases.is_empty() { return }
  word_count = counts.size - phrases.size
  var is_used = counts.map(count => count > 0)
  for i in reverse 0..phrases.size {
    if not is_used[word_count + i] { phrases[i] = Phrase { first: 0, second: 0 } }
    (is_used[phrases[i].first], is_used[phrases[i].second]) = (true, true)
  }
}

pub fn put(edit writer: Writer, phrases: [Phrase]) {
  writer.put_size(phrases.size)
  numbers.put(edit writer, phrases.map(phrase => Number(phrase.first)))
  numbers.put(edit writer, phrases.map(phrase => Number(phrase.second)))
}

// Spells out the phrases, and adds them to the words.
pub fn get(edit reader: Reader, edit words: Spelled) fails Corrupt {
  proved require words.is_sound() and words.bytes.size <= 1 << 30
  claim never panics
  claim if succeeds { reader.is_past(old reader) }
  claim if succeeds {
    words.is_sound() and words.pieces.size <= old words.pieces.size + max_phrases
  }

  count = reader.get_size(max_phrases)
  firsts = numbers.get(edit reader, count)
  seconds = numbers.get(edit reader, count)
  for i in 0..count {
    invariant words.is_sound() and words.pieces.size == old words.pieces.size + i
    invariant words.bytes.size <= old words.bytes.size + i * max_phrase_size

    first = words.pieces.get(firsts[i]) else fail Corrupt {}
    second = words.pieces.get(seconds[i]) else fail Corrupt {}
    start = words.bytes.size
    first_size = Int(first.size) - Int(first.ends_spaced and not second.starts_spaced)
    size = first_size + second.size
    if size > max_phrase_size { fail Corrupt {} }
    words.bytes.grow_by(size, 0)
    words.bytes.copy_items(first.start, start, first_size)
    words.bytes.copy_items(second.start, start + first_size, second.size)
    words.pieces.push(Piece {
      start: u32(start),
      size: u16(size),
      starts_spaced: first.starts_spaced,
      ends_spaced: second.ends_spaced,
    })
  }
}
