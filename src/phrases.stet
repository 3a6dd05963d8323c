// Joins pairs of tokens that keep coming together, and then pairs of those, while it saves room.
// That finds the words of a script with no spaces, and markup that's repeated in every cue.

part proofs/phrases

import ./bits { Corrupt, Reader, Writer, size_at }
import ./numbers { Number, numbers_at }
import ./spelling { Piece, Spelled, with_space }
import ./tokens { Meaning, Tokenized, meaning_of, seen_after, text_of }

// Phrases are numbered after the words, and each is made of two that have lower numbers.
pub data Phrase { first: u16, second: u16 }

// These bound the memory that a forged text's phrases can take.
const max_phrases = 1 << 14
const max_phrase_size = 512

const max_rounds = 8
const least_count = 4

// In sixteenths of a bit: what a phrase costs to define, and what a round has to save on each token
// to be worth its time.
const phrase_cost = 16 * 36
const least_saving = 2

// A pair that's only a little commoner than chance would get in the way of better ones.
const margin = 20

// What each word means, and then each phrase.
pub spec fn with_phrases(words: [Meaning], phrases: [Phrase]) -> [Meaning] {
  claim result.size == words.size + phrases.size

  last = phrases.last() else return words
  before = with_phrases(words, phrases[..phrases.size - 1])
  before + [meaning_of(before, last.first).then(meaning_of(before, last.second))]
}

// Each phrase is made of two that have lower numbers.
pub spec fn are_built_up(phrases: [Phrase], word_count: Int) -> Bool {
  every i, phrase in phrases {
    phrase.first < word_count + i and phrase.second < word_count + i
  }
}

// A decoder will accept these phrases.
pub spec fn are_sound(words: [Meaning], phrases: [Phrase]) -> Bool {
  opaque

  phrases.size <= max_phrases and are_built_up(phrases, words.size) and every i in 0..phrases.size {
    with_space(with_phrases(words, phrases)[words.size + i]).size <= max_phrase_size
  }
}

// It's a phrase, or part of one.
pub spec fn is_listed(phrases: [Phrase], word_count: Int, token: Int) -> Bool {
  token >= word_count or any phrase in phrases { phrase.first == token or phrase.second == token }
}

// Returns the number after the highest word that isn't listed, or none unless those words first
// come in order, with none left out.
pub spec fn turn_after(phrases: [Phrase], word_count: Int, all: [u16]) -> Int? {
  claim if result is some(turn) {
    turn >= 0 and every word in 0..turn {
      is_listed(phrases, word_count, word) or any token in all { token == word }
    }
  }

  last = all.last() else return 0
  turn = try turn_after(phrases, word_count, all[..all.size - 1])
  if last < turn or is_listed(phrases, word_count, last) { return turn }
  if every word in turn..last { is_listed(phrases, word_count, word) } { last + 1 } else { none }
}

pub spec fn are_counts_of(counts: [u32], all: [u16]) -> Bool {
  (every token in all { token < counts.size })
    and every token, count in counts { count == all.count(each => each == token) }
}

// Puts phrases among a text's tokens. Also returns how many tokens each word and phrase then has.
pub fn join(edit text: Tokenized) -> (List<Phrase>, List<u32>) {
  proved require seen_after(0, text.tokens) == text.words.size
  proved require every word in text.words { word.size() <= tokens.max_word_size }
  proved require text.tokens.size <= tokens.max_text_size and text.words.size <= tokens.max_words
  claim never panics
  claim result.0.size <= max_phrases and are_built_up(result.0, text.words.size)
  claim every word in 0..text.words.size {
    result.1[word] > 0 or is_listed(result.0, text.words.size, word)
  }

  spec words = old text.meanings()
  claim text.words == old text.words
    and text.padded == old text.padded
    and text.tokens.size <= old text.tokens.size
  claim text_of(with_phrases(words, result.0), text.tokens) == text_of(words, old text.tokens)
  claim are_sound(words, result.0) and turn_after(result.0, words.size, text.tokens) is not none
  claim result.1.size == words.size + result.0.size and are_counts_of(result.1, text.tokens)

  var phrases = List<Phrase>(), counts = count_each(text.tokens, text.words.size)
  var sizes = text.words.map(word => u16(word.size() + 1))
  proof has_no_phrases(words.size, text.tokens)
  rounds = if looks_promising(text.tokens, sizes) { max_rounds } else { 0 }
  for round in 0..rounds {
    invariant phrases.size <= max_phrases
      and are_built_up(phrases, words.size)
      and are_sizes_of(sizes, words, phrases)
    invariant all_words(phrases, words.size, text.tokens) == old text.tokens

    hasher = Hasher(text.tokens.size, round)
    found = find_pairs(text.tokens, counts, sizes, hasher, max_phrases - phrases.size)
    if total_saving(found) <= least_saving * text.tokens.size { break }
    spec (earlier, unjoined) = (phrases, text.tokens)
    replace_pairs(edit text.tokens, found, counts.size, hasher)
    for i, pair in found {
      invariant phrases == earlier + found[..i].map(each => each.phrase)
      invariant are_built_up(phrases, words.size) and are_sizes_of(sizes, words, phrases)

      phrases.push(pair.phrase)
      sizes.push(sizes[pair.phrase.first] + sizes[pair.phrase.second])
    }

    proof keeps_words(earlier, found, words.size, unjoined, text.tokens)
    counts = count_each(text.tokens, sizes.size)
  }

  spec unblanked = phrases
  blank_unused(edit phrases, counts)
  proof stand_for_text(words, unblanked, phrases, sizes, counts, text.tokens)
  prove every word in 0..words.size {
    counts[word] > 0 or is_listed(phrases, words.size, word)
  } by {
    have_all_come(phrases, words.size, text.tokens, word)
  }

  (phrases, counts)
}

// Most texts with spaces have no phrases that are worth the time, and a quarter of one shows that.
fn looks_promising(all: [u16], sizes: [u16]) -> Bool {
  proved require all.size <= tokens.max_text_size and every token in all { token < sizes.size }
  proved require every size in sizes { size <= max_phrase_size }
  claim never panics

  if all.size < 4096 { return true }
  sample = all[all.size * 3 / 8..][..all.size / 4]
  found =
    find_pairs(sample, count_each(sample, sizes.size), sizes, Hasher(sample.size, 0), max_phrases)
  2 * total_saving(found) > least_saving * sample.size
}

fn count_each(all: [u16], size: Size) -> List<u32> {
  proved require all.size <= tokens.max_text_size and every token in all { token < size }
  claim never panics
  claim result.size == size and are_counts_of(result, all)

  var counts = List.filled(size, u32(0))
  for token in all { counts[token] += 1 }

  counts
}

// Pairs that share a slot are counted together. Each round has another hash, so a pair that's
// missed for that reason is found later.
data Hasher { multiplier: u32, slot_bits: SlotBits }
type SlotBits = Int where 1 <= it <= 17

fn Hasher.new(token_count: Size, round: Size) -> Hasher {
  Hasher {
    multiplier: 0x9e37_79b1 +% u32(round) *% 0x3c6e_f372,
    slot_bits: min(token_count.bit_width() + 1, 17),
  }
}

inline fn Hasher.slot(self, pair: u32) -> Size { Int(pair *% @multiplier) >> (32 - @slot_bits) }

inline fn pair_of(first: u16, second: u16) -> u32 { u32(first) | (u32(second) << 16) }

data Pair { phrase: Phrase, saving: Int }

fn total_saving(pairs: [Pair]) -> Int {
  proved require pairs.size <= max_phrases and every pair in pairs { 0 < pair.saving < 1 << 32 }
  claim 0 <= result <= pairs.size << 32
  claim never panics

  var total = 0
  for pair in pairs { total += pair.saving }

  total
}

simd fn find_pairs(
  all: [u16],
  counts: [u32],
  sizes: [u16],
  hasher: Hasher,
  most: Size,
) -> List<Pair> {
  proved require all.size <= tokens.max_text_size and every token in all { token < counts.size }
  proved require counts.size == sizes.size and every size in sizes { size <= max_phrase_size }
  claim never panics
  claim all.size >= 2 or result.is_empty()
  claim every pair in result { 0 < pair.saving < 1 << 32 }
  claim result.size <= most and every pair in result { pair.phrase.fits(sizes) }

  var tallies = List.filled(1 << hasher.slot_bits, u16(0))
  var common = List.filled(all.size / least_count + 1, u32(0)), common_count = 0
  for i in 1..all.size {
    invariant common_count == tallies.count(tally => tally >= least_count)
      and tallies.sum() <= max(i - 1, 0)
    invariant every pair in common[..common_count] {
      u16.wrap(pair) < counts.size and pair >> 16 < counts.size
    }

    proof are_few(tallies)
    pair = pair_of(all[i - 1], all[i])
    edit tally = tallies[hasher.slot(pair)]
    tally = tally.saturating_add(1)
    common[common_count] = pair
    common_count += Int(tally == least_count)
  }

  var pairs = List<Pair>()
  for pair in common[..common_count] {
    invariant (common_count > 0 or pairs.is_empty())
      and every each in pairs { 0 < each.saving < 1 << 32 }

    (first, second) = (u16.wrap(pair), u16(pair >> 16))
    count = Int(tallies[hasher.slot(pair)])
    if count > min(counts[first], counts[second]) { continue }

    apart = cost(counts[first], all.size) + cost(counts[second], all.size)
    saving = count * (apart - cost(count, all.size) - min(margin, apart / 4)) - phrase_cost
    if saving > 0 and sizes[first] + sizes[second] <= max_phrase_size and pairs.size < most {
      pairs.push(Pair { phrase: Phrase { first, second }, saving })
    }
  }

  pairs
}

// Returns about what each of some tokens costs, in sixteenths of a bit. It's never under a bit.
inline fn cost(count: Size, total: Size) -> Int { max(log2(total) - log2(count), 16) }

inline fn log2(number: Int) -> Int {
  width = number.bit_width()
  16 * width + (((number << 5) >> width) & 15)
}

// Where two pairs overlap, the one that saves more is joined.
simd fn replace_pairs(edit all: List<u16>, pairs: [Pair], first_number: Size, hasher: Hasher) {
  proved require every token in all { token < first_number }
  proved require all.size >= 2
    and first_number + pairs.size < 1 << 16
    and every pair in pairs { 0 < pair.saving < 1 << 32 }
  claim never panics
  claim all.size <= old all.size and split_again(all, pairs, first_number) == old all
  claim every token in all { token < first_number + pairs.size }

  // A slot holds a position in `known`, whose first item matches nothing.
  var slots = List.filled(1 << hasher.slot_bits, u16(0)), known: List<(u32, u32)> = [(0, 0)]
  for i, pair in pairs {
    invariant slots.size == 1 << hasher.slot_bits and every slot in slots { slot < known.size }
    invariant known.size == i + 1
      and every entry in known { is_choice(entry.1, entry.0, pairs, first_number) }

    key = pair_of(pair.phrase.first, pair.phrase.second)
    slots[hasher.slot(key)] = u16(known.size)
    known.push(
      (key, pair_of(u16(first_number + known.size - 1), u16(min(pair.saving / 16 + 1, 0xffff))))
    )
  }

  // A choice is a phrase's saving above its number, or 0 where there's none.
  var kept = 0, choice = u32(0), is_taken = false
  for i in 1..all.size {
    spec done = max(i - 2, 0)

    invariant all.size == (old all).size
      and 0 <= kept <= done
      and all[done..] == (old all)[done..]
      and (i > 1 or not is_taken)
    invariant split_again(all[..kept], pairs, first_number) == (old all)[..done + Int(is_taken)]
    invariant every token in all[..kept] { token < first_number + pairs.size }
    invariant i <= 1 or is_choice(choice, pair_of(all[i - 2], all[i - 1]), pairs, first_number)

    key = pair_of(all[i - 1], all[i])
    (held, its_choice) = known[slots[hasher.slot(key)]]
    next = its_choice & (u32(held != key) -% 1)
    if i > 1 {
      joins = (choice >= max(next, 1)) & (not is_taken)
      all[kept] = if joins { u16.wrap(choice) } else { all[i - 2] }
      kept += Int(not is_taken)
      is_taken = joins
    }

    choice = next
  }

  proof splits_the_rest(
    all[..kept],
    all[max(all.size - 2 + Int(is_taken), 0)..],
    pairs,
    first_number,
  )
  all.remove_range(kept, all.size - 2 + Int(is_taken))
}

// A phrase that lost all of its places to others still has a number, but it needn't cost much.
fn blank_unused(edit phrases: [Phrase], counts: [u32]) {
  proved require phrases.size <= counts.size and are_built_up(phrases, counts.size - phrases.size)
  claim never panics
  claim any is_used: List<Bool> { is_blanked(old phrases, phrases, is_used, counts, 0) }

  word_count = counts.size - phrases.size
  var is_used = counts.map(count => count > 0)
  for i in reverse 0..phrases.size {
    invariant is_blanked(old phrases, phrases, is_used, counts, i)
      and phrases[..i] == (old phrases)[..i]

    if not is_used[word_count + i] { phrases[i] = Phrase { first: 0, second: 0 } }
    (is_used[phrases[i].first], is_used[phrases[i].second]) = (true, true)
  }
}

pub spec fn phrases_at(data: [u8], at: Int) -> ([Phrase], Int)? {
  opaque

  (count, firsts_start) = try size_at(data, at)
  (firsts, seconds_start) = try numbers_at(data, firsts_start, count)
  (seconds, end) = try numbers_at(data, seconds_start, count)
  if not every i in 0..count { 0 <= firsts[i] < 1 << 16 and 0 <= seconds[i] < 1 << 16 } {
    return none
  }

  (
    range_list(0, count).map(i => Phrase {
      first: as_token(firsts.get(i) else 0),
      second: as_token(seconds.get(i) else 0),
    }),
    end,
  )
}

spec fn as_token(number: Int) -> u16 {
  if 0 <= number < 1 << 16 { u16(number) } else { 0 }
}

pub fn put(edit writer: Writer, phrases: [Phrase]) {
  proved require phrases.size <= max_phrases
  claim never panics
  claim every data: List<u8> {
    if writer.begins(data) {
      (old writer).begins(data)
        and phrases_at(data, old writer.bit_count()) == (phrases, writer.bit_count())
    }
  }

  writer.put_size(phrases.size)
  numbers.put(edit writer, phrases.map(phrase => Number(phrase.first)))
  numbers.put(edit writer, phrases.map(phrase => Number(phrase.second)))
}

// Spells out the phrases, and adds them to the words.
pub fn get(edit reader: Reader, edit words: Spelled) fails Corrupt {
  proved require words.is_sound() and words.bytes.size <= 1 << 30
  claim never panics
  claim if succeeds { reader.is_past(old reader) }
  claim if succeeds {
    words.is_sound() and words.pieces.size <= old words.pieces.size + max_phrases
  }

  claim every meanings: List<Meaning> {
    if (old words).means(meanings)
        and phrases_at(reader.bytes, old reader.position) is some((phrases, end))
        and are_sound(meanings, phrases) {
      succeeds and words.means(with_phrases(meanings, phrases)) and reader.position == end
    }
  }

  spec phrases = if phrases_at(reader.bytes, reader.position) is some((found, _)) {
    found
  } else {
    []
  }

  spec is_read = phrases_at(reader.bytes, reader.position) is not none
  count = reader.get_size(max_phrases)
  firsts = numbers.get(edit reader, count)
  seconds = numbers.get(edit reader, count)
  for i in 0..count {
    invariant words.is_sound() and words.pieces.size == old words.pieces.size + i
    invariant words.bytes.size <= old words.bytes.size + i * max_phrase_size
    invariant every meanings: List<Meaning> {
      if is_read and (old words).means(meanings) and are_sound(meanings, phrases) {
        phrases.size == count and words.means(with_phrases(meanings, phrases[..i]))
      }
    }

    prove every meanings: List<Meaning> {
      if is_read and (old words).means(meanings) and are_sound(meanings, phrases) {
        before = with_phrases(meanings, phrases[..i])
        can_join(before, firsts[i], seconds[i])
          and with_phrases(meanings, phrases[..i + 1])
            == before + [before[firsts[i]].then(before[seconds[i]])]
      }
    } by {
      comes_before(meanings, phrases, i + 1)
      prove phrases[i].first == firsts[i] and phrases[i].second == seconds[i]
    }

    add_phrase(edit words, firsts[i], seconds[i])
  }
}

spec fn can_join(meanings: [Meaning], first: Int, second: Int) -> Bool {
  0 <= first < meanings.size
    and 0 <= second < meanings.size
    and with_space(meanings[first].then(meanings[second])).size <= max_phrase_size
}

inline fn add_phrase(edit words: Spelled, first_number: Int, second_number: Int) fails Corrupt {
  proved require words.is_sound() and words.bytes.size <= 1 << 31
  claim if succeeds {
    words.is_sound()
      and words.pieces.size == old words.pieces.size + 1
      and words.bytes.size <= old words.bytes.size + max_phrase_size
  }

  claim every meanings: List<Meaning> {
    if (old words).means(meanings) and can_join(meanings, first_number, second_number) {
      succeeds and words.means(meanings + [meanings[first_number].then(meanings[second_number])])
    }
  }

  first = words.pieces.get(first_number) else fail Corrupt {}
  second = words.pieces.get(second_number) else fail Corrupt {}
  start = words.bytes.size
  first_size = Int(first.size) - Int(first.ends_spaced and not second.starts_spaced)
  size = first_size + second.size
  if size > max_phrase_size { fail Corrupt {} }
  words.bytes.grow_by(size, 0)
  words.bytes.copy_items(first.start, start, first_size)
  words.bytes.copy_items(second.start, start + first_size, second.size)
  words.pieces.push(Piece {
    start: u32(start),
    size: u16(size),
    starts_spaced: first.starts_spaced,
    ends_spaced: second.ends_spaced,
  })
}
