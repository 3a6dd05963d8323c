// Codes a text's tokens as references to its words.
//
// Words that are about as common share a bucket. A token is its bucket's symbol, and then its
// word's place in the bucket as plain bits. A word's first token is just the symbol `next_word`,
// since the words were spelled in that order, so a word that comes only once needs no bucket.
// Phrases and their parts come in no such order, and are *listed*: every token names their bucket.

part proofs/references
part proofs/shelves

import cursor/bits as stream { number_at, word_matches }
import sorted/numbers as sorting
import ./bits { Corrupt, Reader, Writer, section_at }
import ./phrases { Phrase, are_built_up, are_counts_of, is_listed, turn_after }
import ./spelling { Piece, Spelled, with_space }
import ./symbols { Symbol, symbols_at }
import ./tokens { Meaning, Tokenized, Word, text_of }

// These follow one another in different ways, so each kind has its own buckets.
type Kind = separator | capitalized | plain

// The four commonest words of a kind have a bucket each. Then there are two buckets of 2, two of 4,
// and so on.
const buckets_per_kind = 32
const bucket_count = Kind.all.size * buckets_per_kind
const next_word = u16(bucket_count)
const no_bucket = u16(bucket_count)

// A table of buckets has this many entries, which is the next power of two after `no_bucket`. So a
// symbol's low bits can be its index with no test, even in a forged text.
const table_size = 128

// This bit, above those, is added to a listed word's bucket.
const listed = u16(table_size)

// A separator that's this common, as the break between two cues is, has a code of its own for what
// follows it.
const least_for_context = 200

// Such a separator's symbol is the key of its context. All other symbols share these two keys,
// which are negative so that they can't be any symbol's.
const after_word = -1
const after_rare_separator = -2

// How a token is written: its symbol, its place and the place's width. Above those is a word's
// number plus one, unless it's listed, so a word is new if that's higher than any before.
type Reference { packed: u64 }

inline fn Reference.new(number: Size, bucket: Symbol, width: u8, place: u16) -> Reference {
  claim if number < max_numbers and width <= 16 { result.is_for(number, bucket, width, place) }

  turn = if bucket < listed { u64(number + 1) } else { 0 }
  Reference { packed: (turn << 32) | (u64(place) << 16) | (u64(bucket % listed) << 8) | u64(width) }
}

// Tokens have 16 bits.
const max_numbers = 1 << 16

// Returns where these tokens end, or none if they aren't what's here. There are `count` words and
// phrases.
pub spec fn tokens_end(data: [u8], at: Int, count: Int, all: [u16]) -> Int? {
  opaque

  (buckets, heads_start) = try symbols_at(data, at)
  (heads, next) = try symbols_at(data, heads_start)
  (start, end) = try section_at(data, next)
  if buckets.size != count or not are_buckets(buckets) or heads.size != all.size { return none }
  if end == start + places_size(buckets, heads, heads.size)
      and refer_to(data, start, buckets, heads, all) {
    end
  } else {
    none
  }
}

// `counts` has how many tokens each word and phrase has.
pub fn put(edit writer: Writer, text: Tokenized, phrases: [Phrase], counts: [u32]) {
  proved require counts.size == text.words.size + phrases.size and counts.size < max_numbers
  proved require are_counts_of(counts, text.tokens)
    and turn_after(phrases, text.words.size, text.tokens) is not none
  proved require text.tokens.size <= tokens.max_text_size
    and every word in text.words { tokens.lies_within(word, text.padded) }
  proved require are_built_up(phrases, text.words.size) and every word in 0..text.words.size {
    counts[word] > 0 or is_listed(phrases, text.words.size, word)
  }

  claim never panics
  claim every data: List<u8> {
    if writer.begins(data) {
      (old writer).begins(data)
        and tokens_end(data, old writer.bit_count(), counts.size, text.tokens) == writer.bit_count()
    }
  }

  var buckets: List<Symbol> = List.filled(text.words.size, no_bucket)
  buckets.grow_by(phrases.size, no_bucket + listed)
  for i, phrase in phrases {
    invariant buckets.size == counts.size
    invariant every number, bucket in buckets {
      bucket
        == no_bucket + if is_listed(phrases[..i], text.words.size, number) { listed } else { 0 }
    }

    buckets[phrase.first] |= listed
    buckets[phrase.second] |= listed
  }

  choose_buckets(edit buckets, counts, number => {
    var last = number
    while last >= text.words.size {
      invariant last < counts.size

      last = phrases[last - text.words.size].second
    }

    kind_of(text, text.words[last])
  })

  symbols.put(edit writer, buckets, (_, _) => 0)
  proof all_in_turn(phrases, text.words.size, buckets, counts, text.tokens)
  (heads, places) = write_tokens(text.tokens, buckets)
  symbols.put(edit writer, heads, (symbol, count) => {
    if symbol >= buckets_per_kind { return after_word }
    if count >= least_for_context { symbol } else { after_rare_separator }
  })

  writer.put_section(places)
  spec start = writer.bit_count() - places.bit_count()
  prove every data: List<u8> {
    if writer.begins(data) { refer_to(data, start, buckets, heads, text.tokens) }
  } by {
    refer_further_on(data, start, buckets, heads, text.tokens)
  }
}

// A wrong guess at what's a capital only costs room. These are those of ASCII, Greek and Cyrillic.
inline fn kind_of(text: Tokenized, word: Word) -> Kind {
  start = text.padded.load_be16(word.start())
  is_capital = (start -% 0x4100 < 0x1a00) | (start -% 0xce86 < 0x24) | (start -% 0xd080 < 0x30)
  if not text.is_spaced(word) { :separator } else if is_capital { :capitalized } else { :plain }
}

inline fn choose_buckets(edit buckets: [Symbol], counts: [u32], kind: fn(Size) -> Kind) {
  proved require buckets.size == counts.size
    and are_buckets(buckets)
    and every bucket in buckets { bucket < 2 * listed }
  proved require every word, count in counts { count > 0 or buckets[word] >= listed }
  claim are_buckets(buckets)
    and every word, bucket in buckets { (bucket < listed) == ((old buckets)[word] < listed) }
  claim every word, bucket in buckets {
    bucket % listed < no_bucket or counts[word] <= Int(bucket < listed)
  }

  // A key sorts by rarity, and holds the word too. Beyond 16 bits, all counts are alike.
  var keys = List.filled(counts.size + 1, u32(0)), needed = 0
  for word, count in counts {
    invariant every key in keys[..needed] { key & 0xffff < buckets.size }
    invariant 0 <= needed <= word and keys.size == counts.size + 1
    invariant every earlier in 0..word {
      counts[earlier] <= Int(buckets[earlier] < listed) or has_key(keys[..needed], earlier)
    }

    uses = count - u32(buckets[word] < listed)
    keys[needed] = ((0xffff - min(uses, 0xffff)) << 16) | u32(word)
    needed += Int(uses > 0)
  }

  keys.truncate(needed)
  sorting.sort_u32s(edit keys)
  prove every word, count in counts { count <= Int(buckets[word] < listed) or has_key(keys, word) }
  var ranks = [0; Kind.all.size]
  for i, key in keys {
    invariant every rank in ranks { 0 <= rank <= i }
    invariant are_buckets(buckets) and every word, bucket in buckets {
      bucket < 2 * listed and (bucket < listed) == ((old buckets)[word] < listed)
    }

    invariant every done in keys[..i] {
      done & 0xffff < buckets.size and buckets[done & 0xffff] % listed < no_bucket
    }

    own = Int(kind(key & 0xffff))
    halvings = max(ranks[own].bit_width() - 2, 0)
    prove 2 * halvings + (ranks[own] >> halvings) < buckets_per_kind by { cases halvings }
    edit bucket = buckets[key & 0xffff]
    bucket =
      (bucket & listed) | u16(own * buckets_per_kind + 2 * halvings + (ranks[own] >> halvings))
    ranks[own] += 1
  }
}

const max_pieces = 1 << 22

// Returns how many bits a place takes in each bucket.
fn widths_of(buckets: [Symbol]) -> [u8; table_size] {
  claim every bucket in 0..bucket_count { bucket_size(buckets, bucket) <= 1 << result[bucket] }
  claim every bucket in 0..table_size { result[bucket] == width_of(buckets, bucket) }
  claim if buckets.size <= max_pieces {
    every width in result { width <= 22 }
  }

  var sizes = [u32(0); table_size]
  for i, bucket in buckets {
    invariant every k in 0..table_size { sizes[k] == bucket_size(buckets[..i], k) }

    sizes[bucket % listed] += 1
  }

  sizes[no_bucket] = 0
  var widths = [u8(0); table_size]
  for bucket, size in sizes { widths[bucket] = u8((max(size, 1) - 1).bit_width()) }
  widths
}

fn references_to(buckets: [Symbol]) -> List<Reference> {
  proved require are_buckets(buckets)
  claim never panics
  claim result.size == buckets.size
    and every number, reference in result { reference.is_in(buckets, number) }

  widths = widths_of(buckets)
  var filled = [u16(0); table_size], references = List.filled(buckets.size, Reference { packed: 0 })
  for number, bucket in buckets {
    invariant references.size == buckets.size
      and every k in 0..table_size { filled[k] == bucket_size(buckets[..number], k) }

    place = filled[bucket % listed]
    filled[bucket % listed] = place + 1
    references[number] = Reference(number, bucket, widths[bucket % listed], place)
  }

  references
}

// Returns each token's symbol, and the places of those that have one.
simd fn write_tokens(all: [u16], buckets: [Symbol]) -> (List<Symbol>, Writer) {
  proved require are_buckets(buckets) and are_in_turn(buckets, all)
  proved require all.size <= tokens.max_text_size
  claim never panics
  claim result.1.bit_count() <= 16 * all.size
  claim result.0.size == all.size
    and result.1.bit_count() == places_size(buckets, result.0, all.size)
  claim every data: List<u8> {
    if result.1.begins(data) { refer_to(data, 0, buckets, result.0, all) }
  }

  references = references_to(buckets)
  spec written_heads = range_list(0, all.size).map(i => head_of(buckets, all, i))
  var heads: List<Symbol> = List.filled(all.size, 0), places = Writer(), latest = u64(0)
  places.make_room(16 * all.size)
  for i, token in all {
    invariant places.bit_count() <= 16 * i
    invariant heads.size == all.size and heads[..i] == written_heads[..i]
    invariant latest == latest_of(buckets, all, i)
      and unlisted_before(buckets, latest) == firsts_before(written_heads, i)
    invariant places.bit_count() == places_size(buckets, written_heads, i)
    invariant every data: List<u8> {
      if places.begins(data) { refer_to(data, 0, buckets, written_heads, all[..i]) }
    }

    proof is_written(buckets, all, i, references[token])
    held = references[token].packed
    written = if held >> 32 > latest { u64(next_word) << 8 } else { held }
    latest = max(latest, held >> 32)
    heads[i] = u16((written >> 8) & (table_size - 1))
    places.put_in_room((written >> 16) & 0xffff, Int(written & 31))
  }

  (heads, places)
}

// Where a bucket's words are among the slots.
data Shelf { first: u32, width: PlaceWidth, place_mask: u32, is_next_word: Bool }
type PlaceWidth = u8 where it < 32

spec fn Shelf.is_small(self) -> Bool { @first <= 1 << 30 and @place_mask <= 1 << 30 }

// Fails unless the text has just this size.
pub fn get(edit reader: Reader, take words: Spelled, size: Size) -> List<u8> fails Corrupt {
  proved require words.is_sound()
    and words.pieces.size <= max_pieces
    and size <= tokens.max_text_size
  claim never panics
  claim if succeeds { result.size == size and reader.is_past(old reader) }
  claim every meanings: List<Meaning>, all: List<u16> {
    if (old words).means(meanings)
        and tokens_end(reader.bytes, old reader.position, meanings.size, all) is some(end)
        and all.size <= size
        and text_of(meanings, all).bytes.size == size {
      succeeds and result == text_of(meanings, all).bytes and reader.position == end
    }
  }

  buckets = symbols.get(edit reader, words.pieces.size)
  if buckets.size != words.pieces.size or buckets.any(bucket => bucket % listed > no_bucket) {
    fail Corrupt {}
  }

  heads = symbols.get(edit reader, size)
  places = reader.skip_section()

  var slots = take words.pieces, bytes = take words.bytes
  (shelves, slot_count) = shelves_of(buckets)
  slots.grow_to(slot_count, Piece { start: 0, size: 0, starts_spaced: false, ends_spaced: false })
  shelve(edit slots, buckets, shelves, proof_only(bytes.size))
  chosen = read_places(heads, reader.bytes, places, shelves, proof_only(buckets))
  bytes.grow_by(copied_at_once, 0)

  write_text(chosen, slots, bytes, size)
}

// The slots have the words that aren't listed, for `next_word`, and then each bucket's. Also
// returns how many there are.
inline fn shelves_of(buckets: [Symbol]) -> ([Shelf; table_size], Size) {
  proved require buckets.size <= max_pieces
  claim are_shelves_of(result.0, buckets)
    and have_room(result.0, buckets, result.1)
    and result.1 <= 1 << 30

  var shelves = [Shelf { first: 0, width: 0, place_mask: 0, is_next_word: true }; table_size]
  var slot_count = buckets.size
  for bucket, width in widths_of(buckets)[..bucket_count] {
    invariant buckets.size <= slot_count <= (bucket + 1) * max_pieces
    invariant every k in 0..bucket {
      buckets.size <= shelves[k].first and shelves[k].first + bucket_size(buckets, k) <= slot_count
    }

    shelves[bucket] = Shelf {
      first: u32(slot_count),
      width,
      place_mask: (u32(1) << width) - 1,
      is_next_word: false,
    }

    slot_count += 1 << width
  }

  (shelves, slot_count)
}

// The first slots have the words in order, to begin with.
inline fn shelve(
  edit slots: [Piece],
  buckets: [Symbol],
  shelves: [Shelf; table_size],
  byte_count: ProofOnly<Int>,
) {
  proved require have_room(shelves, buckets, slots.size)
    and slots.size <= 1 << 30
    and are_shelves_of(shelves, buckets)
  proved require every bucket in buckets { bucket % listed <= no_bucket }
  proved require every piece in slots { piece.lies_within(byte_count) }
  claim every piece in slots { piece.lies_within(byte_count) }
  claim are_shelved(slots, old slots, buckets, shelves, buckets.size)

  var free = shelves.map(shelf => shelf.first), unlisted = 0
  for word, bucket in buckets {
    invariant free.size == table_size
      and 0 <= unlisted <= word
      and unlisted == unlisted_before(buckets, word)
    invariant every k in 0..bucket_count {
      free[k] == shelves[k].first + bucket_size(buckets[..word], k)
    }

    invariant every k in word..buckets.size { slots[k] == (old slots)[k] }

    proof has_own_slot(buckets, word)

    // A word with no bucket is copied to where it already is.
    piece = slots[word]
    free[no_bucket] = u32(word)
    slots[free[bucket % listed]] = piece
    free[bucket % listed] += 1
    slots[unlisted] = piece
    unlisted += Int(bucket < listed)
  }
}

const copied_at_once = 32

simd fn write_text(chosen: [u32], slots: [Piece], bytes: [u8], size: Size) -> List<u8>
    fails Corrupt {
  proved require size <= tokens.max_text_size
  proved require every piece in slots { piece.lies_within(bytes.size - copied_at_once) }
  claim never panics
  claim if succeeds { result.size == size }
  claim every meanings: List<Meaning>, all: List<u16> {
    if are_chosen(chosen, slots, bytes, meanings, all)
        and text_of(meanings, all).bytes.size == size {
      succeeds and result == text_of(meanings, all).bytes
    }
  }

  var text = List.filled(size + 1 + copied_at_once, u8(0)), at = 0, has_space = false
  for i, slot in chosen {
    invariant text.size == size + 1 + copied_at_once and 0 <= at <= text.size
    invariant every meanings: List<Meaning>, all: List<u16> {
      if are_chosen(chosen, slots, bytes, meanings, all) {
        text[..at] == with_space(text_of(meanings, all[..i]))
          and has_space == text_of(meanings, all[..i]).ends_spaced
      }
    }

    prove every meanings: List<Meaning>, all: List<u16> {
      if are_chosen(chosen, slots, bytes, meanings, all) {
        slot < slots.size
          and comes_next(text[..at], has_space, slots[slot], bytes, text_of(meanings, all[..i + 1]))
          and text_of(meanings, all[..i + 1]).bytes.size <= text_of(meanings, all).bytes.size
      }
    } by {
      text_grows(meanings, all, i + 1)
    }

    piece = slots.get(slot) else fail Corrupt {}

    // A spaced word comes with its space, which is taken back unless another follows.
    at -= Int(has_space & (not piece.starts_spaced))
    has_space = piece.ends_spaced
    if not (0 <= at <= text.size - copied_at_once) { fail Corrupt {} }
    spec before = text[..at]
    start = Int(piece.start)
    text[at..at + copied_at_once].copy_from(bytes[start..start + copied_at_once])
    if piece.size > copied_at_once {
      if at + piece.size > text.size { fail Corrupt {} }
      text[at..at + piece.size].copy_from(bytes[start..start + piece.size])
    }

    at += piece.size
    prove text[..at] == before + bytes[start..start + piece.size]
  }

  if at - Int(has_space) != size { fail Corrupt {} }
  text.truncate(size)
  text
}

// Returns each token's slot.
simd fn read_places(
  heads: [Symbol],
  coded: [u8],
  places: bits.Section,
  shelves: [Shelf; table_size],
  buckets: ProofOnly<List<Symbol>>,
) -> List<u32> fails Corrupt {
  proved require heads.size <= tokens.max_text_size and places.start <= 1 << 51
  proved require are_shelves_of(shelves, buckets)
  spec is_sound = buckets.size <= max_numbers and every head in heads { head <= next_word }
  claim never panics
  claim if is_sound and places.end == places.start + places_size(buckets, heads, heads.size) {
    succeeds
  }

  claim if succeeds and is_sound {
    result.size == heads.size and every i, slot in result {
      slot == shelves[heads[i]].first + place_at(coded, places.start, buckets, heads, i)
    }
  }

  var slots = List.filled(heads.size, u32(0)), position = places.start, unseen = 0, at = 0
  while at + 3 <= heads.size {
    invariant 0 <= unseen <= at <= heads.size
      and position <= places.start + 64 * at
      and slots.size == heads.size
    invariant if is_sound {
      position == places.start + places_size(buckets, heads, at)
        and unseen == firsts_before(heads, at)
    }

    invariant if is_sound {
      every i in 0..at {
        slots[i] == shelves[heads[i]].first + place_at(coded, places.start, buckets, heads, i)
      }
    }

    var word = bits.peek(coded, position) | 1
    for i in at..at + 3 {
      invariant 0 <= unseen <= i and slots.size == heads.size
      invariant if is_sound {
        has_places(word, coded, position, places.start + places_size(buckets, heads, i), i - at)
          and unseen == firsts_before(heads, i)
      }

      invariant if is_sound {
        every k in 0..i {
          slots[k] == shelves[heads[k]].first + place_at(coded, places.start, buckets, heads, k)
        }
      }

      proof takes_place(word, coded, position, i - at, shelves[heads[i] % table_size].width)
      slots[i] = shelves[heads[i] % table_size].next_slot(edit word, edit unseen)
    }

    position += word.trailing_zeros()
    at += 3
  }

  var word = bits.peek(coded, position) | 1
  for i in at..heads.size {
    invariant 0 <= unseen <= i and slots.size == heads.size
    invariant if is_sound {
      has_places(word, coded, position, places.start + places_size(buckets, heads, i), i - at)
        and unseen == firsts_before(heads, i)
    }

    invariant if is_sound {
      every k in 0..i {
        slots[k] == shelves[heads[k]].first + place_at(coded, places.start, buckets, heads, k)
      }
    }

    proof takes_place(word, coded, position, i - at, shelves[heads[i] % table_size].width)
    slots[i] = shelves[heads[i] % table_size].next_slot(edit word, edit unseen)
  }

  if position + word.trailing_zeros() != places.end { fail Corrupt {} }
  slots
}

inline fn Shelf.next_slot(self, edit word: u64, edit unseen: Int) -> u32 {
  place = u32.wrap(word.rotate_left(@width)) & @place_mask
  slot = Int(@first) + place + (unseen & -Int(@is_next_word))
  word = word <<% @width
  unseen += Int(@is_next_word)
  u32(slot)
}
