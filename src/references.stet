// Codes a text's tokens as references to its words.
//
// Words that are about as common share a bucket. A token is its bucket's symbol, and then its
// word's place in the bucket as plain bits. A word's first token is just the symbol `next_word`,
// since the words were spelled in that order, so a word that comes only once needs no bucket.
// Phrases and their parts come in no such order, and are *listed*: every token names their bucket.

import arrays
import sorted/numbers as sorting
import ./bits { Corrupt, Reader, Writer }
import ./phrases { Phrase }
import ./spelling { Piece, Spelled }
import ./symbols { Symbol }
import ./tokens { Tokenized, Word }

// These follow one another in different ways, so each kind has its own buckets.
type Kind = separator | capitalized | plain

// The four commonest words of a kind have a bucket each. Then there are two buckets of 2, two of 4,
// and so on.
const buckets_per_kind = 32
const bucket_count = Kind.all.size * buckets_per_kind
const next_word = u16(bucket_count)
const no_bucket = u16(bucket_count)

// This is added to a listed word's bucket.
const listed = u16(128)

// A separator that's this common, as the break between two cues is, has a code of its own for what
// follows it.
const least_for_context = 200

// How a word's next token is written.
data Reference { bucket: u8, width: u8, place: u16 }

// `counts` has how many tokens each word and phrase has.
pub fn put(edit writer: Writer, text: Tokenized, phrases: [Phrase], counts: [u32]) {
  var buckets: List<Symbol> = List.filled(text.words.size, no_bucket)
  buckets.grow_by(phrases.size, no_bucket + listed)
  for phrase in phrases {
    buckets[phrase.first] |= listed
    buckets[phrase.second] |= listed
  }

  choose_buckets(edit buckets, counts, number => {
    var last = number
    while last >= text.words.size { last = phrases[last - text.words.size].second }
    kind_of(text, text.words[last])
  })

  symbols.put(edit writer, buckets, (_, _) => 0)
  (heads, places) = write_tokens(text.tokens, references_to(buckets))
  symbols.put(edit writer, heads, (symbol, count) => {
    if symbol >= buckets_per_kind { -1 } else if count >= least_for_context { symbol } else { -2 }
  })

  writer.put_section(places)
}

// A wrong guess at what's a capital only costs room. These are those of ASCII, Greek and Cyrillic.
inline fn kind_of(text: Tokenized, word: Word) -> Kind {
  start = text.padded.load_be16(word.start())
  is_capital = (start -% 0x4100 < 0x1a00) | (start -% 0xce86 < 0x24) | (start -% 0xd080 < 0x30)
  if not text.is_spaced(word) { :separator } else if is_capital { :capitalized } else { :plain }
}

inline fn choose_buckets(edit buckets: [Symbol], counts: [u32], kind: fn(Size) -> Kind) {
  // A key sorts by rarity, and holds the word too. Beyond 16 bits, all counts are alike.
  var keys = List.filled(counts.size + 1, u32(0)), needed = 0
  for word, count in counts {
    uses = count - u32(buckets[word] < listed)
    keys[needed] = ((0xffff - min(uses, 0xffff)) << 16) | u32(word)
    needed += Int(uses > 0)
  }

  sorting.sort_u32s(edit keys[..needed])
  var ranks = [0; Kind.all.size]
  for key in keys[..needed] {
    own = Int(kind(key & 0xffff))
    halvings = max(ranks[own].bit_width() - 2, 0)
    edit bucket = buckets[key & 0xffff]
    bucket =
      (bucket & listed) | u16(own * buckets_per_kind + 2 * halvings + (ranks[own] >> halvings))
    ranks[own] += 1
  }
}

// Returns how many bits a place takes in each bucket.
fn widths_of(buckets: [Symbol]) -> [u8; 128] {
  var sizes = [u32(0); 128]
  for bucket in buckets { sizes[bucket % listed] +%= 1 }
  sizes[no_bucket] = 0
  arrays.map(sizes, size => u8((max(size, 1) - 1).bit_width()))
}

fn references_to(buckets: [Symbol]) -> List<Reference> {
  widths = widths_of(buckets)
  var filled = [u16(0); 128]
  buckets.map(bucket => {
    edit count = filled[bucket % listed]
    count += 1
    Reference { bucket: u8(bucket), width: widths[bucket % listed], place: count - 1 }
  })
}

// Returns each token's symbol, and the places of those that have one.
simd fn write_tokens(all: [u16], references: [Reference]) -> (List<Symbol>, Writer) {
  var heads: List<Symbol> = List.filled(all.size, 0), places = Writer(), unseen = u16(0)
  places.make_room(16 * all.size)
  for i, token in all {
    reference = references[token]
    is_new = (token >= unseen) & (reference.bucket < listed)
    keep = u16(is_new) -% 1
    unseen = max(unseen, (token +% 1) & ~keep)
    heads[i] = next_word ^ (((reference.bucket % listed) ^ next_word) & keep)
    places.put_in_room(reference.place & keep, reference.width & keep & 31)
  }

  (heads, places)
}

// Where a bucket's words are among the slots.
data Shelf { first: u32, width: u32 }

// Fails unless the text has just this size.
pub fn get(edit reader: Reader, take words: Spelled, size: Size) -> List<u8> fails Corrupt {
  buckets = symbols.get(edit reader, words.pieces.size)
  if buckets.size != words.pieces.size or buckets.any(bucket => bucket % listed > no_bucket) {
    fail Corrupt {}
  }

  heads = symbols.get(edit reader, size)
  places = reader.skip_section()

  // The slots have the words that aren't listed, for `next_word`, and then each bucket's.
  var shelves = [Shelf { first: 0, width: 0 }; bucket_count + 1], slots = take words.pieces
  var slot_count = slots.size
  for bucket, width in widths_of(buckets)[..bucket_count] {
    shelves[bucket] = Shelf { first: u32(slot_count), width }
    slot_count += 1 << width
  }

  slots.grow_to(slot_count, Piece { start: 0, size: 0, starts_spaced: false, ends_spaced: false })
  var free = arrays.map(shelves, shelf => shelf.first), unlisted = 0
  for word, bucket in buckets {
    // A word with no bucket is copied to where it already is.
    piece = slots[word]
    free[no_bucket] = u32(word)
    slots[free[bucket % listed]] = piece
    free[bucket % listed] += 1
    slots[unlisted] = piece
    unlisted += Int(bucket < listed)
  }

  var bytes = take words.bytes
  bytes.grow_by(copied_at_once, 0)
  read_tokens(heads, reader.bytes, places, shelves, slots, bytes, size)
}

const copied_at_once = 32

simd fn read_tokens(
  heads: [Symbol],
  coded: [u8],
  places: bits.Section,
  shelves: [Shelf; bucket_count + 1],
  slots: [Piece],
  bytes: [u8],
  size: Size,
) -> List<u8> fails Corrupt {
  var text = List.filled(size + 1 + copied_at_once, u8(0)), at = 0, has_space = false
  var position = places.start, unseen = 0
  for head in heads {
    shelf = shelves.get(head) else fail Corrupt {}
    width = Int(shelf.width & 31)
    is_new = Int(head == next_word)
    slot = shelf.first +% bits.leading(bits.peek(coded, position), width) +% (unseen & -is_new)
    piece = slots.get(slot) else fail Corrupt {}
    position +%= width
    unseen +%= is_new

    // A spaced word comes with its space, which is taken back unless another follows.
    at -%= Int(has_space & (not piece.starts_spaced))
    has_space = piece.ends_spaced
    end = at +% piece.size
    if end > size + 1 { fail Corrupt {} }
    start = Int(piece.start)
    text[at..at + copied_at_once].copy_from(bytes[start..start + copied_at_once])
    if piece.size > copied_at_once { text[at..end].copy_from(bytes[start..start + piece.size]) }
    at = end
  }

  if at - Int(has_space) != size or position != places.end { fail Corrupt {} }
  text.truncate(size)
  text
}
