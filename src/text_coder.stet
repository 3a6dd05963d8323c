// Compresses a track's words, using nothing from any other track.
//
// Each different word is spelled once, and the text is then coded as references to them. So most of
// the work is done once for a word, and not for each of its bytes.

import cursor/bits as stream { number_at }
import ./bits { Corrupt, Reader, Writer, field_at, size_at }
import ./bounds { max_words_size }
import ./phrases { with_phrases }
import ./references
import ./spelling
import ./tokens { max_text_size, text_of }

// The first byte says how the rest is coded. Noise and very short texts are smaller as they are.
const verbatim = u8(0)
const in_blocks = u8(1)

pub spec fn spells(data: [u8], words: [u8]) -> Bool {
  opaque

  if data.first() == verbatim {
    data[1..] == words
  } else {
    data.first() == in_blocks and are_blocks_at(data, 8, words)
  }
}

// What's left of the data is these words. A bit after each block says whether another follows.
spec fn are_blocks_at(data: [u8], at: Int, words: [u8]) -> Bool {
  decreases words.size

  (size, _) = size_at(data, at) else return false
  size <= words.size and any end: Int {
    is_block_at(data, at, end, words[..size])
      and field_at(data, end, 1) is some((has_more, next))
      and if has_more == 1 {
        size > 0 and are_blocks_at(data, next, words[size..])
      } else {
        size == words.size and (next + 7) / 8 == data.size
      }
  }
}

spec fn is_block_at(data: [u8], at: Int, end: Int, block: [u8]) -> Bool {
  opaque

  claim if result { size_at(data, at) is some((size, _)) and size == block.size }

  (size, words_start) = size_at(data, at) else return false
  (words, phrases_start) = spelling.words_at(data, words_start, 2 * size) else return false
  (joined, next) = phrases.phrases_at(data, phrases_start) else return false
  meanings = with_phrases(words, joined)
  size == block.size
    and size <= max_text_size
    and phrases.are_sound(words, joined)
    and any all: List<u16> {
      references.tokens_end(data, next, meanings.size, all) == end
        and all.size <= size
        and text_of(meanings, all).bytes == block
    }
}

pub fn encode(words: [u8]) -> List<u8> {
  claim never panics
  claim spells(result, words)

  // No text grows by more than a byte.
  claim result.size <= words.size + 1

  coded = encode_blocks(words)
  if coded.size <= words.size { coded } else { concat([[verbatim], words]) }
}

// Fails if there are more than `most` bytes.
pub fn decode(coded: [u8], most: Size = max_words_size) -> List<u8> fails Corrupt {
  claim never panics
  claim if succeeds { result.size <= most }
  claim every words: List<u8> {
    if spells(coded, words) and words.size <= most { succeeds and result == words }
  }

  var reader = Reader(coded)
  method = reader.get(8)
  if method == verbatim and coded.size - 1 <= most { return copy coded[1..] }
  if method != in_blocks { fail Corrupt {} }

  var words = List<u8>()
  loop {
    decreases 8 * reader.bytes.size - reader.position
    invariant every all: List<u8> {
      if spells(coded, all) {
        all.starts_with(words) and are_blocks_at(coded, reader.position, all[words.size..])
      }
    }

    block = get_block(edit reader)
    if words.size + block.size > most { fail Corrupt {} }
    if words.is_empty() { words = block } else { words.append(block) }
    if reader.get(1) == 0 { break }
  }

  reader.finish()
  words
}

// Each block has a vocabulary of its own. Nearly every track is just one.
fn encode_blocks(words: [u8]) -> List<u8> {
  claim terminates
  claim never panics
  claim number_at(result, 0, 8) == in_blocks and are_blocks_at(result, 8, words)

  var writer = Writer(), rest = words, limit = max_text_size
  writer.put(in_blocks, 8)
  loop {
    decreases (rest.size, limit)
    invariant 0 < limit <= max_text_size
    invariant every data: List<u8> {
      if writer.begins(data) and are_blocks_at(data, writer.bit_count(), rest) {
        number_at(data, 0, 8) == in_blocks and are_blocks_at(data, 8, words)
      }
    }

    block = rest.first_items(limit)
    if not put_block(edit writer, block) {
      limit = block.size / 2
      continue
    }

    rest = rest[block.size..]
    writer.put(Int(not rest.is_empty()), 1)
    if rest.is_empty() { return writer.finish() }
  }
}

// Writes nothing and returns false if it has too many different words.
fn put_block(edit writer: Writer, block: [u8]) -> Bool {
  require block.size <= max_text_size
  claim result or block.size > 1
  claim never panics
  claim result or identical(writer, old writer)
  claim every data: List<u8> {
    if result and writer.begins(data) {
      (old writer).begins(data)
        and is_block_at(data, old writer.bit_count(), writer.bit_count(), block)
    }
  }

  var text = tokens.cut(block) else return false
  writer.put_size(block.size)
  spelling.put(edit writer, text)
  (joined, counts) = phrases.join(edit text)
  phrases.put(edit writer, joined)
  references.put(edit writer, text, joined, counts)
  true
}

fn get_block(edit reader: Reader) -> List<u8> fails Corrupt {
  claim if succeeds { reader.is_past(old reader) }
  claim every block: List<u8>, end: Int {
    if is_block_at(reader.bytes, old reader.position, end, block) {
      succeeds and result == block and reader.position == end
    }
  }

  size = reader.get_size(max_text_size)
  var vocabulary = spelling.get(edit reader, 2 * size)
  phrases.get(edit reader, edit vocabulary)
  references.get(edit reader, vocabulary, size)
}
