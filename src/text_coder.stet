// Compresses a track's words, using nothing from any other track.
//
// Each different word is spelled once, and the text is then coded as references to them. So most of
// the work is done once for a word, and not for each of its bytes.

import ./bits { Corrupt, Reader, Writer }
import ./phrases
import ./references
import ./spelling
import ./tokens { max_text_size }

// The first byte says how the rest is coded. Noise and very short texts are smaller as they are.
const verbatim = u8(0)
const in_blocks = u8(1)

pub fn encode(words: [u8]) -> List<u8> {
  // No text grows by more than a byte.
  claim result.size <= words.size + 1

  coded = encode_blocks(words)
  if coded.size <= words.size { coded } else { concat([[verbatim], words]) }
}

pub fn decode(coded: [u8]) -> List<u8> fails Corrupt {
  claim never panics

  var reader = Reader(coded)
  method = reader.get(8)
  if method == verbatim { return copy coded[1..] }
  if method != in_blocks { fail Corrupt {} }

  var words = get_block(edit reader)
  while reader.get(1) == 1 {
    decreases 8 * reader.bytes.size - reader.position

    words.append(get_block(edit reader))
  }

  reader.finish()
  words
}

// Each block has a vocabulary of its own. Nearly every track is just one.
fn encode_blocks(words: [u8]) -> List<u8> {
  var writer = Writer(), rest = words, limit = max_text_size
  writer.put(in_blocks, 8)
  loop {
    block = rest.first_items(limit)
    var text = tokens.cut(block) else {
      limit = block.size / 2
      continue
    }

    writer.put_size(block.size)
    spelling.put(edit writer, text)
    (joined, counts) = phrases.join(edit text)
    phrases.put(edit writer, joined)
    references.put(edit writer, text, joined, counts)
    rest = rest[block.size..]
    writer.put(Int(not rest.is_empty()), 1)
    if rest.is_empty() { return writer.finish() }
  }
}

fn get_block(edit reader: Reader) -> List<u8> fails Corrupt {
  claim if succeeds { reader.is_past(old reader) }

  size = reader.get_size(max_text_size)
  var vocabulary = spelling.get(edit reader, 2 * size)
  phrases.get(edit reader, edit vocabulary)
  references.get(edit reader, vocabulary, size)
}
