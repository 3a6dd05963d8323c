// The first version's coder of a track's words, which is kept so that old archives still open.
//
// Each byte is spelled as turns in a Huffman tree. At every fork, four contexts vote on the turn:
// no earlier character, the last one, the last two and the last four. The votes add up to the odds
// that drive the arithmetic coder, and then each moves toward the turn that was taken.

import /src/bits { Corrupt }
import /src/bounds { max_words_size }
import ./code_tree { Census, CodeTree, first_leaf }
import ./models { Numbers }
import ./range_coder { Bit, Chance, Decoder, Encoder }

// The first byte says how the rest is coded. Noise and very short texts are smaller as they are.
const verbatim = u8(0)
const modeled = u8(1)

pub fn encode(words: [u8]) -> List<u8> {
  // No text grows by more than a byte.
  claim result.size <= words.size + 1

  coded = encode_modeled(words)
  if coded.size < words.size { concat([[modeled], coded]) } else { concat([[verbatim], words]) }
}

// Fails if there are more than `most` bytes.
pub fn decode(coded: [u8], most: Size = max_words_size) -> List<u8> fails Corrupt {
  claim never panics
  claim if succeeds { result.size <= most }

  method = coded.first() else fail Corrupt {}
  if method == verbatim and coded.size - 1 <= most { return copy coded[1..] }
  if method != modeled { fail Corrupt {} }
  decode_modeled(coded[1..], most)
}

fn encode_modeled(words: [u8]) -> List<u8> {
  var encoder = Encoder(), sizes = Numbers()
  sizes.put(edit encoder, words.size)
  census = Census.of(words)
  census.put(edit encoder)

  tree = CodeTree(census)
  routes = tree.routes()
  var model = Model(words.size)
  for byte in words {
    route = routes[byte]
    var node = 0
    for place in reverse 0..route.count {
      turn = Int((route.turns >> place) & 1)
      _ = model.code_turn(node, chance => {
        encoder.put(turn, chance)
        turn
      })

      node = tree.children[node][turn]
    }

    model.follow(byte)
  }

  encoder.finish()
}

fn decode_modeled(coded: [u8], most: Size = max_words_size) -> List<u8> fails Corrupt {
  var decoder = Decoder(coded), sizes = Numbers()
  size = Size.of(sizes.get(edit decoder)) else fail Corrupt {}
  if size > most { fail Corrupt {} }
  tree = CodeTree(Census.get(edit decoder))

  var model = Model(size), words = List<u8>()
  for _ in 0..size {
    decoder.check_not_past_end()
    var node = 0
    while node < first_leaf {
      invariant node < tree.fork_count or node >= first_leaf
      decreases 2 * first_leaf - node

      node = tree.children[node][model.code_turn(node, chance => decoder.get(chance))]
    }

    byte = u8(node - first_leaf)
    words.push(byte)
    model.follow(byte)
  }

  decoder.finish()
  words
}

// How many earlier characters each context has. Counting characters and not bytes lets Russian and
// Thai look as far back as English does.
const orders = [0, 1, 2, 4]
const order_count = 4
const character_hash_bits = 12

// Log-odds are ln(p / (1 - p)) in 256ths, where p is the chance of a right turn.
const max_log_odds = 2303

// A vote has its log-odds in the upper 13 bits, and how often it was used in the lower 3. A new one
// learns fast, and a well-used one slowly.
type Vote = i16
const use_bits = 3
const max_uses = 7
const learning_rates: [u16; 8] = [384, 288, 224, 192, 160, 128, 96, 40]

type Model {
  // A context's hash picks a row here, which has a vote for each fork. Rows may overlap, which
  // costs less than telling them apart would.
  votes: List<Vote>,
  rows: [u32; order_count] = [0; order_count],
  row_mask: u32,
  // A hash of each recent character, with the latest lowest.
  characters: u64 = 0,
  // The bytes so far of a UTF-8 character, and how many are still to come.
  partial: u64 = 0,
  awaited: u8 = 0,
  // Corrections are rounded at a point that keeps moving, so that even tiny ones add up.
  rounding: u16 = 0,
}
  where votes.size == Int(row_mask) + 1 + first_leaf,
    every k in 0..order_count { rows[k] <= row_mask }

fn Model.new(text_size: Size) -> Model {
  row_count = 1 << (text_size.bit_width() + 3).clamp(10, 22)
  var model = Model { votes: List.filled(row_count + first_leaf, 0), row_mask: u32(row_count - 1) }
  model.follow(0)
  model
}

// Passes the chance of a right turn to `code`, and learns from the turn that it returns.
inline fn Model.code_turn(edit self, fork: Size, code: fn(Chance) -> Bit) -> Bit {
  require fork < first_leaf

  var votes: [Vote; order_count] = [0; order_count], log_odds = 0
  for k in 0..order_count {
    votes[k] = @votes[Int(@rows[k]) + fork]
    log_odds += Int(votes[k]) >> use_bits
  }

  chance = Int(chance_table[log_odds.clamp(-max_log_odds, max_log_odds) + max_log_odds])
  turn = code(chance)
  error = (turn << 16) - chance
  @rounding = @rounding +% 40_503
  for k in 0..order_count {
    @votes[Int(@rows[k]) + fork] = corrected(votes[k], error, @rounding)
  }

  turn
}

// A vote that can't grow any further stays as it is.
inline fn corrected(vote: Vote, error: Int, rounding: u16) -> Vote {
  uses = Int(vote) & max_uses
  change = (error * learning_rates[uses] + rounding) >> 16
  i16.of(Int(vote) + change * (1 << use_bits) + Int(uses < max_uses)) else vote
}

// Moves the contexts past a byte.
inline fn Model.follow(edit self, byte: u8) {
  @partial = (@partial <<% 8) | u64(byte)
  @awaited = match byte {
    0..=0x7f => 0
    0x80..=0xbf => if @awaited > 0 { @awaited - 1 } else { 0 }
    0xc0..=0xdf => 1
    0xe0..=0xef => 2
    else => 3
  }

  if @awaited == 0 {
    @characters =
      (@characters <<% character_hash_bits) | (hash(@partial) >> (64 - character_hash_bits))
    @partial = 0
  }

  for k in 0..order_count {
    recent = @characters & ((u64(1) << (character_hash_bits * orders[k])) - 1)
    @rows[k] = u32(hash(hash(recent + u64(k << 56)) ^ @partial) >> 40) & @row_mask
  }
}

// Only the upper bits are well mixed.
inline fn hash(key: u64) -> u64 { key *% 0x9e37_79b9_7f4a_7c15 }

// The chance for each log-odds, starting from the least.
const chance_table: List<u16> = make_chances()

// This uses whole numbers, because the table is part of the format and may never vary.
fn make_chances() -> List<u16> {
  var chances = List.filled(2 * max_log_odds + 1, u16(0)), odds_against = 1 << 30
  for log_odds in 0..=max_log_odds {
    chance = (1 << 46) / ((1 << 30) + odds_against)
    chances[max_log_odds + log_odds] = u16(chance)
    chances[max_log_odds - log_odds] = u16(65_536 - chance)
    odds_against = odds_against * 511 / 513  // That's e to the power of -1/256.
  }

  chances
}
