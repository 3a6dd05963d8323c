import random

fn expanded(token: u16, word_count: Size, phrases: [Phrase]) -> List<u16> {
  if token < word_count { return [token] }
  phrase = phrases[token - word_count]
  expanded(phrase.first, word_count, phrases) + expanded(phrase.second, word_count, phrases)
}

// Returns how many tokens are left.
fn expect_same_words(words: Str) -> Size {
  before = tokens.cut(words) else panic("too many words")
  var after = copy before
  (phrases, counts) = join(edit after)
  expect after.tokens.flat_map(token => expanded(token, after.words.size, phrases)) == before.tokens
  expect counts == count_each(after.tokens, after.words.size + phrases.size)
  after.tokens.size
}

test "phrases stand for the words that they replaced" (choices: List<u8>) {
  sayings = ["good night ", "good ", "night, night ", "a a a ", "今夜は", "<i>"]
  _ = expect_same_words(choices.map(choice => sayings[choice % 6]).join("").repeat(5))
}

test "a saying that keeps coming is one token" {
  var rng = random.new(1)
  lines = List.filled_by(200, _ => "{rng.below(1000)} align:start line:90%\n")
  expect expect_same_words(lines.join("")) <= 2 * 200 + 8
}

test "words that come in any order are left alone" {
  var rng = random.new(1)
  expect expect_same_words(List.filled_by(3000, _ => "{rng.below(30)}").join(" ")) == 3000
}

test "a phrase that's made of later ones, or is too long, is refused" {
  doublings = List.filled_by(10, i => Phrase { first: u16(i), second: u16(i) })
  var writer = Writer()
  put(edit writer, if each(true, false) { doublings } else { doublings[1..2] })
  coded = writer.finish()
  var reader = Reader(coded)
  piece = Piece { start: 0, size: 1, starts_spaced: false, ends_spaced: false }
  var words = Spelled { bytes: ['a'], pieces: [piece] }
  expect get(edit reader, edit words) fails Corrupt {}
}
