import random
import ./version_1/text_coder as old_text_coder

test "any bytes come back" (words: List<u8>) {
  expect decode(encode(words)) == words
  expect decode(encode_blocks(words)) == words
}

test "any text comes back" (words: Text) { expect decode(encode_blocks(words)) == words.bytes }

test "words are refused if they have one byte too many" (part: List<u8>) {
  words = List.filled(each(1, 100), concat([part, " "])).flatten()
  expect decode(encode(words), words.size) == words
  expect decode(encode(words), words.size - 1) fails Corrupt {}
}

test "noise comes back, and hardly grows" {
  var rng = random.new(1)
  noise = rng.bytes(20_000)
  coded = encode(noise)
  expect decode(coded) == noise
  expect coded.size == noise.size + 1
}

test "a long run comes back, and takes almost nothing" {
  run = List.filled(50_000, u8(each(0, 0x80, 0xff)))
  coded = encode(run)
  expect decode(coded) == run
  expect coded.size < 100
}

test "any mix of sayings comes back" (choices: List<u8>) {
  sayings = [
    "Good night ",
    "good ",
    "night, night ",
    "a a a ",
    "今夜は",
    "<i>",
    "\n\u{1}k\n",
    "да ",
  ]
  words = choices.map(choice => sayings[choice % 8]).join("").repeat(5)
  expect decode(encode_blocks(words)) == words.bytes
}

test "a text with too many words for one block comes back" {
  words = List.filled_by(40_000, i => "{i}").join(" ")
  expect decode(encode_blocks(words)) == words.bytes
  expect decode(encode_blocks(words), words.size - 1) fails Corrupt {}
}

test "words are learned as well in any script" {
  vocabulary = each(
    "where are you going tonight never mind darling",
    "куда ты идёшь сегодня вечером неважно моя дорогая",
    "今夜は どこへ 行くの 気に しないで ねえ あなた 本当に",
  )
    .words()
    .list()
  var rng = random.new(2), words = ""
  for _ in 0..2000 { words.add("{vocabulary[rng.below(8)]} ") }

  // Choosing one word of eight takes 3 bits, so nothing could do better than 750 bytes. The
  // codes, and spelling the words, come on top of that.
  coded = encode(words)
  expect decode(coded) == words.bytes
  expect coded.size < 750 * 3 / 2
}

test "bytes that no encoder wrote don't panic or fill the memory" (coded: List<u8>) {
  words = decode(concat([[in_blocks], coded])) catch _ { [] }
  expect words.size <= 100_000 * coded.size
}

test "a size that the words don't add up to is refused" {
  var text = try tokens.cut("to be or not to be"), writer = Writer()
  writer.put(in_blocks, 8)
  writer.put_size(each(0, 17, 19, 4_000_000_000))
  spelling.put(edit writer, text)
  (joined, counts) = phrases.join(edit text)
  phrases.put(edit writer, joined)
  references.put(edit writer, text, joined, counts)
  writer.put(0, 1)
  expect decode(writer.finish()) fails Corrupt {}
}

test "words that follow Zipf's law take no more room than with the first version's coder" {
  letters = each("tnsrhldceaoiu", "тнсрвлкмоеаиу").char_list()
  var rng = random.new(3), words = ""
  vocabulary = List.filled_by(2000, _ => {
    List
      .filled_by(2 + rng.below(2), _ => "{letters[rng.below(8)]}{letters[8 + rng.below(5)]}")
      .join("")
  })

  for _ in 0..4000 { words.add("{vocabulary[rng.below(2000 >> rng.below(11))]} ") }
  expect decode(encode(words)) == words.bytes
  expect encode(words).size <= old_text_coder.encode(words).size
}
