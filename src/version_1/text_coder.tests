import random

test "any bytes come back" (words: List<u8>) {
  expect decode(encode(words)) == words
  expect decode_modeled(encode_modeled(words)) == words
}

test "any text comes back" (words: Text) {
  expect decode_modeled(encode_modeled(words)) == words.bytes
}

test "words are refused if they have one byte too many" (part: List<u8>) {
  words = List.filled(each(1, 100), concat([part, " "])).flatten()
  expect decode(encode(words), words.size) == words
  expect decode(encode(words), words.size - 1) fails Corrupt {}
}

test "noise comes back, and hardly grows" {
  var rng = random.new(1)
  noise = rng.bytes(20_000)
  coded = encode(noise)
  expect decode(coded) == noise
  expect coded.size == noise.size + 1
}

test "a long run comes back, and takes almost nothing" {
  run = List.filled(50_000, u8(each(0, 0x80, 0xff)))
  coded = encode(run)
  expect decode(coded) == run
  expect coded.size < 100
}

test "words are learned as well in any script" {
  vocabulary = each(
    "where are you going tonight never mind darling",
    "куда ты идёшь сегодня вечером неважно моя дорогая",
    "今夜は どこへ 行くの 気に しないで ねえ あなた 本当に",
  )
    .words()
    .list()
  var rng = random.new(2), words = ""
  for _ in 0..2000 { words.add("{vocabulary[rng.below(8)]} ") }

  // Choosing one word of eight takes 3 bits, so nothing could do better than 750 bytes. The
  // census, and learning the words, come on top of that.
  expect encode(words).size < 750 * 3 / 2
}

test "bytes that no encoder wrote don't panic or fill the memory" (coded: List<u8>) {
  words = decode_modeled(coded) catch _ { [] }
  expect words.size <= 100_000 * coded.size
}

test "a size that the bytes can't hold is refused" {
  var encoder = Encoder(), sizes = Numbers()
  sizes.put(edit encoder, each(-1, 4_000_000_000))
  Census.of("").put(edit encoder)
  expect decode_modeled(encoder.finish()) fails Corrupt {}
}
