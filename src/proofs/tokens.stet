// Why a text's tokens stand for it.

part of tokens

// ## Cutting the text into words

// The text has `margin` zeros before it, and 64 after.
spec fn is_padded(padded: [u8]) -> Bool {
  margin + 64 <= padded.size <= margin + max_text_size + 64
    and every at, byte in padded { margin <= at < padded.size - 64 or byte == 0 }
}

spec fn are_tokens(padded: [u8], starts: [u32]) -> Bool {
  starts.size > 0 and every i in 1..starts.size {
    runs_to(padded, starts[i - 1], starts[i]) and is_start(padded, starts[i])
  }
}

spec fn is_word_of(padded: [u8], word: Word, start: u32, next: u32) -> Bool {
  start < next <= padded.size
    and word.start() == start
    and not word.is_glued()
    and word.size() <= max_word_size
    and word.size() == size_of(padded, start, next)
}

// A token without its implied space. Its first byte tells whether it's spaced.
spec fn is_run(padded: [u8], start: Int, size: Int) -> Bool {
  margin <= start
    and size > 0
    and start + size <= padded.size - 64
    and is_padded(padded)
    and is_spaced_byte(padded, start)
      == (is_letter(padded[start]) and not stands_alone(padded, start))
    and (size == 3 or not stands_alone(padded, start))
    and (not is_spaced_byte(padded, start)
      or every at in start..start + size { is_spaced_byte(padded, at) })
}

proof fn stays_spaced(padded: [u8], start: Int, next: Int, at: Int) {
  require is_padded(padded),
    runs_to(padded, start, next),
    next <= padded.size - 64,
    is_spaced_byte(padded, start),
    start <= at < next
  decreases at - start
  claim is_spaced_byte(padded, at) or (at == next - 1 and is_implied(padded, at))

  if at > start { stays_spaced(padded, start, next, at - 1) }
}

proof fn is_token(padded: [u8], start: u32, next: u32) {
  require is_padded(padded), runs_to(padded, start, next), is_start(padded, next)

  spec size = size_of(padded, start, next)
  spec has_space = is_spaced_byte(padded, start) and is_spaced_byte(padded, next)
  claim is_run(padded, start, size)
  claim next == start + size + Int(has_space) and if has_space { padded[next - 1] == ' ' }

  prove margin <= start < next <= padded.size - 64
  prove is_spaced_byte(padded, start)
    == (is_letter(padded[start]) and not stands_alone(padded, start))
  if stands_alone(padded, start) {
    // Such a character is a token by itself.
    prove not is_start(padded, start + 1)
      and not is_start(padded, start + 2)
      and is_start(padded, start + 3)
  } else if is_spaced_byte(padded, start) {
    stays_spaced(padded, start, next, next - 1)
    prove every at in start..start + size { is_spaced_byte(padded, at) } by {
      stays_spaced(padded, start, next, at)
    }
  }
}

spec fn text_in(padded: [u8], words: [Word]) -> Meaning {
  last = words.last() else return nothing()
  text_in(padded, words[..words.size - 1]).then(meaning_in(padded, last))
}

// The words are the text up to `end`, and take no more tokens or letters than a decoder allows.
spec fn has_text(padded: [u8], words: [Word], end: Int, ends_spaced: Bool) -> Bool {
  margin <= end <= padded.size
    and text_in(padded, words).bytes == padded[margin..end]
    and text_in(padded, words).ends_spaced == ends_spaced
    and words.size <= end - margin
    and letter_count(words) <= 2 * (end - margin)
}

// The same for the text before a token, where the last space may be implied.
spec fn reaches(padded: [u8], words: [Word], start: Int) -> Bool {
  ends_spaced = text_in(padded, words).ends_spaced
  if ends_spaced and is_spaced_byte(padded, start) {
    has_text(padded, words, start - 1, true) and padded[start - 1] == ' '
  } else {
    has_text(padded, words, start, ends_spaced)
  }
}

// The same after a long run's first piece, which leaves room for an empty word.
spec fn is_inside_run(padded: [u8], words: [Word], at: Int) -> Bool {
  has_text(padded, words, at, text_in(padded, words).ends_spaced)
    and words.size < at - margin
    and letter_count(words) < 2 * (at - margin)
}

proof fn adds_word(padded: [u8], words: [Word], word: Word) {
  require reaches(padded, words, word.start()),
    is_run(padded, word.start(), word.size()),
    not word.is_glued(),
    word.size() <= max_word_size
  claim has_text(
    padded,
    words + [word],
    word.start() + word.size(),
    is_spaced_byte(padded, word.start()),
  )
  claim is_whole(padded, word)
}

proof fn adds_first_piece(padded: [u8], words: [Word], word: Word, size: Int) {
  require reaches(padded, words, word.start()),
    is_run(padded, word.start(), size),
    size > max_word_size
  require word.size() == max_word_size, word.is_glued() == not is_letter(padded[word.start()])
  claim is_inside_run(padded, words + [word], word.start() + max_word_size)
    and is_whole(padded, word)
}

proof fn adds_glued(padded: [u8], words: [Word], word: Word, at: Int) {
  require is_inside_run(padded, words, at),
    word.start() == at,
    word.size() > 0,
    word.is_glued(),
    at + 64 <= padded.size
  claim is_inside_run(padded, words + [word], at + word.size())
}

proof fn adds_last_piece(padded: [u8], words: [Word], empty: Word, last: Word, is_spaced: Bool) {
  spec at = last.start()

  require is_inside_run(padded, words, at),
    0 < last.size() <= max_word_size,
    at + 64 <= padded.size,
    last.is_glued() != is_spaced
  require empty.start() == at,
    empty.size() == 0,
    empty.is_glued(),
    not is_spaced or is_spaced_byte(padded, at)

  claim has_text(
    padded,
    (if is_spaced { words + [empty] } else { words }) + [last],
    at + last.size(),
    is_spaced,
  )
  claim is_whole(padded, last)

  prove meaning_in(padded, empty) == nothing()
}

proof fn all_reach(padded: [u8], earlier: [Word], starts: [u32], words: [Word]) {
  require is_padded(padded),
    are_tokens(padded, starts),
    words.size < starts.size,
    reaches(padded, earlier, starts[0])
  require every i, word in words { is_word_of(padded, word, starts[i], starts[i + 1]) }
  claim reaches(padded, earlier + words, starts[words.size])
    and every word in words { is_whole(padded, word) }

  if words.last() is some(word) {
    spec front = words[..words.size - 1]
    all_reach(padded, earlier, starts, front)
    is_token(padded, starts[front.size], starts[words.size])
    adds_word(padded, earlier + front, word)
  }
}

// ## Finding the words that are the same

// Its own bytes tell whether it's spaced.
spec fn is_whole(padded: [u8], word: Word) -> Bool {
  lies_within(word, padded)
    and (word.is_glued()
      or (word.size() > 0 and (word.size() >= 3 or not stands_alone(padded, word.start()))))
}

spec fn is_table(padded: [u8], slots: [u16], words: [Word], count: Int) -> Bool {
  1 <= count <= words.size
    and (every slot in slots { slot < count })
    and every i in 1..count { is_whole(padded, words[i]) }
}

// Each token's word means what the one that was added does.
spec fn are_tokens_for(padded: [u8], words: [Word], tokens: [u16], added: [Word]) -> Bool {
  tokens.size == added.size and every i, token in tokens {
    token < words.size and meaning_in(padded, words[token]) == meaning_in(padded, added[i])
  }
}

spec fn Index.is_of(self, padded: [u8], tokens: [u16]) -> Bool {
  is_table(padded, @slots, @words, @count)
    and seen_after(0, tokens) == @count - 1
    and are_tokens_for(padded, @words[1..@count], tokens, @added)
    and letter_count(@words[1..@count]) <= letter_count(@added)
}

proof fn sees_more(earlier: [u16], later: [u16]) {
  claim if seen_after(0, earlier) is some(seen) {
    seen_after(0, earlier + later) == seen_after(seen, later)
  }

  if later.size > 0 { sees_more(earlier, later[..later.size - 1]) }
}

proof fn stands_for_text(padded: [u8], words: [Word], tokens: [u16], added: [Word]) {
  require are_tokens_for(padded, words, tokens, added)
  claim text_of(words.map(word => meaning_in(padded, word)), tokens) == text_in(padded, added)

  if tokens.size > 0 {
    stands_for_text(padded, words, tokens[..tokens.size - 1], added[..added.size - 1])
  }
}

// ## Room

// Positions have 16 bits.
const max_count = 1 << 16

spec fn Index.has_room(self, start_count: Int) -> Bool {
  @slots.size > 0 and @hashed.size >= start_count and @words.first() == Word { packed: 0 }
}

proof fn has_few_bits(mask: u64, limit: Int) {
  require margin <= limit <= margin + stride,
    every k in 0..64 { not has_bit(mask, k) or margin <= k < limit }
  claim mask.count_ones() <= limit - margin
}
