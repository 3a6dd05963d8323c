// Why joining tokens into phrases leaves the text as it was.

part of phrases

spec fn words_of(phrases: [Phrase], word_count: Int, token: u16) -> [u16] {
  decreases token

  if token < word_count { return [token] }
  phrase = phrases.get(token - word_count) else return []
  if phrase.first >= token or phrase.second >= token { return [] }
  words_of(phrases, word_count, phrase.first) + words_of(phrases, word_count, phrase.second)
}

spec fn all_words(phrases: [Phrase], word_count: Int, all: [u16]) -> [u16] {
  last = all.last() else return []
  all_words(phrases, word_count, all[..all.size - 1]) + words_of(phrases, word_count, last)
}

proof fn has_no_phrases(word_count: Int, all: [u16]) {
  require every token in all { token < word_count }
  claim all_words([], word_count, all) == all
}

proof fn comes_before(words: [Meaning], phrases: [Phrase], count: Int) {
  require 0 <= count <= phrases.size
  claim with_phrases(words, phrases[..count]) == with_phrases(words, phrases)[..words.size + count]

  if count < phrases.size { comes_before(words, phrases[..phrases.size - 1], count) }
}

// A word or phrase takes no more than its size, with a space after it.
spec fn are_sizes_of(sizes: [u16], words: [Meaning], phrases: [Phrase]) -> Bool {
  sizes.size == words.size + phrases.size and every i, meaning in with_phrases(words, phrases) {
    meaning.bytes.size < sizes[i] <= max_phrase_size
  }
}

spec fn Phrase.fits(self, sizes: [u16]) -> Bool {
  @first < sizes.size and @second < sizes.size and sizes[@first] + sizes[@second] <= max_phrase_size
}

// ## One round

spec fn split_again(all: [u16], pairs: [Pair], first_number: Int) -> [u16] {
  last = all.last() else return []
  parts: [u16] = if pairs.get(last - first_number) is some(pair) {
    [pair.phrase.first, pair.phrase.second]
  } else {
    [last]
  }

  split_again(all[..all.size - 1], pairs, first_number) + parts
}

spec fn is_choice(choice: u32, key: u32, pairs: [Pair], first_number: Int) -> Bool {
  choice == 0
    or (pairs.get(u16.wrap(choice) - first_number) is some(pair)
      and pair.phrase.first == u16.wrap(key)
      and pair.phrase.second == key >> 16)
}

proof fn splits_the_rest(front: [u16], rest: [u16], pairs: [Pair], first_number: Int) {
  require every token in rest { token < first_number }
  claim split_again(front + rest, pairs, first_number)
    == split_again(front, pairs, first_number) + rest

  if rest.size > 0 {
    splits_the_rest(front, rest[..rest.size - 1], pairs, first_number)
  }
}

proof fn keeps_words(
  earlier: [Phrase],
  pairs: [Pair],
  word_count: Int,
  unjoined: [u16],
  all: [u16],
) {
  spec first_number = word_count + earlier.size
  spec later = pairs.map(pair => pair.phrase)

  require word_count >= 0,
    split_again(all, pairs, first_number) == unjoined,
    every token in all { token < first_number + pairs.size }
  require every pair in pairs {
    pair.phrase.first < first_number and pair.phrase.second < first_number
  }

  decreases all.size

  claim all_words(earlier + later, word_count, all) == all_words(earlier, word_count, unjoined)

  if all.last() is some(last) {
    spec front = split_again(all[..all.size - 1], pairs, first_number)
    keeps_words(earlier, pairs, word_count, front, all[..all.size - 1])
  }
}

// ## The end

// From the phrase `from` on, those that are used are as they were, and their parts are used too.
spec fn is_blanked(
  before: [Phrase],
  after: [Phrase],
  is_used: [Bool],
  counts: [u32],
  from: Int,
) -> Bool {
  word_count = counts.size - before.size
  after.size == before.size
    and is_used.size == counts.size
    and word_count >= 0
    and (every token, count in counts { count == 0 or is_used[token] })
    and every i, phrase in after {
      i < from
        or if is_used[word_count + i] {
          phrase == before[i]
            and is_used.get(phrase.first) == true
            and is_used.get(phrase.second) == true
        } else {
          phrase == Phrase { first: 0, second: 0 }
        }
    }
}

// What a phrase means follows from what its parts do.
proof fn means_its_parts(words: [Meaning], phrases: [Phrase], token: Int) {
  require are_built_up(phrases, words.size), 0 <= token < words.size + phrases.size

  spec all = with_phrases(words, phrases)
  claim all[token]
    == if phrases.get(token - words.size) is some(phrase) {
      all[phrase.first].then(all[phrase.second])
    } else {
      words[token]
    }
}

proof fn stays_the_same(
  words: [Meaning],
  before: [Phrase],
  after: [Phrase],
  is_used: [Bool],
  counts: [u32],
  token: Int,
) {
  require counts.size == words.size + before.size, is_blanked(before, after, is_used, counts, 0)
  require are_built_up(before, words.size),
    are_built_up(after, words.size),
    is_used.get(token) == true
  decreases token
  claim with_phrases(words, after)[token] == with_phrases(words, before)[token]
  claim if token < 1 << 16 {
    words_of(after, words.size, u16(token)) == words_of(before, words.size, u16(token))
  }

  means_its_parts(words, before, token)
  means_its_parts(words, after, token)
  if after.get(token - words.size) is some(phrase) {
    stays_the_same(words, before, after, is_used, counts, phrase.first)
    stays_the_same(words, before, after, is_used, counts, phrase.second)
  }
}

proof fn means_its_words(words: [Meaning], phrases: [Phrase], front: [u16], token: u16) {
  require are_built_up(phrases, words.size), token < words.size + phrases.size
  decreases token
  claim text_of(words, front + words_of(phrases, words.size, token))
    == text_of(words, front).then(with_phrases(words, phrases)[token])

  means_its_parts(words, phrases, token)
  if phrases.get(token - words.size) is some(phrase) {
    spec (first, second) =
      (words_of(phrases, words.size, phrase.first), words_of(phrases, words.size, phrase.second))
    means_its_words(words, phrases, front, phrase.first)
    means_its_words(words, phrases, front + first, phrase.second)
  }
}

// A phrase's words are all listed, so they don't change whose turn it is.
proof fn takes_no_turn(phrases: [Phrase], word_count: Int, front: [u16], token: u16) {
  require is_listed(phrases, word_count, token)
  decreases token
  claim turn_after(phrases, word_count, front + words_of(phrases, word_count, token))
    == turn_after(phrases, word_count, front)

  if token >= word_count
      and phrases.get(token - word_count) is some(phrase)
      and phrase.first < token
      and phrase.second < token {
    spec (first, second) =
      (words_of(phrases, word_count, phrase.first), words_of(phrases, word_count, phrase.second))
    takes_no_turn(phrases, word_count, front, phrase.first)
    takes_no_turn(phrases, word_count, front + first, phrase.second)
  }
}

proof fn are_like_their_words(words: [Meaning], phrases: [Phrase], all: [u16]) {
  require are_built_up(phrases, words.size),
    every token in all { token < words.size + phrases.size }

  spec plain = all_words(phrases, words.size, all)
  claim text_of(with_phrases(words, phrases), all) == text_of(words, plain)
  claim turn_after(phrases, words.size, all) == turn_after(phrases, words.size, plain)

  if all.last() is some(last) {
    spec front = all_words(phrases, words.size, all[..all.size - 1])
    are_like_their_words(words, phrases, all[..all.size - 1])
    means_its_words(words, phrases, front, last)
    if last >= words.size { takes_no_turn(phrases, words.size, front, last) }
  }
}

proof fn take_turns(phrases: [Phrase], word_count: Int, all: [u16]) {
  claim if seen_after(0, all) is some(seen) {
    turn_after(phrases, word_count, all) is some(turn)
      and turn <= seen
      and every word in turn..seen { is_listed(phrases, word_count, word) }
  }

  if all.size > 0 { take_turns(phrases, word_count, all[..all.size - 1]) }
}

proof fn have_same_words(before: [Phrase], after: [Phrase], word_count: Int, all: [u16]) {
  require every token in all {
    words_of(after, word_count, token) == words_of(before, word_count, token)
  }

  claim all_words(after, word_count, all) == all_words(before, word_count, all)
}

proof fn stand_for_text(
  words: [Meaning],
  before: [Phrase],
  after: [Phrase],
  sizes: [u16],
  counts: [u32],
  all: [u16],
) {
  spec plain = all_words(before, words.size, all)

  require before.size <= max_phrases,
    are_built_up(before, words.size),
    are_sizes_of(sizes, words, before)
  require counts.size == sizes.size, are_counts_of(counts, all), seen_after(0, plain) is not none
  require every word in words { word.bytes.size <= tokens.max_word_size }
  require any is_used: List<Bool> { is_blanked(before, after, is_used, counts, 0) }

  claim are_sound(words, after) and turn_after(after, words.size, all) is not none
  claim text_of(with_phrases(words, after), all) == text_of(words, plain)
  claim are_built_up(after, words.size) and all_words(after, words.size, all) == plain

  prove every is_used: List<Bool> {
    if is_blanked(before, after, is_used, counts, 0) {
      are_sound(words, after) and all_words(after, words.size, all) == plain
    }
  } by {
    prove every i in 0..after.size {
      with_space(with_phrases(words, after)[words.size + i]).size <= max_phrase_size
    } by {
      if is_used[words.size + i] {
        stays_the_same(words, before, after, is_used, counts, words.size + i)
      } else {
        means_its_parts(words, after, words.size + i)
        means_its_parts(words, after, 0)
      }
    }

    prove every token in all {
      words_of(after, words.size, token) == words_of(before, words.size, token)
    } by {
      stays_the_same(words, before, after, is_used, counts, token)
    }

    have_same_words(before, after, words.size, all)
  }

  are_like_their_words(words, after, all)
  take_turns(after, words.size, plain)
}

// ## Room

proof fn are_few(tallies: [u16]) {
  claim least_count * tallies.count(tally => tally >= least_count) <= tallies.sum()
}

// A word that isn't listed still has its tokens.
proof fn have_all_come(phrases: [Phrase], word_count: Int, all: [u16], word: Int) {
  spec plain = all_words(phrases, word_count, all)

  require 0 <= word < word_count, seen_after(0, plain) == word_count

  claim is_listed(phrases, word_count, word) or all.count(token => token == word) > 0

  take_turns(phrases, word_count, plain)
  have_same_turns(phrases, word_count, all)
}

proof fn have_same_turns(phrases: [Phrase], word_count: Int, all: [u16]) {
  claim turn_after(phrases, word_count, all)
    == turn_after(phrases, word_count, all_words(phrases, word_count, all))

  if all.last() is some(last) {
    have_same_turns(phrases, word_count, all[..all.size - 1])
    if last >= word_count {
      takes_no_turn(phrases, word_count, all_words(phrases, word_count, all[..all.size - 1]), last)
    }
  }
}
