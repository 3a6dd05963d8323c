// Which word a reference stands for, and why the encoder writes the right ones.

part of references

spec fn are_buckets(buckets: [Int]) -> Bool {
  buckets.size < max_numbers
    and every bucket in buckets { bucket >= 0 and bucket % listed <= no_bucket }
}

spec fn bucket_size(buckets: [Int], bucket: Int) -> Int {
  claim 0 <= result <= buckets.size

  buckets.count(each => each % listed == bucket)
}

spec fn width_of(buckets: [Int], bucket: Int) -> Int {
  claim 0 <= result and (buckets.size > max_numbers or result <= 16)

  size = bucket_size(buckets, bucket)
  if bucket == no_bucket or not (0 < size <= 1 << 48) { 0 } else { (size - 1).bit_width() }
}

spec fn unlisted_before(buckets: [Int], number: Int) -> Int {
  buckets[..number.clamp(0, buckets.size)].count(bucket => bucket < listed)
}

// How many of the first tokens are their word's first.
spec fn firsts_before(heads: [Int], count: Int) -> Int {
  decreases count
  claim 0 <= result <= max(count, 0)

  if count <= 0 {
    0
  } else {
    firsts_before(heads, count - 1) + Int(heads.get(count - 1) == next_word)
  }
}

// How many bits the first tokens' places take.
spec fn places_size(buckets: [Int], heads: [Int], count: Int) -> Int {
  decreases count
  claim result >= 0

  if count <= 0 {
    0
  } else {
    places_size(buckets, heads, count - 1) + width_of(buckets, heads.get(count - 1) else 0)
  }
}

// A token's place in its bucket, or among the words that aren't listed.
spec fn place_at(data: [u8], start: Int, buckets: [Int], heads: [Int], i: Int) -> Int {
  head = heads.get(i) else 0
  if head == next_word { return firsts_before(heads, i) }
  number_at(data, start + places_size(buckets, heads, i), width_of(buckets, head))
}

spec fn has_place(buckets: [Int], number: Int, head: Int, place: Int) -> Bool {
  bucket = buckets.get(number) else return false
  if head == next_word {
    return bucket < listed and place == unlisted_before(buckets, number)
  }

  0 <= head < next_word
    and bucket % listed == head
    and place == bucket_size(buckets[..number], head)
}

// The places begin at `start`.
spec fn refer_to(data: [u8], start: Int, buckets: [Int], heads: [Int], all: [u16]) -> Bool {
  all.size <= heads.size and every i, token in all {
    has_place(buckets, token, heads[i], place_at(data, start, buckets, heads, i))
  }
}

proof fn refer_further_on(data: [u8], start: Int, buckets: [Int], heads: [Int], all: [u16]) {
  require 0 <= start <= 8 * data.size,
    start % 8 == 0,
    refer_to(data[start / 8..], 0, buckets, heads, all)
  claim refer_to(data, start, buckets, heads, all)

  prove every i in 0..all.size {
    place_at(data, start, buckets, heads, i) == place_at(data[start / 8..], 0, buckets, heads, i)
  } by {
    bits.is_further_on(data, start, places_size(buckets, heads, i), width_of(buckets, heads[i]))
  }
}

spec fn has_key(keys: [u32], word: Int) -> Bool {
  any key in keys { key & 0xffff == word }
}

spec fn Reference.is_for(self, number: Int, bucket: Int, width: Int, place: Int) -> Bool {
  @packed >> 32 == (if bucket < listed { number + 1 } else { 0 })
    and (@packed >> 16) & 0xffff == place
    and (@packed >> 8) & (table_size - 1) == bucket % listed
    and @packed & 31 == width
}

spec fn Reference.is_in(self, buckets: [Int], number: Int) -> Bool {
  opaque

  bucket = buckets.get(number) else return false
  @is_for(
    number,
    bucket,
    width_of(buckets, bucket % listed),
    bucket_size(buckets[..number], bucket % listed),
  )
}

// The number after the highest word that isn't listed, among the first tokens.
spec fn latest_of(buckets: [Int], all: [u16], count: Int) -> Int {
  decreases count
  claim result >= 0

  if count <= 0 { return 0 }
  (token, before) = (all.get(count - 1) else 0, latest_of(buckets, all, count - 1))
  if (buckets.get(token) else listed) < listed { max(before, token + 1) } else { before }
}

spec fn head_of(buckets: [Int], all: [u16], i: Int) -> Int {
  if latest_of(buckets, all, i + 1) > latest_of(buckets, all, i) { return next_word }
  (buckets.get(all.get(i) else 0) else 0) % listed
}

// A token is of the next word that isn't listed, or else of one that has a bucket.
spec fn is_in_turn(buckets: [Int], all: [u16], i: Int) -> Bool {
  token = all.get(i) else return false
  bucket = buckets.get(token) else return false
  latest = latest_of(buckets, all, i)
  if bucket < listed and token >= latest {
    unlisted_before(buckets, token) == unlisted_before(buckets, latest)
  } else {
    bucket % listed < no_bucket
  }
}

spec fn are_in_turn(buckets: [Int], all: [u16]) -> Bool {
  every i in 0..all.size { is_in_turn(buckets, all, i) }
}

proof fn turn_is_latest(
  phrases: [Phrase],
  word_count: Int,
  buckets: [Int],
  all: [u16],
  count: Int,
) {
  require every number, bucket in buckets {
    (bucket >= listed) == is_listed(phrases, word_count, number)
  }

  require 0 <= count <= all.size, every token in all { token < buckets.size }
  decreases count
  claim if turn_after(phrases, word_count, all[..count]) is some(turn) {
    turn == latest_of(buckets, all, count)
  }

  if count > 0 { turn_is_latest(phrases, word_count, buckets, all, count - 1) }
}

proof fn fewer_turns(phrases: [Phrase], word_count: Int, all: [u16], count: Int) {
  require 0 <= count <= all.size, turn_after(phrases, word_count, all) is not none
  claim turn_after(phrases, word_count, all[..count]) is not none

  if count < all.size { fewer_turns(phrases, word_count, all[..all.size - 1], count) }
}

proof fn all_in_turn(
  phrases: [Phrase],
  word_count: Int,
  buckets: [Int],
  counts: [u32],
  all: [u16],
) {
  require every number, bucket in buckets {
    (bucket >= listed) == is_listed(phrases, word_count, number)
  }

  require buckets.size == counts.size,
    are_counts_of(counts, all),
    turn_after(phrases, word_count, all) is not none
  require every word, bucket in buckets {
    bucket % listed < no_bucket or counts[word] <= Int(bucket < listed)
  }

  claim are_in_turn(buckets, all)

  prove every i in 0..all.size { is_in_turn(buckets, all, i) } by {
    spec (token, latest) = (all[i], latest_of(buckets, all, i))
    fewer_turns(phrases, word_count, all, i + 1)
    turn_is_latest(phrases, word_count, buckets, all, i)
    prove counts[token] >= all[..i].count(each => each == token) + 1
    if buckets[token] < listed and token >= latest {
      prove every word in latest..Int(token) { buckets[word] >= listed }
    } else if buckets[token] < listed {}
  }
}

proof fn is_written(buckets: [Int], all: [u16], i: Int, reference: Reference) {
  require are_buckets(buckets),
    0 <= i < all.size,
    is_in_turn(buckets, all, i),
    reference.is_in(buckets, all[i])

  spec held = reference.packed
  spec latest = latest_of(buckets, all, i)
  spec head = head_of(buckets, all, i)
  spec next = latest_of(buckets, all, i + 1)
  claim next == max(latest, held >> 32)
    and unlisted_before(buckets, next) == unlisted_before(buckets, latest) + Int(head == next_word)
  claim (head == next_word) == (held >> 32 > latest)
  claim if head == next_word {
    has_place(buckets, all[i], head, unlisted_before(buckets, latest))
  } else {
    (held >> 8) & (table_size - 1) == head
      and held & 31 == width_of(buckets, head)
      and ((held >> 16) & 0xffff) >> width_of(buckets, head) == 0
      and has_place(buckets, all[i], head, (held >> 16) & 0xffff)
  }
}
