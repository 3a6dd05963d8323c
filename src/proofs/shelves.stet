// Why the decoder finds the word that a reference stands for.

part of references

spec fn Shelf.is_for(self, buckets: [Int], head: Int) -> Bool {
  @width == width_of(buckets, head)
    and @place_mask == (1 << @width) - 1
    and @is_next_word == (head == next_word)
    and (head != next_word or @first == 0)
}

spec fn are_shelves_of(shelves: [Shelf; table_size], buckets: [Int]) -> Bool {
  every head, shelf in shelves {
    shelf.is_small() and (head > next_word or shelf.is_for(buckets, head))
  }
}

// The buckets' slots come after the words' own, and don't overlap.
spec fn have_room(shelves: [Shelf; table_size], buckets: [Int], slot_count: Int) -> Bool {
  buckets.size <= slot_count
    and (every k in 0..bucket_count {
      buckets.size <= shelves[k].first and shelves[k].first + bucket_size(buckets, k) <= slot_count
    })
    and every k in 0..bucket_count, j in 0..k {
      shelves[j].first + bucket_size(buckets, j) <= shelves[k].first
    }
}

// Each of the first pieces is in its bucket's slot, and in its turn among those that aren't listed.
spec fn are_shelved(
  slots: [Piece],
  pieces: [Piece],
  buckets: [Symbol],
  shelves: [Shelf; table_size],
  count: Int,
) -> Bool {
  count <= buckets.size <= pieces.size and every word in 0..count {
    head = buckets[word] % listed
    (buckets[word] >= listed or slots.get(unlisted_before(buckets, word)) == pieces[word])
      and (head >= no_bucket
        or slots.get(shelves[head].first + bucket_size(buckets[..word], head)) == pieces[word])
  }
}

// No earlier word has this one's place.
proof fn has_own_slot(buckets: [Symbol], word: Int) {
  require 0 <= word < buckets.size
  claim every earlier in 0..word + 1 {
    head = buckets[earlier] % listed
    bucket_size(buckets[..earlier], head) < bucket_size(buckets, head)
      and (earlier == word
        or bucket_size(buckets[..earlier], head) < bucket_size(buckets[..word], head))
      and (earlier == word
        or buckets[earlier] >= listed
        or unlisted_before(buckets, earlier) < unlisted_before(buckets, word))
  }
}

// The word was loaded at `loaded`, and `count` places later it has the bits from `at` on.
spec fn has_places(word: u64, data: [u8], loaded: Int, at: Int, count: Int) -> Bool {
  used = word.trailing_zeros()
  used <= 16 * count and loaded + used == at and word_matches(word, data, at, 57 - used)
}

proof fn takes_place(word: u64, data: [u8], loaded: Int, count: Int, width: PlaceWidth) {
  spec at = loaded + word.trailing_zeros()
  claim if count < 3 and width <= 16 and has_places(word, data, loaded, at, count) {
    u32.wrap(word.rotate_left(width)) & ((u32(1) << width) - 1) == number_at(data, at, width)
      and has_places(word <<% width, data, loaded, at + width, count + 1)
  }

  if count < 3 and width <= 16 and has_places(word, data, loaded, at, count) {
    bits.leads(word, data, at, width)
    prove u32.wrap(word.rotate_left(width)) & ((u32(1) << width) - 1) == bits.leading(word, width)

    prove (word <<% width).trailing_zeros() == word.trailing_zeros() + width
  }
}

// Each token's slot has a piece that means what the token does.
spec fn are_chosen(
  chosen: [u32],
  slots: [Piece],
  bytes: [u8],
  meanings: [Meaning],
  all: [u16],
) -> Bool {
  chosen.size == all.size and every i, token in all {
    token < meanings.size
      and chosen[i] < slots.size
      and slots[chosen[i]].means(bytes, meanings[token])
  }
}

spec fn comes_next(text: [u8], has_space: Bool, piece: Piece, bytes: [u8], after: Meaning) -> Bool {
  kept = text.size - Int(has_space and not piece.starts_spaced)
  kept >= 0
    and piece.start + piece.size <= bytes.size
    and after.ends_spaced == piece.ends_spaced
    and with_space(after) == text[..kept] + bytes[piece.start..piece.start + piece.size]
}

proof fn text_grows(meanings: [Meaning], all: [u16], count: Int) {
  require 0 <= count <= all.size
  claim text_of(meanings, all[..count]).bytes.size <= text_of(meanings, all).bytes.size

  if count < all.size { text_grows(meanings, all[..all.size - 1], count) }
}
