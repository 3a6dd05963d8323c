// Where tokens start, a byte at a time.

part of tokens

spec fn is_spaced_byte(padded: [u8], at: Int) -> Bool {
  0 < at < padded.size
    and is_letter(padded[at])
    and padded[at - 1] != 1
    and not (stands_alone(padded, at)
      or stands_alone(padded, at - 1)
      or stands_alone(padded, at - 2))
}

spec fn is_implied(padded: [u8], at: Int) -> Bool {
  padded.get(at) == ' ' and is_spaced_byte(padded, at - 1) and is_spaced_byte(padded, at + 1)
}

spec fn is_change(padded: [u8], at: Int) -> Bool {
  opaque

  (is_spaced_byte(padded, at) != is_spaced_byte(padded, at - 1)
      or stands_alone(padded, at)
      or stands_alone(padded, at - 3))
    and not is_implied(padded, at)
}

// The end of the text counts as one.
spec fn is_start(padded: [u8], at: Int) -> Bool {
  at == margin
    or at == padded.size - 64
    or (margin < at < padded.size - 64 and is_change(padded, at))
}

// No other token starts between these two.
spec fn runs_to(padded: [u8], start: Int, end: Int) -> Bool {
  is_start(padded, start)
    and start < end
    and every at in start + 1..end { not is_start(padded, at) }
}

spec fn start_or(starts: [u32], i: Int, end: Int) -> Int {
  if 0 <= i < starts.size { starts[i] } else { end }
}

// They're all the starts from the first of them up to `end`.
spec fn are_starts(padded: [u8], starts: [u32], end: Int) -> Bool {
  starts.size > 0
    and every i, start in starts { runs_to(padded, start, start_or(starts, i + 1, end)) }
}

// The mask without its lowest `count` bits that are set.
spec fn cleared(mask: u64, count: Int) -> u64 {
  decreases count

  if count <= 0 { mask } else { masks.clear_first_set_bit(cleared(mask, count - 1)) }
}

proof fn clears_in_order(mask: u64, count: Int) {
  require 0 <= count <= mask.count_ones()
  decreases count
  claim cleared(mask, count).count_ones() == mask.count_ones() - count
  claim every k in 0..64 {
    has_bit(cleared(mask, count), k)
      == (has_bit(mask, k) and (count == 0 or k > cleared(mask, count - 1).trailing_zeros()))
  }

  if count > 0 {
    clears_in_order(mask, count - 1)
    clears_one(cleared(mask, count - 1))
  }
}

proof fn clears_one(mask: u64) {
  claim mask == 0 or masks.clear_first_set_bit(mask).count_ones() == mask.count_ones() - 1 by bits
}

proof fn adds_starts(
  padded: [u8],
  earlier: [u32],
  starts: [u32],
  mask: u64,
  at: Int,
  from: Int,
  to: Int,
) {
  require 0 <= from <= to <= 64, are_starts(padded, earlier, at + from)
  require every k in 0..64 {
    has_bit(mask, k) == (from <= k < to and is_start(padded, at + k))
  }

  require starts.size == earlier.size + mask.count_ones(), starts[..earlier.size] == earlier
  require every i in earlier.size..starts.size {
    starts[i] == at + cleared(mask, i - earlier.size).trailing_zeros()
  }

  claim are_starts(padded, starts, at + to)

  prove every i in earlier.size - 1..starts.size {
    runs_to(padded, starts[i], start_or(starts, i + 1, at + to))
  } by {
    spec count = i + 1 - earlier.size
    spec (rest, next) = (cleared(mask, count), start_or(starts, i + 1, at + to))
    clears_in_order(mask, count)
    if count > 0 {
      clears_in_order(mask, count - 1)
      prove has_bit(cleared(mask, count - 1), starts[i] - at)
    }

    prove if i + 1 < starts.size { has_bit(rest, next - at) } else { rest == 0 }
    prove every p in max(starts[i] + 1, at + from)..next {
      not has_bit(rest, p - at) and not has_bit(mask, p - at)
    }
  }
}
