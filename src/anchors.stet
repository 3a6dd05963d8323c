// Finds where short windows of a track lie in the master, from the rhythm of their cues alone.

import masks
import sorted/numbers as sorting
import ./bounds { max_cues }
import ./cue { latest_time }
import ./leeway { Leeway, Rigor, start_leeway, tolerance }
import ./master { Beat, ScaledMaster, beat, beats_at_once }
import ./matching
import ./plan { Offset, Ratio }
import ./span { Span }

// Enough cues that a chance match is rare, and few enough to fit inside most scenes.
pub const window_size = 24

// A window that has lost the master looks this many cues to each side. That's first a few minutes,
// and then about an hour.
const near_band = 60
const wide_band = 1024

// Votes are counted in bins, whose width is the leeway rounded down to a power of two. For the
// usual leeway of 250 ms, a bin is 128 ms wide. Offsets that are 35 minutes apart then share a bin
// in the near band, and 140 minutes in the wide one.
const near_bins = 1 << 14
const wide_bins = 1 << 16

// Starts alone often agree by chance, so it takes several. Every pair of them votes, so they have a
// narrower band too.
const least_starts = 5
const start_band = 128

// What makes a cue match the master's.
pub type Clue = both_times | start

// How many cues match, and the offset that's typical of them. The middle half of their own offsets
// are within `spread` of each other.
pub data Fit { offset: Offset, matches: Size, spread: Size }

pub fn Fit.holds_for(self, cue_count: Size) -> Bool { 2 * @matches > cue_count }

// The window of cues `from..to` follows the master like this.
pub data Anchor { from: Size, to: Size, fit: Fit }

pub spec fn are_in_order(anchors: [Anchor], cue_count: Int) -> Bool {
  every i, anchor in anchors {
    anchor.from <= anchor.to <= cue_count and (i == 0 or anchors[i - 1].to <= anchor.to)
  }
}

// Here and below, the cues have to be in order of their starts, and the master can't be empty.
pub fn find(cues: [Span], scaled: ScaledMaster, rigor: Rigor) -> List<Anchor> {
  proved require scaled.is_sound() and cues.size <= max_cues
  claim never panics
  claim result.size <= cues.size.ceil_div(window_size) and are_in_order(result, cues.size)

  var anchors = List<Anchor>()
  var start = 0
  while start < cues.size {
    invariant anchors.size <= start.ceil_div(window_size)
      and (start == cues.size or start % window_size == 0)

    // The last window reaches back, so that it's as long as the others.
    to = min(start + window_size, cues.size)
    from = max(to - window_size, 0)
    fit = locate(cues, from, to, scaled, anchors.last()?.fit.offset, rigor)
    if 3 * fit.matches >= to - from { anchors.push(Anchor { from, to, fit }) }
    start = to
  }

  anchors
}

// Tries the last offset that worked, and only searches if that doesn't fit.
pub fn locate(
  cues: [Span],
  from: Size,
  to: Size,
  scaled: ScaledMaster,
  last_offset: Offset?,
  rigor: Rigor,
) -> Fit {
  proved require scaled.is_sound() and cues.size <= max_cues and from <= to <= cues.size
  claim never panics
  claim result.matches <= to - from

  window = cues[from..to]
  leeway = rigor.leeway(window)
  near = locate_near(window, scaled, last_offset else 0, leeway)
  if near.holds_for(window.size) { return near }

  centers = match last_offset {
    some(offset) => places_of(window, scaled.spans, offset)
    none => List.filled_by(window.size, i => (from + i) * scaled.spans.size / cues.size)
  }

  voted = vote(window, scaled, centers, wide_band, wide_bins, leeway)
  wide = better(near, measure(window, scaled.spans, voted, leeway))
  if wide.holds_for(window.size) { return wide }

  // A language that takes longer to read, or merges most lines, only keeps the master's starts.
  offset = vote_by_starts(window, scaled.spans, centers, start_leeway(leeway)) else return wide
  by_starts = measure(window, scaled.spans, offset, start_leeway(leeway), :start)
  if 2 * by_starts.matches >= window.size { better(wide, by_starts) } else { wide }
}

pub fn locate_near(window: [Span], scaled: ScaledMaster, offset: Offset, leeway: Leeway) -> Fit {
  proved require scaled.is_sound() and window.size <= max_cues
  claim never panics
  claim result.matches <= window.size

  held = measure(window, scaled.spans, offset, leeway)
  if held.holds_for(window.size) { return held }
  voted =
    vote(window, scaled, places_of(window, scaled.spans, offset), near_band, near_bins, leeway)
  better(held, measure(window, scaled.spans, voted, leeway))
}

fn better(first: Fit, second: Fit) -> Fit {
  if second.matches > first.matches { second } else { first }
}

// Returns where each cue would stand among the master's.
fn places_of(window: [Span], spans: [Span], offset: Offset) -> List<Int> {
  claim never panics
  claim result.size == window.size and every place in result { 0 <= place <= spans.size }

  window.map(cue => spans.partition_point(other => other.start < cue.start - offset))
}

// Improves on the offset that a window gave, with the longer run of cues around it.
//
// It allows the whole tolerance, even in a strict track. Less leeway is for telling the true offset
// from chance ones by counting matches, and that's been done. Here only the median counts, and less
// leeway would leave out the very cues that show the window's offset to be a little off.
pub inline fn refine_offset(cues: [Span], spans: [Span], offset: Offset) -> Offset {
  measure(cues, spans, offset, tolerance).offset
}

// The median is exact when most of the cues were copied from the master.
pub simd fn measure(
  cues: [Span],
  spans: [Span],
  offset: Offset,
  leeway: Leeway,
  clue: Clue = :both_times,
) -> Fit {
  proved require spans.size > 0
  claim never panics
  claim result.matches <= cues.size

  var errors = List.filled(cues.size + 1, 0), matches = 0, exact = 0
  each_nearest(cues, spans, offset, (i, cue, nearest) => {
    invariant 0 <= exact <= matches <= i and errors.size == cues.size + 1
    invariant every k in 0..matches { (offset + errors[k]).abs() <= 2 * latest_time }

    error = cue.start - offset - nearest.start
    is_match = match clue {
      :both_times => matching.is_kept(cue, nearest, offset, leeway)
      :start => error.abs() <= leeway
    }

    errors[matches] = error
    matches += Int(is_match)
    exact += Int(is_match & (error == 0))
  })

  if 4 * exact >= 3 * matches { return Fit { offset, matches, spread: 0 } }

  // So few may all be chance, which mustn't move the offset.
  if 8 * matches < cues.size { return Fit { offset, matches, spread: 0 } }
  errors.truncate(matches)
  sorting.sort_ints(edit errors)
  prove errors[matches / 4] <= errors[3 * matches / 4]
  Fit {
    offset: offset + errors[matches / 2],
    matches,
    spread: errors[3 * matches / 4] - errors[matches / 4],
  }
}

// Passes each cue to `visit`, with its position and the master's cue that starts nearest to it.
pub inline fn each_nearest(
  cues: [Span],
  spans: [Span],
  offset: Offset,
  visit: fn(Int, Span, Span),
) {
  require not spans.is_empty()

  first = cues.first() else return
  var after = spans.partition_point(other => other.start < first.start - offset)
  for i, cue in cues {
    start = cue.start - offset

    // It usually moves by up to three cues, and a branch on how many would be mispredicted.
    if after + 3 <= spans.size {
      ahead = spans[after..after + 3]
      after += Int(ahead[0].start < start)
        + Int(ahead[1].start < start)
        + Int(ahead[2].start < start)
    }

    if after < spans.size and spans[after].start < start {
      after += spans[after..].partition_point(other => other.start < start)
    }

    (early, late) = (max(after - 1, 0), min(after, spans.size - 1))
    visit(
      i,
      cue,
      spans[late - Int(start - spans[early].start < spans[late].start - start) * (late - early)],
    )
  }
}

// Each pair of cues with about the same beats votes for the offset that would line them up. Cue i
// looks around the master's cue `centers[i]`.
simd fn vote(
  window: [Span],
  scaled: ScaledMaster,
  centers: [Int],
  band: Size,
  bin_count: Size,
  leeway: Leeway,
) -> Offset {
  proved require scaled.is_sound()
    and window.size <= max_cues
    and bin_count > 0
    and bin_count <= wide_bins
    and band <= wide_band
  proved require centers.size == window.size and every center in centers { 0 <= center <= 1 << 60 }
  claim never panics

  (spans, ratio) = (scaled.spans, scaled.ratio)

  // Where a track skips most of the master's cues, its next one says nothing.
  time_taken = (window.last()?.start else 0) - (window.first()?.start else 0)
  master_time = spans[spans.size - 1].start - spans[0].start
  is_sparse = time_taken * spans.size > 2 * window.size * master_time

  bin_bits = leeway.bit_width() - 1
  var bins = List.filled(bin_count, u8(0)), winner: Offset = 0, most = u8(0)
  for i, cue in window {
    next = window.get(i + 1) else cue
    duration = master_beat(cue.end - cue.start, ratio)
    interval = master_beat(next.start - cue.start, ratio)
    next_duration = master_beat(next.end - next.start, ratio)
    end = min(centers[i] + band, spans.size)
    for at in max(centers[i] - band, 0)..end by beats_at_once {
      var alike = close_beats(scaled.master.durations[at..at + beats_at_once], duration, leeway)
      if not is_sparse and i + 1 < window.size {
        alike &= close_beats(scaled.master.intervals[at..at + beats_at_once], interval, leeway)
          & close_beats(
            scaled.master.durations[at + 1..at + 1 + beats_at_once],
            next_duration,
            leeway,
          )
      }

      alike &= u64.max_value() >> max(at + beats_at_once - end, 0)

      while alike != 0 {
        invariant bins.size == bin_count
          and every k in 0..64 { not has_bit(alike, k) or at + k < end }

        offset = cue.start - spans[at + masks.first_set_bit(alike)].start
        alike = masks.clear_first_set_bit(alike)

        // The neighboring bins count too, so that a bin's edge can't divide the true offset's
        // votes.
        for side in -1..=1 {
          edit votes = bins[((offset >> bin_bits) + side) & (bin_count - 1)]
          votes = votes.saturating_add(1)
          if votes > most { (winner, most) = (offset + side * (1 << bin_bits), votes) }
        }
      }
    }
  }

  winner
}

// Votes as `vote` does, with every pair of starts. Cues that start together share one vote.
fn vote_by_starts(window: [Span], spans: [Span], centers: [Int], leeway: Leeway) -> Offset? {
  proved require centers.size == window.size and every center in centers { 0 <= center <= 1 << 60 }
  claim never panics

  bin_bits = leeway.bit_width() - 1
  var bins = List.filled(wide_bins, u8(0)), winner: Offset = 0, most = u8(0)
  for i, cue in window {
    if starts_with_last(window, i, leeway) { continue }
    for j in max(centers[i] - start_band, 0)..min(centers[i] + start_band, spans.size) {
      if starts_with_last(spans, j, leeway) { continue }
      own = (cue.start - spans[j].start) >> bin_bits
      for bin in own - 1..=own + 1 {
        edit votes = bins[bin & (wide_bins - 1)]
        votes = votes.saturating_add(1)
        if votes > most { (winner, most) = (bin, votes) }
      }
    }
  }

  if most < least_starts { return none }

  // The winner is a bin's number. The offset is that bin's middle, at `winner` and a half widths.
  (2 * winner + 1) << (bin_bits - 1)
}

inline fn starts_with_last(cues: [Span], i: Size, leeway: Leeway) -> Bool {
  i > 0 and cues[i].start - cues[i - 1].start <= leeway
}

fn master_beat(millis: Int, ratio: Ratio) -> Beat {
  proved require millis.abs() <= 2 * latest_time
  claim never panics

  beat(millis * ratio.denominator / ratio.numerator)
}

inline fn close_beats(beats: [Beat], own: Beat, leeway: Leeway) -> u64 {
  require beats.size == beats_at_once

  masks.bitmask_x64(k => max(beats[k], own) - min(beats[k], own) <= beat(leeway) + 1)
}
