// Finds where short windows of a track lie in the master, from the rhythm of their cues alone.

import ./matching { Span, tolerance }
import ./plan { Offset }

// Enough cues that a chance match is rare, and few enough to fit inside most scenes.
pub const window_size = 24

// A window that has lost the master looks this many cues to each side, which is about an hour.
const search_band = 1024

// Votes are counted in bins of 128 ms. Offsets that are 140 minutes apart share a bin.
const bin_bits = 7
const bin_count = 1 << 16

// How many cues have both times within the tolerance, and the offset that's typical of them.
pub data Fit { offset: Offset, matches: Size }

// The window of cues `from..to` follows the master at this offset.
pub data Anchor { from: Size, to: Size, offset: Offset }

// Here and below, both lists have to be in order of their starts, and the master can't be empty.
pub fn find(cues: [Span], master: [Span]) -> List<Anchor> {
  var anchors = List<Anchor>()
  for start in 0..cues.size by window_size {
    // The last window reaches back, so that it's as long as the others.
    to = min(start + window_size, cues.size)
    from = max(to - window_size, 0)
    fit = locate(cues, from, to, master, anchors.last()?.offset)
    if 3 * fit.matches >= to - from { anchors.push(Anchor { from, to, offset: fit.offset }) }
  }

  anchors
}

// Tries the last offset that worked, and only searches if that doesn't fit.
pub fn locate(cues: [Span], from: Size, to: Size, master: [Span], last_offset: Offset?) -> Fit {
  window = cues[from..to]
  held = measure(window, master, last_offset else 0)
  if 2 * held.matches > window.size { return held }

  voted = vote(window, master, i => match last_offset {
    some(offset) => master.partition_point(other => other.start < window[i].start - offset)
    none => (from + i) * master.size / cues.size
  })

  found = measure(window, master, voted)
  if found.matches > held.matches { found } else { held }
}

// The median is exact when most of the cues were copied from the master.
pub fn measure(cues: [Span], master: [Span], offset: Offset) -> Fit {
  var offsets = List<Int>()
  each_nearest(cues, master, offset, (cue, nearest) => {
    error = max((cue.start - offset - nearest.start).abs(), (cue.end - offset - nearest.end).abs())
    if error <= tolerance { offsets.push(cue.start - nearest.start) }
  })

  offsets.sort()
  Fit { offset: offsets.get(offsets.size / 2) else offset, matches: offsets.size }
}

// Passes each cue to `visit`, with the master's cue that starts nearest to it.
pub inline fn each_nearest(cues: [Span], master: [Span], offset: Offset, visit: fn(Span, Span)) {
  require not master.is_empty()

  first = cues.first() else return
  var after = master.partition_point(other => other.start < first.start - offset)
  for cue in cues {
    start = cue.start - offset
    while after < master.size and master[after].start < start { after += 1 }
    (early, late) = (master[max(after - 1, 0)], master[min(after, master.size - 1)])
    visit(cue, if start - early.start < late.start - start { early } else { late })
  }
}

// Each pair of cues that last about as long votes for the offset that would line them up.
// `expected(i)` is the position in the master to search around for cue i.
fn vote(window: [Span], master: [Span], expected: fn(Int) -> Int) -> Offset {
  var bins = List.filled(bin_count, u16(0)), winner = 0, most = u16(0)
  for i, cue in window {
    center = expected(i)
    for other in master[max(center - search_band, 0)..min(center + search_band, master.size)] {
      if (cue.end - cue.start - (other.end - other.start)).abs() > tolerance { continue }

      // The neighboring bins count too, so that a bin's edge can't divide the true offset's votes.
      offset = cue.start - other.start
      for side in -1..=1 {
        edit votes = bins[((offset >> bin_bits) + side) & (bin_count - 1)]
        votes += 1
        if votes > most { (winner, most) = (offset + side * (1 << bin_bits), votes) }
      }
    }
  }

  winner
}
