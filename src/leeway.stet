// How closely a track's times have to agree with the master's, to count as the same.

import sorted/numbers as sorting
import ./span { Span }

// Two people who time the same line are seldom more milliseconds apart than this.
pub const tolerance = 250

// How far a time may be from the master's, and still be taken for the same.
pub type Leeway = Int where 2 <= it <= tolerance

// Where cues come quickly, most times are within the tolerance of some cue's just by chance. So a
// track is aligned strictly, with less leeway there, unless it's too loosely timed for that.
pub type Rigor = strict | loose

// Cues come quickly if most start within this many milliseconds of the one before.
const quick_interval = 2500

pub simd fn Rigor.leeway(self, cues: [Span]) -> Leeway {
  claim never panics

  if self is :loose { return tolerance }

  // Cues that start together count as one.
  var quick = 0, slow = 0
  for i in 1..cues.size {
    interval = cues[i].start - cues[i - 1].start
    quick += Int((interval > 0) & (interval < quick_interval))
    slow += Int(interval >= quick_interval)
  }

  if quick <= slow { tolerance } else { quick_leeway(cues) }
}

// It's a small part of the usual interval, and of how much the intervals vary. Otherwise cues that
// once fell in step by chance would stay so.
fn quick_leeway(cues: [Span]) -> Leeway {
  claim never panics

  var intervals = List<u32>()
  for i in 1..cues.size {
    interval = cues[i].start - cues[i - 1].start
    if interval > 0 { intervals.push(u32(interval)) }
  }

  if intervals.is_empty() { return tolerance }
  sorting.sort_u32s(edit intervals)
  median: Int = intervals[intervals.size / 2]
  spread: Int = intervals[3 * intervals.size / 4] - intervals[intervals.size / 4]
  min(median / 16, spread / 8).clamp(2, tolerance)
}

// Starts alone often agree by chance, so at most they may be about a frame apart.
const start_tolerance = 48

pub fn start_leeway(leeway: Leeway) -> Leeway { max(leeway * start_tolerance / tolerance, 2) }
