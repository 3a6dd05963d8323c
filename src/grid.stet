// Most tracks are timed to the frames of a video. Counting frames and not milliseconds saves about
// five bits on every time, and hides the rounding that a change of frame rate leaves.

import ./bounds { max_cues }
import ./cue { Cue }
import ./divisor { Divisor }

// `ticks` ticks last `millis` milliseconds. The coarsest comes first.
pub table Rate | millis: Int | ticks: Int {
  fps_23_976   | 1001        | 24
  fps_24       | 125         | 3
  fps_25       | 40          | 1
  fps_29_97    | 1001        | 30
  fps_30       | 100         | 3
  centiseconds | 10          | 1
  milliseconds | 1           | 1
}

// Tick k is at (k * millis + phase) / ticks, rounded down. The phase covers both a constant offset
// and the way that the track's author rounded.
pub data Grid { rate: Rate, phase: Phase }
pub type Phase = Int where 0 <= it <= 1000

// Every time is on this grid.
pub const finest = Grid { rate: :milliseconds, phase: 0 }

// A grid is found from this many cues, spread over the track.
const sample_size = 192

// Returns the coarsest grid that most of the times are on.
pub fn detect(cues: [Cue]) -> Grid {
  require cues.size <= max_cues
  claim never panics

  count = min(cues.size, sample_size)
  step = (cues.size << 16) / max(count, 1)
  sample = List.filled_by(count, i => cues[(i * step) >> 16])
  for rate in Rate.all {
    (phase, hits) = best_phase(rate, sample)
    if hits > sample.size { return Grid { rate, phase } }
  }

  finest
}

// Returns the phase that puts the most times on a tick, and how many that is.
fn best_phase(rate: Rate, cues: [Cue]) -> (Phase, Int) {
  proved require cues.size <= sample_size
  claim never panics

  (millis, ticks, by_millis) = (rate.millis, rate.ticks, Divisor(rate.millis))
  var counts = List.filled(millis, u16(0))
  for i, cue in cues {
    for k, time in [cue.start, cue.end] {
      invariant counts.size == millis and every count in counts { count <= 2 * i + k }

      counts[time * ticks - by_millis.divide(time * ticks) * millis] += 1
    }
  }

  // A time is on a tick if its remainder is the phase, or less than `ticks` below it.
  var best = 0, best_hits = 0, hits = counts[millis - ticks..].sum(count => Int(count))
  for phase in 0..millis {
    hits += Int(counts[phase]) - counts[phase - ticks + if phase < ticks { millis } else { 0 }]
    if hits > best_hits { (best, best_hits) = (phase, hits) }
  }

  (best, best_hits)
}
