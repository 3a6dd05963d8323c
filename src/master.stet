// A master track, made ready for other tracks to be aligned with it.

import ./bounds { max_cues }
import ./cue { Cue }
import ./plan { Ratio, Scaler, same_speed }
import ./span { Span }

// How long a cue lasts, or how long it is until the next one starts, in units of 32 ms. All that
// are over eight seconds are alike. Being bytes, many can be compared at once.
pub type Beat = u8

pub inline fn beat(millis: Int) -> Beat { u8((millis >> 5).clamp(0, 255)) }

// Beats are compared this many at a time, so there are as many spare ones after the last cue's.
pub const beats_at_once = 64

// The cues have to be in order of their starts.
pub type Master {
  pub readonly cues: List<Cue>,
  pub readonly durations: List<Beat>,
  pub readonly intervals: List<Beat>,
  spans: List<Span>,
}
  where spans.size == cues.size,
    durations.size == cues.size + beats_at_once,
    intervals.size == durations.size

pub fn Master.of(cues: [Cue]) -> Master {
  claim never panics
  claim result.cues == cues

  var durations = List.filled(cues.size + beats_at_once, u8(0)), intervals = copy durations
  for i, cue in cues {
    durations[i] = beat(cue.end - cue.start)
    intervals[i] = beat(cues[min(i + 1, cues.size - 1)].start - cue.start)
  }

  Master { cues, spans: scale(cues, same_speed), durations, intervals }
}

// The master at a track's speed.
pub data ScaledMaster { master: read Master, ratio: Ratio, spans: [Span] }

pub spec fn ScaledMaster.is_sound(self) -> Bool {
  0 < @spans.size <= max_cues and @spans.size == @master.cues.size
}

pub inline fn Master.at_speed<T: Owned>(self, ratio: Ratio, use: fn(ScaledMaster) -> T) -> T {
  spans = if ratio == same_speed { [] } else { scale(@cues, ratio) }
  use(ScaledMaster {
    master: self,
    ratio,
    spans: if ratio == same_speed { @spans[..] } else { spans[..] },
  })
}

pub simd fn scale(cues: [Cue], ratio: Ratio) -> List<Span> {
  claim never panics
  claim result.size == cues.size

  if ratio == same_speed {
    return cues.map(cue => Span { start: cue.start, end: cue.end })
  }

  scaler = Scaler(ratio)
  cues.map(cue => Span { start: scaler.scale(cue.start), end: scaler.scale(cue.end) })
}
