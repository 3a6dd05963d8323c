// Stores a track's timings with no help from another track, as each cue's gap and duration.

import ./bits { Corrupt, Reader, Writer }
import ./cue { Cue }
import ./edges { Edges, Tick }
import ./numbers { Number }
import ./timeline { Timeline }

pub fn encode(timeline: Timeline, measured: Edges) -> List<u8> {
  var writer = Writer()
  edges.put_grid(edit writer, measured.grid)
  count = timeline.cues.size
  writer.put_size(count)

  ticks = measured.ticks
  gaps = List.filled_by(count, i => Number(ticks[2 * i] - if i > 0 { ticks[2 * i - 1] } else { 0 }))
  numbers.put(edit writer, gaps)
  numbers.put(edit writer, List.filled_by(count, i => Number(ticks[2 * i + 1] - ticks[2 * i])))
  measured.finish(writer, timeline)
}

// Returns true if `encode` needs more bytes than this on any grid, which is quicker to tell than
// how many it needs. No tick is as long as 43 ms, so a duration has at least as many digits in
// ticks.
pub simd fn surely_exceeds(cues: [Cue], size: Size) -> Bool {
  var bit_count = 0
  for cue in cues {
    bit_count += numbers.plain_digits((cue.end - cue.start).abs() / 43)
    if bit_count > 8 * size { return true }
  }

  false
}

pub fn decode(coded: [u8]) -> Timeline fails Corrupt {
  claim never panics

  var reader = Reader(coded)
  grid = edges.get_grid(edit reader)
  count = reader.get_size()
  gaps = numbers.get(edit reader, count)
  durations = numbers.get(edit reader, count)

  var ticks: List<Tick> = List.filled(2 * count, 0), last_end: Tick = 0
  for i in 0..count {
    start = Tick.of(last_end + gaps[i]) else fail Corrupt {}
    last_end = Tick.of(start + durations[i]) else fail Corrupt {}
    (ticks[2 * i], ticks[2 * i + 1]) = (start, last_end)
  }

  edges.get_timeline(edit reader, grid, ticks)
}
