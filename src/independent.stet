// Stores a track's timings with no help from another track, as each cue's gap and duration.

import ./bits { Corrupt, Reader, Writer }
import ./cue { Cue }
import ./edges { Edges, Tick }
import ./numbers { Number }
import ./timeline { Timeline }

pub fn encode(timeline: Timeline, measured: Edges) -> List<u8> {
  claim if measured.spans(timeline.cues) { 8 * result.size >= least_bits(timeline.cues) }

  var writer = Writer()
  edges.put_grid(edit writer, measured.grid)
  count = timeline.cues.size
  writer.put_size(count)

  ticks = measured.ticks
  gaps = List.filled_by(count, i => Number(ticks[2 * i] - if i > 0 { ticks[2 * i - 1] } else { 0 }))
  numbers.put(edit writer, gaps)
  durations = List.filled_by(count, i => Number(ticks[2 * i + 1] - ticks[2 * i]))
  numbers.put(edit writer, durations)
  prove if measured.spans(timeline.cues) {
    numbers.least_bits(durations) >= least_bits(timeline.cues)
  } by {
    prove every i in 0..count {
      numbers.plain_digits(durations[i])
        >= numbers.plain_digits(edges.least_ticks(timeline.cues[i]))
    }
  }

  measured.finish(writer, timeline)
}

// On any grid, the digits of the durations alone take this many bits.
pub spec fn least_bits(cues: [Cue]) -> Int {
  cues.sum(cue => numbers.plain_digits(edges.least_ticks(cue)))
}

// Returns true if `encode` needs more bytes than this on any grid, which is quicker to tell than
// how many it needs.
pub simd fn surely_exceeds(cues: [Cue], size: Size) -> Bool {
  claim result == (least_bits(cues) > 8 * size)

  var bit_count = 0
  for i, cue in cues {
    invariant bit_count == least_bits(cues[..i]) and bit_count <= 8 * size

    bit_count += numbers.plain_digits(edges.least_ticks(cue))
    if bit_count > 8 * size { return true }
  }

  false
}

pub fn decode(coded: [u8]) -> Timeline fails Corrupt {
  claim never panics

  var reader = Reader(coded)
  grid = edges.get_grid(edit reader)
  count = reader.get_size()
  gaps = numbers.get(edit reader, count)
  durations = numbers.get(edit reader, count)

  var ticks: List<Tick> = List.filled(2 * count, 0), last_end: Tick = 0
  for i in 0..count {
    start = Tick.of(last_end + gaps[i]) else fail Corrupt {}
    last_end = Tick.of(start + durations[i]) else fail Corrupt {}
    (ticks[2 * i], ticks[2 * i + 1]) = (start, last_end)
  }

  edges.get_timeline(edit reader, grid, ticks)
}
