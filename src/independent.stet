// Stores a track's timings with no help from another track, as each cue's gap and duration.

import ./bits { Corrupt, Reader, Writer, size_at }
import ./bounds { max_cues }
import ./cue { Cue }
import ./edges { Edges, Tick }
import ./numbers { Number, numbers_at }
import ./timeline { Timeline }

pub spec fn spells(data: [u8], timeline: Timeline) -> Bool {
  opaque

  (grid, count_start) = edges.grid_at(data, 0) else return false
  (count, gaps_start) = size_at(data, count_start) else return false
  (gaps, durations_start) = numbers_at(data, gaps_start, count) else return false
  (durations, end) = numbers_at(data, durations_start, count) else return false
  ticks = range_list(0, 2 * count).map(edge => tick_of(gaps, durations, edge))
  count <= max_cues
    and ticks.all(tick => 0 <= tick < 1 << 29)
    and edges.is_timeline_at(data, end, grid, ticks, timeline)
}

// The edges are each cue's start and then its end.
spec fn tick_of(gaps: [Int], durations: [Int], edge: Int) -> Int {
  decreases edge + 1

  if edge < 0 { return 0 }
  tick_of(gaps, durations, edge - 1)
    + ((if edge % 2 == 0 { gaps } else { durations }).get(edge / 2) else 0)
}

proof fn adds_up(ticks: [Int], gaps: [Int], durations: [Int], edge: Int) {
  require ticks.size == 2 * gaps.size, gaps.size == durations.size, 0 <= edge < ticks.size
  require every i in 0..gaps.size {
    gaps[i] == ticks[2 * i] - (if i > 0 { ticks[2 * i - 1] } else { 0 })
      and durations[i] == ticks[2 * i + 1] - ticks[2 * i]
  }

  decreases edge
  claim tick_of(gaps, durations, edge) == ticks[edge]

  if edge > 0 { adds_up(ticks, gaps, durations, edge - 1) }
}

pub fn encode(timeline: Timeline, measured: Edges) -> List<u8> {
  require timeline.cues.size <= max_cues, measured.ticks.size == 2 * timeline.cues.size
  claim never panics
  claim if measured.spans(timeline.cues) { 8 * result.size >= least_bits(timeline.cues) }
  claim if measured.are_of(timeline.cues) { spells(result, timeline) }

  var writer = Writer()
  edges.put_grid(edit writer, measured.grid)
  count = timeline.cues.size
  writer.put_size(count)

  ticks = measured.ticks
  gaps = List.filled_by(count, i => Number(ticks[2 * i] - if i > 0 { ticks[2 * i - 1] } else { 0 }))
  numbers.put(edit writer, gaps)
  durations = List.filled_by(count, i => Number(ticks[2 * i + 1] - ticks[2 * i]))
  numbers.put(edit writer, durations)
  prove if measured.spans(timeline.cues) {
    numbers.least_bits(durations) >= least_bits(timeline.cues)
  } by {
    prove every i in 0..count {
      numbers.plain_digits(durations[i])
        >= numbers.plain_digits(edges.least_ticks(timeline.cues[i]))
    }
  }

  prove if measured.are_of(timeline.cues) {
    range_list(0, 2 * count).map(edge => tick_of(gaps, durations, edge)) == ticks
  } by {
    prove every edge in 0..2 * count { tick_of(gaps, durations, edge) == ticks[edge] } by {
      adds_up(ticks, gaps, durations, edge)
    }
  }

  measured.finish(writer, timeline)
}

// On any grid, the digits of the durations alone take this many bits.
pub spec fn least_bits(cues: [Cue]) -> Int {
  cues.sum(cue => numbers.plain_digits(edges.least_ticks(cue)))
}

// Returns true if `encode` needs more bytes than this on any grid, which is quicker to tell than
// how many it needs.
pub simd fn surely_exceeds(cues: [Cue], size: Size) -> Bool {
  claim never panics
  claim result == (least_bits(cues) > 8 * size)

  var bit_count = 0
  for cue in cues {
    bit_count += numbers.plain_digits(edges.least_ticks(cue))
    if bit_count > 8 * size { return true }
  }

  false
}

pub fn decode(coded: [u8]) -> Timeline fails Corrupt {
  claim never panics
  claim terminates
  claim every timeline: Timeline {
    if spells(coded, timeline) { succeeds and result == timeline }
  }

  var reader = Reader(coded)
  grid = edges.get_grid(edit reader)
  count = reader.get_size(max_cues)
  gaps = numbers.get(edit reader, count)
  durations = numbers.get(edit reader, count)

  var ticks: List<Tick> = List.filled(2 * count, 0), last_end: Tick = 0
  spec wanted = range_list(0, 2 * count).map(edge => tick_of(gaps, durations, edge))
  for i in 0..count {
    invariant ticks.size == 2 * count and last_end == tick_of(gaps, durations, 2 * i - 1)
    invariant every edge in 0..2 * i { ticks[edge] == wanted[edge] }

    prove wanted[2 * i] == last_end + gaps[i] and wanted[2 * i + 1] == wanted[2 * i] + durations[i]
    start = Tick.of(last_end + gaps[i]) else fail Corrupt {}
    last_end = Tick.of(start + durations[i]) else fail Corrupt {}
    (ticks[2 * i], ticks[2 * i + 1]) = (start, last_end)
  }

  edges.get_timeline(edit reader, grid, ticks)
}
