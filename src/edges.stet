// A track's starts and ends, as ticks of its grid. Coding the ticks is left to the callers. What
// else it takes to get the cues back is coded here, in the same way for every track.

import ./bits { Corrupt, Reader, Writer, field_at, size_at }
import ./bounds { max_cues }
import ./cue { Cue, Time }
import ./divisor { Divisor }
import ./grid { Grid, Rate }
import ./numbers { Number, numbers_at }
import ./timeline { Timeline }

// Tick 1 is about where the film begins, so none is negative.
pub type Tick = Int where 0 <= it < 1 << 29

// No tick of any grid lasts this many milliseconds.
pub const longest_tick = 43

// Converts between times and the ticks of a grid.
pub type Ruler { millis: Term, ticks: Term, phase: Term, by_millis: Divisor, by_ticks: Divisor }
  claim @by_millis.value == @millis and @by_ticks.value == @ticks
  claim @ticks <= @millis and @phase < @millis
  claim @millis <= longest_tick * @ticks

type Term = Int where 0 <= it <= 1001

pub fn Ruler.new(grid: Grid) -> Ruler {
  (millis, ticks) = (grid.rate.millis, grid.rate.ticks)
  Ruler {
    millis,
    ticks,
    phase: grid.phase % millis,
    by_millis: Divisor(millis),
    by_ticks: Divisor(ticks),
  }
}

pub inline fn Ruler.nearest_tick(self, time: Time) -> Tick {
  claim never panics

  @by_millis.divide(time * @ticks + (@millis - @phase + (@millis + @ticks - 1) / 2))
}

inline fn Ruler.time_of(self, tick: Tick) -> Int {
  @by_ticks.divide(tick * @millis + (@phase + @millis * (@ticks - 1))) - @millis
}

// Returns the nearest tick, and how many milliseconds the time is after it.
inline fn Ruler.measure(self, time: Time) -> (Tick, Number) {
  // No millisecond is lost, whatever the grid.
  claim @locate(result.0, result.1) == time

  tick = @nearest_tick(time)
  (tick, time - @time_of(tick))
}

// Returns none if that isn't a possible time.
inline fn Ruler.locate(self, tick: Tick, off_grid: Number) -> Time? {
  Time.of(@time_of(tick) + off_grid)
}

// The lists have each cue's start and then its end.
pub type Edges { pub readonly grid: Grid, pub readonly ticks: List<Tick>, off_grid: List<Number> }

pub spec fn Edges.are_of(self, cues: [Cue]) -> Bool { are_times_of(cues, @grid, @ticks, @off_grid) }

spec fn are_times_of(cues: [Cue], grid: Grid, ticks: [Int], off_grid: [Int]) -> Bool {
  ticks.size == 2 * cues.size and off_grid.size == ticks.size and every i, cue in cues {
    cue.start == tick_time(grid, ticks[2 * i]) + off_grid[2 * i]
      and cue.end == tick_time(grid, ticks[2 * i + 1]) + off_grid[2 * i + 1]
  }
}

spec fn tick_time(grid: Grid, tick: Int) -> Int {
  opaque

  (millis, ticks) = (grid.rate.millis, grid.rate.ticks)
  (tick * millis + (grid.phase % millis + millis * (ticks - 1))) / ticks - millis
}

proof fn rules_grid(grid: Grid, tick: Tick) {
  claim Ruler(grid).time_of(tick) == tick_time(grid, tick)
}

// Whatever the grid, a cue lasts at least this many ticks.
pub inline fn least_ticks(cue: Cue) -> Number { (cue.end - cue.start).abs() / longest_tick }

pub spec fn Edges.spans(self, cues: [Cue]) -> Bool {
  @ticks.size == 2 * cues.size and every i, cue in cues {
    (@ticks[2 * i + 1] - @ticks[2 * i]).abs() >= least_ticks(cue)
  }
}

proof fn ticks_apart(ruler: Ruler, cue: Cue) {
  claim (ruler.nearest_tick(cue.end) - ruler.nearest_tick(cue.start)).abs() >= least_ticks(cue)

  spec origin = ruler.millis - ruler.phase + (ruler.millis + ruler.ticks - 1) / 2
  quotients_apart(
    min(cue.start, cue.end) * ruler.ticks + origin,
    max(cue.start, cue.end) * ruler.ticks + origin,
    ruler.millis,
    least_ticks(cue),
  )
}

proof fn quotients_apart(low: Int, high: Int, divisor: Int, gap: Int) {
  require low >= 0, divisor > 0, gap >= 0, high >= low + gap * divisor
  claim high / divisor >= low / divisor + gap
}

pub simd fn Edges.of(cues: [Cue], grid: Grid) -> Edges {
  claim never panics
  claim result.spans(cues) and result.are_of(cues)

  ruler = Ruler(grid)
  var ticks: List<Tick> = List.filled(2 * cues.size, 0)
  var off_grid: List<Number> = List.filled(2 * cues.size, 0)
  for i, cue in cues {
    invariant every k in 0..i {
      (ticks[2 * k + 1] - ticks[2 * k]).abs() >= least_ticks(cues[k])
    }

    invariant off_grid.size == ticks.size
      and are_times_of(cues[..i], grid, ticks[..2 * i], off_grid[..2 * i])

    proof ticks_apart(ruler, cue)
    (ticks[2 * i], off_grid[2 * i]) = ruler.measure(cue.start)
    (ticks[2 * i + 1], off_grid[2 * i + 1]) = ruler.measure(cue.end)
  }

  Edges { grid, ticks, off_grid }
}

pub fn Edges.are_on_grid(self) -> Bool { @off_grid.all(millis => millis == 0) }

pub spec fn grid_at(data: [u8], at: Int) -> (Grid, Int)? {
  opaque

  (rate, next) = try size_at(data, at)
  (phase, end) = try size_at(data, next)
  if rate >= Rate.all.size or phase > 1000 { return none }
  (Grid { rate: Rate.all[rate], phase }, end)
}

pub fn put_grid(edit writer: Writer, grid: Grid) {
  claim writer.bit_count() >= old writer.bit_count()
  claim every data: List<u8> {
    if writer.begins(data) {
      (old writer).begins(data)
        and grid_at(data, old writer.bit_count()) == (grid, writer.bit_count())
    }
  }

  writer.put_size(Int(grid.rate))
  writer.put_size(grid.phase)
}

pub fn get_grid(edit reader: Reader) -> Grid fails Corrupt {
  claim reader.bytes == (old reader).bytes
  claim if grid_at(reader.bytes, old reader.position) is some((grid, end)) {
    succeeds and result == grid and reader.position == end
  }

  rate = Rate.all[reader.get_size(Rate.all.size - 1)]
  Grid { rate, phase: reader.get_size(1000) }
}

// What's left of the data turns these ticks into the timeline.
pub spec fn is_timeline_at(
  data: [u8],
  at: Int,
  grid: Grid,
  ticks: [Int],
  timeline: Timeline,
) -> Bool {
  opaque

  (off_grid, flag_start) = numbers_at(data, at, ticks.size) else return false
  (is_in_order, next) = field_at(data, flag_start, 1) else return false
  if not are_times_of(timeline.cues, grid, ticks, off_grid) { return false }
  if is_in_order == 1 {
    return timeline.is_in_order() and (next + 7) / 8 == data.size
  }

  (jumps, end) = numbers_at(data, next, timeline.cues.size) else return false
  timeline.has_jumps(jumps) and (end + 7) / 8 == data.size
}

// Ends a track's coded timings, with the times that are off the grid and the file's order.
pub fn Edges.finish(self, take writer: Writer, timeline: Timeline) -> List<u8> {
  require timeline.cues.size <= max_cues
  claim never panics
  claim 8 * result.size >= old writer.bit_count() and (old writer).begins(result)
  claim if @are_of(timeline.cues) {
    is_timeline_at(result, old writer.bit_count(), @grid, @ticks, timeline)
  }

  numbers.put(edit writer, @off_grid)
  writer.put(Int(timeline.is_in_order()), 1)
  if not timeline.is_in_order() {
    numbers.put(edit writer, timeline.jumps().map(jump => Number(jump)))
  }

  writer.finish()
}

// Reads what `Edges.finish` wrote.
pub simd fn get_timeline(edit reader: Reader, grid: Grid, ticks: [Tick]) -> Timeline fails Corrupt {
  proved require ticks.size <= 2 * max_cues
  claim never panics
  claim if succeeds { result.cues.size <= max_cues }
  claim every timeline: Timeline {
    if is_timeline_at(reader.bytes, old reader.position, grid, ticks, timeline) {
      succeeds and result == timeline
    }
  }

  ruler = Ruler(grid)
  off_grid = numbers.get(edit reader, ticks.size)
  var cues = List.filled(ticks.size / 2, Cue { start: 0, end: 0 })
  for i in 0..cues.size {
    invariant are_times_of(cues[..i], grid, ticks[..2 * i], off_grid[..2 * i])

    proof rules_grid(grid, ticks[2 * i])
    cues[i] = Cue {
      start: ruler.locate(ticks[2 * i], off_grid[2 * i]) else fail Corrupt {},
      end: ruler.locate(ticks[2 * i + 1], off_grid[2 * i + 1]) else fail Corrupt {},
    }
  }

  timeline = if reader.get(1) == 1 {
    Timeline.in_order(cues)
  } else {
    jumps = numbers.get(edit reader, cues.size)
    Timeline.from_jumps(cues, jumps)
  }

  reader.finish()
  timeline
}
