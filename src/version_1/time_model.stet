// Codes a time as its distance from a guess, in ticks of the track's grid.

import /src/bits { Corrupt }
import /src/cue { Time }
import /src/grid { Grid, Phase, Rate }
import ./distances { Distance, Guess }
import ./models { Flag, Number, Numbers }
import ./range_coder { Decoder, Encoder }

// What a distance measures. Each has sizes of its own, which are learned separately.
pub table Role  | is_correction: Bool {
  gap           | false  // from the end of the cue before
  duration      | false  // from the cue's start
  split_point   | false  // from an even split of the master's cue
  split_gap     | false  // from the end of the part before
  start         | true   // from the master's start, after a pause
  chained_start | true   // from the master's start, right after another cue
  end           | true   // from the master's end
}

const role_count = Role.all.size

// Corrections come in runs. A cue that was moved has the same one at both ends, and often passes it
// on to a cue that follows closely.
pub type TimeModel {
  grid: Grid,
  last_correction: Number,
  repeats: [Flag; role_count],
  ticks: List<Numbers>,
  off_grid: Numbers,
} where ticks.size == 2 * role_count

fn TimeModel.new(grid: Grid) -> TimeModel {
  TimeModel {
    grid,
    last_correction: 0,
    repeats: [Flag(); role_count],
    ticks: List.filled(2 * role_count, Numbers()),
    off_grid: Numbers(),
  }
}

pub fn TimeModel.put_header(edit encoder: Encoder, grid: Grid) -> TimeModel {
  var header = Numbers()
  header.put(edit encoder, Int(grid.rate))
  header.put(edit encoder, grid.phase)
  TimeModel(grid)
}

pub fn TimeModel.get_header(edit decoder: Decoder) -> TimeModel fails Corrupt {
  var header = Numbers()
  rate = Rate.all.get(header.get(edit decoder)) else fail Corrupt {}
  phase = Phase.of(header.get(edit decoder)) else fail Corrupt {}
  TimeModel(Grid { rate, phase })
}

pub fn TimeModel.put(edit self, edit encoder: Encoder, role: Role, guess: Guess, time: Time) {
  distance = distances.between(@grid, guess, time)
  may_repeat = @may_repeat(role)
  is_repeat = may_repeat and distance.ticks == @last_correction
  if may_repeat { @repeats[Int(role)].put(edit encoder, is_repeat) }
  if not is_repeat {
    @ticks[2 * Int(role) + Int(may_repeat)].put(edit encoder, distance.ticks)
  }

  if role.is_correction { @last_correction = distance.ticks }
  @off_grid.put(edit encoder, distance.millis)
}

pub fn TimeModel.get(edit self, edit decoder: Decoder, role: Role, guess: Guess) -> Time
    fails Corrupt {
  decoder.check_not_past_end()
  may_repeat = @may_repeat(role)
  is_repeat = may_repeat and @repeats[Int(role)].get(edit decoder)
  ticks = if is_repeat {
    @last_correction
  } else {
    @ticks[2 * Int(role) + Int(may_repeat)].get(edit decoder)
  }

  if role.is_correction { @last_correction = ticks }
  millis = @off_grid.get(edit decoder)
  distances.locate(@grid, guess, Distance { ticks, millis }) else fail Corrupt {}
}

fn TimeModel.may_repeat(self, role: Role) -> Bool { role.is_correction and @last_correction != 0 }
