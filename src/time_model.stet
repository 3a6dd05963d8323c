// Codes a time as its distance from a guess, in ticks of the track's grid.

import ./cue { Time }
import ./grid { Grid, Guess, Phase, Rate }
import ./models { Numbers }
import ./range_coder { Corrupt, Decoder, Encoder }

// What a distance measures. Each has sizes of its own, which are learned separately.
pub type Role =
  | gap       // from the end of the cue before
  | duration  // from the cue's start

const role_count = Role.all.size

pub type TimeModel { grid: Grid, ticks: List<Numbers>, off_grid: Numbers }
  where ticks.size == role_count

fn TimeModel.new(grid: Grid) -> TimeModel {
  TimeModel { grid, ticks: List.filled(role_count, Numbers()), off_grid: Numbers() }
}

pub fn TimeModel.put_header(edit encoder: Encoder, grid: Grid) -> TimeModel {
  var header = Numbers()
  header.put(edit encoder, Int(grid.rate))
  header.put(edit encoder, grid.phase)
  TimeModel(grid)
}

pub fn TimeModel.get_header(edit decoder: Decoder) -> TimeModel fails Corrupt {
  var header = Numbers()
  rate = Rate.all.get(header.get(edit decoder)) else fail Corrupt {}
  phase = Phase.of(header.get(edit decoder)) else fail Corrupt {}
  TimeModel(Grid { rate, phase })
}

pub fn TimeModel.put(edit self, edit encoder: Encoder, role: Role, guess: Guess, time: Time) {
  distance = @grid.distance(guess, time)
  @ticks[Int(role)].put(edit encoder, distance.ticks)
  @off_grid.put(edit encoder, distance.millis)
}

pub fn TimeModel.get(edit self, edit decoder: Decoder, role: Role, guess: Guess) -> Time
    fails Corrupt {
  decoder.check_not_past_end()
  ticks = @ticks[Int(role)].get(edit decoder)
  millis = @off_grid.get(edit decoder)
  @grid.locate(guess, ticks, millis) else fail Corrupt {}
}
