// Measures a time from a guess, in ticks of a grid.

import /src/cue { Time }
import /src/grid { Grid }
import ./models { Number }

// A guess at a time. One that comes from a corrupt archive may be far outside the film.
pub type Guess = Int where -(1 << 31) < it < 1 << 31

// How far a time is from the tick that's nearest to a guess: whole ticks, and then milliseconds if
// the time is off the grid.
pub data Distance { ticks: Number, millis: Number }

pub fn between(grid: Grid, guess: Guess, time: Time) -> Distance {
  // No millisecond is lost, whatever the grid and however bad the guess.
  claim locate(grid, guess, result) == time

  tick = nearest_tick(grid, time)
  Distance { ticks: tick - nearest_tick(grid, guess), millis: time - time_of(grid, tick) }
}

// Returns none if that isn't a possible time.
pub fn locate(grid: Grid, guess: Guess, distance: Distance) -> Time? {
  Time.of(time_of(grid, nearest_tick(grid, guess) + distance.ticks) + distance.millis)
}

inline fn time_of(grid: Grid, tick: Int) -> Int {
  (tick * grid.rate.millis + grid.phase).floor_div(grid.rate.ticks)
}

inline fn nearest_tick(grid: Grid, time: Guess) -> Int {
  (time * grid.rate.ticks - grid.phase + (grid.rate.millis + grid.rate.ticks - 1) / 2).floor_div(
    grid.rate.millis
  )
}
