import ./version_1/distances

test "a ruler measures as plain division does" (grid: Grid, guess: Time, time: Time) {
  ruler = Ruler(grid)
  (tick, off_grid) = ruler.measure(time)
  plain = distances.between(grid, guess, time)
  expect tick - ruler.nearest_tick(guess) == plain.ticks and off_grid == plain.millis
}
