test "a time is measured from the tick that's nearest to the guess" {
  pal = Grid { rate: :fps_25, phase: 0 }
  expect between(pal, 1019, 1000) == Distance { ticks: 0, millis: 0 }
  expect between(pal, 1021, 963) == Distance { ticks: -2, millis: 3 }
  expect locate(pal, 0, Distance { ticks: -1, millis: 0 }) is none
}
