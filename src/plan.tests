test "a scaler gives what its ratio does" (ratio: Ratio, time: Time) {
  expect Scaler(ratio).scale(time) == ratio.scale(time)
}
