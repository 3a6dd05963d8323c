import ./version_1/distances { Distance }

test "a track's frame rate is found, however it was rounded and shifted" {
  rate = each(Rate.all)
  (rounding, offset) = (each(0.0, 0.5), each(0, 1234))
  frame_time = F64(rate.millis) / F64(rate.ticks)
  times = List.filled_by(
    200,
    i => (F64(i * (i + 1) / 2) * frame_time + rounding + 0.001).to_int_clamped(0, 1 << 30) + offset,
  )
  found =
    detect(List.filled_by(100, i => Cue { start: i32(times[2 * i]), end: i32(times[2 * i + 1]) }))
  expect found.rate == rate
  for i, time in times {
    expect distances.between(found, times[0], i32(time))
      == Distance { ticks: i * (i + 1) / 2, millis: 0 }
  }
}

test "a few times that were edited by hand don't hide the grid" {
  cues = List.filled_by(100, i => Cue {
    start: i32(4000 * i + 40),
    end: i32(4000 * i + 2000 + Int(i % 5 == 0)),
  })

  expect detect(cues) == Grid { rate: :fps_25, phase: 0 }
}
