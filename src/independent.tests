import ./grid { Grid }
import ./samples { dialogue, retimed }

fn encoded(cues: [Cue], on: Grid) -> List<u8> {
  timeline = Timeline.of(cues)
  encode(timeline, Edges.of(timeline.cues, on))
}

test "cues come back in the file's order, on any grid" (cues: List<Cue>, on: Grid) {
  expect decode(encoded(cues, on)).in_file_order() == cues
}

test "a cue takes under three bytes, and under two if it's timed to frames" {
  cues = dialogue(1, 1000)
  expect encoded(cues, grid.detect(cues)).size < 3000
  framed = retimed(cues, time => time * 24 / 1001 * 1001 / 24)
  expect encoded(framed, grid.detect(framed)).size < 2000
}

test "coded timings that are cut short or run on are refused" {
  coded = encoded(dialogue(1, 20), grid.finest)
  expect decode(coded[..coded.size / 2]) fails Corrupt {}
  expect decode(concat([coded, [0]])) fails Corrupt {}
}

test "a size that's surely exceeded is exceeded" (cues: List<Cue>, on: Grid) {
  expect not surely_exceeds(cues, encoded(cues, on).size)
}

test "a size that's surely exceeded is exceeded, when only durations' digits take room" (
  on: Grid,
  power: u8,
) {
  duration = 43 << (power % 12)
  cues = List.filled_by(500, i => Cue { start: i32(duration * i), end: i32(duration * (i + 1)) })
  expect not surely_exceeds(cues, encoded(cues, on).size)
}
