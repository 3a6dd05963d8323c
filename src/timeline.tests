test "a timeline is in order of time, and remembers the file's order" (cues: List<Cue>) {
  timeline = Timeline.of(cues)
  expect timeline.cues == cues.sorted_by(cue => cue.start)
  expect timeline.in_file_order() == cues
}

test "an order that would lose a cue is refused" {
  var encoder = Encoder(), jumps = Numbers()
  jumps.put(edit encoder, 0)
  jumps.put(edit encoder, each(-2, -1, 1))
  coded = encoder.finish()
  var decoder = Decoder(coded)
  expect Timeline.get_order(List.filled(2, Cue { start: 0, end: 1 }), edit decoder) fails Corrupt {}
}
