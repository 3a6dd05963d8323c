test "a timeline is in order of time, and remembers the file's order" (cues: List<Cue>) {
  timeline = Timeline.of(cues)
  expect timeline.cues == cues.sorted_by(cue => cue.start)
  expect timeline.in_file_order() == cues
}
