// Codes where a track's cues stand in its file.

import /src/bits { Corrupt }
import /src/cue { Cue }
import /src/timeline { Timeline }
import ./models { Numbers }
import ./range_coder { Decoder, Encoder }

pub fn put(edit encoder: Encoder, timeline: Timeline) {
  var model = Numbers()
  for jump in timeline.jumps() { model.put(edit encoder, jump) }
}

pub fn get(edit decoder: Decoder, take cues: List<Cue>) -> Timeline fails Corrupt {
  claim if succeeds { result.cues == old cues }

  var model = Numbers(), jumps = List<Int>()
  for _ in 0..cues.size { jumps.push(model.get(edit decoder)) }
  Timeline.from_jumps(cues, jumps)
}
