// The first version's coder of timings that lean on no other track, which is kept so that old
// archives still open. It stores each cue's gap and duration.

import /src/bits { Corrupt }
import /src/bounds { max_cues }
import /src/cue { Cue, Time }
import /src/grid { Grid }
import /src/timeline { Timeline }
import ./models { Numbers }
import ./order
import ./range_coder { Decoder, Encoder }
import ./time_model { TimeModel }

pub fn encode(timeline: Timeline, grid: Grid) -> List<u8> {
  var encoder = Encoder(), counts = Numbers()
  var times = TimeModel.put_header(edit encoder, grid)
  counts.put(edit encoder, timeline.cues.size)

  var last_end: Time = 0
  for cue in timeline.cues {
    times.put(edit encoder, :gap, last_end, cue.start)
    times.put(edit encoder, :duration, cue.start, cue.end)
    last_end = cue.end
  }

  order.put(edit encoder, timeline)
  encoder.finish()
}

pub fn decode(coded: [u8]) -> Timeline fails Corrupt {
  claim never panics

  var decoder = Decoder(coded), counts = Numbers()
  var times = TimeModel.get_header(edit decoder)
  count = Size.of(counts.get(edit decoder)) else fail Corrupt {}
  if count > max_cues { fail Corrupt {} }

  var cues = List<Cue>(), last_end: Time = 0
  for _ in 0..count {
    start = times.get(edit decoder, :gap, last_end)
    last_end = times.get(edit decoder, :duration, start)
    cues.push(Cue { start, end: last_end })
  }

  timeline = order.get(edit decoder, cues)
  decoder.finish()
  timeline
}
