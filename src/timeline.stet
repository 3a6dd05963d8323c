// A track's cues in order of time, which is the order that they're aligned and coded in.

import ./cue { Cue }
import ./models { Numbers }
import ./range_coder { Corrupt, Decoder, Encoder }

// `places[i]` is where `cues[i]` stands in the file.
pub type Timeline { pub readonly cues: List<Cue>, places: List<Size> }
  where places.size == cues.size, places.all(place => place < cues.size)

pub fn Timeline.of(in_file_order: [Cue]) -> Timeline {
  var places: List<Size> = List.filled_by(in_file_order.size, place => place)
  places.sort_by(place => in_file_order[place].start)
  Timeline { cues: places.map(place => in_file_order[place]), places }
}

pub fn Timeline.in_file_order(self) -> List<Cue> {
  var cues = copy @cues
  for i, place in @places { cues[place] = @cues[i] }
  cues
}

// Each place is coded as a jump from the one before, so a file that's in order costs a byte or two.
pub fn Timeline.put_order(self, edit encoder: Encoder) {
  var jumps = Numbers(), next = 0
  for place in @places {
    jumps.put(edit encoder, place - next)
    next = place + 1
  }
}

pub fn Timeline.get_order(take cues: List<Cue>, edit decoder: Decoder) -> Timeline fails Corrupt {
  var jumps = Numbers(), next = 0
  var places = List<Size>(), is_taken = List.filled(cues.size, false)
  for _ in 0..cues.size {
    place = next + jumps.get(edit decoder)
    if is_taken.get(place) != false { fail Corrupt {} }
    is_taken[place] = true
    places.push(place)
    next = place + 1
  }

  Timeline { cues, places }
}
