// A track's cues in order of time, which is the order that they're aligned and coded in.

import ./bits { Corrupt }
import ./cue { Cue }

// `places[i]` is where `cues[i]` stands in the file. A file that's in order needs no places.
pub type Timeline { pub readonly cues: List<Cue>, places: List<Size> }
  where places.size <= cues.size, places.all(place => place < cues.size)

pub fn Timeline.of(take in_file_order: List<Cue>) -> Timeline {
  if in_file_order.is_sorted_by(cue => cue.start) { return Timeline.in_order(in_file_order) }
  var places: List<Size> = List.filled_by(in_file_order.size, place => place)
  places.sort_by(place => in_file_order[place].start)
  Timeline { cues: places.map(place => in_file_order[place]), places }
}

pub fn Timeline.in_order(take cues: List<Cue>) -> Timeline { Timeline { cues, places: [] } }

pub fn Timeline.is_in_order(self) -> Bool { @places.is_empty() }

pub fn Timeline.in_file_order(self) -> List<Cue> {
  var cues = copy @cues
  for i, place in @places { cues[place] = @cues[i] }
  cues
}

// Returns how far each cue's place is from the one after the last cue's, which is mostly 0.
pub fn Timeline.jumps(self) -> List<Int> {
  var jumps = List.filled(@cues.size, 0), next = 0
  for i, place in @places {
    jumps[i] = place - next
    next = place + 1
  }

  jumps
}

pub fn Timeline.from_jumps(take cues: List<Cue>, jumps: [Int]) -> Timeline fails Corrupt {
  if jumps.size != cues.size { fail Corrupt {} }
  if jumps.all(jump => jump == 0) { return Timeline.in_order(cues) }
  var places = List<Size>(), is_taken = List.filled(cues.size, false), next: Size = 0
  for jump in jumps {
    place = jump.checked_add(next) else fail Corrupt {}
    if is_taken.get(place) != false { fail Corrupt {} }
    is_taken[place] = true
    places.push(place)
    next = place + 1
  }

  Timeline { cues, places }
}
