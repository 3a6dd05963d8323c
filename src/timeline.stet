// A track's cues in order of time, which is the order that they're aligned and coded in.

import ./bits { Corrupt }
import ./cue { Cue }

// `places[i]` is where `cues[i]` stands in the file. A file that's in order has no places.
pub type Timeline { pub readonly cues: List<Cue>, places: List<Size> }
  where places.is_empty() or places.size == cues.size, places.all(place => place < cues.size)
  // No two cues have the same place, so none is lost.
  claim are_distinct(@places)
  // There's only one way to say that a file is in order.
  claim @places.is_empty() or are_moved(@places)

spec fn are_moved(places: [Size]) -> Bool {
  opaque

  any i, place in places { place != i }
}

spec fn are_distinct(places: [Size]) -> Bool {
  every j in 0..places.size {
    every i in 0..j { places[i] != places[j] }
  }
}

pub fn Timeline.of(take in_file_order: List<Cue>) -> Timeline {
  // Every cue keeps its times and its place in the file, even if it overlaps or repeats another.
  claim result.in_file_order() == old in_file_order
  claim every i in 1..result.cues.size { result.cues[i - 1].start <= result.cues[i].start }
  claim never panics

  if in_file_order.is_sorted_by(cue => cue.start) { return Timeline.in_order(in_file_order) }
  places = places_by_start(in_file_order)
  Timeline { cues: places.map(place => in_file_order[place]), places }
}

fn places_by_start(cues: [Cue]) -> List<Size> {
  proved require any i in 1..cues.size { cues[i - 1].start > cues[i].start }
  claim result.size == cues.size and are_distinct(result) and are_moved(result)
  claim every place in result { place < cues.size }
  claim every place in 0..cues.size { result.has(place) }
  claim every i in 1..result.size { cues[result[i - 1]].start <= cues[result[i]].start }
  claim never panics

  var places: List<Size> = List.filled_by(cues.size, place => place)
  places.sort_by(place => cues[place].start)
  places
}

pub fn Timeline.in_order(take cues: List<Cue>) -> Timeline { Timeline { cues, places: [] } }

pub fn Timeline.is_in_order(self) -> Bool { @places.is_empty() }

pub fn Timeline.in_file_order(self) -> List<Cue> {
  claim result.size == @cues.size
  claim if @places.is_empty() { result == @cues }
  claim every i, place in @places { result[place] == @cues[i] }

  var cues = copy @cues
  for i, place in @places { cues[place] = @cues[i] }

  cues
}

// How far a cue's place is from the one after the last cue's, which is mostly 0.
spec fn jump_at(places: [Size], i: Int) -> Int {
  if not (0 <= i < places.size) {
    0
  } else if i == 0 {
    places[0]
  } else {
    places[i] - places[i - 1] - 1
  }
}

pub spec fn Timeline.has_jumps(self, jumps: [Int]) -> Bool {
  jumps.size == @cues.size and every i in 0..jumps.size { jumps[i] == jump_at(@places, i) }
}

pub fn Timeline.jumps(self) -> List<Int> {
  claim never panics
  claim every jump in result { jump.abs() <= @cues.size }
  claim @has_jumps(result)

  var jumps = List.filled(@cues.size, 0), next = 0
  for i, place in @places {
    invariant next == if i == 0 { 0 } else { @places[i - 1] + 1 }

    jumps[i] = place - next
    next = place + 1
  }

  jumps
}

pub fn Timeline.from_jumps(take cues: List<Cue>, jumps: [Int]) -> Timeline fails Corrupt {
  // A timeline's cues and jumps give it back.
  claim every timeline: Timeline {
    if timeline.cues == old cues and timeline.has_jumps(jumps) { succeeds and result == timeline }
  }

  if jumps.size != cues.size { fail Corrupt {} }
  prove every timeline: Timeline {
    if timeline.has_jumps(jumps) and jumps.all(jump => jump == 0) {
      every i in 0..timeline.places.size { timeline.places[i] == i }
    }
  }

  if jumps.all(jump => jump == 0) { return Timeline.in_order(cues) }
  var places = List<Size>(), is_taken = List.filled(cues.size, false), next: Size = 0
  for i, jump in jumps {
    invariant places.size == i and next == if i == 0 { 0 } else { places[i - 1] + 1 }
    invariant every place in 0..cues.size { is_taken[place] == places.has(place) }
    invariant every k in 0..i { jumps[k] == jump_at(places, k) }
    invariant every timeline: Timeline {
      if timeline.has_jumps(jumps) {
        timeline.places.size == jumps.size and places == timeline.places[..i]
      }
    }

    place = jump.checked_add(next) else fail Corrupt {}
    if is_taken.get(place) != false { fail Corrupt {} }
    is_taken[place] = true
    places.push(place)
    next = place + 1
  }

  Timeline { cues, places }
}
