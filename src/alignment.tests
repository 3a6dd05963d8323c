import random
import ./plan { Ratio }
import ./samples { dialogue, retimed, reworked, words }

fn plan_for(track: [Cue], master: [Cue]) -> Plan { align(track, Master.of(master)) }

// Each scene's offset, and how many of the track's cues it has.
fn outline(plan: Plan) -> List<(Int, Int)> {
  plan.scenes.map(scene => (Int(scene.offset), scene.steps.sum(step => step.own_cues)))
}

fn kept(plan: Plan) -> Int { plan.own_cues(step => step is :kept) }

test "a constant offset is found, from one millisecond to ten hours" {
  offset = each(0, 1, -29_000, 3_600_000, 36_000_000)
  master = dialogue(1, 200)
  found = plan_for(retimed(master, time => time + offset), master)
  expect outline(found) == [(offset, 200)] and kept(found) == 200
}

test "an inserted scene's cues are new, and the rest are kept" {
  at = each(30, 96, 107, 170)
  master = dialogue(2, 200)
  inserted = retimed(dialogue(3, 40), time => time + master[at - 1].end)
  length = inserted[39].end + 1500 - master[at - 1].end
  found = plan_for(master[..at] + inserted + retimed(master[at..], time => time + length), master)
  expect found.scenes.map(scene => Int(scene.offset)) == [0, length]
  expect found.scenes[0].steps[..at + 39] == List.filled(at, Step.kept) + List.filled(39, Step.new)

  // The last inserted cue may go either way, since at 170 it happens to start as the master's does.
  expect found.scenes[1].steps.last_items(200 - at) == List.filled(200 - at, Step.kept)
}

test "a scene that was cut is jumped over" {
  master = dialogue(4, 300)
  length = master[200].start - master[100].start
  found = plan_for(master[..100] + retimed(master[200..], time => time - length), master)
  expect outline(found) == [(0, 100), (-length, 100)] and kept(found) == 200
}

test "scenes that changed places are both found" {
  master = dialogue(5, 200)
  (half, whole) = (master[99].end, master[199].end)
  found = plan_for(
    retimed(master[100..], time => time - half)
      + retimed(master[..100], time => time + whole - half),
    master,
  )
  expect outline(found) == [(-half, 100), (whole - half, 100)] and kept(found) == 200
}

test "a slip of one frame starts a scene" {
  master = dialogue(6, 200)
  found = plan_for(master[..77] + retimed(master[77..], time => time + 40), master)
  expect outline(found) == [(0, 77), (40, 123)]
}

test "a loosely timed track has just the scenes that it really has" (seed: u8) {
  master = dialogue(seed, 240)
  shifted =
    retimed(master[..120], time => time + 7000) + retimed(master[120..], time => time + 95_000)
  found = outline(plan_for(reworked(shifted, seed, jitter: 150), master))
  expect found.size == 2
  expect (found[0].0 - 7000).abs() < 60 and (found[1].0 - 95_000).abs() < 60
}

test "every change of frame rate is found, along with an offset and an inserted scene" {
  rates = [24_000, 24_024, 25_025, 30_000, 30_030]  // These are frames in 1,001 seconds.
  (from, to) = (each(rates), each(rates))
  master = dialogue(7, 160)
  converted = retimed(master, time => (time * from + to / 2) / to)
  track =
    retimed(converted[..70], time => time + 2500) + retimed(converted[70..], time => time + 64_000)
  found = plan_for(track, master)
  expect found.ratio.numerator * to == found.ratio.denominator * from
  expect outline(found) == [(2500, 70), (64_000, 90)] and kept(found) == 160
}

test "a loosely timed track's ratio is told from its near neighbors" (seed: u8) {
  ratio = speed.ratios[seed % 17]
  master = dialogue(seed, 400)
  track = reworked(retimed(master, time => ratio.scale(i32(time)) + 900), seed, jitter: 150)
  expect plan_for(track, master).ratio == ratio
}

test "a track with only the forced cues is aligned too" {
  master = dialogue(8, 1200)
  track = retimed(List.filled_by(30, i => master[40 * i]), time => (time * 960 + 500) / 1001 + 800)
  found = plan_for(track, master)
  expect found.ratio == Ratio { numerator: 960, denominator: 1001 }
  expect outline(found) == [(800, 30)] and kept(found) == 30
}

test "any cues get a plan" (track: List<Cue>, master: List<Cue>) {
  found = plan_for(track.sorted_by(cue => cue.start), master.sorted_by(cue => cue.start))
  expect found.own_cues(_ => true) == track.size
}

test "a track whose cues all stay on screen longer is aligned" {
  master = dialogue(9, 200)
  found = plan_for(master.map(cue => Cue { start: cue.start + 5000, end: cue.end + 5500 }), master)
  expect found.ratio == same_speed and outline(found) == [(5000, 200)] and kept(found) == 200
}

// What may become of a master's ends, while its starts are kept.
type Ending = lengthened | merged | stacked

fn with_ends(ending: Ending, percent: Int, seed: Int) -> (List<Cue>, List<Cue>) {
  var rng = random.stream(seed, 2), master = List<Cue>(), track = List<Cue>(), may_merge = false
  for cue in dialogue(seed, 300) {
    is_changed = rng.below(100) < percent
    later = Cue { ..cue, end: cue.end + i32(rng.between(300, 900)) }
    master.push(cue)
    match ending {
      :lengthened if is_changed => track.push(later)
      :merged if is_changed and may_merge => track[track.size - 1].end = cue.end
      :stacked if is_changed => {
        // Both have several cues that appear together, and leave one by one.
        stack = List.filled_by(3, k => Cue { ..cue, end: later.end + i32(500 * k) })
        master.extend(stack)
        track.extend([cue] + stack)
      }
      else => track.push(cue)
    }

    may_merge = track.last() == cue
  }

  (track, master)
}

test "offsets, ratios and scenes are found, whatever has become of the ends" (
  ending: Ending,
  is_total: Bool,
  seed: u16,
) {
  (own, master) = with_ends(ending, if is_total { 100 } else { seed % 100 }, seed)
  (ratio, offset) = (speed.ratios[seed % 17], [0, 5000, 3_600_000][seed % 3])
  cut = own[own.size / 2].start
  track = own.map(cue => {
    shift = offset + if cue.start >= cut { 60_000 } else { 0 }
    Cue { start: i32(ratio.scale(cue.start) + shift), end: i32(ratio.scale(cue.end) + shift) }
  })

  found = plan_for(track, master)
  expect found.ratio == ratio
  expect found.scenes.map(scene => Int(scene.offset)) == [offset, offset + 60_000]
  expect 10 * found.own_cues(step => step is :new) < track.size
}

test "a scene that's repeated many times doesn't pass over the whole master each time" {
  var rng = random.new(1)
  around = List.filled_by(24, i => {
    start = 80 * i + if i < 12 { 0 } else { 440 }
    Cue { start: i32(start), end: i32(start + 30 + rng.below(5000)) }
  })

  // The master has many cues at one moment, in the middle of those that are repeated.
  crowd = List.filled_by(2000, _ => Cue { start: 1000, end: i32(1000 + rng.below(1_000_000)) })
  master = around[..12] + crowd + around[12..]
  track = List.filled_by(100, k => retimed(around, time => time + 3000 * k)).flatten()
  steps = plan_for(track, master).scenes.sum(scene => scene.steps.size)
  expect steps <= 5 * (track.size + master.size)
}

// The shortest cues of a track last this many milliseconds.
const paces = [20, 40, 80, 150, 300, 500, 700, 1000, 1250, 1500, 3000]

test "a copy keeps every cue at its ratio and offset, however long the cues are" (
  seed: u16,
  has_pauses: Bool,
) {
  ratio = speed.ratios[seed % 17]
  offset = [0, 130, 500, 2000, 60_000, 3_600_000][seed % 6]
  for shortest in paces {
    master = words(seed, 300, shortest, has_pauses)
    found = plan_for(retimed(master, time => ratio.scale(i32(time)) + offset), master)
    expect found.ratio == ratio and outline(found) == [(offset, 300)] and kept(found) == 300
  }
}

test "a copy keeps every cue on both sides of a cut scene, however long the cues are" (
  seed: u16,
  has_pauses: Bool,
) {
  for shortest in paces {
    master = words(seed, 300, shortest, has_pauses)
    length = master[200].start - master[100].start
    found = plan_for(master[..100] + retimed(master[200..], time => time - length), master)
    expect found.scenes.map(scene => Int(scene.offset)) == [0, -length] and kept(found) == 200
  }
}

test "a copy keeps every cue if only a song at its start has short cues" (seed: u16) {
  song = words(seed, 60, 150)
  master = song + retimed(dialogue(seed, 200), time => time + song[59].end)
  found = plan_for(retimed(master, time => time + 2000), master)
  expect outline(found) == [(2000, 260)] and kept(found) == 260
}
