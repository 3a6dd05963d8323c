// Aligns a track with the master. Once the master is scaled to the track's speed, anchors say
// roughly where the offset changes. The exact cue is then found for each change, and each scene
// between two changes is matched cue by cue.

import ./anchors
import ./cue { Cue }
import ./matching { Span, correction_cost }
import ./plan { Offset, Plan, Ratio, Scene, Step, same_speed }
import ./speed

// In the same rough bits as a step's cost.
const scene_cost = 64

// In a loosely timed track, any offset may seem to save this much on each cue for a while.
const luck = 2

// A run of cues is unrelated to the master if they cost more than a loose fit each, by this much in
// all.
const loose_fit = 22
const least_evidence = 24

// A scene begins at this cue of the track.
data Cut { at: Size, offset: Offset }

// The scenes that a ratio leads to, before their cues are matched.
data Sketch { ratio: Ratio, master: List<Span>, cuts: List<Cut>, cost: Int }

// Both lists have to be in order of their starts.
pub fn align(track: [Cue], master: [Cue]) -> Plan {
  tested claim result.own_cues(_ => true) == track.size

  if master.is_empty() {
    return Plan {
      ratio: same_speed,
      scenes: [Scene { offset: 0, first: 0, steps: List.filled(track.size, :new) }],
    }
  }

  cues = speed.scale(track, same_speed)
  sketches = speed.likely_ratios(cues, master).map(ratio => sketch(cues, master, ratio))
  best = sketches.min_by(candidate => candidate.cost) else panic("no ratio is close to itself")
  scenes = List.filled_by(
    best.cuts.size,
    i => plan_scene(scene_cues(cues, best.cuts, i), best.master, best.cuts[i].offset),
  )
  Plan { ratio: best.ratio, scenes }
}

// A ratio that's slightly wrong shows up here, as drift that takes more scenes and corrections.
fn sketch(cues: [Span], master: [Cue], ratio: Ratio) -> Sketch {
  scaled = speed.scale(master, ratio)
  cuts = find_cuts(cues, scaled)
  var cost = scene_cost * cuts.size
  for i, cut in cuts {
    cost += misfits(scene_cues(cues, cuts, i), scaled, cut.offset).sum()
  }

  Sketch { ratio, master: scaled, cuts, cost }
}

// The cues of an inserted scene lie at one end of the scene beside it. Each would find some cue of
// the master to lean on, but its corrections would cost more than its own times do.
fn plan_scene(cues: [Span], master: [Span], offset: Offset) -> Scene {
  costs = misfits(cues, master, offset)
  to = cues.size - unrelated_run(costs.reversed())
  from = unrelated_run(costs[..to])
  scene = matching.match_scene(cues[from..to], master, offset)
  Scene {
    ..scene,
    steps: List.filled(from, Step.new) + scene.steps + List.filled(cues.size - to, Step.new),
  }
}

// Returns how many cues at the front fit the master no better than chance would have them.
fn unrelated_run(costs: [Int]) -> Size {
  var longest = 0, most = least_evidence, evidence = 0
  for i, cost in costs {
    evidence += cost - loose_fit
    if evidence > most { (longest, most) = (i + 1, evidence) }
  }

  longest
}

fn scene_cues(cues: [Span], cuts: [Cut], scene: Size) -> [Span] {
  from cues

  cues[cuts[scene].at..(cuts.get(scene + 1)?.at else cues.size)]
}

// An anchor with a new offset only starts a scene if that saves more than a scene costs. So one
// frame is enough in a track that copies the master exactly, while a loosely timed one can wander.
fn find_cuts(cues: [Span], master: [Span]) -> List<Cut> {
  found = anchors.find(cues, master)
  var cuts = List<Cut>(), current = Cut { at: 0, offset: found.first()?.offset else 0 }
  for i in 1..found.size {
    anchor = found[i]
    if anchor.offset == current.offset { continue }
    from = max(current.at, found[i - 1].from)
    at = from
      + (best_change(cues[from..anchor.to], master, current.offset, anchor.offset) else continue)
    if at > current.at { cuts.push(current) }
    current = Cut { at, offset: anchor.offset }
  }

  cuts.push(current)

  // A whole scene gives a better offset than its first window did, and that may be its neighbor's.
  var refined = List.filled_by(cuts.size, i => Cut {
    at: cuts[i].at,
    offset: anchors.measure(scene_cues(cues, cuts, i), master, cuts[i].offset).offset,
  })

  refined.dedup_by(cut => cut.offset)
  refined
}

// Returns the cue from which the later offset saves the most, or none if it isn't worth a scene.
fn best_change(cues: [Span], master: [Span], earlier: Offset, later: Offset) -> Size? {
  (before, after) = (misfits(cues, master, earlier), misfits(cues, master, later))
  var best: Size? = none, best_saving = scene_cost, saving = 0
  for i in reverse 0..cues.size {
    saving += before[i] - after[i] - luck
    if saving > best_saving { (best, best_saving) = (i, saving) }
  }

  best
}

// Estimates what each cue would cost at an offset, as a kept cue or a new one.
fn misfits(cues: [Span], master: [Span], offset: Offset) -> List<Int> {
  var costs = List<Int>()
  anchors.each_nearest(cues, master, offset, (cue, nearest) => {
    kept = correction_cost(cue.start - offset - nearest.start)
      + correction_cost(cue.end - offset - nearest.end)
    costs.push(min(kept, matching.base_cost(:new)))
  })

  costs
}
