// Aligns a track with the master. Once the master is scaled to the track's speed, anchors say
// roughly where the offset changes. The exact cue is then found for each change, and each scene
// between two changes is matched cue by cue.

import ./anchors
import ./bounds { max_cues }
import ./cue { Cue }
import ./leeway { Rigor, tolerance }
import ./master { Master, ScaledMaster, scale }
import ./matching { correction_cost }
import ./plan { Offset, Plan, Scene, Step, same_speed }
import ./span { Span }
import ./speed

// In the same rough bits as a step's cost.
const scene_cost = 64

// In a loosely timed track, any offset may seem to save this much on each cue for a while.
const luck = 2

// A run of cues is unrelated to the master if they cost more than a loose fit each, by this much in
// all.
const loose_fit = 22
const least_evidence = 24

// Once cues have fit this much better than that, the rest of them aren't looked at.
const enough_fit = 128

// A scene is matched with the master's cues of its own time, and this many more on each side.
const scene_margin = 8

// A scene begins at this cue of the track. Its offset is exact if most cues of a window had it.
data Cut { at: Size, offset: Offset, is_exact: Bool }

spec fn are_in_order(cuts: [Cut], cue_count: Int) -> Bool {
  every j, cut in cuts {
    cut.at <= cue_count and every i in 0..j { cuts[i].at <= cut.at }
  }
}

// The track has to be in order of its starts.
pub fn align(track: [Cue], master: Master) -> Plan {
  require track.size <= max_cues, master.cues.size <= max_cues
  claim never panics
  claim result.scenes.size <= track.size + 1

  // A decoder will accept it.
  claim result.is_in_bounds()

  // Every cue is accounted for once, and only by cues that the master has.
  claim result.cue_count() == track.size
  claim result.fits(master.cues.size)

  // However its scenes repeat, a plan grows in step with the two tracks.
  claim result.scenes.sum(scene => scene.steps.sum(step => step.master_cues))
    <= 4 * (track.size + master.cues.size)

  if master.cues.is_empty() {
    return Plan { ratio: same_speed, scenes: [all_new(track.size)] }
  }

  cues = scale(track, same_speed)
  (ratio, rigor) =
    speed.find_ratio(cues, master, (part, spans, offset) => total_misfit(part, spans, offset))
  scenes = master.at_speed(ratio, scaled => plan_scenes(cues, scaled, rigor))
  proof has_few_steps(scenes)
  Plan { ratio, scenes }
}

// Every step takes a cue of one track or the other.
proof fn has_few_steps(scenes: [Scene]) {
  claim scenes.sum(scene => scene.steps.size)
    <= scenes.sum(scene => scene.steps.sum(step => step.own_cues))
      + scenes.sum(scene => scene.steps.sum(step => step.master_cues))

  if scenes.last() is some(last) {
    has_few_steps(scenes[..scenes.size - 1])
    prove last.steps.size
      <= last.steps.sum(step => step.own_cues) + last.steps.sum(step => step.master_cues)
  }
}

fn plan_scenes(cues: [Span], scaled: ScaledMaster, rigor: Rigor) -> List<Scene> {
  proved require scaled.is_sound() and cues.size <= max_cues
  claim never panics
  claim result.size <= cues.size.ceil_div(anchors.window_size) + 1
  claim result.sum(scene => scene.steps.sum(step => step.own_cues)) == cues.size
  claim every scene in result {
    scene.first + scene.steps.sum(step => step.master_cues) <= scaled.spans.size
  }

  claim result.sum(scene => scene.steps.sum(step => step.master_cues))
    <= 4 * (cues.size + scaled.spans.size)

  cuts = find_cuts(cues, scaled, rigor)

  // Scenes that kept passing over the same crowd of the master's cues would take quadratic time.
  // No real track comes near this allowance, and beyond it they're stored as new.
  var scenes = List<Scene>(), allowance = 4 * (cues.size + scaled.spans.size)
  for i, cut in cuts {
    invariant scenes.sum(scene => scene.steps.sum(step => step.own_cues))
      == (cuts.get(i)?.at else cues.size)
    invariant 0 <= allowance
      and scenes.sum(scene => scene.steps.sum(step => step.master_cues)) + allowance
        <= 4 * (cues.size + scaled.spans.size)

    own = scene_cues(cues, cuts, i)
    (from, to) = stretch_of(own, scaled.spans, cut.offset)
    if to - from > allowance {
      scenes.push(all_new(own.size))
      continue
    }

    allowance -= to - from
    scene = plan_scene(own, scaled.spans[from..to], cut.offset, rigor)
    scenes.push(Scene { ..scene, first: from + scene.first })
  }

  scenes
}

fn all_new(size: Size) -> Scene {
  Scene { offset: 0, first: 0, steps: List.filled(size, :new) }
}

// Returns where the master's cues begin and end that a scene's could follow.
fn stretch_of(cues: [Span], master: [Span], offset: Offset) -> (Size, Size) {
  proved require 0 < master.size <= max_cues
  claim never panics
  claim result.0 < result.1 <= master.size

  (earliest, latest) = (cues.first()?.start else 0, cues.last()?.start else 0)
  from = master.partition_point(other => other.start < earliest - offset)
  count = master[from..].partition_point(other => other.start <= latest - offset + tolerance)
  (max(from - scene_margin, 0), min(from + count + scene_margin, master.size))
}

// The cues of an inserted scene lie at one end of the scene beside it. Each would find some cue of
// the master to lean on, but its corrections would cost more than its own times do.
fn plan_scene(cues: [Span], master: [Span], offset: Offset, rigor: Rigor) -> Scene {
  proved require cues.size <= max_cues and 0 < master.size <= max_cues
  claim never panics
  claim result.steps.sum(step => step.own_cues) == cues.size
  claim result.first + result.steps.sum(step => step.master_cues) <= master.size

  to = cues.size
    - unrelated_run(cues.size, count => misfits(cues.last_items(count), master, offset).reversed())
  from = unrelated_run(to, count => misfits(cues[..count], master, offset))
  scene = matching.match_scene(cues[from..to], master, offset, rigor.leeway(cues))
  Scene {
    ..scene,
    steps: List.filled(from, Step.new) + scene.steps + List.filled(cues.size - to, Step.new),
  }
}

// Returns how many of the cues at one end fit the master no better than chance would have them.
// `costs(count)` gives the misfits of that many, from the end inward.
inline fn unrelated_run(size: Size, costs: fn(Size) -> List<Int>) -> Size {
  var count = min(16, size)
  loop {
    invariant 0 <= count <= size

    var longest = 0, most = least_evidence, evidence = 0
    for i, cost in costs(count) {
      invariant 0 <= longest <= i
        and evidence.abs() <= 32 * i
        and 0 <= most <= least_evidence + 32 * i

      evidence += cost - loose_fit
      if evidence > most { (longest, most) = (i + 1, evidence) }
    }

    if count == size or evidence < most - enough_fit { return longest }
    count = min(4 * count, size)
  }
}

fn scene_cues(cues: [Span], cuts: [Cut], scene: Size) -> [Span] {
  from cues

  cues[cuts[scene].at..(cuts.get(scene + 1)?.at else cues.size)]
}

// An anchor with a new offset only starts a scene if that saves more than a scene costs. So one
// frame is enough in a track that copies the master exactly, while a loosely timed one can wander.
fn find_cuts(cues: [Span], scaled: ScaledMaster, rigor: Rigor) -> List<Cut> {
  proved require scaled.is_sound() and cues.size <= max_cues
  claim never panics
  claim result.size <= cues.size.ceil_div(anchors.window_size) + 1
    and are_in_order(result, cues.size)
  claim result.size > 0 and result[0].at == 0

  (found, master) = (anchors.find(cues, scaled, rigor), scaled.spans)
  var cuts = List<Cut>()
  var current = Cut { at: 0, offset: found.first()?.fit.offset else 0, is_exact: false }
  for i, anchor in found {
    invariant cuts.size <= i and are_in_order(cuts, current.at)
    invariant if i == 0 {
      current.at == 0 and current.offset == (found.first()?.fit.offset else 0)
    } else {
      current.at <= found[i - 1].to
    }

    invariant (cuts.first() else current).at == 0

    fit = anchor.fit
    if fit.offset == current.offset and fit.spread == 0 { current.is_exact = true }

    // A change that's within the window's own spread is just chance.
    if 2 * (fit.offset - current.offset).abs() <= fit.spread + 1 { continue }
    from = max(current.at, found[i - 1].from)
    at = from
      + (best_change(cues[from..anchor.to], master, current.offset, fit.offset) else continue)
    if at > current.at { cuts.push(current) }
    current = Cut { at, offset: fit.offset, is_exact: fit.spread == 0 }
  }

  cuts.push(current)

  // A whole scene gives a better offset than a loose window did, and that may be its neighbor's.
  var refined = List.filled_by(cuts.size, i => {
    if cuts[i].is_exact { return cuts[i] }
    Cut {
      ..cuts[i],
      offset: anchors.refine_offset(scene_cues(cues, cuts, i), master, cuts[i].offset),
    }
  })

  refined.dedup_by(cut => cut.offset)
  refined
}

// Returns the cue from which the later offset saves the most, or none if it isn't worth a scene.
fn best_change(cues: [Span], master: [Span], earlier: Offset, later: Offset) -> Size? {
  proved require master.size > 0
  claim never panics
  claim if result is some(at) { at < cues.size }

  (before, after) = (misfits(cues, master, earlier), misfits(cues, master, later))
  var best: Size? = none, best_saving = scene_cost, saving = 0
  for i in reverse 0..cues.size {
    invariant saving.abs() <= 32 * (cues.size - i) and (best else -1) < cues.size

    saving += before[i] - after[i] - luck
    if saving > best_saving { (best, best_saving) = (i, saving) }
  }

  best
}

fn total_misfit(cues: [Span], master: [Span], offset: Offset) -> Int {
  require master.size > 0
  claim never panics

  misfits(cues, master, offset).sum()
}

// Estimates what each cue would cost at an offset, as a kept cue or a new one.
simd fn misfits(cues: [Span], master: [Span], offset: Offset) -> List<Int> {
  proved require master.size > 0
  claim never panics
  claim result.size == cues.size and every cost in result { 0 <= cost <= matching.base_cost(:new) }

  var costs = List<Int>()
  costs.reserve(cues.size)
  anchors.each_nearest(cues, master, offset, (i, cue, nearest) => {
    invariant costs.size == i and every cost in costs { 0 <= cost <= matching.base_cost(:new) }

    kept = correction_cost(cue.start - offset - nearest.start)
      + correction_cost(cue.end - offset - nearest.end)
    costs.push(min(kept, matching.base_cost(:new)))
  })

  costs
}
