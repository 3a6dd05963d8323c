// Which corrections a plan asks for.

part of leaning

// How many of a step's starts and ends have a role.
spec fn step_demand(step: Step, role: Role) -> Int {
  claim 0 <= result <= 2

  match role {
    :start | :end => Int(step.own_cues > 0 and step.master_cues > 0)
    :split_point | :split_gap => max(step.own_cues - 1, 0)
    :gap | :duration => Int(step.master_cues == 0)
  }
}

spec fn scene_demand(steps: [Step], role: Role) -> Int {
  claim 0 <= result <= 2 * steps.size

  steps.sum(step => step_demand(step, role))
}

spec fn demand(scenes: [Scene], role: Role) -> Int {
  claim 0 <= result <= 2 * step_total(scenes)

  scenes.sum(scene => scene_demand(scene.steps, role))
}

spec fn step_total(scenes: [Scene]) -> Int { scenes.sum(scene => scene.steps.size) }

proof fn step_fits(scenes: [Scene], s: Int, k: Int, role: Role) {
  require 0 <= s < scenes.size, 0 <= k < scenes[s].steps.size
  claim demand(scenes[..s], role)
      + scene_demand(scenes[s].steps[..k], role)
      + step_demand(scenes[s].steps[k], role)
    <= demand(scenes, role)
}

spec fn demands(plan: Plan) -> [Int] {
  (followed, splits, added) =
    (demand(plan.scenes, :start), demand(plan.scenes, :split_point), demand(plan.scenes, :gap))
  [followed, followed, splits, splits, added, added]
}

spec fn edge_count(plan: Plan) -> Int {
  2 * (demand(plan.scenes, :start) + demand(plan.scenes, :split_point) + demand(plan.scenes, :gap))
}

// The aim of every edge, in order.
spec fn aims_of(plan: Plan, master: [Cue], ruler: Ruler) -> [Aim] {
  scene_aims(plan.scenes, master, ruler, Scaler(plan.ratio))
}

spec fn scene_aims(scenes: [Scene], master: [Cue], ruler: Ruler, scaler: Scaler) -> [Aim] {
  scene = scenes.first() else return []
  step_aims(scene.steps, scene.first, scene.offset, master, ruler, scaler)
    + scene_aims(scenes[1..], master, ruler, scaler)
}

// The steps begin at the master's cue `next`.
spec fn step_aims(
  steps: [Step],
  next: Int,
  offset: Offset,
  master: [Cue],
  ruler: Ruler,
  scaler: Scaler,
) -> [Aim] {
  step = steps.first() else return []
  own_aims(step, next, offset, master, ruler, scaler)
    + step_aims(steps[1..], next + step.master_cues, offset, master, ruler, scaler)
}

spec fn own_aims(
  step: Step,
  next: Int,
  offset: Offset,
  master: [Cue],
  ruler: Ruler,
  scaler: Scaler,
) -> [Aim] {
  claim result.size == 2 * step.own_cues

  from = ruler.nearest_tick(moved(master.get(next)?.start else 0, scaler, offset))
  to = ruler.nearest_tick(
    moved(master.get(next + step.master_cues - 1)?.end else 0, scaler, offset)
  )
  (start, end) = (Aim { role: :start, tick: from }, Aim { role: :end, tick: to })
  (third, half) =
    (Aim { role: :split_point, tick: to, parts: 3 }, Aim { role: :split_point, tick: to, parts: 2 })
  match step {
    :dropped => []
    :new => [Aim { role: :gap }, Aim { role: :duration }]
    :kept | :merged_from_two | :merged_from_three => [start, end]
    :split_in_two => [start, half, Aim { role: :split_gap }, end]
    :split_in_three => [start, third, Aim { role: :split_gap }, half, Aim { role: :split_gap }, end]
  }
}

spec fn Aim.guess_after(self, last: Int) -> Int {
  match @role {
    :start | :end => @tick
    :split_point => last + (@tick - last) / @parts
    :split_gap | :gap | :duration => last
  }
}

// How many of the edges before this one have a role.
spec fn tally(aims: [Aim], edge: Int, role: Role) -> Int {
  decreases edge
  claim result >= 0

  if edge <= 0 {
    0
  } else {
    tally(aims, edge - 1, role) + Int(aims.get(edge - 1)?.role == role)
  }
}

spec fn has_tallies(aims: [Aim], edge: Int, followed: Int, splits: Int, added: Int) -> Bool {
  tally(aims, edge, :start) == followed
    and tally(aims, edge, :end) == followed
    and tally(aims, edge, :split_point) == splits
    and tally(aims, edge, :split_gap) == splits
    and tally(aims, edge, :gap) == added
    and tally(aims, edge, :duration) == added
}

// Which of its role's corrections is an edge's.
spec fn nth_of(aims: [Aim], edge: Int) -> Int {
  if aims.get(edge) is some(aim) { tally(aims, edge, aim.role) } else { 0 }
}

proof fn step_tallies(
  aims: [Aim],
  edge: Int,
  step: Step,
  next: Int,
  offset: Offset,
  master: [Cue],
  ruler: Ruler,
  scaler: Scaler,
  followed: Int,
  splits: Int,
  added: Int,
) {
  spec end = edge + 2 * step.own_cues

  require 0 <= edge,
    end <= aims.size,
    aims[edge..end] == own_aims(step, next, offset, master, ruler, scaler)
  require has_tallies(aims, edge, followed, splits, added)

  claim has_tallies(
    aims,
    end,
    followed + step_demand(step, :start),
    splits + step_demand(step, :split_point),
    added + step_demand(step, :gap),
  ) by {
    cases step
  }

  claim every k in edge..end {
    nth_of(aims, k) == match aims[k].role {
      :start | :end => followed
      :split_point | :split_gap => splits + (k - edge - 1) / 2
      :gap | :duration => added
    }
  } by {
    cases step
  }
}

// No earlier edge has this one's correction.
proof fn tally_passes(aims: [Aim], edge: Int) {
  require 0 <= edge <= aims.size
  decreases edge
  claim every k in 0..edge { nth_of(aims, k) < tally(aims, edge, aims[k].role) }

  if edge > 0 { tally_passes(aims, edge - 1) }
}

// Each of the first ticks is its guess plus its correction.
spec fn are_corrected(aims: [Aim], corrections: [[Int]], ticks: [Int], count: Int) -> Bool {
  count <= aims.size
    and count <= ticks.size
    and corrections.size == role_count
    and every edge in 0..count {
      corrections[Int(aims[edge].role)].get(nth_of(aims, edge))
        == ticks[edge] - aims[edge].guess_after(ticks.get(edge - 1) else 0)
    }
}

proof fn corrected_alike(aims: [Aim], corrections: [[Int]], one: [Int], other: [Int], count: Int) {
  require count >= 0,
    are_corrected(aims, corrections, one, count),
    are_corrected(aims, corrections, other, count)
  decreases count
  claim one[..count] == other[..count]

  if count > 0 { corrected_alike(aims, corrections, one, other, count - 1) }
}

spec fn are_small(corrections: [[Int]]) -> Bool {
  every list in corrections {
    every number in list { number.abs() < 1 << 29 }
  }
}

spec fn is_modest(plan: Plan) -> Bool {
  plan.scenes.size <= max_cues + 1
    and every scene in plan.scenes { scene.first <= max_cues and scene.steps.size <= 2 * max_cues }
}

proof fn stays_modest(plan: Plan, master_size: Int) {
  require plan.cue_count() <= max_cues,
    master_size <= max_cues,
    plan.fits(master_size),
    plan.scenes.size <= max_scenes
  claim is_modest(plan)

  prove every scene in plan.scenes { scene.steps.size <= 2 * max_cues } by {
    prove scene.steps.size
      <= scene.steps.sum(step => step.own_cues) + scene.steps.sum(step => step.master_cues)
  }
}

// Each of the track's cues asks for two corrections.
proof fn counts_edges(scenes: [Scene]) {
  claim demand(scenes, :start) + demand(scenes, :split_point) + demand(scenes, :gap)
    == scenes.sum(scene => scene.steps.sum(step => step.own_cues))

  if scenes.last() is some(last) {
    counts_edges(scenes[..scenes.size - 1])
    prove scene_demand(last.steps, :start)
        + scene_demand(last.steps, :split_point)
        + scene_demand(last.steps, :gap)
      == last.steps.sum(step => step.own_cues)
  }
}
