// How many corrections a plan asks for.

part of leaning

// How many of a step's starts and ends have a role.
spec fn step_demand(step: Step, role: Role) -> Int {
  claim 0 <= result <= 2

  match role {
    :start | :end => Int(step.own_cues > 0 and step.master_cues > 0)
    :split_point | :split_gap => max(step.own_cues - 1, 0)
    :gap | :duration => Int(step.master_cues == 0)
  }
}

spec fn scene_demand(steps: [Step], role: Role) -> Int {
  claim 0 <= result <= 2 * steps.size

  steps.sum(step => step_demand(step, role))
}

spec fn demand(scenes: [Scene], role: Role) -> Int {
  claim 0 <= result <= 2 * step_total(scenes)

  scenes.sum(scene => scene_demand(scene.steps, role))
}

spec fn step_total(scenes: [Scene]) -> Int { scenes.sum(scene => scene.steps.size) }

proof fn step_fits(scenes: [Scene], s: Int, k: Int, role: Role) {
  require 0 <= s < scenes.size, 0 <= k < scenes[s].steps.size
  claim demand(scenes[..s], role)
      + scene_demand(scenes[s].steps[..k], role)
      + step_demand(scenes[s].steps[k], role)
    <= demand(scenes, role)

  prove scene_demand(scenes[s].steps[..k + 1], role) <= scene_demand(scenes[s].steps, role)
  prove demand(scenes[..s + 1], role) <= demand(scenes, role)
}
