// The first version's coder of timings that lean on the master, which is kept so that old archives
// still open. It stores a plan, and the corrections to the times that it guesses.

import /src/bits { Corrupt }
import /src/bounds { max_cues, max_scenes, max_steps }
import /src/cue { Cue, Time }
import /src/grid { Grid }
import /src/plan { Offset, Plan, Ratio, Scene, Step, Term }
import /src/timeline { Timeline }
import ./distances { Guess }
import ./models { Flag, Numbers }
import ./order
import ./range_coder { Decoder, Encoder }
import ./time_model { Role, TimeModel }

// A cue that starts this soon after the last one ends is usually moved along with it.
const chain_gap = 200

pub fn encode(timeline: Timeline, grid: Grid, plan: Plan, master: [Cue]) -> List<u8> {
  require plan.own_cues(_ => true) == timeline.cues.size

  var encoder = Encoder()
  var times = TimeModel.put_header(edit encoder, grid)
  put_plan(edit encoder, plan)

  var edges = 0
  _ = replay(plan, master, (role, guess) => {
    cue = timeline.cues[edges / 2]
    time = if edges % 2 == 0 { cue.start } else { cue.end }
    edges += 1
    times.put(edit encoder, role, guess, time)
    time
  }) catch _ {
    panic("the plan runs past the master's last cue")
  }

  order.put(edit encoder, timeline)
  encoder.finish()
}

pub fn decode(coded: [u8], master: [Cue]) -> Timeline fails Corrupt {
  claim never panics
  claim if succeeds { result.cues.size <= max_cues }

  var decoder = Decoder(coded)
  var times = TimeModel.get_header(edit decoder)
  plan = get_plan(edit decoder)
  cues = replay(plan, master, (role, guess) => times.get(edit decoder, role, guess))
  timeline = order.get(edit decoder, cues)
  decoder.finish()
  timeline
}

// The plan comes before the corrections, so reading it doesn't take the master.
pub fn plan_of(coded: [u8]) -> Plan fails Corrupt {
  var decoder = Decoder(coded)
  _ = TimeModel.get_header(edit decoder)
  get_plan(edit decoder)
}

// Guesses each start and end in turn, and has `correct` give the true time. The encoder and the
// decoder both go through here, so their guesses can't differ.
inline fn replay(
  plan: Plan,
  master: [Cue],
  correct: fn(Role, Guess) -> Time fails Corrupt,
) -> List<Cue> fails Corrupt {
  claim if succeeds { result.size == plan.cue_count() }

  var cues = List<Cue>(), last_end: Time = 0, last_guess = 0
  for s, scene in plan.scenes {
    // Each step adds just its own cues, so the bound on a plan is one on them too.
    invariant cues.size == plan.scenes[..s].sum(done => done.steps.sum(step => step.own_cues))

    var next = scene.first
    spec earlier = cues.size
    for k, step in scene.steps {
      invariant cues.size == earlier + scene.steps[..k].sum(done => done.own_cues)

      sources = master.slice(next, next + step.master_cues) else fail Corrupt {}
      next += sources.size
      if step is :dropped { continue }
      if sources.is_empty() {
        start = correct(:gap, last_end)
        last_end = correct(:duration, start)
        cues.push(Cue { start, end: last_end })
        continue
      }

      from = plan.ratio.scale(sources[0].start) + scene.offset
      to = plan.ratio.scale(sources[sources.size - 1].end) + scene.offset
      var start = correct(
        if last_guess <= from <= last_guess + chain_gap { :chained_start } else { :start },
        from,
      )
      for parts_left in reverse 2..=step.own_cues {
        end = correct(:split_point, start + (to - start) / parts_left)
        cues.push(Cue { start, end })
        start = correct(:split_gap, end)
      }

      last_end = correct(:end, to)
      cues.push(Cue { start, end: last_end })
      last_guess = to
    }
  }

  cues
}

fn put_plan(edit encoder: Encoder, plan: Plan) {
  var numbers = Numbers(), steps = StepModel()
  for number in [plan.ratio.numerator, plan.ratio.denominator, plan.scenes.size] {
    numbers.put(edit encoder, number)
  }

  for scene in plan.scenes {
    for number in [scene.offset, scene.first, scene.steps.size] {
      numbers.put(edit encoder, number)
    }

    for step in scene.steps { steps.put(edit encoder, step) }
  }
}

fn get_plan(edit decoder: Decoder) -> Plan fails Corrupt {
  claim if succeeds { result.is_in_bounds() }

  var numbers = Numbers(), steps = StepModel(), scenes = List<Scene>()
  numerator = Term.of(numbers.get(edit decoder)) else fail Corrupt {}
  denominator = Term.of(numbers.get(edit decoder)) else fail Corrupt {}
  if numerator > 2 * denominator { fail Corrupt {} }
  scene_count = Size.of(numbers.get(edit decoder)) else fail Corrupt {}
  if scene_count > max_scenes { fail Corrupt {} }
  var step_total = 0
  for s in 0..scene_count {
    invariant scenes.size == s
      and scenes.sum(scene => scene.steps.size) == step_total
      and step_total <= max_steps

    decoder.check_not_past_end()
    offset = Offset.of(numbers.get(edit decoder)) else fail Corrupt {}
    first = Size.of(numbers.get(edit decoder)) else fail Corrupt {}
    step_count = Size.of(numbers.get(edit decoder)) else fail Corrupt {}
    step_total += step_count
    if step_total > max_steps { fail Corrupt {} }
    var scene = Scene { offset, first, steps: [] }
    for _ in 0..step_count { scene.steps.push(steps.get(edit decoder)) }
    scenes.push(scene)
  }

  decoded = Plan { ratio: Ratio { numerator, denominator }, scenes }
  if decoded.has_too_many_cues() { fail Corrupt {} }
  decoded
}

const step_kinds = Step.all.size

// A step is coded as a no for each commoner kind, and then a yes. The odds depend on the step
// before.
type StepModel { last: Step, is_kind: [[Flag; step_kinds]; step_kinds] }

fn StepModel.new() -> StepModel {
  StepModel { last: :kept, is_kind: [[Flag(); step_kinds]; step_kinds] }
}

fn StepModel.put(edit self, edit encoder: Encoder, step: Step) {
  for kind in 0..=Int(step) {
    @is_kind[Int(@last)][kind].put(edit encoder, kind == Int(step))
  }

  @last = step
}

fn StepModel.get(edit self, edit decoder: Decoder) -> Step fails Corrupt {
  decoder.check_not_past_end()
  for step in Step.all {
    if @is_kind[Int(@last)][Int(step)].get(edit decoder) {
      @last = step
      return step
    }
  }

  fail Corrupt {}
}
