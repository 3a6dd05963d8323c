import random
import ./cue { Cue }
import ./samples { dialogue, reworked }

fn spans(cues: [Cue]) -> List<Span> { cues.map(cue => Span { start: cue.start, end: cue.end }) }

// Reads cues such as "0-2 3-9".
fn in_seconds(text: Str) -> List<Span> {
  text.words().map(word => {
    times = word.split('-').map(seconds => 1000 * (seconds.to_int() else panic("not a number")))
    Span { start: times[0], end: times[1] }
  })
}

test "each kind of step is recognized" {
  master = in_seconds("0-2  3-9  10-12 13-15  16-18  19-21  40-49  50-52 53-55 56-58")
  cues = in_seconds("0-2  3-5 6-9  10-15  19-21  30-32  40-42 43-45 46-49  50-58")
  expect match_scene(cues, master, 0).steps == [
    :kept,
    :split_in_two,
    :merged_from_two,
    :dropped,
    :kept,
    :new,
    :split_in_three,
    :merged_from_three,
  ]
}

test "loosely timed cues are kept, and not taken for splits" {
  master = dialogue(1, 200)
  var rng = random.new(1)
  cues = master.map(cue => Span {
    start: cue.start + rng.between(-200, 200),
    end: cue.end + rng.between(-200, 200),
  })

  expect match_scene(cues, spans(master), 0).steps == List.filled(200, :kept)
}

test "a scene starts where it matches the master" {
  master = spans(dialogue(1, 100))
  cues = master[60..70].map(span => Span { start: span.start + 700, end: span.end + 700 })
  expect match_scene(cues, master, 700)
    == Scene { offset: 700, first: 60, steps: List.filled(10, :kept) }
}

test "a track with one cue in thirty skips the rest" {
  master = spans(dialogue(1, 300))
  steps = match_scene(List.filled_by(10, i => master[30 * i]), master, 0).steps
  expect steps.filter(step => step is not :dropped) == List.filled(10, :kept)
}

test "cues that start together stay paired" {
  master = List.filled_by(50, i => Span { start: 1000, end: 2000 + 997 * i })
  expect match_scene(master, master, 0).steps == List.filled(50, :kept)
}

test "any cues get a plan" (cues: List<Cue>, master: List<Cue>, offset: Offset) {
  in_order = [cues, master].map(track => spans(track.sorted_by(cue => cue.start)))
  scene = match_scene(in_order[0], in_order[1], offset)
  expect scene.steps.sum(step => step.own_cues) == cues.size
}

// The plain version: what a step costs when it begins at cue i and the master's cue j.
fn plain_cost(step: Step, cues: [Span], master: [Span], i: Int, j: Int) -> Int {
  if step is :new | :dropped { return base_cost(step) }
  base_cost(step)
    + correction_cost(cues[i].start - master[j].start)
    + correction_cost(cues[i + step.own_cues - 1].end - master[j + step.master_cues - 1].end)
}

// Fills the whole table, from the end.
fn least_cost(cues: [Span], master: [Span]) -> Int {
  var to_finish = List.filled(cues.size + 1, List.filled(master.size + 1, 0))
  for i in reverse 0..cues.size {
    for j in reverse 0..=master.size {
      to_finish[i][j] = unreachable
      for step in Step.all {
        (next_i, next_j) = (i + step.own_cues, j + step.master_cues)
        if next_i > cues.size or next_j > master.size { continue }
        cost = plain_cost(step, cues, master, i, j) + to_finish[next_i][next_j]
        to_finish[i][j] = min(to_finish[i][j], cost)
      }
    }
  }

  to_finish[0].min() else panic("a row is empty")
}

fn cost_of(scene: Scene, cues: [Span], master: [Span]) -> Int {
  var cost = 0, i = 0, j = scene.first
  for step in scene.steps {
    cost += plain_cost(step, cues, master, i, j)
    (i, j) = (i + step.own_cues, j + step.master_cues)
  }

  cost
}

// The cheapest steps can leave a narrow band. That happens for 150 of the 65,536 seeds.
test "a full band finds the cheapest steps, and a narrow one comes within 10 bits" (seed: u16) {
  template = dialogue(seed, 40)
  (cues, master) =
    (spans(reworked(template, seed, jitter: random.new(seed).below(200))), spans(template))
  least = least_cost(cues, master)
  expect cost_of(search_band(cues, master, 0, Ends {}, master.size), cues, master) == least
  expect cost_of(search_band(cues, master, 0, Ends {}), cues, master) <= least + 10
  expect cost_of(match_scene(cues, master, 0), cues, master) <= least + 10
}
