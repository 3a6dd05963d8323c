import ./grid { Grid }
import ./plan { same_speed }
import ./samples { dialogue, retimed }

fn one_scene(ratio: Ratio, offset: Offset, steps: List<Step>) -> Plan {
  Plan { ratio, scenes: [Scene { offset, first: 0, steps }] }
}

fn encoded(cues: [Cue], on: Grid, plan: Plan, master: [Cue]) -> List<u8> {
  timeline = Timeline.of(cues)
  encode(timeline, Edges.of(timeline.cues, on), plan, master)
}

test "cues come back exactly, however wrong the plan is" (
  ratio: Ratio,
  scenes: List<(Offset, u8, List<Step>)>,
  pool: List<Cue>,
  on: Grid,
) {
  any_plan = Plan {
    ratio,
    scenes: scenes.map(((offset, first, steps)) => Scene { offset, first, steps }),
  }

  some_cues = pool + dialogue(1, 3)
  master =
    List.filled_by(256 + 3 * scenes.sum(scene => scene.2.size), i => some_cues[i % some_cues.size])
  cues = List.filled_by(any_plan.own_cues(_ => true), i => some_cues[i * i % some_cues.size])
  expect decode(encoded(cues, on, any_plan, master), master).in_file_order() == cues
}

test "cues come back exactly after the worst guesses that a plan can make" {
  (earliest, latest) = (Cue { start: 0, end: 0 }, Cue { start: 359_999_999, end: 359_999_999 })
  (cue, source, offset) = each((earliest, latest, (1 << 30) - 1), (latest, earliest, 1 - (1 << 30)))
  worst = one_scene(Ratio { numerator: 2, denominator: 1 }, offset, [:split_in_two])
  expect decode(encoded([cue, cue], grid.finest, worst, [source]), [source]).cues == [cue, cue]
}

test "a thousand cues that follow the master take a few bytes" {
  master = dialogue(1, 1000)
  cues = retimed(master, time => (time * 24 + 12) / 25 + 5000)
  exact = one_scene(Ratio { numerator: 24, denominator: 25 }, 5000, List.filled(1000, :kept))
  expect encoded(cues, grid.finest, exact, master).size < 32
}

test "thirty cues that skip most of the master's take a few bytes" {
  master = dialogue(1, 1200)
  cues = List.filled_by(30, i => master[40 * i])
  steps = List.filled_by(1200, i => if i % 40 == 0 { Step.kept } else { Step.dropped })
  coded = encoded(cues, grid.finest, one_scene(same_speed, 0, steps), master)
  expect coded.size < 32 and decode(coded, master).cues == cues
}

test "a split and a merge cost only their inner times" {
  master = dialogue(1, 3)
  (first, second, third) = (master[0], master[1], master[2])
  middle = (first.start + first.end) / 2
  cues = [
    Cue { ..first, end: middle },
    Cue { ..first, start: middle },
    Cue { ..second, end: third.end },
  ]
  var guesses = List<Tick>()
  ruler = Ruler(grid.finest)
  replay(
    one_scene(same_speed, 0, [:split_in_two, :merged_from_two]),
    master,
    ruler,
    (_, _, aim) => guesses.push(aim.guess(guesses)),
  )

  expect guesses == Edges.of(cues, grid.finest).ticks
}

test "a cue that was moved costs one correction, and not two" {
  master = dialogue(1, 1000)
  shifts = List.filled_by(1000, i => i32(i * i % 61))
  (both_ends, one_end) = (
    List.filled_by(1000, i => Cue {
      start: master[i].start + shifts[i],
      end: master[i].end + shifts[i],
    }),
    List.filled_by(1000, i => Cue { ..master[i], end: master[i].end + shifts[i] }),
  )
  kept = one_scene(same_speed, 0, List.filled(1000, :kept))
  coded = encoded(both_ends, grid.finest, kept, master)
  expect decode(coded, master).cues == both_ends
  expect coded.size == encoded(one_end, grid.finest, kept, master).size
}

test "a plan that needs more cues than the master has is refused" {
  master = dialogue(1, 2)
  coded = encoded(master, grid.finest, one_scene(same_speed, 0, [:kept, :kept]), master)
  expect decode(coded, master[..1]) fails Corrupt {}
}
