import /src/grid
import /src/plan { same_speed }
import /src/samples { dialogue, retimed }

fn one_scene(ratio: Ratio, offset: Offset, steps: List<Step>) -> Plan {
  Plan { ratio, scenes: [Scene { offset, first: 0, steps }] }
}

test "cues come back exactly, however wrong the plan is" (
  ratio: Ratio,
  scenes: List<(Offset, u8, List<Step>)>,
  pool: List<Cue>,
  on: Grid,
) {
  any_plan = Plan {
    ratio,
    scenes: scenes.map(((offset, first, steps)) => Scene { offset, first, steps }),
  }

  some_cues = pool + dialogue(1, 3)
  master =
    List.filled_by(256 + 3 * scenes.sum(scene => scene.2.size), i => some_cues[i % some_cues.size])
  cues = List.filled_by(any_plan.own_cues(_ => true), i => some_cues[i * i % some_cues.size])
  expect decode(encode(Timeline.of(cues), on, any_plan, master), master).in_file_order() == cues
}

test "cues come back exactly after the worst guesses that a plan can make" {
  (earliest, latest) = (Cue { start: 0, end: 0 }, Cue { start: 359_999_999, end: 359_999_999 })
  (cue, source, offset) = each((earliest, latest, (1 << 30) - 1), (latest, earliest, 1 - (1 << 30)))
  worst = one_scene(Ratio { numerator: 2, denominator: 1 }, offset, [:split_in_two])
  expect decode(encode(Timeline.of([cue, cue]), grid.finest, worst, [source]), [source]).cues
    == [cue, cue]
}

test "a thousand cues that follow the master take a few bytes" {
  master = dialogue(1, 1000)
  cues = retimed(master, time => (time * 24 + 12) / 25 + 5000)
  exact = one_scene(Ratio { numerator: 24, denominator: 25 }, 5000, List.filled(1000, :kept))
  expect encode(Timeline.of(cues), grid.finest, exact, master).size < 32
}

test "a split and a merge cost only their inner times" {
  master = dialogue(1, 3)
  (first, second, third) = (master[0], master[1], master[2])
  middle = (first.start + first.end) / 2
  cues = [
    Cue { ..first, end: middle },
    Cue { ..first, start: middle },
    Cue { ..second, end: third.end },
  ]
  var guesses = List<Int>()
  _ = replay(one_scene(same_speed, 0, [:split_in_two, :merged_from_two]), master, (_, guess) => {
    guesses.push(guess)
    i32(guess)
  })

  expect guesses == cues.flat_map(cue => [Int(cue.start), Int(cue.end)])
}

test "a plan that needs more cues than the master has is refused" {
  master = dialogue(1, 2)
  coded = encode(Timeline.of(master), grid.finest, one_scene(same_speed, 0, [:kept, :kept]), master)
  expect decode(coded, master[..1]) fails Corrupt {}
}
