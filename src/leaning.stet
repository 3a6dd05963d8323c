// Stores a track's timings as a plan, and the corrections to the ticks that it guesses.

part proofs/leaning
part proofs/leaning_format

import ./bits { Corrupt, Reader, Writer, field_at, signed_at, size_at }
import ./bounds { max_cues, max_scenes, max_steps }
import ./cue { Cue, Time, latest_time }
import ./edges { Edges, Ruler, Tick }
import ./numbers { Number, numbers_at }
import ./plan { Offset, Plan, Ratio, Scaler, Scene, Step, Term }
import ./timeline { Timeline }

// What a correction is measured from. Each role's are coded together, since they're of a size.
type Role =
  | start        // the master's start
  | end          // the master's end
  | split_point  // an even split of the master's cue
  | split_gap    // the end of the part before
  | gap          // the end of the cue before a new one
  | duration     // a new cue's start

const role_count = Role.all.size

// Each role's corrections, in the order that they're used.
type Corrections = List<List<Number>>

// How an edge is guessed. `tick` is where the master has it, or where the master's cue ends if
// that's still to be split into `parts`.
data Aim { role: Role, tick: Tick = 0, parts: Parts = 1 }
type Parts = Int where 1 <= it <= 3

// Takes the true ticks of the edges before it.
inline fn Aim.guess(self, earlier: [Tick]) -> Tick {
  claim result == @guess_after(earlier.last() else 0)

  if @role is :start | :end { return @tick }
  last = earlier.last() else 0
  if @role is :split_point { last + (@tick - last) / @parts } else { last }
}

pub spec fn spells(data: [u8], master: [Cue], timeline: Timeline) -> Bool {
  opaque

  any plan: Plan, ticks: List<Tick> { spells_by(data, master, plan, ticks, timeline) }
}

// The data has this plan, and the corrections that turn its guesses into the timeline's ticks.
spec fn spells_by(
  data: [u8],
  master: [Cue],
  plan: Plan,
  ticks: [Tick],
  timeline: Timeline,
) -> Bool {
  opaque

  (grid, plan_start) = edges.grid_at(data, 0) else return false
  corrections_start = plan_end(data, plan_start, plan) else return false
  (corrections, end) = corrections_at(data, corrections_start, demands(plan)) else return false
  aims = aims_of(plan, master, Ruler(grid))
  plan.fits(master.size)
    and plan.is_in_bounds()
    and ticks.size == edge_count(plan)
    and are_corrected(aims, corrections, ticks, ticks.size)
    and edges.is_timeline_at(data, end, grid, ticks, timeline)
}

pub simd fn encode(timeline: Timeline, measured: Edges, plan: Plan, master: [Cue]) -> List<u8> {
  proved require timeline.cues.size <= max_cues
    and master.size <= max_cues
    and measured.are_of(timeline.cues)
  proved require plan.cue_count() == timeline.cues.size
    and plan.fits(master.size)
    and plan.is_in_bounds()
  claim spells(result, master, timeline)
  claim never panics

  proof counts_edges(plan.scenes)
  counts = role_counts(plan)
  prove counts[..] == demands(plan) and measured.ticks.size == edge_count(plan)
  var corrections = Corrections()
  for i, count in counts {
    invariant corrections.size == i and every k in 0..i { corrections[k].size == counts[k] }
    invariant are_small(corrections)

    corrections.push(List.filled(count, 0))
  }

  (ticks, ruler) = (measured.ticks, Ruler(measured.grid))
  spec aims = aims_of(plan, master, ruler)
  replay(plan, master, ruler, (edge, nth, aim) => {
    invariant corrections.size == role_count
      and every i in 0..role_count { corrections[i].size == demands(plan)[i] }
    invariant are_corrected(aims, corrections, ticks, edge) and are_small(corrections)

    proof tally_passes(aims, edge)
    corrections[Int(aim.role)][nth] = ticks[edge] - aim.guess(ticks[..edge])
  }) catch _ {
    panic("the plan runs past the master's last cue")
  }

  prove corrections.map(list => list.size) == demands(plan)
  proof stays_modest(plan, master.size)
  var writer = Writer()
  edges.put_grid(edit writer, measured.grid)
  put_plan(edit writer, plan)
  put_corrections(edit writer, corrections)
  coded = measured.finish(writer, timeline)
  prove spells_by(coded, master, plan, ticks, timeline)

  coded
}

pub simd fn decode(coded: [u8], master: [Cue]) -> Timeline fails Corrupt {
  claim never panics
  claim terminates
  claim if succeeds { result.cues.size <= max_cues }
  claim every timeline: Timeline {
    if spells(coded, master, timeline) { succeeds and result == timeline }
  }

  var reader = Reader(coded)
  grid = edges.get_grid(edit reader)
  plan = get_plan(edit reader)
  proof counts_edges(plan.scenes)
  counts = role_counts(plan)
  prove counts[..] == demands(plan)
  corrections = get_corrections(edit reader, counts)
  edges.get_timeline(edit reader, grid, corrected(plan, master, Ruler(grid), corrections))
}

inline fn corrected(plan: Plan, master: [Cue], ruler: Ruler, corrections: Corrections) -> List<Tick>
    fails Corrupt {
  proved require corrections.size == role_count
    and every i in 0..role_count { corrections[i].size == demands(plan)[i] }
  spec aims = aims_of(plan, master, ruler)
  claim never panics
  claim if succeeds { result.size == edge_count(plan) }
  claim every wanted: List<Tick> {
    if plan.fits(master.size)
        and wanted.size == edge_count(plan)
        and are_corrected(aims, corrections, wanted, wanted.size) {
      succeeds and result == wanted
    }
  }

  var ticks: List<Tick> = List.filled(corrections.sum(list => list.size), 0)
  prove ticks.size == edge_count(plan)
  replay(plan, master, ruler, (edge, nth, aim) => {
    invariant ticks.size == edge_count(plan)
    invariant are_corrected(aims, corrections, ticks, edge)

    prove every wanted: List<Tick> {
      if are_corrected(aims, corrections, wanted, ticks.size) { wanted[..edge] == ticks[..edge] }
    } by {
      corrected_alike(aims, corrections, wanted, ticks, edge)
    }

    tick = aim.guess(ticks[..edge]) + corrections[Int(aim.role)][nth]
    ticks[edge] = Tick.of(tick) else fail Corrupt {}
  })

  prove every wanted: List<Tick> {
    if are_corrected(aims, corrections, wanted, ticks.size) { wanted[..ticks.size] == ticks }
  } by {
    corrected_alike(aims, corrections, wanted, ticks, ticks.size)
  }

  ticks
}

// The plan comes before the corrections, so reading it doesn't take the master.
pub fn plan_of(coded: [u8]) -> Plan fails Corrupt {
  claim never panics
  claim if succeeds { result.is_in_bounds() }

  var reader = Reader(coded)
  _ = edges.get_grid(edit reader)
  get_plan(edit reader)
}

// Passes on the aim of each start and end in turn. The encoder and the decoder both go through
// here, so their guesses can't differ. `visit` is also told how many edges there have been in all,
// and how many have had that role.
inline fn replay(plan: Plan, master: [Cue], ruler: Ruler, visit: fn(Int, Size, Aim) fails Corrupt)
    fails Corrupt {
  scaler = Scaler(plan.ratio)
  var edge = 0, followed = 0, splits = 0, added = 0
  spec aims = aims_of(plan, master, ruler)
  for s, scene in plan.scenes {
    invariant edge <= aims.size
      and aims[edge..] == scene_aims(plan.scenes[s..], master, ruler, scaler)
    invariant has_tallies(aims, edge, followed, splits, added)
    invariant followed == demand(plan.scenes[..s], :start)
    invariant splits == demand(plan.scenes[..s], :split_point)
    invariant added == demand(plan.scenes[..s], :gap)
    invariant edge == 2 * (followed + splits + added)

    var next = scene.first
    spec later = scene_aims(plan.scenes[s + 1..], master, ruler, scaler)
    for k, step in scene.steps {
      invariant followed
        == demand(plan.scenes[..s], :start) + scene_demand(scene.steps[..k], :start)
      invariant splits
        == demand(plan.scenes[..s], :split_point) + scene_demand(scene.steps[..k], :split_point)
      invariant added == demand(plan.scenes[..s], :gap) + scene_demand(scene.steps[..k], :gap)
      invariant edge == 2 * (followed + splits + added)
      invariant next >= 0
        and next + scene.steps[k..].sum(each => each.master_cues)
          == scene.first + scene.steps.sum(each => each.master_cues)
      invariant edge <= aims.size
        and aims[edge..]
          == step_aims(scene.steps[k..], next, scene.offset, master, ruler, scaler) + later
      invariant has_tallies(aims, edge, followed, splits, added)

      prove followed + step_demand(step, :start) <= demand(plan.scenes, :start) by {
        step_fits(plan.scenes, s, k, :start)
      }

      prove splits + step_demand(step, :split_point) <= demand(plan.scenes, :split_point) by {
        step_fits(plan.scenes, s, k, :split_point)
      }

      prove added + step_demand(step, :gap) <= demand(plan.scenes, :gap) by {
        step_fits(plan.scenes, s, k, :gap)
      }

      spec splits_after = splits + step_demand(step, :split_point)
      spec (first_edge, own) = (edge, own_aims(step, next, scene.offset, master, ruler, scaler))
      prove edge + own.size <= aims.size and aims[edge..edge + own.size] == own
      prove aims[edge + own.size..]
        == step_aims(
          scene.steps[k + 1..],
          next + step.master_cues,
          scene.offset,
          master,
          ruler,
          scaler,
        ) + later
      proof step_tallies(
        aims, edge, step, next, scene.offset, master, ruler, scaler, followed, splits, added,
      )

      // Nearly all steps are this one, and knowing its counts saves looking them up.
      (master_cues, own_cues) = if step is :kept {
        (1, 1)
      } else {
        (step.master_cues, step.own_cues)
      }

      prove if plan.fits(master.size) { master_cues <= master.size - next }
      if master_cues > master.size - next { fail Corrupt {} }
      next += master_cues
      if own_cues == 0 { continue }
      if master_cues == 0 {
        visit(edge, added, Aim { role: :gap })
        visit(edge + 1, added, Aim { role: :duration })
        (added, edge) = (added + 1, edge + 2)
        continue
      }

      from = ruler.nearest_tick(moved(master[next - master_cues].start, scaler, scene.offset))
      to = ruler.nearest_tick(moved(master[next - 1].end, scaler, scene.offset))
      visit(edge, followed, Aim { role: :start, tick: from })
      for parts in reverse 2..own_cues + 1 {
        invariant splits + parts - 2 == splits_after
          and edge + 2 * (parts - 1) == first_edge + own.size
        invariant edge == 2 * (followed + splits + added)

        visit(edge + 1, splits, Aim { role: :split_point, tick: to, parts })
        visit(edge + 2, splits, Aim { role: :split_gap })
        (splits, edge) = (splits + 1, edge + 2)
      }

      visit(edge + 1, followed, Aim { role: :end, tick: to })
      (followed, edge) = (followed + 1, edge + 2)
    }
  }
}

// A guess outside the film is no use, so the film's nearest moment stands in for it.
inline fn moved(time: Time, scaler: Scaler, offset: Offset) -> Time {
  i32((scaler.scale(time) + offset).clamp(0, latest_time))
}

// Returns how many corrections `replay` asks for in each role.
simd fn role_counts(plan: Plan) -> [Size; role_count] {
  proved require edge_count(plan) <= 1 << 52
  claim never panics
  claim result[0] == demand(plan.scenes, :start) and result[1] == result[0]
  claim result[2] == demand(plan.scenes, :split_point) and result[3] == result[2]
  claim result[4] == demand(plan.scenes, :gap) and result[5] == result[4]

  var followed = 0, splits = 0, added = 0
  for s, scene in plan.scenes {
    invariant followed == demand(plan.scenes[..s], :start)
    invariant splits == demand(plan.scenes[..s], :split_point)
    invariant added == demand(plan.scenes[..s], :gap)

    for k, step in scene.steps {
      invariant followed
        == demand(plan.scenes[..s], :start) + scene_demand(scene.steps[..k], :start)
      invariant splits
        == demand(plan.scenes[..s], :split_point) + scene_demand(scene.steps[..k], :split_point)
      invariant added == demand(plan.scenes[..s], :gap) + scene_demand(scene.steps[..k], :gap)

      proof step_fits(plan.scenes, s, k, :start)
      proof step_fits(plan.scenes, s, k, :split_point)
      proof step_fits(plan.scenes, s, k, :gap)
      followed += Int(step is not :new | :dropped)
      splits += Int(step is :split_in_two) + 2 * Int(step is :split_in_three)
      added += Int(step is :new)
    }
  }

  [followed, followed, splits, splits, added, added]
}

// Where whole cues were moved, an end's correction is about its start's, so only the difference is
// stored.
simd fn put_corrections(edit writer: Writer, take corrections: Corrections) {
  proved require corrections.size == role_count and corrections[0].size == corrections[1].size
  proved require are_small(corrections)
  claim never panics
  claim every data: List<u8> {
    if writer.begins(data) {
      (old writer).begins(data)
        and corrections_at(data, old writer.bit_count(), (old corrections).map(list => list.size))
          is some((lists, end))
        and lists == old corrections
        and end == writer.bit_count()
    }
  }

  starts = replace(edit corrections[Int(Role.start)], [])
  edit ends = corrections[Int(Role.end)]
  var saving = 0
  for i, end in ends { saving += Int(end != 0) - Int(end != starts[i]) }
  are_moved = saving > ends.size / 64
  writer.put(Int(are_moved), 1)
  if are_moved {
    for i, edit end in ends {
      invariant every k in 0..ends.size {
        ends[k] == (old corrections)[1][k] - if k < i { starts[k] } else { 0 }
      }

      end -= starts[i]
    }
  }

  corrections[Int(Role.start)] = starts
  spec (head, sizes) = (writer, (old corrections).map(list => list.size))
  prove if are_moved { moved_back(corrections)[1] == (old corrections)[1] }

  for i, list in corrections {
    invariant every data: List<u8> {
      if writer.begins(data) {
        head.begins(data)
          and lists_at(data, head.bit_count(), sizes, i) is some((lists, end))
          and lists == corrections[..i]
          and end == writer.bit_count()
      }
    }

    numbers.put(edit writer, list)
  }
}

fn get_corrections(edit reader: Reader, counts: [Size; role_count]) -> Corrections fails Corrupt {
  proved require counts[Int(Role.end)] == counts[Int(Role.start)]
  proved require every count in counts { count <= max_cues }
  claim never panics
  claim if succeeds {
    result.size == role_count and every i in 0..role_count { result[i].size == counts[i] }
  }

  claim reader.bytes == (old reader).bytes
  claim if corrections_at(reader.bytes, old reader.position, counts) is some((lists, end)) {
    succeeds and result == lists and reader.position == end
  }

  are_moved = reader.get(1) == 1
  spec start = reader.position
  var corrections = Corrections()
  for i, count in counts {
    invariant reader.bytes == (old reader).bytes and corrections.size == i
    invariant every k in 0..i { corrections[k].size == counts[k] }
    invariant if lists_at(reader.bytes, start, counts, role_count) is not none {
      lists_at(reader.bytes, start, counts, i) is some((lists, end))
        and lists == corrections
        and end == reader.position
    }

    corrections.push(numbers.get(edit reader, count))
  }

  if are_moved {
    spec stored = corrections
    for i in 0..counts[Int(Role.end)] {
      invariant corrections.size == role_count and corrections[1].size == stored[1].size
      invariant corrections[0] == stored[0] and corrections[2..] == stored[2..]
      invariant every k in 0..stored[1].size {
        corrections[1][k] == stored[1][k] + if k < i { stored[0][k] } else { 0 }
      }

      sum = corrections[Int(Role.end)][i] + corrections[Int(Role.start)][i]
      corrections[Int(Role.end)][i] = Number.of(sum) else fail Corrupt {}
    }
  }

  corrections
}

// The steps of all the scenes are one list of numbers, in which the usual step is a zero. That's a
// kept cue, or in a track of forced cues, a dropped one.
simd fn put_plan(edit writer: Writer, plan: Plan) {
  proved require is_modest(plan)
  claim never panics
  claim every data: List<u8> {
    if writer.begins(data) {
      (old writer).begins(data)
        and plan_end(data, old writer.bit_count(), plan) == writer.bit_count()
    }
  }

  writer.put_size(plan.ratio.numerator - 1)
  writer.put_size(plan.ratio.denominator - 1)
  writer.put_size(plan.scenes.size)
  usual: Step = if is_mostly_dropped(plan) { :dropped } else { :kept }

  writer.put(Int(usual), 1)
  var steps = List<Number>()
  spec head = writer
  for s, scene in plan.scenes {
    invariant steps == step_numbers(plan.scenes[..s], Int(usual))
    invariant every data: List<u8> {
      if writer.begins(data) {
        head.begins(data)
          and headers_end(data, head.bit_count(), plan.scenes, s) == writer.bit_count()
      }
    }

    writer.put_signed(scene.offset)
    writer.put_size(scene.first)
    writer.put_size(scene.steps.size)
    steps.append(scene.steps.map(step => Number(Int(step) ^ Int(usual))))
  }

  numbers.put(edit writer, steps)
}

inline fn is_mostly_dropped(plan: Plan) -> Bool {
  proved require is_modest(plan)

  var surplus = 0
  for s, scene in plan.scenes {
    invariant surplus.abs() <= s << 31

    surplus += 2 * scene.steps.count(step => step is :dropped) - scene.steps.size
  }

  surplus > 0
}

simd fn get_plan(edit reader: Reader) -> Plan fails Corrupt {
  claim if succeeds { result.is_in_bounds() }
  claim reader.bytes == (old reader).bytes
  claim every plan: Plan {
    if plan_end(reader.bytes, old reader.position, plan) is some(end) and plan.is_in_bounds() {
      succeeds and result == plan and reader.position == end
    }
  }

  numerator = Term.of(reader.get_size() + 1) else fail Corrupt {}
  denominator = Term.of(reader.get_size() + 1) else fail Corrupt {}
  if numerator > 2 * denominator { fail Corrupt {} }

  scene_count = reader.get_size(max_scenes)
  usual = reader.get(1)
  var headers = List<(Offset, Size, Size)>(), step_count: Size = 0
  spec start = reader.position
  for s in 0..scene_count {
    invariant reader.bytes == (old reader).bytes and headers.size == s
    invariant every plan: Plan {
      if plan_end(reader.bytes, old reader.position, plan) is not none and plan.is_in_bounds() {
        plan.scenes.size == scene_count
          and headers_end(reader.bytes, start, plan.scenes, s) == reader.position
          and step_count == step_total(plan.scenes[..s])
          and every k in 0..s {
            headers[k] == (plan.scenes[k].offset, plan.scenes[k].first, plan.scenes[k].steps.size)
          }
      }
    }

    prove every plan: Plan {
      if plan_end(reader.bytes, old reader.position, plan) is not none and plan.is_in_bounds() {
        headers_end(reader.bytes, start, plan.scenes, s + 1) is not none
          and step_total(plan.scenes[..s + 1]) <= max_steps
      }
    } by {
      fewer_headers(reader.bytes, start, plan.scenes, s + 1, scene_count)
    }

    offset = Offset.of(reader.get_signed()) else fail Corrupt {}
    first = reader.get_size()
    size = reader.get_size(max_steps - step_count)
    headers.push((offset, first, size))
    step_count += size
  }

  all_steps = numbers.get_bytes(edit reader, step_count)
  var rest = all_steps[..], scenes = List<Scene>()
  for s, (offset, first, size) in headers {
    invariant scenes.size == s and step_total(scenes) + rest.size == step_count
    invariant every plan: Plan {
      if plan_end(reader.bytes, old reader.position, plan) is not none and plan.is_in_bounds() {
        scenes == plan.scenes[..s] and rest == step_numbers(plan.scenes[s..], usual)
      }
    }

    prove every plan: Plan {
      if plan_end(reader.bytes, old reader.position, plan) is not none and plan.is_in_bounds() {
        size <= rest.size
          and rest[..size] == plan.scenes[s].steps.map(step => step_number(step, usual))
          and rest[size..] == step_numbers(plan.scenes[s + 1..], usual)
      }
    } by {
      first_scene(plan.scenes[s..], usual)
    }

    own = rest.slice(0, size) else fail Corrupt {}
    scenes.push(Scene { offset, first, steps: steps_of(own, usual) })
    rest = rest[size..]
  }

  decoded = Plan { ratio: Ratio { numerator, denominator }, scenes }
  if decoded.has_too_many_cues() { fail Corrupt {} }
  decoded
}

inline fn steps_of(own: [u8], usual: Size) -> List<Step> fails Corrupt {
  claim if succeeds { result.size == own.size }
  claim every steps: List<Step> {
    if usual <= 1 and own == steps.map(step => step_number(step, usual)) {
      succeeds and result == steps
    }
  }

  var steps = List.filled(own.size, Step.kept)
  for i, number in own {
    invariant steps.size == own.size

    steps[i] = Step.all.get(Int(number) ^ usual) else fail Corrupt {}
  }

  steps
}
