// Decides which of a scene's cues are kept, split, merged or new, by finding the cheapest steps.
//
// Most cues begin and end about where some of the master's do, and there the step is plain to see.
// Between those, it's an edit distance. Row i of the table is for the stretch's first i cues, and
// column j for the master's first j. Only a narrow band of each row is filled, around the master's
// cue that's on screen at that moment, so the work grows with the number of cues and not with its
// square.

part proofs/matching

import ./bounds { max_cues }
import ./leeway { Leeway, tolerance }
import ./plan { Offset, Scene, Step }
import ./span { Edge, Span }

// How many columns a row has on each side of the master's cue.
pub const narrow_band = 3

// Costs are rough counts of bits.
const unreachable = 1 << 60

pub table base_cost(step: Step) -> Int {
  :kept              => 0
  :dropped           => 2
  :new               => 28
  :split_in_two      => 24
  :merged_from_two   => 5
  :split_in_three    => 48
  :merged_from_three => 8
}

pub inline fn correction_cost(error: Int) -> Int { error.abs().bit_width() * 3 / 2 }

// Both lists have to be in order of their starts.
pub simd fn match_scene(
  cues: [Span],
  master: [Span],
  offset: Offset,
  leeway: Leeway = tolerance,
) -> Scene {
  proved require cues.size <= max_cues and master.size <= max_cues
  claim never panics

  // Every cue is accounted for once, and only by cues that the master has.
  claim result.steps.sum(step => step.own_cues) == cues.size
  claim result.first + result.steps.sum(step => step.master_cues) <= master.size

  var steps = List<Step>(), i = 0, j = 0, first = 0
  steps.reserve(cues.size + cues.size / 8)
  if cues.first() is some(cue) {
    first = max(master.partition_point(other => other.start < cue.start - offset) - narrow_band, 0)
    j = first
  }

  while i < cues.size {
    invariant i == steps.sum(step => step.own_cues) and i <= cues.size
    invariant j == first + steps.sum(step => step.master_cues) and j <= master.size

    run = kept_run(cues[i..], master[j..], offset, leeway)
    steps.grow_by(run, :kept)
    (i, j) = (i + run, j + run)
    if i == cues.size { break }

    next = catch_up(master, j, cues[i].start - offset, leeway)
    if plain_step(cues[i..], master[next..], offset, leeway) is some(step) {
      if next > j { steps.grow_by(next - j, :dropped) }
      steps.push(step)
      (i, j) = (i + step.own_cues, next + step.master_cues)
      continue
    }

    (own_end, master_end) = next_kept(cues, master, offset, leeway, i, next)
    ends = Ends { is_first: i == 0, is_last: own_end == cues.size }
    found = search_band(cues[i..own_end], master[j..master_end], offset, ends)
    steps.grow_by(found.first, :dropped)
    steps.extend(found.steps)
    j += found.first + found.steps.sum(step => step.master_cues)
    i = own_end
  }

  // A scene may begin anywhere in the master.
  skipped = steps.find_where(step => step is not :dropped) else 0
  prove steps[..skipped].sum(step => step.master_cues) == skipped
  steps.remove_range(0, skipped)
  Scene { offset, first: first + skipped, steps }
}

inline fn is_close(own: Edge, theirs: Edge, offset: Offset, leeway: Leeway) -> Bool {
  u64.wrap(own - offset - theirs + leeway) <= u64(2 * leeway)
}

pub inline fn is_kept(cue: Span, other: Span, offset: Offset, leeway: Leeway) -> Bool {
  is_close(cue.start, other.start, offset, leeway) & is_close(cue.end, other.end, offset, leeway)
}

// Returns how many cues at the front are each close to the master's.
inline fn kept_run(cues: [Span], master: [Span], offset: Offset, leeway: Leeway) -> Size {
  most = min(cues.size, master.size)
  var run = 0
  while run < most and is_kept(cues[run], master[run], offset, leeway) { run += 1 }
  run
}

// Returns the first of the master's cues from `from` on that doesn't start well before a time.
inline fn catch_up(master: [Span], from: Size, time: Int, leeway: Leeway) -> Size {
  var next = from
  while next < master.size and master[next].start < time - leeway { next += 1 }
  next
}

// Returns the step that the first cue takes from the master's first, if that takes no search.
inline fn plain_step(cues: [Span], master: [Span], offset: Offset, leeway: Leeway) -> Step? {
  if cues.is_empty() or master.is_empty() { return none }
  if not is_close(cues[0].start, master[0].start, offset, leeway) { return none }
  if is_close(cues[0].end, master[0].end, offset, leeway) { return :kept }

  // An end was moved if the cues after it are in step.
  if cues.size > 1
      and master.size > 1
      and is_close(cues[1].start, master[1].start, offset, leeway) {
    return :kept
  }

  if cues.size > 1 and is_close(cues[1].end, master[0].end, offset, leeway) { return :split_in_two }
  if master.size > 1 and is_close(cues[0].end, master[1].end, offset, leeway) {
    return :merged_from_two
  }

  none
}

// Returns the next cue after cue i that's plainly kept, and the master's cue for it. If there's
// none, it returns the ends of both lists.
fn next_kept(
  cues: [Span],
  master: [Span],
  offset: Offset,
  leeway: Leeway,
  i: Size,
  j: Size,
) -> (Size, Size) {
  proved require i < cues.size and j <= master.size
  claim i < result.0 <= cues.size and j <= result.1 <= master.size
  claim never panics

  var next = j
  for later in i + 1..cues.size {
    next = catch_up(master, next, cues[later].start - offset, leeway)
    if next < master.size and is_kept(cues[later], master[next], offset, leeway) {
      return (later, next)
    }
  }

  (cues.size, master.size)
}

// Whether a stretch is at an end of its scene, where the master's cues are skipped for nothing.
data Ends { is_first: Bool = true, is_last: Bool = true }

// The columns `low..=high`, which are kept in the table from `at` on.
data Row { low: Size, high: Size, at: Size }

simd fn search_band(
  cues: [Span],
  master: [Span],
  offset: Offset,
  ends: Ends,
  band: Size = narrow_band,
) -> Scene {
  proved require cues.size <= max_cues and master.size <= max_cues and band <= 1 << 20
  claim never panics
  claim result.steps.sum(step => step.own_cues) == cues.size
  claim result.first + result.steps.sum(step => step.master_cues) <= master.size

  var rows = band_rows(cues, master, offset, band)
  if not ends.is_last { rows[cues.size].high = master.size }
  last = rows[cues.size]
  cell_count = last.at + last.high - last.low + 1
  var costs = List.filled(cell_count, 0), choices = List.filled(cell_count, Step.new)
  proof rows_follow(rows)

  for j in rows[0].low..rows[0].high + 1 {
    invariant costs.size == cell_count and every cost in costs { 0 <= cost <= 2 * master.size }

    costs[j - rows[0].low] = if ends.is_first { 0 } else { j * base_cost(:dropped) }
  }

  for i in 1..cues.size + 1 {
    invariant costs.size == cell_count and choices.size == cell_count
    invariant are_filled(rows, costs, choices, master.size, i, rows.get(i)?.low else 0)

    row = rows[i]
    for j in row.low..row.high + 1 {
      invariant costs.size == cell_count and choices.size == cell_count
      invariant are_filled(rows, costs, choices, master.size, i, j)

      var best = unreachable, choice = Step.new
      for tried, step in Step.all {
        invariant best == unreachable
          or (0 <= best <= most_cost(i, j, master.size) and leads_back(rows, i, j, choice))
        invariant tried <= Int(Step.new) or best < unreachable

        if step.own_cues > i { continue }
        from = rows[i - step.own_cues]
        column = j - step.master_cues
        if not (from.low <= column <= from.high) { continue }
        prove 0
          <= costs[from.at + column - from.low]
          <= most_cost(i - step.own_cues, column, master.size)
        var cost = costs[from.at + column - from.low] + base_cost(step)
        if cost >= best { continue }
        if step.own_cues > 0 and step.master_cues > 0 {
          cost += correction_cost(cues[i - step.own_cues].start - offset - master[column].start)
          cost += correction_cost(cues[i - 1].end - offset - master[j - 1].end)
        }

        if cost < best { (best, choice) = (cost, step) }
      }

      costs[row.at + j - row.low] = best
      choices[row.at + j - row.low] = choice
    }
  }

  if not ends.is_last {
    for column, edit cost in costs[last.at..] {
      invariant every k in last.at + column..costs.size { costs[k] >= 0 }

      cost -= column * base_cost(:dropped)
    }
  }

  var steps = List<Step>(), i: Size = cues.size
  var j = last.low + (costs[last.at..].find_min_by(cost => cost) else panic("a row is empty"))
  while i > 0 {
    decreases i + j
    invariant i <= cues.size and rows[i].low <= j <= rows[i].high
    invariant i + steps.sum(step => step.own_cues) == cues.size
    invariant j + steps.sum(step => step.master_cues) <= master.size

    step = choices[rows[i].at + j - rows[i].low]
    steps.push(step)
    (i, j) = (i - step.own_cues, j - step.master_cues)
  }

  steps.reverse()
  Scene { offset, first: j, steps }
}

// Each row reaches from the cue before it to the cue after it. So neighbors overlap, and there's
// always a path, even where the track skips many of the master's cues.
fn band_rows(cues: [Span], master: [Span], offset: Offset, band: Size) -> List<Row> {
  proved require cues.size <= max_cues and master.size <= max_cues and band <= 1 << 20
  claim never panics
  claim result.size == cues.size + 1
    and are_rows(result)
    and every row in result { row.high <= master.size }

  var rows = List<Row>(), at = 0
  var column = if cues.first() is some(cue) {
    master.partition_point(other => other.start < cue.start - offset)
  } else {
    0
  }

  for i in 0..cues.size + 1 {
    invariant rows.size == i
      and are_rows(rows)
      and 0 <= column <= master.size
      and 0 <= at <= (i << 22) + column
    invariant if rows.last() is some(last) {
      at == last.end() and last.low <= max(column - band, 0) <= last.high
    } else {
      at == 0
    }

    low = max(column - band, 0)
    if cues.get(i) is some(cue) {
      while column < master.size and master[column].start < cue.start - offset { column += 1 }

      // Many cues may start together, and then each is paired with the next of the master's.
      if i > 0 and master.get(column + 1)?.start == cues[i - 1].start - offset { column += 1 }
    }

    high = min(column + band, master.size)
    rows.push(Row { low, high, at })
    at += high - low + 1
  }

  rows
}
