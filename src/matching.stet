// Decides which of a scene's cues are kept, split, merged or new, by finding the cheapest steps.
//
// It's an edit distance. Row i of the table is for the scene's first i cues, and column j for the
// master's first j. Only a narrow band of each row is filled, around the master's cue that's on
// screen at that moment, so the work grows with the number of cues and not with its square.

import ./plan { Offset, Scene, Step }

// A cue's start and end. A master's have been scaled to the track's speed.
pub data Span { start: Edge, end: Edge }
pub type Edge = Int where -(1 << 32) < it < 1 << 32

// How many columns a row has on each side of the master's cue.
pub const narrow_band = 3

// Costs are rough counts of bits.
const unreachable = 1 << 60

pub table base_cost(step: Step) -> Int {
  :kept              => 0
  :dropped           => 2
  :new               => 28
  :split_in_two      => 24
  :merged_from_two   => 5
  :split_in_three    => 48
  :merged_from_three => 8
}

pub inline fn correction_cost(error: Int) -> Int { error.abs().bit_width() * 3 / 2 }

// The columns `low..=high`, which are kept in the table from `at` on.
data Row { low: Size, high: Size, at: Size }

// Both lists have to be in order of their starts.
pub fn match_scene(
  cues: [Span],
  master: [Span],
  offset: Offset,
  band: Size = narrow_band,
) -> Scene {
  // Every cue is accounted for once, and only by cues that the master has.
  tested claim result.steps.sum(step => step.own_cues) == cues.size
  tested claim result.first + result.steps.sum(step => step.master_cues) <= master.size

  rows = band_rows(cues, master, offset, band)
  last = rows[cues.size]
  cell_count = last.at + last.high - last.low + 1
  var costs = List.filled(cell_count, 0), choices = List.filled(cell_count, Step.new)

  // Row 0 costs nothing, since a scene may begin anywhere in the master.
  for i in 1..=cues.size {
    row = rows[i]
    for j in row.low..=row.high {
      var best = unreachable, choice = Step.new
      for step in Step.all {
        if step.own_cues > i { continue }
        from = rows[i - step.own_cues]
        column = j - step.master_cues
        if not (from.low <= column <= from.high) { continue }
        var cost = costs[from.at + column - from.low] + base_cost(step)
        if cost >= best { continue }
        if step.own_cues > 0 and step.master_cues > 0 {
          cost += correction_cost(cues[i - step.own_cues].start - offset - master[column].start)
          cost += correction_cost(cues[i - 1].end - offset - master[j - 1].end)
        }

        if cost < best { (best, choice) = (cost, step) }
      }

      costs[row.at + j - row.low] = best
      choices[row.at + j - row.low] = choice
    }
  }

  var steps = List<Step>(), i = cues.size
  var j = last.low + (costs[last.at..].find_min_by(cost => cost) else panic("a row is empty"))
  while i > 0 {
    step = choices[rows[i].at + j - rows[i].low]
    steps.push(step)
    (i, j) = (i - step.own_cues, j - step.master_cues)
  }

  steps.reverse()
  Scene { offset, first: j, steps }
}

// Each row reaches from the cue before it to the cue after it. So neighbors overlap, and there's
// always a path, even where the track skips many of the master's cues.
fn band_rows(cues: [Span], master: [Span], offset: Offset, band: Size) -> List<Row> {
  var rows = List<Row>(), at = 0
  var column = if cues.first() is some(cue) {
    master.partition_point(other => other.start < cue.start - offset)
  } else {
    0
  }

  for i in 0..=cues.size {
    low = max(column - band, 0)
    if cues.get(i) is some(cue) {
      while column < master.size and master[column].start < cue.start - offset { column += 1 }

      // Many cues may start together, and then each is paired with the next of the master's.
      if i > 0 and master.get(column + 1)?.start == cues[i - 1].start - offset { column += 1 }
    }

    high = min(column + band, master.size)
    rows.push(Row { low, high, at })
    at += high - low + 1
  }

  rows
}
