// Why every cell of the band can be reached.

part of matching

spec fn Row.end(self) -> Int { @at + @high - @low + 1 }

// Each row begins at a column of the one before, and is stored after it.
spec fn are_rows(rows: [Row]) -> Bool {
  every i, row in rows {
    row.low <= row.high
      and if i == 0 {
        row.at == 0
      } else {
        row.at == rows[i - 1].end() and rows[i - 1].low <= row.low <= rows[i - 1].high
      }
  }
}

proof fn rows_follow(rows: [Row]) {
  require are_rows(rows)
  claim every later in 0..rows.size, i in 0..later { rows[i].end() <= rows[later].at }

  if rows.size > 0 { rows_follow(rows[..rows.size - 1]) }
}

spec fn most_cost(i: Int, j: Int, master_size: Int) -> Int { 2 * master_size + 256 * (i + j) }

spec fn leads_back(rows: [Row], i: Int, j: Int, step: Step) -> Bool {
  rows.get(i - step.own_cues) is some(from) and from.low <= j - step.master_cues <= from.high
}

// Each cell before column `column` of row `count` has a cost, and a step from another cell.
spec fn are_filled(
  rows: [Row],
  costs: [Int],
  choices: [Step],
  master_size: Int,
  count: Int,
  column: Int,
) -> Bool {
  every i, row in rows {
    every j in Int(row.low)..row.high + 1 {
      cell = row.at + j - row.low
      if i < count or (i == count and j < column) {
        cell < costs.size
          and cell < choices.size
          and 0 <= costs[cell] <= most_cost(i, j, master_size)
          and (i == 0 or leads_back(rows, i, j, choices[cell]))
      }
    }
  }
}
