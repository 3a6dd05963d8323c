// How a plan and its corrections are laid out.

part of leaning

// Returns where the plan ends, or none if it isn't what's here.
spec fn plan_end(data: [u8], at: Int, plan: Plan) -> Int? {
  opaque

  after_numerator = try end_of(size_at(data, at), plan.ratio.numerator - 1)
  after_ratio = try end_of(size_at(data, after_numerator), plan.ratio.denominator - 1)
  after_count = try end_of(size_at(data, after_ratio), plan.scenes.size)
  (usual, headers_start) = try field_at(data, after_count, 1)
  steps_start = try headers_end(data, headers_start, plan.scenes, plan.scenes.size)
  (steps, end) = try numbers_at(data, steps_start, step_total(plan.scenes))
  if steps.size <= 1 << 48 and steps == step_numbers(plan.scenes, usual) { end } else { none }
}

spec fn end_of(found: (Int, Int)?, wanted: Int) -> Int? {
  if found is some((number, end)) and number == wanted { end } else { none }
}

spec fn headers_end(data: [u8], at: Int, scenes: [Scene], count: Int) -> Int? {
  decreases count

  if count <= 0 { return at }
  scene = try scenes.get(count - 1)
  start = try headers_end(data, at, scenes, count - 1)
  after_offset = try end_of(signed_at(data, start), scene.offset)
  after_first = try end_of(size_at(data, after_offset), scene.first)
  end_of(size_at(data, after_first), scene.steps.size)
}

proof fn fewer_headers(data: [u8], at: Int, scenes: [Scene], fewer: Int, count: Int) {
  require 0 <= fewer <= count
  decreases count
  claim headers_end(data, at, scenes, count) is none
    or headers_end(data, at, scenes, fewer) is not none

  if fewer < count { fewer_headers(data, at, scenes, fewer, count - 1) }
}

spec fn step_number(step: Step, usual: Int) -> Int {
  if usual == 0 { Int(step) } else { Int(step) ^ 1 }
}

spec fn step_numbers(scenes: [Scene], usual: Int) -> [Int] {
  claim result.size == step_total(scenes)
  claim every number in result { 0 <= number < 256 }

  last = scenes.last() else return []
  step_numbers(scenes[..scenes.size - 1], usual) + last.steps.map(step => step_number(step, usual))
}

proof fn first_scene(scenes: [Scene], usual: Int) {
  require scenes.size > 0
  claim step_numbers(scenes, usual)
    == scenes[0].steps.map(step => step_number(step, usual)) + step_numbers(scenes[1..], usual)

  if scenes.size > 1 { first_scene(scenes[..scenes.size - 1], usual) }
}

// Takes how many corrections each role has.
spec fn corrections_at(data: [u8], at: Int, sizes: [Int]) -> ([[Int]], Int)? {
  opaque

  (are_moved, start) = try field_at(data, at, 1)
  (lists, end) = try lists_at(data, start, sizes, role_count)
  if are_moved != 1 { return (lists, end) }
  if moved_back(lists)[1].any(number => number.abs() >= 1 << 30) { return none }
  (moved_back(lists), end)
}

// Adds each start's correction to its end's.
spec fn moved_back(lists: [[Int]]) -> [[Int]] {
  if lists.size < 2 { return lists }
  ends = range_list(0, lists[1].size).map(i => lists[1][i] + (lists[0].get(i) else 0))
  [lists[0], ends] + lists[2..]
}

spec fn lists_at(data: [u8], at: Int, sizes: [Int], count: Int) -> ([[Int]], Int)? {
  decreases count
  claim if result is some((lists, _)) { lists.size == max(count, 0) }

  if count <= 0 { return ([], at) }
  (before, start) = try lists_at(data, at, sizes, count - 1)
  (list, end) = try numbers_at(data, start, try sizes.get(count - 1))
  (before + [list], end)
}
