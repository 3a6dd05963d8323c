// How much work may be under way at once, within the limit on open files.

import unix { Process }

pub type Workers = Int where it > 0

// How many open files the program needs for itself, and each run of `pack` or `unpack` does.
const program_files = 16
const run_files = 8

// How many runs can be under way at the same time, each with a batch of at least one track.
pub fn most_runs() -> Workers { max(spare_files() / (run_files + 1), 1) }

// Each track holds a file open until its batch is committed.
pub fn batch_size(runs: Workers) -> Workers { (spare_files() / runs - run_files).clamp(1, 128) }

fn spare_files() -> Int {
  :ok(limit, _) = Process.resource_limit(:files) else return 0
  limit - program_files
}
