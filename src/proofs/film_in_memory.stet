// Unpacking and extracting from an archive that's in memory. No command runs these. The claims and
// tests about whole archives go through them, since the commands also wait for files.

part of film

pub spec fn are_restored(outcomes: [Outcome], tracks: [Prepared]) -> Bool {
  outcomes.size == tracks.size
    and every i, track in tracks { outcomes[i] is :restored(file) and file == track.file }
}

// What `unpack` makes of an archive that's in memory.
pub fn unpack_all(packed: [u8], at_once: Int) -> List<Outcome> fails Damage {
  require at_once > 0

  // No archive can crash it or keep it in a loop for good.
  claim never panics
  claim terminates
  claim if directory_in(packed) returns entries {
    succeeds
      and result.size == entries.size
      and every i, entry in entries { result[i] == outcome_in(packed, entries, entry) }
  }

  entries = directory_in(packed)
  var outcomes = List<Outcome>()
  unpack(
    entries,
    at_once,
    (offset, size) => archive.part_of(packed, offset, size),
    (position, outcome) => {
      invariant outcomes.size == position and position <= entries.size
      invariant every i, done in outcomes { done == outcome_in(packed, entries, entries[i]) }

      outcomes.push(outcome)
    },
  )

  outcomes
}

// What `unpack` makes of one of its tracks.
pub fn outcome_in(packed: [u8], entries: [Entry], entry: Entry) -> Outcome {
  master = master_in(packed, entries)
  outcome_of(entry, fetched_in(packed, entry), master)
}

pub fn fetched_in(packed: [u8], entry: Entry) -> Fetched {
  fetch_track(entry, (offset, size) => archive.part_of(packed, offset, size))
}

// What `extract` makes of an archive that's in memory, given the track's position.
fn extract_at(packed: [u8], position: Size) -> File fails Damage {
  entries = directory_in(packed)
  entry = entries.get(position) else fail :directory
  File { name: entry.name, contents: extract_from(packed, entries, entry) }
}

fn extract_from(packed: [u8], entries: [Entry], entry: Entry) -> List<u8> fails Damage {
  extract(entry, entries, (offset, size) => archive.part_of(packed, offset, size))
}

// A track needs only its own sections, and the master's timings if it leans on them. It comes out
// the same whatever has become of the other bytes, whether it's extracted or unpacked.
pub proof fn needs_no_other_track(packed: [u8], changed: [u8], entries: [Entry], entry: Entry) {
  require entry.timings.is_alike_in(packed, changed), entry.words.is_alike_in(packed, changed)
  require if entry.storage is :leaning {
    every other in entries {
      if other.storage is :master { other.timings.is_alike_in(packed, changed) }
    }
  }

  claim if extract_from(packed, entries, entry) returns contents {
    extract_from(changed, entries, entry) == contents
  }

  claim outcome_in(changed, entries, entry) == outcome_in(packed, entries, entry)
}
