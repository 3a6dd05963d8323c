// What a change has to leave, and what that means for a whole archive.

part of changes

// What a change makes of an archive that's in memory, as `film.unpack_all` is for unpacking.
pub fn apply_to(packed: [u8], change: Change) -> List<u8> fails Damage | Damaged {
  // Each track that could be unpacked before, and isn't dropped, unpacks to the same bytes.
  claim if succeeds
      and directory_in(packed) returns entries
      and film.unpack_all(result, 1) returns after {
    every entry in entries {
      if not change.dropped.has(entry.name)
          and film.outcome_in(packed, entries, entry) returns before
          and before is :restored(file) {
        any outcome in after {
          outcome is :restored(kept) and is_same_track(kept, file, change)
        }
      }
    }
  }

  tracks = tracks_after(packed, directory_in(packed), change)
  changed = film.pack(tracks)
  prove if film.unpack_all(changed, 1) returns after { film.are_restored(after, tracks) }
  changed
}

fn tracks_after(packed: [u8], entries: [Entry], change: Change) -> List<Prepared> fails Damaged {
  claim every entry in entries {
    if succeeds
        and not change.dropped.has(entry.name)
        and film.outcome_in(packed, entries, entry) returns outcome
        and outcome is :restored(file) {
      any track in result { is_same_track(track.file, file, change) }
    }
  }

  // Only damage to a track that would stay stops it.
  claim if every entry in entries {
    change.dropped.has(entry.name) or film.outcome_in(packed, entries, entry) is :restored(_)
  } {
    succeeds
  }

  prove every entry in entries {
    if film.outcome_in(packed, entries, entry) returns outcome {
      outcome
        == film.outcome_of(entry, film.fetched_in(packed, entry), film.master_in(packed, entries))
    }
  }

  apply(change, entries, (offset, size) => archive.part_of(packed, offset, size))
}

spec fn is_same_track(now: File, before: File, change: Change) -> Bool {
  is_called(now.name, before.name, change) and now.contents == before.contents
}

pub spec fn are_tracks_after(tracks: [Prepared], change: Change, entries: [Entry]) -> Bool {
  (every given in change.given { has_file(tracks, given.file) })
    and (every entry in entries {
      change.dropped.has(entry.name)
        or any track in tracks { stands_for(track.file, entry, change) }
    })
    and every track in tracks {
      has_file(change.given, track.file)
        or any entry in entries { stands_for(track.file, entry, change) }
    }
}

spec fn has_file(tracks: [Prepared], file: File) -> Bool {
  any track in tracks { track.file == file }
}

spec fn stands_for(file: File, entry: Entry, change: Change) -> Bool {
  not change.dropped.has(entry.name)
    and is_called(file.name, entry.name, change)
    and Fingerprint.of(file.contents) == entry.original
}

spec fn is_called(now: Name, before: Name, change: Change) -> Bool {
  if change.renamed is some(renaming) and renaming.from == before {
    now == renaming.to
  } else {
    now == before
  }
}

spec fn is_gathered(tracks: [Prepared], given: [Prepared], carried: [Carried]) -> Bool {
  (every track in given { has_file(tracks, track.file) })
    and (every each in carried {
      if each is :whole(track) { has_file(tracks, track.file) }
    })
    and every track in tracks {
      has_file(given, track.file)
        or any each in carried { each is :whole(other) and other.file == track.file }
    }
}
