// Works out the tracks that an archive has after a change, or why the change is refused.

part proofs/changes

import parallel
import system
import ./archive { Damage, Entry, Fingerprint, Name, directory_in }
import ./bounds { max_tracks }
import ./cue { Cue }
import ./film { Fetched, File, Outcome, Prepared }

// The most that a folder is sure to allow, so that a renamed track can still be unpacked.
const max_new_name_bytes = 255

// A track that's replaced is both dropped and given.
pub data Change { dropped: List<Text> = [], given: List<Prepared> = [], renamed: Renaming? = none }

pub data Renaming { from: Text, to: Text }

// Returns a message for each thing that stands in the way of the change.
pub fn Change.refusals(self, entries: [Entry]) -> List<Text> {
  listed = Set.of(entries.map(entry => entry.name[..]))
  dropped = Set.of(@dropped)
  given: List<Text> = @given.map(track => track.name)
  var messages = Set<Text>()
  for name in repeats(@dropped) + repeats(given) {
    messages.add("the same name is given twice: {name}")
  }

  for name in @dropped {
    if not listed.has(name) { messages.add("it has no track named {name}") }
  }

  for name in given {
    if listed.has(name) and not dropped.has(name) {
      messages.add("it already has a track named {name}")
    }
  }

  if entries.size - @dropped.size + given.size > max_tracks {
    messages.add("it would have too many tracks, at over 10,000")
  }

  if @renamed is some(Renaming { from, to }) {
    if not listed.has(from) { messages.add("it has no track named {from}") }
    if listed.has(to) { messages.add("it already has a track named {to}") }
    if not is_good_name(to) {
      messages.add("a name can't be empty, . or .., or have a slash or over 255 bytes: \"{to}\"")
    }
  }

  messages.keys()
}

// A byte that isn't UTF-8 takes four in the text.
fn is_good_name(name: Str) -> Bool {
  Name.of(name) is not none and system.raw_name_bytes(name).size <= max_new_name_bytes
}

fn repeats(names: [Text]) -> List<Text> {
  var seen = Set<Text>()
  names.filter(name => not seen.add(name))
}

// The tracks that would stay, but can't be restored.
pub data Damaged { tracks: List<(Name, Damage)> }

// Returns the film's tracks after the change, which mustn't have any refusals. Each one that stays
// is restored to its file and prepared afresh, so nothing is left of how it was stored. A core only
// holds one of those files at a time.
pub inline fn apply<E>(
  take change: Change,
  entries: [Entry],
  fetch: fn(Size, Size) -> List<u8>? fails E,
) -> List<Prepared> {
  dropped = Set.of(change.dropped)
  master = film.read_master(entries, fetch)
  fetched = entries.map(entry => if dropped.has(entry.name) {
    none
  } else {
    film.fetch_track(entry, fetch)
  })

  apply_fetched(change, entries, fetched, master)
}

// Nothing has been fetched of the tracks that are dropped.
fn apply_fetched(
  take change: Change,
  entries: [Entry],
  fetched: [Fetched?],
  master: List<Cue>?,
) -> List<Prepared> {
  proved require fetched.size == entries.size and every i, entry in entries {
    (fetched[i] is none) == change.dropped.has(entry.name)
      and if fetched[i] is some(:whole(track)) { track.original == entry.original }
  }

  // Every track that was given is there, and so is every one that stays, with the size and checksum
  // that were recorded for it. There are no others, so damage can't come out as a whole track.
  claim if succeeds { are_tracks_after(result, old change, entries) }

  // One that `unpack` would restore keeps its very bytes, and if all of them would, it succeeds.
  claim every i, entry in entries {
    if succeeds
        and fetched[i] is some(stored)
        and film.outcome_of(entry, stored, master) returns usual
        and usual is :restored(file) {
      any track in result { is_same_track(track.file, file, old change) }
    }
  }

  claim if every i, entry in entries {
    if fetched[i] is some(stored) { film.outcome_of(entry, stored, master) is :restored(_) }
  } {
    succeeds
  }

  stand_in = if master is none { new_times_of_master(change.given, entries) } else { none }
  carried = parallel.filled_by(entries.size, i => {
    stored = fetched[i] else return Carried.dropped
    carry_over(restore(entries[i], stored, master, stand_in), change.renamed)
  })

  prove every i, entry in entries {
    (carried[i] is :dropped) == change.dropped.has(entry.name)
      and if carried[i] is :whole(track) { stands_for(track.file, entry, change) }
  }

  prove every i, entry in entries {
    if fetched[i] is some(stored)
        and film.outcome_of(entry, stored, master) returns usual
        and usual is :restored(file) {
      carried[i] is :whole(track) and is_same_track(track.file, file, change)
    }
  }

  gather(take change.given, carried)
}

fn gather(take given: List<Prepared>, take carried: List<Carried>) -> List<Prepared> {
  claim succeeds == every each in old carried { each is not :damaged(_, _) }
  claim if succeeds { is_gathered(result, old given, old carried) }

  var tracks = given, damaged = List<(Name, Damage)>()
  for i, each in take carried {
    invariant damaged.is_empty() == every done in (old carried)[..i] { done is not :damaged(_, _) }
    invariant if damaged.is_empty() { is_gathered(tracks, old given, (old carried)[..i]) }

    match take each {
      :dropped => {}
      :whole(track) => tracks.push(track)
      :damaged(name, damage) => damaged.push((name, damage))
    }
  }

  if not damaged.is_empty() { fail Damaged { tracks: damaged } }
  tracks.sort_by(track => track.name[..])
  tracks
}

fn new_times_of_master(given: [Prepared], entries: [Entry]) -> List<Cue>? {
  master = try entries.first_where(entry => entry.storage is :master)
  copy (try given.first_where(track => track.name == master.name)).timeline.cues
}

// A track that's lost with the master's timings is tried against the times that stand in for them.
// If those aren't the same, it's the master's damage that gets reported, and not its own.
fn restore(entry: Entry, fetched: Fetched, master: List<Cue>?, stand_in: List<Cue>?) -> Outcome {
  claim if result is :restored(file) {
    file.name == entry.name
      and fetched is :whole(track)
      and Fingerprint.of(file.contents) == track.original
  }

  claim if film.outcome_of(entry, fetched, master) returns usual and usual is :restored(_) {
    result == usual
  }

  outcome = film.outcome_of(entry, fetched, master)
  if outcome is not :damaged(_, :master) { return outcome }
  retried = film.outcome_of(entry, fetched, stand_in)
  if retried is :restored(_) { retried } else { outcome }
}

type Carried = dropped | whole(Prepared) | damaged(Name, Damage)

fn carry_over(take outcome: Outcome, renamed: Renaming?) -> Carried {
  match take outcome {
    :restored(file) => :whole(film.prepare(File { ..file, name: name_after(file.name, renamed) }))
    :damaged(name, damage) => :damaged(name, damage)
  }
}

fn name_after(name: Name, renamed: Renaming?) -> Name {
  if renamed is some(Renaming { from, to }) and from == name { Name(to) } else { name }
}
