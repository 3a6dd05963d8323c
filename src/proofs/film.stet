// Why a new archive always holds its tracks.

part of film

spec fn is_stored(packed: [u8], entry: Entry, coded: sharing.Coded, track: Prepared) -> Bool {
  entry.version == archive.latest
    and entry.name == track.name
    and entry.storage == coded.storage
    and entry.original == track.original
    and entry.timings.has(packed, coded.bytes)
    and entry.words.has(packed, track.words)
}

proof fn all_are_held(packed: [u8], entries: [Entry], coded: [sharing.Coded], tracks: [Prepared]) {
  require entries.size == tracks.size, coded.size == tracks.size
  require every i, track in tracks { is_stored(packed, entries[i], coded[i], track) }
  require tracks.is_empty() or coded.any(each => each.storage is :master)
  require every m in 0..tracks.size, i in 0..tracks.size {
    if coded[m].storage is :master {
      coded[i].decodes_to(tracks[i].timeline, tracks[m].timeline.cues)
    }
  }

  claim every i, track in tracks {
    if master_in(packed, entries) returns master
        and holds_track(packed, entries[i], master, track) returns held {
      held
    }
  }

  if entries.find_where(entry => entry.storage is :master) is some(m) {
    spec master = tracks[m].timeline.cues
    prove coded[m].decodes_to(tracks[m].timeline, master)
  }
}
